# Festival Loudspeaker Budget

This command is for the noise monitors who check a festival's plans. You give it the speakers of
each stage, the buildings nearby, and your limits for homes, schools and hospitals. It adds up the
sound at every building, lists the limits that would be exceeded, and works out which stages should
turn down, and by how much. It never asks a stage to go below its agreed minimum.

## Try it
In the project's folder, build the command and run it on the small festival in example/:

    stet build -o tmp/speaker-budget
    tmp/speaker-budget example

That prints:

    Checked 6 speakers on 4 stages at 5 buildings.
    As planned, 3 buildings are over a limit.
    With 3 stages turned down, 2 buildings are over a limit.
    No school limit covers 18:00-23:00, when speakers play.

    Predicted excesses, in dB:
    Building        Kind      Hours over   Loudest  Level  Limit  Over  Main contributors
    Tejukaya Chawl  home      22:00-23:00  22:00     64.3     45  19.3  Ganesh Galli 100%
    Ward Hospital   hospital  22:00-23:00  22:00     55.0     40  15.0  Ganesh Galli 100%
    Sai Sadan       home      10:00-22:00  19:00     68.9     55  13.9  Parel Naka 97%
    Tejukaya Chawl  home      18:00-22:00  19:00     68.6     55  13.6  Lalbaug 58%, Ganesh Galli 42%
    Ward Hospital   hospital  18:00-22:00  19:00     61.7     50  11.7  Lalbaug 69%, Ganesh Galli 25%, Parel Naka 6%

    Proposed reductions, in dB:
    Stage         Down by  From   To  Minimum  Needed for
    Lalbaug            13   112   99       95  Tejukaya Chawl at 19:00
    Ganesh Galli       16   108   92       92  Tejukaya Chawl at 22:00
    Parel Naka          6   106  100      100  Sai Sadan at 19:00

    Remaining excesses, in dB:
    Building        Kind  Hours over   Loudest  Level  Limit  Over  Main contributors
    Sai Sadan       home  10:00-22:00  19:00     62.8     55   7.8  Parel Naka 100%
    Tejukaya Chawl  home  22:00-23:00  22:00     48.3     45   3.3  Ganesh Galli 100%

## Entering a festival
The command reads a folder that holds four CSV files in UTF-8, which describe one day. Copy example/
to start. If a file has a mistake, the command names the file and the line, and prints no report.

| File | Columns | A row is |
|-|-|-|
| stages.csv | `stage,minimum_db` | a stage, and the level that it may be turned down to |
| speakers.csv | `stage,east,north,direction,level_db,from,to` | a speaker, with its level one metre in front |
| buildings.csv | `building,kind,east,north` | a `home`, `school` or `hospital` |
| limits.csv | `kind,from,to,limit_db` | the most that may reach that kind of building during those hours |

- `east` and `north` are **metres**, from any origin up to 10,000 km away. UTM will do, but latitude
  and longitude won't. They must all be on the same map, so a speaker that's more than 100 km from
  every building is refused, and so is a building that far from every speaker, whatever their hours.
- `direction` is 0 to 360 degrees, clockwise from north. Leave it empty for a speaker that's equally
  loud all round.
- Levels are 0 to 194 dB, with up to two decimal places.
- Hours such as `22:00,06:00` include their start and not their end, and may run past midnight.
- **Every time that's accepted is read on the 24-hour clock,** so `11:00` is in the morning. In
  speakers.csv, a time such as `6:00`, whose hour is one digit from 1 to 9, is refused, since it may
  mean `06:00` or `18:00`. `0:30` passes, and so does `6:00` in limits.csv.
- A stages.csv or a buildings.csv that has no rows is refused.
- Each row must be on one line. A cell may be quoted, but one with a line break in it is refused, in
  any column and in the header too. So **notes of several lines aren't accepted**, since they can't
  be told from rows that are caught between two ditto marks (").

## Reading the report
The report begins with a summary. **Nothing is checked in hours that have no limit,** so the summary
has a line for each kind of building that's there, and that has no limit in some minute when any
speaker plays. It gives all of those minutes. A school may rightly have no limit at night, so this
changes neither the plan nor the exit code.

Three tables follow.
- **Predicted excesses** lists each limit that a building would be over if nobody turned down.
  "Level" and the contributors are for the loudest time.
- **Proposed reductions** says what to ask of each stage. "From" and "To" show the day's loudest
  speaker. "Needed for" is a place and time that would be too loud if the stage came down one
  decibel less.
- **Remaining excesses** lists what would still be over a limit after those reductions.

In every table, a cell of more than 40 characters doesn't count toward its column's width. It's
printed whole, and moves along only the rest of its own row. A character is a Unicode code point of
the printed cell.

The command exits with 0 if the proposed plan meets every limit, 1 if an excess remains, 2 if the
input can't be used, and 3 if the report couldn't be written. If one of its own checks fails, which
is a bug, it stops with 101.

## How the reductions are chosen
Without `--by-period`, a stage gets one reduction, for all of its speakers and all of its hours.
Its minimum holds at every minute that it plays: the loudest speaker that's playing then stays at or
above it. A quieter one alongside may go below, and silent minutes ask nothing. So the stage's
quietest minute decides how far it can come down, and one that's planned at or below its minimum in
any minute is left alone. A stage is "at its minimum" when it has the deepest reduction that this
allows.

That's why "To" can stay above "Minimum" while an excess remains. With a minimum of 95, an afternoon
at 96 dB and an evening at 112, the stage can come down by only 1, and "To" is 111.

Each decibel is taken from the stage that's loudest where things are worst, so a stage that adds
little is reached last, if at all. It's left alone if it never takes more than an equal share of the
room that a building has, above what it would get with every stage at its minimum. Any decibel that
turns out not to be needed is given back. If some plan that keeps the minimums meets every limit,
this one does. If none does, each building is brought down to its limit, or to within 0.1 dB of the
quietest that the agreed minimums allow. No single stage could be cut less, but another plan might
have a smaller total, or be easier on a faint stage.

**The order of stages.csv changes no reduction,** with any options. The planner goes through the
stages, or the periods, from the quietest to the loudest by "From", so the quietest is the first to
be offered a decibel back. **Names settle ties,** in the order of their Unicode code points. So
renaming a stage can change the plan, but only if another is planned just as loud.

## Planning period by period
    tmp/speaker-budget --by-period example

This lets a stage come down by different amounts at different times, so that a night limit needn't
cost it the whole evening. The option may come before or after the folder.

A stage's day is split wherever any limit, for any kind, or one of its own speakers starts or stops,
and each piece in which it plays is a period. Other stages' hours split nothing, and nor does
midnight by itself. Each period gets its own reduction, by the rules above, so one that's planned at
or below the minimum is left alone. "Predicted excesses" doesn't change. The reductions gain a
column, and there's one more table:

    Proposed reductions, in dB:
    Stage         Hours        Down by  From   To  Minimum  Needed for
    Lalbaug       18:00-22:00       15   112   97       95  Tejukaya Chawl at 19:00
    Ganesh Galli  19:00-22:00       13   108   95       92  Tejukaya Chawl at 19:00
    Ganesh Galli  22:00-23:00       16   108   92       92  Tejukaya Chawl at 22:00
    Parel Naka    10:00-22:00        6   106  100      100  Sai Sadan at 17:00

    Too loud even alone, in dB:
    Stage         Hours        From  At most  Minimum  Worst at
    Ganesh Galli  22:00-23:00   108       88       92  Tejukaya Chawl
    Parel Naka    10:00-22:00   106       92      100  Sai Sadan

"From" and "To" show the period's loudest speaker. "Remaining excesses", which comes between the
two, uses the reductions in force at each minute. The summary counts a stage once.

"Too loud even alone" lists each period that would put a building over a limit with its deepest
allowed reduction, even if every other stage were silent. No plan can cure those, so their hours or
their minimums have to be agreed afresh. "At most" is "From", less the fewest whole decibels with
which that period alone would meet every limit, and it may be below zero. **"At most" may not be
enough once the other stages are added.** "Worst at" is the building that the period alone puts
furthest over a limit, or on a tie, the one that was entered first.

In both tables, two rows of a stage become one if the first ends when the second starts, even at
midnight, and they differ only in "Hours" and the last column. The joined row keeps the last column
of its first period. A row that fills the day shows 00:00-24:00, and its first period is the one
that starts earliest by the clock. Rows come in the order of stages.csv, and then of their starts.

## Turning down in steps
    tmp/speaker-budget --step 3 example

This is for volume switches that click in steps. N is a whole number from 1 to 10, and any other
value, or none, is refused with exit code 2. The option may come before or after the folder, with or
without `--by-period`. `--step 1` is the same as leaving it out.

    Proposed reductions, in dB:
    Stage         Down by  From   To  Minimum  Needed for
    Lalbaug            15   112   97       95  Tejukaya Chawl at 19:00
    Ganesh Galli       16   108   92       92  Tejukaya Chawl at 22:00
    Parel Naka          6   106  100      100  Sai Sadan at 19:00

Steps are counted from the planned level. The plan is made in the usual way, with a step in place of
each decibel, so one stage's last step may spare another.

**The last step may be short, and that level has to be set by hand.** A step that would take a stage
or a period below its minimum ends at the deepest whole decibel that keeps it, even if that's less
than one step in all. Above, Ganesh Galli stops at 92, since its next click after 93 is 90. Every
other reduction is whole steps. So "at its minimum" means the same as without the option, and if
every limit can be met without it, every limit is met with it.

"Needed for" is a place and time that would be too loud with one step less. One step back from a
short step is the last whole step, or no reduction. "Predicted excesses" and "Too loud even alone"
take no account of the step, so "At most" may be between two clicks.

## How the sound is predicted
At `d` metres, where anything under 1 counts as 1, a speaker's level is

    level_db - 20 log10(d) - min(0.005 d, 100) + 10 log10(0.1 + 0.9 ((1 + c) / 2)²)

The terms are spreading, the air's 5 dB per km, and direction. `c` is how far the building is in
front of the speaker, divided by `d`, so a speaker is about 5 dB quieter to its side and 10 dB
quieter behind. A speaker with no direction has no such term. The speakers that play at the same
time are added as energy, however far away they are. The ground is flat, and there are no walls,
echoes or traffic.

## Speed
On four cores with AVX-512, a city's day of 800 stages, 6,300 speakers and 200,000 buildings takes
about 0.4 seconds and 42 MB, and its report is 50 MB. With only AVX2 it takes half as long again.
With `--by-period` it takes under a second, and `--step` makes little difference.

**A city can take tens of seconds or more if speakers or limits start and stop at many different
times, above all with `--by-period`.** With that option, the same city takes about 5 seconds and
270 MB if each speaker has hours of its own, and 30 seconds and 1.3 GB if there's a separate limit
for every five minutes. It's also slower when thousands of stages are all within earshot.

Every speaker is summed at every building, for 128 buildings at a time in SIMD, on all cores. The
search for the reductions uses quick bounds on the levels to find the few buildings that could
decide them, and sums only those in full.

## What's proved, and what's tested
A proof covers every input, but says nothing about a run that stops at one of the program's own
checks. **The proofs are about parts of the program, and no one proof runs from the files to the
report.** Reading the options and the values in the cells is only tested. So are working out the
sound, turning decibels into energies and back, handing one part's results to the next, and writing
the report's text.

What follows applies with any options. The rules' numbers are those in NOTES.md. The other rules on
this page, such as the main contributors and the order and joining of rows, are only tested.

### The reductions
**No stage goes below its minimum (rule 1).** It's proved that whenever a turned-down stage plays,
one of the speakers playing is still at or above its agreed minimum. It's proved that the deepest
reduction that allows this is worked out exactly, and that each reduction is either that one or a
whole number of steps. That the plan goes that deep when it needs to is only tested.

**If some plan that keeps the minimums meets every limit, this one does (rule 4).** This is checked
on every run. Once the plan is made, every speaker is summed at every building. If an excess
remains, the program stops, unless the planner has found a building that's over a limit with every
stage at its minimum. It's proved that no stage or period allows a deeper reduction than the one
that's tried for this. It's only tested that the check passes, and that such a building really is
over. So is coming within 0.1 dB of the quietest, when not every limit can be met.

**No stage turns down for nothing (rule 5).** The planner watches some places and times, and keeps
its own total of the sound at each. It's proved that by those totals, none is too loud for the
plan's target there, and that giving back a step of any reduction would make one too loud. It's only
tested that the totals and targets are right, and that "Needed for" names that place and time.
Rounding can put the totals out by a few parts in a billion.

**The order of stages.csv changes no reduction (rule 9).** This is only tested, on shuffled
festivals.

**A stage's periods cover all of its hours.** With `--by-period`, it's proved that its day is split
into pieces that don't overlap, that none of its speakers and no limit starts or stops inside one,
and that each minute that it plays is in a period. It's only tested that the day is split nowhere
else, and that the sound of the periods adds up to that of their stage.

**The search for a plan ends.** This is proved, apart from the code that sums the sound. It's
checked on every run that a place that's over its target has a stage left to turn down. The search
also stops if rounding makes it find only places that it already watches, twice in a row.
test/repeated_round.py makes that happen once, but no test makes it happen twice.

### The report
**No excess is hidden (rule 2).** Each of these parts is proved:
- At each minute, the total at a building counts every speaker that's playing, once, with the
  reduction that's in force, and no other speaker.
- Every building is compared with every limit for its kind. If its total is above a limit at any
  minute of that limit's hours, an excess is recorded, with exactly those minutes.
- Each recorded excess reaches its table once, unchanged. That needs the excesses to be sorted,
  which is checked on every run.

It's only tested that the two lists of excesses are given the right reductions, and that nothing is
listed that isn't an excess.

**Levels are within a tenth of a decibel (rule 3).** This is only tested. In the tests, they match a
plain calculation to 0.002 dB, before they're rounded to a tenth for printing.

**Just the periods that are too loud even alone are listed (rule 7).** Finding a period's worst
building, and how far over it is, is only tested. Given that, it's proved that the program finds the
fewest decibels that are enough, and lists the period just if those would take it below its minimum.

**Every minute that has no limit is named (rule 8).** For each kind of building, it's proved that
the hours that are found have just the minutes in which a speaker plays, while a building of that
kind has no limit.

### The input
**Every line is counted as its own row (rule 6).** It's proved that there are as many stages,
speakers and limits as their files have lines that aren't blank or a header. buildings.csv is
usually read in pieces, on all cores. It's proved that the pieces are whole lines that make up the
file, and that each line of a piece that isn't blank gives one building. Joining the pieces, and
telling which lines are blank, are only tested.

**A mistake is refused with its file and line (rule 6).** It's proved that a file is refused if it
isn't UTF-8, and that what's accepted has a stage, a building, and a limit for each building's kind.
Refusing the other mistakes is only tested, and so are the line numbers, and that good files are
accepted. Two of the searches for mistakes are proved. The quick search of the buildings' names
misses no repeat, and the search for a place that's too far finds the first that fails the distance
check. That check itself is only tested.

## Working on the program
A change has to pass `stet prove --thorough` and `stet test --thorough --scripts`.

src/main.stet has three steps. input.stet reads the festival, assessment.stet plans the reductions
and finds the excesses, and report.stet writes them out. In the code, a reduction is called a cut.

The tests in src/command/ run the whole command on small cases. Others try random festivals,
including ones at the extremes of level and distance. They compare the levels with the plain
calculation in src/plain.tests, and whole reports, byte for byte, with those of the slow model in
src/reference.tests. With `--by-period`, that model is given the plan, which is checked against the
rules separately. The tests of the input try random files, files with one character added, changed
or removed, and pairs of stray quotes. test/city.py and test/city_by_period.py check the built
program's report for a whole city.

slow/festival_day.py writes the city that's timed above. slow/compare.py times two builds on it and
on some unusual inputs, and checks that they print the same.
