# Festival Loudspeaker Budget

Adds up every planned loudspeaker's sound at every building, lists the limits that would be
exceeded, and works out which stages should turn down, and by how much.

    stet build -o tmp/speaker-budget
    tmp/speaker-budget example

That prints:

    Checked 6 speakers on 4 stages at 5 buildings.
    As planned, 3 buildings are over a limit.
    With 3 stages turned down, 2 buildings are over a limit.

    Predicted excesses, in dB:
    Building        Kind      Hours over   Loudest  Level  Limit  Over  Main contributors
    Tejukaya Chawl  home      22:00-23:00  22:00     64.3     45  19.3  Ganesh Galli 100%
    Ward Hospital   hospital  22:00-23:00  22:00     55.0     40  15.0  Ganesh Galli 100%
    Sai Sadan       home      10:00-22:00  19:00     68.9     55  13.9  Parel Naka 97%
    Tejukaya Chawl  home      18:00-22:00  19:00     68.6     55  13.6  Lalbaug 58%, Ganesh Galli 42%
    Ward Hospital   hospital  18:00-22:00  19:00     61.7     50  11.7  Lalbaug 69%, Ganesh Galli 25%, Parel Naka 6%

    Proposed reductions, in dB:
    Stage         Down by  From   To  Minimum  Needed for
    Lalbaug            13   112   99       95  Tejukaya Chawl at 19:00
    Ganesh Galli       16   108   92       92  Tejukaya Chawl at 22:00
    Parel Naka          6   106  100      100  Sai Sadan at 19:00

    Remaining excesses, in dB:
    Building        Kind  Hours over   Loudest  Level  Limit  Over  Main contributors
    Sai Sadan       home  10:00-22:00  19:00     62.8     55   7.8  Parel Naka 100%
    Tejukaya Chawl  home  22:00-23:00  22:00     48.3     45   3.3  Ganesh Galli 100%

"Level" and the contributors are for the loudest time. "Needed for" is a place and time that would
be too loud if the stage came down one decibel less.

It exits with 0 if the proposed plan meets every limit, 1 if an excess remains, 2 if the input
can't be used, and 3 if the report couldn't be written.

## The input
A folder holds four CSV files in UTF-8, for one day. Copy example/ to start.

| File | Columns | A row is |
|-|-|-|
| stages.csv | `stage,minimum_db` | a stage, and the level that its loudest speaker may be turned down to |
| speakers.csv | `stage,east,north,direction,level_db,from,to` | a speaker, with its level one metre in front |
| buildings.csv | `building,kind,east,north` | a `home`, `school` or `hospital` |
| limits.csv | `kind,from,to,limit_db` | the most that may reach that kind of building during those hours |

- `east` and `north` are **metres**, from any origin up to 10,000 km away. UTM will do, but latitude
  and longitude won't.
- `direction` is 0 to 360 degrees, clockwise from north. Leave it empty for a speaker that's equally
  loud all round.
- Levels are 0 to 194 dB, with up to two decimal places.
- Hours such as `22:00,06:00` include their start and not their end, and may run past midnight.

## The model
At `d` metres, where anything under 1 counts as 1, a speaker's level is

    level_db - 20 log10(d) - min(0.005 d, 100) + 10 log10(0.1 + 0.9 ((1 + c) / 2)²)

The terms are spreading, the air's 5 dB per km, and direction. `c` is how far the building is in
front of the speaker, divided by `d`, so a speaker is about 5 dB quieter to its side and 10 dB
quieter behind. A speaker with no direction has no such term. The speakers that play at the same
time are added as energy, however far away they are. The ground is flat, and there are no walls,
echoes or traffic.

## The reductions
Each decibel is taken from the stage that's loudest where things are worst, so a stage that adds
little is reached last, if at all. Any decibel that turns out not to be needed is given back. If
some plan meets every limit, this one does. If none does, each building is brought down to its
limit, or to within 0.1 dB of the quietest that the agreed minimums allow. No single stage could be
cut less, but another plan might have a smaller total.

## Speed
Every speaker is summed at every building once, for 128 buildings at a time in SIMD, on all cores.
That gives both lists of excesses, and takes over half of the time. The search for the reductions
uses quick bounds on the levels to find the few buildings that could decide them, and sums only
those in full.

On four cores with AVX-512, a city's day of 800 stages, 6,300 speakers and 200,000 buildings takes
about 0.4 seconds and 42 MB, and its report is 50 MB. With only AVX2 it takes half as long again.
The search is slow when thousands of stages are all within earshot: 10,000 take some 20 seconds.

slow/festival_day.py writes that day. slow/compare.py times two builds on it and on some unusual
inputs, and checks that they print the same.

## What's proved, and what's tested
Proved, for every input:
- Each proposed reduction is whole decibels, and a stage that's turned down still has a speaker at
  or above its agreed minimum.
- The day is split wherever any of the hours that it's given start or stop, even for one minute.
- Given a building's sound and a limit for each of those parts of the day, the plain comparison
  lists exactly the hours in which the sound is above the limit. The report uses it only for an
  excess whose hours have a gap. Finding the excesses, and the hours of the rest, is only tested.

Only tested:
- Levels match a plain calculation to 0.002 dB, before they're rounded to a tenth for printing.
- The faster comparison, of 16 buildings at a time, finds the excesses and the hours that the plain
  one does.
- Every speaker's and limit's hours are used, and every building is compared with its own limits.
- All that "The reductions" says, and the choice of main contributors.
- The bounds leave out no building that would change the reductions.
- Reading the files, and printing the report.

The tests compare with a plain calculation on random festivals, and test/city.py checks the printed
report for a whole city against another. They also compare whole reports, byte for byte, with those
of a slow version in src/reference.tests, which takes one building at a time. On every run, the
remaining excesses are measured afresh from the final reductions, and not taken from the search for
them.
