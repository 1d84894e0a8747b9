# Notes

## Open questions
- What's a "character", in the 40 that a cell may have and still count toward its column's width?
  It's taken to be **a Unicode code point of the cell as it's printed.** So a vowel sign in Marathi
  counts as one, and so does a Chinese character that's two columns wide. Should it be a column?

## Rules that must always hold
1. At no minute does a reduction leave a stage below its agreed minimum: the loudest of its speakers
   that are playing is still at or above it. Every reduction is whole decibels.
2. No excess is hidden: at every minute of the day, each building meets each of its limits, or
   the report lists it.
3. Every level is within a tenth of a decibel of a plain calculation over all the speakers.
4. If some plan in whole decibels keeps those minimums and meets every limit, the proposed one meets
   every limit, whatever the step.
5. No stage turns down for nothing: giving any stage one decibel back would break a limit, or
   make worse an excess that can't be cured.
6. A mistake in the input is refused with its file and line, and never left out of the sum.
7. Every line of the input that isn't blank or a header is counted as its own row, or the input is
   refused.
8. With `--by-period`, rules 1, 4 and 5 hold for each period. No period's reduction leaves its stage
   below its minimum. If some plan by periods meets every limit, the proposed one does. Giving any
   period one decibel back would break a limit during that period, or make worse an excess then
   that can't be cured.
9. With `--by-period`, every period that's too loud even alone is listed, and no other.
10. With `--step N`, every reduction is a whole number of steps of N dB, or else is the deepest
    whole decibel that keeps the minimum. Rules 1 and 4 hold as they are, for periods too. In rules
    5 and 8, a step takes the place of the decibel that's given back. One step back from a short
    step is the last whole step, or no reduction.
11. With `--step 1`, every report is just as it is without the option.
12. The report names every minute in which speakers play and a building has no limit.
13. The order of stages.csv changes no reduction, with any options.

## Other rules
- A stage gets one reduction for all of its hours, or with `--by-period`, one for each period.
- A stage's day is split wherever any limit or one of its own speakers starts or stops, even if
  another just like it takes over. So speakers of 23:00 to 24:00 and 00:00 to 01:00 make two
  periods, and one of 23:00 to 01:00 makes one.
- "Predicted excesses" is the same with `--by-period` as without it. It and "Too loud even alone"
  are the same with `--step` as without it.
- `--step` takes a whole number from 1 to 10. Any other value, or none, is refused with exit code 2.
  If the option is repeated, only the last one is read.
- For "Worst at", buildings tie if they're within 0.0001 dB of the one that's furthest over, so that
  rounding doesn't choose between two that are equally far from a stage.
- A limit is on the level at each moment, and not on an average.
- If some plan meets every limit, the limits come before sparing the stages that add little. If none
  does, each building is brought down to its limit, or to within 0.1 dB of the quietest that it
  could be, whichever is louder. So a limit that could be met by less than 0.1 dB, with every stage
  at its minimum, may then be listed as a remaining excess.
- A loud stage doesn't give up one more decibel so that a faint one can have some back. So a stage's
  last few decibels may be "needed for" a place where it brings 1% of the sound, and which louder
  stages have filled to its limit. With `--step`, the same goes for steps.
- The four files may not be links to other folders. Only the folder that's given can be read.
- Names are matched exactly, apart from plain spaces and tabs around them. A stage or a building
  that's listed twice is refused, since the report couldn't tell the two apart.
- A stage with no speakers is refused, and so is a building whose kind has no limit at all. Either
  is more likely a lost row than a choice.
- A stages.csv or a buildings.csv with no rows is refused at its header's line.
- Hours that start and end at the same time are refused, and so are 24:00 to 00:00 and 24:00 to
  24:00. All day is 00:00 to 24:00.
- Columns may come in any order and any case. Other columns and blank rows are ignored.
- A carriage return by itself counts as a line break in a quoted cell. A quote that's never closed
  gets the same message as a cell of several lines.
- A place is refused for being too far only when there's no other mistake. The first such speaker is
  named, or else the first such building. Exactly 100 km passes. For this, how far east and north
  one place is from another are each taken to the nearest micrometre.
- A level that equals its limit meets it. To allow for rounding, so does one up to 0.001 dB above.
- Limits may overlap, and each is checked and listed separately. Outside its hours, a limit asks
  nothing.
- Hours with no limit are named for homes, then schools, then hospitals, and are written as "Hours
  over" is. Any speaker counts, however faint or far away.
- An excess names its loudest stage, and up to two more that each bring at least 5% of the energy.
  Stages that bring exactly the same are named in the order of stages.csv.
- Excesses are listed largest first, and reductions in the order of stages.csv.
