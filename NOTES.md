# Notes

## Rules that must always hold
These hold with any options. Without `--by-period`, a stage's whole day is one period. Without
`--step`, a step is one decibel.

1. At no minute does a reduction leave a stage below its agreed minimum: the loudest of its speakers
   that are playing is still at or above it. Every reduction is a whole number of steps, or else is
   the deepest whole decibel that keeps the minimum.
2. No excess is hidden: at every minute of the day, each building meets each of its limits, or
   the report lists it.
3. Every level is within a tenth of a decibel of a plain calculation over all the speakers.
4. If some plan in whole decibels, with a reduction for each period, keeps those minimums and meets
   every limit, the proposed one meets every limit, whatever the step.
5. No period turns down for nothing: giving it one step back would break a limit during it, or make
   worse an excess then that can't be cured. One step back from a short step is the last whole step,
   or no reduction.
6. Nothing in the input is left out of the sum. Every line that isn't blank or a header is counted
   as its own row, and a mistake is refused with its file and line.
7. With `--by-period`, every period that's too loud even alone is listed, and no other.
8. The report names every minute in which speakers play and a building has no limit.
9. The order of stages.csv changes no reduction.

## Other rules
### The input
- If `--step` is repeated, only the last one is read.
- The four files may not be links to other folders. Only the folder that's given can be read.
- Columns may come in any order and any case. Other columns and blank rows are ignored.
- Names are matched exactly, apart from plain spaces and tabs around them. A stage or a building
  that's listed twice is refused, since the report couldn't tell the two apart.
- A stage with no speakers is refused, and so is a building whose kind has no limit at all. Either
  is more likely a lost row than a choice.
- When a stages.csv or a buildings.csv has no rows, the refusal names its header's line.
- Hours that start and end at the same time are refused, and so are 24:00 to 00:00 and 24:00 to
  24:00. All day is 00:00 to 24:00.
- A carriage return by itself counts as a line break in a quoted cell. A quote that's never closed
  gets the same message as a cell of several lines.
- A place is refused for being too far only when there's no other mistake. The first such speaker is
  named, or else the first such building. Exactly 100 km passes. For this, how far east and north
  one place is from another are each taken to the nearest micrometre.

### Limits
- A limit is on the level at each moment, and not on an average.
- A level that equals its limit meets it. To allow for rounding, so does one up to 0.001 dB above.
- Limits may overlap, and each is checked and listed separately.

### The plan
- With `--by-period`, a speaker or a limit that stops ends a period even if another just like it
  takes over. So speakers of 23:00 to 24:00 and 00:00 to 01:00 make two periods, and one of 23:00 to
  01:00 makes one.
- If some plan meets every limit, the limits come before sparing the stages that add little. If none
  does, a limit that could be met by less than 0.1 dB, with every stage at its minimum, may be
  listed as a remaining excess.
- A loud stage doesn't give up one more decibel so that a faint one can have some back. So a stage's
  last few decibels may be "needed for" a place where it brings 1% of the sound, and which louder
  stages have filled to its limit. With `--step`, the same goes for steps.

### The report
- Hours with no limit are named for homes, then schools, then hospitals, and are written as "Hours
  over" is. Any speaker counts, however faint or far away.
- An excess names its loudest stage, and up to two more that each bring at least 5% of the energy.
  Stages that bring exactly the same are named in the order of stages.csv.
- Excesses are listed largest first, and reductions in the order of stages.csv.
- For "Worst at", buildings tie if they're within 0.0001 dB of the one that's furthest over, so that
  rounding doesn't choose between two that are equally far from a stage.
