# Reviews

## 2027-01-07, at b8d9b7a
**No bug was found.**

### What was tried
All of it was on the built program, against a plain calculation that was written for this review.
- Some 21,000 random festivals, with and without `--by-period`, at steps of 1 to 10. Every table,
  the summary and the exit code were checked. They had ties, hours past midnight, overlapping
  limits, levels of 0 to 194 dB, buildings on top of speakers, and origins near the edge of the map.
- Some 41,000 more, with each limit set at or just above the least that the minimums allow.
- Five plans for cities of 800 stages and 200,000 buildings, in steps. The remaining excesses were
  checked at every building and time, and so were every minimum and every "Needed for".
- The times of 20 cities, with and without steps. They included processions, minimums of 0, and all
  of the buildings in one spot. A step made little difference.
- Odd values of `--step`, numbers, times and names. Files that were empty, cut short, doubled,
  linked, or in UTF-16, or had a byte-order mark or other line endings. Output that was full or
  closed.

### For the owner to decide
None of these is counted as a bug. All but the last two are as README.md or NOTES.md says, but each
could hurt a user. The worst is first.

1. **A forgotten limit gives an all-clear.** Let limits.csv have only `home,06:00,22:00,55`, and
   play 112 dB from 22:00 to 02:00, 20 m from a home. The home gets 86 dB, and the report says
   "every limit is met", with exit code 0. Should it mention hours in which speakers play and a kind
   of building has no limit?
2. **A step can leave an excess that nothing in the report explains.** A stage at 112 dB with a
   minimum of 101 is 100 m from a home whose limit is 62. It comes down by 10 and meets the limit.
   With `--by-period --step 3`, it comes down by 9 and stays 0.5 dB over, though "To" is 103 and
   "Too loud even alone" is empty. This is the open question in NOTES.md.
3. **An excess that can't be cured lets another stand that could be.** Stage A is at its minimum of
   100 dB, and B is at 90 with a minimum of 60. Each is 100 m from a home whose limit is 59.52. B
   comes down by 14, and the limit is met. Add a stage 30 km away that can't meet a limit there, and
   B comes down by only 7, so the home is listed as 0.1 dB over.
4. **A faint stage can lose a whole step for a gain that nobody could hear.** Take A, B and the home
   from 3, with B at 84 dB and a limit of 45. B brings 2% of the sound, and `--step 10` turns it
   down by 10. That takes the home from 59.6 dB to 59.5, which is still 14.5 over. Is that sparing
   it?
5. **Latitude and longitude are taken as metres, with no warning.** A speaker of 112 dB at
   `72.836,18.991` and a home at `72.9,19.2` are 24 km apart. The report has 112.0 dB at the home,
   and turns the stage down to its minimum.
6. **Rows that are pasted twice into speakers.csv count twice,** which adds 3 dB. Only the count in
   the summary shows it. Two speakers that are just alike could be meant, though.
7. **Limits that change often make `--by-period` miss its ten seconds.** On four cores, the city of
   slow/festival_day.py took 2 s with a limit for each hour, 7 s with one for each quarter of an
   hour, and 42 s and 1.3 GB with one for each five minutes. With hourly limits and speakers that
   start and stop at any minute, it took 10 to 12 s. README.md names only two other slow layouts.

## 2027-01-07, at 143ecc5
**No bug was found.** This second review looked where the one above didn't.

### What was tried
All of it was on the built program, against a plain calculation that was written afresh.
- Some 5,700 festivals of middling size, with up to 150 stages and 6,000 buildings, where the quick
  bounds have most to get wrong. They were rings, grids, lines and heaps, from a few metres to over
  100 km across, with up to 600 speakers on a stage. Every table was checked, with and without
  `--by-period` and `--step`. So were README.md's promises to come within 0.1 dB of the quietest,
  and to leave alone a stage that takes no more than an equal share.
- The same checks on four `--by-period` plans for 800 stages, with "Too loud even alone". Three had
  200,000 buildings, and one had 6,000, with speakers that start and stop at any minute.
- One to four cores, and a processor without AVX-512, under valgrind. The reports were the same.
- Each of three files with its rows reversed. Only the order of stages.csv changed a reduction.
- The times of some 30 more cities, such as a beach, one festival ground, a route lined with
  speakers, and stages with many acts.
- Odd folder names, a linked folder, a pipe in place of a file, and a reader that stalls for 40 s.
  Names in Marathi and Urdu, or with control characters. A map export of 576 MB, a cell of 64 MB,
  16,384 columns, and a million blank rows.

### For the owner to decide
None of these is counted as a bug, but each could hurt a user. The worst is first, and the numbers
go on from those above. Unless it says otherwise, a stage has one speaker with no direction, which
plays from 18:00 to 22:00, and a home's limits are 55 from 06:00 to 22:00 and 45 at night. Places
are metres along one line.

8. **One wrong digit in a place can give an all-clear.** A speaker of 112 dB at `272000,2101000`
   brings 85.9 dB to a home 20 m away. Type its north as `2191000`, and the report says "every limit
   is met", since 90 km passes the check for 100. Should it name a speaker that's kilometres from
   every building?
9. **Evening hours on a 12-hour clock can give an all-clear.** A stage at 100 dB with a minimum of
   95 is 200 m from a home. With `18:00,23:00`, it comes down by 5 and stays 3.0 over. With
   `6:00,11:00`, it's taken to play in the morning, and the report says "every limit is met" and
   shows no hours. Should `6:00` have to be written `06:00`, or the summary give the day's hours?
10. **A stage that adds next to nothing can be turned down, even a long way.** NOTES.md allows both
    of these.
    - A is at its minimum of 100 dB, 100 m from a home whose limit is 59.5. B plays 112 dB with a
      minimum of 80, 2 km from the home, and brings under 0.5% of the sound. B comes down by 13, to
      cure an excess of 0.02 dB. With a limit of 59.49, which is stricter, B is left alone.
    - A (95 dB, minimum 70) and C (92, minimum 82) are at 500, B (114, minimum 89) is at 800, and a
      home is at 850. They come down by 3, 1 and 25. C brings 0.01% of the sound as planned, and
      one more decibel from A would spare it.
11. **The order of stages.csv changes who turns down.** A (105 dB, minimum 80) is at 300, B (112,
    minimum 87) at 600, and C (96, minimum 71) at 850, with homes at 650 and 800. Listed as A, B, C,
    they come down by 2, 25 and 8. Listed as C, B, A, it's A by 5, B by 24 and C by 8. With 800
    stages on one ground, reversing the file changed 49 reductions, by up to 5 dB. Each plan keeps
    the rules, but neither README.md nor NOTES.md says that sorting the file can change the plan.
12. **A city can take over a minute if its speakers each play several times.** Take 800 stages,
    6,300 speakers and 200,000 buildings, with every start and stop at a random minute from 10:00
    to 24:00. The ten seconds were asked for a city's day, which has far fewer rows than these, but
    README.md warns of none of them. These times are on four cores.

    | Rows for each speaker | Without `--by-period` | With it |
    |-|-|-|
    | 3, at times of its own | 8 to 12 s | 16 s |
    | 6, at times of its own | 34 s | 59 s |
    | 12, at times of its own | 70 s | 88 s and 1.9 GB |
    | 24, at its stage's times | 17 s | 11 s |

    With one row for each speaker, starting and stopping at any minute, `--by-period` took 14 s for
    10 stages of some 630 speakers. For 5,000 stages and 50,000 buildings, which is beyond SPEC.md's
    "hundreds", it took 97 s and 4.8 GB.
13. **One building with many spells over its limit widens every row.** To the city of
    slow/festival_day.py, add a bell of 90 dB at the first building, for one minute in each quarter
    of an hour from 06:00 to 22:00. Rows of excesses become over 600 characters wide, nearly all of
    it spaces, and the report grows from 47 MB to 329.
