# Reviews

## 2027-01-07, at b8d9b7a
**No bug was found.**

### What was tried
All of it was on the built program, against a plain calculation that was written for this review.
- Some 21,000 random festivals, with and without `--by-period`, at steps of 1 to 10. Every table,
  the summary and the exit code were checked. They had ties, hours past midnight, overlapping
  limits, levels of 0 to 194 dB, buildings on top of speakers, and origins near the edge of the map.
- Some 41,000 more, with each limit set at or just above the least that the minimums allow.
- Five plans for cities of 800 stages and 200,000 buildings, in steps. The remaining excesses were
  checked at every building and time, and so were every minimum and every "Needed for".
- The times of 20 cities, with and without steps. They included processions, minimums of 0, and all
  of the buildings in one spot. A step made little difference.
- Odd values of `--step`, numbers, times and names. Files that were empty, cut short, doubled,
  linked, or in UTF-16, or had a byte-order mark or other line endings. Output that was full or
  closed.

### For the owner to decide
None of these is counted as a bug. All but the last two are as README.md or NOTES.md says, but each
could hurt a user. The worst is first.

1. **A forgotten limit gives an all-clear.** Let limits.csv have only `home,06:00,22:00,55`, and
   play 112 dB from 22:00 to 02:00, 20 m from a home. The home gets 86 dB, and the report says
   "every limit is met", with exit code 0. Should it mention hours in which speakers play and a kind
   of building has no limit?
2. **A step can leave an excess that nothing in the report explains.** A stage at 112 dB with a
   minimum of 101 is 100 m from a home whose limit is 62. It comes down by 10 and meets the limit.
   With `--by-period --step 3`, it comes down by 9 and stays 0.5 dB over, though "To" is 103 and
   "Too loud even alone" is empty. This is the open question in NOTES.md.
3. **An excess that can't be cured lets another stand that could be.** Stage A is at its minimum of
   100 dB, and B is at 90 with a minimum of 60. Each is 100 m from a home whose limit is 59.52. B
   comes down by 14, and the limit is met. Add a stage 30 km away that can't meet a limit there, and
   B comes down by only 7, so the home is listed as 0.1 dB over.
4. **A faint stage can lose a whole step for a gain that nobody could hear.** Take A, B and the home
   from 3, with B at 84 dB and a limit of 45. B brings 2% of the sound, and `--step 10` turns it
   down by 10. That takes the home from 59.6 dB to 59.5, which is still 14.5 over. Is that sparing
   it?
5. **Latitude and longitude are taken as metres, with no warning.** A speaker of 112 dB at
   `72.836,18.991` and a home at `72.9,19.2` are 24 km apart. The report has 112.0 dB at the home,
   and turns the stage down to its minimum.
6. **Rows that are pasted twice into speakers.csv count twice,** which adds 3 dB. Only the count in
   the summary shows it. Two speakers that are just alike could be meant, though.
7. **Limits that change often make `--by-period` miss its ten seconds.** On four cores, the city of
   slow/festival_day.py took 2 s with a limit for each hour, 7 s with one for each quarter of an
   hour, and 42 s and 1.3 GB with one for each five minutes. With hourly limits and speakers that
   start and stop at any minute, it took 10 to 12 s. README.md names only two other slow layouts.
