# Notes

## Open questions about the spec
1. **How anonymous are the entry and exit times?** They never name a patient. They may name the
   surgeon. One that doesn't goes to the surgeon whose block it overlaps most, even in time that
   surgeon released, so name the surgeon on cases that are done in someone else's block.
2. **Where do open minutes come from?** The spec lists no opening hours, so they are one more input.
3. **Is calibration a category of its own?** The spec names four, so calibration is part of idle
   time, and the report says how much.
4. **Is released time credited as use, or left out?** It's left out of the score, so releasing a
   session doesn't earn 100% for it.
5. **Can released time or calibration be evidence for a trim?** A start or an end that is released
   and then stays empty is, since that session is too long. A session that was wholly given back
   isn't, so leave never costs a block. Calibration never is, so a block that always opens with
   calibration gets no trim at its start.
6. **What are the numbers?** The spec gives none, so each is a setting: 7 days' notice, 10 minutes of
   turnover, 3 months, and trims in steps of 15 minutes when 6 of the last 8 sessions agree.

## Rules that must always hold
1. Giving time back with enough notice never lowers my score.
2. Calibration never lowers my score.
3. A room's in-block, spillover, turnover and idle minutes add up exactly to its open minutes.
4. Nobody is told to shorten my block unless the required number of its past sessions left all of
   that time empty.
5. Turnover is credited only between two of my cases, inside my block, and up to the allowance.
6. A record that can't be right is refused. It's never guessed at or silently dropped.

## Other rules that a user would notice
- These are refused, with no report: a missing file or column, a cell that can't be read, and a room
  that has no opening hours. Within the period, so are overlapping cases or blocks in one room, a block
  outside opening hours, and a release of time that the surgeon doesn't hold.
- Times are whole minutes on the wall clock, and no span crosses midnight. 24:00 ends a day.
- A holiday closes every room and cancels its sessions. A case on one is after hours.
- Notice is counted in calendar days. A late release changes nothing.
- A surgeon who works in time that they released is still credited for it.
- Another surgeon's case in time that wasn't released counts as unused in the holder's score, but that
  time isn't empty for a trim.
- A surgeon may hold two rooms at once. Each is scored, and a case counts only toward its own room's block.
- An unnamed case that overlaps two blocks equally goes to the earlier. One that overlaps none is
  nobody's spillover, though it's still the room's.
- A spare minute that's both calibrated and released is reported as calibration.
- Scores round down to a tenth of a percent, and "-" means that no minute counted. The overall score
  comes from the total minutes, and isn't an average of months.
- Of two equally long trims, the one that keeps the earlier hours wins. A block is dropped if the
  required number of sessions were wholly empty.
- A block whose `until` is on or before `--through` gets no advice, and a new row starts a new history.
- In the files, names that differ only in case or in spaces around them are the same, and the first
  spelling is printed.
