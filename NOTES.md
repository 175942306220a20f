# Notes

## Open questions about the spec
1. **Should a colleague's case in time that I released cost me turnover?** Today it can, because turnover
   needs the room's next case to be mine. Amin holds 08:00-12:00, works 09:00-09:50 and 10:15-11:00, and
   scores 43.7%. Releasing 10:00-10:15 in time makes that 46.6%, but 42.2% if Bell then uses the slot. So
   rule 1 below holds only for the same cases. Turnover could instead look past cases in released time.
2. **Should a case be refused if its surgeon holds no block?** Today that's a guest, with a row of their
   own. So is a misspelling: "Dr. Cho" in the log leaves "Dr Cho" at 0%. Refusing needs a list of guests.
3. **Should the report say how many cases named no surgeon?** Today it doesn't. A column headed "surgeon
   name" is ignored like any other, and every case then goes to the block's holder with no sign of it.
4. **Should a release that's notified after its date be refused?** Today it's just late, so swapping the
   two dates can cost the surgeon the release unnoticed. Refusing would also stop absences logged afterward.

## Rules that must always hold
1. Giving time back with enough notice never lowers my score.
2. Calibration never lowers my score.
3. A room's in-block, spillover, turnover and idle minutes add up exactly to its open minutes.
4. My block is shortened or dropped only if the required number of its latest sessions that count
   left all of that time empty.
5. Turnover is credited only between two of my cases, inside my block, and up to the allowance.
6. A record that can't be right is refused. It's never guessed at or silently dropped.
7. Nothing that happens in a session wholly covered by my timely releases or calibration makes it
   evidence about my block.
8. Adding or removing a valid case dated outside the months asked for never changes the report.
9. Two rows of advice for blocks with different `from` dates never print the same surgeon, room and block.

## Other rules that a user would notice
- An unnamed case goes to the block it overlaps most, even in released time.
- Opening hours are an input, and calibration is part of idle time.
- Spare time released with enough notice is left out of the score. It isn't credited as use.
- A released, empty edge of a session that counts is evidence for a trim. Calibration never is, so a
  block that always opens with calibration gets no trim at its start.
- The defaults are 7 days' notice, 10 minutes of turnover, 3 months, and trims in steps of 15 minutes
  when 6 of the last 8 sessions that count agree.
- These are refused, with no report: a missing file or column, a cell that can't be read, and a room
  that has no opening hours. Within the period, so are overlapping cases or blocks in one room, a block
  outside opening hours, and a release that misses all of its surgeon's blocks.
- A release that runs past its surgeon's block gives back just the part that they hold.
- A column that's read can't be in a file twice, though an ignored one can.
- The files have to be UTF-8, and none can be a link that leads out of the folder.
- Times are whole minutes on the wall clock, and no span crosses midnight. 24:00 ends a day.
- A holiday closes every room and cancels its sessions. A case on one is after hours.
- Notice is counted in calendar days. A late release changes nothing.
- A surgeon who works in time that they released is still credited for it.
- Another surgeon's case in time that wasn't released counts as unused in the holder's score, but that
  time isn't empty for a trim.
- A surgeon may hold two rooms at once. Each is scored, and a case counts only toward its own room's block.
- An unnamed case that overlaps two blocks equally goes to the earlier. One that overlaps none is
  nobody's spillover, though it's still the room's.
- A spare minute that's both calibrated and released is reported as calibration.
- Scores round down to a tenth of a percent, and "-" means that no minute counted. The overall score
  comes from the total minutes, and isn't an average of months.
- Of two equally long trims, the one that keeps the earlier hours wins. A block is dropped if the
  required number of sessions were wholly empty.
- A block whose `until` is on or before `--through` gets no advice, and a new row starts a new history.
- In the files, spaces of any kind around a heading or a cell are ignored, and so are zero-width
  characters and direction marks there.
- Names that differ only in case are the same, and the first spelling is printed. For a guest, that's
  the first among the rows of cases.csv that are dated within the months asked for.
