# Notes

## Open questions about the spec
None.

## Rules that must always hold
1. Giving time back with enough notice never lowers my score, with the same cases.
2. Calibration never lowers my score.
3. A room's in-block, spillover, turnover and idle minutes add up exactly to its open minutes.
4. My block is shortened or dropped only if the required number of its latest sessions that count
   left all of that time empty.
5. Turnover is credited only between two of my cases, inside my block, and up to the allowance.
6. A record that can't be right is refused. It's never guessed at or silently dropped.
7. Nothing that happens in a session wholly covered by my timely releases or calibration makes it
   evidence about my block.
8. Adding or removing a valid case dated outside the months asked for never changes the report.
9. Two rows of advice for blocks with different `from` dates never print the same surgeon, room and block.
10. On no coming date is a minute that the plan adds to a block outside opening hours, or in another
    block's planned hours in that room.
11. My block gains a step only if my list reached it in the required number of its latest sessions that
    count, and it loses exactly what its advice takes.
12. Everything above the plan, and every refusal of my records, is the same with or without `--plan`,
    and whatever the changeover.
13. The plan never grows a block toward another surgeon's so that less than the changeover is left between
    them on a coming date.
14. A changeover of 0, which is the default, refuses no step and names nobody.
15. Every line after the header that isn't blank is read as one record, or the file is refused.
16. Names that differ only in case, in invisible characters, in the kind or number of spaces between their
    words, or in which of i, I, ı and İ they have, are one surgeon or one room.
17. Every case is reported under the surgeon that it has when I ask for the report or the plan.

## Other rules that a user would notice
- An unnamed case goes to the block it overlaps most, even in released time.
- The report doesn't say how many cases named no surgeon.
- A surgeon with no block is a guest, with a row of their own. So is a misspelled name.
- A colleague's case in time that a surgeon released can still cost that surgeon turnover.
- A case in a passed-over session can earn turnover in its surgeon's earlier block that day.
- Opening hours are an input, and calibration is part of idle time.
- Spare time released with enough notice is left out of the score. It isn't credited as use.
- A released, empty edge of a session that counts is evidence for a trim. Calibration never is, so a
  block that always opens with calibration gets no trim at its start.
- The defaults are 7 days' notice, 10 minutes of turnover, 3 months, and trims in steps of 15 minutes
  when 6 of the last 8 sessions that count agree.
- These are refused, with no report: a missing file or column, a cell that can't be read, and a room
  that has no opening hours. Within the period, so are overlapping cases or blocks in one room, a block
  outside opening hours, and a release that misses all of its surgeon's blocks.
- A release that runs past its surgeon's block gives back just the part that they hold.
- A carriage return inside a quoted cell counts as the end of its line, so the file is refused.
- A row whose cells are all empty is blank, if it has as many as the header.
- A column that's read can't be in a file twice, though an ignored one can.
- The files have to be UTF-8, and none can be a link that leads out of the folder.
- Times are whole minutes on the wall clock, and no span crosses midnight. 24:00 ends a day.
- A holiday closes every room and cancels its sessions. A case on one is after hours.
- Notice is counted in calendar days. A late release changes nothing, and one that's notified after its
  date is just late.
- A surgeon who works in time that they released is still credited for it.
- Another surgeon's case in time that wasn't released counts as unused in the holder's score, but that
  time isn't empty for a trim.
- A surgeon may hold two rooms at once. Each is scored, and a case counts only toward its own room's block.
- An unnamed case that overlaps two blocks equally goes to the earlier. One that overlaps none is
  nobody's spillover, though it's still the room's.
- A spare minute that's both calibrated and released is reported as calibration.
- Scores round down to a tenth of a percent, and "-" means that no minute counted. The overall score
  comes from the total minutes, and isn't an average of months.
- Of two equally long trims, the one that keeps the earlier hours wins. A block is dropped if the
  required number of sessions were wholly empty.
- A block whose `until` is on or before `--through` gets no advice, and a new row starts a new history.
- A surgeon's advice is in order of room, as the opening hours first list the rooms, and then in the order
  of the block rows.
- In the files, spaces of any kind around a heading or a cell are ignored, and so are zero-width
  characters and direction marks there. Outside a cell's quotes, only plain spaces and tabs are.
- A name's first spelling is printed. For a guest, that's the first among the rows of cases.csv that are
  dated within the months asked for.
- A cell of nothing but spaces and invisible characters is blank.
- A step that would cross midnight isn't needed, and isn't cut short to fit.
- A session that counts but has no list still takes its place in the lookback.
- Releases and calibration on coming dates change nothing in the plan.
- "Stopped by" names a block's own surgeon if another of their blocks is in the way. Hours that only
  touch a refused step, and share no minute with it, don't meet it, though another surgeon's are named if
  they're beyond it and a changeover is set.
- A changeover never takes time that a block's advice leaves. An end gives up only steps that it would have gained.
- A changeover is measured only in the direction that an edge grows, so a block may grow away from a
  colleague who is too close. A surgeon's own block in between doesn't excuse it.
- No changeover is needed across midnight, since the two blocks don't share a date.
- Blocks that already clash on a coming date, with each other or with the opening hours, keep the hours
  that their advice leaves. The plan doesn't point the clash out.
