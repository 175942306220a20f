# Notes

## Open questions about the spec
None.

## Rules that must always hold
1. With the same cases, neither calibration nor giving time back with enough notice ever lowers my score.
2. A room's in-block, spillover, turnover and idle minutes add up exactly to its open minutes.
3. Turnover is credited only between two of my cases, inside my block, and up to the allowance.
4. My block is shortened or dropped only if the required number of its latest sessions that count left all of that
   time empty. A session wholly covered by my timely releases or calibration never counts, whatever happens in it.
5. Every line after the header that isn't blank is read as one record, or the file is refused. So is a record that
   can't be right: it's never guessed at or silently dropped.
6. Adding or removing a valid case dated outside the months asked for never changes the report.
7. Names that differ only in case, in invisible characters, in the kind or number of spaces between their words, or
   in which of i, I, ı and İ they have, are one surgeon or one room, even in a clinic that a caller builds or edits.
8. Every case is reported under the surgeon that it has when I ask for the report or the plan.
9. Two rows of advice for blocks with different `from` dates never print the same surgeon, room and block.
10. On no coming date does the plan grow a block outside opening hours, into another block's planned hours in that
    room, or toward another surgeon's so that less than the changeover is left between them.
11. My block gains a step only if my list reached it in the required number of its latest sessions that count, and
    it loses exactly what its advice takes.
12. Everything above the plan, and every refusal of my records, is the same with or without `--plan`, and whatever
    the changeover.

## Other rules that a user would notice
**Files**
- The files have to be UTF-8, and none can be a link that leads out of the folder.
- A carriage return inside a quoted cell counts as the end of its line, so the file is refused.
- A row whose cells are all empty is blank, if it has as many as the header.
- A cell of nothing but spaces and invisible characters is blank.
- Spaces of any kind around a heading or a cell are ignored, and so are zero-width characters and direction marks
  there. Outside a cell's quotes, only plain spaces and tabs are.
- A column that's read can't be in a file twice, though an ignored one can.
- Times are whole minutes on the wall clock, and no span crosses midnight. 24:00 ends a day.

**Minutes and scores**
- A holiday closes every room and cancels its sessions. A case on one is after hours.
- An unnamed case that overlaps no block is nobody's spillover, though it's still the room's.
- A surgeon may hold two rooms at once. Each is scored, and a case counts only toward its own room's block.
- Notice is counted in calendar days. A release that's notified after its date is just late, and isn't refused.
- A release that runs past its surgeon's block gives back just the part that they hold.
- A surgeon who works in time that they released is still credited for it.
- A case in a passed-over session can earn turnover in its surgeon's earlier block that day.
- A spare minute that's both calibrated and released is reported as calibration.
- A score of "-" means that no minute counted. The overall score comes from the total minutes, and isn't an average
  of months.

**Advice and the plan**
- A block has ended if its `until` is on or before `--through`.
- A step that would cross midnight isn't cut short to fit.
- A session that counts but has no list still takes its place in the lookback.
- Releases and calibration on coming dates change nothing in the plan.
- A block may grow away from a colleague who is too close. A surgeon's own block in between doesn't excuse a
  changeover, and none is needed across midnight.
- "Stopped by" names a block's own surgeon if another of their blocks is in the way. Hours that only touch a refused
  step, and share no minute with it, don't meet it.

**Printing**
- A name's first spelling is printed. For a guest, that's the first among the rows of cases.csv that are dated within
  the months asked for.
- A surgeon's advice is in order of room, as the opening hours first list the rooms, and then in the order of the
  block rows.
- The report doesn't say how many cases named no surgeon.
- If `--help` can't be written, as to a full disk, the exit code is 101.
