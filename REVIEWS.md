# Reviews

## 2027-01-08, at 6343815
Two small bugs, both in matching names. None was found in the minutes, the advice, the plan or the changeover.

### What was tried
- 2,000 generated clinics, against a separate model of README.md's rules. They had adjacent, alternate, monthly,
  ending and future blocks, guests, leave, calibration, a leap day, hours up to midnight, and changeovers from
  0 to 1440. All minutes, overall scores, advice, needs, planned hours, "Stopped by" and totals agreed.
- Odd files: line endings, byte-order marks, stray quotes, UTF-16, every file doubled, one cut short, links,
  odd names, dates and times. Also extreme settings, the years 0000 and 9999, and output to a full disk.
- A million cases in 20 rooms, with 1,680 blocks and a plan in steps of a minute. That took 1.5 s.
- The library, from another project, with README.md's sample and a plan with a changeover.

Below, room X is open on Mondays 08:00-18:00, "each Monday" is the 13 from 2026-10-05 to 2026-12-28, and the options
are `--through 2026-12-31 --plan`. Files that aren't mentioned have just their headers.

### Bugs
**1. A character that can't be seen inside a name makes two surgeons who print alike, and the real one scores 0.0%.**
- *Input:* blocks.csv has `Dr Cho,X,Mon,,08:00,12:00,,`. For each Monday, cases.csv has a row such as
  `X,2026-10-05,08:00,13:00,Dr Cho`, but with a no-break space (U+00A0) between the words, as pasted text may have.
- *Right answer:* one Dr Cho, at 100.0%, planned for 08:00-13:00, as with a plain space. NOTES.md promises this
  only around a name, and makes a misspelled name a guest. But the manager can see no misspelling here, in the
  files or in the report.
- *What it did:* exit 0, with two rows that both read "Dr Cho", one at 0.0% and one at "-". The block stays at
  08:00-12:00. A direction mark (U+200E) after a plain space does the same, and then the two names print
  byte for byte alike.

**2. A Turkish name in capitals is taken for another surgeon.**
- *Input:* as above, with `Dr Yılmaz` in blocks.csv and `DR YILMAZ` in cases.csv. Likewise `Dr Çelik` and `DR ÇELİK`.
- *Right answer:* one surgeon, at 100.0%, planned for 08:00-13:00. NOTES.md says "Names that differ only in case
  are the same", and that does hold for `Dr Weiß` and `DR WEISS`.
- *What it did:* exit 0. Dr Yılmaz scores 0.0%, DR YILMAZ is a guest, and the block stays at 08:00-12:00.

### For the owner to decide
These follow the rules as they're written, but could hurt. Each was run, and exits with 0 and no warning.
Amin holds Mondays 08:00-12:00.

1. **Should a missing changeover be made, or at least shown?** With Bell from 12:00, both fully busy, and
   `--changeover 15`, Amin still ends at 12:00 and "Stopped by" is blank. The ticket's "it ends sooner" gives 11:45,
   but the plan's earlier ticket lets only advice take time. This is the open question in NOTES.md.
2. **Should a block that's mostly full ever be dropped?** Amin fills the first Monday and the last six. With just
   `--lookback 13`, the advice is "drop (wholly empty in 6 of 13)". With `--required 2`, which README.md's sample plan
   uses, a block that was full in its last six sessions gets "drop (wholly empty in 2 of 8)".
3. **Should the report say that the log named no surgeons?** Bell does all the work in Amin's block. If the column is
   headed `surgeon name`, it's ignored: Amin scores 100.0% in place of 0.0%, and Bell has no row.
4. **Should the plan put a surgeon in two rooms at once?** Amin works until 13:00, and will hold room Y from 12:00
   next year. The block in X grows to 13:00 all the same.
5. **Should the plan show clashes that it can already see?** A block for Bell at 11:00-19:00 from 2027-02-01 is planned
   as it stands, over Amin's and past closing. If Bell begins at 12:00 from 2028-01-03, just beyond the 364 days,
   Amin's block can grow to 13:00.
6. **Should a release with a mistyped year be noticed?** One dated 2062-11-16 for 2026-11-16 excuses nothing, and
   Amin's November is 80.0% in place of 100.0%.

Earlier tickets accepted these, and they still happen:
- **A gap in the log drops a busy block.** Amin's log stops on 2026-10-26, and one case has a mistyped month,
  2026-12-26. Amin scores 33.3% and gets "drop (wholly empty in 8 of 8)". A block is also dropped if just its room's
  log stops six weeks early.
- **Empty sessions after the last case don't count.** Six full Mondays and then seven empty ones give 100.0% and "keep".
- **An unnamed overrun is the next surgeon's.** With Amin's last case at 12:00-12:20, Amin shows no need, and Bell,
  who released every session, scores 100.0%.
- **Giving time back can still cost a surgeon.** Releasing 09:00-12:00 for six weeks gives 100.0% and "shorten to
  08:00-09:00". A colleague's case in a released hour took Amin from 84.2% to 83.3%, in lost turnover.

## 2027-01-08, a second look, at 2c52063
Four bugs, in reading quotes, in the library's names for guests, and in an exit code. Only the first changes a score
or advice. The code hasn't changed since the review above, so its two bugs stand too.

### What was tried
- 600 generated clinics with split opening hours. The report and plan stayed the same with the logs' rows and all
  columns shuffled, with quoted cells and notes of several lines, 400 years later, and with named cases cut in two
  (other than across a block's start, where the rule for lists tells them apart).
- Adopting each of those plans as next year's blocks. None was refused for an overlap or for closed hours.
- What people type by hand: ditto marks, placeholders, 12-hour times, and blocks that are changed or renewed.
- The command: odd folder paths, links, malformed and repeated options, time zones, and closed or full output.
- The library, from another project: editing a clinic after reading it, odd blocks built by hand, and `RoomDay`.
- Ten years with a row for every single session (4 s), trims by the minute over 520 sessions (3 s), 100,000
  guests (2 s), and a period of 2,000 years (16 s).

As above, room X is open on Mondays 08:00-18:00, Amin holds Mondays 08:00-12:00, "each Monday" is the 13 from
2026-10-05 to 2026-12-28, and the option is `--through 2026-12-31`.

### Bugs
**1. Two hand-typed quote marks silently swallow the cases between them, and can print a patient's name.**
- *Input A:* cases.csv has an extra last column, `note`, and `X,DATE,08:00,12:00,Amin,` for each Monday. The note on
  2026-11-09 is `"late start`, and the one on 2026-12-21 is `pad 2"`.
- *Input B:* a log with ditto marks:
  ```
  patient,room,date,entry,exit,surgeon
  Ann Lee,X,2026-10-05,08:00,09:00,Amin
  Bo Ray,X,2026-10-05,09:00,10:00,"
  Cy Fox,X,2026-10-05,10:00,12:00,"
  ```
- *Right answer:* a refusal that names the line, or for A, 100.0% and "keep". NOTES.md's rule 6 says that a record is
  never silently dropped, and README.md that other columns are "ignored and never printed". Strictly, both files are
  valid CSV with a cell of several lines, and a spreadsheet would have escaped the quotes. So it takes a file that's
  typed by hand or exported naively, and A may be for the owner to accept. But no surgeon's name spans two lines.
- *What it did:* exit 0 for both. A loses six cases, and Amin gets 53.8% and "drop (wholly empty in 6 of 8)".
  B loses the third case, and prints a surgeon called `Cy Fox,X,2026-10-05,10:00,12:00,`.

**2. In the library, a case that's moved to another guest is reported under its old surgeon's name.**
- *Input:* `read_clinic` with these cases, then `clinic.visits[1].surgeon = "Dr Diaz"`, then `analyze`.
  ```
  X,2026-10-05,13:00,14:00,Dr Cho
  X,2026-10-12,13:00,13:30,dr cho
  X,2026-10-19,13:00,13:45,Dr Diaz
  ```
- *Right answer:* Dr Cho has 60 minutes of spillover and Dr Diaz 75, since those are the surgeons on the cases.
- *What it did:* Dr Cho has 60 and "dr cho" 75. Dr Diaz has no row, even for the case that wasn't touched.
  Hiding names fails likewise: with `Dr Cho` on 2026-09-07 and `DR CHO` on 2026-10-12, setting every case's surgeon
  to "Guest 1" still prints "DR CHO".

**3. A space beside a quoted cell gets the file refused.**
- *Input:* blocks.csv has `Amin, "X",Mon,,08:00,12:00,,`.
- *Right answer:* the report, as for `Amin, X,…` or `Amin,"X",…`. NOTES.md says that spaces around a cell are ignored.
- *What it did:* exit 1, "line 2: an unquoted cell contains a quote". A space after the closing quote is refused
  too, and so is a line that holds just a space.

**4. Help that can't be written has the wrong exit code.**
- *Input:* `tmp/main --help >/dev/full`.
- *Right answer:* exit 3, which README.md gives for lost output.
- *What it did:* exit 101, "The program couldn't write its standard output."

### For the owner to decide
These follow the rules as they're written. Each was run, and exits with 0 and no warning.

1. **Should changing an alternate block keep its weeks?** Amin has alternate Mondays from 2026-01-05. As README.md
   advises, that row ends on 2026-09-30, and a new one for 08:00-11:00 begins on 2026-10-01. That moves the block to
   the opposite weeks. Amin fills it on the usual Mondays, Bell works every afternoon, and Amin gets 0.0% and "drop
   (wholly empty in 7 of 7)". With `from` 2026-10-12 it's 100.0% and "keep". Adopting a plan invites this slip.
2. **Should a block that's renewed unchanged keep its history?** Amin uses just 08:00-09:00 each Monday. If the row
   ends on 2026-12-31 and the same hours begin on 2027-01-01, "shorten to 08:00-09:00" becomes "too few sessions to
   judge (0)". So a clinic that renews its rows yearly gets no advice at the year's end.
3. **Should a log in 12-hour times be noticed?** With Amin's block at 13:00-17:00 and each Monday's case at `1:00`
   to `5:00`, all of the work is after hours, and Amin gets 0.0% and "drop".
4. **Should `-` or `N/A` mean that no surgeon is named?** Each becomes a guest, and a full block scores 0.0%.
5. **Should calibration with a patient in the room be refused?** Amin works 08:00-09:00 each Monday. A calibration
   logged for 08:00-12:00 on those days takes the score from 25.0% to 100.0%, and removes the advice to shorten.
6. **Should calibration alone keep a block alive?** Amin never comes, Bell works every afternoon, and the laser is
   calibrated at 08:00-08:15. Amin gets "shorten to 08:00-08:15" in place of "drop", and the plan keeps those hours.
