# Reviews

## 2027-01-08, at 6343815
Two small bugs, both in matching names. None was found in the minutes, the advice, the plan or the changeover.

### What was tried
- 2,000 generated clinics, against a separate model of README.md's rules. They had adjacent, alternate, monthly,
  ending and future blocks, guests, leave, calibration, a leap day, hours up to midnight, and changeovers from
  0 to 1440. All minutes, overall scores, advice, needs, planned hours, "Stopped by" and totals agreed.
- Odd files: line endings, byte-order marks, stray quotes, UTF-16, every file doubled, one cut short, links,
  odd names, dates and times. Also extreme settings, the years 0000 and 9999, and output to a full disk.
- A million cases in 20 rooms, with 1,680 blocks and a plan in steps of a minute. That took 1.5 s.
- The library, from another project, with README.md's sample and a plan with a changeover.

Below, room X is open on Mondays 08:00-18:00, "each Monday" is the 13 from 2026-10-05 to 2026-12-28, and the options
are `--through 2026-12-31 --plan`. Files that aren't mentioned have just their headers.

### Bugs
**1. A character that can't be seen inside a name makes two surgeons who print alike, and the real one scores 0.0%.**
- *Input:* blocks.csv has `Dr Cho,X,Mon,,08:00,12:00,,`. For each Monday, cases.csv has a row such as
  `X,2026-10-05,08:00,13:00,Dr Cho`, but with a no-break space (U+00A0) between the words, as pasted text may have.
- *Right answer:* one Dr Cho, at 100.0%, planned for 08:00-13:00, as with a plain space. NOTES.md promises this
  only around a name, and makes a misspelled name a guest. But the manager can see no misspelling here, in the
  files or in the report.
- *What it did:* exit 0, with two rows that both read "Dr Cho", one at 0.0% and one at "-". The block stays at
  08:00-12:00. A direction mark (U+200E) after a plain space does the same, and then the two names print
  byte for byte alike.

**2. A Turkish name in capitals is taken for another surgeon.**
- *Input:* as above, with `Dr Yılmaz` in blocks.csv and `DR YILMAZ` in cases.csv. Likewise `Dr Çelik` and `DR ÇELİK`.
- *Right answer:* one surgeon, at 100.0%, planned for 08:00-13:00. NOTES.md says "Names that differ only in case
  are the same", and that does hold for `Dr Weiß` and `DR WEISS`.
- *What it did:* exit 0. Dr Yılmaz scores 0.0%, DR YILMAZ is a guest, and the block stays at 08:00-12:00.

### For the owner to decide
These follow the rules as they're written, but could hurt. Each was run, and exits with 0 and no warning.
Amin holds Mondays 08:00-12:00.

1. **Should a missing changeover be made, or at least shown?** With Bell from 12:00, both fully busy, and
   `--changeover 15`, Amin still ends at 12:00 and "Stopped by" is blank. The ticket's "it ends sooner" gives 11:45,
   but the plan's earlier ticket lets only advice take time. This is the open question in NOTES.md.
2. **Should a block that's mostly full ever be dropped?** Amin fills the first Monday and the last six. With just
   `--lookback 13`, the advice is "drop (wholly empty in 6 of 13)". With `--required 2`, which README.md's sample plan
   uses, a block that was full in its last six sessions gets "drop (wholly empty in 2 of 8)".
3. **Should the report say that the log named no surgeons?** Bell does all the work in Amin's block. If the column is
   headed `surgeon name`, it's ignored: Amin scores 100.0% in place of 0.0%, and Bell has no row.
4. **Should the plan put a surgeon in two rooms at once?** Amin works until 13:00, and will hold room Y from 12:00
   next year. The block in X grows to 13:00 all the same.
5. **Should the plan show clashes that it can already see?** A block for Bell at 11:00-19:00 from 2027-02-01 is planned
   as it stands, over Amin's and past closing. If Bell begins at 12:00 from 2028-01-03, just beyond the 364 days,
   Amin's block can grow to 13:00.
6. **Should a release with a mistyped year be noticed?** One dated 2062-11-16 for 2026-11-16 excuses nothing, and
   Amin's November is 80.0% in place of 100.0%.

Earlier tickets accepted these, and they still happen:
- **A gap in the log drops a busy block.** Amin's log stops on 2026-10-26, and one case has a mistyped month,
  2026-12-26. Amin scores 33.3% and gets "drop (wholly empty in 8 of 8)". A block is also dropped if just its room's
  log stops six weeks early.
- **Empty sessions after the last case don't count.** Six full Mondays and then seven empty ones give 100.0% and "keep".
- **An unnamed overrun is the next surgeon's.** With Amin's last case at 12:00-12:20, Amin shows no need, and Bell,
  who released every session, scores 100.0%.
- **Giving time back can still cost a surgeon.** Releasing 09:00-12:00 for six weeks gives 100.0% and "shorten to
  08:00-09:00". A colleague's case in a released hour took Amin from 84.2% to 83.3%, in lost turnover.
