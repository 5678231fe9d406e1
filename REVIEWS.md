# Reviews

## 2027-01-07, at 6fd9175
Two bugs were found, and neither is in `--replaces`.

**Tried, and sound.** `summary --by` matched a plain Python loop on 1,172 random files with odd
numbers, quotes, line breaks and malformed rows, and each complaint about them showed rows. Forty
healthy days of 20 to 1,000 stations were all accepted. Also tried: files and histories cut short; a
file that grows, shrinks or is replaced during a check; pipes, links and odd names; twelve checks at
once, and six with the same `--replaces`; 100,000 fields, 40 million rows, and a quote that never closes.

### Bug 1. A stale file over 256 KB is accepted if its date is a character longer
    day() {
      echo date,time,temp,pressure,volts
      for i in $(seq 100); do tail -n +2 samples/monday.csv; done | sed "s|^|$1,|"
    }
    day 1/9/2027 > tmp/jan9.csv
    day 1/10/2027 > tmp/jan10.csv
    tmp/healthcheck check tmp/jan9.csv --history tmp/stale
    tmp/healthcheck check tmp/jan10.csv --history tmp/stale

- **Right answer:** exit code 1, with `sent again: its figures are those of tmp/jan9.csv`. Every
  measurement is the same and in the same row, and NOTES.md says that "a field that isn't saved, such
  as a date, doesn't make it another file". README.md excuses only a file whose rows have moved.
- **What it did:** `ACCEPTED: no complaints against 1 accepted file`, with the same table as the day
  before. The history then holds that day twice.
- A copy with CR LF in place of LF gets in too. Both passed in all 32 tries on random files of 270 KB
  to 27 MB, and were caught in all 20 of 216 KB or less. A date of the same length is caught at any size.

### Bug 2. Given `--by` twice, it drops the first without a word
Accept eight days of `time,station,kind,temp` with `--by station`, with 20 stations of 100 rows each.
Then check a day that lacks station S03, with `--by station --by kind`.

- **Right answer:** trouble, with exit code 2. README.md says "`--by` takes one field, and at most
  1,000 groups. More is trouble". `--ignore` and `--relearn` can be repeated, so it's a natural thing to type.
- **What it did:** it grouped by `kind` alone, and gave `ACCEPTED` and exit code 0. With just
  `--by station`, that file is rejected with `station S03: too few rows`.

### For the owner to decide
Each of these follows a rule in NOTES.md or a limit in README.md, but could hurt. The worst is first.

1. **Should a field that rests at one value lose its whole check for stuck values?** After 60 days of
   sunlight, which is 0 at night, a file with 312.4 in all 288 rows was accepted. So were 312.4 in 144
   rows, and 0 all day. Likewise, once a first file had a temperature stuck for 80 of its 288 rows,
   144 stuck rows passed eight healthy days later. README.md's limits don't mention this.
2. **Should a repeat of a `--replaces` check drop another day?** Five days were accepted as
   export.csv. Each run of `check fixed.csv --replaces export.csv` took out one more of them, and said
   `ACCEPTED`, until only fixed.csv was left. A job that retries would lose healthy days for good.
3. **Should one number in a column of notes make it numeric?** A `note` column was blank but for a
   word or two a day. One day its only entry was `4711`, and that file was accepted. Each later file
   was rejected, for `not a number` if it had a note and for `missing values` if it had none. Rejected
   files don't move the history on, so that lasts until someone gives `--relearn` or `--ignore`.
4. **Should `--replaces` say which file it took out?** A 100-row x.csv was let in by `--allow-size`,
   and its 288-row correction was accepted under that name by a plain check. Then
   `check x.csv --replaces x.csv` said `ACCEPTED`, but replaced the correction with itself. The faulty
   file stayed, and 100 rows still passed.
5. **Should there be a way to take a faulty file out with no correction?** If its correction is
   rejected it stays, and in the case above 100 rows went on passing.
6. **Should the new file take the place of a second one?** This is NOTES.md's open question. Naming the
   wrong file, as in `check d6.csv --replaces d7.csv` with both accepted, loses d7.csv and says
   `ACCEPTED`. With two dry days, a correction of one that had the other's figures took out both.
7. **Should a change of options hide a stale file?** A plain copy of yesterday's file is rejected, but
   is accepted on the day that `--ignore pressure` is first given.
8. **Should `--relearn` merge earlier days?** Eight days had `temp` and a constant `version`. A file
   without `temp` was accepted by `--relearn temp`, and all eight left the history, since what remained
   of each was that file's figures. The limits on size then start again from one file.
