# Reviews
Each review describes the program as it was then. Bugs 1, 3, 4 and 5, and the sunlight in question 1,
have since been put right. The owner settled the rest as it stands, and README.md has them as limits.

## 2027-01-07, at 6fd9175
Two bugs were found, and neither is in `--replaces`.

**Tried, and sound.** `summary --by` matched a plain Python loop on 1,172 random files with odd
numbers, quotes, line breaks and malformed rows, and each complaint about them showed rows. Forty
healthy days of 20 to 1,000 stations were all accepted. Also tried: files and histories cut short; a
file that grows, shrinks or is replaced during a check; pipes, links and odd names; twelve checks at
once, and six with the same `--replaces`; 100,000 fields, 40 million rows, and a quote that never closes.

### Bug 1. A stale file over 256 KB is accepted if its date is a character longer
    day() {
      echo date,time,temp,pressure,volts
      for i in $(seq 100); do tail -n +2 samples/monday.csv; done | sed "s|^|$1,|"
    }
    day 1/9/2027 > tmp/jan9.csv
    day 1/10/2027 > tmp/jan10.csv
    tmp/healthcheck check tmp/jan9.csv --history tmp/stale
    tmp/healthcheck check tmp/jan10.csv --history tmp/stale

- **Right answer:** exit code 1, with `sent again: its figures are those of tmp/jan9.csv`. Every
  measurement is the same and in the same row, and NOTES.md says that "a field that isn't saved, such
  as a date, doesn't make it another file". README.md excuses only a file whose rows have moved.
- **What it did:** `ACCEPTED: no complaints against 1 accepted file`, with the same table as the day
  before. The history then holds that day twice.
- A copy with CR LF in place of LF gets in too. Both passed in all 32 tries on random files of 270 KB
  to 27 MB, and were caught in all 20 of 216 KB or less. A date of the same length is caught at any size.

### Bug 2. Given `--by` twice, it drops the first without a word
Accept eight days of `time,station,kind,temp` with `--by station`, with 20 stations of 100 rows each.
Then check a day that lacks station S03, with `--by station --by kind`.

- **Right answer:** trouble, with exit code 2. README.md says "`--by` takes one field, and at most
  1,000 groups. More is trouble". `--ignore` and `--relearn` can be repeated, so it's a natural thing to type.
- **What it did:** it grouped by `kind` alone, and gave `ACCEPTED` and exit code 0. With just
  `--by station`, that file is rejected with `station S03: too few rows`.

### For the owner to decide
Each of these follows a rule in NOTES.md or a limit in README.md, but could hurt. The worst is first.

1. **Should a field that rests at one value lose its whole check for stuck values?** After 60 days of
   sunlight, which is 0 at night, a file with 312.4 in all 288 rows was accepted. So were 312.4 in 144
   rows, and 0 all day. Likewise, once a first file had a temperature stuck for 80 of its 288 rows,
   144 stuck rows passed eight healthy days later. README.md's limits don't mention this.
2. **Should a repeat of a `--replaces` check drop another day?** Five days were accepted as
   export.csv. Each run of `check fixed.csv --replaces export.csv` took out one more of them, and said
   `ACCEPTED`, until only fixed.csv was left. A job that retries would lose healthy days for good.
3. **Should one number in a column of notes make it numeric?** A `note` column was blank but for a
   word or two a day. One day its only entry was `4711`, and that file was accepted. Each later file
   was rejected, for `not a number` if it had a note and for `missing values` if it had none. Rejected
   files don't move the history on, so that lasts until someone gives `--relearn` or `--ignore`.
4. **Should `--replaces` say which file it took out?** A 100-row x.csv was let in by `--allow-size`,
   and its 288-row correction was accepted under that name by a plain check. Then
   `check x.csv --replaces x.csv` said `ACCEPTED`, but replaced the correction with itself. The faulty
   file stayed, and 100 rows still passed.
5. **Should there be a way to take a faulty file out with no correction?** If its correction is
   rejected it stays, and in the case above 100 rows went on passing.
6. **Should the new file take the place of a second one?** This is NOTES.md's open question. Naming the
   wrong file, as in `check d6.csv --replaces d7.csv` with both accepted, loses d7.csv and says
   `ACCEPTED`. With two dry days, a correction of one that had the other's figures took out both.
7. **Should a change of options hide a stale file?** A plain copy of yesterday's file is rejected, but
   is accepted on the day that `--ignore pressure` is first given.
8. **Should `--relearn` merge earlier days?** Eight days had `temp` and a constant `version`. A file
   without `temp` was accepted by `--relearn temp`, and all eight left the history, since what remained
   of each was that file's figures. The limits on size then start again from one file.

## 2027-01-07, a second review, at 0dde697
Three more bugs were found. The two above are still open, since the code hasn't changed.

**Tried, and sound.** The report and the saved history were the same to the last bit on four cores,
on one, and without AVX-512 (under valgrind), for 14 files with 15 forms of number. Histories that
three earlier versions saved still opened, and each of their 72 files counted once when checked again.
In 14,000 checks of extreme numbers, from 5e-324 to 1.8e308, nothing panicked, every complaint had
rows, and no rejection changed the history. Also tried: odd headers and line endings, control
characters in names, file names that aren't UTF-8, and 1,000 groups of 300 fields.

### Bug 3. A healthy day is rejected when the air pressure passes through 999
    day() {
      echo time,pressure
      awk -v m=$1 'BEGIN { for (i = 0; i < 288; i++) printf "t%d,%.0f\n", i, m + 7 * sin(i / 45.8) }'
    }
    for mean in 1012 1008 1015 1018 1010 1007 1003; do
      day $mean > tmp/p$mean.csv
      tmp/healthcheck check tmp/p$mean.csv --history tmp/air
    done

- **Right answer:** all seven are accepted, as they are if every reading is 100 higher. The last is a
  smooth curve from 996 to 1010, whose 999s lie between 998s and 1000s. Rule 4 in NOTES.md says
  that an ordinary day's file isn't rejected, and pressure is one of the samples' own fields.
- **What it did:** it rejected the last, with `pressure: placeholder: 16 of 288 rows (5.56%) with 999`.
- A full history doesn't help. In five simulated years of pressure (mean 1012, standard deviation 8,
  288 rows a day), this alone rejected 55 of 1,472 days that were written to 0.1 hPa, and 112 of 1,464
  in whole hPa. Other complaints rejected under 1%. Only `--ignore` or `--relearn` lets such a day in.
- It does follow NOTES.md's limit for a placeholder among a field's numbers, which the owner has kept.
  So that limit and rule 4 conflict here. README.md only warns of the placeholders that it misses.

### Bug 4. A complaint of changed units can show only rows that didn't change
    sun() {
      echo time,sun
      awk -v p=$1 'BEGIN { for (i = 0; i < 288; i++)
        printf "t%d,%g\n", i, (i < 72 || i > 216) ? 0 : p * sin((i - 72) / 46) }'
    }
    sun 800 > tmp/watts.csv
    sun 0.8 > tmp/kilowatts.csv
    tmp/healthcheck check tmp/watts.csv --history tmp/sun
    tmp/healthcheck check tmp/kilowatts.csv --history tmp/sun

- **Right answer:** a rejection that shows daytime rows, such as row 146 with 0.799988. Rule 5 says
  that every complaint shows rows that bear it out.
- **What it did:** it rightly said `looks like the usual values divided by 1,000`, but showed rows 2, 3
  and 4, which each have `0`. Those rows are byte for byte the same in the accepted file.

### Bug 5. A file that is all NUL bytes draws a report four times its size
    truncate -s 500M tmp/blank.csv
    tmp/healthcheck check tmp/blank.csv --history tmp/blank | wc -c

- **Right answer:** a rejection in a few lines. A download that reserves its space and then fails
  leaves such a file, and it's the kind of bad delivery that the tool is for.
- **What it did:** it rejected the file, but printed 2.1 GB, with the whole file as a field's name in
  the table. That took 17 s and 5.1 GB of memory. Both grow in step with the file, so one of README.md's
  2.5 GB would need about 25 GB. That size wasn't tried.

### For the owner to decide
These go on from the eight above. Each follows a rule in NOTES.md, but could hurt. The worst is first.

9. **Should one short day end the watch on a station for good?** Twenty stations had 24 rows a day.
   One day S03 had 19 rows, all stuck at 12.3, and the file was accepted: 19 is too few to judge, and
   too many for `too few rows`. With 20 it's rejected. S03 was then absent from ten files running, and
   all were accepted. README.md says "the next seven files", but it lasts as long as S03 stays away.
10. **Should changed units pass in a field whose level varies from day to day?** Wind had 5,000 rows a
    day, no long tails, and daily means mostly from 3 to 7 m/s. Against 30 such days, knots were accepted
    in 70 of 100 tries, and km/h in 16. The reverse changes were accepted in 90 and 43. Of the 84 in km/h
    that were caught, 6 were called that, and 29 `liters in place of US gallons`. README.md only warns
    of misses in small files and long tails, and doesn't say that the units named are a guess.
11. **Should a stale station be caught?** With `--by station`, a file was accepted in which 19 of 20
    stations had exactly yesterday's readings, in the same rows. So was one with a single stale station.
12. **Should a mistyped history folder start a new history?** A file in Fahrenheit, which its history
    rejects, got exit code 0 when `--history` had a typo, and became the new folder's first file. Only
    the verdict's wording shows it. Given `--history` twice, it uses the last without a word, as in bug 2.
