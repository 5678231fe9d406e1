# healthcheck

healthcheck is for a team that receives a CSV file of measurements every day, and wants to catch a
bad one early. It summarizes each numeric field, compares the file with those that it accepted
before, and either accepts or rejects it.

It recognizes changed units, stuck values, placeholders such as 9999 and figures that have drifted,
as well as files that are cut short, doubled or sent again. Each complaint shows example rows.

## The daily check
Run `check` on each day's file, and name the folder that keeps the history. To try it, build the
program and give it three days of sample data:

    stet build -o tmp/healthcheck
    tmp/healthcheck check samples/monday.csv --history tmp/history
    tmp/healthcheck check samples/tuesday.csv --history tmp/history
    tmp/healthcheck check samples/wednesday.csv --history tmp/history

The first two files are accepted, and join the history. The third is rejected, and prints this:

    samples/wednesday.csv: 96 rows
    Not numeric: time

    field     numbers  missing  text     min  row    max  row     mean     spread   skew
    temp           94        2     0    40.6   19   66.5   48  53.1426    5.40981  -0.06
    pressure       96        0     0  1002.2   87   9999   19  1199.81     1283.5   6.71
    volts          96        0     0    3.12   22  3.431   29   3.2913  0.0440717  -0.15

    temp: changed units: looks like Fahrenheit in place of Celsius (mean 53.1426, usually 12.1596)
      row 2 has "54.1": 00:00,54.1,1018.0,3.253
      row 3 has "59.0": 00:15,59.0,1013.6,3.303
      row 4 has "53.4": 00:30,53.4,1015.9,3.356

    pressure: placeholder: 2 of 96 rows (2.08%) with 9999, usually 0%
      row 19 has "9999": 04:15,40.6,9999,3.251
      row 72 has "9999": 17:30,45.5,9999,3.347

    volts: stuck value: 3.287 comes 24 times running from row 42, and no accepted file had a run above 2
      row 42 has "3.287": 10:00,58.0,1010.1,3.287
      row 43 has "3.287": 10:15,56.3,1015.6,3.287
      row 44 has "3.287": 10:30,55.4,1016.0,3.287

    REJECTED: 3 complaints against 2 accepted files. The history is unchanged.

In the table, each `row` says where the minimum or maximum first comes, and the header is row 1. A
cell is missing if it's blank, or says NA, N/A, NaN, null or none. The spread is the population's
standard deviation.

The exit code is 0 for an accepted file, 1 for a rejected one, and 2 for trouble such as a file that
can't be opened.

Use one history folder for each kind of export. It keeps the figures of the last 30 accepted files,
in history.json, and a rejected file never changes it. The first file has nothing to be compared
with, so look it over yourself. NOTES.md has the rules that a file is judged by.

To print only the table, with no verdict and no history, run this:

    tmp/healthcheck summary samples/monday.csv

## Options
| To | Use |
|-|-|
| get the verdict without changing the history | `--dry-run` |
| pass over a field that's meant to differ each day, such as a serial number | `--ignore FIELD` |
| let a field change for good, or go, by starting its history again from this file | `--relearn FIELD` |
| let in a file that's meant to be much smaller or larger, such as a weekend's, or to lack a station | `--allow-size` |
| let in a file that has the same figures as an earlier one | `--allow-repeat` |
| let a corrected file take the place of a faulty one that was accepted | `--replaces NAME` |
| also judge each station, or other group of rows, by its own history | `--by FIELD` |
| let a station be replaced or retired, by starting its history again from this file | `--by FIELD --relearn-group NAME` |

### Judging each station
If an export interleaves stations, one that's stuck, reads high or is absent hardly moves the whole
file's figures. With `--by station`, the rows that have the same text in that field are a *group*,
which is judged as well as the file. Its complaints look like this:

    station S02: too few rows: 0, where recent files had at least 20
      row 1: time,station,temp

    station S05: temp: mean drifted: 18.98, usually 13.995
      row 6 has "20.7": t1,S05,20.7
      row 151 has "20.2": t13,S05,20.2
      row 175 has "20.0": t15,S05,20.0

`summary` takes `--by` too, and then prints each group's table.

You can start to use `--by` with a history that you already have. A file that was accepted without
it, or by another field, counts only for the whole file. It gets its groups if it's checked again
with `--by`, under the same name, and is accepted.

### Correcting a file that was accepted
If a faulty file was accepted, it goes on counting as usual. When its correction comes, give
`--replaces` the name under which the faulty one was checked, exactly as it was typed. That name may
be the new file's own, as it is here, and needn't be on disk:

    tmp/healthcheck check samples/tuesday.csv --history tmp/history --replaces samples/tuesday.csv

The latest accepted file of that name is taken out, with its groups, and the new file is judged by
those that remain. If it's accepted, it joins them as the newest. If it's rejected, the history is
unchanged, and still has the faulty file.

### Letting in a file that's sent again
A file is *sent again* if it has an accepted file's figures under another name, whatever its line
endings, dates or other unsaved fields. It's rejected unless you give `--allow-repeat`, and it then
takes that file's place.

## What's proved
A rule that's *proved* is one that the compiler has shown to hold for every input. One that's *only
tested* has been tried on examples and on random inputs.

Reading the file, printing the report and passing on the exit code are only tested. So the proofs
about figures start from cells that are already parsed, and take it that each piece of the file is
handed on once, in order.

**The figures.**
- A field's counts, extremes and their row numbers are exactly those of a plain loop, and the earliest
  row wins a tie. Its numbers, missing cells and text add up to the rows that aren't malformed.
- Only numbers enter a mean, a spread or a skew. That the formulas are the right ones is only tested.
- Both rules also hold for the figures that drift is judged on, which leave out the known placeholders.
- A group's counts, extremes and row numbers are those of a plain loop over just the rows that have
  its name. That its other figures come from just those rows is only tested, as is the limit of 1,000
  groups.
- Each field and each group is judged on the figures that were found for it, and not another's.

**The verdict.** It's only tested that the checks on a field catch its faults, that a healthy file
passes, and that a bad header is rejected.
- The file that you name is judged by the history in the folder that you name. That history is empty
  if there's no history.json, and never because it can't be read.
- With `--replaces`, the latest file of that name is left out, and every other is as it was. If none
  has that name, the new file is neither accepted nor rejected. Refusing a second name is only tested.
- A file is accepted just when it draws no complaint. One with no rows or a malformed row is rejected,
  whatever the options.
- A file with too few or too many rows, by the limits in NOTES.md, is rejected unless `--allow-size`
  is given.
- A file that's sent again, as NOTES.md defines it, is rejected unless `--allow-repeat` is given. That
  covers figures that match to the last bit. The size of the allowance for rounding is only tested,
  as is that the same readings stay within it, however they're written and cut.
- `--allow-size` and `--allow-repeat` each take away only their own complaints.
- No run of placeholders or zeros hides another stuck reading from the check for stuck values. It
  reports a run of ten or more that's at least four times the field's longest in the history, with
  those runs left out, unless it reports that today's zeros are stuck. That needs an earlier run to
  measure by, and none that filled a quarter of its day's numbers. Finding the runs is only tested.
- A field that's given to `--ignore` or `--relearn` draws no complaint. Apart from those, an accepted
  file has every field that the history has, and they and any new numeric fields passed their checks.
- Those checks are given the field's figures from every accepted file that has it, and no others.
  That they use all of those files is only tested.

**Groups.**
- `--by` and `--relearn-group` don't change the complaints about the whole file, so they let no file in.
- A group's complaints depend only on its own figures, and on its past in the accepted files that were
  checked by the same field. Any one rejects the file, unless an option waives it.
- A group draws `too few rows` just when it's regular and has under half of its fewest rows, as
  NOTES.md says. `--allow-size` waives that.
- A group that's given to `--relearn-group` draws no complaint. Nor does a field that's new to its
  group, or any field in a group of under 20 rows. That the other fields are checked is only tested,
  as is the allowance of four odd cells.

**The history.** That history.json reads back as it was saved is only tested.
- It's saved just when a file is accepted, and it isn't a dry run. So a rejected file never changes it.
- What's saved is the history that the file was judged by, with that file last. It has the file's own
  figures for each field that's numeric or already being judged, unless the field is ignored.
- With `--by`, the file's groups of 20 rows or more are saved too, and no others. Each has its own
  figures for its numeric fields that aren't ignored. Which other fields it keeps is only tested.
- The earlier files keep their order and their figures, except for relearned fields and groups. One
  only goes if `--replaces` names it, if it's the oldest beyond 30, or if it has the new file's
  figures. That last comparison leaves out groups, and is made both before and after the earlier file
  loses any relearned fields.
- Nothing else is written, apart from making and locking the history's folder.

The proofs don't rule out a panic. Sizes, indexes and overflow are checked at run time wherever the
compiler can't prove them, and so is the sense of a history's figures, such as a mean between the
extremes.

## What's only tested
- Each SIMD number parser matches a plain one bit for bit. The runs of one value, and a whole file's
  counts of placeholders, match a plain loop.
- The rows, cells and example rows that are found, and where a file is cut into pieces, match a
  reader that goes a byte at a time.
- The report prints those figures and the verdict.
- The built program, with its real vector instructions, matches Python on four million rows, on
  4,000 numbers of many forms, and on guessed cuts with ties up to 100,000 rows apart in columns
  that change form partway. That only tries the instructions of the machine that runs the tests.
- Each group's figures and example rows match a plain loop over its rows, however the file is cut,
  and it draws the complaints that a file of those rows would. The built program matches Python on
  20 million rows in 200 groups.
- Four files of different shapes give the figures that an earlier version saved for them, to the last
  bit, and are still sent again with CR LF and longer text.
- A placeholder is let off just when it has enough numbers near it. A change of units that's only a
  factor shows no zeros. A NUL spoils a header wherever it is in it.
- The mean, spread and skew match the textbook formulas, up to rounding.
- Each kind of fault draws its complaint, with rows that bear it out, and the limits for shares,
  runs and drift are tried from both sides. Simulated months of ten kinds of healthy field are
  accepted. The limits are statistical, so a healthy file can still be rejected, most of all if it's
  small or has a field with very long tails. In such a file, units that change by a factor of 1,000
  are nearly always caught, but a factor of 10 is often missed, and one of 100 sometimes.
- A malformed row takes no good row with it, unless it opens a quote and doesn't close it. A file
  that's overwritten between its opening and its last read ends the check with exit code 2.
- With `--replaces`, the report is the one that a history without that file gives, and so is what's
  saved for an accepted file.
- The history is the old one or the new one after a crash, a power cut or a failing disk, and two
  checks at once act as if one came first.

## Limits
### Files and fields
- The format is CSV with commas and a header row, with names in UTF-8. Two names that differ only in
  bytes that aren't UTF-8 count as the same.
- One number in a column of notes that's otherwise blank makes it numeric. Later files are then
  rejected until it's given to `--relearn` or `--ignore`.
- A size that's let in by `--allow-size` counts for every day of the week. While a weekend's file is
  in the history, a weekday's can be cut to that size unnoticed.

### The history
- A file that draws no complaint is accepted, and joins the history in the same run. Nobody is asked.
- A mistyped `--history` starts a new history, in which the file is judged as a first one. Only the
  verdict's wording shows it.
- If `--by` or `--history` is given twice, the last counts.
- If `--relearn` leaves earlier files with just the new file's figures, as when only a constant field
  remains, it takes the place of them all.
- An earlier version can't read a history that has groups, or a run that was saved beside a field's
  zeros. It leaves that history as it is.

### Drift and changed units
- The limits for drift are fixed. They were tuned on simulated data, and not on real exports.
- The units that are named are a guess, and a change of units can pass where a field's level varies
  from day to day.
- Showery fields have no rule of their own, so a wet day after only dry ones is rejected. It needs
  `--relearn` or `--ignore`.

### Placeholders
- A placeholder inside a field's range is only caught once its share spikes. Among readings from 0
  to 50,000, 9999 can fill 1% of the rows unnoticed.
- Such a placeholder draws no complaint if today's file has at least as many ordinary numbers within
  2 of it, as when air pressure passes through 999. So a true placeholder can hide among them. A real
  999 that outnumbers them, as at the bottom of a long dip, is still taken for one.

### Stuck values
- A field that once held an ordinary value other than 0 for a quarter of a day isn't checked for stuck
  values while that file is in the history. One that held 0 so, as sunlight does, can be 0 all day.
- Zeros still count when a placeholder's run is measured, so sunlight that sticks at 999 is only
  caught as a placeholder.
- If a change of units or an offset moves a field's zeros to another value, that's called stuck.
- An earlier version saved no other run for a field whose longest was of 0. So its stuck readings are
  only caught once a file has been accepted, or checked again, by this one.
- Without `--by`, a stuck sensor is missed if its rows alternate with others'.

### Files that are sent again
- Counts, extremes and runs have to match exactly, but there's an allowance for rounding. A mean or a
  spread may differ by 4e-15 times the field's largest ordinary magnitude, times the square root of
  the file's rows. A skew may differ by that much over the spread, times 4 × (1 + |skew|).
- A change that's within the allowance for rounding doesn't make another file. Among 20 million
  readings near 1,000, that can be one that moves by 0.3.
- A stale file under the same name isn't caught, since that looks like a check that's run twice. Nor
  is a copy of a file that has left the history, and one whose rows have moved can be missed.
- A stale file also passes on a day when other fields are saved for it, as when `--ignore` is first
  given. Stale stations pass if any reading in the file is fresh.

### Replacing a file
- `--replaces` doesn't bring back what the faulty file's check took from the history, such as a
  relearned field's past or the oldest of 30 files, and doesn't judge the files since then again.
- Of several files with one name, only the latest can be replaced. If the correction has another
  name, running its check a second time takes out the next latest, or is trouble if there's none.
- `--replaces` doesn't say which file it took out, and can't take one out without an accepted
  correction. The correction also takes the place of any other file that has its figures.

### Groups
- `--by` groups by one field. Over 1,000 groups is trouble, with exit code 2. Groups' names are in
  UTF-8, as the header's are. A row whose name is blank counts only in the whole file.
- A group with under 20 rows isn't judged or saved. A new group, or a field that's new in one, joins
  unchecked, so look it over with `summary --by`. Up to four missing cells, cells of text or
  placeholders of one value draw no complaint in a group.
- A group's absence is only noticed if each of the last seven files that were checked by that field
  saved it. So after a day on which it's let off or too small, it can stay absent unnoticed for
  good. A group is never rejected for having too many rows.
- A relearned group is like a new one, so its absence isn't noticed until each of those files has
  saved it.
- An accepted file that's checked again without `--by`, or by another field, loses its groups.
- Only the first ten of the groups' complaints are printed in full. Any one rejects the file, so the
  more groups there are, the likelier it is that a healthy file is rejected.

## Speed
Cells are found, parsed and folded with SIMD, a piece of the file at a time on each core. On four
cores with AVX-512, a cached 2.5 GB file of 20 million rows takes about 0.4 s and 6 MB of memory, or
twice the time with only AVX2. slow/load.py writes such files.

- A rejected file is read again only until each complaint has its three rows. So one that has fewer
  to show, or shows the last row, has all of the file read twice.
- A line break in quotes can make the check start again, in a slower way.
- Numbers in quotes, or padded with spaces, are parsed one at a time.
- Memory grows with the longest row, and a cell that starts with a quote and never closes it makes
  one row of all the rest. So do the NUL bytes of a download that failed below the header. A file with
  a NUL in its header is refused at once, in a few megabytes.
- The input has to be a file, and not a pipe.
- `--by` reads the file once more, and holds no rows beyond the pieces at hand. A file like that one
  takes 3 to 4 s and 40 MB in 200 groups, or 7 to 8 s and 70 MB in 1,000. Memory grows with the
  groups times the fields: 1,000 groups of 300 fields take about 550 MB.
- The history grows likewise, and every check reads all of it, even without `--by`. Thirty files of
  200 groups and 12 fields make 45 MB, which add 0.3 s and take 120 MB of memory. With 1,000 groups,
  that's 220 MB, 2 s and 550 MB.
