# Notes

## Open questions
None.

## Rules that must always hold
1. A rejected file never changes the history that later files are judged by, or any group's.
2. Counts, extremes and their row numbers are exactly what a plain loop finds, over the file's rows
   or a group's, and the earliest row wins a tie.
3. A missing value never enters an average, a spread or a skew.
4. A file with changed units, a stuck value or a placeholder such as 9999 is rejected, and an
   ordinary day's file isn't. No run of placeholders or of zeros, today or in the history, hides
   another stuck reading.
5. Every complaint shows rows of the file that bear it out. Groups' complaints after the tenth are
   only counted.
6. The history is never lost or half written, whether a run crashes or two run at once.
7. A history that an earlier version saved still opens, and a file that's in it still counts once
   when it's checked again.
8. Whether a file is sent again, or counts once, never depends on its line endings or its unsaved
   fields.
9. `--allow-size` and `--allow-repeat` each waive only their own complaints.
10. A group is judged only on its own rows and history, and `--by` never lets in a file that's
    rejected without it.
11. With `--replaces`, a file gets exactly the report that it would if the history held only the
    files that remain. No other accepted file is dropped or altered, except as in any check: the new
    file takes the place of any that has its figures, and `--relearn` and `--relearn-group` reach
    them all.

## Other rules
These are the ones that neither SPEC.md nor README.md gives.

### Reading a file
- A header that's absent, isn't CSV or repeats a name rejects the file, with just that message. One
  with a NUL byte isn't CSV.
- A row's number counts blank lines, but not line breaks inside quotes. A blank line is skipped,
  unless the file has one column, where it's a missing cell.
- A row with the wrong number of cells, or a stray quote, is malformed and enters no figure. Quotes
  only open at a cell's start, so an inch mark, as in `12" pipe`, costs just its own row.
- Spaces around a number are dropped, and so are its quotes and the spaces inside them. A space
  outside its quotes, as in `1, "2",x`, makes the row malformed.
- Numbers are held as 64-bit floats, so integers beyond 2^53 are rounded. `inf`, `1e999` and `1,5`
  are text.
- A file counts as overwritten during a check if its size or its time changes.
- Fields are matched by name, in any order. One with no name is called `column N`.
- A field is numeric if it has more numbers than text. It's judged from the first file in which it
  is, for as long as the history has it. A new field is no complaint.

### The whole file
- A file is rejected if it lacks a field that the history has. So is a first file with no numeric
  field.
- Once the history has seven files, a file is rejected if it has under three quarters of the rows of
  the smallest, or over one and a half times those of the largest. Until then, the only limit is
  half of the smallest. A file that's exactly at a limit passes.

### The same figures
- Files are compared as they'd be saved, but without their groups, and without any run that an
  earlier version didn't save.
- A file with an accepted file's figures is *sent again*, and the latest such file is named. It isn't
  if one of them has the same name, exactly as it was typed, or if no field to be saved has two
  different ordinary numbers.
- An accepted file takes the place of any that has its figures, so a check that's run twice in a row
  counts once, with `--ignore` or `--relearn` too. A file that comes again with other fields ignored,
  or after one of its fields was relearned, counts again.

### Missing cells, text and placeholders
- A field with no history is only checked for text, and for placeholders that stand apart.
- A share of cells *jumps* if it's more than double the usual plus one point, or over halfway from
  the usual to all, or is all of the cells for the first time.
- Missing cells are a complaint if their share jumps. Text is too, or if the field never had any.
- The known placeholders are listed in src/placeholders.stet, and any other number is *ordinary*.
  The table includes placeholders in its figures. The checks for units and drift leave them out, even
  one that draws no complaint.
- A placeholder *stands apart* if it's outside the field's range, today and in each accepted file, by
  more than a spread. That margin is at least 1% of the placeholder, and at most 10%.
- One that stands apart is treated like text. Any other needs a jump, five rows and five times its
  usual share, and has to outnumber today's ordinary numbers within 2 of it, inclusive.

### Stuck values
- A *run* is one number that comes again and again. Any other number ends it, even 0 or a
  placeholder, but a missing cell doesn't.
- A run is stuck if it's at least ten long, and four times as long as any of its kind in the history.
  It never is if an accepted file had a run of that kind for a quarter of the field's numbers, or of
  its average count of numbers if that's more.
- Three kinds of run are tried in turn, and the first that's stuck is named:
  1. Today's longest run of an ordinary value is measured against the ordinary runs.
  2. That's done again with runs of 0 left out. This complaint ends with `except of 0`.
  3. Today's longest run of all, if it's a placeholder's, is measured against all runs, unless that
     placeholder has already drawn a complaint.
- An accepted file with no run of that kind on record is passed over, and if none has one, there's
  nothing to measure by. An earlier version may have saved only a run of placeholders or of zeros.

### Drift
- The mean may move by half a spread, the spread by a factor of 1.25, and the skew by 0.5 or half of
  itself. With n files in the history, those are widened 1 + 2/n times.
- A share, mean, spread or skew may also move by four of its own standard deviations from file to
  file, if that's more. Small files and long tails get a further allowance for sampling.
- Whatever those allow, a spread can't be under the history's narrowest divided by the square of its
  allowed factor, with sampling's allowance. Spreads of 0, as on a dry day, are left out of that rule.
- A number is an outlier if it's beyond the history's range by more than that range's width, which is
  widened for a short history, a skewed field or a small file.
- Drift is put down to units if undoing a conversion in src/units.stet makes the field usual again.
  If that's only a factor, the rows shown are the first whose ordinary number isn't 0.

### Groups
- With `--by FIELD`, a *group* is the good rows with the same text in FIELD, once quotes and
  surrounding spaces are dropped. A doubled quote stands for one. `7` and `07` differ, and `NA` is a
  name.
- Each field of a group but FIELD gets the checks on cells and numbers, as if the group's rows were a
  file, against that group in the accepted files that saved it. So a run goes on across other groups'
  rows.
- A field's history in a group starts with the first file in which it's numeric in that group.
- A group is *regular* if each of the last seven accepted files that were checked by FIELD saved it,
  or each of them if there are one to six. It draws `too few rows` if it has under half of its fewest
  rows in those files, even if it or the whole file has none. That shows its last row, or the header
  if it's absent.
- `--ignore` and `--relearn` reach every group. `--relearn` reaches the saved ones too, whichever
  field they're by, and even without `--by`. Giving FIELD to either doesn't stop the grouping.
- If a file is accepted with `--relearn-group`, only the earlier files that were checked by FIELD
  lose that group.

### The report
- Complaints about the whole file come first: malformed rows, and then its size or being sent again,
  which show its last row.
- A field gets at most one complaint of stuck value, units, mean, outliers, spread and skew.
- A complaint shows its first three rows at most, each cut to 100 bytes.
- Groups are listed in the byte order of their names, and row numbers are always the file's. In a
  summary, a group's table has the fields of the whole file's, except FIELD.
- Groups' complaints follow all others, group by group, with size first and then fields in the
  header's order. Each shows only its group's rows. After ten, the rest become one line that names
  each of their groups once. The verdict counts them all.
- The history is saved before the verdict is printed, so a file may be in it even if the output was
  lost.

### Trouble
Each of these ends a check with exit code 2, and leaves the history as it is.
- The history can't be read.
- The header lacks the field that's given to `--by`, or there are over 1,000 groups, however small.
- `--relearn-group` is given without `--by`.
- `--replaces` names no accepted file, even if the new file's header is bad, or is given twice, even
  with the same name. A name that's given to `--ignore`, `--relearn` or `--relearn-group` needn't be
  in the file.
