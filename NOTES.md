# Notes

## Open questions
None.

## Rules that must always hold
1. A rejected file never changes the history that later files are judged by, or any group's.
2. Counts, extremes and their row numbers are exactly what a plain loop finds, over the file's rows
   or a group's, and the earliest row wins a tie.
3. A missing value never enters an average, a spread or a skew.
4. A file with changed units, a stuck value or a placeholder such as 9999 is rejected, and an
   ordinary day's file isn't.
5. Every complaint shows rows of the file that bear it out. Groups' complaints after the tenth are
   only counted.
6. The history is never lost or half written, whether a run crashes or two run at once.
7. No run of placeholders or of zeros, today or in the history, hides another stuck reading.
8. A history that an earlier version saved still opens, and a file that's in it still counts once
   when it's checked again.
9. `--allow-size` and `--allow-repeat` each waive only their own complaints.
10. A group is judged only on its own rows and history.
11. `--by` never lets in a file that's rejected without it.
12. With `--replaces`, a file gets exactly the report that it would if the history held only the
    files that remain.
13. `--replaces` never drops or alters any other accepted file, except that the new file still takes
    the place of any that has its figures, as in any check.
14. Whether a file is sent again, or counts once, never depends on its line endings or its unsaved
    fields.

## Reading a file
- A row's number counts blank lines, but not line breaks inside quotes.
- A blank line is skipped, unless the file has one column, where it's a missing cell.
- A row with the wrong number of cells, or a stray quote, is malformed and enters no figure.
- Quotes only open at a cell's start, so an inch mark, as in `12" pipe`, costs just its own row.
- Quotes and spaces around a number are dropped. `inf`, `1e999` and `1,5` are text.
- Numbers are held as 64-bit floats, so integers beyond 2^53 are rounded.
- A file whose size or time changes between its opening and its last read is trouble, with exit code 2.
- Fields are matched by name, in any order. One with no name is called `column N`.
- A field is numeric if it has more numbers than text. It's judged from the first file in which it
  is, for as long as the history has it. A new field is no complaint.

## Judging a file
- A file is rejected if it has a malformed row or no rows, or lacks a field that the history has. So
  is a first file with no numeric field.
- Once the history has seven files, a file is rejected if it has under three quarters of the rows of
  the smallest, or over one and a half times those of the largest. Until then, the only limit is
  half of the smallest. A file that's exactly at a limit passes.
- `--allow-size` waives `too few rows` and `too many rows` for one check, but not `no rows`. A file
  that's accepted so joins the history like any other, and its size counts from then on.
- A file is *sent again*, and rejected, if its figures as they'd be saved are those of a file in the
  history. The latest such file is named. It isn't if one of them has the same name, exactly as it
  was typed, or if no field to be saved has two different ordinary numbers. `--allow-repeat` waives
  the complaint.
- A field that isn't saved, such as a date, doesn't make it another file. One that's saved for only
  one of the two does, as when only one check ignored it.
- Complaints about the whole file come first: malformed rows, and then its size or being sent again,
  which show its last row.
- A header that's absent, isn't CSV or repeats a name rejects the file, with just that message. One
  with a NUL byte isn't CSV.
- A field with no history is only checked for text, and for placeholders that stand apart. So look
  over the first file yourself.
- A share of cells *jumps* if it's more than double the usual plus one point, or over halfway from
  the usual to all, or is all of the cells for the first time.
- Missing cells are a complaint if their share jumps. Text is too, or if the field never had any.
- The known placeholders are listed in src/placeholders.stet. One that stands apart from the field's
  other numbers is treated like text. One that's among them needs a jump, five rows and five times
  its usual share. It also has to outnumber the field's ordinary numbers within 2 of it, inclusive,
  in today's file. If it doesn't, it's still left out of the checks for drift, and can be stuck.
- A placeholder *stands apart* if it's outside the field's range, today and in each accepted file, by
  more than a spread. That margin is at least 1% of the placeholder, and at most 10%.
- The table includes placeholders in its figures. The checks for units and drift leave them out.
- A value is stuck if it comes at least ten times running, and four times as long as any run in the
  history. It's never stuck if the field once repeated a value for a quarter of its numbers in an
  accepted file, or of its average count of numbers if that's more.
- For an *ordinary* value, which is one that isn't a known placeholder, only the history's runs of
  ordinary values count in that. For a placeholder, all runs do. If both are stuck, the ordinary one
  is named. A placeholder ends a run, and a missing cell doesn't.
- A file that an earlier version saved with only a placeholder's run has no ordinary run on record.
  Until some accepted file has one, there's nothing to measure by, as in a field with no history.
- If no ordinary value is stuck, that check is made again with runs of 0 left out, today and in the
  history. A 0 still ends a run, and a saved file with no other ordinary run on record is passed over.
  That complaint ends with `except of 0`, and is named ahead of a placeholder's run.
- The mean may move by half a spread, the spread by a factor of 1.25, and the skew by 0.5 or half of
  itself. With n files in the history, those are widened 1 + 2/n times.
- A share, mean, spread or skew may also move by four of its own standard deviations from file to
  file, if that's more. Small files and long tails get a further allowance for sampling.
- Whatever those allow, a spread can't be under the history's narrowest divided by the square of its
  allowed factor, with sampling's allowance. Spreads of 0, as on a dry day, are left out of that rule.
- A number is an outlier if it's beyond the history's range by more than that range's width, which is
  widened for a short history, a skewed field or a small file.
- Drift is put down to units if undoing a conversion in src/units.stet makes the field usual again.
  If that's only a factor, the rows shown are the first whose ordinary number isn't 0.
- A field gets at most one complaint of stuck value, units, mean, outliers, spread and skew.
- A complaint shows its first three rows at most, each cut to 100 bytes.
- A name that's given to `--ignore` or `--relearn` needn't be in the file.

## Groups
- With `--by FIELD`, a *group* is the good rows with the same text in FIELD, once quotes and
  surrounding spaces are dropped. A doubled quote stands for one. `7` and `07` differ, `NA` is a
  name, and a row where it's blank counts only in the whole file.
- A header without FIELD, or over 1,000 groups of any size, is trouble, with exit code 2.
- Groups are listed in the byte order of their names, and row numbers are always the file's. In a
  summary, a group's table has the fields of the whole file's, except FIELD.
- A group of 20 rows or more is judged, and saved if the file is accepted. Each field but FIELD gets
  the checks on cells and numbers, as if the group's rows were a file, against that group in the
  accepted files that saved it. So a run goes on across other groups' rows.
- A field's history in a group starts with the first file in which it's numeric in that group. Until
  it has one, it draws no complaint there.
- A group's complaint of missing values, text or a placeholder needs five such cells. Each
  placeholder is counted by itself.
- A group is *regular* if each of the last seven accepted files that were checked by FIELD saved it,
  or each of them if there are one to six. It draws `too few rows` if it has under half of its fewest
  rows in those files, even if it or the whole file has none. That shows its last row, or the header
  if it's absent. `--allow-size` waives it.
- Groups' complaints follow all others, group by group, with size first and then fields in the
  header's order. Each shows only its group's rows. After ten, the rest become one line that names
  each of their groups once. The verdict counts them all.
- `--ignore` and `--relearn` reach every group. `--relearn` reaches the saved ones too, whichever
  field they're by, and even without `--by`. Giving FIELD to either doesn't stop the grouping.
- A group that's given to `--relearn-group` draws no complaint. If the file is accepted, the earlier
  files that were checked by FIELD lose that group. It needn't be in the file. Without `--by`, the
  option is trouble.

## The history
- A file that was saved without `--by`, or by another field, counts only for the whole file.
- Groups play no part in whether a file is sent again or counts once. So checking an accepted file
  again with `--by` replaces it with one that has groups.
- Two files have the same figures if their counts, extremes and runs match exactly, and their means,
  spreads and skews are within README.md's allowance for rounding. A run that an earlier version
  didn't save isn't compared.
- An accepted file replaces any that has its figures, so a check that's run twice in a row counts
  once, with `--ignore` or `--relearn` too. A file that comes again with other fields ignored, or
  after one of its fields was relearned, counts again.
- A history that can't be read is trouble, with exit code 2, and is left as it is.
- It's saved before the verdict is printed, so a file may be in it even if the output was lost.

## Replacing a file
- `--replaces NAME` takes out the latest accepted file that was checked as NAME, exactly as it was
  typed, with its groups. NAME may be the new file's own, and needn't be on disk.
- Every check and the verdict's count use only the files that remain. If none does, the new file is
  a first file.
- The old file only goes for good if the new one is accepted, and it isn't a dry run.
- The new file joins the files that remain as it would any history. So it still replaces one that
  has its figures, and `--relearn` and `--relearn-group` still reach them all.
- A NAME that no accepted file has is trouble, with exit code 2, even if the new file's header is
  bad. So is giving the option twice, even with the same NAME.
