# Notes

## Open questions
- SPEC.md doesn't name the export's format. It's taken to be CSV with a header row.
- SPEC.md doesn't say who accepts a file. A file that draws no complaint is accepted, and joins the
  history in the same run.

## Rules that must always hold
1. A rejected file never changes the history that later files are judged by.
2. Counts, extremes and their row numbers are exactly what a plain loop finds, and the earliest row
   wins a tie.
3. A missing value never enters an average, a spread or a skew.
4. A file with changed units, a stuck value or a placeholder such as 9999 is rejected, and an
   ordinary day's file isn't.
5. Every complaint shows rows of the file that bear it out.
6. The history is never lost or half written, whether a run crashes or two run at once.
