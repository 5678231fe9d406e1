# healthcheck

Summarizes each numeric field of a daily CSV export, and says which have drifted from the files
that were accepted before. It recognizes changed units, stuck values and placeholders such as 9999,
and shows example rows for each complaint.

## Running it
Build it with `stet build -o tmp/healthcheck`, and give it three days of sample data:

    tmp/healthcheck check samples/monday.csv --history tmp/history
    tmp/healthcheck check samples/tuesday.csv --history tmp/history
    tmp/healthcheck check samples/wednesday.csv --history tmp/history

The first two are accepted, and join the history. The third prints:

    samples/wednesday.csv: 96 rows
    Not numeric: time

    field     numbers  missing  text     min  row    max  row     mean     spread   skew
    temp           94        2     0    40.6   19   66.5   48  53.1426    5.40981  -0.06
    pressure       96        0     0  1002.2   87   9999   19  1199.81     1283.5   6.71
    volts          96        0     0    3.12   22  3.431   29   3.2913  0.0440717  -0.15

    temp: changed units: looks like Fahrenheit in place of Celsius (mean 53.1426, usually 12.1596)
      row 2 has "54.1": 00:00,54.1,1018.0,3.253
      row 3 has "59.0": 00:15,59.0,1013.6,3.303
      row 4 has "53.4": 00:30,53.4,1015.9,3.356

    pressure: placeholder: 2 of 96 rows (2.08%) with 9999, usually 0%
      row 19 has "9999": 04:15,40.6,9999,3.251
      row 72 has "9999": 17:30,45.5,9999,3.347

    volts: stuck value: 3.287 comes 24 times running from row 42, and no accepted file had a run above 2
      row 42 has "3.287": 10:00,58.0,1010.1,3.287
      row 43 has "3.287": 10:15,56.3,1015.6,3.287
      row 44 has "3.287": 10:30,55.4,1016.0,3.287

    REJECTED: 3 complaints against 2 accepted files. The history is unchanged.

The exit code is 0 for an accepted file, 1 for a rejected one, and 2 for trouble such as a file that
can't be opened. Use one history folder for each kind of export. It keeps the last 30 accepted files'
figures, in history.json.

| To | Use |
|-|-|
| get the verdict without changing the history | `--dry-run` |
| pass over a field that's meant to differ each day, such as a serial number | `--ignore FIELD` |
| let a field change for good, or go, by starting its history again from this file | `--relearn FIELD` |
| print only the table | `tmp/healthcheck summary samples/monday.csv` |

The header is row 1. A cell is missing if it's blank, or says NA, N/A, NaN, null or none. The spread
is the population's standard deviation. NOTES.md has the rules that a file is judged by.

## Speed
Cells are found, parsed and folded with SIMD, a piece of the file at a time on each core. On four
cores with AVX-512, a cached 2.5 GB file of 20 million rows takes about 0.4 s and 6 MB of memory, or
twice the time with only AVX2. slow/load.py writes such files.

- A rejected file is read again only until each complaint has its three rows. So one that has fewer
  to show, or shows the last row, has all of the file read twice.
- A line break in quotes can make the check start again, in a slower way.
- Numbers in quotes, or padded with spaces, are parsed one at a time.
- Memory grows with the longest row, and an unclosed quote makes one row of all the rest.
- The input has to be a file, and not a pipe.

## What's proved
- The history is only saved after a judgment with no complaints. A check that ends as rejected, or
  is a dry run, never saves it, and any other check that ends as accepted has saved it.
- No other file is written, apart from making and locking the history's folder.
- A file that was found to have no rows, or a malformed row, draws a complaint. Finding those rows
  is only tested.
- When two pieces of a file are joined, their counts add up, and the earlier extreme keeps its row
  unless the later one beats it. A piece with no mean leaves the mean, spread and skew as they were.
- After a file is added, the history has at most 30, and the last has that file's name.

## What's only tested
- Within a piece, the SIMD counts, extremes, runs and row numbers match a plain loop, and each SIMD
  number parser matches a plain one bit for bit.
- The rows, cells and example rows that are found, and where a file is cut into pieces, match a
  reader that goes a byte at a time. So do the row numbers once the pieces are joined.
- The built program matches Python on four million rows, and on 4,000 numbers of many forms.
- The mean, spread and skew match the textbook formulas on the numbers alone, up to rounding, so
  missing values don't enter them.
- Each kind of fault draws its complaint, with rows that bear it out, and simulated months of ten
  kinds of healthy field are accepted. The limits are statistical, so a healthy file can still be
  rejected, most of all if it's small or has a field with very long tails.
- The history is the old one or the new one after a crash, a power cut or a failing disk, and two
  checks at once act as if one came first.
