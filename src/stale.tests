// A day that's too large for one piece, and the history that an earlier version saved for it.

pub const saved = """
  \{"accepted": [\{"name": "jan9.csv", "rows": 1400, "bad_rows": 0, "fields": \{"temp": \{
    "numbers": 1400, "missing": 0, "text": 0,
    "longest_run": \{"value": 13.4, "length": 2, "row": 274}, "placeholders": [],
    "ordinary": \{"count": 1400, "low": 5.2, "high": 24.7,
      "mean": 14.022214285714284, "spread": 2.9795875955903552, "skew": 0.17336821459701798}}}}]}
  """

pub fn export_on(date: Str, ending: Str = "\n") -> Text {
  rows = temps.words().map(temp => "{date},{temp},{"-".repeat(180)}{ending}")
  "date,temp,note{ending}{rows.join("")}"
}

const temps = """
  16.8 9.8 12.0 15.1 11.0 13.8 14.5 11.5 10.1 14.6 17.0 12.1 13.0 18.9 12.3 12.5 21.2 9.4 16.4 8.0
  12.2 18.5 17.7 11.3 12.6 14.2 10.2 15.7 20.7 9.9 8.1 14.9 13.6 19.4 13.5 13.8 13.4 11.0 16.0
  10.0 17.5 14.0 15.5 12.3 11.2 19.4 15.4 17.6 14.6 21.8 15.1 10.9 16.3 15.3 7.0 13.7 16.9 16.4
  13.0 10.4 15.5 10.6 18.0 13.1 11.2 12.3 11.6 12.3 11.8 12.9 14.7 15.8 10.7 11.1 12.7 14.2 14.3
  7.9 19.1 11.3 19.5 9.9 11.1 13.2 13.3 11.7 16.2 8.6 17.2 11.5 17.8 12.8 9.8 15.3 20.7 13.8 14.3
  12.8 11.4 11.7 10.0 9.8 14.2 18.9 15.6 15.4 14.7 11.4 14.6 12.7 16.8 17.7 17.8 15.1 17.1 12.0
  13.7 13.4 11.3 10.9 11.3 12.6 8.2 20.1 14.6 14.1 15.9 13.5 15.5 15.4 16.2 7.3 17.1 14.5 15.9
  15.4 14.8 18.3 12.9 15.5 13.1 14.0 21.2 19.3 14.9 16.7 13.3 8.3 15.6 13.1 10.3 7.1 18.2 15.6
  15.5 11.7 14.0 18.0 12.3 14.7 11.0 14.5 10.8 12.5 12.9 16.6 15.2 12.1 13.6 13.8 13.9 11.3 16.3
  14.7 14.5 21.4 12.5 16.0 9.4 19.6 11.2 10.9 13.4 11.1 10.3 16.2 16.0 14.0 12.9 15.9 12.1 11.8
  16.8 11.3 11.4 15.6 13.1 11.0 13.5 13.2 11.8 14.8 16.0 17.1 10.2 14.3 14.2 7.8 11.4 14.1 8.7
  15.1 17.9 10.1 18.4 24.7 13.2 13.1 12.6 5.3 10.3 16.6 13.2 15.9 14.0 13.8 15.6 10.7 15.2 14.9
  10.4 9.1 12.4 22.2 18.8 17.5 13.0 14.7 13.5 17.3 15.6 8.2 16.4 16.7 12.4 11.8 15.7 12.3 14.9
  14.1 12.4 10.5 20.7 11.7 14.7 13.5 14.0 9.3 11.3 10.1 17.5 11.5 11.4 16.7 15.0 17.9 15.7 14.1
  11.3 18.6 13.5 11.3 13.4 13.4 18.4 21.3 13.3 16.9 11.6 13.3 11.8 14.3 15.8 14.6 12.9 13.8 11.8
  15.5 12.8 14.7 16.9 12.2 18.4 7.1 12.1 16.8 13.0 11.0 12.4 18.6 19.3 9.9 12.0 11.9 18.2 13.3
  15.2 14.5 14.0 12.9 17.0 14.1 10.8 13.6 10.0 14.3 12.6 11.2 7.9 20.6 13.6 19.2 11.4 15.2 19.5
  16.3 12.1 7.8 9.7 15.4 16.2 16.1 14.2 14.8 16.0 13.3 15.2 15.6 11.3 16.6 19.2 21.3 15.7 13.8
  10.2 16.5 16.5 11.6 16.3 12.7 10.5 14.0 13.0 12.2 12.4 12.7 9.9 20.5 18.5 10.7 15.7 14.4 13.8
  19.2 16.2 10.7 12.9 8.7 15.2 14.5 14.6 13.4 14.1 14.9 19.8 14.6 13.1 15.6 16.6 17.5 17.5 13.3
  16.9 11.9 10.0 12.0 15.7 9.2 19.0 13.7 15.7 12.9 10.0 13.1 15.6 10.9 14.8 11.1 9.0 11.0 15.3 9.8
  15.9 14.0 11.7 13.9 19.4 16.4 16.4 13.1 9.4 17.0 18.0 15.6 15.7 15.8 14.5 13.1 17.0 14.7 8.0
  14.3 13.1 9.6 19.1 21.2 10.5 16.2 13.3 14.6 12.3 14.3 18.1 14.8 13.0 13.0 11.4 13.2 10.1 17.5
  7.8 14.4 11.4 11.9 12.2 12.0 17.2 17.2 10.2 10.3 18.6 18.7 16.0 7.6 17.2 10.7 15.3 10.6 14.4
  12.1 14.7 10.8 14.1 10.7 14.3 12.8 20.7 15.9 7.6 14.6 18.2 12.5 12.1 13.1 18.6 17.1 18.0 10.6
  13.0 11.0 13.5 15.4 10.5 15.7 20.2 10.7 12.8 14.7 14.7 9.2 17.2 14.6 13.7 13.3 20.7 10.3 13.8
  12.8 16.6 15.2 16.7 14.5 22.1 14.5 14.5 13.0 15.6 12.7 15.3 18.3 15.4 13.4 16.9 14.1 18.0 14.6
  15.2 12.5 16.1 15.8 15.5 13.6 16.8 13.4 11.5 14.4 21.0 11.1 12.7 12.6 15.4 13.9 12.5 13.1 19.8
  9.7 14.9 11.5 14.2 19.0 13.2 17.0 15.5 14.5 15.2 14.2 16.8 15.4 9.3 12.5 16.0 16.4 13.2 13.0
  11.3 15.0 15.0 13.7 11.4 15.7 13.6 11.4 14.7 16.4 6.8 15.3 14.7 11.7 9.7 12.4 14.9 10.9 9.9 17.0
  11.9 14.9 7.2 16.0 16.1 16.6 11.8 11.4 14.1 14.2 12.7 10.0 16.5 14.1 14.5 9.8 12.3 13.5 13.1
  10.7 11.8 9.4 14.6 19.1 12.4 22.5 18.5 18.3 16.2 14.6 10.1 13.4 12.9 14.8 14.0 16.4 14.2 7.4
  13.3 13.5 14.7 11.5 12.0 17.1 14.0 20.7 15.6 16.7 13.1 17.5 10.2 12.1 11.0 13.4 12.0 11.7 14.9
  8.8 13.2 16.8 12.8 12.7 13.0 11.2 12.6 13.1 12.6 11.6 10.9 14.5 9.4 14.7 12.2 18.0 16.4 14.9
  14.0 13.0 13.5 13.5 7.8 15.1 17.7 14.2 19.5 16.4 12.1 9.5 13.8 13.7 18.0 15.1 20.1 14.0 12.5 9.4
  14.7 19.0 13.7 15.4 11.4 14.7 15.5 16.7 16.6 12.1 9.5 15.5 12.4 13.8 16.7 12.3 14.7 11.1 15.0
  11.2 14.4 15.9 17.7 12.5 16.8 14.9 14.1 15.3 14.4 14.9 12.8 12.6 10.8 11.4 13.0 10.5 12.7 20.0
  12.0 16.6 11.6 11.3 21.2 12.0 20.3 11.0 11.0 12.3 13.4 12.0 13.9 14.9 14.1 14.2 13.1 12.6 15.0
  9.6 17.0 13.4 16.9 12.4 13.3 15.2 18.0 10.4 12.5 17.0 13.7 14.6 16.8 14.8 14.9 17.5 14.8 15.9
  11.7 9.7 11.7 19.5 13.9 16.8 13.8 13.1 15.1 13.5 9.3 15.2 19.2 15.6 17.3 13.6 14.9 14.8 18.2
  17.0 8.2 17.5 12.9 14.4 9.5 16.2 14.4 13.3 15.5 17.2 18.2 18.4 16.4 12.9 10.5 15.5 13.2 17.7
  14.8 16.4 10.2 15.5 11.7 13.5 14.2 15.5 14.3 12.7 13.8 11.7 12.9 18.8 11.3 9.8 8.1 13.4 17.1
  17.0 17.6 17.3 11.2 17.5 12.7 9.8 15.0 19.6 14.2 17.6 13.0 12.1 12.3 12.2 16.6 18.8 11.5 13.1
  13.4 13.7 16.1 16.2 17.5 13.5 18.5 16.4 15.0 8.9 9.8 12.0 15.1 18.7 16.0 9.4 11.6 17.2 9.6 9.3
  18.4 17.6 11.2 13.5 13.5 14.1 14.8 18.3 12.1 11.0 17.3 13.0 11.7 19.4 13.8 18.1 12.4 8.7 14.7
  11.1 14.8 14.3 12.9 6.4 12.2 16.7 13.3 9.7 13.7 18.5 13.0 16.7 9.3 12.8 14.4 14.5 13.5 13.5 16.1
  14.6 13.4 13.1 21.4 17.1 8.4 17.0 14.7 17.1 12.8 15.5 9.8 21.8 14.0 11.1 12.0 15.3 9.2 13.0 12.7
  10.9 20.5 15.8 11.5 15.6 15.6 14.0 16.4 11.4 13.8 12.3 11.2 19.0 15.0 12.0 19.4 14.7 16.6 18.6
  13.3 12.3 20.1 17.3 10.6 11.6 12.3 14.5 12.2 12.6 15.7 9.4 20.9 15.2 15.3 14.3 13.5 15.7 14.2
  16.8 13.7 11.0 13.6 17.5 12.0 15.6 17.1 11.8 19.1 13.3 11.9 13.0 12.7 10.9 13.5 11.0 13.4 14.0
  14.0 13.2 12.3 10.4 14.4 11.6 13.2 12.1 11.3 13.5 21.9 12.9 15.0 17.7 10.2 20.9 17.5 12.2 13.2
  9.5 10.0 19.3 16.2 12.4 14.0 13.6 15.6 10.5 16.7 13.2 12.1 12.1 14.8 10.0 14.1 14.0 14.6 14.7
  18.9 18.9 17.3 12.9 19.2 12.2 14.9 9.1 15.4 17.5 7.5 17.4 14.8 15.6 13.0 12.5 16.7 16.3 15.2
  10.1 14.1 11.6 13.3 17.1 18.8 13.7 17.5 12.8 5.4 10.9 15.9 18.9 15.5 8.4 14.0 12.3 10.4 8.2 11.4
  12.9 17.7 12.8 10.5 16.2 14.7 12.0 17.7 14.4 18.2 12.4 11.1 10.9 9.1 14.1 14.0 20.3 12.9 21.1
  15.1 13.5 9.3 15.6 10.6 15.1 15.6 9.6 15.7 13.5 20.1 10.8 9.3 8.7 13.9 20.2 14.6 9.9 14.6 14.4
  16.3 14.2 14.2 11.0 14.7 9.8 9.3 18.0 17.3 14.8 14.8 12.6 13.3 11.4 17.4 14.5 13.1 13.9 11.5
  12.9 16.0 14.1 16.9 16.4 20.6 15.8 18.1 8.0 11.4 20.0 19.1 13.5 13.3 18.4 11.5 12.3 13.6 15.0
  15.1 15.1 9.7 14.5 14.1 13.1 14.4 13.2 9.3 12.3 9.0 8.6 11.8 17.3 17.3 15.9 14.8 12.1 13.7 18.6
  13.9 16.3 24.0 9.7 17.6 19.3 13.2 13.7 10.3 11.8 18.9 15.1 14.5 12.9 12.0 11.3 14.2 17.3 15.5
  16.3 12.1 11.2 10.5 12.7 15.2 11.5 14.5 12.9 11.5 15.2 8.6 15.7 5.2 13.3 15.0 12.8 13.7 14.6
  13.9 13.4 15.5 12.7 13.1 14.6 12.9 16.8 18.9 15.7 13.3 11.3 14.6 13.0 16.6 14.9 18.1 11.1 12.2
  10.6 15.0 11.1 19.3 15.0 15.1 16.8 13.0 15.2 12.9 15.5 10.7 11.1 17.3 14.3 8.3 12.0 12.8 14.0
  19.7 15.9 15.5 8.3 13.7 18.3 18.6 17.2 10.3 20.5 13.2 14.1 17.5 11.7 13.8 14.8 12.7 15.2 12.4
  13.5 17.1 20.0 12.6 12.3 17.0 11.1 17.2 12.8 17.4 11.1 16.1 14.6 13.6 15.8 14.2 16.1 16.4 11.7
  15.2 12.9 13.5 13.8 14.3 13.9 9.8 17.4 14.6 14.0 15.6 10.8 19.0 15.2 17.1 16.7 14.8 9.6 13.5
  14.5 7.9 16.6 12.9 16.0 16.3 16.7 12.9 13.8 10.3 16.4 17.1 13.3 10.9 15.3 14.5 17.0 12.2 11.6
  9.0 11.2 20.2 13.9 13.6 14.5 11.4 11.8 14.1 14.9 11.7 18.8 15.4 13.7 14.7 13.3 13.8 13.3 8.7
  16.9 8.7 18.2 13.1 10.0 15.4 16.3 10.6 16.1 16.4 13.9 7.0 13.8 11.6 17.5 14.4 9.8 14.0 12.0 15.8
  13.5 11.8 12.7 12.3 12.1 9.9 15.9 13.4 18.8 13.1 15.3 12.6 12.8 11.3 15.3 18.2 16.2 11.8 9.3
  10.3 12.9 15.0 15.8 14.5 17.6 15.2 11.4 17.6 10.7 13.4 11.3 19.7 19.2 15.9 11.6 18.2 9.1 12.1
  17.0 11.7 18.0 21.4 9.5 13.9 11.4 20.9 7.6 9.8 20.0 6.3 13.4 19.5 13.9 13.3 12.4 18.0 14.1 12.0
  7.3 9.4 13.5 12.8 12.4 8.8 7.3 17.5 16.9 11.8 12.1 14.1 13.6 18.3 10.5 12.6 14.2 10.2 15.2
  """
