// Three days of an export with several fields. Only Monday is healthy.

// Each field is a paragraph of words: its name, and then its readings. An underscore is a blank.
fn export_of(fields: Str) -> Text {
  columns = fields.split_text("\n\n").map(field => field.words().list())
  var text = "time,{columns.map(cells => cells[0]).join(",")}\n"
  for at in 1..columns[0].size {
    text.add("t{at},{columns.map(cells => cells[at].replace("_", "")).join(",")}\n")
  }

  text
}

pub const monday = export_of("""
  serial {List.filled_by(120, at => "{at + 1}").join(" ")}

  temp 12.6 12.7 16.3 10.4 14.7 10.5 17.2 15.4 17.7 14.0 15.8 14.4 13.5 15.3 12.5 14.3 16.4 15.1
  14.2 19.4 15.1 13.8 15.3 14.0 14.2 14.3 19.1 15.0 15.4 16.3 19.0 14.6 13.8 19.9 12.1 14.3 16.3
  19.6 13.1 10.1 16.3 14.0 14.2 15.9 15.4 15.6 14.1 17.6 18.0 15.1 14.1 16.5 16.0 12.9 14.1 17.1
  14.8 14.3 15.4 14.9 15.0 11.1 18.5 15.4 13.2 17.0 15.6 15.0 17.1 19.5 16.1 18.2 19.3 13.0 14.0
  16.6 11.6 14.5 17.6 17.1 16.2 11.2 19.7 16.1 16.5 16.0 11.6 12.1 12.6 18.8 13.3 14.5 14.5 16.1
  16.0 15.5 12.5 8.7 15.3 15.5 17.5 14.8 13.8 15.8 11.9 12.9 13.0 15.6 19.2 16.5 17.3 15.5 15.6
  14.1 14.4 10.1 12.6 12.4 16.7 16.3

  volts 3.36 3.38 3.28 3.35 3.40 3.30 3.35 3.29 3.22 3.31 3.26 3.31 3.28 3.32 3.19 3.40 3.37 3.28
  3.25 3.30 3.33 3.32 3.32 3.20 3.24 3.37 3.31 3.22 3.26 3.23 3.25 3.36 3.29 3.36 3.31 3.22 3.27
  3.42 3.26 3.25 3.36 3.30 3.30 3.37 3.21 3.32 3.25 3.23 3.26 3.36 3.29 3.21 3.24 3.38 3.35 3.24
  3.42 3.28 3.24 3.29 3.35 3.38 3.35 3.28 3.27 3.23 3.30 3.27 3.31 3.24 3.27 3.25 3.24 3.24 3.25
  3.24 3.33 3.31 3.23 3.33 3.31 3.37 3.29 3.29 3.26 3.31 3.33 3.31 3.29 3.33 3.30 3.31 3.25 3.31
  3.25 3.26 3.31 3.41 3.35 3.30 3.29 3.35 3.37 3.36 3.29 3.31 3.28 3.29 3.26 3.29 3.19 3.24 3.32
  3.25 3.33 3.23 3.28 3.32 3.25 3.26

  flow 50.1 37.2 37.1 37.7 40.1 39.9 44.0 43.2 38.3 38.5 34.2 33.9 37.0 43.0 40.5 43.3 43.9 39.3
  48.6 37.9 37.4 38.2 44.7 39.4 37.0 41.8 44.6 39.5 39.0 44.4 44.0 43.9 36.9 41.2 41.5 32.7 44.9
  40.4 38.6 49.3 40.6 37.1 39.7 42.3 43.3 39.8 36.5 37.2 36.7 35.7 39.9 38.0 40.2 36.6 36.5 39.2
  38.6 44.7 36.3 40.8 39.8 34.7 43.0 40.7 31.4 42.5 43.8 36.7 46.9 40.6 35.3 42.3 38.5 34.5 31.2
  41.0 37.0 42.6 41.6 37.9 37.8 47.2 47.0 43.1 38.5 36.0 38.4 46.8 41.9 38.8 35.0 40.7 36.4 40.1
  43.0 44.4 40.6 38.6 40.9 47.3 41.5 34.3 46.3 41.0 54.2 38.1 39.6 38.8 41.5 37.6 34.0 32.2 39.5
  37.9 37.6 48.6 43.2 44.4 38.0 41.2
  """)

// It lacks flow, and has gaps in temp, text in volts and a last row that's cut short.
pub const tuesday = export_of("""
  temp 14.6 14.6 16.5 16.2 15.6 15.3 12.1 13.5 15.8 14.3 13.4 15.7 13.1 13.6 16.8 14.3 17.9 16.1
  16.6 17.3 10.6 14.8 12.4 14.1 14.8 17.5 14.9 18.3 13.9 14.9 _ NA _ NA _ NA _ NA _ NA _ NA _ NA _
  NA _ NA _ NA _ NA _ NA _ NA _ NA _ NA 15.2 16.8 13.6 13.8 14.2 15.7 16.4 12.5 15.7 13.0 16.4 13.1
  12.8 13.6 14.9 13.0 15.4 15.3 15.2 15.5 16.8 13.5 15.0 14.9 10.9 15.8 13.5 13.6 14.1 15.2 15.7
  16.0 13.6 16.4 15.8 14.2 15.0 16.6 15.9 16.4 15.2 17.3 19.5 15.9 11.8 18.5 13.9 12.2 10.3 15.9
  17.2 17.0 14.2 17.9 14.8 13.8 15.1 15.4 15.1 15.8

  volts 3.19 3.38 3.27 3.33 3.26 3.31 ERR 3.22 3.32 3.33 3.24 3.20 3.27 3.26 3.31 3.30 3.38 3.33
  3.29 3.31 3.16 3.25 3.25 3.29 3.32 3.31 3.35 3.27 3.32 3.29 3.30 3.32 3.29 3.31 3.30 3.35 3.29
  3.32 3.43 3.33 3.33 3.35 3.25 3.34 3.34 3.32 3.35 3.34 3.36 3.27 3.32 3.27 3.36 3.31 3.24 3.31
  3.25 3.35 3.28 3.19 3.28 3.35 3.32 3.27 3.33 3.33 3.37 3.35 3.32 3.26 3.31 3.32 3.30 3.32 3.24
  3.33 3.30 3.32 3.30 3.29 3.31 3.34 3.28 3.32 3.26 3.32 3.30 3.24 3.36 3.26 3.30 3.23 3.21 3.33
  3.23 3.20 3.29 3.22 3.29 3.39 3.28 3.32 3.33 3.31 3.29 3.37 3.30 3.32 3.31 3.24 3.32 3.30 3.33
  3.33 3.38 3.21 3.27 3.28 3.26 3.32
  """)
  + "t121,14.2\n"

// One temp is wild, and flow is far more spread out.
pub const wednesday = export_of("""
  temp 14.3 15.6 14.0 12.6 14.6 13.1 16.0 14.1 14.5 16.5 11.9 12.0 16.4 17.5 15.1 13.6 17.4 16.0
  17.0 11.4 14.7 12.9 12.8 16.1 16.4 14.0 14.5 17.7 16.3 14.7 16.0 15.2 12.5 14.0 15.5 16.2 12.6
  13.4 13.8 12.0 17.1 15.9 17.5 10.7 13.4 18.5 12.2 11.4 15.4 18.1 16.2 13.1 16.1 15.8 15.5 15.7
  16.6 17.3 17.7 17.1 14.7 11.3 16.0 12.0 19.5 12.7 11.3 11.3 15.7 15.6 16.2 15.5 13.4 16.6 13.6
  12.0 152.3 16.0 13.1 14.5 17.0 16.8 12.9 17.2 9.9 15.1 15.7 14.7 15.2 11.8 14.7 16.0 13.1 15.2
  14.6 10.5 13.8 16.1 11.9 15.0 15.6 12.5 14.5 16.7 16.4 13.0 17.0 15.7 15.2 18.0 16.4 15.7 16.9
  16.3 17.5 14.8 11.5 18.1 16.6 16.0

  volts 3.30 3.30 3.30 3.25 3.34 3.30 3.25 3.31 3.28 3.30 3.33 3.43 3.25 3.32 3.33 3.32 3.37 3.28
  3.28 3.30 3.23 3.35 3.24 3.33 3.36 3.26 3.29 3.29 3.38 3.31 3.21 3.35 3.35 3.20 3.17 3.43 3.30
  3.19 3.35 3.37 3.18 3.36 3.33 3.30 3.27 3.32 3.26 3.31 3.29 3.28 3.33 3.35 3.34 3.32 3.38 3.24
  3.30 3.31 3.36 3.19 3.28 3.28 3.31 3.41 3.31 3.30 3.32 3.35 3.29 3.38 3.24 3.36 3.33 3.35 3.38
  3.29 3.32 3.31 3.27 3.26 3.26 3.34 3.19 3.24 3.30 3.36 3.29 3.36 3.30 3.27 3.22 3.31 3.39 3.30
  3.25 3.33 3.23 3.24 3.36 3.32 3.35 3.31 3.29 3.31 3.28 3.35 3.24 3.21 3.26 3.34 3.27 3.19 3.44
  3.25 3.29 3.33 3.32 3.29 3.22 3.33

  flow 24.4 37.2 52.0 34.0 11.6 30.4 49.6 51.2 19.2 40.8 44.8 56.8 46.4 42.4 35.2 47.6 52.4 37.6
  35.6 67.6 39.2 27.6 50.8 20.4 22.8 54.4 40.4 52.4 52.4 28.0 48.0 34.0 43.2 44.0 38.8 19.6 44.8
  40.4 48.4 23.2 43.2 36.8 33.2 35.6 36.0 18.4 31.2 32.8 47.2 37.6 62.4 49.6 44.8 43.2 17.6 45.6
  60.0 24.0 60.8 49.6 44.4 33.2 40.4 27.6 39.6 40.8 40.8 20.8 54.8 29.6 46.4 49.2 36.8 78.8 42.0
  46.8 36.0 45.2 20.0 50.0 34.4 32.0 52.0 54.4 33.2 24.0 8.4 24.4 47.6 50.0 20.0 40.8 56.4 28.0
  31.2 25.6 46.4 10.4 38.0 47.2 39.2 55.2 49.6 32.0 24.4 23.2 47.6 38.0 42.0 25.6 58.0 53.6 52.0
  22.4 80.8 53.2 23.2 55.2 38.0 27.6
  """)
