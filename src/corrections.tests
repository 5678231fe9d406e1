// Histories that have a faulty delivery, as an earlier version saved them, and the files that
// follow.

// A file's or a group's rows and fields, from its longest run and its figures.
fn temps(rows: Int, run: (F64, Int, Int), figures: (F64, F64, F64, F64, F64)) -> Text {
  ((value, length, row), (low, high, mean, spread, skew)) = (run, figures)
  """
    "rows": {rows}, "fields": \{"temp": \{"numbers": {rows}, "missing": 0, "text": 0,
      "longest_run": \{"value": {value}, "length": {length}, "row": {row}}, "placeholders": [],
      "ordinary": \{"count": {rows}, "low": {low}, "high": {high},
        "mean": {mean}, "spread": {spread}, "skew": {skew}}}}
    """
}

// The stations are S01, S02 and so on.
fn file(name: Str, whole: Str, stations: [Text] = []) -> Text {
  var groups = List<Text>()
  for at, own in stations { groups.push("\"S0{at + 1}\": \{{own}}") }
  by = "\"by\": \{\"field\": \"station\", \"groups\": \{{groups.join(", ")}}}, "
  "\{\"name\": \"{name}\", \"bad_rows\": 0, {if groups.is_empty() { "" } else { by }}{whole}}"
}

fn history_of(files: [Text]) -> Text { "\{\"accepted\": [{files.join(", ")}]}" }

// Tuesday has 12 rows of 40.
pub fn with_short_tuesday() -> Text {
  history_of([
    file(
      "mon.csv",
      temps(40, (16.4, 2, 13), (9.7, 19.2, 14.94, 2.1103080343873972, -0.4331987826503625)),
    ),
    file(
      "tue.csv",
      temps(
        12,
        (14.3, 2, 2),
        (12.6, 18.2, 14.908333333333333, 1.6121715858500365, 0.36898209133272),
      ),
    ),
    file(
      "wed.csv",
      temps(40, (15.8, 2, 27), (11.0, 17.9, 14.825, 1.720574032118351, -0.35661685165880125)),
    ),
  ])
}

pub const full_tuesday = """
  17.3 13.9 10.7 12.3 15.6 17.3 18.2 16.3 14.2 13.9 15.8 17.3 15.0 13.9
  13.9 17.1 14.7 19.1 14.2 10.1 13.1 12.7 14.5 17.3 12.9 16.0 18.6 16.5
  16.3 16.8 17.2 14.0 16.1 13.9 13.1 15.4 14.1 16.7 11.4 16.3
  """

pub const short_thursday = "15.9 14.8 13.8 12.9 14.5 15.3 13.9 16.3 13.2 17.0 13.9 16.2"

pub const friday = """
  14.2 20.4 10.8 18.4 16.5 17.5 12.0 13.9 10.9 14.6 14.5 14.7 13.9 12.5
  15.1 18.2 15.8 13.6 16.0 16.3 13.2 13.8 17.0 16.0 12.5 14.2 12.9 17.8
  14.3 13.6 12.4 18.7 15.4 17.1 14.1 17.5 15.3 14.0 15.3 15.7
  """

// Its only file is in the wrong units.
pub fn in_fahrenheit() -> Text {
  history_of([
    file(
      "mon.csv",
      temps(40, (51.3, 1, 2), (51.3, 65.1, 58.345, 3.4005845085808413, 0.09013827510537108)),
    ),
  ])
}

pub const in_celsius = """
  16.8 12.9 16.0 13.8 16.1 10.3 12.3 17.0 17.6 14.6 15.0 14.0 17.8 17.4
  15.1 13.9 15.3 13.9 17.7 11.3 13.3 14.7 15.3 11.0 16.3 16.9 13.0 12.3
  18.6 15.3 12.4 12.4 16.4 16.5 12.0 12.0 10.9 17.4 10.6 14.2
  """

// Both files have one name. S04 is new in the second, and reads high.
pub fn with_high_station() -> Text {
  history_of([
    file(
      "export.csv",
      temps(60, (16.7, 1, 2), (9.2, 19.4, 15.265, 2.255129338493323, -0.5317355783219584)),
      [
        temps(20, (16.4, 2, 8), (10.0, 19.2, 15.935, 2.0105409719774427, -1.0637950125159246)),
        temps(20, (15.6, 2, 33), (11.9, 19.2, 15.685, 1.89664835960702, -0.3069531233448432)),
        temps(20, (9.2, 1, 4), (9.2, 19.4, 14.175, 2.4091232845165895, -0.02243871629808577)),
      ],
    ),
    file(
      "export.csv",
      temps(80, (15.6, 2, 50), (10.7, 24.7, 16.54125, 3.0986567150137816, 0.32945229643393453)),
      [
        temps(20, (16.2, 1, 2), (10.7, 20.2, 15.83, 2.134268024405557, -0.20288271020530216)),
        temps(20, (18.6, 1, 3), (11.7, 20.2, 16.6, 1.8989470766717014, -0.21392886913814205)),
        temps(20, (12.5, 1, 4), (11.6, 17.5, 13.525, 1.615820225148825, 1.1091363724195962)),
        temps(20, (20.1, 1, 5), (16.0, 24.7, 20.21, 2.1372646069216605, -0.12087072055854518)),
      ],
    ),
  ])
}

pub const mended_station = """
  S01  S02  S03  S04
  10.5 15.6 12.9 14.1
  14.6 15.9 13.4 13.0
  12.9 16.2 14.9 13.6
  14.6 17.7 12.0 13.8
  19.5 15.5 16.8 13.0
  15.7 13.6 14.4 15.2
  16.3 19.2 13.7 13.5
  14.8 16.8 12.2 13.7
  13.1 16.2 12.2 15.3
  15.2 15.3 14.1 11.3
  15.3 14.9 13.0 18.2
  16.5 15.6 12.7 15.3
  12.7 20.3 11.9 14.0
  17.3 14.4 16.7 12.9
  14.2 16.3 11.6 14.0
  12.1 13.4 12.3 15.9
  17.2 11.6 14.7 12.6
  16.3 13.3 13.0 16.3
  16.0 12.5 14.1 16.3
  14.4 14.9 14.3 10.5
  """
