// A week of readings from a dozen stations. Each has a column, and each time has a line.

// The export, with a row for each reading, time by time. A dash is a row that isn't there.
pub fn export_of(readings: Str) -> Text {
  lines = readings.lines().map(line => line.words().list())
  var text = "time,station,temp\n"
  for time in 1..lines.size {
    for at, temp in lines[time] {
      if temp != "-" { text.add("t{time},{lines[0][at]},{temp}\n") }
    }
  }

  text
}

pub const monday = """
  S01  S02  S03  S04  S05  S06  S07  S08  S09  S10  S11  S12  mobile
  12.3 10.3 12.4 13.1 14.8 13.6 15.6 16.2 16.9 18.2 19.5 20.7 -
  9.1  11.4 11.5 9.8  15.2 14.6 15.3 17.3 18.2 19.1 19.1 21.2 -
  8.5  12.4 10.7 12.8 14.0 15.2 15.8 17.5 14.4 18.8 19.7 20.4 -
  11.4 9.9  11.8 10.8 14.1 13.2 14.3 19.2 18.6 18.9 20.0 19.4 -
  8.8  11.3 9.7  13.1 12.1 15.0 14.7 18.6 18.9 18.3 18.0 20.1 -
  9.8  9.9  12.2 13.9 13.8 14.4 16.7 16.6 18.7 18.5 21.5 20.6 -
  8.8  11.0 11.2 11.9 13.7 15.6 13.7 16.8 17.7 18.7 20.7 19.5 -
  10.5 10.6 12.0 12.7 13.5 14.3 16.3 19.0 19.0 19.8 20.5 20.4 -
  10.5 13.0 10.6 13.7 14.9 15.2 16.7 18.3 20.2 20.2 21.6 21.3 -
  10.8 11.1 12.2 12.5 14.6 16.4 15.8 17.2 18.6 19.0 20.9 21.2 16.6
  10.0 10.5 11.9 13.2 12.4 15.5 15.9 14.8 18.1 17.0 19.7 19.9 -
  10.2 12.5 11.8 13.4 12.1 15.7 16.9 18.0 17.1 19.7 21.6 23.0 -
  9.9  12.4 11.8 13.1 13.5 14.8 16.2 17.1 18.2 19.4 19.2 20.1 -
  12.3 10.8 12.7 13.0 13.3 15.3 14.8 16.2 18.5 17.5 20.0 22.0 -
  9.9  11.0 13.0 13.2 15.2 16.0 16.0 17.5 18.3 19.7 20.2 22.2 -
  9.2  11.2 11.6 12.5 16.1 13.6 15.9 15.9 16.7 18.9 21.0 21.3 -
  9.4  10.9 13.5 14.0 13.2 15.9 17.2 16.3 17.3 21.8 19.9 21.1 -
  9.8  10.6 11.3 14.8 13.9 14.8 15.0 17.3 17.3 19.1 19.7 20.8 -
  9.8  11.9 12.4 12.8 14.0 14.3 15.1 16.6 16.4 19.4 19.6 21.3 -
  10.3 11.3 12.8 11.8 15.5 14.6 17.4 17.2 18.3 17.4 19.1 21.0 14.4
  """

pub const tuesday = """
  S01  S02  S03  S04  S05  S06  S07  S08  S09  S10  S11  S12  mobile
  10.2 10.2 10.9 12.8 20.7 14.5 17.7 16.2 17.8 19.7 19.2 21.1 -
  8.6  11.7 13.2 12.3 19.2 14.6 13.8 19.7 18.6 19.8 20.4 21.2 -
  12.4 9.2  11.7 12.6 18.8 15.7 15.3 15.7 16.9 19.5 21.0 21.8 -
  11.6 10.5 13.0 13.7 18.8 14.2 16.9 16.3 17.7 18.0 21.7 20.9 -
  9.5  10.8 11.8 13.1 17.3 13.8 16.5 18.1 17.0 19.1 19.4 18.7 -
  9.7  9.9  12.9 12.8 19.0 13.5 16.1 15.1 18.2 20.4 18.8 21.9 -
  11.4 10.8 13.1 13.1 18.5 13.0 14.9 15.5 20.4 19.3 19.8 19.6 -
  11.7 9.8  13.5 14.1 19.1 14.3 16.0 15.7 18.6 20.7 20.9 22.0 -
  9.3  11.3 12.2 12.5 19.7 17.5 16.1 17.0 16.1 19.2 19.1 19.6 -
  8.5  11.1 12.2 13.7 18.8 15.0 17.5 17.8 18.8 20.5 20.2 20.0 17.4
  10.5 9.1  12.2 13.4 18.2 15.8 16.0 17.1 15.6 18.1 19.2 21.9 -
  9.2  11.7 12.2 12.4 18.3 14.1 13.8 16.5 19.7 19.9 19.5 22.4 -
  10.4 9.6  12.2 14.2 20.2 15.8 15.0 17.8 19.1 17.6 19.4 20.4 -
  10.1 12.1 12.2 13.8 19.5 14.9 16.4 16.1 17.4 19.7 21.0 21.5 -
  10.5 11.9 12.2 15.0 20.0 14.5 14.5 15.2 17.8 19.4 20.0 21.6 -
  9.6  10.1 12.2 14.4 19.2 16.8 15.3 9999 18.4 18.2 21.6 19.4 -
  8.5  11.0 12.2 12.5 19.0 13.0 9999 9999 18.8 18.9 18.9 20.0 -
  9.3  11.7 12.2 15.2 18.3 15.9 9999 9999 18.5 18.9 20.9 21.2 -
  8.6  12.7 12.2 11.9 17.8 15.5 9999 9999 17.4 19.5 19.6 20.6 -
  9.1  13.1 12.2 13.3 19.2 15.7 9999 9999 17.6 19.6 20.1 22.4 12.7
  """

pub const wednesday = """
  S01  S03  S04  S05  S06  S07  S08  S09  S10  S11  S12  mobile
  8.8  12.5 13.2 14.6 14.1 16.1 16.5 16.1 18.7 19.1 22.5 -
  9.2  13.0 13.0 12.6 15.2 15.2 18.7 16.9 18.2 17.2 20.3 -
  11.9 11.0 13.3 13.7 15.0 18.5 19.1 19.6 20.7 19.1 19.0 -
  10.8 12.0 12.9 14.7 15.6 16.3 17.5 17.8 18.6 21.4 20.7 -
  12.0 12.1 14.1 13.5 14.8 15.6 17.0 18.7 21.1 20.5 19.9 -
  9.2  12.7 13.9 14.3 15.4 16.5 17.4 18.7 19.2 19.0 22.0 -
  11.4 11.8 11.8 14.5 14.7 17.5 18.1 17.5 18.5 19.4 21.6 -
  9.0  10.6 14.1 14.5 13.8 15.2 17.1 18.3 16.1 20.2 22.5 -
  9.5  13.2 13.2 14.2 15.6 14.7 16.3 16.8 17.8 19.7 19.9 -
  11.6 12.8 -    13.8 14.8 16.2 17.5 17.2 18.1 21.0 23.3 21.7
  10.9 11.8 -    14.7 -    15.6 19.1 17.1 18.6 18.6 21.8 -
  8.6  13.1 -    13.7 -    16.2 17.9 17.0 18.8 17.8 20.6 -
  10.5 11.4 -    13.0 -    15.4 17.9 18.0 19.7 19.4 21.1 -
  8.7  11.8 -    12.4 -    16.2 18.4 16.9 17.3 19.6 20.2 -
  10.5 12.0 -    14.5 -    15.7 17.8 17.9 20.6 19.4 21.9 -
  8.3  13.3 -    14.4 -    15.2 16.4 19.2 19.5 21.2 20.3 -
  8.2  12.5 -    13.2 -    16.6 16.7 17.4 17.0 18.7 20.2 -
  9.3  12.1 -    13.7 -    15.3 16.3 15.6 20.0 19.1 21.7 -
  9.5  12.2 -    14.2 -    17.4 16.5 19.5 19.5 19.0 21.7 -
  11.0 10.3 -    12.6 -    15.9 16.3 19.1 19.2 20.4 21.4 12.5
  """

pub const thursday = """
  S01  S03  S04  S05  S06  S07  S08  S09  S10  S11  S12  S13  mobile
  8.7  10.6 11.1 20.0 15.8 17.3 17.8 17.5 19.2 19.5 22.4 19.6 -
  10.4 12.7 14.2 18.4 16.4 17.1 15.4 19.8 17.8 18.6 21.9 21.3 -
  10.2 11.0 14.6 20.5 15.1 17.6 17.0 18.3 18.7 18.7 20.7 21.0 -
  10.4 11.4 14.3 19.4 16.8 15.6 16.6 17.3 19.2 19.8 21.0 23.8 -
  10.8 12.4 12.7 18.7 14.8 16.1 17.6 19.0 19.0 19.2 21.0 21.8 -
  9.7  11.9 11.2 20.3 15.7 16.8 16.1 18.2 20.3 19.8 19.9 21.9 -
  7.7  12.4 11.6 19.7 16.1 16.6 17.7 19.5 19.2 21.4 20.8 21.3 -
  9.7  12.4 12.3 19.4 15.3 17.6 18.8 17.5 18.8 19.8 20.4 23.8 -
  11.2 10.6 12.4 19.0 16.6 14.7 18.5 16.6 19.4 18.8 20.6 19.6 -
  10.6 11.0 10.9 18.9 15.0 14.5 17.5 17.9 17.9 19.2 18.5 22.7 21.5
  8.9  12.2 11.5 17.8 16.4 15.7 17.5 17.3 17.8 19.0 21.6 23.8 -
  9.9  13.2 12.1 18.6 13.9 14.6 18.2 17.1 18.5 19.1 22.1 22.3 -
  11.8 11.1 14.0 18.9 14.4 16.4 16.2 19.2 19.7 18.2 22.3 21.6 -
  10.2 12.0 11.4 19.1 15.8 16.3 14.9 18.3 21.0 19.6 20.2 21.0 -
  10.2 12.4 13.7 19.6 13.9 15.8 15.9 17.8 20.2 19.3 20.7 23.6 -
  7.7  12.7 13.6 17.5 15.2 17.3 17.1 20.0 18.0 19.4 21.5 22.9 -
  9.1  12.3 13.6 18.3 12.8 16.8 15.9 18.1 18.5 20.4 22.5 22.4 -
  10.0 11.3 13.4 19.9 15.1 15.9 17.6 17.4 18.0 19.5 22.8 23.7 -
  10.8 12.8 12.2 19.3 14.9 16.7 17.9 19.6 19.8 18.2 20.7 21.9 -
  10.2 11.6 12.6 19.3 14.0 15.4 17.1 18.3 18.1 21.5 21.4 22.6 16.7
  """

pub const friday = """
  S01  S03  S04  S05  S06  S07  S08  S09  S10  S11  S12  mobile
  8.8  10.8 11.5 20.3 16.9 16.5 17.1 19.4 20.0 17.7 20.9 -
  9.6  11.4 14.6 18.6 15.4 17.2 17.2 18.0 18.0 18.8 22.1 -
  11.1 13.5 12.8 18.2 15.1 17.3 17.5 18.5 18.9 20.9 19.1 -
  11.5 12.7 11.1 18.2 14.6 15.9 18.2 17.4 19.1 19.3 20.8 -
  10.4 10.8 13.8 19.5 14.2 17.3 16.3 17.6 19.5 21.4 20.6 -
  10.4 12.7 13.1 18.3 14.9 17.2 17.4 17.8 19.8 18.6 21.6 -
  8.9  11.2 12.8 18.3 15.0 15.0 17.3 18.6 19.5 19.4 21.8 -
  9.4  13.3 12.6 19.6 16.6 18.0 18.7 17.2 19.3 20.5 21.7 -
  9.9  10.7 13.7 19.3 14.4 17.8 17.0 17.4 19.6 20.4 21.7 -
  10.8 13.2 13.3 18.2 14.0 16.6 17.9 16.6 19.6 19.9 21.3 16.1
  8.7  11.8 13.3 21.3 15.1 16.8 16.3 19.6 20.0 18.9 21.0 -
  9.6  13.8 12.7 16.1 12.6 17.1 17.9 17.2 19.5 19.6 22.7 -
  10.8 11.9 11.5 19.3 16.7 17.2 17.3 19.0 18.2 18.9 24.2 -
  8.2  10.6 11.3 18.2 14.2 16.0 16.9 18.8 20.4 20.2 19.2 -
  11.7 12.3 13.8 18.3 17.4 15.3 16.1 18.1 19.3 18.2 23.0 -
  10.5 11.8 12.6 19.9 15.1 17.0 16.8 17.5 18.7 19.2 20.7 -
  10.3 13.3 10.7 18.8 14.9 14.2 19.0 17.0 17.6 17.7 21.4 -
  9.2  11.8 13.7 19.0 14.6 14.1 17.3 15.9 19.2 20.0 21.0 -
  8.0  12.4 12.7 18.2 13.7 15.4 16.1 18.2 21.1 21.3 20.1 -
  9.9  12.7 13.0 19.7 14.3 14.7 18.0 19.9 21.5 20.0 19.8 11.9
  """

pub const saturday = """
  S01  S02  S03  S04  S05  S06  S07  S08  S09  S10  S11  S12  S13  mobile
  48.7 48.4 53.8 56.3 66.6 57.7 62.4 63.9 64.9 67.3 67.8 70.5 72.5 -
  47.8 50.9 52.3 56.1 61.7 59.5 60.8 62.2 65.1 63.7 68.4 68.5 70.5 -
  52.5 51.3 55.6 55.4 65.7 58.3 58.3 62.1 64.6 68.7 69.4 71.2 70.0 -
  48.7 52.5 54.5 53.6 68.0 57.9 61.3 61.7 65.7 67.8 69.8 68.2 72.0 -
  54.0 51.8 54.5 55.6 65.3 62.1 63.7 61.3 65.3 69.4 68.9 70.0 73.4 -
  51.4 49.6 52.2 58.3 65.3 59.0 59.7 66.0 62.2 66.6 67.3 69.3 69.4 -
  48.6 51.4 54.1 52.2 66.4 57.6 60.8 61.9 64.2 65.8 68.9 69.8 68.7 -
  45.7 49.3 54.1 52.5 64.4 62.2 60.3 62.2 64.9 67.3 67.1 70.0 68.0 -
  50.5 52.9 50.5 57.0 69.6 54.5 60.4 65.1 65.7 64.9 66.9 69.1 72.9 -
  48.6 49.1 53.8 54.0 69.3 57.2 61.3 62.2 61.7 65.3 64.4 70.5 69.8 17.0
  50.4 51.3 52.3 53.6 65.5 59.5 60.1 65.5 68.4 62.6 68.2 66.0 72.1 -
  49.1 50.5 50.2 55.4 64.8 58.5 59.2 59.9 65.7 65.8 67.1 69.4 71.1 -
  50.9 55.0 54.9 54.7 66.4 57.9 59.2 62.6 66.0 67.1 64.8 68.7 72.9 -
  50.9 53.1 53.6 55.0 69.4 60.1 60.3 60.4 64.6 61.7 68.2 70.3 71.4 -
  48.2 53.1 52.3 53.6 66.6 58.3 57.6 63.5 64.9 67.1 67.3 69.1 70.7 -
  49.8 52.3 55.0 55.9 63.9 57.0 59.2 58.6 67.5 64.0 66.6 71.1 72.1 -
  46.2 49.5 53.4 54.9 66.6 57.9 59.9 61.9 67.3 67.3 65.5 70.0 70.9 -
  47.7 50.4 54.3 54.1 66.0 58.8 64.0 61.0 66.7 65.3 66.2 70.2 70.0 -
  53.4 51.8 53.6 52.5 67.8 58.1 58.6 63.7 65.5 65.1 68.2 65.3 71.6 -
  50.4 53.2 55.8 56.3 70.5 62.2 63.0 60.1 67.6 65.7 68.7 69.1 70.2 21.2
  """
