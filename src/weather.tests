// Days of sunlight, which is 0 all night.

// A row for each reading. They're given with spaces between them.
pub fn export_of(field: Str, readings: Str) -> Text {
  var text = "time,{field}\n"
  for at, reading in readings.words().list() { text.add("t{at},{reading}\n") }
  text
}

pub const sun = """
  0 0 0 0 0 0 0 0 0 0 0 0 79.9 178.5 274.3 365.9 451.7 530.5 601 662.2 713 752.6 780.6 796.3 799.7
  790.5 769 735.5 690.6 634.8 569.2 494.6 412.4 323.7 230 132.7 0 0 0 0 0 0 0 0 0 0 0 0
  """

pub const stuck_sun = """
  0 0 0 0 0 0 0 0 0 0 0 0 78.9 176.3 270.9 361.3 446.1 523.9 593.5 612.4 612.4 612.4 612.4 612.4
  612.4 612.4 612.4 612.4 612.4 626.9 562.1 488.5 407.2 319.7 227.1 131 0 0 0 0 0 0 0 0 0 0 0 0
  """
