// Days of sunlight, which is 0 all night, and of air pressure, which passes through 999.

// A row for each reading. They're given with spaces between them.
pub fn export_of(field: Str, readings: Str) -> Text {
  var text = "time,{field}\n"
  for at, reading in readings.words().list() { text.add("t{at},{reading}\n") }
  text
}

pub const sun = """
  0 0 0 0 0 0 0 0 0 0 0 0 79.9 178.5 274.3 365.9 451.7 530.5 601 662.2 713 752.6 780.6 796.3 799.7
  790.5 769 735.5 690.6 634.8 569.2 494.6 412.4 323.7 230 132.7 0 0 0 0 0 0 0 0 0 0 0 0
  """

pub const stuck_sun = """
  0 0 0 0 0 0 0 0 0 0 0 0 78.9 176.3 270.9 361.3 446.1 523.9 593.5 612.4 612.4 612.4 612.4 612.4
  612.4 612.4 612.4 612.4 612.4 626.9 562.1 488.5 407.2 319.7 227.1 131 0 0 0 0 0 0 0 0 0 0 0 0
  """

pub const sun_in_kilowatts = """
  0 0 0 0 0 0 0 0 0 0 0 0 0.0809 0.1807 0.2777 0.3704 0.4574 0.5371 0.6085 0.6704 0.7219 0.7621
  0.7903 0.8063 0.8097 0.8004 0.7786 0.7447 0.6992 0.6428 0.5763 0.5008 0.4176 0.3278 0.2329
  0.1343 0 0 0 0 0 0 0 0 0 0 0 0
  """

// Five days that stayed above 1000, as an earlier version saved them.
pub fn pressure_history() -> Text {
  days = [
    (1019, 11, 21, 1005, 1019, 1011.9895833333334, 4.988517631493571, 0.006180485003744983),
    (1015, 11, 21, 1001, 1015, 1007.9895833333334, 4.988517631493571, 0.006180485003744983),
    (1022, 11, 21, 1008, 1022, 1014.9895833333334, 4.988517631493571, 0.006180485003744983),
    (1001, 15, 67, 1001, 1015, 1007.6458333333334, 4.926499701162637, 0.014448309635567253),
    (1017, 11, 21, 1003, 1017, 1009.9895833333334, 4.988517631493571, 0.006180485003744983),
  ]

  var files = List<Text>()
  for at, (value, length, row, low, high, mean, spread, skew) in days {
    files.push("""
      \{"name": "p{at}.csv", "rows": 96, "bad_rows": 0, "fields": \{"pressure": \{
        "numbers": 96, "missing": 0, "text": 0,
        "longest_run": \{"value": {value}, "length": {length}, "row": {row}}, "placeholders": [],
        "ordinary": \{"count": 96, "low": {low}, "high": {high},
          "mean": {mean}, "spread": {spread}, "skew": {skew}}}}}
      """)
  }

  "\{\"accepted\": [{files.join(", ")}]}"
}

// It has 13 of 999, and 12 other readings within 2 of that, besides the one that's given.
pub fn low_pressure(reading: Int) -> Text {
  """
    1006 1006 1007 1007 1008 1008 1009 1009 1009 1010 1010 1011 1011 1011 1012 1012 1012 1012 1012
    1013 1013 1013 1013 1013 1013 1013 1013 1013 1013 1013 1012 1012 1012 1012 1012 1011 1011 1011
    1010 1010 1010 1009 1009 1008 1008 1007 1007 1006 1006 1006 1005 1005 1004 1004 1003 1003 1003
    1002 1002 1002 1001 1001 999 999 1000 1000 1000 999 999 999 999 999 999 999 999 999 999 999
    1000 1000 1000 1000 1000 1001 1001 {reading} 1002 1002 1002 1003 1003 1004 1004 1005 1005 1005
    """
}

// It has a run of each kind: of a placeholder, of zeros and of another reading.
pub const sun_with_outage = """
  0 0 0 0 0 0 0 0 0 0 0 0 0 0 60.5 97.5 134.5 166.5 203.5 203.5 203.5 309.5 341.5 378.5 410.5 447.5
  484.5 516.5 553.5 585.5 622.5 659.5 691.5 728.5 -9999 -9999 -9999 -9999 -9999 -9999 -9999 -9999
  -9999 -9999 -9999 -9999 -9999 -9999 -9999 -9999 0 0 0 0 0 0 0 0 0 0
  """

pub const stuck_sun_with_outage = """
  0 0 0 0 0 0 0 0 0 0 0 0 0 0 60.5 97.5 134.5 166.5 203.5 312.4 312.4 312.4 312.4 312.4 312.4 312.4
  312.4 312.4 312.4 312.4 312.4 659.5 691.5 728.5 -9999 -9999 -9999 -9999 -9999 -9999 -9999 -9999
  -9999 -9999 -9999 -9999 -9999 -9999 -9999 -9999 0 0 0 0 0 0 0 0 0 0
  """

// The history that `sun_with_outage` has always been saved as, byte for byte.
pub const outage_history = """
  \{
    "accepted": [
      \{
        "name": "mon.csv",
        "rows": 60,
        "bad_rows": 0,
        "fields": \{
          "sun": \{
            "numbers": 60,
            "missing": 0,
            "text": 0,
            "longest_run": \{
              "value": -9999,
              "length": 16,
              "row": 36
            },
            "hidden_run": \{
              "value": 0,
              "length": 14,
              "row": 2
            },
            "nonzero_run": \{
              "value": 203.5,
              "length": 3,
              "row": 20
            },
            "placeholders": [
              \{
                "value": -9999,
                "count": 16
              }
            ],
            "ordinary": \{
              "count": 44,
              "low": 0,
              "high": 728.5,
              "mean": 177.25,
              "spread": 238.71341937752283,
              "skew": 1.0105413925436155
            }
          }
        }
      }
    ]
  }

  """
