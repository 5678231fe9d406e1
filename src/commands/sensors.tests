// Stuck values, changed units and placeholders, in fields where they're hard to tell.
import server/scenarios { CommandResult, read_file, write_file }
import ../fixtures/exports { temps }
import ../fixtures/weather
import ../main { history_file, run_check, with_tool }

test "an outage doesn't hide a stuck sensor" with scenarios {
  with_tool(() => {
    outage = "-9999 ".repeat(14)
    monday = """
      12.6 12.7 16.3 10.4 {outage} 19.4 15.1 13.8 15.3 14.2 14.3 19.1 15.4 16.3 14.6 13.8 19.9
      12.1 12.1 16.3 19.6 13.1 10.1 16.3 14.2 15.9 15.4 15.6 14.1 17.6 15.1 14.1 16.5 12.9 14.1
      """
    expect run_check("mon.csv", temps(monday), "--relearn temp") == CommandResult {
      stdout: """
        mon.csv: 48 rows
        Not numeric: time

        field  numbers  missing  text    min  row   max  row      mean   spread   skew
        temp        48        0     0  -9999    6  19.9   31  -2905.79  4551.64  -0.92

        ACCEPTED: no complaints with no history to compare it with.

        """,
    }

    tuesday = """
      17.1 14.8 {outage} 11.6 14.5 17.6 17.1 16.2 11.2 19.7 16.1 16.5 11.6 12.1 12.6 18.8
      {"15.2 ".repeat(10)} 13.8 15.8 11.9 12.9 15.6 19.2 16.5 17.3 15.5
      """
    expect run_check("tue.csv", temps(tuesday)) == CommandResult {
      exit_code: 1,
      stdout: """
        tue.csv: 48 rows
        Not numeric: time

        field  numbers  missing  text    min  row   max  row      mean   spread   skew
        temp        48        0     0  -9999    4  19.7   24  -2905.58  4551.77  -0.92

        temp: stuck value: 15.2 comes 10 times running from row 31, and no accepted file had a run above 2
          row 31 has "15.2": t30,15.2
          row 32 has "15.2": t31,15.2
          row 33 has "15.2": t32,15.2

        REJECTED: 1 complaint against 1 accepted file. The history is unchanged.

        """,
    }
  })
}

test "the night's zeros don't hide a stuck sensor" with scenarios {
  with_tool(() => {
    expect run_check("mon.csv", weather.sun) == CommandResult {
      stdout: """
        mon.csv: 48 rows
        Not numeric: time

        field  numbers  missing  text  min  row    max  row     mean   spread  skew
        sun         48        0     0    0    2  799.7   26  266.025  311.061  0.59

        ACCEPTED: no complaints with no history to compare it with.

        """,
    }

    saved = read_file(history_file)
    expect run_check("tue.csv", weather.stuck_sun) == CommandResult {
      exit_code: 1,
      stdout: """
        tue.csv: 48 rows
        Not numeric: time

        field  numbers  missing  text  min  row    max  row     mean   spread  skew
        sun         48        0     0    0    2  626.9   31  236.196  267.075  0.45

        sun: stuck value: 612.4 comes 10 times running from row 21, and no accepted file had a run above 1, except of 0
          row 21 has "612.4": t19,612.4
          row 22 has "612.4": t20,612.4
          row 23 has "612.4": t21,612.4

        REJECTED: 1 complaint against 1 accepted file. The history is unchanged.

        """,
    }

    expect read_file(history_file) == saved
  })
}

test "an outage and the night's zeros together don't hide a stuck sensor" with scenarios {
  with_tool(() => {
    write_file(history_file, weather.outage_history)
    expect run_check("tue.csv", weather.stuck_sun_with_outage) == CommandResult {
      exit_code: 1,
      stdout: """
        tue.csv: 60 rows
        Not numeric: time

        field  numbers  missing  text    min  row    max  row      mean   spread   skew
        sun         60        0     0  -9999   36  728.5   35  -2558.22  4490.22  -1.05

        sun: stuck value: 312.4 comes 12 times running from row 21, and no accepted file had a run above 3, except of 0
          row 21 has "312.4": t20,312.4
          row 22 has "312.4": t21,312.4
          row 23 has "312.4": t22,312.4

        REJECTED: 1 complaint against 1 accepted file. The history is unchanged.

        """,
    }

    expect read_file(history_file) == weather.outage_history
  })
}

test "a complaint of changed units doesn't show the night's zeros" with scenarios {
  with_tool(() => {
    _ = run_check("mon.csv", weather.sun)
    expect run_check("wed.csv", weather.sun_in_kilowatts) == CommandResult {
      exit_code: 1,
      stdout: """
        wed.csv: 48 rows
        Not numeric: time

        field  numbers  missing  text  min  row     max  row     mean    spread  skew
        sun         48        0     0    0    2  0.8097   26  0.26935  0.314952  0.59

        sun: changed units: looks like the usual values divided by 1,000 (mean 0.26935, usually 266.025)
          row 14 has "0.0809": t12,0.0809
          row 15 has "0.1807": t13,0.1807
          row 16 has "0.2777": t14,0.2777

        REJECTED: 1 complaint against 1 accepted file. The history is unchanged.

        """,
    }
  })
}

test "air pressure may pass through 999, if as many readings are near it" with scenarios {
  with_tool(() => {
    write_file(history_file, weather.pressure_history())
    expect run_check("fri.csv", weather.low_pressure(1002)) == CommandResult {
      exit_code: 1,
      stdout: """
        fri.csv: 96 rows
        Not numeric: time

        field     numbers  missing  text  min  row   max  row     mean   spread  skew
        pressure       96        0     0  999   64  1013   21  1005.99  4.99686  0.00

        pressure: placeholder: 13 of 96 rows (13.5%) with 999, usually 0%
          row 64 has "999": t62,999
          row 65 has "999": t63,999
          row 69 has "999": t67,999

        REJECTED: 1 complaint against 5 accepted files. The history is unchanged.

        """,
    }

    expect run_check("sat.csv", weather.low_pressure(1001)) == CommandResult {
      stdout: """
        sat.csv: 96 rows
        Not numeric: time

        field     numbers  missing  text  min  row   max  row     mean  spread  skew
        pressure       96        0     0  999   64  1013   21  1005.98  5.0062  0.00

        ACCEPTED: no complaints against 5 accepted files.

        """,
    }
  })
}
