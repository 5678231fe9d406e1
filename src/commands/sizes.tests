// Files with too few or too many rows, and `--allow-size`.
import server/scenarios { CommandResult, read_file, write_file }
import ../fixtures/exports { temps }
import ../fixtures/meters
import ../fixtures/week
import ../main { history_file, last_line, run_check, with_tool }

test "a file that's cut short is rejected" with scenarios {
  with_tool(() => {
    write_file(history_file, week.history())
    _ = run_check("day8.csv", temps(week.day_seven), "--allow-repeat")
    saved = read_file(history_file)
    cut = "13.2 15.4 14.9 12.3 16.5 15.3 10.7 16.2 16.9 13.4 18.5 15.3 12.6 16.1"
    expect run_check("cut.csv", temps(cut), "--allow-repeat") == CommandResult {
      exit_code: 1,
      stdout: """
        cut.csv: 14 rows
        Not numeric: time

        field  numbers  missing  text   min  row   max  row     mean   spread   skew
        temp        14        0     0  10.7    8  18.5   12  14.8071  2.03416  -0.28

        too few rows: 14, where no accepted file had fewer than 20
          row 15: t14,16.1

        REJECTED: 1 complaint against 7 accepted files. The history is unchanged.

        """,
    }

    expect read_file(history_file) == saved
  })
}

test "a file that has its rows twice is rejected" with scenarios {
  with_tool(() => {
    write_file(history_file, week.history())
    saved = read_file(history_file)
    once = temps("""
      14.3 12.3 10.6 15.5 13.5 16.3 15.8 13.9 18.6 18.5
      16.5 14.3 14.2 18.4 15.9 14.4 12.5 15.3 13.2 16.5
      """)
    expect run_check("twice.csv", once + once.trim_prefix("time,temp\n")) == CommandResult {
      exit_code: 1,
      stdout: """
        twice.csv: 40 rows
        Not numeric: time

        field  numbers  missing  text   min  row   max  row    mean   spread  skew
        temp        40        0     0  10.6    4  18.6   10  15.025  2.07747  0.00

        too many rows: 40, where no accepted file had more than 24
          row 41: t20,16.5

        REJECTED: 1 complaint against 7 accepted files. The history is unchanged.

        """,
    }

    expect read_file(history_file) == saved
  })
}

test "--allow-size lets a weekend's file in, and its size counts from then on" with scenarios {
  with_tool(() => {
    write_file(history_file, week.history())
    sunday = "15.5 22.1 14.8 14.4 15.8 13.8"
    expect run_check("sun.csv", temps(sunday)).exit_code == 1
    expect run_check("sat.csv", temps(week.saturday), "--allow-size") == CommandResult {
      stdout: """
        sat.csv: 8 rows
        Not numeric: time

        field  numbers  missing  text   min  row   max  row     mean   spread   skew
        temp         8        0     0  12.1    8  18.7    6  15.8875  2.01087  -0.33

        ACCEPTED: no complaints against 7 accepted files.

        """,
    }

    expect run_check("sun.csv", temps(sunday)) == CommandResult {
      stdout: """
        sun.csv: 6 rows
        Not numeric: time

        field  numbers  missing  text   min  row   max  row     mean   spread  skew
        temp         6        0     0  13.8    7  22.1    3  16.0667  2.77829  1.56

        ACCEPTED: no complaints against 8 accepted files.

        """,
    }
  })
}

test "--allow-size doesn't let in a file with no rows" with scenarios {
  with_tool(() => {
    _ = run_check("mon.csv", meters.monday, "--ignore serial")
    saved = read_file(history_file)
    expect run_check("thu.csv", "time,temp,volts,flow\n", "--allow-size") == CommandResult {
      exit_code: 1,
      stdout: """
        thu.csv: 0 rows

        field  numbers  missing  text  min  row  max  row  mean  spread  skew
        time         0        0     0
        temp         0        0     0
        volts        0        0     0
        flow         0        0     0

        no rows: there's nothing to read below the header
          row 1: time,temp,volts,flow

        REJECTED: 1 complaint against 1 accepted file. The history is unchanged.

        """,
    }

    expect read_file(history_file) == saved
  })
}

test "neither --allow-size nor --allow-repeat lets another kind of bad file into the history"
    with scenarios {
  others = each("", "--dry-run", "--ignore time", "--relearn time")
  with_tool(() => {
    write_file(history_file, week.history())
    saved = read_file(history_file)
    for (readings, options, label) in [
      ("", "--allow-size --allow-repeat", "no rows"),
      ("{week.saturday} 1,2", "--allow-size --allow-repeat", "malformed rows"),
      ("{week.saturday} 9999", "--allow-size --allow-repeat", "temp: placeholder"),
      (week.saturday, "--allow-repeat", "too few rows"),
      ("{week.day_seven} {week.day_seven}", "--allow-repeat", "too many rows"),
      (week.day_seven, "--allow-size", "sent again"),
    ] {
      outcome = run_check("next.csv", temps(readings), "{options} {others}")
      expect outcome.exit_code == 1 and read_file(history_file) == saved
      expect outcome.stdout.contains("\n\n{label}: ")
      expect last_line(outcome).starts_with("REJECTED: 1 complaint ")
    }
  })
}
