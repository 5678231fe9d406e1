// Files that have an accepted file's figures, which are either sent again or count once.
import server/scenarios { CommandResult, read_file, write_file }
import ../fixtures/exports { by_station, levels, temps, usual_starts }
import ../fixtures/large_day
import ../fixtures/weather
import ../fixtures/week
import ../main { findings, history_file, run_check, saved_groups, saved_names, with_tool }

test "yesterday's file is rejected under today's name" with scenarios {
  with_tool(() => {
    write_file(history_file, week.history())
    saved = read_file(history_file)
    expect run_check("day8.csv", temps(week.day_seven)) == CommandResult {
      exit_code: 1,
      stdout: """
        day8.csv: 24 rows
        Not numeric: time

        field  numbers  missing  text   min  row   max  row     mean   spread  skew
        temp        24        0     0  11.3    6  19.6    9  14.8625  1.82456  0.56

        sent again: its figures are those of day7.csv
          row 25: t24,17.4

        REJECTED: 1 complaint against 7 accepted files. The history is unchanged.

        """,
    }

    expect read_file(history_file) == saved
  })
}

// Ways to deliver old measurements that don't look the same byte for byte.
type Disguise = plain | new_dates | swapped_columns | windows_lines

// `serial` differs in every delivery, and `dry` is the same in all of them.
fn delivery(day: Int, sent_on: Int, disguise: Disguise = :plain) -> Text {
  date = if disguise is :new_dates { sent_on } else { day }
  var rows: List<List<Text>> = [["date", "temp", "dry", "serial"]]
  for at in 0..20 {
    rows.push(["jan{date}", "{10 + (at * 7 + day) % 20}", "0", "{sent_on}"])
  }

  ending = if disguise is :windows_lines { "\r\n" } else { "\n" }
  rows
    .map(row => (if disguise is :swapped_columns { row.reversed() } else { row }).join(","))
    .join(ending)
}

test "no accepted day's measurements pass again under another name" with scenarios {
  options = "--ignore serial {each("", "--dry-run", "--relearn temp")}"
  with_tool(() => {
    for day in 1..=3 {
      expect run_check("{day}.csv", delivery(day, sent_on: day), "--ignore serial").exit_code == 0
    }

    saved = read_file(history_file)
    for day in 1..=3 {
      for disguise in Disguise.all {
        outcome = run_check("4.csv", delivery(day, sent_on: 4, disguise), options)
        expect outcome.exit_code == 1 and read_file(history_file) == saved
        expect findings(outcome)[0]
          .starts_with("sent again: its figures are those of {day}.csv\n  row 21: ")
      }
    }

    expect run_check("4.csv", delivery(4, sent_on: 4), options).exit_code == 0
  })
}

test "a large file is known again, though a longer date or CR LF moves its cuts" with scenarios {
  contents = each(large_day.export_on("1/10/2027"), large_day.export_on("1/9/2027", ending: "\r\n"))
  with_tool(() => {
    write_file(history_file, large_day.history())
    outcome = run_check("jan10.csv", contents)
    expect outcome.exit_code == 1 and read_file(history_file) == large_day.history()
    expect outcome.stdout.starts_with("""
      jan10.csv: 1,400 rows
      Not numeric: date, note

      field  numbers  missing  text  min   row   max  row     mean   spread  skew
      temp      1400        0     0  5.2  1166  24.7  217  14.0222  2.97959  0.17

      """)
    expect findings(outcome) == [
      "sent again: its figures are those of jan9.csv\n  row 1401: {contents.lines()[1400][..100]}...",
      "REJECTED: 1 complaint against 1 accepted file. The history is unchanged.",
    ]

    expect run_check("jan10.csv", contents, "--allow-repeat").exit_code == 0
    expect saved_names() == ["jan10.csv"]
  })
}

test "a file with a run of each kind is known again, whatever its skew's last bit" with scenarios {
  skew = each("1.0105413925436153", "1.0105413925436155")
  with_tool(() => {
    write_file(history_file, weather.outage_history.replace("1.0105413925436155", skew))
    expect run_check("again.csv", weather.sun_with_outage) == CommandResult {
      exit_code: 1,
      stdout: """
        again.csv: 60 rows
        Not numeric: time

        field  numbers  missing  text    min  row    max  row      mean   spread   skew
        sun         60        0     0  -9999   36  728.5   35  -2536.42  4504.75  -1.05

        sent again: its figures are those of mon.csv
          row 61: t60,0

        REJECTED: 1 complaint against 1 accepted file. The history is unchanged.

        """,
    }
  })
}

test "--allow-repeat lets in a file that's sent again, and it counts once" with scenarios {
  with_tool(() => {
    write_file(history_file, week.history())
    expect run_check("day8.csv", temps(week.day_seven), "--allow-repeat") == CommandResult {
      stdout: """
        day8.csv: 24 rows
        Not numeric: time

        field  numbers  missing  text   min  row   max  row     mean   spread  skew
        temp        24        0     0  11.3    6  19.6    9  14.8625  1.82456  0.56

        ACCEPTED: no complaints against 7 accepted files.

        """,
    }

    expect saved_names()[5..] == ["day6.csv", "day8.csv"]
  })
}

test "only the same name, exactly as it was typed, is a check that's run twice" with scenarios {
  with_tool(() => {
    write_file(history_file, week.history())
    names = saved_names()
    expect run_check(each("./day7.csv", "Day7.csv", "day6.csv"), temps(week.day_seven)).exit_code
      == 1
    expect run_check("day7.csv", temps(week.day_seven)).exit_code == 0
    expect saved_names() == names
  })
}

test "a check that's run twice leaves the history as one run does" with scenarios {
  options = each("", "--ignore a", "--relearn a", "--relearn a --ignore b")
  with_tool(() => {
    _ = run_check("day.csv", levels(10, 10))
    expect run_check("day.csv", levels(11, 11), options).exit_code == 0
    saved = read_file(history_file)
    expect run_check("day.csv", levels(11, 11), options).exit_code == 0
    expect read_file(history_file) == saved
  })
}

test "dry days are all accepted, and count once" with scenarios {
  with_tool(() => {
    for name in ["mon.csv", "tue.csv"] { expect run_check(name, temps("0 0 NA 0")).exit_code == 0 }
    expect saved_names() == ["tue.csv"]
  })
}

test "groups play no part in whether a file is sent again or counts once" with scenarios {
  with_tool(() => {
    contents = by_station(1, usual_starts)
    for (options, saved) in [
      ("", ""),
      ("--by station", "station a(temp volts) b(temp volts)"),
      ("--by time", "time"),
      ("", ""),
    ] {
      expect run_check("day.csv", contents, options).exit_code == 0 and saved_groups() == [saved]
      expect findings(run_check("copy.csv", contents, "--by station"))[0]
        .starts_with("sent again: ")
    }
  })
}
