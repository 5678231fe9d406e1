// These tests run the real main on a simulated machine.
import json
import printf
import server/scenarios {
  CommandResult, check_all_or_nothing, check_concurrent, read_file, run_command, write_file,
}
import ./fixtures/corrections
import ./fixtures/exports { by_station, healthy, levels, temps, usual_starts }
import ./fixtures/large_day
import ./fixtures/meters
import ./fixtures/stations
import ./fixtures/weather
import ./fixtures/week
import ./records { Record }

fn with_tool(scene: fn()) { scenarios.run(main, autostart: false, scene) }

fn summary_of(contents: Str, options: Str = "") -> CommandResult {
  write_file("day.csv", contents)
  run_command("summary day.csv {options}")
}

test "a summary has each numeric field's figures" with scenarios {
  with_tool(() => {
    contents = "\u{feff}site,\"temp, C\",,note\r\nA,4,1,\r\n\"B\nC\",NA,1,\r\n\r\noops\r\nD,1,ERR,\r\nE,\"1\",1,"
    expect summary_of(contents) == CommandResult {
      stdout: """
        day.csv: 4 rows
        Left out: 1 malformed row
        Not numeric: site

        field     numbers  missing  text  min  row  max  row  mean   spread  skew
        temp, C         3        1     0    1    6    4    2     2  1.41421  0.71
        column 3        3        0     1    1    2    1    2     1        0  0.00
        note            0        4     0

        """,
    }
  })
}

test "rows keep their numbers from piece to piece, even past a row that's longer than one"
    with scenarios {
  with_tool(() => {
    filler = "5,\"{"x\n".repeat(50)}\"\n".repeat(3000)
    long_row = "9,{"y".repeat(600_000)}\n"
    table = summary_of("a,b\n{filler}1,z\n{long_row}{filler}1,z\n9,z\n").stdout.lines()
    expect table[4].words().list()[..8] == ["a", "6004", "0", "0", "1", "3002", "9", "3003"]
  })
}

test "an inch mark costs only its own row" with scenarios {
  with_tool(() => {
    printed =
      summary_of("item,x\na,1\n12\" pipe,2\nb,100\nc,-5\n6\" nail,3\nd,700\n").stdout.lines()
    expect printed[..2] == ["day.csv: 4 rows", "Left out: 2 malformed rows"]
    expect printed[5].words().list()[..8] == ["x", "4", "0", "0", "-5", "5", "700", "7"]
  })
}

test "a name can't control the terminal" with scenarios {
  with_tool(() => {
    printed = summary_of("\"a\u{1b}[2J\nb\",c\u{1b}\nx,1\n").stdout
    expect not printed.contains("\u{1b}") and printed.lines().size == 5
  })
}

test "a file that can't be summarized" with scenarios {
  with_tool(() => {
    expect summary_of("a,b\nx,y") == CommandResult { stdout: "day.csv: 1 row\nNot numeric: a, b\n" }
    expect summary_of("a,b").stdout.starts_with("day.csv: 0 rows\n")
    for (contents, message) in [
      ("", "the file has no header row"),
      ("\n1\n", "the file has no header row"),
      ("a,\"b\n1,2\n", "the header row isn't valid CSV"),
      ("a,b,a\n", "the header row has two columns named a"),
    ] {
      expect summary_of(contents)
        == CommandResult { exit_code: 2, stderr: "healthcheck: {message}\n" }
    }

    expect run_command("summary x")
      == CommandResult { exit_code: 2, stderr: "healthcheck: \"x\": no such file or folder\n" }
  })
}

test "a summary by a field has each group's figures too" with scenarios {
  with_tool(() => {
    write_file(
      "few.csv",
      """
        time,station,temp,volts
        t1,b,14.5,3.1
        t1,7,10,3.3
        t1,07,20,
        t2,"b",12,3.2
        t2, 7 ,11,3.4
        t2,,99,3.0
        t3,b,14.5,NA
        t3,7,1,2,3
        t3,NA,16,3.3
        t4,b,12,3.6
        t4,7,15,3.3

        """,
    )
    expect run_command("summary few.csv --by station") == CommandResult {
      stdout: """
        few.csv: 10 rows
        Left out: 1 malformed row
        Not numeric: time, station
        By station: 4 groups, 4 too small to judge

        field  numbers  missing  text  min  row  max  row   mean    spread  skew
        temp        10        0     0   10    3   99    7   22.4   25.6786  2.61
        volts        8        2     0    3    7  3.6   11  3.275  0.171391  0.24

        station 07: 1 row

        field  numbers  missing  text  min  row  max  row  mean  spread  skew
        temp         1        0     0   20    4   20    4    20       0  0.00
        volts        0        1     0

        station 7: 3 rows

        field  numbers  missing  text  min  row  max  row     mean     spread  skew
        temp         3        0     0   10    3   15   12       12    2.16025  0.60
        volts        3        0     0  3.3    3  3.4    6  3.33333  0.0471405  0.71

        station NA: 1 row

        field  numbers  missing  text  min  row  max  row  mean  spread  skew
        temp         1        0     0   16   10   16   10    16       0  0.00
        volts        1        0     0  3.3   10  3.3   10   3.3       0  0.00

        station b: 4 rows

        field  numbers  missing  text  min  row   max  row   mean    spread  skew
        temp         4        0     0   12    5  14.5    2  13.25      1.25  0.00
        volts        3        1     0  3.1    2   3.6   11    3.3  0.216025  0.60

        """,
    }
  })
}

test "a group's table has the whole file's fields, but for the one that names it" with scenarios {
  with_tool(() => {
    printed = summary_of("id,x,note\n10,1,a\n10,2,b\n9,ERR,3\n", "--by id").stdout
    expect printed.split_text("\n\n").list()[4..] == [
      "id 9: 1 row",
      "field  numbers  missing  text  min  row  max  row  mean  spread  skew\nx            0        0     1\n",
    ]

    expect summary_of("id\n" + "é\n".repeat(20) + "\"z\u{1b}\"\n\n".repeat(19), "--by id").stdout
      == """
        day.csv: 58 rows
        Not numeric: id
        By id: 2 groups, 1 too small to judge

        id {printf.replace_control_chars("z\u{1b}")}: 19 rows

        id é: 20 rows

        """
  })
}

test "a summary can't be by a field that's absent, or that has over 1,000 groups" with scenarios {
  with_tool(() => {
    contents = "id\n" + List.filled_by(1001, at => "{at}\n").join("")
    for (field, message) in [
      ("site", "the header row has no field named site"),
      ("id", "id has over 1,000 groups"),
    ] {
      expect summary_of(contents, "--by {field}")
        == CommandResult { exit_code: 2, stderr: "healthcheck: {message}\n" }
    }
  })
}

const history_file = "kept/history.json"

// Writes a file, and checks it against that history.
fn run_check(name: Str, contents: Str, options: Str = "") -> CommandResult {
  write_file(name, contents)
  run_command("check {name} --history kept {options}")
}

fn last_line(outcome: CommandResult) -> Text { outcome.stdout.lines().last() else "" }

test "an accepted file joins the history, and a rejected one leaves it as it was" with scenarios {
  with_tool(() => {
    first = run_check("day.csv", healthy(1))
    expect (first.exit_code, last_line(first))
      == (0, "ACCEPTED: no complaints with no history to compare it with.")
    saved = read_file(history_file)
    expect saved is not none

    for bad in [healthy(2) + "r,1,2\n", healthy(2).replace("temp", "heat"), "id,temp\n", ""] {
      rejected = run_check("day.csv", bad)
      expect rejected.exit_code == 1 and last_line(rejected).starts_with("REJECTED: ")
      expect read_file(history_file) == saved
    }

    expect run_check("day.csv", healthy(2), "--dry-run").exit_code == 0
    expect read_file(history_file) == saved
    expect last_line(run_check("day.csv", healthy(2)))
      == "ACCEPTED: no complaints against 1 accepted file."
    expect last_line(run_check("day.csv", healthy(3)))
      == "ACCEPTED: no complaints against 2 accepted files."
  })
}

test "a failed download is rejected in one line" with scenarios {
  with_tool(() => {
    blank = "\u{0}".repeat(40)
    expect run_check("day.csv", blank) == CommandResult {
      exit_code: 1,
      stdout: "REJECTED: the header row isn't valid CSV. The history is unchanged.\n",
    }

    expect read_file(history_file) is none
    expect summary_of(blank)
      == CommandResult { exit_code: 2, stderr: "healthcheck: the header row isn't valid CSV\n" }
  })
}

test "a damaged history is reported, and isn't replaced" with scenarios {
  with_tool(() => {
    _ = run_check("day.csv", healthy(1))
    saved = read_file(history_file) else panic("it was accepted")
    for damaged in [
      saved.first_bytes(50),
      "",
      "\{}",
      saved.replace(`"count": 20`, `"count": 0`),
      saved.replace(`"numbers": 20`, `"numbers": 0`),
      saved.replace(`"placeholders": []`, `"placeholders": [{"value": 999, "count": 21}]`),
    ] {
      write_file(history_file, damaged)
      outcome = run_check("day.csv", healthy(2))
      expect outcome.exit_code == 2 and outcome.stderr.contains("isn't a history that can be read")
      expect read_file(history_file) == damaged
    }
  })
}

table Concurrent | arguments: Str {
  good           | "check good.csv --history kept"
  other          | "check other.csv --history kept"
  resent         | "check resent.csv --history kept"
  renamed        | "check renamed.csv --history kept"
  dry_run        | "check renamed.csv --history kept --dry-run"
}

// Whichever of good.csv, resent.csv and renamed.csv comes first has the others rejected.
test "two checks at once act as if one ran after the other" with scenarios {
  set_time_limit(120s)
  (first, second) = (each(Concurrent.all), each(Concurrent.all))
  with_tool(() => {
    write_file("good.csv", healthy(1))
    write_file("resent.csv", healthy(1))
    write_file("other.csv", healthy(2))
    write_file("renamed.csv", healthy(3).replace("temp", "heat"))
    check_concurrent(first.arguments, second.arguments)
  })
}

test "whatever fails, the history is the old one or the new one" with scenarios {
  with_tool(() => {
    _ = run_check("day.csv", healthy(1))
    write_file("next.csv", healthy(2))
    check_all_or_nothing("check next.csv --history kept")
  })
}

// What's printed below the table.
fn findings(outcome: CommandResult) -> List<Text> {
  outcome.stdout.split_text("\n\n").list()[2..].map(part => Text(part.trim_end()))
}

test "each complaint about a file's structure shows its rows" with scenarios {
  with_tool(() => {
    _ = run_check("day.csv", healthy(1))
    expect findings(
      run_check("day.csv", "id,heat\na,1\nb\nc,1,{"é".repeat(60)}\nd,\"1\"x\nx\ne,2\nf,\"3\ng,4\n")
    )
      == [
        """
          malformed rows: 5 rows have the wrong number of cells or a stray quote
            row 3: b
            row 4: c,1,{"é".repeat(48)}...
            row 5: d,"1"x
          """,
        "too few rows: 2, where no accepted file had fewer than 20\n  row 7: e,2",
        "temp: field gone: the header doesn't name it\n  row 1: id,heat",
        "REJECTED: 3 complaints against 1 accepted file. The history is unchanged.",
      ]
  })
}

test "a complaint about cells shows them" with scenarios {
  with_tool(() => {
    _ = run_check("day.csv", healthy(1))
    expect findings(run_check("day.csv", healthy(1).replace("r2,25", "r2,ERR")))[0]
      == "temp: not a number: 1 of 20 rows (5%) with text, usually 0%\n  row 4 has \"ERR\": r2,ERR"
    expect findings(run_check("day.csv", "id,temp\n" + "a,\nb,NA\n".repeat(10)))[0] == """
      temp: missing values: 20 of 20 rows (100%) with no value, usually 0%
        row 2 has "": a,
        row 3 has "NA": b,NA
        row 4 has "": a,
      """
  })
}

test "an ignored field is neither judged nor recorded" with scenarios {
  with_tool(() => {
    _ = run_check("day.csv", levels(10, 10))
    expect run_check("day.csv", levels(500, 500), "--ignore a").exit_code == 1
    expect run_check("day.csv", levels(500, 10), "--ignore a").exit_code == 0
    expect run_check("day.csv", levels(500, 10)).exit_code == 1
    expect run_check("day.csv", levels(10, 10)).exit_code == 0
  })
}

test "a field is only relearned from a file that's accepted" with scenarios {
  with_tool(() => {
    _ = run_check("day.csv", levels(10, 10))
    saved = read_file(history_file)
    expect run_check("day.csv", levels(500, 500), "--relearn a").exit_code == 1
    expect read_file(history_file) == saved

    expect run_check("day.csv", levels(500, 10), "--relearn a").exit_code == 0
    expect run_check("day.csv", levels(501, 10)).exit_code == 0
    expect run_check("day.csv", levels(10, 10)).exit_code == 1
    expect run_check("day.csv", levels(500, 500)).exit_code == 1
  })
}

test "relearning lets a field be renamed" with scenarios {
  with_tool(() => {
    _ = run_check("day.csv", levels(10, 10))
    expect run_check("day.csv", levels(10, 10).replace("a,", "c,"), "--relearn a").exit_code == 0
    expect run_check("day.csv", levels(11, 10).replace("a,", "c,")).exit_code == 0
  })
}

test "a check that's run twice leaves the history as one run does" with scenarios {
  options = each("", "--ignore a", "--relearn a", "--relearn a --ignore b")
  with_tool(() => {
    _ = run_check("day.csv", levels(10, 10))
    expect run_check("day.csv", levels(11, 11), options).exit_code == 0
    saved = read_file(history_file)
    expect run_check("day.csv", levels(11, 11), options).exit_code == 0
    expect read_file(history_file) == saved
  })
}

test "an outage doesn't hide a stuck sensor" with scenarios {
  with_tool(() => {
    outage = "-9999 ".repeat(14)
    monday = """
      12.6 12.7 16.3 10.4 {outage} 19.4 15.1 13.8 15.3 14.2 14.3 19.1 15.4 16.3 14.6 13.8 19.9
      12.1 12.1 16.3 19.6 13.1 10.1 16.3 14.2 15.9 15.4 15.6 14.1 17.6 15.1 14.1 16.5 12.9 14.1
      """
    expect run_check("mon.csv", temps(monday), "--relearn temp") == CommandResult {
      stdout: """
        mon.csv: 48 rows
        Not numeric: time

        field  numbers  missing  text    min  row   max  row      mean   spread   skew
        temp        48        0     0  -9999    6  19.9   31  -2905.79  4551.64  -0.92

        ACCEPTED: no complaints with no history to compare it with.

        """,
    }

    tuesday = """
      17.1 14.8 {outage} 11.6 14.5 17.6 17.1 16.2 11.2 19.7 16.1 16.5 11.6 12.1 12.6 18.8
      {"15.2 ".repeat(10)} 13.8 15.8 11.9 12.9 15.6 19.2 16.5 17.3 15.5
      """
    expect run_check("tue.csv", temps(tuesday)) == CommandResult {
      exit_code: 1,
      stdout: """
        tue.csv: 48 rows
        Not numeric: time

        field  numbers  missing  text    min  row   max  row      mean   spread   skew
        temp        48        0     0  -9999    4  19.7   24  -2905.58  4551.77  -0.92

        temp: stuck value: 15.2 comes 10 times running from row 31, and no accepted file had a run above 2
          row 31 has "15.2": t30,15.2
          row 32 has "15.2": t31,15.2
          row 33 has "15.2": t32,15.2

        REJECTED: 1 complaint against 1 accepted file. The history is unchanged.

        """,
    }
  })
}

test "nor do the night's zeros" with scenarios {
  with_tool(() => {
    expect run_check("mon.csv", weather.sun) == CommandResult {
      stdout: """
        mon.csv: 48 rows
        Not numeric: time

        field  numbers  missing  text  min  row    max  row     mean   spread  skew
        sun         48        0     0    0    2  799.7   26  266.025  311.061  0.59

        ACCEPTED: no complaints with no history to compare it with.

        """,
    }

    saved = read_file(history_file)
    expect run_check("tue.csv", weather.stuck_sun) == CommandResult {
      exit_code: 1,
      stdout: """
        tue.csv: 48 rows
        Not numeric: time

        field  numbers  missing  text  min  row    max  row     mean   spread  skew
        sun         48        0     0    0    2  626.9   31  236.196  267.075  0.45

        sun: stuck value: 612.4 comes 10 times running from row 21, and no accepted file had a run above 1, except of 0
          row 21 has "612.4": t19,612.4
          row 22 has "612.4": t20,612.4
          row 23 has "612.4": t21,612.4

        REJECTED: 1 complaint against 1 accepted file. The history is unchanged.

        """,
    }

    expect read_file(history_file) == saved
  })
}

test "a complaint of changed units doesn't show the night's zeros" with scenarios {
  with_tool(() => {
    _ = run_check("mon.csv", weather.sun)
    expect run_check("wed.csv", weather.sun_in_kilowatts) == CommandResult {
      exit_code: 1,
      stdout: """
        wed.csv: 48 rows
        Not numeric: time

        field  numbers  missing  text  min  row     max  row     mean    spread  skew
        sun         48        0     0    0    2  0.8097   26  0.26935  0.314952  0.59

        sun: changed units: looks like the usual values divided by 1,000 (mean 0.26935, usually 266.025)
          row 14 has "0.0809": t12,0.0809
          row 15 has "0.1807": t13,0.1807
          row 16 has "0.2777": t14,0.2777

        REJECTED: 1 complaint against 1 accepted file. The history is unchanged.

        """,
    }
  })
}

test "air pressure may pass through 999, if as many readings are near it" with scenarios {
  with_tool(() => {
    write_file(history_file, weather.pressure_history())
    expect run_check("fri.csv", weather.low_pressure(1002)) == CommandResult {
      exit_code: 1,
      stdout: """
        fri.csv: 96 rows
        Not numeric: time

        field     numbers  missing  text  min  row   max  row     mean   spread  skew
        pressure       96        0     0  999   64  1013   21  1005.99  4.99686  0.00

        pressure: placeholder: 13 of 96 rows (13.5%) with 999, usually 0%
          row 64 has "999": t62,999
          row 65 has "999": t63,999
          row 69 has "999": t67,999

        REJECTED: 1 complaint against 5 accepted files. The history is unchanged.

        """,
    }

    expect run_check("sat.csv", weather.low_pressure(1001)) == CommandResult {
      stdout: """
        sat.csv: 96 rows
        Not numeric: time

        field     numbers  missing  text  min  row   max  row     mean  spread  skew
        pressure       96        0     0  999   64  1013   21  1005.98  5.0062  0.00

        ACCEPTED: no complaints against 5 accepted files.

        """,
    }
  })
}

test "yesterday's file is rejected under today's name" with scenarios {
  with_tool(() => {
    write_file(history_file, week.history())
    saved = read_file(history_file)
    expect run_check("day8.csv", temps(week.day_seven)) == CommandResult {
      exit_code: 1,
      stdout: """
        day8.csv: 24 rows
        Not numeric: time

        field  numbers  missing  text   min  row   max  row     mean   spread  skew
        temp        24        0     0  11.3    6  19.6    9  14.8625  1.82456  0.56

        sent again: its figures are those of day7.csv
          row 25: t24,17.4

        REJECTED: 1 complaint against 7 accepted files. The history is unchanged.

        """,
    }

    expect read_file(history_file) == saved
  })
}

// Ways to deliver old measurements that don't look the same byte for byte.
type Disguise = plain | new_dates | swapped_columns | windows_lines

// `serial` differs in every delivery, and `dry` is the same in all of them.
fn delivery(day: Int, sent_on: Int, disguise: Disguise = :plain) -> Text {
  date = if disguise is :new_dates { sent_on } else { day }
  var rows: List<List<Text>> = [["date", "temp", "dry", "serial"]]
  for at in 0..20 {
    rows.push(["jan{date}", "{10 + (at * 7 + day) % 20}", "0", "{sent_on}"])
  }

  ending = if disguise is :windows_lines { "\r\n" } else { "\n" }
  rows
    .map(row => (if disguise is :swapped_columns { row.reversed() } else { row }).join(","))
    .join(ending)
}

test "no accepted day's measurements pass again under another name" with scenarios {
  options = "--ignore serial {each("", "--dry-run", "--relearn temp")}"
  with_tool(() => {
    for day in 1..=3 {
      expect run_check("{day}.csv", delivery(day, sent_on: day), "--ignore serial").exit_code == 0
    }

    saved = read_file(history_file)
    for day in 1..=3 {
      for disguise in Disguise.all {
        outcome = run_check("4.csv", delivery(day, sent_on: 4, disguise), options)
        expect outcome.exit_code == 1 and read_file(history_file) == saved
        expect findings(outcome)[0]
          .starts_with("sent again: its figures are those of {day}.csv\n  row 21: ")
      }
    }

    expect run_check("4.csv", delivery(4, sent_on: 4), options).exit_code == 0
  })
}

fn saved_files() -> List<Record> {
  saved = read_file(history_file) else panic("there's a history")
  json.decode_saved<History>(saved).accepted
}

fn saved_names() -> List<Text> { saved_files().map(file => file.name) }

test "a large file is known again, though a longer date or CR LF moves its cuts" with scenarios {
  contents = each(large_day.export_on("1/10/2027"), large_day.export_on("1/9/2027", ending: "\r\n"))
  with_tool(() => {
    write_file(history_file, large_day.history())
    outcome = run_check("jan10.csv", contents)
    expect outcome.exit_code == 1 and read_file(history_file) == large_day.history()
    expect outcome.stdout.starts_with("""
      jan10.csv: 1,400 rows
      Not numeric: date, note

      field  numbers  missing  text  min   row   max  row     mean   spread  skew
      temp      1400        0     0  5.2  1166  24.7  217  14.0222  2.97959  0.17

      """)
    expect findings(outcome) == [
      "sent again: its figures are those of jan9.csv\n  row 1401: {contents.lines()[1400][..100]}...",
      "REJECTED: 1 complaint against 1 accepted file. The history is unchanged.",
    ]

    expect run_check("jan10.csv", contents, "--allow-repeat").exit_code == 0
    expect saved_names() == ["jan10.csv"]
  })
}

test "--allow-repeat lets it in, and it counts once" with scenarios {
  with_tool(() => {
    write_file(history_file, week.history())
    expect run_check("day8.csv", temps(week.day_seven), "--allow-repeat") == CommandResult {
      stdout: """
        day8.csv: 24 rows
        Not numeric: time

        field  numbers  missing  text   min  row   max  row     mean   spread  skew
        temp        24        0     0  11.3    6  19.6    9  14.8625  1.82456  0.56

        ACCEPTED: no complaints against 7 accepted files.

        """,
    }

    expect saved_names()[5..] == ["day6.csv", "day8.csv"]
  })
}

test "only the same name, exactly as it was typed, is a check that's run twice" with scenarios {
  with_tool(() => {
    write_file(history_file, week.history())
    names = saved_names()
    expect run_check(each("./day7.csv", "Day7.csv", "day6.csv"), temps(week.day_seven)).exit_code
      == 1
    expect run_check("day7.csv", temps(week.day_seven)).exit_code == 0
    expect saved_names() == names
  })
}

test "dry days are all accepted, and count once" with scenarios {
  with_tool(() => {
    for name in ["mon.csv", "tue.csv"] { expect run_check(name, temps("0 0 NA 0")).exit_code == 0 }
    expect saved_names() == ["tue.csv"]
  })
}

test "a file that's cut short is rejected" with scenarios {
  with_tool(() => {
    write_file(history_file, week.history())
    _ = run_check("day8.csv", temps(week.day_seven), "--allow-repeat")
    saved = read_file(history_file)
    cut = "13.2 15.4 14.9 12.3 16.5 15.3 10.7 16.2 16.9 13.4 18.5 15.3 12.6 16.1"
    expect run_check("cut.csv", temps(cut), "--allow-repeat") == CommandResult {
      exit_code: 1,
      stdout: """
        cut.csv: 14 rows
        Not numeric: time

        field  numbers  missing  text   min  row   max  row     mean   spread   skew
        temp        14        0     0  10.7    8  18.5   12  14.8071  2.03416  -0.28

        too few rows: 14, where no accepted file had fewer than 20
          row 15: t14,16.1

        REJECTED: 1 complaint against 7 accepted files. The history is unchanged.

        """,
    }

    expect read_file(history_file) == saved
  })
}

test "so is one that has its rows twice" with scenarios {
  with_tool(() => {
    write_file(history_file, week.history())
    saved = read_file(history_file)
    once = temps("""
      14.3 12.3 10.6 15.5 13.5 16.3 15.8 13.9 18.6 18.5
      16.5 14.3 14.2 18.4 15.9 14.4 12.5 15.3 13.2 16.5
      """)
    expect run_check("twice.csv", once + once.trim_prefix("time,temp\n")) == CommandResult {
      exit_code: 1,
      stdout: """
        twice.csv: 40 rows
        Not numeric: time

        field  numbers  missing  text   min  row   max  row    mean   spread  skew
        temp        40        0     0  10.6    4  18.6   10  15.025  2.07747  0.00

        too many rows: 40, where no accepted file had more than 24
          row 41: t20,16.5

        REJECTED: 1 complaint against 7 accepted files. The history is unchanged.

        """,
    }

    expect read_file(history_file) == saved
  })
}

test "--allow-size lets a weekend's file in, and its size counts from then on" with scenarios {
  with_tool(() => {
    write_file(history_file, week.history())
    sunday = "15.5 22.1 14.8 14.4 15.8 13.8"
    expect run_check("sun.csv", temps(sunday)).exit_code == 1
    expect run_check("sat.csv", temps(week.saturday), "--allow-size") == CommandResult {
      stdout: """
        sat.csv: 8 rows
        Not numeric: time

        field  numbers  missing  text   min  row   max  row     mean   spread   skew
        temp         8        0     0  12.1    8  18.7    6  15.8875  2.01087  -0.33

        ACCEPTED: no complaints against 7 accepted files.

        """,
    }

    expect run_check("sun.csv", temps(sunday)) == CommandResult {
      stdout: """
        sun.csv: 6 rows
        Not numeric: time

        field  numbers  missing  text   min  row   max  row     mean   spread  skew
        temp         6        0     0  13.8    7  22.1    3  16.0667  2.77829  1.56

        ACCEPTED: no complaints against 8 accepted files.

        """,
    }
  })
}

test "neither option lets in another kind of bad file, or lets it change the history"
    with scenarios {
  others = each("", "--dry-run", "--ignore time", "--relearn time")
  with_tool(() => {
    write_file(history_file, week.history())
    saved = read_file(history_file)
    for (readings, options, label) in [
      ("", "--allow-size --allow-repeat", "no rows"),
      ("{week.saturday} 1,2", "--allow-size --allow-repeat", "malformed rows"),
      ("{week.saturday} 9999", "--allow-size --allow-repeat", "temp: placeholder"),
      (week.saturday, "--allow-repeat", "too few rows"),
      ("{week.day_seven} {week.day_seven}", "--allow-repeat", "too many rows"),
      (week.day_seven, "--allow-size", "sent again"),
    ] {
      outcome = run_check("next.csv", temps(readings), "{options} {others}")
      expect outcome.exit_code == 1 and read_file(history_file) == saved
      expect outcome.stdout.contains("\n\n{label}: ")
      expect last_line(outcome).starts_with("REJECTED: 1 complaint ")
    }
  })
}

// For each file, its groups and their fields, as in "station a(temp) b(temp)".
fn saved_groups() -> List<Text> {
  saved_files().map(file => {
    by = file.by else return ""
    by.field + by.groups.map((name, group) => " {name}({group.fields.keys().join(" ")})").join("")
  })
}

test "a group is saved if it has 20 rows, with the fields that are numeric in it" with scenarios {
  with_tool(() => {
    others = "t,c,50,NA\n".repeat(20) + "t,d,50,1\n".repeat(19) + "t,,50,1\n".repeat(20)
    outcome = run_check("day.csv", by_station(1, usual_starts) + others, "--by station")
    expect outcome.stdout.lines()[1..4]
      == ["Not numeric: time, station", "By station: 4 groups, 1 too small to judge", ""]
    expect saved_groups() == ["station a(temp volts) b(temp volts) c(temp)"]
  })
}

test "groups play no part in whether a file is sent again or counts once" with scenarios {
  with_tool(() => {
    contents = by_station(1, usual_starts)
    for (options, saved) in [
      ("", ""),
      ("--by station", "station a(temp volts) b(temp volts)"),
      ("--by time", "time"),
      ("", ""),
    ] {
      expect run_check("day.csv", contents, options).exit_code == 0 and saved_groups() == [saved]
      expect findings(run_check("copy.csv", contents, "--by station"))[0]
        .starts_with("sent again: ")
    }
  })
}

test "if --by or --history is given twice, the last counts" with scenarios {
  with_tool(() => {
    write_file("day.csv", by_station(1, usual_starts))
    outcome = run_command("check day.csv --history other --history kept --by time --by station")
    expect outcome.exit_code == 0 and read_file("other/history.json") is none
    expect saved_groups() == ["station a(temp volts) b(temp volts)"]
  })
}

test "--ignore and --relearn reach the groups that are saved" with scenarios {
  with_tool(() => {
    _ = run_check("day.csv", by_station(1, usual_starts), "--by station")
    _ = run_check(
      "day.csv",
      by_station(2, usual_starts),
      "--by station --ignore volts --ignore station",
    )
    expect saved_groups() == ["station a(temp volts) b(temp volts)", "station a(temp) b(temp)"]

    _ = run_check("day.csv", by_station(3, usual_starts), "--relearn temp {each("", "--by time")}")
    expect saved_groups()[..2] == ["station a(volts) b(volts)", "station a() b()"]
  })
}

test "a check can't be by a field that's absent, or that has over 1,000 groups" with scenarios {
  with_tool(() => {
    field = each("site", "id")
    outcome =
      run_check("day.csv", "id\n" + List.filled_by(1001, at => "{at}\n").join(""), "--by {field}")
    expect (outcome.exit_code, outcome.stdout) == (2, "") and outcome.stderr.contains(field)
    expect read_file(history_file) is none
  })
}

test "a history with a damaged group is reported" with scenarios {
  with_tool(() => {
    _ = run_check("day.csv", by_station(1, usual_starts), "--by station")
    saved = read_file(history_file) else panic("it was accepted")
    write_file(history_file, saved.replace(`"numbers": 20`, `"numbers": 0`))
    expect run_check("day.csv", by_station(2, usual_starts), "--by station").stderr
      .contains("a group's field has no cells")
  })
}

test "a station that's stuck, reads high or has placeholders is caught among the others"
    with scenarios {
  with_tool(() => {
    expect run_check("mon.csv", stations.monday, "--by station") == CommandResult {
      stdout: """
        mon.csv: 242 rows
        Not numeric: time, station
        By station: 13 groups, 1 too small to judge

        field  numbers  missing  text  min  row  max  row     mean   spread  skew
        temp       242        0     0  8.5   26   23  146  15.4632  3.55934  0.03

        ACCEPTED: no complaints with no history to compare it with.

        """,
    }

    saved = read_file(history_file)
    expect run_check("tue.csv", stations.tuesday, "--by station") == CommandResult {
      exit_code: 1,
      stdout: """
        tue.csv: 242 rows
        Not numeric: time, station
        By station: 13 groups, 1 too small to judge

        field  numbers  missing  text  min  row   max  row     mean   spread  skew
        temp       242        0     0  8.5  110  9999  190  387.174  1889.08  4.89

        temp: placeholder: 9 of 242 rows (3.72%) with 9999, usually 0%
          row 190 has "9999": t16,S08,9999
          row 201 has "9999": t17,S07,9999
          row 202 has "9999": t17,S08,9999

        station S03: temp: stuck value: 12.2 comes 12 times running from row 100, and no accepted file had a run above 2
          row 100 has "12.2": t9,S03,12.2
          row 112 has "12.2": t10,S03,12.2
          row 125 has "12.2": t11,S03,12.2

        station S05: temp: mean drifted: 18.98, usually 13.995
          row 6 has "20.7": t1,S05,20.7
          row 151 has "20.2": t13,S05,20.2
          row 175 has "20.0": t15,S05,20.0

        station S08: temp: placeholder: 5 of 20 rows (25%) with 9999, usually 0%
          row 190 has "9999": t16,S08,9999
          row 202 has "9999": t17,S08,9999
          row 214 has "9999": t18,S08,9999

        REJECTED: 4 complaints against 1 accepted file. The history is unchanged.

        """,
    }

    expect read_file(history_file) == saved
  })
}

test "so is one that's absent, or has under half of its rows" with scenarios {
  with_tool(() => {
    _ = run_check("mon.csv", stations.monday, "--by station")
    saved = read_file(history_file)
    expect run_check("wed.csv", stations.wednesday, "--by station") == CommandResult {
      exit_code: 1,
      stdout: """
        wed.csv: 201 rows
        Not numeric: time, station
        By station: 12 groups, 3 too small to judge

        field  numbers  missing  text  min  row   max  row    mean  spread   skew
        temp       201        0     0  8.2  166  23.3  110  16.096  3.5119  -0.25

        station S02: too few rows: 0, where recent files had at least 20
          row 1: time,station,temp

        station S04: too few rows: 9, where recent files had at least 20
          row 92: t9,S04,13.2

        REJECTED: 2 complaints against 1 accepted file. The history is unchanged.

        """,
    }

    expect read_file(history_file) == saved
  })
}

const thursdays_options = "--by station --relearn-group S05 --allow-size"

test "a station can be replaced, and others may come and go" with scenarios {
  with_tool(() => {
    _ = run_check("mon.csv", stations.monday, "--by station")
    expect run_check("thu.csv", stations.thursday, thursdays_options) == CommandResult {
      stdout: """
        thu.csv: 242 rows
        Not numeric: time, station
        By station: 13 groups, 1 too small to judge

        field  numbers  missing  text  min  row   max  row    mean   spread   skew
        temp       242        0     0  7.7   74  23.8   49  16.855  3.75457  -0.41

        ACCEPTED: no complaints against 1 accepted file.

        """,
    }

    expect run_check("fri.csv", stations.friday, "--by station") == CommandResult {
      stdout: """
        fri.csv: 222 rows
        Not numeric: time, station
        By station: 12 groups, 1 too small to judge

        field  numbers  missing  text  min  row   max  row     mean   spread   skew
        temp       222        0     0    8  201  24.2  145  16.3829  3.56203  -0.41

        ACCEPTED: no complaints against 2 accepted files.

        """,
    }
  })
}

test "a group is only relearned from a file that's accepted, and only by the same field"
    with scenarios {
  with_tool(() => {
    by_site = by_station(1, usual_starts).replace("station", "site")
    _ = run_check("day.csv", by_site, "--by site")
    _ = run_check("day.csv", by_station(2, usual_starts), "--by station")
    saved = read_file(history_file)
    swapped = by_station(3, [("a", 10), ("c", 110)])
    for (options, exit_code) in [
      ("--by station --relearn-group a", u8(1)),
      ("--by station --relearn-group b", 1),
      ("--by station --relearn-group a --relearn-group b --dry-run", 0),
      ("--relearn-group a --relearn-group b", 2),
    ] {
      expect run_check("day.csv", swapped, options).exit_code == exit_code
        and read_file(history_file) == saved
    }

    for _ in 0..2 {
      expect run_check(
        "day.csv",
        swapped,
        "--by station --relearn-group a --relearn-group b",
      ).exit_code == 0
      expect saved_groups()
        == ["site a(temp volts) b(temp volts)", "station", "station a(temp volts) c(temp volts)"]
    }

    expect findings(run_check("day.csv", by_station(4, usual_starts), "--by station"))[0]
      .starts_with("station a: temp: mean drifted: 119.5, usually 19.5")
  })
}

test "after ten, the groups' complaints become one line" with scenarios {
  with_tool(() => {
    _ = run_check("mon.csv", stations.monday, "--by station")
    _ = run_check("thu.csv", stations.thursday, thursdays_options)
    _ = run_check("fri.csv", stations.friday, "--by station")
    saved = read_file(history_file)
    expect run_check("sat.csv", stations.saturday, "--by station") == CommandResult {
      exit_code: 1,
      stdout: """
        sat.csv: 262 rows
        Not numeric: time, station
        By station: 14 groups, 1 too small to judge

        field  numbers  missing  text  min  row   max  row     mean   spread   skew
        temp       262        0     0   17  132  73.4   66  60.9546  7.91751  -1.25

        temp: changed units: looks like Fahrenheit in place of Celsius (mean 60.9546, usually 16.2337)
          row 2 has "48.7": t1,S01,48.7
          row 3 has "48.4": t1,S02,48.4
          row 4 has "53.8": t1,S03,53.8

        station S01: temp: changed units: looks like Fahrenheit in place of Celsius (mean 49.675, usually 9.95333)
          row 2 has "48.7": t1,S01,48.7
          row 15 has "47.8": t2,S01,47.8
          row 28 has "52.5": t3,S01,52.5

        station S02: temp: changed units: looks like Fahrenheit in place of Celsius (mean 51.37, usually 11.2)
          row 3 has "48.4": t1,S02,48.4
          row 16 has "50.9": t2,S02,50.9
          row 29 has "51.3": t3,S02,51.3

        station S03: temp: changed units: looks like Fahrenheit in place of Celsius (mean 53.54, usually 11.9633)
          row 4 has "53.8": t1,S03,53.8
          row 17 has "52.3": t2,S03,52.3
          row 30 has "55.6": t3,S03,55.6

        station S04: temp: changed units: looks like Fahrenheit in place of Celsius (mean 54.85, usually 12.735)
          row 5 has "56.3": t1,S04,56.3
          row 18 has "56.1": t2,S04,56.1
          row 31 has "55.4": t3,S04,55.4

        station S05: temp: changed units: looks like Fahrenheit in place of Celsius (mean 66.49, usually 18.9975)
          row 6 has "66.6": t1,S05,66.6
          row 19 has "61.7": t2,S05,61.7
          row 32 has "65.7": t3,S05,65.7

        station S06: temp: changed units: looks like Fahrenheit in place of Celsius (mean 58.715, usually 15.0283)
          row 7 has "57.7": t1,S06,57.7
          row 20 has "59.5": t2,S06,59.5
          row 33 has "58.3": t3,S06,58.3

        station S07: temp: changed units: looks like Fahrenheit in place of Celsius (mean 60.505, usually 16.1117)
          row 8 has "62.4": t1,S07,62.4
          row 21 has "60.8": t2,S07,60.8
          row 34 has "58.3": t3,S07,58.3

        station S08: temp: changed units: looks like Fahrenheit in place of Celsius (mean 62.29, usually 17.1867)
          row 9 has "63.9": t1,S08,63.9
          row 22 has "62.2": t2,S08,62.2
          row 35 has "62.1": t3,S08,62.1

        station S09: temp: changed units: looks like Fahrenheit in place of Celsius (mean 65.425, usually 18.03)
          row 10 has "64.9": t1,S09,64.9
          row 23 has "65.1": t2,S09,65.1
          row 36 has "64.6": t3,S09,64.6

        station S10: temp: changed units: looks like Fahrenheit in place of Celsius (mean 65.925, usually 19.1217)
          row 11 has "67.3": t1,S10,67.3
          row 24 has "63.7": t2,S10,63.7
          row 37 has "68.7": t3,S10,68.7

        Not shown: 3 complaints about S11, S12, S13

        REJECTED: 14 complaints against 3 accepted files. The history is unchanged.

        """,
    }

    by_site = run_command("check sat.csv --history kept --by site")
    expect by_site.exit_code == 2 and by_site.stderr.contains("site")
    expect read_file(history_file) == saved
  })
}

test "that line names each group once, and is only there if it's needed" with scenarios {
  (count, options, rest) = each(
    (5, "", ""),
    (7, "", "Not shown: 4 complaints about s5, s6"),
    (11, "--ignore volts", "Not shown: 1 complaint about s9"),
  )

  with_tool(() => {
    // Rows with no station keep the whole file's figures as they were.
    (usual, blank) =
      (List.filled_by(count, at => (Text("s{at}"), 10)), List.filled(9, (Text(""), 10)))
    rows = by_station(1, usual + blank)
    _ = run_check("day.csv", rows + "t,,NA,NA\n".repeat(20 * count), "--by station")
    failed = usual.map(((name, _)) => "t,{name},NA,NA\n".repeat(20)).join("")
    printed = findings(
      run_check(
        "day.csv",
        by_station(2, List.filled(count + 9, (Text(""), 10))) + failed,
        "--by station {options}",
      )
    )
    expect printed[0].starts_with("station s0: temp: missing values: ")
    expect printed[10..printed.size - 1].join("") == rest
    expect printed[..10].all(part => part.starts_with("station s"))
  })
}

// Whichever of 1.csv and 2.csv comes first has the other rejected, unless its groups are relearned.
test "two checks by a field at once act as if one ran after the other" with scenarios {
  second =
    each("--by station", "--by station --relearn-group a --relearn-group b", "--relearn temp")
  with_tool(() => {
    write_file("1.csv", by_station(1, usual_starts))
    write_file("2.csv", by_station(2, [("a", 10), ("b", 110)]))
    check_concurrent(
      "check 1.csv --history kept --by station",
      "check 2.csv --history kept {second}",
    )
  })
}

test "whatever fails, the groups' history is the old one or the new one" with scenarios {
  with_tool(() => {
    _ = run_check("day.csv", by_station(1, usual_starts), "--by station")
    write_file("next.csv", by_station(2, usual_starts))
    check_all_or_nothing("check next.csv --history kept --by station --relearn-group a")
  })
}

test "a corrected file replaces a short one, whose size then no longer counts" with scenarios {
  with_tool(() => {
    write_file(history_file, corrections.with_short_tuesday())
    accepted = CommandResult {
      stdout: """
        tue-full.csv: 40 rows
        Not numeric: time

        field  numbers  missing  text   min  row   max  row     mean  spread   skew
        temp        40        0     0  10.1   21  19.1   19  15.0925  2.0979  -0.31

        ACCEPTED: no complaints against 2 accepted files.

        """,
    }

    options = "--replaces tue.csv"
    expect run_check("tue-full.csv", corrections.full_tuesday, "{options} --dry-run") == accepted
    expect read_file(history_file) == corrections.with_short_tuesday()
    expect run_check("tue-full.csv", corrections.full_tuesday, options) == accepted
    expect saved_names() == ["mon.csv", "wed.csv", "tue-full.csv"]

    expect run_check("thu.csv", corrections.short_thursday) == CommandResult {
      exit_code: 1,
      stdout: """
        thu.csv: 12 rows
        Not numeric: time

        field  numbers  missing  text   min  row  max  row     mean   spread  skew
        temp        12        0     0  12.9    5   17   11  14.8083  1.27113  0.17

        too few rows: 12, where no accepted file had fewer than 40
          row 13: t12,16.2

        REJECTED: 1 complaint against 3 accepted files. The history is unchanged.

        """,
    }
  })
}

test "--replaces needs just one name, which the history has" with scenarios {
  dry_run = each("", "--dry-run")
  with_tool(() => {
    write_file(history_file, corrections.with_short_tuesday())
    _ = run_check("tue-full.csv", corrections.full_tuesday, "--replaces tue.csv")
    saved = read_file(history_file)
    for (options, message) in [
      ("--replaces tue.csv", "the history has no accepted file named tue.csv"),
      ("--replaces ./mon.csv", "the history has no accepted file named ./mon.csv"),
      ("--replaces mon.csv --replaces wed.csv", "--replaces: can only be given once"),
      ("--replaces mon.csv --replaces mon.csv", "--replaces: can only be given once"),
    ] {
      for outcome in [
        run_check("fri.csv", corrections.friday, "{options} {dry_run}"),
        run_check("day.csv", "a,a\n1,2\n", "{options} {dry_run}"),
      ] {
        expect (outcome.exit_code, outcome.stdout) == (2, "") and outcome.stderr.contains(message)
      }

      expect read_file(history_file) == saved
    }
  })
}

test "the help doesn't say that --replaces can be repeated" with scenarios {
  with_tool(() => {
    help = run_command("check --help")
    expect help.exit_code == 0 and help.stdout.contains("\n  --replaces NAME ")
    repeated = help.stdout.lines().filter(line => line.ends_with("(can be repeated)"))
    expect repeated.map(line => line.words().list()[0])
      == ["--ignore", "--relearn", "--relearn-group"]
  })
}

test "the latest file of that name goes, with its groups" with scenarios {
  with_tool(() => {
    write_file(history_file, corrections.with_high_station())
    expect run_check("export.csv", corrections.mended_station, "--by station --replaces export.csv")
      == CommandResult {
        stdout: """
          export.csv: 80 rows
          Not numeric: time, station
          By station: 4 groups

          field  numbers  missing  text   min  row   max  row     mean   spread  skew
          temp        80        0     0  10.5    2  20.3   51  14.5225  1.97395  0.44

          ACCEPTED: no complaints against 1 accepted file.

          """,
      }

    expect saved_groups() == [
      "station S01(temp) S02(temp) S03(temp)",
      "station S01(temp) S02(temp) S03(temp) S04(temp)",
    ]
  })
}

test "a file that replaces the only one is a first file, and isn't sent again" with scenarios {
  with_tool(() => {
    write_file(history_file, corrections.in_fahrenheit())
    for (name, replaced) in [("fixed.csv", "mon.csv"), ("mon.csv", "fixed.csv")] {
      expect run_check(name, corrections.in_celsius, "--replaces {replaced}") == CommandResult {
        stdout: """
          {name}: 40 rows
          Not numeric: time

          field  numbers  missing  text   min  row   max  row     mean   spread   skew
          temp        40        0     0  10.3    7  18.6   30  14.5075  2.27491  -0.11

          ACCEPTED: no complaints with no history to compare it with.

          """,
      }

      expect saved_names() == [name]
    }
  })
}

// Day 3 was let in without station b, so while it's there, b isn't regular and sizes are halved.
fn accept_eight_days() {
  for day in 1..=8 {
    contents = by_station(day, if day == 3 { usual_starts[1..] } else { usual_starts })
    waived = if day == 3 { "--allow-size --ignore temp" } else { "" }
    expect run_check("{day}.csv", contents, "--by station {waived}").exit_code == 0
  }
}

test "a check goes as it would if the history held only the files that remain" with scenarios {
  set_time_limit(120s)
  options = each(
    "",
    "--by station",
    "--by station --dry-run",
    "--by station --allow-size --allow-repeat",
    "--by station --relearn-group a --relearn volts --ignore temp",
  )

  with_tool(() => {
    accept_eight_days()
    saved = read_file(history_file) else panic("they were accepted")
    files = saved_files()
    for day in [1, 3, 8] {
      others = json.encode(History { accepted: files[..day - 1] + files[day..] })
      for contents in [
        by_station(9, usual_starts),
        by_station(9, usual_starts[1..]),
        by_station(9, [("a", 10), ("b", 110)]),
        by_station(8, usual_starts),
        "",
      ] {
        write_file(history_file, others)
        expected = run_check("day.csv", contents, options)
        joined = read_file(history_file)

        write_file(history_file, saved)
        expect run_check("day.csv", contents, "{options} --replaces {day}.csv") == expected
        expect read_file(history_file) == if joined == others { some(saved) } else { joined }
      }
    }
  })
}

test "a station is regular again once the file that lacked it is replaced" with scenarios {
  with_tool(() => {
    accept_eight_days()
    lacking = by_station(9, [("c", 10), ("a", 110)])
    expect run_check("day.csv", lacking, "--by station --dry-run").exit_code == 0
    expect findings(run_check("day.csv", lacking, "--by station --replaces 3.csv")) == [
      "station b: too few rows: 0, where recent files had at least 20\n  row 1: time,station,temp,volts",
      "REJECTED: 1 complaint against 7 accepted files. The history is unchanged.",
    ]
  })
}

test "a full history loses only the file that's replaced" with scenarios {
  day = each(0, 12, 29)
  with_tool(() => {
    for at in 0..30 {
      contents = by_station(at, usual_starts) + "t,,70,1\n".repeat(at / 20)
      expect run_check("{at}.csv", contents, "--by station").exit_code == 0
    }

    before = saved_files()
    expect run_check(
      "day.csv",
      by_station(30, usual_starts) + "t,,71,1\n",
      "--replaces {day}.csv",
    ).exit_code == 0
    expect saved_files()[..29] == before[..day] + before[day + 1..]
    expect saved_names()[29..] == ["day.csv"]
  })
}

// Whichever replaces 1.csv first leaves nothing for another to replace.
test "a replacement and another check at once act as if one ran after the other" with scenarios {
  second = each("", "--replaces 1.csv", "--replaces 2.csv", "--replaces 1.csv --dry-run")
  with_tool(() => {
    for day in 1..=3 { write_file("{day}.csv", healthy(day)) }
    _ = run_command("check 1.csv --history kept")
    check_concurrent(
      "check 2.csv --history kept --replaces 1.csv",
      "check 3.csv --history kept {second}",
    )
  })
}

test "whatever fails, the history has either the faulty file or its correction" with scenarios {
  with_tool(() => {
    _ = run_check("day.csv", healthy(1))
    write_file("next.csv", healthy(2))
    check_all_or_nothing("check next.csv --history kept --replaces day.csv")
  })
}

test "spaces are dropped around a number and inside its quotes, but not outside them"
    with scenarios {
  with_tool(() => {
    write_file(
      "odd.csv",
      "\u{feff}site,\"temp, C\",,note\r\nA, 4 ,1,\r\n\"B\nC\",n/a,7,\r\n\r\nD, \"2\",1,\r\n"
        + "E,\" 1.5 \",inf,None\r\nF,\"2\" ,1,\r\nG,1.5,7e0,\r\nH,4,NULL,",
    )
    expect run_command("summary odd.csv") == CommandResult {
      stdout: """
        odd.csv: 5 rows
        Left out: 2 malformed rows
        Not numeric: site

        field     numbers  missing  text  min  row  max  row  mean   spread   skew
        temp, C         4        1     0  1.5    6    4    2  2.75     1.25   0.00
        column 3        3        1     1    1    2    7    3     5  2.82843  -0.71
        note            0        5     0

        """,
    }
  })
}

test "a file's own complaints come first, and then each field's" with scenarios {
  with_tool(() => {
    expect run_check("mon.csv", meters.monday, "--ignore serial") == CommandResult {
      stdout: """
        mon.csv: 120 rows
        Not numeric: time

        field   numbers  missing  text   min  row   max  row     mean     spread   skew
        serial      120        0     0     1    2   120  121     60.5    34.6398   0.00
        temp        120        0     0   8.7   99  19.9   35  15.0675    2.25071  -0.09
        volts       120        0     0  3.19   16  3.42   39   3.2955  0.0518146   0.27
        flow        120        0     0  31.2   76  54.2  106  40.1733    4.03431   0.50

        ACCEPTED: no complaints with no history to compare it with.

        """,
    }

    saved = read_file(history_file)
    expect run_check("tue.csv", meters.tuesday) == CommandResult {
      exit_code: 1,
      stdout: """
        tue.csv: 120 rows
        Left out: 1 malformed row
        Not numeric: time

        field  numbers  missing  text   min  row   max  row    mean     spread   skew
        temp        90       30     0  10.3  110  19.5  104   14.97    1.73157  -0.21
        volts      119        0     1  3.16   22  3.43   40  3.2995  0.0464875  -0.42

        malformed rows: 1 row has the wrong number of cells or a stray quote
          row 122: t121,14.2

        flow: field gone: the header doesn't name it
          row 1: time,temp,volts

        temp: missing values: 30 of 120 rows (25%) with no value, usually 0%
          row 32 has "": t31,,3.30
          row 33 has "NA": t32,NA,3.32
          row 34 has "": t33,,3.29

        volts: not a number: 1 of 120 rows (0.833%) with text, usually 0%
          row 8 has "ERR": t7,12.1,ERR

        REJECTED: 4 complaints against 1 accepted file. The history is unchanged.

        """,
    }

    expect read_file(history_file) == saved
  })
}

test "a wild reading is an outlier, and a wider spread is shown by its tail" with scenarios {
  with_tool(() => {
    _ = run_check("mon.csv", meters.monday, "--ignore serial")
    saved = read_file(history_file)
    expect run_check("wed.csv", meters.wednesday) == CommandResult {
      exit_code: 1,
      stdout: """
        wed.csv: 120 rows
        Not numeric: time

        field  numbers  missing  text   min  row    max  row     mean     spread   skew
        temp       120        0     0   9.9   86  152.3   78  16.0092    12.6527  10.41
        volts      120        0     0  3.17   36   3.44  114  3.30158  0.0542371  -0.12
        flow       120        0     0   8.4   88   80.8  116    39.73    13.2296   0.14

        temp: outliers: runs from 9.9 to 152.3, and accepted files from 8.7 to 19.9
          row 78 has "152.3": t77,152.3,3.32,36.0

        flow: spread drifted: 13.2296, usually 4.03431
          row 21 has "67.6": t20,11.4,3.30,67.6
          row 75 has "78.8": t74,16.6,3.35,78.8
          row 116 has "80.8": t115,17.5,3.29,80.8

        REJECTED: 2 complaints against 1 accepted file. The history is unchanged.

        """,
    }

    expect read_file(history_file) == saved
  })
}

test "--allow-size doesn't let in a file with no rows" with scenarios {
  with_tool(() => {
    _ = run_check("mon.csv", meters.monday, "--ignore serial")
    saved = read_file(history_file)
    expect run_check("thu.csv", "time,temp,volts,flow\n", "--allow-size") == CommandResult {
      exit_code: 1,
      stdout: """
        thu.csv: 0 rows

        field  numbers  missing  text  min  row  max  row  mean  spread  skew
        time         0        0     0
        temp         0        0     0
        volts        0        0     0
        flow         0        0     0

        no rows: there's nothing to read below the header
          row 1: time,temp,volts,flow

        REJECTED: 1 complaint against 1 accepted file. The history is unchanged.

        """,
    }

    expect read_file(history_file) == saved
  })
}

test "history.json keeps its form, byte for byte" with scenarios {
  with_tool(() => {
    expect run_check("mon.csv", weather.sun_with_outage, "--relearn sun").exit_code == 0
    expect read_file(history_file) == weather.outage_history
  })
}

test "a file with a run of each kind is known again, whatever its skew's last bit" with scenarios {
  skew = each("1.0105413925436153", "1.0105413925436155")
  with_tool(() => {
    write_file(history_file, weather.outage_history.replace("1.0105413925436155", skew))
    expect run_check("again.csv", weather.sun_with_outage) == CommandResult {
      exit_code: 1,
      stdout: """
        again.csv: 60 rows
        Not numeric: time

        field  numbers  missing  text    min  row    max  row      mean   spread   skew
        sun         60        0     0  -9999   36  728.5   35  -2536.42  4504.75  -1.05

        sent again: its figures are those of mon.csv
          row 61: t60,0

        REJECTED: 1 complaint against 1 accepted file. The history is unchanged.

        """,
    }
  })
}

test "an outage and the night's zeros together don't hide a stuck sensor" with scenarios {
  with_tool(() => {
    write_file(history_file, weather.outage_history)
    expect run_check("tue.csv", weather.stuck_sun_with_outage) == CommandResult {
      exit_code: 1,
      stdout: """
        tue.csv: 60 rows
        Not numeric: time

        field  numbers  missing  text    min  row    max  row      mean   spread   skew
        sun         60        0     0  -9999   36  728.5   35  -2558.22  4490.22  -1.05

        sun: stuck value: 312.4 comes 12 times running from row 21, and no accepted file had a run above 3, except of 0
          row 21 has "312.4": t20,312.4
          row 22 has "312.4": t21,312.4
          row 23 has "312.4": t22,312.4

        REJECTED: 1 complaint against 1 accepted file. The history is unchanged.

        """,
    }

    expect read_file(history_file) == weather.outage_history
  })
}

test "a history that's cut short is trouble, and its path is given" with scenarios {
  with_tool(() => {
    write_file(history_file, weather.outage_history.first_bytes(150))
    outcome = run_check("mon.csv", weather.sun_with_outage)
    expect (outcome.exit_code, outcome.stdout) == (2, "") and outcome.stderr.contains(history_file)
  })
}
