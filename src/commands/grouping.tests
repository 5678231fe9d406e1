// Checks with `--by`.
import server/scenarios { CommandResult, read_file, run_command }
import ../fixtures/exports { by_station, usual_starts }
import ../fixtures/stations
import ../main { findings, history_file, run_check, saved_groups, with_tool }

test "a group is saved if it has 20 rows, with the fields that are numeric in it" with scenarios {
  with_tool(() => {
    others = "t,c,50,NA\n".repeat(20) + "t,d,50,1\n".repeat(19) + "t,,50,1\n".repeat(20)
    outcome = run_check("day.csv", by_station(1, usual_starts) + others, "--by station")
    expect outcome.stdout.lines()[1..4]
      == ["Not numeric: time, station", "By station: 4 groups, 1 too small to judge", ""]
    expect saved_groups() == ["station a(temp volts) b(temp volts) c(temp)"]
  })
}

test "a check can't be by a field that's absent, or that has over 1,000 groups" with scenarios {
  with_tool(() => {
    field = each("site", "id")
    outcome =
      run_check("day.csv", "id\n" + List.filled_by(1001, at => "{at}\n").join(""), "--by {field}")
    expect (outcome.exit_code, outcome.stdout) == (2, "") and outcome.stderr.contains(field)
    expect read_file(history_file) is none
  })
}

test "a station that's stuck, reads high or has placeholders is caught among the others"
    with scenarios {
  with_tool(() => {
    expect run_check("mon.csv", stations.monday, "--by station") == CommandResult {
      stdout: """
        mon.csv: 242 rows
        Not numeric: time, station
        By station: 13 groups, 1 too small to judge

        field  numbers  missing  text  min  row  max  row     mean   spread  skew
        temp       242        0     0  8.5   26   23  146  15.4632  3.55934  0.03

        ACCEPTED: no complaints with no history to compare it with.

        """,
    }

    saved = read_file(history_file)
    expect run_check("tue.csv", stations.tuesday, "--by station") == CommandResult {
      exit_code: 1,
      stdout: """
        tue.csv: 242 rows
        Not numeric: time, station
        By station: 13 groups, 1 too small to judge

        field  numbers  missing  text  min  row   max  row     mean   spread  skew
        temp       242        0     0  8.5  110  9999  190  387.174  1889.08  4.89

        temp: placeholder: 9 of 242 rows (3.72%) with 9999, usually 0%
          row 190 has "9999": t16,S08,9999
          row 201 has "9999": t17,S07,9999
          row 202 has "9999": t17,S08,9999

        station S03: temp: stuck value: 12.2 comes 12 times running from row 100, and no accepted file had a run above 2
          row 100 has "12.2": t9,S03,12.2
          row 112 has "12.2": t10,S03,12.2
          row 125 has "12.2": t11,S03,12.2

        station S05: temp: mean drifted: 18.98, usually 13.995
          row 6 has "20.7": t1,S05,20.7
          row 151 has "20.2": t13,S05,20.2
          row 175 has "20.0": t15,S05,20.0

        station S08: temp: placeholder: 5 of 20 rows (25%) with 9999, usually 0%
          row 190 has "9999": t16,S08,9999
          row 202 has "9999": t17,S08,9999
          row 214 has "9999": t18,S08,9999

        REJECTED: 4 complaints against 1 accepted file. The history is unchanged.

        """,
    }

    expect read_file(history_file) == saved
  })
}

test "a station that's absent, or has under half of its rows, is caught among the others"
    with scenarios {
  with_tool(() => {
    _ = run_check("mon.csv", stations.monday, "--by station")
    saved = read_file(history_file)
    expect run_check("wed.csv", stations.wednesday, "--by station") == CommandResult {
      exit_code: 1,
      stdout: """
        wed.csv: 201 rows
        Not numeric: time, station
        By station: 12 groups, 3 too small to judge

        field  numbers  missing  text  min  row   max  row    mean  spread   skew
        temp       201        0     0  8.2  166  23.3  110  16.096  3.5119  -0.25

        station S02: too few rows: 0, where recent files had at least 20
          row 1: time,station,temp

        station S04: too few rows: 9, where recent files had at least 20
          row 92: t9,S04,13.2

        REJECTED: 2 complaints against 1 accepted file. The history is unchanged.

        """,
    }

    expect read_file(history_file) == saved
  })
}

const thursdays_options = "--by station --relearn-group S05 --allow-size"

test "a station can be replaced, and others may come and go" with scenarios {
  with_tool(() => {
    _ = run_check("mon.csv", stations.monday, "--by station")
    expect run_check("thu.csv", stations.thursday, thursdays_options) == CommandResult {
      stdout: """
        thu.csv: 242 rows
        Not numeric: time, station
        By station: 13 groups, 1 too small to judge

        field  numbers  missing  text  min  row   max  row    mean   spread   skew
        temp       242        0     0  7.7   74  23.8   49  16.855  3.75457  -0.41

        ACCEPTED: no complaints against 1 accepted file.

        """,
    }

    expect run_check("fri.csv", stations.friday, "--by station") == CommandResult {
      stdout: """
        fri.csv: 222 rows
        Not numeric: time, station
        By station: 12 groups, 1 too small to judge

        field  numbers  missing  text  min  row   max  row     mean   spread   skew
        temp       222        0     0    8  201  24.2  145  16.3829  3.56203  -0.41

        ACCEPTED: no complaints against 2 accepted files.

        """,
    }
  })
}

test "after ten, the groups' complaints become one line" with scenarios {
  with_tool(() => {
    _ = run_check("mon.csv", stations.monday, "--by station")
    _ = run_check("thu.csv", stations.thursday, thursdays_options)
    _ = run_check("fri.csv", stations.friday, "--by station")
    saved = read_file(history_file)
    expect run_check("sat.csv", stations.saturday, "--by station") == CommandResult {
      exit_code: 1,
      stdout: """
        sat.csv: 262 rows
        Not numeric: time, station
        By station: 14 groups, 1 too small to judge

        field  numbers  missing  text  min  row   max  row     mean   spread   skew
        temp       262        0     0   17  132  73.4   66  60.9546  7.91751  -1.25

        temp: changed units: looks like Fahrenheit in place of Celsius (mean 60.9546, usually 16.2337)
          row 2 has "48.7": t1,S01,48.7
          row 3 has "48.4": t1,S02,48.4
          row 4 has "53.8": t1,S03,53.8

        station S01: temp: changed units: looks like Fahrenheit in place of Celsius (mean 49.675, usually 9.95333)
          row 2 has "48.7": t1,S01,48.7
          row 15 has "47.8": t2,S01,47.8
          row 28 has "52.5": t3,S01,52.5

        station S02: temp: changed units: looks like Fahrenheit in place of Celsius (mean 51.37, usually 11.2)
          row 3 has "48.4": t1,S02,48.4
          row 16 has "50.9": t2,S02,50.9
          row 29 has "51.3": t3,S02,51.3

        station S03: temp: changed units: looks like Fahrenheit in place of Celsius (mean 53.54, usually 11.9633)
          row 4 has "53.8": t1,S03,53.8
          row 17 has "52.3": t2,S03,52.3
          row 30 has "55.6": t3,S03,55.6

        station S04: temp: changed units: looks like Fahrenheit in place of Celsius (mean 54.85, usually 12.735)
          row 5 has "56.3": t1,S04,56.3
          row 18 has "56.1": t2,S04,56.1
          row 31 has "55.4": t3,S04,55.4

        station S05: temp: changed units: looks like Fahrenheit in place of Celsius (mean 66.49, usually 18.9975)
          row 6 has "66.6": t1,S05,66.6
          row 19 has "61.7": t2,S05,61.7
          row 32 has "65.7": t3,S05,65.7

        station S06: temp: changed units: looks like Fahrenheit in place of Celsius (mean 58.715, usually 15.0283)
          row 7 has "57.7": t1,S06,57.7
          row 20 has "59.5": t2,S06,59.5
          row 33 has "58.3": t3,S06,58.3

        station S07: temp: changed units: looks like Fahrenheit in place of Celsius (mean 60.505, usually 16.1117)
          row 8 has "62.4": t1,S07,62.4
          row 21 has "60.8": t2,S07,60.8
          row 34 has "58.3": t3,S07,58.3

        station S08: temp: changed units: looks like Fahrenheit in place of Celsius (mean 62.29, usually 17.1867)
          row 9 has "63.9": t1,S08,63.9
          row 22 has "62.2": t2,S08,62.2
          row 35 has "62.1": t3,S08,62.1

        station S09: temp: changed units: looks like Fahrenheit in place of Celsius (mean 65.425, usually 18.03)
          row 10 has "64.9": t1,S09,64.9
          row 23 has "65.1": t2,S09,65.1
          row 36 has "64.6": t3,S09,64.6

        station S10: temp: changed units: looks like Fahrenheit in place of Celsius (mean 65.925, usually 19.1217)
          row 11 has "67.3": t1,S10,67.3
          row 24 has "63.7": t2,S10,63.7
          row 37 has "68.7": t3,S10,68.7

        Not shown: 3 complaints about S11, S12, S13

        REJECTED: 14 complaints against 3 accepted files. The history is unchanged.

        """,
    }

    by_site = run_command("check sat.csv --history kept --by site")
    expect by_site.exit_code == 2 and by_site.stderr.contains("site")
    expect read_file(history_file) == saved
  })
}

test "the line for complaints that aren't shown names each group once, and only if needed"
    with scenarios {
  (count, options, rest) = each(
    (5, "", ""),
    (7, "", "Not shown: 4 complaints about s5, s6"),
    (11, "--ignore volts", "Not shown: 1 complaint about s9"),
  )

  with_tool(() => {
    // Rows with no station keep the whole file's figures as they were.
    (usual, blank) =
      (List.filled_by(count, at => (Text("s{at}"), 10)), List.filled(9, (Text(""), 10)))
    rows = by_station(1, usual + blank)
    _ = run_check("day.csv", rows + "t,,NA,NA\n".repeat(20 * count), "--by station")
    failed = usual.map(((name, _)) => "t,{name},NA,NA\n".repeat(20)).join("")
    printed = findings(
      run_check(
        "day.csv",
        by_station(2, List.filled(count + 9, (Text(""), 10))) + failed,
        "--by station {options}",
      )
    )
    expect printed[0].starts_with("station s0: temp: missing values: ")
    expect printed[10..printed.size - 1].join("") == rest
    expect printed[..10].all(part => part.starts_with("station s"))
  })
}
