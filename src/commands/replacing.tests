// Checks with `--replaces`.
import json
import server/scenarios { CommandResult, read_file, write_file }
import ../fixtures/corrections
import ../fixtures/exports { by_station, usual_starts }
import ../history { History }
import ../main {
  findings, history_file, run_check, saved_files, saved_groups, saved_names, with_tool,
}

test "a corrected file replaces a short one, whose size then no longer counts" with scenarios {
  with_tool(() => {
    write_file(history_file, corrections.with_short_tuesday())
    accepted = CommandResult {
      stdout: """
        tue-full.csv: 40 rows
        Not numeric: time

        field  numbers  missing  text   min  row   max  row     mean  spread   skew
        temp        40        0     0  10.1   21  19.1   19  15.0925  2.0979  -0.31

        ACCEPTED: no complaints against 2 accepted files.

        """,
    }

    options = "--replaces tue.csv"
    expect run_check("tue-full.csv", corrections.full_tuesday, "{options} --dry-run") == accepted
    expect read_file(history_file) == corrections.with_short_tuesday()
    expect run_check("tue-full.csv", corrections.full_tuesday, options) == accepted
    expect saved_names() == ["mon.csv", "wed.csv", "tue-full.csv"]

    expect run_check("thu.csv", corrections.short_thursday) == CommandResult {
      exit_code: 1,
      stdout: """
        thu.csv: 12 rows
        Not numeric: time

        field  numbers  missing  text   min  row  max  row     mean   spread  skew
        temp        12        0     0  12.9    5   17   11  14.8083  1.27113  0.17

        too few rows: 12, where no accepted file had fewer than 40
          row 13: t12,16.2

        REJECTED: 1 complaint against 3 accepted files. The history is unchanged.

        """,
    }
  })
}

test "--replaces needs just one name, which the history has" with scenarios {
  dry_run = each("", "--dry-run")
  with_tool(() => {
    write_file(history_file, corrections.with_short_tuesday())
    _ = run_check("tue-full.csv", corrections.full_tuesday, "--replaces tue.csv")
    saved = read_file(history_file)
    for (options, message) in [
      ("--replaces tue.csv", "the history has no accepted file named tue.csv"),
      ("--replaces ./mon.csv", "the history has no accepted file named ./mon.csv"),
      ("--replaces mon.csv --replaces wed.csv", "--replaces: can only be given once"),
      ("--replaces mon.csv --replaces mon.csv", "--replaces: can only be given once"),
    ] {
      for outcome in [
        run_check("fri.csv", corrections.friday, "{options} {dry_run}"),
        run_check("day.csv", "a,a\n1,2\n", "{options} {dry_run}"),
      ] {
        expect (outcome.exit_code, outcome.stdout) == (2, "") and outcome.stderr.contains(message)
      }

      expect read_file(history_file) == saved
    }
  })
}

test "--replaces takes out the latest file of that name, with its groups" with scenarios {
  with_tool(() => {
    write_file(history_file, corrections.with_high_station())
    expect run_check("export.csv", corrections.mended_station, "--by station --replaces export.csv")
      == CommandResult {
        stdout: """
          export.csv: 80 rows
          Not numeric: time, station
          By station: 4 groups

          field  numbers  missing  text   min  row   max  row     mean   spread  skew
          temp        80        0     0  10.5    2  20.3   51  14.5225  1.97395  0.44

          ACCEPTED: no complaints against 1 accepted file.

          """,
      }

    expect saved_groups() == [
      "station S01(temp) S02(temp) S03(temp)",
      "station S01(temp) S02(temp) S03(temp) S04(temp)",
    ]
  })
}

test "a file that replaces the only one is a first file, and isn't sent again" with scenarios {
  with_tool(() => {
    write_file(history_file, corrections.in_fahrenheit())
    for (name, replaced) in [("fixed.csv", "mon.csv"), ("mon.csv", "fixed.csv")] {
      expect run_check(name, corrections.in_celsius, "--replaces {replaced}") == CommandResult {
        stdout: """
          {name}: 40 rows
          Not numeric: time

          field  numbers  missing  text   min  row   max  row     mean   spread   skew
          temp        40        0     0  10.3    7  18.6   30  14.5075  2.27491  -0.11

          ACCEPTED: no complaints with no history to compare it with.

          """,
      }

      expect saved_names() == [name]
    }
  })
}

// Day 3 was let in without station b, so while it's there, b isn't regular and sizes are halved.
fn accept_eight_days() {
  for day in 1..=8 {
    contents = by_station(day, if day == 3 { usual_starts[1..] } else { usual_starts })
    waived = if day == 3 { "--allow-size --ignore temp" } else { "" }
    expect run_check("{day}.csv", contents, "--by station {waived}").exit_code == 0
  }
}

test "with --replaces, a check goes as if the history held only the files that remain"
    with scenarios {
  set_time_limit(120s)
  options = each(
    "",
    "--by station",
    "--by station --dry-run",
    "--by station --allow-size --allow-repeat",
    "--by station --relearn-group a --relearn volts --ignore temp",
  )

  with_tool(() => {
    accept_eight_days()
    saved = read_file(history_file) else panic("they were accepted")
    files = saved_files()
    for day in [1, 3, 8] {
      others = json.encode(History { accepted: files[..day - 1] + files[day..] })
      for contents in [
        by_station(9, usual_starts),
        by_station(9, usual_starts[1..]),
        by_station(9, [("a", 10), ("b", 110)]),
        by_station(8, usual_starts),
        "",
      ] {
        write_file(history_file, others)
        expected = run_check("day.csv", contents, options)
        joined = read_file(history_file)

        write_file(history_file, saved)
        expect run_check("day.csv", contents, "{options} --replaces {day}.csv") == expected
        expect read_file(history_file) == if joined == others { some(saved) } else { joined }
      }
    }
  })
}

test "a station is regular again once the file that lacked it is replaced" with scenarios {
  with_tool(() => {
    accept_eight_days()
    lacking = by_station(9, [("c", 10), ("a", 110)])
    expect run_check("day.csv", lacking, "--by station --dry-run").exit_code == 0
    expect findings(run_check("day.csv", lacking, "--by station --replaces 3.csv")) == [
      "station b: too few rows: 0, where recent files had at least 20\n  row 1: time,station,temp,volts",
      "REJECTED: 1 complaint against 7 accepted files. The history is unchanged.",
    ]
  })
}

test "a full history loses only the file that's replaced" with scenarios {
  day = each(0, 12, 29)
  with_tool(() => {
    for at in 0..30 {
      contents = by_station(at, usual_starts) + "t,,70,1\n".repeat(at / 20)
      expect run_check("{at}.csv", contents, "--by station").exit_code == 0
    }

    before = saved_files()
    expect run_check(
      "day.csv",
      by_station(30, usual_starts) + "t,,71,1\n",
      "--replaces {day}.csv",
    ).exit_code == 0
    expect saved_files()[..29] == before[..day] + before[day + 1..]
    expect saved_names()[29..] == ["day.csv"]
  })
}
