// `--ignore`, `--relearn` and `--relearn-group`.
import server/scenarios { read_file }
import ../fixtures/exports { by_station, levels, usual_starts }
import ../main { findings, history_file, run_check, saved_groups, with_tool }

test "an ignored field is neither judged nor recorded" with scenarios {
  with_tool(() => {
    _ = run_check("day.csv", levels(10, 10))
    expect run_check("day.csv", levels(500, 500), "--ignore a").exit_code == 1
    expect run_check("day.csv", levels(500, 10), "--ignore a").exit_code == 0
    expect run_check("day.csv", levels(500, 10)).exit_code == 1
    expect run_check("day.csv", levels(10, 10)).exit_code == 0
  })
}

test "a field is only relearned from a file that's accepted" with scenarios {
  with_tool(() => {
    _ = run_check("day.csv", levels(10, 10))
    saved = read_file(history_file)
    expect run_check("day.csv", levels(500, 500), "--relearn a").exit_code == 1
    expect read_file(history_file) == saved

    expect run_check("day.csv", levels(500, 10), "--relearn a").exit_code == 0
    expect run_check("day.csv", levels(501, 10)).exit_code == 0
    expect run_check("day.csv", levels(10, 10)).exit_code == 1
    expect run_check("day.csv", levels(500, 500)).exit_code == 1
  })
}

test "relearning lets a field be renamed" with scenarios {
  with_tool(() => {
    _ = run_check("day.csv", levels(10, 10))
    expect run_check("day.csv", levels(10, 10).replace("a,", "c,"), "--relearn a").exit_code == 0
    expect run_check("day.csv", levels(11, 10).replace("a,", "c,")).exit_code == 0
  })
}

test "--ignore and --relearn reach the groups that are saved" with scenarios {
  with_tool(() => {
    _ = run_check("day.csv", by_station(1, usual_starts), "--by station")
    _ = run_check(
      "day.csv",
      by_station(2, usual_starts),
      "--by station --ignore volts --ignore station",
    )
    expect saved_groups() == ["station a(temp volts) b(temp volts)", "station a(temp) b(temp)"]

    _ = run_check("day.csv", by_station(3, usual_starts), "--relearn temp {each("", "--by time")}")
    expect saved_groups()[..2] == ["station a(volts) b(volts)", "station a() b()"]
  })
}

test "a group is only relearned from a file that's accepted, and only by the same field"
    with scenarios {
  with_tool(() => {
    by_site = by_station(1, usual_starts).replace("station", "site")
    _ = run_check("day.csv", by_site, "--by site")
    _ = run_check("day.csv", by_station(2, usual_starts), "--by station")
    saved = read_file(history_file)
    swapped = by_station(3, [("a", 10), ("c", 110)])
    for (options, exit_code) in [
      ("--by station --relearn-group a", u8(1)),
      ("--by station --relearn-group b", 1),
      ("--by station --relearn-group a --relearn-group b --dry-run", 0),
      ("--relearn-group a --relearn-group b", 2),
    ] {
      expect run_check("day.csv", swapped, options).exit_code == exit_code
        and read_file(history_file) == saved
    }

    for _ in 0..2 {
      expect run_check(
        "day.csv",
        swapped,
        "--by station --relearn-group a --relearn-group b",
      ).exit_code == 0
      expect saved_groups()
        == ["site a(temp volts) b(temp volts)", "station", "station a(temp volts) c(temp volts)"]
    }

    expect findings(run_check("day.csv", by_station(4, usual_starts), "--by station"))[0]
      .starts_with("station a: temp: mean drifted: 119.5, usually 19.5")
  })
}
