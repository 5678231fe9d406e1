// The form of history.json, and what a check does if it's damaged.
import server/scenarios { read_file, write_file }
import ../fixtures/exports { by_station, healthy, usual_starts }
import ../fixtures/weather
import ../main { history_file, run_check, with_tool }

test "history.json keeps its form, byte for byte" with scenarios {
  with_tool(() => {
    expect run_check("mon.csv", weather.sun_with_outage, "--relearn sun").exit_code == 0
    expect read_file(history_file) == weather.outage_history
  })
}

test "a history that's cut short is trouble, and its path is given" with scenarios {
  with_tool(() => {
    write_file(history_file, weather.outage_history.first_bytes(150))
    outcome = run_check("mon.csv", weather.sun_with_outage)
    expect (outcome.exit_code, outcome.stdout) == (2, "") and outcome.stderr.contains(history_file)
  })
}

test "a damaged history is reported, and isn't replaced" with scenarios {
  with_tool(() => {
    _ = run_check("day.csv", healthy(1))
    saved = read_file(history_file) else panic("it was accepted")
    for damaged in [
      saved.first_bytes(50),
      "",
      "\{}",
      saved.replace(`"count": 20`, `"count": 0`),
      saved.replace(`"numbers": 20`, `"numbers": 0`),
      saved.replace(`"placeholders": []`, `"placeholders": [{"value": 999, "count": 21}]`),
    ] {
      write_file(history_file, damaged)
      outcome = run_check("day.csv", healthy(2))
      expect outcome.exit_code == 2 and outcome.stderr.contains("isn't a history that can be read")
      expect read_file(history_file) == damaged
    }
  })
}

test "a history with a damaged group is reported" with scenarios {
  with_tool(() => {
    _ = run_check("day.csv", by_station(1, usual_starts), "--by station")
    saved = read_file(history_file) else panic("it was accepted")
    write_file(history_file, saved.replace(`"numbers": 20`, `"numbers": 0`))
    expect run_check("day.csv", by_station(2, usual_starts), "--by station").stderr
      .contains("a group's field has no cells")
  })
}
