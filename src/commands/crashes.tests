// The history is never lost or half written, whether a run crashes or two run at once.
import server/scenarios { check_all_or_nothing, check_concurrent, run_command, write_file }
import ../fixtures/exports { by_station, healthy, usual_starts }
import ../main { run_check, with_tool }

test "whatever fails, the history is the old one or the new one" with scenarios {
  with_tool(() => {
    _ = run_check("day.csv", healthy(1))
    write_file("next.csv", healthy(2))
    check_all_or_nothing("check next.csv --history kept")
  })
}

test "whatever fails, the groups' history is the old one or the new one" with scenarios {
  with_tool(() => {
    _ = run_check("day.csv", by_station(1, usual_starts), "--by station")
    write_file("next.csv", by_station(2, usual_starts))
    check_all_or_nothing("check next.csv --history kept --by station --relearn-group a")
  })
}

test "whatever fails, the history has either the faulty file or its correction" with scenarios {
  with_tool(() => {
    _ = run_check("day.csv", healthy(1))
    write_file("next.csv", healthy(2))
    check_all_or_nothing("check next.csv --history kept --replaces day.csv")
  })
}

table Concurrent | arguments: Str {
  good           | "check good.csv --history kept"
  other          | "check other.csv --history kept"
  resent         | "check resent.csv --history kept"
  renamed        | "check renamed.csv --history kept"
  dry_run        | "check renamed.csv --history kept --dry-run"
}

// Whichever of good.csv, resent.csv and renamed.csv comes first has the others rejected.
test "two checks at once act as if one ran after the other" with scenarios {
  set_time_limit(120s)
  (first, second) = (each(Concurrent.all), each(Concurrent.all))
  with_tool(() => {
    write_file("good.csv", healthy(1))
    write_file("resent.csv", healthy(1))
    write_file("other.csv", healthy(2))
    write_file("renamed.csv", healthy(3).replace("temp", "heat"))
    check_concurrent(first.arguments, second.arguments)
  })
}

// Whichever of 1.csv and 2.csv comes first has the other rejected, unless its groups are relearned.
test "two checks by a field at once act as if one ran after the other" with scenarios {
  second =
    each("--by station", "--by station --relearn-group a --relearn-group b", "--relearn temp")
  with_tool(() => {
    write_file("1.csv", by_station(1, usual_starts))
    write_file("2.csv", by_station(2, [("a", 10), ("b", 110)]))
    check_concurrent(
      "check 1.csv --history kept --by station",
      "check 2.csv --history kept {second}",
    )
  })
}

// Whichever replaces 1.csv first leaves nothing for another to replace.
test "a replacement and another check at once act as if one ran after the other" with scenarios {
  second = each("", "--replaces 1.csv", "--replaces 2.csv", "--replaces 1.csv --dry-run")
  with_tool(() => {
    for day in 1..=3 { write_file("{day}.csv", healthy(day)) }
    _ = run_command("check 1.csv --history kept")
    check_concurrent(
      "check 2.csv --history kept --replaces 1.csv",
      "check 3.csv --history kept {second}",
    )
  })
}
