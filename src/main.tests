// Runs the real main on a simulated machine. The tests here are of the command line itself, and
// those in commands/ use these helpers for one subject each.
import json
import server/scenarios { CommandResult, read_file, run_command, write_file }
import ./fixtures/exports { by_station, usual_starts }
import ./records { Record }

pub fn with_tool(scene: fn()) { scenarios.run(main, autostart: false, scene) }

pub const history_file = "kept/history.json"

// Writes a file, and checks it against that history.
pub fn run_check(name: Str, contents: Str, options: Str = "") -> CommandResult {
  write_file(name, contents)
  run_command("check {name} --history kept {options}")
}

pub fn summary_of(contents: Str, options: Str = "") -> CommandResult {
  write_file("day.csv", contents)
  run_command("summary day.csv {options}")
}

pub fn last_line(outcome: CommandResult) -> Text { outcome.stdout.lines().last() else "" }

// What's printed below the table.
pub fn findings(outcome: CommandResult) -> List<Text> {
  outcome.stdout.split_text("\n\n").list()[2..].map(part => Text(part.trim_end()))
}

pub fn saved_files() -> List<Record> {
  saved = read_file(history_file) else panic("there's a history")
  json.decode_saved<History>(saved).accepted
}

pub fn saved_names() -> List<Text> { saved_files().map(file => file.name) }

// For each file, its groups and their fields, as in "station a(temp) b(temp)".
pub fn saved_groups() -> List<Text> {
  saved_files().map(file => {
    by = file.by else return ""
    by.field + by.groups.map((name, group) => " {name}({group.fields.keys().join(" ")})").join("")
  })
}

test "if --by or --history is given twice, the last counts" with scenarios {
  with_tool(() => {
    write_file("day.csv", by_station(1, usual_starts))
    outcome = run_command("check day.csv --history other --history kept --by time --by station")
    expect outcome.exit_code == 0 and read_file("other/history.json") is none
    expect saved_groups() == ["station a(temp volts) b(temp volts)"]
  })
}

test "the help doesn't say that --replaces can be repeated" with scenarios {
  with_tool(() => {
    help = run_command("check --help")
    expect help.exit_code == 0 and help.stdout.contains("\n  --replaces NAME ")
    repeated = help.stdout.lines().filter(line => line.ends_with("(can be repeated)"))
    expect repeated.map(line => line.words().list()[0])
      == ["--ignore", "--relearn", "--relearn-group"]
  })
}
