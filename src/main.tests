// These tests run the real main on a simulated machine.
import server/scenarios { CommandResult, run_command, write_file }

fn with_tool(scene: fn()) { scenarios.run(main, autostart: false, scene) }

fn summary_of(contents: Str) -> CommandResult {
  write_file("day.csv", contents)
  run_command("summary day.csv")
}

test "a summary has each numeric field's figures" with scenarios {
  with_tool(() => {
    contents = "\u{feff}site,\"temp, C\",,note\r\nA,4,1,\r\n\"B\nC\",NA,1,\r\n\r\noops\r\nD,1,ERR,\r\nE,\"1\",1,"
    expect summary_of(contents) == CommandResult {
      stdout: """
        day.csv: 4 rows
        Left out: 1 malformed row
        Not numeric: site, note

        field     numbers  missing  text  min  row  max  row  mean   spread  skew
        temp, C         3        1     0    1    6    4    2     2  1.41421  0.71
        column 3        3        0     1    1    2    1    2     1        0  0.00

        """,
    }
  })
}

test "rows keep their numbers from piece to piece, even past a row that's longer than one"
    with scenarios {
  with_tool(() => {
    filler = "5,\"{"x\n".repeat(50)}\"\n".repeat(3000)
    long_row = "9,{"y".repeat(600_000)}\n"
    table = summary_of("a,b\n{filler}1,z\n{long_row}{filler}1,z\n9,z\n").stdout.lines()
    expect table[4].words().list()[..8] == ["a", "6004", "0", "0", "1", "3002", "9", "3003"]
  })
}

test "a name can't control the terminal" with scenarios {
  with_tool(() => {
    printed = summary_of("\"a\u{1b}[2J\nb\",c\u{1b}\nx,1\n").stdout
    expect not printed.contains("\u{1b}") and printed.lines().size == 5
  })
}

test "a file that can't be summarized" with scenarios {
  with_tool(() => {
    expect summary_of("a,b") == CommandResult { stdout: "day.csv: 0 rows\nNot numeric: a, b\n" }
    for (contents, message) in [
      ("", "the file has no header row"),
      ("\n1\n", "the file has no header row"),
      ("a,\"b\n1,2\n", "the header row isn't valid CSV"),
      ("a,b,a\n", "the header row has two columns named a"),
    ] {
      expect summary_of(contents)
        == CommandResult { exit_code: 2, stderr: "healthcheck: {message}\n" }
    }

    expect run_command("summary x")
      == CommandResult { exit_code: 2, stderr: "healthcheck: \"x\": no such file or folder\n" }
  })
}
