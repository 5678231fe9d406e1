// What `summary` prints, with and without `--by`.
import printf
import server/scenarios { CommandResult, run_command, write_file }
import ../main { summary_of, with_tool }

test "a summary has each numeric field's figures" with scenarios {
  with_tool(() => {
    contents = "\u{feff}site,\"temp, C\",,note\r\nA,4,1,\r\n\"B\nC\",NA,1,\r\n\r\noops\r\nD,1,ERR,\r\nE,\"1\",1,"
    expect summary_of(contents) == CommandResult {
      stdout: """
        day.csv: 4 rows
        Left out: 1 malformed row
        Not numeric: site

        field     numbers  missing  text  min  row  max  row  mean   spread  skew
        temp, C         3        1     0    1    6    4    2     2  1.41421  0.71
        column 3        3        0     1    1    2    1    2     1        0  0.00
        note            0        4     0

        """,
    }
  })
}

test "spaces are dropped around a number and inside its quotes, but not outside them"
    with scenarios {
  with_tool(() => {
    write_file(
      "odd.csv",
      "\u{feff}site,\"temp, C\",,note\r\nA, 4 ,1,\r\n\"B\nC\",n/a,7,\r\n\r\nD, \"2\",1,\r\n"
        + "E,\" 1.5 \",inf,None\r\nF,\"2\" ,1,\r\nG,1.5,7e0,\r\nH,4,NULL,",
    )
    expect run_command("summary odd.csv") == CommandResult {
      stdout: """
        odd.csv: 5 rows
        Left out: 2 malformed rows
        Not numeric: site

        field     numbers  missing  text  min  row  max  row  mean   spread   skew
        temp, C         4        1     0  1.5    6    4    2  2.75     1.25   0.00
        column 3        3        1     1    1    2    7    3     5  2.82843  -0.71
        note            0        5     0

        """,
    }
  })
}

test "rows keep their numbers from piece to piece, even past a row that's longer than one"
    with scenarios {
  with_tool(() => {
    filler = "5,\"{"x\n".repeat(50)}\"\n".repeat(3000)
    long_row = "9,{"y".repeat(600_000)}\n"
    table = summary_of("a,b\n{filler}1,z\n{long_row}{filler}1,z\n9,z\n").stdout.lines()
    expect table[4].words().list()[..8] == ["a", "6004", "0", "0", "1", "3002", "9", "3003"]
  })
}

test "an inch mark costs only its own row" with scenarios {
  with_tool(() => {
    printed =
      summary_of("item,x\na,1\n12\" pipe,2\nb,100\nc,-5\n6\" nail,3\nd,700\n").stdout.lines()
    expect printed[..2] == ["day.csv: 4 rows", "Left out: 2 malformed rows"]
    expect printed[5].words().list()[..8] == ["x", "4", "0", "0", "-5", "5", "700", "7"]
  })
}

test "a name can't control the terminal" with scenarios {
  with_tool(() => {
    printed = summary_of("\"a\u{1b}[2J\nb\",c\u{1b}\nx,1\n").stdout
    expect not printed.contains("\u{1b}") and printed.lines().size == 5
  })
}

test "a summary needs a file with a sound header, but no rows or numbers" with scenarios {
  with_tool(() => {
    expect summary_of("a,b\nx,y") == CommandResult { stdout: "day.csv: 1 row\nNot numeric: a, b\n" }
    expect summary_of("a,b").stdout.starts_with("day.csv: 0 rows\n")
    for (contents, message) in [
      ("", "the file has no header row"),
      ("\n1\n", "the file has no header row"),
      ("a,\"b\n1,2\n", "the header row isn't valid CSV"),
      ("a,b,a\n", "the header row has two columns named a"),
    ] {
      expect summary_of(contents)
        == CommandResult { exit_code: 2, stderr: "healthcheck: {message}\n" }
    }

    expect run_command("summary x")
      == CommandResult { exit_code: 2, stderr: "healthcheck: \"x\": no such file or folder\n" }
  })
}

test "a summary by a field has each group's figures too" with scenarios {
  with_tool(() => {
    write_file(
      "few.csv",
      """
        time,station,temp,volts
        t1,b,14.5,3.1
        t1,7,10,3.3
        t1,07,20,
        t2,"b",12,3.2
        t2, 7 ,11,3.4
        t2,,99,3.0
        t3,b,14.5,NA
        t3,7,1,2,3
        t3,NA,16,3.3
        t4,b,12,3.6
        t4,7,15,3.3

        """,
    )
    expect run_command("summary few.csv --by station") == CommandResult {
      stdout: """
        few.csv: 10 rows
        Left out: 1 malformed row
        Not numeric: time, station
        By station: 4 groups, 4 too small to judge

        field  numbers  missing  text  min  row  max  row   mean    spread  skew
        temp        10        0     0   10    3   99    7   22.4   25.6786  2.61
        volts        8        2     0    3    7  3.6   11  3.275  0.171391  0.24

        station 07: 1 row

        field  numbers  missing  text  min  row  max  row  mean  spread  skew
        temp         1        0     0   20    4   20    4    20       0  0.00
        volts        0        1     0

        station 7: 3 rows

        field  numbers  missing  text  min  row  max  row     mean     spread  skew
        temp         3        0     0   10    3   15   12       12    2.16025  0.60
        volts        3        0     0  3.3    3  3.4    6  3.33333  0.0471405  0.71

        station NA: 1 row

        field  numbers  missing  text  min  row  max  row  mean  spread  skew
        temp         1        0     0   16   10   16   10    16       0  0.00
        volts        1        0     0  3.3   10  3.3   10   3.3       0  0.00

        station b: 4 rows

        field  numbers  missing  text  min  row   max  row   mean    spread  skew
        temp         4        0     0   12    5  14.5    2  13.25      1.25  0.00
        volts        3        1     0  3.1    2   3.6   11    3.3  0.216025  0.60

        """,
    }
  })
}

test "a group's table has the whole file's fields, but for the one that names it" with scenarios {
  with_tool(() => {
    printed = summary_of("id,x,note\n10,1,a\n10,2,b\n9,ERR,3\n", "--by id").stdout
    expect printed.split_text("\n\n").list()[4..] == [
      "id 9: 1 row",
      "field  numbers  missing  text  min  row  max  row  mean  spread  skew\nx            0        0     1\n",
    ]

    expect summary_of("id\n" + "é\n".repeat(20) + "\"z\u{1b}\"\n\n".repeat(19), "--by id").stdout
      == """
        day.csv: 58 rows
        Not numeric: id
        By id: 2 groups, 1 too small to judge

        id {printf.replace_control_chars("z\u{1b}")}: 19 rows

        id é: 20 rows

        """
  })
}

test "a summary can't be by a field that's absent, or that has over 1,000 groups" with scenarios {
  with_tool(() => {
    contents = "id\n" + List.filled_by(1001, at => "{at}\n").join("")
    for (field, message) in [
      ("site", "the header row has no field named site"),
      ("id", "id has over 1,000 groups"),
    ] {
      expect summary_of(contents, "--by {field}")
        == CommandResult { exit_code: 2, stderr: "healthcheck: {message}\n" }
    }
  })
}
