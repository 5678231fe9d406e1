// What `check` prints for a file, and whether the file joins the history.
import server/scenarios { CommandResult, read_file }
import ../fixtures/exports { healthy }
import ../fixtures/meters
import ../main { findings, history_file, last_line, run_check, summary_of, with_tool }

test "an accepted file joins the history, and a rejected one leaves it as it was" with scenarios {
  with_tool(() => {
    first = run_check("day.csv", healthy(1))
    expect (first.exit_code, last_line(first))
      == (0, "ACCEPTED: no complaints with no history to compare it with.")
    saved = read_file(history_file)
    expect saved is not none

    for bad in [healthy(2) + "r,1,2\n", healthy(2).replace("temp", "heat"), "id,temp\n", ""] {
      rejected = run_check("day.csv", bad)
      expect rejected.exit_code == 1 and last_line(rejected).starts_with("REJECTED: ")
      expect read_file(history_file) == saved
    }

    expect run_check("day.csv", healthy(2), "--dry-run").exit_code == 0
    expect read_file(history_file) == saved
    expect last_line(run_check("day.csv", healthy(2)))
      == "ACCEPTED: no complaints against 1 accepted file."
    expect last_line(run_check("day.csv", healthy(3)))
      == "ACCEPTED: no complaints against 2 accepted files."
  })
}

test "a failed download is rejected in one line" with scenarios {
  with_tool(() => {
    blank = "\u{0}".repeat(40)
    expect run_check("day.csv", blank) == CommandResult {
      exit_code: 1,
      stdout: "REJECTED: the header row isn't valid CSV. The history is unchanged.\n",
    }

    expect read_file(history_file) is none
    expect summary_of(blank)
      == CommandResult { exit_code: 2, stderr: "healthcheck: the header row isn't valid CSV\n" }
  })
}

test "each complaint about a file's structure shows its rows" with scenarios {
  with_tool(() => {
    _ = run_check("day.csv", healthy(1))
    expect findings(
      run_check("day.csv", "id,heat\na,1\nb\nc,1,{"é".repeat(60)}\nd,\"1\"x\nx\ne,2\nf,\"3\ng,4\n")
    )
      == [
        """
          malformed rows: 5 rows have the wrong number of cells or a stray quote
            row 3: b
            row 4: c,1,{"é".repeat(48)}...
            row 5: d,"1"x
          """,
        "too few rows: 2, where no accepted file had fewer than 20\n  row 7: e,2",
        "temp: field gone: the header doesn't name it\n  row 1: id,heat",
        "REJECTED: 3 complaints against 1 accepted file. The history is unchanged.",
      ]
  })
}

test "a complaint about text or missing values shows those cells" with scenarios {
  with_tool(() => {
    _ = run_check("day.csv", healthy(1))
    expect findings(run_check("day.csv", healthy(1).replace("r2,25", "r2,ERR")))[0]
      == "temp: not a number: 1 of 20 rows (5%) with text, usually 0%\n  row 4 has \"ERR\": r2,ERR"
    expect findings(run_check("day.csv", "id,temp\n" + "a,\nb,NA\n".repeat(10)))[0] == """
      temp: missing values: 20 of 20 rows (100%) with no value, usually 0%
        row 2 has "": a,
        row 3 has "NA": b,NA
        row 4 has "": a,
      """
  })
}

test "a file's own complaints come first, and then each field's" with scenarios {
  with_tool(() => {
    expect run_check("mon.csv", meters.monday, "--ignore serial") == CommandResult {
      stdout: """
        mon.csv: 120 rows
        Not numeric: time

        field   numbers  missing  text   min  row   max  row     mean     spread   skew
        serial      120        0     0     1    2   120  121     60.5    34.6398   0.00
        temp        120        0     0   8.7   99  19.9   35  15.0675    2.25071  -0.09
        volts       120        0     0  3.19   16  3.42   39   3.2955  0.0518146   0.27
        flow        120        0     0  31.2   76  54.2  106  40.1733    4.03431   0.50

        ACCEPTED: no complaints with no history to compare it with.

        """,
    }

    saved = read_file(history_file)
    expect run_check("tue.csv", meters.tuesday) == CommandResult {
      exit_code: 1,
      stdout: """
        tue.csv: 120 rows
        Left out: 1 malformed row
        Not numeric: time

        field  numbers  missing  text   min  row   max  row    mean     spread   skew
        temp        90       30     0  10.3  110  19.5  104   14.97    1.73157  -0.21
        volts      119        0     1  3.16   22  3.43   40  3.2995  0.0464875  -0.42

        malformed rows: 1 row has the wrong number of cells or a stray quote
          row 122: t121,14.2

        flow: field gone: the header doesn't name it
          row 1: time,temp,volts

        temp: missing values: 30 of 120 rows (25%) with no value, usually 0%
          row 32 has "": t31,,3.30
          row 33 has "NA": t32,NA,3.32
          row 34 has "": t33,,3.29

        volts: not a number: 1 of 120 rows (0.833%) with text, usually 0%
          row 8 has "ERR": t7,12.1,ERR

        REJECTED: 4 complaints against 1 accepted file. The history is unchanged.

        """,
    }

    expect read_file(history_file) == saved
  })
}

test "a wild reading is an outlier, and a wider spread is shown by its tail" with scenarios {
  with_tool(() => {
    _ = run_check("mon.csv", meters.monday, "--ignore serial")
    saved = read_file(history_file)
    expect run_check("wed.csv", meters.wednesday) == CommandResult {
      exit_code: 1,
      stdout: """
        wed.csv: 120 rows
        Not numeric: time

        field  numbers  missing  text   min  row    max  row     mean     spread   skew
        temp       120        0     0   9.9   86  152.3   78  16.0092    12.6527  10.41
        volts      120        0     0  3.17   36   3.44  114  3.30158  0.0542371  -0.12
        flow       120        0     0   8.4   88   80.8  116    39.73    13.2296   0.14

        temp: outliers: runs from 9.9 to 152.3, and accepted files from 8.7 to 19.9
          row 78 has "152.3": t77,152.3,3.32,36.0

        flow: spread drifted: 13.2296, usually 4.03431
          row 21 has "67.6": t20,11.4,3.30,67.6
          row 75 has "78.8": t74,16.6,3.35,78.8
          row 116 has "80.8": t115,17.5,3.29,80.8

        REJECTED: 2 complaints against 1 accepted file. The history is unchanged.

        """,
    }

    expect read_file(history_file) == saved
  })
}
