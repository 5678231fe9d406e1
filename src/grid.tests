import csv
import random
import ./plain

fn grid_of(text: Str, columns: Size) -> Grid {
  var grid = Grid.new(columns)
  grid.scan("what an \"earlier\" text leaves,\nmustn't matter,,,,,,\n".repeat(9))
  grid.scan(text)
  grid
}

// The good rows' numbers and cells, as they're written.
fn good_rows(text: Str, columns: Size) -> List<(Int, List<Text>)> {
  grid = grid_of(text, columns)
  var rows = grid.rows.map(row => (row + 2, List<Text>())), walk = Walk.new()
  for first in 0..rows.size by batch {
    walk.start(grid, first)
    for _ in 0..columns {
      walk.step(grid, text)
      for at in first..min(first + batch, rows.size) {
        rows[at].1.push(walk.cells().span(at - first).within(text).utf8_lossy())
      }
    }
  }

  rows
}

fn bad_rows(text: Str, columns: Size) -> List<(Int, Text)> {
  grid = grid_of(text, columns)
  grid.bad_rows.map(row => (row + 2, grid.row_span(text, row).within(text).utf8_lossy()))
}

const samples: List<Text> = [
  "", "7", "-12.5", "\"\"", "\"a,b\"", "\"two\r\nlines\"", "\"5\"\" pipe\"", "é",
]

test "the cells that were written are found, wherever the blocks fall" (seed: u32, count: u8) {
  var rng = random.new(seed), text = "", written = List<(Int, List<Text>)>()
  columns = 1 + rng.below(5)
  for index in 0..=Int(count) % 60 {
    cells = List.filled_by(columns, _ => samples[rng.below(samples.size)])
    text.add(cells.join(",") + if rng.below(2) == 0 { "\n" } else { "\r\n" })
    written.push((index + 2, cells))
  }

  expect good_rows(text, columns) == written
  expect bad_rows(text, columns) == []
  expect grid_of(text, columns).lines == written.size

  var quoting = marks.Quoting {}
  expect marks.last_row_end(text, edit quoting) == text.size and not quoting.is_quoted
  expect marks.last_row_end(text + "1,\"half\nof a row", edit quoting) == text.size
    and quoting.is_quoted
}

test "a text has bad rows just when the csv library refuses it" (seed: u32) {
  var rng = random.new(seed), text = "a,b\n".repeat(1 + rng.below(17))
  parts = ["1", ",", ",", "\"", "\"x\"", "\n", "\r\n"]
  for _ in 0..rng.below(8) { text.add(parts[rng.below(parts.size)]) }
  text.add("\n")
  is_valid = csv.rows(text, ',').all(row => row.size == 2) catch _ { false }
  expect bad_rows(text, 2).is_empty() == is_valid
}

test "bad rows and blank lines keep their numbers" {
  text = "1,2\n\n3\n\r\n4,5,6\r\n7,8\n"
  expect good_rows(text, 2).map(((row, _)) => row) == [2, 7]
  expect bad_rows(text, 2) == [(4, "3"), (6, "4,5,6")]
}

test "with one column, a blank line is an empty cell" {
  expect good_rows("1\n\n", 1).map(((_, cells)) => cells[0]) == ["1", ""]
}

test "stray quotes can't join rows unnoticed" {
  expect bad_rows("1,5\" pipe\n2,6\" pipe\n3,x\n", 2) == [(2, "1,5\" pipe"), (3, "2,6\" pipe")]
  expect bad_rows("1,x\n2,\"open\n3,y\n", 2) == [(3, "2,\"open\n3,y")]
}

test "the last row's end is the plain reader's, wherever the search is resumed" (seed: u32) {
  var rng = random.new(seed), quoting = marks.Quoting {}
  text = List.filled_by(400, _ => "x,\n\"\""[rng.below(5)])
  cut = rng.below(text.size)
  early = marks.last_row_end(text[..cut], edit quoting)
  late = marks.last_row_end(text[cut..], edit quoting).map(end => cut + end)
  wanted = plain.lines(concat([text, "\n"])).filter(line => line.end <= text.size).last()?.end
  expect (late else early else 0) == (wanted else 0)
}

test "cells of every size are found, wherever they start" {
  for size in 0..200 {
    cells: List<Text> = ["a".repeat(size % 9), "b".repeat(size), "c".repeat(199 - size)]
    expect good_rows("{cells.join(",")}\r\n1,2,3\n", 3) == [(2, cells), (3, ["1", "2", "3"])]
  }
}

test "a piece may have more rows than its lists had room for" {
  expect good_rows("\n".repeat(2000), 1).map(((row, _)) => row)
    == List.filled_by(2000, at => at + 2)
}

test "long and short rows over several chunks are those of the plain reader" (seed: u32) {
  var rng = random.new(seed), text = ""
  columns = 1 + rng.below(12)
  padding = "x".repeat(rng.below(3) * 40)
  while text.size < 9000 {
    text.add(plain.any_rows(edit rng, columns, 20).replace("\n", "\n{padding}"))
    if rng.chance(0.1) { text.add("\"{",\n".repeat(rng.below(2500))}\"") }
  }

  text.add("\n")
  var good = List<(Int, List<Text>)>(), bad = List<(Int, Text)>()
  for at, line in plain.lines(text) {
    if line.is_good(columns) {
      good.push((at + 2, line.cells.map(cell => cell.utf8_lossy())))
    }

    if line.is_bad(columns) { bad.push((at + 2, line.text.utf8_lossy())) }
  }

  expect good_rows(text, columns) == good
  expect bad_rows(text, columns) == bad
}
