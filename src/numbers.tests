import random

// Reads the cells as a column, and expects the very bits that `read_cell` gives.
fn expect_plain_answers(cells: [List<u8>]) {
  for chunk in cells.chunks(batch) {
    var text = List<u8>(), edges: List<grid.Offset> = [0]
    for at in 0..chunk.size.round_up(grid.lanes) {
      text.extend(chunk[at % chunk.size])
      text.push(',')
      edges.push(text.size)
    }

    text.grow_by(padding, '7')
    var values = List.filled(edges.size - 1, 0.0)
    read_cells(text, Cells { starts: edges[..values.size], nexts: edges[1..] }, edit values)
    for at, written in chunk {
      expect (written, values[at].bits()) == (written, read_cell(written).bits())
    }
  }
}

test "the ways to write a number" {
  expect read_cell(each("12.5", " 12.50 ", "+1.25e1", "\"12.5\"")) == 12.5
}

test "the ways to write a missing value" {
  expect cell.is_missing(read_cell(each("", " ", "\"\"", "NA", "n/a", "NaN", "NULL", "None")))
}

test "text isn't a number, and isn't missing" {
  expect cell.is_text(read_cell(each("ERR", "-", ".", "inf", "1e999", "1.2.3", "12 kg", "\"1,5\"")))
}

test "the vector code reads short decimals itself" {
  for written in ["0", "-7", "12.5", "-.25", "3.", "99999999", "-1013.25"] {
    expect short_decimal(written.bytes.load_le64_padded(), u64(written.size)) == written.to_float()
  }
}

test "every short string of digits, signs, points and their neighbors" {
  alphabet = "09-./: e".bytes
  var cells: List<List<u8>> = [[]], from = 0
  for _ in 0..5 {
    to = cells.size
    for at in from..to {
      for byte in alphabet { cells.push(cells[at] + [byte]) }
    }

    from = to
  }

  expect_plain_answers(cells)
}

test "decimals of every size, some with a damaged byte" (seed: u32, count: u8) {
  var rng = random.new(seed), cells = List<List<u8>>()
  for _ in 0..count {
    var written = List.filled_by(1 + rng.below(11), _ => '0' + u8(rng.below(10)))
    if rng.below(3) > 0 { written[rng.below(written.size)] = '.' }
    if rng.below(3) == 0 { written[0] = '-' }
    if rng.below(5) == 0 { written[rng.below(written.size)] = u8(rng.below(256)) }
    cells.push(written)
  }

  expect_plain_answers(cells)
}
