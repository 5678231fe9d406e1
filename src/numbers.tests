import random
import ./inverse { Inverse }
import ./marks { Offset }

// Passes `f` the cells as a batch, repeating them to fill a whole vector.
fn as_batch(chunk: [List<u8>], f: fn([u8], Cells, edit [F64])) -> List<F64> {
  var text = List<u8>(), edges: List<Offset> = [0]
  for at in 0..chunk.size.round_up(lanes) {
    text.extend(chunk[at % chunk.size])
    text.push(',')
    edges.push(text.size)
  }

  text.grow_by(padding, '7')
  var values = List.filled(edges.size - 1, 0.0)
  f(text, Cells { starts: edges[..values.size], nexts: edges[1..], count: chunk.size }, edit values)
  values
}

fn read_as(form: Form, chunk: [List<u8>], places: fixed.Places = 1) -> List<F64> {
  as_batch(chunk, (text, cells, edit values) => {
    is_whole = form.read(text, cells, Habits { layout: Layout.of(places) }, edit values)
    expect is_whole == not values.has(unread)
  })
}

const every_form: List<(Form, Int)> =
  Form.all.map(form => (form, 1)) + List.filled_by(6, at => (Form.fixed, at + 2))

// Expects the very bits that `read_cell` gives, from a column's reader and from each form.
fn expect_plain_answers(all: [List<u8>]) {
  var reader = Reader.new()
  for chunk in all.chunks(grid.batch) {
    wanted = chunk.map(written => read_cell(written).bits())
    column =
      as_batch(chunk, (text, cells, edit values) => { reader.read(text, cells, edit values) })

    for at, written in chunk { expect (written, column[at].bits()) == (written, wanted[at]) }
    for (form, places) in every_form {
      for at, value in read_as(form, chunk, places)[..chunk.size] {
        if value != unread {
          expect (form, chunk[at], value.bits()) == (form, chunk[at], wanted[at])
        }
      }
    }
  }
}

fn expect_vector_code_reads(form: Form, all: [Text]) {
  for written in all {
    expect (written, read_as(form, [copy written.bytes])[0].bits())
      == (written, read_cell(written).bits())
  }
}

test "each way to write a number is read as one" {
  expect read_cell(each("12.5", " 12.50 ", "+1.25e1", "\"12.5\"")) == 12.5
}

test "each way to write a missing value is read as one" {
  expect cell.is_missing(read_cell(each("", " ", "\"\"", "NA", "n/a", "NaN", "NULL", "None")))
}

test "text isn't a number, and isn't missing" {
  expect cell.is_text(read_cell(each("ERR", "-", ".", "inf", "1e999", "1.2.3", "12 kg", "\"1,5\"")))
}

test "the vector code reads short decimals itself" {
  expect_vector_code_reads(each(Form.short, :medium, :long), [
    "0", "-7", "12.5", "-.25", "-0", "-1013.25", "", "NA",
  ])
  expect_vector_code_reads(:short, ["99999999"])
}

test "the vector code reads decimals with a fixed number of places itself" {
  expect_vector_code_reads(:whole, ["0", "-0", "-7", "99999999", "-1234567", "", "NA"])
  places = each(1..=7)
  for written in ["98765432", "-8765432"] {
    (before, after) = (written[..7 - places], written[8 - places..])
    expect read_as(:fixed, [concat(["{before}.{after}"])], places)[0]
      == "{before}.{after}".to_float()
  }
}

test "the vector code reads long decimals itself" {
  expect_vector_code_reads(each(Form.medium, :long), [
    "-122.419416", "1234567.5", "1800000000", "-0.1234567890123",
  ])
  expect_vector_code_reads(:long, [
    "0.5833820394550312", "-1013.2500000000001", "0.00012345678901234567",
  ])
}

test "the vector code reads decimals with an exponent itself" {
  expect_vector_code_reads(each(Form.short_scientific, :medium_scientific), [
    "6.507e-06", "-1E+20", "0.000186", "12",
  ])
  expect_vector_code_reads(:medium_scientific, ["-6.507123e-06", "0.0001864"])
}

test "the parsers agree on exponents of every size, some with a damaged byte" (
  seed: u32,
  count: u8,
) {
  var rng = random.new(seed), cells = List<List<u8>>()
  for _ in 0..count {
    var written = List.filled_by(rng.below(18), _ => '0' + u8(rng.below(10)))
    if written.size > 0 and rng.chance(0.8) { written[rng.below(min(written.size, 3))] = '.' }
    if rng.chance(0.3) { written.insert(0, '-') }
    written.extend(["e-", "e+", "E-", "E+", "e"][rng.below(5)])
    written.extend(rng.below(40).zero_pad(2))
    if rng.chance(0.3) {
      written[written.size - 1 - rng.below(3)] = u8(rng.below(256))
    }

    cells.push(written)
  }

  expect_plain_answers(cells)
}

test "the vector code knows names, dates and times for text" {
  expect_vector_code_reads(:label, [
    "Oslo", "Nairobi", "S1", "\"Hill, north\"", "é", "2027-01-06T07:00", "\"6/1/2027\"", "07:00",
    "NA",
  ])
}

test "the parsers agree on words and numbers amid spaces and quotes, some with a damaged byte" (
  seed: u32,
  count: u8,
) {
  var rng = random.new(seed), cells = List<List<u8>>()
  parts = [
    "NA", "n/a", "NaN", "null", "None", "inf", "1", "1e-5", "+", "-", "x", "", " ", "\t", "  ",
  ]
  for _ in 0..count {
    content = List.filled_by(rng.below(5), _ => parts[rng.below(parts.size)]).join("")
    var written = concat([if rng.chance(0.3) { "\"{content}\"" } else { content }])
    if rng.chance(0.3) {
      written.insert(rng.below(written.size + 1), u8(rng.below(256)))
    }

    cells.push(written)
  }

  expect_plain_answers(cells)
}

test "the parsers agree on any byte before, in or after a number or a missing word" {
  written = each("12", "1e5", "null", "\"na\"").bytes
  for at in 0..=written.size {
    expect_plain_answers(List.filled_by(256, byte => concat([
      written[..at],
      [u8(byte)],
      written[at..],
    ])))
  }
}

test "a reader takes up its column's form, and its word for a missing cell" {
  var reader = Reader.new()
  chunk = List.filled_by(40, at => concat([if at == 5 { "null" } else { "-122.4194{at}" }]))
  _ = as_batch(chunk, (text, cells, edit values) => {
    reader.read(text, cells, edit values)
    expect reader.form == :medium
    expect reader.form.read(text, cells, reader.habits, edit values)
  })
}

// A whole number that's halfway between two floats is hardest to round, with its neighbors.
test "the parsers agree on long decimals that are at or next to a tie" (seed: u32) {
  var rng = random.new(seed), cells = List<List<u8>>()
  for _ in 0..20 {
    tie = ((1 << 53) + 2 * rng.below(1 << 52) + 1) << rng.below(9)
    cells.push(concat(["{tie + rng.below(3) - 1}"]))

    // The tie above a float from 1 to 2, cut to 21 places.
    above_one = i128(2 * rng.below(1 << 52) + 1) * 476_837_158_203_125 / (1 << 32)
    cells.push(concat(["1.{"{above_one + rng.below(2)}".pad_start(21, '0')}"]))
  }

  expect_plain_answers(cells)
}

test "the parsers agree on every short string of digits, signs, points and their neighbors" {
  alphabet = "09-./: e".bytes
  var cells: List<List<u8>> = [[]], from = 0
  for _ in 0..5 {
    to = cells.size
    for at in from..to {
      for byte in alphabet { cells.push(cells[at] + [byte]) }
    }

    from = to
  }

  expect_plain_answers(cells)
}

test "the parsers agree on decimals of every size, some with a damaged byte" (
  seed: u32,
  count: u8,
) {
  var rng = random.new(seed), cells = List<List<u8>>()
  longest = each(11, 26)
  for _ in 0..count {
    var written = List.filled_by(1 + rng.below(longest), _ => '0' + u8(rng.below(10)))
    if rng.below(3) > 0 { written[rng.below(written.size)] = '.' }
    if rng.below(3) == 0 { written[0] = '-' }
    if rng.below(5) == 0 { written[rng.below(written.size)] = u8(rng.below(256)) }
    cells.push(written)
  }

  expect_plain_answers(cells)
}

test "multiplying by an inverse rounds as dividing does" (seed: u32) {
  var rng = random.new(seed)
  for places in 0..8 {
    divisor = F64.from_decimal(1, places)
    for _ in 0..50 {
      number = F64(rng.below(100_000_000))
      expect Inverse.of(divisor).times(number) == number / divisor
    }
  }
}
