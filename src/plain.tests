// A reader of CSV that goes a byte at a time, which the fast one has to match, and made-up exports
// to compare the two on.
import random

// `text` has no line ending, and `end` is where the next line starts.
pub data Line { text: List<u8>, cells: List<List<u8>>, has_bad_quote: Bool, end: Int }

pub fn Line.is_good(self, columns: Int) -> Bool { @cells.size == columns and not @has_bad_quote }
pub fn Line.is_bad(self, columns: Int) -> Bool { not @is_good(columns) and not @text.is_empty() }

// `text` ends with a newline.
pub fn lines(text: [u8]) -> List<Line> {
  var found = List<Line>(), cells = List<List<u8>>()
  var line_start = 0, cell_start = 0, is_quoted = false, has_bad_quote = false
  var last_paired = -1
  for at, byte in text {
    if byte == '"' {
      is_allowed = if is_quoted {
        text[at + 1..] is [',' | '\n' | '"', ..] | ['\r', '\n', ..]
      } else {
        at == cell_start or last_paired == at - 1
      }

      has_bad_quote = has_bad_quote or not is_allowed
      if is_quoted or is_allowed { (is_quoted, last_paired) = (not is_quoted, at) }
    } else if byte == ',' and not is_quoted {
      cells.push(copy text[cell_start..at])
      cell_start = at + 1
    } else if byte == '\n' and (not is_quoted or at == text.size - 1) {
      end = if at > 0 and text[at - 1] == '\r' { at - 1 } else { at }
      cells.push(copy text[cell_start..end])
      found.push(Line {
        text: copy text[line_start..end],
        cells: replace(edit cells, []),
        has_bad_quote: has_bad_quote or is_quoted,
        end: at + 1,
      })

      (line_start, cell_start, has_bad_quote) = (at + 1, at + 1, false)
    }
  }

  found
}

// The ways that a column's cells are written.
pub type Style = whole | decimal | long_decimal | exponent | repeating | word | date | quoted

const words: List<Text> = [
  "Oslo", "Nairobi", "none such", "e", "é", "\"Hill, north\"", "\"5\"\" pipe\"", "\"two\r\nlines\"",
]

const oddities: List<Text> = ["", "", "NA", "null", "9999", "-999", "ERR", " 7 ", "+5", "-0", "-"]

fn digits(edit rng: random.Rng, count: Int) -> Text {
  List.filled_by(count, _ => "{rng.below(10)}").join("")
}

pub fn Style.cell(self, edit rng: random.Rng) -> Text {
  if rng.chance(0.04) { return oddities[rng.below(oddities.size)] }
  sign = if rng.chance(0.3) { "-" } else { "" }
  whole = digits(edit rng, 1 + rng.below(3))
  match self {
    :whole => "{sign}{digits(edit rng, 1 + rng.below(12))}"
    :decimal => "{sign}{whole}.{digits(edit rng, 1 + rng.below(6))}"
    :long_decimal => "{sign}{whole}.{digits(edit rng, 12 + rng.below(9))}"
    :exponent => "{sign}{rng.below(10)}.{digits(edit rng, 3)}e-{rng.below(24).zero_pad(2)}"
    :repeating => if rng.chance(0.7) { "1.5" } else { "2" }
    :word => if rng.chance(0.05) { "long ".repeat(40) } else { words[rng.below(words.size)] }
    :date => "2027-01-{digits(edit rng, 2)}"
    :quoted => "\"{sign}{whole}.5\""
  }
}

// Rows without a header. Some exports have blank lines, short or long rows, or stray quotes.
pub fn any_rows(edit rng: random.Rng, columns: Int, count: Int) -> Text {
  styles = List.filled_by(columns, _ => Style.all[rng.below(Style.all.size)])
  ending = if rng.chance(0.3) { "\r\n" } else { "\n" }
  damage = if rng.chance(0.6) { 0.0 } else { 0.03 }
  faults = ["\n", "\n\r\n", ",", "x\n", "\r", "\"a\"b", "a\"\"", "\""]
  var text = ""
  for _ in 0..count {
    if rng.chance(damage) { text.add(faults[rng.below(faults.size)]) }
    text.add(styles.map(style => style.cell(edit rng)).join(",") + ending)
  }

  text
}
