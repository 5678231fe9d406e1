// Reads the cells of a column as numbers.
//
// A column's cells are usually all written alike, so vector code for that form reads a batch of
// them. Any cell that it can't be sure of goes to `read_cell`.
import masks
import ./cell { unread }
import ./decimals
import ./fixed { Layout }
import ./grid { Cells, lanes }
import ./labels
import ./words { Floats, Ints, Words }

// A text needs this many bytes after its last cell, since cells are loaded as whole words.
pub const padding = 8 * words.most_words

const missing_words: List<Text> = ["na", "n/a", "nan", "null", "none"]

// Says what any cell means. It's also the plain version that the vector code has to match.
pub fn read_cell(written: [u8]) -> F64 {
  content = unquoted(written).trim()
  if content.to_float() is some(number) { return number }
  if content.is_empty() or missing_words.any(word => content.equals_no_case_ascii(word)) {
    cell.missing
  } else {
    cell.text
  }
}

// A cell as a name, without its quotes and the spaces around it.
pub fn read_name(written: [u8]) -> Text {
  content = unquoted(written).trim()
  if content.has('"') { content.replace(`""`, `"`).utf8_lossy() } else { content.utf8_lossy() }
}

fn unquoted(written: [u8]) -> [u8] {
  if written.size >= 2 and written[0] == '"' { written[1..written.size - 1] } else { written }
}

// The kinds of cell that there's vector code for. A cost is roughly the cycles for a batch,
// and the cheapest come first.
table Form          | cost: Int {
  whole             | 400
  fixed             | 450
  short             | 600
  label             | 650
  medium            | 1000
  short_scientific  | 1100
  long              | 1400
  medium_scientific | 1600
}

const cost_of_one_cell = 100

// Reads one column, and learns how its cells are written.
pub type Reader { form: Form = :whole, habits: Habits = Habits {}, patience: Int = 0 }

data Habits { missing: Spelling = Spelling.of("NA"), layout: Layout = Layout.of(1) }

// A way to write a missing cell, in up to eight bytes. `mask` covers those.
data Spelling { word: u64, mask: u64, size: Int }

fn Spelling.of(written: [u8]) -> Spelling {
  require written.size <= 8

  Spelling {
    word: written.load_le64_padded(),
    mask: words.first_bytes(u64.max_value(), written.size),
    size: written.size,
  }
}

inline fn Spelling.matches(self, first_word: u64, size: Int) -> Bool {
  (size == 0) | ((size == @size) & ((first_word & @mask) == @word))
}

pub fn Reader.new() -> Reader { Reader {} }

// A column that no form suits shouldn't have them all tried on every batch.
const batches_between_tries = 32

// Sets the first `cells.count` of `values` to what `read_cell` gives for those cells.
pub fn Reader.read(edit self, text: [u8], cells: Cells, edit values: [F64]) {
  require values.size == cells.starts.size

  if @patience > 0 { @patience -= 1 }
  if @form.read(text, cells, @habits, edit values) { return }
  if @patience == 0 and count_unread(values[..cells.count]) > 1 {
    @patience = batches_between_tries
    if likely_places(text, cells) is some(places) { @habits.layout = Layout.of(places) }
    @form = cheapest_form(text, cells, @habits, edit values)
  }

  @read_rest(text, cells, edit values)
}

// The most that any of the first few cells has, since the others may have dropped zeros.
fn likely_places(text: [u8], cells: Cells) -> fixed.Places? {
  List
    .filled_by(min(cells.count, 4), at => cells.span(at))
    .filter_map(span => fixed.places_in(span.within(text)))
    .max()
}

// Leaves `values` as that form reads them.
fn cheapest_form(text: [u8], cells: Cells, habits: Habits, edit values: [F64]) -> Form {
  var best = Form.whole, least = Int.max_value(), last = best
  for form in Form.all {
    if form.cost >= least { break }
    _ = form.read(text, cells, habits, edit values)
    cost = form.cost + cost_of_one_cell * count_unread(values[..cells.count])
    if cost < least { (best, least) = (form, cost) }
    last = form
  }

  if last != best { _ = best.read(text, cells, habits, edit values) }

  best
}

simd fn count_unread(values: [F64]) -> Int {
  var count = 0
  for value in values { count += Int(value == unread) }
  count
}

simd fn Reader.read_rest(edit self, text: [u8], cells: Cells, edit values: [F64]) {
  var at = 0
  while at + lanes <= values.size {
    var left = masks.bitmask_x16(k => values[at + k] == unread)
    while left != 0 {
      k = at + left.trailing_zeros()
      if k >= cells.count { return }
      written = cells.span(k).within(text)
      values[k] = read_cell(written)
      if cell.is_missing(values[k]) and 1 <= written.size <= 8 {
        @habits.missing = Spelling.of(written)
      }

      left &= left - 1
    }

    at += lanes
  }
}

// Returns whether it read every cell. It leaves the others as `unread`.
fn Form.read(self, text: [u8], cells: Cells, habits: Habits, edit values: [F64]) -> Bool {
  match self {
    :whole => read_whole(text, cells, habits, edit values)
    :fixed => read_fixed(text, cells, habits, edit values)
    :short => read_decimals<0>(text, cells, habits, edit values)
    :label => read_labels(text, cells, habits, edit values)
    :medium => read_decimals<1>(text, cells, habits, edit values)
    :long => read_decimals<2>(text, cells, habits, edit values)
    :short_scientific => read_scientific<0>(text, cells, habits, edit values)
    :medium_scientific => read_scientific<1>(text, cells, habits, edit values)
  }
}

simd fn read_whole(text: [u8], cells: Cells, habits: Habits, edit values: [F64]) -> Bool {
  read_vectors<1>(
    text,
    cells,
    habits,
    edit values,
    (_, loaded, sizes) => fixed.read_whole(loaded[0], sizes),
  )
}

simd fn read_fixed(text: [u8], cells: Cells, habits: Habits, edit values: [F64]) -> Bool {
  layout = copy habits.layout
  read_vectors<1>(
    text,
    cells,
    habits,
    edit values,
    (_, loaded, sizes) => fixed.read(loaded[0], sizes, layout),
  )
}

simd fn read_decimals<tails>(text: [u8], cells: Cells, habits: Habits, edit values: [F64]) -> Bool {
  read_vectors<tails + 1>(
    text,
    cells,
    habits,
    edit values,
    (_, loaded, sizes) => decimals.read<tails>(loaded, sizes),
  )
}

simd fn read_scientific<tails>(
  text: [u8],
  cells: Cells,
  habits: Habits,
  edit values: [F64],
) -> Bool {
  read_vectors<tails + 1>(text, cells, habits, edit values, (at, loaded, sizes) => {
    decimals.read_scientific<tails>(loaded, words.load_endings(text, cells, at), sizes)
  })
}

simd fn read_labels(text: [u8], cells: Cells, habits: Habits, edit values: [F64]) -> Bool {
  read_vectors<1>(
    text,
    cells,
    habits,
    edit values,
    (_, loaded, sizes) => labels.read(loaded[0], sizes),
  )
}

// Passes `read` each vector's place in the batch, and its cells' first `n` words and sizes.
inline fn read_vectors<n>(
  text: [u8],
  cells: Cells,
  habits: Habits,
  edit values: [F64],
  read: fn(Int, [Words; n], Ints) -> Floats,
) -> Bool {
  require values.size == cells.starts.size

  var at = 0, least = [0.0; lanes]
  while at + lanes <= values.size {
    sizes = words.sizes_at(cells, at)
    loaded = words.load<n>(text, cells, at)
    var found = read(at, loaded, sizes)
    for k in 0..lanes {
      found[k] = if habits.missing.matches(loaded[0][k], sizes[k]) {
        cell.missing
      } else {
        found[k]
      }

      least[k] = if found[k] < least[k] { found[k] } else { least[k] }
    }

    for k in 0..lanes { values[at + k] = found[k] }
    at += lanes
  }

  masks.bitmask_x16(k => least[k] == unread) == 0
}
