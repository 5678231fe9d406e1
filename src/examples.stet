// Finds the rows to show for each complaint. That takes a second pass over the file, which spares
// the first from keeping rows that an accepted file would never need. It goes in rounds of growing
// size, and stops once every complaint has its rows.
import ./complaint { Complaint, Wanted }
import ./export { Export, Stretch }
import ./piece { Piece }

const max_examples = 3
const max_shown_bytes = 100
const most_stretches_per_round = 64

pub data Example { row: Int, text: Text, cell: Text? = none }

// Returns a list for each complaint. `stretches` are those of the first pass. Any groups that the
// complaints are about are by the same field.
pub fn find(source: Export, stretches: [Stretch], complaints: [Complaint]) -> List<List<Example>> {
  columns = Map.of_pairs(List.filled_by(source.names.size, at => (source.names[at], at)))
  var found = complaints.map(about => in_header(source, about))
  var from = 0, round = 1
  while from < stretches.size {
    open =
      List.filled_by(complaints.size, at => at).filter(at => wants_more(complaints[at], found[at]))
    if open.is_empty() { break }

    to = min(from + round, stretches.size)
    asked = open.map(at => complaints[at])
    searches = cell_searches(asked, columns)
    by = grouping_column(asked, columns)
    parts = source.read_again(
      stretches[from..to],
      (edit piece, first_row) => in_piece(piece, first_row, asked, searches, by),
    )
    for later in parts {
      for place, at in open { keep(edit found[at], later[place], complaints[at]) }
    }

    (from, round) = (to, min(4 * round, most_stretches_per_round))
  }

  found
}

fn wants_more(about: Complaint, found: [Example]) -> Bool {
  about.evidence is not :header and found.size < max_examples
}

fn in_header(source: Export, about: Complaint) -> List<Example> {
  if about.evidence is :header { [Example { row: 1, text: shortened(source.header) }] } else { [] }
}

// What the complaint at this place wants of a column.
data Search { place: Int, column: Int, wanted: Wanted }

// They're in the columns' order, so that one walk along the rows serves them all.
fn cell_searches(complaints: [Complaint], columns: Map<Text, Int>) -> List<Search> {
  var searches = List<Search>()
  for place, about in complaints {
    :cells(wanted) = about.evidence else continue
    name = about.field else panic("a complaint about cells has a field")
    column = columns.get(name) else panic("its field is in the file")
    searches.push(Search { place, column, wanted })
  }

  searches.sorted_by(search => search.column)
}

fn grouping_column(complaints: [Complaint], columns: Map<Text, Int>) -> Int? {
  group = try complaints.filter_map(about => about.group).first()
  columns.get(group.field) else panic("the groups' field is in the file")
}

// Whether it's about the good row at this place, where `names` has each one's group.
fn covers(about: Complaint, names: [Text], place: Int) -> Bool {
  about.group is not some(group) or names[place] == group.name
}

// The last of the good rows that it's about, if there are any.
fn last_covered(about: Complaint, names: [Text], rows: [Int]) -> [Int] {
  for place in reverse 0..rows.size {
    if covers(about, names, place) { return rows[place..place + 1] }
  }

  rows[..0]
}

fn in_piece(
  piece: Piece,
  first_row: Int,
  complaints: [Complaint],
  searches: [Search],
  by: Int?,
) -> List<List<Example>> {
  names = by.map(column => piece.names(column)) else []
  var found = complaints.map(about => {
    rows = match about.evidence {
      :header | :cells(_) => piece.grid.rows[..0]
      :last_row => last_covered(about, names, piece.grid.rows)
      :bad_rows => piece.grid.bad_rows.first_items(max_examples)
    }

    rows.map(row => whole_row(piece, first_row, row))
  })

  piece.each_batch(searches.map(search => search.column), (which, first, cells, values) => {
    Search { place, wanted, .. } = searches[which]
    for at, row in piece.grid.rows[first..][..cells.count] {
      if found[place].size == max_examples { break }
      if wanted.matches(values[at], first_row + row)
          and covers(complaints[place], names, first + at) {
        written = cells.span(at).within(piece.text())
        found[place].push(Example { ..whole_row(piece, first_row, row), cell: shortened(written) })
      }
    }
  })

  found
}

fn keep(edit found: List<Example>, later: [Example], about: Complaint) {
  if about.evidence is :last_row and not later.is_empty() { found.clear() }
  found.extend(later.first_items(max_examples - found.size))
}

fn whole_row(piece: Piece, first_row: Int, row: Int) -> Example {
  text = piece.text()
  Example { row: first_row + row, text: shortened(piece.grid.row_span(text, row).within(text)) }
}

// The start of the first line.
fn shortened(written: [u8]) -> Text {
  start = written.first_items(max_shown_bytes)
  shown = start[..start.find_in_or_end(line_breaks)]
  if shown.size == written.size {
    shown.utf8_lossy()
  } else {
    "{shown.trim_partial_char().utf8_lossy()}..."
  }
}

const line_breaks = ascii_set("\r\n")
