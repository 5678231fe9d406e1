// Finds the rows to show for each complaint. That takes a second pass over the file, which spares
// the first from keeping rows that an accepted file would never need.
import ./complaint { Complaint, Wanted }
import ./export { Export, Piece }

const max_examples = 3
const max_shown_bytes = 100

pub data Example { row: Int, text: Text, cell: Text? = none }

// Returns a list for each complaint.
pub fn find(source: Export, complaints: [Complaint]) -> List<List<Example>> {
  from_header = complaints.map(about => in_header(source, about))
  if complaints.all(about => about.evidence is :header) { return from_header }

  columns = Map.of_pairs(List.filled_by(source.names.size, at => (source.names[at], at)))
  source.fold(
    from_header,
    piece => complaints.map(about => in_piece(piece, about, columns)),
    (edit found, take later) => for at, about in complaints {
      keep(edit found[at], later[at], about)
    },
  )
}

fn in_header(source: Export, about: Complaint) -> List<Example> {
  if about.evidence is :header { [Example { row: 1, text: shortened(source.header) }] } else { [] }
}

fn in_piece(piece: Piece, about: Complaint, columns: Map<Text, Int>) -> List<Example> {
  match about.evidence {
    :header => []
    :cells(wanted) => {
      name = about.field else panic("a complaint about cells has a field")
      in_column(piece, columns.get(name) else panic("its field is in the file"), wanted)
    }
    :last_row => if piece.grid.rows.is_empty() {
      []
    } else {
      [good_row(piece, piece.grid.rows.size - 1)]
    }
    :bad_rows => piece.grid.bad_rows.first_items(max_examples)
      .map(bad => Example { row: bad.row, text: shortened(bad.span.within(piece.text)) })
  }
}

fn in_column(piece: Piece, column: Size, wanted: Wanted) -> List<Example> {
  var found = List<Example>()
  piece.each_column(
    column,
    column + 1,
    (values, spans) => for at, value in values {
      if found.size == max_examples { break }
      if wanted.matches(value, piece.grid.rows[at]) {
        found.push(Example { ..good_row(piece, at), cell: shortened(spans[at].within(piece.text)) })
      }
    },
  )

  found
}

fn keep(edit found: List<Example>, later: [Example], about: Complaint) {
  if about.evidence is :last_row and not later.is_empty() { found.clear() }
  found.extend(later.first_items(max_examples - found.size))
}

fn good_row(piece: Piece, at: Int) -> Example {
  Example {
    row: piece.grid.rows[at],
    text: shortened(piece.grid.row_span(piece.text, at).within(piece.text)),
  }
}

// The start of the first line.
fn shortened(written: [u8]) -> Text {
  start = written.first_items(max_shown_bytes)
  shown = start[..start.find_in_or_end(line_breaks)]
  if shown.size == written.size {
    shown.utf8_lossy()
  } else {
    "{shown.trim_partial_char().utf8_lossy()}..."
  }
}

const line_breaks = ascii_set("\r\n")
