// Finds the rows to show for each complaint. That takes a second pass over the file, which spares
// the first from keeping rows that an accepted file would never need.
import ./complaint { Complaint }
import ./export { Export, Piece }

const max_examples = 3
const max_shown_bytes = 100

pub data Example { row: Int, text: Text }

// Returns a list for each complaint.
pub fn find(source: Export, complaints: [Complaint]) -> List<List<Example>> {
  from_header = complaints.map(about => in_header(source, about))
  if complaints.all(about => about.evidence is :header) { return from_header }

  source.fold(
    from_header,
    piece => complaints.map(about => in_piece(piece, about)),
    (edit found, take later) => for at, about in complaints {
      keep(edit found[at], later[at], about)
    },
  )
}

fn in_header(source: Export, about: Complaint) -> List<Example> {
  if about.evidence is :header { [Example { row: 1, text: shortened(source.header) }] } else { [] }
}

fn in_piece(piece: Piece, about: Complaint) -> List<Example> {
  match about.evidence {
    :header => []
    :last_row => if piece.grid.rows.is_empty() {
      []
    } else {
      [good_row(piece, piece.grid.rows.size - 1)]
    }
    :bad_rows => piece.grid.bad_rows.first_items(max_examples)
      .map(bad => Example { row: bad.row, text: shortened(bad.span.within(piece.text)) })
  }
}

fn keep(edit found: List<Example>, later: [Example], about: Complaint) {
  if about.evidence is :last_row and not later.is_empty() { found.clear() }
  found.extend(later.first_items(max_examples - found.size))
}

fn good_row(piece: Piece, at: Int) -> Example {
  Example {
    row: piece.grid.rows[at],
    text: shortened(piece.grid.row_span(piece.text, at).within(piece.text)),
  }
}

// The start of the first line.
fn shortened(written: [u8]) -> Text {
  start = written.first_items(max_shown_bytes)
  shown = start[..start.find_in_or_end(line_breaks)]
  if shown.size == written.size {
    shown.utf8_lossy()
  } else {
    "{shown.trim_partial_char().utf8_lossy()}..."
  }
}

const line_breaks = ascii_set("\r\n")
