// The text that the command prints.
import printf
import unicode
import ./complaint { Complaint }
import ./examples { Example }
import ./export { BadHeader }
import ./profile { Profile }
import ./summary { Summary }
import ./wording { rounded, two_places }

pub fn overview(file_name: Str, names: [Text], found: Profile) -> Text {
  var table: List<List<Text>> = [
    ["field", "numbers", "missing", "text", "min", "row", "max", "row", "mean", "spread", "skew"],
  ]

  var others = List<Text>()
  for at, column in found.columns {
    tally = column.summary.tally
    is_empty = tally.numbers + tally.text == 0
    if is_empty or profile.is_numeric(tally.numbers, tally.text) {
      table.push(table_row(names[at], column.summary))
    } else {
      others.push(names[at])
    }
  }

  var text = line("{file_name}: {found.rows.with_noun("row", "rows")}")
  if found.bad_rows > 0 {
    text.add(line("Left out: {found.bad_rows.with_noun("malformed row", "malformed rows")}"))
  }

  if not others.is_empty() { text.add(line("Not numeric: {others.join(", ")}")) }
  if table.size > 1 {
    alignments =
      List.filled_by(table[0].size, at => if at == 0 { unicode.Align.left } else { :right })
    text.add("\n{unicode.format_table(table, alignments)}")
  }

  text
}

fn table_row(name: Str, folded: Summary) -> List<Text> {
  tally = folded.tally
  counts: List<Text> = [name, "{tally.numbers}", "{tally.missing}", "{tally.text}"]
  (some(low), some(high), some(shape)) =
    (tally.lowest, tally.highest, folded.shape) else return counts
  counts
    + ["{low.value}", "{low.row}", "{high.value}", "{high.row}"]
    + [rounded(shape.mean), rounded(shape.spread), two_places(shape.skew)]
}

// Names and cells come from the file, so they mustn't be able to control a terminal or add a line.
fn line(text: Str) -> Text { "{printf.replace_control_chars(text)}\n" }

pub fn complaint_text(about: Complaint, shown: [Example]) -> Text {
  subject = if about.field is some(name) { "{name}: " } else { "" }
  var text = "\n" + line("{subject}{about.kind.label}: {about.detail}")
  for example in shown {
    cell = if example.cell is some(written) { " has \"{written}\"" } else { "" }
    text.add(line("  row {example.row}{cell}: {example.text}"))
  }

  text
}

pub fn verdict(complaints: Int, earlier_files: Int) -> Text {
  basis = if earlier_files == 0 {
    "with no history to compare it with"
  } else {
    "against {earlier_files.with_noun("accepted file", "accepted files")}"
  }

  if complaints == 0 { return "\nACCEPTED: no complaints {basis}.\n" }
  "\nREJECTED: {complaints.with_noun("complaint", "complaints")} {basis}. The history is unchanged.\n"
}

pub fn header_verdict(problem: BadHeader) -> Text {
  line("REJECTED: {problem}. The history is unchanged.")
}
