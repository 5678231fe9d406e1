// The text that the command prints.
import printf
import unicode
import ./complaint { Complaint }
import ./examples { Example }
import ./export { BadHeader }
import ./groups { Groups }
import ./profile { Column, Profile }
import ./summary { Summary }
import ./wording { rounded, two_places }

pub fn overview(file_name: Str, names: [Text], found: Profile, grouped: Groups?) -> Text {
  var text = line("{file_name}: {found.rows.with_noun("row", "rows")}")
  if found.bad_rows > 0 {
    text.add(line("Left out: {found.bad_rows.with_noun("malformed row", "malformed rows")}"))
  }

  others = columns_of(found).filter(at => not is_listed(found.columns[at])).map(at => names[at])
  if not others.is_empty() { text.add(line("Not numeric: {others.join(", ")}")) }
  if grouped is some(all) { text.add(group_count(all)) }
  text + table_of(names, found, listed_columns(found))
}

fn group_count(all: Groups) -> Text {
  small = all.by_name.count((_, group) => group.rows < groups.fewest_judged_rows)
  unjudged = if small > 0 { ", {small.with_commas()} too small to judge" } else { "" }
  line("By {all.field}: {all.by_name.size.with_noun("group", "groups")}{unjudged}")
}

// Each group's table has the fields of the whole file's, but for the one that names the groups.
pub fn group_tables(names: [Text], whole: Profile, all: Groups) -> Text {
  listed = listed_columns(whole).filter(at => names[at] != all.field)
  var text = ""
  for name in all.by_name.keys().sorted() {
    group = all.by_name.get(name) else panic("it's one of the keys")
    text.add("\n" + line("{all.field} {name}: {group.rows.with_noun("row", "rows")}"))
    text.add(table_of(names, group, listed))
  }

  text
}

fn columns_of(found: Profile) -> List<Int> { List.filled_by(found.columns.size, at => at) }

fn listed_columns(found: Profile) -> List<Int> {
  columns_of(found).filter(at => is_listed(found.columns[at]))
}

fn is_listed(column: Column) -> Bool {
  tally = column.summary.tally
  is_empty = tally.numbers + tally.text == 0
  is_empty or profile.is_numeric(tally.numbers, tally.text)
}

fn table_of(names: [Text], found: Profile, columns: [Int]) -> Text {
  if columns.is_empty() { return "" }
  var table: List<List<Text>> = [
    ["field", "numbers", "missing", "text", "min", "row", "max", "row", "mean", "spread", "skew"],
  ]

  for at in columns { table.push(table_row(names[at], found.columns[at].summary)) }
  alignments =
    List.filled_by(table[0].size, at => if at == 0 { unicode.Align.left } else { :right })
  "\n{unicode.format_table(table, alignments)}"
}

fn table_row(name: Str, folded: Summary) -> List<Text> {
  tally = folded.tally
  counts: List<Text> = [name, "{tally.numbers}", "{tally.missing}", "{tally.text}"]
  (some(low), some(high), some(shape)) =
    (tally.lowest, tally.highest, folded.shape) else return counts
  counts
    + ["{low.value}", "{low.row}", "{high.value}", "{high.row}"]
    + [rounded(shape.mean), rounded(shape.spread), two_places(shape.skew)]
}

// Names and cells come from the file, so they mustn't be able to control a terminal or add a line.
fn line(text: Str) -> Text { "{printf.replace_control_chars(text)}\n" }

const most_group_complaints = 10

// How many are printed in full. Groups' complaints come last.
pub fn shown_count(complaints: [Complaint]) -> Size {
  min(complaints.size, complaints.count(about => about.group is none) + most_group_complaints)
}

pub fn not_shown(rest: [Complaint]) -> Text {
  if rest.is_empty() { return "" }
  names = Set.of(rest.filter_map(about => about.group?.name)).keys()
  "\n"
    + line("Not shown: {rest.size.with_noun("complaint", "complaints")} about {names.join(", ")}")
}

pub fn complaint_text(about: Complaint, shown: [Example]) -> Text {
  group = if about.group is some(whose) { "{whose.field} {whose.name}: " } else { "" }
  subject = if about.field is some(name) { "{name}: " } else { "" }
  var text = "\n" + line("{group}{subject}{about.kind.label}: {about.detail}")
  for example in shown {
    cell = if example.cell is some(written) { " has \"{written}\"" } else { "" }
    text.add(line("  row {example.row}{cell}: {example.text}"))
  }

  text
}

pub fn verdict(complaints: Int, earlier_files: Int) -> Text {
  basis = if earlier_files == 0 {
    "with no history to compare it with"
  } else {
    "against {earlier_files.with_noun("accepted file", "accepted files")}"
  }

  if complaints == 0 { return "\nACCEPTED: no complaints {basis}.\n" }
  "\nREJECTED: {complaints.with_noun("complaint", "complaints")} {basis}. The history is unchanged.\n"
}

pub fn header_verdict(problem: BadHeader) -> Text {
  line("REJECTED: {problem}. The history is unchanged.")
}
