// Decides what's wrong with a file's groups. Each is judged only on its own rows and history.
import ./complaint { Complaint, GroupName }
import ./delivery { Field, Group, Grouping }
import ./groups
import ./history { GroupPast, History }
import ./judge

// Among many groups, some will have a few odd cells every day.
const fewest_odd_cells = 5

// A group is regular if this many of the latest files that were checked by its field all saved it.
const recent_files = 7

// Every complaint, before any is waived.
pub fn faults(today: Grouping, earlier: History) -> List<Complaint> {
  var names = Set.of(today.groups.keys())
  names.extend(earlier.group_names(today.field))
  names.keys().sorted().flat_map(name => {
    group = GroupName { field: today.field, name }
    of_group(today.groups.get(name), earlier.group_past(today.field, name))
      .map(about => Complaint { ..about, group })
  })
}

// `today` is none if the group is absent.
fn of_group(today: Group?, past: GroupPast) -> List<Complaint> {
  var found = List<Complaint>()
  if size_complaint(today?.rows else 0, past) is some(about) { found.push(about) }
  if today is some(group) and group.rows >= groups.fewest_judged_rows {
    for name, field in group.fields { found.append(of_field(name, field, past.of_field(name))) }
  }

  found
}

fn size_complaint(rows: Size, past: GroupPast) -> Complaint? {
  recent = past.days.last_items(recent_files)
  if recent.any(day => day is none) { return none }
  fewest = try recent.filter_map(day => day?.rows).min()
  if 2 * rows >= fewest { return none }

  detail = "{rows.with_commas()}, where recent files had at least {fewest.with_commas()}"
  Complaint { kind: :few_rows, detail, evidence: if rows == 0 { :header } else { :last_row } }
}

fn of_field(name: Str, today: Field, past: [Field]) -> List<Complaint> {
  if past.is_empty() { return [] }
  judge.content_complaints(name, today, past).filter(about => has_enough_cells(about, today))
}

fn has_enough_cells(about: Complaint, field: Field) -> Bool {
  match about.evidence {
    :cells(:missing) => field.missing >= fewest_odd_cells
    :cells(:text) => field.text >= fewest_odd_cells
    :cells(:equal(placeholder)) => field.count_of(placeholder) >= fewest_odd_cells
    else => true
  }
}
