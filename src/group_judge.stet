// Decides what's wrong with a file's groups. Each is judged only on its own rows and history.
import ./complaint { Complaint, GroupName }
import ./delivery { Field, Group, Grouping }
import ./groups
import ./history { GroupPast, History }
import ./judge

// Among many groups, some will have a few odd cells every day.
const fewest_odd_cells = 5

// Every complaint, before any is waived.
pub fn faults(today: Grouping, earlier: History) -> List<Complaint> {
  today.groups.keys().sorted().flat_map(name => {
    group = GroupName { field: today.field, name }
    of_group(today.groups.get(name), earlier.group_past(today.field, name))
      .map(about => Complaint { ..about, group })
  })
}

fn of_group(today: Group?, past: GroupPast) -> List<Complaint> {
  var found = List<Complaint>()
  if today is some(group) and group.rows >= groups.fewest_judged_rows {
    for name, field in group.fields { found.append(of_field(name, field, past.of_field(name))) }
  }

  found
}

fn of_field(name: Str, today: Field, past: [Field]) -> List<Complaint> {
  if past.is_empty() { return [] }
  judge.content_complaints(name, today, past).filter(about => has_enough_cells(about, today))
}

fn has_enough_cells(about: Complaint, field: Field) -> Bool {
  match about.evidence {
    :cells(:missing) => field.missing >= fewest_odd_cells
    :cells(:text) => field.text >= fewest_odd_cells
    :cells(:equal(placeholder)) => field.count_of(placeholder) >= fewest_odd_cells
    else => true
  }
}
