// Decides what's wrong with a file's groups. Each is judged only on its own rows and history.
import ./complaint { Complaint, GroupName, is_among }
import ./delivery { DeliveredField, DeliveredGroup, DeliveredGrouping }
import ./field_judge
import ./groups
import ./history { History }
import ./lookup { GroupPast }
import ./records { Field }

// Among many groups, some will have a few odd cells every day.
const fewest_odd_cells = 5

// A group is regular if this many of the latest files that were checked by its field all saved it.
const recent_files = 7

// Every complaint, before any is waived.
pub fn group_faults(today: DeliveredGrouping, earlier: History) -> List<Complaint> {
  claim every about: Complaint { is_among(about, result) == is_drawn(about, today, earlier) }

  claim every name: Text {
    not is_group_short(name, today, earlier) or any about in result { calls_short(about, name) }
  }

  var found = List<Complaint>()
  names = names_in(today, earlier)
  for at, name in names {
    invariant every about: Complaint {
      is_among(about, found)
        == (is_drawn(about, today, earlier)
          and about.group is some(its)
          and names[..at].has(its.name))
    }

    invariant every each in names[..at] {
      not is_group_short(each, today, earlier) or any about in found { calls_short(about, each) }
    }

    group = GroupName { field: today.field, name }
    found.append(
      of_group(
        group,
        today.groups.get(name),
        lookup.group_past(earlier.accepted, today.field, name),
      )
    )
  }

  found
}

spec fn calls_short(about: Complaint, name: Str) -> Bool {
  about.kind is :few_rows and about.field is none and about.group?.name == name
}

// Today's groups and the saved ones, in order.
fn names_in(today: DeliveredGrouping, earlier: History) -> List<Text> {
  claim every name: Text {
    result.has(name)
      or (not today.groups.has(name)
        and every day in lookup.group_past(earlier.accepted, today.field, name).days {
          day is none
        })
  }

  claim every name: Text { result.has(name) or not is_group_short(name, today, earlier) }

  Set.of(today.groups.keys() + lookup.group_names(earlier.accepted, today.field)).keys().sorted()
}

// The group that it names draws it, given nothing but its own figures and its own past.
pub spec fn is_drawn(about: Complaint, today: DeliveredGrouping, earlier: History) -> Bool {
  about.group is some(group)
    and group.field == today.field
    and is_among(
      about,
      of_group(
        group,
        today.groups.get(group.name),
        lookup.group_past(earlier.accepted, group.field, group.name),
      ),
    )
}

// `today` is none if the group is absent.
pub fn of_group(group: GroupName, today: DeliveredGroup?, past: GroupPast) -> List<Complaint> {
  claim every about in result { about.group == group }
  claim has_shrunk(today, past)
    == any about in result { about.field is none and about.kind is :few_rows }

  // Any other is about a field that has a past, in a group of 20 rows or more.
  claim every about in result {
    match about.field {
      none => about.kind is :few_rows
      some(name) => today is some(own) and own.rows >= 20 and not past.of_field(name).is_empty()
    }
  }

  var found = List<Complaint>()
  if group_size_complaint(today, past) is some(about) { found.push(about) }
  if today is some(own) and own.rows >= groups.fewest_judged_rows {
    found.append(group_field_complaints(own, past))
  }

  found.map(about => Complaint { ..about, group })
}

pub spec fn is_group_short(name: Str, today: DeliveredGrouping, earlier: History) -> Bool {
  has_shrunk(today.groups.get(name), lookup.group_past(earlier.accepted, today.field, name))
}

// Each of the last seven files saved it, or each of fewer, and with over twice today's rows.
spec fn has_shrunk(today: DeliveredGroup?, past: GroupPast) -> Bool {
  not past.days.is_empty() and every at, day in past.days {
    at < past.days.size - 7 or (day is some(saved) and saved.rows > 2 * (today?.rows else 0))
  }
}

fn group_size_complaint(today: DeliveredGroup?, past: GroupPast) -> Complaint? {
  claim (result is not none) == has_shrunk(today, past)
  claim if result is some(about) { about.kind is :few_rows and about.field is none }

  rows = today?.rows else 0
  recent = past.days.last_items(recent_files)
  if recent.any(day => day is none) { return none }
  fewest = try recent.filter_map(day => day?.rows).min()
  if 2 * rows >= fewest { return none }

  detail = "{rows.with_commas()}, where recent files had at least {fewest.with_commas()}"
  Complaint { kind: :few_rows, detail, evidence: if rows == 0 { :header } else { :last_row } }
}

fn group_field_complaints(today: DeliveredGroup, past: GroupPast) -> List<Complaint> {
  claim every about in result {
    about.field is some(name) and not past.of_field(name).is_empty()
  }

  var found = List<Complaint>()
  for name, field in today.fields { found.append(of_field(name, field, past.of_field(name))) }
  found
}

fn of_field(name: Str, today: DeliveredField, past: [Field]) -> List<Complaint> {
  claim every about in result { about.field == name and not past.is_empty() }

  if past.is_empty() { return [] }
  field_judge.content_complaints(name, today, past, fewest_odd_cells)
}
