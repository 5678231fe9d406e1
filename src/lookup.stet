// Looks up a field's or a group's past in the accepted files.
import ./records { Field, Group, Record }

pub fn has_field(accepted: [Record], name: Str) -> Bool {
  accepted.any(file => file.fields.has(name))
}

pub fn field_names(accepted: [Record]) -> List<Text> {
  claim every name: Text {
    result.has(name) == any file in accepted { file.fields.has(name) }
  }

  Set.of(accepted.flat_map(file => file.fields.keys())).keys()
}

// The field in each accepted file that has it.
pub fn field_past(accepted: [Record], name: Str) -> List<Field> {
  claim result.size == accepted.count(file => file.fields.has(name))
  claim every file in accepted {
    file.fields.get(name) is not some(field) or any day in result { identical(day, field) }
  }

  claim every day in result {
    any file in accepted { identical(file.fields.get(name), some(day)) }
  }

  accepted.filter_map(file => file.fields.get(name))
}

// The groups by this field that any accepted file has saved.
pub fn group_names(accepted: [Record], field: Str) -> List<Text> {
  claim every name: Text {
    result.has(name) == any file in accepted {
      file.by is some(grouping) and grouping.field == field and grouping.groups.has(name)
    }
  }

  Set.of(accepted.flat_map(file => file.group_names(field))).keys()
}

// A group in each accepted file that was checked by its field, oldest first. It's none in those
// that didn't save it.
pub data GroupPast { days: List<Group?> }

pub fn group_past(accepted: [Record], field: Str, name: Str) -> GroupPast {
  claim identical(
    result.days,
    accepted.filter(file => file.by?.field == field).map(file => file.by?.groups.get(name)),
  )

  var days = List<Group?>()
  for file in accepted {
    if file.by is some(grouping) and grouping.field == field {
      days.push(grouping.groups.get(name))
    }
  }

  GroupPast { days }
}

pub fn GroupPast.of_field(self, name: Str) -> List<Field> {
  claim identical(result, @days.filter_map(day => day?.fields.get(name)))

  @days.filter_map(day => (try day).fields.get(name))
}
