// Today's file, as it's judged. It has the figures that may be kept, and what only matters today.
import ./groups { Groups }
import ./placeholders { Neighbors }
import ./profile { Column, Profile }
import ./records { Field, Figures, Group, Grouping, Record }

pub data DeliveredField { kept: Field, neighbors: Neighbors }

// It doesn't have the field that names it.
pub data DeliveredGroup { rows: Size, fields: Map<Text, DeliveredField> }

// The groups that the file's rows fall into by this field.
pub data DeliveredGrouping { field: Text, groups: Map<Text, DeliveredGroup> }

pub data Delivery {
  name: Text,
  rows: Size,
  bad_rows: Size,
  fields: Map<Text, DeliveredField>,
  by: DeliveredGrouping? = none,
}

spec fn are_distinct(names: [Text]) -> Bool {
  every j, name in names {
    every i in 0..j { names[i] != name }
  }
}

// Each column's figures are under its own name.
spec fn has_columns(fields: Map<Text, DeliveredField>, names: [Text], columns: [Column]) -> Bool {
  columns.size <= names.size and every at, column in columns {
    fields.get(names[at]) is some(field) and field.has_figures_of(column)
  }
}

spec fn DeliveredField.has_figures_of(self, column: Column) -> Bool {
  (all, rest) = (column.summary.tally, column.ordinary.tally)
  identical(@neighbors, column.neighbors)
    and @kept.numbers == all.numbers
    and @kept.missing == all.missing
    and @kept.text == all.text
    and identical(@kept.runs, column.runs?.longest)
    and identical(@kept.placeholders, column.sightings)
    and match (@kept.ordinary, column.ordinary.shape, rest.lowest, rest.highest) {
      (some(figures), some(shape), some(low), some(high)) => figures.count == rest.numbers
        and identical((figures.low, figures.high), (low.value, high.value))
        and identical(
          (figures.mean, figures.spread, figures.skew),
          (shape.mean, shape.spread, shape.skew),
        )
      else => @kept.ordinary is none and rest.numbers == 0
    }
}

pub fn Delivery.of(name: Str, column_names: [Text], found: Profile, grouped: Groups?) -> Delivery {
  claim result.name == name and result.rows == found.rows and result.bad_rows == found.bad_rows
  claim if are_distinct(column_names) { has_columns(result.fields, column_names, found.columns) }
  claim identical(result.by, grouped.map(all => DeliveredGrouping.of(column_names, all)))

  Delivery {
    name,
    rows: found.rows,
    bad_rows: found.bad_rows,
    fields: fields_of(column_names, found),
    by: grouped.map(all => DeliveredGrouping.of(column_names, all)),
  }
}

// It has each column's figures under that column's name, but for the one that names the groups.
spec fn DeliveredGroup.has_figures_of(self, found: Profile, names: [Text], by: Str) -> Bool {
  @rows == found.rows and not @fields.has(by) and every at, column in found.columns {
    names.get(at) is some(name)
      and (name == by or (@fields.get(name) is some(field) and field.has_figures_of(column)))
  }
}

fn DeliveredGrouping.of(column_names: [Text], all: Groups) -> DeliveredGrouping {
  claim result.field == all.field and every name, _ in result.groups { all.by_name.has(name) }
  claim if are_distinct(column_names) {
    every name, found in all.by_name {
      result.groups.get(name) is some(group)
        and group.has_figures_of(found, column_names, all.field)
    }
  }

  var by_name = Map<Text, DeliveredGroup>()
  names = all.by_name.keys().sorted()
  for at, name in names {
    invariant if are_distinct(column_names) {
      every each in names[..at] {
        all.by_name.get(each) is some(own)
          and by_name.get(each) is some(group)
          and group.has_figures_of(own, column_names, all.field)
      }
    }

    found = all.by_name.get(name) else panic("it's one of the keys")
    by_name[name] = DeliveredGroup.of(column_names, found, all.field)
  }

  DeliveredGrouping { field: all.field, groups: by_name }
}

fn DeliveredGroup.of(column_names: [Text], found: Profile, by: Str) -> DeliveredGroup {
  claim if are_distinct(column_names) { result.has_figures_of(found, column_names, by) }

  var fields = fields_of(column_names, found)
  fields.retain((name, _) => name != by)
  DeliveredGroup { rows: found.rows, fields }
}

fn fields_of(column_names: [Text], found: Profile) -> Map<Text, DeliveredField> {
  claim if are_distinct(column_names) { has_columns(result, column_names, found.columns) }

  var fields = Map<Text, DeliveredField>()
  for at, column in found.columns {
    invariant if are_distinct(column_names) {
      has_columns(fields, column_names, found.columns[..at])
    }

    fields[column_names[at]] = DeliveredField.of(column)
  }

  fields
}

pub fn DeliveredField.of(column: Column) -> DeliveredField {
  tally = column.summary.tally
  kept = Field {
    numbers: tally.numbers,
    missing: tally.missing,
    text: tally.text,
    runs: column.runs?.longest,
    placeholders: column.sightings,
    ordinary: ordinary_figures(column),
  }

  DeliveredField { kept, neighbors: column.neighbors }
}

fn ordinary_figures(column: Column) -> Figures? {
  tally = column.ordinary.tally
  shape = try column.ordinary.shape
  Figures {
    count: tally.numbers,
    low: (try tally.lowest).value,
    high: (try tally.highest).value,
    mean: shape.mean,
    spread: shape.spread,
    skew: shape.skew,
  }
}

pub fn Delivery.ungrouped(self) -> Delivery { Delivery { ..self, by: none } }

// It has just the same fields, each with its own figures.
spec fn are_kept(saved: Map<Text, Field>, fields: Map<Text, DeliveredField>) -> Bool {
  (every name, _ in saved { fields.has(name) })
    and every name, field in fields { identical(saved.get(name), some(field.kept)) }
}

// It has just the same groups, each with its own rows and fields.
spec fn are_groups_kept(saved: Grouping, today: DeliveredGrouping) -> Bool {
  saved.field == today.field
    and (every name, _ in saved.groups { today.groups.has(name) })
    and every name, group in today.groups {
      saved.groups.get(name) is some(own)
        and own.rows == group.rows
        and are_kept(own.fields, group.fields)
    }
}

// All of its fields and groups, less what only matters today.
pub fn Delivery.into_record(take self) -> Record {
  claim (result.name, result.rows, result.bad_rows) == (old @name, old @rows, old @bad_rows)
  claim are_kept(result.fields, old @fields)
  claim match (result.by, old @by) {
    (some(saved), some(today)) => are_groups_kept(saved, today)
    else => result.by is none and old @by is none
  }

  Delivery { name, rows, bad_rows, fields, by } = take self
  var grouping: Grouping? = none
  if take by is some(today) { grouping = into_grouping(today) }
  Record { name, rows, bad_rows, fields: without_neighbors(fields), by: grouping }
}

fn into_grouping(take today: DeliveredGrouping) -> Grouping {
  claim are_groups_kept(result, old today)

  var by_name = Map<Text, Group>()
  for name, group in take today.groups {
    // allow(slow-guard): it's one pass over the group's fields.
    by_name.put(name, Group { rows: group.rows, fields: without_neighbors(take group.fields) })
  }

  Grouping { field: today.field, groups: by_name }
}

fn without_neighbors(take fields: Map<Text, DeliveredField>) -> Map<Text, Field> {
  claim are_kept(result, old fields)

  var kept = Map<Text, Field>()
  for name, field in take fields { kept.put(name, take field.kept) }
  kept
}
