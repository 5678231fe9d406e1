// The figures of each group, which is the good rows that have the same name in some field.
//
// They take a pass of their own, in coarser pieces than the whole file's. Those can't change size,
// and have too few rows of each group to be worth folding.
import ./export { Export }
import ./grid
import ./piece { Piece }
import ./profile { Profile }

const max_groups = 1000

// A group with fewer rows is neither judged nor saved.
pub const fewest_judged_rows = 20

pub type CannotGroup = no_field(Text) | too_many(Text)

CannotGroup is Shown {
  fn text(self) -> Text {
    match self {
      :no_field(field) => "the header row has no field named {field}"
      :too_many(field) => "{field} has over {max_groups.with_commas()} groups"
    }
  }
}

pub data Groups { field: Text, by_name: Map<Text, Profile> }

pub fn Groups.of(source: Export, field: Str) -> Groups {
  column = source.names.find_where(name => name == field) else fail CannotGroup.no_field(field)
  (whole, _) = source.fold(
    some(Split { by_name: Map(), next_row: 2 }),
    (edit piece) => of_piece(edit piece, column),
    (edit whole, take part) => { whole = joined(whole.take(), part) },
    grain: :coarse,
  )

  found = whole else fail CannotGroup.too_many(field)
  Groups { field, by_name: found.by_name }
}

// The groups in some lines of the file. It's none if there are too many.
data Split { by_name: Map<Text, Profile>, next_row: Size }

fn of_piece(edit piece: Piece, column: Size) -> Split? {
  piece.read_columns()
  split(piece, piece.names(column))
}

// `places` are just those that have this name, in order.
spec fn are_places_of(places: [Int], name: Str, names: [Text]) -> Bool {
  grid.are_in_order(places, names.size)
    and every place, each in names { places.has(place) == (each == name) }
}

fn places_by_name(names: [Text]) -> Map<Text, List<Int>> {
  claim every name: Text { result.has(name) == (name != "" and names.has(name)) }
  claim every name, places in result { are_places_of(places, name, names) }

  var found = Map<Text, List<Int>>()
  for place, name in names {
    invariant every each: Text { found.has(each) == (each != "" and names[..place].has(each)) }
    invariant every each, places in found { are_places_of(places, each, names[..place]) }

    if name != "" { found.get_or_insert(name, []).push(place) }
  }

  found
}

// `names` has each good row's group.
fn split(piece: Piece, names: [Text]) -> Split? {
  require names.size == piece.grid.rows.size
  claim (result is none) == (places_by_name(names).size > 1000)
  claim if result is some(found) {
    found.next_row == piece.grid.lines
      and (every name, _ in found.by_name { places_by_name(names).has(name) })
      and every name, places in places_by_name(names) {
        found.by_name.get(name) is some(group) and group.is_of_some(piece, places)
      }
  }

  members = places_by_name(names)
  if members.size > max_groups { return none }

  var by_name = Map<Text, Profile>()
  for name, places in members { by_name[name] = Profile.of_some(piece, places) }
  Split { by_name, next_row: piece.grid.lines }
}

fn joined(take earlier: Split?, later: Split?) -> Split? {
  var whole = try earlier
  whole.add(try later)
  if whole.by_name.size > max_groups { none } else { whole }
}

// `later` numbers its rows from 0, which becomes this one's `next_row`.
fn Split.add(edit self, later: Split) {
  claim @next_row == old @next_row + later.next_row

  // Each group goes on with its own rows, and the others are left alone.
  claim every name, part in later.by_name {
    earlier = (old @by_name).get(name) else Profile.of_header(part.columns.size)
    @by_name.get(name) is some(group) and group.continues(earlier, part, old @next_row)
  }

  claim every name: Text {
    later.by_name.has(name) or identical(@by_name.get(name), (old @by_name).get(name))
  }

  for name, part in later.by_name {
    invariant every each, own in later.by_name {
      earlier = (old @by_name).get(each) else Profile.of_header(own.columns.size)
      _rest.has(each)
        or (@by_name.get(each) is some(done) and done.continues(earlier, own, @next_row))
    }

    invariant every each: Text {
      (later.by_name.has(each) and not _rest.has(each))
        or identical(@by_name.get(each), (old @by_name).get(each))
    }

    edit group = @by_name.get_or_insert_by(name, () => Profile.of_header(part.columns.size))
    group.add_from(@next_row, part)
  }

  @next_row += later.next_row
}
