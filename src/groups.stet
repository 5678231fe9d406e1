// The figures of each group, which is the good rows that have the same name in some field.
//
// They take a pass of their own, in coarser pieces than the whole file's. Those can't change size,
// and have too few rows of each group to be worth folding.
import ./export { Export }
import ./piece { Piece }
import ./profile { Profile }

const max_groups = 1000

// A group with fewer rows is neither judged nor saved.
pub const fewest_judged_rows = 20

pub type CannotGroup = no_field(Text) | too_many(Text)

CannotGroup is Shown {
  fn text(self) -> Text {
    match self {
      :no_field(field) => "the header row has no field named {field}"
      :too_many(field) => "{field} has over {max_groups.with_commas()} groups"
    }
  }
}

pub data Groups { field: Text, by_name: Map<Text, Profile> }

pub fn Groups.of(source: Export, field: Str) -> Groups {
  column = source.names.find_where(name => name == field) else fail CannotGroup.no_field(field)
  (whole, _) = source.fold(
    some(Split { by_name: Map(), next_row: 2 }),
    (edit piece) => of_piece(edit piece, column),
    (edit whole, take part) => { whole = joined(whole.take(), part) },
    grain: :coarse,
  )

  found = whole else fail CannotGroup.too_many(field)
  Groups { field, by_name: found.by_name }
}

// The groups in some lines of the file. It's none if there are too many.
data Split { by_name: Map<Text, Profile>, next_row: Size }

fn of_piece(edit piece: Piece, column: Size) -> Split? {
  names = piece.names(column)
  var members = List.filled_by(names.size, place => place).group_by(place => names[place])
  members.retain((name, _) => not name.is_empty())
  if members.size > max_groups { return none }

  piece.read_columns()
  var by_name = Map<Text, Profile>()
  for name, places in members { by_name[name] = Profile.of_some(piece, places) }
  Split { by_name, next_row: piece.grid.lines }
}

fn joined(take earlier: Split?, take later: Split?) -> Split? {
  var whole = try earlier
  whole.add(try later)
  if whole.by_name.size > max_groups { none } else { whole }
}

// `later` numbers its rows from 0, which becomes this one's `next_row`.
fn Split.add(edit self, take later: Split) {
  for name, part in take later.by_name {
    edit group = @by_name.get_or_insert_by(name, () => Profile.of_header(part.columns.size))
    group.skip_to(@next_row)
    group.add(part)
  }

  @next_row += later.next_row
}
