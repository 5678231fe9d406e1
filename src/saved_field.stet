// A field as history.json spells it, which can't change. That file began with one run for each
// field. The other two came later, and each is only written if it isn't the run before it.
part of records

pub data SavedField {
  numbers: Size,
  missing: Size,
  text: Size,
  longest_run: Run?,
  hidden_run: Run? = none,   // The longest ordinary run, if `longest_run` is a placeholder's.
  nonzero_run: Run? = none,  // The longest ordinary run that isn't of 0, if the longest one is.
  placeholders: List<Sighting>,
  ordinary: Figures?,
} where placeholders.sum(each => i128(each.count)) <= numbers, "has contents that aren't allowed"

pub Field is StandIn {
  fn stand_in(self) -> SavedField { SavedField.of(self) }
  fn from_stand_in(take saved: SavedField) -> Field? { saved.field() }
}

// It has the field's figures, and each of its runs unless that's the one before.
spec fn SavedField.spells(self, field: Field) -> Bool {
  (@numbers, @missing, @text) == (field.numbers, field.missing, field.text)
    and identical((@placeholders, @ordinary), (field.placeholders, field.ordinary))
    and identical(@longest_run, field.runs?.overall)
    and identical(@hidden_run, match field.runs {
      some(longest) if not longest.overall.is_ordinary() => longest.ordinary
      else => none
    })
    and identical(@nonzero_run, match field.runs {
      some(longest) if longest.ordinary is none or longest.ordinary?.value == 0.0 => longest.nonzero
      else => none
    })
}

fn SavedField.of(field: Field) -> SavedField {
  claim result.spells(field)

  (overall, ordinary) = (field.runs?.overall, field.runs?.ordinary)
  SavedField {
    numbers: field.numbers,
    missing: field.missing,
    text: field.text,
    longest_run: overall,
    hidden_run: if is_ordinary(overall) { none } else { ordinary },
    nonzero_run: if is_nonzero(ordinary) { none } else { field.runs?.nonzero },
    placeholders: field.placeholders,
    ordinary: field.ordinary,
  }
}

// No version has written a run that the one before it leaves no need for.
spec fn SavedField.is_well_formed(self) -> Bool {
  match @longest_run {
    none => @hidden_run is none and @nonzero_run is none
    some(run) if run.is_ordinary() =>
      @hidden_run is none and (@nonzero_run is none or run.value == 0.0)
    else => @nonzero_run is none or @hidden_run is none or @hidden_run?.value == 0.0
  }
}

fn SavedField.field(take self) -> Field {
  claim if (old self).is_well_formed() { (old self).spells(result) }

  // A run that's left out is the one before it, if that's of the right kind.
  claim if result.runs is some(longest) {
    (not longest.overall.is_ordinary() or identical(longest.ordinary, some(longest.overall)))
      and (longest.ordinary is not some(run)
        or run.value == 0.0
        or identical(longest.nonzero, some(run)))
  }

  ordinary = if is_ordinary(@longest_run) { @longest_run } else { @hidden_run }
  nonzero = if is_nonzero(ordinary) { ordinary } else { @nonzero_run }

  // allow(slow-guard): a field has few placeholders, and usually none.
  Field {
    numbers: @numbers,
    missing: @missing,
    text: @text,
    runs: @longest_run.map(overall => Longest { overall, ordinary, nonzero }),
    placeholders: take @placeholders,
    ordinary: @ordinary,
  }
}

fn is_ordinary(run: Run?) -> Bool { run is some(found) and found.is_ordinary() }
fn is_nonzero(run: Run?) -> Bool { run is some(found) and found.value != 0.0 }
