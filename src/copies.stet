// Decides when two files have the same figures, so that one is sent again or counts once.
import ./records { Field, Figures, Record }
import ./rounding
import ./runs { Run }

// They have the same figures.
pub spec fn is_copy(saved: Record, file: Record) -> Bool {
  saved.rows == file.rows
    and (every name, _ in saved.fields { file.fields.has(name) })
    and every name, field in file.fields {
      saved.fields.get(name) is some(kept) and has_same_figures(kept, field, file.rows)
    }
}

// Counts, extremes and runs match exactly, but for any run that an earlier version didn't save.
spec fn has_same_figures(kept: Field, field: Field, rows: Size) -> Bool {
  (kept.numbers, kept.missing, kept.text) == (field.numbers, field.missing, field.text)
    and kept.placeholders == field.placeholders
    and kept.runs?.overall == field.runs?.overall
    and (kept.runs?.ordinary is none or kept.runs?.ordinary == field.runs?.ordinary)
    and (kept.runs?.nonzero is none or kept.runs?.nonzero == field.runs?.nonzero)
    and match (kept.ordinary, field.ordinary) {
      (some(a), some(b)) =>
        (a.count, a.low, a.high) == (b.count, b.low, b.high) and rounding.explains(a, b, rows)
      else => kept.ordinary is none and field.ordinary is none
    }
}

// The names of the accepted files that have the record's figures, oldest first.
pub fn names_among(accepted: [Record], record: Record) -> List<Text> {
  claim result == accepted.filter(file => is_copy(file, record)).map(file => file.name)

  accepted.filter(file => files_match(file, record)).map(file => file.name)
}

// Their names, malformed rows and groups play no part.
pub fn files_match(saved: Record, file: Record) -> Bool {
  claim result == is_copy(saved, file)

  saved.rows == file.rows
    and saved.fields.all((name, _) => file.fields.has(name))
    and file.fields.all((name, field) => {
      saved.fields.get(name) is some(kept) and fields_match(kept, field, file.rows)
    })
}

fn fields_match(kept: Field, field: Field, rows: Size) -> Bool {
  claim result == has_same_figures(kept, field, rows)

  kept.numbers == field.numbers
    and kept.missing == field.missing
    and kept.text == field.text
    and kept.placeholders == field.placeholders
    and kept.runs?.overall == field.runs?.overall
    and matches_if_saved(kept.runs?.ordinary, field.runs?.ordinary)
    and matches_if_saved(kept.runs?.nonzero, field.runs?.nonzero)
    and figures_match(kept.ordinary, field.ordinary, rows)
}

// An earlier version may not have saved the run.
fn matches_if_saved(kept: Run?, found: Run?) -> Bool { kept is none or kept == found }

// Only the mean, spread and skew get an allowance for rounding.
fn figures_match(kept: Figures?, found: Figures?, rows: Size) -> Bool {
  (some(a), some(b)) = (kept, found) else return kept is none and found is none
  a.count == b.count and a.low == b.low and a.high == b.high and rounding.explains(a, b, rows)
}
