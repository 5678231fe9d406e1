// Complaints about a field's ordinary numbers.
import ./baseline { Baseline }
import ./complaint { Complaint, Kind, Wanted }
import ./records { Figures }
import ./units
import ./wording { rounded, two_places }

// One fault usually moves several figures, so this names only the one that explains the others.
pub fn complaint_about(name: Str, today: Figures, past: [Figures]) -> Complaint? {
  normal = try Baseline.of(past)
  if units.explanation(today, normal) is some(change) {
    detail = "looks like {change.wording} (mean {rounded(today.mean)}, usually {rounded(normal.mean.center)})"

    // A factor alone leaves a 0 as it was.
    wanted: Wanted = if change.offset == 0.0 { :nonzero } else { :between(today.low, today.high) }
    return about(name, :units, detail, wanted)
  }

  (least, most) = normal.limits(today)
  has_outliers = today.low < least or today.high > most

  // A few wild rows drag the mean along, but by less than they widen the spread.
  shift = today.mean - normal.mean.center
  if not normal.allows_mean(today) and (not has_outliers or shift.abs() >= today.spread) {
    detail = "{rounded(today.mean)}, usually {rounded(normal.mean.center)}"
    return about(name, :mean, detail, tail(today, 1.0, is_upper: shift > 0.0))
  }

  if has_outliers {
    detail =
      "runs from {today.low} to {today.high}, and accepted files from {normal.low} to {normal.high}"
    return about(name, :outliers, detail, :outside(least, most))
  }

  if not normal.allows_spread(today) {
    detail = "{rounded(today.spread)}, usually {rounded(normal.spread.center)}"
    wanted: Wanted = if today.spread > normal.spread.center {
      tail(today, 2.0, is_upper: today.skew >= 0.0)
    } else {
      :between(today.low, today.high)
    }

    return about(name, :spread, detail, wanted)
  }

  if not normal.allows_skew(today) {
    detail = "{two_places(today.skew)}, usually {two_places(normal.skew.center)}"
    return about(name, :skew, detail, tail(today, 2.0, is_upper: today.skew > normal.skew.center))
  }

  none
}

// The numbers that are this many spreads from the mean on one side, or else the extreme there.
fn tail(today: Figures, spreads: F64, is_upper: Bool) -> Wanted {
  if is_upper {
    :between(min(today.mean + spreads * today.spread, today.high), today.high)
  } else {
    :between(today.low, max(today.mean - spreads * today.spread, today.low))
  }
}

fn about(name: Str, kind: Kind, detail: Str, wanted: Wanted) -> Complaint {
  Complaint { kind, detail, evidence: :cells(wanted), field: name }
}
