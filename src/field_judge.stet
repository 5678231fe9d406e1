// Decides what's wrong with one field, of the whole file or of a group, given its own past.
import ./complaint { Complaint }
import ./delivery { DeliveredField }
import ./drift
import ./oddities
import ./records { Field }

// It takes `fewest_odd_cells` to draw a complaint of missing values, of text or of one placeholder.
pub fn content_complaints(
  name: Str,
  today: DeliveredField,
  past: [Field],
  fewest_odd_cells: Int = 1,
) -> List<Complaint> {
  claim every about in result { about.field == name and about.group is none }

  var found = oddities.complaints(name, today.kept, today.neighbors, past, fewest_odd_cells)

  // A stuck value drags the other figures with it.
  if today.kept.ordinary is some(figures) and not found.any(about => about.kind is :stuck) {
    past_figures = past.filter_map(day => day.ordinary)
    if drift.complaint_about(name, figures, past_figures) is some(about) { found.push(about) }
  }

  found
}
