// Gathers the complaints about a file and its groups, less any that are waived. A file that draws
// none is accepted.
import ./complaint { Complaint, is_among }
import ./delivery { Delivery }
import ./file_judge { file_faults, is_faulty, is_file_long, is_file_short, is_stale }
import ./group_judge { group_faults, is_group_short }
import ./history { History }
import ./keeping
import ./lookup
import ./records { Record }

// What a check has been asked to let through.
pub data Waivers {
  ignored: List<Text> = [],
  relearned: List<Text> = [],
  relearned_groups: List<Text> = [],
  allow_size: Bool = false,
  allow_repeat: Bool = false,
}

fn Waivers.exempts(self, name: Str) -> Bool {
  claim result == (@ignored + @relearned).has(name)

  @ignored.has(name) or @relearned.has(name)
}

fn Waivers.waives(self, about: Complaint) -> Bool {
  if about.group is some(group) and @relearned_groups.has(group.name) { return true }
  if about.field is some(name) { return @exempts(name) }
  match about.kind {
    :few_rows | :many_rows => @allow_size
    :sent_again => @allow_repeat
    else => false
  }
}

pub fn complaints(
  today: Delivery,
  earlier: History,
  waived: Waivers = Waivers {},
) -> List<Complaint> {
  // An empty or broken file is never accepted, whatever the history holds.
  claim if today.rows == 0 or today.bad_rows > 0 { not result.is_empty() }

  // Nor is one that's much smaller or larger than every accepted file, unless that's allowed.
  claim if (is_file_short(today, earlier) or is_file_long(today, earlier))
      and not waived.allow_size {
    not result.is_empty()
  }

  // Nor is one that's sent again, unless that's allowed.
  claim if is_stale(
    keeping.kept_part(
      today.ungrouped().into_record().without(waived.ignored),
      earlier.accepted,
      waived.relearned,
    ),
    earlier,
  ) and not waived.allow_repeat {
    not result.is_empty()
  }

  // A field that's named draws no complaint, and every other has to pass for a file to be accepted.
  claim every about in result { about.field is not some(name) or not waived.exempts(name) }
  claim if result.is_empty() {
    every name, field in today.fields {
      waived.exempts(name) or not is_faulty(name, field, earlier)
    }
  }

  claim if result.is_empty() {
    every name in lookup.field_names(earlier.accepted) {
      waived.exempts(name) or today.fields.has(name)
    }
  }

  // The whole file draws the complaints that it would without its groups.
  claim every about: Complaint {
    about.group is not none
      or is_among(about, result)
        == (is_among(
          about,
          file_faults(today.ungrouped(), as_saved(today, earlier, waived), earlier),
        ) and not waived.waives(about))
  }

  // A group draws just the complaints that its own figures and past give, but for any that's
  // waived.
  claim every about: Complaint {
    about.group is not some(group)
      or is_among(about, result)
        == (today.by is some(grouping)
          and group_judge.is_drawn(about, grouping, earlier)
          and not waived.relearned_groups.has(group.name)
          and not is_allowed(about, waived)
          and (about.field is not some(name) or not waived.exempts(name)))
  }

  // A regular group can't go missing, or lose over half of its rows, unless that's allowed.
  claim if result.is_empty() and today.by is some(grouping) and not waived.allow_size {
    every name: Text {
      waived.relearned_groups.has(name) or not is_group_short(name, grouping, earlier)
    }
  }

  var found = file_faults(today.ungrouped(), as_saved(today, earlier, waived), earlier)
  if today.by is some(grouping) { found.append(group_faults(grouping, earlier)) }
  found.filter(about => not waived.waives(about))
}

// The whole file's figures, as they'd be saved if it were accepted.
fn as_saved(today: Delivery, earlier: History, waived: Waivers) -> Record {
  record = today.ungrouped().into_record().without(waived.ignored)
  keeping.kept_part(record, earlier.accepted, waived.relearned)
}

// Groups only add complaints of their own, whichever of them are relearned.
pub proof fn groups_let_nothing_in(today: Delivery, earlier: History, waived: Waivers) {
  spec without = Waivers { ..waived, relearned_groups: [] }
  claim if complaints(today.ungrouped(), earlier, without) returns alone
      and complaints(today, earlier, waived) returns grouped {
    every about: Complaint {
      is_among(about, alone) == (is_among(about, grouped) and about.group is none)
    }
  }
}

// Each of the two options takes away its own complaints, and leaves the rest as they are.
pub proof fn options_waive_only_their_own(today: Delivery, earlier: History, waived: Waivers) {
  spec without = Waivers { ..waived, allow_size: false, allow_repeat: false }
  claim every about: Complaint {
    is_among(about, complaints(today, earlier, waived))
      == (is_among(about, complaints(today, earlier, without)) and not is_allowed(about, waived))
  }
}

spec fn is_allowed(about: Complaint, waived: Waivers) -> Bool {
  about.field is none
    and ((waived.allow_size and about.kind is :few_rows | :many_rows)
      or (waived.allow_repeat and about.kind is :sent_again))
}
