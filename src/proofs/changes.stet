// The lemmas behind the claims of changes.stet.
part of changes

// Whether heads have been lifted out of some zones, which now hold only pinned and picked heads.
spec fn is_cleared(before: Plan, after: Plan, picked: [Size]) -> Bool {
  keeps_other_heads(before, after, picked) and every i, was in before.entries {
    if after.entries[i].zone is not none {
      picked.has(i) or after.entries[i].zone == was.zone
    } else if was.zone is not none {
      not picked.has(i) and every j, other in after.entries {
        if other.zone == was.zone { picked.has(j) or before.entries[j].is_pinned }
      }
    }
  }
}

spec fn is_crowded_out(index: Int, before: Plan, after: Plan, picked: [Size]) -> Bool {
  after.entries.size == before.entries.size
    and before.entries.get(index) is some(was)
    and was.zone is some(zone)
    and not fits(after.limits, ahead_of(index, before, after, picked), zone, was.head)
}

// Whether each head that `fewer` has in the zone is there in `more` too.
spec fn is_part(fewer: [Entry], more: [Entry], zone: Zone) -> Bool {
  fewer.size <= more.size and every i, entry in fewer {
    if entry.zone == zone { more[i].zone == zone and more[i].head == entry.head }
  }
}

proof fn flow_grows(fewer: [Entry], more: [Entry], zone: Zone) {
  require is_part(fewer, more, zone)
  claim total_flow(fewer, zone) <= total_flow(more, zone)
  decreases more.size

  if more.size > 0 {
    flow_grows(fewer[..min(fewer.size, more.size - 1)], more[..more.size - 1], zone)
  }
}

// A head that doesn't fit with some heads doesn't fit with more.
proof fn crowding_grows(limits: Limits, fewer: [Entry], more: [Entry], zone: Zone, head: Head) {
  require is_part(fewer, more, zone) and not fits(limits, fewer, zone, head)
  claim not fits(limits, more, zone, head)

  flow_grows(fewer, more, zone)  // More heads draw more, and have more rates to match.
}

proof fn stays_crowded_out(index: Int, before: Plan, earlier: Plan, later: Plan, picked: [Size]) {
  require is_crowded_out(index, before, earlier, picked) and placing.only_places(earlier, later)
  claim is_crowded_out(index, before, later, picked)

  was = before.entries[index]
  if was.zone is some(zone) {
    crowding_grows(
      later.limits,
      ahead_of(index, before, earlier, picked),
      ahead_of(index, before, later, picked),
      zone,
      was.head,
    )
  }
}

// Whether the plans differ only in the pins of the picked heads.
spec fn only_repins(before: Plan, after: Plan, picked: [Size]) -> Bool {
  after.limits == before.limits
    and has_same_heads(before, after)
    and every i, was in before.entries {
      after.entries[i].zone == was.zone and (picked.has(i) or after.entries[i] == was)
    }
}

proof fn stays_true(reason: placing.Reason, before: Plan, after: Plan, picked: [Size], head: Head) {
  require only_repins(before, after, picked) and placing.is_true(reason, before, head)
  claim placing.is_true(reason, after, head)

  prove every zone: Zone {
    placing.is_match(after, zone, head) == placing.is_match(before, zone, head)
  }

  prove every zone: Zone {
    total_flow(before.entries, zone) <= total_flow(after.entries, zone)
  }
}

proof fn pins_move_nothing(before: Plan, loose: Plan, moved: Plan, after: Plan, picked: [Size]) {
  require only_repins(before, loose, picked) and only_repins(moved, after, picked)
  require moves_only_misfits(loose, moved, picked)
  claim moves_only_misfits(before, after, picked)

  prove every i, was in before.entries {
    if is_crowded_out(i, loose, moved, picked) { is_crowded_out(i, before, after, picked) }
  } by {
    if was.zone is some(zone) {
      crowding_grows(
        after.limits,
        ahead_of(i, loose, moved, picked),
        ahead_of(i, before, after, picked),
        zone,
        was.head,
      )
    }
  }

  prove every entry in moved.entries {
    every reason: placing.Reason {
      if placing.is_true(reason, moved, entry.head) { placing.is_true(reason, after, entry.head) }
    }
  } by {
    stays_true(reason, moved, after, picked, entry.head)
  }
}

// A head fits in its zone with any of the others that are there.
proof fn fits_with_fewer(whole: Plan, fewer: [Entry], index: Size, zone: Zone) {
  require is_part(fewer, whole.entries, zone) and index < fewer.size
  require fewer[index].zone is none and whole.entries[index].zone == zone
  claim fits(whole.limits, fewer, zone, whole.entries[index].head)

  flow_grows(fewer.with_item_at(index, whole.entries[index]), whole.entries, zone)
}

// If a head doesn't fit in a zone, no plan has it there along with the heads that are there now.
proof fn no_plan_has(plan: Plan, index: Size, zone: Zone) {
  require index < plan.entries.size and plan.entries[index].zone is none
  require not fits(plan.limits, plan.entries, zone, plan.entries[index].head)
  claim every other: Plan {
    if other.limits == plan.limits
        and is_part(plan.entries, other.entries, zone)
        and other.entries[index].head == plan.entries[index].head {
      other.entries[index].zone != zone
    }
  } by {
    if other.entries[index].zone == zone { fits_with_fewer(other, plan.entries, index, zone) }
  }
}

// If some plan has the picked heads as they are now and the rest as they were, no head was moved.
proof fn nothing_moves_if_all_fit(before: Plan, after: Plan, picked: [Size]) {
  require keeps_other_pins(before, after, picked) and moves_only_misfits(before, after, picked)
  claim every other: Plan {
    if other.limits == after.limits
        and placing.leaves_others(before, other, picked)
        and (every i, now in after.entries {
          if picked.has(i) { other.entries[i] == now }
        }) {
      after.entries == other.entries
    }
  } by {
    prove every i, was in before.entries { after.entries[i] == other.entries[i] } by {
      if was.zone is some(zone) and not was.is_pinned and not picked.has(i) {
        fits_with_fewer(other, ahead_of(i, before, after, picked), i, zone)
      }
    }
  }
}
