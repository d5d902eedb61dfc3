// The designer's changes. Each returns a new plan, so that it can be shown and confirmed before it
// replaces the old one.
part proofs/changes

import ./limits { Flow, Limits, Rate }
import ./placing
import ./plan {
  Entry, Head, Misfit, Plan, Zone, fits, has_same_heads, is_in_mixed_zone, keeps_other_heads,
  keeps_other_pins, keeps_pins, mixes_nothing, total_flow,
}

pub type Refusal =
  | is_pinned(name: Text)
  | does_not_fit(name: Text, zone: Zone, misfit: Misfit)
  | pin_would_break(name: Text, zone: Zone, misfit: Misfit)
  | not_in_zone(name: Text, zone: Zone)
  | whole_zone(zone: Zone)
  | no_free_valve

// The entries of `after`, with a zone only for the heads that come ahead of the one at `index`:
// those that were pinned or picked, and earlier ones that stayed where they were.
pub spec fn ahead_of(index: Int, before: Plan, after: Plan, picked: [Size]) -> [Entry] {
  require after.entries.size == before.entries.size

  range_list(0, before.entries.size).map(i => {
    (was, now) = (before.entries[i], after.entries[i])
    is_ahead = was.is_pinned or picked.has(i) or (i < index and now.zone == was.zone)
    if is_ahead { now } else { Entry { head: now.head } }
  })
}

// Whether each head that wasn't picked is where it was, unless it no longer fits there with the
// heads that come ahead of it. It then has another zone, or a reason why not.
pub spec fn moves_only_misfits(before: Plan, after: Plan, picked: [Size]) -> Bool {
  keeps_other_heads(before, after, picked) and every i, was in before.entries {
    if not picked.has(i) and after.entries[i].zone != was.zone {
      was.zone is some(zone)
        and not fits(after.limits, ahead_of(i, before, after, picked), zone, was.head)
        and placing.is_settled(after, after.entries[i])
    }
  }
}

// Whether each head in a mixed zone was there already, or was picked.
pub spec fn mixes_only_picked(before: Plan, after: Plan, picked: [Size]) -> Bool {
  keeps_other_heads(before, after, picked) and every i, now in after.entries {
    if is_in_mixed_zone(after, now) { before.entries[i].zone == now.zone or picked.has(i) }
  }
}

// Puts each head that has lost its zone back there if it fits, and then finds zones for the rest.
// Only the claims use `picked`.
fn restore(before: Plan, edit after: Plan, picked: [Size]) {
  require after.entries.size == before.entries.size
  proved require is_cleared(before, after, picked)
  claim placing.only_places(old after, after)
  claim moves_only_misfits(before, after, picked) and mixes_only_picked(before, after, picked)
  claim every i, was in before.entries {
    if was.zone is none { after.entries[i] == (old after).entries[i] }
  }

  var displaced = List<Size>()
  for index, was in before.entries {
    invariant placing.only_places(old after, after)
    invariant every i in 0..before.entries.size {
      after.entries[i].zone == (old after).entries[i].zone
        or (i < index and after.entries[i].zone == before.entries[i].zone)
    }

    invariant every i in displaced { i < index and before.entries[i].zone is not none }
    invariant every i in 0..index {
      if not picked.has(i) and after.entries[i].zone != before.entries[i].zone { displaced.has(i) }
    }

    invariant every i in displaced { is_crowded_out(i, before, after, picked) }

    spec earlier = after
    if was.zone is some(zone) and after.entries[index].zone is none {
      if after.put(index, zone) is not none {
        proof crowding_grows(
          after.limits,
          after.entries,
          ahead_of(index, before, after, picked),
          zone,
          was.head,
        )
        displaced.push(index)
      } else {
        prove every i in displaced { is_crowded_out(i, before, after, picked) } by {
          stays_crowded_out(i, before, earlier, after, picked)
        }
      }
    }
  }

  spec restored = after
  placing.place(edit after, displaced)
  prove every i in displaced { is_crowded_out(i, before, after, picked) } by {
    stays_crowded_out(i, before, restored, after, picked)
  }
}

pub spec fn has_new_limits(before: Plan, after: Plan, limits: Limits) -> Bool {
  after.limits == limits
    and keeps_pins(before, after)
    and moves_only_misfits(before, after, [])
    and mixes_nothing(before, after)
}

// Heads stay where they are as far as the new limits allow, with pinned heads first.
pub fn with_limits(plan: Plan, limits: Limits) -> Plan {
  claim if succeeds { has_new_limits(plan, result, limits) }
  claim if fails { plan.entries.any(entry => entry.is_pinned) }

  // It's refused only if no plan with these limits could keep the pins.
  claim every other: Plan {
    if other.limits == limits and keeps_pins(plan, other) { succeeds }
  }

  // Limits that the plan already meets move nothing.
  claim every other: Plan {
    if other.limits == limits and other.entries == plan.entries {
      succeeds and result.entries == plan.entries
    }
  }

  var after = Plan(limits)
  for index, entry in plan.entries {
    invariant after.limits == limits and after.entries.size == index
    invariant every i, was in plan.entries[..index] {
      after.entries[i] == if was.is_pinned { was } else { Entry { head: was.head } }
    }

    after.add(entry.head)
    if entry.is_pinned and entry.zone is some(zone) {
      if after.put(index, zone) is some(misfit) {
        proof no_plan_has(after, index, zone)
        fail Refusal.pin_would_break(entry.head.name, zone, misfit)
      }

      after.set_pinned(index, true)
    }
  }

  restore(plan, edit after, [])
  proof nothing_moves_if_all_fit(plan, after, [])
  after
}

pub spec fn are_in(plan: Plan, picked: [Size], zone: Zone) -> Bool {
  every index in picked {
    index < plan.entries.size and plan.entries[index].zone == zone
  }
}

// Whether `other` has the same heads and limits, and the pinned heads in their zones, apart from
// those that are let off.
pub spec fn is_alternative(plan: Plan, other: Plan, let_off: [Size]) -> Bool {
  other.limits == plan.limits and has_same_heads(plan, other) and every i, was in plan.entries {
    if was.is_pinned and not let_off.has(i) { other.entries[i].zone == was.zone }
  }
}

// Whether the picked heads are in the zone, and have disturbed no more than they had to.
pub spec fn is_move(before: Plan, after: Plan, picked: [Size], zone: Zone) -> Bool {
  after.limits == before.limits
    and has_same_heads(before, after)
    and are_in(after, picked, zone)
    and moves_only_misfits(before, after, picked)
    and mixes_only_picked(before, after, picked)
}

// The picked heads go to the zone, and push out any unpinned heads that they don't fit with.
pub fn move(plan: Plan, picked: [Size], zone: Zone) -> Plan {
  require every index in picked { index < plan.entries.size }
  claim if succeeds {
    is_move(plan, result, picked, zone) and keeps_pins(plan, result)
  }

  // It's refused only if no plan could have those heads in that zone, and keep the pins.
  claim every other: Plan {
    if is_alternative(plan, other, []) and are_in(other, picked, zone) { succeeds }
  }

  // Whatever happens in that zone, no head is taken from another.
  claim if succeeds {
    every i, was in plan.entries {
      picked.has(i) or was.zone == zone or result.entries[i] == was
    }
  }

  var after = copy plan
  for index, entry in plan.entries {
    invariant after.limits == plan.limits and after.entries.size == plan.entries.size
    invariant every i, was in plan.entries {
      is_lifted = i < index and not was.is_pinned and (was.zone == zone or picked.has(i))
      after.entries[i] == if is_lifted { Entry { head: was.head } } else { was }
    }

    if not entry.is_pinned and (entry.zone == zone or picked.has(index)) { after.lift(index) }
  }

  spec lifted = after
  for at, index in picked {
    invariant placing.only_places(lifted, after) and placing.leaves_others(lifted, after, picked)
    invariant every i in picked {
      after.entries[i] == lifted.entries[i] or after.entries[i].zone == zone
    }

    invariant every i in picked[..at] { after.entries[i].zone == zone }

    entry = after.entries[index]
    if entry.zone == zone { continue }
    if entry.is_pinned { fail Refusal.is_pinned(entry.head.name) }
    if after.put(index, zone) is some(misfit) {
      proof no_plan_has(after, index, zone)
      fail Refusal.does_not_fit(entry.head.name, zone, misfit)
    }
  }

  restore(plan, edit after, picked)
  after
}

// Whether the picked heads have this pin, and every other head's is as it was.
pub spec fn sets_pins(before: Plan, after: Plan, picked: [Size], is_pinned: Bool) -> Bool {
  keeps_other_pins(before, after, picked) and every i, now in after.entries {
    if picked.has(i) { now.is_pinned == is_pinned }
  }
}

pub spec fn moves_nothing(before: Plan, after: Plan) -> Bool {
  after.limits == before.limits
    and has_same_heads(before, after)
    and every i, was in before.entries { after.entries[i].zone == was.zone }
}

// Sets the pins of the picked heads, and changes nothing else.
fn with_pins(plan: Plan, picked: [Size], is_pinned: Bool) -> Plan {
  claim sets_pins(plan, result, picked, is_pinned) and moves_nothing(plan, result)

  var after = copy plan
  for index in 0..plan.entries.size {
    if picked.has(index) { after.set_pinned(index, is_pinned) }
  }

  after
}

pub fn unpin(plan: Plan, picked: [Size]) -> Plan { with_pins(plan, picked, false) }

// Moves the picked heads to the zone, even if they were pinned elsewhere, and pins them there.
pub fn pin(plan: Plan, picked: [Size], zone: Zone) -> Plan {
  require every index in picked { index < plan.entries.size }
  claim if succeeds {
    is_move(plan, result, picked, zone) and sets_pins(plan, result, picked, true)
  }

  claim every other: Plan {
    if is_alternative(plan, other, picked) and are_in(other, picked, zone) { succeeds }
  }

  loose = unpin(plan, picked)
  moved = move(loose, picked, zone)
  pinned = with_pins(moved, picked, true)
  proof pins_move_nothing(plan, loose, moved, pinned, picked)
  pinned
}

// Whether the picked heads went together from the zone to a valve that was free, the zone still has
// a head, and no other head moved.
pub spec fn is_split(before: Plan, after: Plan, picked: [Size], zone: Zone) -> Bool {
  has_same_heads(before, after) and after.is_in_use(zone) and any valve: Zone {
    not before.is_in_use(valve) and every i, was in before.entries {
      if picked.has(i) {
        was.zone == zone and after.entries[i].zone == valve
      } else {
        after.entries[i] == was
      }
    }
  }
}

// Gives some of a zone's heads a valve of their own.
pub fn split(plan: Plan, picked: [Size], zone: Zone) -> Plan {
  require every index in picked { index < plan.entries.size }
  claim if succeeds { result.limits == plan.limits and keeps_pins(plan, result) }
  claim if succeeds { is_split(plan, result, picked, zone) }

  for index in picked {
    entry = plan.entries[index]
    if entry.zone != zone { fail Refusal.not_in_zone(entry.head.name, zone) }
  }

  members = plan.indexes_where(entry => entry.zone == zone)
  if members.all(index => picked.has(index)) { fail Refusal.whole_zone(zone) }

  valve = plan.free_valve() else fail Refusal.no_free_valve
  move(plan, picked, valve)
}

pub spec fn changed(entry: Entry, flow: Flow, rate: Rate) -> Entry {
  Entry { ..entry, head: Head { ..entry.head, flow, rate } }
}

// Whether `other` has the same limits and the new figures, with each picked or pinned head in the
// zone that it had.
spec fn allows_figures(plan: Plan, other: Plan, picked: [Size], flow: Flow, rate: Rate) -> Bool {
  other.limits == plan.limits
    and other.entries.size == plan.entries.size
    and every i, was in plan.entries {
      if picked.has(i) {
        other.entries[i] == changed(was, flow, rate)
      } else if was.is_pinned {
        other.entries[i] == was
      }
    }
}

// Whether the picked heads have this flow and rate and are otherwise as they were, and have
// disturbed no more than they had to.
pub spec fn has_new_figures(
  before: Plan,
  after: Plan,
  picked: [Size],
  flow: Flow,
  rate: Rate,
) -> Bool {
  after.limits == before.limits
    and keeps_other_pins(before, after, picked)
    and moves_only_misfits(before, after, picked)
    and mixes_only_picked(before, after, picked)
    and every i, was in before.entries {
      if picked.has(i) { after.entries[i] == changed(was, flow, rate) }
    }
}

// The picked heads get this flow and rate. They keep their zones and pins, and push out any
// unpinned heads that they no longer fit with.
pub fn with_figures(plan: Plan, picked: [Size], flow: Flow, rate: Rate) -> Plan {
  require every index in picked { index < plan.entries.size }
  claim if succeeds { has_new_figures(plan, result, picked, flow, rate) }

  // It's refused only if no plan could have those figures, and keep the picked and pinned heads'
  // zones.
  claim every other: Plan {
    if allows_figures(plan, other, picked, flow, rate) { succeeds }
  }

  // Figures that fit where the heads are change nothing else.
  claim every other: Plan {
    if allows_figures(plan, other, picked, flow, rate)
        and placing.leaves_others(plan, other, picked) {
      succeeds and result.entries == other.entries
    }
  }

  zones = Set.of(picked.filter_map(index => plan.entries[index].zone))
  var after = copy plan
  for index, entry in plan.entries {
    invariant after.limits == plan.limits and after.entries.size == plan.entries.size
    invariant every i, was in plan.entries {
      after.entries[i]
        == if i >= index {
          was
        } else if picked.has(i) {
          Entry { head: changed(was, flow, rate).head }
        } else if not was.is_pinned and was.zone is some(zone) and zones.has(zone) {
          Entry { head: was.head }
        } else {
          was
        }
    }

    if picked.has(index) {
      after.set_pinned(index, false)
      after.lift(index)
      after.set_figures(index, flow, rate)
    } else if not entry.is_pinned and entry.zone is some(zone) and zones.has(zone) {
      after.lift(index)
    }
  }

  spec lifted = after
  for index, entry in plan.entries {
    invariant after.limits == plan.limits and after.entries.size == plan.entries.size
    invariant every i, was in plan.entries {
      after.entries[i]
        == if i < index and picked.has(i) { changed(was, flow, rate) } else { lifted.entries[i] }
    }

    if picked.has(index) and entry.zone is some(zone) {
      if after.put(index, zone) is some(misfit) {
        proof no_plan_has(after, index, zone)
        fail Refusal.does_not_fit(entry.head.name, zone, misfit)
      }

      after.set_pinned(index, entry.is_pinned)
    }
  }

  restore(plan, edit after, picked)
  proof nothing_moves_if_all_fit(plan, after, picked)
  after
}
