// The designer's changes. Each returns a new plan, so that it can be shown and confirmed before it
// replaces the old one.
import ./limits { Limits }
import ./placing
import ./plan { Entry, Misfit, Plan, Zone, has_same_heads, keeps_pins }

pub type Refusal =
  | is_pinned(name: Text)
  | does_not_fit(name: Text, zone: Zone, misfit: Misfit)
  | pin_would_break(name: Text, zone: Zone, misfit: Misfit)
  | not_in_zone(name: Text, zone: Zone)
  | whole_zone(zone: Zone)
  | no_free_valve

// Puts each head that has lost its zone back there if it fits, and then finds zones for the rest.
fn restore(before: Plan, edit after: Plan) {
  require after.entries.size == before.entries.size
  claim placing.only_places(old after, after)

  var displaced = List<Size>()
  for index, was in before.entries {
    if was.zone is some(zone) and after.entries[index].zone is none {
      if after.put(index, zone) is not none { displaced.push(index) }
    }
  }

  placing.place(edit after, displaced)
}

// Heads stay where they are as far as the new limits allow, with pinned heads first.
pub fn with_limits(plan: Plan, limits: Limits) -> Plan {
  claim if succeeds { result.limits == limits and keeps_pins(plan, result) }
  claim if fails { plan.entries.any(entry => entry.is_pinned) }

  var after = Plan(limits)
  for index, entry in plan.entries {
    invariant after.limits == limits and after.entries.size == index
    invariant every i, was in plan.entries[..index] {
      after.entries[i] == if was.is_pinned { was } else { Entry { head: was.head } }
    }

    after.add(entry.head)
    if entry.is_pinned and entry.zone is some(zone) {
      if after.put(index, zone) is some(misfit) {
        fail Refusal.pin_would_break(entry.head.name, zone, misfit)
      }

      after.set_pinned(index, true)
    }
  }

  restore(plan, edit after)
  after
}

// The picked heads go to the zone, and push out any unpinned heads that they don't fit with.
pub fn move(plan: Plan, picked: [Size], zone: Zone) -> Plan {
  require every index in picked { index < plan.entries.size }
  claim if succeeds { result.limits == plan.limits and keeps_pins(plan, result) }
  claim if succeeds {
    every index in picked { result.entries[index].zone == zone }
  }

  var after = copy plan
  for index, entry in plan.entries {
    if not entry.is_pinned and (entry.zone == zone or picked.has(index)) { after.lift(index) }
  }

  for index in picked {
    entry = after.entries[index]
    if entry.zone == zone { continue }
    if entry.is_pinned { fail Refusal.is_pinned(entry.head.name) }
    if after.put(index, zone) is some(misfit) {
      fail Refusal.does_not_fit(entry.head.name, zone, misfit)
    }
  }

  restore(plan, edit after)
  after
}

// Sets the pins of the picked heads, and changes nothing else.
fn with_pins(plan: Plan, picked: [Size], is_pinned: Bool) -> Plan {
  claim result.limits == plan.limits and has_same_heads(plan, result)
  claim every i, was in plan.entries {
    result.entries[i].zone == was.zone
      and result.entries[i].is_pinned == if picked.has(i) { is_pinned } else { was.is_pinned }
  }

  var after = copy plan
  for index in 0..plan.entries.size {
    if picked.has(index) { after.set_pinned(index, is_pinned) }
  }

  after
}

pub fn unpin(plan: Plan, picked: [Size]) -> Plan { with_pins(plan, picked, false) }

// Moves the picked heads to the zone, even if they were pinned elsewhere, and pins them there.
pub fn pin(plan: Plan, picked: [Size], zone: Zone) -> Plan {
  require every index in picked { index < plan.entries.size }
  claim if succeeds {
    result.limits == plan.limits and has_same_heads(plan, result)
  }

  claim if succeeds {
    every i, was in plan.entries {
      if picked.has(i) {
        result.entries[i].is_pinned and result.entries[i].zone == zone
      } else {
        not was.is_pinned or result.entries[i] == was
      }
    }
  }

  with_pins(move(unpin(plan, picked), picked, zone), picked, true)
}

// Gives some of a zone's heads a valve of their own.
pub fn split(plan: Plan, picked: [Size], zone: Zone) -> Plan {
  require every index in picked { index < plan.entries.size }
  claim if succeeds { result.limits == plan.limits and keeps_pins(plan, result) }

  for index in picked {
    entry = plan.entries[index]
    if entry.zone != zone { fail Refusal.not_in_zone(entry.head.name, zone) }
  }

  members = plan.indexes_where(entry => entry.zone == zone)
  if members.all(index => picked.has(index)) { fail Refusal.whole_zone(zone) }

  valve = plan.free_valve() else fail Refusal.no_free_valve
  move(plan, picked, valve)
}
