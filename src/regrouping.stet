// Groups every unpinned head afresh, since a plan that grew a change at a time may waste valves.
import ./placing { only_places }
import ./plan { Plan, Zone, keeps_pins, mixes_nothing }

fn pins_only(plan: Plan) -> Plan {
  claim result.limits == plan.limits and keeps_pins(plan, result)
  claim every entry in result.entries { entry.is_pinned or entry.zone is none }

  var lifted = copy plan
  for index, entry in plan.entries {
    if not entry.is_pinned { lifted.lift(index) }
  }

  lifted
}

// Returns the plan that a regrouping builds on. That's the pins, and in a zone that they keep
// mixed, the other heads of their plantings too. The search couldn't put those back, and no other
// head could use their room.
fn starting_point(plan: Plan) -> Plan {
  claim result.limits == plan.limits and keeps_pins(plan, result)
  claim every i, entry in result.entries { entry.zone is none or entry == plan.entries[i] }

  pins = pins_only(plan)
  mixed = Set.of(pins.zones().filter(zone => pins.is_mixed(zone)))

  var lifted = copy plan
  for index, entry in plan.entries {
    stays = entry.is_pinned
      or (entry.zone is some(zone) and mixed.has(zone) and pins.waters(zone, entry.head.planting))
    if not stays { lifted.lift(index) }
  }

  lifted
}

// Returns the valve that the most of these heads were on before, of those that are still free.
fn former_valve(before: Plan, after: Plan, members: [Size]) -> Zone? {
  valves = members.filter_map(index => before.entries[index].zone)
  valves
    .filter(valve => not after.is_in_use(valve))
    .max_by(valve => valves.count(each => each == valve))
}

// Copies the zones of `fresh` into `after`, which is its starting point. A zone keeps the valve
// that its heads had before where it can, so that few heads move.
fn copy_zones(before: Plan, fresh: Plan, edit after: Plan) {
  proved require only_places(after, fresh) and mixes_nothing(after, fresh)
  claim only_places(old after, after) and mixes_nothing(old after, after)

  pinned_zones = after.zones()
  var without_valve = List<List<Size>>()
  for zone in fresh.zones() {
    if fresh.is_mixed(zone) { continue }  // It gained no heads.

    members = fresh.indexes_where(entry => entry.zone == zone and not entry.is_pinned)
    valve: Zone? = if pinned_zones.has(zone) { zone } else { former_valve(before, after, members) }
    if valve is some(kept) {
      placing.put_all(edit after, members, kept)
    } else {
      without_valve.push(members)
    }
  }

  placing.open_zones(edit after, without_valve)
}

spec fn left_out(plan: Plan) -> Int { plan.entries.count(entry => entry.zone is none) }

// Whether `after` places more heads, or as many on fewer valves.
pub spec fn improves(before: Plan, after: Plan) -> Bool {
  left_out(after) < left_out(before)
    or (left_out(after) == left_out(before) and after.zones().size < before.zones().size)
}

// Returns a plan that places more heads, or as many on fewer valves, if it finds one.
pub fn regroup(plan: Plan) -> Plan? {
  claim if result is some(after) { after.limits == plan.limits and keeps_pins(plan, after) }
  claim if result is some(after) { mixes_nothing(plan, after) }
  claim if result is some(after) { improves(plan, after) }

  var after = starting_point(plan), fresh = copy after
  placing.place_all(edit fresh)
  copy_zones(plan, fresh, edit after)

  is_better =
    (after.unplaced_count(), after.zones().size) < (plan.unplaced_count(), plan.zones().size)
  if is_better { after } else { none }
}
