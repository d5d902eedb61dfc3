// Finds zones for the heads that have none, or says why there isn't one.
import ./limits { is_within }
import ./packing { Bin }
import ./plan { Entry, Head, Plan, Zone, fits, has_matching_rates, mixes_nothing, total_flow }

pub type Reason = over_supply | no_valve | rate_mismatch | zones_full | only_mixed
pub type Placement = zone(Zone) | unplaced(Reason)

spec fn has_no_free_valve(plan: Plan) -> Bool {
  every zone: Zone { zone > plan.limits.valves or plan.is_in_use(zone) }
}

// Whether the zone waters the head's planting, at rates that match the head's.
pub spec fn is_match(plan: Plan, zone: Zone, head: Head) -> Bool {
  plan.waters(zone, head.planting) and has_matching_rates(plan.limits, plan.entries, zone, head)
}

// Whether the zone has no head of any other planting. That's so of a free valve too.
pub spec fn has_only(plan: Plan, zone: Zone, planting: Str) -> Bool {
  every entry in plan.entries {
    if entry.zone == zone { entry.head.planting == planting }
  }
}

// Whether the zone waters the head's planting, and could take the head within the limits.
pub spec fn is_fit(plan: Plan, zone: Zone, head: Head) -> Bool {
  plan.waters(zone, head.planting) and fits(plan.limits, plan.entries, zone, head)
}

// What each reason tells the designer. A reason that speaks of some zones needs there to be one.
pub spec fn is_true(reason: Reason, plan: Plan, head: Head) -> Bool {
  needs_a_valve = head.flow <= plan.limits.supply and has_no_free_valve(plan)
  is_watered = any zone: Zone { plan.waters(zone, head.planting) }
  has_match = any zone: Zone { is_match(plan, zone, head) }
  match reason {
    :over_supply => head.flow > plan.limits.supply
    :no_valve => needs_a_valve and not is_watered
    :rate_mismatch => needs_a_valve and is_watered and not has_match
    :zones_full => needs_a_valve and has_match and every zone: Zone {
      if is_match(plan, zone, head) {
        total_flow(plan.entries, zone) + head.flow.units > plan.limits.supply.units
      }
    }
    :only_mixed => needs_a_valve
      and (any zone: Zone { is_fit(plan, zone, head) })
      and every zone: Zone {
        not (is_fit(plan, zone, head) and has_only(plan, zone, head.planting))
      }
  }
}

// A wrong reason can't pass for a true one, since at most one is true of a head.
pub proof fn has_one_reason(plan: Plan, head: Head, first: Reason, second: Reason) {
  require is_true(first, plan, head) and is_true(second, plan, head)
  claim first == second
}

// Whether the head could join this zone, without breaking a limit or sharing with another planting.
pub spec fn has_room(plan: Plan, zone: Zone, head: Head) -> Bool {
  fits(plan.limits, plan.entries, zone, head) and has_only(plan, zone, head.planting)
}

// Whatever the reason, a head isn't left dry while there's room for it.
pub proof fn has_no_room(plan: Plan, head: Head, reason: Reason) {
  require is_true(reason, plan, head)
  claim every zone: Zone { not has_room(plan, zone, head) }
}

// Returns the first zone of just the head's planting that it fits, or else a free valve.
pub fn find_zone(plan: Plan, head: Head) -> Placement {
  claim match result {
    :zone(zone) => has_room(plan, zone, head)
    :unplaced(reason) => is_true(reason, plan, head)
  }

  if head.flow > plan.limits.supply { return :unplaced(:over_supply) }

  // This runs for each head that's left out, so it mustn't read all the heads for each zone.
  candidates = plan.zones_with(other => other.planting == head.planting)
  clashing = plan.zones_with(other => not plan.limits.tolerance.allows(other.rate, head.rate))
  flows = plan.flows()

  matching = candidates.keys().filter(zone => not clashing.has(zone))
  prove every zone: Zone { matching.has(zone) == is_match(plan, zone, head) }

  most_flow = plan.limits.supply.units - head.flow.units
  fitting = matching.filter(zone => flows[zone] <= most_flow)
  prove every zone: Zone { fitting.has(zone) == is_fit(plan, zone, head) }

  if not fitting.is_empty() {
    shared = plan.zones_with(other => other.planting != head.planting)
    if fitting.filter(zone => not shared.has(zone)).min() is some(zone) { return :zone(zone) }
  }

  if plan.free_valve() is some(zone) { return :zone(zone) }

  if not fitting.is_empty() { return :unplaced(:only_mixed) }
  if candidates.is_empty() { return :unplaced(:no_valve) }
  :unplaced(if matching.is_empty() { :rate_mismatch } else { :zones_full })
}

// Whether the only difference is that some heads without a zone have been given one.
pub spec fn only_places(before: Plan, after: Plan) -> Bool {
  after.limits == before.limits
    and after.entries.size == before.entries.size
    and every i, was in before.entries {
      after.entries[i].head == was.head
        and after.entries[i].is_pinned == was.is_pinned
        and (was.zone is none or after.entries[i].zone == was.zone)
    }
}

// Whether every head but these is as it was.
pub spec fn leaves_others(before: Plan, after: Plan, indexes: [Size]) -> Bool {
  after.entries.size == before.entries.size
    and every i, was in before.entries { indexes.has(i) or after.entries[i] == was }
}

pub spec fn is_one_planting(plan: Plan, indexes: [Size]) -> Bool {
  (every i in indexes { i < plan.entries.size }) and every i in indexes {
    every j in indexes {
      plan.entries[i].head.planting == plan.entries[j].head.planting
    }
  }
}

// Whether each group has only heads from `indexes`, all of one planting.
pub spec fn are_groups_of(plan: Plan, groups: [List<Size>], indexes: [Size]) -> Bool {
  every group in groups {
    is_one_planting(plan, group) and every i in group { indexes.has(i) }
  }
}

fn bin_for(plan: Plan, zone: Zone) -> Bin {
  (low, high) = plan.rate_range(zone)
  Bin { room: plan.limits.supply - plan.flow(zone), low, high }
}

// Puts heads that are known to fit into a zone.
pub fn put_all(edit plan: Plan, indexes: [Size], zone: Zone) {
  proved require is_one_planting(plan, indexes)
  proved require every i in indexes { has_only(plan, zone, plan.entries[i].head.planting) }
  claim only_places(old plan, plan) and leaves_others(old plan, plan, indexes)
  claim mixes_nothing(old plan, plan)

  for index in indexes {
    if plan.put(index, zone) is not none { panic("the search proposes only zones that fit") }
  }
}

// Puts what the search can of one planting's heads in the zones of just that planting, and returns
// its new zones. The search sees no other heads or zones, so no slip in it can mix plantings.
fn pack_planting(edit plan: Plan, planting: Str, indexes: [Size]) -> List<List<Size>> {
  proved require every i in indexes {
    i < plan.entries.size and plan.entries[i].head.planting == planting
  }

  claim only_places(old plan, plan) and leaves_others(old plan, plan, indexes)
  claim mixes_nothing(old plan, plan)
  claim are_groups_of(plan, result, indexes)

  heads = indexes.map(index => plan.entries[index].head)
  watered = plan.zones_with(head => head.planting == planting)
  zones = watered.keys().filter(zone => not plan.is_mixed(zone)).sorted()
  var groups = packing.pack(heads, zones.map(zone => bin_for(plan, zone)), plan.limits)
    .map(members => members.map(member => indexes[member]))

  for at, zone in zones { put_all(edit plan, groups[at], zone) }
  groups.split_off(zones.size)
}

// Does that for each planting of the heads that could be placed.
fn pack(edit plan: Plan, indexes: [Size]) -> List<List<Size>> {
  require every index in indexes { index < plan.entries.size }
  claim only_places(old plan, plan) and leaves_others(old plan, plan, indexes)
  claim mixes_nothing(old plan, plan)
  claim are_groups_of(plan, result, indexes)

  waiting = indexes.filter(
    index => plan.entries[index].zone is none
      and plan.entries[index].head.flow <= plan.limits.supply
  )

  var groups = List<List<Size>>()
  for planting, members in waiting.group_by(index => plan.entries[index].head.planting) {
    groups.append(pack_planting(edit plan, planting, members))
  }

  groups
}

// Gives each group a free valve. If there are too few, those with the most heads get them.
pub fn open_zones(edit plan: Plan, groups: [List<Size>]) {
  proved require every group in groups { is_one_planting(plan, group) }
  claim only_places(old plan, plan) and mixes_nothing(old plan, plan)
  claim every i, was in old plan.entries {
    plan.entries[i] == was or any group in groups { group.has(i) }
  }

  largest = groups.sorted_by(group => -group.size)
  chosen = largest.first_items(min(groups.size, plan.limits.valves - plan.zones().size))

  // Zones are numbered in the order that their heads were entered.
  for group in chosen.sorted_by(members => members.min() else panic("a new zone has a head")) {
    put_all(edit plan, group, plan.free_valve() else panic("the free valves were counted"))
  }
}

// Tries the heads one at a time. Returns whether it placed any.
fn fill_gaps(edit plan: Plan, indexes: [Size]) -> Bool {
  claim only_places(old plan, plan) and leaves_others(old plan, plan, indexes)
  claim mixes_nothing(old plan, plan)
  claim result or every index in indexes { is_settled(plan, plan.entries[index]) }

  var has_placed = false
  for index in indexes {
    entry = plan.entries[index]
    if entry.zone is none and find_zone(plan, entry.head) is :zone(zone) {
      _ = plan.put(index, zone)
      has_placed = true
    }
  }

  has_placed
}

// Whether a head has a zone, or else a reason why not.
pub spec fn is_settled(plan: Plan, entry: Entry) -> Bool {
  entry.zone is not none or any reason: Reason { is_true(reason, plan, entry.head) }
}

// Gives a zone to each of these heads that has none and fits somewhere. No other head moves.
pub fn place(edit plan: Plan, indexes: [Size]) {
  require every index in indexes { index < plan.entries.size }
  claim only_places(old plan, plan) and leaves_others(old plan, plan, indexes)
  claim mixes_nothing(old plan, plan)
  claim every index in indexes { is_settled(plan, plan.entries[index]) }

  groups = pack(edit plan, indexes)
  open_zones(edit plan, groups)

  // Heads of the groups that got no valve may still fit in other zones.
  while fill_gaps(edit plan, indexes) {}
}

pub fn place_all(edit plan: Plan) {
  claim only_places(old plan, plan) and mixes_nothing(old plan, plan)
  claim every entry in plan.entries { is_settled(plan, entry) }

  place(edit plan, List.filled_by(plan.entries.size, index => index))
}
