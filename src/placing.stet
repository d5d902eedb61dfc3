// Finds zones for the heads that have none, or says why there isn't one.
import ./limits { is_within }
import ./plan { Head, Plan, Zone, total_flow }

pub type Reason = over_supply | no_valve | rate_mismatch | zones_full
pub type Placement = zone(Zone) | unplaced(Reason)

spec fn has_matching_rates(plan: Plan, zone: Zone, head: Head) -> Bool {
  every entry in plan.entries {
    if entry.zone == zone {
      is_within(plan.limits.tolerance, entry.head.rate, head.rate)
        and is_within(plan.limits.tolerance, head.rate, entry.head.rate)
    }
  }
}

spec fn has_no_free_valve(plan: Plan) -> Bool {
  every zone: Zone { zone > plan.limits.valves or plan.is_in_use(zone) }
}

// What each reason tells the designer.
pub spec fn is_true(reason: Reason, plan: Plan, head: Head) -> Bool {
  match reason {
    :over_supply => head.flow > plan.limits.supply
    :no_valve => has_no_free_valve(plan)
      and every zone: Zone { not plan.waters(zone, head.planting) }
    :rate_mismatch => has_no_free_valve(plan) and every zone: Zone {
      if plan.waters(zone, head.planting) { not has_matching_rates(plan, zone, head) }
    }
    :zones_full => has_no_free_valve(plan) and every zone: Zone {
      if plan.waters(zone, head.planting) and has_matching_rates(plan, zone, head) {
        total_flow(plan.entries, zone) + head.flow.units > plan.limits.supply.units
      }
    }
  }
}

// Returns the first zone of the head's planting that it fits, or else a free valve.
pub fn find_zone(plan: Plan, head: Head) -> Placement {
  claim match result {
    :zone(zone) => plan.misfit(head, zone) is none
      and (plan.waters(zone, head.planting) or not plan.is_in_use(zone))
    :unplaced(reason) => is_true(reason, plan, head)
  }

  if head.flow > plan.limits.supply { return :unplaced(:over_supply) }

  candidates = plan.zones().filter(zone => plan.waters(zone, head.planting))
  matching = candidates.filter(zone => plan.matches_rate(zone, head.rate))
  if matching.first_where(zone => plan.misfit(head, zone) is none) is some(zone) {
    return :zone(zone)
  }

  if plan.free_valve() is some(zone) { return :zone(zone) }

  if candidates.is_empty() { return :unplaced(:no_valve) }
  :unplaced(if matching.is_empty() { :rate_mismatch } else { :zones_full })
}

// Whether the only difference is that some heads without a zone have been given one.
pub spec fn only_places(before: Plan, after: Plan) -> Bool {
  after.limits == before.limits
    and after.entries.size == before.entries.size
    and every i, was in before.entries {
      after.entries[i].head == was.head and (was.zone is none or after.entries[i] == was)
    }
}

// Gives a zone to each of these heads that has none and fits somewhere.
pub fn place(edit plan: Plan, indexes: [Size]) {
  claim only_places(old plan, plan)

  for index in indexes {
    entry = plan.entries[index]
    if entry.zone is none and find_zone(plan, entry.head) is :zone(zone) {
      _ = plan.put(index, zone)
    }
  }
}

pub fn place_all(edit plan: Plan) {
  claim only_places(old plan, plan)

  place(edit plan, plan.indexes_where(entry => entry.zone is none))
}
