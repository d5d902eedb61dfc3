// Groups heads afresh, since a plan may waste valves if it grew a change at a time, or if the
// search ran out of its budget.
import ./numbering
import ./placing
import ./plan { Plan, keeps_pins, mixes_nothing }
import ./planning
import ./tightening

fn pins_only(plan: Plan) -> Plan {
  claim result.limits == plan.limits and keeps_pins(plan, result)
  claim every entry in result.entries { entry.is_pinned or entry.zone is none }

  var lifted = copy plan
  for index, entry in plan.entries {
    if not entry.is_pinned { lifted.lift(index) }
  }

  lifted
}

// Returns the plan that a regrouping builds on. That's the pins, and in a zone that they keep
// mixed, the other heads of their plantings too. The search couldn't put those back, and no other
// head could use their room.
fn starting_point(plan: Plan) -> Plan {
  claim result.limits == plan.limits and keeps_pins(plan, result)
  claim every i, entry in result.entries { entry.zone is none or entry == plan.entries[i] }

  pins = pins_only(plan)
  mixed = Set.of(pins.zones().filter(zone => pins.is_mixed(zone)))

  var lifted = copy plan
  for index, entry in plan.entries {
    stays = entry.is_pinned
      or (entry.zone is some(zone) and mixed.has(zone) and pins.waters(zone, entry.head.planting))
    if not stays { lifted.lift(index) }
  }

  lifted
}

spec fn left_out(plan: Plan) -> Int { plan.entries.count(entry => entry.zone is none) }

// Adds up each planting's valves, so a mixed zone counts more than once.
fn valves_taken(plan: Plan) -> Int {
  placed = plan.entries.filter(entry => entry.zone is not none)
  Set.of(placed.map(entry => (entry.zone, entry.head.planting))).size
}

// Whether `after` places more heads, or as many on fewer valves, or on as many valves with fewer
// plantings sharing them.
pub spec fn improves(before: Plan, after: Plan) -> Bool {
  (left_out(after), after.zones().size, valves_taken(after))
    < (left_out(before), before.zones().size, valves_taken(before))
}

fn cost(plan: Plan) -> (Int, Int) { (plan.unplaced_count(), plan.zones().size) }

// Whether `after` places more heads, or as many on fewer valves.
fn is_cheaper(before: Plan, after: Plan) -> Bool { cost(after) < cost(before) }

// Whether it costs the same, with fewer plantings sharing the valves.
fn shares_less(before: Plan, after: Plan) -> Bool {
  cost(after) == cost(before) and valves_taken(after) < valves_taken(before)
}

fn if_improved(before: Plan, take after: Plan) -> Plan? {
  claim result == if improves(before, after) { after } else { none }

  if is_cheaper(before, after) or shares_less(before, after) { after } else { none }
}

// What `regroup` may offer in place of a plan.
spec fn is_candidate(before: Plan, after: Plan) -> Bool {
  after.limits == before.limits
    and keeps_pins(before, after)
    and mixes_nothing(before, after)
    and improves(before, after)
}

// Groups all the unpinned heads as `plan` would if they were new.
fn regroup_whole(plan: Plan) -> Plan? {
  claim if result is some(after) { is_candidate(plan, after) }

  var whole = starting_point(plan), fresh = copy whole
  planning.complete(edit fresh)
  numbering.copy_zones(plan, fresh, edit whole)
  if_improved(plan, whole)
}

// Regroups just the plantings that gain by their best groupings, and places what else it can. The
// others keep their zones, which the designer may have grouped better than the search can, or mixed
// to save valves.
fn regroup_part(plan: Plan) -> Plan? {
  claim if result is some(after) { is_candidate(plan, after) }

  var part = try tightening.tightened(plan, pins_only(plan))
  placing.place_all(edit part)
  if_improved(plan, part)
}

// Returns a plan that improves on this one, if it finds one. There are two candidates, and the
// first arm that matches picks the winner.
pub fn regroup(plan: Plan) -> Plan? {
  claim if result is some(after) { after.limits == plan.limits and keeps_pins(plan, after) }
  claim if result is some(after) { mixes_nothing(plan, after) }
  claim if result is some(after) { improves(plan, after) }

  match (regroup_whole(plan), regroup_part(plan)) {
    // Placing heads matters most.
    (some(whole), some(part)) if part.unplaced_count() < whole.unplaced_count() => part

    // It's worth moving any head to place another, or to free a valve.
    (some(whole), _) if is_cheaper(plan, whole) => whole

    // Short of that, only the plantings that gain are disturbed.
    (_, some(part)) => part

    // Plantings that share their valves may only be able to take fewer if they move together.
    (some(whole), none) if tightening.has_loose_planting(plan, pins_only(plan)) => whole
    else => none
  }
}
