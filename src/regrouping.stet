// Groups heads afresh, since a plan may waste valves if it grew a change at a time, or if the
// search ran out of its budget.
import ./numbering
import ./placing
import ./plan { Plan, keeps_pins, mixes_nothing }
import ./planning
import ./tightening

fn pins_only(plan: Plan) -> Plan {
  claim result.limits == plan.limits and keeps_pins(plan, result)
  claim every entry in result.entries { entry.is_pinned or entry.zone is none }

  var lifted = copy plan
  for index, entry in plan.entries {
    if not entry.is_pinned { lifted.lift(index) }
  }

  lifted
}

// Returns the plan that a regrouping builds on. That's the pins, and in a zone that they keep
// mixed, the other heads of their plantings too. The search couldn't put those back, and no other
// head could use their room.
fn starting_point(plan: Plan) -> Plan {
  claim result.limits == plan.limits and keeps_pins(plan, result)
  claim every i, entry in result.entries { entry.zone is none or entry == plan.entries[i] }

  pins = pins_only(plan)
  mixed = Set.of(pins.zones().filter(zone => pins.is_mixed(zone)))

  var lifted = copy plan
  for index, entry in plan.entries {
    stays = entry.is_pinned
      or (entry.zone is some(zone) and mixed.has(zone) and pins.waters(zone, entry.head.planting))
    if not stays { lifted.lift(index) }
  }

  lifted
}

spec fn left_out(plan: Plan) -> Int { plan.entries.count(entry => entry.zone is none) }

// Adds up each planting's valves, so a mixed zone counts more than once.
fn valves_taken(plan: Plan) -> Int {
  placed = plan.entries.filter(entry => entry.zone is not none)
  Set.of(placed.map(entry => (entry.zone, entry.head.planting))).size
}

// Whether `after` places more heads, or as many on fewer valves, or on as many valves with fewer
// plantings sharing them.
pub spec fn improves(before: Plan, after: Plan) -> Bool {
  (left_out(after), after.zones().size, valves_taken(after))
    < (left_out(before), before.zones().size, valves_taken(before))
}

fn cost(plan: Plan) -> (Int, Int) { (plan.unplaced_count(), plan.zones().size) }

fn is_better(before: Plan, after: Plan) -> Bool {
  (cost(after), valves_taken(after)) < (cost(before), valves_taken(before))
}

// Returns a plan that improves on this one, if it finds one.
pub fn regroup(plan: Plan) -> Plan? {
  claim if result is some(after) { after.limits == plan.limits and keeps_pins(plan, after) }
  claim if result is some(after) { mixes_nothing(plan, after) }
  claim if result is some(after) { improves(plan, after) }

  var after = starting_point(plan), fresh = copy after
  planning.complete(edit fresh)
  numbering.copy_zones(plan, fresh, edit after)

  // The designer may have grouped some heads better than the search can, or saved valves by mixing.
  // That mustn't keep another planting from its best grouping.
  pins = pins_only(plan)
  is_cheaper = cost(after) < cost(plan)
  if tightening.tightened(plan, pins) is some(partly) {
    var filled = partly
    placing.place_all(edit filled)
    if not is_cheaper or filled.unplaced_count() < after.unplaced_count() {
      return if is_better(plan, filled) { filled } else { none }
    }
  }

  if is_cheaper { return after }

  // Plantings that share their valves may only be able to take fewer if they move together.
  is_due = is_better(plan, after) and tightening.has_loose_planting(plan, pins)
  if is_due { after } else { none }
}
