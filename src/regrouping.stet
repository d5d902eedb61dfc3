// Groups heads afresh, since a plan may waste valves if it grew a change at a time, or if the
// search ran out of its budget.
import ./fewest
import ./placing { only_places }
import ./plan { Plan, Zone, keeps_pins, mixes_nothing }

fn pins_only(plan: Plan) -> Plan {
  claim result.limits == plan.limits and keeps_pins(plan, result)
  claim every entry in result.entries { entry.is_pinned or entry.zone is none }

  var lifted = copy plan
  for index, entry in plan.entries {
    if not entry.is_pinned { lifted.lift(index) }
  }

  lifted
}

// Returns the plan that a regrouping builds on. That's the pins, and in a zone that they keep
// mixed, the other heads of their plantings too. The search couldn't put those back, and no other
// head could use their room.
fn starting_point(plan: Plan) -> Plan {
  claim result.limits == plan.limits and keeps_pins(plan, result)
  claim every i, entry in result.entries { entry.zone is none or entry == plan.entries[i] }

  pins = pins_only(plan)
  mixed = Set.of(pins.zones().filter(zone => pins.is_mixed(zone)))

  var lifted = copy plan
  for index, entry in plan.entries {
    stays = entry.is_pinned
      or (entry.zone is some(zone) and mixed.has(zone) and pins.waters(zone, entry.head.planting))
    if not stays { lifted.lift(index) }
  }

  lifted
}

// Returns the valve that the most of these heads were on before, of those that are still free.
fn former_valve(before: Plan, after: Plan, members: [Size]) -> Zone? {
  valves = members.filter_map(index => before.entries[index].zone)
  valves
    .filter(valve => not after.is_in_use(valve))
    .max_by(valve => valves.count(each => each == valve))
}

// Copies the zones of `fresh` into `after`, which is its starting point. A zone keeps the valve
// that its heads had before where it can, so that few heads move.
fn copy_zones(before: Plan, fresh: Plan, edit after: Plan) {
  proved require only_places(after, fresh) and mixes_nothing(after, fresh)
  claim only_places(old after, after) and mixes_nothing(old after, after)

  start = copy after
  kept_zones = start.zones()
  var without_valve = List<List<Size>>()
  for zone in fresh.zones() {
    if fresh.is_mixed(zone) { continue }  // It gained no heads.

    members = fresh
      .indexes_where(entry => entry.zone == zone)
      .filter(index => start.entries[index].zone is none)
    valve: Zone? = if kept_zones.has(zone) { zone } else { former_valve(before, after, members) }
    if valve is some(kept) {
      placing.put_all(edit after, members, kept)
    } else {
      without_valve.push(members)
    }
  }

  placing.open_zones(edit after, without_valve)
}

// The grouping of one planting's heads that needs the fewest valves.
data Grouping { members: List<Size>, groups: List<List<Size>> }

// Whether no group mixes plantings, and no head has a zone in `fixed`.
spec fn Grouping.suits(self, fixed: Plan) -> Bool {
  placing.are_groups_of(fixed, @groups, @members)
    and every i in @members { i < fixed.entries.size and fixed.entries[i].zone is none }
}

// Returns one for each planting that's within the limit for that, and has no zone in `fixed`.
fn best_groupings(fixed: Plan) -> List<Grouping> {
  claim every grouping in result { grouping.suits(fixed) }

  var found = List<Grouping>()
  placeable = fixed.indexes_where(entry => entry.head.flow <= fixed.limits.supply)
  for _, members in placeable.group_by(index => fixed.entries[index].head.planting) {
    if members.any(index => fixed.entries[index].zone is not none) { continue }

    heads = members.map(index => fixed.entries[index].head)
    groups = fewest.pack(heads, fixed.limits) else continue
    found.push(Grouping { members, groups: groups.map(group => group.map(at => members[at])) })
  }

  found
}

fn Grouping.valves_in(self, plan: Plan) -> Set<Zone> {
  Set.of(@members.filter_map(index => plan.entries[index].zone))
}

// Whether it would place the rest of the planting's heads, or else put them on fewer valves without
// taking a free one. Leaving a mixed zone frees no valve.
fn Grouping.betters(self, plan: Plan, free_valves: Int) -> Bool {
  valves = @valves_in(plan)
  own_valves = valves.count(zone => not plan.is_mixed(zone))
  if @members.any(index => plan.entries[index].zone is none) {
    return @groups.size <= own_valves + free_valves
  }

  @groups.size < valves.size and @groups.size <= own_valves
}

// Whether only these heads have moved, none into a mixed zone.
spec fn moves_only(before: Plan, after: Plan, indexes: [Size]) -> Bool {
  after.limits == before.limits
    and keeps_pins(before, after)
    and mixes_nothing(before, after)
    and placing.leaves_others(before, after, indexes)
}

// Its zones keep the valves that their heads had in `before`, where they can.
fn Grouping.apply(self, before: Plan, edit plan: Plan) {
  proved require placing.are_groups_of(plan, @groups, @members)
  claim moves_only(old plan, plan, @members)

  for index in @members { plan.lift(index) }

  var without_valve = List<List<Size>>()
  for group in @groups {
    invariant moves_only(old plan, plan, @members)
    invariant placing.are_groups_of(old plan, without_valve, @members)

    if former_valve(before, plan, group) is some(valve) {
      placing.put_all(edit plan, group, valve)
    } else {
      without_valve.push(group)
    }
  }

  placing.open_zones(edit plan, without_valve)
}

// Applies those that better the plan. Returns whether any did.
fn apply_each(groupings: [Grouping], before: Plan, edit plan: Plan) -> Bool {
  proved require every grouping in groupings {
    placing.are_groups_of(plan, grouping.groups, grouping.members)
  }

  claim plan.limits == old plan.limits and keeps_pins(old plan, plan)
  claim mixes_nothing(old plan, plan)
  claim every i, was in old plan.entries {
    plan.entries[i] == was or any grouping in groupings { grouping.members.has(i) }
  }

  var has_changed = false, in_use = plan.zones().size
  for grouping in groupings {
    if grouping.betters(plan, plan.limits.valves - in_use) {
      grouping.apply(before, edit plan)
      (has_changed, in_use) = (true, plan.zones().size)
    }
  }

  has_changed
}

// Gives each planting its best grouping, wherever that betters the plan. The heads that have a zone
// in `fixed` stay, along with the rest of their plantings. Returns none if there's nothing to gain.
fn tightened(plan: Plan, fixed: Plan) -> Plan? {
  proved require only_places(fixed, plan)
  claim if result is some(after) { only_places(fixed, after) and mixes_nothing(plan, after) }

  groupings = best_groupings(fixed)
  var after = copy plan

  // The valve that one planting frees may be just what an earlier one lacked.
  if not apply_each(groupings, plan, edit after) { return none }
  while apply_each(groupings, plan, edit after) {}
  after
}

// Places the heads that have no zone. The search comes first, since where valves are short, its
// groups may place more heads than the fewest groups would.
pub fn complete(edit plan: Plan) {
  claim only_places(old plan, plan) and mixes_nothing(old plan, plan)
  claim every entry in plan.entries { placing.is_settled(plan, entry) }

  start = copy plan
  placing.place_all(edit plan)
  better = tightened(plan, start) else return

  // Copying the zones closes the gaps in their numbers. Other heads may then use the freed valves.
  plan = start
  copy_zones(start, better, edit plan)
  placing.place_all(edit plan)
}

spec fn left_out(plan: Plan) -> Int { plan.entries.count(entry => entry.zone is none) }

// Adds up each planting's valves, so a mixed zone counts more than once.
fn valves_taken(plan: Plan) -> Int {
  placed = plan.entries.filter(entry => entry.zone is not none)
  Set.of(placed.map(entry => (entry.zone, entry.head.planting))).size
}

// Whether `after` places more heads, or as many on fewer valves, or on as many valves with fewer
// plantings sharing them.
pub spec fn improves(before: Plan, after: Plan) -> Bool {
  (left_out(after), after.zones().size, valves_taken(after))
    < (left_out(before), before.zones().size, valves_taken(before))
}

fn cost(plan: Plan) -> (Int, Int) { (plan.unplaced_count(), plan.zones().size) }

fn is_better(before: Plan, after: Plan) -> Bool {
  (cost(after), valves_taken(after)) < (cost(before), valves_taken(before))
}

// Returns a plan that improves on this one, if it finds one.
pub fn regroup(plan: Plan) -> Plan? {
  claim if result is some(after) { after.limits == plan.limits and keeps_pins(plan, after) }
  claim if result is some(after) { mixes_nothing(plan, after) }
  claim if result is some(after) { improves(plan, after) }

  var after = starting_point(plan), fresh = copy after
  complete(edit fresh)
  copy_zones(plan, fresh, edit after)

  // The designer may have grouped some heads better than the search can, or saved valves by mixing.
  // That mustn't keep another planting from its best grouping.
  pins = pins_only(plan)
  is_cheaper = cost(after) < cost(plan)
  if tightened(plan, pins) is some(partly) {
    var filled = partly
    placing.place_all(edit filled)
    if not is_cheaper or filled.unplaced_count() < after.unplaced_count() {
      return if is_better(plan, filled) { filled } else { none }
    }
  }

  if is_cheaper { return after }

  // Plantings that share their valves may only be able to take fewer if they move together.
  is_due = is_better(plan, after)
    and best_groupings(pins).any(best => best.groups.size < best.valves_in(plan).size)
  if is_due { after } else { none }
}
