// Puts each planting on the fewest valves, if it's small enough for fewest.stet to work those out.
import ./fewest
import ./numbering
import ./placing { only_places }
import ./plan { Plan, Zone, keeps_pins, mixes_nothing }

// The grouping of one planting's heads that needs the fewest valves.
data Grouping { members: List<Size>, groups: List<List<Size>> }

// Whether no group mixes plantings, and no head has a zone in `fixed`.
spec fn Grouping.suits(self, fixed: Plan) -> Bool {
  placing.are_groups_of(fixed, @groups, @members)
    and every i in @members { i < fixed.entries.size and fixed.entries[i].zone is none }
}

// Returns one for each planting that's within the limit for that, and has no zone in `fixed`.
fn best_groupings(fixed: Plan) -> List<Grouping> {
  claim every grouping in result { grouping.suits(fixed) }

  var found = List<Grouping>()
  placeable = fixed.indexes_where(entry => entry.head.flow <= fixed.limits.supply)
  for _, members in placeable.group_by(index => fixed.entries[index].head.planting) {
    if members.any(index => fixed.entries[index].zone is not none) { continue }

    heads = members.map(index => fixed.entries[index].head)
    groups = fewest.pack(heads, fixed.limits) else continue
    found.push(Grouping { members, groups: groups.map(group => group.map(at => members[at])) })
  }

  found
}

fn Grouping.valves_in(self, plan: Plan) -> Set<Zone> {
  Set.of(@members.filter_map(index => plan.entries[index].zone))
}

// Whether it would place the rest of the planting's heads, or else put them on fewer valves without
// taking a free one. Leaving a mixed zone frees no valve.
fn Grouping.betters(self, plan: Plan, free_valves: Int) -> Bool {
  valves = @valves_in(plan)
  own_valves = valves.count(zone => not plan.is_mixed(zone))
  if @members.any(index => plan.entries[index].zone is none) {
    return @groups.size <= own_valves + free_valves
  }

  @groups.size < valves.size and @groups.size <= own_valves
}

// Whether only these heads have moved, none into a mixed zone.
spec fn moves_only(before: Plan, after: Plan, indexes: [Size]) -> Bool {
  after.limits == before.limits
    and keeps_pins(before, after)
    and mixes_nothing(before, after)
    and placing.leaves_others(before, after, indexes)
}

// Its zones keep the valves that their heads had in `before`, where they can.
fn Grouping.apply(self, before: Plan, edit plan: Plan) {
  proved require placing.are_groups_of(plan, @groups, @members)
  claim moves_only(old plan, plan, @members)

  for index in @members {
    invariant moves_only(old plan, plan, @members)

    plan.lift(index)
  }

  numbering.give_valves(before, edit plan, @groups)
}

// Applies those that better the plan. Returns whether any did.
fn apply_each(groupings: [Grouping], before: Plan, edit plan: Plan) -> Bool {
  proved require every grouping in groupings {
    placing.are_groups_of(plan, grouping.groups, grouping.members)
  }

  claim plan.limits == old plan.limits and keeps_pins(old plan, plan)
  claim mixes_nothing(old plan, plan)
  claim every i, was in old plan.entries {
    plan.entries[i] == was or any grouping in groupings { grouping.members.has(i) }
  }

  var has_changed = false, in_use = plan.zones().size
  for grouping in groupings {
    if grouping.betters(plan, plan.limits.valves - in_use) {
      grouping.apply(before, edit plan)
      (has_changed, in_use) = (true, plan.zones().size)
    }
  }

  has_changed
}

// Gives each planting its best grouping, wherever that betters the plan. The heads that have a zone
// in `fixed` stay, along with the rest of their plantings. Returns none if there's nothing to gain.
pub fn tightened(plan: Plan, fixed: Plan) -> Plan? {
  proved require only_places(fixed, plan)
  claim if result is some(after) { only_places(fixed, after) and mixes_nothing(plan, after) }

  groupings = best_groupings(fixed)
  var after = copy plan

  // The valve that one planting frees may be just what an earlier one lacked.
  if not apply_each(groupings, plan, edit after) { return none }
  while apply_each(groupings, plan, edit after) {}
  after
}

// Whether a planting that has no zone in `fixed` is on more valves than its best grouping needs.
pub fn has_loose_planting(plan: Plan, fixed: Plan) -> Bool {
  best_groupings(fixed).any(best => best.groups.size < best.valves_in(plan).size)
}
