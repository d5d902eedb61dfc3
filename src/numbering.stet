// Decides which valve each new group of heads gets, so that few heads move.
import ./placing { only_places }
import ./plan { Plan, Zone, mixes_nothing }

// Returns the valve that the most of these heads were on before, of those that are still free.
fn former_valve(before: Plan, after: Plan, members: [Size]) -> Zone? {
  valves = members.filter_map(index => before.entries[index].zone)
  valves
    .filter(valve => not after.is_in_use(valve))
    .max_by(valve => valves.count(each => each == valve))
}

// Gives each group the valve that its heads had in `before` where it can, and otherwise a free one.
pub fn give_valves(before: Plan, edit plan: Plan, groups: [List<Size>]) {
  proved require every group in groups { placing.is_one_planting(plan, group) }
  claim only_places(old plan, plan) and mixes_nothing(old plan, plan)
  claim every i, was in old plan.entries {
    plan.entries[i] == was or any group in groups { group.has(i) }
  }

  var without_valve = List<List<Size>>()
  for group in groups {
    invariant every waiting in without_valve { groups.has(waiting) }

    if former_valve(before, plan, group) is some(valve) {
      placing.put_all(edit plan, group, valve)
    } else {
      without_valve.push(group)
    }
  }

  placing.open_zones(edit plan, without_valve)
}

// Copies the zones of `fresh` into `after`, which is its starting point. The zones that `after`
// already has keep their valves.
pub fn copy_zones(before: Plan, fresh: Plan, edit after: Plan) {
  proved require only_places(after, fresh) and mixes_nothing(after, fresh)
  claim only_places(old after, after) and mixes_nothing(old after, after)

  start = copy after
  kept_zones = start.zones()
  var new_groups = List<List<Size>>()
  for zone in fresh.zones() {
    if fresh.is_mixed(zone) { continue }  // It gained no heads.

    members = fresh
      .indexes_where(entry => entry.zone == zone)
      .filter(index => start.entries[index].zone is none)
    if kept_zones.has(zone) {
      placing.put_all(edit after, members, zone)
    } else {
      new_groups.push(members)
    }
  }

  give_valves(before, edit after, new_groups)
}
