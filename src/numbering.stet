// Decides which valve each new group of heads gets, so that few heads move.
import ./placing { only_places }
import ./plan { Plan, Zone, mixes_nothing }

// Returns the valve that the most of these heads were on before, of those that are still free.
pub fn former_valve(before: Plan, after: Plan, members: [Size]) -> Zone? {
  valves = members.filter_map(index => before.entries[index].zone)
  valves
    .filter(valve => not after.is_in_use(valve))
    .max_by(valve => valves.count(each => each == valve))
}

// Copies the zones of `fresh` into `after`, which is its starting point. A zone keeps the valve
// that its heads had before where it can, so that few heads move.
pub fn copy_zones(before: Plan, fresh: Plan, edit after: Plan) {
  proved require only_places(after, fresh) and mixes_nothing(after, fresh)
  claim only_places(old after, after) and mixes_nothing(old after, after)

  start = copy after
  kept_zones = start.zones()
  var without_valve = List<List<Size>>()
  for zone in fresh.zones() {
    if fresh.is_mixed(zone) { continue }  // It gained no heads.

    members = fresh
      .indexes_where(entry => entry.zone == zone)
      .filter(index => start.entries[index].zone is none)
    valve: Zone? = if kept_zones.has(zone) { zone } else { former_valve(before, after, members) }
    if valve is some(kept) {
      placing.put_all(edit after, members, kept)
    } else {
      without_valve.push(members)
    }
  }

  placing.open_zones(edit after, without_valve)
}
