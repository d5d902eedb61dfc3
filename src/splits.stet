// Finds the zones that a change would split. `picked` has the indexes of the heads that the
// designer asked to move.
import ./plan { Plan, Zone }

// A change splits no zone if only picked heads leave their zones, and one that goes to a free valve
// takes its whole zone with it.
pub spec fn splits_nothing(before: Plan, after: Plan, picked: [Size]) -> Bool {
  after.entries.size == before.entries.size and every i, was in before.entries {
    if was.zone is not none and after.entries[i].zone != was.zone {
      picked.has(i)
        and after.entries[i].zone is some(to)
        and (before.is_in_use(to) or every j, other in before.entries {
          if other.zone == was.zone { after.entries[j].zone == to }
        })
    }
  }
}

fn moves_together(before: Plan, after: Plan, from: Zone, to: Zone) -> Bool {
  require after.entries.size == before.entries.size

  for index, was in before.entries {
    if was.zone == from and after.entries[index].zone != to { return false }
  }

  true
}

// Returns the zones that are split, in order.
pub fn split_zones(before: Plan, after: Plan, picked: [Size]) -> List<Zone> {
  require after.entries.size == before.entries.size
  claim result.is_empty() == splits_nothing(before, after, picked)

  var zones = List<Zone>()
  for index, was in before.entries {
    from = was.zone else continue
    if after.entries[index].zone == from { continue }

    is_plain_move = picked.has(index)
      and after.entries[index].zone is some(to)
      and (before.is_in_use(to) or moves_together(before, after, from, to))
    if not is_plain_move { zones.push_unique(from) }
  }

  zones.sorted()
}
