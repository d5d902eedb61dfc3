// The work of the command `plan`, which gives zones to heads that have none, and moves no others.
import ./numbering
import ./placing { only_places }
import ./plan { Plan, mixes_nothing }
import ./tightening

// The search comes first, since where valves are short, its groups may place more heads than the
// fewest groups would.
pub fn complete(edit plan: Plan) {
  claim only_places(old plan, plan) and mixes_nothing(old plan, plan)
  claim every entry in plan.entries { placing.is_settled(plan, entry) }

  start = copy plan
  placing.place_all(edit plan)
  better = tightening.tightened(plan, start) else return

  // Copying the zones closes the gaps in their numbers. Other heads may then use the freed valves.
  plan = start
  numbering.copy_zones(start, better, edit plan)
  placing.place_all(edit plan)
}
