// The text of a .zones file, which the designer may edit.
import ./plan { Entry, Plan }
import ./watering { Depths }

fn names_of(entries: [Entry]) -> Text { entries.map(entry => entry.head.name).join(" ") }

pub fn write(plan: Plan, depths: Depths) -> Text {
  var text = ""
  limits = plan.limits
  if limits.supply > 0 { text.add("supply {limits.supply}\n") }
  if limits.valves > 0 { text.add("valves {limits.valves}\n") }
  text.add("tolerance {limits.tolerance.describe()}\n")
  text.add("depth {depths.standard}\n")
  for _, own in depths.by_planting { text.add("depth {own.depth} {own.planting_name}\n") }

  for entry in plan.entries {
    head = entry.head
    text.add("head {head.name} {head.flow} {head.rate} {head.planting_name}\n")
  }

  for zone in plan.zones() {
    text.add("zone {zone} {names_of(plan.entries.filter(entry => entry.zone == zone))}\n")
  }

  pinned = plan.entries.filter(entry => entry.is_pinned)
  if not pinned.is_empty() { text.add("pinned {names_of(pinned)}\n") }
  text + "end\n"
}
