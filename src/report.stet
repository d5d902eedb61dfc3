// Words a plan for the designer.
import ./limits { Limits }
import ./placing { Reason }
import ./plan { Entry, Head, Plan, Zone }
import ./watering { Depths }

pub fn describe_limits(limits: Limits) -> Text {
  valves = limits.valves.with_noun("valve", "valves")
  "Supply {limits.supply} gpm, {valves}, rates within {limits.tolerance.describe()}."
}

pub fn describe_head(head: Head) -> Text {
  "{head.name} ({head.flow} gpm, {head.rate} in/h, {head.planting})"
}

table describe_reason(reason: Reason) -> Str {
  :over_supply   => "it needs more than the whole supply"
  :no_valve      => "no valve is free, and no zone waters its planting"
  :rate_mismatch => "no valve is free, and its rate matches no zone of its planting"
  :zones_full    => "no valve is free, and it would take each matching zone over the supply"
}

fn name_and_pin(entry: Entry) -> Text {
  if entry.is_pinned { "{entry.head.name} (pinned)" } else { entry.head.name }
}

fn zone_lines(plan: Plan, zone: Zone, depths: Depths) -> List<Text> {
  entries = plan.entries.filter(entry => entry.zone == zone)
  rates = entries.map(entry => entry.head.rate)
  (some(low), some(high)) = (rates.min(), rates.max()) else panic("a listed zone has a head")
  minutes = watering.run_minutes(plan, zone, depths)

  var lines: List<Text> = [
    "Zone {zone}: {plan.flow(zone)} gpm, {low} to {high} in/h, run {minutes} min",
  ]
  for planting, members in entries.group_by(entry => entry.head.planting) {
    names = members.map(name_and_pin).join(", ")
    lines.push("  {planting} ({depths.of(planting)} in): {names}")
  }

  lines
}

// Call `placing.place_all` first, so that each head without a zone has a reason.
pub fn describe_plan(plan: Plan, depths: Depths) -> Text {
  var lines: List<Text> = [describe_limits(plan.limits)]
  for zone in plan.zones() { lines.append(zone_lines(plan, zone, depths)) }

  unplaced = plan.entries.filter(entry => entry.zone is none)
  if not unplaced.is_empty() { lines.push("Couldn't be placed:") }
  for entry in unplaced {
    :unplaced(reason) = placing.find_zone(plan, entry.head) else panic("what fits has been placed")
    lines.push("  {describe_head(entry.head)}: {describe_reason(reason)}")
  }

  heads = plan.entries.size.with_noun("head", "heads")
  valves = plan.zones().size.with_noun("valve", "valves")
  lines.push("{plan.entries.size - unplaced.size} of {heads} placed, on {valves}.")
  lines.join("\n")
}
