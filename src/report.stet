// Words a plan for the designer.
import ./changes { Refusal }
import ./limits { Limits }
import ./placing { Reason }
import ./plan { Entry, Head, Misfit, Plan, Zone }
import ./watering { Depths, OwnDepth }

pub fn describe_limits(limits: Limits) -> Text {
  valves = limits.valves.with_noun("valve", "valves")
  "Supply {limits.supply} gpm, {valves}, rates within {limits.tolerance.describe()}."
}

fn describe_figures(head: Head) -> Text { "{head.flow} gpm, {head.rate} in/h" }

pub fn describe_head(head: Head) -> Text {
  "{head.name} ({describe_figures(head)}, {head.planting_name})"
}

table describe_reason(reason: Reason) -> Str {
  :over_supply   => "it needs more than the whole supply"
  :no_valve      => "no valve is free, and no zone waters its planting"
  :rate_mismatch => "no valve is free, and its rate matches no zone of its planting"
  :zones_full    => "no valve is free, and it would take each matching zone over the supply"
  :only_mixed    => "no valve is free, and it fits only a zone with mixed plantings"
}

fn name_and_pin(entry: Entry) -> Text {
  if entry.is_pinned { "{entry.head.name} (pinned)" } else { entry.head.name }
}

fn zone_lines(plan: Plan, zone: Zone, depths: Depths) -> List<Text> {
  entries = plan.entries.filter(entry => entry.zone == zone)
  (low, high) = plan.rate_range(zone)
  minutes = watering.run_minutes(plan, zone, depths)

  var lines: List<Text> = [
    "Zone {zone}: {plan.flow(zone)} gpm, {low} to {high} in/h, run {minutes} min",
  ]
  for planting, members in entries.group_by(entry => entry.head.planting) {
    names = members.map(name_and_pin).join(", ")
    lines.push("  {members[0].head.planting_name} ({depths.of(planting)} in): {names}")
  }

  lines
}

// A head that's listed as unplaced, with the one reason that's true of it.
fn unplaced_line(plan: Plan, head: Head) -> Text {
  proved require any reason: Reason { placing.is_true(reason, plan, head) }
  claim every reason: Reason {
    if placing.is_true(reason, plan, head) {
      result == "  {describe_head(head)}: {describe_reason(reason)}"
    }
  }

  placement = placing.find_zone(plan, head)

  // This shows that printing a plan never reaches the panic.
  prove placement is :unplaced(_)
  :unplaced(reason) = placement else panic("what fits has been placed")
  "  {describe_head(head)}: {describe_reason(reason)}"
}

pub fn describe_plan(plan: Plan, depths: Depths) -> Text {
  proved require every entry in plan.entries { placing.is_settled(plan, entry) }

  var lines: List<Text> = [describe_limits(plan.limits)]
  for zone in plan.zones() { lines.append(zone_lines(plan, zone, depths)) }

  unplaced = plan.entries.filter(entry => entry.zone is none)
  if not unplaced.is_empty() { lines.push("Couldn't be placed:") }
  for entry in unplaced { lines.push(unplaced_line(plan, entry.head)) }

  heads = plan.entries.size.with_noun("head", "heads")
  valves = plan.zones().size.with_noun("valve", "valves")
  placed = (plan.entries.size - unplaced.size).with_commas()
  lines.push("{placed} of {heads} placed, on {valves}.")
  lines.join("\n")
}

pub fn describe_unused(own: OwnDepth) -> Text {
  "No head waters \"{own.planting_name}\", so its depth of {own.depth} in isn't used."
}

fn describe_zone(zone: Zone?) -> Text {
  if zone is some(number) { "zone {number}" } else { "no zone" }
}

// A head as it's shown in a list to pick from.
pub fn describe_choice(entry: Entry) -> Text {
  verb = if entry.is_pinned { "pinned to" } else { "in" }
  "{describe_head(entry.head)} {verb} {describe_zone(entry.zone)}"
}

// Returns a line for each head that gets new figures, and then one for each that changes zone.
pub fn describe_changes(before: Plan, after: Plan) -> List<Text> {
  var lines = List<Text>()
  for index, was in before.entries {
    now = after.entries[index].head
    if now.flow != was.head.flow or now.rate != was.head.rate {
      lines.push("{now.name}: {describe_figures(was.head)} -> {describe_figures(now)}")
    }
  }

  for index, was in before.entries {
    zone = after.entries[index].zone
    if zone != was.zone {
      lines.push("{was.head.name}: {describe_zone(was.zone)} -> {describe_zone(zone)}")
    }
  }

  lines
}

pub fn split_question(lines: [Text], zones: [Zone]) -> Text {
  noun = if zones.size == 1 { "zone" } else { "zones" }
  "{lines.join("\n")}\nSplit {noun} {zones.map(zone => "{zone}").join(", ")}?"
}

table describe_misfit(misfit: Misfit) -> Str {
  :no_such_valve => "would have no valve on the controller"
  :rate_mismatch => "would have rates too far apart"
  :over_supply   => "would draw more than the supply"
}

pub fn describe_refusal(refusal: Refusal) -> Text {
  match refusal {
    :is_pinned(name) => "{name} is pinned; unpin it first"
    :does_not_fit(name, zone, misfit) => "with {name}, zone {zone} {describe_misfit(misfit)}"
    :pin_would_break(name, zone, misfit) =>
      "{name} is pinned to zone {zone}, which {describe_misfit(misfit)}"
    :not_in_zone(name, zone) => "{name} isn't in zone {zone}"
    :whole_zone(zone) => "a split has to leave a head in zone {zone}"
    :no_free_valve => "a split needs a free valve, and there's none"
  }
}
