// How long each zone has to run.
import ./limits { Positive }
import ./mistakes { Mistake }
import ./plan { Head, Plan, Zone }

pub type Depth = Positive  // inches

// A planting's own depth, with the planting's name for printing.
pub data OwnDepth { depth: Depth, planting_name: Text }

// The target depths. A planting without one of its own gets the standard one. The others are in the
// order that they got theirs.
pub data Depths { standard: Depth = 0.50, by_planting: Map<Text, OwnDepth> = Map() }

pub fn Depths.of(self, planting: Str) -> Depth {
  claim result == if @by_planting.has(planting) { @by_planting[planting].depth } else { @standard }

  @by_planting.get(planting)?.depth else @standard
}

// What a `depth` line asks for, whether it's typed or in a file.
pub type DepthChange =
  | set_standard(Depth)
  | set_own(planting: Text, own: OwnDepth)
  | clear_own(planting: Text, planting_name: Text)

pub fn Depths.apply(edit self, change: DepthChange) {
  match change {
    :set_standard(depth) => @standard = depth
    :set_own(planting, own) => @by_planting[planting] = own
    :clear_own(planting, name) => @clear_own(planting, name)
  }
}

fn Depths.clear_own(edit self, planting: Str, planting_name: Str) {
  if not @by_planting.has(planting) {
    fail Mistake { message: "\"{planting_name}\" has no depth of its own" }
  }

  // Unlike swap_remove, this keeps the others in order.
  @by_planting.retain((other, _) => other != planting)
}

// Whether some head waters the planting, with a zone or without.
pub spec fn has_head(plan: Plan, planting: Str) -> Bool {
  any entry in plan.entries { entry.head.planting == planting }
}

// Returns the depths of the plantings that have no head, in order.
pub fn Depths.unused(self, plan: Plan) -> List<OwnDepth> {
  claim every planting, own in @by_planting { has_head(plan, planting) or result.has(own) }
  claim every listed in result {
    any planting, own in @by_planting { own == listed and not has_head(plan, planting) }
  }

  watered = Set.of(plan.entries.map(entry => entry.head.planting))
  @by_planting.filter_map((planting, own) => if watered.has(planting) { none } else { own })
}

spec fn gets_enough(head: Head, depths: Depths, minutes: Int) -> Bool {
  head.rate.units * minutes >= depths.of(head.planting).units * 60
}

fn minutes_for(head: Head, depths: Depths) -> i128 {
  claim gets_enough(head, depths, result) and not gets_enough(head, depths, result - 1)

  rate = i128(head.rate.units)
  (i128(depths.of(head.planting).units) * 60 + rate - 1) / rate
}

// Returns the fewest whole minutes in which every head of the zone puts down its target depth.
pub fn run_minutes(plan: Plan, zone: Zone, depths: Depths) -> i128 {
  claim every entry in plan.entries {
    if entry.zone == zone { gets_enough(entry.head, depths, result) }
  }

  claim result == 0 or any entry in plan.entries {
    entry.zone == zone and not gets_enough(entry.head, depths, result - 1)
  }

  var minutes: i128 = 0
  for entry in plan.entries {
    if entry.zone == zone { minutes = max(minutes, minutes_for(entry.head, depths)) }
  }

  minutes
}
