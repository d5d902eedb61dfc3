// Helpers that build small plans for tests.
import ./limits { Flow, Limits, Rate }
import ./plan { Head, Plan }
import ./watering { Depth, Depths, OwnDepth }

pub const small = Limits { supply: 10, valves: 3 }

pub fn head(name: Str, flow: Flow, rate: Rate = 1, planting: Str = "lawn") -> Head {
  Head { name, flow, rate, planting, planting_name: planting }
}

// Returns a plan with each head in the zone beside it, where 0 means none.
pub fn plan_of(limits: Limits, heads: [(Head, Int)]) -> Plan {
  var plan = Plan(limits)
  for index, (each_head, zone) in heads {
    plan.add(each_head)
    if zone > 0 { expect plan.put(index, zone) is none }
  }

  plan
}

// Returns each head's zone, or 0 if it has none.
pub fn zones_of(plan: Plan) -> List<Int> { plan.entries.map(entry => entry.zone else 0) }

// The standard depth, and this one for roses.
pub fn with_roses_at(depth: Depth) -> Depths {
  Depths { by_planting: Map.of_pairs([("roses", OwnDepth { depth, planting_name: "roses" })]) }
}
