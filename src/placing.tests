import ./limits { Amount, Limits }
import ./samples { head, plan_of, small, zones_of }

test "heads share a valve only if their planting, rate and flow allow it" {
  var plan = Plan(Limits { ..small, valves: 4 })
  plan.add(head("a", 6))
  plan.add(head("fits", 4, 1.10))
  plan.add(head("too much", 6))
  plan.add(head("too fast", 1, 2))
  plan.add(head("bed", 1, 1, "roses"))
  place_all(edit plan)
  expect zones_of(plan) == [1, 1, 2, 3, 4]
}

test "placing a head moves no other" {
  var plan = plan_of(small, [(head("a", 3), 3), (head("b", 8), 2), (head("new", 3), 0)])
  place_all(edit plan)
  expect zones_of(plan) == [3, 2, 3]
}

test "each head that's left out has its reason" {
  plan = plan_of(Limits { ..small, valves: 2 }, [(head("a", 8), 1), (head("b", 1, 2), 2)])
  expect find_zone(plan, head("c", 10.01)) == :unplaced(:over_supply)
  expect find_zone(plan, head("c", 1, 1, "roses")) == :unplaced(:no_valve)
  expect find_zone(plan, head("c", 1, 1.5)) == :unplaced(:rate_mismatch)
  expect find_zone(plan, head("c", 2.01)) == :unplaced(:zones_full)
  expect find_zone(plan, head("c", 2)) == :zone(1)
}

test "a free valve is the last resort, and another planting's zone is none at all" {
  plan = plan_of(small, [(head("rose", 1, 1, "roses"), 1), (head("a", 8), 3)])
  expect find_zone(plan, head("b", 2)) == :zone(3)
  expect find_zone(plan, head("b", 3)) == :zone(2)
}

test "a huge controller takes no longer" {
  var plan = plan_of(Limits { ..small, valves: Int.max_value() }, [(head("a", 1), 0)])
  place_all(edit plan)
  expect zones_of(plan) == [1]
}

test "when valves are short, the largest groups get them and other heads fill the gaps" {
  var plan = Plan(Limits { ..small, valves: 1 })
  plan.add(head("rose", 1, 1, "roses"))
  for name in ["a", "b", "c"] { plan.add(head(name, 4)) }
  place_all(edit plan)
  expect zones_of(plan) == [0, 1, 1, 0]
}

test "a head whose group got no valve takes the room that's left in another zone" {
  var plan = Plan(Limits { ..small, valves: 1 })
  plan.add(head("big", 9))
  plan.add(head("small", 1))
  for name in ["a", "b", "c"] { plan.add(head(name, 3)) }
  place_all(edit plan)
  expect zones_of(plan) == [0, 1, 1, 1, 1]
}

test "the room in a zone goes to the head that can go nowhere else" {
  // The first two can share the free valve, and only zone 1 is left for the last.
  var plan = plan_of(Limits { ..small, valves: 2 }, [
    (head("a", 5, 0.92), 0),
    (head("b", 5, 0.92), 0),
    (head("fast", 1, 1.09), 0),
    (head("old", 2), 1),
  ])
  place_all(edit plan)
  expect zones_of(plan) == [2, 2, 1, 1]
}

test "the room in a mixed zone goes to no head, even one that can go nowhere else" {
  last = each(head("fast", 1, 1.09), head("rose", 4, 1, "roses"))
  var plan = plan_of(Limits { ..small, valves: 2 }, [
    (head("a", 5, 0.92), 0),
    (head("b", 5, 0.92), 0),
    (last, 0),
    (head("old", 1), 1),
    (head("old rose", 1, 1, "roses"), 1),
  ])
  place_all(edit plan)
  expect zones_of(plan) == [2, 2, 0, 1, 1]
  expect find_zone(plan, last) == :unplaced(:only_mixed)
}

test "a mixed zone is passed over for a later one, and counts among its plantings' zones" {
  heads = [(head("a", 1), 1), (head("rose", 1, 1, "roses"), 1), (head("b", 8), 2)]
  plan = plan_of(Limits { ..small, valves: 2 }, heads)
  expect find_zone(plan, head("c", 2)) == :zone(2)
  expect find_zone(plan, head("c", 8)) == :unplaced(:only_mixed)
  expect find_zone(plan, head("c", 8.01, 1, "roses")) == :unplaced(:zones_full)
  expect find_zone(plan, head("c", 1, 1.11, "roses")) == :unplaced(:rate_mismatch)
}

// A head in whole gallons per minute and hundredths of an inch per hour.
type Gallons = Int where 1 <= it <= 10
type RateStep = Int where 0 <= it <= 4
data Sample { flow: Gallons, step: RateStep, is_lawn: Bool }

fn Sample.rate(self) -> Int { 100 + 5 * @step }

fn Sample.head(self) -> Head {
  planting = if @is_lawn { "lawn" } else { "roses" }
  head("h", Amount.units(100 * @flow), Amount.units(@rate()), planting)
}

// The model, with a supply of 10 and a tolerance of 10%.
fn keeps_limits(zone: [Sample]) -> Bool {
  zone.sum(sample => Int(sample.flow)) <= 10
    and zone.all(a => zone.all(b => a.rate() * 10 <= b.rate() * 11))
}

fn can_share(zone: [Sample]) -> Bool {
  keeps_limits(zone) and zone.all(a => zone.all(b => a.is_lawn == b.is_lawn))
}

// Tries every way to add the heads to zones of just their planting, or to new ones.
fn fewest_zones(samples: [Sample], zones: List<List<Sample>>) -> Int {
  first = samples.first() else return zones.size
  var fewest = fewest_zones(samples[1..], zones + [[first]])
  for at in 0..zones.size {
    var joined = copy zones
    joined[at].push(first)
    if can_share(joined[at]) { fewest = min(fewest, fewest_zones(samples[1..], joined)) }
  }

  fewest
}

test "a small garden takes the fewest valves that it can" (samples: [Sample; 8], spare: Bool) {
  fewest = fewest_zones(samples, [])
  var plan = Plan(Limits { ..small, valves: if spare { 9 } else { fewest } })
  for sample in samples { plan.add(sample.head()) }

  place_all(edit plan)
  expect not zones_of(plan).has(0) and plan.zones().size == fewest
  for zone in plan.zones() {
    expect can_share(plan.indexes_where(entry => entry.zone == zone).map(index => samples[index]))
  }
}

// A zone that the designer has begun, with two small heads that may water different plantings.
data Begun { step: RateStep, is_lawn: [Bool; 2] }

fn Begun.samples(self) -> List<Sample> {
  @is_lawn.map(is_lawn => Sample { flow: 1, step: @step, is_lawn })
}

test "a small garden adds the fewest valves that it can to the zones that it has" (
  begun: [Begun; 2],
  samples: [Sample; 6],
  spare: Bool,
) {
  zones = begun.map(zone => zone.samples())
  fewest = fewest_zones(samples, zones)
  var heads = samples.map(sample => (sample.head(), 0))
  for at, zone in zones { heads.append(zone.map(sample => (sample.head(), at + 1))) }

  var plan = plan_of(Limits { ..small, valves: if spare { 9 } else { fewest } }, heads)
  place_all(edit plan)
  expect not zones_of(plan).has(0) and plan.zones().size == fewest
}
