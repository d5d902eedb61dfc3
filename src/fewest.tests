// Draws plantings of up to 60 heads and four kinds of nozzle, and compares the valves that they get
// with a slow count of the fewest. Numbers are in hundredths.
import random
import ./design { Design }
import ./placing
import ./plan { Plan }
import ./regrouping
import ./samples { head, plan_of }

const supply = 1200

data Nozzle { flow: Int, rate: Int }

// The model, with a tolerance of 10%. It has a count for each nozzle.
fn can_share(nozzles: [Nozzle; 4], counts: [Int; 4]) -> Bool {
  var flow = 0, rates = List<Int>()
  for at, nozzle in nozzles {
    flow += counts[at] * nozzle.flow
    if counts[at] > 0 { rates.push(nozzle.rate) }
  }

  flow <= supply and rates.all(a => rates.all(b => a * 10 <= b * 11))
}

// Lists every zone that there could be, and takes one at a time in every way until no head is left.
fn fewest_zones(nozzles: [Nozzle; 4], counts: [Int; 4]) -> Int {
  var zones: List<[Int; 4]> = [[0; 4]]
  for at in 0..4 {
    for zone in copy zones {
      var larger = zone
      larger[at] += 1
      while larger[at] <= counts[at] and can_share(nozzles, larger) {
        zones.push(larger)
        larger[at] += 1
      }
    }
  }

  var left = Set.of([counts]), taken = 0
  while not left.has([0; 4]) {
    var next = Set<[Int; 4]>()
    for rest in left {
      first = rest.find_where(count => count > 0) else panic("some head is left")
      for zone in zones {
        after = [rest[0] - zone[0], rest[1] - zone[1], rest[2] - zone[2], rest[3] - zone[3]]
        if zone[first] > 0 and after.all(count => count >= 0) { next.add(after) }
      }
    }

    left = next
    taken += 1
  }

  taken
}

data Planting { heads: List<Head>, fewest: Int }

fn draw_planting(edit rng: random.Rng, name: Str) -> Planting {
  // Groupings are hardest to find with many heads, and a few in each zone.
  (most, spread) = (if rng.below(4) == 0 { 100 } else { 35 }, 1 + rng.below(4))
  var nozzles = [Nozzle { flow: 0, rate: 0 }; 4], counts = [0; 4], heads = List<Head>()
  for edit nozzle in nozzles {
    nozzle = Nozzle { flow: 10 * (14 + rng.below(most)), rate: 150 + 15 * rng.below(spread) }
  }

  kinds = min(1 + rng.below(6), 4)
  for at in 0..(if rng.below(2) == 0 { 60 } else { 1 + rng.below(60) }) {
    kind = rng.below(kinds)
    counts[kind] += 1
    nozzle = nozzles[kind]
    heads.push(head("{name}{at}", Amount.units(nozzle.flow), Amount.units(nozzle.rate), name))
  }

  Planting { heads, fewest: fewest_zones(nozzles, counts) }
}

fn limits_with(valves: Int) -> Limits { Limits { supply: Amount.units(supply), valves } }

// What the command `plan` makes of new heads.
fn planned(valves: Int, heads: [Head]) -> Plan {
  var design = Design.new()
  for each_head in heads { design.add(each_head) }
  design.start_with(plan_of(limits_with(valves), heads.map(each_head => (each_head, 0))))
  design.complete_plan()
  design.plan
}

fn valves_of(plan: Plan, planting: Str) -> Int {
  plan.zones().count(zone => plan.waters(zone, planting))
}

test "plan gives each planting its fewest valves, with no gap in their numbers" {
  set_time_limit(120s)
  var rng = random.new(u64(each(0..40)))
  lawn = draw_planting(edit rng, "lawn")
  beds = draw_planting(edit rng, "beds")
  needed = lawn.fewest + beds.fewest

  plan = planned(needed + rng.below(3), lawn.heads + beds.heads)
  expect plan.unplaced_count() == 0 and plan.zones() == List.filled_by(needed, below => below + 1)
  expect valves_of(plan, "lawn") == lawn.fewest
}

// Three plantings share a zone that the designer mixed, so regrouping everything costs two valves.
test "regroup gives a planting its fewest valves, whatever that would do to the others" {
  set_time_limit(120s)
  var rng = random.new(u64(each(0..40)))
  lawn = draw_planting(edit rng, "lawn")
  is_pinned = rng.below(2) == 0
  mixed = ["roses", "vines", "ferns"].map(name => (head(name, 1, 1, name), 1))
  var plan = plan_of(limits_with(1 + lawn.fewest + rng.below(4)), mixed)
  plan.set_pinned(0, is_pinned)

  // The lawn grows a head at a time, which wastes valves.
  for at, each_head in lawn.heads {
    plan.add(each_head)
    placing.place(edit plan, [mixed.size + at])
  }

  after = regrouping.regroup(plan) else plan
  expect after.unplaced_count() == 0 and valves_of(after, "lawn") == lawn.fewest
}

test "with too few valves, plan places as many heads as the search alone" {
  set_time_limit(120s)
  var rng = random.new(u64(each(0..40)))
  lawn = draw_planting(edit rng, "lawn")
  beds = draw_planting(edit rng, "beds")
  heads = lawn.heads + beds.heads
  valves = lawn.fewest + beds.fewest - 1 - rng.below(min(lawn.fewest, 4))

  var searched = plan_of(limits_with(valves), heads.map(each_head => (each_head, 0)))
  placing.place_all(edit searched)
  plan = planned(valves, heads)
  expect plan.unplaced_count() <= searched.unplaced_count()
  if plan.entries[..lawn.heads.size].all(entry => entry.zone is not none) {
    expect valves_of(plan, "lawn") == lawn.fewest
  }
}

test "the fewest zones are found for up to 60 heads of four kinds, and each head gets one" {
  set_time_limit(120s)
  var rng = random.new(u64(each(100..160)))
  lawn = draw_planting(edit rng, "lawn")
  groups = pack(lawn.heads, limits_with(0)) else panic("the planting is within the limit")
  expect groups.size == lawn.fewest
  expect groups.flat_map(group => group).sorted() == List.filled_by(lawn.heads.size, at => at)

  var zoned = List<(Head, Int)>()
  for at, group in groups {
    zoned.append(group.map(index => (lawn.heads[index], at + 1)))
  }

  expect plan_of(limits_with(groups.size), zoned).unplaced_count() == 0
}

test "a planting may be empty, or have the largest flows, but not a 61st head or a fifth kind" {
  expect pack([], limits_with(0)) == []

  most = Amount.units(Int.max_value())
  expect pack([head("a", most), head("b", most)], Limits { supply: most }) == [[0], [1]]

  expect pack(List.filled(61, head("a", 1)), limits_with(0)) is none
  expect pack(List.filled_by(5, at => head("a", 1, Amount.units(1 + at))), limits_with(0)) is none
}
