import ./changes
import ./limits { Limits }
import ./samples { head, plan_of, small, zones_of }

// Two zones would do: 6 + 4 and 7 + 3.
fn wasteful() -> Plan {
  plan_of(small, [(head("a", 6), 3), (head("b", 3), 1), (head("c", 4), 1), (head("d", 7), 2)])
}

fn regrouped_zones(plan: Plan) -> List<Int>? { regroup(plan).map(zones_of) }

test "it frees a valve, and keeps zones on valves that their heads had" {
  expect regrouped_zones(wasteful()) == [3, 1, 3, 1]
}

test "it builds around pinned heads" {
  expect regrouped_zones(changes.pin(wasteful(), [3], 2)) == [3, 2, 3, 2]
  expect regrouped_zones(changes.pin(wasteful(), [1, 2], 1)) is none
}

test "it makes room for a head that was left out" {
  heads = [(head("a", 6), 2), (head("b", 3), 1), (head("c", 4), 1), (head("d", 7), 0)]
  expect regrouped_zones(plan_of(Limits { ..small, valves: 2 }, heads)) == [2, 1, 2, 1]
}

test "it leaves alone a plan that it can't better" {
  mixed = [(head("a", 1), 1), (head("b", 1, 1, "roses"), 1)]
  expect regroup(plan_of(Limits { ..small, valves: each(1, 2) }, mixed)) is none
  expect regroup(Plan(small)) is none
}

// Zone 1 is mixed, and zones 2 and 3 could be one.
fn with_mixed_zone(third_planting: Str) -> Plan {
  plan_of(Limits { ..small, valves: 4 }, [
    (head("a", 1), 1),
    (head("rose", 1, 1, "roses"), 1),
    (head("third", 1, 1, third_planting), 1),
    (head("b", 5), 2),
    (head("c", 5), 3),
  ])
}

test "a head stays in a zone that pins keep mixed, and no other comes in" {
  expect regrouped_zones(changes.pin(with_mixed_zone("lawn"), [0, 1], 1)) == [1, 1, 1, 2, 2]
}

test "a head leaves a mixed zone if no pinned head there has its planting" {
  var plan = changes.pin(with_mixed_zone("vines"), [0, 1], 1)
  plan.add(head("vine", 1, 1, "vines"))
  expect regrouped_zones(plan) == [1, 1, 3, 2, 2, 3]
}

test "a zone takes heads again once the regrouping leaves it one planting" {
  heads = [(head("a", 1), 1), (head("rose", 1, 1, "roses"), 1), (head("b", 1), 0)]
  expect regrouped_zones(changes.pin(plan_of(small, heads), [0], 1)) == [1, 2, 1]
}

test "a planting is regrouped alone, if regrouping a mixed zone would cost the valve that it frees" {
  heads = [(head("rose", 1, 1, "roses"), 1), (head("vine", 1, 1, "vines"), 1)]
  plan = plan_of(small, heads[..] + [(head("a", 5), 3), (head("b", 4), 2), (head("c", 1), 3)])
  expect regrouped_zones(plan) == [1, 1, 3, 3, 3]
}

test "a planting leaves a mixed zone if its own valves can hold it, but takes no free one for that" {
  (rose, vine) = (head("rose", 1, 1, "roses"), head("vine", 1, 1, "vines"))
  heads = [(rose, 1), (head("a", 5), 1), (head("b", 5), 2)]
  expect regrouped_zones(plan_of(small, heads)) == [1, 2, 2]
  expect regrouped_zones(plan_of(small, heads[..] + [(vine, 2)])) is none
}

test "two plantings that share two valves get one each" {
  rose = head("rose", 1, 1, "roses")
  heads = [(head("a", 1), 1), (rose, 1), (head("b", 1), 2), (rose, 2)]
  expect regrouped_zones(plan_of(small, heads)) == [1, 2, 1, 2]
}

test "a mixed zone is left alone if that places more heads than regrouping them all would" {
  mixed = [(head("rose", 1, 1, "roses"), 1), (head("vine", 1, 1, "vines"), 1)]
  lawn = [(head("a", 5), 2), (head("b", 5), 3)]
  herbs = List.filled(3, (head("herb", 1, 1, "herbs"), 0))
  expect regrouped_zones(plan_of(small, mixed[..] + lawn[..] + herbs)) == [1, 1, 3, 3, 2, 2, 2]
}

test "a planting that has a pin isn't moved just so that fewer plantings share a valve" {
  rose = head("rose", 1, 1, "roses")
  var plan = plan_of(small, [(head("a", 1), 1), (rose, 1), (rose, 2)])
  expect regrouped_zones(plan) == [1, 2, 2]

  plan.set_pinned(2, true)
  expect regrouped_zones(plan) is none
}
