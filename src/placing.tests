import ./limits { Limits }
import ./samples { head, plan_of, small, zones_of }

test "heads share a valve only if their planting, rate and flow allow it" {
  var plan = Plan(Limits { ..small, valves: 4 })
  plan.add(head("a", 6))
  plan.add(head("fits", 4, 1.10))
  plan.add(head("too much", 6))
  plan.add(head("too fast", 1, 2))
  plan.add(head("bed", 1, 1, "roses"))
  place_all(edit plan)
  expect zones_of(plan) == [1, 1, 2, 3, 4]
}

test "placing a head moves no other" {
  var plan = plan_of(small, [(head("a", 3), 3), (head("b", 8), 2), (head("new", 3), 0)])
  place_all(edit plan)
  expect zones_of(plan) == [3, 2, 3]
}

test "each head that's left out has its reason" {
  plan = plan_of(Limits { ..small, valves: 2 }, [(head("a", 8), 1), (head("b", 1, 2), 2)])
  expect find_zone(plan, head("c", 10.01)) == :unplaced(:over_supply)
  expect find_zone(plan, head("c", 1, 1, "roses")) == :unplaced(:no_valve)
  expect find_zone(plan, head("c", 1, 1.5)) == :unplaced(:rate_mismatch)
  expect find_zone(plan, head("c", 2.01)) == :unplaced(:zones_full)
  expect find_zone(plan, head("c", 2)) == :zone(1)
}

test "a huge controller takes no longer" {
  var plan = plan_of(Limits { ..small, valves: Int.max_value() }, [(head("a", 1), 0)])
  place_all(edit plan)
  expect zones_of(plan) == [1]
}
