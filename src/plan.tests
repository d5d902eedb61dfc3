import ./samples { head, plan_of, small, zones_of }

test "a zone may draw the whole supply, but not a hundredth more" {
  var plan = plan_of(small, [(head("a", 6), 1), (head("b", 4.01), 0), (head("c", 4), 0)])
  expect plan.put(1, 1) == :over_supply
  expect plan.put(2, 1) is none
  expect zones_of(plan) == [1, 0, 1] and plan.flow(1) == 10
}

test "a head has to match every rate in the zone, and not just the nearest" {
  plan = plan_of(small, [(head("a", 1, 1.00), 1), (head("b", 1, 1.10), 1)])
  expect plan.misfit(head("c", 1, 1.11), 1) == :rate_mismatch
  expect plan.misfit(head("c", 1, 0.99), 1) == :rate_mismatch
  expect plan.misfit(head("c", 1, 1.05), 1) is none
}

test "a zone needs a valve" {
  plan = Plan(small)
  expect plan.misfit(head("a", 1), 3) is none
  expect plan.misfit(head("a", 1), 4) == :no_such_valve
}

test "the largest flows and rates don't overflow" {
  most = Amount.units(Int.max_value())
  limits = Limits { supply: most, valves: 1, tolerance: :percent(most) }
  plan = plan_of(limits, [(head("a", most, most), 1)])
  expect plan.misfit(head("b", most, most), 1) == :over_supply
}

test "zones are listed once each and in order, and a gap is a free valve" {
  plan =
    plan_of(small, [(head("a", 1), 3), (head("b", 1), 1), (head("c", 1), 3), (head("d", 1), 0)])
  expect plan.zones() == [1, 3]
  expect plan.free_valve() == 2
}
