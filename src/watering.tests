import ./limits { Amount }
import ./samples { head, plan_of, small, with_roses_at }

test "a zone runs until its slowest head has put down the depth, rounded up to a minute" {
  plan = plan_of(small, [(head("a", 1, 1.60), 1), (head("b", 1, 1.50), 1), (head("c", 1, 0.70), 2)])
  expect run_minutes(plan, 1, Depths {}) == 20
  expect run_minutes(plan, 2, Depths {}) == 43
}

test "a mixed zone runs for its thirstiest planting" {
  plan = plan_of(small, [(head("a", 1), 1), (head("b", 1, 1, "roses"), 1)])
  expect run_minutes(plan, 1, with_roses_at(0.75)) == 45
  expect run_minutes(plan, 1, with_roses_at(0.25)) == 30
}

test "the deepest target at the slowest rate doesn't overflow" {
  plan = plan_of(small, [(head("a", 1, 0.01), 1)])
  depths = Depths { standard: Amount.units(Int.max_value()) }
  expect run_minutes(plan, 1, depths) == i128(Int.max_value()) * 60
}
