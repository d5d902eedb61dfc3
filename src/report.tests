import ./samples { head, plan_of, small, with_roses_at }

test "a plan lists each zone, and then the heads that were left out" {
  var plan = plan_of(Limits { ..small, valves: 2 }, [
    (head("a", 4.25, 1.60), 2),
    (head("b", 5.50, 1.50), 2),
    (head("bed", 0.25, 1.55, "roses"), 2),
    (head("rotor", 3, 0.40), 1),
    (head("gun", 12), 0),
    (head("pots", 1, 1, "herbs"), 0),
    (head("odd", 1, 0.90), 0),
    (head("extra", 1, 1.50), 0),
  ])
  plan.set_pinned(1, true)

  expect describe_plan(plan, with_roses_at(1.00)) == """
    Supply 10.00 gpm, 2 valves, rates within 10%.
    Zone 1: 3.00 gpm, 0.40 to 0.40 in/h, run 75 min
      lawn (0.50 in): rotor
    Zone 2: 10.00 gpm, 1.50 to 1.60 in/h, run 39 min
      lawn (0.50 in): a, b (pinned)
      roses (1.00 in): bed
    Couldn't be placed:
      gun (12.00 gpm, 1.00 in/h, lawn): it needs more than the whole supply
      pots (1.00 gpm, 1.00 in/h, herbs): no valve is free, and no zone waters its planting
      odd (1.00 gpm, 0.90 in/h, lawn): no valve is free, and its rate matches no zone of its planting
      extra (1.00 gpm, 1.50 in/h, lawn): no valve is free, and it would take each matching zone over the supply
    4 of 8 heads placed, on 2 valves.
    """
}

test "an empty plan" {
  expect describe_plan(Plan(small), Depths {})
    == "Supply 10.00 gpm, 3 valves, rates within 10%.\n0 of 0 heads placed, on 0 valves."
}
