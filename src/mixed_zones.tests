// Whole sessions in which a head could come into a mixed zone without having been picked.
import server/scenarios
import ./tool { check_session }

test "plan adds no head to a mixed zone" with scenarios {
  lines = """
    supply 10
    valves 4
    depth 2 roses
    head l1 2 1 lawn
    head r1 1 1 roses
    move l1 r1 to 1
    head l2 2 1 lawn
    head l3 2 1 lawn
    plan
    """
  printed = """
    l1: no zone -> zone 1
    r1: no zone -> zone 1
    Supply 10.00 gpm, 4 valves, rates within 10%.
    Zone 1: 3.00 gpm, 1.00 to 1.00 in/h, run 120 min
      lawn (0.50 in): l1
      roses (2.00 in): r1
    Zone 2: 4.00 gpm, 1.00 to 1.00 in/h, run 30 min
      lawn (0.50 in): l2, l3
    4 of 4 heads placed, on 2 valves.
    """
  check_session(lines, printed)
}

test "a head that fits only a mixed zone is left out, until it's moved there" with scenarios {
  lines = """
    supply 10
    valves 1
    head l1 2 1 lawn
    head r1 1 1 roses
    pin l1 r1 to 1
    head l2 7 1.1 lawn
    head l3 7.01 1 lawn
    head l4 1 1.11 lawn
    head v1 1 1 vines
    plan
    move l2 to 1
    plan
    """
  printed = """
    l1: no zone -> zone 1
    r1: no zone -> zone 1
    Supply 10.00 gpm, 1 valve, rates within 10%.
    Zone 1: 3.00 gpm, 1.00 to 1.00 in/h, run 30 min
      lawn (0.50 in): l1 (pinned)
      roses (0.50 in): r1 (pinned)
    Couldn't be placed:
      l2 (7.00 gpm, 1.10 in/h, lawn): no valve is free, and it fits only a zone with mixed plantings
      l3 (7.01 gpm, 1.00 in/h, lawn): no valve is free, and it would take each matching zone over the supply
      l4 (1.00 gpm, 1.11 in/h, lawn): no valve is free, and its rate matches no zone of its planting
      v1 (1.00 gpm, 1.00 in/h, vines): no valve is free, and no zone waters its planting
    2 of 6 heads placed, on 1 valve.
    l2: no zone -> zone 1
    Supply 10.00 gpm, 1 valve, rates within 10%.
    Zone 1: 10.00 gpm, 1.00 to 1.10 in/h, run 30 min
      lawn (0.50 in): l1 (pinned), l2
      roses (0.50 in): r1 (pinned)
    Couldn't be placed:
      l3 (7.01 gpm, 1.00 in/h, lawn): no valve is free, and it would take each matching zone over the supply
      l4 (1.00 gpm, 1.11 in/h, lawn): no valve is free, and its rate matches no zone of its planting
      v1 (1.00 gpm, 1.00 in/h, vines): no valve is free, and no zone waters its planting
    3 of 6 heads placed, on 1 valve.
    """
  check_session(lines, printed)
}

test "a head that a new limit pushes out doesn't land in a mixed zone" with scenarios {
  lines = """
    supply 10
    valves 3
    head l1 1 1 lawn
    head r1 1 1 roses
    head l2 1 1 lawn
    head a 5 1 lawn
    head b 5 1 lawn
    move l1 r1 l2 to 1
    move a b to 2
    supply 8
    yes
    plan
    """
  printed = """
    l1: no zone -> zone 1
    r1: no zone -> zone 1
    l2: no zone -> zone 1
    a: no zone -> zone 2
    b: no zone -> zone 2
    b: zone 2 -> zone 3
    Split zone 2? (yes or no)
    Supply 8.00 gpm, 3 valves, rates within 10%.
    Zone 1: 3.00 gpm, 1.00 to 1.00 in/h, run 30 min
      lawn (0.50 in): l1, l2
      roses (0.50 in): r1
    Zone 2: 5.00 gpm, 1.00 to 1.00 in/h, run 30 min
      lawn (0.50 in): a
    Zone 3: 5.00 gpm, 1.00 to 1.00 in/h, run 30 min
      lawn (0.50 in): b
    5 of 5 heads placed, on 3 valves.
    """
  check_session(lines, printed)
}

test "a head that a pin pushes out doesn't land in a mixed zone" with scenarios {
  lines = """
    supply 10
    valves 2
    head l1 2 1 lawn
    head r1 1 1 roses
    head a 6 1 lawn
    head b 6 1 lawn
    pin l1 r1 to 1
    move a to 2
    pin b to 2
    yes
    plan
    """
  printed = """
    l1: no zone -> zone 1
    r1: no zone -> zone 1
    a: no zone -> zone 2
    a: zone 2 -> no zone
    b: no zone -> zone 2
    Split zone 2? (yes or no)
    Supply 10.00 gpm, 2 valves, rates within 10%.
    Zone 1: 3.00 gpm, 1.00 to 1.00 in/h, run 30 min
      lawn (0.50 in): l1 (pinned)
      roses (0.50 in): r1 (pinned)
    Zone 2: 6.00 gpm, 1.00 to 1.00 in/h, run 30 min
      lawn (0.50 in): b (pinned)
    Couldn't be placed:
      a (6.00 gpm, 1.00 in/h, lawn): no valve is free, and it fits only a zone with mixed plantings
    3 of 4 heads placed, on 2 valves.
    """
  check_session(lines, printed)
}

test "regroup adds no head to a mixed zone, which takes heads again once it has one planting"
    with scenarios {
  lines = """
    supply 10
    valves 2
    head l1 2 1 lawn
    head r1 1 1 roses
    head l2 2 1 lawn
    pin l1 r1 to 1
    move l2 to 2
    regroup
    remove r1
    head l3 1 1 lawn
    remove l2
    plan
    """
  printed = """
    l1: no zone -> zone 1
    r1: no zone -> zone 1
    l2: no zone -> zone 2
    No better grouping was found.
    Supply 10.00 gpm, 2 valves, rates within 10%.
    Zone 1: 3.00 gpm, 1.00 to 1.00 in/h, run 30 min
      lawn (0.50 in): l1 (pinned), l3
    2 of 2 heads placed, on 1 valve.
    """
  check_session(lines, printed)
}
