// Whole sessions in which a planting could get the wrong amount of water without a word.
import server/scenarios
import ./tool { check_session, run, with_tool }

test "plan adds no head to a mixed zone" with scenarios {
  lines = """
    supply 10
    valves 4
    depth 2 roses
    head l1 2 1 lawn
    head r1 1 1 roses
    move l1 r1 to 1
    head l2 2 1 lawn
    head l3 2 1 lawn
    plan
    """
  printed = """
    l1: no zone -> zone 1
    r1: no zone -> zone 1
    Supply 10.00 gpm, 4 valves, rates within 10%.
    Zone 1: 3.00 gpm, 1.00 to 1.00 in/h, run 120 min
      lawn (0.50 in): l1
      roses (2.00 in): r1
    Zone 2: 4.00 gpm, 1.00 to 1.00 in/h, run 30 min
      lawn (0.50 in): l2, l3
    4 of 4 heads placed, on 2 valves.
    """
  check_session(lines, printed)
}

test "a head that fits only a mixed zone is left out, until it's moved there" with scenarios {
  lines = """
    supply 10
    valves 1
    head l1 2 1 lawn
    head r1 1 1 roses
    pin l1 r1 to 1
    head l2 7 1.1 lawn
    head l3 7.01 1 lawn
    head l4 1 1.11 lawn
    head v1 1 1 vines
    plan
    move l2 to 1
    plan
    """
  printed = """
    l1: no zone -> zone 1
    r1: no zone -> zone 1
    Supply 10.00 gpm, 1 valve, rates within 10%.
    Zone 1: 3.00 gpm, 1.00 to 1.00 in/h, run 30 min
      lawn (0.50 in): l1 (pinned)
      roses (0.50 in): r1 (pinned)
    Couldn't be placed:
      l2 (7.00 gpm, 1.10 in/h, lawn): no valve is free, and it fits only a zone with mixed plantings
      l3 (7.01 gpm, 1.00 in/h, lawn): no valve is free, and it would take each matching zone over the supply
      l4 (1.00 gpm, 1.11 in/h, lawn): no valve is free, and its rate matches no zone of its planting
      v1 (1.00 gpm, 1.00 in/h, vines): no valve is free, and no zone waters its planting
    2 of 6 heads placed, on 1 valve.
    l2: no zone -> zone 1
    Supply 10.00 gpm, 1 valve, rates within 10%.
    Zone 1: 10.00 gpm, 1.00 to 1.10 in/h, run 30 min
      lawn (0.50 in): l1 (pinned), l2
      roses (0.50 in): r1 (pinned)
    Couldn't be placed:
      l3 (7.01 gpm, 1.00 in/h, lawn): no valve is free, and it would take each matching zone over the supply
      l4 (1.00 gpm, 1.11 in/h, lawn): no valve is free, and its rate matches no zone of its planting
      v1 (1.00 gpm, 1.00 in/h, vines): no valve is free, and no zone waters its planting
    3 of 6 heads placed, on 1 valve.
    """
  check_session(lines, printed)
}

test "a head that a new limit pushes out doesn't land in a mixed zone" with scenarios {
  lines = """
    supply 10
    valves 3
    head l1 1 1 lawn
    head r1 1 1 roses
    head l2 1 1 lawn
    head a 5 1 lawn
    head b 5 1 lawn
    move l1 r1 l2 to 1
    move a b to 2
    supply 8
    yes
    plan
    """
  printed = """
    l1: no zone -> zone 1
    r1: no zone -> zone 1
    l2: no zone -> zone 1
    a: no zone -> zone 2
    b: no zone -> zone 2
    b: zone 2 -> zone 3
    Split zone 2? (yes or no)
    Supply 8.00 gpm, 3 valves, rates within 10%.
    Zone 1: 3.00 gpm, 1.00 to 1.00 in/h, run 30 min
      lawn (0.50 in): l1, l2
      roses (0.50 in): r1
    Zone 2: 5.00 gpm, 1.00 to 1.00 in/h, run 30 min
      lawn (0.50 in): a
    Zone 3: 5.00 gpm, 1.00 to 1.00 in/h, run 30 min
      lawn (0.50 in): b
    5 of 5 heads placed, on 3 valves.
    """
  check_session(lines, printed)
}

test "a head that a pin pushes out doesn't land in a mixed zone" with scenarios {
  lines = """
    supply 10
    valves 2
    head l1 2 1 lawn
    head r1 1 1 roses
    head a 6 1 lawn
    head b 6 1 lawn
    pin l1 r1 to 1
    move a to 2
    pin b to 2
    yes
    plan
    """
  printed = """
    l1: no zone -> zone 1
    r1: no zone -> zone 1
    a: no zone -> zone 2
    a: zone 2 -> no zone
    b: no zone -> zone 2
    Split zone 2? (yes or no)
    Supply 10.00 gpm, 2 valves, rates within 10%.
    Zone 1: 3.00 gpm, 1.00 to 1.00 in/h, run 30 min
      lawn (0.50 in): l1 (pinned)
      roses (0.50 in): r1 (pinned)
    Zone 2: 6.00 gpm, 1.00 to 1.00 in/h, run 30 min
      lawn (0.50 in): b (pinned)
    Couldn't be placed:
      a (6.00 gpm, 1.00 in/h, lawn): no valve is free, and it fits only a zone with mixed plantings
    3 of 4 heads placed, on 2 valves.
    """
  check_session(lines, printed)
}

test "regroup adds no head to a mixed zone, which takes heads again once it has one planting"
    with scenarios {
  lines = """
    supply 10
    valves 2
    head l1 2 1 lawn
    head r1 1 1 roses
    head l2 2 1 lawn
    pin l1 r1 to 1
    move l2 to 2
    regroup
    remove r1
    head l3 1 1 lawn
    remove l2
    plan
    """
  printed = """
    l1: no zone -> zone 1
    r1: no zone -> zone 1
    l2: no zone -> zone 2
    No better grouping was found.
    Supply 10.00 gpm, 2 valves, rates within 10%.
    Zone 1: 3.00 gpm, 1.00 to 1.00 in/h, run 30 min
      lawn (0.50 in): l1 (pinned), l3
    2 of 2 heads placed, on 1 valve.
    """
  check_session(lines, printed)
}

test "a depth that no head uses is listed under the plan" with scenarios {
  lines = """
    supply 10
    valves 4
    depth 3 rose
    depth 1 in
    depth 2 Rose
    depth 0.75 orchard
    head l1 2 1 lawn
    head r1 1 1 roses
    head o1 14 1 orchard
    plan
    """
  printed = """
    Supply 10.00 gpm, 4 valves, rates within 10%.
    Zone 1: 2.00 gpm, 1.00 to 1.00 in/h, run 30 min
      lawn (0.50 in): l1
    Zone 2: 1.00 gpm, 1.00 to 1.00 in/h, run 30 min
      roses (0.50 in): r1
    Couldn't be placed:
      o1 (14.00 gpm, 1.00 in/h, orchard): it needs more than the whole supply
    2 of 3 heads placed, on 2 valves.
    No head waters "rose", so its depth of 2.00 in isn't used.
    No head waters "in", so its depth of 1.00 in isn't used.
    """
  check_session(lines, printed)
}

test "a depth whose last head was removed is listed, before the hint to regroup" with scenarios {
  lines = """
    supply 10
    valves 2
    depth 1 vines
    head a 2 1 lawn
    head b 2 1 lawn
    head v1 1 1 vines
    move a to 1
    move b to 2
    remove v1
    head r1 1 1 roses
    plan
    """
  printed = """
    a: no zone -> zone 1
    b: no zone -> zone 2
    Supply 10.00 gpm, 2 valves, rates within 10%.
    Zone 1: 2.00 gpm, 1.00 to 1.00 in/h, run 30 min
      lawn (0.50 in): a
    Zone 2: 2.00 gpm, 1.00 to 1.00 in/h, run 30 min
      lawn (0.50 in): b
    Couldn't be placed:
      r1 (1.00 gpm, 1.00 in/h, roses): no valve is free, and no zone waters its planting
    2 of 3 heads placed, on 2 valves.
    No head waters "vines", so its depth of 1.00 in isn't used.
    Type regroup to place 1 more.
    """
  check_session(lines, printed)
}

test "depth default takes away a planting's own depth, and is refused if it has none"
    with scenarios {
  lines = """
    supply 10
    valves 2
    depth 2 back lawn
    depth 1 in
    head l1 2 1 back lawn
    depth default in
    depth Default Back  Lawn
    depth default back lawn
    depth default
    depth 0.75
    plan
    """
  printed = """
    Supply 10.00 gpm, 2 valves, rates within 10%.
    Zone 1: 2.00 gpm, 1.00 to 1.00 in/h, run 45 min
      back lawn (0.75 in): l1
    1 of 1 head placed, on 1 valve.
    """
  check_session(lines, printed, [
    "line 8: \"back lawn\" has no depth of its own",
    "line 9: expected depth default PLANTING",
  ])
}

test "a comment after a planting is refused, and doesn't make another planting" with scenarios {
  lines = """
    supply 10
    valves 3
    depth 1 roses
    head a 1 1 roses
    head b 1 1 roses # by the gate
    head c 1 1 roses #gate
    head d 1 1 roses#
    head e 1 1 bed #2 # 3 more
    depth 2 roses # in July
    # by the gate
    head b 1 1 roses
    plan
    """
  printed = """
    Supply 10.00 gpm, 3 valves, rates within 10%.
    Zone 1: 2.00 gpm, 1.00 to 1.00 in/h, run 60 min
      roses (1.00 in): a, b
    2 of 2 heads placed, on 1 valve.
    """
  reason = "a comment needs its own line; a # in a planting has to be followed by a digit"
  errors = [5, 6, 7, 8, 9].map(number => "line {number}: {reason}")
  check_session(lines, printed, errors)
}

test "a planting may have a number after a #, and a head's name may have any #" with scenarios {
  lines = """
    supply 10
    valves 2
    depth 1 Bed #2
    head #1 2 1.5 bed #2
    head n#a 1 1.5 BED #2
    move #1 n#a to 2
    save beds
    open beds
    plan
    """
  printed = """
    #1: no zone -> zone 2
    n#a: no zone -> zone 2
    Saved beds.zones.
    Opened beds.zones.
    Supply 10.00 gpm, 2 valves, rates within 10%.
    Zone 2: 3.00 gpm, 1.50 to 1.50 in/h, run 40 min
      bed #2 (1.00 in): #1, n#a
    2 of 2 heads placed, on 1 valve.
    """
  check_session(lines, printed)
}

fn lawn_heads(name: Str, count: Int, figures: Str) -> Text {
  List.filled_by(count, at => "head {name}{at} {figures} lawn\n").join("")
}

test "heads of two nozzles that just fit the valves are all placed" with scenarios {
  (limits, large, small, placed) = each(
    ("supply 12\nvalves 8\n", (16, "3.7 1.6"), (24, "1.5 1.6"), "40 of 40 heads placed, on 8"),
    ("supply 10\nvalves 15\n", (14, "3.7 1.75"), (30, "3 1.6"), "44 of 44 heads placed, on 15"),
  )
  first = lawn_heads("large", large.0, large.1)
  second = lawn_heads("small", small.0, small.1)
  lines = each("{first}{second}plan\n", "{first}plan\n{second}plan\nregroup\nyes\nplan\n")
  with_tool(() => {
    expect run(limits + lines).stdout.ends_with("\n{placed} valves.\n")
  })
}
