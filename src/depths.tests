// Whole sessions on target depths, and the lines about those that no head uses.
import server/scenarios { CommandResult }
import ./tool { after_garden, check_session, garden_plan, with_tool }

test "a planting's own depth outlasts a new standard one" with scenarios {
  with_tool(() => {
    printed = after_garden("head r 1 0.5 Roses\ndepth 1 roses\ndepth 0.25\nplan").stdout
    expect printed.contains("run 10 min\n  lawn (0.25 in): a, b\n")
    expect printed.contains("run 120 min\n  roses (1.00 in): r\n")
  })
}

test "depth default takes away a planting's own depth, and is refused if it has none"
    with scenarios {
  lines = """
    supply 10
    valves 2
    depth 2 back lawn
    depth 1 in
    head l1 2 1 back lawn
    depth default in
    depth Default Back  Lawn
    depth default back lawn
    depth default
    depth 0.75
    plan
    """
  printed = """
    Supply 10.00 gpm, 2 valves, rates within 10%.
    Zone 1: 2.00 gpm, 1.00 to 1.00 in/h, run 45 min
      back lawn (0.75 in): l1
    1 of 1 head placed, on 1 valve.
    """
  check_session(lines, printed, [
    "line 8: \"back lawn\" has no depth of its own",
    "line 9: expected depth default PLANTING",
  ])
}

test "a depth that no head uses is listed under the plan" with scenarios {
  lines = """
    supply 10
    valves 4
    depth 3 rose
    depth 1 in
    depth 2 Rose
    depth 0.75 orchard
    head l1 2 1 lawn
    head r1 1 1 roses
    head o1 14 1 orchard
    plan
    """
  printed = """
    Supply 10.00 gpm, 4 valves, rates within 10%.
    Zone 1: 2.00 gpm, 1.00 to 1.00 in/h, run 30 min
      lawn (0.50 in): l1
    Zone 2: 1.00 gpm, 1.00 to 1.00 in/h, run 30 min
      roses (0.50 in): r1
    Couldn't be placed:
      o1 (14.00 gpm, 1.00 in/h, orchard): it needs more than the whole supply
    2 of 3 heads placed, on 2 valves.
    No head waters "rose", so its depth of 2.00 in isn't used.
    No head waters "in", so its depth of 1.00 in isn't used.
    """
  check_session(lines, printed)
}

test "a depth whose last head was removed is listed, before the hint to regroup" with scenarios {
  lines = """
    supply 10
    valves 2
    depth 1 vines
    head a 2 1 lawn
    head b 2 1 lawn
    head v1 1 1 vines
    move a to 1
    move b to 2
    remove v1
    head r1 1 1 roses
    plan
    """
  printed = """
    a: no zone -> zone 1
    b: no zone -> zone 2
    Supply 10.00 gpm, 2 valves, rates within 10%.
    Zone 1: 2.00 gpm, 1.00 to 1.00 in/h, run 30 min
      lawn (0.50 in): a
    Zone 2: 2.00 gpm, 1.00 to 1.00 in/h, run 30 min
      lawn (0.50 in): b
    Couldn't be placed:
      r1 (1.00 gpm, 1.00 in/h, roses): no valve is free, and no zone waters its planting
    2 of 3 heads placed, on 2 valves.
    No head waters "vines", so its depth of 1.00 in isn't used.
    Type regroup to place 1 more.
    """
  check_session(lines, printed)
}

test "an unused depth is shown as it was last typed, and keeps its place" with scenarios {
  with_tool(() => {
    lines = "depth 1 GROSSE WIESE\ndepth 2 Κήπος\ndepth 3 Große  Wiese\ndepth 0.5 LAWN\nplan"
    expect after_garden(lines) == CommandResult {
      stdout: garden_plan
        + "No head waters \"große wiese\", so its depth of 3.00 in isn't used.\n"
        + "No head waters \"κήπος\", so its depth of 2.00 in isn't used.\n",
    }
  })
}

test "taking a depth away keeps the others in order, and giving it again puts it last"
    with scenarios {
  with_tool(() => {
    lines = "depth 1 a\ndepth 1 b\ndepth 1 c\ndepth default a\ndepth 1 a\nplan"
    unused = ["b", "c", "a"].map(
      name => "No head waters \"{name}\", so its depth of 1.00 in isn't used.\n"
    )
    expect after_garden(lines) == CommandResult { stdout: garden_plan + unused.join("") }
  })
}
