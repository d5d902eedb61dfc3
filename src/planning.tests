// Whole sessions in which `plan` and `regroup` group the heads.
import server/scenarios { CommandResult }
import ./tool { after_garden, check_session, run, with_tool }

test "a plan needs the supply and the valves" with scenarios {
  with_tool(() => {
    expect run("plan\nsupply 1\nplan\n").stderr
      == "line 1: set the supply first, as in: supply 12\nline 3: set the valves first, as in: valves 6\n"
  })
}

test "regrouping is suggested when it would place more, and asks before it splits" with scenarios {
  with_tool(() => {
    expect after_garden("regroup") == CommandResult { stdout: "No better grouping was found.\n" }

    lines = "split 1 b\ny\nhead d 9 1.5 lawn\nplan\nregroup\n"
    declined = after_garden(lines + "no\nplan").stdout
    expect declined.contains(
      "Type regroup to place 1 more.\nb: zone 3 -> zone 1\nd: no zone -> zone 3\n"
    )
    expect declined.ends_with("3 of 4 heads placed, on 3 valves.\nType regroup to place 1 more.\n")
    expect after_garden(lines + "yes\nplan").stdout.ends_with("4 of 4 heads placed, on 3 valves.\n")
  })
}

fn lawn_heads(name: Str, count: Int, figures: Str) -> Text {
  List.filled_by(count, at => "head {name}{at} {figures} lawn\n").join("")
}

test "heads of two nozzles that just fit the valves are all placed" with scenarios {
  (limits, large, small, placed) = each(
    ("supply 12\nvalves 8\n", (16, "3.7 1.6"), (24, "1.5 1.6"), "40 of 40 heads placed, on 8"),
    ("supply 10\nvalves 15\n", (14, "3.7 1.75"), (30, "3 1.6"), "44 of 44 heads placed, on 15"),
  )
  first = lawn_heads("large", large.0, large.1)
  second = lawn_heads("small", small.0, small.1)
  lines = each("{first}{second}plan\n", "{first}plan\n{second}plan\nregroup\nyes\nplan\n")
  with_tool(() => {
    expect run(limits + lines).stdout.ends_with("\n{placed} valves.\n")
  })
}

test "heads of two nozzles fill the zones in the order that they were entered" with scenarios {
  var lines = "supply 12\nvalves 8\n"
  for number in 1..=16 { lines.add("head a{number} 3.7 1.6 lawn\n") }
  for number in 1..=24 { lines.add("head b{number} 1.5 1.6 lawn\n") }

  printed = """
    Supply 12.00 gpm, 8 valves, rates within 10%.
    Zone 1: 11.90 gpm, 1.60 to 1.60 in/h, run 19 min
      lawn (0.50 in): a1, a2, b1, b2, b3
    Zone 2: 11.90 gpm, 1.60 to 1.60 in/h, run 19 min
      lawn (0.50 in): a3, a4, b4, b5, b6
    Zone 3: 11.90 gpm, 1.60 to 1.60 in/h, run 19 min
      lawn (0.50 in): a5, a6, b7, b8, b9
    Zone 4: 11.90 gpm, 1.60 to 1.60 in/h, run 19 min
      lawn (0.50 in): a7, a8, b10, b11, b12
    Zone 5: 11.90 gpm, 1.60 to 1.60 in/h, run 19 min
      lawn (0.50 in): a9, a10, b13, b14, b15
    Zone 6: 11.90 gpm, 1.60 to 1.60 in/h, run 19 min
      lawn (0.50 in): a11, a12, b16, b17, b18
    Zone 7: 11.90 gpm, 1.60 to 1.60 in/h, run 19 min
      lawn (0.50 in): a13, a14, b19, b20, b21
    Zone 8: 11.90 gpm, 1.60 to 1.60 in/h, run 19 min
      lawn (0.50 in): a15, a16, b22, b23, b24
    40 of 40 heads placed, on 8 valves.
    No better grouping was found.
    """
  check_session(lines + "plan\nregroup\n", printed)
}

test "regroup places a head that was left out, and then finds nothing better" with scenarios {
  lines = """
    supply 10
    valves 2
    head a 6 1 lawn
    head b 3 1 lawn
    head c 4 1 lawn
    head d 7 1 lawn
    move a to 2
    move b c to 1
    plan
    regroup
    no
    regroup
    Y
    plan
    regroup
    """
  printed = """
    a: no zone -> zone 2
    b: no zone -> zone 1
    c: no zone -> zone 1
    Supply 10.00 gpm, 2 valves, rates within 10%.
    Zone 1: 7.00 gpm, 1.00 to 1.00 in/h, run 30 min
      lawn (0.50 in): b, c
    Zone 2: 6.00 gpm, 1.00 to 1.00 in/h, run 30 min
      lawn (0.50 in): a
    Couldn't be placed:
      d (7.00 gpm, 1.00 in/h, lawn): no valve is free, and it would take each matching zone over the supply
    3 of 4 heads placed, on 2 valves.
    Type regroup to place 1 more.
    c: zone 1 -> zone 2
    d: no zone -> zone 1
    Split zone 1? (yes or no)
    Nothing was changed.
    c: zone 1 -> zone 2
    d: no zone -> zone 1
    Split zone 1? (yes or no)
    Supply 10.00 gpm, 2 valves, rates within 10%.
    Zone 1: 10.00 gpm, 1.00 to 1.00 in/h, run 30 min
      lawn (0.50 in): b, d
    Zone 2: 10.00 gpm, 1.00 to 1.00 in/h, run 30 min
      lawn (0.50 in): a, c
    4 of 4 heads placed, on 2 valves.
    No better grouping was found.
    """
  check_session(lines, printed)
}

test "regroup gives each of two plantings one of the two valves that they share" with scenarios {
  file = """
    supply 10
    valves 2
    depth 1 roses
    head a 2 1 lawn
    head r1 1 1 roses
    head b 2 1 lawn
    head r2 1 1 roses
    zone 1 a r1
    zone 2 b r2
    end
    """
  lines = """
    open both
    regroup
    yes
    plan
    """
  printed = """
    Opened both.zones.
    r1: zone 1 -> zone 2
    b: zone 2 -> zone 1
    Split zones 1, 2? (yes or no)
    Supply 10.00 gpm, 2 valves, rates within 10%.
    Zone 1: 4.00 gpm, 1.00 to 1.00 in/h, run 30 min
      lawn (0.50 in): a, b
    Zone 2: 2.00 gpm, 1.00 to 1.00 in/h, run 60 min
      roses (1.00 in): r1, r2
    4 of 4 heads placed, on 2 valves.
    """
  check_session(lines, printed, files: [("both.zones", file)])
}

test "regroup takes a planting out of its mixed zones only if that takes no more valves"
    with scenarios {
  file = """
    supply 10
    valves 3
    head a 5 1 lawn
    head b 5 1 lawn
    head r1 1 1 roses
    head v1 1 1 vines
    zone 1 a r1
    zone 2 b v1
    end
    """
  lines = """
    open three
    regroup
    move v1 to 1
    regroup
    yes
    plan
    """
  printed = """
    Opened three.zones.
    No better grouping was found.
    v1: zone 2 -> zone 1
    a: zone 1 -> zone 2
    Split zone 1? (yes or no)
    Supply 10.00 gpm, 3 valves, rates within 10%.
    Zone 1: 2.00 gpm, 1.00 to 1.00 in/h, run 30 min
      roses (0.50 in): r1
      vines (0.50 in): v1
    Zone 2: 10.00 gpm, 1.00 to 1.00 in/h, run 30 min
      lawn (0.50 in): a, b
    4 of 4 heads placed, on 2 valves.
    """
  check_session(lines, printed, files: [("three.zones", file)])
}
