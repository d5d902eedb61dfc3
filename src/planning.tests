// Whole sessions in which `plan` and `regroup` group the heads.
import server/scenarios { CommandResult }
import ./tool { after_garden, run, with_tool }

test "a plan needs the supply and the valves" with scenarios {
  with_tool(() => {
    expect run("plan\nsupply 1\nplan\n").stderr
      == "line 1: set the supply first, as in: supply 12\nline 3: set the valves first, as in: valves 6\n"
  })
}

test "regrouping is suggested when it would place more, and asks before it splits" with scenarios {
  with_tool(() => {
    expect after_garden("regroup") == CommandResult { stdout: "No better grouping was found.\n" }

    lines = "split 1 b\ny\nhead d 9 1.5 lawn\nplan\nregroup\n"
    declined = after_garden(lines + "no\nplan").stdout
    expect declined.contains(
      "Type regroup to place 1 more.\nb: zone 3 -> zone 1\nd: no zone -> zone 3\n"
    )
    expect declined.ends_with("3 of 4 heads placed, on 3 valves.\nType regroup to place 1 more.\n")
    expect after_garden(lines + "yes\nplan").stdout.ends_with("4 of 4 heads placed, on 3 valves.\n")
  })
}

fn lawn_heads(name: Str, count: Int, figures: Str) -> Text {
  List.filled_by(count, at => "head {name}{at} {figures} lawn\n").join("")
}

test "heads of two nozzles that just fit the valves are all placed" with scenarios {
  (limits, large, small, placed) = each(
    ("supply 12\nvalves 8\n", (16, "3.7 1.6"), (24, "1.5 1.6"), "40 of 40 heads placed, on 8"),
    ("supply 10\nvalves 15\n", (14, "3.7 1.75"), (30, "3 1.6"), "44 of 44 heads placed, on 15"),
  )
  first = lawn_heads("large", large.0, large.1)
  second = lawn_heads("small", small.0, small.1)
  lines = each("{first}{second}plan\n", "{first}plan\n{second}plan\nregroup\nyes\nplan\n")
  with_tool(() => {
    expect run(limits + lines).stdout.ends_with("\n{placed} valves.\n")
  })
}
