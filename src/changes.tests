import ./samples { head, plan_of, small, zones_of }

// Zone 1 is full, zone 2 has room, and valve 3 is free.
fn garden() -> Plan {
  plan_of(small, [(head("a", 5), 1), (head("b", 5, 1.05), 1), (head("c", 3), 2), (head("d", 3), 2)])
}

test "looser limits move nothing" {
  looser = Limits { supply: 99, valves: 9, tolerance: :percent(50) }
  expect with_limits(garden(), looser).entries == garden().entries
}

test "tighter limits move only the heads that no longer fit" {
  expect zones_of(with_limits(garden(), Limits { ..small, supply: 9 })) == [1, 3, 2, 2]
  expect zones_of(with_limits(garden(), Limits { ..small, tolerance: :percent(0) })) == [1, 3, 2, 2]
  expect zones_of(with_limits(garden(), Limits { ..small, valves: 1 })) == [1, 1, 0, 0]
}

test "a pinned head keeps its zone, and limits that would move it are refused" {
  pinned = pin(garden(), [1, 2], 2)
  expect zones_of(with_limits(pin(garden(), [1], 1), Limits { ..small, supply: 9 })) == [3, 1, 2, 2]
  expect with_limits(pinned, Limits { ..small, valves: 1 }) fails :pin_would_break(
    "b",
    2,
    :no_such_valve,
  )
  expect with_limits(pinned, Limits { ..small, supply: 7 }) fails :pin_would_break(
    "c",
    2,
    :over_supply,
  )
}

test "a move that fits disturbs no other head" {
  expect zones_of(move(garden(), [0], 3)) == [3, 1, 2, 2]
  expect zones_of(move(garden(), [2, 2, 3], 2)) == [1, 1, 2, 2]
}

test "a move into a full zone pushes out an unpinned head" {
  expect zones_of(move(garden(), [2], 1)) == [1, 2, 1, 2]
  expect zones_of(move(pin(garden(), [1], 1), [2], 1)) == [2, 1, 1, 2]
}

test "a move that can't be made is refused" {
  expect move(garden(), [0, 1, 2], 3) fails :does_not_fit("c", 3, :over_supply)
  expect move(garden(), [0], 4) fails :does_not_fit("a", 4, :no_such_valve)
  expect move(pin(garden(), [0, 1], 1), [2], 1) fails :does_not_fit("c", 1, :over_supply)
}

test "a pinned head moves only by a new pin, or once it's unpinned" {
  pinned = pin(garden(), [0], 1)
  expect move(pinned, [0], 3) fails :is_pinned("a")
  expect zones_of(pin(pinned, [0], 3)) == [3, 1, 2, 2]
  expect zones_of(move(unpin(pinned, [0]), [0], 3)) == [3, 1, 2, 2]
}

test "a split takes part of one zone to a free valve" {
  expect zones_of(split(garden(), [3], 2)) == [1, 1, 2, 3]
  expect split(garden(), [0], 2) fails :not_in_zone("a", 2)
  expect split(garden(), [2, 3], 2) fails :whole_zone(2)
  expect split(split(garden(), [3], 2), [0], 1) fails :no_free_valve
}

test "a picked head may join a mixed zone, and a head that it pushes out may not" {
  heads = [
    (head("a", 1), 1),
    (head("rose", 1, 1, "roses"), 1),
    (head("b", 6), 2),
    (head("c", 6), 0),
  ]
  expect zones_of(move(plan_of(small, heads), [3], 1)) == [1, 1, 2, 1]
  expect zones_of(move(plan_of(small, heads), [3], 2)) == [1, 1, 3, 2]
}

test "a zone that a move leaves with one planting takes the head that's pushed out" {
  heads = [(head("a", 1), 1), (head("rose", 5, 1, "roses"), 1), (head("b", 6), 2)]
  expect zones_of(move(plan_of(small, heads), [1], 2)) == [1, 2, 1]
}

test "picked heads of two plantings may be split off together" {
  heads = [(head("a", 1), 1), (head("rose", 1, 1, "roses"), 1), (head("b", 1), 1)]
  expect zones_of(split(plan_of(small, heads), [0, 1], 1)) == [2, 2, 1]
}

test "new figures that fit change nothing else, though the heads fit only if they change together" {
  changed = with_figures(pin(garden(), [3], 2), [3, 2, 3], 5, 2)
  expect changed.entries
    == garden().entries[..2] + [
      Entry { head: head("c", 5, 2), zone: 2 },
      Entry { head: head("d", 5, 2), zone: 2, is_pinned: true },
    ]
}

test "new figures give no head a zone that had none" {
  waiting = plan_of(small, [(head("a", 9), 1), (head("b", 2), 0), (head("c", 2), 0)])
  expect zones_of(with_figures(waiting, [0, 1], 1, 1)) == [1, 0, 0]
  expect with_figures(waiting, [1], 99, 9).entries[1] == Entry { head: head("b", 99, 9) }
}

test "a changed head pushes out the unpinned heads that it no longer fits with" {
  expect zones_of(with_figures(garden(), [1], 5.01, 1)) == [3, 1, 2, 2]
  expect zones_of(with_figures(garden(), [0], 5, 2)) == [1, 3, 2, 2]
  expect zones_of(with_figures(garden(), [1, 3], 8, 1)) == [3, 1, 3, 2]
}

test "figures that a head's zone can't have are refused" {
  expect with_figures(garden(), [0], 10.01, 1) fails :does_not_fit("a", 1, :over_supply)
  expect with_figures(garden(), [0, 2, 3], 6, 1) fails :does_not_fit("d", 2, :over_supply)
  expect with_figures(pin(garden(), [3], 2), [2], 3, 2) fails :does_not_fit("c", 2, :rate_mismatch)
}

test "a head that new figures push out doesn't land in a mixed zone" {
  heads = [
    (head("a", 1), 1),
    (head("rose", 1, 1, "roses"), 1),
    (head("b", 5), 2),
    (head("c", 5), 2),
  ]
  expect zones_of(with_figures(plan_of(Limits { ..small, valves: 2 }, heads), [2], 6, 1))
    == [1, 1, 2, 0]
}
