import ./samples { head, plan_of, small }

// Returns the zones that are split when four heads go from zones 1, 1, 2 and none to these.
fn split_by(zones: [Int], picked: [Size]) -> List<Zone> {
  before = plan_of(small, [1, 1, 2, 0].map(zone => (head("a", 1), zone)))
  split_zones(before, plan_of(small, zones.map(zone => (head("a", 1), zone))), picked)
}

test "placing a head, or moving picked heads to a zone in use, splits nothing" {
  expect split_by([1, 1, 2, 3], []) == []
  expect split_by([1, 2, 2, 0], [1]) == []
}

test "moving a whole zone to a free valve splits nothing, but moving part of one does" {
  expect split_by([3, 3, 2, 0], [0, 1]) == []
  expect split_by([1, 3, 2, 0], [1]) == [1]
}

test "a zone is split if a head that wasn't picked leaves it" {
  expect split_by([1, 2, 2, 0], []) == [1]
  expect split_by([1, 1, 0, 0], []) == [2]
  expect split_by([2, 1, 1, 0], [2]) == [1]
  expect split_by([1, 0, 3, 0], []) == [1, 2]
}
