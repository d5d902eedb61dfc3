import ./samples { head, small }

test "it finds the packing that taking the largest head first misses" {
  heads = [head("a", 5), head("b", 4), head("c", 3), head("d", 3), head("e", 3), head("f", 2)]
  expect pack(heads, [], small) == [[0, 2, 5], [1, 3, 4]]
}

test "it fills open bins before it adds one" {
  open = [Bin { room: 5, low: 1, high: 1 }, Bin { room: 4, low: 1, high: 1.05 }]
  expect pack([head("a", 4), head("b", 3), head("c", 2)], open, small) == [[1, 2], [0]]
  expect pack([head("a", 1, 1.11)], open, small) == [[], [], [0]]
  expect pack([], open, small) == [[], []]
}
