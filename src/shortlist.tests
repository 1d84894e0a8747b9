fn kept(suspects: [(u32, u32, F32, F32)]) -> List<u32> {
  var shortlist = Shortlist(2)
  for (building, period, low, high) in suspects {
    shortlist.add(Suspect { building, period, low, high })
  }

  shortlist.buildings()
}

test "each period keeps its first building and its worst" {
  expect kept([(2, 0, 3.0, 3.1), (3, 0, 5.0, 5.1), (1, 0, 2.0, 2.1), (4, 1, 1.5, 1.6)]) == [1, 3, 4]
}

test "a building that may tie with the worst is kept" {
  expect kept([(1, 0, 5.0, 5.1), (2, 0, 4.9, 5.0), (3, 0, 4.8, 4.9)]) == [1, 2]
}

test "a building that isn't certain pushes no other out" {
  expect kept([(1, 0, 0.0, 9.0), (1, 1, 0.0, 9.0), (2, 0, 2.0, 2.1)]) == [1, 2]
}
