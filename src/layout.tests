import ./samples { Building }

test "each building is in one run, of its own kind" (seed: u32, count: u8) {
  buildings = samples.random_town(seed, 0, count).buildings
  layout = Layout(buildings)
  var listed = List<Int>()
  for run in layout.runs(7) {
    expect 1 <= run.buildings.size <= 7
    for building in run.buildings {
      expect buildings.kinds[building] == run.kind
      listed.push(building)
    }
  }

  expect listed.sorted() == List.filled_by(count, index => index)
}

test "on a square grid, each building is followed by a neighbour" {
  buildings = List.filled_by(256, index => Building {
    name: "{index}",
    kind: :home,
    position: Position { east: F64(index % 16), north: F64(index / 16) },
  })

  order = Layout(samples.packed(buildings)).by_kind[0].map(building => Int(building))
  for at in 1..256 { expect (order[at] - order[at - 1]).abs() is 1 | 16 }
}
