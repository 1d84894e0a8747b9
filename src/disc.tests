test "a disc holds its places, anywhere on the map" (first: Position, others: List<Position>) {
  places = others + [first]
  disc = Disc.around(places)
  for place in places {
    metres = (place.east - F64(disc.east)).hypot(place.north - F64(disc.north))
    expect metres + 1.0 < F64(disc.radius)
  }
}

test "a disc is barely larger than it has to be" {
  disc = Disc.around([Position { east: 0.0, north: 0.0 }, Position { east: 60.0, north: 80.0 }])
  expect disc.east == 30.0 and disc.north == 40.0 and disc.radius.is_near(52.0, 0.01)
}
