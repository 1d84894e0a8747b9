import random
import ./festival { Bearing }
import ./hours { all_day }
import ./plain { error }
import ./reference_sound { Source }

const lanes = 16

fn at(east: F64, north: F64) -> Position { Position { east, north } }

fn loud(position: Position, direction: Bearing?) -> Speaker {
  Speaker { position, direction, level: 100, hours: all_day }
}

fn level_at(speaker: Speaker, place: Position) -> F64 {
  decibels_of(F64(Tile.new<lanes>([place]).hear([Emitter(speaker)], :unknown)[0]))
}

test "a level falls by 20 dB with ten times the distance, and by 5 dB for each km of air" {
  speaker = loud(at(0.0, 0.0), none)
  expect level_at(speaker, at(10.0, 0.0)).to_fixed(2) == "79.95"
  expect level_at(speaker, at(-600.0, 800.0)).to_fixed(2) == "35.00"
  expect level_at(speaker, at(0.0, 100_000.0)).to_fixed(2) == "-100.00"
}

test "nothing is louder than it is at one metre" {
  expect level_at(loud(at(5.0, 5.0), none), at(5.0, each(5.0, 5.5, 6.0))).to_fixed(1) == "100.0"
}

test "a speaker that points east is 5 dB quieter to the north, and 10 dB to the west" {
  speaker = loud(at(0.0, 0.0), 90.0)
  expect level_at(speaker, at(1000.0, 0.0)).to_fixed(1) == "35.0"
  expect level_at(speaker, at(0.0, 1000.0)).to_fixed(1) == "30.1"
  expect level_at(speaker, at(-1000.0, 0.0)).to_fixed(1) == "25.0"
}

test "two equal speakers in a group are 3 dB louder than one" {
  emitter = Emitter(loud(at(0.0, 0.0), none))
  tile = Tile.new<lanes>([at(1000.0, 0.0)])
  heard = [tile.hear([emitter], :unknown), tile.hear([emitter, emitter], :unknown)]
  expect heard.map(row => decibels_of(F64(row[0])).to_fixed(1)) == ["35.0", "38.0"]
}

test "the farthest corners of the map, at the lowest and highest levels" {
  speaker = Speaker { ..loud(at(-1e7, -1e7), 225.0), level: each(0, 194) }
  place = each(at(1e7, 1e7), at(-1e7, -1e7))
  expect level_at(speaker, place).is_near(plain.speaker_level(speaker, place), error)
}

test "every lane matches the plain calculation, from a centimetre to 1,000 km" (
  seed: u32,
  level: Level,
  direction: Bearing?,
) {
  var rng = random.new(seed)
  position = at(9e6 * rng.float(), -9e6 * rng.float())
  speaker = Speaker { position, direction, level, hours: all_day }
  places = List.filled_by(lanes, _ => {
    (metres, angle) = (F64(10).pow(8.0 * rng.float() - 2.0), 7.0 * rng.float())
    at(position.east + metres * angle.sin(), position.north + metres * angle.cos())
  })

  heard = Tile.new<lanes>(places).hear([Emitter(speaker)], :unknown)
  for lane, place in places {
    expect decibels_of(F64(heard[lane])).is_near(plain.speaker_level(speaker, place), error)
  }
}

test "the steps that a reach saves never change a bit" (
  seed: u32,
  level: Level,
  direction: Bearing?,
) {
  var rng = random.new(seed)
  position = at(9e6 * rng.float(), -9e6 * rng.float())
  speaker = Speaker { position, direction, level, hours: all_day }
  for edge in [0.0, 1.0, 5.0, 3000.0, 19_995.0, 20_000.0, 20_005.0, 900_000.0] {
    (metres, angle) = (edge + 4.0 * rng.float() - 2.0, 7.0 * rng.float())
    place = at(position.east + metres * angle.sin(), position.north + metres * angle.cos())
    reach = Reach.between(Disc.around([position]), Disc.around([place]))
    heard = Tile.new<lanes>([place]).hear([Emitter(speaker)], reach)
    expect heard[0] == Source(speaker).energy_at(place)
    if edge == 3000.0 { expect reach == :within }
    if edge == 900_000.0 { expect reach == :beyond }
  }
}

test "an area's bounds hold all round its edge" (seed: u32, level: Level, direction: Bearing?) {
  var rng = random.new(seed)
  (radius, spread) = (F64(10).pow(5.0 * rng.float()), F64(10).pow(4.0 * rng.float() - 1.0))
  (metres, bearing) = ((radius + spread) * F64(100).pow(rng.float()), 7.0 * rng.float())
  places = List.filled_by(lanes, k => {
    angle = (22.5 * F64(k)).to_radians()
    at(
      metres * bearing.sin() / 2.0 + radius * angle.sin(),
      metres * bearing.cos() / 2.0 + radius * angle.cos(),
    )
  })

  speakers = [
    Speaker { position: at(-spread, 0.0), direction, level, hours: all_day },
    loud(at(spread, 0.0), 360.0 * rng.float()),
  ]
  emitters = speakers.map(speaker => Emitter(speaker))
  blend = Blend(emitters, Disc.around(speakers.map(speaker => speaker.position)))
  Estimate { low, high, .. } = Areas.new<lanes>([Disc.around(places)]).estimate(blend)
  for energy in Tile.new<lanes>(places).hear(emitters, :unknown) {
    expect low[0] <= energy <= high[0]
  }
}

test "far from a small area, its bounds are close" {
  speakers = [loud(at(0.0, 0.0), 30.0), loud(at(0.0, 0.0), 250.0), loud(at(0.0, 0.0), none)]
  (emitters, place) = (speakers.map(speaker => Emitter(speaker)), at(3000.0, each(-4000.0, 4000.0)))
  blend = Blend(emitters, Disc.around([at(0.0, 0.0)]))
  Estimate { middle, low, high } = Areas.new<lanes>([Disc.around([place])]).estimate(blend)
  energy = Tile.new<lanes>([place]).hear(emitters, :unknown)[0]
  expect middle[0].is_near(energy, energy * 1e-4) and high[0] < 1.03 * low[0]
}
