// Festivals for the tests, made by hand or from a seed.
import random { Rng }
import ./festival { Buildings, Decibels, Festival, Kind, Level, Limit, Position, Speaker, Stage }
import ./hours { Hours, Minute, all_day }
import ./ledger { Excess, Ledger }

// In a random festival, everything starts and stops on one of these minutes.
pub const changes: List<Minute> = [0, 1, 360, 1080, 1200, 1320, 1439]

pub data Building { name: Text, kind: Kind, position: Position }

pub fn packed(list: [Building]) -> Buildings {
  var buildings = Buildings()
  for building in list {
    buildings.push(building.name, building.kind, building.position)
  }

  buildings
}

pub fn buildings_of(festival: Festival) -> List<Building> {
  List.filled_by(festival.buildings.count(), index => Building {
    name: festival.buildings.names.at(index).utf8_lossy(),
    kind: festival.buildings.kinds[index],
    position: festival.buildings.positions[index],
  })
}

pub fn east(metres: F64) -> Position { Position { east: metres, north: 0.0 } }

// A stage with one speaker, which has no direction.
pub fn stage(position: Position, level: Level, minimum: Level, hours: Hours = all_day) -> Stage {
  Stage { name: "stage", minimum, speakers: [Speaker { position, direction: none, level, hours }] }
}

// A stage whose speakers all play at noon, but each for its own hours, so each is a group.
pub fn stage_in_parts(position: Position, level: Level, minimum: Level, count: Size) -> Stage {
  speakers = List.filled_by(count, at => {
    Speaker { position, direction: none, level, hours: Hours { from: 600 + at, to: 1320 } }
  })

  Stage { name: "stage", minimum, speakers }
}

// A festival with one home, at the origin, and one limit for the whole day.
pub fn around_home(stages: [Stage], limit: Level) -> Festival {
  Festival {
    stages: copy stages,
    buildings: packed([Building { name: "home", kind: :home, position: east(0.0) }]),
    limits: [Limit { kind: :home, hours: all_day, level: limit }],
  }
}

// Up to 6 stages and 20 buildings, close enough to each other that several stages matter at each.
// Limits overlap and leave gaps. Some festivals can meet them all, and some can't.
pub fn random_festival(seed: Int) -> Festival {
  var rng = random.new(seed)
  width = 20.0 * F64(100).pow(rng.float())
  lowest_minimum = rng.between(0, 95)

  stages = List.filled_by(rng.between(1, 6), index => {
    speakers = List.filled_by(rng.between(1, 3), _ => Speaker {
      position: random_position(edit rng, width),
      direction: if rng.chance(0.8) { 360.0 * rng.float() } else { none },
      level: random_level(edit rng, 90, 120),
      hours: random_hours(edit rng),
    })

    minimum = random_level(edit rng, lowest_minimum, lowest_minimum + 20)
    Stage { name: "stage {index}", minimum, speakers }
  })

  buildings = List.filled_by(rng.between(1, 20), index => Building {
    name: "building {index}",
    kind: Kind.all[rng.below(3)],
    position: random_position(edit rng, width),
  })

  limits = List.filled_by(rng.between(3, 6), index => Limit {
    kind: Kind.all[index % 3],
    hours: random_hours(edit rng),
    level: random_level(edit rng, 40, 70),
  })

  Festival { stages, buildings: packed(buildings), limits }
}

// Somewhere in Mumbai, in UTM.
fn random_position(edit rng: Rng, width: F64) -> Position {
  Position { east: 272_000.0 + width * rng.float(), north: 2_105_000.0 + width * rng.float() }
}

fn random_level(edit rng: Rng, low: Int, high: Int) -> Level {
  Decibels.units(rng.between(100 * low, 100 * high))
}

fn random_hours(edit rng: Rng) -> Hours {
  ends = rng.sample(changes, 2)
  if rng.chance(0.2) { all_day } else { Hours { from: ends[0], to: ends[1] } }
}

// Stages and buildings in a few clusters, which may be close together or far out of earshot. Some
// stages play twice or in parts, and some names take more bytes than columns.
pub fn random_town(seed: Int, stage_count: Size, building_count: Size) -> Festival {
  var rng = random.new(seed)
  (width, spread) = (500.0 * F64(200).pow(rng.float()), 30.0 * F64(100).pow(rng.float()))
  clusters = List.filled_by(rng.between(1, 4), _ => random_position(edit rng, width))
  (grid_minutes, most_room) = (pick(edit rng, [5, 60, 180]), pick(edit rng, [10, 25, 80]))

  stages = List.filled_by(stage_count, index => {
    middle = scatter(edit rng, pick(edit rng, clusters), spread)
    (level, is_mixed) = (rng.between(85, 120), rng.chance(0.2))
    var hours = hours_on_grid(edit rng, grid_minutes)
    speakers = List.filled_by(rng.between(1, 4), _ => {
      if is_mixed { hours = hours_on_grid(edit rng, grid_minutes) }
      Speaker {
        position: scatter(edit rng, middle, if is_mixed { spread } else { 10.0 }),
        direction: if rng.chance(0.8) { 360.0 * rng.float() } else { none },
        level: random_level(edit rng, level - 6, level),
        hours,
      }
    })

    minimum = Decibels.units(100 * (level - rng.between(most_room / 3, most_room)))
    Stage { name: random_name(edit rng, index), minimum, speakers }
  })

  buildings = List.filled_by(building_count, index => Building {
    name: random_name(edit rng, index),
    kind: if rng.chance(0.8) { :home } else { Kind.all[rng.below(3)] },
    position: scatter(edit rng, pick(edit rng, clusters), spread),
  })

  limits = List.filled_by(rng.between(3, 6), index => Limit {
    kind: Kind.all[index % 3],
    hours: random_hours(edit rng),
    level: random_level(edit rng, 35, 65),
  })

  Festival { stages, buildings: packed(buildings), limits }
}

// Equal stages and buildings on a grid, so that levels, shares and budgets tie exactly.
pub fn random_grid(seed: Int, building_count: Size) -> Festival {
  var rng = random.new(seed)
  (size, pitch) = (rng.between(1, 4), pick(edit rng, [0.5, 64.0, 8192.0]))
  stages = List.filled_by(pick(edit rng, [2, 8, 20, 40]), index => {
    place = grid_point(edit rng, rng.below(2), pitch)
    Stage { ..stage(place, 120, pick(edit rng, [20, 100])), name: "stage {index}" }
  })

  buildings = List.filled_by(building_count, index => Building {
    name: "building {index}",
    kind: :home,
    position: grid_point(edit rng, size, pitch),
  })

  limit = Limit { kind: :home, hours: all_day, level: 40 }
  Festival { stages, buildings: packed(buildings), limits: [limit, limit] }
}

// A town whose names are near 40 characters, in several scripts, and whose stages play in spells.
pub fn random_long_cells(seed: Int) -> Festival {
  var rng = random.new(seed), festival = random_town(seed, 4, 12)
  for index, edit each_stage in festival.stages {
    each_stage.name = long_name(edit rng, index)
    (first, start) = (each_stage.speakers[0], rng.below(1000))
    each_stage.speakers = List.filled_by(rng.between(1, 6), spell => {
      Speaker { ..first, hours: Hours { from: start + 15 * spell, to: start + 15 * spell + 1 } }
    })
  }

  var buildings = buildings_of(festival)
  for index, edit building in buildings { building.name = long_name(edit rng, index) }
  festival.buildings = packed(buildings)
  festival
}

fn long_name(edit rng: Rng, index: Size) -> Text {
  letters: List<Text> = ["a", "a", "ल", "会", "\u{301}", "\u{200e}", "\t"]
  "{index.zero_pad(2)}{pick(edit rng, letters).repeat(pick(edit rng, [3, 20, 37, 38, 39, 70]))}"
}

// Anything that the files allow, favouring the extremes: levels from 0 to 194 dB, places from a
// centimetre to a continent apart, anywhere on the map, and hours that start on any minute.
pub fn random_extreme(seed: Int, stage_count: Size, building_count: Size) -> Festival {
  var rng = random.new(seed)
  middle = Position {
    east: 9e6 * (2.0 * rng.float() - 1.0),
    north: pick(edit rng, [0.0, 9e6, -9e6]),
  }

  spots = List.filled_by(rng.between(1, 5), _ => scatter_widely(edit rng, middle))
  is_curable = rng.chance(0.5)

  stages = List.filled_by(stage_count, index => {
    spot = pick(edit rng, spots)
    speakers = List.filled_by(pick(edit rng, [1, 1, 2, 6]), _ => Speaker {
      position: scatter_widely(edit rng, spot),
      direction: if rng.chance(0.8) { 360.0 * rng.float() } else { none },
      level: extreme_level(edit rng),
      hours: hours_on_grid(edit rng, 1),
    })

    Stage {
      name: "stage {index}",
      minimum: if is_curable { 0 } else { extreme_level(edit rng) },
      speakers,
    }
  })

  // Each street is compact, or the screen's bounds would be too loose to drop anything.
  var street = middle, reach = 0.0
  buildings = List.filled_by(building_count, index => {
    if index % 40 == 0 {
      (street, reach) =
        (scatter_widely(edit rng, pick(edit rng, spots)), F64(10).pow(5.0 * rng.float() - 2.0))
    }

    kind = if rng.chance(0.8) { Kind.home } else { Kind.all[rng.below(3)] }
    Building { name: "building {index}", kind, position: scatter(edit rng, street, reach) }
  })

  limits = List.filled_by(rng.between(3, 6), index => Limit {
    kind: Kind.all[index % 3],
    hours: if rng.chance(0.3) { all_day } else { hours_on_grid(edit rng, 1) },
    level: if rng.chance(0.5) { random_level(edit rng, 0, 60) } else { extreme_level(edit rng) },
  })

  Festival { stages, buildings: packed(buildings), limits }
}

fn extreme_level(edit rng: Rng) -> Level {
  if rng.chance(0.3) {
    pick<Level>(edit rng, [0, 194, 194])
  } else {
    random_level(edit rng, 0, 194)
  }
}

fn scatter_widely(edit rng: Rng, middle: Position) -> Position {
  if rng.chance(0.1) {
    middle
  } else {
    scatter(edit rng, middle, F64(10).pow(7.6 * rng.float() - 2.0))
  }
}

fn pick<T: Copy>(edit rng: Rng, choices: [T]) -> T { choices[rng.below(choices.size)] }

fn scatter(edit rng: Rng, middle: Position, reach: F64) -> Position {
  (metres, angle) = (reach * rng.float(), 7.0 * rng.float())
  Position { east: middle.east + metres * angle.sin(), north: middle.north + metres * angle.cos() }
}

fn grid_point(edit rng: Rng, size: Int, pitch: F64) -> Position {
  (across, up) = (rng.between(-size, size), rng.between(-size, size))
  Position { east: pitch * F64(across), north: pitch * F64(up) }
}

fn hours_on_grid(edit rng: Rng, grid_minutes: Int) -> Hours {
  from = grid_minutes * rng.below(1440 / grid_minutes)
  Hours { from, to: (from + grid_minutes * rng.between(1, 900 / grid_minutes)) % 1440 }
}

fn random_name(edit rng: Rng, index: Size) -> Text {
  odd: List<Text> = ["लालबाग", "会館", "a\tb\u{202e}", "\u{200e}", "🇮🇳", "e\u{301}\u{a0}", "\u{7f}"]
  if rng.chance(0.02) { "{index} {pick(edit rng, odd)}" } else { "place {index}" }
}

pub fn read_all(ledger: Ledger) -> List<Excess> {
  var excesses = List<Excess>(), excess = Excess {}
  for page in 0..ledger.page_count() {
    for entry in ledger.page(page) {
      entry.unpack(edit excess)
      excesses.push(excess)
    }
  }

  excesses
}
