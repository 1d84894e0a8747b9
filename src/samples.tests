// Festivals for the tests, made by hand or from a seed.
import random { Rng }
import ./festival { Building, Decibels, Festival, Kind, Level, Limit, Position, Speaker, Stage }
import ./hours { Hours, Minute }

pub const all_day = Hours { from: 0, to: 1440 }

// In a random festival, everything starts and stops on one of these minutes.
pub const changes: List<Minute> = [0, 1, 360, 1080, 1200, 1320, 1439]

pub fn east(metres: F64) -> Position { Position { east: metres, north: 0.0 } }

// A stage with one speaker, which has no direction.
pub fn stage(position: Position, level: Level, minimum: Level, hours: Hours = all_day) -> Stage {
  Stage { name: "stage", minimum, speakers: [Speaker { position, direction: none, level, hours }] }
}

// A festival with one home, at the origin, and one limit for the whole day.
pub fn around_home(stages: [Stage], limit: Level) -> Festival {
  Festival {
    stages: copy stages,
    buildings: [Building { name: "home", kind: :home, position: east(0.0) }],
    limits: [Limit { kind: :home, hours: all_day, level: limit }],
  }
}

// Up to 6 stages and 20 buildings, close enough to each other that several stages matter at each.
// Limits overlap and leave gaps. Some festivals can meet them all, and some can't.
pub fn random_festival(seed: Int) -> Festival {
  var rng = random.new(seed)
  width = 20.0 * F64(100).pow(rng.float())
  lowest_minimum = rng.between(0, 95)

  stages = List.filled_by(rng.between(1, 6), index => {
    speakers = List.filled_by(rng.between(1, 3), _ => Speaker {
      position: random_position(edit rng, width),
      direction: if rng.chance(0.8) { 360.0 * rng.float() } else { none },
      level: random_level(edit rng, 90, 120),
      hours: random_hours(edit rng),
    })

    minimum = random_level(edit rng, lowest_minimum, lowest_minimum + 20)
    Stage { name: "stage {index}", minimum, speakers }
  })

  buildings = List.filled_by(rng.between(1, 20), index => Building {
    name: "building {index}",
    kind: Kind.all[rng.below(3)],
    position: random_position(edit rng, width),
  })

  limits = List.filled_by(rng.between(3, 6), index => Limit {
    kind: Kind.all[index % 3],
    hours: random_hours(edit rng),
    level: random_level(edit rng, 40, 70),
  })

  Festival { stages, buildings, limits }
}

// Somewhere in Mumbai, in UTM.
fn random_position(edit rng: Rng, width: F64) -> Position {
  Position { east: 272_000.0 + width * rng.float(), north: 2_105_000.0 + width * rng.float() }
}

fn random_level(edit rng: Rng, low: Int, high: Int) -> Level {
  Decibels.units(rng.between(100 * low, 100 * high))
}

fn random_hours(edit rng: Rng) -> Hours {
  ends = rng.sample(changes, 2)
  if rng.chance(0.2) { all_day } else { Hours { from: ends[0], to: ends[1] } }
}
