// What the monitors enter: the stages and their speakers, the buildings, and the limits.
import ./hours { Hours, Minute, Slots, is_covered }
import ./names { Names }

// Air can't carry a louder sound than this.
pub const max_decibels = 194

pub type Decibels = Decimal(2)
pub type Level = Decibels where 0 <= it <= max_decibels

// The whole decibels by which all of a stage's speakers are turned down in one period.
pub type Cut = Int where 0 <= it <= max_decibels

// The decibels in one click of a stage's volume switch.
pub type Step = Int where 1 <= it <= 10

// Metres on a flat map. The range has room for any UTM coordinate.
pub type Coordinate = F64 where -10_000_000.0 <= it <= 10_000_000.0

// Degrees clockwise from north.
pub type Bearing = F64 where 0.0 <= it <= 360.0

pub data Position { east: Coordinate, north: Coordinate }

// `level` is measured one metre in front. With no direction, a speaker is equally loud all round.
pub data Speaker { position: Position, direction: Bearing?, level: Level, hours: Hours }

pub data Stage { name: Text, minimum: Level, speakers: List<Speaker> } where speakers.size > 0

// What a stage plays in one period: its name and minimum, with only the speakers that play then,
// each for only those hours. If the period is the whole day, that's the stage as it was entered.
pub type Act = Stage

pub type Kind = home | school | hospital
pub data Limit { kind: Kind, hours: Hours, level: Level }
pub data Festival { stages: List<Stage>, buildings: Buildings, limits: List<Limit> }

// A city's buildings, with a list for each field.
pub type Buildings {
  pub readonly names: Names = Names(),
  pub readonly kinds: List<Kind> = [],
  pub readonly positions: List<Position> = [],
}
  claim @names.count() == @kinds.size and @positions.size == @kinds.size

pub fn Buildings.new() -> Buildings { Buildings {} }
pub fn Buildings.count(self) -> Size { @kinds.size }

pub inline fn Buildings.push(edit self, name: [u8], kind: Kind, position: Position) {
  @names.push(name)
  @kinds.push(kind)
  @positions.push(position)
}

pub fn Buildings.reserve(edit self, count: Size, name_bytes: Size) {
  @names.reserve(count, name_bytes)
  @kinds.reserve_exact(count)
  @positions.reserve_exact(count)
}

pub fn Buildings.extend(edit self, more: Buildings) {
  @names.extend(more.names)
  @kinds.extend(more.kinds)
  @positions.extend(more.positions)
}

// A stage's level is that of its loudest speaker.
pub fn Stage.level(self) -> Level {
  claim every speaker in @speakers { speaker.level <= result }
  claim any speaker in @speakers { speaker.level == result }

  var loudest = @speakers[0].level
  for speaker in @speakers { loudest = max(loudest, speaker.level) }
  loudest
}

// The level of the loudest speaker that plays in this minute, if any does.
fn Stage.level_at(self, minute: Minute) -> Level? {
  claim every cut: Int {
    @keeps_minimum(cut, minute)
      == if result is some(level) { level.units - 100 * cut >= @minimum.units } else { true }
  }

  var loudest: Level? = none
  for speaker in @speakers {
    if speaker.hours.covers(minute) { loudest = max(loudest else speaker.level, speaker.level) }
  }

  loudest
}

// Whether the stage is silent in this minute, or a speaker that plays is at or above the minimum.
pub spec fn Stage.keeps_minimum(self, cut: Int, minute: Minute) -> Bool {
  (every speaker in @speakers { not speaker.hours.covers(minute) }) or any speaker in @speakers {
    speaker.hours.covers(minute) and speaker.level.units - 100 * cut >= @minimum.units
  }
}

// Whether the stage is left alone, or keeps its agreed minimum all day.
pub spec fn Stage.allows(self, cut: Int) -> Bool {
  cut == 0 or every minute: Minute { @keeps_minimum(cut, minute) }
}

pub spec fn Stage.allows_none_deeper(self, cut: Int) -> Bool {
  every other: Cut {
    if @allows(other) { other <= cut }
  }
}

// The deepest cut that may be asked of this stage, which its quietest minute decides. A stage is
// said to be at its minimum when it has this cut.
pub fn Stage.max_cut(self) -> Cut {
  claim every cut in 0..=result { @allows(cut) }
  claim @allows_none_deeper(result)

  level = @quietest_level()
  if level < @minimum { 0 } else { (level - @minimum).to_int(:down) }
}

// The stage's level in the quietest minute that it plays.
fn Stage.quietest_level(self) -> Level {
  claim every cut: Cut {
    (every minute: Minute { @keeps_minimum(cut, minute) })
      == (result.units - 100 * cut >= @minimum.units)
  }

  slots = Slots(@speakers.map(speaker => speaker.hours))
  prove every speaker in @speakers { slots.fit(speaker.hours) }

  var quietest = @level()
  for slot, start in slots.starts {
    invariant every cut: Cut {
      if quietest.units - 100 * cut >= @minimum.units {
        every minute in 0..slots.boundary(slot) { @keeps_minimum(cut, minute) }
      } else {
        any minute: Minute { not @keeps_minimum(cut, minute) }
      }
    }

    // The same speakers play all through a slot.
    prove every minute in start..slots.boundary(slot + 1) {
      every cut: Cut { @keeps_minimum(cut, minute) == @keeps_minimum(cut, start) }
    }

    if @level_at(start) is some(level) { quietest = min(quietest, level) }
  }

  quietest
}

pub spec fn Stage.plays_at(self, minute: Minute) -> Bool {
  any speaker in @speakers { speaker.hours.covers(minute) }
}

// The hours in which a speaker plays, while some building of this kind has no limit.
pub fn Festival.unchecked_hours(self, kind: Kind) -> List<Hours> {
  claim every minute: Minute {
    is_covered(result, minute)
      == (@buildings.kinds.has(kind)
        and (any stage in @stages { stage.plays_at(minute) })
        and every limit in @limits { limit.kind != kind or not limit.hours.covers(minute) })
  }

  if not @buildings.kinds.has(kind) { return [] }
  playing = @stages.flat_map(stage => stage.speakers.map(speaker => speaker.hours))
  limited = @limits.filter(limit => limit.kind == kind).map(limit => limit.hours)
  hours.difference(playing, limited)
}
