// The plain calculation that the tests compare with. It's written from README.md, in decibels and
// angles, and shares no code with the program.
import ./festival { Cut, Festival, Kind, Level, Position, Speaker, Stage, Step }
import ./hours { Hours, Minute }

// Two calculations of one level agree to within this many decibels.
pub const error = 0.002

pub fn number(level: Level) -> F64 { F64(level.units) / 100.0 }

pub fn speaker_level(speaker: Speaker, place: Position) -> F64 {
  (east, north) = (place.east - speaker.position.east, place.north - speaker.position.north)
  metres = east.hypot(north)
  spreading = 20.0 * max(metres, 1.0).log10()
  air = min(5.0 * max(metres, 1.0) / 1000.0, 100.0)
  on_axis = number(speaker.level) - spreading - air

  direction = speaker.direction else return on_axis
  cosine = (east.atan2(north) - direction.to_radians()).cos() * min(metres, 1.0)
  on_axis + 10.0 * (0.1 + 0.9 * ((1.0 + cosine) / 2.0).powi(2)).log10()
}

// In energy, where 0 dB is 1.
pub fn stage_energy(stage: Stage, cut: Cut, place: Position, minute: Int) -> F64 {
  var energy = 0.0
  for speaker in stage.speakers {
    if is_during(minute, speaker.hours) {
      energy += F64(10).pow((speaker_level(speaker, place) - F64(cut)) / 10.0)
    }
  }

  energy
}

// This is minus infinity when nothing is playing.
pub fn level(festival: Festival, cuts: [Cut], place: Position, minute: Int) -> F64 {
  var energy = 0.0
  for index, stage in festival.stages { energy += stage_energy(stage, cuts[index], place, minute) }
  10.0 * energy.log10()
}

// Turns the stage down until one more decibel would leave it below its minimum in some minute.
pub fn deepest_cut(stage: Stage) -> Cut {
  // Who's playing changes only when a speaker starts or stops.
  minutes = stage.speakers.flat_map(speaker => [speaker.hours.from, speaker.hours.to % 1440].list())
  var cut = 0
  while not minutes.any(minute => is_below_minimum(stage, cut + 1, minute)) { cut += 1 }
  Cut(cut)
}

// The last whole step before this cut, or no cut at all.
pub fn one_step_less(cut: Cut, step: Step) -> Cut {
  if cut % step == 0 { cut - step } else { cut - cut % step }
}

// The numbers of the stages, quietest first, and then by name.
pub fn by_rank(stages: [Stage]) -> List<Size> {
  numbers = List.filled_by(stages.size, index => Size(index))
  by_name = numbers.sorted_by(index => stages[index].name[..])
  by_name.sorted_by(
    index => stages[index].speakers.map(speaker => speaker.level.units).max() else 0
  )
}

pub fn is_below_minimum(stage: Stage, cut: Int, minute: Int) -> Bool {
  playing = stage.speakers.filter(speaker => is_during(minute, speaker.hours))
  loudest = playing.max_by(speaker => speaker.level.units) else return false
  loudest.level.units - 100 * cut < stage.minimum.units
}

pub fn is_during(minute: Int, hours: Hours) -> Bool {
  end = if hours.to > hours.from { hours.to } else { hours.to + 1440 }
  hours.from <= minute < end or hours.from <= minute + 1440 < end
}

// Midnight, and every minute at which a speaker or a limit starts or stops.
pub fn changes(festival: Festival) -> List<Minute> {
  playing = festival.stages.flat_map(stage => stage.speakers.map(speaker => speaker.hours))
  var minutes: List<Minute> = [0]
  for hours in playing + festival.limits.map(limit => limit.hours) {
    minutes.push_unique(hours.from)
    minutes.push_unique(hours.to % 1440)
  }

  minutes
}

fn starts_or_stops(hours: Hours, minute: Int) -> Bool {
  is_during(minute, hours) != is_during((minute + 1439) % 1440, hours)
}

// Each period's stage and hours.
pub fn periods(festival: Festival) -> List<(Size, Hours)> {
  var found = List<(Size, Hours)>()
  for index, stage in festival.stages {
    own = stage.speakers.map(speaker => speaker.hours)
    all = own + festival.limits.map(limit => limit.hours)
    var splits = List<Minute>()
    for minute in 0..1440 {
      if all.any(hours => starts_or_stops(hours, minute)) { splits.push(minute) }
    }

    if splits.is_empty() { splits.push(0) }
    for at, from in splits {
      next = splits[(at + 1) % splits.size]
      piece = Hours { from, to: if next == 0 { 1440 } else { next } }
      if own.any(hours => is_during(from, hours)) { found.push((index, piece)) }
    }
  }

  found
}

// The festival with each period entered as a stage, as monitors would do it by hand.
pub fn by_period(festival: Festival) -> Festival {
  stages = periods(festival).map(((index, hours)) => {
    var stage = festival.stages[index]
    stage.speakers.retain(speaker => is_during(hours.from, speaker.hours))
    for edit speaker in stage.speakers { speaker.hours = hours }
    stage
  })

  Festival { ..festival, stages }
}

// The lowest limit on a kind of building at this minute, or infinity.
pub fn limit_at(festival: Festival, kind: Kind, minute: Int) -> F64 {
  var lowest = F64.infinity()
  for limit in festival.limits {
    if limit.kind == kind and is_during(minute, limit.hours) {
      lowest = min(lowest, number(limit.level))
    }
  }

  lowest
}

// Whether a speaker plays in this minute, while a building of this kind has no limit.
pub fn is_unchecked(festival: Festival, kind: Kind, minute: Int) -> Bool {
  festival.buildings.kinds.has(kind)
    and not limit_at(festival, kind, minute).is_finite()
    and festival.stages.any(stage => stage.speakers.any(each => is_during(minute, each.hours)))
}

// How many decibels one of the stages of `by_period` puts each building over its lowest limit.
pub fn overs_alone(festival: Festival, part: Stage) -> List<F64> {
  minute = part.speakers[0].hours.from
  List.filled_by(festival.buildings.count(), index => {
    energy = stage_energy(part, 0, festival.buildings.positions[index], minute)
    10.0 * energy.log10() - limit_at(festival, festival.buildings.kinds[index], minute)
  })
}
