// Splits each stage's day into periods, which can be turned down separately.
import parallel
import ./festival { Festival, Limit, Speaker, Stage }
import ./hours { Hours, Minute, Slots, all_day, split_day }
import ./soundscape { are_ascending }

// Some hours of one stage, which get one cut.
pub data Period { stage: Size, hours: Hours }

// One period for each stage, for a plan that isn't made period by period.
pub fn whole_days(festival: Festival) -> List<Period> {
  List.filled_by(festival.stages.size, stage => Period { stage, hours: all_day })
}

// Says which periods take in each minute of the day.
pub type Timetable { pub readonly periods: List<Period>, slots: Slots, by_slot: List<List<Size>> }
  claim @by_slot.size == @slots.starts.size
  claim every turn, found in @by_slot { are_playing(found, @periods, @slots.starts[turn]) }

// Whether `found` has, in order, the numbers of just the periods that take in this minute.
spec fn are_playing(found: [Size], periods: [Period], minute: Minute) -> Bool {
  are_ascending(found)
    and (every index in found { index < periods.size })
    and every index, period in periods { found.has(index) == period.hours.covers(minute) }
}

pub fn Timetable.new(periods: [Period]) -> Timetable {
  slots = Slots(periods.map(period => period.hours))
  by_slot = parallel.map(slots.starts, start => playing_at(periods, start))
  Timetable { periods: copy periods, slots, by_slot }
}

fn playing_at(periods: [Period], minute: Minute) -> List<Size> {
  claim are_playing(result, periods, minute)

  var found = List<Size>()
  for index, period in periods {
    invariant are_playing(found, periods[..index], minute)

    if period.hours.covers(minute) { found.push(index) }
  }

  found
}

pub fn Timetable.stage_count(self) -> Size {
  (@periods.map(period => period.stage).max() else -1) + 1
}

// The turn goes up with the clock, whenever any period starts or stops.
pub fn Timetable.turn(self, minute: Minute) -> Size {
  @slots.starts.partition_point(start => start <= minute) - 1
}

// The numbers of the periods, in order.
pub fn Timetable.during(self, turn: Size) -> [Size] {
  claim are_ascending(result)
  claim every period in 0..@periods.size { result.has(period) == @takes_in(period, turn) }

  @by_slot[turn]
}

pub spec fn Timetable.takes_in(self, period: Size, turn: Size) -> Bool {
  period < @periods.size
    and turn < @slots.starts.size
    and @periods[period].hours.covers(@slots.starts[turn])
}

// `festival` has each period as a stage of its own, with the real stage's name and minimum. They're
// in the order of the real stages, and then of their starts.
pub type Split { pub readonly periods: List<Period>, pub readonly festival: Festival }

pub fn Split.new(festival: Festival) -> Split {
  var periods = List<Period>(), parts = List<Stage>()
  for index, stage in festival.stages {
    for hours in hours_of_periods(stage, festival.limits) {
      periods.push(Period { stage: index, hours })
      parts.push(part_of(stage, hours))
    }
  }

  Split { periods, festival: Festival { ..festival, stages: parts } }
}

fn hours_of_periods(stage: Stage, limits: [Limit]) -> List<Hours> {
  pieces = split_day(stage.speakers.map(each => each.hours) + limits.map(limit => limit.hours))
  pieces.filter(piece => stage.speakers.any(speaker => speaker.hours.covers(piece.from)))
}

// The speakers that play in a period, each for just its hours.
fn part_of(stage: Stage, hours: Hours) -> Stage {
  playing = stage.speakers.filter(speaker => speaker.hours.covers(hours.from))
  speakers = playing.map(speaker => Speaker { ..speaker, hours })
  Stage { name: stage.name, minimum: stage.minimum, speakers }
}
