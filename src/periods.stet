// Splits each stage's day into periods, which can be turned down separately.
import parallel
import ./festival { Festival, Limit, Speaker, Stage }
import ./hours { Hours, Minute, Slots, all_day, split_day }

// Some hours of one stage, which get one cut.
pub data Period { stage: Size, hours: Hours }

// One period for each stage, for a plan that isn't made period by period.
pub fn whole_days(festival: Festival) -> List<Period> {
  List.filled_by(festival.stages.size, stage => Period { stage, hours: all_day })
}

// Says which periods take in each minute of the day.
pub type Timetable { pub readonly periods: List<Period>, slots: Slots, by_slot: List<List<Size>> }

pub fn Timetable.new(periods: [Period]) -> Timetable {
  slots = Slots(periods.map(period => period.hours))
  by_slot = parallel.map(slots.starts, start => {
    var found = List<Size>()
    for index, period in periods {
      if period.hours.covers(start) { found.push(index) }
    }

    found
  })

  Timetable { periods: copy periods, slots, by_slot }
}

pub fn Timetable.stage_count(self) -> Size {
  (@periods.map(period => period.stage).max() else -1) + 1
}

// The turn goes up with the clock, whenever any period starts or stops.
pub fn Timetable.turn(self, minute: Minute) -> Size {
  @slots.starts.partition_point(start => start <= minute) - 1
}

// The numbers of the periods, in order.
pub fn Timetable.during(self, turn: Size) -> [Size] { @by_slot[turn] }

// `festival` has each period as a stage of its own, with the real stage's name and minimum. They're
// in the order of the real stages, and then of their starts.
pub type Split { pub readonly periods: List<Period>, pub readonly festival: Festival }

pub fn Split.new(festival: Festival) -> Split {
  var periods = List<Period>(), parts = List<Stage>()
  for index, stage in festival.stages {
    for hours in hours_of_periods(stage, festival.limits) {
      periods.push(Period { stage: index, hours })
      parts.push(part_of(stage, hours))
    }
  }

  Split { periods, festival: Festival { ..festival, stages: parts } }
}

fn hours_of_periods(stage: Stage, limits: [Limit]) -> List<Hours> {
  pieces = split_day(stage.speakers.map(each => each.hours) + limits.map(limit => limit.hours))
  pieces.filter(piece => stage.speakers.any(speaker => speaker.hours.covers(piece.from)))
}

// The speakers that play in a period, each for just its hours.
fn part_of(stage: Stage, hours: Hours) -> Stage {
  playing = stage.speakers.filter(speaker => speaker.hours.covers(hours.from))
  speakers = playing.map(speaker => Speaker { ..speaker, hours })
  Stage { name: stage.name, minimum: stage.minimum, speakers }
}
