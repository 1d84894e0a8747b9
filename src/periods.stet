// Divides each stage's day into periods, which are what the planner turns down. Without
// --by-period, a stage has just one, which is its whole day.
import parallel
import ./festival { Act, Cut, Festival, Limit, Speaker, Stage }
import ./hours { Hours, Minute, Slots, all_day, are_apart, is_covered, split_day }
import ./ranking { Ranking }
import ./soundscape { are_ascending }

// Some hours of one stage, which get one cut.
pub data Period { stage: Size, hours: Hours }

// Whether a period is left alone, or its stage keeps its agreed minimum all through it.
pub spec fn Period.allows(self, stages: [Stage], cut: Int) -> Bool {
  @stage < stages.size
    and (cut == 0 or every minute: Minute {
      if @hours.covers(minute) { stages[@stage].keeps_minimum(cut, minute) }
    })
}

pub spec fn Period.allows_none_deeper(self, stages: [Stage], cut: Int) -> Bool {
  every other: Cut {
    if @allows(stages, other) { other <= cut }
  }
}

// A festival's periods, and the act that plays in each. A period's number is its place here.
pub type Schedule { pub readonly periods: List<Period>, pub readonly acts: List<Act> }
  claim @periods.size == @acts.size

// Whether each period's act allows just the cuts that its stage does in those hours.
pub spec fn are_acts(acts: [Act], periods: [Period], stages: [Stage]) -> Bool {
  acts.size == periods.size and every index, period in periods {
    every cut: Cut { acts[index].allows(cut) == period.allows(stages, cut) }
  }
}

pub spec fn are_whole_days(periods: [Period], stages: [Stage]) -> Bool {
  periods.size == stages.size
    and every stage, period in periods { period.stage == stage and period.hours == all_day }
}

pub fn Schedule.whole_days(festival: Festival) -> Schedule {
  claim are_whole_days(result.periods, festival.stages)
  claim are_acts(result.acts, result.periods, festival.stages)

  periods = List.filled_by(festival.stages.size, stage => Period { stage, hours: all_day })
  Schedule { periods, acts: festival.stages }
}

spec fn is_in_period(periods: [Period], stage: Size, minute: Minute) -> Bool {
  any period in periods { period.stage == stage and period.hours.covers(minute) }
}

// The periods are in the order of their stages, and then of their starts.
pub fn Schedule.by_period(festival: Festival) -> Schedule {
  claim are_acts(result.acts, result.periods, festival.stages)

  // Each minute that a stage plays is in one of its periods.
  claim every index, stage in festival.stages {
    every minute: Minute {
      is_in_period(result.periods, index, minute) == stage.plays_at(minute)
    }
  }

  var periods = List<Period>(), acts = List<Act>()
  for index, stage in festival.stages {
    pieces = hours_of_periods(stage, festival.limits)
    for at, hours in pieces {
      invariant are_acts(acts, periods, festival.stages)
      invariant every each, other in festival.stages {
        every minute: Minute {
          is_in_period(periods, each, minute)
            == if each == index {
              is_covered(pieces[..at], minute)
            } else {
              each < index and other.plays_at(minute)
            }
        }
      }

      periods.push(Period { stage: index, hours })
      acts.push(act_in(stage, hours))
    }
  }

  Schedule { periods, acts }
}

fn hours_of_periods(stage: Stage, limits: [Limit]) -> List<Hours> {
  // Each minute that the stage plays is in just one period, in which nothing starts or stops.
  claim every minute: Minute { is_covered(result, minute) == stage.plays_at(minute) }
  claim are_apart(result)
  claim every piece in result {
    (every speaker in stage.speakers { speaker.hours.is_steady_in(piece) })
      and every limit in limits { limit.hours.is_steady_in(piece) }
  }

  pieces = split_day(stage.speakers.map(each => each.hours) + limits.map(limit => limit.hours))
  pieces.filter(piece => stage.speakers.any(speaker => speaker.hours.covers(piece.from)))
}

fn act_in(stage: Stage, hours: Hours) -> Act {
  proved require every speaker in stage.speakers { speaker.hours.is_steady_in(hours) }
  claim every cut: Int {
    every minute: Minute {
      result.keeps_minimum(cut, minute)
        == (not hours.covers(minute) or stage.keeps_minimum(cut, minute))
    }
  }

  playing = stage.speakers.filter(speaker => speaker.hours.covers(hours.from))
  speakers = playing.map(speaker => Speaker { ..speaker, hours })
  Act { name: stage.name, minimum: stage.minimum, speakers }
}

// The stages are numbered afresh as they come up, so what's kept for each is read in order too.
pub fn Schedule.in_rank_order(self, ranking: Ranking) -> Schedule {
  var numbers = Map<Size, Size>()
  periods = ranking.periods.map(index => {
    (period, next) = (@periods[index], numbers.size)
    Period { ..period, stage: numbers.get_or_insert(period.stage, next) }
  })

  Schedule { periods, acts: ranking.periods.map(index => @acts[index]) }
}

// Says which periods take in each minute of the day. Those are its lineup. A new lineup begins
// whenever any period starts or stops, and they're numbered from midnight.
pub type Timetable { pub readonly periods: List<Period>, slots: Slots, by_lineup: List<List<Size>> }
  claim @by_lineup.size == @slots.starts.size
  claim every lineup, found in @by_lineup { are_playing(found, @periods, @slots.starts[lineup]) }

// Whether `found` has, in order, the numbers of just the periods that take in this minute.
spec fn are_playing(found: [Size], periods: [Period], minute: Minute) -> Bool {
  are_ascending(found)
    and (every index in found { index < periods.size })
    and every index, period in periods { found.has(index) == period.hours.covers(minute) }
}

pub fn Timetable.new(periods: [Period]) -> Timetable {
  slots = Slots(periods.map(period => period.hours))
  by_lineup = parallel.map(slots.starts, start => playing_at(periods, start))
  Timetable { periods: copy periods, slots, by_lineup }
}

fn playing_at(periods: [Period], minute: Minute) -> List<Size> {
  claim are_playing(result, periods, minute)

  var found = List<Size>()
  for index, period in periods {
    if period.hours.covers(minute) { found.push(index) }
  }

  found
}

pub fn Timetable.stage_count(self) -> Size {
  (@periods.map(period => period.stage).max() else -1) + 1
}

pub fn Timetable.lineup_at(self, minute: Minute) -> Size {
  @slots.starts.partition_point(start => start <= minute) - 1
}

// The numbers of the periods, in order.
pub fn Timetable.during(self, lineup: Size) -> [Size] {
  claim are_ascending(result)
  claim every period in 0..@periods.size { result.has(period) == @takes_in(period, lineup) }

  @by_lineup[lineup]
}

pub spec fn Timetable.takes_in(self, period: Size, lineup: Size) -> Bool {
  period < @periods.size
    and lineup < @slots.starts.size
    and @periods[period].hours.covers(@slots.starts[lineup])
}
