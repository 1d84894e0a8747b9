import ./plain
import ./samples { around_home, east, stage }

fn periods_text(festival: Festival) -> Text {
  Schedule.by_period(festival).periods.map(period => "{period.stage}:{period.hours}").join(" ")
}

test "a stage is split by a limit for any kind, but not by other stages or by midnight" {
  late = stage(east(100.0), 110, 90, Hours { from: 1020, to: 60 })
  brief = stage(east(100.0), 110, 90, Hours { from: 1380, to: 1410 })
  var festival = around_home([late, brief, stage(east(100.0), 110, 90)], 55)
  expect periods_text(festival) == "0:17:00-01:00 1:23:00-23:30 2:00:00-24:00"

  festival.limits.push(Limit { kind: :school, hours: Hours { from: 420, to: 1080 }, level: 50 })
  expect periods_text(festival)
    == "0:17:00-18:00 0:18:00-01:00 1:23:00-23:30 2:07:00-18:00 2:18:00-07:00"
}

test "the periods are those that a walk through the day finds" (seed: u32) {
  festival = each(samples.random_festival(seed), samples.random_extreme(seed, 4, 1))
  schedule = Schedule.by_period(festival)
  expect schedule.periods.map(period => (period.stage, period.hours)) == plain.periods(festival)
  expect schedule.acts == plain.by_period(festival).stages
}
