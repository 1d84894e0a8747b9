import ./festival { Decibels, Level }
import ./plain
import ./samples

test "a plan that falls short of a limit that could be met is noticed" {
  (minimum, step) = each((Level(0), Step(1)), (Level(120), Step(3)), (Level(125), Step(1)))
  shortfall = each(0, 1)
  festival = samples.around_home([samples.stage(samples.east(1000.0), 130, minimum)], 55)
  var outcome = assess(festival, :whole_days, step)
  outcome.plan.cuts[0] -= shortfall
  (layout, soundscape) = (Layout(festival.buildings), Soundscape(festival.stages, festival.limits))
  outcome.remaining = excess.find(festival, layout, soundscape, [outcome.plan.cuts[..]]).remove(0)
  expect falls_short(outcome) == (minimum <= 120 and shortfall == 1)
}

// The stuck stage is moved until it leaves the faint one less room than the planner's rounding.
test "a limit that can be met by only the last few bits is met" {
  faint_level: Level = each(25, 45, 5)
  (loud, faint) = (
    samples.stage(samples.east(1000.0), 130, 120),
    samples.stage(samples.east(1000.0), faint_level, 0),
  )
  var near = 900.0, far = 1100.0
  for _ in 0..40 {
    middle = (near + far) / 2.0
    stuck = samples.stage(samples.east(middle), 83.6, 83.6)
    festival = samples.around_home([loud, stuck, faint], 55)
    deepest = festival.stages.map(stage => stage.max_cut())
    least = excess.find(
      festival,
      Layout(festival.buildings),
      Soundscape(festival.stages, festival.limits),
      [deepest[..]],
    ).remove(0)
    expect assess(festival, :whole_days, step: 1).remaining.ledger.is_empty()
      == least.ledger.is_empty()
    if least.ledger.is_empty() { far = middle } else { near = middle }
  }

  expect 900.0 < near < far < 1100.0
}

// The limits are put just above the least that the minimums allow, so some plan meets them all.
test "limits that a plan in whole decibels can meet are met, whatever the step" (
  seed: u32,
  step: Step,
) {
  var festival = each(samples.random_festival(seed), samples.random_town(seed, 4, 10))
  planning = each(Planning.all)
  parts = if planning is :by_period { plain.by_period(festival) } else { festival }
  deepest = parts.stages.map(part => plain.deepest_cut(part))
  for edit limit in festival.limits {
    minutes = plain.changes(parts).filter(minute => plain.is_during(minute, limit.hours))
    limited = samples.buildings_of(parts).filter(building => building.kind == limit.kind)
    levels =
      limited.flat_map(each => minutes.map(at => plain.level(parts, deepest, each.position, at)))
    least = max(levels.max() else 0.0, 0.0)
    limit.level = Decibels.units((100.0 * least + 2.0).floor().to_int() else panic("it's finite"))
  }

  outcome = assess(festival, planning, step)
  expect outcome.plan.can_meet_limits and outcome.remaining.ledger.is_empty()
}
