import random
import ./festival { Level, Limit, Stage }
import ./plain { error }
import ./samples { Building, around_home, east, stage }

fn plan_for(festival: Festival, step: Step = 1) -> Plan {
  propose(festival, Schedule.whole_days(festival), Layout(festival.buildings), step, :always_screen)
}

fn cuts_for(festival: Festival, step: Step = 1) -> List<Cut> { plan_for(festival, step).cuts }

test "a stage that's 10 dB over is cut by 10, and one that's a little more by 11" {
  expect cuts_for(around_home([stage(east(1000.0), 130, 0)], 55)) == [10]
  expect cuts_for(around_home([stage(east(1000.0), 130.01, 0)], 55)) == [11]
}

test "a stage that adds little is spared" {
  (near, far) = (stage(east(50.0), 110, 0), stage(east(1000.0), 105, 0))
  expect cuts_for(around_home([far, near], 55)) == [0, 21]
}

test "a stage that's silent while the limit is exceeded is spared" {
  early = stage(east(1000.0), 119, 0, Hours { from: 600, to: 1080 })
  late = stage(east(1000.0), 125, 0, Hours { from: 1080, to: 1320 })
  expect cuts_for(around_home([early, late], 55)) == [0, 5]
}

test "many stages that each add little share the cut" {
  expect cuts_for(around_home([stage(east(1000.0), 105, 0); 100], 55)) == [Cut(5); 100]
}

test "an excess that can't be cured is lessened, but only by the stages that matter to it" {
  stuck = stage(east(1000.0), 140, 135)
  helpful = stage(east(1000.0), 130, 0)
  slight = stage(east(1000.0), 105, 0)
  expect cuts_for(around_home([stuck, helpful, slight], 55)) == [5, 12, 0]
}

test "a faint stage is cut for a limit that can barely be met, only if all limits can be" {
  var festival = around_home([stage(east(1000.0), 130, 120), stage(east(1000.0), 95, 0)], 55.01)
  expect cuts_for(festival) == [10, 1]

  festival.buildings.push("beside it", :home, east(999.0))
  expect cuts_for(festival) == [10, 0]
}

test "the loudest possible stage, right at a building with the lowest possible limit" {
  expect cuts_for(around_home([stage(east(0.0), 194, 0), stage(east(0.0), 194, 0)], 10))
    == [188, 187]
}

test "a name decides only between stages that are planned equally loud" {
  (loud, names) = (each(Level(120), Level(120.01)), each(["A", "B"], ["B", "A"]))
  first = Stage { ..stage(east(1000.0), 120, 0), name: names[0] }
  second = Stage { ..stage(east(1000.0), loud, 0), name: names[1] }
  is_first_cut_more = loud == 120 and names[0] == "A"
  expect cuts_for(around_home([first, second], 55.6))
    == if is_first_cut_more { [3, 2] } else { [2, 3] }
}

test "in steps, a stage stops at its minimum, even between two clicks" {
  expect cuts_for(around_home([stage(east(1000.0), 130, 117)], 55), step: 3) == [12]

  plan = plan_for(around_home([stage(east(1000.0), 130, 119)], 55), step: 3)
  expect plan.cuts == [11] and plan.can_meet_limits
}

test "in steps, a stage that has less than a step to spare still takes its part" {
  festival = around_home([stage(east(1000.0), 119, 117), stage(east(1000.0), 116, 0)], 55)
  expect cuts_for(festival, step: each(1, 3)) == [2, 0]
}

test "in steps, the loudest possible stage stays within the deepest cut" {
  expect cuts_for(around_home([stage(east(0.0), 194, 0)], 0), step: each(5, 10)) == [194]
}

// How far the plan is over a limit at the worst building and time. It's negative if all are met.
fn worst_excess(festival: Festival, cuts: [Cut]) -> F64 {
  var worst = -F64.infinity()
  for building in samples.buildings_of(festival) {
    for minute in plain.changes(festival) {
      level = plain.level(festival, cuts, building.position, minute)
      worst = max(worst, level - plain.limit_at(festival, building.kind, minute))
    }
  }

  worst
}

fn deepest_cuts(festival: Festival) -> List<Cut> {
  festival.stages.map(each => plain.deepest_cut(each))
}

// Checks rules 1, 4 and 5 by the plain calculation. Returns whether every limit could be met.
fn expect_good_plan(festival: Festival, step: Step = 1) -> Bool {
  expect_good(festival, plan_for(festival, step), step)
}

fn expect_good(festival: Festival, plan: Plan, step: Step) -> Bool {
  Plan { cuts, reasons, can_meet_limits } = plan
  deepest = deepest_cuts(festival)
  least_excess = worst_excess(festival, deepest)
  expect if can_meet_limits { least_excess < error } else { least_excess > 0.0 }
  if least_excess <= 0.0 { expect worst_excess(festival, cuts) < error }

  for building in samples.buildings_of(festival) {
    for minute in plain.changes(festival) {
      quietest = plain.level(festival, deepest, building.position, minute)
      target = max(plain.limit_at(festival, building.kind, minute), quietest + 0.1)
      expect plain.level(festival, cuts, building.position, minute) < target + error
    }
  }

  for index, cut in cuts {
    expect cut % step == 0 or cut == deepest[index]
    expect cut <= deepest[index] and (reasons[index] is none) == (cut == 0)
    reason = reasons[index] else continue
    var louder = copy cuts
    louder[index] = plain.one_step_less(cut, step)

    building = samples.buildings_of(festival)[reason.building]
    level = plain.level(festival, louder, building.position, reason.minute)
    quietest = plain.level(festival, deepest, building.position, reason.minute)
    expect level > plain.limit_at(festival, building.kind, reason.minute)
    if least_excess > error { expect level > quietest + 0.1 - error }
  }

  least_excess <= 0.0
}

test "a plan meets what can be met, and cuts no stage for nothing" (seed: u32) {
  _ = expect_good_plan(samples.random_festival(seed))
}

test "a plan is as good at the extremes" (seed: u32) {
  _ = expect_good_plan(samples.random_extreme(seed, 4, 6))
}

// Whether a stage with this cut takes more than one of `shares` equal shares of the room that some
// building has, above what it would get with every stage at its minimum.
fn takes_over_its_share(
  festival: Festival,
  stage: Size,
  cut: Cut,
  margin: F64,
  shares: Size,
) -> Bool {
  deepest = deepest_cuts(festival)
  samples.buildings_of(festival).any(building => plain.changes(festival).any(minute => {
    quietest = plain.level(festival, deepest, building.position, minute)
    target = max(plain.limit_at(festival, building.kind, minute), quietest + margin)
    room = F64(10).pow((target - error) / 10.0) - F64(10).pow(quietest / 10.0)
    plain.stage_energy(festival.stages[stage], cut, building.position, minute) > room / F64(shares)
  }))
}

test "a stage that keeps within its share everywhere is cut no further" (seed: u32) {
  festival = each(samples.random_festival(seed), samples.random_extreme(seed, 4, 6))
  plan = plan_for(festival)
  expect_spared(festival, plan, festival.stages.size)
}

fn expect_spared(festival: Festival, plan: Plan, shares: Size, step: Step = 1) {
  margin = if plan.can_meet_limits { 0.0 } else { 0.1 }
  for stage, cut in plan.cuts {
    if cut == 0 { continue }
    expect takes_over_its_share(festival, stage, plain.one_step_less(cut, step), margin, shares)
  }
}

test "a plan in steps keeps the same rules, a step at a time" (seed: u32, step: Step) {
  festival = each(samples.random_festival(seed), samples.random_extreme(seed, 4, 6))
  plan = plan_for(festival, step)
  _ = expect_good(festival, plan, step)
  expect_spared(festival, plan, festival.stages.size, step)
}

fn plan_by_period(festival: Festival, strategy: Strategy, step: Step) -> Plan {
  schedule = Schedule.by_period(festival)
  propose(festival, schedule, Layout(festival.buildings), step, strategy)
}

// Checks rules 1, 4 and 5 in each period, and that periods that add little are spared.
fn expect_good_plan_by_period(festival: Festival, strategy: Strategy, step: Step = 1) {
  (plan, parts) = (plan_by_period(festival, strategy, step), plain.by_period(festival))
  _ = expect_good(parts, plan, step)
  expect_spared(parts, plan, festival.stages.size, step)

  for index, (stage, hours) in plain.periods(festival) {
    reason = plan.reasons[index] else continue
    expect plain.is_during(reason.minute, hours)
    for minute in plain.changes(festival).filter(each => plain.is_during(each, hours)) {
      expect not plain.is_below_minimum(festival.stages[stage], plan.cuts[index], minute)
    }
  }
}

test "a plan by periods keeps the same rules, in each period" (seed: u32) {
  expect_good_plan_by_period(
    each(samples.random_festival(seed), samples.random_extreme(seed, 3, 4)),
    :always_screen,
  )
}

test "a plan by periods is as good if it looks first at the wrong building" (seed: u32) {
  festival = each(samples.random_festival(seed), samples.random_town(seed, 3, 20))
  expect_good_plan_by_period(festival, :few_first(Set.of([seed % u32(festival.buildings.count())])))
}

test "a plan by periods and in steps keeps the same rules" (seed: u32, step: Step) {
  festival = each(samples.random_festival(seed), samples.random_extreme(seed, 3, 4))
  expect_good_plan_by_period(
    festival,
    :few_first(Set.of([seed % u32(festival.buildings.count())])),
    step,
  )
}

test "the random festivals include plenty that can meet their limits, and plenty that can't" {
  can_meet = List.filled_by(60, seed => expect_good_plan(samples.random_festival(seed)))
  expect 15 <= can_meet.count(each => each) <= 45
}

fn expect_screen_loses_nothing(festival: Festival, seed: u32) {
  var rng = random.new(seed)
  max_cuts = festival.stages.map(each => each.max_cut())
  (layout, soundscape) = (Layout(festival.buildings), Soundscape(festival.stages, festival.limits))
  timetable = Timetable(Schedule.whole_days(festival).periods)
  targets = Targets(festival, festival.stages, timetable, layout, soundscape, max_cuts)
  everyone = List.filled_by(festival.buildings.count(), index => u32(index))
  expect targets.can_meet_every_limit() == targets.can_meet_limits_at(everyone)

  var trials = [max_cuts.map(_ => Cut(0))].list()
  for shortfall in [194, 10, 2] {
    trials.push(max_cuts.map(most => Cut(most - rng.between(0, min(most, shortfall)))))
  }

  for cuts in trials {
    expect worst_of_each_period(targets.overloads(cuts))
      == worst_of_each_period(targets.overloads_at(everyone, cuts))
  }
}

test "a round picks what it would from all the buildings, whatever the cuts" (seed: u32) {
  expect_screen_loses_nothing(samples.random_town(seed, 16, 400), seed)
}

test "a round picks what it would from all the buildings, at the extremes" (seed: u32) {
  expect_screen_loses_nothing(samples.random_extreme(seed, 16, 300), seed)
}

test "a building may be blamed on a stage that's too faint to be heard in the screen" {
  (stuck, faint) = (stage(east(1000.0), 120, 120), stage(east(-1000.0), 95, 0))
  var festival = around_home([stuck, faint, stage(east(0.0), 40, 0)], 55.01)
  festival.buildings.push("next door", :home, Position { east: 0.0, north: 10.0 })
  expect_screen_loses_nothing(festival, 0)
}

test "a building may be blamed on a stage of many groups that are each too faint for the screen" {
  (stuck, many) = (stage(east(1000.0), 120, 120), samples.stage_in_parts(east(-1000.0), 93, 0, 30))
  var festival = around_home([stuck, many, stage(Position { east: 0.0, north: 4.0 }, 60, 0)], 55.01)
  festival.buildings.push("next door", :home, Position { east: 0.0, north: -6.0 })
  expect_screen_loses_nothing(festival, 0)
}

test "a building may be blamed on a quieter stage, whose hours are only just the worst" {
  (morning, evening) = (Hours { from: 600, to: 720 }, Hours { from: 1080, to: 1200 })
  (quieter, louder) = (stage(east(100.0), 125, 105, morning), stage(east(100.0), 130, 110, evening))
  (stuck, nearby) = (stage(east(100.0), 61, 61, evening), stage(east(0.0), 75, 0, evening))
  var festival = around_home([quieter, louder, stuck, nearby], 45)
  festival.buildings.push("further", :home, east(200.0))
  expect_screen_loses_nothing(festival, 0)
}

test "one building that can't meet its limit is found among many that can" {
  var festival = around_home([stage(east(0.0), 130, 120)], 55)
  festival.buildings = samples.packed(List.filled_by(300, index => Building {
    name: "{index}",
    kind: :home,
    position: east(if index == 200 { 999.0 } else { 1001.0 + F64(index) }),
  }))

  (layout, soundscape) = (Layout(festival.buildings), Soundscape(festival.stages, festival.limits))
  timetable = Timetable(Schedule.whole_days(festival).periods)
  expect not Targets(festival, festival.stages, timetable, layout, soundscape, [Cut(10)])
    .can_meet_every_limit()
  expect Targets(festival, festival.stages, timetable, layout, soundscape, [Cut(11)])
    .can_meet_every_limit()
}

test "one round finds a building's worst time in each period" {
  var festival = around_home(
    [stage(east(1000.0), 130, 0), stage(east(1000.0), 110, 0, Hours { from: 60, to: 120 })],
    55,
  )
  festival.limits.push(Limit { kind: :home, hours: Hours { from: 1320, to: 360 }, level: 45 })
  schedule = Schedule.by_period(festival)
  (layout, soundscape) = (Layout(festival.buildings), Soundscape(schedule.acts, festival.limits))
  timetable = Timetable(schedule.periods)
  targets = Targets(festival, schedule.acts, timetable, layout, soundscape, [Cut(99); 3])
  found = targets.overloads_at([0], [Cut(0); 3])
  expect found.map(each => (each.period, soundscape.slots.starts[each.slot])) == [(1, 60), (0, 360)]
}

test "a round is a repeat only if each of its buildings has been seen in the same slot" {
  var seen = Seen(2, 3)
  rounds: List<List<(Size, Size)>> = [
    [(0, 1)],
    [(0, 1)],
    [(1, 0), (0, 1)],
    [(0, 2)],
    [(1, 0), (0, 2)],
    [(1, 2)],
  ]
  are_new = rounds.map(round => {
    seen.add_all(round.map(((building, slot)) => Overload {
      building,
      slot,
      ratio: 2.0,
      budget: 1.0,
      period: 0,
    }))
  })

  expect are_new == [true, false, true, true, false, true]
}
