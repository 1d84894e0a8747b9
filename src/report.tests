// Checks rules of the whole report on random festivals.
import random
import ./assessment { Planning, assess }
import ./festival { Step }
import ./hours { Hours, minutes_per_day, parse_clock }
import ./plain
import ./samples

pub fn report_text(festival: Festival, outcome: Outcome) -> Text {
  var printed = ""
  with_pieces(festival, outcome, pieces => {
    for piece in pieces { printed.add(piece.bytes().utf8_lossy()) }
  })

  printed
}

// The hours in which a report says that a kind of building has no limit.
fn hours_named(printed: Str, kind: Kind) -> List<Hours> {
  (start, end) = ("No {kind.name} limit covers ", ", when speakers play.")
  lists = printed.lines().filter_map(line => line.strip_prefix(start)?.strip_suffix(end))
  lists.flat_map(list => list.split(',').map(span => {
    times = span.split('-').filter_map(time => parse_clock(time))
    Hours { from: times[0], to: times[1] }
  }))
}

test "a minute is named just if speakers play then, and a building has no limit" (seed: u32) {
  festival = each(samples.random_festival(seed), samples.random_extreme(seed, 3, 4))
  outcome = assess(festival, each(Planning.all), 1)
  printed = report_text(festival, outcome)
  for kind in Kind.all {
    named = hours_named(printed, kind)
    for minute in 0..minutes_per_day {
      expect named.any(span => plain.is_during(minute, span))
        == plain.is_unchecked(festival, kind, minute)
    }
  }
}

// The summary, the rows of the reductions in any order, and each remaining level to its last bit.
fn results_of(festival: Festival, planning: Planning, step: Step) -> (Text, List<Text>, List<F64>) {
  outcome = assess(festival, planning, step)
  sections = report_text(festival, outcome).split_text("\n\n").map(each => "{each}")
  levels = samples.read_all(outcome.remaining.ledger).map(each => each.level)
  (sections[0], sections[2].lines().map(line => "{line}").sorted(), levels)
}

test "the order of the stages changes no reduction, and no level" (seed: u32, coarse: Step) {
  set_time_limit(120s)
  festival = each(
    samples.random_town(seed, 12, 40),
    samples.random_extreme(seed, 5, 10),
    samples.random_grid(seed, 10),
  )

  var shuffled = copy festival, rng = random.new(seed)
  rng.shuffle(edit shuffled.stages)
  (planning, step) = (each(Planning.all), each(Step(1), coarse))
  expect results_of(shuffled, planning, step) == results_of(festival, planning, step)
}

test "the predicted excesses are the same by period" (seed: u32) {
  festival = each(samples.random_town(seed, 8, 40), samples.random_extreme(seed, 4, 20))
  sections = [assess(festival, :whole_days, step: 1), assess(festival, :by_period, step: 1)].map(
    outcome => {
      "{report_text(festival, outcome).split_text("\n\n").list()[1]}"
    }
  )

  expect sections[0] == sections[1]
}

test "the step changes neither the predicted excesses nor the periods that are too loud alone" (
  seed: u32,
  step: Step,
) {
  festival = each(samples.random_festival(seed), samples.random_extreme(seed, 3, 10))
  (fine, coarse) = (sections_by_period(festival, 1), sections_by_period(festival, step))
  expect (fine[1], fine[4]) == (coarse[1], coarse[4])
}

fn sections_by_period(festival: Festival, step: Step) -> List<Text> {
  report_text(festival, assess(festival, :by_period, step)).split_text("\n\n").map(each => "{each}")
}
