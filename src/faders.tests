import random
import ./hours { Hours, all_day }
import ./periods { Period }
import ./plain

// Each cut, and the budget that needs it.
data Balanced { cuts: List<Cut>, needed_for: List<Size?> }

fn balanced_by(
  timetable: Timetable,
  max_cuts: List<Cut>,
  budgets: [Budget],
  step: Step = 1,
) -> Balanced {
  var faders = Faders(timetable, max_cuts, step)
  for budget in budgets {
    faders.add_budgets([budget])
    faders.balance()
  }

  needed_for = List.filled_by(faders.cuts.size, period => {
    if faders.cuts[period] == 0 { return none }
    faders.broken_by_raising(period)
  })

  Balanced { cuts: faders.cuts, needed_for }
}

// Each stage has one period, for the whole day.
fn balanced(max_cuts: List<Cut>, budgets: [(List<F64>, F64)], step: Step = 1) -> Balanced {
  timetable = Timetable(List.filled_by(max_cuts.size, stage => Period { stage, hours: all_day }))
  all = budgets.map(((planned, energy)) => Budget { lineup: 0, planned, energy })
  balanced_by(timetable, max_cuts, all, step)
}

test "nothing is cut when everything fits" {
  expect balanced([50, 50], [([40.0, 50.0], 100.0)]).cuts == [0, 0]
}

test "the loud stage is cut, and the quiet ones are spared" {
  expect balanced([50, 50, 50], [([1.0, 1000.0, 10.0], 100.0)]).cuts == [0, 11, 0]
}

test "equal stages share the cut, to within a decibel" {
  expect balanced([50, 50, 50], [([100.0, 100.0, 100.0], 100.0)]).cuts == [5, 5, 5]
  expect balanced([50, 50, 50], [([100.0, 100.0, 100.0], 110.0)]).cuts == [5, 5, 4]
}

test "a stage that's at its minimum leaves the rest to the others" {
  expect balanced([0, 50], [([1000.0, 100.0], 11.0)]).cuts == [0, 10]
}

test "a cut that a later one makes needless is given back" {
  shared = ([80.0, 70.0], 100.0)
  expect balanced([50, 50], [shared]).cuts == [2, 2]
  faders = balanced([50, 50], [shared, ([0.0, 70.0], 8.0)])
  expect faders.cuts == [0, 10] and faders.needed_for[1] == 1
}

test "in steps, one stage's last step can leave room for another" {
  expect balanced([60, 60, 60], [([100.0, 100.0, 100.0], 100.0)], step: 4).cuts == [8, 4, 4]
}

test "a step that a later one makes needless is given back" {
  shared = ([80.0, 70.0], 100.0)
  expect balanced([60, 60], [shared], step: 2).cuts == [2, 2]
  expect balanced([60, 60], [shared, ([0.0, 70.0], 12.0)], step: 2).cuts == [0, 8]
}

test "a short step that a later one makes needless is given back to the last whole one" {
  shared = ([100.0, 100.0], 14.0)
  expect balanced([7, 60], [shared], step: 5).cuts == [7, 10]
  expect balanced([7, 60], [shared, ([0.0, 100.0], 2.0)], step: 5).cuts == [5, 20]
}

test "a period is cut only for the budgets in its hours" {
  (day, night) = (Hours { from: 360, to: 1320 }, Hours { from: 1320, to: 360 })
  timetable = Timetable([
    Period { stage: 0, hours: day },
    Period { stage: 0, hours: night },
    Period { stage: 1, hours: all_day },
  ])
  budgets = [(0, 900.0), (720, 180.0), (1380, 1800.0), (600, 10.0)].map(((minute, energy)) => {
    Budget { lineup: timetable.lineup_at(minute), planned: [energy, 1.0], energy: 100.0 }
  })

  expect balanced_by(timetable, [50, 50, 50], budgets)
    == Balanced { cuts: [3, 13, 0], needed_for: [1, 2, none] }
}

test "every budget holds, and no stage is cut more than it must be" (
  seed: u32,
  max_cuts: [Cut; 5],
  coarse: Step,
) {
  step: Step = each(1, coarse)
  var rng = random.new(seed)
  decades = rng.choice([1.0, 4.0, 25.0]) else panic("there are choices")
  budgets = List.filled_by(rng.between(1, 8), _ => {
    (List.filled_by(5, _ => F64(10).pow(decades * rng.float())), F64(10).pow(rng.float()))
  })

  cuts = balanced(max_cuts.list(), budgets, step).cuts
  expect fits(cuts, max_cuts, budgets, 1.0 + 1e-9)
  for stage, cut in cuts {
    expect cut == max_cuts[stage] or (cut < max_cuts[stage] and cut % step == 0)
    if cut == 0 { continue }
    var louder = copy cuts
    louder[stage] = plain.one_step_less(cut, step)
    expect not fits(louder, max_cuts, budgets, 1.0 - 1e-9)
  }
}

fn fits(cuts: [Cut], max_cuts: [Cut], budgets: [(List<F64>, F64)], margin: F64) -> Bool {
  budgets.all(((energies, budget)) => {
    var used = 0.0
    for stage, energy in energies {
      now = F64(10).pow(F64(-cuts[stage]) / 10.0)
      used += energy * (now - F64(10).pow(F64(-max_cuts[stage]) / 10.0))
    }

    used <= budget * margin
  })
}
