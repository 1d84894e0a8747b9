import ./hours { Hours }
import ./ledger { Contributor }
import ./plain { error }
import ./samples { around_home, east, stage }

fn listed_with(festival: Festival, cuts: [Cut]) -> List<Excess> {
  found =
    find(festival, Layout(festival.buildings), Soundscape(festival.stages, festival.limits), [cuts])
  samples.read_all(found[0].ledger)
}

fn as_planned(festival: Festival) -> List<Excess> {
  listed_with(festival, festival.stages.map(_ => Cut(0)))
}

fn shares(excess: Excess) -> Text {
  excess.contributors
    .map(each => "{each.period}:{(F64(each.percent) / 100.0).to_fixed(2)}")
    .join(" ")
}

test "a level that equals its limit meets it" {
  stages = [stage(east(1000.0), 120, 0)]
  expect as_planned(around_home(stages, 55)).is_empty()
  expect as_planned(around_home(stages, 54.99)).size == 1
}

test "two stages that each meet a limit are over it while both play" {
  early = stage(east(1000.0), 118, 0, Hours { from: 1080, to: 1260 })
  late = stage(east(-1000.0), 119, 0, Hours { from: 1200, to: 60 })
  [excess] = as_planned(around_home([early, late], 55)) else panic("expected one excess")
  expect excess.hours == [Hours { from: 1200, to: 1260 }] and excess.loudest_at == 1200
  expect excess.level.to_fixed(1) == "56.5"
  expect shares(excess) == "1:0.56 0:0.44"
}

test "a stage that starts as another stops isn't added to it" {
  early = stage(east(1000.0), 119, 0, Hours { from: 1080, to: 1200 })
  late = stage(east(-1000.0), 119, 0, Hours { from: 1200, to: 1080 })
  expect as_planned(around_home([early, late], 55)).is_empty()
}

test "one minute past the start of a limit is an excess" {
  var festival = around_home([stage(east(10.0), 100, 0, Hours { from: 1080, to: 1321 })], 45)
  festival.limits[0].hours = Hours { from: 1320, to: 360 }
  expect as_planned(festival).map(excess => excess.hours) == [[Hours { from: 1320, to: 1321 }]]
}

test "at most three stages are named, and a small one only if it's the loudest" {
  (loud, quiet) = (stage(east(10.0), 100, 0), stage(east(10.0), 80, 0))
  expect shares(as_planned(around_home([quiet, loud], 55))[0]) == "1:0.99"
  expect shares(as_planned(around_home([loud; 4], 55))[0]) == "0:0.25 1:0.25 2:0.25"
  expect shares(as_planned(around_home([loud; 50], 55))[0]) == "0:0.02"
}

test "a stage is named for all of its groups, though each brings too little by itself" {
  stages = [stage(east(1000.0), 120, 0), samples.stage_in_parts(east(1000.0), 103, 0, 10)]
  expect shares(as_planned(around_home(stages, 55))[0]) == "0:0.83 1:0.17"
}

test "the list agrees with the plain calculation" (seed: u32, small_cuts: [u8; 6]) {
  festival = samples.random_festival(seed)
  cuts = small_cuts.map(cut => Cut(cut % 20))
  excesses = listed_with(festival, cuts)

  for building_index, building in samples.buildings_of(festival) {
    levels = samples.changes.map(minute => plain.level(festival, cuts, building.position, minute))
    for limit_index, limit in festival.limits {
      listed =
        excesses.filter(each => each.building == building_index and each.limit == limit_index)
      expect listed.size <= 1

      for at, minute in samples.changes {
        applies = limit.kind == building.kind and plain.is_during(minute, limit.hours)
        over_by = levels[at] - plain.number(limit.level)
        if listed.any(each => each.hours.any(span => plain.is_during(minute, span))) {
          expect applies and over_by > 0.0 and levels[at] < listed[0].level + error
        } else {
          expect not applies or over_by < error
        }
      }
    }
  }

  for excess in excesses {
    (place, minute) = (festival.buildings.positions[excess.building], excess.loudest_at)
    level = plain.level(festival, cuts, place, minute)
    expect excess.level.is_near(level, error)
    expect excess.hours.any(span => plain.is_during(minute, span))
    for Contributor { period: index, percent } in excess.contributors {
      energy = plain.stage_energy(festival.stages[index], cuts[index], place, minute)
      share = energy / F64(10).pow(level / 10.0)
      expect F64(percent).is_near(100.0 * share, 0.5 + 0.1)  // It's rounded to a whole number.
    }
  }
}
