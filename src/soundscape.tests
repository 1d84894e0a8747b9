import ./acoustics { decibels_of }
import ./festival { Festival }
import ./hours { all_day }
import ./periods { Schedule }
import ./plain { error }
import ./samples { around_home, east, stage }

// Returns the level in each slot, for each building.
fn levels(festival: Festival, cuts: [Cut]) -> List<List<F64>> {
  soundscape = Soundscape(festival.stages, festival.limits)
  soundscape.survey(festival.buildings.positions, heard => {
    mix = soundscape.mix(heard, soundscape.settings(cuts))
    List.filled_by(heard.count, lane => mix.slots().map(totals => decibels_of(totals[lane])))
  })
}

fn expect_plain_levels(festival: Festival, cuts: [Cut], minutes: [Minute]) {
  (starts, found) =
    (Soundscape(festival.stages, festival.limits).slots.starts, levels(festival, cuts))
  expect found.size == festival.buildings.count()
  for index, building in samples.buildings_of(festival) {
    for minute in minutes {
      level = found[index][starts.count(start => start <= minute) - 1]
      expected = plain.level(festival, cuts, building.position, minute)
      expect level == expected or level.is_near(expected, error)
    }
  }
}

test "every building's level matches the plain calculation" (seed: u32, cuts: [Cut; 6]) {
  expect_plain_levels(samples.random_festival(seed), cuts, samples.changes + [359, 1319, 1438])
}

test "levels match the plain calculation at the extremes" (seed: u32, cuts: [Cut; 6]) {
  festival = samples.random_extreme(seed, 6, 20)
  expect_plain_levels(festival, cuts, plain.changes(festival))
}

test "each stage's part matches the plain calculation" (seed: u32) {
  festival = samples.random_festival(seed)
  (soundscape, place) =
    (Soundscape(festival.stages, festival.limits), festival.buildings.positions[0])
  for slot, minute in soundscape.slots.starts {
    parts =
      soundscape.survey([east(0.0), place], heard => soundscape.energy_per_period(heard, 1, slot))
    for index, each_stage in festival.stages {
      expected = plain.stage_energy(each_stage, 0, place, minute)
      expect parts[index].is_near(expected, expected * 1e-4)
    }
  }
}

test "a quiet stage isn't lost when a very loud one stops" {
  loud = stage(east(0.0), 194, 0, Hours { from: 0, to: 600 })
  expect_plain_levels(around_home([loud, stage(east(1000.0), 60, 0)], 55), [0, 0], [599, 600])
}

test "every minute may be a slot of its own" {
  stages = List.filled_by(720, i => {
    stage(east(F64(i)), 100, 0, Hours { from: 2 * i, to: (2 * i + 301) % 1440 })
  })

  festival = around_home(stages, 55)
  expect Soundscape(festival.stages, festival.limits).slots.starts.size == 1440
  expect_plain_levels(festival, List.filled(720, 0), List.filled_by(131, i => 11 * i))
}

test "a stage may have more speakers than fit in a group" {
  var large = stage(east(10.0), 100, 0)
  large.speakers = List.filled(3 * max_group_size + 1, large.speakers[0])
  expect_plain_levels(around_home([large], 55), [0], [0])
}

test "hearing a speaker once for all of its periods changes no bit of any level" (seed: u32) {
  var festival = samples.random_extreme(seed, 4, 150)
  for edit each_stage in festival.stages {
    for edit speaker in each_stage.speakers { speaker.hours = all_day }
  }

  festival.limits[0].hours = Hours { from: 1, to: 2 }
  festival.limits[1].hours = Hours { from: 3, to: 4 }
  shared = Soundscape(Schedule.by_period(festival).acts, festival.limits)
  expect shared.sources is not none

  rows = [shared, Soundscape { ..shared, sources: none }].map(soundscape => {
    soundscape.survey(festival.buildings.positions, heard => copy heard.groups)
  })

  expect rows[0] == rows[1]
}
