import ./hours { all_day }
import ./plain
import ./samples

fn stage_with(minimum: Level, levels: [Level]) -> Stage {
  speakers = levels.map(level => Speaker {
    position: Position { east: 0.0, north: 0.0 },
    direction: none,
    level,
    hours: all_day,
  })

  Stage { name: "stage", minimum, speakers }
}

test "a stage can go down until its loudest speaker reaches the minimum" {
  expect stage_with(90, [80, 100, 95]).max_cut() == 10
}

test "a part of a decibel above the minimum can't be cut" {
  expect stage_with(90.01, [100]).max_cut() == 9
  expect stage_with(90, [90.99]).max_cut() == 0
}

test "a stage that's planned below its minimum is left alone" {
  expect stage_with(90, [70]).max_cut() == 0
}

test "a stage can go down until it would be below its minimum in some minute" (seed: u32) {
  festival = each(samples.random_festival(seed), samples.random_extreme(seed, 6, 1))
  day = List.filled_by(1440, minute => minute)
  for stage in festival.stages {
    cut = stage.max_cut()
    expect cut == 0 or not day.any(minute => plain.is_below_minimum(stage, cut, minute))
    expect day.any(minute => plain.is_below_minimum(stage, cut + 1, minute))
  }
}
