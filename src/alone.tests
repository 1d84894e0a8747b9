import ./festival { Festival, Level, Position }
import ./plain { error }
import ./samples { around_home, east, stage }

fn needs_of(festival: Festival) -> List<Need?> {
  schedule = Schedule.by_period(festival)
  needs(festival, schedule, Layout(festival.buildings), Soundscape(schedule.acts, festival.limits))
}

fn decibels_of(festival: Festival) -> List<Int> {
  needs_of(festival).map(need => need?.decibels else 0)
}

test "a period that would equal its limit needs no more" {
  levels: List<Level> = [120, 120.01, 130, 130.01]
  stages = levels.map(level => stage(east(1000.0), level, 0))
  expect decibels_of(around_home(stages, 55)) == [0, 1, 10, 11]
}

test "a period may need more decibels than it has, from more speakers than fit in a group" {
  var loudest = stage(east(0.0), 194, 0)
  loudest.speakers = List.filled(1000, loudest.speakers[0])
  expect decibels_of(around_home([loudest], 0)) == [224]
}

test "of buildings that are equally far over, the one that was entered first is the worst" {
  middle = Position { east: 272_100.3, north: 2_101_000.7 }
  var festival = around_home([stage(middle, 120, 0)], 55)
  (first, metres) = (each(0..12), each(3.3, 200.1, 777.7))
  festival.buildings = samples.packed(List.filled_by(300, index => {
    angle = F64(index + first)
    position = Position {
      east: middle.east + metres * angle.sin(),
      north: middle.north + metres * angle.cos(),
    }

    samples.Building { name: "{index}", kind: :home, position }
  }))

  expect needs_of(festival)[0]?.worst_at == 0

  nearer = Position { ..middle, east: middle.east + metres * 0.9999 }
  festival.buildings.push("a little nearer", :home, nearer)
  expect needs_of(festival)[0]?.worst_at == 300
}

fn expect_plain_needs(festival: Festival) {
  found = needs_of(festival)
  for index, part in plain.by_period(festival).stages {
    overs = plain.overs_alone(festival, part)
    most = overs.max() else panic("there's a building")
    decibels = F64(found[index]?.decibels else 0)
    expect most - decibels < 0.001 + error
    expect decibels == 0.0 or most - (decibels - 1.0) > 0.001 - error
    expect if found[index] is some(need) {
      overs[need.worst_at] > most - error
    } else {
      not most.is_finite()
    }
  }
}

test "each period needs what the plain calculation says" (seed: u32) {
  expect_plain_needs(each(samples.random_festival(seed), samples.random_extreme(seed, 2, 200)))
}

test "the bounds lose no period's worst building, among thousands" {
  set_time_limit(120s)
  seed = each(1..5)
  expect_plain_needs(
    each(samples.random_town(seed, 4, 4000), samples.random_extreme(seed, 2, 3000))
  )
}
