// Works out how far each period would have to come down if every other stage were silent.
//
// The limits don't change during a period, so only its worst building matters. Quick bounds rule
// out most of the city, and the period is heard in full in the few blocks that are left.
import parallel
import ./acoustics { Areas, Blend, Tile }
import ./ceiling { most_energy }
import ./disc { Disc }
import ./festival { Festival, Kind, Limit }
import ./hours { Minute }
import ./layout { Layout, Run }
import ./periods { Schedule }
import ./rows { larger }
import ./soundscape { Group, Soundscape, lanes, width }

// Buildings tie if one is less than this many times as far over as the other, which is 0.0001 dB.
const tie_ratio = 1.000023

// A period meets every limit by itself only if it's cut by `decibels` or more.
pub data Need { decibels: Size, worst_at: u32 }

// Has an item for each period, which is none if no building has a limit during it.
// `soundscape` is that of the schedule.
pub fn needs(
  festival: Festival,
  schedule: Schedule,
  layout: Layout,
  soundscape: Soundscape,
) -> List<Need?> {
  positions = festival.buildings.positions
  blocks = layout.runs(lanes).map(run => {
    places = run.buildings.map(building => positions[building])
    Block { run, tile: Tile.new<lanes>(places), disc: Disc.around(places) }
  })

  areas = blocks.chunks(width).map(part => Areas.new<width>(part.map(block => block.disc)))
  city = City { blocks, areas }
  parallel.filled_by(schedule.periods.size, index => {
    groups: List<read Group> =
      soundscape.period_groups[index].map(group => soundscape.groups[group])
    ceilings = ceilings_at(festival.limits, schedule.periods[index].hours.from)
    need_of(city.contenders(groups, ceilings))
  })
}

// For each kind of building, the most energy that meets all of its limits in this minute.
fn ceilings_at(limits: [Limit], minute: Minute) -> List<F64> {
  Kind.all.map(kind => {
    in_force = limits.filter(limit => limit.kind == kind and limit.hours.covers(minute))
    in_force.map(limit => most_energy(limit)).min() else F64.infinity()
  })
}

// A building that gets `ratio` times its ceiling.
data Contender { building: u32, ratio: F64 }

fn need_of(contenders: [Contender]) -> Need? {
  claim (result is none) == contenders.is_empty()

  // It's the fewest decibels that are enough for the worst of them.
  claim if result is some(need) {
    any worst in contenders {
      (every other in contenders { not (other.ratio > worst.ratio) })
        and not is_over(worst.ratio, need.decibels)
        and every fewer in 0..need.decibels { is_over(worst.ratio, fewer) }
    }
  }

  worst = try contenders.max_by(contender => contender.ratio)
  var decibels: Size = 0
  while is_over(worst.ratio, decibels) { decibels += 1 }

  var worst_at = worst.building
  for Contender { building, ratio } in contenders {
    if ratio * tie_ratio >= worst.ratio { worst_at = min(worst_at, building) }
  }

  Need { decibels, worst_at }
}

// This may take more decibels than any `Cut` has.
fn is_over(ratio: F64, decibels: Size) -> Bool { ratio * F64(10).pow(F64(-decibels) / 10.0) > 1.0 }

type Block { run: Run, tile: Tile<lanes>, disc: Disc }

// Each of `areas` has the discs of `width` blocks.
type City { blocks: List<Block>, areas: List<Areas<width>> }

// Lists some buildings that have a limit. They include the worst, and all that tie with it.
simd fn City.contenders(self, groups: [read Group], ceilings: [F64]) -> List<Contender> {
  blends = groups.map(group => Blend(group.emitters, group.disc))

  // The worst ratio is at least `worst`.
  var highs = List<F64>(), worst = 0.0
  for number, areas in @areas {
    var low = [0.0; width], high = [0.0; width]
    for blend in blends {
      estimate = areas.estimate(blend)
      for k in 0..width { low[k] += F64(estimate.low[k]) }
      for k in 0..width { high[k] += F64(estimate.high[k]) }
    }

    for k, block in @blocks.chunk_up_to(number, width) {
      ceiling = ceilings[Int(block.run.kind)]
      worst = larger(low[k] / ceiling, worst)
    }

    highs.extend(high)
  }

  var contenders = List<Contender>()
  for at, block in @blocks {
    ceiling = ceilings[Int(block.run.kind)]
    if not ceiling.is_finite() or highs[at] * tie_ratio < worst * ceiling { continue }

    var energies = [0.0; lanes]
    for group in groups {
      heard = block.tile.hear(group.emitters, :unknown)
      for k in 0..lanes { energies[k] += F64(heard[k]) }
    }

    for k, building in block.run.buildings {
      ratio = energies[k] / ceiling
      if ratio * tie_ratio < worst { continue }
      contenders.push(Contender { building, ratio })
      worst = max(worst, ratio)
    }
  }

  contenders
}
