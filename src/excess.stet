// Finds where and when a limit is exceeded, and which stages are behind it.
import math
import ./acoustics { decibels_of, energy_of }
import ./festival { Cut, Festival, Limit }
import ./hours { Hours, Slots, is_covered }
import ./ledger { Contributor, Draft, Excess, Ledger }
import ./soundscape { Soundscape, gain }

// A level may be this many times a limit's energy, which is 0.001 dB more, and still meet it.
// Otherwise rounding would decide whether a level that equals its limit is an excess.
const tie_margin = 1.00023

const max_contributors = 3
const min_contributor_share = 0.05

// `is_listed` says for each building whether the ledger has an excess of it.
pub data Findings { ledger: Ledger, is_listed: List<Bool> }

// A limit, as the most energy that meets it, and whether it holds in each slot.
pub data Ceiling { energy: F64, applies: List<Bool> }

pub fn Ceiling.new(limit: Limit, slots: Slots) -> Ceiling {
  Ceiling {
    energy: energy_of(limit.level) * tie_margin,
    applies: slots.starts.map(start => limit.hours.covers(start)),
  }
}

// Lists every excess that there is with these cuts.
pub fn find(festival: Festival, soundscape: Soundscape, cuts: [Cut]) -> Findings {
  slots = soundscape.slots
  ceilings = festival.limits.map(limit => Ceiling(limit, slots))
  excesses = soundscape.survey(festival.buildings.positions, heard => {
    totals = soundscape.mix(heard, cuts)
    var excesses = List<Excess>()
    for lane in 0..heard.count {
      building = heard.first + lane
      energies = totals.map(total => total[lane])
      for limit, ceiling in ceilings {
        if festival.limits[limit].kind != festival.buildings.kinds[building] { continue }
        Breach { hours, loudest_slot } = ceiling.breach(slots, energies) else continue
        excesses.push(Excess {
          building: u32(building),
          limit,
          hours,
          loudest_at: slots.starts[loudest_slot],
          level: decibels_of(energies[loudest_slot]),
          contributors: main_contributors(soundscape.by_stage(heard, lane, loudest_slot), cuts),
        })
      }
    }

    excesses
  })

  var is_listed = List.filled(festival.buildings.count(), false)
  batches = excesses.chunks(1024).map(part => {
    var draft = Draft(festival.limits)
    for excess in part {
      draft.add(excess)
      is_listed[excess.building] = true
    }

    draft.finish()
  })

  Findings { ledger: Ledger(festival.limits, batches), is_listed }
}

data Breach { hours: List<Hours>, loudest_slot: Size }

// Compares one building's energy in each slot with a limit.
fn Ceiling.breach(self, slots: Slots, energies: [F64]) -> Breach? {
  require energies.size == slots.starts.size, @applies.size == energies.size

  // A minute is reported exactly if the limit holds then, and the sound is above it.
  claim every slot, start in slots.starts {
    every minute in start..slots.boundary(slot + 1) {
      (result is some(breach) and is_covered(breach.hours, minute))
        == (@applies[slot] and energies[slot] > @energy)
    }
  }

  is_over = List.filled_by(energies.size, slot => @applies[slot] and energies[slot] > @energy)
  var loudest_slot = try is_over.find(true)
  for slot, energy in energies {
    if is_over[slot] and energy > energies[loudest_slot] { loudest_slot = slot }
  }

  Breach { hours: slots.hours_of(is_over), loudest_slot }
}

// The loudest few stages, loudest first. The first is named however small its share is.
fn main_contributors(planned: [F64], cuts: [Cut]) -> List<Contributor> {
  var energies = List.filled_by(planned.size, stage => planned[stage] * gain(cuts[stage]))
  total = math.sum(energies)

  var contributors = List<Contributor>()
  for rank in 0..max_contributors {
    stage = energies.find_max_by(energy => energy) else break
    share = energies[stage] / total
    if rank > 0 and share < min_contributor_share { break }
    contributors.push(Contributor {
      stage,
      percent: (100.0 * share).round().to_int() else panic("a share is finite"),
    })

    energies[stage] = 0.0
  }

  contributors
}
