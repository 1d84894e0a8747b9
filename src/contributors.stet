// Chooses the periods that an excess names. A stage is in at most one period at any minute, so no
// stage is named twice.
import masks
import math
import ./festival { Cut }
import ./ledger { Contributor }
import ./rows { doubles, row, whole }
import ./soundscape { Heard, Soundscape, Totals, gain, width }

const max_contributors = 3
const min_share = 0.05

// A period with less than this share is passed over. It leaves room for rounding.
pub const min_candidate_share = 0.049

// The loudest few periods, loudest first. The first is named however small its share is.
pub fn main_contributors(planned: [F64], cuts: [Cut]) -> List<Contributor> {
  var energies = List.filled_by(planned.size, period => planned[period] * gain(cuts[period]))
  total = math.sum(energies)

  var contributors = List<Contributor>()
  for rank in 0..max_contributors {
    period = energies.find_max_by(energy => energy) else break
    share = energies[period] / total
    if rank > 0 and share < min_share { break }
    percent = (100.0 * share).round().to_int() else panic("a share is finite")
    contributors.push(Contributor { period, percent })
    energies[period] = 0.0
  }

  contributors
}

// The main contributors at each place, found together. Those of the places in `is_doubtful` have to
// come from `main_contributors`: either no period stands out, or a share is so near a tie that it
// matters in which order the total was added.
pub type Podium {
  periods: [Totals; max_contributors],
  percents: [Totals; max_contributors],  // This is 0 for a period that isn't named.
  is_doubtful: u16,
}

// Each place has its own minute, and the total energy there then.
pub data Peaks { minutes: Totals, energies: Totals }

// `heard` has to count as loud whatever brings `min_candidate_share` of a peak.
pub simd fn Podium.new(soundscape: Soundscape, heard: Heard, cuts: [Cut], peaks: Peaks) -> Podium {
  least = row<width>(k => F32(peaks.energies[k] * min_candidate_share))
  var last_period = -1
  var loudest = [[0.0; width]; max_contributors], named = [[0.0; width]; max_contributors]
  for group in heard.loud_groups {
    period = soundscape.groups[group].period
    left = gain(cuts[period])
    if period == last_period or not soundscape.is_loud(heard, group, left, least) { continue }
    last_period = period

    planned = soundscape.period_energies(heard, period, peaks.minutes)
    var energy = doubles<width>(k => planned[k] * left), number = [F64(period); width]

    // It goes in ahead of the first that's quieter, and the rest move down.
    entering = energy
    for rank in 0..max_contributors {
      (held, held_number) = (loudest[rank], named[rank])
      loudest[rank] = doubles<width>(k => if entering[k] > held[k] { energy[k] } else { held[k] })
      named[rank] =
        doubles<width>(k => if entering[k] > held[k] { number[k] } else { held_number[k] })
      energy = doubles<width>(k => if entering[k] > held[k] { held[k] } else { energy[k] })
      number = doubles<width>(k => if entering[k] > held[k] { held_number[k] } else { number[k] })
    }
  }

  var podium = Podium { periods: named, percents: loudest, is_doubtful: 0 }
  to_percent = doubles<width>(k => 100.0 / peaks.energies[k])
  for rank in 0..max_contributors {
    exact = doubles<width>(k => loudest[rank][k] * to_percent[k])
    rounded = doubles<width>(k => (exact[k] + 0.5).floor())
    podium.percents[rank] =
      doubles<width>(k => if exact[k] < 100.0 * min_share { 0.0 } else { rounded[k] })
    podium.is_doubtful |= masks.bitmask_x16(k => (exact[k] - rounded[k]).abs() > 0.5 - 1e-6)
    podium.is_doubtful |= masks.bitmask_x16(k => (exact[k] - 100.0 * min_share).abs() < 1e-6)
  }

  podium.is_doubtful |= masks.bitmask_x16(k => podium.percents[0][k] == 0.0)
  podium
}

// Replaces `named` with one place's main contributors, unless they're in doubt.
pub inline fn Podium.read(self, lane: masks.Lane16, edit named: List<Contributor>) -> Bool {
  if (@is_doubtful >> lane) & 1 == 1 { return false }

  named.clear()
  for rank in 0..max_contributors {
    percent = whole(@percents[rank][lane])
    if percent == 0 { break }
    named.push(Contributor { period: whole(@periods[rank][lane]), percent })
  }

  true
}
