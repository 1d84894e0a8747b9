// Compares the sound in each slot of the day with a limit.
import masks
import ./acoustics { energy_of }
import ./contributors { Peaks }
import ./festival { Limit }
import ./hours { Hours, Slots, is_covered, minutes_per_day }
import ./rows { larger, smaller, whole }
import ./soundscape { Setting, Totals, width }

// A level may be this many times a limit's energy, which is 0.001 dB more, and still meet it.
// Otherwise rounding would decide whether a level that equals its limit is an excess.
const tie_margin = 1.00023

// A limit, as the most energy that meets it, and whether it holds in each slot.
pub data Ceiling { energy: F64, applies: List<Bool> }

pub fn Ceiling.new(limit: Limit, slots: Slots) -> Ceiling {
  Ceiling {
    energy: energy_of(limit.level) * tie_margin,
    applies: slots.starts.map(start => limit.hours.covers(start)),
  }
}

pub data Breach { hours: List<Hours>, loudest_slot: Size }

// Compares one building's energy in each slot with a limit.
pub fn Ceiling.breach(self, slots: Slots, energies: [F64]) -> Breach? {
  require energies.size == slots.starts.size, @applies.size == energies.size

  // A minute is reported exactly if the limit holds then, and the sound is above it.
  claim every slot, start in slots.starts {
    every minute in start..slots.boundary(slot + 1) {
      (result is some(breach) and is_covered(breach.hours, minute))
        == (@applies[slot] and energies[slot] > @energy)
    }
  }

  is_over = List.filled_by(energies.size, slot => @applies[slot] and energies[slot] > @energy)
  var loudest_slot = try is_over.find(true)
  for slot, energy in energies {
    if is_over[slot] and energy > energies[loudest_slot] { loudest_slot = slot }
  }

  Breach { hours: slots.hours_of(is_over), loudest_slot }
}

// A ceiling, made ready to be compared with many buildings at once. `limit` is its number.
pub type Watch { pub readonly limit: Size, pub readonly ceiling: Ceiling, steps: List<Step> }

// A slot in which the limit holds. `from` and `to` run on past 24:00 if the limit does.
data Step { slot: Size, minute: F64, from: F64, to: F64 }

pub fn Watch.new(index: Size, limit: Limit, slots: Slots) -> Watch {
  ceiling = Ceiling(limit, slots)
  var steps = List<Step>()
  for slot, start in slots.starts {
    if not ceiling.applies[slot] { continue }
    day = if start < limit.hours.from { minutes_per_day } else { 0 }
    (from, to) = (F64(day + start), F64(day + slots.boundary(slot + 1)))
    steps.push(Step { slot, minute: F64(start), from, to })
  }

  Watch { limit: index, ceiling, steps }
}

// In each of `lanes_over`, the sound is over for `minutes` in all, between `from` and `to`.
pub type Scan {
  pub readonly lanes_over: u16,
  pub readonly peaks: Peaks,
  from: Totals,
  to: Totals,
  minutes: Totals,
}

pub simd fn Watch.scan(self, slots: [[Totals; 2]], set: Setting) -> Scan {
  most = @ceiling.energy
  var loudest = [most; width], loudest_at = [0.0; width]
  var from = [F64.infinity(); width], to = [0.0; width], minutes = [0.0; width]
  for step in @steps {
    (energies, length) = (slots[step.slot][set], step.to - step.from)
    for k in 0..width {
      loudest_at[k] = if energies[k] > loudest[k] { step.minute } else { loudest_at[k] }
    }

    for k in 0..width { loudest[k] = larger(energies[k], loudest[k]) }
    for k in 0..width {
      from[k] = if energies[k] > most { smaller(from[k], step.from) } else { from[k] }
    }

    for k in 0..width {
      to[k] = if energies[k] > most { larger(to[k], step.to) } else { to[k] }
    }

    for k in 0..width {
      minutes[k] = if energies[k] > most { minutes[k] + length } else { minutes[k] }
    }
  }

  lanes_over = masks.bitmask_x16(k => minutes[k] > 0.0)
  Scan { lanes_over, peaks: Peaks { minutes: loudest_at, energies: loudest }, from, to, minutes }
}

// The hours that are over in one of `lanes_over`, if they have no gap. Otherwise ask `breach`.
pub inline fn Scan.single_span(self, lane: masks.Lane16) -> Hours? {
  if @to[lane] - @from[lane] != @minutes[lane] { return none }
  (from, to) = (whole(@from[lane]), whole(@to[lane]))
  Hours {
    from: from % minutes_per_day,
    to: if to > minutes_per_day { to - minutes_per_day } else { to },
  }
}
