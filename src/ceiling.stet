// Compares the sound in each slot of the day with a limit.
import masks
import ./acoustics { energy_of }
import ./contributors { Peaks }
import ./festival { Limit }
import ./hours { Hours, Slots, is_covered }
import ./rows { larger }
import ./soundscape { Totals, width }

// A level may be this many times a limit's energy, which is 0.001 dB more, and still meet it.
// Otherwise rounding would decide whether a level that equals its limit is an excess.
const tie_margin = 1.00023

// A limit, as the most energy that meets it, and whether it holds in each slot.
pub data Ceiling { energy: F64, applies: List<Bool> }

pub fn most_energy(limit: Limit) -> F64 { energy_of(limit.level) * tie_margin }

// Whether it stands for this limit, at every minute of the day.
pub spec fn Ceiling.is_of(self, limit: Limit, slots: Slots) -> Bool {
  identical(@energy, most_energy(limit))
    and @applies.size == slots.starts.size
    and every slot, start in slots.starts {
      every minute in start..slots.boundary(slot + 1) {
        @applies[slot] == limit.hours.covers(minute)
      }
    }
}

pub fn Ceiling.new(limit: Limit, slots: Slots) -> Ceiling {
  claim if slots.fit(limit.hours) { result.is_of(limit, slots) }

  Ceiling {
    energy: most_energy(limit),
    applies: slots.starts.map(start => limit.hours.covers(start)),
  }
}

pub data Breach { hours: List<Hours>, loudest_slot: Size }

// Compares one building's energy in each slot with a limit.
pub fn Ceiling.breach(self, slots: Slots, energies: [F64]) -> Breach? {
  require energies.size == slots.starts.size, @applies.size == energies.size

  // A minute is reported exactly if the limit holds then, and the sound is above it.
  claim every slot, start in slots.starts {
    every minute in start..slots.boundary(slot + 1) {
      (result is some(breach) and is_covered(breach.hours, minute))
        == (@applies[slot] and energies[slot] > @energy)
    }
  }

  is_over = List.filled_by(energies.size, slot => @applies[slot] and energies[slot] > @energy)
  var loudest_slot = try is_over.find(true)
  for slot, energy in energies {
    if is_over[slot] and energy > energies[loudest_slot] { loudest_slot = slot }
  }

  Breach { hours: slots.hours_of(is_over), loudest_slot }
}

// A ceiling, made ready to be compared with many buildings at once. Its hours start at
// `first_slot`.
pub type Watch { pub readonly ceiling: Ceiling, first_slot: Size }
  claim @first_slot < @ceiling.applies.size

pub fn Watch.new(limit: Limit, slots: Slots) -> Watch {
  claim if slots.fit(limit.hours) { result.ceiling.is_of(limit, slots) }

  first_slot = slots.starts.find(limit.hours.from) else panic("a limit starts with a slot")
  Watch { ceiling: Ceiling(limit, slots), first_slot }
}

// A scan goes round the clock from the start of the limit's hours, a slot at each tick. Ticks are
// numbered as the slots are, except that they count on past midnight.
inline fn slot_at(tick: Int, slot_count: Size) -> Int {
  if tick < slot_count { tick } else { tick - slot_count }
}

// The comparison of some buildings with a limit. `totals` has their sound in each slot.
pub type Scan {
  pub readonly watch: read Watch,
  pub readonly totals: [Totals],
  pub readonly lanes_over: u16,
  pub readonly peaks: Peaks,
  spells: Spells,
}
  claim @totals.size == @watch.ceiling.applies.size
  // A lane is marked exactly if it's over in some slot.
  claim every lane in 0..width {
    ((@lanes_over >> lane) & 1 == 1)
      == any slot in 0..@totals.size { @watch.is_over(@totals, slot, lane) }
  }
  claim every lane in 0..width {
    @spells.is_right(@watch, @totals, lane, @watch.first_slot + @totals.size)
  }

// Whether the limit holds in a slot, and one lane's sound is above it then.
pub spec fn Watch.is_over(self, totals: [Totals], slot: Int, lane: Int) -> Bool {
  0 <= slot < min(totals.size, @ceiling.applies.size)
    and 0 <= lane < width
    and @ceiling.applies[slot]
    and totals[slot][lane] > @ceiling.energy
}

// Each lane is first over at tick `first`. Its latest unbroken spell is from tick `from` up to
// `to`. They're all -1 in a lane that's never over.
data Spells { first: [Int; width], from: [Int; width], to: [Int; width] }

// Whether that's true of one lane, in the ticks before `end`.
spec fn Spells.is_right(
  self,
  watch: Watch,
  totals: [Totals],
  lane: masks.Lane16,
  end: Int,
) -> Bool {
  (first, from, to) = (@first[lane], @from[lane], @to[lane])
  (if first < 0 { from < 0 and to < 0 } else { watch.first_slot <= first <= from < to <= end })
    and (first < 0
      or watch.is_over(totals, if first < totals.size { first } else { first - totals.size }, lane))
    and every slot in 0..totals.size {
      tick = if slot < watch.first_slot { slot + totals.size } else { slot }
      if tick < end and watch.is_over(totals, slot, lane) {
        0 <= first <= tick < to
      } else {
        first < 0 or not (from <= tick < to)
      }
    }
}

pub simd fn Watch.scan(self, totals: [Totals], slots: Slots) -> Scan {
  require totals.size == @ceiling.applies.size, slots.starts.size == totals.size
  claim identical(result.watch, self) and identical(result.totals, totals)

  spells = @spells(totals)
  lanes_over = masks.bitmask_x16(k => spells.first[k] >= 0)
  Scan { watch: self, totals, lanes_over, peaks: @peaks(totals, slots), spells }
}

inline fn Watch.spells(self, totals: [Totals]) -> Spells {
  require totals.size == @ceiling.applies.size
  claim every lane in 0..width {
    result.is_right(self, totals, lane, @first_slot + totals.size)
  }

  var spells = Spells { first: [-1; width], from: [-1; width], to: [-1; width] }
  for tick in @first_slot..@first_slot + totals.size {
    // The spells describe all the ticks so far.
    invariant every lane in 0..width { spells.is_right(self, totals, lane, tick) }

    slot = slot_at(tick, totals.size)
    if @ceiling.applies[slot] { spells.add(tick, totals[slot], @ceiling.energy) }
  }

  spells
}

inline fn Spells.add(edit self, tick: Int, energies: Totals, most: F64) {
  claim every k in 0..width {
    is_over = energies[k] > most
    @first[k] == (if is_over and old @first[k] < 0 { tick } else { old @first[k] })
      and @from[k] == (if is_over and old @to[k] != tick { tick } else { old @from[k] })
      and @to[k] == (if is_over { tick + 1 } else { old @to[k] })
  }

  next = tick + 1
  for k in 0..width {
    @first[k] = if (energies[k] > most) & (@first[k] < 0) { tick } else { @first[k] }
  }

  for k in 0..width {
    @from[k] = if (energies[k] > most) & (@to[k] != tick) { tick } else { @from[k] }
  }

  for k in 0..width {
    @to[k] = if energies[k] > most { next } else { @to[k] }
  }
}

// The earliest of the loudest slots in each lane that's over.
inline fn Watch.peaks(self, totals: [Totals], slots: Slots) -> Peaks {
  require totals.size == @ceiling.applies.size, slots.starts.size == totals.size

  var loudest = [@ceiling.energy; width], loudest_at = [0.0; width]
  for slot, start in slots.starts {
    if not @ceiling.applies[slot] { continue }
    (energies, minute) = (totals[slot], F64(start))
    for k in 0..width {
      loudest_at[k] = if energies[k] > loudest[k] { minute } else { loudest_at[k] }
    }

    for k in 0..width { loudest[k] = larger(energies[k], loudest[k]) }
  }

  Peaks { minutes: loudest_at, energies: loudest }
}

// Whether `hours` has exactly the minutes in which a lane is over.
pub spec fn Scan.is_over_during(self, slots: Slots, lane: Int, hours: [Hours]) -> Bool {
  every slot, start in slots.starts {
    every minute in start..slots.boundary(slot + 1) {
      is_covered(hours, minute) == @watch.is_over(@totals, slot, lane)
    }
  }
}

// Replaces `hours` with those that are over in one of `lanes_over`.
pub inline fn Scan.read_hours(self, slots: Slots, lane: masks.Lane16, edit hours: List<Hours>) {
  require slots.starts.size == @totals.size, (@lanes_over >> lane) & 1 == 1
  claim @is_over_during(slots, lane, hours)

  if @single_span(slots, lane) is some(span) {
    hours.clear()
    hours.push(span)
  } else {
    breach = @watch.ceiling.breach(slots, @totals.map(energies => energies[lane]))
    hours = breach?.hours else panic("the scan found a slot that's over")
  }
}

// The hours that are over in a lane, if there are some and they have no gap.
inline fn Scan.single_span(self, slots: Slots, lane: masks.Lane16) -> Hours? {
  require slots.starts.size == @totals.size
  claim if result is some(span) { @is_over_during(slots, lane, [span]) }

  (from, to) = (@spells.from[lane], @spells.to[lane])
  if from < 0 or from != @spells.first[lane] { return none }
  slots.span(slot_at(from, @totals.size), slot_at(to - 1, @totals.size))
}
