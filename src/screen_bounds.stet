// The groups and the targets in one round of the screen, and bounds on their sound.
part of screen

// A group in this round. Its energy is split in two: the floor is what it would bring at its
// period's minimum, and the surplus is the rest.
type Voice {
  period: u32,
  shift: Size,
  blend: Blend,
  emitters: [Emitter],
  nodes: [Size],
  floor_gain: F32,
  surplus_gain: F32,
  blame_gain: F32,   // All that's left of its energy, or 0 if its period can't be cut.
  group_count: F32,  // How many groups its period has.
  times: Times,
}

// The slots are divided into 64 bands of neighbours, so that a set of bands is a mask.
inline fn band_of(slot: Size, slot_count: Size) -> u64 { u64(1) << (slot * 64 / slot_count) }

// The bands in which a group is ever playing, and those in which it's ever silent.
data Times { playing: u64 = 0, silent: u64 = 0 }

// A period's voices are next to each other.
fn voices_of(soundscape: Soundscape, round: Round) -> List<Voice> {
  starts = soundscape.slots.starts
  times = soundscape.shifts.map(shift => {
    var found = Times {}
    for slot, start in starts {
      band = band_of(slot, starts.size)
      if shift.hours.covers(start) { found.playing |= band } else { found.silent |= band }
    }

    found
  })

  var voices = List<Voice>()
  for period, groups in soundscape.period_groups {
    (now, least) = (gain(round.cuts[period]), gain(round.max_cuts[period]))
    for index in groups {
      group = soundscape.groups[index]
      emitters = group.emitters[..]
      voices.push(Voice {
        period: u32(period),
        shift: group.shift,
        blend: Blend(emitters, group.disc),
        emitters,
        nodes: soundscape.shifts[group.shift].nodes,
        floor_gain: F32(least),
        surplus_gain: F32(now - least),
        blame_gain: if now > least { F32(now) } else { 0.0 },
        group_count: group.siblings,
        times: times[group.shift],
      })
    }
  }

  voices
}

// The targets for one kind of building.
type Goal {
  per_ceiling: List<F32>,       // For each slot, 1 over its ceiling, or 0 if it has none.
  most_per_ceiling: List<F32>,  // For each shift, the most of that in its slots.
  bands: List<u64>,             // For each slot.
  highest_ceiling: F32,
  per_floor_margin: F32,
  slack: F32,  // This factor covers the rounding in a sum of all the groups.
}

fn Goal.new(soundscape: Soundscape, ceilings: [F64], floor_margin: F64) -> Goal {
  per_ceiling = ceilings.map(ceiling => F32(1.0 / ceiling))
  most_per_ceiling = soundscape.shifts.map(shift => {
    var most = F32(0)
    for slot, start in soundscape.slots.starts {
      if shift.hours.covers(start) { most = larger(most, per_ceiling[slot]) }
    }

    most
  })

  Goal {
    per_ceiling,
    most_per_ceiling,
    bands: List.filled_by(ceilings.size, slot => band_of(slot, ceilings.size)),
    highest_ceiling: F32(ceilings.filter(ceiling => ceiling.is_finite()).max() else 1.0),
    per_floor_margin: F32(1.0 / floor_margin),
    slack: (F32(soundscape.groups.size + 64) * F32.epsilon()).exp(),
  }
}

// Bounds on the sound of some groups in one area, and the same for an area in each lane.
data Range { floor_low: F32, floor_high: F32, surplus_low: F32, surplus_high: F32 }
data Bounds { floor_low: Row, floor_high: Row, surplus_low: Row, surplus_high: Row }

const no_sound = [F32(0); width]
const silence = Range { floor_low: 0.0, floor_high: 0.0, surplus_low: 0.0, surplus_high: 0.0 }
const no_bounds = everywhere(silence)

inline fn everywhere(range: Range) -> Bounds {
  Bounds {
    floor_low: [range.floor_low; width],
    floor_high: [range.floor_high; width],
    surplus_low: [range.surplus_low; width],
    surplus_high: [range.surplus_high; width],
  }
}

inline fn exactly(floor: Row, surplus: Row) -> Bounds {
  Bounds { floor_low: floor, floor_high: floor, surplus_low: surplus, surplus_high: surplus }
}

inline fn Bounds.lane(self, k: masks.Lane16) -> Range {
  Range {
    floor_low: @floor_low[k],
    floor_high: @floor_high[k],
    surplus_low: @surplus_low[k],
    surplus_high: @surplus_high[k],
  }
}

inline fn plus(a: Row, b: Row) -> Row { row<width>(k => a[k] + b[k]) }

inline fn Bounds.plus(self, other: Bounds) -> Bounds {
  Bounds {
    floor_low: plus(@floor_low, other.floor_low),
    floor_high: plus(@floor_high, other.floor_high),
    surplus_low: plus(@surplus_low, other.surplus_low),
    surplus_high: plus(@surplus_high, other.surplus_high),
  }
}

// `tree` has a node for each of the soundscape's.
inline fn Voice.add_to(self, edit tree: [Bounds], low: Row, high: Row) {
  bounds = Bounds {
    floor_low: row<width>(k => low[k] * @floor_gain),
    floor_high: row<width>(k => high[k] * @floor_gain),
    surplus_low: row<width>(k => low[k] * @surplus_gain),
    surplus_high: row<width>(k => high[k] * @surplus_gain),
  }

  for node in @nodes { tree[node] = tree[node].plus(bounds) }
}

// Bounds the sound's ratio to its target, which is the lesser of its ratios to the ceiling and to
// the floor with its margin. In silence the second is NaN, and `smaller` then gives the first.
inline fn Goal.ratio(self, slot: Size, surplus: F32, floor: F32, other_floor: F32) -> F32 {
  smaller((1.0 + surplus / other_floor) * @per_floor_margin, (floor + surplus) * @per_ceiling[slot])
}

inline fn Goal.highest(self, slot: Size, sound: Bounds) -> Row {
  row<width>(
    k => @ratio(slot, sound.surplus_high[k], sound.floor_high[k], sound.floor_low[k]) * @slack
  )
}

inline fn Goal.lowest(self, slot: Size, sound: Bounds) -> Row {
  row<width>(k => @ratio(slot, sound.surplus_low[k], sound.floor_low[k], sound.floor_high[k]))
}
