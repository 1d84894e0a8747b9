// The last step of the screen, which bounds each building's worst ratio, and finds whom to blame.
part of screen

// Hears the open groups at each building, and adds those that may be too loud to the shortlist.
simd fn Search.street(
  self,
  scene: Scene,
  tile: Tile<width>,
  buildings: [u32],
  edit shortlist: Shortlist,
) {
  slot_count = scene.settled.size
  var heard = List<Row>()
  var floors = List.filled(2 * slot_count, no_sound)
  var surpluses = List.filled(2 * slot_count, no_sound)
  heard.reserve(scene.open.size)
  for index in scene.open {
    voice = @voices[index]
    energy = tile.hear(voice.emitters, :unknown)
    for node in voice.nodes {
      for k in 0..width { floors[node][k] += energy[k] * voice.floor_gain }
      for k in 0..width { surpluses[node][k] += energy[k] * voice.surplus_gain }
    }

    heard.push(energy)
  }

  for node in 2..floors.size {
    floors[node] = plus(floors[node], floors[node / 2])
    surpluses[node] = plus(surpluses[node], surpluses[node / 2])
  }

  var highs = List<Row>(), high = no_sound, low = no_sound
  highs.reserve(slot_count)
  for slot, settled in scene.settled {
    sound =
      exactly(floors[slot_count + slot], surpluses[slot_count + slot]).plus(everywhere(settled))
    (highest, lowest) = (@goal.highest(slot, sound), @goal.lowest(slot, sound))
    for k in 0..width {
      (high[k], low[k]) = (larger(high[k], highest[k]), larger(low[k], lowest[k]))
    }

    highs.push(highest)
  }

  may_be_over = masks.bitmask_x16(k => (high[k] > 1.0) & (k < buildings.size))
  if may_be_over == 0 { return }

  low = row<width>(k => low[k] / @goal.slack)
  blames = @blames(scene, heard, @goal.worst_times(highs, low), may_be_over)
  blames.add_to(edit shortlist, buildings, low, high)
}

// For each building, the bands that could hold its worst slot if it's over, and the least
// `per_ceiling` of the slots that could be that one.
data WorstTimes { bands: [u64; width], per_ceiling: Row }

// `highs` bounds the ratio in each slot from above, and `low` bounds the worst of them from below.
inline fn Goal.worst_times(self, highs: [Row], low: Row) -> WorstTimes {
  needed = row<width>(k => larger(low[k], 1.0))
  var bands = [u64(0); width], least = [F32.infinity(); width]
  for slot, high in highs {
    (band, per_ceiling) = (@bands[slot], @per_ceiling[slot])
    for k in 0..width {
      bands[k] |= if high[k] >= needed[k] { band } else { 0 }
    }

    for k in 0..width {
      least[k] = if high[k] >= needed[k] { smaller(least[k], per_ceiling) } else { least[k] }
    }
  }

  WorstTimes { bands, per_ceiling: least }
}

// The lanes in which each period could be the loudest of those that can be cut, and the lanes in
// which a period that has no open group could be.
data Blames { periods: List<(u32, u16)>, unknown: u16 }

inline fn Search.blames(self, scene: Scene, heard: [Row], times: WorstTimes, lanes: u16) -> Blames {
  // Whichever slot is the worst, some period brings `loudest` then, and none more than its `most`.
  var periods = List<(u32, Row)>(), loudest = no_sound, least = no_sound, most = no_sound
  for at, index in scene.open {
    voice = @voices[index]
    if voice.blame_gain == 0.0 { continue }
    energy = row<width>(k => heard[at][k] * voice.blame_gain)
    for k in 0..width {
      least[k] += if times.bands[k] & voice.times.silent == 0 { energy[k] } else { 0.0 }
    }

    for k in 0..width {
      most[k] += if times.bands[k] & voice.times.playing != 0 { energy[k] } else { 0.0 }
    }

    if scene.open.get(at + 1) is some(next) and @voices[next].period == voice.period { continue }

    for k in 0..width { loudest[k] = larger(loudest[k], least[k]) }
    periods.push((voice.period, most))
    (least, most) = (no_sound, no_sound)
  }

  settled_blame = row<width>(k => scene.most_blame / times.per_ceiling[k])
  needed = row<width>(k => loudest[k] / (@goal.slack * @goal.slack) - settled_blame[k])
  unknown = masks.bitmask_x16(k => needed[k] <= 0.0) & lanes
  var blames = Blames { periods: [], unknown }
  for (period, energy) in periods {
    could_be = masks.bitmask_x16(k => energy[k] >= needed[k]) & lanes & ~unknown
    if could_be != 0 { blames.periods.push((period, could_be)) }
  }

  blames
}

inline fn Blames.add_to(self, edit shortlist: Shortlist, buildings: [u32], low: Row, high: Row) {
  var once: u16 = 0, twice: u16 = 0
  for (_, lanes) in @periods { (once, twice) = (once | lanes, twice | (once & lanes)) }

  for (period, lanes) in @periods {
    var left = u64(lanes)
    while left != 0 {
      k = masks.first_set_bit(left)
      certain_low = if (twice >> k) & 1 == 0 { low[k] } else { 0.0 }
      shortlist.add(Suspect { building: buildings[k], period, low: certain_low, high: high[k] })
      left = masks.clear_first_set_bit(left)
    }
  }

  if @unknown == 0 { return }
  for k, building in buildings {
    if (@unknown >> k) & 1 == 1 { shortlist.add_unblamed(building) }
  }
}
