// Finds the buildings that a round of the planner has to look at, without hearing every speaker at
// every building. It only bounds their levels. The planner then works out the few that are left in
// full, so it makes just the plan that it would if it had looked at them all.
//
// A region is 16 districts, a district is 16 streets, and a street is 16 buildings. A group of
// speakers is heard at the centre of each district, which bounds what it brings to all of it. If
// those bounds are close, the group is settled there. If not, it's still open, and is heard again
// at each street, and perhaps at each building. An area that's certainly quiet enough is skipped.
import hint
import masks
import parallel
import ./acoustics { Areas, Blend, Emitter, Estimate, Tile }
import ./disc { Disc }
import ./festival { Cut, Kind, Position }
import ./layout { Layout, Run }
import ./rows { larger, row, smaller }
import ./shortlist { Shortlist, Suspect }
import ./soundscape { Soundscape, gain }

const width = 16
const district_size = width * width
const region_size = width * district_size

type Row = [F32; width]

// A group is settled if its bounds differ by less than about this share of a limit. That only
// trades the time spent here against the number of buildings that are left.
const tolerance = F32(0.005)

pub type Screen { positions: [Position], soundscape: read Soundscape, regions: List<Region> }

type Region { run: Run, districts: List<Disc>, streets: List<Disc> }

pub fn Screen.new(positions: [Position], layout: Layout, soundscape: Soundscape) -> Screen {
  runs = layout.runs(region_size)
  var regions = runs.map(run => Region { run, districts: [], streets: [] })
  regions.parallel_each((_, edit region) => {
    places = region.run.buildings.map(building => positions[building])
    region.districts = places.chunks(district_size).map(part => Disc.around(part))
    region.streets = places.chunks(width).map(part => Disc.around(part))
  })

  Screen { positions, soundscape, regions }
}

// A building's target in a slot is its ceiling, or `floor_margin` times what it would get with
// `max_cuts`, if that's more. `ceilings` has a list for each kind, with an item for each slot.
pub data Round { cuts: [Cut], max_cuts: [Cut], ceilings: [List<F64>], floor_margin: F64 }

// Lists, in order, some buildings that may be over their targets. For each stage, they include the
// first and the worst of those at which it's the loudest that can be cut, in their worst slots.
// They include every building that's over where no stage can be cut.
pub fn Screen.suspects(self, round: Round) -> List<u32> {
  voices = voices_of(@soundscape, round)
  goals = Kind.all.map(kind => Goal(@soundscape, round.ceilings[Int(kind)], round.floor_margin))
  parts = parallel.map(@regions, region => {
    search = Search { screen: self, voices, goal: goals[Int(region.run.kind)] }
    search.region(region)
  })

  var shortlist = Shortlist(@soundscape.stage_groups.size)
  for part in parts { shortlist.add_all(part) }
  shortlist.buildings()
}

// A group in this round. Its energy is split in two: the floor is what it would bring at its
// stage's minimum, and the surplus is the rest.
type Voice {
  stage: u32,
  shift: Size,
  blend: Blend,
  emitters: [Emitter],
  nodes: [Size],
  floor_gain: F32,
  surplus_gain: F32,
  blame_gain: F32,   // All that's left of its energy, or 0 if its stage can't be cut.
  group_count: F32,  // How many groups its stage has.
  times: Times,
}

// The slots are dealt into 64 periods, and a set of those is a mask.
inline fn period_of(slot: Size, slot_count: Size) -> u64 { u64(1) << (slot * 64 / slot_count) }

// The periods in which a group is ever playing, and those in which it's ever silent.
data Times { playing: u64 = 0, silent: u64 = 0 }

// A stage's voices are next to each other.
fn voices_of(soundscape: Soundscape, round: Round) -> List<Voice> {
  starts = soundscape.slots.starts
  times = soundscape.shifts.map(shift => {
    var found = Times {}
    for slot, start in starts {
      period = period_of(slot, starts.size)
      if shift.hours.covers(start) { found.playing |= period } else { found.silent |= period }
    }

    found
  })

  var voices = List<Voice>()
  for stage, groups in soundscape.stage_groups {
    (now, least) = (gain(round.cuts[stage]), gain(round.max_cuts[stage]))
    for index in groups {
      group = soundscape.groups[index]
      emitters = soundscape.emitters[group.start..group.end]
      voices.push(Voice {
        stage: u32(stage),
        shift: group.shift,
        blend: Blend(emitters, group.disc),
        emitters,
        nodes: soundscape.shifts[group.shift].nodes,
        floor_gain: F32(least),
        surplus_gain: F32(now - least),
        blame_gain: if now > least { F32(now) } else { 0.0 },
        group_count: group.siblings,
        times: times[group.shift],
      })
    }
  }

  voices
}

// The targets for one kind of building.
type Goal {
  per_ceiling: List<F32>,       // For each slot, 1 over its ceiling, or 0 if it has none.
  most_per_ceiling: List<F32>,  // For each shift, the most of that in its slots.
  periods: List<u64>,           // For each slot.
  highest_ceiling: F32,
  per_floor_margin: F32,
  slack: F32,  // This factor covers the rounding in a sum of all the groups.
}

fn Goal.new(soundscape: Soundscape, ceilings: [F64], floor_margin: F64) -> Goal {
  per_ceiling = ceilings.map(ceiling => F32(1.0 / ceiling))
  most_per_ceiling = soundscape.shifts.map(shift => {
    var most = F32(0)
    for slot, start in soundscape.slots.starts {
      if shift.hours.covers(start) { most = larger(most, per_ceiling[slot]) }
    }

    most
  })

  Goal {
    per_ceiling,
    most_per_ceiling,
    periods: List.filled_by(ceilings.size, slot => period_of(slot, ceilings.size)),
    highest_ceiling: F32(ceilings.filter(ceiling => ceiling.is_finite()).max() else 1.0),
    per_floor_margin: F32(1.0 / floor_margin),
    slack: (F32(soundscape.groups.size + 64) * F32.epsilon()).exp(),
  }
}

// Bounds on the sound of some groups in one area, and the same for an area in each lane.
data Range { floor_low: F32, floor_high: F32, surplus_low: F32, surplus_high: F32 }
data Bounds { floor_low: Row, floor_high: Row, surplus_low: Row, surplus_high: Row }

const no_sound = [F32(0); width]
const silence = Range { floor_low: 0.0, floor_high: 0.0, surplus_low: 0.0, surplus_high: 0.0 }
const no_bounds = everywhere(silence)

inline fn everywhere(range: Range) -> Bounds {
  Bounds {
    floor_low: [range.floor_low; width],
    floor_high: [range.floor_high; width],
    surplus_low: [range.surplus_low; width],
    surplus_high: [range.surplus_high; width],
  }
}

inline fn Bounds.lane(self, k: masks.Lane16) -> Range {
  Range {
    floor_low: @floor_low[k],
    floor_high: @floor_high[k],
    surplus_low: @surplus_low[k],
    surplus_high: @surplus_high[k],
  }
}

inline fn plus(a: Row, b: Row) -> Row { row<width>(k => a[k] + b[k]) }

inline fn Bounds.plus(self, other: Bounds) -> Bounds {
  Bounds {
    floor_low: plus(@floor_low, other.floor_low),
    floor_high: plus(@floor_high, other.floor_high),
    surplus_low: plus(@surplus_low, other.surplus_low),
    surplus_high: plus(@surplus_high, other.surplus_high),
  }
}

// `tree` has a node for each of the soundscape's.
inline fn Voice.add_to(self, edit tree: [Bounds], low: Row, high: Row) {
  bounds = Bounds {
    floor_low: row<width>(k => low[k] * @floor_gain),
    floor_high: row<width>(k => high[k] * @floor_gain),
    surplus_low: row<width>(k => low[k] * @surplus_gain),
    surplus_high: row<width>(k => high[k] * @surplus_gain),
  }

  for node in @nodes { tree[node] = tree[node].plus(bounds) }
}

// Bounds the sound's ratio to its target, which is the lesser of its ratios to the ceiling and to
// the floor with its margin. In silence the second is NaN, and `smaller` then gives the first.
inline fn Goal.ratio(self, slot: Size, surplus: F32, floor: F32, other_floor: F32) -> F32 {
  smaller((1.0 + surplus / other_floor) * @per_floor_margin, (floor + surplus) * @per_ceiling[slot])
}

inline fn Goal.highest(self, slot: Size, sound: Bounds) -> Row {
  row<width>(
    k => @ratio(slot, sound.surplus_high[k], sound.floor_high[k], sound.floor_low[k]) * @slack
  )
}

inline fn Goal.lowest(self, slot: Size, sound: Bounds) -> Row {
  row<width>(k => @ratio(slot, sound.surplus_low[k], sound.floor_low[k], sound.floor_high[k]))
}

// What's known about an area. By its settled groups, no stage that can be cut ever brings more
// than `most_blame` times the ceiling.
type Scene { open: List<Size>, settled: List<Range>, most_blame: F32 }

type Search { screen: read Screen, voices: [Voice], goal: read Goal }

fn Search.region(self, region: Region) -> Shortlist {
  whole = Scene {
    open: List.filled_by(@voices.size, index => index),
    settled: List.filled(@goal.per_ceiling.size, silence),
    most_blame: 0.0,
  }

  var shortlist = Shortlist(@screen.soundscape.stage_groups.size)
  for (district, outer) in @divide(whole, Areas.new<width>(region.districts)) {
    if district >= region.districts.size { break }
    streets = region.streets.chunk_up_to(district, width)
    for (street, scene) in @divide(outer, Areas.new<width>(streets)) {
      if street >= streets.size { break }
      buildings = region.run.buildings.chunk_up_to(district * width + street, width)
      places = buildings.map(building => @screen.positions[building])
      @street(scene, Tile.new<width>(places), buildings, edit shortlist)
    }
  }

  shortlist
}

// Settles what it can for each part of an area, and returns the parts that may be too loud.
simd fn Search.divide(self, scene: Scene, parts: Areas<width>) -> List<(Size, Scene)> {
  hint.no_inline()

  var heard = List<(Row, Row)>(), floor = no_sound, surplus = no_sound
  heard.reserve(scene.open.size)
  for index in scene.open {
    voice = @voices[index]
    Estimate { middle, low, high } = parts.estimate(voice.blend)
    for k in 0..width { floor[k] += middle[k] * voice.floor_gain }
    for k in 0..width { surplus[k] += middle[k] * voice.surplus_gain }
    heard.push((low, high))
  }

  // Where the sound is many times its target, the surplus needn't be known so closely.
  weight = row<width>(k => {
    smaller(larger(floor[k], @goal.highest_ceiling) / (floor[k] + surplus[k]), 1.0)
  })

  slot_count = scene.settled.size
  var settled = List.filled(2 * slot_count, no_bounds)
  var open = List.filled(2 * slot_count, no_bounds)
  var still_open = List<(Size, u16)>(), most_blame = [scene.most_blame; width]
  for at, index in scene.open {
    (voice, (low, high)) = (@voices[index], heard[at])
    doubt = row<width>(k => {
      larger((high[k] - low[k]) * voice.floor_gain, high[k] * voice.surplus_gain * weight[k])
    })

    per_ceiling = @goal.most_per_ceiling[voice.shift]
    stays = row<width>(k => if doubt[k] * per_ceiling > tolerance { 1.0 } else { 0.0 })
    settled_high = row<width>(k => high[k] * (1.0 - stays[k]))
    voice.add_to(edit settled, row<width>(k => low[k] * (1.0 - stays[k])), settled_high)
    blame = voice.blame_gain * voice.group_count * per_ceiling
    for k in 0..width {
      most_blame[k] = larger(most_blame[k], settled_high[k] * blame)
    }

    lanes = masks.bitmask_x16(k => stays[k] > 0.0)
    if lanes == 0 { continue }
    voice.add_to(edit open, row<width>(k => low[k] * stays[k]), row<width>(k => high[k] * stays[k]))
    still_open.push((index, lanes))
  }

  for node in 2..settled.size {
    settled[node] = settled[node].plus(settled[node / 2])
    open[node] = open[node].plus(open[node / 2])
  }

  var worst = no_sound
  for slot, outer in scene.settled {
    leaf = slot_count + slot
    settled[leaf] = settled[leaf].plus(everywhere(outer))
    ratio = @goal.highest(slot, settled[leaf].plus(open[leaf]))
    for k in 0..width { worst[k] = larger(worst[k], ratio[k]) }
  }

  var scenes = List<(Size, Scene)>()
  for k in 0..width {
    if worst[k] > 1.0 {
      scenes.push((k, scene_in(k, still_open, settled[slot_count..], most_blame[k])))
    }
  }

  scenes
}

fn scene_in(lane: masks.Lane16, open: [(Size, u16)], settled: [Bounds], most_blame: F32) -> Scene {
  var indexes = List.filled(open.size, Size(0)), count = 0
  for (index, lanes) in open {
    indexes[count] = index
    count += Int((lanes >> lane) & 1)
  }

  indexes.truncate(count)
  Scene { open: indexes, settled: settled.map(bounds => bounds.lane(lane)), most_blame }
}

// Hears the open groups at each building, and adds those that may be too loud to the shortlist.
simd fn Search.street(
  self,
  scene: Scene,
  tile: Tile<width>,
  buildings: [u32],
  edit shortlist: Shortlist,
) {
  hint.no_inline()

  slot_count = scene.settled.size
  var heard = List<Row>()
  var floors = List.filled(2 * slot_count, no_sound)
  var surpluses = List.filled(2 * slot_count, no_sound)
  heard.reserve(scene.open.size)
  for index in scene.open {
    voice = @voices[index]
    energy = tile.hear(voice.emitters, :unknown)
    for node in voice.nodes {
      for k in 0..width { floors[node][k] += energy[k] * voice.floor_gain }
      for k in 0..width { surpluses[node][k] += energy[k] * voice.surplus_gain }
    }

    heard.push(energy)
  }

  for node in 2..floors.size {
    floors[node] = plus(floors[node], floors[node / 2])
    surpluses[node] = plus(surpluses[node], surpluses[node / 2])
  }

  var highs = List<Row>(), high = no_sound, low = no_sound
  highs.reserve(slot_count)
  for slot, settled in scene.settled {
    (floor, surplus) = (floors[slot_count + slot], surpluses[slot_count + slot])
    open = Bounds {
      floor_low: floor,
      floor_high: floor,
      surplus_low: surplus,
      surplus_high: surplus,
    }

    sound = open.plus(everywhere(settled))
    (highest, lowest) = (@goal.highest(slot, sound), @goal.lowest(slot, sound))
    for k in 0..width {
      (high[k], low[k]) = (larger(high[k], highest[k]), larger(low[k], lowest[k]))
    }

    highs.push(highest)
  }

  may_be_over = masks.bitmask_x16(k => (high[k] > 1.0) & (k < buildings.size))
  if may_be_over == 0 { return }

  // These are the periods that could hold a building's worst slot, if it's over.
  low = row<width>(k => low[k] / @goal.slack)
  var periods = [u64(0); width], least_per_ceiling = [F32.infinity(); width]
  for slot, highest in highs {
    (period, per_ceiling) = (@goal.periods[slot], @goal.per_ceiling[slot])
    for k in 0..width {
      least = least_per_ceiling[k]
      least_per_ceiling[k] = if highest[k] >= larger(low[k], 1.0) {
        smaller(least, per_ceiling)
      } else {
        least
      }
    }

    for k in 0..width {
      periods[k] |= if highest[k] >= larger(low[k], 1.0) { period } else { 0 }
    }
  }

  settled_blame = row<width>(k => scene.most_blame / least_per_ceiling[k])
  blames = @blames(scene, heard, periods, settled_blame, may_be_over)
  var once: u16 = 0, twice = blames.unknown
  for (_, lanes) in blames.stages { (once, twice) = (once | lanes, twice | (once & lanes)) }

  for (stage, lanes) in blames.stages {
    var left = u64(lanes)
    while left != 0 {
      k = masks.first_set_bit(left)
      is_certain = (twice >> k) & 1 == 0
      shortlist.add(Suspect {
        building: buildings[k],
        stage,
        low: if is_certain { low[k] } else { 0.0 },
        high: high[k],
      })

      left = masks.clear_first_set_bit(left)
    }
  }

  if blames.unknown == 0 { return }
  for k, building in buildings {
    if (blames.unknown >> k) & 1 == 1 { shortlist.add_unblamed(building) }
  }
}

// The lanes in which each stage could be the loudest of those that can be cut, and the lanes in
// which a stage that has no open group could be.
data Blames { stages: List<(u32, u16)>, unknown: u16 }

inline fn Search.blames(
  self,
  scene: Scene,
  heard: [Row],
  periods: [u64; width],
  settled_blame: Row,
  lanes: u16,
) -> Blames {
  // Whichever slot is the worst, some stage brings `loudest` then, and none more than its `most`.
  var stages = List<(u32, Row)>(), loudest = no_sound, least = no_sound, most = no_sound
  for at, index in scene.open {
    voice = @voices[index]
    if voice.blame_gain == 0.0 { continue }
    energy = row<width>(k => heard[at][k] * voice.blame_gain)
    for k in 0..width {
      least[k] += if periods[k] & voice.times.silent == 0 { energy[k] } else { 0.0 }
    }

    for k in 0..width {
      most[k] += if periods[k] & voice.times.playing != 0 { energy[k] } else { 0.0 }
    }

    if scene.open.get(at + 1) is some(next) and @voices[next].stage == voice.stage { continue }

    for k in 0..width { loudest[k] = larger(loudest[k], least[k]) }
    stages.push((voice.stage, most))
    (least, most) = (no_sound, no_sound)
  }

  needed = row<width>(k => loudest[k] / (@goal.slack * @goal.slack) - settled_blame[k])
  unknown = masks.bitmask_x16(k => needed[k] <= 0.0) & lanes
  var blames = Blames { stages: [], unknown }
  for (stage, energy) in stages {
    could_be = masks.bitmask_x16(k => energy[k] >= needed[k]) & lanes & ~unknown
    if could_be != 0 { blames.stages.push((stage, could_be)) }
  }

  blames
}
