// Finds the buildings that a round of the planner has to look at, without hearing every speaker at
// every building. It only bounds their levels. The planner then works out the few that are left in
// full, so it makes just the plan that it would if it had looked at them all.
//
// A region is 16 districts, a district is 16 streets, and a street is 16 buildings. A group of
// speakers is first bounded for each whole district. If its bounds are close, it's settled there.
// If not, it's still open, and is bounded again for each street, and then perhaps heard at each
// building. An area that's certainly quiet enough is skipped.
part screen_bounds, screen_street

import masks
import parallel
import ./acoustics { Areas, Blend, Emitter, Estimate, Tile }
import ./disc { Disc }
import ./festival { Cut, Kind, Position }
import ./layout { Layout, Run }
import ./rows { larger, row, smaller }
import ./shortlist { Shortlist, Suspect }
import ./soundscape { Row, Soundscape, gain, width }

const district_size = width * width
const region_size = width * district_size

// A group is settled if its bounds differ by less than about this share of a limit. That only
// trades the time spent here against the number of buildings that are left.
const tolerance = F32(0.005)

pub type Screen { positions: [Position], soundscape: read Soundscape, regions: List<Region> }

type Region { run: Run, districts: List<Disc>, streets: List<Disc> }

pub fn Screen.new(positions: [Position], layout: Layout, soundscape: Soundscape) -> Screen {
  runs = layout.runs(region_size)
  var regions = runs.map(run => Region { run, districts: [], streets: [] })
  regions.parallel_each((_, edit region) => {
    places = region.run.buildings.map(building => positions[building])
    region.districts = places.chunks(district_size).map(part => Disc.around(part))
    region.streets = places.chunks(width).map(part => Disc.around(part))
  })

  Screen { positions, soundscape, regions }
}

// A building's target in a slot is its ceiling, or `floor_margin` times what it would get with
// `max_cuts`, if that's more. `ceilings` has a list for each kind, with an item for each slot.
pub data Round { cuts: [Cut], max_cuts: [Cut], ceilings: [List<F64>], floor_margin: F64 }

// Lists, in order, some buildings that may be over their targets. For each period, they include the
// first and the worst of those at which it's the loudest that can be cut, in their worst slots.
// They include every building that's over where no period can be cut.
pub fn Screen.suspects(self, round: Round) -> List<u32> {
  voices = voices_of(@soundscape, round)
  goals = Kind.all.map(kind => Goal(@soundscape, round.ceilings[Int(kind)], round.floor_margin))
  parts = parallel.map(@regions, region => {
    search = Search { screen: self, voices, goal: goals[Int(region.run.kind)] }
    search.region(region)
  })

  var shortlist = Shortlist(@soundscape.period_groups.size)
  for part in parts { shortlist.add_all(part) }
  shortlist.buildings()
}

// What's known about an area. By its settled groups, no period that can be cut ever brings more
// than `most_blame` times the ceiling.
type Scene { open: List<Size>, settled: List<Range>, most_blame: F32 }

type Search { screen: read Screen, voices: [Voice], goal: read Goal }

fn Search.region(self, region: Region) -> Shortlist {
  whole = Scene {
    open: List.filled_by(@voices.size, index => index),
    settled: List.filled(@goal.per_ceiling.size, silence),
    most_blame: 0.0,
  }

  var shortlist = Shortlist(@screen.soundscape.period_groups.size)
  for (district, outer) in @divide(whole, Areas.new<width>(region.districts)) {
    if district >= region.districts.size { break }
    streets = region.streets.chunk_up_to(district, width)
    for (street, scene) in @divide(outer, Areas.new<width>(streets)) {
      if street >= streets.size { break }
      buildings = region.run.buildings.chunk_up_to(district * width + street, width)
      places = buildings.map(building => @screen.positions[building])
      @street(scene, Tile.new<width>(places), buildings, edit shortlist)
    }
  }

  shortlist
}

// Settles what it can for each part of an area, and returns the parts that may be too loud.
simd fn Search.divide(self, scene: Scene, parts: Areas<width>) -> List<(Size, Scene)> {
  var heard = List<(Row, Row)>(), floor = no_sound, surplus = no_sound
  heard.reserve(scene.open.size)
  for index in scene.open {
    voice = @voices[index]
    Estimate { middle, low, high } = parts.estimate(voice.blend)
    for k in 0..width { floor[k] += middle[k] * voice.floor_gain }
    for k in 0..width { surplus[k] += middle[k] * voice.surplus_gain }
    heard.push((low, high))
  }

  // Where the sound is many times its target, the surplus needn't be known so closely.
  weight = row<width>(k => {
    smaller(larger(floor[k], @goal.highest_ceiling) / (floor[k] + surplus[k]), 1.0)
  })

  slot_count = scene.settled.size
  var settled = List.filled(2 * slot_count, no_bounds)
  var open = List.filled(2 * slot_count, no_bounds)
  var still_open = List<(Size, u16)>(), most_blame = [scene.most_blame; width]
  for at, index in scene.open {
    (voice, (low, high)) = (@voices[index], heard[at])
    doubt = row<width>(k => {
      larger((high[k] - low[k]) * voice.floor_gain, high[k] * voice.surplus_gain * weight[k])
    })

    per_ceiling = @goal.most_per_ceiling[voice.shift]
    stays = row<width>(k => if doubt[k] * per_ceiling > tolerance { 1.0 } else { 0.0 })
    settled_high = row<width>(k => high[k] * (1.0 - stays[k]))
    voice.add_to(edit settled, row<width>(k => low[k] * (1.0 - stays[k])), settled_high)
    blame = voice.blame_gain * voice.group_count * per_ceiling
    for k in 0..width {
      most_blame[k] = larger(most_blame[k], settled_high[k] * blame)
    }

    lanes = masks.bitmask_x16(k => stays[k] > 0.0)
    if lanes == 0 { continue }
    voice.add_to(edit open, row<width>(k => low[k] * stays[k]), row<width>(k => high[k] * stays[k]))
    still_open.push((index, lanes))
  }

  for node in 2..settled.size {
    settled[node] = settled[node].plus(settled[node / 2])
    open[node] = open[node].plus(open[node / 2])
  }

  var worst = no_sound
  for slot, outer in scene.settled {
    leaf = slot_count + slot
    settled[leaf] = settled[leaf].plus(everywhere(outer))
    ratio = @goal.highest(slot, settled[leaf].plus(open[leaf]))
    for k in 0..width { worst[k] = larger(worst[k], ratio[k]) }
  }

  var scenes = List<(Size, Scene)>()
  for k in 0..width {
    if worst[k] > 1.0 {
      scenes.push((k, scene_in(k, still_open, settled[slot_count..], most_blame[k])))
    }
  }

  scenes
}

fn scene_in(lane: masks.Lane16, open: [(Size, u16)], settled: [Bounds], most_blame: F32) -> Scene {
  var indexes = List.filled(open.size, Size(0)), count = 0
  for (index, lanes) in open {
    indexes[count] = index
    count += Int((lanes >> lane) & 1)
  }

  indexes.truncate(count)
  Scene { open: indexes, settled: settled.map(bounds => bounds.lane(lane)), most_blame }
}
