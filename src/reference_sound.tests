// A slow model of the sum, for one place at a time. plain.tests says what the levels should be, to
// within a tolerance. This says how they're rounded, to the last bit, because that decides the
// order of nearly equal excesses. It shares only the slots of the day with the program.
import ./festival { Cut, Festival, Position, Speaker }
import ./hours { Hours, Minute, Slots }
import ./plain

pub fn gain(cut: Cut) -> F64 { F64(10).pow(F64(-cut) / 10.0) }

fn metres_between(from: F64, to: F64) -> F32 {
  (F32(to) - F32(from)) + (F32(to - F64(F32(to))) - F32(from - F64(F32(from))))
}

pub type Source { position: Position, aim_east: F32, aim_north: F32, rear: F32, beam: F32 }

pub fn Source.new(speaker: Speaker) -> Source {
  energy = F64(10).pow(F64(speaker.level.units) / 1000.0)
  rear = if speaker.direction is none { energy } else { energy * 0.1 }
  angle = (speaker.direction else 0.0).to_radians()
  Source {
    position: speaker.position,
    aim_east: F32(angle.sin() / 2.0),
    aim_north: F32(angle.cos() / 2.0),
    rear: F32(rear),
    beam: F32(energy - rear),
  }
}

const air_exponent = F32(-0.005 * F64(10).ln() / 10.0)

pub fn Source.energy_at(self, place: Position) -> F32 {
  east = metres_between(@position.east, place.east)
  north = metres_between(@position.north, place.north)
  square = max(east.mul_add(east, north * north), 1.0)

  var inverse = F32.from_bits(0x5f37_5a86 - (square.bits() >> 1))
  for _ in 0..2 { inverse *= (square * -0.5 * inverse).mul_add(inverse, 1.5) }

  x = min(square * inverse, 20_000.0) * (air_exponent / 64.0)
  var air = x.mul_add(1.0 / 120.0, 1.0 / 24.0).mul_add(x, 1.0 / 6.0)
  air = air.mul_add(x, 0.5).mul_add(x, 1.0).mul_add(x, 1.0)
  for _ in 0..6 { air *= air }

  facing = east.mul_add(@aim_east, north * @aim_north).mul_add(inverse, 0.5)
  (facing * facing).mul_add(@beam, @rear) * (inverse * inverse) * air
}

// Up to 256 speakers that share a stage and their hours.
type Group { stage: Size, sources: List<Source> }

// The groups that share their hours, and the nodes that cover those in a binary tree of the slots.
type Shift { hours: Hours, groups: List<Group>, nodes: List<Size> }

pub type Sound { pub slots: Slots, stage_count: Size, shifts: List<Shift> }

// What each group of each shift brings to one place.
pub type Heard = List<List<F32>>

pub fn Sound.new(festival: Festival) -> Sound {
  var by_hours = Map<Hours, Map<Size, List<Source>>>()
  for index in plain.by_rank(festival.stages) {
    for speaker in festival.stages[index].speakers {
      by_hours.get_or_insert(speaker.hours, Map()).get_or_insert(index, []).push(Source(speaker))
    }
  }

  slots = Slots(by_hours.keys() + festival.limits.map(limit => limit.hours))
  shifts = by_hours.map((hours, by_stage) => {
    var groups = List<Group>()
    for stage, sources in by_stage {
      for part in sources.chunks(256) { groups.push(Group { stage, sources: copy part }) }
    }

    Shift { hours, groups, nodes: covering_nodes(hours, slots.starts) }
  })

  Sound { slots, stage_count: festival.stages.size, shifts }
}

fn covering_nodes(hours: Hours, starts: [Minute]) -> List<Size> {
  var is_covered = List.filled(starts.size, false) + starts.map(start => hours.covers(start))
  for node in reverse 1..starts.size {
    is_covered[node] = is_covered[2 * node] and is_covered[2 * node + 1]
  }

  var nodes = List<Size>()
  for node in 1..is_covered.size {
    if is_covered[node] and not is_covered[node / 2] { nodes.push(node) }
  }

  nodes
}

pub fn Sound.hear(self, place: Position) -> Heard {
  @shifts.map(shift => shift.groups.map(group => {
    var sum = F32(0)
    for source in group.sources { sum += source.energy_at(place) }
    sum
  }))
}

// The total energy in each slot. `gains` has the share of each stage's energy that's left.
pub fn Sound.mix(self, heard: Heard, gains: [F64]) -> List<F64> {
  var tree = List.filled(2 * @slots.starts.size, 0.0)
  for at, shift in @shifts {
    var sum = 0.0
    for index, group in shift.groups { sum += F64(heard[at][index]) * gains[group.stage] }
    for node in shift.nodes { tree[node] += sum }
  }

  for node in 2..tree.size { tree[node] += tree[node / 2] }
  tree.split_off(@slots.starts.size)
}

// What each stage brings in one slot, as planned.
pub fn Sound.by_stage(self, heard: Heard, slot: Size) -> List<F64> {
  var energies = List.filled(@stage_count, 0.0)
  for at, shift in @shifts {
    if not shift.hours.covers(@slots.starts[slot]) { continue }
    for index, group in shift.groups { energies[group.stage] += F64(heard[at][index]) }
  }

  energies
}
