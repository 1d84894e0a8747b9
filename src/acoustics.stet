// The sound model, worked out for 16 places at a time. README.md gives it as a formula.
//
// Sounds are added as energies, in which 0 dB is 1 and each 10 dB is ten times as much.
import ./festival { Level, Position, Speaker }

pub const lanes = 16

// One number for each place in a tile.
pub type Row = [F32; lanes]

// A speaker sends this share of its energy straight behind it.
const rear_share = 0.1

const air_decibels_per_metre = 0.005

// The air takes no more beyond this distance. It has taken 100 dB by then, and going on would only
// lead to numbers too small for an F32.
const max_air_metres = 20_000.0

pub fn energy_of(level: Level) -> F64 { F64(10).pow(F64(level.units) / 1000.0) }
pub fn decibels_of(energy: F64) -> F64 { 10.0 * energy.log10() }

// One F32 holds a UTM northing only to a quarter of a metre, which is 2 dB next to a speaker. So a
// coordinate is kept as two that add up to it, and each is subtracted separately.
type Split<T> { coarse: T, fine: T }

fn split(metres: F64) -> Split<F32> {
  coarse = F32(metres)
  Split { coarse, fine: F32(metres - F64(coarse)) }
}

// A speaker, as the inner loop needs it. At one metre, and an angle `a` from where it points, its
// energy is `rear + beam * ((1 + cos a) / 2)²`.
pub type Emitter {
  east: Split<F32>,
  north: Split<F32>,
  aim_east: F32,  // The aim is half a unit long, which does that division by 2.
  aim_north: F32,
  rear: F32,
  beam: F32,
}

pub fn Emitter.new(speaker: Speaker) -> Emitter {
  energy = energy_of(speaker.level)
  (angle, rear) = match speaker.direction {
    some(bearing) => (bearing.to_radians(), energy * rear_share)
    none => (0.0, energy)
  }

  Emitter {
    east: split(speaker.position.east),
    north: split(speaker.position.north),
    aim_east: F32(angle.sin() / 2.0),
    aim_north: F32(angle.cos() / 2.0),
    rear: F32(rear),
    beam: F32(energy - rear),
  }
}

// The places that are listened at together, one in each lane. Spare lanes listen at the origin.
pub type Tile { east: Split<Row>, north: Split<Row> }

pub fn Tile.new(places: [Position]) -> Tile {
  require places.size <= lanes

  origin = Split { coarse: [F32(0); lanes], fine: [F32(0); lanes] }
  var tile = Tile { east: origin, north: origin }
  for lane, place in places {
    (east, north) = (split(place.east), split(place.north))
    (tile.east.coarse[lane], tile.east.fine[lane]) = (east.coarse, east.fine)
    (tile.north.coarse[lane], tile.north.fine[lane]) = (north.coarse, north.fine)
  }

  tile
}

// Returns the energy that each group of emitters brings to each place. The groups follow one
// another in `emitters`, and `ends` says where each one ends.
pub simd fn Tile.hear(self, emitters: [Emitter], ends: [Size]) -> List<Row> {
  var heard = List<Row>(), start: Size = 0
  heard.reserve(ends.size)
  for end in ends {
    var sum = [F32(0); lanes]
    for emitter in emitters[start..end] {
      for k in 0..lanes {
        east = (@east.coarse[k] - emitter.east.coarse) + (@east.fine[k] - emitter.east.fine)
        north = (@north.coarse[k] - emitter.north.coarse) + (@north.fine[k] - emitter.north.fine)
        sum[k] += emitter.energy_at(east, north)
      }
    }

    heard.push(sum)
    start = end
  }

  heard
}

// The place is given in metres from the emitter.
inline fn Emitter.energy_at(self, east: F32, north: F32) -> F32 {
  true_square = east.mul_add(east, north * north)
  square = if true_square > 1.0 { true_square } else { 1.0 }
  inverse = inverse_sqrt(square)
  facing = east.mul_add(@aim_east, north * @aim_north).mul_add(inverse, 0.5)
  (facing * facing).mul_add(@beam, @rear) * (inverse * inverse) * left_by_air(square * inverse)
}

// A guess from the number's bits, and two Newton steps. With AVX-512, the whole loop takes a
// quarter less time this way than with a root and a division.
inline fn inverse_sqrt(x: F32) -> F32 {
  guess = F32.from_bits(0x5f37_5a86 -% (x.bits() >> 1))
  minus_half = x * -0.5
  closer = guess * (minus_half * guess).mul_add(guess, 1.5)
  closer * (minus_half * closer).mul_add(closer, 1.5)
}

const air_exponent_per_metre = F32(-air_decibels_per_metre * F64(10).ln() / 10.0)

// The share of the energy that's left after this much air. It's an exponential, so this takes a
// short Taylor series for a 64th of the way, and squares that six times.
inline fn left_by_air(metres: F32) -> F32 {
  counted = if metres < max_air_metres { metres } else { max_air_metres }
  x = counted * (air_exponent_per_metre / 64.0)
  high_terms = x.mul_add(1.0 / 120.0, 1.0 / 24.0).mul_add(x, 1.0 / 6.0)
  share = high_terms.mul_add(x, 0.5).mul_add(x, 1.0).mul_add(x, 1.0)
  eighth_power(eighth_power(share))
}

inline fn eighth_power(x: F32) -> F32 {
  square = x * x
  fourth = square * square
  fourth * fourth
}
