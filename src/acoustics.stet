// The sound model, worked out for many places at a time. README.md gives it as a formula.
//
// Sounds are added as energies, in which 0 dB is 1 and each 10 dB is ten times as much.
//
// The report lists excesses in order of size, so even the last bit of an energy can show in it.
// The tests hold this code to the rounding in reference_sound.tests.
import arrays
import ./disc { Disc }
import ./festival { Level, Position, Speaker }
import ./rows { larger, row, smaller }

// A speaker sends this share of its energy straight behind it.
const rear_share = 0.1

const air_decibels_per_metre = 0.005

// The air takes no more beyond this distance. It has taken 100 dB by then, and going on would only
// lead to numbers too small for an F32.
const max_air_metres = 20_000.0

pub fn energy_of(level: Level) -> F64 { F64(10).pow(F64(level.units) / 1000.0) }
pub fn decibels_of(energy: F64) -> F64 { 10.0 * energy.log10() }

// One F32 holds a UTM northing only to a quarter of a metre, which is 2 dB next to a speaker. So a
// coordinate is kept as two that add up to it, and each is subtracted separately.
type SplitMetres<T> { coarse: T, fine: T }

inline fn split(metres: F64) -> SplitMetres<F32> {
  coarse = F32(metres)
  SplitMetres { coarse, fine: F32(metres - F64(coarse)) }
}

// `scaled_inverse_sqrt` is this many times too large. The numbers that it's multiplied by are made
// smaller to match, which is exact, since it's a power of two.
const scale = F32(16)

// A speaker, as the inner loop needs it. At one metre, and an angle `a` from where it points, its
// energy is `rear + beam * ((1 + cos a) / 2)²`, apart from the scale.
pub type Emitter {
  east: SplitMetres<F32>,
  north: SplitMetres<F32>,
  aim_east: F32,  // The aim is half a unit long, which does that division by 2.
  aim_north: F32,
  rear: F32,
  beam: F32,
}

pub fn Emitter.new(speaker: Speaker) -> Emitter {
  energy = energy_of(speaker.level)
  (angle, rear) = match speaker.direction {
    some(bearing) => (bearing.to_radians(), energy * rear_share)
    none => (0.0, energy)
  }

  Emitter {
    east: split(speaker.position.east),
    north: split(speaker.position.north),
    aim_east: F32(angle.sin() / 2.0) / scale,
    aim_north: F32(angle.cos() / 2.0) / scale,
    rear: F32(rear) / (scale * scale),
    beam: F32(energy - rear) / (scale * scale),
  }
}

// Two emitters with the same bits bring the same energy to every place.
pub fn Emitter.bits(self) -> [u32; 8] {
  numbers = [
    @east.coarse,
    @east.fine,
    @north.coarse,
    @north.fine,
    @aim_east,
    @aim_north,
    @rear,
    @beam,
  ]
  arrays.map(numbers, number => number.bits())
}

// Whether the distances from some speakers to some places are all within `max_air_metres`, or all
// beyond it. Knowing that changes no result, but saves steps.
pub type Reach = unknown | within | beyond

pub inline fn Reach.between(speakers: Disc, places: Disc) -> Reach {
  (square, radii) = (speakers.square_distance(places), speakers.radius + places.radius)
  (inner, outer) = (F32(max_air_metres) - radii, F32(max_air_metres) + radii)
  if square > outer * outer { return :beyond }
  if inner > 0.0 and square < inner * inner { :within } else { :unknown }
}

// The places that are listened at together, one in each of `n` lanes.
pub type Tile<n> { east: SplitMetres<[F32; n]>, north: SplitMetres<[F32; n]> }

// Spare lanes listen at the last place again.
pub inline fn Tile.new<n>(places: [Position]) -> Tile<n> {
  require 0 < places.size <= n

  var east = [0.0; n], north = [0.0; n]
  for k in 0..n {
    place = places[min(k, places.size - 1)]
    (east[k], north[k]) = (place.east, place.north)
  }

  Tile { east: split_each(east), north: split_each(north) }
}

inline fn split_each<n>(metres: [F64; n]) -> SplitMetres<[F32; n]> {
  SplitMetres {
    coarse: row<n>(k => split(metres[k]).coarse),
    fine: row<n>(k => split(metres[k]).fine),
  }
}

// Returns the energy that the emitters together bring to each place.
pub inline fn Tile.hear<n>(self, emitters: [Emitter], reach: Reach) -> [F32; n] {
  // Each arm gets a loop of its own, with only the steps that it needs.
  match reach {
    :unknown => @add_up(emitters, :unknown)
    :within => @add_up(emitters, :within)
    :beyond => @add_up(emitters, :beyond)
  }
}

// The compiler only unrolls a short loop over the lanes, so each step has its own.
inline fn Tile.add_up<n>(self, emitters: [Emitter], reach: Reach) -> [F32; n] {
  var sum = [F32(0); n]
  for emitter in emitters {
    (east, north) = (offsets(@east, emitter.east), offsets(@north, emitter.north))
    square = row<n>(k => larger(east[k].mul_add(east[k], north[k] * north[k]), 1.0))
    inverse = scaled_inverse_sqrt(square)
    sent = emitter.sent_toward(east, north, inverse)
    spread = row<n>(k => sent[k] * (inverse[k] * inverse[k]))
    air = match reach {
      :unknown => left_by_air(row<n>(k => smaller(square[k] * inverse[k], max_scaled_metres)))
      :within => left_by_air(row<n>(k => square[k] * inverse[k]))
      :beyond => [least_left_by_air; n]
    }

    for k in 0..n { sum[k] += spread[k] * air[k] }
  }

  sum
}

inline fn offsets<n>(places: SplitMetres<[F32; n]>, from: SplitMetres<F32>) -> [F32; n] {
  row<n>(k => (places.coarse[k] - from.coarse) + (places.fine[k] - from.fine))
}

// The energy at one metre, toward places that are given in metres from the emitter.
inline fn Emitter.sent_toward<n>(
  self,
  east: [F32; n],
  north: [F32; n],
  inverse: [F32; n],
) -> [F32; n] {
  facing = row<n>(k => east[k].mul_add(@aim_east, north[k] * @aim_north).mul_add(inverse[k], 0.5))
  row<n>(k => (facing[k] * facing[k]).mul_add(@beam, @rear))
}

// A guess from the number's bits, and two Newton steps. Leaving out their halving saves a
// multiplication, and makes the first result -2 times what it should be, and the second 16 times.
inline fn scaled_inverse_sqrt<n>(x: [F32; n]) -> [F32; n] {
  guess = row<n>(k => F32.from_bits(0x5f37_5a86 -% (x[k].bits() >> 1)))
  closer = row<n>(k => guess[k] * (x[k] * guess[k]).mul_add(guess[k], -3.0))
  row<n>(k => closer[k] * (x[k] * closer[k]).mul_add(closer[k], -12.0))
}

const air_exponent_per_metre = F32(-air_decibels_per_metre * F64(10).ln() / 10.0)
const max_scaled_metres = F32(max_air_metres) * scale
const least_left_by_air = left_by_air([max_scaled_metres])[0]

// The share of the energy that's left after this much air. It's an exponential, so this takes a
// short Taylor series for a 64th of the way, and squares that six times.
inline fn left_by_air<n>(scaled_metres: [F32; n]) -> [F32; n] {
  x = row<n>(k => scaled_metres[k] * (air_exponent_per_metre / 64.0 / scale))
  high_terms = row<n>(k => x[k].mul_add(1.0 / 120.0, 1.0 / 24.0).mul_add(x[k], 1.0 / 6.0))
  share = row<n>(k => high_terms[k].mul_add(x[k], 0.5).mul_add(x[k], 1.0).mul_add(x[k], 1.0))
  eighth_power(eighth_power(share))
}

inline fn eighth_power<n>(x: [F32; n]) -> [F32; n] {
  square = row<n>(k => x[k] * x[k])
  fourth = row<n>(k => square[k] * square[k])
  row<n>(k => fourth[k] * fourth[k])
}

// This is far more than the share by which an energy here can differ from the model.
const kernel_error = F32(0.002)

// Speakers that stand in a disc, taken together as if they were all at its centre. At one metre,
// toward a unit vector (x, y), they send `flat + x (east + x east_east + y east_north) +
// y (north + y north_north)`. The scales are the emitters'.
pub type Blend {
  disc: Disc,
  air: F32,  // The share that's left after the disc's radius.
  peak: F32 = 0.0,
  flat: F32 = 0.0,
  east: F32 = 0.0,
  north: F32 = 0.0,
  east_east: F32 = 0.0,
  east_north: F32 = 0.0,
  north_north: F32 = 0.0,
}

fn left_after(metres: F32) -> F32 {
  (metres * air_exponent_per_metre).exp() * (1.0 - kernel_error)
}

pub fn Blend.new(emitters: [Emitter], disc: Disc) -> Blend {
  var blend = Blend { disc, air: left_after(disc.radius) }
  for emitter in emitters {
    Emitter { aim_east, aim_north, rear, beam, .. } = emitter
    blend.peak += (rear + beam) * (scale * scale) * (1.0 + kernel_error)
    blend.flat += rear + 0.25 * beam
    blend.east += beam * aim_east
    blend.north += beam * aim_north
    blend.east_east += beam * aim_east * aim_east
    blend.east_north += 2.0 * beam * aim_east * aim_north
    blend.north_north += beam * aim_north * aim_north
  }

  blend
}

// Discs of places, one in each lane. Spare lanes have the last one again.
pub type Areas<n> { east: [F32; n], north: [F32; n], radius: [F32; n], air: [F32; n] }

pub fn Areas.new<n>(discs: [Disc]) -> Areas<n> {
  require 0 < discs.size <= n

  last = discs.size - 1
  radius = row<n>(k => discs[min(k, last)].radius)
  Areas {
    east: row<n>(k => discs[min(k, last)].east),
    north: row<n>(k => discs[min(k, last)].north),
    radius,
    air: row<n>(k => left_after(radius[k])),
  }
}

// What the centre of each area gets, roughly, and the least and the most that any place in it does.
pub data Estimate<n> { middle: [F32; n], low: [F32; n], high: [F32; n] }

// At `d` metres, a metre's step by a speaker or a place changes the logarithm of the energy by at
// most 2 / d for spreading, and 1.45 / d sideways for direction. Together that's under 2.5 / d,
// besides the air. So steps of `r` in all change the energy by at most (1 - r / d)^2.5, either way.
pub inline fn Areas.estimate<n>(self, blend: Blend) -> Estimate<n> {
  east = row<n>(k => @east[k] - blend.disc.east)
  north = row<n>(k => @north[k] - blend.disc.north)
  square = row<n>(k => larger(east[k].mul_add(east[k], north[k] * north[k]), 1.0))
  inverse = scaled_inverse_sqrt(square)
  air = left_by_air(row<n>(k => smaller(square[k] * inverse[k], max_scaled_metres)))

  (x, y) = (row<n>(k => east[k] * inverse[k]), row<n>(k => north[k] * inverse[k]))
  by_x = row<n>(k => x[k].mul_add(blend.east_east, y[k].mul_add(blend.east_north, blend.east)))
  by_y = row<n>(k => y[k].mul_add(blend.north_north, blend.north))
  sent = row<n>(k => x[k].mul_add(by_x[k], y[k].mul_add(by_y[k], blend.flat)))
  middle = row<n>(k => sent[k] * (inverse[k] * inverse[k]) * air[k])

  // This polynomial is just under the power of 2.5. It's 0 if the discs may overlap.
  steps = row<n>(k => (@radius[k] + blend.disc.radius) * ((1.0 + kernel_error) / scale))
  left = row<n>(k => larger(1.0 - steps[k] * inverse[k], 0.0))
  spreading = row<n>(k => left[k] * left[k] * left[k] * left[k].mul_add(-0.5, 1.5))
  share = row<n>(k => spreading[k] * @air[k] * blend.air)
  Estimate {
    middle,
    low: row<n>(k => middle[k] * share[k]),
    high: row<n>(k => smaller(middle[k] / share[k], blend.peak)),
  }
}
