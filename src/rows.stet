// Helpers for vector code. In a `simd fn`, a row of F32s is kept in vector registers.

pub inline fn row<n>(lane: fn(Int) -> F32) -> [F32; n] {
  var values = [F32(0); n]
  for k in 0..n { values[k] = lane(k) }
  values
}

// These take one instruction. `max` and `min` take several, to deal with NaN.
pub inline fn larger<T: Ordered + Plain>(a: T, b: T) -> T {
  if a > b { a } else { b }
}

pub inline fn smaller<T: Ordered + Plain>(a: T, b: T) -> T {
  if a < b { a } else { b }
}
