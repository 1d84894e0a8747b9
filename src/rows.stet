// Helpers for vector code. In a `simd fn`, a row of numbers is kept in vector registers.

pub inline fn row<n>(lane: fn(Int) -> F32) -> [F32; n] {
  var values = [F32(0); n]
  for k in 0..n { values[k] = lane(k) }
  values
}

pub inline fn doubles<n>(lane: fn(Int) -> F64) -> [F64; n] {
  var values = [0.0; n]
  for k in 0..n { values[k] = lane(k) }
  values
}

// These take one instruction. `max` and `min` take several, to deal with NaN.
pub inline fn larger<T: Ordered + Plain>(a: T, b: T) -> T {
  if a > b { a } else { b }
}

pub inline fn smaller<T: Ordered + Plain>(a: T, b: T) -> T {
  if a < b { a } else { b }
}

// A row holds whole numbers as floats, so that one comparison can choose among all of its rows.
pub inline fn whole(number: F64) -> Int { number.to_int() else panic("the number is whole") }
