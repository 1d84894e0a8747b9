// The vector loops that go over the budgets.
part of faders

simd fn add_scaled(edit totals: [F64], terms: [F64], spans: [Span], scale: F64) {
  require totals.size == terms.size
  proved require are_spans(spans, totals.size)
  claim every i, total in totals {
    identical(
      total,
      if is_in(spans, i) { (old totals)[i] + terms[i] * scale } else { (old totals)[i] },
    )
  }

  for Span { first, end } in spans { add_each(edit totals[first..end], terms[first..end], scale) }
}

inline fn add_each(edit totals: [F64], terms: [F64], scale: F64) {
  require totals.size == terms.size
  claim every i, total in totals { identical(total, (old totals)[i] + terms[i] * scale) }

  for i in 0..totals.size { totals[i] += terms[i] * scale }
}

simd fn would_break(used: [F64], loads: [F64], spans: [Span], rise: F64) -> Bool {
  require used.size == loads.size
  proved require are_spans(spans, used.size)
  claim result == any i in 0..used.size { is_in(spans, i) and used[i] + loads[i] * rise > 1.0 }

  for Span { first, end } in spans {
    if would_break_any(used[first..end], loads[first..end], rise) { return true }
  }

  false
}

inline fn would_break_any(used: [F64], loads: [F64], rise: F64) -> Bool {
  require used.size == loads.size
  claim result == any i in 0..used.size { used[i] + loads[i] * rise > 1.0 }

  for i in 0..used.size {
    if used[i] + loads[i] * rise > 1.0 { return true }
  }

  false
}

// This is 0 if none is positive.
simd fn largest(numbers: [F64]) -> F64 {
  claim every number in numbers { not (number > result) }

  var tops = [0.0; 16], at: Size = 0
  while at + 16 <= numbers.size {
    invariant at % 16 == 0 and at <= numbers.size and every top in tops { top >= 0.0 }
    invariant every done in 0..at { not (numbers[done] > tops[done % 16]) }

    for k in 0..16 { tops[k] = larger(numbers[at + k], tops[k]) }
    at += 16
  }

  var most = 0.0
  for rest in at..numbers.size {
    invariant most >= 0.0 and every done in at..rest { not (numbers[done] > most) }

    most = larger(numbers[rest], most)
  }

  for k in 0..16 {
    invariant most >= 0.0 and every done in at..numbers.size { not (numbers[done] > most) }
    invariant every done in 0..k { tops[done] <= most }

    most = larger(tops[k], most)
  }

  most
}
