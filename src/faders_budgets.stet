// Keeps each stage's loads on the budgets, and which budgets are in each period's hours. Those are
// kept as spans of their numbers, so that the vector loops can go over them.
part of faders

// The budgets from number `first` up to `end`.
data Span { first: Size, end: Size }

spec fn are_spans(spans: [Span], count: Int) -> Bool {
  every later, span in spans {
    span.first <= span.end <= count
      and every earlier in 0..later { spans[earlier].end <= span.first }
  }
}

spec fn is_in(spans: [Span], budget: Int) -> Bool {
  any span in spans { span.first <= budget < span.end }
}

// Whether the spans have just those of these budgets that are in the period's hours.
spec fn are_during(spans: [Span], timetable: Timetable, period: Size, lineups: [Size]) -> Bool {
  every budget, lineup in lineups { is_in(spans, budget) == timetable.takes_in(period, lineup) }
}

inline fn Faders.loads_of(self, period: Size) -> [F64] { @loads[@timetable.periods[period].stage] }

// A period's largest load on the budgets from number `first` on.
fn Faders.largest_load(self, period: Size, first: Size) -> F64 {
  var most = 0.0
  for span in @spans[period] {
    if span.end <= first { continue }
    most = larger(largest(@loads_of(period)[max(span.first, first)..span.end]), most)
  }

  most
}

spec fn are_loads(loads: [F64], count: Int) -> Bool {
  loads.size == count and every load in loads { load >= 0.0 }
}

spec fn extends(loads: [F64], earlier: [F64], count: Int) -> Bool {
  if are_loads(earlier, earlier.size) { are_loads(loads, earlier.size + count) }
}

// Each core takes a few stages, whose energies are side by side in every budget.
fn add_all_loads(edit stages: [List<F64>], budgets: [Budget]) {
  proved require every budget in budgets { budget.planned.size == stages.size }
  claim every at, loads in stages { extends(loads, (old stages)[at], budgets.size) }
  claim terminates

  stages.parallel_chunks(16, (first, edit part) => { add_loads(edit part, first, budgets) })
}

inline fn add_loads(edit stages: [List<F64>], first: Size, budgets: [Budget]) {
  claim every at, loads in stages { extends(loads, (old stages)[at], budgets.size) }

  for edit loads in stages { loads.reserve_exact(budgets.size) }
  for done, budget in budgets {
    invariant every at, loads in stages { extends(loads, (old stages)[at], done) }

    for at, edit loads in stages { loads.push(budget.planned[first + at] / budget.energy) }
  }
}

// Gives the budgets from number `first` on to the periods whose hours they're in.
fn add_spans(edit spans: [List<Span>], timetable: Timetable, lineups: [Size], take first: Size) {
  proved require first <= lineups.size and spans.size == timetable.periods.size
  proved require every period, each in spans {
    are_spans(each, first) and are_during(each, timetable, period, lineups[..first])
  }

  claim every period, each in spans {
    are_spans(each, lineups.size) and are_during(each, timetable, period, lineups)
  }

  for end in first + 1..lineups.size + 1 {
    invariant first < end
      and every budget in first..min(end, lineups.size) { lineups[budget] == lineups[first] }

    invariant every period, each in spans {
      are_spans(each, first) and are_during(each, timetable, period, lineups[..first])
    }

    if end < lineups.size and lineups[end] == lineups[first] { continue }
    add_to_each(edit spans, timetable.during(lineups[first]), Span { first, end })
    first = end
  }
}

spec fn has_gained(spans: [Span], earlier: [Span], span: Span) -> Bool {
  are_spans(spans, span.end) and every budget in 0..span.end {
    is_in(spans, budget) == (is_in(earlier, budget) or budget >= span.first)
  }
}

inline fn add_to_each(edit spans: [List<Span>], periods: [Size], span: Span) {
  proved require are_ascending(periods) and span.first <= span.end
  proved require every each in spans { are_spans(each, span.first) }
  claim every period, each in spans {
    earlier = (old spans)[period]
    if periods.has(period) { has_gained(each, earlier, span) } else { each == earlier }
  }

  for at, period in periods {
    invariant every other, each in spans {
      earlier = (old spans)[other]
      if periods[..at].has(other) { has_gained(each, earlier, span) } else { each == earlier }
    }

    add_span(edit spans[period], span)
  }
}

inline fn add_span(edit spans: List<Span>, span: Span) {
  proved require are_spans(spans, span.first) and span.first <= span.end
  claim has_gained(spans, old spans, span)

  if spans.last() is some(last) and last.end == span.first {
    spans[spans.size - 1].end = span.end
  } else {
    spans.push(span)
  }
}

// The budget that would be furthest over if this period were one step louder.
pub fn Faders.broken_by_raising(self, period: Size) -> Size {
  require @cuts[period] > 0
  proved require @has_no_needless_cut()
  claim @is_needed_for(period, result)

  rise = @rise(period)
  var worst: Size = 0, most = 1.0
  loads = @loads_of(period)
  for at, span in @spans[period] {
    invariant if most == 1.0 {
      every earlier in 0..@used.size {
        not (is_in(@spans[period][..at], earlier) and @is_needed_for(period, earlier))
      }
    } else {
      most > 1.0 and @is_needed_for(period, worst)
    }

    for budget in span.first..span.end {
      invariant if most == 1.0 {
        every earlier in 0..@used.size {
          not ((is_in(@spans[period][..at], earlier) or span.first <= earlier < budget)
            and @is_needed_for(period, earlier))
        }
      } else {
        most > 1.0 and @is_needed_for(period, worst)
      }

      used = @used[budget] + loads[budget] * rise
      if used > most { (worst, most) = (budget, used) }
    }
  }

  worst
}
