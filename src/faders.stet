// Chooses a cut for each period, a step at a time, so that the stages fit into a set of budgets.
// The last step ends at the period's deepest cut, so it may be short.
//
// A budget stands for one building at one time. It's the energy that may arrive there beyond what
// would with every stage at its minimum. So there's always a way to fit into all of them. A
// period's cut counts only toward the budgets that are in its hours.
import ./festival { Cut, Step, max_decibels }
import ./periods { Timetable }
import ./rows { larger }
import ./soundscape { are_ascending, deeper_is_quieter, gain }

pub type Faders {
  pub readonly cuts: List<Cut>,
  pub readonly max_cuts: List<Cut>,
  pub readonly step: Step,
  timetable: read Timetable,
  loads: List<List<F64>>,    // For each stage, its planned energy as a multiple of each budget.
  spans: List<List<Span>>,   // For each period, the budgets that are in its hours.
  lineups: List<Size> = [],  // For each budget, its lineup in the timetable.
  used: List<F64> = [],      // The share of each budget that's used.
}
  claim @cuts.size == @max_cuts.size
  claim every period, cut in @cuts { cut <= @max_cuts[period] }
  claim every period, cut in @cuts { cut % @step == 0 or cut == @max_cuts[period] }
  claim @timetable.periods.size == @cuts.size and @spans.size == @cuts.size
  claim every period in @timetable.periods { period.stage < @loads.size }
  claim every loads in @loads { are_loads(loads, @used.size) }
  claim @lineups.size == @used.size
  claim every spans in @spans { are_spans(spans, @used.size) }
  claim every period, spans in @spans { are_during(spans, @timetable, period, @lineups) }

// One step back from a short step is the last whole one.
fn step_back(cut: Cut, step: Step) -> Cut {
  require cut > 0
  claim result % step == 0 and cut - step <= result < cut

  cut - 1 - (cut - 1) % step
}

fn Faders.next_step(self, period: Size) -> Cut { min(@cuts[period] + @step, @max_cuts[period]) }

// The budgets from number `first` up to `end`.
data Span { first: Size, end: Size }

spec fn are_spans(spans: [Span], count: Int) -> Bool {
  every later, span in spans {
    span.first <= span.end <= count
      and every earlier in 0..later { spans[earlier].end <= span.first }
  }
}

spec fn is_in(spans: [Span], budget: Int) -> Bool {
  any span in spans { span.first <= budget < span.end }
}

// Whether the spans have just those of these budgets that are in the period's hours.
spec fn are_during(spans: [Span], timetable: Timetable, period: Size, lineups: [Size]) -> Bool {
  every budget, lineup in lineups { is_in(spans, budget) == timetable.takes_in(period, lineup) }
}

inline fn Faders.loads_of(self, period: Size) -> [F64] { @loads[@timetable.periods[period].stage] }

// Whether a budget would be over if this period were one step louder.
pub spec fn Faders.is_needed_for(self, period: Size, budget: Size) -> Bool {
  period < @cuts.size
    and budget < @used.size
    and @cuts[period] > 0
    and is_in(@spans[period], budget)
    and @used[budget]
        + @loads_of(period)[budget] * (gain(step_back(@cuts[period], @step)) - gain(@cuts[period]))
      > 1.0
}

spec fn Faders.is_settled(self, period: Size) -> Bool {
  period < @cuts.size
    and (@cuts[period] == 0 or any budget in 0..@used.size { @is_needed_for(period, budget) })
}

pub spec fn Faders.has_no_needless_cut(self) -> Bool {
  every period in 0..@cuts.size { @is_settled(period) }
}

pub spec fn Faders.is_within_budgets(self) -> Bool {
  every share in @used { not (share > 1.0) }
}

pub fn Faders.new(timetable: Timetable, take max_cuts: List<Cut>, step: Step) -> Faders {
  require max_cuts.size == timetable.periods.size
  claim result.is_within_budgets() and result.has_no_needless_cut()

  Faders {
    cuts: List.filled(max_cuts.size, Cut(0)),
    timetable,
    loads: List.filled(timetable.stage_count(), []),
    spans: max_cuts.map(_ => []),
    max_cuts,
    step,
  }
}

// `planned` has what each stage brings. `energy` is the most that may arrive beyond the minimum.
pub data Budget { lineup: Size, planned: List<F64>, energy: F64 }
  where energy > 0.0 and planned.all(each => 0.0 <= each <= F64.max_value())

// The budgets are numbered as they're added. It's quickest if they're in the order of their
// lineups.
pub fn Faders.add_budgets(edit self, budgets: [Budget]) {
  require budgets.all(budget => budget.planned.size == @loads.size)
  claim terminates

  add_all_loads(edit @loads, budgets)
  first_new = @used.size
  @used.grow_by(budgets.size, 0.0)
  for budget in budgets { @lineups.push(budget.lineup) }
  add_spans(edit @spans, @timetable, @lineups, first_new)

  // A period has to fit by itself, whatever the others do. Seeing to that here also keeps huge
  // numbers out of `used`, whose rounding errors would outlast them.
  for period in 0..@cuts.size {
    load = @largest_load(period, first_new)
    while @cuts[period] < @max_cuts[period] and load * @gain_above_minimum(period) > 1.0 {
      decreases @max_cuts[period] - @cuts[period]

      @cuts[period] = @next_step(period)
    }
  }
}

// A period's largest load on the budgets from number `first` on.
fn Faders.largest_load(self, period: Size, first: Size) -> F64 {
  var most = 0.0
  for span in @spans[period] {
    if span.end <= first { continue }
    most = larger(largest(@loads_of(period)[max(span.first, first)..span.end]), most)
  }

  most
}

spec fn are_loads(loads: [F64], count: Int) -> Bool {
  loads.size == count and every load in loads { load >= 0.0 }
}

spec fn extends(loads: [F64], earlier: [F64], count: Int) -> Bool {
  if are_loads(earlier, earlier.size) { are_loads(loads, earlier.size + count) }
}

// Each core takes a few stages, whose energies are side by side in every budget.
fn add_all_loads(edit stages: [List<F64>], budgets: [Budget]) {
  proved require every budget in budgets { budget.planned.size == stages.size }
  claim every at, loads in stages { extends(loads, (old stages)[at], budgets.size) }
  claim terminates

  stages.parallel_chunks(16, (first, edit part) => { add_loads(edit part, first, budgets) })
}

inline fn add_loads(edit stages: [List<F64>], first: Size, budgets: [Budget]) {
  claim every at, loads in stages { extends(loads, (old stages)[at], budgets.size) }

  for edit loads in stages { loads.reserve_exact(budgets.size) }
  for done, budget in budgets {
    invariant every at, loads in stages { extends(loads, (old stages)[at], done) }

    for at, edit loads in stages { loads.push(budget.planned[first + at] / budget.energy) }
  }
}

// Gives the budgets from number `first` on to the periods whose hours they're in.
fn add_spans(edit spans: [List<Span>], timetable: Timetable, lineups: [Size], take first: Size) {
  proved require first <= lineups.size and spans.size == timetable.periods.size
  proved require every period, each in spans {
    are_spans(each, first) and are_during(each, timetable, period, lineups[..first])
  }

  claim every period, each in spans {
    are_spans(each, lineups.size) and are_during(each, timetable, period, lineups)
  }

  for end in first + 1..lineups.size + 1 {
    invariant first < end
      and every budget in first..min(end, lineups.size) { lineups[budget] == lineups[first] }

    invariant every period, each in spans {
      are_spans(each, first) and are_during(each, timetable, period, lineups[..first])
    }

    if end < lineups.size and lineups[end] == lineups[first] { continue }
    add_to_each(edit spans, timetable.during(lineups[first]), Span { first, end })
    first = end
  }
}

spec fn has_gained(spans: [Span], earlier: [Span], span: Span) -> Bool {
  are_spans(spans, span.end) and every budget in 0..span.end {
    is_in(spans, budget) == (is_in(earlier, budget) or budget >= span.first)
  }
}

inline fn add_to_each(edit spans: [List<Span>], periods: [Size], span: Span) {
  proved require are_ascending(periods) and span.first <= span.end
  proved require every each in spans { are_spans(each, span.first) }
  claim every period, each in spans {
    earlier = (old spans)[period]
    if periods.has(period) { has_gained(each, earlier, span) } else { each == earlier }
  }

  for at, period in periods {
    invariant every other, each in spans {
      earlier = (old spans)[other]
      if periods[..at].has(other) { has_gained(each, earlier, span) } else { each == earlier }
    }

    add_span(edit spans[period], span)
  }
}

inline fn add_span(edit spans: List<Span>, span: Span) {
  proved require are_spans(spans, span.first) and span.first <= span.end
  claim has_gained(spans, old spans, span)

  if spans.last() is some(last) and last.end == span.first {
    spans[spans.size - 1].end = span.end
  } else {
    spans.push(span)
  }
}

// Afterward every budget holds, and no period could be given a step back.
pub fn Faders.balance(edit self) {
  claim @is_within_budgets() and @has_no_needless_cut()
  claim terminates

  @used.fill(0.0)
  for period in 0..@cuts.size {
    if @cuts[period] == @max_cuts[period] { continue }
    add_scaled(
      edit @used,
      @loads[@timetable.periods[period].stage],
      @spans[period],
      @gain_above_minimum(period),
    )
  }

  @turn_down()
  @give_back()
}

fn Faders.gain_above_minimum(self, period: Size) -> F64 {
  gain(@cuts[period]) - gain(@max_cuts[period])
}

// Takes each step from the period that's loudest where things are worst. That's what spares the
// others: a period is only reached once the louder ones are down to its level, or to their minimum.
fn Faders.turn_down(edit self) {
  claim @is_within_budgets()

  // A budget's loads are far apart in memory, so they're gathered the first time that it's worst.
  var gathered = Map<Size, List<F64>>()
  loop {
    decreases max_decibels * @cuts.size - @cuts.sum()

    most = largest(@used)
    if most <= 1.0 { return }
    worst = @used.find(most) else panic("the largest is one of them")
    loads = gathered.get_or_insert_by(worst, () => @loads.map(each => each[worst]))
    period = @loudest_with_room(@lineups[worst], loads)
      else panic("periods at their minimum use none of a budget")
    @set_cut(period, @next_step(period))
  }
}

// `loads` has each stage's load on a budget that has this lineup.
fn Faders.loudest_with_room(self, lineup: Size, loads: [F64]) -> Size? {
  claim if result is some(period) { period < @cuts.size and @cuts[period] < @max_cuts[period] }

  var loudest: Size? = none, most = 0.0
  for period in @timetable.during(lineup) {
    cut = @cuts[period]
    if cut == @max_cuts[period] { continue }
    load = loads[@timetable.periods[period].stage] * gain(cut)
    if load > most { (loudest, most) = (period, load) }
  }

  loudest
}

// A later cut can make an earlier one needless. Each period is offered one step at a time, so
// that the first doesn't get all that's free. One that's refused would be refused again.
fn Faders.give_back(edit self) {
  proved require @is_within_budgets()
  claim @is_within_budgets() and @has_no_needless_cut()

  var waiting = List.filled_by(@cuts.size, period => Size(period))
  while not waiting.is_empty() {
    decreases @cuts.sum() + waiting.size

    // A period only stops waiting when it has nothing to get back, or some budget needs its cut.
    invariant every period in 0..@cuts.size { waiting.has(period) or @is_settled(period) }

    waiting = @offer_steps_back(waiting)
  }
}

// Gives a step back to each of these periods that can have one, and returns those.
fn Faders.offer_steps_back(edit self, periods: [Size]) -> List<Size> {
  proved require @is_within_budgets()
  proved require every period in 0..@cuts.size { periods.has(period) or @is_settled(period) }
  claim @is_within_budgets()
  claim every period in 0..@cuts.size { result.has(period) or @is_settled(period) }
  claim @cuts.sum() + result.size <= old @cuts.sum()

  var raised = List<Size>()
  for at, period in periods {
    invariant every each in 0..@cuts.size {
      raised.has(each) or periods[at..].has(each) or @is_settled(each)
    }

    if @try_raising(period) { raised.push(period) }
  }

  raised
}

fn Faders.try_raising(edit self, period: Size) -> Bool {
  require period < @cuts.size
  proved require @is_within_budgets()
  claim @is_within_budgets() and @cuts.size == old @cuts.size
  claim @cuts.sum() + Int(result) <= old @cuts.sum()
  claim result or @is_settled(period)
  claim every other in 0..@cuts.size {
    if other != period and (old self).is_settled(other) { @is_settled(other) }
  }

  if @cuts[period] == 0 or would_break(@used, @loads_of(period), @spans[period], @rise(period)) {
    return false
  }

  proof deeper_is_quieter(step_back(@cuts[period], @step), @cuts[period])
  spec rise = @rise(period)
  prove 0.0 < rise <= 1.0
  @set_cut(period, step_back(@cuts[period], @step))
  prove every budget, share in @used {
    before = (old @used)[budget]
    identical(
      share,
      if is_in(@spans[period], budget) {
        before + @loads_of(period)[budget] * rise
      } else {
        before
      },
    )
  }

  prove every load in @loads_of(period) { load * rise >= 0.0 }
  prove every other in 0..@cuts.size {
    every budget in 0..@used.size {
      if other != period and (old self).is_needed_for(other, budget) {
        @is_needed_for(other, budget)
      }
    }
  } by {
    stays_over(
      (old @used)[budget],
      @loads_of(period)[budget] * rise,
      @loads_of(other)[budget] * (gain(step_back(@cuts[other], @step)) - gain(@cuts[other])),
    )
  }

  true
}

proof fn stays_over(used: F64, added: F64, raised: F64) {
  claim if added >= 0.0 and used + raised > 1.0 { (used + added) + raised > 1.0 }
}

fn Faders.rise(self, period: Size) -> F64 {
  gain(step_back(@cuts[period], @step)) - gain(@cuts[period])
}

// The budget that would be furthest over if this period were one step louder.
pub fn Faders.broken_by_raising(self, period: Size) -> Size {
  require @cuts[period] > 0
  proved require @has_no_needless_cut()
  claim @is_needed_for(period, result)

  rise = @rise(period)
  var worst: Size = 0, most = 1.0
  loads = @loads_of(period)
  for at, span in @spans[period] {
    invariant if most == 1.0 {
      every earlier in 0..@used.size {
        not (is_in(@spans[period][..at], earlier) and @is_needed_for(period, earlier))
      }
    } else {
      most > 1.0 and @is_needed_for(period, worst)
    }

    for budget in span.first..span.end {
      invariant if most == 1.0 {
        every earlier in 0..@used.size {
          not ((is_in(@spans[period][..at], earlier) or span.first <= earlier < budget)
            and @is_needed_for(period, earlier))
        }
      } else {
        most > 1.0 and @is_needed_for(period, worst)
      }

      used = @used[budget] + loads[budget] * rise
      if used > most { (worst, most) = (budget, used) }
    }
  }

  worst
}

fn Faders.set_cut(edit self, period: Size, cut: Cut) {
  proved require period < @max_cuts.size and cut <= @max_cuts[period]
  proved require cut % @step == 0 or cut == @max_cuts[period]

  add_scaled(
    edit @used,
    @loads[@timetable.periods[period].stage],
    @spans[period],
    gain(cut) - gain(@cuts[period]),
  )
  @cuts[period] = cut
}

simd fn add_scaled(edit totals: [F64], terms: [F64], spans: [Span], scale: F64) {
  require totals.size == terms.size
  proved require are_spans(spans, totals.size)
  claim every i, total in totals {
    identical(
      total,
      if is_in(spans, i) { (old totals)[i] + terms[i] * scale } else { (old totals)[i] },
    )
  }

  for Span { first, end } in spans { add_each(edit totals[first..end], terms[first..end], scale) }
}

inline fn add_each(edit totals: [F64], terms: [F64], scale: F64) {
  require totals.size == terms.size
  claim every i, total in totals { identical(total, (old totals)[i] + terms[i] * scale) }

  for i in 0..totals.size { totals[i] += terms[i] * scale }
}

simd fn would_break(used: [F64], loads: [F64], spans: [Span], rise: F64) -> Bool {
  require used.size == loads.size
  proved require are_spans(spans, used.size)
  claim result == any i in 0..used.size { is_in(spans, i) and used[i] + loads[i] * rise > 1.0 }

  for Span { first, end } in spans {
    if would_break_any(used[first..end], loads[first..end], rise) { return true }
  }

  false
}

inline fn would_break_any(used: [F64], loads: [F64], rise: F64) -> Bool {
  require used.size == loads.size
  claim result == any i in 0..used.size { used[i] + loads[i] * rise > 1.0 }

  for i in 0..used.size {
    if used[i] + loads[i] * rise > 1.0 { return true }
  }

  false
}

// This is 0 if none is positive.
simd fn largest(numbers: [F64]) -> F64 {
  claim every number in numbers { not (number > result) }

  var tops = [0.0; 16], at: Size = 0
  while at + 16 <= numbers.size {
    invariant at % 16 == 0 and at <= numbers.size and every top in tops { top >= 0.0 }
    invariant every done in 0..at { not (numbers[done] > tops[done % 16]) }

    for k in 0..16 { tops[k] = larger(numbers[at + k], tops[k]) }
    at += 16
  }

  var most = 0.0
  for rest in at..numbers.size {
    invariant most >= 0.0 and every done in at..rest { not (numbers[done] > most) }

    most = larger(numbers[rest], most)
  }

  for k in 0..16 {
    invariant most >= 0.0 and every done in at..numbers.size { not (numbers[done] > most) }
    invariant every done in 0..k { tops[done] <= most }

    most = larger(tops[k], most)
  }

  most
}
