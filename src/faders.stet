// Chooses a cut for each period, a step at a time, so that the stages fit into a set of budgets.
// The last step ends at the period's deepest cut, so it may be short.
//
// A budget stands for one building at one time. It's the energy that may arrive there beyond what
// would with every stage at its minimum. So there's always a way to fit into all of them. A
// period's cut counts only toward the budgets that are in its hours.
//
// `balance` turns periods down until every budget holds, and then gives back what isn't needed.
part faders_budgets, faders_loops

import ./festival { Cut, Step, max_decibels }
import ./periods { Timetable }
import ./rows { larger }
import ./soundscape { are_ascending, deeper_is_quieter, gain }

pub type Faders {
  pub readonly cuts: List<Cut>,
  pub readonly max_cuts: List<Cut>,
  pub readonly step: Step,
  timetable: read Timetable,
  loads: List<List<F64>>,    // For each stage, its planned energy as a multiple of each budget.
  spans: List<List<Span>>,   // For each period, the budgets that are in its hours.
  lineups: List<Size> = [],  // For each budget, its lineup in the timetable.
  used: List<F64> = [],      // The share of each budget that's used.
}
  claim @cuts.size == @max_cuts.size
  claim every period, cut in @cuts { cut <= @max_cuts[period] }
  claim every period, cut in @cuts { cut % @step == 0 or cut == @max_cuts[period] }
  claim @timetable.periods.size == @cuts.size and @spans.size == @cuts.size
  claim every period in @timetable.periods { period.stage < @loads.size }
  claim every loads in @loads { are_loads(loads, @used.size) }
  claim @lineups.size == @used.size
  claim every spans in @spans { are_spans(spans, @used.size) }
  claim every period, spans in @spans { are_during(spans, @timetable, period, @lineups) }

// One step back from a short step is the last whole one.
fn step_back(cut: Cut, step: Step) -> Cut {
  require cut > 0
  claim result % step == 0 and cut - step <= result < cut

  cut - 1 - (cut - 1) % step
}

fn Faders.next_step(self, period: Size) -> Cut { min(@cuts[period] + @step, @max_cuts[period]) }

// Whether a budget would be over if this period were one step louder.
pub spec fn Faders.is_needed_for(self, period: Size, budget: Size) -> Bool {
  period < @cuts.size
    and budget < @used.size
    and @cuts[period] > 0
    and is_in(@spans[period], budget)
    and @used[budget]
        + @loads_of(period)[budget] * (gain(step_back(@cuts[period], @step)) - gain(@cuts[period]))
      > 1.0
}

spec fn Faders.is_settled(self, period: Size) -> Bool {
  period < @cuts.size
    and (@cuts[period] == 0 or any budget in 0..@used.size { @is_needed_for(period, budget) })
}

pub spec fn Faders.has_no_needless_cut(self) -> Bool {
  every period in 0..@cuts.size { @is_settled(period) }
}

pub spec fn Faders.is_within_budgets(self) -> Bool {
  every share in @used { not (share > 1.0) }
}

pub fn Faders.new(timetable: Timetable, take max_cuts: List<Cut>, step: Step) -> Faders {
  require max_cuts.size == timetable.periods.size
  claim result.is_within_budgets() and result.has_no_needless_cut()

  Faders {
    cuts: List.filled(max_cuts.size, Cut(0)),
    timetable,
    loads: List.filled(timetable.stage_count(), []),
    spans: max_cuts.map(_ => []),
    max_cuts,
    step,
  }
}

// `planned` has what each stage brings. `energy` is the most that may arrive beyond the minimum.
pub data Budget { lineup: Size, planned: List<F64>, energy: F64 }
  where energy > 0.0 and planned.all(each => 0.0 <= each <= F64.max_value())

// The budgets are numbered as they're added. It's quickest if they're in the order of their
// lineups.
pub fn Faders.add_budgets(edit self, budgets: [Budget]) {
  require budgets.all(budget => budget.planned.size == @loads.size)
  claim terminates

  add_all_loads(edit @loads, budgets)
  first_new = @used.size
  @used.grow_by(budgets.size, 0.0)
  for budget in budgets { @lineups.push(budget.lineup) }
  add_spans(edit @spans, @timetable, @lineups, first_new)

  // A period has to fit by itself, whatever the others do. Seeing to that here also keeps huge
  // numbers out of `used`, whose rounding errors would outlast them.
  for period in 0..@cuts.size {
    load = @largest_load(period, first_new)
    while @cuts[period] < @max_cuts[period] and load * @gain_above_minimum(period) > 1.0 {
      decreases @max_cuts[period] - @cuts[period]

      @cuts[period] = @next_step(period)
    }
  }
}

// Afterward every budget holds, and no period could be given a step back.
pub fn Faders.balance(edit self) {
  claim @is_within_budgets() and @has_no_needless_cut()
  claim terminates

  @used.fill(0.0)
  for period in 0..@cuts.size {
    if @cuts[period] == @max_cuts[period] { continue }
    add_scaled(
      edit @used,
      @loads[@timetable.periods[period].stage],
      @spans[period],
      @gain_above_minimum(period),
    )
  }

  @turn_down()
  @give_back()
}

fn Faders.gain_above_minimum(self, period: Size) -> F64 {
  gain(@cuts[period]) - gain(@max_cuts[period])
}

// Takes each step from the period that's loudest where things are worst. That's what spares the
// others: a period is only reached once the louder ones are down to its level, or to their minimum.
fn Faders.turn_down(edit self) {
  claim @is_within_budgets()

  // A budget's loads are far apart in memory, so they're gathered the first time that it's worst.
  var gathered = Map<Size, List<F64>>()
  loop {
    decreases max_decibels * @cuts.size - @cuts.sum()

    most = largest(@used)
    if most <= 1.0 { return }
    worst = @used.find(most) else panic("the largest is one of them")
    loads = gathered.get_or_insert_by(worst, () => @loads.map(each => each[worst]))
    period = @loudest_with_room(@lineups[worst], loads)
      else panic("periods at their minimum use none of a budget")
    @set_cut(period, @next_step(period))
  }
}

// `loads` has each stage's load on a budget that has this lineup.
fn Faders.loudest_with_room(self, lineup: Size, loads: [F64]) -> Size? {
  claim if result is some(period) { period < @cuts.size and @cuts[period] < @max_cuts[period] }

  var loudest: Size? = none, most = 0.0
  for period in @timetable.during(lineup) {
    cut = @cuts[period]
    if cut == @max_cuts[period] { continue }
    load = loads[@timetable.periods[period].stage] * gain(cut)
    if load > most { (loudest, most) = (period, load) }
  }

  loudest
}

// A later cut can make an earlier one needless. Each period is offered one step at a time, so
// that the first doesn't get all that's free. One that's refused would be refused again.
fn Faders.give_back(edit self) {
  proved require @is_within_budgets()
  claim @is_within_budgets() and @has_no_needless_cut()

  var waiting = List.filled_by(@cuts.size, period => Size(period))
  while not waiting.is_empty() {
    decreases @cuts.sum() + waiting.size

    // A period only stops waiting when it has nothing to get back, or some budget needs its cut.
    invariant every period in 0..@cuts.size { waiting.has(period) or @is_settled(period) }

    waiting = @offer_steps_back(waiting)
  }
}

// Gives a step back to each of these periods that can have one, and returns those.
fn Faders.offer_steps_back(edit self, periods: [Size]) -> List<Size> {
  proved require @is_within_budgets()
  proved require every period in 0..@cuts.size { periods.has(period) or @is_settled(period) }
  claim @is_within_budgets()
  claim every period in 0..@cuts.size { result.has(period) or @is_settled(period) }
  claim @cuts.sum() + result.size <= old @cuts.sum()

  var raised = List<Size>()
  for at, period in periods {
    invariant every each in 0..@cuts.size {
      raised.has(each) or periods[at..].has(each) or @is_settled(each)
    }

    if @try_raising(period) { raised.push(period) }
  }

  raised
}

fn Faders.try_raising(edit self, period: Size) -> Bool {
  require period < @cuts.size
  proved require @is_within_budgets()
  claim @is_within_budgets() and @cuts.size == old @cuts.size
  claim @cuts.sum() + Int(result) <= old @cuts.sum()
  claim result or @is_settled(period)
  claim every other in 0..@cuts.size {
    if other != period and (old self).is_settled(other) { @is_settled(other) }
  }

  if @cuts[period] == 0 or would_break(@used, @loads_of(period), @spans[period], @rise(period)) {
    return false
  }

  proof deeper_is_quieter(step_back(@cuts[period], @step), @cuts[period])
  spec rise = @rise(period)
  prove 0.0 < rise <= 1.0
  @set_cut(period, step_back(@cuts[period], @step))
  prove every budget, share in @used {
    before = (old @used)[budget]
    identical(
      share,
      if is_in(@spans[period], budget) {
        before + @loads_of(period)[budget] * rise
      } else {
        before
      },
    )
  }

  prove every load in @loads_of(period) { load * rise >= 0.0 }
  prove every other in 0..@cuts.size {
    every budget in 0..@used.size {
      if other != period and (old self).is_needed_for(other, budget) {
        @is_needed_for(other, budget)
      }
    }
  } by {
    stays_over(
      (old @used)[budget],
      @loads_of(period)[budget] * rise,
      @loads_of(other)[budget] * (gain(step_back(@cuts[other], @step)) - gain(@cuts[other])),
    )
  }

  true
}

proof fn stays_over(used: F64, added: F64, raised: F64) {
  claim if added >= 0.0 and used + raised > 1.0 { (used + added) + raised > 1.0 }
}

fn Faders.rise(self, period: Size) -> F64 {
  gain(step_back(@cuts[period], @step)) - gain(@cuts[period])
}

fn Faders.set_cut(edit self, period: Size, cut: Cut) {
  proved require period < @max_cuts.size and cut <= @max_cuts[period]
  proved require cut % @step == 0 or cut == @max_cuts[period]

  add_scaled(
    edit @used,
    @loads[@timetable.periods[period].stage],
    @spans[period],
    gain(cut) - gain(@cuts[period]),
  )
  @cuts[period] = cut
}
