// Chooses a cut for each stage, so that the stages fit into a set of budgets.
//
// A budget stands for one building at one time. It's the energy that may arrive there beyond what
// would with every stage at its minimum. So there's always a way to fit into all of them.
import ./festival { Cut, max_decibels }
import ./rows { larger }
import ./soundscape { each_decibel_is_quieter, gain }

pub type Faders {
  pub readonly cuts: List<Cut>,
  pub readonly max_cuts: List<Cut>,
  loads: List<List<F64>>,  // For each stage, its planned energy as a multiple of each budget.
  used: List<F64> = [],    // The share of each budget that's used.
}
  claim @cuts.size == @max_cuts.size
  claim every stage, cut in @cuts { cut <= @max_cuts[stage] }
  claim @loads.size == @cuts.size
  claim every loads in @loads { are_loads(loads, @used.size) }

// Whether a budget would be over if this stage were one decibel louder.
pub spec fn Faders.is_needed_for(self, stage: Size, budget: Size) -> Bool {
  stage < @cuts.size
    and budget < @used.size
    and @cuts[stage] > 0
    and @used[budget] + @loads[stage][budget] * (gain(@cuts[stage] - 1) - gain(@cuts[stage])) > 1.0
}

spec fn Faders.is_settled(self, stage: Size) -> Bool {
  stage < @cuts.size
    and (@cuts[stage] == 0 or any budget in 0..@used.size { @is_needed_for(stage, budget) })
}

pub spec fn Faders.has_no_needless_cut(self) -> Bool {
  every stage in 0..@cuts.size { @is_settled(stage) }
}

pub spec fn Faders.is_within_budgets(self) -> Bool {
  every share in @used { not (share > 1.0) }
}

pub fn Faders.new(take max_cuts: List<Cut>) -> Faders {
  claim result.is_within_budgets() and result.has_no_needless_cut()

  Faders { cuts: List.filled(max_cuts.size, Cut(0)), loads: max_cuts.map(_ => []), max_cuts }
}

// `planned` has what each stage brings. `energy` is the most that may arrive beyond the minimum.
pub data Budget { planned: List<F64>, energy: F64 }
  where energy > 0.0 and planned.all(each => 0.0 <= each <= F64.max_value())

// The budgets are numbered as they're added.
pub fn Faders.add_budgets(edit self, budgets: [Budget]) {
  require budgets.all(budget => budget.planned.size == @cuts.size)
  claim terminates

  // Each core takes a few stages, whose energies are side by side in every budget.
  @loads.parallel_chunks(16, (first, edit part) => { add_loads(edit part, first, budgets) })

  @used.grow_by(budgets.size, 0.0)

  // A stage has to fit by itself, whatever the others do. Seeing to that here also keeps huge
  // numbers out of `used`, whose rounding errors would outlast them.
  for stage in 0..@cuts.size {
    load = largest(@loads[stage].last_items(budgets.size))
    while @cuts[stage] < @max_cuts[stage] and load * @gain_above_minimum(stage) > 1.0 {
      decreases @max_cuts[stage] - @cuts[stage]

      @cuts[stage] += 1
    }
  }
}

spec fn are_loads(loads: [F64], count: Int) -> Bool {
  loads.size == count and every load in loads { load >= 0.0 }
}

spec fn extends(loads: [F64], earlier: [F64], count: Int) -> Bool {
  if are_loads(earlier, earlier.size) { are_loads(loads, earlier.size + count) }
}

inline fn add_loads(edit stages: [List<F64>], first: Size, budgets: [Budget]) {
  claim every at, loads in stages { extends(loads, (old stages)[at], budgets.size) }

  for edit loads in stages { loads.reserve_exact(budgets.size) }
  for done, budget in budgets {
    invariant every at, loads in stages { extends(loads, (old stages)[at], done) }

    for at, edit loads in stages { loads.push(budget.planned[first + at] / budget.energy) }
  }
}

// Afterward every budget holds, and no stage could be given a decibel back.
pub fn Faders.balance(edit self) {
  claim @is_within_budgets() and @has_no_needless_cut()
  claim terminates

  @used.fill(0.0)
  for stage in 0..@cuts.size {
    if @cuts[stage] == @max_cuts[stage] { continue }
    add_scaled(edit @used, @loads[stage], @gain_above_minimum(stage))
  }

  @turn_down()
  @give_back()
}

fn Faders.gain_above_minimum(self, stage: Size) -> F64 {
  gain(@cuts[stage]) - gain(@max_cuts[stage])
}

// Takes each decibel from the stage that's loudest where things are worst. That's what spares the
// others: a stage is only reached once the louder ones are down to its level, or to their minimum.
fn Faders.turn_down(edit self) {
  claim @is_within_budgets()

  loop {
    decreases max_decibels * @cuts.size - @cuts.sum()

    most = largest(@used)
    if most <= 1.0 { return }
    worst = @used.find(most) else panic("the largest is one of them")
    stage = @loudest_with_room(worst) else panic("stages at their minimum use none of a budget")
    @set_cut(stage, @cuts[stage] + 1)
  }
}

fn Faders.loudest_with_room(self, budget: Size) -> Size? {
  claim if result is some(stage) { stage < @cuts.size and @cuts[stage] < @max_cuts[stage] }

  var loudest: Size? = none, most = 0.0
  for stage, cut in @cuts {
    if cut == @max_cuts[stage] { continue }
    load = @loads[stage][budget] * gain(cut)
    if load > most { (loudest, most) = (stage, load) }
  }

  loudest
}

// A later cut can make an earlier one needless. The stages take turns, a decibel at a time, so
// that the first doesn't get all that's free. One that's refused would be refused again.
fn Faders.give_back(edit self) {
  proved require @is_within_budgets()
  claim @is_within_budgets() and @has_no_needless_cut()

  var waiting = List.filled_by(@cuts.size, stage => Size(stage))
  while not waiting.is_empty() {
    decreases @cuts.sum() + waiting.size

    // A stage only stops waiting when it has nothing to get back, or some budget needs its cut.
    invariant every stage in 0..@cuts.size { waiting.has(stage) or @is_settled(stage) }

    waiting = @take_turns(waiting)
  }
}

// Gives a decibel back to each of these stages that can have one, and returns those.
fn Faders.take_turns(edit self, stages: [Size]) -> List<Size> {
  proved require @is_within_budgets()
  proved require every stage in 0..@cuts.size { stages.has(stage) or @is_settled(stage) }
  claim @is_within_budgets()
  claim every stage in 0..@cuts.size { result.has(stage) or @is_settled(stage) }
  claim @cuts.sum() + result.size == old @cuts.sum()

  var raised = List<Size>()
  for at, stage in stages {
    invariant every each in 0..@cuts.size {
      raised.has(each) or stages[at..].has(each) or @is_settled(each)
    }

    if @try_raising(stage) { raised.push(stage) }
  }

  raised
}

fn Faders.try_raising(edit self, stage: Size) -> Bool {
  require stage < @cuts.size
  proved require @is_within_budgets()
  claim @is_within_budgets() and @cuts.size == old @cuts.size
  claim @cuts.sum() + Int(result) == old @cuts.sum()
  claim result or @is_settled(stage)
  claim every other in 0..@cuts.size {
    if other != stage and (old self).is_settled(other) { @is_settled(other) }
  }

  if @cuts[stage] == 0 or would_break(@used, @loads[stage], @rise(stage)) { return false }
  proof each_decibel_is_quieter(@cuts[stage])
  spec step = @rise(stage)
  prove 0.0 < step <= 1.0
  @set_cut(stage, @cuts[stage] - 1)
  prove every budget, share in @used {
    identical(share, (old @used)[budget] + @loads[stage][budget] * step)
  }

  prove every load in @loads[stage] { load * step >= 0.0 }
  prove every other in 0..@cuts.size {
    every budget in 0..@used.size {
      if other != stage and (old self).is_needed_for(other, budget) {
        @is_needed_for(other, budget)
      }
    }
  } by {
    stays_over(
      (old @used)[budget],
      @loads[stage][budget] * step,
      @loads[other][budget] * (gain(@cuts[other] - 1) - gain(@cuts[other])),
    )
  }

  true
}

proof fn stays_over(used: F64, added: F64, raised: F64) {
  claim if added >= 0.0 and used + raised > 1.0 { (used + added) + raised > 1.0 }
}

fn Faders.rise(self, stage: Size) -> F64 { gain(@cuts[stage] - 1) - gain(@cuts[stage]) }

// The budget that would be furthest over if this stage were one decibel louder.
pub fn Faders.broken_by_raising(self, stage: Size) -> Size {
  require @cuts[stage] > 0
  proved require @has_no_needless_cut()
  claim @is_needed_for(stage, result)

  rise = @rise(stage)
  var worst: Size = 0, most = 1.0
  for budget, load in @loads[stage] {
    invariant if most == 1.0 {
      every earlier in 0..budget { not @is_needed_for(stage, earlier) }
    } else {
      most > 1.0 and @is_needed_for(stage, worst)
    }

    used = @used[budget] + load * rise
    if used > most { (worst, most) = (budget, used) }
  }

  worst
}

fn Faders.set_cut(edit self, stage: Size, cut: Cut) {
  proved require stage < @max_cuts.size and cut <= @max_cuts[stage]

  add_scaled(edit @used, @loads[stage], gain(cut) - gain(@cuts[stage]))
  @cuts[stage] = cut
}

simd fn add_scaled(edit totals: [F64], terms: [F64], scale: F64) {
  require totals.size == terms.size
  claim every i, total in totals { identical(total, (old totals)[i] + terms[i] * scale) }

  for i in 0..totals.size { totals[i] += terms[i] * scale }
}

simd fn would_break(used: [F64], loads: [F64], rise: F64) -> Bool {
  require used.size == loads.size
  claim result == any i in 0..used.size { used[i] + loads[i] * rise > 1.0 }

  for i in 0..used.size {
    if used[i] + loads[i] * rise > 1.0 { return true }
  }

  false
}

// This is 0 if none is positive.
simd fn largest(numbers: [F64]) -> F64 {
  claim every number in numbers { not (number > result) }

  var tops = [0.0; 16], at: Size = 0
  while at + 16 <= numbers.size {
    invariant at % 16 == 0 and at <= numbers.size and every top in tops { top >= 0.0 }
    invariant every done in 0..at { not (numbers[done] > tops[done % 16]) }

    for k in 0..16 { tops[k] = larger(numbers[at + k], tops[k]) }
    at += 16
  }

  var most = 0.0
  for rest in at..numbers.size {
    invariant most >= 0.0 and every done in at..rest { not (numbers[done] > most) }

    most = larger(numbers[rest], most)
  }

  for k in 0..16 {
    invariant most >= 0.0 and every done in at..numbers.size { not (numbers[done] > most) }
    invariant every done in 0..k { tops[done] <= most }

    most = larger(tops[k], most)
  }

  most
}
