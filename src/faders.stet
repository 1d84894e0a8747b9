// Chooses a cut for each stage, so that the stages fit into a set of budgets.
//
// A budget stands for one building at one time. It's the energy that may arrive there beyond what
// would with every stage at its minimum. So there's always a way to fit into all of them.
import ./festival { Cut }
import ./rows { larger }
import ./soundscape { gain }

pub type Faders {
  pub readonly cuts: List<Cut>,
  pub readonly max_cuts: List<Cut>,
  loads: List<List<F64>>,  // For each stage, its planned energy as a multiple of each budget.
  used: List<F64> = [],    // The share of each budget that's used.
}
  claim @cuts.size == @max_cuts.size
  claim every stage, cut in @cuts { cut <= @max_cuts[stage] }

pub fn Faders.new(take max_cuts: List<Cut>) -> Faders {
  Faders { cuts: List.filled(max_cuts.size, Cut(0)), loads: max_cuts.map(_ => []), max_cuts }
}

// `planned` has what each stage brings. `energy` is the most that may arrive beyond the minimum.
pub data Budget { planned: List<F64>, energy: F64 } where energy > 0.0

// The budgets are numbered as they're added.
pub fn Faders.add_budgets(edit self, budgets: [Budget]) {
  require budgets.all(budget => budget.planned.size == @cuts.size)

  // Each core takes a few stages, whose energies are side by side in every budget.
  @loads.parallel_chunks(16, (first, edit part) => {
    for edit loads in part { loads.reserve_exact(budgets.size) }
    for budget in budgets {
      for at, edit loads in part { loads.push(budget.planned[first + at] / budget.energy) }
    }
  })

  // A stage has to fit by itself, whatever the others do. Seeing to that here also keeps huge
  // numbers out of `used`, whose rounding errors would outlast them.
  for stage in 0..@cuts.size {
    load = largest(@loads[stage].last_items(budgets.size))
    while @cuts[stage] < @max_cuts[stage] and load * @gain_above_minimum(stage) > 1.0 {
      @cuts[stage] += 1
    }
  }

  @used.grow_by(budgets.size, 0.0)
}

// Afterward every budget holds, and no stage could be given a decibel back.
pub fn Faders.balance(edit self) {
  @used.fill(0.0)
  for stage in 0..@cuts.size {
    if @cuts[stage] == @max_cuts[stage] { continue }
    add_scaled(edit @used, @loads[stage], @gain_above_minimum(stage))
  }

  @turn_down()
  @give_back()
}

fn Faders.gain_above_minimum(self, stage: Size) -> F64 {
  gain(@cuts[stage]) - gain(@max_cuts[stage])
}

// Takes each decibel from the stage that's loudest where things are worst. That's what spares the
// others: a stage is only reached once the louder ones are down to its level, or to their minimum.
fn Faders.turn_down(edit self) {
  loop {
    most = largest(@used)
    if most <= 1.0 { return }
    worst = @used.find(most) else panic("the largest is one of them")
    stage = @loudest_with_room(worst) else panic("stages at their minimum use none of a budget")
    @set_cut(stage, @cuts[stage] + 1)
  }
}

fn Faders.loudest_with_room(self, budget: Size) -> Size? {
  claim if result is some(stage) { stage < @cuts.size and @cuts[stage] < @max_cuts[stage] }

  var loudest: Size? = none, most = 0.0
  for stage, cut in @cuts {
    if cut == @max_cuts[stage] { continue }
    load = @loads[stage][budget] * gain(cut)
    if load > most { (loudest, most) = (stage, load) }
  }

  loudest
}

// A later cut can make an earlier one needless. The stages take turns, a decibel at a time, so
// that the first doesn't get all that's free. One that's refused would be refused again.
fn Faders.give_back(edit self) {
  var waiting = Deque<Size>()
  for stage in 0..@cuts.size { waiting.push_back(stage) }

  while waiting.pop_front() is some(stage) {
    if @cuts[stage] > 0 and not would_break(@used, @loads[stage], @rise(stage)) {
      @set_cut(stage, @cuts[stage] - 1)
      waiting.push_back(stage)
    }
  }
}

fn Faders.rise(self, stage: Size) -> F64 { gain(@cuts[stage] - 1) - gain(@cuts[stage]) }

// The budget that would be furthest over if this stage were one decibel louder, if any would be.
pub fn Faders.broken_by_raising(self, stage: Size) -> Size? {
  require @cuts[stage] > 0

  rise = @rise(stage)
  var worst: Size? = none, most = 1.0
  for budget, load in @loads[stage] {
    used = @used[budget] + load * rise
    if used > most { (worst, most) = (budget, used) }
  }

  worst
}

fn Faders.set_cut(edit self, stage: Size, cut: Cut) {
  proved require stage < @max_cuts.size and cut <= @max_cuts[stage]

  add_scaled(edit @used, @loads[stage], gain(cut) - gain(@cuts[stage]))
  @cuts[stage] = cut
}

simd fn add_scaled(edit totals: [F64], terms: [F64], scale: F64) {
  require totals.size == terms.size

  for i in 0..totals.size { totals[i] += terms[i] * scale }
}

simd fn would_break(used: [F64], loads: [F64], rise: F64) -> Bool {
  require used.size == loads.size

  for i in 0..used.size {
    if used[i] + loads[i] * rise > 1.0 { return true }
  }

  false
}

// This is 0 if none is positive.
simd fn largest(numbers: [F64]) -> F64 {
  var tops = [0.0; 16], at: Size = 0
  while at + 16 <= numbers.size {
    for k in 0..16 { tops[k] = larger(numbers[at + k], tops[k]) }
    at += 16
  }

  var most = 0.0
  for number in numbers[at..] { most = larger(number, most) }
  for top in tops { most = larger(top, most) }
  most
}
