// Chooses a cut for each stage, so that the stages fit into a set of budgets.
//
// A budget stands for one building at one time. It's the energy that may arrive there beyond what
// would with every stage at its minimum. So there's always a way to fit into all of them.
import ./festival { Cut }
import ./soundscape { gain }

pub type Faders {
  pub readonly cuts: List<Cut>,
  pub readonly max_cuts: List<Cut>,
  loads: List<List<F64>>,  // For each stage, its planned energy as a multiple of each budget.
  used: List<F64> = [],    // The share of each budget that's used.
}
  claim @cuts.size == @max_cuts.size
  claim every stage, cut in @cuts { cut <= @max_cuts[stage] }

pub fn Faders.new(take max_cuts: List<Cut>) -> Faders {
  Faders { cuts: List.filled(max_cuts.size, Cut(0)), loads: max_cuts.map(_ => []), max_cuts }
}

// `energies` has what each stage brings as planned. The budgets are numbered as they're added.
pub fn Faders.add_budget(edit self, energies: [F64], budget: F64) {
  require energies.size == @cuts.size, budget > 0.0

  for stage, energy in energies {
    load = energy / budget
    @loads[stage].push(load)

    // A stage has to fit by itself, whatever the others do. Seeing to that here also keeps huge
    // numbers out of `used`, whose rounding errors would outlast them.
    while @cuts[stage] < @max_cuts[stage] and load * @gain_above_minimum(stage) > 1.0 {
      @cuts[stage] += 1
    }
  }

  @used.push(0.0)
}

// Afterward every budget holds, and no stage could be given a decibel back.
pub fn Faders.balance(edit self) {
  @used.fill(0.0)
  for stage in 0..@cuts.size {
    add_scaled(edit @used, @loads[stage], @gain_above_minimum(stage))
  }

  @turn_down()
  @give_back()
}

fn Faders.gain_above_minimum(self, stage: Size) -> F64 {
  gain(@cuts[stage]) - gain(@max_cuts[stage])
}

// Takes each decibel from the stage that's loudest where things are worst. That's what spares the
// others: a stage is only reached once the louder ones are down to its level, or to their minimum.
fn Faders.turn_down(edit self) {
  while @used.find_max_by(share => share) is some(worst) and @used[worst] > 1.0 {
    stage = @loudest_with_room(worst) else panic("stages at their minimum use none of a budget")
    @set_cut(stage, @cuts[stage] + 1)
  }
}

fn Faders.loudest_with_room(self, budget: Size) -> Size? {
  claim if result is some(stage) { stage < @cuts.size and @cuts[stage] < @max_cuts[stage] }

  var loudest: Size? = none, most = 0.0
  for stage, cut in @cuts {
    load = @loads[stage][budget] * gain(cut)
    if cut < @max_cuts[stage] and load > most { (loudest, most) = (stage, load) }
  }

  loudest
}

// A later cut can make an earlier one needless. The stages take turns, a decibel at a time, so
// that the first doesn't get all that's free. One that's refused would be refused again.
fn Faders.give_back(edit self) {
  var waiting = Deque<Size>()
  for stage in 0..@cuts.size { waiting.push_back(stage) }

  while waiting.pop_front() is some(stage) {
    if @cuts[stage] > 0 and @broken_by_raising(stage) is none {
      @set_cut(stage, @cuts[stage] - 1)
      waiting.push_back(stage)
    }
  }
}

// The budget that would be furthest over if this stage were one decibel louder, if any would be.
pub fn Faders.broken_by_raising(self, stage: Size) -> Size? {
  require @cuts[stage] > 0

  rise = gain(@cuts[stage] - 1) - gain(@cuts[stage])
  var worst: Size? = none, most = 1.0
  for budget, load in @loads[stage] {
    used = @used[budget] + load * rise
    if used > most { (worst, most) = (budget, used) }
  }

  worst
}

fn Faders.set_cut(edit self, stage: Size, cut: Cut) {
  proved require stage < @max_cuts.size and cut <= @max_cuts[stage]

  add_scaled(edit @used, @loads[stage], gain(cut) - gain(@cuts[stage]))
  @cuts[stage] = cut
}

simd fn add_scaled(edit totals: [F64], terms: [F64], scale: F64) {
  require totals.size == terms.size

  for i in 0..totals.size { totals[i] += terms[i] * scale }
}
