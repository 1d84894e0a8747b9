// A slow model of the planner, for whole days, in which every round looks at every building. It
// lacks the case of a limit that can be met by only a few parts in a billion, which
// assessment.tests tries by hand.
import ./festival { Cut, Festival, Step }
import ./plain
import ./plan { Plan, Reason }
import ./reference_sound { Heard, Sound, gain }

const rounding = 1e-9

pub fn propose(festival: Festival, step: Step) -> Plan {
  order = plain.by_rank(festival.stages)
  ranked = Festival { ..festival, stages: order.map(index => festival.stages[index]) }
  found = propose_in_order(ranked, step)
  var plan = copy found
  for rank, index in order {
    (plan.cuts[index], plan.reasons[index]) = (found.cuts[rank], found.reasons[rank])
  }

  plan
}

fn propose_in_order(festival: Festival, step: Step) -> Plan {
  sound = Sound(festival)
  heard = festival.buildings.positions.map(place => sound.hear(place))
  max_cuts = festival.stages.map(stage => plain.deepest_cut(stage))
  (targets, can_meet_limits) = targets_of(festival, sound, heard, max_cuts)
  var faders = Faders { cuts: max_cuts.map(_ => Cut(0)), max_cuts, step }, watched = List<Reason>()
  loop {
    overloads = worst_of_each_stage(sound, heard, targets, faders)
    if overloads.is_empty() { break }
    for Overload { building, slot, .. } in overloads {
      Target { most, floor } = targets[building][slot]
      faders.add_budget(sound.by_stage(heard[building], slot), most - floor)
      watched.push(Reason { building, minute: sound.slots.starts[slot] })
    }

    faders.balance()
  }

  reasons = List.filled_by(faders.cuts.size, stage => {
    if faders.cuts[stage] == 0 { return none }
    watched[try faders.broken_by_raising(stage)]
  })

  Plan { cuts: faders.cuts, reasons, can_meet_limits }
}

// The most energy that a building may get in a slot, and the least that it can.
data Target { most: F64, floor: F64 }

fn targets_of(
  festival: Festival,
  sound: Sound,
  heard: [Heard],
  max_cuts: [Cut],
) -> (List<List<Target>>, Bool) {
  gains = max_cuts.map(cut => gain(cut))
  var targets = List.filled_by(heard.size, building => {
    var slots =
      sound.mix(heard[building], gains).map(floor => Target { most: F64.infinity(), floor })
    for limit in festival.limits {
      if limit.kind != festival.buildings.kinds[building] { continue }
      ceiling = F64(10).pow(F64(limit.level.units) / 1000.0) * 1.00023
      for slot, edit target in slots {
        if limit.hours.covers(sound.slots.starts[slot]) { target.most = min(target.most, ceiling) }
      }
    }

    slots
  })

  can_meet = targets.all(slots => slots.all(target => target.floor <= target.most))
  margin = if can_meet { 1.0 + rounding } else { 1.0232 }
  for edit slots in targets {
    for edit target in slots {
      target.most = max(target.most * (1.0 - 2.0 * rounding), target.floor * margin)
    }
  }

  (targets, can_meet)
}

data Overload { building: Size, slot: Size, ratio: F64 }

fn worst_of_each_stage(
  sound: Sound,
  heard: [Heard],
  targets: [List<Target>],
  faders: Faders,
) -> List<Overload> {
  gains = faders.cuts.map(cut => gain(cut))
  var by_stage = Map<Size, Overload>()
  for building, slots in targets {
    totals = sound.mix(heard[building], gains)
    ratios = List.filled_by(slots.size, slot => totals[slot] / slots[slot].most)
    slot = ratios.find_max_by(ratio => ratio) else panic("a day has a slot")
    if ratios[slot] <= 1.0 + rounding { continue }

    overload = Overload { building, slot, ratio: ratios[slot] }
    stage = faders.loudest_with_room(sound.by_stage(heard[building], slot))
    edit worst = by_stage.get_or_insert(stage, overload)
    if overload.ratio > worst.ratio { worst = overload }
  }

  by_stage.values()
}

// `loads` has a list for each budget, of each stage's planned energy as a multiple of it.
type Faders {
  cuts: List<Cut>,
  max_cuts: List<Cut>,
  step: Step,
  loads: List<List<F64>> = [],
  used: List<F64> = [],
}

fn Faders.above_minimum(self, stage: Size) -> F64 { gain(@cuts[stage]) - gain(@max_cuts[stage]) }

fn Faders.one_step_more(self, stage: Size) -> Cut {
  if @max_cuts[stage] - @cuts[stage] < @step { @max_cuts[stage] } else { @cuts[stage] + @step }
}

fn Faders.add_budget(edit self, energies: [F64], budget: F64) {
  loads = energies.map(energy => energy / budget)
  for stage, load in loads {
    while load * @above_minimum(stage) > 1.0 { @cuts[stage] = @one_step_more(stage) }
  }

  @loads.push(loads)
}

fn Faders.balance(edit self) {
  @used = List.filled(@loads.size, 0.0)
  for stage in 0..@cuts.size { @add_to_used(stage, @above_minimum(stage)) }

  while @used.find_max_by(share => share) is some(worst) and @used[worst] > 1.0 {
    stage = @loudest_with_room(@loads[worst])
    @set_cut(stage, @one_step_more(stage))
  }

  var waiting = Deque<Size>()
  for stage in 0..@cuts.size { waiting.push_back(stage) }
  while waiting.pop_front() is some(stage) {
    if @cuts[stage] > 0 and @broken_by_raising(stage) is none {
      @set_cut(stage, plain.one_step_less(@cuts[stage], @step))
      waiting.push_back(stage)
    }
  }
}

fn Faders.loudest_with_room(self, planned: [F64]) -> Size {
  var loudest: Size? = none, most = 0.0
  for stage, cut in @cuts {
    energy = planned[stage] * gain(cut)
    if energy > most and cut < @max_cuts[stage] { (loudest, most) = (stage, energy) }
  }

  loudest else panic("stages at their minimum use none of a budget")
}

fn Faders.broken_by_raising(self, stage: Size) -> Size? {
  rise = gain(plain.one_step_less(@cuts[stage], @step)) - gain(@cuts[stage])
  var worst: Size? = none, most = 1.0
  for budget, loads in @loads {
    used = @used[budget] + loads[stage] * rise
    if used > most { (worst, most) = (budget, used) }
  }

  worst
}

fn Faders.set_cut(edit self, stage: Size, cut: Cut) {
  @add_to_used(stage, gain(cut) - gain(@cuts[stage]))
  @cuts[stage] = cut
}

fn Faders.add_to_used(edit self, stage: Size, scale: F64) {
  for budget, loads in @loads { @used[budget] += loads[stage] * scale }
}
