// Works out all that the report says: it plans the cuts, and measures the excesses with and without
// them. The two ways of planning take the same steps, and differ only where `planning` is matched.
import parallel
import ./alone { Need }
import ./excess { Findings }
import ./festival { Cut, Festival, Step }
import ./layout { Layout }
import ./periods { Schedule, are_whole_days }
import ./plan { Plan, Strategy, propose }
import ./soundscape { Soundscape }

// Whether a stage gets one cut for its whole day, or its day is divided into periods.
pub type Planning = whole_days | by_period

// `plan`, `remaining` and `needs` go by the schedule's periods. `predicted` has the excesses with
// no cuts, and always goes by whole days. Only a plan by period has `needs`.
pub data Outcome {
  schedule: Schedule,
  predicted: Findings,
  plan: Plan,
  remaining: Findings,
  needs: List<Need?>?,
}

pub fn assess(festival: Festival, planning: Planning, step: Step) -> Outcome {
  claim if planning is :whole_days { are_whole_days(result.schedule.periods, festival.stages) }

  // No stage is turned below its agreed minimum, and only a step that ends there may be short.
  claim every index, period in result.schedule.periods {
    period.allows(festival.stages, result.plan.cuts[index])
  }

  claim every index, cut in result.plan.cuts {
    cut % step == 0 or result.schedule.periods[index].allows_none_deeper(festival.stages, cut)
  }

  claim if result.plan.can_meet_limits { result.remaining.ledger.excesses().size == 0 }

  schedule = match planning {
    :whole_days => Schedule.whole_days(festival)
    :by_period => Schedule.by_period(festival)
  }

  (layout, soundscape) = parallel.both_complete(
    () => Layout(festival.buildings),
    () => Soundscape(schedule.acts, festival.limits),
  )

  // Only a report by period says what each period needs by itself. Finding that gives each one's
  // worst building, which is where a search among thousands of periods had best begin.
  (needs, strategy): (List<Need?>?, Strategy) = match planning {
    :whole_days => (none, :always_screen)
    :by_period => {
      found = alone.needs(festival, schedule, layout, soundscape)
      (found, :few_first(Set.of(found.filter_map(need => need?.worst_at).sorted())))
    }
  }

  plan = propose(festival, schedule, layout, step, strategy)

  // What remains is measured afresh, so a fault in the planner can't hide an excess.
  (predicted, remaining) = measure(festival, planning, layout, soundscape, plan.cuts)
  outcome = Outcome { schedule, predicted, plan, remaining, needs }
  if falls_short(outcome) { panic("the planner met every limit, so no excess remains") }
  outcome
}

// Returns the excesses with no cuts, and with these. `soundscape` is that of the schedule.
fn measure(
  festival: Festival,
  planning: Planning,
  layout: Layout,
  soundscape: Soundscape,
  cuts: [Cut],
) -> (Findings, Findings) {
  proved require every limit in festival.limits { soundscape.slots.fit(limit.hours) }

  no_cuts = festival.stages.map(_ => Cut(0))
  match planning {
    // One sum of every speaker at every building gives both.
    :whole_days => {
      var found = excess.find(festival, layout, soundscape, [no_cuts[..], cuts])
      (found.remove(0), found.remove(0))
    }

    // Periods add the speakers in another order, which could swap two nearly equal excesses. The
    // predicted ones mustn't depend on the planning, so they get a sum of their own.
    :by_period => {
      remaining = excess.find(festival, layout, soundscape, [cuts]).remove(0)
      whole_days = Soundscape(festival.stages, festival.limits)
      (excess.find(festival, layout, whole_days, [no_cuts[..]]).remove(0), remaining)
    }
  }
}

// This would mean that the screen had dropped a building that matters.
fn falls_short(outcome: Outcome) -> Bool {
  outcome.plan.can_meet_limits and not outcome.remaining.ledger.is_empty()
}
