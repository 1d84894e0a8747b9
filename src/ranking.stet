// An order of the periods that owes nothing to the order of stages.csv. Sound is added up in it,
// and the planner goes through the periods in it, so sorting that file can't change a plan.
import ./festival { Act }

// `periods` has their numbers, by rank, and `ranks` has each period's place in that.
pub type Ranking { pub readonly periods: List<Size>, pub readonly ranks: List<Size> }
  claim @periods.size == @ranks.size
  claim every rank, period in @periods { period < @ranks.size and @ranks[period] == rank }
  claim every period, rank in @ranks { rank < @periods.size and @periods[rank] == period }

// The quietest comes first, so it's the first to be given a step back. Names settle ties. Only the
// periods of one stage can share a name, and they stay in the order of their starts.
pub fn Ranking.new(acts: [Act]) -> Ranking {
  claim result.periods.size == acts.size

  levels = acts.map(act => act.level().units)
  numbers = List.filled_by(acts.size, period => Size(period))
  periods = numbers.sorted_by(period => (levels[period], acts[period].name[..]))

  var ranks = List.filled(acts.size, Size(0))
  for rank, period in periods { ranks[period] = rank }
  Ranking { periods, ranks }
}
