// An order of the stages that owes nothing to the order of stages.csv. Sound is added up in it, and
// the planner goes through the stages in it, so sorting that file can't change a plan.
import ./festival { Stage }

// `stages` has their numbers, by rank, and `ranks` has each stage's place in that.
pub type Ranking { pub readonly stages: List<Size>, pub readonly ranks: List<Size> }
  claim @stages.size == @ranks.size
  claim every rank, stage in @stages { stage < @ranks.size and @ranks[stage] == rank }
  claim every stage, rank in @ranks { rank < @stages.size and @stages[rank] == stage }

// The quietest comes first, so it's the first to be given a step back. Names settle ties. Only the
// periods of one stage can share a name, and they stay in the order of their starts.
pub fn Ranking.new(all: [Stage]) -> Ranking {
  claim result.stages.size == all.size

  levels = all.map(stage => stage.level().units)
  numbers = List.filled_by(all.size, stage => Size(stage))
  stages = numbers.sorted_by(stage => (levels[stage], all[stage].name[..]))

  var ranks = List.filled(all.size, Size(0))
  for rank, stage in stages { ranks[stage] = rank }
  Ranking { stages, ranks }
}
