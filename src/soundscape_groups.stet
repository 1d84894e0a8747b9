// Sorts the speakers into groups that share a stage and their hours.
part of soundscape

// A group is added up in F32s, whose rounding would show in a very long sum.
const max_group_size = 256

// Some speakers that share a stage and a shift, and stand in `disc`. `siblings` is how many groups
// the stage has.
pub type Group {
  pub readonly stage: Size,
  pub readonly shift: Size,
  pub readonly hours: Hours,
  pub readonly emitters: List<Emitter>,
  pub readonly disc: Disc,
  pub readonly siblings: F32 = 1.0,
  speakers: ProofOnly<List<Speaker>>,
}
  claim @emitters.size == @speakers.size
  claim every at, speaker in @speakers { identical(@emitters[at], Emitter(speaker)) }

// A stage's speakers that play for just these hours, as they were entered, and as they're grouped.
spec fn planned(stages: [Stage], stage: Size, hours: Hours) -> List<Speaker> {
  if stage < stages.size {
    stages[stage].speakers.filter(speaker => speaker.hours == hours)
  } else {
    []
  }
}

spec fn grouped(groups: [Group], stage: Size, hours: Hours) -> List<Speaker> {
  groups.flat_map(group => group.speakers_if(stage, hours))
}

spec fn Group.speakers_if(self, stage: Size, hours: Hours) -> List<Speaker> {
  if @stage == stage and @hours == hours { @speakers } else { [] }
}

type ByStage = Map<Size, List<Speaker>>

spec fn sorted_into(by_hours: Map<Hours, ByStage>, stage: Size, hours: Hours) -> List<Speaker> {
  by_stage = by_hours.get(hours) else return []
  by_stage.get(stage) else []
}

fn speakers_by_hours(stages: [Stage]) -> Map<Hours, ByStage> {
  claim every stage: Size {
    every hours: Hours {
      identical(sorted_into(result, stage, hours), planned(stages, stage, hours))
    }
  }

  var by_hours = Map<Hours, ByStage>()
  ranking = Ranking(stages)
  for rank, index in ranking.periods {
    invariant every each: Size {
      every hours: Hours {
        identical(
          sorted_into(by_hours, each, hours),
          if ranking.periods[..rank].has(each) { planned(stages, each, hours) } else { [] },
        )
      }
    }

    stage = stages[index]
    for at, speaker in stage.speakers {
      invariant every each: Size {
        every hours: Hours {
          identical(
            sorted_into(by_hours, each, hours),
            if ranking.periods[..rank].has(each) {
              planned(stages, each, hours)
            } else if each == index {
              stage.speakers[..at].filter(done => done.hours == hours)
            } else {
              []
            },
          )
        }
      }

      by_hours.get_or_insert(speaker.hours, Map()).get_or_insert(index, []).push(speaker)
    }
  }

  by_hours
}

fn groups_of(shift: Size, hours: Hours, by_stage: ByStage) -> List<Group> {
  claim every group in result { group.shift == shift and group.hours == hours }
  claim every stage: Size {
    every each: Hours {
      identical(
        grouped(result, stage, each),
        if each == hours { by_stage.get(stage) else [] } else { [] },
      )
    }
  }

  var groups = List<Group>()
  for stage, speakers in by_stage {
    invariant every other: Size {
      every each: Hours {
        identical(
          grouped(groups, other, each),
          if each == hours and not _rest.has(other) { by_stage.get(other) else [] } else { [] },
        )
      }
    }

    groups.append(divide(stage, shift, hours, speakers))
  }

  groups
}

// Makes groups of one stage's speakers in a shift.
fn divide(stage: Size, shift: Size, hours: Hours, speakers: [Speaker]) -> List<Group> {
  claim every group in result { group.shift == shift and group.hours == hours }
  claim every other: Size {
    every each: Hours {
      identical(
        grouped(result, other, each),
        if other == stage and each == hours { speakers } else { [] },
      )
    }
  }

  var groups = List<Group>(), done: Size = 0
  while done < speakers.size {
    part = speakers[done..].first_items(max_group_size)
    emitters = part.map(speaker => Emitter(speaker))
    disc = Disc.around(part.map(speaker => speaker.position))
    groups.push(Group { stage, shift, hours, emitters, disc, speakers: proof_only(part) })
    done += part.size
  }

  groups
}

fn count_siblings(edit groups: List<Group>, stage_groups: [List<Size>]) {
  claim groups.size == old groups.size
  claim every index, group in groups {
    identical(group, Group { ..(old groups)[index], siblings: group.siblings })
  }

  claim every stage: Size {
    every hours: Hours {
      identical(grouped(groups, stage, hours), grouped(old groups, stage, hours))
    }
  }

  for edit group in groups { group.siblings = F32(stage_groups[group.stage].size) }
}
