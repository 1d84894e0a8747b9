// Sorts the speakers into groups that share a period and their hours.
part of soundscape

// A group is added up in F32s, whose rounding would show in a very long sum.
const max_group_size = 256

// Some speakers that share a period and a shift, and stand in `disc`. `siblings` is how many groups
// the period has.
pub type Group {
  pub readonly period: Size,
  pub readonly shift: Size,
  pub readonly hours: Hours,
  pub readonly emitters: List<Emitter>,
  pub readonly disc: Disc,
  pub readonly siblings: F32 = 1.0,
  speakers: ProofOnly<List<Speaker>>,
}
  claim @emitters.size == @speakers.size
  claim every at, speaker in @speakers { identical(@emitters[at], Emitter(speaker)) }

// A period's speakers that play for just these hours, as they were entered, and as they're grouped.
spec fn planned(acts: [Act], period: Size, hours: Hours) -> List<Speaker> {
  if period < acts.size {
    acts[period].speakers.filter(speaker => speaker.hours == hours)
  } else {
    []
  }
}

spec fn grouped(groups: [Group], period: Size, hours: Hours) -> List<Speaker> {
  groups.flat_map(group => group.speakers_if(period, hours))
}

spec fn Group.speakers_if(self, period: Size, hours: Hours) -> List<Speaker> {
  if @period == period and @hours == hours { @speakers } else { [] }
}

type PerPeriod = Map<Size, List<Speaker>>

spec fn sorted_into(by_hours: Map<Hours, PerPeriod>, period: Size, hours: Hours) -> List<Speaker> {
  per_period = by_hours.get(hours) else return []
  per_period.get(period) else []
}

fn speakers_by_hours(acts: [Act]) -> Map<Hours, PerPeriod> {
  claim every period: Size {
    every hours: Hours {
      identical(sorted_into(result, period, hours), planned(acts, period, hours))
    }
  }

  var by_hours = Map<Hours, PerPeriod>()
  ranking = Ranking(acts)
  for rank, index in ranking.periods {
    invariant every each: Size {
      every hours: Hours {
        identical(
          sorted_into(by_hours, each, hours),
          if ranking.periods[..rank].has(each) { planned(acts, each, hours) } else { [] },
        )
      }
    }

    act = acts[index]
    for at, speaker in act.speakers {
      invariant every each: Size {
        every hours: Hours {
          identical(
            sorted_into(by_hours, each, hours),
            if ranking.periods[..rank].has(each) {
              planned(acts, each, hours)
            } else if each == index {
              act.speakers[..at].filter(done => done.hours == hours)
            } else {
              []
            },
          )
        }
      }

      by_hours.get_or_insert(speaker.hours, Map()).get_or_insert(index, []).push(speaker)
    }
  }

  by_hours
}

fn groups_of(shift: Size, hours: Hours, per_period: PerPeriod) -> List<Group> {
  claim every group in result { group.shift == shift and group.hours == hours }
  claim every period: Size {
    every each: Hours {
      identical(
        grouped(result, period, each),
        if each == hours { per_period.get(period) else [] } else { [] },
      )
    }
  }

  var groups = List<Group>()
  for period, speakers in per_period {
    invariant every other: Size {
      every each: Hours {
        identical(
          grouped(groups, other, each),
          if each == hours and not _rest.has(other) { per_period.get(other) else [] } else { [] },
        )
      }
    }

    groups.append(divide(period, shift, hours, speakers))
  }

  groups
}

// Makes groups of one period's speakers in a shift.
fn divide(period: Size, shift: Size, hours: Hours, speakers: [Speaker]) -> List<Group> {
  claim every group in result { group.shift == shift and group.hours == hours }
  claim every other: Size {
    every each: Hours {
      identical(
        grouped(result, other, each),
        if other == period and each == hours { speakers } else { [] },
      )
    }
  }

  var groups = List<Group>(), done: Size = 0
  while done < speakers.size {
    part = speakers[done..].first_items(max_group_size)
    emitters = part.map(speaker => Emitter(speaker))
    disc = Disc.around(part.map(speaker => speaker.position))
    groups.push(Group { period, shift, hours, emitters, disc, speakers: proof_only(part) })
    done += part.size
  }

  groups
}

fn count_siblings(edit groups: List<Group>, period_groups: [List<Size>]) {
  claim groups.size == old groups.size
  claim every index, group in groups {
    identical(group, Group { ..(old groups)[index], siblings: group.siblings })
  }

  claim every period: Size {
    every hours: Hours {
      identical(grouped(groups, period, hours), grouped(old groups, period, hours))
    }
  }

  for edit group in groups { group.siblings = F32(period_groups[group.period].size) }
}
