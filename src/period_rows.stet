// The rows of the tables that list periods, in which neighbours that say the same are joined.
import ./hours { Hours, all_day, minutes_per_day }
import ./periods { Period }

// `cells` are those between the hours and the last column.
pub data PeriodRow { period: Period, cells: List<Text>, last: Text }

// The rows have to be in the order of their stages, and then of their starts. They stay so.
pub fn joined(rows: [PeriodRow]) -> List<PeriodRow> {
  rows.chunks_by(row => row.period.stage).flat_map(of_stage => joined_in_stage(of_stage))
}

fn joined_in_stage(rows: [PeriodRow]) -> List<PeriodRow> {
  var result = List<PeriodRow>()
  for row in rows {
    if result.last() is some(last) and last.runs_into(row) {
      result[result.size - 1].extend_to(row.period.hours)
    } else {
      result.push(row)
    }
  }

  if result is [morning, .., evening] and evening.runs_into(morning) {
    result[result.size - 1].extend_to(morning.period.hours)
    _ = result.remove(0)
  }

  result
}

fn PeriodRow.runs_into(self, next: PeriodRow) -> Bool {
  @period.hours.to % minutes_per_day == next.period.hours.from and @cells == next.cells
}

fn PeriodRow.extend_to(edit self, next: Hours) {
  from = @period.hours.from
  @period.hours = if next.to % minutes_per_day == from { all_day } else { Hours { ..next, from } }
}
