// Each row is a stage, its hours on the clock, and its one cell. The last column is its start.
fn joined_text(rows: [(Size, Int, Int, Text)]) -> Text {
  full = rows.map(((stage, from, to, cell)) => PeriodRow {
    period: Period { stage, hours: Hours { from: 60 * from, to: 60 * to } },
    cells: [cell],
    last: "{from}",
  })

  joined(full).map(row => "{row.period.hours} {row.cells[0]} {row.last}").join(", ")
}

test "rows are joined only if they touch, say the same and are of one stage" {
  expect joined_text([(0, 6, 7, "a"), (0, 7, 9, "a"), (0, 9, 24, "a")]) == "06:00-24:00 a 6"
  expect joined_text([(0, 6, 7, "a"), (0, 8, 9, "a")]) == "06:00-07:00 a 6, 08:00-09:00 a 8"
  expect joined_text([(0, 6, 7, "a"), (0, 7, 9, "b")]) == "06:00-07:00 a 6, 07:00-09:00 b 7"
  expect joined_text([(0, 6, 7, "a"), (1, 7, 9, "a")]) == "06:00-07:00 a 6, 07:00-09:00 a 7"
}

test "a row that's joined through the night starts in the evening, and comes last" {
  expect joined_text([(0, 0, 1, "a"), (0, 1, 2, "a"), (0, 9, 10, "a"), (0, 23, 24, "a")])
    == "09:00-10:00 a 9, 23:00-02:00 a 23"
  expect joined_text([(0, 6, 18, "a"), (0, 18, 22, "b"), (0, 22, 6, "a")])
    == "18:00-22:00 b 18, 22:00-18:00 a 22"
}

test "a row that fills the day keeps the last column of the period that starts earliest" {
  expect joined_text([(0, 6, 22, "a"), (0, 22, 6, "a")]) == "00:00-24:00 a 6"
  expect joined_text([(0, 0, 22, "a"), (0, 22, 24, "a")]) == "00:00-24:00 a 0"
}
