// Writes the results for a person to read.
import unicode { Align }
import ./alone { Need }
import ./assessment { Outcome }
import ./columns { table_text }
import ./excess { Findings }
import ./excess_table { ExcessTable, level_text }
import ./festival { Decibels, Festival, Kind, Stage, max_decibels }
import ./hours { clock_text }
import ./labels { Labels }
import ./names { Names }
import ./period_rows { PeriodRow }
import ./periods { Period, Schedule }
import ./plan { Plan }

// A city's report is tens of megabytes, so it's made in pieces, which can be made in any order.
pub type Piece = text(Text) | page(table: read ExcessTable, number: Size)

pub fn Piece.bytes(self) -> List<u8> {
  match self {
    :text(text) => copy text.bytes
    :page(table, number) => table.page(number)
  }
}

// Passes all of the report's pieces to `write`.
pub fn with_pieces<E>(festival: Festival, outcome: Outcome, write: fn([Piece]) fails E) {
  (stage_names, act_names) = (names_of(festival.stages), names_of(outcome.schedule.acts))
  (buildings, stages, acts) =
    (Labels(festival.buildings.names), Labels(stage_names), Labels(act_names))
  predicted = ExcessTable(festival, outcome.predicted, buildings, stages)
  remaining = ExcessTable(festival, outcome.remaining, buildings, acts)

  // A report by period gives the hours of each reduction, and ends with one more table.
  (has_hours, ending): (Bool, List<Piece>) = match outcome.needs {
    some(needs) => (true, [:text(too_loud_section(festival, outcome.schedule, needs))])
    none => (false, [])
  }

  var pieces: List<Piece> = [:text(summary(festival, outcome) + unchecked_lines(festival))]
  pieces.append(excess_section("Predicted excesses", predicted))
  pieces.push(:text(reduction_section(festival, outcome, has_hours)))
  pieces.append(excess_section("Remaining excesses", remaining))
  pieces.append(ending)
  write(pieces)
}

fn names_of(stages: [Stage]) -> Names {
  var names = Names()
  for stage in stages { names.push(stage.name) }
  names
}

fn summary(festival: Festival, outcome: Outcome) -> Text {
  speakers = festival.stages.sum(stage => stage.speakers.size).with_noun("speaker", "speakers")
  stages = festival.stages.size.with_noun("stage", "stages")
  buildings = festival.buildings.count().with_noun("building", "buildings")
  turned_down = count_turned_down(outcome).with_noun("stage", "stages")
  """
    Checked {speakers} on {stages} at {buildings}.
    As planned, {verdict(outcome.predicted)}.
    With {turned_down} turned down, {verdict(outcome.remaining)}.

    """
}

fn count_turned_down(outcome: Outcome) -> Size {
  var stages = Set<Size>()
  for index, period in outcome.schedule.periods {
    if outcome.plan.cuts[index] > 0 { stages.add(period.stage) }
  }

  stages.size
}

fn verdict(findings: Findings) -> Text {
  buildings = findings.is_listed.count(is_listed => is_listed)
  if buildings == 0 { return "every limit is met" }
  "{buildings.with_noun("building is", "buildings are")} over a limit"
}

fn unchecked_lines(festival: Festival) -> Text {
  var lines = ""
  for kind in Kind.all {
    spans = festival.unchecked_hours(kind).map(span => "{span}")
    if spans.is_empty() { continue }
    lines.add("No {kind.name} limit covers {spans.join(",")}, when speakers play.\n")
  }

  lines
}

fn title(name: Str, is_empty: Bool) -> Text {
  if is_empty { "\n{name}: none\n" } else { "\n{name}, in dB:\n" }
}

// The largest excess comes first.
fn excess_section(name: Str, table: ExcessTable) -> List<Piece> {
  // After the heading, it has each page once.
  claim result.size == 1 + table.page_count()
  claim every number in 0..table.page_count() {
    result[1 + number] is :page(of, page) and page == number and identical(of, table)
  }

  if table.page_count() == 0 { return [:text(title(name, is_empty: true))] }
  var pieces: List<Piece> = [:text(title(name, is_empty: false) + table.heading)]
  for number in 0..table.page_count() { pieces.push(:page(table, number)) }
  pieces
}

type Column = (Text, Align)

const reduction_columns: List<Column> = [
  ("Down by", :right),
  ("From", :right),
  ("To", :right),
  ("Minimum", :right),
  ("Needed for", :left),
]

// The periods that are cut, in the order that their stages were entered.
fn reduction_section(festival: Festival, outcome: Outcome, has_hours: Bool) -> Text {
  rows = reduction_rows(festival, outcome.schedule, outcome.plan)
  stage_section("Proposed reductions", reduction_columns, festival, rows, has_hours)
}

fn reduction_rows(festival: Festival, schedule: Schedule, plan: Plan) -> List<PeriodRow> {
  var rows = List<PeriodRow>()
  for index, act in schedule.acts {
    cut = plan.cuts[index]
    if cut == 0 { continue }
    reason = plan.reasons[index] else panic("a period that's cut has a reason")
    rows.push(PeriodRow {
      period: schedule.periods[index],
      cells: [
        "{cut}",
        level_text(act.level()),
        level_text(act.level() - Decibels.units(100 * cut)),
        level_text(act.minimum),
      ],
      last: "{festival.buildings.names.at(reason.building).utf8_lossy()} at {clock_text(reason.minute)}",
    })
  }

  rows
}

const too_loud_columns: List<Column> = [
  ("From", :right),
  ("At most", :right),
  ("Minimum", :right),
  ("Worst at", :left),
]

fn too_loud_section(festival: Festival, schedule: Schedule, needs: [Need?]) -> Text {
  rows = too_loud_rows(festival, schedule, needs)
  stage_section("Too loud even alone", too_loud_columns, festival, rows, has_hours: true)
}

// Whether a period needs a cut that would take it below its minimum.
spec fn is_too_loud(schedule: Schedule, needs: [Need?], index: Int) -> Bool {
  needs.get(index) is some(some(need))
    and schedule.acts.get(index) is some(act)
    and (need.decibels > max_decibels or not act.allows(need.decibels))
}

spec fn too_loud_before(schedule: Schedule, needs: [Need?], end: Int) -> [Period] {
  if not (0 < end <= schedule.periods.size) { return [] }
  too_loud_before(schedule, needs, end - 1)
    + if is_too_loud(schedule, needs, end - 1) { [schedule.periods[end - 1]] } else { [] }
}

// The periods that need more than their deepest cut.
fn too_loud_rows(festival: Festival, schedule: Schedule, needs: [Need?]) -> List<PeriodRow> {
  claim result.map(row => row.period) == too_loud_before(schedule, needs, schedule.periods.size)

  var rows = List<PeriodRow>()
  for index, act in schedule.acts {
    need = needs[index] else continue
    if need.decibels <= act.max_cut() { continue }
    rows.push(PeriodRow {
      period: schedule.periods[index],
      cells: [
        level_text(act.level()),
        level_text(act.level() - Decibels.units(100 * need.decibels)),
        level_text(act.minimum),
      ],
      last: festival.buildings.names.at(need.worst_at).utf8_lossy(),
    })
  }

  rows
}

// `columns` are those after the stage and its hours.
fn stage_section(
  name: Str,
  columns: [Column],
  festival: Festival,
  rows: [PeriodRow],
  has_hours: Bool,
) -> Text {
  if rows.is_empty() { return title(name, is_empty: true) }

  var all: List<Column> = [("Stage", :left)]
  if has_hours { all.push(("Hours", :left)) }
  all.extend(columns)

  var lines: List<List<Text>> = [all.map(((heading, _)) => heading)]
  for PeriodRow { period, cells, last } in period_rows.joined(rows) {
    var line: List<Text> = [festival.stages[period.stage].name]
    if has_hours { line.push("{period.hours}") }
    lines.push(line + cells + [last])
  }

  alignments = all[..all.size - 1].map(((_, align)) => align)
  title(name, is_empty: false) + table_text(lines, alignments)
}
