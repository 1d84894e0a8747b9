// Writes the results for a person to read.
import unicode { Align }
import ./excess { Excess }
import ./festival { Decibels, Festival, Level }
import ./hours { clock_text }
import ./plan { Plan }

// The excesses with no cuts, the plan, and the excesses that it leaves.
pub data Outcome { predicted: List<Excess>, plan: Plan, remaining: List<Excess> }

pub fn write(festival: Festival, outcome: Outcome) -> Text {
  [
    summary(festival, outcome),
    excess_section("Predicted excesses", festival, outcome.predicted),
    reduction_section(festival, outcome.plan),
    excess_section("Remaining excesses", festival, outcome.remaining),
  ].join("\n")
}

fn summary(festival: Festival, outcome: Outcome) -> Text {
  speakers = festival.stages.sum(stage => stage.speakers.size).with_noun("speaker", "speakers")
  stages = festival.stages.size.with_noun("stage", "stages")
  buildings = festival.buildings.count().with_noun("building", "buildings")
  turned_down = outcome.plan.cuts.count(cut => cut > 0).with_noun("stage", "stages")
  """
    Checked {speakers} on {stages} at {buildings}.
    As planned, {verdict(outcome.predicted)}.
    With {turned_down} turned down, {verdict(outcome.remaining)}.

    """
}

fn verdict(excesses: [Excess]) -> Text {
  if excesses.is_empty() { return "every limit is met" }
  buildings = Set.of(excesses.map(excess => excess.building))
  "{buildings.size.with_noun("building is", "buildings are")} over a limit"
}

const excess_columns: List<(Text, Align)> = [
  ("Building", :left),
  ("Kind", :left),
  ("Hours over", :left),
  ("Loudest", :left),
  ("Level", :right),
  ("Limit", :right),
  ("Over", :right),
  ("Main contributors", :left),
]

// The largest excess comes first.
fn excess_section(title: Str, festival: Festival, excesses: [Excess]) -> Text {
  var order = List.filled_by(excesses.size, index => index)
  order.sort_by(index => -over_by(festival, excesses[index]))
  section(title, excess_columns, order.map(index => excess_row(festival, excesses[index])))
}

fn over_by(festival: Festival, excess: Excess) -> F64 {
  excess.level - F64(festival.limits[excess.limit].level.units) / 100.0
}

fn excess_row(festival: Festival, excess: Excess) -> List<Text> {
  over = over_by(festival, excess).to_fixed(1)
  contributors = excess.contributors.map(each => {
    "{festival.stages[each.stage].name} {(100.0 * each.share).to_fixed(0)}%"
  })

  [
    festival.buildings.names.at(excess.building).utf8_lossy(),
    festival.buildings.kinds[excess.building].name,
    excess.hours.map(span => "{span}").join(","),
    clock_text(excess.loudest_at),
    excess.level.to_fixed(1),
    level_text(festival.limits[excess.limit].level),
    if over == "0.0" { "<0.1" } else { over },
    contributors.join(", "),
  ]
}

const reduction_columns: List<(Text, Align)> = [
  ("Stage", :left),
  ("Down by", :right),
  ("From", :right),
  ("To", :right),
  ("Minimum", :right),
  ("Needed for", :left),
]

// The stages that are cut, in the order that they were entered.
fn reduction_section(festival: Festival, plan: Plan) -> Text {
  var rows = List<List<Text>>()
  for index, stage in festival.stages {
    cut = plan.cuts[index]
    if cut == 0 { continue }
    reason = plan.reasons[index] else panic("a stage that's cut has a reason")
    rows.push([
      stage.name,
      "{cut}",
      level_text(stage.level()),
      level_text(stage.level() - Decibels.units(100 * cut)),
      level_text(stage.minimum),
      "{festival.buildings.names.at(reason.building).utf8_lossy()} at {clock_text(reason.minute)}",
    ])
  }

  section("Proposed reductions", reduction_columns, rows)
}

fn level_text(level: Level) -> Text { level.text().without_trailing_zeros() }

fn section(title: Str, columns: [(Text, Align)], take rows: List<List<Text>>) -> Text {
  if rows.is_empty() { return "{title}: none\n" }
  rows.insert(0, columns.map(((heading, _)) => heading))
  "{title}, in dB:\n{unicode.format_table(rows, columns.map(((_, align)) => align))}"
}
