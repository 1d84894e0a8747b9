// Writes the results for a person to read.
import unicode { Align }
import ./excess { Findings }
import ./excess_table { ExcessTable, level_text }
import ./festival { Decibels, Festival }
import ./hours { clock_text }
import ./labels { Labels }
import ./names { Names }
import ./plan { Plan }

// The excesses with no cuts, the plan, and the excesses that it leaves.
pub data Outcome { predicted: Findings, plan: Plan, remaining: Findings }

// A city's report is tens of megabytes, so it's made in pieces, which can be made in any order.
pub type Piece = text(Text) | page(table: read ExcessTable, number: Size)

pub fn Piece.bytes(self) -> List<u8> {
  match self {
    :text(text) => copy text.bytes
    :page(table, number) => table.page(number)
  }
}

// Passes all of the report's pieces to `write`.
pub fn with_pieces<E>(festival: Festival, outcome: Outcome, write: fn([Piece]) fails E) {
  var stage_names = Names()
  for stage in festival.stages { stage_names.push(stage.name) }
  (buildings, stages) = (Labels(festival.buildings.names), Labels(stage_names))
  predicted = ExcessTable(festival, outcome.predicted, buildings, stages)
  remaining = ExcessTable(festival, outcome.remaining, buildings, stages)

  var pieces: List<Piece> = [:text(summary(festival, outcome))]
  pieces.append(excess_section("Predicted excesses", predicted))
  pieces.push(:text(reduction_section(festival, outcome.plan)))
  pieces.append(excess_section("Remaining excesses", remaining))
  write(pieces)
}

fn summary(festival: Festival, outcome: Outcome) -> Text {
  speakers = festival.stages.sum(stage => stage.speakers.size).with_noun("speaker", "speakers")
  stages = festival.stages.size.with_noun("stage", "stages")
  buildings = festival.buildings.count().with_noun("building", "buildings")
  turned_down = outcome.plan.cuts.count(cut => cut > 0).with_noun("stage", "stages")
  """
    Checked {speakers} on {stages} at {buildings}.
    As planned, {verdict(outcome.predicted)}.
    With {turned_down} turned down, {verdict(outcome.remaining)}.

    """
}

fn verdict(findings: Findings) -> Text {
  buildings = findings.is_listed.count(is_listed => is_listed)
  if buildings == 0 { return "every limit is met" }
  "{buildings.with_noun("building is", "buildings are")} over a limit"
}

fn title(name: Str, is_empty: Bool) -> Text {
  if is_empty { "\n{name}: none\n" } else { "\n{name}, in dB:\n" }
}

// The largest excess comes first.
fn excess_section(name: Str, table: ExcessTable) -> List<Piece> {
  // After the heading, it has each page once.
  claim result.size == 1 + table.page_count()
  claim every number in 0..table.page_count() {
    result[1 + number] is :page(of, page) and page == number and identical(of, table)
  }

  if table.page_count() == 0 { return [:text(title(name, is_empty: true))] }
  var pieces: List<Piece> = [:text(title(name, is_empty: false) + table.heading)]
  for number in 0..table.page_count() { pieces.push(:page(table, number)) }
  pieces
}

const reduction_columns: List<(Text, Align)> = [
  ("Stage", :left),
  ("Down by", :right),
  ("From", :right),
  ("To", :right),
  ("Minimum", :right),
  ("Needed for", :left),
]

// The stages that are cut, in the order that they were entered.
fn reduction_section(festival: Festival, plan: Plan) -> Text {
  var rows = List<List<Text>>()
  for index, stage in festival.stages {
    cut = plan.cuts[index]
    if cut == 0 { continue }
    reason = plan.reasons[index] else panic("a stage that's cut has a reason")
    rows.push([
      stage.name,
      "{cut}",
      level_text(stage.level()),
      level_text(stage.level() - Decibels.units(100 * cut)),
      level_text(stage.minimum),
      "{festival.buildings.names.at(reason.building).utf8_lossy()} at {clock_text(reason.minute)}",
    ])
  }

  if rows.is_empty() { return title("Proposed reductions", is_empty: true) }
  rows.insert(0, reduction_columns.map(((heading, _)) => heading))
  table = unicode.format_table(rows, reduction_columns.map(((_, align)) => align))
  title("Proposed reductions", is_empty: false) + table
}
