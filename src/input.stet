// Reads a festival from its four CSV files, and refuses anything that would leave a speaker or a
// building out of the calculation.
import csv
import ./festival { Bearing, Building, Coordinate, Festival, Kind, Level, Limit }
import ./festival { Position, Speaker, Stage }
import ./hours { ClockTime, Hours, minutes_per_day, parse_clock }

pub type Sheet = stages | speakers | buildings | limits

pub fn Sheet.file_name(self) -> Text { "{@name}.csv" }

// The text of each file.
pub data Sheets { stages: Text, speakers: Text, buildings: Text, limits: Text }

pub data Mistake { sheet: Sheet, line: Int, message: Text }

pub Mistake is Shown {
  fn text(self) -> Text { "{@sheet.file_name()}, line {@line}: {@message}" }
}

type Name = Text where not it.is_blank(), "can't be blank"

data StageRow { stage: Name, minimum_db: Level }
data BuildingRow { building: Name, kind: Kind, east: Coordinate, north: Coordinate }
data LimitRow { kind: Kind, from: Text, to: Text, limit_db: Level }

data SpeakerRow {
  stage: Name,
  east: Coordinate,
  north: Coordinate,
  direction: Bearing?,
  level_db: Level,
  from: Text,
  to: Text,
}

StageRow is csv.Csv
BuildingRow is csv.Csv
LimitRow is csv.Csv
SpeakerRow is csv.Csv

// What's wrong with the current row. `each_row` adds the file and the line.
type BadRow { message: Text }

// A stage whose speakers are still being read.
type PendingStage { line: Int, minimum: Level, speakers: List<Speaker> = [] }

pub fn parse(sheets: Sheets) -> Festival {
  stages = parse_stages(sheets.stages, sheets.speakers)
  limits = parse_limits(sheets.limits)
  Festival { stages, buildings: parse_buildings(sheets.buildings, limits), limits }
}

fn parse_stages(stages_text: Str, speakers_text: Str) -> List<Stage> {
  var pending = Map<Text, PendingStage>()
  each_row<StageRow>(:stages, stages_text, (line, row) => {
    if pending.has(row.stage) { fail BadRow { message: "\"{row.stage}\" is listed twice" } }
    pending[row.stage] = PendingStage { line, minimum: row.minimum_db }
  })

  each_row<SpeakerRow>(:speakers, speakers_text, (_, row) => {
    edit stage = pending.get(row.stage)
      else fail BadRow { message: "\"{row.stage}\" isn't in stages.csv" }
    stage.speakers.push(Speaker {
      position: Position { east: row.east, north: row.north },
      direction: row.direction,
      level: row.level_db,
      hours: parse_hours(row.from, row.to),
    })
  })

  pending.map((name, stage) => {
    if stage.speakers.is_empty() {
      fail Mistake { sheet: :stages, line: stage.line, message: "\"{name}\" has no speakers" }
    }

    Stage { name, minimum: stage.minimum, speakers: stage.speakers }
  })
}

fn parse_limits(text: Str) -> List<Limit> {
  var limits = List<Limit>()
  each_row<LimitRow>(:limits, text, (_, row) => {
    limits.push(Limit { kind: row.kind, hours: parse_hours(row.from, row.to), level: row.limit_db })
  })

  limits
}

fn parse_buildings(text: Str, limits: [Limit]) -> List<Building> {
  var buildings = List<Building>(), names = Set<Text>()
  each_row<BuildingRow>(:buildings, text, (_, row) => {
    if names.has(row.building) {
      fail BadRow { message: "\"{row.building}\" is listed twice" }
    }

    if not limits.any(limit => limit.kind == row.kind) {
      fail BadRow { message: "limits.csv has no limit for a {row.kind.name}" }
    }

    names.add(row.building)
    position = Position { east: row.east, north: row.north }
    buildings.push(Building { name: row.building, kind: row.kind, position })
  })

  buildings
}

fn parse_hours(from_text: Str, to_text: Str) -> Hours {
  from = parse_time("from", from_text) % minutes_per_day
  to = parse_time("to", to_text)
  if from == to {
    fail BadRow {
      message: "it starts and ends at the same time; for all day, write 00:00 to 24:00",
    }
  }

  Hours { from, to }
}

fn parse_time(column: Str, text: Str) -> ClockTime {
  parse_clock(text) else fail BadRow { message: "\"{column}\" must be a time from 00:00 to 24:00" }
}

// Passes each row that isn't blank to `handle`, with its line number.
fn each_row<Row: csv.Csv + Owned>(sheet: Sheet, text: Str, handle: fn(Int, Row) fails BadRow) {
  var line = 1
  {
    var reader = csv.named_reader(text, ',')
    reader.rename_columns(name => name.trim().lower_ascii())

    // Without this, a file that lacks its header could lose its only row unnoticed.
    for column in csv.column_names<Row>() {
      if not reader.names.has(column) { fail BadRow { message: "no column is named \"{column}\"" } }
    }

    while reader.next() {
      line = reader.line
      if reader.row.all(cell => cell.is_blank()) { continue }
      handle(line, reader.decode<Row>(csv.RecordOptions { trim_cells: true }))
    }
  } catch e {
    fail match e {
      csv.ParseError(bad) => Mistake { sheet, line: bad.line, message: "{bad.kind.message()}" }
      csv.RecordError(bad) => Mistake { sheet, line, message: describe_cell(bad) }
      BadRow(bad) => Mistake { sheet, line, message: bad.message }
    }
  }
}

fn describe_cell(bad: csv.RecordError) -> Text {
  hint = if bad.hint.is_empty() { "" } else { " ({bad.hint})" }
  "\"{bad.column}\" {bad.message}{hint}"
}
