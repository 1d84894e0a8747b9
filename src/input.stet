// Reads a festival from its four CSV files, and refuses anything that would leave a speaker or a
// building out of the calculation.
import cores
import csv
import parallel
import ./festival { Bearing, Buildings, Coordinate, Festival, Kind, Level, Limit }
import ./festival { Position, Speaker, Stage }
import ./hours { ClockTime, Hours, clock_text, minutes_per_day, parse_clock }
import ./quick_csv { Cursor, lines_in }
import ./strays

pub type Sheet = stages | speakers | buildings | limits

pub fn Sheet.file_name(self) -> Text { "{@name}.csv" }

// The text of each file.
pub data Sheets { stages: Text, speakers: Text, buildings: Text, limits: Text }

pub data Mistake { sheet: Sheet, line: Int, message: Text }

pub Mistake is Shown {
  fn text(self) -> Text { "{@sheet.file_name()}, line {@line}: {@message}" }
}

// Returns a file's text, or refuses the line that has the first byte that isn't UTF-8.
pub fn Sheet.decode(self, take bytes: List<u8>) -> Text {
  claim succeeds == is_utf8(old bytes)
  claim if succeeds { result.bytes == old bytes }

  if bytes.find_invalid_utf8() is some(at) {
    line = quick_csv.count_lines(bytes[..at])
    fail Mistake { sheet: self, line, message: "it isn't UTF-8 text; save the file as CSV UTF-8" }
  }

  bytes.into_text() else panic("every byte was checked")
}

type Name = Text where not it.is_blank(), "can't be blank"

data StageRow { stage: Name, minimum_db: Level }
data BuildingRow { building: Name, kind: Kind, east: Coordinate, north: Coordinate }
data LimitRow { kind: Kind, from: Text, to: Text, limit_db: Level }

data SpeakerRow {
  stage: Name,
  east: Coordinate,
  north: Coordinate,
  direction: Bearing?,
  level_db: Level,
  from: Text,
  to: Text,
}

StageRow is csv.Csv
BuildingRow is csv.Csv
LimitRow is csv.Csv
SpeakerRow is csv.Csv

// What's wrong with the current row. `each_row` adds the file and the line.
type BadRow { message: Text }

// A stage whose speakers are still being read.
type PendingStage { line: Int, minimum: Level, speakers: List<Speaker> = [] }

// buildings.csv is read on all cores, in pieces of about `piece_bytes`.
pub fn parse(sheets: Sheets, piece_bytes: Size = 64 * 1024) -> Festival {
  // Whichever reader is used, no building is let in with nothing to compare it with.
  claim if succeeds {
    every kind in result.buildings.kinds {
      any limit in result.limits { limit.kind == kind }
    }
  }

  // A report is never about nothing.
  claim if succeeds { result.stages.size > 0 and result.buildings.count() > 0 }

  // No row is lost. The buildings' two readers each have a claim of their own.
  claim if succeeds {
    result.stages.size == rows_in(sheets.stages)
      and result.stages.sum(stage => stage.speakers.size) == rows_in(sheets.speakers)
      and result.limits.size == rows_in(sheets.limits)
  }

  quickly_read = parse_pieces(sheets.buildings, piece_bytes)
  ((stages, speaker_places), are_distinct) = parallel.both_complete(
    () => parse_stages(sheets.stages, sheets.speakers),
    () => quickly_read is some(found) and found.names.are_surely_distinct(),
  )

  limits = parse_limits(sheets.limits)
  limited = Kind.all.filter(kind => limits.any(limit => limit.kind == kind))
  buildings = match take quickly_read {
    some(found)
      if are_distinct and Kind.all.all(kind => limited.has(kind) or not found.kinds.has(kind)) =>
        found
    else => parse_buildings(sheets.buildings, limited)
  }

  if buildings.count() == 0 { fail no_rows(:buildings, sheets.buildings) }

  if strays.find_first(speaker_places, buildings.positions) is some(row) {
    fail too_far(:speakers, sheets.speakers, row, "building")
  }

  if strays.find_first(buildings.positions, speaker_places) is some(row) {
    fail too_far(:buildings, sheets.buildings, row, "speaker")
  }

  Festival { stages, buildings, limits }
}

fn no_rows(sheet: Sheet, text: Str) -> Mistake {
  Mistake {
    sheet,
    line: filled_lines(text)[0].number,
    message: "there are no rows below this header",
  }
}

// `row` counts from 0, at the first row after the header.
fn too_far(sheet: Sheet, text: Str, row: Size, other: Str) -> Mistake {
  problem = "it's more than {strays.max_kilometres} km from every {other}"
  Mistake {
    sheet,
    line: filled_lines(text)[1 + row].number,
    message: "{problem}; positions must be metres on the same map",
  }
}

// Also returns the speakers' places, in the order of their rows.
fn parse_stages(stages_text: Str, speakers_text: Str) -> (List<Stage>, List<Position>) {
  claim if succeeds { result.0.size > 0 and result.0.size == rows_in(stages_text) }
  claim if succeeds {
    result.0.sum(stage => stage.speakers.size) == rows_in(speakers_text)
  }

  var pending = parse_minimums(stages_text)
  if pending.is_empty() { fail no_rows(:stages, stages_text) }

  places = add_speakers(edit pending, speakers_text)
  stages = pending.map((name, stage) => {
    if stage.speakers.is_empty() {
      fail Mistake { sheet: :stages, line: stage.line, message: "\"{name}\" has no speakers" }
    }

    Stage { name, minimum: stage.minimum, speakers: stage.speakers }
  })

  (stages, places)
}

spec fn speakers_in(pending: Map<Text, PendingStage>) -> Int {
  pending.values().sum(stage => stage.speakers.size)
}

fn parse_minimums(text: Str) -> Map<Text, PendingStage> {
  claim if succeeds { result.size == rows_in(text) }
  claim if succeeds { speakers_in(result) == 0 }

  var pending = Map<Text, PendingStage>()
  each_row<StageRow>(:stages, text, (line, row) => {
    if pending.has(row.stage) { fail BadRow { message: "\"{row.stage}\" is listed twice" } }
    pending[row.stage] = PendingStage { line, minimum: row.minimum_db }
  })

  pending
}

fn add_speakers(edit pending: Map<Text, PendingStage>, text: Str) -> List<Position> {
  claim if succeeds {
    pending.size == old pending.size and result.size == rows_in(text)
  }

  claim if succeeds {
    speakers_in(pending) == speakers_in(old pending) + result.size
  }

  var places = List<Position>()
  each_row<SpeakerRow>(:speakers, text, (_, row) => {
    invariant pending.size == old pending.size
    invariant speakers_in(pending) == speakers_in(old pending) + places.size

    edit stage = pending.get(row.stage)
      else fail BadRow { message: "\"{row.stage}\" isn't in stages.csv" }
    position = Position { east: row.east, north: row.north }
    places.push(position)
    stage.speakers.push(Speaker {
      position,
      direction: row.direction,
      level: row.level_db,
      hours: parse_hours(:speakers, row.from, row.to),
    })
  })

  places
}

fn parse_limits(text: Str) -> List<Limit> {
  claim if succeeds { result.size == rows_in(text) }

  var limits = List<Limit>()
  each_row<LimitRow>(:limits, text, (_, row) => {
    hours = parse_hours(:limits, row.from, row.to)
    limits.push(Limit { kind: row.kind, hours, level: row.limit_db })
  })

  limits
}

// `limited` has the kinds that have a limit.
fn parse_buildings(text: Str, limited: [Kind]) -> Buildings {
  claim if succeeds {
    every kind in result.kinds { limited.has(kind) }
  }

  claim if succeeds { result.count() == rows_in(text) }

  var buildings = Buildings(), names = Set<Text>()
  each_row<BuildingRow>(:buildings, text, (_, row) => {
    if names.has(row.building) {
      fail BadRow { message: "\"{row.building}\" is listed twice" }
    }

    if not limited.has(row.kind) {
      fail BadRow { message: "limits.csv has no limit for a {row.kind.name}" }
    }

    names.add(row.building)
    buildings.push(row.building, row.kind, Position { east: row.east, north: row.north })
  })

  buildings
}

// Reads the buildings faster than `parse_buildings`, but leaves any mistake for that to describe.
// It doesn't check that the names differ, or that the kinds have limits.
fn parse_pieces(text: Str, size: Size) -> Buildings? {
  (header, some(rows)) = text.cut('\n') else return none
  columns = try columns_of("{header}\n")

  // This is more than the names need, but the part that's never written takes no memory.
  var room = Buildings()
  room.reserve(quick_csv.count_lines(rows), rows.size)
  cores.fold(
    quick_csv.whole_lines(rows, size),
    :in_order,
    room,
    piece => parse_ordinary_rows(piece, columns)
      else parse_buildings("{header}\n{piece}", Kind.all),
    (edit all, take part) => all.extend(part),
  ) catch _ {
    return none
  }
}

type Column = building | kind | east | north | other

fn columns_of(header: Str) -> List<Column>? {
  {
    _ = parse_buildings(header, [])
    csv.rows(header, ',')[0].map(name => Column.from_name(column_name(name)) else :other)
  } catch _ {
    none
  }
}

fn parse_ordinary_rows(rows: [u8], columns: [Column]) -> Buildings? {
  require columns.size > 0

  // No line is passed over, and none is read twice.
  claim if result is some(found) { found.count() == lines_in(rows) }

  var buildings = Buildings(), cursor = Cursor(rows)
  buildings.reserve(quick_csv.count_lines(rows), rows.size)
  while not cursor.is_done() {
    invariant cursor.bytes == rows and cursor.has_read_lines(buildings.count())

    var name = rows[..0], kind = Kind.home, position = Position { east: 0.0, north: 0.0 }
    for at, column in columns {
      invariant if at < columns.size {
        cursor.is_in_line(buildings.count())
      } else {
        cursor.has_read_lines(buildings.count() + 1)
      }

      cell = try cursor.cell(at == columns.size - 1)
      match column {
        :building => name = cell
        :kind => kind = try kind_named(cell)
        :east => position.east = try Coordinate.of(try quick_csv.number(cell))
        :north => position.north = try Coordinate.of(try quick_csv.number(cell))
        :other => {}
      }
    }

    if not is_ordinary_name(name) { return none }
    buildings.push(name, kind, position)
  }

  buildings
}

// Whether it has no spaces to trim, and isn't blank, which a wider space such as U+00A0 is too.
inline fn is_ordinary_name(name: [u8]) -> Bool {
  if name.is_empty() or name[0] <= ' ' or name[name.size - 1] <= ' ' { return false }
  name[0] < 0x80 or name.utf8()?.is_blank() == false
}

inline fn kind_named(name: [u8]) -> Kind? { Kind.all.first_where(kind => kind.name.bytes == name) }

fn column_name(heading: Str) -> Text { heading.trim().lower_ascii() }

fn parse_hours(sheet: Sheet, from_text: Str, to_text: Str) -> Hours {
  (from, to) = (parse_time(sheet, "from", from_text), parse_time(sheet, "to", to_text))
  if from == to or (from == minutes_per_day and to == 0) {
    fail BadRow {
      message: "it starts and ends at the same time; for all day, write 00:00 to 24:00",
    }
  }

  Hours { from: from % minutes_per_day, to }
}

fn parse_time(sheet: Sheet, column: Str, text: Str) -> ClockTime {
  time = parse_clock(text)
    else fail BadRow { message: "\"{column}\" must be a time from 00:00 to 24:00" }

  // A speaker's 6:00 may mean the evening, which is a time that would then never be checked.
  if sheet is :speakers and text.bytes is ['1'..='9', ':', ..] {
    readings = "{clock_text(time)} or {clock_text(time + 12 * 60)}"
    fail BadRow {
      message: "\"{column}\" could be {readings}; write one of those, on the 24-hour clock",
    }
  }

  time
}

// Passes each row that isn't blank to `handle`, with its line number.
fn each_row<Row: csv.Csv + Owned>(sheet: Sheet, text: Str, handle: fn(Int, Row) fails BadRow) {
  lines = filled_lines(text)
  var line = lines.first() else Line { number: 1, text: "" }
  {
    // A `named_reader` would refuse some blank rows and other columns, which are to be ignored.
    header = Header(cells_in(line.text), csv.column_names<Row>())
    for at in 1..lines.size {
      line = lines[at]
      handle(line.number, header.decode<Row>(cells_in(line.text)))
    }
  } catch e {
    message = match e {
      csv.ParseError(bad) => "{bad.kind.message()}"
      csv.RecordError(bad) => describe_cell(bad)
      BadRow(bad) => bad.message
    }

    fail Mistake { sheet, line: line.number, message }
  }
}

data Line { number: Int, text: Str }

// How many lines aren't blank or the header.
spec fn rows_in(text: Str) -> Int {
  max(text.lines().count(line => not is_blank_row(line)) - 1, 0)
}

// The header, and then the rows.
fn filled_lines(text: Str) -> List<Line> {
  claim result.size == text.lines().count(line => not is_blank_row(line))

  var filled = List<Line>()
  for index, line in text.lines() {
    if not is_blank_row(line) { filled.push(Line { number: index + 1, text: line }) }
  }

  filled
}

fn is_blank_row(line: Str) -> Bool {
  if line.bytes.any(byte => byte.is_digit()) { return false }  // This saves reading a row twice.
  cells_in(line).all(cell => cell.is_blank()) catch _ { false }
}

// The csv package is given one line at a time. Otherwise two stray quotes, such as ditto marks,
// would make one cell of all the rows between them. A CR by itself is a line break too.
fn cells_in(line: Str) -> List<Text> {
  (before_cr, after_cr) = line.cut('\r')
  var reader = csv.reader_with_blank_lines(before_cr, ',')
  _ = reader.next() catch csv.ParseError { kind: :unclosed_quote, .. } {
    fail BadRow { message: "a quote isn't closed on this line; each row must be on one line" }
  }

  if after_cr is not none { fail BadRow { message: "{csv.ErrorKind.bare_cr.message()}" } }
  reader.row
}

// How many cells a file's rows have, and where each of the columns that are needed is among them.
type Header { width: Size, places: List<Size> }

fn Header.new(headings: [Text], columns: [Text]) -> Header {
  names = headings.map(heading => column_name(heading))
  places: List<Size> = columns.map(column => {
    if names.count(name => name == column) > 1 {
      fail BadRow { message: "two columns are named \"{column}\"" }
    }

    names.find(column) else fail BadRow { message: "no column is named \"{column}\"" }
  })

  Header { width: names.size, places }
}

fn Header.decode<Row: csv.Csv + Owned>(self, cells: [Text]) -> Row {
  if cells.size != @width {
    fail BadRow { message: "a row has a different number of cells than the header" }
  }

  // The csv package decodes only what it has read, so it's given a tidy table of this one row.
  var writer = csv.Writer.for_programs(',')
  writer.write_row(csv.column_names<Row>())
  for place in @places { writer.write_cell(cells[place]) }
  writer.end_row()
  text = writer.take_text()
  var reader = csv.named_reader(text, ',')
  _ = reader.next()
  reader.decode<Row>(csv.RecordOptions { trim_cells: true })
}

fn describe_cell(bad: csv.RecordError) -> Text {
  hint = if bad.hint.is_empty() { "" } else { " ({bad.hint})" }
  "\"{bad.column}\" {bad.message}{hint}"
}
