// Reads a festival from its four CSV files, and refuses anything that would leave a speaker or a
// building out of the calculation. sheet.stet refuses what isn't good CSV, or doesn't fit the types
// of the rows below. Every other refusal is in this file.
part input_quick

import cores
import csv
import parallel
import ./festival { Bearing, Buildings, Coordinate, Festival, Kind, Level, Limit }
import ./festival { Position, Speaker, Stage }
import ./hours { ClockTime, Hours, clock_text, minutes_per_day, parse_clock }
import ./quick_csv { Cursor, lines_in }
import ./sheet { BadRow, Mistake, Sheet, column_name, each_row }
import ./sheet { line_of_header, line_of_row, rows_in }
import ./strays

// The text of each file.
pub data Sheets { stages: Text, speakers: Text, buildings: Text, limits: Text }

type Name = Text where not it.is_blank(), "can't be blank"

data StageRow { stage: Name, minimum_db: Level }
data BuildingRow { building: Name, kind: Kind, east: Coordinate, north: Coordinate }
data LimitRow { kind: Kind, from: Text, to: Text, limit_db: Level }

data SpeakerRow {
  stage: Name,
  east: Coordinate,
  north: Coordinate,
  direction: Bearing?,
  level_db: Level,
  from: Text,
  to: Text,
}

StageRow is csv.Csv
BuildingRow is csv.Csv
LimitRow is csv.Csv
SpeakerRow is csv.Csv

// A stage whose speakers are still being read.
type PendingStage { line: Int, minimum: Level, speakers: List<Speaker> = [] }

// buildings.csv is read on all cores, in pieces of about `piece_bytes`.
pub fn parse(sheets: Sheets, piece_bytes: Size = 64 * 1024) -> Festival {
  // Whichever reader is used, no building is let in with nothing to compare it with.
  claim if succeeds {
    every kind in result.buildings.kinds {
      any limit in result.limits { limit.kind == kind }
    }
  }

  // A report is never about nothing.
  claim if succeeds { result.stages.size > 0 and result.buildings.count() > 0 }

  // No row is lost. The buildings' two readers each have a claim of their own.
  claim if succeeds {
    result.stages.size == rows_in(sheets.stages)
      and result.stages.sum(stage => stage.speakers.size) == rows_in(sheets.speakers)
      and result.limits.size == rows_in(sheets.limits)
  }

  quickly_read = parse_pieces(sheets.buildings, piece_bytes)
  ((stages, speaker_places), are_distinct) = parallel.both_complete(
    () => parse_stages(sheets.stages, sheets.speakers),
    () => quickly_read is some(found) and found.names.are_surely_distinct(),
  )

  limits = parse_limits(sheets.limits)
  limited = Kind.all.filter(kind => limits.any(limit => limit.kind == kind))
  buildings = match take quickly_read {
    some(found)
      if are_distinct and Kind.all.all(kind => limited.has(kind) or not found.kinds.has(kind)) =>
        found
    else => parse_buildings(sheets.buildings, limited)
  }

  if buildings.count() == 0 { fail no_rows(:buildings, sheets.buildings) }

  if strays.find_first(speaker_places, buildings.positions) is some(row) {
    fail too_far(:speakers, sheets.speakers, row, "building")
  }

  if strays.find_first(buildings.positions, speaker_places) is some(row) {
    fail too_far(:buildings, sheets.buildings, row, "speaker")
  }

  Festival { stages, buildings, limits }
}

fn no_rows(sheet: Sheet, text: Str) -> Mistake {
  Mistake { sheet, line: line_of_header(text), message: "there are no rows below this header" }
}

fn too_far(sheet: Sheet, text: Str, row: Size, other: Str) -> Mistake {
  problem = "it's more than {strays.max_kilometres} km from every {other}"
  Mistake {
    sheet,
    line: line_of_row(text, row),
    message: "{problem}; positions must be metres on the same map",
  }
}

// Also returns the speakers' places, in the order of their rows.
fn parse_stages(stages_text: Str, speakers_text: Str) -> (List<Stage>, List<Position>) {
  claim if succeeds { result.0.size > 0 and result.0.size == rows_in(stages_text) }
  claim if succeeds {
    result.0.sum(stage => stage.speakers.size) == rows_in(speakers_text)
  }

  var pending = parse_minimums(stages_text)
  if pending.is_empty() { fail no_rows(:stages, stages_text) }

  places = add_speakers(edit pending, speakers_text)
  stages = pending.map((name, stage) => {
    if stage.speakers.is_empty() {
      fail Mistake { sheet: :stages, line: stage.line, message: "\"{name}\" has no speakers" }
    }

    Stage { name, minimum: stage.minimum, speakers: stage.speakers }
  })

  (stages, places)
}

spec fn speakers_in(pending: Map<Text, PendingStage>) -> Int {
  pending.values().sum(stage => stage.speakers.size)
}

fn parse_minimums(text: Str) -> Map<Text, PendingStage> {
  claim if succeeds { result.size == rows_in(text) }
  claim if succeeds { speakers_in(result) == 0 }

  var pending = Map<Text, PendingStage>()
  each_row<StageRow>(:stages, text, (line, row) => {
    if pending.has(row.stage) { fail BadRow { message: "\"{row.stage}\" is listed twice" } }
    pending[row.stage] = PendingStage { line, minimum: row.minimum_db }
  })

  pending
}

fn add_speakers(edit pending: Map<Text, PendingStage>, text: Str) -> List<Position> {
  claim if succeeds {
    pending.size == old pending.size and result.size == rows_in(text)
  }

  claim if succeeds {
    speakers_in(pending) == speakers_in(old pending) + result.size
  }

  var places = List<Position>()
  each_row<SpeakerRow>(:speakers, text, (_, row) => {
    invariant pending.size == old pending.size
    invariant speakers_in(pending) == speakers_in(old pending) + places.size

    edit stage = pending.get(row.stage)
      else fail BadRow { message: "\"{row.stage}\" isn't in stages.csv" }
    position = Position { east: row.east, north: row.north }
    places.push(position)
    stage.speakers.push(Speaker {
      position,
      direction: row.direction,
      level: row.level_db,
      hours: hours_between(parse_speaker_time("from", row.from), parse_speaker_time("to", row.to)),
    })
  })

  places
}

fn parse_limits(text: Str) -> List<Limit> {
  claim if succeeds { result.size == rows_in(text) }

  var limits = List<Limit>()
  each_row<LimitRow>(:limits, text, (_, row) => {
    hours = hours_between(parse_time("from", row.from), parse_time("to", row.to))
    limits.push(Limit { kind: row.kind, hours, level: row.limit_db })
  })

  limits
}

// `limited` has the kinds that have a limit.
fn parse_buildings(text: Str, limited: [Kind]) -> Buildings {
  claim if succeeds {
    every kind in result.kinds { limited.has(kind) }
  }

  claim if succeeds { result.count() == rows_in(text) }

  var buildings = Buildings(), names = Set<Text>()
  each_row<BuildingRow>(:buildings, text, (_, row) => {
    if names.has(row.building) {
      fail BadRow { message: "\"{row.building}\" is listed twice" }
    }

    if not limited.has(row.kind) {
      fail BadRow { message: "limits.csv has no limit for a {row.kind.name}" }
    }

    names.add(row.building)
    buildings.push(row.building, row.kind, Position { east: row.east, north: row.north })
  })

  buildings
}

fn hours_between(from: ClockTime, to: ClockTime) -> Hours {
  if from == to or (from == minutes_per_day and to == 0) {
    fail BadRow {
      message: "it starts and ends at the same time; for all day, write 00:00 to 24:00",
    }
  }

  Hours { from: from % minutes_per_day, to }
}

fn parse_time(column: Str, text: Str) -> ClockTime {
  parse_clock(text) else fail BadRow { message: "\"{column}\" must be a time from 00:00 to 24:00" }
}

// A speaker's 6:00 may mean the evening, which is a time that would then never be checked.
fn parse_speaker_time(column: Str, text: Str) -> ClockTime {
  time = parse_time(column, text)
  if text.bytes is ['1'..='9', ':', ..] {
    readings = "{clock_text(time)} or {clock_text(time + 12 * 60)}"
    fail BadRow {
      message: "\"{column}\" could be {readings}; write one of those, on the 24-hour clock",
    }
  }

  time
}
