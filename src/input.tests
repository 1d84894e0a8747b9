import random { Rng }
import ./hours { clock_text }
import ./samples { Building }

fn valid() -> Sheets {
  Sheets {
    stages: "stage,minimum_db\nA,90\n",
    speakers: "stage,east,north,direction,level_db,from,to\nA,1.5,-2,90,100.25,18:00,01:00\n",
    buildings: "building,kind,east,north\nB,home,10,20\n",
    limits: "kind,from,to,limit_db\nhome,00:00,24:00,55\n",
  }
}

fn mistake_in(sheets: Sheets, piece_bytes: Size = 999) -> Text {
  _ = parse(sheets, piece_bytes) catch mistake { return "{mistake}" }
  "no mistake"
}

fn Sheets.text_of(self, sheet: Sheet) -> edit Text {
  match sheet {
    :stages => @stages
    :speakers => @speakers
    :buildings => @buildings
    :limits => @limits
  }
}

// The valid files, with one of them replaced.
fn valid_but(sheet: Sheet, text: Str) -> Sheets {
  var sheets = valid()
  edit replaced = sheets.text_of(sheet)
  replaced = text
  sheets
}

// Adds a row to one of the valid files, as its line 3, and returns what's said to be wrong.
fn refusal(sheet: Sheet, row: Str) -> Text {
  mistake = mistake_in(valid_but(sheet, valid().text_of(sheet) + row))
  mistake.strip_prefix("{sheet.name}.csv, line 3: ") else panic("got: {mistake}")
}

test "every column reaches its field" {
  speaker = Speaker {
    position: Position { east: 1.5, north: -2.0 },
    direction: 90.0,
    level: 100.25,
    hours: Hours { from: 1080, to: 60 },
  }

  expect parse(valid()) == Festival {
    stages: [Stage { name: "A", minimum: 90, speakers: [speaker] }],
    buildings: samples.packed([
      Building { name: "B", kind: :home, position: Position { east: 10.0, north: 20.0 } },
    ]),
    limits: [Limit { kind: :home, hours: Hours { from: 0, to: 1440 }, level: 55 }],
  }
}

test "a spreadsheet's habits make no difference" {
  buildings = "\u{feff}North, East ,Kind,Building,Ward\r\n,,,,\r\n20, 10 ,home,\"B\",G\r\n\r\n"
  expect parse(Sheets { ..valid(), buildings }) == parse(valid())
}

test "blank rows and other columns are ignored, even if they're uneven or have the same name" {
  buildings = each(
    "building,kind,east,north\nB,home,10,20\n ",
    "building,kind,east,north\n,,\nB,home,10,20\n",
    ",,,\nbuilding,kind,east,north\nB,home,10,20\n",
    "building,note,kind,east,north,note\nB,old,home,10,20,tall\n",
  )

  expect parse(Sheets { ..valid(), buildings }) == parse(valid())
}

// The same table as a person might keep it: with its columns in any order and case, other columns
// among them, and blank rows anywhere.
fn untidy(edit rng: Rng, text: Str) -> Text {
  var rows = text.lines().map(line => line.split(',').map(cell => "{cell}"))
  if rng.chance(0.5) { rows[0] = rows[0].map(name => " {name.upper_ascii()}") }

  others: List<Text> = ["", " ", "note", "Note", "\"a, \"\"b\"\"\""]
  for _ in 0..rng.below(4) {
    for edit cells in rows { cells.push(others[rng.below(others.size)]) }
  }

  var order = List.filled_by(rows[0].size, at => at)
  rng.shuffle(edit order)
  var lines = rows.map(cells => order.map(at => cells[at]).join(","))

  blanks: List<Text> = ["", " ", "\t", "\"\"", "\u{a0}"]
  for _ in 0..rng.below(4) {
    cells = List.filled_by(rng.between(1, 9), _ => blanks[rng.below(blanks.size)])
    lines.insert(rng.between(0, lines.size), cells.join(","))
  }

  lines.join(if rng.chance(0.5) { "\n" } else { "\r\n" })
}

test "how a file is laid out makes no difference" (sheet: Sheet, seed: u32, piece_bytes: u8) {
  var rng = random.new(seed)
  for _ in 0..10 {
    text = untidy(edit rng, valid().text_of(sheet))
    expect parse(valid_but(sheet, text), piece_bytes) == parse(valid())
  }
}

test "a speaker may have no direction, and may start at 24:00" {
  speakers = valid().speakers + "A,0,0,,80,24:00,02:00\n"
  added = parse(Sheets { ..valid(), speakers }).stages[0].speakers[1]
  expect added.direction is none and added.hours == Hours { from: 0, to: 120 }
}

test "names have to be unique, and to match between the files" {
  expect refusal(:stages, "A,80") == `"A" is listed twice`
  expect refusal(:stages, "Z,80") == `"Z" has no speakers`
  expect refusal(:speakers, "a,0,0,,80,18:00,22:00") == `"a" isn't in stages.csv`
  expect refusal(:buildings, "B,home,0,0") == `"B" is listed twice`
  expect refusal(:buildings, "C,school,0,0") == "limits.csv has no limit for a school"
}

test "hours have to be on the clock, and to have a length" {
  expect refusal(:limits, "home,6pm,22:00,55") == `"from" must be a time from 00:00 to 24:00`
  expect refusal(:limits, "home,18:00,25:00,55") == `"to" must be a time from 00:00 to 24:00`
  expect refusal(:limits, "home,06:00,06:00,55").starts_with("it starts and ends at the same time")
}

// A sheet whose only row has this time in one column. The other column has a minute to noon.
fn with_time(sheet: Sheet, column: Str, time: Str) -> Sheets {
  hours = if column == "from" { "{time},11:59" } else { "11:59,{time}" }
  valid_but(
    sheet,
    valid().text_of(sheet).replace("18:00,01:00", hours).replace("00:00,24:00", hours),
  )
}

test "a speaker's time is read on the 24-hour clock, unless it looks like a 12-hour one" {
  (hour, minute, column) = (each(0..24), each(0, 30), each("from", "to"))
  time = 60 * hour + minute
  (on_24_hours, on_12_hours) = (hour.zero_pad(2), "{(hour + 11) % 12 + 1}")
  form = each("#", "#:00", " # ", "\"#\"")

  written = form.replace("#", "{on_24_hours}:{minute.zero_pad(2)}")
  hours = parse(with_time(:speakers, column, written)).stages[0].speakers[0].hours
  expect time == if column == "from" { hours.from } else { hours.to }

  // From 10 to 12, the two clocks look alike.
  if on_12_hours.size == 2 { return }
  doubtful = form.replace("#", "{on_12_hours}:{minute.zero_pad(2)}")
  said = mistake_in(with_time(:speakers, column, doubtful))
  expect said.starts_with("speakers.csv, line 2: \"{column}\" ") and said.contains(clock_text(time))
  expect mistake_in(with_time(:limits, column, doubtful)) == "no mistake"
}

test "hours from midnight to midnight are all day only if they're written 00:00 to 24:00" {
  hours = each("00:00,00:00", "24:00,00:00", "24:00,24:00")
  expect refusal(:limits, "home,{hours},55").starts_with("it starts and ends at the same time")
}

test "a cell that doesn't fit its column is refused" {
  expect refusal(:stages, " ,80") == `"stage" can't be blank`
  expect refusal(:speakers, "A,0,0,,194.01,18:00,22:00") == `"level_db" must be 0 to 194`
  expect refusal(:speakers, "A,0,0,361,80,18:00,22:00") == `"direction" must be 0.0 to 360.0`
  expect refusal(:speakers, "A,nan,0,,80,18:00,22:00").starts_with(`"east" must be -1`)
  expect refusal(:buildings, "C,home,0,1e8").starts_with(`"north" must be -1`)
  expect refusal(:buildings, "C,shop,0,0")
    == `"kind" must be one of the allowed values (home, school, hospital)`
  expect refusal(:buildings, "C,home,0") == "a row has a different number of cells than the header"
  expect refusal(:limits, "home,06:00,22:00,").starts_with(`"limit_db" is empty`)
}

test "a file without its header is refused" {
  expect mistake_in(Sheets { ..valid(), buildings: each("", "B,home,10,20\n") })
    == `buildings.csv, line 1: no column is named "building"`
}

test "stages or buildings with no rows are refused at their header" (above: u8, piece_bytes: u8) {
  (sheet, blank) = (each(Sheet.stages, Sheet.buildings), each("\n", ",,\r\n"))
  (header, _) = valid().text_of(sheet).cut('\n')
  text = "{blank.repeat(above)}{header}{each("", "\n", "\r\n\r\n", "\n,,,\n \n\"\"")}"
  expect mistake_in(valid_but(sheet, text), piece_bytes)
    == "{sheet.name}.csv, line {Int(above) + 1}: there are no rows below this header"
}

test "speakers or limits with no rows are refused at the row that needs one" {
  expect mistake_in(valid_but(:speakers, "stage,east,north,direction,level_db,from,to\n"))
    == `stages.csv, line 2: "A" has no speakers`
  expect mistake_in(valid_but(:limits, "kind,from,to,limit_db\n"))
    == "buildings.csv, line 2: limits.csv has no limit for a home"
}

test "a column that's needed can't be there twice" {
  expect mistake_in(valid_but(:stages, "stage,minimum_db,Stage\nA,90,A\n"))
    == `stages.csv, line 1: two columns are named "stage"`
}

test "a missing column is refused at the header, which may be below some empty lines" {
  expect mistake_in(Sheets { ..valid(), buildings: "\n\nbuilding,kind,east\nB,home,10\n" })
    == `buildings.csv, line 3: no column is named "north"`
}

// Each of these is a mistake in any line of any file, whether it's the header or a row.
fn spoiled(line: Str) -> List<Text> {
  (start, _) = line.cut_last(',')
  [start, "{start},", "{start},?", "{line},{line}", "x\"{line}", "\"{line}", "{line}\rx"]
}

test "a mistake is refused with the line that it's on" (sheet: Sheet, gaps: [u8; 2]) {
  (bad, ending) = (each(0, 1), each("\n", "\r\n"))
  var text = "", expected = 0
  for at, line in valid().text_of(sheet).lines() {
    text.add(ending.repeat(gaps[at]))
    if at == bad { expected = text.count("\n") + 1 }
    text.add(if at == bad { each(spoiled(line)) } else { line })
    text.add(ending)
  }

  expect mistake_in(valid_but(sheet, text)).starts_with("{sheet.name}.csv, line {expected}: ")
}

test "a file in UTF-16 is refused at its first line" {
  expect Sheet.stages.decode([0xff, 0xfe, 's', 0, '\n', 0]) fails Mistake { line: 1, .. }
}

// Mostly an ordinary cell, and otherwise one that's odd or wrong.
fn random_cell(edit rng: Rng, column: Str, row: Int) -> Text {
  ordinary = match column {
    "kind" => "{Kind.all[rng.below(3)].name}"
    "east" | "north" => (2e6 * rng.float() - 1e6).to_fixed(rng.below(12))
    else => "साई {row}"
  }

  odd: List<Text> = [
    "\"{ordinary}\"",
    "\"{ordinary},\"",
    "\"{ordinary}\"\"\"",
    "\"{ordinary}\nx\"",
    "\"{ordinary}",
    "\" {ordinary}\"",
    "\"{ordinary}\" ",
    "{ordinary}\"",
    " {ordinary}",
    "{ordinary}\t",
    "{ordinary},",
    "{ordinary}\u{a0}",
    "\u{feff}{ordinary}",
    "{ordinary}\r",
    "a\rb",
    "{ordinary.upper_ascii()}",
    "",
    " ",
    "\u{a0}",
    "साई 0",
    "1e3",
    "+5",
    ".5",
    "007",
    "-0",
    "10000000.01",
    "1.500",
  ]

  if rng.chance(0.95) { ordinary } else { odd[rng.below(odd.size)] }
}

fn random_buildings_file(seed: Int) -> Text {
  var rng = random.new(seed), columns: List<Text> = ["building", "kind", "east", "north"]
  if rng.chance(0.3) { columns.push(["ward", "other", "East"][rng.below(3)]) }
  rng.shuffle(edit columns)

  var lines = [columns.join(",")].list()
  for row in 0..rng.below(6) {
    lines.push(columns.map(column => random_cell(edit rng, column, row)).join(","))
    if rng.chance(0.05) { lines.push(["", ",,,"][rng.below(2)]) }
  }

  if rng.chance(0.7) { lines.push("") }
  lines.join(if rng.chance(0.5) { "\n" } else { "\r\n" })
}

test "reading in pieces gives the same buildings, and accepts no mistake" (seed: u32, size: u8) {
  for number in 0..40 {
    text = random_buildings_file(40 * Int(seed) + number)
    if parse_pieces(text, size) is some(found) and found.names.are_surely_distinct() {
      expect found == parse_buildings(text, Kind.all)
    }
  }
}

test "the pieces are joined in the file's order, whichever is read first" {
  rows = List.filled_by(6, index => "B{index},home,{index},0\n").join("")
  text = "building,kind,east,north\n{rows}"
  simulate(() => {
    expect parse_pieces(text, 0) == parse_buildings(text, Kind.all)
  })
}

test "ordinary files are read in pieces" {
  ending = each("\n", "\r\n")
  rows = "\"B, 1\",home,-1.5,2{ending}C,\"school\",3,4{each("", ending)}"
  expect parse_ordinary_rows(rows, [:building, :kind, :east, :north])?.count() == 2
  expect parse_pieces("\u{feff}Building,kind,east,north{ending}{rows}", each(0, 99))?.count() == 2
}

expect refusal(:buildings, "\u{a0},home,0,0") == `"building" can't be blank`

// Compares `parse` with what the csv package alone makes of the buildings. Hospitals have no limit.
fn expect_readers_agree(buildings: Str, piece_bytes: Size) {
  var sheets = Sheets { ..valid(), buildings, limits: valid().limits + "school,00:00,24:00,50\n" }
  expected = parse_buildings(buildings, [:home, :school]) catch mistake {
    expect mistake_in(sheets, piece_bytes) == "{mistake}"
    return
  }

  if expected.count() == 0 {
    expect mistake_in(sheets, piece_bytes)
      == "buildings.csv, line 1: there are no rows below this header"
    return
  }

  // Each building gets a speaker, so that none is refused for being far away.
  rows = expected.positions.map(place => "A,{place.east},{place.north},,90,18:00,22:00\n")
  sheets.speakers = "stage,east,north,direction,level_db,from,to\n{rows.join("")}"
  expect parse(sheets, piece_bytes).buildings == expected
}

test "both readers make the same of a file with any one slip in it" {
  set_time_limit(120s)
  good = each(
    "building,kind,east,north\nA,home,1.5,-2\nA1,school,30,4\n",
    "north,ward,east,kind,building\r\n\"1\",,2,home,\"A,\"\r\n3,\"G\",4,\"home\",A",
  )

  (slip, piece_bytes) =
    (each("", ",", "\"", "\r", "\n", " ", "\t", ".", "-", "1", "e", "\0", "\u{feff}"), each(0, 999))
  for at in 0..=good.size {
    for replaced in 0..=min(1, good.size - at) {
      expect_readers_agree("{good[..at]}{slip}{good[at + replaced..]}", piece_bytes)
    }
  }
}

fn row_count(festival: Festival, sheet: Sheet) -> Int {
  match sheet {
    :stages => festival.stages.size
    :speakers => festival.stages.sum(stage => stage.speakers.size)
    :buildings => festival.buildings.count()
    :limits => festival.limits.size
  }
}

test "two stray quotes, wherever they are, never make a row go missing" {
  set_time_limit(120s)
  files: List<(Sheet, Text)> = [
    (:buildings, "building,kind,east,north,note\nA,home,1,2,\nB,home,3,4,x\nC,home,5,6,\n"),
    (
      :buildings,
      "kind,note,east,north,building\r\nhome,,1,2,A\r\nhome,x,3,4,\"B,\"\r\nhome,,5,6,C",
    ),
    (:limits, "note,kind,from,to,limit_db\n,home,0:00,6:00,45\nx,home,6:00,9:00,55\n"),
    (
      :speakers,
      "stage,east,north,direction,level_db,from,to,\nA,0,0,,9,0:00,0:30,\nA,0,0,,9,0:00,0:30,",
    ),

    // Each of these has a bad row, which the quotes mustn't hide.
    (:stages, "stage,minimum_db,\nA,90,\nB,9O,\n"),
    (:speakers, "stage,east,north,direction,level_db,from,to,\nA,0,0,,9,0:00,0:30,\nA,0,"),
    (:buildings, "building,kind,east,north,\nA,home,1,2,\rB,home,3,4,\nC,home,5,6,"),
    (:buildings, "building,kind,east,north,\nA,hom,1,2,\nB,home,3,4,\n"),
    (:limits, "kind,from,to,limit_db,\nhome,0:00,6:00,45,\nhome,6pm,9:00,55,\n"),
  ]

  (sheet, good) = each(files)
  expected = good.replace("\r", "\n").lines().count(line => not line.is_empty()) - 1
  first = each(0..=good.size)
  for second in first..=good.size {
    text = "{good[..first]}\"{good[first..second]}\"{good[second..]}"
    festival = parse(valid_but(sheet, text)) catch _ { continue }
    expect row_count(festival, sheet) == expected
  }
}

const not_one_line = "a quote isn't closed on this line; each row must be on one line"

test "a line break in any cell is refused at the line where its row starts" {
  (sheet, line_break, piece_bytes) = (each(Sheet.all), each("\n", "\r\n", "\r"), each(0, 999))
  [header, row] = valid().text_of(sheet).lines() else panic("a valid file has two lines")
  lines: List<Text> = [",", "{header},note", " , ", "{row},x", ""]
  for at, line in lines {
    cells = line.split(',').map(cell => "{cell}")
    for column, cell in cells {
      // Whatever comes after the break, even another mistake, the break is what's reported.
      for rest in ["\"", "more\"", "\"more", ""] {
        var broken_cells = copy cells, broken = copy lines
        broken_cells[column] = "\"{cell}{line_break}{rest}"
        broken[at] = broken_cells.join(",")
        expect mistake_in(valid_but(sheet, broken.join("\n")), piece_bytes)
          == "{sheet.name}.csv, line {at + 1}: {not_one_line}"
      }
    }
  }
}

test "a quoted cell may have any number of commas, but only one line" {
  (first, last, gap) = (",".repeat(each(0..6)), ",".repeat(each(0..6)), each(" ", "\n"))
  cell = "\"Flat 3{first}{gap}Lalbaug{last}\""
  (buildings, line) = each(
    ("building,kind,east,north\n{cell},home,1,2\n", 2),
    ("address,building,kind,east,north\n{cell},B,home,1,2\n", 2),
    ("building,kind,address,east,north\nB,home,{cell},1,2\n", 2),
    ("building,kind,east,north,{cell}\nB,home,1,2,{cell}\n", 1),
  )

  sheets = valid_but(:buildings, buildings)
  if gap == " " {
    expect parse(sheets).buildings.count() == 1
  } else {
    expect mistake_in(sheets) == "buildings.csv, line {line}: {not_one_line}"
  }
}

test "both readers find the same first mistake, or the same buildings" (seed: u32, size: u8) {
  for number in 0..40 {
    expect_readers_agree(random_buildings_file(40 * Int(seed) + number), size)
  }
}

test "a mistake at the end of a city's file is refused with its line" {
  set_time_limit(120s)
  (row, message) = each(
    ("Building 7,home,0,0", `"Building 7" is listed twice`),
    ("Last,school,0,0", "limits.csv has no limit for a school"),
    ("Last,home,0", "a row has a different number of cells than the header"),
  )

  rows = List.filled_by(9000, index => "Building {index},home,{index},0\n").join("")
  sheets = Sheets { ..valid(), buildings: "building,kind,east,north\n{rows}{row}" }
  expect mistake_in(sheets, 64 * 1024) == "buildings.csv, line 9002: {message}"
}

// A place in whole millimetres, so that the model's distances are exact, and its line in the file.
data Spot { east: Int, north: Int, line: Int }

fn metres_text(millimetres: Int) -> Text { (F64(millimetres) / 1000.0).to_fixed(3) }

// Adds a few rows, with blank ones among them. Their places are on a grid of 20 km or a millimetre
// off it, so that many are exactly 100 km apart, or only just more or less.
fn add_spots(
  edit rng: Rng,
  origin: Spot,
  edit text: Text,
  row: fn(Int, Str) -> Text,
) -> List<Spot> {
  List.filled_by(rng.between(2, 4), index => {
    if rng.chance(0.2) {
      text.add(if rng.chance(0.5) { "\n" } else { ",,\n" })
    }

    nudge = if rng.chance(0.2) { rng.between(-1, 1) } else { 0 }
    east = origin.east + 20_000_000 * rng.below(9) + nudge
    north = origin.north + 20_000_000 * rng.below(6)
    text.add(row(index, "{metres_text(east)},{metres_text(north)}"))
    Spot { east, north, line: text.count("\n") }
  })
}

fn is_far_from_all(spot: Spot, others: [Spot]) -> Bool {
  others.all(other => {
    (spot.east - other.east).pow(2) + (spot.north - other.north).pow(2) > 100_000_000.pow(2)
  })
}

test "the first speaker that's far from all is refused, or else the first building" (seed: u32) {
  var rng = random.new(seed)
  for _ in 0..20 {
    reach = [100_000, 9_000_000_000][rng.below(2)]
    origin = Spot { east: rng.between(-reach, reach), north: rng.between(-reach, reach), line: 0 }
    var sheets = Sheets {
      ..valid(),
      stages: "stage,minimum_db\n1,90\n0,90\n",
      speakers: "stage,east,north,direction,level_db,from,to\n",
      buildings: "building,kind,east,north\n",
    }

    // The two stages take turns, so the speakers aren't in the order of their stages.
    speakers = add_spots(edit rng, origin, edit sheets.speakers, (index, place) => {
      "{index % 2},{place},,90,0{index}:00,0{index + 1}:00\n"
    })

    buildings = add_spots(edit rng, origin, edit sheets.buildings, (index, place) => {
      "B{index},home,{place}\n"
    })

    said = mistake_in(sheets, piece_bytes: rng.below(100))
    if speakers.first_where(spot => is_far_from_all(spot, buildings)) is some(far) {
      expect said.starts_with("speakers.csv, line {far.line}: it's more than 100 km")
    } else if buildings.first_where(spot => is_far_from_all(spot, speakers)) is some(far) {
      expect said.starts_with("buildings.csv, line {far.line}: it's more than 100 km")
    } else {
      expect said == "no mistake"
    }
  }
}

test "exactly 100 km passes, even where rounding makes it more, and a micrometre more doesn't" {
  (speaker, building, is_far) = each(
    ("0,0", "60000,-80000", false),
    ("0,0", "100000,1", true),
    ("0,0", "0.001,100000", true),
    ("162144.4,0", "262144.4,0", false),
    ("162144.4,0", "262144.400001,0", true),
    ("0,8288608.05", "0,8388608.05", false),
    ("0,8288608.05", "0,8388608.050001", true),
  )

  said = mistake_in(Sheets {
    ..valid(),
    speakers: "stage,east,north,direction,level_db,from,to\nA,{speaker},,90,18:00,22:00\n",
    buildings: "building,kind,east,north\nB,home,{building}\n",
  })

  expect if is_far { said.contains("more than 100 km") } else { said == "no mistake" }
}

test "any other mistake is reported before a place that's too far" {
  (sheet, row, line) = each(
    (Sheet.stages, "Z,80", 3),
    (Sheet.speakers, "A,0,0,,200,18:00,22:00", 4),
    (Sheet.buildings, "B,home,0,0", 4),
    (Sheet.buildings, "C,school,0,0", 4),
    (Sheet.limits, "home,6pm,22:00,55", 3),
  )

  var sheets = valid()
  sheets.speakers.add("A,5000000,0,,80,18:00,22:00\n")
  sheets.buildings.add("Far,home,0,5000000\n")
  expect mistake_in(sheets).starts_with("speakers.csv, line 3: it's more than 100 km")

  sheets.text_of(sheet).add(row)
  expect mistake_in(sheets).starts_with("{sheet.name}.csv, line {line}: ")
}
