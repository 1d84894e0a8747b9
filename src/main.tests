// Runs the real main on a simulated machine. The tests here are of reading the folder and writing
// the report. Those in command/ use the same helpers, and have a file for each other subject.
import server/scenarios { CommandResult, run_command, start_command, write_file }

const example_stages: [u8] = embed "../example/stages.csv"
const example_speakers: [u8] = embed "../example/speakers.csv"
const example_buildings: [u8] = embed "../example/buildings.csv"
const example_limits: [u8] = embed "../example/limits.csv"
const example_report: [u8] = embed "../test/example.out"

pub fn example() -> Sheets {
  Sheets {
    stages: example_stages.utf8_lossy(),
    speakers: example_speakers.utf8_lossy(),
    buildings: example_buildings.utf8_lossy(),
    limits: example_limits.utf8_lossy(),
  }
}

// The four files, with these rows under the usual headers.
pub fn sheets_of(stages: Str, speakers: Str, buildings: Str, limits: Str) -> Sheets {
  Sheets {
    stages: "stage,minimum_db\n{stages}",
    speakers: "stage,east,north,direction,level_db,from,to\n{speakers}",
    buildings: "building,kind,east,north\n{buildings}",
    limits: "kind,from,to,limit_db\n{limits}",
  }
}

pub const home_limits = "home,06:00,22:00,55\nhome,22:00,06:00,45\n"

pub const limits_for_every_kind = """
  home,06:00,22:00,55
  home,22:00,06:00,45
  school,07:00,18:00,50
  hospital,06:00,22:00,50
  hospital,22:00,06:00,40

  """

// A whole limits.csv, with this one limit for every kind.
pub fn all_day_limits(level: Str) -> Text {
  rows = ["home", "school", "hospital"].map(kind => "{kind},00:00,24:00,{level}\n")
  "kind,from,to,limit_db\n{rows.join("")}"
}

// Runs `scene` on a new machine that has these files in the folder `plans`.
fn with_sheets(sheets: Sheets, scene: fn()) {
  files: List<(Str, [u8])> = [
    ("plans/stages.csv", sheets.stages.bytes),
    ("plans/speakers.csv", sheets.speakers.bytes),
    ("plans/buildings.csv", sheets.buildings.bytes),
    ("plans/limits.csv", sheets.limits.bytes),
  ]

  scenarios.run(main, autostart: false, files: files, scene)
}

// Runs the command once, with these files in the folder `plans`.
pub fn run_on(sheets: Sheets, arguments: Str) -> CommandResult {
  var run: CommandResult? = none
  with_sheets(sheets, () => { run = run_command(arguments) })
  run else panic("the scene has run")
}

test "the example" with scenarios {
  expect run_on(example(), "plans")
    == CommandResult { exit_code: 1, stdout: example_report.utf8_lossy() }
}

test "a mistake or a missing file gives no report" with scenarios {
  sheets = Sheets { ..example(), limits: all_day_limits("200") }
  expect run_on(sheets, "plans") == CommandResult {
    exit_code: 2,
    stderr: "speaker-budget: limits.csv, line 2: \"limit_db\" must be 0 to 194\n",
  }

  expect run_on(sheets, "typo") == CommandResult {
    exit_code: 2,
    stderr: "speaker-budget: \"typo/stages.csv\": no such file or folder\n",
  }

  expect run_on(sheets, "").exit_code == 2
}

test "a byte that isn't UTF-8 is refused with its file and line" with scenarios {
  sheets = example()
  (name, valid, line) = each(
    ("stages.csv", sheets.stages, 6),
    ("speakers.csv", sheets.speakers, 8),
    ("buildings.csv", sheets.buildings, 7),
    ("limits.csv", sheets.limits, 7),
  )

  with_sheets(sheets, () => {
    // A sheet is text, so it can't hold this byte.
    write_file("plans/{name}", concat([valid, "Caf", [u8(0xe9)], each("", ",home,0,0\n\n")]))
    message = "it isn't UTF-8 text; save the file as CSV UTF-8"
    expect run_command("plans")
      == CommandResult { exit_code: 2, stderr: "speaker-budget: {name}, line {line}: {message}\n" }
  })
}

test "a reader that goes away is reported" with scenarios {
  with_sheets(example(), () => {
    process = start_command("plans")
    process.close_output()
    expect process.wait_for_exit(1m) == 3
  })
}
