// These tests run the real main on a simulated machine.
import random
import server/scenarios { CommandResult, run_command, start_command, write_file }
import ./assessment { Outcome }
import ./festival { Kind }
import ./hours { Hours, minutes_per_day, parse_clock }
import ./plain
import ./reference
import ./samples

const example_stages: [u8] = embed "../example/stages.csv"
const example_speakers: [u8] = embed "../example/speakers.csv"
const example_buildings: [u8] = embed "../example/buildings.csv"
const example_limits: [u8] = embed "../example/limits.csv"
const example_report: [u8] = embed "../test/example.out"

pub fn example() -> Sheets {
  Sheets {
    stages: example_stages.utf8_lossy(),
    speakers: example_speakers.utf8_lossy(),
    buildings: example_buildings.utf8_lossy(),
    limits: example_limits.utf8_lossy(),
  }
}

// The four files, with these rows under the usual headers.
pub fn sheets_of(stages: Str, speakers: Str, buildings: Str, limits: Str) -> Sheets {
  Sheets {
    stages: "stage,minimum_db\n{stages}",
    speakers: "stage,east,north,direction,level_db,from,to\n{speakers}",
    buildings: "building,kind,east,north\n{buildings}",
    limits: "kind,from,to,limit_db\n{limits}",
  }
}

pub const home_limits = "home,06:00,22:00,55\nhome,22:00,06:00,45\n"

pub const limits_for_every_kind = """
  home,06:00,22:00,55
  home,22:00,06:00,45
  school,07:00,18:00,50
  hospital,06:00,22:00,50
  hospital,22:00,06:00,40

  """

// A whole limits.csv, with this one limit for every kind.
pub fn all_day_limits(level: Str) -> Text {
  rows = ["home", "school", "hospital"].map(kind => "{kind},00:00,24:00,{level}\n")
  "kind,from,to,limit_db\n{rows.join("")}"
}

// Runs `scene` on a new machine that has these files in the folder `plans`.
fn with_sheets(sheets: Sheets, scene: fn()) {
  files: List<(Str, [u8])> = [
    ("plans/stages.csv", sheets.stages.bytes),
    ("plans/speakers.csv", sheets.speakers.bytes),
    ("plans/buildings.csv", sheets.buildings.bytes),
    ("plans/limits.csv", sheets.limits.bytes),
  ]

  scenarios.run(main, autostart: false, files: files, scene)
}

// Runs the command once, with these files in the folder `plans`.
pub fn run_on(sheets: Sheets, arguments: Str) -> CommandResult {
  var run: CommandResult? = none
  with_sheets(sheets, () => { run = run_command(arguments) })
  run else panic("the scene has run")
}

test "the example" with scenarios {
  expect run_on(example(), "plans")
    == CommandResult { exit_code: 1, stdout: example_report.utf8_lossy() }
}

test "a festival that meets its limits as planned" with scenarios {
  sheets = Sheets { ..example(), limits: all_day_limits("70") }
  stdout = """
    Checked 6 speakers on 4 stages at 5 buildings.
    As planned, every limit is met.
    With 0 stages turned down, every limit is met.

    Predicted excesses: none

    Proposed reductions: none

    Remaining excesses: none

    """
  expect run_on(sheets, "plans") == CommandResult { stdout }
}

test "a festival that meets its limits once it's turned down" with scenarios {
  sheets = Sheets { ..example(), limits: all_day_limits("68.7") }
  run = run_on(sheets, "plans")
  expect run.exit_code == 0 and run.stdout.contains("With 1 stage turned down, every limit is met.")
  ending = """
    Proposed reductions, in dB:
    Stage       Down by  From   To  Minimum  Needed for
    Parel Naka        1   106  105      100  Sai Sadan at 19:00

    Remaining excesses: none

    """
  expect run.stdout.ends_with(ending)
}

test "a stage keeps its minimum in its quieter hours" with scenarios {
  sheets = sheets_of(
    stages: "Lalbaug,95\n",
    speakers: "Lalbaug,0,0,,96,16:00,18:00\nLalbaug,0,0,,112,18:00,22:00\n",
    buildings: "Sai Sadan,home,0,200\n",
    limits: limits_for_every_kind,
  )

  stdout = """
    Checked 2 speakers on 1 stage at 1 building.
    As planned, 1 building is over a limit.
    With 1 stage turned down, 1 building is over a limit.

    Predicted excesses, in dB:
    Building   Kind  Hours over   Loudest  Level  Limit  Over  Main contributors
    Sai Sadan  home  18:00-22:00  18:00     65.0     55  10.0  Lalbaug 100%

    Proposed reductions, in dB:
    Stage    Down by  From   To  Minimum  Needed for
    Lalbaug        1   112  111       95  Sai Sadan at 18:00

    Remaining excesses, in dB:
    Building   Kind  Hours over   Loudest  Level  Limit  Over  Main contributors
    Sai Sadan  home  18:00-22:00  18:00     64.0     55   9.0  Lalbaug 100%

    """
  expect run_on(sheets, "plans") == CommandResult { exit_code: 1, stdout }
}

test "a quieter speaker may go below the minimum while a louder one plays" with scenarios {
  sheets = sheets_of(
    stages: "Lalbaug,95\n",
    speakers: "Lalbaug,0,0,,96,18:00,22:00\nLalbaug,0,0,,112,18:00,22:00\n",
    buildings: "Sai Sadan,home,0,200\n",
    limits: limits_for_every_kind,
  )

  stdout = """
    Checked 2 speakers on 1 stage at 1 building.
    As planned, 1 building is over a limit.
    With 1 stage turned down, every limit is met.

    Predicted excesses, in dB:
    Building   Kind  Hours over   Loudest  Level  Limit  Over  Main contributors
    Sai Sadan  home  18:00-22:00  18:00     65.1     55  10.1  Lalbaug 100%

    Proposed reductions, in dB:
    Stage    Down by  From   To  Minimum  Needed for
    Lalbaug       11   112  101       95  Sai Sadan at 18:00

    Remaining excesses: none

    """
  expect run_on(sheets, "plans") == CommandResult { stdout }
}

test "a stage keeps its minimum in the one minute that a quieter speaker plays alone"
    with scenarios {
  sheets = sheets_of(
    stages: "Lalbaug,95\n",
    speakers: "Lalbaug,0,0,,99.5,18:00,22:00\nLalbaug,0,0,,112,18:00,21:59\n",
    buildings: "Sai Sadan,home,0,200\n",
    limits: limits_for_every_kind,
  )

  stdout = """
    Checked 2 speakers on 1 stage at 1 building.
    As planned, 1 building is over a limit.
    With 1 stage turned down, 1 building is over a limit.

    Predicted excesses, in dB:
    Building   Kind  Hours over   Loudest  Level  Limit  Over  Main contributors
    Sai Sadan  home  18:00-21:59  18:00     65.2     55  10.2  Lalbaug 100%

    Proposed reductions, in dB:
    Stage    Down by  From   To  Minimum  Needed for
    Lalbaug        4   112  108       95  Sai Sadan at 18:00

    Remaining excesses, in dB:
    Building   Kind  Hours over   Loudest  Level  Limit  Over  Main contributors
    Sai Sadan  home  18:00-21:59  18:00     61.2     55   6.2  Lalbaug 100%

    """
  expect run_on(sheets, "plans") == CommandResult { exit_code: 1, stdout }
}

test "a stage that's planned below its minimum around midnight is left alone" with scenarios {
  sheets = sheets_of(
    stages: "Lalbaug,95\n",
    speakers: "Lalbaug,0,0,,85,23:00,01:00\nLalbaug,0,0,,112,18:00,22:00\n",
    buildings: "Sai Sadan,home,0,200\n",
    limits: limits_for_every_kind,
  )

  stdout = """
    Checked 2 speakers on 1 stage at 1 building.
    As planned, 1 building is over a limit.
    With 0 stages turned down, 1 building is over a limit.

    Predicted excesses, in dB:
    Building   Kind  Hours over   Loudest  Level  Limit  Over  Main contributors
    Sai Sadan  home  18:00-22:00  18:00     65.0     55  10.0  Lalbaug 100%

    Proposed reductions: none

    Remaining excesses, in dB:
    Building   Kind  Hours over   Loudest  Level  Limit  Over  Main contributors
    Sai Sadan  home  18:00-22:00  18:00     65.0     55  10.0  Lalbaug 100%

    """
  expect run_on(sheets, "plans") == CommandResult { exit_code: 1, stdout }
}

test "a tiny excess isn't shown as zero" with scenarios {
  sheets = Sheets { ..example(), limits: all_day_limits("68.85") }
  expect run_on(sheets, "plans").stdout.contains("68.9  68.85  <0.1  Parel Naka 97%\n")
}

test "a name can't send commands to the terminal, or fake a row" with scenarios {
  var sheets = example()
  sheets.buildings = "building,kind,east,north\n\"a\u{1b}[2J\u{b}b\",home,0,9\n"
  expect run_on(sheets, "plans").stdout.contains("\na\u{fffd}[2J\u{fffd}b   home")

  sheets.buildings = "building,kind,east,north\n\"a\u{1b}[2J\nb\",home,0,9\n"
  run = run_on(sheets, "plans")
  expect (run.exit_code, run.stdout) == (2, "")
}

test "files that have only their headers are refused" with scenarios {
  message = "line 1: there are no rows below this header"
  sheets = sheets_of(
    stages: "Lalbaug,95\n",
    speakers: "Lalbaug,0,0,,112,18:00,22:00\n",
    buildings: "",
    limits: limits_for_every_kind,
  )

  expect run_on(sheets, "plans")
    == CommandResult { exit_code: 2, stderr: "speaker-budget: buildings.csv, {message}\n" }

  expect run_on(sheets_of(stages: "", speakers: "", buildings: "", limits: ""), "plans")
    == CommandResult { exit_code: 2, stderr: "speaker-budget: stages.csv, {message}\n" }
}

test "a mistake or a missing file gives no report" with scenarios {
  sheets = Sheets { ..example(), limits: all_day_limits("200") }
  expect run_on(sheets, "plans") == CommandResult {
    exit_code: 2,
    stderr: "speaker-budget: limits.csv, line 2: \"limit_db\" must be 0 to 194\n",
  }

  expect run_on(sheets, "typo") == CommandResult {
    exit_code: 2,
    stderr: "speaker-budget: \"typo/stages.csv\": no such file or folder\n",
  }

  expect run_on(sheets, "").exit_code == 2
}

test "ditto marks in a column of notes can't hide a speaker" with scenarios {
  speakers = """
    stage,east,north,direction,level_db,from,to,notes
    Lalbaug,0,0,20,80,18:00,22:00,rented
    Ganesh Galli,260,180,270,80,19:00,22:00,rented
    Parel Naka,150,900,180,80,10:00,22:00,rented
    Chinchpokli,-500,-700,200,80,17:00,22:00,"
    Lalbaug,8,0,340,130,18:00,22:00,"

    """
  run = run_on(Sheets { ..example(), speakers }, "plans")
  expect (run.exit_code, run.stdout) == (2, "")
  expect run.stderr.starts_with("speaker-budget: speakers.csv, line 5: ")
}

test "ditto marks can't hide a building whose own row has a mistake" with scenarios {
  rows = """
    building,kind,east,north,ward
    Sai Sadan,home,0,1000,F South
    Kamgar Niwas,home,0,900,"
    Ward Hospital,hospitl,0,10,"

    """
  message = "a quote isn't closed on this line; each row must be on one line"
  sheets = sheets_of(
    stages: "Lalbaug,95\n",
    speakers: "Lalbaug,0,0,,90,18:00,22:00\n",
    buildings: "",
    limits: limits_for_every_kind,
  )

  expect run_on(Sheets { ..sheets, buildings: rows }, "plans")
    == CommandResult { exit_code: 2, stderr: "speaker-budget: buildings.csv, line 3: {message}\n" }
}

const same_map = "positions must be metres on the same map"

test "a speaker in longitude and latitude is refused among buildings in UTM" with scenarios {
  rows = "Sai Sadan,home,272100,2101000\n"
  message = "it's more than 100 km from every building; {same_map}"
  sheets = sheets_of(
    stages: "Lalbaug,95\n",
    speakers: "Lalbaug,72.836,18.991,,112,18:00,22:00\n",
    buildings: rows,
    limits: limits_for_every_kind,
  )

  expect run_on(sheets, "plans")
    == CommandResult { exit_code: 2, stderr: "speaker-budget: speakers.csv, line 2: {message}\n" }
}

test "a building whose east and north are swapped is refused" with scenarios {
  rows = """
    Sai Sadan,home,272100,2101000
    Kamgar Niwas,home,2100910,272100

    """
  message = "it's more than 100 km from every speaker; {same_map}"
  sheets = sheets_of(
    stages: "Lalbaug,95\n",
    speakers: "Lalbaug,272100,2100900,,90,18:00,22:00\n",
    buildings: rows,
    limits: limits_for_every_kind,
  )

  expect run_on(sheets, "plans")
    == CommandResult { exit_code: 2, stderr: "speaker-budget: buildings.csv, line 3: {message}\n" }
}

test "a byte that isn't UTF-8 is refused with its file and line" with scenarios {
  sheets = example()
  (name, valid, line) = each(
    ("stages.csv", sheets.stages, 6),
    ("speakers.csv", sheets.speakers, 8),
    ("buildings.csv", sheets.buildings, 7),
    ("limits.csv", sheets.limits, 7),
  )

  with_sheets(sheets, () => {
    // A sheet is text, so it can't hold this byte.
    write_file("plans/{name}", concat([valid, "Caf", [u8(0xe9)], each("", ",home,0,0\n\n")]))
    message = "it isn't UTF-8 text; save the file as CSV UTF-8"
    expect run_command("plans")
      == CommandResult { exit_code: 2, stderr: "speaker-budget: {name}, line {line}: {message}\n" }
  })
}

test "a reader that goes away is reported" with scenarios {
  with_sheets(example(), () => {
    process = start_command("plans")
    process.close_output()
    expect process.wait_for_exit(1m) == 3
  })
}

test "by period, the evening keeps what the night limit would have taken" with scenarios {
  sheets = sheets_of(
    stages: "Lalbaug,85\n",
    speakers: "Lalbaug,0,0,,112,18:00,23:00\n",
    buildings: "Sai Sadan,home,0,200\n",
    limits: home_limits,
  )

  stdout = """
    Checked 1 speaker on 1 stage at 1 building.
    As planned, 1 building is over a limit.
    With 1 stage turned down, every limit is met.

    Predicted excesses, in dB:
    Building   Kind  Hours over   Loudest  Level  Limit  Over  Main contributors
    Sai Sadan  home  22:00-23:00  22:00     65.0     45  20.0  Lalbaug 100%
    Sai Sadan  home  18:00-22:00  18:00     65.0     55  10.0  Lalbaug 100%

    Proposed reductions, in dB:
    Stage    Hours        Down by  From   To  Minimum  Needed for
    Lalbaug  18:00-22:00       10   112  102       85  Sai Sadan at 18:00
    Lalbaug  22:00-23:00       20   112   92       85  Sai Sadan at 22:00

    Remaining excesses: none

    Too loud even alone: none

    """
  expect run_on(sheets, "--by-period plans") == CommandResult { stdout }
}

test "by period, a quiet period is left alone, and doesn't hold back a loud one" with scenarios {
  sheets = sheets_of(
    stages: "Lalbaug,95\n",
    speakers: "Lalbaug,0,0,,94,16:00,18:00\nLalbaug,0,0,,112,18:00,22:00\n",
    buildings: "Sai Sadan,home,0,200\n",
    limits: home_limits,
  )

  stdout = """
    Checked 2 speakers on 1 stage at 1 building.
    As planned, 1 building is over a limit.
    With 1 stage turned down, every limit is met.

    Predicted excesses, in dB:
    Building   Kind  Hours over   Loudest  Level  Limit  Over  Main contributors
    Sai Sadan  home  18:00-22:00  18:00     65.0     55  10.0  Lalbaug 100%

    Proposed reductions, in dB:
    Stage    Hours        Down by  From   To  Minimum  Needed for
    Lalbaug  18:00-22:00       10   112  102       95  Sai Sadan at 18:00

    Remaining excesses: none

    Too loud even alone: none

    """
  expect run_on(sheets, "plans --by-period") == CommandResult { stdout }
}

test "by period, a limit for another kind splits a period, and rows that say the same are joined"
    with scenarios {
  speaker_rows = """
    Lalbaug,0,0,,112,10:00,12:00
    Lalbaug,0,0,,112,16:00,21:00
    Lalbaug,0,0,,111.5,21:00,22:00

    """
  limit_rows = """
    home,06:00,22:00,55
    home,22:00,06:00,45
    school,07:00,18:00,50

    """
  sheets = sheets_of(
    stages: "Lalbaug,95\n",
    speakers: speaker_rows,
    buildings: "Sai Sadan,home,0,200\n",
    limits: limit_rows,
  )

  stdout = """
    Checked 3 speakers on 1 stage at 1 building.
    As planned, 1 building is over a limit.
    With 1 stage turned down, every limit is met.

    Predicted excesses, in dB:
    Building   Kind  Hours over               Loudest  Level  Limit  Over  Main contributors
    Sai Sadan  home  10:00-12:00,16:00-22:00  10:00     65.0     55  10.0  Lalbaug 100%

    Proposed reductions, in dB:
    Stage    Hours        Down by   From     To  Minimum  Needed for
    Lalbaug  10:00-12:00       10    112    102       95  Sai Sadan at 10:00
    Lalbaug  16:00-21:00       10    112    102       95  Sai Sadan at 16:00
    Lalbaug  21:00-22:00       10  111.5  101.5       95  Sai Sadan at 21:00

    Remaining excesses: none

    Too loud even alone: none

    """
  expect run_on(sheets, "--by-period plans") == CommandResult { stdout }
}

test "by period, neither midnight nor another stage splits a period" with scenarios {
  sheets = sheets_of(
    stages: "Ganesh Galli,85\nLalbaug,85\n",
    speakers: "Lalbaug,0,0,,112,20:00,01:00\nGanesh Galli,0,400,,85,23:00,23:30\n",
    buildings: "Sai Sadan,home,0,200\n",
    limits: home_limits,
  )

  stdout = """
    Checked 2 speakers on 2 stages at 1 building.
    As planned, 1 building is over a limit.
    With 1 stage turned down, every limit is met.

    Predicted excesses, in dB:
    Building   Kind  Hours over   Loudest  Level  Limit  Over  Main contributors
    Sai Sadan  home  22:00-01:00  23:00     65.0     45  20.0  Lalbaug 100%
    Sai Sadan  home  20:00-22:00  20:00     65.0     55  10.0  Lalbaug 100%

    Proposed reductions, in dB:
    Stage    Hours        Down by  From   To  Minimum  Needed for
    Lalbaug  20:00-22:00       10   112  102       85  Sai Sadan at 20:00
    Lalbaug  22:00-01:00       21   112   91       85  Sai Sadan at 23:00

    Remaining excesses: none

    Too loud even alone: none

    """
  expect run_on(sheets, "--by-period plans") == CommandResult { stdout }
}

test "by period, a period that's too loud even alone is listed" with scenarios {
  sheets = sheets_of(
    stages: "Lalbaug,100\n",
    speakers: "Lalbaug,0,0,,112,18:00,24:00\n",
    buildings: "Sai Sadan,home,0,200\n",
    limits: home_limits,
  )

  stdout = """
    Checked 1 speaker on 1 stage at 1 building.
    As planned, 1 building is over a limit.
    With 1 stage turned down, 1 building is over a limit.

    Predicted excesses, in dB:
    Building   Kind  Hours over   Loudest  Level  Limit  Over  Main contributors
    Sai Sadan  home  22:00-24:00  22:00     65.0     45  20.0  Lalbaug 100%
    Sai Sadan  home  18:00-22:00  18:00     65.0     55  10.0  Lalbaug 100%

    Proposed reductions, in dB:
    Stage    Hours        Down by  From   To  Minimum  Needed for
    Lalbaug  18:00-22:00       10   112  102      100  Sai Sadan at 18:00
    Lalbaug  22:00-24:00       12   112  100      100  Sai Sadan at 22:00

    Remaining excesses, in dB:
    Building   Kind  Hours over   Loudest  Level  Limit  Over  Main contributors
    Sai Sadan  home  22:00-24:00  22:00     53.0     45   8.0  Lalbaug 100%

    Too loud even alone, in dB:
    Stage    Hours        From  At most  Minimum  Worst at
    Lalbaug  22:00-24:00   112       92      100  Sai Sadan

    """
  expect run_on(sheets, "--by-period plans") == CommandResult { exit_code: 1, stdout }
}

test "by period, periods that are only too loud together aren't listed" with scenarios {
  sheets = sheets_of(
    stages: "Lalbaug,101\nGanesh Galli,100\n",
    speakers: "Lalbaug,0,0,,112,18:00,22:00\nGanesh Galli,0,400,,108,19:00,22:00\n",
    buildings: "Sai Sadan,home,0,200\n",
    limits: home_limits,
  )

  stdout = """
    Checked 2 speakers on 2 stages at 1 building.
    As planned, 1 building is over a limit.
    With 2 stages turned down, 1 building is over a limit.

    Predicted excesses, in dB:
    Building   Kind  Hours over   Loudest  Level  Limit  Over  Main contributors
    Sai Sadan  home  18:00-22:00  19:00     66.4     55  11.4  Lalbaug 72%, Ganesh Galli 28%

    Proposed reductions, in dB:
    Stage         Hours        Down by  From   To  Minimum  Needed for
    Lalbaug       18:00-22:00       11   112  101      101  Sai Sadan at 19:00
    Ganesh Galli  19:00-22:00        8   108  100      100  Sai Sadan at 19:00

    Remaining excesses, in dB:
    Building   Kind  Hours over   Loudest  Level  Limit  Over  Main contributors
    Sai Sadan  home  19:00-22:00  19:00     56.5     55   1.5  Lalbaug 56%, Ganesh Galli 44%

    Too loud even alone: none

    """
  expect run_on(sheets, "--by-period plans") == CommandResult { exit_code: 1, stdout }
}

test "by period, a stage that plays all day below its minimum is listed, and left alone"
    with scenarios {
  building_rows = """
    Sai Sadan,home,0,200
    Ward Hospital,hospital,0,-300
    Eye Hospital,hospital,0,1000

    """
  sheets = sheets_of(
    stages: "Lalbaug,110\n",
    speakers: "Lalbaug,0,0,,108.5,00:00,24:00\n",
    buildings: building_rows,
    limits: "home,00:00,24:00,55\nhospital,00:00,24:00,45\n",
  )

  stdout = """
    Checked 1 speaker on 1 stage at 3 buildings.
    As planned, 2 buildings are over a limit.
    With 0 stages turned down, 2 buildings are over a limit.

    Predicted excesses, in dB:
    Building       Kind      Hours over   Loudest  Level  Limit  Over  Main contributors
    Ward Hospital  hospital  00:00-24:00  00:00     57.5     45  12.5  Lalbaug 100%
    Sai Sadan      home      00:00-24:00  00:00     61.5     55   6.5  Lalbaug 100%

    Proposed reductions: none

    Remaining excesses, in dB:
    Building       Kind      Hours over   Loudest  Level  Limit  Over  Main contributors
    Ward Hospital  hospital  00:00-24:00  00:00     57.5     45  12.5  Lalbaug 100%
    Sai Sadan      home      00:00-24:00  00:00     61.5     55   6.5  Lalbaug 100%

    Too loud even alone, in dB:
    Stage    Hours         From  At most  Minimum  Worst at
    Lalbaug  00:00-24:00  108.5     95.5      110  Ward Hospital

    """
  expect run_on(sheets, "--by-period plans") == CommandResult { exit_code: 1, stdout }
}

test "by period, rows are joined at midnight" with scenarios {
  speaker_rows = """
    Lalbaug,0,0,,112,23:00,24:00
    Lalbaug,0,0,,112,00:00,01:00
    Ganesh Galli,0,400,,106,19:00,21:00

    """
  sheets = sheets_of(
    stages: "Ganesh Galli,90\nLalbaug,100\n",
    speakers: speaker_rows,
    buildings: "Sai Sadan,home,0,200\n",
    limits: home_limits,
  )

  stdout = """
    Checked 3 speakers on 2 stages at 1 building.
    As planned, 1 building is over a limit.
    With 2 stages turned down, 1 building is over a limit.

    Predicted excesses, in dB:
    Building   Kind  Hours over   Loudest  Level  Limit  Over  Main contributors
    Sai Sadan  home  23:00-01:00  00:00     65.0     45  20.0  Lalbaug 100%
    Sai Sadan  home  19:00-21:00  19:00     59.0     55   4.0  Ganesh Galli 100%

    Proposed reductions, in dB:
    Stage         Hours        Down by  From   To  Minimum  Needed for
    Ganesh Galli  19:00-21:00        4   106  102       90  Sai Sadan at 19:00
    Lalbaug       23:00-01:00       12   112  100      100  Sai Sadan at 23:00

    Remaining excesses, in dB:
    Building   Kind  Hours over   Loudest  Level  Limit  Over  Main contributors
    Sai Sadan  home  23:00-01:00  00:00     53.0     45   8.0  Lalbaug 100%

    Too loud even alone, in dB:
    Stage    Hours        From  At most  Minimum  Worst at
    Lalbaug  23:00-01:00   112       92      100  Sai Sadan

    """
  expect run_on(sheets, "--by-period plans") == CommandResult { exit_code: 1, stdout }
}

test "by period, the most that a stage may play at can be below zero" with scenarios {
  sheets = sheets_of(
    stages: "Lalbaug,90\n",
    speakers: "Lalbaug,0,200,,100.5,18:00,22:00\n".repeat(2),
    buildings: "Sai Sadan,home,0,200\n",
    limits: "home,00:00,24:00,0\n",
  )

  run = run_on(sheets, "--by-period plans")
  expect run.stdout.ends_with("Lalbaug  18:00-22:00  100.5     -3.5       90  Sai Sadan\n")
}

const three_limits = "home,06:00,20:00,55\nhome,20:00,22:00,53.5\nhome,22:00,06:00,45\n"

test "a stage that needs 10 dB comes down by 12 in steps of 3" with scenarios {
  sheets = sheets_of(
    stages: "Lalbaug,82\n",
    speakers: "Lalbaug,0,0,,112,18:00,22:00\n",
    buildings: "Sai Sadan,home,200,0\n",
    limits: home_limits,
  )

  stdout = """
    Checked 1 speaker on 1 stage at 1 building.
    As planned, 1 building is over a limit.
    With 1 stage turned down, every limit is met.

    Predicted excesses, in dB:
    Building   Kind  Hours over   Loudest  Level  Limit  Over  Main contributors
    Sai Sadan  home  18:00-22:00  18:00     65.0     55  10.0  Lalbaug 100%

    Proposed reductions, in dB:
    Stage    Down by  From   To  Minimum  Needed for
    Lalbaug       12   112  100       82  Sai Sadan at 18:00

    Remaining excesses: none

    """
  expect run_on(sheets, "--step 3 plans") == CommandResult { stdout }
}

test "a stage that needs exactly one step comes down by one" with scenarios {
  sheets = sheets_of(
    stages: "Lalbaug,82\n",
    speakers: "Lalbaug,0,0,,112,18:00,22:00\n",
    buildings: "Sai Sadan,home,200,0\n",
    limits: home_limits,
  )

  stdout = """
    Checked 1 speaker on 1 stage at 1 building.
    As planned, 1 building is over a limit.
    With 1 stage turned down, every limit is met.

    Predicted excesses, in dB:
    Building   Kind  Hours over   Loudest  Level  Limit  Over  Main contributors
    Sai Sadan  home  18:00-22:00  18:00     65.0     55  10.0  Lalbaug 100%

    Proposed reductions, in dB:
    Stage    Down by  From   To  Minimum  Needed for
    Lalbaug       10   112  102       82  Sai Sadan at 18:00

    Remaining excesses: none

    """
  expect run_on(sheets, "plans --step 10") == CommandResult { stdout }
}

test "one stage's last step spares another" with scenarios {
  sheets = sheets_of(
    stages: "Lalbaug,88\nGanesh Galli,84.5\n",
    speakers: "Lalbaug,0,0,,113,18:00,22:00\nGanesh Galli,400,0,,99.5,18:00,22:00\n",
    buildings: "Sai Sadan,home,200,0\n",
    limits: home_limits,
  )

  stdout = """
    Checked 2 speakers on 2 stages at 1 building.
    As planned, 1 building is over a limit.
    With 1 stage turned down, every limit is met.

    Predicted excesses, in dB:
    Building   Kind  Hours over   Loudest  Level  Limit  Over  Main contributors
    Sai Sadan  home  18:00-22:00  18:00     66.2     55  11.2  Lalbaug 96%

    Proposed reductions, in dB:
    Stage    Down by  From  To  Minimum  Needed for
    Lalbaug       15   113  98       88  Sai Sadan at 18:00

    Remaining excesses: none

    """
  expect run_on(sheets, "--step 5 plans") == CommandResult { stdout }
}

test "in steps, periods that now get the same reduction share a row" with scenarios {
  sheets = sheets_of(
    stages: "Lalbaug,88\n",
    speakers: "Lalbaug,0,0,,112,18:00,23:00\n",
    buildings: "Sai Sadan,home,200,0\n",
    limits: three_limits,
  )

  stdout = """
    Checked 1 speaker on 1 stage at 1 building.
    As planned, 1 building is over a limit.
    With 1 stage turned down, every limit is met.

    Predicted excesses, in dB:
    Building   Kind  Hours over   Loudest  Level  Limit  Over  Main contributors
    Sai Sadan  home  22:00-23:00  22:00     65.0     45  20.0  Lalbaug 100%
    Sai Sadan  home  20:00-22:00  20:00     65.0   53.5  11.5  Lalbaug 100%
    Sai Sadan  home  18:00-20:00  18:00     65.0     55  10.0  Lalbaug 100%

    Proposed reductions, in dB:
    Stage    Hours        Down by  From   To  Minimum  Needed for
    Lalbaug  18:00-22:00       12   112  100       88  Sai Sadan at 18:00
    Lalbaug  22:00-23:00       21   112   91       88  Sai Sadan at 22:00

    Remaining excesses: none

    Too loud even alone: none

    """
  expect run_on(sheets, "--by-period --step 3 plans") == CommandResult { stdout }
}

test "in steps, a period that's too loud even alone is listed to the decibel" with scenarios {
  sheets = sheets_of(
    stages: "Lalbaug,94\n",
    speakers: "Lalbaug,0,0,,112,18:00,23:00\n",
    buildings: "Sai Sadan,home,200,0\n",
    limits: home_limits,
  )

  stdout = """
    Checked 1 speaker on 1 stage at 1 building.
    As planned, 1 building is over a limit.
    With 1 stage turned down, 1 building is over a limit.

    Predicted excesses, in dB:
    Building   Kind  Hours over   Loudest  Level  Limit  Over  Main contributors
    Sai Sadan  home  22:00-23:00  22:00     65.0     45  20.0  Lalbaug 100%
    Sai Sadan  home  18:00-22:00  18:00     65.0     55  10.0  Lalbaug 100%

    Proposed reductions, in dB:
    Stage    Hours        Down by  From   To  Minimum  Needed for
    Lalbaug  18:00-22:00       12   112  100       94  Sai Sadan at 18:00
    Lalbaug  22:00-23:00       18   112   94       94  Sai Sadan at 22:00

    Remaining excesses, in dB:
    Building   Kind  Hours over   Loudest  Level  Limit  Over  Main contributors
    Sai Sadan  home  22:00-23:00  22:00     47.0     45   2.0  Lalbaug 100%

    Too loud even alone, in dB:
    Stage    Hours        From  At most  Minimum  Worst at
    Lalbaug  22:00-23:00   112       92       94  Sai Sadan

    """
  expect run_on(sheets, "--step 6 plans --by-period") == CommandResult { exit_code: 1, stdout }
}

test "in steps of 1, periods keep their own reductions" with scenarios {
  sheets = sheets_of(
    stages: "Lalbaug,88\n",
    speakers: "Lalbaug,0,0,,112,18:00,23:00\n",
    buildings: "Sai Sadan,home,200,0\n",
    limits: three_limits,
  )

  stdout = """
    Checked 1 speaker on 1 stage at 1 building.
    As planned, 1 building is over a limit.
    With 1 stage turned down, every limit is met.

    Predicted excesses, in dB:
    Building   Kind  Hours over   Loudest  Level  Limit  Over  Main contributors
    Sai Sadan  home  22:00-23:00  22:00     65.0     45  20.0  Lalbaug 100%
    Sai Sadan  home  20:00-22:00  20:00     65.0   53.5  11.5  Lalbaug 100%
    Sai Sadan  home  18:00-20:00  18:00     65.0     55  10.0  Lalbaug 100%

    Proposed reductions, in dB:
    Stage    Hours        Down by  From   To  Minimum  Needed for
    Lalbaug  18:00-20:00       10   112  102       88  Sai Sadan at 18:00
    Lalbaug  20:00-22:00       12   112  100       88  Sai Sadan at 20:00
    Lalbaug  22:00-23:00       20   112   92       88  Sai Sadan at 22:00

    Remaining excesses: none

    Too loud even alone: none

    """
  expect run_on(sheets, "--step 1 --by-period plans") == CommandResult { stdout }
}

test "a step that would pass the minimum ends at it" with scenarios {
  sheets = sheets_of(
    stages: "Lalbaug,101\n",
    speakers: "Lalbaug,0,0,,112,18:00,22:00\n",
    buildings: "Sai Sadan,home,200,0\n",
    limits: home_limits,
  )

  ending = """
    Proposed reductions, in dB:
    Stage    Hours        Down by  From   To  Minimum  Needed for
    Lalbaug  18:00-22:00       11   112  101      101  Sai Sadan at 18:00

    Remaining excesses: none

    Too loud even alone: none

    """
  run = run_on(sheets, "--by-period --step 3 plans")
  expect run.exit_code == 0 and run.stdout.ends_with(ending)
  expect (run_on(sheets, "plans").exit_code, run_on(sheets, "--step 3 plans").exit_code) == (0, 0)
}

test "a short last step meets a limit that the minimum allows" with scenarios {
  sheets = sheets_of(
    stages: "Lalbaug,102\n",
    speakers: "Lalbaug,0,0,,112,18:00,22:00\n",
    buildings: "Sai Sadan,home,200,0\n",
    limits: home_limits,
  )

  stdout = """
    Checked 1 speaker on 1 stage at 1 building.
    As planned, 1 building is over a limit.
    With 1 stage turned down, every limit is met.

    Predicted excesses, in dB:
    Building   Kind  Hours over   Loudest  Level  Limit  Over  Main contributors
    Sai Sadan  home  18:00-22:00  18:00     65.0     55  10.0  Lalbaug 100%

    Proposed reductions, in dB:
    Stage    Down by  From   To  Minimum  Needed for
    Lalbaug       10   112  102      102  Sai Sadan at 18:00

    Remaining excesses: none

    """
  expect run_on(sheets, "--step 3 plans") == CommandResult { stdout }
}

test "a period takes a short step only if whole ones aren't enough" with scenarios {
  sheets = sheets_of(
    stages: "Lalbaug,100.5\n",
    speakers: "Lalbaug,0,0,,112,18:00,23:00\n",
    buildings: "Sai Sadan,home,200,0\n",
    limits: "home,06:00,20:00,56.5\nhome,20:00,22:00,55\nhome,22:00,06:00,45\n",
  )

  stdout = """
    Checked 1 speaker on 1 stage at 1 building.
    As planned, 1 building is over a limit.
    With 1 stage turned down, 1 building is over a limit.

    Predicted excesses, in dB:
    Building   Kind  Hours over   Loudest  Level  Limit  Over  Main contributors
    Sai Sadan  home  22:00-23:00  22:00     65.0     45  20.0  Lalbaug 100%
    Sai Sadan  home  20:00-22:00  20:00     65.0     55  10.0  Lalbaug 100%
    Sai Sadan  home  18:00-20:00  18:00     65.0   56.5   8.5  Lalbaug 100%

    Proposed reductions, in dB:
    Stage    Hours        Down by  From   To  Minimum  Needed for
    Lalbaug  18:00-20:00        9   112  103    100.5  Sai Sadan at 18:00
    Lalbaug  20:00-23:00       11   112  101    100.5  Sai Sadan at 20:00

    Remaining excesses, in dB:
    Building   Kind  Hours over   Loudest  Level  Limit  Over  Main contributors
    Sai Sadan  home  22:00-23:00  22:00     54.0     45   9.0  Lalbaug 100%

    Too loud even alone, in dB:
    Stage    Hours        From  At most  Minimum  Worst at
    Lalbaug  22:00-23:00   112       92    100.5  Sai Sadan

    """
  expect run_on(sheets, "--by-period --step 3 plans") == CommandResult { exit_code: 1, stdout }
}

test "a stage that has less than a step to spare comes down by what it has" with scenarios {
  sheets = sheets_of(
    stages: "Lalbaug,103\nGanesh Galli,80\n",
    speakers: "Lalbaug,0,0,,110,18:00,22:00\nGanesh Galli,600,0,,85,18:00,22:00\n",
    buildings: "Sai Sadan,home,250,0\n",
    limits: home_limits,
  )

  stdout = """
    Checked 2 speakers on 2 stages at 1 building.
    As planned, 1 building is over a limit.
    With 1 stage turned down, every limit is met.

    Predicted excesses, in dB:
    Building   Kind  Hours over   Loudest  Level  Limit  Over  Main contributors
    Sai Sadan  home  18:00-22:00  18:00     60.8     55   5.8  Lalbaug 100%

    Proposed reductions, in dB:
    Stage    Down by  From   To  Minimum  Needed for
    Lalbaug        7   110  103      103  Sai Sadan at 18:00

    Remaining excesses: none

    """
  expect run_on(sheets, "--step 10 plans") == CommandResult { stdout }
}

test "a step of 1 changes nothing" with scenarios {
  arguments = each("plans", "--by-period plans")
  expect run_on(example(), "--step 1 {arguments}") == run_on(example(), arguments)
}

test "a step that's missing, or isn't a whole number from 1 to 10, is refused" with scenarios {
  value = each("11", "2.5", "0", "-3", "three", "99999999999999999999", "--by-period", "")
  run = run_on(example(), each("--step {value} plans", "plans --step {value}"))
  expect (run.exit_code, run.stdout) == (2, "") and run.stderr.contains("--step")
}

test "hours that a forgotten limit leaves unchecked are named" with scenarios {
  sheets = sheets_of(
    stages: "Lalbaug,90\n",
    speakers: "Lalbaug,0,0,,112,22:00,02:00\n",
    buildings: "Sai Sadan,home,20,0\n",
    limits: "home,06:00,22:00,55\n",
  )

  stdout = """
    Checked 1 speaker on 1 stage at 1 building.
    As planned, every limit is met.
    With 0 stages turned down, every limit is met.
    No home limit covers 22:00-02:00, when speakers play.

    Predicted excesses: none

    Proposed reductions: none

    Remaining excesses: none

    """
  expect run_on(sheets, "plans") == CommandResult { stdout }
}

test "each kind's unchecked hours get a line, and change neither the plan nor the exit code"
    with scenarios {
  sheets = sheets_of(
    stages: "Lalbaug,85\n",
    speakers: "Lalbaug,0,0,,90,06:00,08:00\nLalbaug,0,0,,112,19:00,24:00\n",
    buildings: "Ward Hospital,hospital,1000,0\nMunicipal School,school,0,300\nSai Sadan,home,200,0\n",
    limits: "hospital,06:00,23:00,50\nschool,07:00,18:00,50\n{home_limits}",
  )

  stdout = """
    Checked 2 speakers on 1 stage at 3 buildings.
    As planned, 1 building is over a limit.
    With 1 stage turned down, every limit is met.
    No school limit covers 06:00-07:00,19:00-24:00, when speakers play.
    No hospital limit covers 23:00-24:00, when speakers play.

    Predicted excesses, in dB:
    Building   Kind  Hours over   Loudest  Level  Limit  Over  Main contributors
    Sai Sadan  home  22:00-24:00  22:00     65.0     45  20.0  Lalbaug 100%
    Sai Sadan  home  19:00-22:00  19:00     65.0     55  10.0  Lalbaug 100%

    Proposed reductions, in dB:
    Stage    Hours        Down by  From   To  Minimum  Needed for
    Lalbaug  19:00-22:00       10   112  102       85  Sai Sadan at 19:00
    Lalbaug  22:00-24:00       20   112   92       85  Sai Sadan at 22:00

    Remaining excesses: none

    Too loud even alone: none

    """
  expect run_on(sheets, "--by-period plans") == CommandResult { stdout }
}

test "evening hours on a 12-hour clock are refused" with scenarios {
  sheets = sheets_of(
    stages: "Lalbaug,95\n",
    speakers: "Lalbaug,0,0,,100,6:00,11:00\n",
    buildings: "Sai Sadan,home,200,0\n",
    limits: home_limits,
  )

  message = `"from" could be 06:00 or 18:00; write one of those, on the 24-hour clock`
  expect run_on(sheets, "plans")
    == CommandResult { exit_code: 2, stderr: "speaker-budget: speakers.csv, line 2: {message}\n" }
}

test "a speaker may start at 0:30 or 09:00, and a limit at 6:00" with scenarios {
  sheets = sheets_of(
    stages: "Lalbaug,90\n",
    speakers: "Lalbaug,0,0,,100,0:30,01:30\nLalbaug,0,0,,100,09:00,11:00\n",
    buildings: "Sai Sadan,home,200,0\n",
    limits: "home,6:00,22:00,55\nhome,22:00,6:00,45\nschool,7:00,18:00,50\n",
  )

  stdout = """
    Checked 2 speakers on 1 stage at 1 building.
    As planned, 1 building is over a limit.
    With 1 stage turned down, every limit is met.

    Predicted excesses, in dB:
    Building   Kind  Hours over   Loudest  Level  Limit  Over  Main contributors
    Sai Sadan  home  00:30-01:30  00:30     53.0     45   8.0  Lalbaug 100%

    Proposed reductions, in dB:
    Stage    Down by  From  To  Minimum  Needed for
    Lalbaug        8   100  92       90  Sai Sadan at 00:30

    Remaining excesses: none

    """
  expect run_on(sheets, "plans") == CommandResult { stdout }
}

test "sorting stages.csv changes only the order of the rows" with scenarios {
  stage_rows: List<Text> = ["A,80\n", "B,87\n", "C,71\n"]
  rows: List<Text> = [
    "A            2   105  103       80  Sai Sadan at 18:00\n",
    "B           25   112   87       87  Sai Sadan at 18:00\n",
    "C            8    96   88       71  Kamgar Niwas at 18:00\n",
  ]

  order = each([0, 1, 2], [0, 2, 1], [1, 0, 2], [1, 2, 0], [2, 0, 1], [2, 1, 0])
  sheets = sheets_of(
    stages: order.map(at => stage_rows[at]).join(""),
    speakers: "A,300,0,,105,18:00,22:00\nB,600,0,,112,18:00,22:00\nC,850,0,,96,18:00,22:00\n",
    buildings: "Sai Sadan,home,650,0\nKamgar Niwas,home,800,0\n",
    limits: home_limits,
  )

  run = run_on(sheets, "plans")
  expect run.exit_code == 0 and run.stdout.contains(order.map(at => rows[at]).join(""))
}

test "a cell of more than 40 characters doesn't widen its column" with scenarios {
  bells = [10, 11, 12, 13].map(hour => "Bell,5000,0,,90,{hour}:00,{hour}:01\n")
  building_rows = """
    Sai Sadan,home,200,0
    Kamgar Niwas,home,5020,0
    Tejukaya Co-operative Housing Society 12,home,-300,0
    Tejukaya Co-operative Housing Society 12A,home,0,400

    """
  sheets = sheets_of(
    stages: "Bell,90\nLalbaug,95\n",
    speakers: "{bells.join("")}Lalbaug,0,0,,112,18:00,22:00\n",
    buildings: building_rows,
    limits: home_limits,
  )

  stdout = """
    Checked 5 speakers on 2 stages at 4 buildings.
    As planned, 4 buildings are over a limit.
    With 1 stage turned down, 1 building is over a limit.

    Predicted excesses, in dB:
    Building                                  Kind  Hours over   Loudest  Level  Limit  Over  Main contributors
    Sai Sadan                                 home  18:00-22:00  18:00     65.0     55  10.0  Lalbaug 100%
    Kamgar Niwas                              home  10:00-10:01,11:00-11:01,12:00-12:01,13:00-13:01  10:00     63.9     55   8.9  Bell 100%
    Tejukaya Co-operative Housing Society 12  home  18:00-22:00  18:00     61.0     55   6.0  Lalbaug 100%
    Tejukaya Co-operative Housing Society 12A  home  18:00-22:00  18:00     58.0     55   3.0  Lalbaug 100%

    Proposed reductions, in dB:
    Stage    Down by  From   To  Minimum  Needed for
    Lalbaug       10   112  102       95  Sai Sadan at 18:00

    Remaining excesses, in dB:
    Building      Kind  Hours over  Loudest  Level  Limit  Over  Main contributors
    Kamgar Niwas  home  10:00-10:01,11:00-11:01,12:00-12:01,13:00-13:01  10:00     63.9     55   8.9  Bell 100%

    """
  expect run_on(sheets, "plans") == CommandResult { exit_code: 1, stdout }
}

test "a speaker is quieter to its side, and quieter still behind" with scenarios {
  sheets = sheets_of(
    stages: "Lalbaug,85\n",
    speakers: "Lalbaug,0,0,90,115,18:00,22:00\n",
    buildings: "Kamgar Niwas,home,-200,0\nTejukaya Chawl,home,0,200\nSai Sadan,home,200,0\n",
    limits: home_limits,
  )

  stdout = """
    Checked 1 speaker on 1 stage at 3 buildings.
    As planned, 3 buildings are over a limit.
    With 1 stage turned down, every limit is met.

    Predicted excesses, in dB:
    Building        Kind  Hours over   Loudest  Level  Limit  Over  Main contributors
    Sai Sadan       home  18:00-22:00  18:00     68.0     55  13.0  Lalbaug 100%
    Tejukaya Chawl  home  18:00-22:00  18:00     63.1     55   8.1  Lalbaug 100%
    Kamgar Niwas    home  18:00-22:00  18:00     58.0     55   3.0  Lalbaug 100%

    Proposed reductions, in dB:
    Stage    Down by  From   To  Minimum  Needed for
    Lalbaug       13   115  102       85  Sai Sadan at 18:00

    Remaining excesses: none

    """
  expect run_on(sheets, "plans") == CommandResult { stdout }
}

test "by period, overlapping limits are each listed, and each splits a period" with scenarios {
  sheets = sheets_of(
    stages: "Lalbaug,85\n",
    speakers: "Lalbaug,0,0,,112,18:00,22:00\n",
    buildings: "Sai Sadan,home,200,0\n",
    limits: "home,06:00,22:00,55\nhome,22:00,06:00,45\nhome,19:00,20:00,50\n",
  )

  stdout = """
    Checked 1 speaker on 1 stage at 1 building.
    As planned, 1 building is over a limit.
    With 1 stage turned down, every limit is met.

    Predicted excesses, in dB:
    Building   Kind  Hours over   Loudest  Level  Limit  Over  Main contributors
    Sai Sadan  home  19:00-20:00  19:00     65.0     50  15.0  Lalbaug 100%
    Sai Sadan  home  18:00-22:00  18:00     65.0     55  10.0  Lalbaug 100%

    Proposed reductions, in dB:
    Stage    Hours        Down by  From   To  Minimum  Needed for
    Lalbaug  18:00-19:00       10   112  102       85  Sai Sadan at 18:00
    Lalbaug  19:00-20:00       15   112   97       85  Sai Sadan at 19:00
    Lalbaug  20:00-22:00       10   112  102       85  Sai Sadan at 20:00

    Remaining excesses: none

    Too loud even alone: none

    """
  expect run_on(sheets, "--by-period plans") == CommandResult { stdout }
}

test "by period, a level that equals its limit is left alone, and one just above is cut"
    with scenarios {
  sheets = sheets_of(
    stages: "Lalbaug,85\n",
    speakers: "Lalbaug,0,0,,120,18:00,20:00\nLalbaug,0,0,,120.02,20:00,22:00\n",
    buildings: "Sai Sadan,home,1000,0\n",
    limits: home_limits,
  )

  stdout = """
    Checked 2 speakers on 1 stage at 1 building.
    As planned, 1 building is over a limit.
    With 1 stage turned down, every limit is met.

    Predicted excesses, in dB:
    Building   Kind  Hours over   Loudest  Level  Limit  Over  Main contributors
    Sai Sadan  home  20:00-22:00  20:00     55.0     55  <0.1  Lalbaug 100%

    Proposed reductions, in dB:
    Stage    Hours        Down by    From      To  Minimum  Needed for
    Lalbaug  20:00-22:00        1  120.02  119.02       85  Sai Sadan at 20:00

    Remaining excesses: none

    Too loud even alone: none

    """
  expect run_on(sheets, "--by-period plans") == CommandResult { stdout }
}

test "an excess names at most three stages" with scenarios {
  sheets = sheets_of(
    stages: "Lalbaug,103\nGanesh Galli,106\nParel Naka,104\nChinchpokli,105\n",
    speakers: "Lalbaug,200,0,,103,18:00,22:00\nGanesh Galli,0,200,,106,18:00,22:00\nParel Naka,-200,0,,104,18:00,22:00\nChinchpokli,0,-200,,105,18:00,22:00\n",
    buildings: "Sai Sadan,home,0,0\n",
    limits: home_limits,
  )

  stdout = """
    Checked 4 speakers on 4 stages at 1 building.
    As planned, 1 building is over a limit.
    With 0 stages turned down, 1 building is over a limit.

    Predicted excesses, in dB:
    Building   Kind  Hours over   Loudest  Level  Limit  Over  Main contributors
    Sai Sadan  home  18:00-22:00  18:00     63.6     55   8.6  Ganesh Galli 34%, Chinchpokli 27%, Parel Naka 22%

    Proposed reductions: none

    Remaining excesses, in dB:
    Building   Kind  Hours over   Loudest  Level  Limit  Over  Main contributors
    Sai Sadan  home  18:00-22:00  18:00     63.6     55   8.6  Ganesh Galli 34%, Chinchpokli 27%, Parel Naka 22%

    """
  expect run_on(sheets, "plans") == CommandResult { exit_code: 1, stdout }
}

test "a spreadsheet's seconds, blank rows, quotes and other columns are accepted" with scenarios {
  sheets = sheets_of(
    stages: "Lalbaug,85\n",
    speakers: "Lalbaug,0,0,,112,18:00:00,22:00:00\n",
    buildings: "",
    limits: home_limits,
  )

  stdout = """
    Checked 1 speaker on 1 stage at 1 building.
    As planned, 1 building is over a limit.
    With 1 stage turned down, every limit is met.

    Predicted excesses, in dB:
    Building           Kind  Hours over   Loudest  Level  Limit  Over  Main contributors
    Sai Sadan, B wing  home  18:00-22:00  18:00     65.0     55  10.0  Lalbaug 100%

    Proposed reductions, in dB:
    Stage    Down by  From   To  Minimum  Needed for
    Lalbaug       10   112  102       85  Sai Sadan, B wing at 18:00

    Remaining excesses: none

    """
  buildings =
    "North,Ward,KIND,Building,East\r\n,,,,\r\n 160 ,F South,home,\"Sai Sadan, B wing\",120\r\n\r\n"
  expect run_on(Sheets { ..sheets, buildings }, "plans") == CommandResult { stdout }
}

test "a long cell is measured in code points, and not in the columns that it fills" with scenarios {
  sheets = sheets_of(
    stages: "Lalbaug,85\n",
    speakers: "Lalbaug,0,0,,112,18:00,22:00\n",
    buildings: "Sai Sadan,home,200,0\nश्री सिद्धिविनायक सहकारी गृहनिर्माण संस्था,home,0,300\n",
    limits: home_limits,
  )

  stdout = """
    Checked 1 speaker on 1 stage at 2 buildings.
    As planned, 2 buildings are over a limit.
    With 1 stage turned down, every limit is met.

    Predicted excesses, in dB:
    Building   Kind  Hours over   Loudest  Level  Limit  Over  Main contributors
    Sai Sadan  home  18:00-22:00  18:00     65.0     55  10.0  Lalbaug 100%
    श्री सिद्धिविनायक सहकारी गृहनिर्माण संस्था  home  18:00-22:00  18:00     61.0     55   6.0  Lalbaug 100%

    Proposed reductions, in dB:
    Stage    Down by  From   To  Minimum  Needed for
    Lalbaug       10   112  102       85  Sai Sadan at 18:00

    Remaining excesses: none

    """
  expect run_on(sheets, "plans") == CommandResult { stdout }
}

test "the last --step is the one that counts" with scenarios {
  sheets = sheets_of(
    stages: "Lalbaug,40\n",
    speakers: "Lalbaug,0,0,,70,18:00,22:00\n",
    buildings: "Sai Sadan,home,0.5,0\n",
    limits: home_limits,
  )

  stdout = """
    Checked 1 speaker on 1 stage at 1 building.
    As planned, 1 building is over a limit.
    With 1 stage turned down, every limit is met.

    Predicted excesses, in dB:
    Building   Kind  Hours over   Loudest  Level  Limit  Over  Main contributors
    Sai Sadan  home  18:00-22:00  18:00     70.0     55  15.0  Lalbaug 100%

    Proposed reductions, in dB:
    Stage    Down by  From  To  Minimum  Needed for
    Lalbaug       16    70  54       40  Sai Sadan at 18:00

    Remaining excesses: none

    """
  expect run_on(sheets, "--step 10 --step 4 plans") == CommandResult { stdout }
}

test "a stage with no speakers is refused" with scenarios {
  stderr = "speaker-budget: stages.csv, line 3: \"Ganesh Galli\" has no speakers\n"
  sheets = sheets_of(
    stages: "Lalbaug,85\nGanesh Galli,90\n",
    speakers: "Lalbaug,0,0,,112,18:00,22:00\n",
    buildings: "Sai Sadan,home,200,0\n",
    limits: home_limits,
  )

  expect run_on(sheets, "plans") == CommandResult { exit_code: 2, stderr }
}

fn report_text(festival: Festival, outcome: Outcome) -> Text {
  var printed = ""
  report.with_pieces(festival, outcome, pieces => {
    for piece in pieces { printed.add(piece.bytes().utf8_lossy()) }
  })

  printed
}

// The hours in which a report says that a kind of building has no limit.
fn hours_named(printed: Str, kind: Kind) -> List<Hours> {
  (start, end) = ("No {kind.name} limit covers ", ", when speakers play.")
  lists = printed.lines().filter_map(line => line.strip_prefix(start)?.strip_suffix(end))
  lists.flat_map(list => list.split(',').map(span => {
    times = span.split('-').filter_map(time => parse_clock(time))
    Hours { from: times[0], to: times[1] }
  }))
}

test "a minute is named just if speakers play then, and a building has no limit" (seed: u32) {
  festival = each(samples.random_festival(seed), samples.random_extreme(seed, 3, 4))
  outcome = assess(festival, each(Planning.all), 1)
  printed = report_text(festival, outcome)
  for kind in Kind.all {
    named = hours_named(printed, kind)
    for minute in 0..minutes_per_day {
      expect named.any(span => plain.is_during(minute, span))
        == plain.is_unchecked(festival, kind, minute)
    }
  }
}

// The summary, the rows of the reductions in any order, and each remaining level to its last bit.
fn results_of(festival: Festival, planning: Planning, step: Step) -> (Text, List<Text>, List<F64>) {
  outcome = assess(festival, planning, step)
  sections = report_text(festival, outcome).split_text("\n\n").map(each => "{each}")
  levels = samples.read_all(outcome.remaining.ledger).map(each => each.level)
  (sections[0], sections[2].lines().map(line => "{line}").sorted(), levels)
}

test "the order of the stages changes no reduction, and no level" (seed: u32, coarse: Step) {
  set_time_limit(120s)
  festival = each(
    samples.random_town(seed, 12, 40),
    samples.random_extreme(seed, 5, 10),
    samples.random_grid(seed, 10),
  )

  var shuffled = copy festival, rng = random.new(seed)
  rng.shuffle(edit shuffled.stages)
  (planning, step) = (each(Planning.all), each(Step(1), coarse))
  expect results_of(shuffled, planning, step) == results_of(festival, planning, step)
}

test "the predicted excesses are the same by period" (seed: u32) {
  festival = each(samples.random_town(seed, 8, 40), samples.random_extreme(seed, 4, 20))
  sections = [assess(festival, :whole_days, step: 1), assess(festival, :by_period, step: 1)].map(
    outcome => {
      "{report_text(festival, outcome).split_text("\n\n").list()[1]}"
    }
  )

  expect sections[0] == sections[1]
}

test "the step changes neither the predicted excesses nor the periods that are too loud alone" (
  seed: u32,
  step: Step,
) {
  festival = each(samples.random_festival(seed), samples.random_extreme(seed, 3, 10))
  (fine, coarse) = (sections_by_period(festival, 1), sections_by_period(festival, step))
  expect (fine[1], fine[4]) == (coarse[1], coarse[4])
}

fn sections_by_period(festival: Festival, step: Step) -> List<Text> {
  report_text(festival, assess(festival, :by_period, step)).split_text("\n\n").map(each => "{each}")
}

fn expect_reference_report(festival: Festival, step: Step = 1) {
  expect_same_lines(
    report_text(festival, assess(festival, :whole_days, step)),
    reference.report(festival, step),
  )
}

fn expect_reference_report_by_period(festival: Festival, step: Step = 1) {
  outcome = assess(festival, :by_period, step)
  expect_same_lines(
    report_text(festival, outcome),
    reference.report_by_period(festival, outcome.plan),
  )
}

fn expect_same_lines(printed: Str, expected: Str) {
  expected_lines = expected.lines()
  for index, line in printed.lines() { expect line == expected_lines[index] }
  expect printed == expected
}

test "the report is the reference's, for a small festival" (seed: u32) {
  expect_reference_report(samples.random_festival(seed))
}

test "the report is the reference's, for a town" (seed: u32, size: u8) {
  expect_reference_report(samples.random_town(seed, 12, size))
}

test "the report is the reference's, at the extremes" (seed: u32, size: u8) {
  expect_reference_report(samples.random_extreme(seed, 8, size))
}

test "the report is the reference's, when everything ties" (seed: u32) {
  expect_reference_report(samples.random_grid(seed, 40))
}

test "the report is the reference's, when a share is exactly on a boundary" {
  (count, metres) = (each(8, 20), F64(each(10..40)))
  expect_reference_report(
    samples.around_home(List.filled(count, samples.stage(samples.east(metres), 120, 103)), 40)
  )
}

test "the report is the reference's, for thousands of buildings" {
  set_time_limit(120s)
  expect_reference_report(samples.random_town(each(1..4), 10, 6000))
}

test "the report by period is the reference's, for a small festival" (seed: u32) {
  expect_reference_report_by_period(
    each(samples.random_festival(seed), samples.random_grid(seed, 10))
  )
}

test "the report by period is the reference's, for a town and at the extremes" (seed: u32) {
  expect_reference_report_by_period(
    each(samples.random_town(seed, 6, 30), samples.random_extreme(seed, 3, 20))
  )
}

test "the report is the reference's, when cells are long" (seed: u32) {
  festival = samples.random_long_cells(seed)
  expect_reference_report(festival)
  expect_reference_report_by_period(festival)
}

test "the report in steps is the reference's" (seed: u32, step: Step) {
  festival = each(
    samples.random_town(seed, 12, 100),
    samples.random_extreme(seed, 8, 100),
    samples.random_grid(seed, 40),
  )
  expect_reference_report(festival, step)
}

test "the report by period and in steps is the reference's" (seed: u32, step: Step) {
  expect_reference_report_by_period(
    each(samples.random_festival(seed), samples.random_town(seed, 6, 30)),
    step,
  )
}
