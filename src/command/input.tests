// Tests which files the command refuses, and which it accepts.
import server/scenarios { CommandResult }
import ../input { Sheets }
import ../main { example, home_limits, limits_for_every_kind, run_on, sheets_of }

const same_map = "positions must be metres on the same map"

test "files that have only their headers are refused" with scenarios {
  message = "line 1: there are no rows below this header"
  sheets = sheets_of(
    stages: "Lalbaug,95\n",
    speakers: "Lalbaug,0,0,,112,18:00,22:00\n",
    buildings: "",
    limits: limits_for_every_kind,
  )

  expect run_on(sheets, "plans")
    == CommandResult { exit_code: 2, stderr: "speaker-budget: buildings.csv, {message}\n" }

  expect run_on(sheets_of(stages: "", speakers: "", buildings: "", limits: ""), "plans")
    == CommandResult { exit_code: 2, stderr: "speaker-budget: stages.csv, {message}\n" }
}

test "a stage with no speakers is refused" with scenarios {
  stderr = "speaker-budget: stages.csv, line 3: \"Ganesh Galli\" has no speakers\n"
  sheets = sheets_of(
    stages: "Lalbaug,85\nGanesh Galli,90\n",
    speakers: "Lalbaug,0,0,,112,18:00,22:00\n",
    buildings: "Sai Sadan,home,200,0\n",
    limits: home_limits,
  )

  expect run_on(sheets, "plans") == CommandResult { exit_code: 2, stderr }
}

test "ditto marks in a column of notes can't hide a speaker" with scenarios {
  speakers = """
    stage,east,north,direction,level_db,from,to,notes
    Lalbaug,0,0,20,80,18:00,22:00,rented
    Ganesh Galli,260,180,270,80,19:00,22:00,rented
    Parel Naka,150,900,180,80,10:00,22:00,rented
    Chinchpokli,-500,-700,200,80,17:00,22:00,"
    Lalbaug,8,0,340,130,18:00,22:00,"

    """
  run = run_on(Sheets { ..example(), speakers }, "plans")
  expect (run.exit_code, run.stdout) == (2, "")
  expect run.stderr.starts_with("speaker-budget: speakers.csv, line 5: ")
}

test "ditto marks can't hide a building whose own row has a mistake" with scenarios {
  rows = """
    building,kind,east,north,ward
    Sai Sadan,home,0,1000,F South
    Kamgar Niwas,home,0,900,"
    Ward Hospital,hospitl,0,10,"

    """
  message = "a quote isn't closed on this line; each row must be on one line"
  sheets = sheets_of(
    stages: "Lalbaug,95\n",
    speakers: "Lalbaug,0,0,,90,18:00,22:00\n",
    buildings: "",
    limits: limits_for_every_kind,
  )

  expect run_on(Sheets { ..sheets, buildings: rows }, "plans")
    == CommandResult { exit_code: 2, stderr: "speaker-budget: buildings.csv, line 3: {message}\n" }
}

test "a speaker in longitude and latitude is refused among buildings in UTM" with scenarios {
  rows = "Sai Sadan,home,272100,2101000\n"
  message = "it's more than 100 km from every building; {same_map}"
  sheets = sheets_of(
    stages: "Lalbaug,95\n",
    speakers: "Lalbaug,72.836,18.991,,112,18:00,22:00\n",
    buildings: rows,
    limits: limits_for_every_kind,
  )

  expect run_on(sheets, "plans")
    == CommandResult { exit_code: 2, stderr: "speaker-budget: speakers.csv, line 2: {message}\n" }
}

test "a building whose east and north are swapped is refused" with scenarios {
  rows = """
    Sai Sadan,home,272100,2101000
    Kamgar Niwas,home,2100910,272100

    """
  message = "it's more than 100 km from every speaker; {same_map}"
  sheets = sheets_of(
    stages: "Lalbaug,95\n",
    speakers: "Lalbaug,272100,2100900,,90,18:00,22:00\n",
    buildings: rows,
    limits: limits_for_every_kind,
  )

  expect run_on(sheets, "plans")
    == CommandResult { exit_code: 2, stderr: "speaker-budget: buildings.csv, line 3: {message}\n" }
}

test "evening hours on a 12-hour clock are refused" with scenarios {
  sheets = sheets_of(
    stages: "Lalbaug,95\n",
    speakers: "Lalbaug,0,0,,100,6:00,11:00\n",
    buildings: "Sai Sadan,home,200,0\n",
    limits: home_limits,
  )

  message = `"from" could be 06:00 or 18:00; write one of those, on the 24-hour clock`
  expect run_on(sheets, "plans")
    == CommandResult { exit_code: 2, stderr: "speaker-budget: speakers.csv, line 2: {message}\n" }
}

test "a speaker may start at 0:30 or 09:00, and a limit at 6:00" with scenarios {
  sheets = sheets_of(
    stages: "Lalbaug,90\n",
    speakers: "Lalbaug,0,0,,100,0:30,01:30\nLalbaug,0,0,,100,09:00,11:00\n",
    buildings: "Sai Sadan,home,200,0\n",
    limits: "home,6:00,22:00,55\nhome,22:00,6:00,45\nschool,7:00,18:00,50\n",
  )

  stdout = """
    Checked 2 speakers on 1 stage at 1 building.
    As planned, 1 building is over a limit.
    With 1 stage turned down, every limit is met.

    Predicted excesses, in dB:
    Building   Kind  Hours over   Loudest  Level  Limit  Over  Main contributors
    Sai Sadan  home  00:30-01:30  00:30     53.0     45   8.0  Lalbaug 100%

    Proposed reductions, in dB:
    Stage    Down by  From  To  Minimum  Needed for
    Lalbaug        8   100  92       90  Sai Sadan at 00:30

    Remaining excesses: none

    """
  expect run_on(sheets, "plans") == CommandResult { stdout }
}

test "a spreadsheet's seconds, blank rows, quotes and other columns are accepted" with scenarios {
  sheets = sheets_of(
    stages: "Lalbaug,85\n",
    speakers: "Lalbaug,0,0,,112,18:00:00,22:00:00\n",
    buildings: "",
    limits: home_limits,
  )

  stdout = """
    Checked 1 speaker on 1 stage at 1 building.
    As planned, 1 building is over a limit.
    With 1 stage turned down, every limit is met.

    Predicted excesses, in dB:
    Building           Kind  Hours over   Loudest  Level  Limit  Over  Main contributors
    Sai Sadan, B wing  home  18:00-22:00  18:00     65.0     55  10.0  Lalbaug 100%

    Proposed reductions, in dB:
    Stage    Down by  From   To  Minimum  Needed for
    Lalbaug       10   112  102       85  Sai Sadan, B wing at 18:00

    Remaining excesses: none

    """
  buildings =
    "North,Ward,KIND,Building,East\r\n,,,,\r\n 160 ,F South,home,\"Sai Sadan, B wing\",120\r\n\r\n"
  expect run_on(Sheets { ..sheets, buildings }, "plans") == CommandResult { stdout }
}
