// Tests how odd names and long cells are laid out.
import server/scenarios { CommandResult }
import ../main { example, home_limits, run_on, sheets_of }

test "a cell of more than 40 characters doesn't widen its column" with scenarios {
  bells = [10, 11, 12, 13].map(hour => "Bell,5000,0,,90,{hour}:00,{hour}:01\n")
  building_rows = """
    Sai Sadan,home,200,0
    Kamgar Niwas,home,5020,0
    Tejukaya Co-operative Housing Society 12,home,-300,0
    Tejukaya Co-operative Housing Society 12A,home,0,400

    """
  sheets = sheets_of(
    stages: "Bell,90\nLalbaug,95\n",
    speakers: "{bells.join("")}Lalbaug,0,0,,112,18:00,22:00\n",
    buildings: building_rows,
    limits: home_limits,
  )

  stdout = """
    Checked 5 speakers on 2 stages at 4 buildings.
    As planned, 4 buildings are over a limit.
    With 1 stage turned down, 1 building is over a limit.

    Predicted excesses, in dB:
    Building                                  Kind  Hours over   Loudest  Level  Limit  Over  Main contributors
    Sai Sadan                                 home  18:00-22:00  18:00     65.0     55  10.0  Lalbaug 100%
    Kamgar Niwas                              home  10:00-10:01,11:00-11:01,12:00-12:01,13:00-13:01  10:00     63.9     55   8.9  Bell 100%
    Tejukaya Co-operative Housing Society 12  home  18:00-22:00  18:00     61.0     55   6.0  Lalbaug 100%
    Tejukaya Co-operative Housing Society 12A  home  18:00-22:00  18:00     58.0     55   3.0  Lalbaug 100%

    Proposed reductions, in dB:
    Stage    Down by  From   To  Minimum  Needed for
    Lalbaug       10   112  102       95  Sai Sadan at 18:00

    Remaining excesses, in dB:
    Building      Kind  Hours over  Loudest  Level  Limit  Over  Main contributors
    Kamgar Niwas  home  10:00-10:01,11:00-11:01,12:00-12:01,13:00-13:01  10:00     63.9     55   8.9  Bell 100%

    """
  expect run_on(sheets, "plans") == CommandResult { exit_code: 1, stdout }
}

test "a long cell is measured in code points, and not in the columns that it fills" with scenarios {
  sheets = sheets_of(
    stages: "Lalbaug,85\n",
    speakers: "Lalbaug,0,0,,112,18:00,22:00\n",
    buildings: "Sai Sadan,home,200,0\nश्री सिद्धिविनायक सहकारी गृहनिर्माण संस्था,home,0,300\n",
    limits: home_limits,
  )

  stdout = """
    Checked 1 speaker on 1 stage at 2 buildings.
    As planned, 2 buildings are over a limit.
    With 1 stage turned down, every limit is met.

    Predicted excesses, in dB:
    Building   Kind  Hours over   Loudest  Level  Limit  Over  Main contributors
    Sai Sadan  home  18:00-22:00  18:00     65.0     55  10.0  Lalbaug 100%
    श्री सिद्धिविनायक सहकारी गृहनिर्माण संस्था  home  18:00-22:00  18:00     61.0     55   6.0  Lalbaug 100%

    Proposed reductions, in dB:
    Stage    Down by  From   To  Minimum  Needed for
    Lalbaug       10   112  102       85  Sai Sadan at 18:00

    Remaining excesses: none

    """
  expect run_on(sheets, "plans") == CommandResult { stdout }
}

test "a name can't send commands to the terminal, or fake a row" with scenarios {
  var sheets = example()
  sheets.buildings = "building,kind,east,north\n\"a\u{1b}[2J\u{b}b\",home,0,9\n"
  expect run_on(sheets, "plans").stdout.contains("\na\u{fffd}[2J\u{fffd}b   home")

  sheets.buildings = "building,kind,east,north\n\"a\u{1b}[2J\nb\",home,0,9\n"
  run = run_on(sheets, "plans")
  expect (run.exit_code, run.stdout) == (2, "")
}
