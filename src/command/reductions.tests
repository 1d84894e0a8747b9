// Tests the reductions that the command proposes when it's given no options.
import server/scenarios { CommandResult }
import ../input { Sheets }
import ../main { all_day_limits, example, home_limits, limits_for_every_kind, run_on, sheets_of }

test "a festival that meets its limits once it's turned down" with scenarios {
  sheets = Sheets { ..example(), limits: all_day_limits("68.7") }
  run = run_on(sheets, "plans")
  expect run.exit_code == 0 and run.stdout.contains("With 1 stage turned down, every limit is met.")
  ending = """
    Proposed reductions, in dB:
    Stage       Down by  From   To  Minimum  Needed for
    Parel Naka        1   106  105      100  Sai Sadan at 19:00

    Remaining excesses: none

    """
  expect run.stdout.ends_with(ending)
}

test "a stage keeps its minimum in its quieter hours" with scenarios {
  sheets = sheets_of(
    stages: "Lalbaug,95\n",
    speakers: "Lalbaug,0,0,,96,16:00,18:00\nLalbaug,0,0,,112,18:00,22:00\n",
    buildings: "Sai Sadan,home,0,200\n",
    limits: limits_for_every_kind,
  )

  stdout = """
    Checked 2 speakers on 1 stage at 1 building.
    As planned, 1 building is over a limit.
    With 1 stage turned down, 1 building is over a limit.

    Predicted excesses, in dB:
    Building   Kind  Hours over   Loudest  Level  Limit  Over  Main contributors
    Sai Sadan  home  18:00-22:00  18:00     65.0     55  10.0  Lalbaug 100%

    Proposed reductions, in dB:
    Stage    Down by  From   To  Minimum  Needed for
    Lalbaug        1   112  111       95  Sai Sadan at 18:00

    Remaining excesses, in dB:
    Building   Kind  Hours over   Loudest  Level  Limit  Over  Main contributors
    Sai Sadan  home  18:00-22:00  18:00     64.0     55   9.0  Lalbaug 100%

    """
  expect run_on(sheets, "plans") == CommandResult { exit_code: 1, stdout }
}

test "a quieter speaker may go below the minimum while a louder one plays" with scenarios {
  sheets = sheets_of(
    stages: "Lalbaug,95\n",
    speakers: "Lalbaug,0,0,,96,18:00,22:00\nLalbaug,0,0,,112,18:00,22:00\n",
    buildings: "Sai Sadan,home,0,200\n",
    limits: limits_for_every_kind,
  )

  stdout = """
    Checked 2 speakers on 1 stage at 1 building.
    As planned, 1 building is over a limit.
    With 1 stage turned down, every limit is met.

    Predicted excesses, in dB:
    Building   Kind  Hours over   Loudest  Level  Limit  Over  Main contributors
    Sai Sadan  home  18:00-22:00  18:00     65.1     55  10.1  Lalbaug 100%

    Proposed reductions, in dB:
    Stage    Down by  From   To  Minimum  Needed for
    Lalbaug       11   112  101       95  Sai Sadan at 18:00

    Remaining excesses: none

    """
  expect run_on(sheets, "plans") == CommandResult { stdout }
}

test "a stage keeps its minimum in the one minute that a quieter speaker plays alone"
    with scenarios {
  sheets = sheets_of(
    stages: "Lalbaug,95\n",
    speakers: "Lalbaug,0,0,,99.5,18:00,22:00\nLalbaug,0,0,,112,18:00,21:59\n",
    buildings: "Sai Sadan,home,0,200\n",
    limits: limits_for_every_kind,
  )

  stdout = """
    Checked 2 speakers on 1 stage at 1 building.
    As planned, 1 building is over a limit.
    With 1 stage turned down, 1 building is over a limit.

    Predicted excesses, in dB:
    Building   Kind  Hours over   Loudest  Level  Limit  Over  Main contributors
    Sai Sadan  home  18:00-21:59  18:00     65.2     55  10.2  Lalbaug 100%

    Proposed reductions, in dB:
    Stage    Down by  From   To  Minimum  Needed for
    Lalbaug        4   112  108       95  Sai Sadan at 18:00

    Remaining excesses, in dB:
    Building   Kind  Hours over   Loudest  Level  Limit  Over  Main contributors
    Sai Sadan  home  18:00-21:59  18:00     61.2     55   6.2  Lalbaug 100%

    """
  expect run_on(sheets, "plans") == CommandResult { exit_code: 1, stdout }
}

test "a stage that's planned below its minimum around midnight is left alone" with scenarios {
  sheets = sheets_of(
    stages: "Lalbaug,95\n",
    speakers: "Lalbaug,0,0,,85,23:00,01:00\nLalbaug,0,0,,112,18:00,22:00\n",
    buildings: "Sai Sadan,home,0,200\n",
    limits: limits_for_every_kind,
  )

  stdout = """
    Checked 2 speakers on 1 stage at 1 building.
    As planned, 1 building is over a limit.
    With 0 stages turned down, 1 building is over a limit.

    Predicted excesses, in dB:
    Building   Kind  Hours over   Loudest  Level  Limit  Over  Main contributors
    Sai Sadan  home  18:00-22:00  18:00     65.0     55  10.0  Lalbaug 100%

    Proposed reductions: none

    Remaining excesses, in dB:
    Building   Kind  Hours over   Loudest  Level  Limit  Over  Main contributors
    Sai Sadan  home  18:00-22:00  18:00     65.0     55  10.0  Lalbaug 100%

    """
  expect run_on(sheets, "plans") == CommandResult { exit_code: 1, stdout }
}

test "sorting stages.csv changes only the order of the rows" with scenarios {
  stage_rows: List<Text> = ["A,80\n", "B,87\n", "C,71\n"]
  rows: List<Text> = [
    "A            2   105  103       80  Sai Sadan at 18:00\n",
    "B           25   112   87       87  Sai Sadan at 18:00\n",
    "C            8    96   88       71  Kamgar Niwas at 18:00\n",
  ]

  order = each([0, 1, 2], [0, 2, 1], [1, 0, 2], [1, 2, 0], [2, 0, 1], [2, 1, 0])
  sheets = sheets_of(
    stages: order.map(at => stage_rows[at]).join(""),
    speakers: "A,300,0,,105,18:00,22:00\nB,600,0,,112,18:00,22:00\nC,850,0,,96,18:00,22:00\n",
    buildings: "Sai Sadan,home,650,0\nKamgar Niwas,home,800,0\n",
    limits: home_limits,
  )

  run = run_on(sheets, "plans")
  expect run.exit_code == 0 and run.stdout.contains(order.map(at => rows[at]).join(""))
}
