// Tests what the command says of the festival as it's planned.
import server/scenarios { CommandResult }
import ../input { Sheets }
import ../main { all_day_limits, example, home_limits, run_on, sheets_of }

test "a festival that meets its limits as planned" with scenarios {
  sheets = Sheets { ..example(), limits: all_day_limits("70") }
  stdout = """
    Checked 6 speakers on 4 stages at 5 buildings.
    As planned, every limit is met.
    With 0 stages turned down, every limit is met.

    Predicted excesses: none

    Proposed reductions: none

    Remaining excesses: none

    """
  expect run_on(sheets, "plans") == CommandResult { stdout }
}

test "a speaker is quieter to its side, and quieter still behind" with scenarios {
  sheets = sheets_of(
    stages: "Lalbaug,85\n",
    speakers: "Lalbaug,0,0,90,115,18:00,22:00\n",
    buildings: "Kamgar Niwas,home,-200,0\nTejukaya Chawl,home,0,200\nSai Sadan,home,200,0\n",
    limits: home_limits,
  )

  stdout = """
    Checked 1 speaker on 1 stage at 3 buildings.
    As planned, 3 buildings are over a limit.
    With 1 stage turned down, every limit is met.

    Predicted excesses, in dB:
    Building        Kind  Hours over   Loudest  Level  Limit  Over  Main contributors
    Sai Sadan       home  18:00-22:00  18:00     68.0     55  13.0  Lalbaug 100%
    Tejukaya Chawl  home  18:00-22:00  18:00     63.1     55   8.1  Lalbaug 100%
    Kamgar Niwas    home  18:00-22:00  18:00     58.0     55   3.0  Lalbaug 100%

    Proposed reductions, in dB:
    Stage    Down by  From   To  Minimum  Needed for
    Lalbaug       13   115  102       85  Sai Sadan at 18:00

    Remaining excesses: none

    """
  expect run_on(sheets, "plans") == CommandResult { stdout }
}

test "an excess names at most three stages" with scenarios {
  sheets = sheets_of(
    stages: "Lalbaug,103\nGanesh Galli,106\nParel Naka,104\nChinchpokli,105\n",
    speakers: "Lalbaug,200,0,,103,18:00,22:00\nGanesh Galli,0,200,,106,18:00,22:00\nParel Naka,-200,0,,104,18:00,22:00\nChinchpokli,0,-200,,105,18:00,22:00\n",
    buildings: "Sai Sadan,home,0,0\n",
    limits: home_limits,
  )

  stdout = """
    Checked 4 speakers on 4 stages at 1 building.
    As planned, 1 building is over a limit.
    With 0 stages turned down, 1 building is over a limit.

    Predicted excesses, in dB:
    Building   Kind  Hours over   Loudest  Level  Limit  Over  Main contributors
    Sai Sadan  home  18:00-22:00  18:00     63.6     55   8.6  Ganesh Galli 34%, Chinchpokli 27%, Parel Naka 22%

    Proposed reductions: none

    Remaining excesses, in dB:
    Building   Kind  Hours over   Loudest  Level  Limit  Over  Main contributors
    Sai Sadan  home  18:00-22:00  18:00     63.6     55   8.6  Ganesh Galli 34%, Chinchpokli 27%, Parel Naka 22%

    """
  expect run_on(sheets, "plans") == CommandResult { exit_code: 1, stdout }
}

test "a tiny excess isn't shown as zero" with scenarios {
  sheets = Sheets { ..example(), limits: all_day_limits("68.85") }
  expect run_on(sheets, "plans").stdout.contains("68.9  68.85  <0.1  Parel Naka 97%\n")
}
