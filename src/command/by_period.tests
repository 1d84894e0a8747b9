// Tests the command with --by-period.
import server/scenarios { CommandResult }
import ../main { home_limits, run_on, sheets_of }

test "by period, the evening keeps what the night limit would have taken" with scenarios {
  sheets = sheets_of(
    stages: "Lalbaug,85\n",
    speakers: "Lalbaug,0,0,,112,18:00,23:00\n",
    buildings: "Sai Sadan,home,0,200\n",
    limits: home_limits,
  )

  stdout = """
    Checked 1 speaker on 1 stage at 1 building.
    As planned, 1 building is over a limit.
    With 1 stage turned down, every limit is met.

    Predicted excesses, in dB:
    Building   Kind  Hours over   Loudest  Level  Limit  Over  Main contributors
    Sai Sadan  home  22:00-23:00  22:00     65.0     45  20.0  Lalbaug 100%
    Sai Sadan  home  18:00-22:00  18:00     65.0     55  10.0  Lalbaug 100%

    Proposed reductions, in dB:
    Stage    Hours        Down by  From   To  Minimum  Needed for
    Lalbaug  18:00-22:00       10   112  102       85  Sai Sadan at 18:00
    Lalbaug  22:00-23:00       20   112   92       85  Sai Sadan at 22:00

    Remaining excesses: none

    Too loud even alone: none

    """
  expect run_on(sheets, "--by-period plans") == CommandResult { stdout }
}

test "by period, a quiet period is left alone, and doesn't hold back a loud one" with scenarios {
  sheets = sheets_of(
    stages: "Lalbaug,95\n",
    speakers: "Lalbaug,0,0,,94,16:00,18:00\nLalbaug,0,0,,112,18:00,22:00\n",
    buildings: "Sai Sadan,home,0,200\n",
    limits: home_limits,
  )

  stdout = """
    Checked 2 speakers on 1 stage at 1 building.
    As planned, 1 building is over a limit.
    With 1 stage turned down, every limit is met.

    Predicted excesses, in dB:
    Building   Kind  Hours over   Loudest  Level  Limit  Over  Main contributors
    Sai Sadan  home  18:00-22:00  18:00     65.0     55  10.0  Lalbaug 100%

    Proposed reductions, in dB:
    Stage    Hours        Down by  From   To  Minimum  Needed for
    Lalbaug  18:00-22:00       10   112  102       95  Sai Sadan at 18:00

    Remaining excesses: none

    Too loud even alone: none

    """
  expect run_on(sheets, "plans --by-period") == CommandResult { stdout }
}

test "by period, a level that equals its limit is left alone, and one just above is cut"
    with scenarios {
  sheets = sheets_of(
    stages: "Lalbaug,85\n",
    speakers: "Lalbaug,0,0,,120,18:00,20:00\nLalbaug,0,0,,120.02,20:00,22:00\n",
    buildings: "Sai Sadan,home,1000,0\n",
    limits: home_limits,
  )

  stdout = """
    Checked 2 speakers on 1 stage at 1 building.
    As planned, 1 building is over a limit.
    With 1 stage turned down, every limit is met.

    Predicted excesses, in dB:
    Building   Kind  Hours over   Loudest  Level  Limit  Over  Main contributors
    Sai Sadan  home  20:00-22:00  20:00     55.0     55  <0.1  Lalbaug 100%

    Proposed reductions, in dB:
    Stage    Hours        Down by    From      To  Minimum  Needed for
    Lalbaug  20:00-22:00        1  120.02  119.02       85  Sai Sadan at 20:00

    Remaining excesses: none

    Too loud even alone: none

    """
  expect run_on(sheets, "--by-period plans") == CommandResult { stdout }
}

test "by period, neither midnight nor another stage splits a period" with scenarios {
  sheets = sheets_of(
    stages: "Ganesh Galli,85\nLalbaug,85\n",
    speakers: "Lalbaug,0,0,,112,20:00,01:00\nGanesh Galli,0,400,,85,23:00,23:30\n",
    buildings: "Sai Sadan,home,0,200\n",
    limits: home_limits,
  )

  stdout = """
    Checked 2 speakers on 2 stages at 1 building.
    As planned, 1 building is over a limit.
    With 1 stage turned down, every limit is met.

    Predicted excesses, in dB:
    Building   Kind  Hours over   Loudest  Level  Limit  Over  Main contributors
    Sai Sadan  home  22:00-01:00  23:00     65.0     45  20.0  Lalbaug 100%
    Sai Sadan  home  20:00-22:00  20:00     65.0     55  10.0  Lalbaug 100%

    Proposed reductions, in dB:
    Stage    Hours        Down by  From   To  Minimum  Needed for
    Lalbaug  20:00-22:00       10   112  102       85  Sai Sadan at 20:00
    Lalbaug  22:00-01:00       21   112   91       85  Sai Sadan at 23:00

    Remaining excesses: none

    Too loud even alone: none

    """
  expect run_on(sheets, "--by-period plans") == CommandResult { stdout }
}

test "by period, overlapping limits are each listed, and each splits a period" with scenarios {
  sheets = sheets_of(
    stages: "Lalbaug,85\n",
    speakers: "Lalbaug,0,0,,112,18:00,22:00\n",
    buildings: "Sai Sadan,home,200,0\n",
    limits: "home,06:00,22:00,55\nhome,22:00,06:00,45\nhome,19:00,20:00,50\n",
  )

  stdout = """
    Checked 1 speaker on 1 stage at 1 building.
    As planned, 1 building is over a limit.
    With 1 stage turned down, every limit is met.

    Predicted excesses, in dB:
    Building   Kind  Hours over   Loudest  Level  Limit  Over  Main contributors
    Sai Sadan  home  19:00-20:00  19:00     65.0     50  15.0  Lalbaug 100%
    Sai Sadan  home  18:00-22:00  18:00     65.0     55  10.0  Lalbaug 100%

    Proposed reductions, in dB:
    Stage    Hours        Down by  From   To  Minimum  Needed for
    Lalbaug  18:00-19:00       10   112  102       85  Sai Sadan at 18:00
    Lalbaug  19:00-20:00       15   112   97       85  Sai Sadan at 19:00
    Lalbaug  20:00-22:00       10   112  102       85  Sai Sadan at 20:00

    Remaining excesses: none

    Too loud even alone: none

    """
  expect run_on(sheets, "--by-period plans") == CommandResult { stdout }
}

test "by period, a limit for another kind splits a period, and rows that say the same are joined"
    with scenarios {
  speaker_rows = """
    Lalbaug,0,0,,112,10:00,12:00
    Lalbaug,0,0,,112,16:00,21:00
    Lalbaug,0,0,,111.5,21:00,22:00

    """
  limit_rows = """
    home,06:00,22:00,55
    home,22:00,06:00,45
    school,07:00,18:00,50

    """
  sheets = sheets_of(
    stages: "Lalbaug,95\n",
    speakers: speaker_rows,
    buildings: "Sai Sadan,home,0,200\n",
    limits: limit_rows,
  )

  stdout = """
    Checked 3 speakers on 1 stage at 1 building.
    As planned, 1 building is over a limit.
    With 1 stage turned down, every limit is met.

    Predicted excesses, in dB:
    Building   Kind  Hours over               Loudest  Level  Limit  Over  Main contributors
    Sai Sadan  home  10:00-12:00,16:00-22:00  10:00     65.0     55  10.0  Lalbaug 100%

    Proposed reductions, in dB:
    Stage    Hours        Down by   From     To  Minimum  Needed for
    Lalbaug  10:00-12:00       10    112    102       95  Sai Sadan at 10:00
    Lalbaug  16:00-21:00       10    112    102       95  Sai Sadan at 16:00
    Lalbaug  21:00-22:00       10  111.5  101.5       95  Sai Sadan at 21:00

    Remaining excesses: none

    Too loud even alone: none

    """
  expect run_on(sheets, "--by-period plans") == CommandResult { stdout }
}

test "by period, rows are joined at midnight" with scenarios {
  speaker_rows = """
    Lalbaug,0,0,,112,23:00,24:00
    Lalbaug,0,0,,112,00:00,01:00
    Ganesh Galli,0,400,,106,19:00,21:00

    """
  sheets = sheets_of(
    stages: "Ganesh Galli,90\nLalbaug,100\n",
    speakers: speaker_rows,
    buildings: "Sai Sadan,home,0,200\n",
    limits: home_limits,
  )

  stdout = """
    Checked 3 speakers on 2 stages at 1 building.
    As planned, 1 building is over a limit.
    With 2 stages turned down, 1 building is over a limit.

    Predicted excesses, in dB:
    Building   Kind  Hours over   Loudest  Level  Limit  Over  Main contributors
    Sai Sadan  home  23:00-01:00  00:00     65.0     45  20.0  Lalbaug 100%
    Sai Sadan  home  19:00-21:00  19:00     59.0     55   4.0  Ganesh Galli 100%

    Proposed reductions, in dB:
    Stage         Hours        Down by  From   To  Minimum  Needed for
    Ganesh Galli  19:00-21:00        4   106  102       90  Sai Sadan at 19:00
    Lalbaug       23:00-01:00       12   112  100      100  Sai Sadan at 23:00

    Remaining excesses, in dB:
    Building   Kind  Hours over   Loudest  Level  Limit  Over  Main contributors
    Sai Sadan  home  23:00-01:00  00:00     53.0     45   8.0  Lalbaug 100%

    Too loud even alone, in dB:
    Stage    Hours        From  At most  Minimum  Worst at
    Lalbaug  23:00-01:00   112       92      100  Sai Sadan

    """
  expect run_on(sheets, "--by-period plans") == CommandResult { exit_code: 1, stdout }
}

test "by period, a period that's too loud even alone is listed" with scenarios {
  sheets = sheets_of(
    stages: "Lalbaug,100\n",
    speakers: "Lalbaug,0,0,,112,18:00,24:00\n",
    buildings: "Sai Sadan,home,0,200\n",
    limits: home_limits,
  )

  stdout = """
    Checked 1 speaker on 1 stage at 1 building.
    As planned, 1 building is over a limit.
    With 1 stage turned down, 1 building is over a limit.

    Predicted excesses, in dB:
    Building   Kind  Hours over   Loudest  Level  Limit  Over  Main contributors
    Sai Sadan  home  22:00-24:00  22:00     65.0     45  20.0  Lalbaug 100%
    Sai Sadan  home  18:00-22:00  18:00     65.0     55  10.0  Lalbaug 100%

    Proposed reductions, in dB:
    Stage    Hours        Down by  From   To  Minimum  Needed for
    Lalbaug  18:00-22:00       10   112  102      100  Sai Sadan at 18:00
    Lalbaug  22:00-24:00       12   112  100      100  Sai Sadan at 22:00

    Remaining excesses, in dB:
    Building   Kind  Hours over   Loudest  Level  Limit  Over  Main contributors
    Sai Sadan  home  22:00-24:00  22:00     53.0     45   8.0  Lalbaug 100%

    Too loud even alone, in dB:
    Stage    Hours        From  At most  Minimum  Worst at
    Lalbaug  22:00-24:00   112       92      100  Sai Sadan

    """
  expect run_on(sheets, "--by-period plans") == CommandResult { exit_code: 1, stdout }
}

test "by period, periods that are only too loud together aren't listed" with scenarios {
  sheets = sheets_of(
    stages: "Lalbaug,101\nGanesh Galli,100\n",
    speakers: "Lalbaug,0,0,,112,18:00,22:00\nGanesh Galli,0,400,,108,19:00,22:00\n",
    buildings: "Sai Sadan,home,0,200\n",
    limits: home_limits,
  )

  stdout = """
    Checked 2 speakers on 2 stages at 1 building.
    As planned, 1 building is over a limit.
    With 2 stages turned down, 1 building is over a limit.

    Predicted excesses, in dB:
    Building   Kind  Hours over   Loudest  Level  Limit  Over  Main contributors
    Sai Sadan  home  18:00-22:00  19:00     66.4     55  11.4  Lalbaug 72%, Ganesh Galli 28%

    Proposed reductions, in dB:
    Stage         Hours        Down by  From   To  Minimum  Needed for
    Lalbaug       18:00-22:00       11   112  101      101  Sai Sadan at 19:00
    Ganesh Galli  19:00-22:00        8   108  100      100  Sai Sadan at 19:00

    Remaining excesses, in dB:
    Building   Kind  Hours over   Loudest  Level  Limit  Over  Main contributors
    Sai Sadan  home  19:00-22:00  19:00     56.5     55   1.5  Lalbaug 56%, Ganesh Galli 44%

    Too loud even alone: none

    """
  expect run_on(sheets, "--by-period plans") == CommandResult { exit_code: 1, stdout }
}

test "by period, a stage that plays all day below its minimum is listed, and left alone"
    with scenarios {
  building_rows = """
    Sai Sadan,home,0,200
    Ward Hospital,hospital,0,-300
    Eye Hospital,hospital,0,1000

    """
  sheets = sheets_of(
    stages: "Lalbaug,110\n",
    speakers: "Lalbaug,0,0,,108.5,00:00,24:00\n",
    buildings: building_rows,
    limits: "home,00:00,24:00,55\nhospital,00:00,24:00,45\n",
  )

  stdout = """
    Checked 1 speaker on 1 stage at 3 buildings.
    As planned, 2 buildings are over a limit.
    With 0 stages turned down, 2 buildings are over a limit.

    Predicted excesses, in dB:
    Building       Kind      Hours over   Loudest  Level  Limit  Over  Main contributors
    Ward Hospital  hospital  00:00-24:00  00:00     57.5     45  12.5  Lalbaug 100%
    Sai Sadan      home      00:00-24:00  00:00     61.5     55   6.5  Lalbaug 100%

    Proposed reductions: none

    Remaining excesses, in dB:
    Building       Kind      Hours over   Loudest  Level  Limit  Over  Main contributors
    Ward Hospital  hospital  00:00-24:00  00:00     57.5     45  12.5  Lalbaug 100%
    Sai Sadan      home      00:00-24:00  00:00     61.5     55   6.5  Lalbaug 100%

    Too loud even alone, in dB:
    Stage    Hours         From  At most  Minimum  Worst at
    Lalbaug  00:00-24:00  108.5     95.5      110  Ward Hospital

    """
  expect run_on(sheets, "--by-period plans") == CommandResult { exit_code: 1, stdout }
}

test "by period, the most that a stage may play at can be below zero" with scenarios {
  sheets = sheets_of(
    stages: "Lalbaug,90\n",
    speakers: "Lalbaug,0,200,,100.5,18:00,22:00\n".repeat(2),
    buildings: "Sai Sadan,home,0,200\n",
    limits: "home,00:00,24:00,0\n",
  )

  run = run_on(sheets, "--by-period plans")
  expect run.stdout.ends_with("Lalbaug  18:00-22:00  100.5     -3.5       90  Sai Sadan\n")
}
