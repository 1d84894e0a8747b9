// Tests the command with --step.
import server/scenarios { CommandResult }
import ../main { example, home_limits, run_on, sheets_of }

const three_limits = "home,06:00,20:00,55\nhome,20:00,22:00,53.5\nhome,22:00,06:00,45\n"

test "a stage that needs 10 dB comes down by 12 in steps of 3" with scenarios {
  sheets = sheets_of(
    stages: "Lalbaug,82\n",
    speakers: "Lalbaug,0,0,,112,18:00,22:00\n",
    buildings: "Sai Sadan,home,200,0\n",
    limits: home_limits,
  )

  stdout = """
    Checked 1 speaker on 1 stage at 1 building.
    As planned, 1 building is over a limit.
    With 1 stage turned down, every limit is met.

    Predicted excesses, in dB:
    Building   Kind  Hours over   Loudest  Level  Limit  Over  Main contributors
    Sai Sadan  home  18:00-22:00  18:00     65.0     55  10.0  Lalbaug 100%

    Proposed reductions, in dB:
    Stage    Down by  From   To  Minimum  Needed for
    Lalbaug       12   112  100       82  Sai Sadan at 18:00

    Remaining excesses: none

    """
  expect run_on(sheets, "--step 3 plans") == CommandResult { stdout }
}

test "a stage that needs exactly one step comes down by one" with scenarios {
  sheets = sheets_of(
    stages: "Lalbaug,82\n",
    speakers: "Lalbaug,0,0,,112,18:00,22:00\n",
    buildings: "Sai Sadan,home,200,0\n",
    limits: home_limits,
  )

  stdout = """
    Checked 1 speaker on 1 stage at 1 building.
    As planned, 1 building is over a limit.
    With 1 stage turned down, every limit is met.

    Predicted excesses, in dB:
    Building   Kind  Hours over   Loudest  Level  Limit  Over  Main contributors
    Sai Sadan  home  18:00-22:00  18:00     65.0     55  10.0  Lalbaug 100%

    Proposed reductions, in dB:
    Stage    Down by  From   To  Minimum  Needed for
    Lalbaug       10   112  102       82  Sai Sadan at 18:00

    Remaining excesses: none

    """
  expect run_on(sheets, "plans --step 10") == CommandResult { stdout }
}

test "one stage's last step spares another" with scenarios {
  sheets = sheets_of(
    stages: "Lalbaug,88\nGanesh Galli,84.5\n",
    speakers: "Lalbaug,0,0,,113,18:00,22:00\nGanesh Galli,400,0,,99.5,18:00,22:00\n",
    buildings: "Sai Sadan,home,200,0\n",
    limits: home_limits,
  )

  stdout = """
    Checked 2 speakers on 2 stages at 1 building.
    As planned, 1 building is over a limit.
    With 1 stage turned down, every limit is met.

    Predicted excesses, in dB:
    Building   Kind  Hours over   Loudest  Level  Limit  Over  Main contributors
    Sai Sadan  home  18:00-22:00  18:00     66.2     55  11.2  Lalbaug 96%

    Proposed reductions, in dB:
    Stage    Down by  From  To  Minimum  Needed for
    Lalbaug       15   113  98       88  Sai Sadan at 18:00

    Remaining excesses: none

    """
  expect run_on(sheets, "--step 5 plans") == CommandResult { stdout }
}

test "a step that would pass the minimum ends at it" with scenarios {
  sheets = sheets_of(
    stages: "Lalbaug,101\n",
    speakers: "Lalbaug,0,0,,112,18:00,22:00\n",
    buildings: "Sai Sadan,home,200,0\n",
    limits: home_limits,
  )

  ending = """
    Proposed reductions, in dB:
    Stage    Hours        Down by  From   To  Minimum  Needed for
    Lalbaug  18:00-22:00       11   112  101      101  Sai Sadan at 18:00

    Remaining excesses: none

    Too loud even alone: none

    """
  run = run_on(sheets, "--by-period --step 3 plans")
  expect run.exit_code == 0 and run.stdout.ends_with(ending)
  expect (run_on(sheets, "plans").exit_code, run_on(sheets, "--step 3 plans").exit_code) == (0, 0)
}

test "a short last step meets a limit that the minimum allows" with scenarios {
  sheets = sheets_of(
    stages: "Lalbaug,102\n",
    speakers: "Lalbaug,0,0,,112,18:00,22:00\n",
    buildings: "Sai Sadan,home,200,0\n",
    limits: home_limits,
  )

  stdout = """
    Checked 1 speaker on 1 stage at 1 building.
    As planned, 1 building is over a limit.
    With 1 stage turned down, every limit is met.

    Predicted excesses, in dB:
    Building   Kind  Hours over   Loudest  Level  Limit  Over  Main contributors
    Sai Sadan  home  18:00-22:00  18:00     65.0     55  10.0  Lalbaug 100%

    Proposed reductions, in dB:
    Stage    Down by  From   To  Minimum  Needed for
    Lalbaug       10   112  102      102  Sai Sadan at 18:00

    Remaining excesses: none

    """
  expect run_on(sheets, "--step 3 plans") == CommandResult { stdout }
}

test "a stage that has less than a step to spare comes down by what it has" with scenarios {
  sheets = sheets_of(
    stages: "Lalbaug,103\nGanesh Galli,80\n",
    speakers: "Lalbaug,0,0,,110,18:00,22:00\nGanesh Galli,600,0,,85,18:00,22:00\n",
    buildings: "Sai Sadan,home,250,0\n",
    limits: home_limits,
  )

  stdout = """
    Checked 2 speakers on 2 stages at 1 building.
    As planned, 1 building is over a limit.
    With 1 stage turned down, every limit is met.

    Predicted excesses, in dB:
    Building   Kind  Hours over   Loudest  Level  Limit  Over  Main contributors
    Sai Sadan  home  18:00-22:00  18:00     60.8     55   5.8  Lalbaug 100%

    Proposed reductions, in dB:
    Stage    Down by  From   To  Minimum  Needed for
    Lalbaug        7   110  103      103  Sai Sadan at 18:00

    Remaining excesses: none

    """
  expect run_on(sheets, "--step 10 plans") == CommandResult { stdout }
}

test "in steps, periods that now get the same reduction share a row" with scenarios {
  sheets = sheets_of(
    stages: "Lalbaug,88\n",
    speakers: "Lalbaug,0,0,,112,18:00,23:00\n",
    buildings: "Sai Sadan,home,200,0\n",
    limits: three_limits,
  )

  stdout = """
    Checked 1 speaker on 1 stage at 1 building.
    As planned, 1 building is over a limit.
    With 1 stage turned down, every limit is met.

    Predicted excesses, in dB:
    Building   Kind  Hours over   Loudest  Level  Limit  Over  Main contributors
    Sai Sadan  home  22:00-23:00  22:00     65.0     45  20.0  Lalbaug 100%
    Sai Sadan  home  20:00-22:00  20:00     65.0   53.5  11.5  Lalbaug 100%
    Sai Sadan  home  18:00-20:00  18:00     65.0     55  10.0  Lalbaug 100%

    Proposed reductions, in dB:
    Stage    Hours        Down by  From   To  Minimum  Needed for
    Lalbaug  18:00-22:00       12   112  100       88  Sai Sadan at 18:00
    Lalbaug  22:00-23:00       21   112   91       88  Sai Sadan at 22:00

    Remaining excesses: none

    Too loud even alone: none

    """
  expect run_on(sheets, "--by-period --step 3 plans") == CommandResult { stdout }
}

test "in steps, a period that's too loud even alone is listed to the decibel" with scenarios {
  sheets = sheets_of(
    stages: "Lalbaug,94\n",
    speakers: "Lalbaug,0,0,,112,18:00,23:00\n",
    buildings: "Sai Sadan,home,200,0\n",
    limits: home_limits,
  )

  stdout = """
    Checked 1 speaker on 1 stage at 1 building.
    As planned, 1 building is over a limit.
    With 1 stage turned down, 1 building is over a limit.

    Predicted excesses, in dB:
    Building   Kind  Hours over   Loudest  Level  Limit  Over  Main contributors
    Sai Sadan  home  22:00-23:00  22:00     65.0     45  20.0  Lalbaug 100%
    Sai Sadan  home  18:00-22:00  18:00     65.0     55  10.0  Lalbaug 100%

    Proposed reductions, in dB:
    Stage    Hours        Down by  From   To  Minimum  Needed for
    Lalbaug  18:00-22:00       12   112  100       94  Sai Sadan at 18:00
    Lalbaug  22:00-23:00       18   112   94       94  Sai Sadan at 22:00

    Remaining excesses, in dB:
    Building   Kind  Hours over   Loudest  Level  Limit  Over  Main contributors
    Sai Sadan  home  22:00-23:00  22:00     47.0     45   2.0  Lalbaug 100%

    Too loud even alone, in dB:
    Stage    Hours        From  At most  Minimum  Worst at
    Lalbaug  22:00-23:00   112       92       94  Sai Sadan

    """
  expect run_on(sheets, "--step 6 plans --by-period") == CommandResult { exit_code: 1, stdout }
}

test "a period takes a short step only if whole ones aren't enough" with scenarios {
  sheets = sheets_of(
    stages: "Lalbaug,100.5\n",
    speakers: "Lalbaug,0,0,,112,18:00,23:00\n",
    buildings: "Sai Sadan,home,200,0\n",
    limits: "home,06:00,20:00,56.5\nhome,20:00,22:00,55\nhome,22:00,06:00,45\n",
  )

  stdout = """
    Checked 1 speaker on 1 stage at 1 building.
    As planned, 1 building is over a limit.
    With 1 stage turned down, 1 building is over a limit.

    Predicted excesses, in dB:
    Building   Kind  Hours over   Loudest  Level  Limit  Over  Main contributors
    Sai Sadan  home  22:00-23:00  22:00     65.0     45  20.0  Lalbaug 100%
    Sai Sadan  home  20:00-22:00  20:00     65.0     55  10.0  Lalbaug 100%
    Sai Sadan  home  18:00-20:00  18:00     65.0   56.5   8.5  Lalbaug 100%

    Proposed reductions, in dB:
    Stage    Hours        Down by  From   To  Minimum  Needed for
    Lalbaug  18:00-20:00        9   112  103    100.5  Sai Sadan at 18:00
    Lalbaug  20:00-23:00       11   112  101    100.5  Sai Sadan at 20:00

    Remaining excesses, in dB:
    Building   Kind  Hours over   Loudest  Level  Limit  Over  Main contributors
    Sai Sadan  home  22:00-23:00  22:00     54.0     45   9.0  Lalbaug 100%

    Too loud even alone, in dB:
    Stage    Hours        From  At most  Minimum  Worst at
    Lalbaug  22:00-23:00   112       92    100.5  Sai Sadan

    """
  expect run_on(sheets, "--by-period --step 3 plans") == CommandResult { exit_code: 1, stdout }
}

test "in steps of 1, periods keep their own reductions" with scenarios {
  sheets = sheets_of(
    stages: "Lalbaug,88\n",
    speakers: "Lalbaug,0,0,,112,18:00,23:00\n",
    buildings: "Sai Sadan,home,200,0\n",
    limits: three_limits,
  )

  stdout = """
    Checked 1 speaker on 1 stage at 1 building.
    As planned, 1 building is over a limit.
    With 1 stage turned down, every limit is met.

    Predicted excesses, in dB:
    Building   Kind  Hours over   Loudest  Level  Limit  Over  Main contributors
    Sai Sadan  home  22:00-23:00  22:00     65.0     45  20.0  Lalbaug 100%
    Sai Sadan  home  20:00-22:00  20:00     65.0   53.5  11.5  Lalbaug 100%
    Sai Sadan  home  18:00-20:00  18:00     65.0     55  10.0  Lalbaug 100%

    Proposed reductions, in dB:
    Stage    Hours        Down by  From   To  Minimum  Needed for
    Lalbaug  18:00-20:00       10   112  102       88  Sai Sadan at 18:00
    Lalbaug  20:00-22:00       12   112  100       88  Sai Sadan at 20:00
    Lalbaug  22:00-23:00       20   112   92       88  Sai Sadan at 22:00

    Remaining excesses: none

    Too loud even alone: none

    """
  expect run_on(sheets, "--step 1 --by-period plans") == CommandResult { stdout }
}

test "a step of 1 changes nothing" with scenarios {
  arguments = each("plans", "--by-period plans")
  expect run_on(example(), "--step 1 {arguments}") == run_on(example(), arguments)
}

test "a step that's missing, or isn't a whole number from 1 to 10, is refused" with scenarios {
  value = each("11", "2.5", "0", "-3", "three", "99999999999999999999", "--by-period", "")
  run = run_on(example(), each("--step {value} plans", "plans --step {value}"))
  expect (run.exit_code, run.stdout) == (2, "") and run.stderr.contains("--step")
}

test "the last --step is the one that counts" with scenarios {
  sheets = sheets_of(
    stages: "Lalbaug,40\n",
    speakers: "Lalbaug,0,0,,70,18:00,22:00\n",
    buildings: "Sai Sadan,home,0.5,0\n",
    limits: home_limits,
  )

  stdout = """
    Checked 1 speaker on 1 stage at 1 building.
    As planned, 1 building is over a limit.
    With 1 stage turned down, every limit is met.

    Predicted excesses, in dB:
    Building   Kind  Hours over   Loudest  Level  Limit  Over  Main contributors
    Sai Sadan  home  18:00-22:00  18:00     70.0     55  15.0  Lalbaug 100%

    Proposed reductions, in dB:
    Stage    Down by  From  To  Minimum  Needed for
    Lalbaug       16    70  54       40  Sai Sadan at 18:00

    Remaining excesses: none

    """
  expect run_on(sheets, "--step 10 --step 4 plans") == CommandResult { stdout }
}
