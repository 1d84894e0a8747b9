// Tests the lines that name hours with no limit.
import server/scenarios { CommandResult }
import ../main { home_limits, run_on, sheets_of }

test "hours that a forgotten limit leaves unchecked are named" with scenarios {
  sheets = sheets_of(
    stages: "Lalbaug,90\n",
    speakers: "Lalbaug,0,0,,112,22:00,02:00\n",
    buildings: "Sai Sadan,home,20,0\n",
    limits: "home,06:00,22:00,55\n",
  )

  stdout = """
    Checked 1 speaker on 1 stage at 1 building.
    As planned, every limit is met.
    With 0 stages turned down, every limit is met.
    No home limit covers 22:00-02:00, when speakers play.

    Predicted excesses: none

    Proposed reductions: none

    Remaining excesses: none

    """
  expect run_on(sheets, "plans") == CommandResult { stdout }
}

test "each kind's unchecked hours get a line, and change neither the plan nor the exit code"
    with scenarios {
  sheets = sheets_of(
    stages: "Lalbaug,85\n",
    speakers: "Lalbaug,0,0,,90,06:00,08:00\nLalbaug,0,0,,112,19:00,24:00\n",
    buildings: "Ward Hospital,hospital,1000,0\nMunicipal School,school,0,300\nSai Sadan,home,200,0\n",
    limits: "hospital,06:00,23:00,50\nschool,07:00,18:00,50\n{home_limits}",
  )

  stdout = """
    Checked 2 speakers on 1 stage at 3 buildings.
    As planned, 1 building is over a limit.
    With 1 stage turned down, every limit is met.
    No school limit covers 06:00-07:00,19:00-24:00, when speakers play.
    No hospital limit covers 23:00-24:00, when speakers play.

    Predicted excesses, in dB:
    Building   Kind  Hours over   Loudest  Level  Limit  Over  Main contributors
    Sai Sadan  home  22:00-24:00  22:00     65.0     45  20.0  Lalbaug 100%
    Sai Sadan  home  19:00-22:00  19:00     65.0     55  10.0  Lalbaug 100%

    Proposed reductions, in dB:
    Stage    Hours        Down by  From   To  Minimum  Needed for
    Lalbaug  19:00-22:00       10   112  102       85  Sai Sadan at 19:00
    Lalbaug  22:00-24:00       20   112   92       85  Sai Sadan at 22:00

    Remaining excesses: none

    Too loud even alone: none

    """
  expect run_on(sheets, "--by-period plans") == CommandResult { stdout }
}
