// speaker-budget [--by-period] [--step N] FOLDER
//
// Reads a festival's plans from the folder, and prints the report.
import cli
import cores
import io
import parallel
import system
import ./alone
import ./excess
import ./festival { Cut, Festival, Step }
import ./input { Sheet, Sheets }
import ./layout { Layout }
import ./periods { Schedule }
import ./plan { propose }
import ./report { ByPeriod, Outcome, Piece }
import ./soundscape { Soundscape }

// Predicts a festival's sound at nearby buildings, and says which stages should turn down.
data Options {
  folder: cli.File,  // holds stages.csv, speakers.csv, buildings.csv and limits.csv
  by_period: Bool,   // give each period of a stage's day its own reduction
  step: Step = 1,    // turn down in steps of N decibels
}

Options is cli.Cli { folder as "FOLDER", step as "--step N" }

fn read_sheet(folder: Path, sheet: Sheet) -> Text {
  sheet.decode(io.read("{folder}/{sheet.file_name()}"))
}

fn read_sheets(folder: Path) -> Sheets {
  Sheets {
    stages: read_sheet(folder, :stages),
    speakers: read_sheet(folder, :speakers),
    buildings: read_sheet(folder, :buildings),
    limits: read_sheet(folder, :limits),
  }
}

// For files this small, starting the other cores would take longer than all of the work.
const one_core_bytes = 4096

fn read_festival(folder: Path) -> Festival {
  sheets = read_sheets(folder)
  if sheets.speakers.size + sheets.buildings.size < one_core_bytes { cores.at_most(1) }
  input.parse(sheets)
}

fn assess(festival: Festival, step: Step) -> Outcome {
  claim every index, stage in festival.stages { stage.allows(result.plan.cuts[index]) }
  claim every index, cut in result.plan.cuts {
    cut % step == 0 or festival.stages[index].allows_none_deeper(cut)
  }

  claim if result.plan.can_meet_limits { result.remaining.ledger.excesses().size == 0 }

  (layout, soundscape) = parallel.both_complete(
    () => Layout(festival.buildings),
    () => Soundscape(festival.stages, festival.limits),
  )
  plan = propose(festival, Schedule.whole_days(festival), layout, step)

  // What remains is measured afresh, so a fault in the planner can't hide an excess.
  no_cuts = festival.stages.map(_ => Cut(0))
  var found = excess.find(festival, layout, soundscape, [no_cuts[..], plan.cuts[..]])
  outcome = Outcome { predicted: found.remove(0), remaining: found.remove(0), plan }
  if falls_short(outcome) { panic("the planner met every limit, so no excess remains") }
  outcome
}

fn assess_by_period(festival: Festival, step: Step) -> Outcome {
  claim result.by_period is some(ByPeriod { schedule, .. })
    and every index, period in schedule.periods {
      period.allows(festival.stages, result.plan.cuts[index])
    }

  claim result.by_period is some(ByPeriod { schedule, .. })
    and every index, cut in result.plan.cuts {
      cut % step == 0 or every other: Cut {
        if schedule.periods[index].allows(festival.stages, other) { other <= cut }
      }
    }

  claim if result.plan.can_meet_limits { result.remaining.ledger.excesses().size == 0 }

  schedule = Schedule.by_period(festival)
  (layout, soundscape) = parallel.both_complete(
    () => Layout(festival.buildings),
    () => Soundscape(schedule.acts, festival.limits),
  )
  needs = alone.needs(festival, schedule, layout, soundscape)
  likely = needs.filter_map(need => need?.worst_at)
  plan = propose(festival, schedule, layout, step, likely)
  remaining = excess.find(festival, layout, soundscape, [plan.cuts[..]]).remove(0)

  // The periods add the speakers in another order, which could swap two nearly equal excesses.
  no_cuts = festival.stages.map(_ => Cut(0))
  predicted = excess.find(festival, layout, Soundscape(festival.stages, festival.limits), [
    no_cuts[..],
  ]).remove(0)
  outcome = Outcome { predicted, plan, remaining, by_period: ByPeriod { schedule, needs } }
  if falls_short(outcome) { panic("the planner met every limit, so no excess remains") }
  outcome
}

// This would mean that the screen had dropped a building that matters.
fn falls_short(outcome: Outcome) -> Bool {
  outcome.plan.can_meet_limits and not outcome.remaining.ledger.is_empty()
}

// The other cores make the next pieces while one is being written.
fn print(pieces: [Piece]) {
  _ = cores.fold(
    pieces,
    :in_order,
    (),
    piece => piece.bytes(),
    (edit _, take bytes) => io.write_stdout(bytes),
  )
}

fn stop(exit_code: u8, message: Str) -> u8 {
  io.report(exit_code, "speaker-budget: {system.unquoted_line(message)}")
}

// In `--step FOLDER`, the folder is taken for the step, and then seems to be what's missing.
fn refuse_options(e: cli.Error) -> u8 {
  if e.reason is :too_few and Env.args().any(arg => arg == "--step") {
    return stop(2, "expected a whole number after --step, and a FOLDER (see --help)")
  }

  cli.report(e)
}

fn main() -> u8 {
  options = cli.read<Options>("speaker-budget") catch e { return refuse_options(e) }
  festival = read_festival(options.folder.path()) catch e { return stop(2, "{e}") }

  outcome = if options.by_period {
    assess_by_period(festival, options.step)
  } else {
    assess(festival, options.step)
  }

  report.with_pieces(festival, outcome, pieces => print(pieces)) catch e {
    return stop(3, "the report is incomplete: {e}")
  }

  if outcome.remaining.ledger.is_empty() { 0 } else { 1 }
}
