// speaker-budget [--by-period] [--step N] FOLDER
//
// Reads a festival's plans from the folder, and prints the report.
import cli
import cores
import io
import system
import ./assessment { Planning, assess }
import ./festival { Festival, Step }
import ./input { Sheets }
import ./report { Piece }
import ./sheet { Sheet }

// Predicts a festival's sound at nearby buildings, and says which stages should turn down.
data Options {
  folder: cli.File,  // holds stages.csv, speakers.csv, buildings.csv and limits.csv
  by_period: Bool,   // give each period of a stage's day its own reduction
  step: Step = 1,    // turn down in steps of N decibels
}

Options is cli.Cli { folder as "FOLDER", step as "--step N" }

fn read_sheet(folder: Path, sheet: Sheet) -> Text {
  sheet.decode(io.read("{folder}/{sheet.file_name()}"))
}

fn read_sheets(folder: Path) -> Sheets {
  Sheets {
    stages: read_sheet(folder, :stages),
    speakers: read_sheet(folder, :speakers),
    buildings: read_sheet(folder, :buildings),
    limits: read_sheet(folder, :limits),
  }
}

// For files this small, starting the other cores would take longer than all of the work.
const one_core_bytes = 4096

fn read_festival(folder: Path) -> Festival {
  sheets = read_sheets(folder)
  if sheets.speakers.size + sheets.buildings.size < one_core_bytes { cores.at_most(1) }
  input.parse(sheets)
}

// The other cores make the next pieces while one is being written.
fn print(pieces: [Piece]) {
  _ = cores.fold(
    pieces,
    :in_order,
    (),
    piece => piece.bytes(),
    (edit _, take bytes) => io.write_stdout(bytes),
  )
}

fn stop(exit_code: u8, message: Str) -> u8 {
  io.report(exit_code, "speaker-budget: {system.unquoted_line(message)}")
}

// In `--step FOLDER`, the folder is taken for the step, and then seems to be what's missing.
fn refuse_options(e: cli.Error) -> u8 {
  if e.reason is :too_few and Env.args().any(arg => arg == "--step") {
    return stop(2, "expected a whole number after --step, and a FOLDER (see --help)")
  }

  cli.report(e)
}

fn main() -> u8 {
  options = cli.read<Options>("speaker-budget") catch e { return refuse_options(e) }
  festival = read_festival(options.folder.path()) catch e { return stop(2, "{e}") }

  planning: Planning = if options.by_period { :by_period } else { :whole_days }
  outcome = assess(festival, planning, options.step)

  report.with_pieces(festival, outcome, pieces => print(pieces)) catch e {
    return stop(3, "the report is incomplete: {e}")
  }

  if outcome.remaining.ledger.is_empty() { 0 } else { 1 }
}
