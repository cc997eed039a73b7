// gamelan-tune FILE --beat HZ --max-move CENTS --leeway CENTS [--tolerance HZ]
import cli
import io
import system
import ./beating { Beats }
import ./cents
import ./job { Job, Limits }
import ./readings { Hertz }
import ./search
import ./sheet

type BeatRate = Hertz where 0 < it <= 20_000, "must be above 0 and at most 20000"
type Tolerance = Hertz where 0 <= it, "can't be negative"
type Cents = Decimal(2) where 0 <= it <= 1200, "must be from 0 to 1200"

// Says which keys to raise or lower so that paired instruments beat evenly, with the least filing.
data Options {
  file: cli.File,            // CSV with the columns instrument, key, low_hz and high_hz
  beat: BeatRate,            // how many times a second each pair should beat
  max_move: Cents,           // how far any key may safely move, up or down
  leeway: Cents,             // how much any interval of the scale may change
  tolerance: Tolerance = 0,  // how far a beat may be from --beat and still count as even
} where tolerance < beat, "--tolerance must be less than --beat, to keep the low partner lower"

Options is cli.Cli {
  file as "FILE",
  beat as "--beat HZ",
  max_move as "--max-move CENTS",
  leeway as "--leeway CENTS",
  tolerance as "--tolerance HZ"
}

fn Options.limits(self) -> Limits {
  Limits {
    beats: Beats { slowest: (@beat - @tolerance).units, fastest: (@beat + @tolerance).units },
    max_move: @max_move.units * (cents.cent / 100),
    leeway: @leeway.units * (cents.cent / 100),
  }
}

// Prints the sheet, and returns whether every pair will be even.
fn advise(options: Options) -> Bool {
  rows = readings.parse(io.read_text(options.file.path()))
  job = Job(rows.map(row => row.pair), options.limits())
  targets = search.best_targets(job)
  io.write_stdout(sheet.compose(rows, job, targets).text())
  targets.all(target => job.limits.beats.has(target.beat()))
}

fn report_error(message: Str) -> u8 {
  io.report(2, "gamelan-tune: {system.unquoted_line(message)}")
}

fn main() -> u8 {
  options = cli.read<Options>("gamelan-tune") catch e { return cli.report(e) }
  is_all_even = advise(options) catch e {
    return match e {
      io.Error(problem) => report_error("{problem}")
      readings.BadReadings(problem) => report_error(problem.message)
      cents.ConversionFailed(_) =>
        report_error("glibc's log2 and exp2 disagree, so there's no advice")
    }
  }

  if is_all_even { 0 } else { 1 }
}
