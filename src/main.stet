// gamelan-tune FILE --beat HZ --max-move CENTS --leeway CENTS [--tolerance HZ] [--unison HZ]
//   [--skip INSTRUMENT]...
import cli
import io
import system
import ./beating { Beats }
import ./cents
import ./job { Job, Limits }
import ./readings
import ./refusal { BadReadings }
import ./rows { Row, tone_numbers }
import ./ruler { Hertz }
import ./rules
import ./search
import ./sheet
import ./skipping

type BeatRate = Hertz where 0 < it <= 20_000, "must be above 0 and at most 20000"
type Tolerance = Hertz where 0 <= it, "can't be negative"
type Unison = Hertz where 0 <= it <= 20_000, "must be from 0 to 20000"
type Cents = Decimal(2) where 0 <= it <= 1200, "must be from 0 to 1200"

// Says which keys to raise or lower so that paired instruments beat evenly, with the least filing.
data Options {
  file: cli.File,            // CSV with the columns instrument, key, low_hz and high_hz
  beat: BeatRate,            // how many times a second each pair should beat
  max_move: Cents,           // how far any key may safely move, up or down
  leeway: Cents,             // how much any interval of the scale may change
  tolerance: Tolerance = 0,  // how far a beat may be from --beat and still count as even
  unison: Unison?,           // how far apart keys of one tone may be; needs a tone column
  skip: List<Text>,          // an instrument that isn't on the bench, to leave alone
} where tolerance < beat, "--tolerance must be less than --beat, to keep the low partner lower"

Options is cli.Cli {
  file as "FILE",
  beat as "--beat HZ",
  max_move as "--max-move CENTS",
  leeway as "--leeway CENTS",
  tolerance as "--tolerance HZ",
  unison as "--unison HZ",
  skip as "--skip INSTRUMENT"
}

// The options are in hundredths of a hertz or of a cent, and the limits on cents are in millionths.
spec fn are_as_typed(limits: Limits, options: Options) -> Bool {
  limits.beats.slowest == options.beat.units - options.tolerance.units
    and limits.beats.fastest == options.beat.units + options.tolerance.units
    and limits.max_move == options.max_move.units * 10_000
    and limits.leeway == options.leeway.units * 10_000
    and limits.unison == options.unison?.units
}

// The text is the sheet for the file and the limits that the tuner gave, and all its cents passed
// their check. `compose` requires the best plan for that job, and its claims say what's on the
// sheet.
spec fn is_sheet_for(text: [u8], options: Options) -> Bool {
  any sheet.compose(rows, job, _) returned composed {
    text == composed.text().bytes
      and were_read_from(rows, options)
      and are_as_typed(job.limits, options)
      and job.ruler.is_confirmed()
  }
}

spec fn were_read_from(rows: [Row], options: Options) -> Bool {
  any io.read_text(path, _) returned contents {
    path == options.file.path() and any readings.parse(parsed, with_tones) returned found {
      parsed == contents
        and with_tones == (options.unison is not none)
        and skipping.has_instruments(found, options.skip)
        and skipping.are_marked(rows, found, options.skip)
    }
  }
}

fn Options.limits(self) -> Limits {
  claim are_as_typed(result, self)

  Limits {
    beats: Beats { slowest: (@beat - @tolerance).units, fastest: (@beat + @tolerance).units },
    max_move: @max_move.units * (cents.cent / 100),
    leeway: @leeway.units * (cents.cent / 100),
    unison: @unison?.units,
  }
}

// Prints the sheet, and returns whether every pair on the bench will be in tune.
fn advise(options: Options) -> Bool {
  claim before io.write_stdout(text) { is_sheet_for(text, options) }
  claim if succeeds {
    io.write_stdout returned _ and any sheet.compose(_, job, targets) returned _ {
      result == rules.tunes_the_bench(job, targets)
    }
  }

  measured = readings.parse(io.read_text(options.file.path()), options.unison is not none)
  rows = skipping.skip(measured, options.skip)
  prove were_read_from(rows, options)
  job = Job(rows.map(row => row.pair), tone_numbers(rows), options.limits())
  targets = search.best_targets(job)
  io.write_stdout(sheet.compose(rows, job, targets).text())
  for i, pair in job.pairs {
    if not pair.is_skipped and not targets[i].is_in_tune { return false }
  }

  true
}

fn report_error(message: Str) -> u8 {
  io.report(2, "gamelan-tune: {system.unquoted_line(message)}")
}

fn main() -> u8 {
  // Nothing is printed but the help, or one sheet for the options that were typed.
  claim never uses Stdout except [cli.read, cli.report, io.write_stdout]
  claim io.write_stdout.calls.size <= 1
  claim never uses io.write_stdout except [advise]
  claim before advise(given) {
    any cli.read<Options>(_, _, _, _, _) returned typed { given == typed }
  }

  // Good options always lead to advice, and the exit code follows it.
  claim cli.read<Options>(_, _, _, _, _) called
  claim after cli.read<Options>(_, _, _, _, _) returned _ { advise called }
  claim every advise(_) returned is_in_tune {
    result == if is_in_tune { 0 } else { 1 }
  }

  claim if advise failed _ { result == 2 }

  options = cli.read<Options>("gamelan-tune") catch e { return cli.report(e) }
  is_all_in_tune = advise(options) catch e {
    return match e {
      io.Error(problem) => report_error("{problem}")
      BadReadings(problem) => report_error(problem.message)
      cents.ConversionFailed(_) =>
        report_error("glibc's log2 and exp2 disagree, so there's no advice")
    }
  }

  if is_all_in_tune { 0 } else { 1 }
}
