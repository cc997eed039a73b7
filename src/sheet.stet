// Writes the bench sheet.
import unicode
import ./advice { Verdict }
import ./beating { Target, filing_for, left_out_target }
import ./cents { Microcents }
import ./filing
import ./job { Job, Limits }
import ./names { printable }
import ./rows { Row, has_distinct_names, has_no_dittos }
import ./ruler { Centihertz, Hertz, Reading }
import ./rules
import ./search
import ./sheet_rules

part proofs/sheet

type Cents = Decimal(2)

data Entry { row: Row, target: Target, verdict: Verdict }

// What a sheet says, before it's laid out. Each table is its lines, and each line is its cells.
pub data Sheet {
  heading: Text,
  skipped: List<Text>,  // the instruments that the heading's last line names
  crossed: List<List<Text>>,
  to_file: List<List<Text>>,
  left_out: List<List<Text>>,
  already_even: List<List<Text>>,
  shared_tones: List<List<Text>>,
  summary: Text,
}

fn hertz(pitch: Centihertz) -> Text { Hertz.units(pitch).text() }

// This rounds toward zero, so that a figure within a limit is never printed as over it.
fn in_cents(interval: Microcents) -> Text { Cents.units(interval / (cents.cent / 100)).text() }

fn grams(nanograms: F64) -> Text { (nanograms / 1.0e9).to_fixed(3) }

fn heading(limits: Limits) -> Text {
  beats = limits.beats
  var rate = hertz(beats.slowest)
  if beats.fastest != beats.slowest { rate += " to {hertz(beats.fastest)}" }
  var text = """
    BENCH SHEET
    Beat wanted: {rate} Hz
    A key may move {in_cents(limits.max_move)} cents, and an interval may change {in_cents(limits.leeway)}.

    """
  if limits.unison is some(unison) {
    text += "Keys of one tone may differ by {hertz(unison)} Hz.\n"
  }

  text
}

fn skipped_instruments(rows: [Row]) -> List<Text> {
  claim sheet_rules.names_skipped(result, rows)

  var names = List<Text>(), named = Set<Text>()
  for i, row in rows {
    invariant names == sheet_rules.first_spellings(rows, i)
    invariant every done in rows[..i] {
      if done.pair.is_skipped { named.has(done.instrument_key()) }
    }

    invariant every key in named {
      any done in rows[..i] {
        done.pair.is_skipped and done.instrument_key() == key and names.has(done.instrument)
      }
    }

    if row.pair.is_skipped and not named.has(row.instrument_key()) {
      named.add(row.instrument_key())
      names.push(row.instrument)
    }
  }

  names
}

table why_filed(verdict: Verdict) -> Text {
  :moved_for_scale => "keeps the scale"
  :moved_for_tone  => "matches its tone"
  else             => ""
}

fn instruction(job: Job, entry: Entry, partner: Str, from: Reading, to: Centihertz) -> List<Text> {
  require from != to
  claim sheet_rules.names_key(result, entry.row, partner)
  claim sheet_rules.gives_move(result, job, from, to) and ends_instruction(result, entry)

  shift = job.ruler.shift(from, to)
  (action, sign) = if to > from { ("RAISE", "+") } else { ("LOWER", "-") }
  [
    entry.row.instrument,
    entry.row.key,
    partner,
    action,
    hertz(from),
    hertz(to),
    "{sign}{in_cents(shift.abs())}",
    grams(F64(filing.estimate(from, to))),
    "{hertz(entry.row.pair.beat())} -> {hertz(entry.target.beat())}",
    why_filed(entry.verdict),
  ]
}

fn keys_to_file(job: Job, entries: [Entry]) -> List<List<Text>> {
  proved require are_distinct(entries)
  claim lists_moves_up_to(result, job, entries, entries.size)

  var lines = List<List<Text>>()
  for i, entry in entries {
    invariant lists_moves_up_to(lines, job, entries, i)

    (pair, target) = (entry.row.pair, entry.target)
    if target.low != pair.low {
      lines.push(instruction(job, entry, "low", pair.low, target.low))
    }

    if target.high != pair.high {
      lines.push(instruction(job, entry, "high", pair.high, target.high))
    }
  }

  lines
}

// A table with a line for each pair that `is_listed`. Its last cell is the `note`, which may be
// empty.
fn list_pairs(
  entries: [Entry],
  is_listed: fn(Entry) -> Bool,
  note: fn(Entry) -> Text,
) -> List<List<Text>> {
  proved require are_distinct(entries)
  claim every entry in entries {
    sheet_rules.lines_for(result, entry.row) == sheet_rules.once_if(is_listed(entry))
  }

  claim every line in result {
    any entry in entries { is_listed(entry) and is_line_for(line, entry, note(entry)) }
  }

  var lines = List<List<Text>>()
  for i, entry in entries {
    invariant every j, other in entries {
      sheet_rules.lines_for(lines, other.row) == sheet_rules.once_if(j < i and is_listed(other))
    }

    if not is_listed(entry) { continue }
    Row { instrument, key, pair, tone_name: _ } = entry.row
    beat = hertz(pair.beat())
    lines.push([instrument, key, hertz(pair.low), hertz(pair.high), beat, note(entry)])
  }

  lines
}

fn is_crossed(entry: Entry) -> Bool {
  pair = entry.row.pair
  pair.low > pair.high and not pair.is_skipped
}

fn cannot_be_fixed(entry: Entry) -> Bool {
  entry.verdict is :out_of_reach | :unmatchable | :held_by_scale
}

table why_left_alone(verdict: Verdict) -> Text {
  :out_of_reach                       => "its keys may not move far enough"
  :unmatchable                        => "it can't be matched to its tone"
  :held_by_scale                      => "fixing it as well would bend the scale too far"
  :already_even or :fixed or :skipped => ""
  :moved_for_scale or :moved_for_tone => ""
}

fn pitch_range(pitches: [Centihertz]) -> Text {
  if pitches.min() is some(lowest) and pitches.max() is some(highest) {
    "{hertz(lowest)} to {hertz(highest)}"
  } else {
    "-"
  }
}

fn shared_tones(rows: [Row], job: Job, targets: [Target]) -> List<List<Text>> {
  var lines = List<List<Text>>()
  for i, row in rows {
    group = job.group_of(i)
    if row.tone_name is some(tone_name) and group.size > 1 and group[0] == i {
      in_tune = group.map(index => targets[index]).filter(target => target.is_in_tune)
      lines.push([
        tone_name.spelling,
        "{in_tune.size} of {group.size}",
        pitch_range(in_tune.map(target => target.low)),
        pitch_range(in_tune.map(target => target.high)),
      ])
    }
  }

  lines
}

fn summary(job: Job, entries: [Entry], targets: [Target]) -> Text {
  in_tune = targets.count(target => target.is_in_tune)
  on_bench = job.pairs.count(pair => not pair.is_skipped)
  aim = if job.limits.unison is none { "beat evenly" } else { "beat evenly and match" }
  var nanograms = 0.0
  for entry in entries { nanograms += F64(filing_for(entry.row.pair, entry.target)) }
  (low_change, high_change) = search.interval_changes(job, targets)
  """

    Pairs that will {aim}: {in_tune} of {on_bench}
    Bronze to file off: about {grams(nanograms)} g
    Largest change to an interval: {in_cents(max(low_change, high_change))} cents

    """
}

fn entries_for(rows: [Row], job: Job, targets: [Target]) -> List<Entry> {
  require rows.size == job.pairs.size == targets.size
  proved require rules.is_best(job, targets)
  claim are_entries_for(result, rows, job, targets)

  var entries = List<Entry>()
  for i, row in rows {
    entries.push(Entry { row, target: targets[i], verdict: advice.verdict(job, targets, i) })
  }

  entries
}

pub fn compose(rows: [Row], job: Job, targets: [Target]) -> Sheet {
  require rows.size == job.pairs.size == targets.size
  proved require has_distinct_names(rows) and sheet_rules.is_job_for(job, rows)
  proved require has_no_dittos(rows)
  proved require rules.is_best(job, targets)
  claim sheet_rules.lists_moves(result.to_file, rows, job, targets)
  claim sheet_rules.lists_left_out(result.left_out, rows, job, targets)
  claim sheet_rules.lists_even(result.already_even, rows, job, targets)
  claim sheet_rules.lists_crossed(result.crossed, rows)
  claim sheet_rules.names_skipped(result.skipped, rows)

  // The tuner is never told both to file a pair and to leave it alone, and no pair on the bench is
  // forgotten. A skipped pair is in no table, so it's never filed.
  claim every row in rows {
    left_alone =
      sheet_rules.lines_for(result.left_out, row) + sheet_rules.lines_for(result.already_even, row)
    is_filed = result.to_file.any(line => sheet_rules.names_pair(line, row))
    if row.pair.is_skipped {
      not is_filed and left_alone == 0 and sheet_rules.lines_for(result.crossed, row) == 0
    } else {
      left_alone == if is_filed { 0 } else { 1 }
    }
  }

  entries = entries_for(rows, job, targets)
  Sheet {
    heading: heading(job.limits),
    skipped: skipped_instruments(rows),
    crossed: list_pairs(entries, is_crossed, _ => "low is above high: were they swapped?"),
    to_file: keys_to_file(job, entries),
    left_out: list_pairs(entries, cannot_be_fixed, entry => why_left_alone(entry.verdict)),
    already_even: list_pairs(entries, entry => entry.verdict is :already_even, _ => ""),
    shared_tones: shared_tones(rows, job, targets),
    summary: summary(job, entries, targets),
  }
}

const key_columns: List<(Text, unicode.Align)> = [
  ("Instrument", :left),
  ("Key", :left),
  ("Partner", :left),
  ("Do", :left),
  ("From Hz", :right),
  ("To Hz", :right),
  ("Cents", :right),
  ("Grams", :right),
  ("Beat Hz", :right),
]

const pair_columns: List<(Text, unicode.Align)> = [
  ("Instrument", :left),
  ("Key", :left),
  ("Low Hz", :right),
  ("High Hz", :right),
  ("Beat Hz", :right),
]

const tone_columns: List<(Text, unicode.Align)> = [
  ("Tone", :left),
  ("In tune", :right),
  ("Low Hz", :right),
  ("High Hz", :right),
]

// A titled table, or nothing if it has no rows.
fn section(title: Str, columns: [(Text, unicode.Align)], rows: [List<Text>]) -> Text {
  if rows.is_empty() { return "" }
  var lines: List<List<Text>> = [columns.map(((name, _)) => name)]
  for cells in rows { lines.push(cells.map(cell => printable(cell))) }
  "\n{title}\n" + unicode.format_table(lines, columns.map(((_, align)) => align))
}

fn skipped_line(instruments: [Text]) -> Text {
  if instruments.is_empty() { return "" }
  "Skipped, so leave alone: {printable(instruments.join(", "))}\n"
}

pub fn Sheet.text(self) -> Text {
  @heading
    + skipped_line(@skipped)
    + section("MEASURE AGAIN BEFORE YOU FILE", pair_columns, @crossed)
    + section("TO FILE (raise at the ends, lower under the middle)", key_columns, @to_file)
    + section("CAN'T BE FIXED WITHIN YOUR LIMITS: LEAVE ALONE", pair_columns, @left_out)
    + section("ALREADY EVEN: LEAVE ALONE", pair_columns, @already_even)
    + section("SHARED TONES AFTER FILING", tone_columns, @shared_tones)
    + @summary
}
