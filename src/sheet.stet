// Writes the bench sheet.
import unicode
import ./advice { Verdict }
import ./beating { Target, as_measured, filing_for }
import ./cents { Microcents }
import ./filing
import ./job { Job, Limits }
import ./readings { Hertz, Row }
import ./ruler { Centihertz, Reading }
import ./rules
import ./search

type Cents = Decimal(2)

data Entry { row: Row, target: Target, verdict: Verdict }

fn hertz(pitch: Centihertz) -> Text { Hertz.units(pitch).text() }

// This rounds toward zero, so that a figure within a limit is never printed as over it.
fn in_cents(interval: Microcents) -> Text { Cents.units(interval / (cents.cent / 100)).text() }

fn grams(nanograms: F64) -> Text { (nanograms / 1.0e9).to_fixed(3) }

fn heading(limits: Limits) -> Text {
  beats = limits.beats
  var rate = hertz(beats.slowest)
  if beats.fastest != beats.slowest { rate += " to {hertz(beats.fastest)}" }
  """
    BENCH SHEET
    Beat wanted: {rate} Hz
    A key may move {in_cents(limits.max_move)} cents, and an interval may change {in_cents(limits.leeway)}.

    """
}

// A titled table, or nothing if it has no rows.
fn section(title: Str, columns: [(Str, unicode.Align)], rows: [List<Text>]) -> Text {
  if rows.is_empty() { return "" }
  var lines: List<List<Text>> = [columns.map(((name, _)) => "{name}")]
  lines.extend(rows)
  "\n{title}\n" + unicode.format_table(lines, columns.map(((_, align)) => align))
}

fn instruction(job: Job, entry: Entry, partner: Str, from: Reading, to: Centihertz) -> List<Text> {
  shift = job.ruler.shift(from, to)
  (action, sign) = if to > from { ("RAISE", "+") } else { ("LOWER", "-") }
  [
    entry.row.instrument,
    entry.row.key,
    partner,
    action,
    hertz(from),
    hertz(to),
    "{sign}{in_cents(shift.abs())}",
    grams(F64(filing.estimate(from, to))),
    "{hertz(as_measured(entry.row.pair).beat())} -> {hertz(entry.target.beat())}",
    if entry.verdict is :moved_for_scale { "keeps the scale" } else { "" },
  ]
}

fn keys_to_file(job: Job, entries: [Entry]) -> Text {
  var rows = List<List<Text>>()
  for entry in entries {
    (pair, target) = (entry.row.pair, entry.target)
    if target.low != pair.low {
      rows.push(instruction(job, entry, "low", pair.low, target.low))
    }

    if target.high != pair.high {
      rows.push(instruction(job, entry, "high", pair.high, target.high))
    }
  }

  section(
    "TO FILE (raise at the ends, lower under the middle)",
    [
      ("Instrument", :left),
      ("Key", :left),
      ("Partner", :left),
      ("Do", :left),
      ("From Hz", :right),
      ("To Hz", :right),
      ("Cents", :right),
      ("Grams", :right),
      ("Beat Hz", :right),
    ],
    rows,
  )
}

// Lists the pairs for which `note` has something to say.
fn pairs_noted(title: Str, entries: [Entry], note: fn(Entry) -> Text?) -> Text {
  var rows = List<List<Text>>()
  for entry in entries {
    text = note(entry) else continue
    Row { instrument, key, pair } = entry.row
    beat = as_measured(pair).beat()
    rows.push([instrument, key, hertz(pair.low), hertz(pair.high), hertz(beat), text])
  }

  section(
    title,
    [
      ("Instrument", :left),
      ("Key", :left),
      ("Low Hz", :right),
      ("High Hz", :right),
      ("Beat Hz", :right),
    ],
    rows,
  )
}

fn crossing_warning(entry: Entry) -> Text? {
  if entry.row.pair.low > entry.row.pair.high {
    "low is above high: were they swapped?"
  } else {
    none
  }
}

table why_left_alone(verdict: Verdict) -> Text? {
  :out_of_reach                               => "its keys may not move far enough"
  :held_by_scale                              => "fixing it as well would bend the scale too far"
  :already_even or :fixed or :moved_for_scale => none
}

fn summary(job: Job, entries: [Entry], targets: [Target]) -> Text {
  uneven = entries.count(entry => entry.verdict.is_left_uneven())
  var nanograms = 0.0
  for entry in entries { nanograms += F64(filing_for(entry.row.pair, entry.target)) }
  (low_change, high_change) = search.interval_changes(job, targets)
  """

    Pairs that will beat evenly: {entries.size - uneven} of {entries.size}
    Bronze to file off: about {grams(nanograms)} g
    Largest change to an interval: {in_cents(max(low_change, high_change))} cents

    """
}

pub fn write(rows: [Row], job: Job, targets: [Target]) -> Text {
  require rows.size == job.pairs.size == targets.size
  proved require rules.is_best(job, targets)

  entries = List.filled_by(rows.size, i => {
    Entry { row: rows[i], target: targets[i], verdict: advice.verdict(job, targets, i) }
  })

  var sheet = heading(job.limits)
  sheet += pairs_noted("MEASURE AGAIN BEFORE YOU FILE", entries, crossing_warning)
  sheet += keys_to_file(job, entries)
  sheet += pairs_noted("CAN'T BE FIXED WITHIN YOUR LIMITS: LEAVE ALONE", entries, entry => {
    why_left_alone(entry.verdict)
  })

  sheet += pairs_noted("ALREADY EVEN: LEAVE ALONE", entries, entry => {
    if entry.verdict is :already_even { "" } else { none }
  })

  sheet + summary(job, entries, targets)
}
