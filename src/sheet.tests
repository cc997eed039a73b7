import ./beating { Beats }
import ./cents { cent }
import ./matching { Unison }
import ./readings
import ./rows { tone_numbers }
import ./skipping

fn sheet_for(
  lines: Str,
  max_move: Int,
  leeway: Int,
  unison: Unison? = none,
  skip: [Text] = [],
) -> Text {
  tone_column = if unison is none { "" } else { ",tone" }
  parsed = readings.parse("instrument,key,low_hz,high_hz{tone_column}\n{lines}", unison is not none)
  rows = skipping.skip(parsed, skip)
  beats = Beats { slowest: 700, fastest: 700 }
  limits = Limits { beats, max_move: max_move * cent, leeway: leeway * cent, unison }
  job = Job(rows.map(row => row.pair), tone_numbers(rows), limits)
  compose(rows, job, search.best_targets(job)).text()
}

test "a sheet with every section" {
  lines = """
    jublag,ding,280,287
    jublag,dong,300,305.5
    jublag,deng,330,341
    jublag,dung,410,430
    kantilan,dang,1801,1800
    """
  expect sheet_for(lines, 20, 5) == """
    BENCH SHEET
    Beat wanted: 7.00 Hz
    A key may move 20.00 cents, and an interval may change 5.00.

    MEASURE AGAIN BEFORE YOU FILE
    Instrument  Key    Low Hz  High Hz  Beat Hz
    kantilan    dang  1801.00  1800.00    -1.00  low is above high: were they swapped?

    TO FILE (raise at the ends, lower under the middle)
    Instrument  Key   Partner  Do     From Hz    To Hz  Cents  Grams        Beat Hz
    jublag      dong  low      LOWER   300.00   299.14  -4.96  0.956   5.50 -> 7.00
    jublag      dong  high     RAISE   305.50   306.14  +3.62  1.029   5.50 -> 7.00
    kantilan    dang  low      LOWER  1801.00  1795.81  -4.99  0.160  -1.00 -> 7.00
    kantilan    dang  high     RAISE  1800.00  1802.81  +2.70  0.130  -1.00 -> 7.00

    CAN'T BE FIXED WITHIN YOUR LIMITS: LEAVE ALONE
    Instrument  Key   Low Hz  High Hz  Beat Hz
    jublag      deng  330.00   341.00    11.00  fixing it as well would bend the scale too far
    jublag      dung  410.00   430.00    20.00  its keys may not move far enough

    ALREADY EVEN: LEAVE ALONE
    Instrument  Key   Low Hz  High Hz  Beat Hz
    jublag      ding  280.00   287.00     7.00

    Pairs that will beat evenly: 3 of 5
    Bronze to file off: about 2.274 g
    Largest change to an interval: 4.99 cents

    """
}

test "an even gamelan's sheet has nothing to file" {
  sheet = sheet_for("jublag,ding,280,287", 20, 5)
  expect not sheet.contains("TO FILE") and sheet.contains("about 0.000 g")
}

test "a good pair that's filed for the scale's sake is pointed out" {
  // The heavy pair needs 17 cents. It's cheaper to lower the light pair with it than to raise it.
  sheet = sheet_for("jegogan,ding,140,145.6\nkantilan,ding,2000,2007", 20, 10)
  noted = sheet.lines().filter(line => line.ends_with("7.00 -> 7.00  keeps the scale"))
  expect noted.size == 2 and noted.all(line => line.starts_with("kantilan"))
}

test "a name can't break the sheet's lines or drive the terminal" {
  sheet = sheet_for("\"jub\nlag\",\u{1b}[2Jding,280,286", 20, 5)
  expect sheet.contains("jub lag") and not sheet.contains("\u{1b}")
}

// Each kind of name has `gap` inside it, in the heading and in every table.
fn sheet_with_gap(gap: Str) -> Text {
  lines = """
    "a{gap}a",1,280,287,
    "b{gap}b","1{gap}1",300,306,"t{gap}t"
    "c{gap}c","1{gap}1",299,306,"t{gap}t"
    "c{gap}c","2{gap}2",350,330,
    """
  sheet_for(lines, 20, 10, unison: 50, skip: ["a{gap}a"])
}

test "each tab or line break in a name shows as one space" {
  gap = each("\t", "\n", "\r", "\r\n", "\u{b}", "\u{c}", "\u{85}", "\u{2028}", "\u{2029}")
  expect sheet_with_gap(gap) == sheet_with_gap(" ")
  expect sheet_with_gap("{gap} {gap}\r\n") == sheet_with_gap("    ")
}

test "direction marks in a name are left out" {
  plain = sheet_with_gap("")
  embeddings = "\u{202a}\u{202b}\u{202c}\u{202d}\u{202e}"
  for mark in "\u{61c}\u{200e}\u{200f}{embeddings}\u{2066}\u{2067}\u{2068}\u{2069}".chars {
    expect sheet_with_gap("{mark}") == plain
  }
}

test "another control character shows as U+FFFD, and another space as itself" {
  (typed, shown) = each(
    ("\u{0}", "\u{fffd}"),
    ("\u{1c}", "\u{fffd}"),
    ("\u{9b}", "\u{fffd}"),
    ("\u{a0}\u{200d}", "\u{a0}\u{200d}"),
  )

  expect sheet_with_gap(typed) == sheet_with_gap("#").replace("#", shown)
}

test "a good pair that's filed for its tone's sake is pointed out" {
  sheet = sheet_for("ugal,dong,300,307,dong\njublag,dong,301,308,dong", 20, 10, unison: 50)
  noted = sheet.lines().filter(line => line.ends_with("7.00 -> 7.00  matches its tone"))
  expect noted.size == 2 and noted.all(line => line.starts_with("jublag"))
}

test "the scale is blamed if the rest of the tone could safely move to meet a pair" {
  // The low keys are 28.6 cents apart, so each has to go halfway.
  lines = "ugal,dong,300,307,dong\njublag,dong,305,312,dong"
  expect sheet_for(lines, 15, 5, unison: 0)
    .contains("312.00     7.00  fixing it as well would bend")
  expect sheet_for(lines, 14, 5, unison: 0).contains("312.00     7.00  it can't be matched")
}

test "a pair needn't match the others that are left out of its tone" {
  sheet = sheet_for("a,1,300,307,dong\nb,1,305,312,dong\nc,1,295,302,dong", 20, 5, unison: 0)
  expect sheet.count("would bend the scale too far") == 2
}

test "a skipped pair is in no table or count, whatever its state" {
  skipped = each("280,287", "280,286", "280,300", "287,280")
  expect sheet_for("ugal,ding,{skipped}\njublag,dong,300,307", 20, 5, skip: ["ugal"]) == """
    BENCH SHEET
    Beat wanted: 7.00 Hz
    A key may move 20.00 cents, and an interval may change 5.00.
    Skipped, so leave alone: ugal

    ALREADY EVEN: LEAVE ALONE
    Instrument  Key   Low Hz  High Hz  Beat Hz
    jublag      dong  300.00   307.00     7.00

    Pairs that will beat evenly: 1 of 1
    Bronze to file off: about 0.000 g
    Largest change to an interval: 0.00 cents

    """
}

test "skipped instruments are named once, ordered and spelled as they first appear" {
  lines = "Ugal,1,280,287\njublag,1,280,287\nkantilan  B,1,280,287\nugal,2,300,307"
  expect sheet_for(lines, 20, 5, skip: ["KANTILAN b", "ugal", "UGAL"]).lines()[3]
    == "Skipped, so leave alone: Ugal, kantilan  B"
}

test "a skipped name can't break the heading or drive the terminal" {
  name = "u\ngal\u{1b}[2J"
  expect sheet_for("\"{name}\",1,280,287\njublag,1,280,287", 20, 5, skip: [name]).lines()[3]
    == "Skipped, so leave alone: u gal\u{fffd}[2J"
}

test "the scale that's blamed, and the largest change, include a skipped instrument" {
  lines = "ugal,ding,280,287\njublag,dong,300,306"
  expect sheet_for(lines, 20, 2, skip: ["ugal"]).contains("6.00  fixing it as well would bend")
  expect sheet_for(lines, 20, 10, skip: ["ugal"]).ends_with("interval: 5.78 cents\n")
}

test "a tone isn't shared with a skipped pair" {
  sheet = sheet_for("ugal,1,301,308,dong\njublag,1,300,307,dong", 20, 10, unison: 0, skip: ["ugal"])
  expect not sheet.contains("TO FILE") and not sheet.contains("SHARED TONES")
  expect sheet.contains("beat evenly and match: 1 of 1")
}
