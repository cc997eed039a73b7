// These tests run the real main on a simulated machine.
import system { FakeDisk, FakeEnv, FakeLog, FakeStdout }
import server/scenarios { CommandResult, run_command }
import ./libm { Libm }

const two_pairs = "instrument,key,low_hz,high_hz\njublag,ding,280,287\njublag,dong,300,306.8\n"

// Runs the command on a machine that has `file` as set.csv.
fn run_on(file: Str, arguments: Str) -> CommandResult {
  var result = CommandResult {}
  scenarios.run(main, autostart: false, files: [("set.csv", file)], () => {
    result = run_command(arguments)
  })

  result
}

const usual_arguments = "set.csv --beat 7 --max-move 20"

fn expect_sheet(options: Str, file: Str, exit_code: u8, stdout: Str) {
  expect run_on(file, "{usual_arguments} {options}") == CommandResult { exit_code, stdout }
}

fn expect_refusal(options: Str, file: Str, complaint: Str) {
  expect run_on(file, "{usual_arguments} {options}")
    == CommandResult { exit_code: 2, stderr: "gamelan-tune: {complaint}\n" }
}

// The example in README.md.

const readme: Str = embed "../README.md"
const example: Str = embed "../samples/small.csv"

fn is_shown_in_readme(text: Str) -> Bool {
  block = text.lines().map(line => if line.is_empty() { "" } else { "    {line}" }).join("\n")
  readme.contains("\n\n{block}\n\n")
}

test "the example runs as it's shown" with scenarios {
  options = "--beat 7 --max-move 20 --leeway 10"
  result = run_on(example, "set.csv {options}")
  expect result.exit_code == 1 and result.stderr == ""
  expect is_shown_in_readme(example)
  expect is_shown_in_readme("stet build\ntmp/main samples/small.csv {options}")
  expect is_shown_in_readme(result.stdout)
}

// Exit codes and errors.

test "it exits with 0 if every pair will be even" with scenarios {
  result = run_on(two_pairs, "set.csv --beat 7 --max-move 20 --leeway 5")
  expect result.exit_code == 0 and result.stderr == ""
  expect result.stdout.contains("dong  low      LOWER   300.00  299.80  -1.15")
}

test "it exits with 1 if a pair can't be fixed" with scenarios {
  result = run_on(two_pairs, "set.csv --beat 7 --max-move 0.5 --leeway 5")
  expect result.exit_code == 1 and result.stderr == ""
  expect result.stdout.contains("CAN'T BE FIXED") and not result.stdout.contains("TO FILE")
}

test "a file that's missing gets no sheet" with scenarios {
  expect run_on(two_pairs, "x --beat 7 --max-move 20 --leeway 5")
    == CommandResult { exit_code: 2, stderr: "gamelan-tune: \"x\": no such file or folder\n" }
}

test "there's no sheet if glibc's answers fail their check"
    with Env = FakeEnv.new(),
      Fs, Disk = FakeDisk.new(),
      Log = FakeLog.new(),
      Stdout, Console = FakeStdout.new() {
  Fs.files["in"] = copy two_pairs.bytes
  Env.arguments = ["in", "--beat", "7", "--max-move", "20", "--leeway", "5"]
  Libm.exp2.answer_next([])
  expect main() == 2 and Stdout.out == ""
  expect Log.lines.any(line => line.contains("log2 and exp2 disagree"))
}

// The tuner's limits.

test "each option sets its own limit, to the hundredth" with scenarios {
  result = run_on(two_pairs, "--leeway 3.21 --tolerance 0.04 set.csv --max-move 12.34 --beat 6.55")
  expect result.stdout.lines()[1] == "Beat wanted: 6.51 to 6.59 Hz"
  expect result.stdout.lines()[2] == "A key may move 12.34 cents, and an interval may change 3.21."
}

test "a limit that's missing or out of range is refused by name" with scenarios {
  cases = [
    ("--max-move 20 --leeway 5", "--beat"),
    ("--beat 7 --leeway 5", "--max-move"),
    ("--beat 7 --max-move 20", "--leeway"),
    ("--beat 0 --max-move 20 --leeway 5", "--beat"),
    ("--beat=-7 --max-move 20 --leeway 5", "--beat"),
    ("--beat 7 --max-move 1200.01 --leeway 5", "--max-move"),
    ("--beat 7 --max-move 20 --leeway=-1", "--leeway"),
    ("--beat 7 --max-move 19.999 --leeway 5", "--max-move"),
    ("--beat 7 --max-move 20 --leeway 4.999", "--leeway"),
    ("--beat 7 --max-move 20 --leeway 5 --tolerance 7", "--tolerance"),
    ("--beat 7 --max-move 20 --leeway 5 --tolerance=-1", "--tolerance"),
    ("--beat 7 --max-move 20 --leeway 5 --unison=-0.01", "--unison"),
    ("--beat 7 --max-move 20 --leeway 5 --unison 20000.01", "--unison"),
    ("--beat 7 --max-move 20 --leeway 5 --unison 0.005", "--unison"),
  ]
  for (options, name) in cases {
    result = run_on(two_pairs, "set.csv {options}")
    expect result.exit_code == 2 and result.stdout == ""
    expect result.stderr.lines()[0].contains(name)
  }
}

test "a hundredth of a cent decides whether a key may move far enough" with scenarios {
  // The gentlest fix for dong lowers one key by 0.10 Hz and raises the other by as much, which is
  // 0.577 cents and 0.564.
  expect run_on(two_pairs, "set.csv --beat 7 --max-move 0.58 --leeway 5").exit_code == 0
  expect run_on(two_pairs, "set.csv --beat 7 --max-move 0.57 --leeway 5").exit_code == 1
}

test "a pair within the tolerance isn't filed" with scenarios {
  result = run_on(two_pairs, "set.csv --beat 7 --tolerance 0.2 --max-move 20 --leeway 5")
  expect result.exit_code == 0 and not result.stdout.contains("TO FILE")
  expect result.stdout.contains("Beat wanted: 6.80 to 7.20 Hz")
}

test "with no leeway, keys move by exactly the same ratio" with scenarios {
  file = """
    instrument,key,low_hz,high_hz
    pemade,1 dong,300,306
    pemade,4 dang,450,455.5
    """
  expected = """
    BENCH SHEET
    Beat wanted: 7.00 Hz
    A key may move 20.00 cents, and an interval may change 0.00.

    TO FILE (raise at the ends, lower under the middle)
    Instrument  Key     Partner  Do     From Hz   To Hz  Cents  Grams       Beat Hz
    pemade      1 dong  low      LOWER   300.00  299.00  -5.78  1.111  6.00 -> 7.00
    pemade      4 dang  low      LOWER   450.00  448.50  -5.78  0.741  5.50 -> 7.00

    Pairs that will beat evenly: 2 of 2
    Bronze to file off: about 1.852 g
    Largest change to an interval: 0.00 cents

    """
  expect_sheet("--leeway 0", file, 0, expected)
}

test "a crossed pair is to be measured again, whether or not it can be fixed" with scenarios {
  file = """
    instrument,key,low_hz,high_hz
    jublag,1 ding,278,285
    jublag,2 dong,305,298
    kantilan,9 dang,1766,1764.5
    """
  expected = """
    BENCH SHEET
    Beat wanted: 7.00 Hz
    A key may move 20.00 cents, and an interval may change 10.00.

    MEASURE AGAIN BEFORE YOU FILE
    Instrument  Key      Low Hz  High Hz  Beat Hz
    jublag      2 dong   305.00   298.00    -7.00  low is above high: were they swapped?
    kantilan    9 dang  1766.00  1764.50    -1.50  low is above high: were they swapped?

    TO FILE (raise at the ends, lower under the middle)
    Instrument  Key     Partner  Do     From Hz    To Hz  Cents  Grams        Beat Hz
    kantilan    9 dang  low      LOWER  1766.00  1757.50  -8.35  0.273  -1.50 -> 7.00

    CAN'T BE FIXED WITHIN YOUR LIMITS: LEAVE ALONE
    Instrument  Key     Low Hz  High Hz  Beat Hz
    jublag      2 dong  305.00   298.00    -7.00  its keys may not move far enough

    ALREADY EVEN: LEAVE ALONE
    Instrument  Key     Low Hz  High Hz  Beat Hz
    jublag      1 ding  278.00   285.00     7.00

    Pairs that will beat evenly: 2 of 3
    Bronze to file off: about 0.273 g
    Largest change to an interval: 8.35 cents

    """
  expect_sheet("--leeway 10", file, 1, expected)
}

// Matching tones.

test "a tone's pairs are matched however it's spelled, and blank tones stand alone" with scenarios {
  file = """
    instrument,key,low_hz,high_hz,tone
    jublag,2 dong,297.40,305.00,Dong 2
    jublag,3 deng,330.00,337.00,deng 2
    pemade,1 dong,298.60,305.60,dong  2
    pemade,3 dung,412.20,419.20,
    pemade,4 dang,438.60,445.10,
    """
  expected = """
    BENCH SHEET
    Beat wanted: 7.00 Hz
    A key may move 20.00 cents, and an interval may change 10.00.
    Keys of one tone may differ by 0.50 Hz.

    TO FILE (raise at the ends, lower under the middle)
    Instrument  Key     Partner  Do     From Hz   To Hz  Cents  Grams       Beat Hz
    jublag      2 dong  low      RAISE   297.40  298.00  +3.48  1.018  7.60 -> 7.00
    pemade      1 dong  low      LOWER   298.60  298.50  -0.57  0.112  7.00 -> 7.00  matches its tone
    pemade      1 dong  high     LOWER   305.60  305.50  -0.56  0.107  7.00 -> 7.00  matches its tone
    pemade      4 dang  low      LOWER   438.60  438.10  -1.97  0.260  6.50 -> 7.00

    ALREADY EVEN: LEAVE ALONE
    Instrument  Key     Low Hz  High Hz  Beat Hz
    jublag      3 deng  330.00   337.00     7.00
    pemade      3 dung  412.20   419.20     7.00

    SHARED TONES AFTER FILING
    Tone    In tune            Low Hz           High Hz
    Dong 2   2 of 2  298.00 to 298.50  305.00 to 305.50

    Pairs that will beat evenly and match: 5 of 5
    Bronze to file off: about 1.497 g
    Largest change to an interval: 5.46 cents

    """
  expect_sheet("--leeway 10 --unison 0.5", file, 0, expected)
}

test "high keys have to match as well as low ones" with scenarios {
  file = """
    instrument,key,low_hz,high_hz,tone
    ugal,5 ding,278.00,285.00,ding 2
    ugal,6 dong,300.00,306.80,dong 2
    jublag,1 ding,278.30,285.30,ding 2
    jublag,2 dong,300.10,307.30,dong 2
    """
  expected = """
    BENCH SHEET
    Beat wanted: 6.75 to 7.25 Hz
    A key may move 20.00 cents, and an interval may change 10.00.
    Keys of one tone may differ by 0.30 Hz.

    TO FILE (raise at the ends, lower under the middle)
    Instrument  Key     Partner  Do     From Hz   To Hz  Cents  Grams       Beat Hz
    jublag      2 dong  high     LOWER   307.30  307.10  -1.12  0.212  7.20 -> 7.00  matches its tone

    ALREADY EVEN: LEAVE ALONE
    Instrument  Key     Low Hz  High Hz  Beat Hz
    ugal        5 ding  278.00   285.00     7.00
    ugal        6 dong  300.00   306.80     6.80
    jublag      1 ding  278.30   285.30     7.00

    SHARED TONES AFTER FILING
    Tone    In tune            Low Hz           High Hz
    ding 2   2 of 2  278.00 to 278.30  285.00 to 285.30
    dong 2   2 of 2  300.00 to 300.10  306.80 to 307.10

    Pairs that will beat evenly and match: 4 of 4
    Bronze to file off: about 0.212 g
    Largest change to an interval: 1.12 cents

    """
  expect_sheet("--leeway 10 --tolerance 0.25 --unison 0.3", file, 0, expected)
}

test "a pair that can't match its tone is left alone, even if it's even" with scenarios {
  file = """
    instrument,key,low_hz,high_hz,tone
    jegogan,2 dong,148.50,150.90,dong 1
    ugal,1 dong,148.00,160.00,dong 1
    ugal,6 dong,310.00,317.00,dong 2
    jublag,2 dong,300.00,307.00,dong 2
    penyacah,2 dong,625.00,631.00,dong 3
    pemade A,6 dong,596.70,603.70,dong 3
    pemade B,6 dong,597.50,604.50,dong 3
    kantilan,1 dong,598.50,604.90,dong 3
    """
  expected = """
    BENCH SHEET
    Beat wanted: 7.00 Hz
    A key may move 20.00 cents, and an interval may change 10.00.
    Keys of one tone may differ by 0.00 Hz.

    TO FILE (raise at the ends, lower under the middle)
    Instrument  Key     Partner  Do     From Hz   To Hz  Cents  Grams       Beat Hz
    pemade A    6 dong  low      RAISE   596.70  597.50  +2.31  0.337  7.00 -> 7.00  matches its tone
    pemade A    6 dong  high     RAISE   603.70  604.50  +2.29  0.329  7.00 -> 7.00  matches its tone
    kantilan    1 dong  low      LOWER   598.50  597.50  -2.89  0.279  6.40 -> 7.00
    kantilan    1 dong  high     LOWER   604.90  604.50  -1.14  0.109  6.40 -> 7.00

    CAN'T BE FIXED WITHIN YOUR LIMITS: LEAVE ALONE
    Instrument  Key     Low Hz  High Hz  Beat Hz
    jegogan     2 dong  148.50   150.90     2.40  its keys may not move far enough
    ugal        1 dong  148.00   160.00    12.00  its keys may not move far enough
    jublag      2 dong  300.00   307.00     7.00  it can't be matched to its tone
    penyacah    2 dong  625.00   631.00     6.00  it can't be matched to its tone

    ALREADY EVEN: LEAVE ALONE
    Instrument  Key     Low Hz  High Hz  Beat Hz
    ugal        6 dong  310.00   317.00     7.00
    pemade B    6 dong  597.50   604.50     7.00

    SHARED TONES AFTER FILING
    Tone    In tune            Low Hz           High Hz
    dong 1   0 of 2                 -                 -
    dong 2   1 of 2  310.00 to 310.00  317.00 to 317.00
    dong 3   3 of 4  597.50 to 597.50  604.50 to 604.50

    Pairs that will beat evenly and match: 4 of 8
    Bronze to file off: about 1.055 g
    Largest change to an interval: 5.21 cents

    """
  expect_sheet("--leeway 10 --unison 0", file, 1, expected)
}

test "a pair isn't matched if that would bend the scale" with scenarios {
  file = """
    instrument,key,low_hz,high_hz,tone
    ugal,6 dong,303.00,310.00,dong 2
    jublag,2 dong,300.00,307.00,dong 2
    pemade,1 dong,300.20,307.40,dong 2
    """
  expected = """
    BENCH SHEET
    Beat wanted: 7.00 Hz
    A key may move 20.00 cents, and an interval may change 5.00.
    Keys of one tone may differ by 0.50 Hz.

    TO FILE (raise at the ends, lower under the middle)
    Instrument  Key     Partner  Do     From Hz   To Hz  Cents  Grams       Beat Hz
    pemade      1 dong  high     LOWER   307.40  307.20  -1.12  0.212  7.20 -> 7.00

    CAN'T BE FIXED WITHIN YOUR LIMITS: LEAVE ALONE
    Instrument  Key     Low Hz  High Hz  Beat Hz
    ugal        6 dong  303.00   310.00     7.00  fixing it as well would bend the scale too far

    ALREADY EVEN: LEAVE ALONE
    Instrument  Key     Low Hz  High Hz  Beat Hz
    jublag      2 dong  300.00   307.00     7.00

    SHARED TONES AFTER FILING
    Tone    In tune            Low Hz           High Hz
    dong 2   2 of 3  300.00 to 300.20  307.00 to 307.20

    Pairs that will beat evenly and match: 2 of 3
    Bronze to file off: about 0.212 g
    Largest change to an interval: 1.12 cents

    """
  expect_sheet("--leeway 5 --unison 0.5", file, 1, expected)
}

test "the scale's mark comes before the tone's" with scenarios {
  file = """
    instrument,key,low_hz,high_hz,tone
    jegogan,2 dong,150.00,156.20,dong 1
    pemade,6 dong,600.00,607.00,dong 3
    kantilan,1 dong,600.60,607.60,dong 3
    """
  expected = """
    BENCH SHEET
    Beat wanted: 6.75 to 7.25 Hz
    A key may move 20.00 cents, and an interval may change 3.00.
    Keys of one tone may differ by 0.50 Hz.

    TO FILE (raise at the ends, lower under the middle)
    Instrument  Key     Partner  Do     From Hz   To Hz  Cents  Grams       Beat Hz
    jegogan     2 dong  low      LOWER   150.00  149.70  -3.46  1.333  6.20 -> 6.75
    jegogan     2 dong  high     RAISE   156.20  156.45  +2.76  1.537  6.20 -> 6.75
    pemade      6 dong  low      LOWER   600.00  599.83  -0.49  0.047  7.00 -> 7.19  keeps the scale
    pemade      6 dong  high     RAISE   607.00  607.02  +0.05  0.008  7.00 -> 7.19  keeps the scale
    kantilan    1 dong  low      LOWER   600.60  600.33  -0.77  0.075  7.00 -> 7.19  keeps the scale
    kantilan    1 dong  high     LOWER   607.60  607.52  -0.22  0.022  7.00 -> 7.19  keeps the scale

    SHARED TONES AFTER FILING
    Tone    In tune            Low Hz           High Hz
    dong 3   2 of 2  599.83 to 600.33  607.02 to 607.52

    Pairs that will beat evenly and match: 3 of 3
    Bronze to file off: about 3.022 g
    Largest change to an interval: 2.99 cents

    """
  expect_sheet("--leeway 3 --tolerance 0.25 --unison 0.5", file, 0, expected)
}

test "without --unison, the tone column is ignored" with scenarios {
  file = """
    instrument,key,low_hz,high_hz,tone
    pemade,1 dong,298.60,305.60,dong
    pemade,6 dong,596.70,603.70,dong
    jublag,2 dong,297.40,305.00,dong
    """
  expected = """
    BENCH SHEET
    Beat wanted: 7.00 Hz
    A key may move 20.00 cents, and an interval may change 10.00.

    TO FILE (raise at the ends, lower under the middle)
    Instrument  Key     Partner  Do     From Hz   To Hz  Cents  Grams       Beat Hz
    jublag      2 dong  high     LOWER   305.00  304.40  -3.40  0.645  7.60 -> 7.00

    ALREADY EVEN: LEAVE ALONE
    Instrument  Key     Low Hz  High Hz  Beat Hz
    pemade      1 dong  298.60   305.60     7.00
    pemade      6 dong  596.70   603.70     7.00

    Pairs that will beat evenly: 3 of 3
    Bronze to file off: about 0.645 g
    Largest change to an interval: 3.40 cents

    """
  expect_sheet("--leeway 10", file, 0, expected)
}

test "--unison refuses a file with no tone column" with scenarios {
  expect_refusal("--leeway 10 --unison 0.5", two_pairs, "line 1: there's no column named tone")
}

test "--unison refuses a tone that's twice on one instrument" with scenarios {
  file = """
    instrument,key,low_hz,high_hz,tone
    pemade,1 dong,298.6,305.6,dong
    jublag,2 dong,297.4,305,dong
    Pemade,6 dong,596.7,603.7,DONG
    """
  complaint = "line 4: Pemade already has the tone DONG, on line 2"
  expect_refusal("--leeway 10 --unison 0.5", file, complaint)
}

// Skipping an instrument.

test "a skipped instrument isn't filed or counted" with scenarios {
  file = """
    instrument,key,low_hz,high_hz,tone
    jegogan,1 ding,138.50,146.20,
    jegogan,3 deng,164.40,171.40,
    jublag,1 ding,278.00,285.00,
    jublag,2 dong,297.40,305.00,
    """
  expected = """
    BENCH SHEET
    Beat wanted: 7.00 Hz
    A key may move 20.00 cents, and an interval may change 10.00.
    Skipped, so leave alone: jegogan

    TO FILE (raise at the ends, lower under the middle)
    Instrument  Key     Partner  Do     From Hz   To Hz  Cents  Grams       Beat Hz
    jublag      2 dong  high     LOWER   305.00  304.40  -3.40  0.645  7.60 -> 7.00

    ALREADY EVEN: LEAVE ALONE
    Instrument  Key     Low Hz  High Hz  Beat Hz
    jublag      1 ding  278.00   285.00     7.00

    Pairs that will beat evenly: 2 of 2
    Bronze to file off: about 0.645 g
    Largest change to an interval: 3.40 cents

    """
  expect_sheet("--leeway 10 --skip jegogan", file, 0, expected)
}

test "a skipped instrument still holds the scale" with scenarios {
  file = """
    instrument,key,low_hz,high_hz
    ugal,5 ding,280,287
    jegogan,1 ding,140,145
    jublag,2 dong,297.4,305
    """
  expected = """
    BENCH SHEET
    Beat wanted: 7.00 Hz
    A key may move 20.00 cents, and an interval may change 10.00.
    Skipped, so leave alone: ugal

    TO FILE (raise at the ends, lower under the middle)
    Instrument  Key     Partner  Do     From Hz   To Hz  Cents  Grams       Beat Hz
    jublag      2 dong  high     LOWER   305.00  304.40  -3.40  0.645  7.60 -> 7.00

    CAN'T BE FIXED WITHIN YOUR LIMITS: LEAVE ALONE
    Instrument  Key     Low Hz  High Hz  Beat Hz
    jegogan     1 ding  140.00   145.00     5.00  fixing it as well would bend the scale too far

    Pairs that will beat evenly: 1 of 2
    Bronze to file off: about 0.645 g
    Largest change to an interval: 3.40 cents

    """
  expect_sheet("--leeway 10 --skip ugal", file, 1, expected)
}

test "a skipped instrument is found however it's spelled, and isn't measured again" with scenarios {
  file = """
    instrument,key,low_hz,high_hz,tone
    Old Ugal,1 dong,148.50,150.90,
    pemade,3 dung,412.20,419.20,
    old ugal,9 dang,445.10,438.10,
    pemade,4 dang,438.60,445.10,
    """
  expected = """
    BENCH SHEET
    Beat wanted: 7.00 Hz
    A key may move 20.00 cents, and an interval may change 10.00.
    Skipped, so leave alone: Old Ugal

    TO FILE (raise at the ends, lower under the middle)
    Instrument  Key     Partner  Do     From Hz   To Hz  Cents  Grams       Beat Hz
    pemade      4 dang  low      LOWER   438.60  438.10  -1.97  0.260  6.50 -> 7.00

    ALREADY EVEN: LEAVE ALONE
    Instrument  Key     Low Hz  High Hz  Beat Hz
    pemade      3 dung  412.20   419.20     7.00

    Pairs that will beat evenly: 2 of 2
    Bronze to file off: about 0.260 g
    Largest change to an interval: 1.97 cents

    """
  expect_sheet("--leeway 10 --skip ' OLD  ugal'", file, 0, expected)
}

test "several instruments can be skipped, each by its whole name" with scenarios {
  file = """
    instrument,key,low_hz,high_hz,tone
    jegogan,2 dong,148.50,150.90,
    pemade,1 dong,298.00,304.70,
    pemade B,1 dong,297.40,305.00,
    kantilan,1 dong,598.50,604.90,
    """
  expected = """
    BENCH SHEET
    Beat wanted: 6.75 to 7.25 Hz
    A key may move 20.00 cents, and an interval may change 10.00.
    Skipped, so leave alone: pemade, kantilan

    TO FILE (raise at the ends, lower under the middle)
    Instrument  Key     Partner  Do     From Hz   To Hz  Cents  Grams       Beat Hz
    pemade B    1 dong  high     LOWER   305.00  304.65  -1.98  0.376  7.60 -> 7.25

    CAN'T BE FIXED WITHIN YOUR LIMITS: LEAVE ALONE
    Instrument  Key     Low Hz  High Hz  Beat Hz
    jegogan     2 dong  148.50   150.90     2.40  its keys may not move far enough

    Pairs that will beat evenly: 1 of 2
    Bronze to file off: about 0.376 g
    Largest change to an interval: 1.98 cents

    """
  expect_sheet(
    "--leeway 10 --tolerance 0.25 --skip kantilan --skip pemade --skip Kantilan",
    file,
    1,
    expected,
  )
}

test "shared tones go by the rows that aren't skipped" with scenarios {
  file = """
    instrument,key,low_hz,high_hz,tone
    ugal,7 deng,329.00,336.00,DENG 2
    ugal,6 dong,296.60,303.60,DONG 2
    ugal,8 dung,413.30,420.30,DUNG 2
    jublag,2 dong,297.40,305.00,dong 2
    jublag,3 deng,330.00,337.00,deng 2
    pemade,1 dong,298.60,305.60,dong 2
    pemade,2 deng,330.30,337.30,deng 2
    pemade,3 dung,412.20,419.20,dung 2
    """
  expected = """
    BENCH SHEET
    Beat wanted: 7.00 Hz
    A key may move 20.00 cents, and an interval may change 10.00.
    Keys of one tone may differ by 0.50 Hz.
    Skipped, so leave alone: ugal

    TO FILE (raise at the ends, lower under the middle)
    Instrument  Key     Partner  Do     From Hz   To Hz  Cents  Grams       Beat Hz
    jublag      2 dong  low      RAISE   297.40  298.00  +3.48  1.018  7.60 -> 7.00
    pemade      1 dong  low      LOWER   298.60  298.50  -0.57  0.112  7.00 -> 7.00  matches its tone
    pemade      1 dong  high     LOWER   305.60  305.50  -0.56  0.107  7.00 -> 7.00  matches its tone

    ALREADY EVEN: LEAVE ALONE
    Instrument  Key     Low Hz  High Hz  Beat Hz
    jublag      3 deng  330.00   337.00     7.00
    pemade      2 deng  330.30   337.30     7.00
    pemade      3 dung  412.20   419.20     7.00

    SHARED TONES AFTER FILING
    Tone    In tune            Low Hz           High Hz
    dong 2   2 of 2  298.00 to 298.50  305.00 to 305.50
    deng 2   2 of 2  330.00 to 330.30  337.00 to 337.30

    Pairs that will beat evenly and match: 5 of 5
    Bronze to file off: about 1.237 g
    Largest change to an interval: 4.06 cents

    """
  expect_sheet("--leeway 10 --unison 0.5 --skip ugal", file, 0, expected)
}

test "--skip refuses an unknown name, skipping everything, and a bad row that's skipped"
    with scenarios {
  cases = [
    (
      "pemade A,1 dong,298.6,305.6",
      "--skip jublag --skip kantilan",
      "--skip: the file has no instrument named \"kantilan\"",
    ),
    ("pemade,1 dong,298.6,305.6", "--skip pemade --skip jublag", "there are no pairs to tune"),
    (
      "pemade,1 dong,298.6,abc",
      "--skip pemade",
      "line 3: high_hz must be from 20 to 20000, with at most two decimals",
    ),
    ("Jublag,2 dong,298.6,305.6", "--skip jublag", "line 3: Jublag 2 dong is already on line 2"),
  ]
  for (row, options, complaint) in cases {
    file = "instrument,key,low_hz,high_hz\njublag,2 dong,297.4,305\n{row}\n"
    expect_refusal("--leeway 10 {options}", file, complaint)
  }
}

test "a skipped instrument still can't have a tone twice" with scenarios {
  file = "instrument,key,low_hz,high_hz,tone\na,1,280,287,t\na,2,300,307,t\nb,1,280,287,t"
  complaint = "line 3: a already has the tone t, on line 2"
  expect_refusal("--leeway 10 --unison 0.5 --skip a", file, complaint)
}

// Names and ditto marks.

test "a key can't be listed twice" with scenarios {
  file = "{two_pairs}jublag,ding,281,288\n"
  expect_refusal("--leeway 5", file, "line 4: jublag ding is already on line 2")
}

test "a key can't be listed again with a tab for its space" with scenarios {
  file = "instrument,key,low_hz,high_hz\nugal,1 dong,280,286\nugal,1\tdong,280,286\n"
  expect_refusal("--leeway 10", file, "line 3: ugal 1\tdong is already on line 2")
}

test "a tab, a line break or a direction mark doesn't let a row escape --skip" with scenarios {
  file = """
    instrument,key,low_hz,high_hz
    "old
    ugal",5 ding,278,285
    old ugal,6 dong,297,303
    old\tugal,7 deng,330,336
    \u{202a}old ugal\u{202c},8 dung,412,418
    old\u{2028}ug\u{2068}al,9 dang,438,444
    jegogan,1\tding,138.5,146.5
    \u{202a}jegogan\u{202c},"2\r
    dong",148.5,156.5
    """
  expected = """
    BENCH SHEET
    Beat wanted: 7.00 Hz
    A key may move 20.00 cents, and an interval may change 10.00.
    Skipped, so leave alone: old ugal

    TO FILE (raise at the ends, lower under the middle)
    Instrument  Key     Partner  Do     From Hz   To Hz  Cents  Grams       Beat Hz
    jegogan     1 ding  low      RAISE   138.50  138.66  +1.99  1.251  8.00 -> 7.00
    jegogan     1 ding  high     LOWER   146.50  145.66  -9.95  3.914  8.00 -> 7.00
    jegogan     2 dong  low      RAISE   148.50  148.60  +1.16  0.680  8.00 -> 7.00
    jegogan     2 dong  high     LOWER   156.50  155.60  -9.98  3.675  8.00 -> 7.00

    Pairs that will beat evenly: 2 of 2
    Bronze to file off: about 9.520 g
    Largest change to an interval: 9.98 cents

    """
  expect_sheet("--leeway 10 --skip 'Old\tUgal'", file, 0, expected)
}

test "a tone with a tab is matched, and one of just a direction mark is blank" with scenarios {
  file = """
    instrument,key,low_hz,high_hz,\u{202a}tone\u{202c}
    ugal,1,280,287,dong\t2
    jublag,1,281,288,dong 2
    ugal,2,330,337,\u{202c}
    pemade,6,581,588,\u{202c}
    """
  expected = """
    BENCH SHEET
    Beat wanted: 7.00 Hz
    A key may move 20.00 cents, and an interval may change 10.00.
    Keys of one tone may differ by 0.50 Hz.

    TO FILE (raise at the ends, lower under the middle)
    Instrument  Key  Partner  Do     From Hz   To Hz  Cents  Grams       Beat Hz
    jublag      1    low      LOWER   281.00  280.50  -3.08  0.633  7.00 -> 7.00  matches its tone
    jublag      1    high     LOWER   288.00  287.50  -3.00  0.603  7.00 -> 7.00  matches its tone

    ALREADY EVEN: LEAVE ALONE
    Instrument  Key  Low Hz  High Hz  Beat Hz
    ugal        1    280.00   287.00     7.00
    ugal        2    330.00   337.00     7.00
    pemade      6    581.00   588.00     7.00

    SHARED TONES AFTER FILING
    Tone    In tune            Low Hz           High Hz
    dong 2   2 of 2  280.00 to 280.50  287.00 to 287.50

    Pairs that will beat evenly and match: 4 of 4
    Bronze to file off: about 1.236 g
    Largest change to an interval: 3.08 cents

    """
  expect_sheet("--leeway 10 --unison 0.5", file, 0, expected)
}

test "a ditto mark for an instrument is refused, and doesn't escape --skip" with scenarios {
  file = "instrument,key,low_hz,high_hz\nugal,1,280,286\n\"\"\"\",2,300,306\njublag,1,330,337\n"
  expect_refusal(
    "--leeway 10 --skip ugal",
    file,
    "line 3: instrument is a ditto mark, so write it out",
  )
}

test "a ditto mark for a tone is refused, and isn't said to match" with scenarios {
  file = "instrument,key,low_hz,high_hz,tone\nugal,1,280,287,dong\njublag,1,281,288, ” \n"
  expect_refusal("--leeway 10 --unison 0.5", file, "line 3: tone is a ditto mark, so write it out")
}

// Columns.

test "a missing column is blamed on the header's line" with scenarios {
  file = """
    "","",""
    "instrument","key","low_hz"

    "ugal","1","280"
    """
  expect_refusal("--leeway 10 --unison 0.5", file, "line 2: there's no column named high_hz")
}

test "a used column that's there twice is refused by name" with scenarios {
  file = "instrument,key,low_hz,high_hz,LOW_HZ\nugal,1,280,286,281\n"
  expect_refusal("--leeway 10", file, "line 1: two columns are named low_hz")
}

test "a column that's there twice is named before one that's missing" with scenarios {
  file = "key,low_hz,high_hz,High_Hz\n1,280,286,287\n"
  expect_refusal("--leeway 10", file, "line 1: two columns are named high_hz")
}

test "unused columns may share a title, and hold ditto marks" with scenarios {
  file = """
    "","","","","","","",""
    instrument,key,low_hz,high_hz,notes,Notes,tone,tone
    ugal,1,280,286,thin,x,dong,a
    ugal,1',560,567,\"\"\"\",y,\"\"\"\",b
    """
  expected = """
    BENCH SHEET
    Beat wanted: 7.00 Hz
    A key may move 20.00 cents, and an interval may change 10.00.

    TO FILE (raise at the ends, lower under the middle)
    Instrument  Key  Partner  Do     From Hz   To Hz  Cents  Grams       Beat Hz
    ugal        1    low      LOWER   280.00  279.00  -6.19  1.276  6.00 -> 7.00

    ALREADY EVEN: LEAVE ALONE
    Instrument  Key  Low Hz  High Hz  Beat Hz
    ugal        1'   560.00   567.00     7.00

    Pairs that will beat evenly: 2 of 2
    Bronze to file off: about 1.276 g
    Largest change to an interval: 6.19 cents

    """
  expect_sheet("--leeway 10", file, 0, expected)
}

test "a row that lacks an unused cell is refused" with scenarios {
  file = "instrument,key,low_hz,high_hz,notes\nugal,1,280,286,\nugal,2,300,306\n"
  expect_refusal(
    "--leeway 10",
    file,
    "a row has a different number of cells than the header, on line 3",
  )
}

// Empty rows and hidden rows.

test "a spreadsheet's export is read, with a wrapped note and an empty row" with scenarios {
  file = """
    \u{feff}Key,high_hz,Instrument,low_hz,notes\r
    5 ding,286,ugal,280,"was 281, 287,\r
    then 280, 286, worn"\r
    ,,,,\r
    6 dong,307,ugal,300,\r

    """
  expected = """
    BENCH SHEET
    Beat wanted: 7.00 Hz
    A key may move 20.00 cents, and an interval may change 10.00.

    TO FILE (raise at the ends, lower under the middle)
    Instrument  Key     Partner  Do     From Hz   To Hz  Cents  Grams       Beat Hz
    ugal        5 ding  low      LOWER   280.00  279.00  -6.19  1.276  6.00 -> 7.00

    ALREADY EVEN: LEAVE ALONE
    Instrument  Key     Low Hz  High Hz  Beat Hz
    ugal        6 dong  300.00   307.00     7.00

    Pairs that will beat evenly: 2 of 2
    Bronze to file off: about 1.276 g
    Largest change to an interval: 6.19 cents

    """
  expect_sheet("--leeway 10", file, 0, expected)
}

test "a row that has only a note is refused" with scenarios {
  file = "instrument,key,low_hz,high_hz,notes\nugal,1,280,286,\n,,,,measure the rest\n"
  expect_refusal("--leeway 10", file, "line 3: instrument is blank")
}

test "a row that stray quote marks have hidden is refused" with scenarios {
  file = """
    instrument,key,low_hz,high_hz,notes
    ugal,1,280,286,worn
    ugal,2,300,306,"
    ugal,3,330,337,"

    """
  expect_refusal("--leeway 10", file, "line 3: a quote mark hides the next row inside a cell")
}
