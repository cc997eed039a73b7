// These tests run the real main on a simulated machine.
import system { FakeDisk, FakeEnv, FakeLog, FakeStdout }
import server/scenarios { CommandResult, run_command, write_file }
import ./libm { Libm }

const readings_file = "instrument,key,low_hz,high_hz\njublag,ding,280,287\njublag,dong,300,306.8\n"

fn with_tool(scene: fn()) {
  scenarios.run(main, autostart: false, files: [("in", readings_file)], scene)
}

test "it exits with 0 if every pair will be even" with scenarios {
  with_tool(() => {
    result = run_command("in --beat 7 --max-move 20 --leeway 5")
    expect result.exit_code == 0 and result.stderr == ""
    expect result.stdout.contains("dong  low      LOWER   300.00  299.80  -1.15")
  })
}

test "it exits with 1 if a pair can't be fixed" with scenarios {
  with_tool(() => {
    result = run_command("in --beat 7 --max-move 0.5 --leeway 5")
    expect result.exit_code == 1 and result.stderr == ""
    expect result.stdout.contains("CAN'T BE FIXED") and not result.stdout.contains("TO FILE")
  })
}

test "a pair within the tolerance isn't filed" with scenarios {
  with_tool(() => {
    result = run_command("in --beat 7 --tolerance 0.2 --max-move 20 --leeway 5")
    expect result.exit_code == 0 and not result.stdout.contains("TO FILE")
    expect result.stdout.contains("Beat wanted: 6.80 to 7.20 Hz")
  })
}

test "each option sets its own limit, to the hundredth" with scenarios {
  with_tool(() => {
    result = run_command("--leeway 3.21 --tolerance 0.04 in --max-move 12.34 --beat 6.55")
    expect result.stdout.lines()[1] == "Beat wanted: 6.51 to 6.59 Hz"
    expect result.stdout.lines()[2]
      == "A key may move 12.34 cents, and an interval may change 3.21."
  })
}

test "a hundredth of a cent decides whether a key may move far enough" with scenarios {
  with_tool(() => {
    // The gentlest fix for dong lowers one key by 0.10 Hz and raises the other by as much, which is
    // 0.577 cents and 0.564.
    expect run_command("in --beat 7 --max-move 0.58 --leeway 5").exit_code == 0
    expect run_command("in --beat 7 --max-move 0.57 --leeway 5").exit_code == 1
  })
}

test "a limit that's missing or out of range is refused by name" with scenarios {
  cases = [
    ("--max-move 20 --leeway 5", "--beat"),
    ("--beat 7 --leeway 5", "--max-move"),
    ("--beat 7 --max-move 20", "--leeway"),
    ("--beat 0 --max-move 20 --leeway 5", "--beat"),
    ("--beat=-7 --max-move 20 --leeway 5", "--beat"),
    ("--beat 7 --max-move 1200.01 --leeway 5", "--max-move"),
    ("--beat 7 --max-move 20 --leeway=-1", "--leeway"),
    ("--beat 7 --max-move 19.999 --leeway 5", "--max-move"),
    ("--beat 7 --max-move 20 --leeway 4.999", "--leeway"),
    ("--beat 7 --max-move 20 --leeway 5 --tolerance 7", "--tolerance"),
    ("--beat 7 --max-move 20 --leeway 5 --tolerance=-1", "--tolerance"),
  ]
  with_tool(
    () => for (options, name) in cases {
      result = run_command("in {options}")
      expect result.exit_code == 2 and result.stdout == ""
      expect result.stderr.lines()[0].contains(name)
    }
  )
}

test "a file that's missing or wrong gets no sheet" with scenarios {
  with_tool(() => {
    expect run_command("x --beat 7 --max-move 20 --leeway 5")
      == CommandResult { exit_code: 2, stderr: "gamelan-tune: \"x\": no such file or folder\n" }

    write_file("x", "{readings_file}jublag,ding,281,288\n")
    stderr = "gamelan-tune: line 4: jublag ding is already on line 2\n"
    expect run_command("x --beat 7 --max-move 20 --leeway 5")
      == CommandResult { exit_code: 2, stderr }
  })
}

test "there's no sheet if glibc's answers fail their check"
    with Env = FakeEnv.new(),
      Fs, Disk = FakeDisk.new(),
      Log = FakeLog.new(),
      Stdout, Console = FakeStdout.new() {
  Fs.files["in"] = copy readings_file.bytes
  Env.arguments = ["in", "--beat", "7", "--max-move", "20", "--leeway", "5"]
  Libm.exp2.answer_next([])
  expect main() == 2 and Stdout.out == ""
  expect Log.lines.any(line => line.contains("log2 and exp2 disagree"))
}
