// Why a file gets no sheet, in the words that the tuner sees.

pub data BadReadings { message: Text }

pub fn on_line(line: Int, problem: Str) -> BadReadings {
  BadReadings { message: "line {line}: {problem}" }
}

pub fn no_pairs() -> BadReadings { BadReadings { message: "there are no pairs to tune" } }
