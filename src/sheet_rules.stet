// What the bench sheet has to say, as claims state it. A line of a table is a list of its cells.
import ./beating { Target }
import ./job { Job }
import ./rows { Row, are_tones_of }
import ./rules

// The job's pairs are those of the file's rows, in order, and share a tone just where they do.
pub spec fn is_job_for(job: Job, rows: [Row]) -> Bool {
  job.pairs.size == rows.size
    and every i, row in rows { job.pairs[i] == row.pair }
    and are_tones_of(job.tone_numbers, rows)
}

pub spec fn hertz(centihertz: Int) -> [u8] { fixed_point_text(centihertz, 2) }

pub spec fn cents(microcents: Int) -> [u8] { fixed_point_text(microcents / 10_000, 2) }

pub spec fn names_pair(line: [Text], row: Row) -> Bool {
  line.size >= 2 and line[0] == row.instrument and line[1] == row.key
}

pub spec fn names_key(line: [Text], row: Row, partner: Str) -> Bool {
  names_pair(line, row) and line.size >= 3 and line[2] == partner
}

pub spec fn once_if(condition: Bool) -> Int {
  if condition { 1 } else { 0 }
}

// The columns Do, From Hz, To Hz and Cents.
pub spec fn gives_move(line: [Text], job: Job, from: Int, to: Int) -> Bool {
  shift = cents(rules.interval(job, from, to).abs())
  line.size == 10
    and line[4].bytes == hertz(from)
    and line[5].bytes == hertz(to)
    and ((to > from and line[3] == "RAISE" and line[6].bytes == "+".bytes + shift)
      or (to < from and line[3] == "LOWER" and line[6].bytes == "-".bytes + shift))
}

// The line moves one of the row's keys to its own target, and gives the beat before and after.
pub spec fn is_instruction(line: [Text], job: Job, row: Row, target: Target) -> Bool {
  pair = row.pair
  ((names_key(line, row, "low") and gives_move(line, job, pair.low, target.low))
      or (names_key(line, row, "high") and gives_move(line, job, pair.high, target.high)))
    and line[8].bytes
      == hertz(pair.high - pair.low) + " -> ".bytes + hertz(target.high - target.low)
}

pub spec fn has_note(line: [Text], note: Str) -> Bool { line.last() is some(last) and last == note }

// Each of the row's keys has one line if it moves, and none if it doesn't.
pub spec fn has_line_per_move(lines: [List<Text>], row: Row, target: Target) -> Bool {
  lines.count(line => names_key(line, row, "low")) == once_if(target.low != row.pair.low)
    and lines.count(line => names_key(line, row, "high")) == once_if(target.high != row.pair.high)
}

// Rule 7, which is about the table TO FILE.
pub spec fn lists_moves(lines: [List<Text>], rows: [Row], job: Job, targets: [Target]) -> Bool {
  rows.size == targets.size
    and (every i, row in rows { has_line_per_move(lines, row, targets[i]) })
    and every line in lines {
      any i, row in rows {
        is_instruction(line, job, row, targets[i])
          and if rules.is_moved_for_scale(job, targets, i) {
            has_note(line, "keeps the scale")
          } else if rules.is_moved_for_tone(job, targets, i) {
            has_note(line, "matches its tone")
          } else {
            has_note(line, "")
          }
      }
    }
}

// The columns of the tables that have a line for a pair.
pub spec fn describes(line: [Text], row: Row) -> Bool {
  names_pair(line, row)
    and line.size == 6
    and line[2].bytes == hertz(row.pair.low)
    and line[3].bytes == hertz(row.pair.high)
    and line[4].bytes == hertz(row.pair.high - row.pair.low)
}

pub spec fn lines_for(lines: [List<Text>], row: Row) -> Int {
  lines.count(line => names_pair(line, row))
}

// Rules 4 and 8: each pair on the bench that isn't in tune is listed once, with a true reason.
pub spec fn lists_left_out(lines: [List<Text>], rows: [Row], job: Job, targets: [Target]) -> Bool {
  rows.size == targets.size
    and (every i, row in rows {
      lines_for(lines, row) == once_if(not targets[i].is_in_tune and not row.pair.is_skipped)
    })
    and every line in lines {
      any i, row in rows {
        describes(line, row)
          and if not rules.is_fixable(job, row.pair) {
            has_note(line, "its keys may not move far enough")
          } else if not rules.is_matchable(job, targets, i) {
            has_note(line, "it can't be matched to its tone")
          } else {
            has_note(line, "fixing it as well would bend the scale too far")
              and rules.is_held_by_scale(job, targets, i)
          }
      }
    }
}

pub spec fn lists_even(lines: [List<Text>], rows: [Row], job: Job, targets: [Target]) -> Bool {
  rows.size == targets.size
    and (every i, row in rows {
      lines_for(lines, row) == once_if(
        targets[i].is_in_tune
          and job.limits.beats.is_even(targets[i])
          and rules.is_untouched(row.pair, targets[i])
      )
    })
    and every line in lines {
      any row in rows { describes(line, row) }
    }
}

pub spec fn lists_crossed(lines: [List<Text>], rows: [Row]) -> Bool {
  (every row in rows {
    lines_for(lines, row) == once_if(row.pair.low > row.pair.high and not row.pair.is_skipped)
  })
    and every line in lines {
      any row in rows { describes(line, row) }
    }
}

// The row at `index` is skipped, and no earlier row of its instrument is.
pub spec fn is_first_skipped(rows: [Row], index: Int) -> Bool {
  0 <= index < rows.size and rows[index].pair.is_skipped and every i in 0..index {
    if rows[i].pair.is_skipped { rows[i].instrument_key() != rows[index].instrument_key() }
  }
}

pub spec fn first_spellings(rows: [Row], count: Int) -> [Text] {
  if not 0 < count <= rows.size { return [] }
  earlier = first_spellings(rows, count - 1)
  if is_first_skipped(rows, count - 1) { earlier + [rows[count - 1].instrument] } else { earlier }
}

// Rule 9: each skipped instrument is named once, ordered and spelled as it first appears.
pub spec fn names_skipped(names: [Text], rows: [Row]) -> Bool {
  names == first_spellings(rows, rows.size) and every row in rows {
    if row.pair.is_skipped {
      any other in rows {
        other.instrument_key() == row.instrument_key() and names.has(other.instrument)
      }
    }
  }
}
