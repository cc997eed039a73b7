// The sheet's rules in terms of entries, for the functions that each write a part of it.
part of sheet

spec fn are_entries_for(entries: [Entry], rows: [Row], job: Job, targets: [Target]) -> Bool {
  entries.size == rows.size <= targets.size and every i, entry in entries {
    entry.row == rows[i]
      and entry.target == targets[i]
      and advice.is_true(entry.verdict, job, targets, i)
  }
}

spec fn are_distinct(entries: [Entry]) -> Bool {
  every i, a in entries {
    every j, b in entries {
      if a.row.instrument == b.row.instrument and a.row.key == b.row.key { i == j }
    }
  }
}

spec fn ends_instruction(line: [Text], entry: Entry) -> Bool {
  before = sheet_rules.hertz(entry.row.pair.high - entry.row.pair.low)
  after = sheet_rules.hertz(entry.target.high - entry.target.low)
  line.size == 10
    and line[8].bytes == before + " -> ".bytes + after
    and line[9] == why_filed(entry.verdict)
}

spec fn lists_moves_up_to(lines: [List<Text>], job: Job, entries: [Entry], done: Int) -> Bool {
  (every i, entry in entries {
    target = if i < done { entry.target } else { left_out_target(entry.row.pair) }
    sheet_rules.has_line_per_move(lines, entry.row, target)
  })
    and every line in lines {
      any entry in entries {
        sheet_rules.is_instruction(line, job, entry.row, entry.target)
          and ends_instruction(line, entry)
      }
    }
}

spec fn is_line_for(line: [Text], entry: Entry, note: Text) -> Bool {
  sheet_rules.describes(line, entry.row) and line[5] == note
}
