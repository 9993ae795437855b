// A table's rows: what they say, where they contradict each other, and what they leave out.
import json { Json }
import ./question { Question }
import ./region { Case, Region, all_fit, any_covers, covers, fits, times_covered }
import ./words { Message }

// One row of a decision table. The order of a table's rows means nothing.
pub data Rule is Json { cells: Region, message: Message }

pub spec fn gives(rows: [Rule], case: Case, message: Str) -> Bool {
  any row in rows { row.message == message and covers(row.cells, case) }
}

pub spec fn is_covered(rows: [Rule], case: Case) -> Bool {
  any row in rows { covers(row.cells, case) }
}

pub spec fn rows_fit(rows: [Rule], questions: [Question]) -> Bool {
  every row in rows { fits(row.cells, questions) }
}

pub spec fn disagree(a: Rule, b: Rule, case: Case) -> Bool {
  covers(a.cells, case) and covers(b.cells, case) and a.message != b.message
}

// No two rows match the same case and give different messages.
pub spec fn is_consistent(rows: [Rule]) -> Bool {
  every case: Case {
    every a in rows {
      every b in rows { not disagree(a, b, case) }
    }
  }
}

pub proof fn consistent_means_one_message(rows: [Rule]) {
  claim is_consistent(rows) == every case: Case, first: Text, second: Text {
    if gives(rows, case, first) and gives(rows, case, second) { first == second }
  }

  prove every row in rows {
    every case: Case {
      if covers(row.cells, case) { gives(rows, case, row.message) }
    }
  }
}

pub fn contradict(a: Rule, b: Rule) -> Bool {
  claim result == any case: Case { disagree(a, b, case) }

  region.overlap(a.cells, b.cells) and a.message != b.message
}

// Returns the positions of each pair of rows that contradict each other, the earlier one first.
pub fn contradictions(rows: [Rule]) -> List<(Size, Size)> {
  claim every i in 0..rows.size {
    every j in i + 1..rows.size {
      every case: Case {
        if disagree(rows[i], rows[j], case) { result.has((i, j)) }
      }
    }
  }

  claim every pair in result {
    pair.0 < pair.1 < rows.size and any case: Case { disagree(rows[pair.0], rows[pair.1], case) }
  }

  // No pair is listed twice.
  claim every k in 0..result.size {
    every earlier in 0..k { result[earlier] != result[k] }
  }

  claim result.is_empty() == is_consistent(rows)

  var pairs = List<(Size, Size)>()
  for first in 0..rows.size {
    for second in first + 1..rows.size {
      invariant every pair in pairs { pair.0 < first or (pair.0 == first and pair.1 < second) }

      if contradict(rows[first], rows[second]) { pairs.push((first, second)) }
    }
  }

  pairs
}

// Returns the cases of `within` that no row matches, as regions that don't overlap.
pub fn gaps(rows: [Rule], within: Region) -> List<Region> {
  claim every case: Case {
    any_covers(result, case) == (covers(within, case) and not is_covered(rows, case))
  }

  claim every questions: List<Question> {
    if fits(within, questions) { all_fit(result, questions) }
  }

  claim every case: Case { times_covered(result, case) <= 1 }

  var left: List<Region> = [within]
  for row in rows { left = region.subtract_from_all(left, row.cells) }

  left
}

// Applies a person's decision: where `a` and `b` both match, `chosen` replaces their two messages.
// A third message for those cases stays, since it needs a decision of its own.
pub fn settle(rows: [Rule], a: Rule, b: Rule, chosen: Message) -> List<Rule> {
  require a.cells.size == b.cells.size

  // No other case changes.
  claim every case: Case, message: Text {
    if not (covers(a.cells, case) and covers(b.cells, case)) {
      gives(result, case, message) == gives(rows, case, message)
    }
  }

  claim every case: Case, message: Text {
    if covers(a.cells, case) and covers(b.cells, case) {
      gives(result, case, message)
        == (message == chosen
          or (gives(rows, case, message) and message != a.message and message != b.message))
    }
  }

  claim every questions: List<Question> {
    if rows_fit(rows, questions) and fits(a.cells, questions) and contradict(a, b) {
      rows_fit(result, questions)
    }
  }

  contested = region.common(a.cells, b.cells)
  var settled = rows_without(
    rows,
    contested,
    message => message != chosen and (message == a.message or message == b.message),
  )
  settled.push(Rule { cells: contested, message: chosen })
  fold(settled)
}

// Takes `cases` out of each row whose message loses.
fn rows_without(rows: [Rule], cases: Region, loses: pure fn(Str) -> Bool) -> List<Rule> {
  claim every case: Case, message: Text {
    gives(result, case, message)
      == (gives(rows, case, message) and not (loses(message) and covers(cases, case)))
  }

  claim every questions: List<Question> {
    if rows_fit(rows, questions) { rows_fit(result, questions) }
  }

  var kept = List<Rule>()
  for row in rows {
    if loses(row.message) { kept.append(pieces_outside(row, cases)) } else { kept.push(row) }
  }

  kept
}

fn pieces_outside(row: Rule, cases: Region) -> List<Rule> {
  claim every case: Case, message: Text {
    gives(result, case, message)
      == (message == row.message and covers(row.cells, case) and not covers(cases, case))
  }

  claim every questions: List<Question> {
    if fits(row.cells, questions) { rows_fit(result, questions) }
  }

  region.subtract(row.cells, cases).map(cells => Rule { cells, message: row.message })
}

// Cuts each row down to these cases, and leaves out those that have none of them.
pub fn rows_within(rows: [Rule], cases: Region) -> List<Rule> {
  claim result.size <= rows.size
  claim every case: Case, message: Text {
    gives(result, case, message) == (gives(rows, case, message) and covers(cases, case))
  }

  claim every questions: List<Question> {
    if rows_fit(rows, questions) { rows_fit(result, questions) }
  }

  var kept = List<Rule>()
  for row in rows {
    if region.overlap(row.cells, cases) {
      kept.push(Rule { cells: region.common(row.cells, cases), message: row.message })
    }
  }

  kept
}

// Joins rows that have the same message, until no two of them can be written as one.
pub fn fold(rows: [Rule]) -> List<Rule> {
  claim result.size <= rows.size
  claim every case: Case, message: Text {
    gives(result, case, message) == gives(rows, case, message)
  }

  claim every questions: List<Question> {
    if rows_fit(rows, questions) { rows_fit(result, questions) }
  }

  var folded = List<Rule>()
  for row in rows { fold_in(edit folded, row) }

  folded
}

fn fold_in(edit folded: List<Rule>, row: Rule) {
  claim folded.size <= (old folded).size + 1
  claim every case: Case, message: Text {
    gives(folded, case, message)
      == (gives(old folded, case, message) or gives([row], case, message))
  }

  claim every questions: List<Question> {
    if rows_fit(old folded, questions) and fits(row.cells, questions) {
      rows_fit(folded, questions)
    }
  }

  // A row that has grown may now join one that it couldn't before.
  var grown = row
  while find_partner(folded, grown) is some((at, cells)) {
    _ = folded.remove(at)
    grown.cells = cells
  }

  folded.push(grown)
}

// Returns the position of a row that can be joined to `row`, and the cells that they'd have.
fn find_partner(rows: [Rule], row: Rule) -> (Size, Region)? {
  claim if result is some((at, cells)) {
    at < rows.size and rows[at].message == row.message and every case: Case {
      covers(cells, case) == (covers(rows[at].cells, case) or covers(row.cells, case))
    }
  }

  claim every questions: List<Question> {
    if result is some((_, cells)) and rows_fit(rows, questions) and fits(row.cells, questions) {
      fits(cells, questions)
    }
  }

  for at, other in rows {
    if other.message != row.message { continue }
    if region.join(other.cells, row.cells) is some(cells) { return (at, cells) }
  }

  none
}
