import ./small { Sketch, all_cases, is_in, messages_for, region_of, rules_of }

test "the contradictions are the pairs that give some case two messages" (sketches: List<Sketch>) {
  rows = rules_of(sketches)
  var expected = List<(Size, Size)>()
  for i in 0..rows.size {
    for j in i + 1..rows.size {
      if all_cases().any(case => messages_for([rows[i], rows[j]], case).size == 2) {
        expected.push((i, j))
      }
    }
  }

  expect contradictions(rows) == expected
}

test "each case with no message is in just one gap" (sketches: List<Sketch>) {
  rows = rules_of(sketches)
  found = gaps(rows, region_of([7, 7, 7]))
  for case in all_cases() {
    expected = if messages_for(rows, case).is_empty() { 1 } else { 0 }
    expect found.count(gap => is_in(case, gap)) == expected
  }
}

test "folding keeps every outcome, and leaves nothing to fold" (sketches: List<Sketch>) {
  rows = rules_of(sketches)
  folded = fold(rows)
  expect all_cases().all(case => messages_for(folded, case) == messages_for(rows, case))
  for i, row in folded {
    for other in folded[..i] {
      expect row.message != other.message or region.join(row.cells, other.cells) is none
    }
  }
}

test "a row for each case folds into one" {
  rows = all_cases().map(case => Rule { cells: region.of_case(case), message: "call" })
  expect fold(rows) == rules_of([([7, 7, 7], :call)])
}

test "settling comes to an end, with each case given one of the messages that it had" (
  sketches: List<Sketch>,
  prefers_first: Bool,
) {
  original = rules_of(sketches)
  var rows = original, decisions = 0
  while contradictions(rows).first() is some((first, second)) {
    rows = settle(
      rows,
      rows[first],
      rows[second],
      rows[if prefers_first { first } else { second }].message,
    )
    decisions += 1

    // Each takes a message from a case, which has up to 3.
    expect decisions <= 2 * all_cases().size
  }

  for case in all_cases() {
    (was, now) = (messages_for(original, case), messages_for(rows, case))
    expect now.size == min(was.size, 1) and was.has_all(now)
  }
}

test "a decision between two messages leaves a third for another decision" {
  rows = rules_of([([1, 1, 1], :call), ([1, 1, 1], :test), ([1, 1, 1], :visit)])
  expect settle(rows, rows[0], rows[1], "write").map(row => row.message) == ["visit", "write"]
}
