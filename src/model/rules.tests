import ./small { Sketch, all_cases, is_in, messages_for, region_of, rules_of }

test "the contradictions are the pairs that give some case two messages" (sketches: List<Sketch>) {
  rows = rules_of(sketches)
  var expected = List<(Size, Size)>()
  for i in 0..rows.size {
    for j in i + 1..rows.size {
      if all_cases().any(case => messages_for([rows[i], rows[j]], case).size == 2) {
        expected.push((i, j))
      }
    }
  }

  expect contradictions(rows) == expected
}

test "each case with no message is in just one gap" (sketches: List<Sketch>) {
  rows = rules_of(sketches)
  found = gaps(rows, region_of([7, 7, 7]))
  for case in all_cases() {
    expected = if messages_for(rows, case).is_empty() { 1 } else { 0 }
    expect found.count(gap => is_in(case, gap)) == expected
  }
}

test "folding keeps every outcome, and leaves nothing to fold" (sketches: List<Sketch>) {
  rows = rules_of(sketches)
  folded = fold(rows)
  expect all_cases().all(case => messages_for(folded, case) == messages_for(rows, case))
  for i, row in folded {
    for other in folded[..i] {
      expect row.message != other.message or region.join(row.cells, other.cells) is none
    }
  }
}

test "a row for each case folds into one" {
  rows = all_cases().map(case => Rule { cells: region.of_case(case), message: "call" })
  expect fold(rows) == rules_of([([7, 7, 7], :call)])
}
