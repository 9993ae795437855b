import ./small { Index, Plan, Sketch, cases_after, messages_for, reshaping_of, rules_of, table_of }

test "a new case has just the messages of the old cases that lead to it" (
  sketches: List<Sketch>,
  at: Index,
  plan: Plan,
) {
  before = table_of(sketches)
  change = reshaping_of(before.questions[at], plan)
  after = rewrite(before, change)

  var expected = Map<Case, Set<Text>>(), examples = List<Example>()
  for example in before.examples {
    for case in cases_after(before, after, change, example) {
      expected.get_or_insert(case, Set()).add_all(messages_for(before.rows, example.case))
      examples.push(Example { name: example.name, case })
    }
  }

  expect expected.size == region.case_count(after.all_cases())
  expect expected.all((case, messages) => messages_for(after.rows, case) == messages)
  expect after.examples == examples
}

test "merging the parts of a split gives the table back" (sketches: List<Sketch>, at: Index) {
  before = small.table_with(rules.fold(rules_of(sketches)))
  split = rewrite(before, reshaping_of(before.questions[at], :split(1, false)))
  merge = reshaping.Merge { question: split.questions[at], categories: ["x", "y"], into: "b" }
  expect rewrite(split, :merge(merge)) == before
}

test "rows that a deletion makes alike are folded, unless their messages differ" {
  before = table_of([([1, 1, 1], :call), ([2, 2, 1], :call), ([4, 2, 1], :visit)])
  after = rewrite(before, reshaping_of(before.questions[0], :delete))
  expect after.rows == [
    Rule { cells: [Choices(3), Choices(1)], message: "call" },
    Rule { cells: [Choices(2), Choices(1)], message: "visit" },
  ]
}

test "deleting every question leaves one case, with all of the messages" {
  var left = table_of([([1, 1, 1], :call), ([2, 2, 2], :call), ([4, 4, 4], :visit)])
  for _ in 0..3 {
    left = rewrite(left, reshaping_of(left.questions[0], :delete))
  }

  expect left.rows.map(row => row.message) == ["call", "visit"]
  expect rules.contradictions(left.rows) == [(0, 1)]
}
