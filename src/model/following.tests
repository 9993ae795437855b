import error
import ./small { Index, Plan, Sketch, cases_after, messages_for, published_of, reshaping_of }

test "everyone who is joined gets what the followed category had, and the others keep their own" (
  sketches: List<Sketch>,
  at: Index,
  plan: Plan,
  followed: Index,
) {
  published = published_of(sketches)
  change = reshaping_of(published.questions[at], plan)
  draft = rewrite.rewrite(published, change)
  name = published.questions[at].categories[followed]
  joined: List<Int> = match plan {
    :merge_two(spared, _) => [(spared + 1) % 3, (spared + 2) % 3]
    :merge_all | :delete => [0, 1, 2]
    :split(_, _) => []
  }

  if not joined.has(followed) {
    expect follow(draft, published, change, name) fails error.Error { status: 400, .. }
    return
  }

  after = follow(draft, published, change, name)
  for example in published.examples {
    var source = copy example.case
    if joined.has(source[at]) { source[at] = followed }
    for case in cases_after(published, after, change, example) {
      expect messages_for(after.rows, case) == messages_for(published.rows, source)
    }
  }

  expect after.title == draft.title and after.examples == draft.examples
  expect after.rows.size <= published.rows.size and rules.fold(after.rows) == after.rows
}

test "rows that only differed in the other categories are folded" {
  published = published_of([([3, 1, 7], :call), ([1, 2, 7], :call), ([2, 2, 7], :visit)])
  change = reshaping_of(published.questions[0], :delete)
  expect follow(rewrite.rewrite(published, change), published, change, "a").rows
    == [Rule { cells: [Choices(3), Choices(7)], message: "call" }]
}
