import ./region { Case }
import ./small {
  Index, Plan, Sketch, cases_after, is_in, messages_for, published_of, reshaping_of, table_of,
}

fn outcomes_of(within: Table, cases: [Case]) -> Set<Message?> {
  var found = Set<Message?>()
  for case in cases {
    messages = messages_for(within.rows, case)
    if messages.is_empty() { _ = found.add(none) }
    for message in messages { _ = found.add(message) }
  }

  found
}

// Every case of the published table is an example, so this tries them all.
fn expect_agrees(compared: Comparison, successors: fn(Example) -> List<Case>) {
  (changed, newly_covered) = (compared.changed_examples(), compared.newly_covered())
  for example in compared.before.examples {
    was = outcomes_of(compared.before, [example.case])
    now = outcomes_of(compared.after, successors(example))
    reported = changed.filter(entry => entry.example == example)
    expect reported.size == if was == now { 0 } else { 1 }
    expect reported.all(entry => entry.before == was.keys() and entry.after.size == now.size)
    expect reported.all(entry => entry.after.all(outcome => now.has(outcome)))

    gains_message = was.has(none) and was != now
    expect newly_covered.count(cases => is_in(example.case, cases))
      == if gains_message { 1 } else { 0 }
  }
}

test "a reshaping's effects are those found case by case" (
  sketches: List<Sketch>,
  at: Index,
  plan: Plan,
) {
  before = published_of(sketches)
  change = reshaping_of(before.questions[at], plan)
  after = rewrite.rewrite(before, change)
  compared = compare(before, after, change)
  expect_agrees(compared, example => cases_after(before, after, change, example))
  if plan is :split(_, _) { expect compared.changed_examples().is_empty() }
}

test "an edit may reorder, add and drop questions" (published: List<Sketch>, edited: List<Sketch>) {
  before = published_of(published)
  var after = table_of(edited)
  after.questions[0].name = "smoker"
  after.questions[1].name = "sex"
  after.questions[2].name = "age"
  after.examples = []
  expect_agrees(compare(before, after, none), example => {
    List.filled_by(3, sex => [example.case[2], sex, example.case[0]])
  })
}

test "a collision is traced to the published rows that were folded into it" {
  before =
    table_of([([1, 1, 7], :call), ([2, 1, 7], :call), ([7, 2, 7], :test), ([4, 1, 7], :visit)])
  change = reshaping_of(before.questions[0], :delete)
  after = rewrite.rewrite(before, change)
  expect compare(before, after, change).published_rows_behind(after.rows[0].cells) == [0, 1, 3]
}
