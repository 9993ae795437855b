import ./region { Case }
import ./small {
  Index, Plan, Sketch, cases_after, is_in, messages_for, published_of, reshaping_of, table_of,
}

fn outcome_of(within: Table, cases: [Case]) -> Outcome {
  messages = messages_for(within.rows, cases[0])
  if messages.size <= 1 and cases.all(case => messages_for(within.rows, case) == messages) {
    return :message(messages.keys().first() else return :no_message)
  }

  positions: List<Size> = List.filled_by(within.rows.size, at => at)
  :mixed_rows(positions.filter(at => cases.any(case => is_in(case, within.rows[at].cells))))
}

// Every case of the published table is an example, so this tries them all.
fn expect_agrees(compared: Comparison, successors: fn(Example) -> List<Case>) {
  (changed, newly_covered) = (compared.changed_examples(), compared.newly_covered())
  for example in compared.before.examples {
    before = outcome_of(compared.before, [example.case])
    after = outcome_of(compared.after, successors(example))
    expect changed.filter(entry => entry.example == example)
      == if before == after { [] } else { [ChangedExample { example, before, after }] }

    gains_message = before is :no_message and after is not :no_message
    expect newly_covered.count(cases => is_in(example.case, cases))
      == if gains_message { 1 } else { 0 }
  }
}

test "a reshaping's effects are those found case by case" (
  sketches: List<Sketch>,
  at: Index,
  plan: Plan,
) {
  before = published_of(sketches)
  change = reshaping_of(before.questions[at], plan)
  after = rewrite.rewrite(before, change)
  compared = compare(before, after, change)
  expect_agrees(compared, example => cases_after(before, after, change, example))
  if plan is :split(_, _) { expect compared.changed_examples().is_empty() }
}

test "an edit may reorder, add and drop questions" (published: List<Sketch>, edited: List<Sketch>) {
  before = published_of(published)
  questions = small.questions_named(["smoker", "sex", "age"])
  after = Table(before.title, questions, small.rules_of(edited), [])
  expect_agrees(compare(before, after, none), example => {
    List.filled_by(3, sex => [example.case[2], sex, example.case[0]])
  })
}

test "a collision is traced to the published rows that were folded into it" {
  before =
    table_of([([1, 1, 7], :call), ([2, 1, 7], :call), ([7, 2, 7], :test), ([4, 1, 7], :visit)])
  change = reshaping_of(before.questions[0], :delete)
  after = rewrite.rewrite(before, change)
  expect compare(before, after, change).published_rows_behind(after.rows[0].cells) == [0, 1, 3]
}
