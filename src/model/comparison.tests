import ./region { Case }
import ./small {
  Index, Plan, Sketch, cases_after, is_in, messages_for, published_of, reshaping_of, table_of,
}

fn outcome_of(within: Table, cases: [Case]) -> Outcome {
  messages = messages_for(within.rows, cases[0])
  if messages.size <= 1 and cases.all(case => messages_for(within.rows, case) == messages) {
    return :message(messages.keys().first() else return :no_message)
  }

  positions: List<Size> = List.filled_by(within.rows.size, at => at)
  :mixed_rows(positions.filter(at => cases.any(case => is_in(case, within.rows[at].cells))))
}

fn briefly(outcome: Outcome) -> BriefOutcome {
  match outcome {
    :no_message => :no_message
    :message(message) => :message(Frozen.of(message))
    :mixed_rows(_) => :mixed
  }
}

// Every case of the published table is an example, so this tries them all.
fn expect_agrees(compared: Comparison, successors: fn(Example) -> List<Case>) {
  (changed, newly_covered) = (compared.changed_examples(), compared.newly_covered())
  groups = compared.changed_outcomes()
  for example in compared.before.examples {
    before = outcome_of(compared.before, [example.case])
    after = outcome_of(compared.after, successors(example))
    expect changed.filter(entry => entry.example == example)
      == if before == after { [] } else { [ChangedExample { example, before, after }] }

    gains_message = before is :no_message and after is not :no_message
    expect newly_covered.count(cases => is_in(example.case, cases))
      == if gains_message { 1 } else { 0 }

    listed = groups.filter(group => is_in(example.case, group.cells))
    expect listed.size == if before != after and not gains_message { 1 } else { 0 }
    for group in listed {
      expect briefly(before) == :message(group.before) and briefly(after) == group.after
    }
  }
}

test "a reshaping's effects are those found case by case" (
  sketches: List<Sketch>,
  at: Index,
  plan: Plan,
) {
  before = published_of(sketches)
  change = reshaping_of(before.questions[at], plan)
  after = rewrite.rewrite(before, change)
  compared = compare(before, after, change)
  expect_agrees(compared, example => cases_after(before, after, change, example))
  if plan is :split(_, _) { expect compared.changed_examples().is_empty() }
}

test "an edit may reorder, add and drop questions" (published: List<Sketch>, edited: List<Sketch>) {
  before = published_of(published)
  questions = small.questions_named(["smoker", "sex", "age"])
  after = Table(before.title, questions, small.rules_of(edited), [])
  expect_agrees(compare(before, after, none), example => {
    List.filled_by(3, sex => [example.case[2], sex, example.case[0]])
  })
}

test "an edit that keeps the questions is compared case by case too" (
  published: List<Sketch>,
  edited: List<Sketch>,
) {
  (before, after) = (published_of(published), table_of(edited))
  expect_agrees(compare(before, after, none), example => [example.case])
}

test "a row whose message is replaced is one group, though other rows overlap it or lie beside it" {
  before =
    table_of([([1, 1, 1], :call), ([2, 6, 1], :visit), ([3, 3, 6], :test), ([7, 7, 6], :test)])
  after = table_of([([1, 1, 1], :call), ([2, 6, 1], :visit), ([7, 7, 6], :call)])
  expect compare(before, after, none).changed_outcomes().map(group => group.cells)
    == [small.region_of([7, 7, 6])]
}

test "a collision is traced to the published rows that were folded into it" {
  before =
    table_of([([1, 1, 7], :call), ([2, 1, 7], :call), ([7, 2, 7], :test), ([4, 1, 7], :visit)])
  change = reshaping_of(before.questions[0], :delete)
  after = rewrite.rewrite(before, change)
  expect compare(before, after, change).published_rows_behind(after.rows[0].cells) == [0, 1, 3]
}
