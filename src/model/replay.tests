import error
import ./small {
  Index, Plan, Sketch, answers_after, messages_for, published_of, reshaping_of, table_of,
}
import ./written { Answers }

// Reshapes each question that has a plan, beginning with the one at `start`.
fn reshapings_of(first: Table, plans: [Plan?; 3], start: Index) -> List<Reshaping> {
  var since = List<Reshaping>()
  for step in 0..3 {
    at = (start + step) % 3
    if plans[at] is some(plan) { since.push(reshaping_of(first.questions[at], plan)) }
  }

  since
}

// Each person's answers today, and the messages that the table gave them.
fn people_after(first: Table, since: [Reshaping]) -> List<(Answers, Set<Text>)> {
  var people = List<(Answers, Set<Text>)>()
  for example in first.examples {
    var today: List<Answers> = [written.write_example(first, example).answers]
    for change in since {
      today = today.flat_map(answers => answers_after(answers, change))
    }

    for answers in today {
      people.push((answers, messages_for(first.rows, example.case)))
    }
  }

  people
}

test "an edit is replayed exactly when nobody whom it left out would get a message" (
  sketches: List<Sketch>,
  plans: [Plan?; 3],
  start: Index,
) {
  settled = table_of(sketches)
  since = reshapings_of(settled, plans, start)
  people = people_after(settled, since).map(((answers, messages)) => (answers, messages.is_empty()))
  if people.any(one => people.any(other => one.0 == other.0 and one.1 != other.1)) {
    expect for_refresh(settled, since) fails error.Error { status: 409, .. }
    return
  }

  draft = for_refresh(settled, since)
  for (answers, is_left_out) in people {
    expect messages_for(draft.rows, written.read_answers(draft, answers, "")).is_empty()
      == is_left_out
  }
}

test "a version is restored exactly when everyone can get what it gave them, and then they do" (
  sketches: List<Sketch>,
  plans: [Plan?; 3],
  start: Index,
) {
  version = published_of(sketches)
  since = reshapings_of(version, plans, start)
  people = people_after(version, since)
  is_mixed = people.any(one => people.any(other => one.0 == other.0 and one.1 != other.1))
  if is_mixed or since.any(change => change is :delete(_)) {
    expect for_restore(version, since) fails error.Error { status: 409, .. }
    return
  }

  draft = for_restore(version, since)
  expect draft.title == version.title and draft.examples.size == people.size
  for (answers, messages) in people {
    expect messages_for(draft.rows, written.read_answers(draft, answers, "")) == messages
  }
}

test "with no reshapings since, it's the version as it was written" (sketches: List<Sketch>) {
  expect for_restore(published_of(sketches), []) == published_of(sketches)
}
