import error
import ./small { Index, Plan, Sketch, answers_after, messages_for, published_of, reshaping_of }
import ./written { Answers }

test "a version is restored exactly when everyone can get what it gave them, and then they do" (
  sketches: List<Sketch>,
  plans: [Plan?; 3],
  first: Index,
) {
  version = published_of(sketches)
  var since = List<Reshaping>()
  for step in 0..3 {
    at = (first + step) % 3
    if plans[at] is some(plan) { since.push(reshaping_of(version.questions[at], plan)) }
  }

  // Each person's answers today, and what the version gave them.
  var people = List<(Answers, Set<Text>)>()
  for example in version.examples {
    var today: List<Answers> = [written.write_example(version, example).answers]
    for change in since {
      today = today.flat_map(answers => answers_after(answers, change))
    }

    for answers in today {
      people.push((answers, messages_for(version.rows, example.case)))
    }
  }

  is_mixed = people.any(one => people.any(other => one.0 == other.0 and one.1 != other.1))
  if is_mixed or since.any(change => change is :delete(_)) {
    expect restore(version, since) fails error.Error { status: 409, .. }
    return
  }

  draft = restore(version, since)
  expect draft.title == version.title and draft.examples.size == people.size
  for (answers, messages) in people {
    expect messages_for(draft.rows, written.read_answers(draft, answers, "")) == messages
  }
}

test "with no reshapings since, it's the version as it was written" (sketches: List<Sketch>) {
  expect restore(published_of(sketches), []) == published_of(sketches)
}
