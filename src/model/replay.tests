import error
import ./small { Index, Plan, Sketch, answers_after, messages_for, reshaping_of, table_of }
import ./written { Answers }

test "an edit is replayed exactly when nobody whom it left out would get a message" (
  sketches: List<Sketch>,
  plans: [Plan?; 3],
  first: Index,
) {
  settled = table_of(sketches)
  var since = List<Reshaping>()
  for step in 0..3 {
    at = (first + step) % 3
    if plans[at] is some(plan) { since.push(reshaping_of(settled.questions[at], plan)) }
  }

  // Each person's answers today, and whether the edit left them out.
  var people = List<(Answers, Bool)>()
  for example in settled.examples {
    var today: List<Answers> = [written.write_example(settled, example).answers]
    for change in since {
      today = today.flat_map(answers => answers_after(answers, change))
    }

    for answers in today {
      people.push((answers, messages_for(settled.rows, example.case).is_empty()))
    }
  }

  if people.any(one => people.any(other => one.0 == other.0 and one.1 != other.1)) {
    expect replay(settled, since) fails error.Error { status: 409, .. }
    return
  }

  draft = replay(settled, since)
  for (answers, is_left_out) in people {
    expect messages_for(draft.rows, written.read_answers(draft, answers, "")).is_empty()
      == is_left_out
  }
}
