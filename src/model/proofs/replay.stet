// Why checking one reshaping at a time is enough for all of them.
part of replay

// What holds of the draft after each reshaping.
spec fn is_sound(first: Table, since: [Reshaping], draft: Table, purpose: Purpose) -> Bool {
  match purpose {
    :refresh => are_all_cases(first, since, draft) and keeps_exclusions(first, since, draft)
    :restore => gives_the_same(first, since, draft)
      and is_everyone_placed(first, since, draft)
      and has_the_examples(first, since, draft)
      and draft.title == first.title
      and asks_the_same(first, draft)
  }
}

spec fn are_all_cases(first: Table, since: [Reshaping], draft: Table) -> Bool {
  every from: Case, to: Case {
    if is_case_of(from, first.questions) and ends_up(first, since, from, to) {
      is_case_of(to, draft.questions)
    }
  }
}

proof fn one_more_step(
  first: Table,
  earlier: [Reshaping],
  since: [Reshaping],
  change: Reshaping,
  before: Table,
  after: Table,
  purpose: Purpose,
) {
  require since.last() == some(change) and earlier == since[..since.size - 1]
  require before == rewritten(first, earlier) and after == rewritten(first, since)
  require rewrite.rewrite(before, change) returns fresh and fresh == after
  require is_sound(first, earlier, before, purpose) and is_allowed(before, after, change, purpose)
  claim is_sound(first, since, after, purpose)

  rewrite.rewriting_moves_everyone(before, change)
  cases_lead_to_cases(before, after, change)
  everyone_moves_on(first, earlier, since, change, before, after)
}

proof fn everyone_moves_on(
  first: Table,
  earlier: [Reshaping],
  since: [Reshaping],
  change: Reshaping,
  before: Table,
  after: Table,
) {
  require since.last() == some(change) and earlier == since[..since.size - 1]
  require before == rewritten(first, earlier) and after == rewritten(first, since)
  require moves_everyone(before, after, change)
  claim if is_everyone_placed(first, earlier, before) { is_everyone_placed(first, since, after) }
  claim if has_the_examples(first, earlier, before) { has_the_examples(first, since, after) }

  prove every from: Case, to: Case {
    ends_up(first, since, from, to) == any middle: Case {
      ends_up(first, earlier, from, middle) and leads_to(before, after, change, middle, to)
    }
  }

  prove if has_the_examples(first, earlier, before) {
    every moved in after.examples {
      any example in first.examples {
        example.name == moved.name and ends_up(first, since, example.case, moved.case)
      }
    }
  } by {
    prove every example in before.examples { before.examples.has(example) }
    prove every moved in after.examples { after.examples.has(moved) }
  }

  prove if has_the_examples(first, earlier, before) {
    every example in first.examples {
      every middle: Case {
        if ends_up(first, earlier, example.case, middle) {
          before.examples.has(Example { name: example.name, case: middle })
        }
      }
    }
  }
}

proof fn cases_lead_to_cases(before: Table, after: Table, change: Reshaping) {
  claim if change.reshaped() returns _ and rewrite.has_new_questions(before, after, change) {
    every from: Case, to: Case {
      if is_case_of(from, before.questions) and leads_to(before, after, change, from, to) {
        is_case_of(to, after.questions)
      }
    }
  }
}
