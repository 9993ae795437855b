// Brings an old version of a table past the reshapings that have been published since.
import error
import ./contrast
import ./decision_table { Example, Table }
import ./region { Case, is_case_of }
import ./reshaping { Reshaping }
import ./rewrite { ends_up, leads_to, rewritten }
import ./rules { Rule, gives }

part proofs/restore

spec fn gives_the_same(version: Table, since: [Reshaping], draft: Table) -> Bool {
  every from: Case, to: Case, message: Text {
    if ends_up(version, since, from, to) {
      gives(draft.rows, to, message) == gives(version.rows, from, message)
    }
  }
}

// `ends_up` leaves nobody out, and each of the draft's cases is somebody's.
spec fn is_everyone_placed(version: Table, since: [Reshaping], draft: Table) -> Bool {
  every from: Case {
    if is_case_of(from, version.questions) {
      any to: Case {
        is_case_of(to, draft.questions) and ends_up(version, since, from, to)
      }
    }
  }
    and every to: Case {
      if is_case_of(to, draft.questions) {
        any from: Case {
          is_case_of(from, version.questions) and ends_up(version, since, from, to)
        }
      }
    }
}

spec fn has_the_examples(version: Table, since: [Reshaping], draft: Table) -> Bool {
  every moved: Example {
    draft.examples.has(moved) == any example in version.examples {
      example.name == moved.name and ends_up(version, since, example.case, moved.case)
    }
  }
}

// Returns the version in today's categories. Fails unless that has all of its questions, keeps to
// the limits, and gives everyone what the version gave them.
pub fn restore(version: Table, since: [Reshaping]) -> Table {
  claim if succeeds {
    result == rewritten(version, since)
      and gives_the_same(version, since, result)
      and is_everyone_placed(version, since, result)
      and has_the_examples(version, since, result)
  }

  claim if succeeds {
    result.title == version.title and asks_the_same(version, result)
  }

  claim if since.is_empty() { succeeds and result == version }

  var draft = version
  for done, change in since {
    after = bring_past(draft, change)
    proof one_more_step(version, since[..done], since[..done + 1], change, draft, after)
    draft = after
  }

  draft
}

spec fn asks_the_same(version: Table, draft: Table) -> Bool {
  draft.questions.map(asked => asked.name) == version.questions.map(asked => asked.name)
}

spec fn alters_nobody(before: Table, after: Table, change: Reshaping) -> Bool {
  every from: Case, to: Case, message: Text {
    if leads_to(before, after, change, from, to) {
      gives(after.rows, to, message) == gives(before.rows, from, message)
    }
  }
}

fn bring_past(before: Table, change: Reshaping) -> Table {
  claim if succeeds {
    rewrite.rewrite(before, change) returns fresh
      and fresh == result
      and alters_nobody(before, result, change)
      and moves_everyone(before, result, change)
  }

  claim if succeeds {
    result.title == before.title and asks_the_same(before, result)
  }

  // A split or a merge is only refused for its size, or for somebody's outcome.
  claim if change is not :delete(_)
      and rewrite.rewrite(before, change) returns fresh
      and fresh.check_size() returns _
      and alters_nobody(before, fresh, change) {
    succeeds
  }

  if change is :delete(_) {
    fail cannot_restore("One of its questions has been deleted.")
  }

  after = rewrite.rewrite(before, change)
  proof rewriting_moves_everyone(before, change)
  after.check_size() catch _ {
    fail cannot_restore("A split has made it too large for a table.")
  }

  if change is :merge(_) and not keeps_outcomes(before, after, change) {
    fail cannot_restore("Categories that it treated differently have been merged.")
  }

  after
}

fn keeps_outcomes(before: Table, after: Table, change: Reshaping) -> Bool {
  proved require change is :merge(_) and rewrite.has_new_questions(before, after, change)
  proved require moves_everyone(before, after, change)
  claim result == alters_nobody(before, after, change)

  traced = trace_back(before, after, change)
  altered = contrast.between(before.rows, traced, before.all_cases())
  proof region.empty_means_no_case(altered, before.questions)
  proof tracing_back_shows_who_is_altered(before, after, change, traced)
  altered.is_empty()
}

// Returns the rows of `after` in the categories of `before`.
fn trace_back(before: Table, after: Table, change: Reshaping) -> List<Rule> {
  proved require change is :merge(_) and rewrite.has_new_questions(before, after, change)
  claim is_traced_back(result, before, after, change)

  at = rewrite.position_of(before, change)
  sources = rewrite.successors(
    after.questions[at],
    before.questions[at],
    (to, from) => change.becomes(from, to),
  )
  prove every from: Case, to: Case {
    rewrite.moves_to(to, from, at, sources) == leads_to(before, after, change, from, to)
  }

  rewrite.move_rows(after.rows, at, sources)
}

pub fn cannot_restore(reason: error.Sentence) -> error.Error {
  error.conflict(reason, code: "cannot_restore")
}
