// Brings a table past the reshapings that have been published since. A refresh does that to an
// edit's draft, and a restore to an old version. They only differ in what they refuse
// (`bring_past`).
import ./decision_table { Example, Table }
import ./refresh
import ./region { Case, is_case_of }
import ./reshaping { Reshaping }
import ./restore { cannot_restore }
import ./rewrite { ends_up, leads_to, moves_everyone, rewritten }
import ./rules { gives, is_covered }

part proofs/replay

// Rewrites the draft as if it had been a published table all along. Fails if that would spread a
// message, since a review only compares the draft with today's table, and may not show it.
pub fn for_refresh(settled: Table, since: [Reshaping]) -> Table {
  claim if succeeds {
    result == rewritten(settled, since) and keeps_exclusions(settled, since, result)
  }

  replay(settled, since, :refresh)
}

// Returns the version in today's categories. Fails unless that has all of its questions, keeps to
// the limits, and gives everyone what the version gave them.
pub fn for_restore(version: Table, since: [Reshaping]) -> Table {
  claim if succeeds {
    result == rewritten(version, since)
      and gives_the_same(version, since, result)
      and is_everyone_placed(version, since, result)
      and has_the_examples(version, since, result)
  }

  claim if succeeds {
    result.title == version.title and asks_the_same(version, result)
  }

  claim if since.is_empty() { succeeds and result == version }

  replay(version, since, :restore)
}

type Purpose = refresh | restore

fn replay(first: Table, since: [Reshaping], purpose: Purpose) -> Table {
  var draft = first
  for done, change in since {
    invariant draft == rewritten(first, since[..done])

    // What the caller claims of the result holds after every step.
    invariant is_sound(first, since[..done], draft, purpose)

    after = bring_past(draft, change, purpose)
    proof one_more_step(first, since[..done], since[..done + 1], change, draft, after, purpose)
    draft = after
  }

  draft
}

// A refresh lets rows collide, since a person settles them, and only a spread message could go
// unseen. A restore has to give everyone what they had, so it lets nothing change.
spec fn is_allowed(before: Table, after: Table, change: Reshaping, purpose: Purpose) -> Bool {
  match purpose {
    :refresh => refresh.spreads_nothing(before, after, change)
    :restore => change is not :delete(_) and restore.alters_nobody(before, after, change)
  }
}

fn bring_past(before: Table, change: Reshaping, purpose: Purpose) -> Table {
  claim if succeeds {
    rewrite.rewrite(before, change) returns fresh and fresh == result
  }

  // It's refused just if it's too large, or isn't allowed.
  claim if rewrite.rewrite(before, change) returns fresh {
    succeeds == (fresh.check_size() returns _ and is_allowed(before, fresh, change, purpose))
  }

  if purpose is :restore and change is :delete(_) {
    fail cannot_restore("One of its questions has been deleted.")
  }

  after = rewrite.rewrite(before, change)
  proof rewrite.rewriting_moves_everyone(before, change)
  match purpose {
    :refresh => {
      after.check_size()
      proof refresh.joining_shows_what_spreads(before, change, after)
      if change is not :split(_) and refresh.joins_unlike_cases(before, change) {
        fail refresh.left_out_by(change.question().name)
      }
    }
    :restore => {
      after.check_size() catch _ {
        fail cannot_restore("A split has made it too large for a table.")
      }

      if change is :merge(_) and not restore.keeps_outcomes(before, after, change) {
        fail cannot_restore("Categories that it treated differently have been merged.")
      }
    }
  }

  after
}

// ## What the claims mean

// Whoever `settled` gave no message still gets none from `draft`.
spec fn keeps_exclusions(settled: Table, since: [Reshaping], draft: Table) -> Bool {
  every from: Case, to: Case {
    if is_case_of(from, settled.questions)
        and ends_up(settled, since, from, to)
        and is_covered(draft.rows, to) {
      is_covered(settled.rows, from)
    }
  }
}

spec fn gives_the_same(version: Table, since: [Reshaping], draft: Table) -> Bool {
  every from: Case, to: Case, message: Text {
    if ends_up(version, since, from, to) {
      gives(draft.rows, to, message) == gives(version.rows, from, message)
    }
  }
}

// `ends_up` leaves nobody out, and each of the draft's cases is somebody's.
spec fn is_everyone_placed(version: Table, since: [Reshaping], draft: Table) -> Bool {
  every from: Case {
    if is_case_of(from, version.questions) {
      any to: Case {
        is_case_of(to, draft.questions) and ends_up(version, since, from, to)
      }
    }
  }
    and every to: Case {
      if is_case_of(to, draft.questions) {
        any from: Case {
          is_case_of(from, version.questions) and ends_up(version, since, from, to)
        }
      }
    }
}

spec fn has_the_examples(version: Table, since: [Reshaping], draft: Table) -> Bool {
  every moved: Example {
    draft.examples.has(moved) == any example in version.examples {
      example.name == moved.name and ends_up(version, since, example.case, moved.case)
    }
  }
}

spec fn asks_the_same(version: Table, draft: Table) -> Bool {
  draft.questions.map(asked => asked.name) == version.questions.map(asked => asked.name)
}
