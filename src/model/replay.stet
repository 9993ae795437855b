// Brings an edit's draft past the reshapings that have been published since it was proposed.
import error
import ./contrast
import ./decision_table { Table }
import ./region { Case, Region, any_covers, is_case_of }
import ./refresh { cannot_refresh }
import ./reshaping { Reshaping }
import ./rewrite { ends_up, leads_to, rewritten }
import ./rules { Rule, gives, is_covered }
import ./words { Name }

part proofs/replay

// Whoever `settled` gave no message still gets none from `draft`.
spec fn keeps_exclusions(settled: Table, since: [Reshaping], draft: Table) -> Bool {
  every from: Case, to: Case {
    if is_case_of(from, settled.questions)
        and ends_up(settled, since, from, to)
        and is_covered(draft.rows, to) {
      is_covered(settled.rows, from)
    }
  }
}

// Rewrites the draft as if it had been a published table all along. Fails if that would spread a
// message, since a review only compares the draft with today's table, and may not show it.
pub fn replay(settled: Table, since: [Reshaping]) -> Table {
  claim if succeeds {
    result == rewritten(settled, since) and keeps_exclusions(settled, since, result)
  }

  var draft = settled
  for done, change in since {
    invariant draft == rewritten(settled, since[..done])
    invariant keeps_exclusions(settled, since[..done], draft)
    invariant are_all_cases(settled, since[..done], draft)

    after = bring_past(draft, change)
    proof one_more_step(settled, since[..done], since[..done + 1], change, draft, after)
    draft = after
  }

  draft
}

// Nobody who had no message gets one.
spec fn spreads_nothing(before: Table, after: Table, change: Reshaping) -> Bool {
  every from: Case, to: Case {
    if is_case_of(from, before.questions)
        and leads_to(before, after, change, from, to)
        and is_covered(after.rows, to) {
      is_covered(before.rows, from)
    }
  }
}

fn bring_past(before: Table, change: Reshaping) -> Table {
  // It's only refused for its size, or for spreading a message.
  claim if rewrite.rewrite(before, change) returns fresh {
    succeeds == (fresh.check_size() returns _ and spreads_nothing(before, fresh, change))
  }

  claim if succeeds {
    rewrite.rewrite(before, change) returns fresh
      and fresh == result
      and spreads_nothing(before, result, change)
  }

  after = rewrite.rewrite(before, change)
  after.check_size()
  proof joining_shows_what_spreads(before, change, after)
  if change is not :split(_) and joins_unlike_cases(before, change) {
    fail left_out_by(change.question().name)
  }

  after
}

// The two cases only differ in answers that can no longer be told apart.
spec fn are_joined(before: Table, change: Reshaping, a: Case, b: Case) -> Bool {
  at = before.position(change.question().name) else return false
  categories = before.questions[at].categories
  is_case_of(a, before.questions)
    and is_case_of(b, before.questions)
    and every i in 0..a.size { i == at or a[i] == b[i] }
    and (a[at] == b[at] or (change.joins(categories[a[at]]) and change.joins(categories[b[at]])))
}

// Whether it joins a case that has a message to one that has none.
fn joins_unlike_cases(before: Table, change: Reshaping) -> Bool {
  claim result == any a: Case, b: Case {
    are_joined(before, change, a, b)
      and is_covered(before.rows, a)
      and not is_covered(before.rows, b)
  }

  at = rewrite.position_of(before, change)
  asked = before.questions[at]
  joined =
    rewrite.successors(asked, asked, (a, b) => a == b or (change.joins(a) and change.joins(b)))
  spread = rewrite.move_rows(before.rows, at, joined)
  prove every a: Case, b: Case {
    if is_case_of(a, before.questions) or is_case_of(b, before.questions) {
      rewrite.moves_to(a, b, at, joined) == are_joined(before, change, a, b)
    }
  }

  proof covered_means_a_message(before.rows)
  proof covered_means_a_message(spread)
  covered = cells_of(before.rows)
  widened = cells_of(spread).filter(cells => not covered.has(cells))
  gained = contrast.minus(widened, covered, before.all_cases())
  prove every b: Case {
    any_covers(gained, b)
      == (is_case_of(b, before.questions)
        and is_covered(spread, b)
        and not is_covered(before.rows, b))
  }

  prove every b: Case {
    if is_case_of(b, before.questions) {
      is_covered(spread, b) == any a: Case {
        are_joined(before, change, a, b) and is_covered(before.rows, a)
      }
    }
  }

  proof region.empty_means_no_case(gained, before.questions)
  not gained.is_empty()
}

fn cells_of(rows: [Rule]) -> List<Region> {
  claim every case: Case { any_covers(result, case) == is_covered(rows, case) }

  rows.map(row => row.cells)
}

// A name is safe to put in a reply or a log, whoever chose it.
fn left_out_by(question: Name) -> error.Error {
  cannot_refresh(
    error.any_text(
      "A merge or a deletion of {question} would give a message to people whom it left out."
    )
  )
}
