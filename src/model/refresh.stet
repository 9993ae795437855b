// What keeps a stale change from being refreshed.
import error
import ./contrast
import ./decision_table { Table }
import ./question { Question }
import ./region { Case, Region, any_covers, is_case_of }
import ./reshaping { Deletion, Merge, Reshaping, Split }
import ./rewrite { leads_to }
import ./rules { Rule, gives, is_covered }
import ./words { Name }

part proofs/refresh

pub fn cannot_refresh(reason: error.Sentence) -> error.Error {
  error.conflict(reason, code: "cannot_refresh")
}

// ## A merge, a split or a deletion

// The same request, made of the question as it is today. `since` has the reshapings in between.
pub fn repeat(request: Reshaping, since: [Reshaping], today: Question?) -> Reshaping {
  question = today else fail cannot_refresh("Its question has been deleted.")
  for category in request.question().categories {
    if request.takes(category) and since.any(later => later.takes(category)) {
      fail cannot_refresh("One of its categories has been merged, split or deleted.")
    }
  }

  if question.categories.any(category => request.makes(category) and not request.takes(category)) {
    fail cannot_refresh("A name that it needs has been taken.")
  }

  match request {
    :merge(merge) => :merge(Merge { ..merge, question })
    :split(split) => :split(Split { ..split, question })
    :delete(_) => :delete(Deletion { question })
  }
}

// ## An edit

// Nobody who had no message gets one.
pub spec fn spreads_nothing(before: Table, after: Table, change: Reshaping) -> Bool {
  every from: Case, to: Case {
    if is_case_of(from, before.questions)
        and leads_to(before, after, change, from, to)
        and is_covered(after.rows, to) {
      is_covered(before.rows, from)
    }
  }
}

// The two cases only differ in answers that can no longer be told apart.
spec fn are_joined(before: Table, change: Reshaping, a: Case, b: Case) -> Bool {
  at = before.position(change.question().name) else return false
  categories = before.questions[at].categories
  is_case_of(a, before.questions)
    and is_case_of(b, before.questions)
    and every i in 0..a.size { i == at or a[i] == b[i] }
    and (a[at] == b[at] or (change.joins(categories[a[at]]) and change.joins(categories[b[at]])))
}

// Whether it joins a case that has a message to one that has none.
pub fn joins_unlike_cases(before: Table, change: Reshaping) -> Bool {
  claim result == any a: Case, b: Case {
    are_joined(before, change, a, b)
      and is_covered(before.rows, a)
      and not is_covered(before.rows, b)
  }

  at = rewrite.position_of(before, change)
  asked = before.questions[at]
  joined =
    rewrite.successors(asked, asked, (a, b) => a == b or (change.joins(a) and change.joins(b)))
  spread = rewrite.move_rows(before.rows, at, joined)
  prove every a: Case, b: Case {
    if is_case_of(a, before.questions) or is_case_of(b, before.questions) {
      rewrite.moves_to(a, b, at, joined) == are_joined(before, change, a, b)
    }
  }

  proof covered_means_a_message(before.rows)
  proof covered_means_a_message(spread)
  covered = cells_of(before.rows)
  widened = cells_of(spread).filter(cells => not covered.has(cells))
  gained = contrast.minus(widened, covered, before.all_cases())
  prove every b: Case {
    any_covers(gained, b)
      == (is_case_of(b, before.questions)
        and is_covered(spread, b)
        and not is_covered(before.rows, b))
  }

  prove every b: Case {
    if is_case_of(b, before.questions) {
      is_covered(spread, b) == any a: Case {
        are_joined(before, change, a, b) and is_covered(before.rows, a)
      }
    }
  }

  proof region.empty_means_no_case(gained, before.questions)
  not gained.is_empty()
}

fn cells_of(rows: [Rule]) -> List<Region> {
  claim every case: Case { any_covers(result, case) == is_covered(rows, case) }

  rows.map(row => row.cells)
}

// A name is safe to put in a reply or a log, whoever chose it.
pub fn left_out_by(question: Name) -> error.Error {
  cannot_refresh(
    error.any_text(
      "A merge or a deletion of {question} would give a message to people whom it left out."
    )
  )
}
