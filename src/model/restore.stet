// What keeps an old version of a table from being restored.
import error
import ./contrast
import ./decision_table { Table }
import ./region { Case, is_case_of }
import ./reshaping { Reshaping }
import ./rewrite { leads_to, moves_everyone }
import ./rules { Rule, gives }

part proofs/restore

pub fn cannot_restore(reason: error.Sentence) -> error.Error {
  error.conflict(reason, code: "cannot_restore")
}

// Everyone has just the messages that they had.
pub spec fn alters_nobody(before: Table, after: Table, change: Reshaping) -> Bool {
  every from: Case, to: Case, message: Text {
    if leads_to(before, after, change, from, to) {
      gives(after.rows, to, message) == gives(before.rows, from, message)
    }
  }
}

// Whether merging `before` as `after` has only joined cases that it treated alike.
pub fn keeps_outcomes(before: Table, after: Table, change: Reshaping) -> Bool {
  proved require change is :merge(_) and rewrite.has_new_questions(before, after, change)
  proved require moves_everyone(before, after, change)
  claim result == alters_nobody(before, after, change)

  traced = trace_back(before, after, change)
  altered = contrast.between(before.rows, traced, before.all_cases())
  proof region.empty_means_no_case(altered, before.questions)
  proof tracing_back_shows_who_is_altered(before, after, change, traced)
  altered.is_empty()
}

// Returns the rows of `after` in the categories of `before`.
fn trace_back(before: Table, after: Table, change: Reshaping) -> List<Rule> {
  proved require change is :merge(_) and rewrite.has_new_questions(before, after, change)
  claim is_traced_back(result, before, after, change)

  at = rewrite.position_of(before, change)
  sources = rewrite.successors(
    after.questions[at],
    before.questions[at],
    (to, from) => change.becomes(from, to),
  )
  prove every from: Case, to: Case {
    rewrite.moves_to(to, from, at, sources) == leads_to(before, after, change, from, to)
  }

  rewrite.move_rows(after.rows, at, sources)
}
