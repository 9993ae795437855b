// Brings an old version of a table past the reshapings that have been published since.
import error
import ./contrast
import ./decision_table { Table }
import ./reshaping { Reshaping }
import ./rewrite

// Returns the version in today's categories. Fails unless that gives everyone what it gave them.
pub fn restore(version: Table, since: [Reshaping]) -> Table {
  var draft = version
  for change in since { draft = bring_past(draft, change) }

  draft
}

fn bring_past(before: Table, change: Reshaping) -> Table {
  if change is :delete(_) {
    fail cannot_restore("One of its questions has been deleted.")
  }

  after = rewrite.rewrite(before, change)
  after.check_size() catch _ {
    fail cannot_restore("A split has made it too large for a table.")
  }

  if change is :merge(_) and not keeps_outcomes(before, after, change) {
    fail cannot_restore("Categories that it treated differently have been merged.")
  }

  after
}

// Whether each old case has the same messages as the new cases that it leads to have between them.
fn keeps_outcomes(before: Table, after: Table, change: Reshaping) -> Bool {
  at = before.position(change.question().name)
    else panic("only tables that ask a question are rewritten")
  sources = rewrite.successors(
    after.questions[at],
    before.questions[at],
    (to, from) => change.becomes(from, to),
  )
  traced = rewrite.move_rows(after.rows, at, sources)
  contrast.between(before.rows, traced, before.all_cases()).is_empty()
}

pub fn cannot_restore(reason: error.Sentence) -> error.Error {
  error.conflict(reason, code: "cannot_restore")
}
