// Brings an edit's draft past the reshapings that have been published since it was proposed.
import ./contrast
import ./decision_table { Table }
import ./reshaping { Reshaping }
import ./rewrite

// Rewrites the draft as if it had been a published table all along.
pub fn replay(take draft: Table, since: [Reshaping]) -> Table {
  for change in since {
    // Once a question is deleted, the draft doesn't ask a later one of the same name.
    if draft.position(change.question().name) is none { continue }
    draft = rewrite.rewrite(draft, change)
    draft.check_size()
  }

  draft
}

// Whether decisions gave some case of `after` other messages than rewriting `before` did.
pub fn was_decided(before: Table, after: Table, change: Reshaping) -> Bool {
  fresh = rewrite.rewrite(before, change)
  not contrast.between(after.rows, fresh.rows, after.all_cases()).is_empty()
}
