// The routes that close a change.
import error
import json { Json }
import server/db { Tx }
import server/http
import server/row
import server/verbs { Verbs }
import ./access { Reviewer }
import ./catalog
import ./changes { Receipt }
import ./model/rules
import ./questions

pub fn add_routes(edit router: http.Router<Text>) {
  router.change("POST /changes/:id/publish", publish)
}

// The revision that the reviewer read.
data Approval is Json { revision: Int }

// A failure rolls back the tables that were saved before it.
fn publish(reviewer: Reviewer, edit tx: Tx, id: Int, approval: Approval) -> Receipt {
  change = changes.find(edit tx, id)
  changes.check_current(edit tx, change, approval.revision)
  if change.reshaping is some(reshaping) { questions.reshape(edit tx, reviewer, reshaping.value) }

  for name in changes.draft_names(edit tx, id) {
    content = changes.find_draft(edit tx, id, name).after.value
    if not rules.contradictions(content.rows).is_empty() {
      fail error.conflict("Some rows still contradict each other.", code: "contradictions")
    }

    catalog.save(edit tx, reviewer, id, name, content)
  }

  row.required(tx.execute_one<Receipt>("""
    update {access.changes_to_review(reviewer)}
    set status = 'published', closed_by = {reviewer.id}, closed_at = now()
    where id = {id} returning id, status, revision
    """))
}
