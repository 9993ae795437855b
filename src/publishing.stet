// The routes that close a change.
import error
import json { Json }
import server/db { Tx }
import server/http
import server/row
import ./access { Bearer, Participant, Party, Reviewer }
import ./catalog
import ./changes { Change, Receipt, Status }
import ./model/rules
import ./model/words { Remark }
import ./questions
import ./turns

pub fn add_routes(edit router: http.Router<Bearer>) {
  turns.add_route(edit router, "POST /changes/:id/publish", publish)
  turns.add_route(edit router, "POST /changes/:id/reject", reject)
  turns.add_route(edit router, "POST /changes/:id/withdraw", withdraw)
}

// The revision that the reviewer read.
data Approval is Json { revision: Int }

// A failure rolls back the tables that were saved before it.
fn publish(reviewer: Reviewer, edit tx: Tx, id: Int, approval: Approval) -> Receipt {
  // It's the revision that the reviewer read.
  claim before changes.check_current(_, _, revision) { revision == approval.revision }
  claim if succeeds { mark_published returned _ }

  turns.wait(edit tx, reviewer.bearer)
  change = changes.find(edit tx, id)
  changes.check_current(edit tx, change, approval.revision)
  if change.reshaping is some(reshaping) { questions.reshape(edit tx, reviewer, reshaping.value) }

  names = changes.draft_names(edit tx, change.id)
  for done, name in names {
    invariant every i in 0..done {
      catalog.save(change_id: change.id, name: names[i]) returned _
    }

    content = changes.find_draft(edit tx, change.id, name).after.value
    if not rules.contradictions(content.rows).is_empty() {
      fail error.conflict("Some rows still contradict each other.", code: "contradictions")
    }

    catalog.save(edit tx, reviewer, change.id, name, content)
  }

  changes.note_overtaken(edit tx, reviewer, change)
  mark_published(edit tx, reviewer, change)
}

fn mark_published(edit tx: Tx, reviewer: Reviewer, change: Change) -> Receipt {
  row.required(tx.execute_one<Receipt>("""
    update {access.changes_to_review(reviewer)}
    set status = 'published', closed_by = {reviewer.id}, closed_at = clock_timestamp(),
      published_after = (select max(newest.id) from {access.changes()} newest)
    where id = {change.id} returning id, status, revision
    """))
}

data Closing is Json { comment: Remark }

fn reject(caller: Participant, edit tx: Tx, id: Int, closing: Closing) -> Receipt {
  party = party_to_open_change(caller, edit tx, id)
  if party.is_author { fail error.forbidden("Only a reviewer may reject a change.") }
  abandon(edit tx, party, id, :rejected, closing.comment)
}

fn withdraw(caller: Participant, edit tx: Tx, id: Int, closing: Closing) -> Receipt {
  party = party_to_open_change(caller, edit tx, id)
  if not party.is_author {
    fail error.forbidden("Only its author may withdraw a change.")
  }

  abandon(edit tx, party, id, :withdrawn, closing.comment)
}

fn party_to_open_change(caller: Participant, edit tx: Tx, id: Int) -> Party {
  turns.wait(edit tx, caller.bearer)
  change = changes.find(edit tx, id)
  party = caller.as_party(id, change.author_id)
  changes.check_open(change)
  party
}

fn abandon(edit tx: Tx, party: Party, id: Int, status: Status, comment: Remark) -> Receipt {
  proved require status is :rejected | :withdrawn

  row.required(tx.execute_one<Receipt>("""
    update {party.change()}
    set status = {status}, comment = {comment}, closed_by = {party.id}, closed_at = clock_timestamp()
    where id = {id} returning id, status, revision
    """))
}
