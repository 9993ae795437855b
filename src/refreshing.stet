// The route by which an author replaces a stale change with one that's up to date.
import error
import json { Json }
import server/db { Tx }
import server/http { Created }
import server/verbs { Verbs }
import ./access { Author, Party }
import ./catalog
import ./changes { Change, Receipt }
import ./model/replay
import ./model/reshaping { Reshaping, cannot_refresh }
import ./model/words { Name }
import ./proposals
import ./questions
import ./since { Version }
import ./turns

pub fn add_routes(edit router: http.Router<Text>) {
  router.change("POST /changes/:id/refresh", refresh_change)
}

// The revision that the author last saw.
data Refresh is Json { revision: Int }

fn refresh_change(author: Author, edit tx: Tx, id: Int, wanted: Refresh) -> Created<Receipt> {
  turns.wait(edit tx)
  stale = changes.find(edit tx, id)
  party = author.as_party(stale.id, stale.author_id)
  changes.check_revision(stale, wanted.revision)
  if not changes.is_stale(edit tx, stale) {
    fail error.conflict("That change is up to date.", code: "not_stale")
  }

  receipt = match stale.reshaping {
    some(request) => refresh_reshaping(edit tx, author, stale, request.value)
    none => refresh_edit(edit tx, author, stale)
  }

  mark_replaced(edit tx, party, receipt.id)
  Created(receipt)
}

fn refresh_reshaping(edit tx: Tx, author: Author, stale: Change, request: Reshaping) -> Receipt {
  seen = request.question()
  today = questions.find(edit tx, seen.name)
  repeated = request.repeated(since.reshapings(edit tx, stale, [seen]), today)
  proposals.propose_reshaping(edit tx, author, stale.reason, repeated, stale)
}

fn refresh_edit(edit tx: Tx, author: Author, stale: Change) -> Receipt {
  name = stale.edited_table else panic("a change is an edit or a reshaping")
  draft = changes.find_draft(edit tx, stale.id, name)
  for version in since.versions(edit tx, draft) { check_nobody_wrote(edit tx, name, version) }

  reshapings = since.reshapings(edit tx, stale, draft.after.value.questions)
  after = replay.replay(draft.after.value, reshapings)
  current = catalog.find(edit tx, name)
  receipt = proposals.add_change(edit tx, author, stale.reason, name, none, stale.id)
  proposals.add_draft(edit tx, author, receipt.id, name, current, after, none)
  receipt
}

// Fails unless that version of the table is only a rewriting of the one before it. Anything else is
// somebody's work, which the edit would overwrite.
fn check_nobody_wrote(edit tx: Tx, name: Name, version: Version) {
  reshaping =
    version.reshaping else fail cannot_refresh("Another edit of that table has been published.")
  published = changes.find_draft(edit tx, version.change_id, name)
  before = published.before else panic("only a published table is reshaped")
  if replay.was_decided(before.value, published.after.value, reshaping.value) {
    fail cannot_refresh("A decision about that table has been published.")
  }
}

fn mark_replaced(edit tx: Tx, party: Party, replacement_id: Int) {
  tx.must_change("""
    update {party.change()}
    set status = 'withdrawn', replaced_by = {replacement_id}, closed_by = {party.id}, closed_at = now()
    where id = {party.change_id}
    """)
}
