// The route by which an author replaces a stale change with one that's up to date.
import error
import json { Json }
import server/db { Tx }
import server/http { Created }
import server/verbs { Verbs }
import ./access { Author, Party }
import ./changes { Change, Receipt }
import ./model/reshaping { Reshaping, cannot_refresh }
import ./proposals
import ./questions
import ./since
import ./turns

pub fn add_routes(edit router: http.Router<Text>) {
  router.change("POST /changes/:id/refresh", refresh_change)
}

// The revision that the author last saw.
data Refresh is Json { revision: Int }

fn refresh_change(author: Author, edit tx: Tx, id: Int, wanted: Refresh) -> Created<Receipt> {
  turns.wait(edit tx)
  stale = changes.find(edit tx, id)
  party = author.as_party(stale.id, stale.author_id)
  changes.check_revision(stale, wanted.revision)
  if not changes.is_stale(edit tx, stale) {
    fail error.conflict("That change is up to date.", code: "not_stale")
  }

  reshaping = stale.reshaping else fail cannot_refresh("An edit has to be proposed again.")
  receipt = refresh_reshaping(edit tx, author, stale, reshaping.value)
  mark_replaced(edit tx, party, receipt.id)
  Created(receipt)
}

fn refresh_reshaping(edit tx: Tx, author: Author, stale: Change, request: Reshaping) -> Receipt {
  seen = request.question()
  today = questions.find(edit tx, seen.name)
  repeated = request.repeated(since.reshapings(edit tx, stale, [seen]), today)
  proposals.propose_reshaping(edit tx, author, stale.reason, repeated, stale)
}

fn mark_replaced(edit tx: Tx, party: Party, replacement_id: Int) {
  tx.must_change("""
    update {party.change()}
    set status = 'withdrawn', replaced_by = {replacement_id}, closed_by = {party.id}, closed_at = now()
    where id = {party.change_id}
    """)
}
