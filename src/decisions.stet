// The routes by which people settle contradictions, and the record of who decided what.
import error
import json { AsText, Json }
import sql { Row }
import server/db { Page, Tx }
import server/http { SignedIn }
import server/owned
import server/row
import server/verbs { Verbs }
import ./access { Participant }
import ./changes { Receipt }
import ./model/region
import ./model/review
import ./model/rules
import ./model/words { Message, Name }
import ./model/written { When, invalid }

pub fn add_routes(edit router: http.Router<Text>) {
  router.change("POST /changes/:id/decisions", decide)
  router.query("GET /changes/:id/decisions", list_decisions)
}

// `rows` are positions in the table's draft, as it is at that revision.
data NewDecision is Json { revision: Int, table_name: Name, rows: [Int; 2], message: Message }

fn decide(caller: Participant, edit tx: Tx, id: Int, wanted: NewDecision) -> Receipt {
  change = changes.find(edit tx, id)
  party = caller.as_party(id, change.author_id)
  changes.check_current(edit tx, change, wanted.revision)

  draft = changes.find_draft(edit tx, id, wanted.table_name)
  unsettled = draft.after.value
  a = unsettled.rows.get(wanted.rows[0]) else fail invalid("rows[0]", "The draft has no such row.")
  b = unsettled.rows.get(wanted.rows[1]) else fail invalid("rows[1]", "The draft has no such row.")
  if not rules.contradict(a, b) {
    fail invalid("rows", "Those rows don't contradict each other.")
  }

  messages = [a.message, b.message]
  if not party.is_author and not messages.has(wanted.message) {
    fail error.forbidden("A reviewer has to choose one of the two messages.")
  }

  when = written.write_when(unsettled, region.common(a.cells, b.cells))
  after = unsettled.settled(a, b, wanted.message)
  after.check_size()
  totals = review.totals(draft.before?.value, after, change.reshaping?.value)

  tx.must_change("""
    update {party.drafts()} set after = {AsText(after)}, totals = {AsText(totals)}
    where name = {draft.name}
    """)
  tx.execute("""
    insert into {access.decisions_to_add(party)} (change_id, revision, table_name, decided_by, cases, messages, message)
    values ({id}, {change.revision}, {draft.name}, {party.id}, {AsText(when)}, {messages}::text[], {wanted.message})
    """)
  row.required(
    tx.execute_one<Receipt>(
      "update {party.change()} set revision = revision + 1 where id = {id} returning id, status, revision"
    )
  )
}

// At `revision`, someone chose `message` in place of `messages`.
data Decision {
  revision: Int,
  table_name: Name,
  cases: AsText<When>,
  messages: List<Message>,
  message: Message,
  decided_by: Int,
  decided_at: Moment,
}

Decision is Row
Decision is Json { cases as "when" }

fn list_decisions(
  _: SignedIn<Text>,
  edit tx: Tx,
  id: Int,
  paging: owned.Wanted<100>,
) -> Page<Decision> {
  _ = changes.find(edit tx, id)
  tx.page<Decision>(access.decisions().where("change_id = {id}"), "revision", paging.page())
}
