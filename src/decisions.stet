// The routes by which people settle contradictions, and the record of who decided what.
import error
import json { AsText, Json }
import sql { Row }
import server/db { Page, Tx }
import server/http { SignedIn }
import server/owned
import server/row
import server/verbs { Verbs }
import ./access { Participant, Party }
import ./changes { Change, Draft, Receipt }
import ./model/decision_table { Table }
import ./model/region
import ./model/review
import ./model/rules { Rule }
import ./model/words { Message, Name }
import ./model/written { When, invalid }
import ./turns

pub fn add_routes(edit router: http.Router<Text>) {
  router.change("POST /changes/:id/decisions", decide)
  router.query("GET /changes/:id/decisions", list_decisions)
}

// `rows` are positions in the table's draft, as it is at that revision.
data NewDecision is Json { revision: Int, table_name: Name, rows: [Int; 2], message: Message }

fn decide(caller: Participant, edit tx: Tx, id: Int, wanted: NewDecision) -> Receipt {
  // What's recorded is what the person chose, at the revision that they saw.
  claim before record(_, _, change, draft, a, b, message) {
    change.revision == wanted.revision
      and message == wanted.message
      and draft.after.value.rows.get(wanted.rows[0]) == some(a)
      and draft.after.value.rows.get(wanted.rows[1]) == some(b)
  }

  claim if succeeds { replace_draft returned _ }

  turns.wait(edit tx)
  change = changes.find(edit tx, id)
  party = caller.as_party(change.id, change.author_id)
  changes.check_current(edit tx, change, wanted.revision)

  draft = changes.find_draft(edit tx, change.id, wanted.table_name)
  unsettled = draft.after.value
  a = unsettled.rows.get(wanted.rows[0]) else fail invalid("rows[0]", "The draft has no such row.")
  b = unsettled.rows.get(wanted.rows[1]) else fail invalid("rows[1]", "The draft has no such row.")
  if not rules.contradict(a, b) {
    fail invalid("rows", "Those rows don't contradict each other.")
  }

  if not party.is_author and not [a.message, b.message].has(wanted.message) {
    fail error.forbidden("A reviewer has to choose one of the two messages.")
  }

  after = unsettled.settled(a, b, wanted.message)
  after.check_size()

  receipt = next_revision(edit tx, party)
  record(edit tx, party, change, draft, a, b, wanted.message)
  replace_draft(edit tx, party, change, draft, after)
  receipt
}

fn record(
  edit tx: Tx,
  party: Party,
  change: Change,
  draft: Draft,
  a: Rule,
  b: Rule,
  message: Message,
) {
  // A reviewer can't publish words of their own.
  proved require party.is_author or message == a.message or message == b.message

  when = written.write_when(draft.after.value, region.common(a.cells, b.cells))
  messages = [a.message, b.message]
  tx.execute("""
    insert into {access.decisions_to_add(party)} (change_id, revision, table_name, decided_by, cases, messages, message)
    values ({change.id}, {change.revision}, {draft.name}, {party.id}, {AsText(when)}, {messages}::text[], {message})
    """)
}

fn replace_draft(edit tx: Tx, party: Party, change: Change, draft: Draft, after: Table) {
  totals = review.totals(draft.before?.value, after, change.reshaping?.value)
  tx.must_change("""
    update {party.drafts()} set after = {AsText(after)}, totals = {AsText(totals)}
    where name = {draft.name}
    """)
}

fn next_revision(edit tx: Tx, party: Party) -> Receipt {
  row.required(tx.execute_one<Receipt>("""
    update {party.change()} set revision = revision + 1 where id = {party.change_id}
    returning id, status, revision
    """))
}

// At `revision`, someone chose `message` in place of `messages`.
data Decision {
  revision: Int,
  table_name: Name,
  cases: AsText<When>,
  messages: List<Message>,
  message: Message,
  decided_by: Int,
  decided_at: Moment,
}

Decision is Row
Decision is Json { cases as "when" }

fn list_decisions(
  _: SignedIn<Text>,
  edit tx: Tx,
  id: Int,
  paging: owned.Wanted<100>,
) -> Page<Decision> {
  _ = changes.find(edit tx, id)
  tx.page<Decision>(access.decisions().where("change_id = {id}"), "revision", paging.page())
}
