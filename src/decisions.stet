// The routes by which people settle contradictions, and the record of who decided what.
import error
import json { AsText, Json }
import sql { Row }
import server/db { Page, Tx }
import server/http { SignedIn }
import server/owned
import server/row
import server/verbs { Verbs }
import ./access { Bearer, Participant, Party }
import ./changes { Change, Draft, Receipt }
import ./model/decision_table { Table }
import ./model/following
import ./model/region
import ./model/review
import ./model/rules { Rule }
import ./model/words { Message, Name }
import ./model/written { When, invalid }
import ./turns

pub fn add_routes(edit router: http.Router<Bearer>) {
  turns.add_route(edit router, "POST /changes/:id/decisions", decide)
  router.query("GET /changes/:id/decisions", list_decisions)
}

// It has `rows` and a `message`, or else `follow`. `rows` are positions in the table's draft, as it
// is at that revision.
data NewDecision {
  revision: Int,
  table_name: Name,
  rows: [Int; 2]? = none,
  message: Message? = none,
  follow: Name? = none,
}

NewDecision is Json { null_is_none = false }

type Choice = pair([Int; 2], Message) | follow(Name)

fn NewDecision.choice(self) -> Choice {
  if @follow is some(category) {
    if @rows is not none or @message is not none {
      fail invalid("follow", "That can't be sent with rows or a message.")
    }

    return :follow(category)
  }

  rows = error.check_field("rows", @rows, "is needed")
  :pair(rows, error.check_field("message", @message, "is needed"))
}

fn decide(caller: Participant, edit tx: Tx, id: Int, wanted: NewDecision) -> Receipt {
  // What's recorded is what the person chose, at the revision that they saw.
  claim before record_pair(_, _, change, draft, a, b, message) {
    change.revision == wanted.revision
      and wanted.message == some(message)
      and wanted.rows is some(rows)
      and draft.after.value.rows.get(rows[0]) == some(a)
      and draft.after.value.rows.get(rows[1]) == some(b)
  }

  claim before record_follow(_, _, change, _, category) {
    change.revision == wanted.revision and wanted.follow == some(category)
  }

  claim if succeeds { replace_draft returned _ }

  choice = wanted.choice()
  turns.wait(edit tx, caller.bearer)
  change = changes.find(edit tx, id)
  party = caller.as_party(change.id, change.author_id)
  changes.check_current(edit tx, change, wanted.revision)

  draft = changes.find_draft(edit tx, change.id, wanted.table_name)
  after = match choice {
    :pair(rows, message) => settle_pair(edit tx, party, change, draft, rows, message)
    :follow(category) => follow_category(edit tx, party, change, draft, category)
  }

  receipt = next_revision(edit tx, party)
  replace_draft(edit tx, party, change, draft, after)
  receipt
}

// These two record a decision, and return the table that has to replace the draft.
fn settle_pair(
  edit tx: Tx,
  party: Party,
  change: Change,
  draft: Draft,
  rows: [Int; 2],
  message: Message,
) -> Table {
  unsettled = draft.after.value
  a = unsettled.rows.get(rows[0]) else fail invalid("rows[0]", "The draft has no such row.")
  b = unsettled.rows.get(rows[1]) else fail invalid("rows[1]", "The draft has no such row.")
  if not rules.contradict(a, b) {
    fail invalid("rows", "Those rows don't contradict each other.")
  }

  if not party.is_author and not [a.message, b.message].has(message) {
    fail error.forbidden("A reviewer has to choose one of the two messages.")
  }

  after = unsettled.settled(a, b, message)
  after.check_size()
  record_pair(edit tx, party, change, draft, a, b, message)
  after
}

fn follow_category(
  edit tx: Tx,
  party: Party,
  change: Change,
  draft: Draft,
  category: Name,
) -> Table {
  if not party.is_author {
    fail error.forbidden("Only the change's author may follow a category.")
  }

  reshaping = change.reshaping else fail invalid("follow", "An edit has no category to follow.")
  published = draft.before else panic("only a published table is reshaped")
  after = following.follow(draft.after.value, published.value, reshaping.value, category)
  record_follow(edit tx, party, change, draft, category)
  after
}

fn record_pair(
  edit tx: Tx,
  party: Party,
  change: Change,
  draft: Draft,
  a: Rule,
  b: Rule,
  message: Message,
) {
  // A reviewer can't publish words of their own.
  proved require party.is_author or message == a.message or message == b.message

  when = written.write_when(draft.after.value, region.common(a.cells, b.cells))
  messages = [a.message, b.message]
  tx.execute("""
    insert into {access.decisions_to_add(party)} (change_id, revision, table_name, decided_by, cases, messages, message)
    values ({change.id}, {change.revision}, {draft.name}, {party.id}, {AsText(when)}, {messages}::text[], {message})
    """)
}

fn record_follow(edit tx: Tx, party: Party, change: Change, draft: Draft, category: Name) {
  // It can take away a message where no rows collide, and a reviewer could then publish that
  // unread.
  proved require party.is_author

  tx.execute("""
    insert into {access.decisions_to_add(party)} (change_id, revision, table_name, decided_by, follow)
    values ({change.id}, {change.revision}, {draft.name}, {party.id}, {category})
    """)
}

fn replace_draft(edit tx: Tx, party: Party, change: Change, draft: Draft, after: Table) {
  totals = review.totals(draft.before?.value, after, change.reshaping?.value)
  tx.must_change("""
    update {party.drafts()} set after = {AsText(after)}, totals = {AsText(totals)}
    where name = {draft.name}
    """)
}

fn next_revision(edit tx: Tx, party: Party) -> Receipt {
  row.required(tx.execute_one<Receipt>("""
    update {party.change()} set revision = revision + 1 where id = {party.change_id}
    returning id, status, revision
    """))
}

// At `revision`, someone chose `message` in place of `messages`, or else a category to `follow`.
data Decision {
  revision: Int,
  table_name: Name,
  cases: AsText<When>?,
  messages: List<Message>?,
  message: Message?,
  follow: Name?,
  decided_by: Int,
  decided_at: Moment,
}

Decision is Row
Decision is Json { cases as "when" }

fn list_decisions(
  _: SignedIn<Bearer>,
  edit tx: Tx,
  id: Int,
  paging: owned.Wanted<100>,
) -> Page<Decision> {
  _ = changes.find(edit tx, id)
  tx.page<Decision>(access.decisions().where("change_id = {id}"), "revision", paging.page())
}
