// A change is a proposal with a draft of each table that it affects. Nothing that's published
// alters until a reviewer publishes the change.
import error
import json { AsText, Json }
import sql { Row }
import server/db { Tx }
import ./access { Reviewer }
import ./catalog
import ./model/decision_table { Table }
import ./model/question { Question }
import ./model/reshaping { Reshaping }
import ./model/words { Name, Remark }
import ./since

pub type Status = open | published | rejected | withdrawn
pub Status is Json
pub Status is Row

pub data Change is Json, Row {
  id: Int,
  author_id: Int,
  reason: Remark,
  edited_table: Name?,  // A change has either this or a reshaping.
  reshaping: AsText<Reshaping>?,
  status: Status,
  revision: Int,  // It goes up whenever a draft is altered.
  proposed_at: Moment,
  closed_by: Int?,
  closed_at: Moment?,
  comment: Remark?,  // Why it was rejected or withdrawn.
  replaces: Int?,    // The stale change that it was refreshed from.
  replaced_by: Int?,
}

// `before` is the published table that it was made from, whose version is `based_on`. A new table
// has neither.
pub data Draft is Row { name: Name, based_on: Int?, before: AsText<Table>?, after: AsText<Table> }

// The reply to a request that makes or alters a change.
pub data Receipt is Json, Row { id: Int, status: Status, revision: Int }

pub fn find(edit tx: Tx, id: Int) -> Change { error.found(tx.find<Change>(access.changes(), id)) }

pub fn check_open(change: Change) {
  if change.status != :open {
    fail error.conflict("That change is {change.status}.", code: "closed")
  }
}

// Fails unless the change is open, and is as the caller saw it.
pub fn check_revision(change: Change, revision: Int) {
  check_open(change)
  if change.revision != revision {
    fail error.conflict("That change is now at revision {change.revision}.", code: "wrong_revision")
  }
}

// Fails unless the change is open, is as the caller saw it, and can still be published.
pub fn check_current(edit tx: Tx, change: Change, revision: Int) {
  claim if succeeds {
    change.status == :open
      and change.revision == revision
      and is_stale(change: change) returned false
  }

  check_revision(change, revision)
  if is_stale(edit tx, change) {
    fail error.conflict(
      "What it was based on has changed. Its author can refresh it.",
      code: "stale",
    )
  }
}

// Whether something that the drafts were made from has been changed since.
//
// The first two tests are enough for what today's build publishes. The first build noted nothing as
// overtaken, so the third looks through the history. That can't replace the notes, since it may
// have to go by the clock, and they're certain.
pub fn is_stale(edit tx: Tx, change: Change) -> Bool {
  is_noted_as_overtaken(edit tx, change)
    or has_an_outdated_base(edit tx, change)
    or is_overtaken_in_history(edit tx, change)
}

fn is_noted_as_overtaken(edit tx: Tx, change: Change) -> Bool {
  tx.one<Int>("select change_id from {access.overtaken()} where change_id = {change.id}")
    is not none
}

fn has_an_outdated_base(edit tx: Tx, change: Change) -> Bool {
  tx.one<Text>("""
    select draft.name from {access.drafts()} left join {access.published()} on published.name = draft.name
    where draft.change_id = {change.id} and draft.based_on is distinct from published.version limit 1
    """)
    is not none
}

// Finds what `note_overtaken` would have noted: a question that the change relies on has been
// reshaped, or another table has begun to ask the one that it reshapes, even if it has stopped
// again.
fn is_overtaken_in_history(edit tx: Tx, change: Change) -> Bool {
  names = draft_names(edit tx, change.id)
  if change.reshaping is some(reshaping) {
    asked = reshaping.value.question()
    return is_any_reshaped(edit tx, change, [asked])
      or catalog.names_asking(edit tx, asked.name) != names
      or since.has_replaced_a_table_asking(edit tx, change, asked.name)
  }

  names.any(name => {
    asked = find_draft(edit tx, change.id, name).after.value.questions
    is_any_reshaped(edit tx, change, asked)
  })
}

fn is_any_reshaped(edit tx: Tx, change: Change, seen: [Question]) -> Bool {
  match since.reshapings(edit tx, since.proposal_of(change), seen) {
    some(later) => later.size > 0
    none => true  // There have been some, in an order that isn't known.
  }
}

// A question has no version, so one that's changed and put back looks as it did. This notes the
// open changes that `published` has just made stale, so that they stay so.
pub fn note_overtaken(edit tx: Tx, reviewer: Reviewer, published: Change) {
  reshaped = published.reshaping?.value.question().name
  tx.execute("""
    insert into {access.overtaken_to_add(reviewer)} (change_id)
    select change.id from {access.changes()}
    where change.status = 'open' and change.id <> {published.id} and (
      change.reshaping->'question'->>'name' = {reshaped}
      or exists (
        select 1 from {access.published()} where published.change_id = {published.id}
          and change.reshaping->'question'->>'name' = any(published.questions))
      or exists (
        select 1 from {access.drafts()}
        where {reshaped}::text is not null and draft.change_id = change.id and draft.name = change.edited_table
          and draft.after->'questions' @> jsonb_build_array(jsonb_build_object('name', {reshaped}::text))))
    order by change.id on conflict do nothing
    """)
}

pub fn draft_names(edit tx: Tx, id: Int) -> List<Name> {
  tx.all<Name>("select name from {access.drafts()} where change_id = {id} order by name")
}

// A change may have more drafts than fit in memory, so they're loaded one at a time.
pub fn find_draft(edit tx: Tx, id: Int, name: Str) -> Draft {
  error.found(draft_if_any(edit tx, id, name))
}

pub fn draft_if_any(edit tx: Tx, id: Int, name: Str) -> Draft? {
  tx.one<Draft>("""
    select name, based_on, before, after from {access.drafts()} where change_id = {id} and name = {name}
    """)
}
