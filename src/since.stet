// What has been published since a change was proposed or published.
import error
import json { AsText }
import sql { Row }
import server/db { Tx }
import ./access
import ./changes { Change, Draft }
import ./model/carrying { OldDraft }
import ./model/decision_table { Table }
import ./model/question { Question }
import ./model/reshaping { Reshaping }
import ./model/timeline { Event, Publication }
import ./model/words { Name }
import ./questions

// ## A question's reshapings

pub fn proposal_of(change: Change) -> Event {
  Event { change_id: change.id, newest_id: change.id, at: change.proposed_at }
}

// Returns the publication that made this version of the table, if it has had one.
pub fn publication_of(edit tx: Tx, name: Str, version: Int) -> Event? {
  tx.one<Event>("""
    select draft.change_id, change.published_after as newest_id, coalesce(change.closed_at, change.proposed_at) as at
    from {access.drafts()} join {access.changes()} on change.id = draft.change_id
    where draft.name = {name} and change.status = 'published' and coalesce(draft.based_on, 0) + 1 = {version}
    """)
}

// Returns the reshapings of these questions since the event, in order. `seen` are the questions as
// they were then. It's none if an earlier build's record doesn't give the order.
pub fn reshapings(edit tx: Tx, event: Event, seen: [Question]) -> List<Reshaping>? {
  var later = List<Publication>()
  for question in seen {
    history = publications(edit tx, question.name, event)
    today = questions.find(edit tx, question.name)
    for at in try timeline.since(history, event, question, today) { later.push(history[at]) }
  }

  later.sort_with(timeline.is_in_order)
  later.map(each => each.reshaping.value)
}

// Why a request is refused when `reshapings` gives none.
pub fn unknown_order() -> error.Sentence {
  "An earlier build didn't record the order of what has been published."
}

// Returns every published reshaping of a question with this name, in order.
//
// The last two columns are its `timeline.Clues`, which only an earlier build's data needs. A
// table's versions are given out in turn. A time that's yet to come is from a clock that was wrong,
// and counts as long ago.
fn publications(edit tx: Tx, question: Name, event: Event) -> List<Publication> {
  var history = tx.all<Publication>("""
    select change.id as change_id, change.published_after as newest_id, change.closed_at as at, change.reshaping,
      case when change.published_after is null or {event.newest_id is none} then (
        select theirs.based_on >= coalesce(ours.based_on, 0)
        from {access.drafts()} ours join {access.drafts()} theirs on theirs.name = ours.name
        where ours.change_id = {event.change_id} and theirs.change_id = change.id limit 1)
      end as by_versions,
      (change.closed_at <= clock_timestamp(), change.closed_at, change.id)
        > ({event.at} <= clock_timestamp(), {event.at}, {event.change_id}) as by_clock
    from {access.changes()}
    where change.status = 'published' and change.reshaping is not null and change.closed_at is not null
      and change.reshaping->'question'->>'name' = {question}
    order by change.id
    """)
  history.sort_with(timeline.is_in_order)
  history
}

// Whether an edit that was proposed after the change has replaced a version that asked the
// question.
pub fn has_replaced_a_table_asking(edit tx: Tx, change: Change, question: Name) -> Bool {
  tx.one<Int>("""
    select change.id from {access.drafts()} join {access.changes()} on change.id = draft.change_id
    where change.id > {change.id} and change.status = 'published' and change.edited_table is not null
      and draft.before->'questions' @> jsonb_build_array(jsonb_build_object('name', {question}::text))
    limit 1
    """)
    is not none
}

// ## A table's versions

// The change that published it is an edit if it has no reshaping.
pub data Version is Row { change_id: Int, reshaping: AsText<Reshaping>?, questions: List<Name> }

// Returns the versions of a draft's table that came after its base, in order.
pub fn versions(edit tx: Tx, base: Draft) -> List<Version> {
  tx.all<Version>("""
    select draft.change_id, change.reshaping,
      array(select jsonb_array_elements(draft.after->'questions')->>'name') as questions
    from {access.drafts()} join {access.changes()} on change.id = draft.change_id
    where draft.name = {base.name} and change.status = 'published'
      and coalesce(draft.based_on, 0) >= {base.based_on else 0}
    order by draft.based_on nulls first
    """)
}

// Returns a stale reshaping's draft of a table, if it has one, with what has become of that table.
pub fn old_draft(edit tx: Tx, stale: Change, name: Name) -> OldDraft? {
  claim if succeeds and result is some(earlier) {
    stale.reshaping?.value == some(earlier.change)
      and any changes.draft_if_any(_, id, asked) returned some(draft) {
        id == stale.id
          and asked == name
          and draft.before?.value == some(earlier.published)
          and draft.after.value == earlier.settled
      }
  }

  draft = try changes.draft_if_any(edit tx, stale.id, name)
  change = stale.reshaping else panic("only a reshaping's decisions are carried over")
  published = draft.before else panic("only a published table is reshaped")
  OldDraft {
    published: published.value,
    change: change.value,
    settled: draft.after.value,
    since: reshapings_of_table(versions(edit tx, draft), published.value),
  }
}

// Returns the reshapings that made these later versions of a table, or none if it has gained or
// lost a question in any of them.
//
// A table that has kept its questions got a version from each of their reshapings. So this is what
// `reshapings` would find, except that it's certain whichever build wrote the data. An edit or a
// restore can't go by versions, since it may ask a question that its table hasn't asked all along.
fn reshapings_of_table(later: [Version], base: Table) -> List<Reshaping>? {
  asked = Set.of(base.questions.map(question => question.name))
  if later.any(version => Set.of(version.questions) != asked) { return none }
  later.filter_map(version => version.reshaping?.value)
}
