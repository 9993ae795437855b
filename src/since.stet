// What has been published since a change was proposed or published.
import json { AsText }
import sql { Row }
import server/db { Tx }
import ./access
import ./changes { Change, Draft }
import ./model/carrying { OldDraft }
import ./model/question { Question }
import ./model/reshaping { Reshaping }
import ./model/timeline { Publication }
import ./model/words { Name }
import ./questions

// Returns the reshapings of these questions since the change was published, or else proposed, in
// order. `seen` are the questions as they were then. It's none if an earlier build's record doesn't
// give the order.
pub fn reshapings(edit tx: Tx, change: Change, seen: [Question]) -> List<Reshaping>? {
  var later = List<Publication>()
  for question in seen {
    history = publications(edit tx, change, question.name)
    for at in try timeline.since(history, question, questions.find(edit tx, question.name)) {
      later.push(history[at])
    }
  }

  later.sort_with(timeline.is_in_order)
  later.map(each => each.reshaping.value)
}

// The event is the change's publication, or else its proposal, and `newest` is the id of the newest
// change then. Ids are given out in turn, and so are the versions of a table that both changes have
// a draft of. A time that's yet to come is from a clock that was wrong, and counts as long ago.
fn publications(edit tx: Tx, change: Change, question: Name) -> List<Publication> {
  var history = tx.all<Publication>("""
    select change.reshaping, change.published_after, change.closed_at,
      case
        when change.id = event.id or change.published_after < coalesce(event.newest, event.id) then false
        when change.id > event.newest or change.published_after >= event.newest then true
        else (
          select theirs.based_on >= coalesce(ours.based_on, 0)
          from {access.drafts()} ours join {access.drafts()} theirs on theirs.name = ours.name
          where ours.change_id = event.id and theirs.change_id = change.id limit 1)
      end as is_later,
      (change.closed_at <= clock_timestamp(), change.closed_at, change.id)
        > (event.at <= clock_timestamp(), event.at, event.id) as is_later_by_clock,
      change.id < event.id as was_proposed_earlier
    from {access.changes()}, (
      select id, coalesce(closed_at, proposed_at) as at,
        case when status = 'published' then published_after else id end as newest
      from {access.changes()} where id = {change.id}) event
    where change.status = 'published' and change.reshaping is not null and change.closed_at is not null
      and change.reshaping->'question'->>'name' = {question}
    order by change.id
    """)
  history.sort_with(timeline.is_in_order)
  history
}

// Whether an edit that was proposed after the change has replaced a version that asked the
// question.
pub fn has_replaced_a_table_asking(edit tx: Tx, change: Change, question: Name) -> Bool {
  tx.one<Int>("""
    select change.id from {access.drafts()} join {access.changes()} on change.id = draft.change_id
    where change.id > {change.id} and change.status = 'published' and change.edited_table is not null
      and draft.before->'questions' @> jsonb_build_array(jsonb_build_object('name', {question}::text))
    limit 1
    """)
    is not none
}

// ## A table's versions

// The change that published it is an edit if it has no reshaping.
pub data Version is Row { change_id: Int, reshaping: AsText<Reshaping>?, questions: List<Name> }

// Returns the versions of a draft's table that came after its base, in order.
pub fn versions(edit tx: Tx, base: Draft) -> List<Version> {
  tx.all<Version>("""
    select draft.change_id, change.reshaping,
      array(select jsonb_array_elements(draft.after->'questions')->>'name') as questions
    from {access.drafts()} join {access.changes()} on change.id = draft.change_id
    where draft.name = {base.name} and change.status = 'published'
      and coalesce(draft.based_on, 0) >= {base.based_on else 0}
    order by draft.based_on nulls first
    """)
}

// Returns the id of the change whose draft became this version of the table, if it has had one.
pub fn publishing_change(edit tx: Tx, name: Str, version: Int) -> Int? {
  tx.one<Int>("""
    select draft.change_id from {access.drafts()} join {access.changes()} on change.id = draft.change_id
    where draft.name = {name} and change.status = 'published' and coalesce(draft.based_on, 0) + 1 = {version}
    """)
}

// Returns a stale reshaping's draft of a table, if it has one, with what has become of that table.
pub fn old_draft(edit tx: Tx, stale: Change, name: Name) -> OldDraft? {
  claim if succeeds and result is some(earlier) {
    stale.reshaping?.value == some(earlier.change)
      and any changes.draft_if_any(_, id, asked) returned some(draft) {
        id == stale.id
          and asked == name
          and draft.before?.value == some(earlier.published)
          and draft.after.value == earlier.settled
      }
  }

  draft = try changes.draft_if_any(edit tx, stale.id, name)
  change = stale.reshaping else panic("only a reshaping's decisions are carried over")
  published = draft.before else panic("only a published table is reshaped")

  later = versions(edit tx, draft)
  asked = Set.of(published.value.questions.map(question => question.name))
  has_same_questions = later.all(version => Set.of(version.questions) == asked)
  OldDraft {
    published: published.value,
    change: change.value,
    settled: draft.after.value,
    since: if has_same_questions {
      later.filter_map(version => version.reshaping?.value)
    } else {
      none
    },
  }
}
