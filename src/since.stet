// What has been published since a change was proposed.
import json { AsText }
import sql { Row }
import server/db { Tx }
import ./access
import ./changes { Change, Draft }
import ./model/carrying { OldDraft }
import ./model/question { Question }
import ./model/reshaping { Reshaping }
import ./model/words { Name }
import ./questions

// `published_after` is the id of the newest change then. Earlier builds didn't record it.
data Reshaped is Row {
  id: Int,
  reshaping: AsText<Reshaping>,
  published_after: Int?,
  closed_at: Moment,
}

// Returns the reshapings of these questions, in the order of their publication. `seen` are the
// questions as they were when the change was proposed, or as its publication left them.
pub fn reshapings(edit tx: Tx, change: Change, seen: [Question]) -> List<Reshaping> {
  var found = List<Reshaped>()
  for question in seen {
    for each in reshapings_of(edit tx, change, question) {
      found.push(each)

      // A later one of that name is another question.
      if each.reshaping.value is :delete(_) { break }
    }
  }

  // The clock can only misplace publications that overlap. Those are of different questions, so
  // either order gives the same outcomes.
  found.sort_by(each => each.closed_at)
  found.map(each => each.reshaping.value)
}

// Publishing a reshaping makes the question's other ones stale. So they're published in the order
// of their ids, and of those that are older than the change, only the last can have come after it.
// None has, if the change is one of them.
fn reshapings_of(edit tx: Tx, change: Change, seen: Question) -> List<Reshaped> {
  published = tx.all<Reshaped>("""
    select id, reshaping, published_after, closed_at from {access.changes()}
    where status = 'published' and reshaping is not null and closed_at is not null
      and reshaping->'question'->>'name' = {seen.name}
    order by id
    """)
  newer = published.filter(each => each.id > change.id)
  if published.any(each => each.id == change.id) { return newer }
  older = published.last_where(each => each.id < change.id) else return newer

  came_after = if older.published_after is some(newest) {
    newest >= change.id
  } else {
    // The question shows whether it did, unless that was deleted and then added just as it was.
    next = newer.first()?.reshaping.value.question() else questions.find(edit tx, seen.name)
    older.reshaping.value.question() == seen
      and (next != some(seen) or older.closed_at >= change.proposed_at)
  }

  if came_after { [older] + newer } else { newer }
}

// ## A table's versions

// The change that published it is an edit if it has no reshaping.
pub data Version is Row { change_id: Int, reshaping: AsText<Reshaping>?, questions: List<Name> }

// Returns the versions of a draft's table that came after its base, in order.
pub fn versions(edit tx: Tx, base: Draft) -> List<Version> {
  tx.all<Version>("""
    select draft.change_id, change.reshaping,
      array(select jsonb_array_elements(draft.after->'questions')->>'name') as questions
    from {access.drafts()} join {access.changes()} on change.id = draft.change_id
    where draft.name = {base.name} and change.status = 'published'
      and coalesce(draft.based_on, 0) >= {base.based_on else 0}
    order by draft.based_on nulls first
    """)
}

// Returns the id of the change whose draft became this version of the table, if it has had one.
pub fn publishing_change(edit tx: Tx, name: Str, version: Int) -> Int? {
  tx.one<Int>("""
    select draft.change_id from {access.drafts()} join {access.changes()} on change.id = draft.change_id
    where draft.name = {name} and change.status = 'published' and coalesce(draft.based_on, 0) + 1 = {version}
    """)
}

// Returns a stale reshaping's draft of a table, if it has one, with what has become of that table.
pub fn old_draft(edit tx: Tx, stale: Change, name: Name) -> OldDraft? {
  claim if succeeds and result is some(earlier) {
    stale.reshaping?.value == some(earlier.change)
      and any changes.draft_if_any(_, id, asked) returned some(draft) {
        id == stale.id
          and asked == name
          and draft.before?.value == some(earlier.published)
          and draft.after.value == earlier.settled
      }
  }

  draft = try changes.draft_if_any(edit tx, stale.id, name)
  change = stale.reshaping else panic("only a reshaping's decisions are carried over")
  published = draft.before else panic("only a published table is reshaped")

  later = versions(edit tx, draft)
  asked = Set.of(published.value.questions.map(question => question.name))
  has_same_questions = later.all(version => Set.of(version.questions) == asked)
  OldDraft {
    published: published.value,
    change: change.value,
    settled: draft.after.value,
    since: if has_same_questions {
      later.filter_map(version => version.reshaping?.value)
    } else {
      none
    },
  }
}
