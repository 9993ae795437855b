// The route by which an author replaces a stale change with one that's up to date.
import error
import json { Json }
import server/db { Tx }
import server/http { Created }
import ./access { Author, Bearer, Party }
import ./catalog
import ./changes { Change, Receipt }
import ./model/carrying
import ./model/question { Question }
import ./model/refresh { cannot_refresh }
import ./model/replay
import ./model/reshaping { Reshaping }
import ./model/words { Name }
import ./proposals
import ./questions
import ./since { Version }
import ./turns

pub fn add_routes(edit router: http.Router<Bearer>) {
  turns.add_route(edit router, "POST /changes/:id/refresh", refresh_change)
}

// The revision that the author last saw.
data Refresh is Json { revision: Int }

fn refresh_change(author: Author, edit tx: Tx, id: Int, wanted: Refresh) -> Created<Receipt> {
  // The change is the caller's own, is as they saw it, and is stale. It's withdrawn for the one
  // that has just been made to replace it.
  claim before mark_replaced(_, party, replacement_id) {
    any changes.find(_, asked) returned stale {
      asked == id
        and party.change_id == stale.id
        and stale.author_id == author.id
        and stale.status == :open
        and stale.revision == wanted.revision
        and changes.is_stale(change: stale) returned true
        and any proposals.add_change(_, _, reason, _, _, replaces) returned receipt {
          receipt.id == replacement_id and replaces == some(stale.id) and reason == stale.reason
        }
    }
  }

  claim if succeeds { mark_replaced returned _ }

  // That's the only change that it replaces, or carries anything from.
  claim before proposals.add_change(_, _, _, _, _, replaces) {
    any changes.find(_, asked) returned stale { asked == id and replaces == some(stale.id) }
  }

  claim before since.old_draft(_, carried_from, _) {
    any changes.find(_, asked) returned stale { asked == id and carried_from == stale }
  }

  turns.wait(edit tx, author.bearer)
  (stale, party) = find_stale(edit tx, author, id, wanted.revision)
  receipt = match stale.reshaping {
    some(request) => refresh_reshaping(edit tx, author, stale, request.value)
    none => refresh_edit(edit tx, author, stale)
  }

  mark_replaced(edit tx, party, receipt.id)
  Created(receipt)
}

// Returns the change that's to be replaced. Fails unless this author may refresh it now.
fn find_stale(edit tx: Tx, author: Author, id: Int, revision: Int) -> (Change, Party) {
  stale = changes.find(edit tx, id)
  party = author.as_party(stale.id, stale.author_id)
  changes.check_revision(stale, revision)
  if not changes.is_stale(edit tx, stale) {
    fail error.conflict("That change is up to date.", code: "not_stale")
  }

  (stale, party)
}

fn refresh_reshaping(edit tx: Tx, author: Author, stale: Change, request: Reshaping) -> Receipt {
  seen = request.question()
  today = questions.find(edit tx, seen.name)
  repeated = refresh.repeat(request, reshapings_since(edit tx, stale, [seen]), today)
  proposals.add_reshaping(
    edit tx,
    author,
    stale.reason,
    repeated,
    replaces: stale.id,
    draft_of: (same_tx, name, published, fresh) => {
      earlier = since.old_draft(edit same_tx, stale, name) else return carrying.afresh(fresh)
      carrying.carry(earlier, published, repeated, fresh)
    },
  )
}

fn refresh_edit(edit tx: Tx, author: Author, stale: Change) -> Receipt {
  // Each version since the old draft's base has been checked, and the new draft is the old one,
  // replayed, in the change that replaces it.
  claim before proposals.add_draft(_, _, change_id, drafted, _, after, _, _) {
    any proposals.add_change(_, _, _, _, _, replaces) returned receipt {
      receipt.id == change_id and replaces == some(stale.id)
    }
      and any changes.find_draft(_, id, asked) returned draft {
        id == stale.id
          and asked == drafted
          and any since.versions(_, base) returned versions {
            base == draft and every version in versions {
              check_nobody_wrote(name: drafted, version: version) returned _
            }
          }
          and any replay.for_refresh(settled, _) returned replayed {
            settled == draft.after.value and replayed == after
          }
      }
  }

  name = stale.edited_table else panic("a change is an edit or a reshaping")
  draft = changes.find_draft(edit tx, stale.id, name)
  versions = since.versions(edit tx, draft)
  for done, version in versions {
    invariant every i in 0..done {
      check_nobody_wrote(name: name, version: versions[i]) returned _
    }

    check_nobody_wrote(edit tx, name, version)
  }

  reshapings = reshapings_since(edit tx, stale, draft.after.value.questions)
  after = replay.for_refresh(draft.after.value, reshapings)
  current = catalog.find(edit tx, name)
  proposals.add_edit(edit tx, author, stale.reason, name, current, after, replaces: stale.id)
}

fn reshapings_since(edit tx: Tx, stale: Change, seen: [Question]) -> List<Reshaping> {
  since.reshapings(edit tx, since.proposal_of(stale), seen)
    else fail cannot_refresh(since.unknown_order())
}

// Fails unless that version of the table is only a rewriting of the one before it. Anything else is
// somebody's work, which the edit would overwrite.
fn check_nobody_wrote(edit tx: Tx, name: Name, version: Version) {
  claim if succeeds {
    version.reshaping is some(change) and any changes.find_draft(_, id, asked) returned draft {
      id == version.change_id
        and asked == name
        and draft.before is some(base)
        and carrying.was_decided(base.value, draft.after.value, change.value) returned false
    }
  }

  reshaping =
    version.reshaping else fail cannot_refresh("Another edit of that table has been published.")
  published = changes.find_draft(edit tx, version.change_id, name)
  before = published.before else panic("only a published table is reshaped")
  if carrying.was_decided(before.value, published.after.value, reshaping.value) {
    fail cannot_refresh("A decision about that table has been published.")
  }
}

fn mark_replaced(edit tx: Tx, party: Party, replacement_id: Int) {
  tx.must_change("""
    update {party.change()}
    set status = 'withdrawn', replaced_by = {replacement_id}, closed_by = {party.id}, closed_at = clock_timestamp()
    where id = {party.change_id}
    """)
}
