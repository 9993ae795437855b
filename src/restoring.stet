// The route by which an author proposes to put a table back as it was.
import error
import json { Json }
import server/db { Tx }
import server/http { Created }
import ./access { Author, Bearer }
import ./catalog
import ./changes { Receipt }
import ./model/decision_table { Table }
import ./model/replay
import ./model/restore { cannot_restore }
import ./model/timeline { Event }
import ./model/words { Name, Remark }
import ./model/written { invalid }
import ./proposals
import ./since
import ./turns

pub fn add_routes(edit router: http.Router<Bearer>) {
  turns.add_route(edit router, "POST /tables/:name/restore", propose_restore)
}

// `based_on` has to be today's version. If it's left out, that's refused as it is in an edit.
data Restore is Json { reason: Remark, version: Int, based_on: Int? = none }

fn propose_restore(author: Author, edit tx: Tx, name: Name, wanted: Restore) -> Created<Receipt> {
  // The draft is what `for_restore` made of the named version and the reshapings since, and it
  // replaces the version that the author saw.
  claim before proposals.add_draft(_, _, _, drafted, base, after, change, _) {
    drafted == name
      and change is none
      and base is some(today)
      and wanted.based_on == some(today.version)
      and wanted.version != today.version
      and any since.publication_of(_, table_name, number) returned some(publication) {
        table_name == name
          and number == wanted.version
          and is_restored_from(publication, name, after)
      }
  }

  claim if succeeds { proposals.add_draft returned _ }

  turns.wait(edit tx, author.bearer)
  current = error.found(catalog.find(edit tx, name))
  proposals.check_base(wanted.based_on, current.version)
  publication = since.publication_of(edit tx, name, wanted.version)
    else fail invalid("version", "The table has never had that version.")
  if wanted.version == current.version { fail cannot_restore("That's today's version.") }

  version = changes.find_draft(edit tx, publication.change_id, name).after.value
  later = since.reshapings(edit tx, publication, version.questions)
    else fail cannot_restore(since.unknown_order())
  after = replay.for_restore(version, later)
  Created(proposals.add_edit(edit tx, author, wanted.reason, name, current, after))
}

// `after` is the version that this publication made, restored past the reshapings since.
spec fn is_restored_from(publication: Event, name: Name, after: Table) -> Bool {
  any changes.find_draft(_, draft_id, draft_name) returned draft {
    draft_id == publication.change_id
      and draft_name == name
      and any since.reshapings(_, event, seen) returned some(later) {
        event == publication
          and seen == draft.after.value.questions
          and any replay.for_restore(version, reshapings) returned restored {
            version == draft.after.value and reshapings == later and restored == after
          }
      }
  }
}
