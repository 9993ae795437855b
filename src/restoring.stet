// The route by which an author proposes to put a table back as it was.
import error
import json { Json }
import server/db { Tx }
import server/http { Created }
import server/verbs { Verbs }
import ./access { Author }
import ./catalog
import ./changes { Receipt }
import ./model/restore { cannot_restore }
import ./model/words { Name, Remark }
import ./model/written { invalid }
import ./proposals
import ./since
import ./turns

pub fn add_routes(edit router: http.Router<Text>) {
  router.change("POST /tables/:name/restore", propose_restore)
}

// `based_on` has to be today's version. If it's left out, that's refused as it is in an edit.
data Restore is Json { reason: Remark, version: Int, based_on: Int? = none }

fn propose_restore(author: Author, edit tx: Tx, name: Name, wanted: Restore) -> Created<Receipt> {
  turns.wait(edit tx)
  current = error.found(catalog.find(edit tx, name))
  proposals.check_base(wanted.based_on, current.version)
  id = since.publishing_change(edit tx, name, wanted.version)
    else fail invalid("version", "The table has never had that version.")
  if wanted.version == current.version { fail cannot_restore("That's today's version.") }

  // It wasn't stale when it was published, so what came after its proposal came after that too.
  publication = changes.find(edit tx, id)
  version = changes.find_draft(edit tx, id, name).after.value
  after = restore.restore(version, since.reshapings(edit tx, publication, version.questions))
  receipt = proposals.add_change(edit tx, author, wanted.reason, name, none, none)
  proposals.add_draft(edit tx, author, receipt.id, name, current, after, none, 0)
  Created(receipt)
}
