// The routes by which reviewers, and anyone else who is signed in, read changes.
import format
import json { AsText, Json }
import sql { Row }
import server/db { Page, Tx }
import server/http { SignedIn }
import server/owned
import server/verbs { Verbs }
import ./access
import ./changes { Change, Status }
import ./model/review { Findings, Totals, Window }
import ./model/words { Name }
import ./model/written { WrittenTable }

pub fn add_routes(edit router: http.Router<Text>) {
  router.read("GET /changes", list_changes)
  router.query("GET /changes/:id", show_change)
  router.query("GET /changes/:id/tables/:name", show_draft)
}

data Filter is http.Query { status: Status? = none }

fn list_changes(_: SignedIn<Text>, filter: Filter, paging: owned.Wanted<100>) -> Page<Change> {
  var rows = access.changes()
  if filter.status is some(status) { rows = rows.where("status = {status}") }
  db.page<Change>(rows, "id", paging.page())
}

data Affected is Json, Row { name: Name, based_on: Int?, totals: AsText<Totals> }
data ChangeView is Json { change: format.Flat<Change>, is_stale: Bool, tables: List<Affected> }

fn show_change(_: SignedIn<Text>, edit tx: Tx, id: Int) -> ChangeView {
  change = changes.find(edit tx, id)
  ChangeView {
    change: format.Flat(change),
    is_stale: change.status == :open and changes.is_stale(edit tx, change),
    tables: tx.all<Affected>(
      "select name, based_on, totals from {access.drafts()} where change_id = {id} order by name"
    ),
  }
}

type Limit = Int where 1 <= it <= 100
data Wanted is http.Query { skip: Size = 0, limit: Limit = 100 }

data DraftView is Json {
  revision: Int,
  findings: format.Flat<Findings>,
  before: WrittenTable?,
  after: WrittenTable,
}

fn show_draft(_: SignedIn<Text>, edit tx: Tx, id: Int, name: Name, wanted: Wanted) -> DraftView {
  change = changes.find(edit tx, id)
  draft = changes.find_draft(edit tx, id, name)
  (before, after) = (draft.before?.value, draft.after.value)
  window = Window { skip: wanted.skip, limit: wanted.limit }
  DraftView {
    revision: change.revision,
    findings: format.Flat(review.findings(before, after, change.reshaping?.value, window)),
    before: before.map(written.write_table),
    after: written.write_table(after),
  }
}
