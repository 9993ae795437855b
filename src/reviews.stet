// The routes by which reviewers, and anyone else who is signed in, read changes.
import format
import json { AsText, Json }
import sql { Row }
import server/db { Page, Tx }
import server/http { SignedIn }
import server/owned
import server/verbs { Verbs }
import ./access { Bearer }
import ./changes { Change, Draft, Status }
import ./model/review { Findings, Totals, Window }
import ./model/words { Name }
import ./model/written { WrittenTable, is_written_as }

pub fn add_routes(edit router: http.Router<Bearer>) {
  router.read("GET /changes", list_changes)
  router.query("GET /changes/:id", show_change)
  router.query("GET /changes/:id/tables/:name", show_draft)
}

data Filter is http.Query { status: Status? = none }

fn list_changes(_: SignedIn<Bearer>, filter: Filter, paging: owned.Wanted<100>) -> Page<Change> {
  var rows = access.changes()
  if filter.status is some(status) { rows = rows.where("status = {status}") }
  db.page<Change>(rows, "id", paging.page())
}

data Affected is Json, Row { name: Name, based_on: Int?, lost_cases: Int, totals: AsText<Totals> }
data ChangeView is Json { change: format.Flat<Change>, is_stale: Bool, tables: List<Affected> }

fn show_change(_: SignedIn<Bearer>, edit tx: Tx, id: Int) -> ChangeView {
  change = changes.find(edit tx, id)
  ChangeView {
    change: format.Flat(change),
    is_stale: change.status == :open and changes.is_stale(edit tx, change),
    tables: tx.all<Affected>(
      "select name, based_on, lost_cases, totals from {access.drafts()} where change_id = {id} order by name"
    ),
  }
}

type Limit = Int where 1 <= it <= 100
data Wanted is http.Query { skip: Size = 0, limit: Limit = 100 }

data DraftView is Json {
  revision: Int,
  findings: format.Flat<Findings>,
  before: WrittenTable?,
  after: WrittenTable,
}

// The reviewer is shown the stored draft and its findings, under the revision that they'll approve.
fn show_draft(_: SignedIn<Bearer>, edit tx: Tx, id: Int, name: Name, wanted: Wanted) -> DraftView {
  claim before view_of(change, draft, window) {
    any changes.find(_, asked) returned found { asked == id and found == change }
      and any changes.find_draft(_, asked, asked_name) returned found {
        asked == id and asked_name == name and found == draft
      }
      and window.skip == wanted.skip
      and window.limit == wanted.limit
  }

  claim if succeeds { last view_of returned view and identical(view, result) }

  change = changes.find(edit tx, id)
  draft = changes.find_draft(edit tx, id, name)
  view_of(change, draft, Window { skip: wanted.skip, limit: wanted.limit })
}

fn view_of(change: Change, draft: Draft, window: Window) -> DraftView {
  claim result.revision == change.revision and is_written_as(draft.after.value, result.after)
  claim if draft.before is some(published) {
    result.before is some(shown) and is_written_as(published.value, shown)
  }

  claim identical(
    result.findings.value,
    review.findings(draft.before?.value, draft.after.value, change.reshaping?.value, window),
  )

  (before, after) = (draft.before?.value, draft.after.value)
  DraftView {
    revision: change.revision,
    findings: format.Flat(review.findings(before, after, change.reshaping?.value, window)),
    before: before.map(written.write_table),
    after: written.write_table(after),
  }
}
