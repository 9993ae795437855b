// The routes by which authors propose changes, and the functions that add any change.
import error
import json { AsText, Json }
import server/db { Tx }
import server/http { Created }
import server/row
import ./access { Author, Bearer }
import ./catalog { Published }
import ./changes { Receipt }
import ./model/carrying { Carried }
import ./model/decision_table { Table }
import ./model/question { Categories }
import ./model/reshaping { Deletion, Merge, Reshaping, Split }
import ./model/review
import ./model/rewrite
import ./model/words { Name, Remark }
import ./model/written { WrittenTable }
import ./questions
import ./turns

pub fn add_routes(edit router: http.Router<Bearer>) {
  router.with(http.Options { max_body: 8 << 20 }, group => {
    turns.add_route(edit group, "POST /tables/:name/edit", propose_edit)
  })

  turns.add_route(edit router, "POST /questions/:name/merge", propose_merge)
  turns.add_route(edit router, "POST /questions/:name/split", propose_split)
  turns.add_route(edit router, "POST /questions/:name/delete", propose_deletion)
}

// `based_on` is the version that the author edited, and is left out for a new table.
data Edit is Json { reason: Remark, based_on: Int? = none, content: WrittenTable }

fn propose_edit(author: Author, edit tx: Tx, name: Name, wanted: Edit) -> Created<Receipt> {
  // The draft is what the author wrote, and it replaces the version that they saw.
  claim before add_draft(_, _, _, drafted, base, after, _, _) {
    drafted == name
      and base?.version == wanted.based_on
      and written.is_written_as(after, wanted.content)
  }

  claim if succeeds { add_draft returned _ }

  turns.wait(edit tx, author.bearer)
  current = catalog.find(edit tx, name)
  check_base(wanted.based_on, current?.version)

  known = questions.find_all(edit tx, wanted.content.questions)
  after = written.read_table(wanted.content, known, "content")
  Created(add_edit(edit tx, author, wanted.reason, name, current, after))
}

pub fn check_base(based_on: Int?, current_version: Int?) {
  if based_on != current_version {
    fail error.conflict(
      "based_on has to be the table's version, or absent for a new table.",
      code: "stale",
    )
  }
}

data NewMerge is Json { reason: Remark, categories: Categories, into: Name }

fn propose_merge(author: Author, edit tx: Tx, name: Name, wanted: NewMerge) -> Created<Receipt> {
  turns.wait(edit tx, author.bearer)
  question = error.found(questions.find(edit tx, name))
  merge = Merge { question, categories: wanted.categories, into: wanted.into }
  Created(propose_reshaping(edit tx, author, wanted.reason, :merge(merge)))
}

data NewSplit is Json { reason: Remark, category: Name, into: Categories }

fn propose_split(author: Author, edit tx: Tx, name: Name, wanted: NewSplit) -> Created<Receipt> {
  turns.wait(edit tx, author.bearer)
  question = error.found(questions.find(edit tx, name))
  split = Split { question, category: wanted.category, into: wanted.into }
  Created(propose_reshaping(edit tx, author, wanted.reason, :split(split)))
}

data NewDeletion is Json { reason: Remark }

fn propose_deletion(
  author: Author,
  edit tx: Tx,
  name: Name,
  wanted: NewDeletion,
) -> Created<Receipt> {
  turns.wait(edit tx, author.bearer)
  question = error.found(questions.find(edit tx, name))
  Created(propose_reshaping(edit tx, author, wanted.reason, :delete(Deletion { question })))
}

fn propose_reshaping(edit tx: Tx, author: Author, reason: Remark, change: Reshaping) -> Receipt {
  add_reshaping(
    edit tx,
    author,
    reason,
    change,
    draft_of: (_, _, _, fresh) => carrying.afresh(fresh),
  )
}

// ## Adding a change
// `replaces` is the stale change that the new one refreshes.

// An edit has one draft, whether it was written, restored or refreshed. `base` is today's version
// of the table, unless it's new.
pub fn add_edit(
  edit tx: Tx,
  author: Author,
  reason: Remark,
  name: Name,
  base: Published?,
  after: Table,
  replaces: Int? = none,
) -> Receipt {
  receipt = add_change(edit tx, author, reason, edited_table: name, replaces: replaces)
  add_draft(edit tx, author, receipt.id, name, base, after)
  receipt
}

// `draft_of` makes a table's draft, given its name, what's published and what rewriting that gave.
pub fn add_reshaping(
  edit tx: Tx,
  author: Author,
  reason: Remark,
  change: Reshaping,
  replaces: Int? = none,
  draft_of: fn(edit Tx, Name, Table, take Table) -> Carried fails error.Error,
) -> Receipt {
  // Every table that asks the question gets a draft.
  claim if succeeds {
    any catalog.names_asking(_, question) returned names {
      question == change.question().name
        and every name in names { add_draft(name: name) returned _ }
    }
  }

  _ = change.reshaped()  // A bad request is refused even if no table asks the question.
  receipt = add_change(edit tx, author, reason, change: change, replaces: replaces)
  names = catalog.names_asking(edit tx, change.question().name)
  for done, name in names {
    invariant every i in 0..done { add_draft(name: names[i]) returned _ }

    base = row.required(catalog.find(edit tx, name))
    fresh = rewrite.rewrite(base.content.value, change)
    fresh.check_size() catch e { fail error.with_field(e, "tables.{name}") }
    Carried { draft, lost_cases } = draft_of(edit tx, name, base.content.value, fresh)
    add_draft(edit tx, author, receipt.id, name, base, draft, change, lost_cases)
  }

  receipt
}

fn add_change(
  edit tx: Tx,
  author: Author,
  reason: Remark,
  edited_table: Name? = none,
  change: Reshaping? = none,
  replaces: Int? = none,
) -> Receipt {
  reshaping = change.map(each => AsText(each))
  row.required(tx.execute_one<Receipt>("""
    insert into {access.changes_to_add(author)} (author_id, reason, edited_table, reshaping, replaces)
    values ({author.id}, {reason}, {edited_table}, {reshaping}, {replaces}) returning id, status, revision
    """))
}

fn add_draft(
  edit tx: Tx,
  author: Author,
  change_id: Int,
  name: Str,
  base: Published?,
  after: Table,
  change: Reshaping? = none,
  lost_cases: Int = 0,
) {
  totals = review.totals(base?.content.value, after, change)
  tx.execute("""
    insert into {access.drafts_to_add(author)} (change_id, name, based_on, before, after, totals, lost_cases)
    values ({change_id}, {name}, {base?.version}, {base?.content}, {AsText(after)}, {AsText(totals)}, {lost_cases})
    """)
}
