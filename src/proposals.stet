// The routes by which authors propose changes.
import error
import json { AsText, Json }
import server/db { Tx }
import server/http { Created }
import server/row
import server/verbs { Verbs }
import ./access { Author }
import ./catalog { Published }
import ./changes { Receipt }
import ./model/decision_table { Table }
import ./model/words { Name, Remark }
import ./model/written { WrittenTable }
import ./questions

pub fn add_routes(edit router: http.Router<Text>) {
  router.with(http.Options { max_body: 8 << 20 }, group => {
    group.change("POST /tables/:name/edit", propose_edit)
  })
}

// `based_on` is the version that the author edited, and is left out for a new table.
data Edit is Json { reason: Remark, based_on: Int? = none, content: WrittenTable }

fn propose_edit(author: Author, edit tx: Tx, name: Name, wanted: Edit) -> Created<Receipt> {
  current = catalog.find(edit tx, name)
  if wanted.based_on != current?.version {
    fail error.conflict(
      "based_on has to be the table's version, or absent for a new table.",
      code: "stale",
    )
  }

  known = questions.find_all(edit tx, wanted.content.questions)
  after = written.read_table(wanted.content, known, "content")
  receipt = row.required(tx.execute_one<Receipt>("""
    insert into {access.changes_to_add(author)} (author_id, reason, edited_table)
    values ({author.id}, {wanted.reason}, {name}) returning id, status, revision
    """))
  add_draft(edit tx, author, receipt.id, name, current, after)
  Created(receipt)
}

fn add_draft(
  edit tx: Tx,
  author: Author,
  change_id: Int,
  name: Str,
  base: Published?,
  after: Table,
) {
  tx.execute("""
    insert into {access.drafts_to_add(author)} (change_id, name, based_on, before, after)
    values ({change_id}, {name}, {base?.version}, {base?.content}, {AsText(after)})
    """)
}
