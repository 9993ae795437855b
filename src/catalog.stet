// The published tables.
import error
import json { AsText, Json }
import sql { Row }
import server/db { Page, Tx }
import server/http { SignedIn }
import server/owned
import server/verbs { Verbs }
import ./access { Bearer, Reviewer }
import ./model/decision_table { Table }
import ./model/rules
import ./model/words { Label, Message, Name }
import ./model/written { Answers, WrittenTable }

pub fn add_routes(edit router: http.Router<Bearer>) {
  router.read("GET /tables", list_tables)
  router.query("GET /tables/:name", show_table)
  router.query("POST /tables/:name/try", try_case)
}

// `change_id` is the change that published this version.
pub data Published is Row { name: Name, version: Int, change_id: Int, content: AsText<Table> }

pub fn find(edit tx: Tx, name: Str) -> Published? {
  tx.one<Published>(
    "select name, version, change_id, content from {access.published()} where name = {name}"
  )
}

pub fn names_asking(edit tx: Tx, question: Str) -> List<Name> {
  tx.all<Name>(
    "select name from {access.published()} where {question} = any(questions) order by name"
  )
}

// Publishes the next version of a table, or its first.
pub fn save(edit tx: Tx, reviewer: Reviewer, change_id: Int, name: Str, content: Table) {
  proved require rules.is_consistent(content.rows)

  asked = content.questions.map(question => question.name)
  tx.execute("""
    insert into {access.published_to_replace(reviewer)} (name, version, change_id, title, questions, content)
    values ({name}, 1, {change_id}, {content.title}, {asked}::text[], {AsText(content)})
    on conflict (name) do update set version = published.version + 1, change_id = excluded.change_id,
      title = excluded.title, questions = excluded.questions, content = excluded.content
    """)
}

data Listed is Json, Row { name: Name, version: Int, title: Label, questions: List<Name> }
data Filter is http.Query { question: Name? = none }

fn list_tables(_: SignedIn<Bearer>, filter: Filter, paging: owned.Wanted<100>) -> Page<Listed> {
  var rows = access.published()
  if filter.question is some(name) { rows = rows.where("{name} = any(questions)") }
  db.page<Listed>(rows, "name", paging.page())
}

data TableView is Json { name: Name, version: Int, change_id: Int, content: WrittenTable }

fn show_table(_: SignedIn<Bearer>, edit tx: Tx, name: Name) -> TableView {
  claim if succeeds {
    last find(name: name) returned some(stored)
      and result.version == stored.version
      and written.is_written_as(stored.content.value, result.content)
  }

  found = error.found(find(edit tx, name))
  content = written.write_table(found.content.value)
  TableView { name, version: found.version, change_id: found.change_id, content }
}

data Trial is Json { answers: Answers }
data Tried { version: Int, message: Message? }
Tried is Json { writes_null = true }

// Nothing is saved.
fn try_case(_: SignedIn<Bearer>, edit tx: Tx, name: Name, trial: Trial) -> Tried {
  found = error.found(find(edit tx, name))
  case = written.read_answers(found.content.value, trial.answers, "answers")
  Tried { version: found.version, message: found.content.value.message_for(case) }
}
