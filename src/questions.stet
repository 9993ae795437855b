// The routes for questions. Adding one affects no table, so it needs no review.
import error
import server/db { Page, Tx }
import server/http { SignedIn }
import server/owned
import server/verbs { Verbs }
import ./access { Author, Bearer, Reviewer }
import ./model/question { Question }
import ./model/reshaping { Reshaping }
import ./model/words { Name }
import ./turns

pub fn add_routes(edit router: http.Router<Bearer>) {
  turns.add_route(edit router, "POST /questions", add_question)
  router.read("GET /questions", list_questions)
  router.query("GET /questions/:name", show_question)
}

fn add_question(author: Author, edit tx: Tx, new: Question) -> http.Response {
  turns.wait(edit tx, author.bearer)
  added = tx.execute_and_count("""
    insert into {access.questions_to_add(author)} (name, wording, categories)
    values ({new.name}, {new.wording}, {new.categories}::text[])
    on conflict (name) do nothing
    """)
  if added == 0 {
    fail error.conflict("A question has that name already.", code: "name_taken")
  }

  http.empty(201)
}

fn list_questions(_: SignedIn<Bearer>, paging: owned.Wanted<100>) -> Page<Question> {
  db.page<Question>(access.questions(), "name", paging.page())
}

fn show_question(_: SignedIn<Bearer>, edit tx: Tx, name: Name) -> Question {
  error.found(find(edit tx, name))
}

pub fn find(edit tx: Tx, name: Str) -> Question? {
  tx.one<Question>("select * from {access.questions()} where name = {name}")
}

// Leaves out any that don't exist.
pub fn find_all(edit tx: Tx, names: [Name]) -> List<Question> {
  tx.all<Question>("select * from {access.questions()} where name = any({names})")
}

// The same transaction has to publish each table that asks the question.
pub fn reshape(edit tx: Tx, reviewer: Reviewer, change: Reshaping) {
  (rows, name) = (access.questions_to_reshape(reviewer), change.question().name)
  match change.reshaped() {
    some(after) => tx.must_change(
      "update {rows} set categories = {after.categories}::text[] where name = {name}"
    )
    none => tx.must_change("delete from {rows} where name = {name}")
  }
}
