// Helpers for tests that run the real server beside an empty database.
import json
import keys { FakeKeys }
import sql { Sql }
import server/db { Schema }
import server/scenarios { Reply, TestClient, as_user }
import server/test_db
import ./database
import ./main
import ./model/reshaping { Reshaping }

const admin_token: Str = "the admin's token for tests"

// The test database accepts any client, so its password is empty.
pub fn fake_keys() -> FakeKeys {
  FakeKeys.with_keys([("DATABASE_URL", "".bytes), ("ADMIN_TOKEN", admin_token.bytes)])
}

pub fn with_server(scene: fn()) { test_db.run(main.main, database.Migrations.steps, scene) }

pub fn with_token(name: Str, token: Str) -> TestClient {
  as_user(name).with_header("authorization", "Bearer {token}")
}

pub fn admin() -> TestClient { with_token("admin", admin_token) }

pub fn add_account(name: Str, role: Str) -> TestClient {
  body = json.object().text("name", name).text("role", role).finish()
  sign_in(name, admin().post("/accounts", body).int_at("id"))
}

pub fn sign_in(name: Str, id: Int) -> TestClient {
  with_token(name, admin().post("/accounts/{id}/token", "").text_at("token"))
}

// An author and a reviewer.
pub data Team { ann: TestClient, rex: TestClient }

// Starts with the questions "age" (child, adult, senior) and "smoker" (yes, no).
pub fn with_team(scene: fn(Team)) {
  with_server(() => {
    team = Team { ann: add_account("ann", "author"), rex: add_account("rex", "reviewer") }
    team.add_question("age", ["child", "adult", "senior"])
    team.add_question("smoker", ["yes", "no"])
    scene(team)
  })
}

pub fn Team.add_question(self, name: Str, categories: List<Text>) {
  body = json.object().text("name", name).text("wording", "{name}?").put("categories", categories)
  expect @ann.post("/questions", body.finish()).status() == 201
}

// A table as JSON, just as the server writes it. Each row and example is given as JSON.
pub fn content(
  rows: [Str],
  examples: [Str] = [],
  asks: List<Text> = ["age", "smoker"],
  title: Str = "Flu",
) -> Text {
  head = "\"title\":{json.quote(title)},\"questions\":{json.encode(asks)}"
  "\{{head},\"rows\":[{rows.join(",")}],\"examples\":[{examples.join(",")}]}"
}

pub fn Team.propose_edit(self, name: Str, table_json: Str, based_on: Int? = none) -> Reply {
  head = "\{\"reason\":\"New guidance\",\"based_on\":{json.encode(based_on)}"
  @ann.post("/tables/{name}/edit", "{head},\"content\":{table_json}}")
}

pub fn Team.publish(self, id: Int, revision: Int = 1) -> Reply {
  @rex.post("/changes/{id}/publish", json.object().int("revision", revision).finish())
}

pub fn Team.expect_published(self, id: Int, revision: Int = 1) {
  expect @publish(id, revision).status() == 200
}

// Writes what the build of 25915c9 did for a publication. That didn't note which changes it had
// made stale, or which was the newest, so it would publish one whose question had been put back. It
// stored proposals just as they're stored today.
pub fn publish_on_first_build(id: Int, clock: Sql = "now()") {
  var statements: List<Sql> = [
    """
      insert into published (name, version, change_id, title, questions, content)
      select name, 1, change_id, after->>'title', array(select jsonb_array_elements(after->'questions')->>'name'), after
      from draft where change_id = {id}
      on conflict (name) do update set version = published.version + 1, change_id = excluded.change_id,
        title = excluded.title, questions = excluded.questions, content = excluded.content
      """,
    "update change set status = 'published', closed_by = 3, closed_at = {clock} where id = {id}",
  ]
  if test_db.rows("select reshaping from change where id = {id}")[0][0] is some(stored) {
    change = json.decode<Reshaping>(stored)
    name = change.question().name
    statements.push(match change.reshaped() {
      some(after) =>
        "update question set categories = {after.categories}::text[] where name = {name}"
      none => "delete from question where name = {name}"
    })
  }

  scenarios.wait(1s)
  execute(statements)
  scenarios.wait(1s)
}

// Runs them in one transaction, behind the server's back.
pub fn execute(statements: [Sql]) {
  with db.Pool = db.new_pool(), db.Db = test_db.of_scene() {
    db.transaction(tx => for statement in statements { tx.execute(db.unchecked(statement)) })
  }
}

pub fn Team.put_table(self, name: Str, table_json: Str, based_on: Int? = none) {
  @expect_published(@propose_edit(name, table_json, based_on).int_at("id"))
}

pub fn Team.propose_merge(self, question: Str, categories: List<Text>, into: Str) -> Reply {
  body = json.object().text("reason", "Simpler").put("categories", categories).text("into", into)
  @ann.post("/questions/{question}/merge", body.finish())
}

pub fn Team.propose_split(self, question: Str, category: Str, into: List<Text>) -> Reply {
  body = json.object().text("reason", "Simpler").text("category", category).put("into", into)
  @ann.post("/questions/{question}/split", body.finish())
}

pub fn Team.propose_deletion(self, question: Str) -> Reply {
  @ann.post("/questions/{question}/delete", `{"reason":"Simpler"}`)
}

// These propose a change that has to be accepted, and return its id.
pub fn Team.merge(self, question: Str, categories: List<Text>, into: Str) -> Int {
  @propose_merge(question, categories, into).int_at("id")
}

pub fn Team.split(self, question: Str, category: Str, into: List<Text>) -> Int {
  @propose_split(question, category, into).int_at("id")
}

pub fn Team.delete(self, question: Str) -> Int { @propose_deletion(question).int_at("id") }
pub fn Team.merge_adults(self) -> Int { @merge("age", ["adult", "senior"], "grown") }
pub fn Team.split_seniors(self) -> Int { @split("age", "senior", ["65_79", "80_up"]) }

pub fn Team.table(self, name: Str) -> Reply { @rex.get("/tables/{name}") }
pub fn Team.rows_of(self, name: Str) -> Text { @table(name).json_at("content.rows") }

pub fn Team.draft_rows(self, id: Int, name: Str) -> Text {
  @rex.get("/changes/{id}/tables/{name}").json_at("after.rows")
}

pub fn Team.is_stale(self, id: Int) -> Bool {
  json.decode<Bool>(@rex.get("/changes/{id}").json_at("is_stale"))
}

// The lists of questions, tables and changes, and then each table and each change.
pub fn everything() -> List<Text> {
  (tables, changes) = (admin().get("/tables"), admin().get("/changes"))
  names = List.filled_by(tables.int_at("items.size"), at => tables.text_at("items.{at}.name"))
  ids = List.filled_by(changes.int_at("items.size"), at => changes.int_at("items.{at}.id"))
  [admin().get("/questions").body, tables.body, changes.body]
    + names.map(name => admin().get("/tables/{name}").body)
    + ids.map(id => admin().get("/changes/{id}").body)
}

// Returns the reply to a request that has to get this status, and change nothing.
pub fn refused(status: Int, send: fn() -> Reply) -> Reply {
  earlier = everything()
  reply = send()
  expect reply.status() == status and everything() == earlier
  reply
}

// A row for one age, whatever the other answers are.
pub fn at_age(age: Str, message: Str) -> Text {
  "\{\"when\":\{\"age\":[\"{age}\"]},\"message\":\"{message}\"}"
}

// A table that asks about age, with as many examples of a senior as a split in two would allow,
// and one more.
pub fn many_seniors(rows: [Str] = []) -> Text {
  examples = List.filled_by(251, i => "\{\"name\":\"{i}\",\"answers\":\{\"age\":\"senior\"}}")
  content(rows, examples.map(example => example[..]), asks: ["age"])
}

// Adds the question "pregnant" (no, yes). Publishes "flu", which has a dose for adults and one for
// seniors, and "refer", which has a row for a pregnant child.
pub fn with_doses(scene: fn(Team)) {
  with_team(team => {
    team.add_question("pregnant", ["no", "yes"])
    team.put_table(
      "flu",
      content([at_age("adult", "Standard dose"), at_age("senior", "High dose")], asks: ["age"]),
    )
    pregnant_child = `{"when":{"age":["child"],"pregnant":["yes"]},"message":"Refer"}`
    team.put_table("refer", content([pregnant_child], asks: ["age", "pregnant"]))
    scene(team)
  })
}

// Each group of the table's `changed_outcomes` is given as JSON, and has one case.
pub fn Team.expect_changed(self, id: Int, name: Str, groups: [Str]) {
  draft = @rex.get("/changes/{id}/tables/{name}")
  expect draft.json_at("changed_outcomes")
    == "\{\"total\":{groups.size},\"items\":[{groups.join(",")}]}"

  change = @rex.get("/changes/{id}")
  for at in 0..change.int_at("tables.size") {
    if change.text_at("tables.{at}.name") != name { continue }
    expect change.int_at("tables.{at}.totals.changed_cases") == groups.size
  }
}

// One of `changed_outcomes` in a table that only asks about age. `after` is JSON.
pub fn age_group(age: Str, before: Str, after: Str) -> Text {
  "\{\"when\":\{\"age\":[\"{age}\"]},\"cases\":1,\"before\":\{\"message\":\"{before}\"},\"after\":{after}}"
}

// Settles the contradiction between the first two rows of the table "flu".
pub fn decide(
  client: TestClient,
  id: Int,
  message: Str,
  revision: Int = 1,
  rows: List<Int> = [0, 1],
) -> Reply {
  body = json.object().int("revision", revision).text("table_name", "flu").put("rows", rows)
  client.post("/changes/{id}/decisions", body.text("message", message).finish())
}

pub fn follow(client: TestClient, id: Int, name: Str, category: Str, revision: Int = 1) -> Reply {
  body = json.object().int("revision", revision).text("table_name", name).text("follow", category)
  client.post("/changes/{id}/decisions", body.finish())
}

pub fn refresh(client: TestClient, id: Int, revision: Int = 1) -> Reply {
  client.post("/changes/{id}/refresh", json.object().int("revision", revision).finish())
}

// Refreshes a change that can be refreshed, and returns the id of its replacement.
pub fn Team.refreshed(self, id: Int, revision: Int = 1) -> Int {
  reply = refresh(@ann, id, revision)
  expect reply.status() == 201 and not @is_stale(reply.int_at("id"))
  reply.int_at("id")
}

pub fn restore(client: TestClient, name: Str, version: Int, based_on: Int) -> Reply {
  body = json.object().text("reason", "It was right").int("version", version)
  client.post("/tables/{name}/restore", body.int("based_on", based_on).finish())
}
