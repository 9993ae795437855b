import json
import keys
import tasks
import server/scenarios { Reply, wait }
import ./scene { Team, add_account, admin, age_content, at_age, follow, refresh, with_team }

with scenarios
with Keys, keys.KeyChecks = scene.fake_keys()

fn flu(rows: [Str], title: Str = "Flu", questions: Str = `["age","risk"]`) -> Text {
  "\{\"title\":\"{title}\",\"questions\":{questions},\"rows\":[{rows.join(",")}]}"
}

const standard_dose: Str = `{"when":{"age":["adult"]},"message":"Standard dose"}`
const high_dose: Str = `{"when":{"age":["senior"]},"message":"High dose"}`
const yearly: Str = `{"when":{"age":["adult"]},"message":"Check yearly"}`
const twice: Str = `{"when":{"age":["senior"]},"message":"Check twice a year"}`

// Publishes "flu" and "bp". The scene is given Ann's merge of adults and seniors, which is at
// revision 3 now that she has settled both.
fn with_settled_merge(run: fn(Team, Int)) {
  with_team(team => {
    team.add_question("risk", ["low", "high"])
    team.put_table("flu", flu([standard_dose, high_dose]))
    team.put_table("bp", age_content([yearly, twice]))
    id = team.merge_adults()
    expect scene.decide(team.ann, id, "High dose").status() == 200
    decision = `{"revision":2,"table_name":"bp","rows":[0,1],"message":"Check yearly"}`
    expect team.ann.post("/changes/{id}/decisions", decision).int_at("revision") == 3
    run(team, id)
  })
}

fn retitle_flu(team: Team) {
  team.put_table("flu", flu([standard_dose, high_dose], "Jabs"), 1)
}

fn split(team: Team, question: Str, category: Str, into: List<Text>) -> Int {
  (whole, parts) = ("\"category\":\"{category}\"", "\"into\":{json.encode(into)}")
  team.reshape(question, "split", [whole, parts]).int_at("id")
}

fn merge(team: Team, question: Str, categories: List<Text>, into: Str) -> Int {
  (parts, whole) = ("\"categories\":{json.encode(categories)}", "\"into\":\"{into}\"")
  team.reshape(question, "merge", [parts, whole]).int_at("id")
}

fn publish(team: Team, id: Int, revision: Int = 1) {
  expect team.publish(id, revision).status() == 200
}

fn refreshed(team: Team, id: Int, revision: Int = 1) -> Int {
  reply = refresh(team.ann, id, revision)
  expect reply.status() == 201
  reply.int_at("id")
}

// The refusal has to change nothing.
fn expect_refused(team: Team, id: Int, revision: Int, code: Str, status: Int = 409) {
  paths = ["/changes", "/changes/{id}"]
  earlier = paths.map(path => team.rex.get(path).body)
  reply = refresh(team.ann, id, revision)
  expect reply.status() == status and reply.text_at("code") == code
  expect paths.map(path => team.rex.get(path).body) == earlier
}

// ## Replacing a change

test "a refresh withdraws a stale change for a new one, and each names the other" {
  with_settled_merge((team, id) => {
    retitle_flu(team)
    old_draft = team.rex.get("/changes/{id}/tables/flu").body
    reply = refresh(team.ann, id, 3)
    new_id = reply.int_at("id")
    expect reply.status() == 201
      and reply.body == "\{\"id\":{new_id},\"status\":\"open\",\"revision\":1}"

    (replaced, new) = (team.rex.get("/changes/{id}"), team.rex.get("/changes/{new_id}"))
    expect replaced.text_at("status") == "withdrawn" and replaced.int_at("replaced_by") == new_id
    expect team.rex.get("/changes/{id}/decisions").int_at("items.size") == 2
    expect team.rex.get("/changes/{id}/tables/flu").body == old_draft

    expect new.int_at("replaces") == id and new.text_at("reason") == "Simpler"
    expect new.json_at("is_stale") == "false" and new.int_at("tables.1.based_on") == 2
    expect team.rex.get("/changes/{new_id}/decisions").int_at("items.size") == 0
    expect team.rex.get("/changes/{new_id}/tables/flu").text_at("after.title") == "Jabs"
  })
}

test "only its author refreshes a change, at its revision, and only once it's stale" {
  with_settled_merge((team, id) => {
    expect_refused(team, id, 3, "not_stale")
    retitle_flu(team)
    for outsider in [add_account("bob", "author"), team.rex, admin()] {
      expect refresh(outsider, id, 3).status() == 403
    }

    expect refresh(team.ann, 99).status() == 404
    expect_refused(team, id, 2, "wrong_revision")
    expect_refused(team, 1, 1, "closed")
  })
}

test "of two refreshes at the same time, one replaces the change" {
  with_settled_merge((team, id) => {
    retitle_flu(team)
    replies = simulate(only: [], () => tasks.map_index(2, _ => refresh(team.ann, id, 3)))
    winner = replies.find_where(reply => reply.status() == 201) else panic("neither refreshed")
    expect replies[1 - winner].status() == 409 and replies[1 - winner].text_at("code") == "closed"

    open = team.rex.get("/changes?status=open")
    expect open.int_at("items.size") == 1 and open.int_at("items.0.replaces") == id
  })
}

test "a change is withdrawn exactly when its replacement is made, whatever fails" {
  set_time_limit(5m)
  with_team(team => {
    id = team.merge_adults()
    team.put_table("bp", age_content([yearly]))
    _ = simulate(() => refresh(team.ann, id))
    wait(1m)  // A write goes on after its caller is cut off.

    open = team.rex.get("/changes?status=open")
    is_replaced = team.rex.get("/changes/{id}").text_at("status") == "withdrawn"
    expect open.int_at("items.size") == 1
    expect open.int_at(if is_replaced { "items.0.replaces" } else { "items.0.id" }) == id
    expect team.rex.get("/changes/{open.int_at("items.0.id")}").int_at("tables.size")
      == Int(is_replaced)
  })
}

// ## Making the same request again

test "a merge isn't refreshed once one of its categories is reshaped, or its name is taken" {
  event = each(0..4)
  with_settled_merge((team, id) => {
    match event {
      0 => publish(team, split(team, "age", "senior", ["senior", "elder"]))
      1 => publish(team, split(team, "age", "child", ["child", "grown"]))
      2 => {
        publish(team, split(team, "age", "senior", ["senior", "elder"]))
        publish(team, merge(team, "age", ["senior", "elder"], "senior"))
      }
      else => publish(team, merge(team, "age", ["child", "adult"], "adult"))
    }

    expect_refused(team, id, 3, "cannot_refresh")
    change = team.rex.get("/changes/{id}")
    expect change.text_at("status") == "open" and change.json_at("is_stale") == "true"
  })
}

test "a split is refreshed after other categories are reshaped, but a deletion isn't" {
  with_team(team => {
    (id, deletion) = (team.split_seniors(), team.delete("age"))
    publish(team, split(team, "age", "child", ["child", "80_up"]))
    expect_refused(team, id, 1, "cannot_refresh")

    publish(team, merge(team, "age", ["80_up", "adult"], "young"))
    expect_refused(team, deletion, 1, "cannot_refresh")
    publish(team, refreshed(team, id))
    expect team.rex.get("/questions/age").json_at("categories")
      == `["child","young","65_79","80_up"]`
  })
}

test "a question that was deleted and added again only holds back the changes from before that" {
  is_deletion_older = each(true, false)
  with_team(team => {
    first = team.delete("age")
    earlier = team.merge_adults()
    publish(team, if is_deletion_older { first } else { team.delete("age") })
    expect_refused(team, earlier, 1, "cannot_refresh")

    team.add_question("age", ["child", "adult", "senior"])
    later = team.merge_adults()
    team.put_table("bp", age_content([yearly]))
    expect_refused(team, earlier, 1, "cannot_refresh")
    publish(team, refreshed(team, later))
    expect team.rows_of("bp") == "[{at_age("grown", "Check yearly")}]"
  })
}

// A table that asks about age, with as many examples of a senior as a split in two would allow,
// and one more.
fn many_seniors() -> Text {
  examples = List.filled_by(251, i => "\{\"name\":\"{i}\",\"answers\":\{\"age\":\"senior\"}}")
  `{"title":"Many","questions":["age"],"rows":[],"examples":[` + examples.join(",") + "]}"
}

test "a split that no longer fits a table or its question is too large" {
  with_team(team => {
    id = team.split_seniors()
    team.put_table("many", many_seniors())
    expect_refused(team, id, 1, "too_large", 422)
    expect refresh(team.ann, id).text_at("field") == "tables.many"

    team.put_table("many", age_content([]), 1)
    publish(team, split(team, "age", "child", List.filled_by(62, i => "c{i}")))
    expect_refused(team, id, 1, "too_large", 422)
  })
}
