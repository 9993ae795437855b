import keys
import tasks
import server/scenarios { wait }
import ./scene {
  Team, add_account, admin, at_age, content, follow, many_seniors, refresh, refused, with_team,
}

with scenarios
with Keys, keys.KeyChecks = scene.fake_keys()

const standard_dose: Str = `{"when":{"age":["adult"]},"message":"Standard dose"}`
const high_dose: Str = `{"when":{"age":["senior"]},"message":"High dose"}`
const yearly: Str = `{"when":{"age":["adult"]},"message":"Check yearly"}`
const twice: Str = `{"when":{"age":["senior"]},"message":"Check twice a year"}`

// Publishes "flu" and "bp". The scene is given Ann's merge of adults and seniors, which is at
// revision 3 now that she has settled both.
fn with_settled_merge(run: fn(Team, Int)) {
  with_team(team => {
    team.add_question("risk", ["low", "high"])
    team.put_table("flu", content([standard_dose, high_dose], asks: ["age", "risk"]))
    team.put_table("bp", content([yearly, twice], asks: ["age"]))
    id = team.merge_adults()
    expect scene.decide(team.ann, id, "High dose").status() == 200
    decision = `{"revision":2,"table_name":"bp","rows":[0,1],"message":"Check yearly"}`
    expect team.ann.post("/changes/{id}/decisions", decision).int_at("revision") == 3
    run(team, id)
  })
}

fn retitle_flu(team: Team) {
  team.put_table(
    "flu",
    content([standard_dose, high_dose], asks: ["age", "risk"], title: "Jabs"),
    1,
  )
}

fn expect_refused(team: Team, id: Int, revision: Int, code: Str, status: Int = 409) {
  expect refused(status, () => refresh(team.ann, id, revision)).text_at("code") == code
}

// ## Replacing a change

test "a refresh withdraws a stale change for a new one, and each names the other" {
  with_settled_merge((team, id) => {
    retitle_flu(team)
    old_draft = team.rex.get("/changes/{id}/tables/flu").body
    reply = refresh(team.ann, id, 3)
    new_id = reply.int_at("id")
    expect reply.status() == 201
      and reply.body == "\{\"id\":{new_id},\"status\":\"open\",\"revision\":1}"

    (replaced, new) = (team.rex.get("/changes/{id}"), team.rex.get("/changes/{new_id}"))
    expect replaced.text_at("status") == "withdrawn" and replaced.int_at("replaced_by") == new_id
    expect team.rex.get("/changes/{id}/decisions").int_at("items.size") == 2
    expect team.rex.get("/changes/{id}/tables/flu").body == old_draft

    expect new.int_at("replaces") == id and new.text_at("reason") == "Simpler"
    expect new.json_at("is_stale") == "false" and new.int_at("tables.1.based_on") == 2
    expect team.rex.get("/changes/{new_id}/decisions").int_at("items.size") == 0
    expect team.rex.get("/changes/{new_id}/tables/flu").text_at("after.title") == "Jabs"
  })
}

test "publishing or deciding a stale change says that its author can refresh it" {
  with_settled_merge((team, id) => {
    retitle_flu(team)
    for reply in [team.publish(id, 3), follow(team.ann, id, "flu", "adult", 3)] {
      expect reply.status() == 409 and reply.text_at("code") == "stale"
      expect reply.text_at("error")
        == "What it was based on has changed. Its author can refresh it."
    }
  })
}

test "only its author refreshes a change, at its revision, and only once it's stale" {
  with_settled_merge((team, id) => {
    expect_refused(team, id, 3, "not_stale")
    retitle_flu(team)
    for outsider in [add_account("bob", "author"), team.rex, admin()] {
      expect refresh(outsider, id, 3).status() == 403
    }

    expect refresh(team.ann, 99).status() == 404
    expect_refused(team, id, 2, "wrong_revision")
    expect_refused(team, 1, 1, "closed")
  })
}

test "of two refreshes at the same time, one replaces the change" {
  with_settled_merge((team, id) => {
    retitle_flu(team)
    replies = simulate(only: [], () => tasks.map_index(2, _ => refresh(team.ann, id, 3)))
    winner = replies.find_where(reply => reply.status() == 201) else panic("neither refreshed")
    expect replies[1 - winner].status() == 409 and replies[1 - winner].text_at("code") == "closed"

    open = team.rex.get("/changes?status=open")
    expect open.int_at("items.size") == 1 and open.int_at("items.0.replaces") == id
  })
}

test "a change is withdrawn exactly when its replacement is made, whatever fails" {
  set_time_limit(5m)
  with_team(team => {
    id = team.merge_adults()
    team.put_table("bp", content([yearly], asks: ["age"]))
    _ = simulate(() => refresh(team.ann, id))
    wait(1m)  // A write goes on after its caller is cut off.

    open = team.rex.get("/changes?status=open")
    is_replaced = team.rex.get("/changes/{id}").text_at("status") == "withdrawn"
    expect open.int_at("items.size") == 1
    expect open.int_at(if is_replaced { "items.0.replaces" } else { "items.0.id" }) == id
    expect team.rex.get("/changes/{open.int_at("items.0.id")}").int_at("tables.size")
      == Int(is_replaced)
  })
}

// ## Making the same request again

test "a merge isn't refreshed once one of its categories is reshaped, or its name is taken" {
  event = each(0..4)
  with_settled_merge((team, id) => {
    match event {
      0 => team.expect_published(team.split("age", "senior", ["senior", "elder"]))
      1 => team.expect_published(team.split("age", "child", ["child", "grown"]))
      2 => {
        team.expect_published(team.split("age", "senior", ["senior", "elder"]))
        team.expect_published(team.merge("age", ["senior", "elder"], "senior"))
      }
      else => team.expect_published(team.merge("age", ["child", "adult"], "adult"))
    }

    expect_refused(team, id, 3, "cannot_refresh")
    change = team.rex.get("/changes/{id}")
    expect change.text_at("status") == "open" and change.json_at("is_stale") == "true"
  })
}

test "a split is refreshed after other categories are reshaped, but a deletion isn't" {
  with_team(team => {
    (id, deletion) = (team.split_seniors(), team.delete("age"))
    team.expect_published(team.split("age", "child", ["child", "80_up"]))
    expect_refused(team, id, 1, "cannot_refresh")

    team.expect_published(team.merge("age", ["80_up", "adult"], "young"))
    expect_refused(team, deletion, 1, "cannot_refresh")
    team.expect_published(team.refreshed(id))
    expect team.rex.get("/questions/age").json_at("categories")
      == `["child","young","65_79","80_up"]`
  })
}

test "a question that was deleted and added again only holds back the changes from before that" {
  is_deletion_older = each(true, false)
  with_team(team => {
    first = team.delete("age")
    earlier = team.merge_adults()
    team.expect_published(if is_deletion_older { first } else { team.delete("age") })
    expect_refused(team, earlier, 1, "cannot_refresh")

    team.add_question("age", ["child", "adult", "senior"])
    later = team.merge_adults()
    team.put_table("bp", content([yearly], asks: ["age"]))
    expect_refused(team, earlier, 1, "cannot_refresh")
    team.expect_published(team.refreshed(later))
    expect team.rows_of("bp") == "[{at_age("grown", "Check yearly")}]"
  })
}

test "a split that no longer fits a table or its question is too large" {
  with_team(team => {
    id = team.split_seniors()
    team.put_table("many", many_seniors())
    expect_refused(team, id, 1, "too_large", 422)
    expect refresh(team.ann, id).text_at("field") == "tables.many"

    team.put_table("many", content([], asks: ["age"]), 1)
    team.expect_published(team.split("age", "child", List.filled_by(62, i => "c{i}")))
    expect_refused(team, id, 1, "too_large", 422)
  })
}

// ## Carrying decisions over

// Each of the change's tables, with its contradictions and its lost cases.
fn summary(team: Team, id: Int) -> List<(Text, Int, Int)> {
  change = team.rex.get("/changes/{id}")
  List.filled_by(
    change.int_at("tables.size"),
    at => (
      change.text_at("tables.{at}.name"),
      change.int_at("tables.{at}.totals.contradictions"),
      change.int_at("tables.{at}.lost_cases"),
    ),
  )
}

fn grown(message: Str) -> Text { "[{at_age("grown", message)}]" }

test "decisions outlast an edit of each title, and two refreshes" {
  with_settled_merge((team, id) => {
    expect summary(team, id) == [("bp", 0, 0), ("flu", 0, 0)]
    retitle_flu(team)
    second = team.refreshed(id, 3)
    expect summary(team, second) == [("bp", 0, 0), ("flu", 0, 0)]

    team.put_table("bp", content([yearly, twice], asks: ["age"], title: "Pressure"), 1)
    team.expect_published(team.refreshed(second))
    expect team.rows_of("flu") == grown("High dose") and team.rows_of("bp") == grown("Check yearly")
    expect team.rex.get("/tables/flu").text_at("content.title") == "Jabs"
  })
}

fn adults_at(risk: Str, message: Str) -> Text {
  "\{\"when\":\{\"age\":[\"adult\"],\"risk\":[\"{risk}\"]},\"message\":\"{message}\"}"
}

fn refer_high_risk_adults(team: Team, based_on: Int) {
  (low, high) = (adults_at("low", "Standard dose"), adults_at("high", "Ask a doctor"))
  team.put_table("flu", content([low, high, high_dose], asks: ["age", "risk"]), based_on)
}

test "a combination whose published outcomes have changed goes back to a person" {
  is_carried_once = each(false, true)
  with_settled_merge((team, first) => {
    if is_carried_once { retitle_flu(team) }
    (stale, revision) = if is_carried_once { (team.refreshed(first, 3), 1) } else { (first, 3) }
    refer_high_risk_adults(team, 1 + Int(is_carried_once))
    id = team.refreshed(stale, revision)
    expect summary(team, id) == [("bp", 0, 0), ("flu", 1, 1)]
    expect team.publish(id).text_at("code") == "contradictions"

    clash = team.rex.get("/changes/{id}/tables/flu")
    expect clash.json_at("contradictions.items.0.when") == `{"age":["grown"],"risk":["high"]}`
    expect clash.json_at("contradictions.items.0.messages") == `["Ask a doctor","High dose"]`

    expect scene.decide(team.rex, id, "Ask a doctor").status() == 200
    expect summary(team, id) == [("bp", 0, 0), ("flu", 0, 1)]
    team.expect_published(id, 2)
    trial = team.ann.post("/tables/flu/try", `{"answers":{"age":"grown","risk":"low"}}`)
    expect trial.text_at("message") == "High dose"
  })
}

test "swapping two messages loses the decision between them" {
  with_settled_merge((team, stale) => {
    team.put_table(
      "flu",
      content([at_age("adult", "High dose"), at_age("senior", "Standard dose")], asks: [
        "age", "risk",
      ]),
      1,
    )
    id = team.refreshed(stale, 3)
    expect summary(team, id) == [("bp", 0, 0), ("flu", 1, 2)]
    expect team.rex.get("/changes/{id}/tables/flu").json_at("contradictions.items.0.when")
      == `{"age":["grown"]}`
  })
}

test "a decision outlasts a split, a change of order, or an edit that's undone" {
  event = each(0..4)
  with_settled_merge((team, stale) => {
    match event {
      0 => team.expect_published(team.split("risk", "high", ["high", "severe"]))
      1 => team.expect_published(team.split("age", "child", ["infant", "child"]))
      2 => team.put_table("flu", content([high_dose, standard_dose], asks: ["risk", "age"]), 1)
      else => {
        refer_high_risk_adults(team, 1)
        team.put_table("flu", content([standard_dose, high_dose], asks: ["age", "risk"]), 2)
      }
    }

    id = team.refreshed(stale, 3)
    expect summary(team, id) == [("bp", 0, 0), ("flu", 0, 0)]
    expect team.draft_rows(id, "flu") == grown("High dose")
    expect team.draft_rows(id, "bp") == grown("Check yearly")
  })
}

test "a category that a merge has made is new, even under an old name" {
  with_settled_merge((team, stale) => {
    team.expect_published(team.merge("risk", ["low", "high"], "high"))
    id = team.refreshed(stale, 3)
    expect summary(team, id) == [("bp", 0, 0), ("flu", 1, 2)]
    expect team.draft_rows(id, "bp") == grown("Check yearly")
  })
}

test "a combination is lost if only a part of it has been merged" {
  with_settled_merge((team, stale) => {
    team.expect_published(team.split("risk", "high", ["raised", "high", "severe"]))
    team.expect_published(team.merge("risk", ["high", "severe"], "high"))
    id = team.refreshed(stale, 3)
    expect summary(team, id) == [("bp", 0, 0), ("flu", 1, 1)]
    expect team.rex.get("/changes/{id}/tables/flu").json_at("contradictions.items.0.when")
      == `{"age":["grown"],"risk":["high"]}`
  })
}

fn ask_smoker(team: Team) {
  team.put_table("flu", content([standard_dose, high_dose], asks: ["age", "risk", "smoker"]), 1)
}

test "a refresh reaches the tables that ask the question today, and one that gained another starts afresh" {
  with_settled_merge((team, stale) => {
    team.put_table("bone", bone())
    team.put_table("bp", content([], asks: ["risk"], title: "Pressure"), 1)
    ask_smoker(team)
    expect summary(team, team.refreshed(stale, 3)) == [("bone", 1, 0), ("flu", 1, 2)]
  })
}

test "a table starts afresh even if it has its old questions back" {
  with_settled_merge((team, stale) => {
    ask_smoker(team)
    team.expect_published(team.delete("smoker"))
    team.put_table("bp", content([], asks: ["risk"], title: "Pressure"), 1)
    team.put_table("bp", content([yearly, twice], asks: ["age"]), 2)
    expect summary(team, team.refreshed(stale, 3)) == [("bp", 1, 1), ("flu", 1, 2)]
  })
}

test "a follow that took a message away is carried over, unless that message has changed" {
  is_reworded = each(false, true)
  scene.with_doses(team => {
    stale = team.delete("pregnant")
    expect follow(team.ann, stale, "refer", "no").status() == 200
    child = `{"when":{"age":["child"],"pregnant":["yes"]},"message":"Refer"}`
    adult = `{"when":{"age":["adult"],"pregnant":["yes"]},"message":"See midwife"}`
    rows: Text = if is_reworded { child.replace("Refer", "Refer today") } else { "{child},{adult}" }
    team.put_table("refer", content([rows], asks: ["age", "pregnant"], title: "Refer"), 1)

    id = team.refreshed(stale, 2)
    row = if is_reworded { at_age("child", "Refer today") } else { at_age("adult", "See midwife") }
    expect team.draft_rows(id, "refer") == "[{row}]"
    expect summary(team, id) == [("refer", 0, Int(is_reworded))]
    expect team.rex.get("/changes/{id}").int_at("tables.0.totals.newly_covered_cases") == 1
  })
}

// ## Edits

const monthly: Str = `{"when":{"age":["senior"]},"message":"Check monthly"}`

fn bone() -> Text {
  content([at_age("adult", "A"), at_age("senior", "B")], asks: ["age"])
}

// The scene is given Bob in place of Ann, her merge, and his edits of "bp" and of the new "bone".
fn with_bobs_edits(run: fn(Team, Int, Int, Int)) {
  with_settled_merge((team, id) => {
    bob = Team { ..team, ann: add_account("bob", "author") }
    bp = bob.propose_edit("bp", content([yearly, monthly], asks: ["age"]), 1).int_at("id")
    run(bob, id, bp, bob.propose_edit("bone", bone()).int_at("id"))
  })
}

test "an edit is rewritten by a split, and based on today's version" {
  with_bobs_edits((team, _, bp, _) => {
    team.expect_published(team.split("age", "senior", ["senior", "elder"]))
    id = team.refreshed(bp)
    change = team.rex.get("/changes/{id}")
    expect change.int_at("replaces") == bp and change.text_at("edited_table") == "bp"
    expect change.int_at("tables.0.based_on") == 2 and change.int_at("tables.0.lost_cases") == 0
    expect change.int_at("tables.0.totals.changed_cases") == 2

    team.expect_published(id)
    expect team.rows_of("bp")
      == "[{yearly}," + `{"when":{"age":["senior","elder"]},"message":"Check monthly"}]`
  })
}

test "an edit isn't refreshed over a decision, but a new table's collisions go to a person" {
  with_bobs_edits((team, settled, bp, new_table) => {
    team.expect_published(settled, 3)
    expect_refused(team, bp, 1, "cannot_refresh")

    id = team.refreshed(new_table)
    draft = team.rex.get("/changes/{id}/tables/bone")
    expect draft.int_at("contradictions.total") == 1
    expect draft.json_at("contradictions.items.0.when") == `{"age":["grown"]}`
    expect team.publish(id).text_at("code") == "contradictions"
  })
}

test "an edit isn't refreshed over a decision that was carried over" {
  with_bobs_edits((team, settled, bp, _) => {
    retitle_flu(team)
    team.expect_published(refresh(scene.sign_in("ann", 2), settled, 3).int_at("id"))
    expect_refused(team, bp, 1, "cannot_refresh")
  })
}

test "an edit isn't refreshed over another edit, even of the title or behind a split" {
  is_split_later = each(false, true)
  with_bobs_edits((team, _, bp, new_table) => {
    team.put_table("bp", content([yearly, twice], asks: ["age"], title: "Pressure"), 1)
    team.put_table("bone", bone())
    if is_split_later { team.expect_published(team.split_seniors()) }
    for id in [bp, new_table] { expect_refused(team, id, 1, "cannot_refresh") }
  })
}

test "an edit is held back by a follow only if that altered its table's outcomes" {
  followed: List<Text> = each(["no"], ["yes"], ["no", "yes"])
  scene.with_doses(team => {
    id = team.propose_edit("refer", content([at_age("adult", "Call")], asks: ["age"]), 1)
      .int_at("id")
    deletion = team.delete("pregnant")
    for at, category in followed {
      expect follow(team.ann, deletion, "refer", category, at + 1).status() == 200
    }

    team.expect_published(deletion, followed.size + 1)
    if followed.has("yes") {
      expect team.draft_rows(team.refreshed(id), "refer") == "[{at_age("adult", "Call")}]"
    } else {
      expect_refused(team, id, 1, "cannot_refresh")
    }
  })
}

test "an edit keeps its decisions, and is rewritten by just what was published after it, in order" {
  with_team(team => {
    team.expect_published(team.split("age", "child", ["infant", "child"]))
    older = team.split_seniors()
    smokers = `{"when":{"age":["senior"],"smoker":["yes"]},"message":"Quit"}`
    rows = content([smokers, high_dose, standard_dose, at_age("infant", "High dose")])
    id = team.propose_edit("flu", rows).int_at("id")
    expect scene.decide(team.ann, id, "High dose").status() == 200

    team.expect_published(older)
    team.expect_published(team.delete("smoker"))
    team.add_question("smoker", ["yes", "no"])
    team.expect_published(team.merge("smoker", ["yes", "no"], "any"))
    team.expect_published(team.merge("age", ["infant", "80_up"], "senior"))
    team.expect_published(team.refreshed(id, 2))
    expect team.rex.get("/tables/flu").json_at("content.questions") == `["age"]`
    expect team.rows_of("flu")
      == "[{standard_dose}," + `{"when":{"age":["senior","65_79"]},"message":"High dose"}]`
  })
}

test "an edit is too large if a split takes it past a limit, unless an earlier change made room" {
  is_deleted_first = each(false, true)
  with_team(team => {
    examples = List.filled_by(252, i => {
      smoker = if i % 2 == 0 { "yes" } else { "no" }
      "\{\"name\":\"{i / 2}\",\"answers\":\{\"age\":\"senior\",\"smoker\":\"{smoker}\"}}"
    })

    id = team.propose_edit("many", content([], examples.map(each => each[..]))).int_at("id")
    splitting = team.split_seniors()
    if is_deleted_first { team.expect_published(team.delete("smoker")) }
    team.expect_published(splitting)
    if is_deleted_first {
      team.expect_published(team.refreshed(id))
    } else {
      expect_refused(team, id, 1, "too_large", 422)
    }
  })
}

test "an edit that's refreshed while another is published can't overwrite it" {
  with_team(team => {
    stale = team.propose_edit("bone", bone()).int_at("id")
    team.expect_published(team.split("age", "child", ["infant", "child"]))
    rival = team.propose_edit("bone", content([yearly], asks: ["age"])).int_at("id")
    (reply, _) = simulate(only: [], () => {
      tasks.all(() => refresh(team.ann, stale), () => team.expect_published(rival))
    })

    if reply.status() == 201 {
      expect team.publish(reply.int_at("id")).text_at("code") == "stale"
      expect_refused(team, reply.int_at("id"), 1, "cannot_refresh")
    } else {
      expect reply.text_at("code") == "cannot_refresh"
    }

    expect team.rows_of("bone") == "[{yearly}]"
  })
}

// ## People whom an edit leaves out

fn expect_held_back_by(team: Team, id: Int, question: Str) {
  expect_refused(team, id, 1, "cannot_refresh")
  expect refresh(team.ann, id).text_at("error").contains(" {question} ")
}

test "a restore that takes a message away isn't refreshed past a reshaping that gives it back" {
  event = each(0..3)
  with_team(team => {
    adults = at_age("adult", "Live vaccine")
    team.put_table("flu", content([adults], asks: ["age"]))
    team.put_table("flu", content([adults, at_age("senior", "Live vaccine")], asks: ["age"]), 1)
    var id = scene.restore(team.ann, "flu", 1, 2).int_at("id")
    if event == 2 {
      team.expect_published(team.split("age", "senior", ["senior", "elder"]))
      id = team.refreshed(id)
      expect team.draft_rows(id, "flu") == "[{adults}]"
    }

    team.expect_published(if event == 1 { team.delete("age") } else { team.merge_adults() })
    expect_held_back_by(team, id, "age")
  })
}

test "an edit isn't refreshed past the deletion of a question by which it leaves people out" {
  is_referred = each(false, true)
  with_team(team => {
    team.add_question("pregnant", ["no", "yes"])
    team.put_table("flu", content([at_age("adult", "Give")], asks: ["age"]))
    give = `{"when":{"age":["adult"],"pregnant":["no"]},"message":"Give"}`
    refer = `{"when":{"age":["adult"],"pregnant":["yes"]},"message":"Refer"}`
    rows: Text = if is_referred { "{give},{refer}" } else { give }
    id = team.propose_edit("flu", content([rows], asks: ["age", "pregnant"]), 1).int_at("id")
    team.expect_published(team.delete("pregnant"))
    if is_referred {
      draft = team.rex.get("/changes/{team.refreshed(id)}/tables/flu")
      expect draft.int_at("contradictions.total") == 1
      expect draft.json_at("contradictions.items.0.when") == `{"age":["adult"]}`
    } else {
      expect_held_back_by(team, id, "pregnant")
    }
  })
}

test "a merge that would spread a new table's message holds it back, even once that's undone" {
  merged: List<Text> = each(["adult", "senior"], ["child", "adult"], ["child", "adult", "senior"])
  with_team(team => {
    id = team.propose_edit("flu", content([standard_dose, high_dose], asks: ["age"])).int_at("id")
    team.expect_published(team.merge("age", merged, "joined"))
    if merged.has("child") {
      expect_held_back_by(team, id, "age")
      team.expect_published(team.split("age", "joined", merged))
      expect_held_back_by(team, id, "age")
    } else {
      expect summary(team, team.refreshed(id)) == [("flu", 1, 0)]
    }
  })
}

test "of two reshapings that would each spread a message, the refusal names the earlier" {
  is_merged_first = each(false, true)
  with_team(team => {
    team.add_question("pregnant", ["no", "yes"])
    give = `{"when":{"age":["adult"],"pregnant":["no"]},"message":"Give"}`
    id = team.propose_edit("flu", content([give], asks: ["age", "pregnant"])).int_at("id")
    if is_merged_first { team.expect_published(team.merge_adults()) }
    team.expect_published(team.delete("pregnant"))
    if not is_merged_first { team.expect_published(team.merge_adults()) }

    (earlier, later) = if is_merged_first { ("age", "pregnant") } else { ("pregnant", "age") }
    expect_held_back_by(team, id, earlier)
    expect not refresh(team.ann, id).text_at("error").contains(" {later} ")
  })
}

test "if a split makes an edit too large and a merge would spread its message, the earlier refuses it" {
  is_merged_first = each(false, true)
  with_team(team => {
    id = team.propose_edit("many", many_seniors([at_age("adult", "Give")])).int_at("id")
    if is_merged_first {
      team.expect_published(team.merge("age", ["child", "adult"], "young"))
    }

    team.expect_published(team.split("age", "senior", ["senior", "elder"]))
    if is_merged_first {
      expect_refused(team, id, 1, "cannot_refresh")
    } else {
      team.expect_published(team.merge("age", ["child", "adult"], "young"))
      expect_refused(team, id, 1, "too_large", 422)
    }
  })
}
