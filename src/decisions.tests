import json
import keys
import tasks
import server/scenarios { wait }
import ./scene {
  Team, add_account, admin, age_group, at_age, content, follow, with_doses, with_team,
}

with scenarios
with Keys, KeyChecks = scene.fake_keys()

// Returns a merge whose rows collide for smokers.
fn colliding_merge(team: Team) -> Int {
  smokers = `{"when":{"age":["adult"],"smoker":["yes"]},"message":"Jab"}`
  team.put_table("flu", content([smokers, at_age("senior", "High dose")]))
  team.merge_adults()
}

test "a reviewer settles a collision, and it's recorded and published" {
  with_team(team => {
    id = colliding_merge(team)
    expect scene.decide(team.rex, id, "Jab").int_at("revision") == 2
    expect team.rex.get("/changes/{id}").int_at("tables.0.totals.contradictions") == 0
    team.expect_published(id, 2)
    expect team.rows_of("flu")
      == `[{"when":{"age":["grown"],"smoker":["no"]},"message":"High dose"},`
        + `{"when":{"age":["grown"],"smoker":["yes"]},"message":"Jab"}]`

    log = team.ann.get("/changes/{id}/decisions")
    expect log.json_at("items.0.when") == `{"age":["grown"],"smoker":["yes"]}`
    expect log.json_at("items.0.messages") == `["Jab","High dose"]`
    expect log.text_at("items.0.message") == "Jab" and log.int_at("items.0.decided_by") == 3
    expect scene.decide(team.rex, id, "Jab", 2).text_at("code") == "closed"
  })
}

test "only the change's author writes a new message, and a reviewer has to read it" {
  with_team(team => {
    id = colliding_merge(team)
    expect scene.decide(team.rex, id, "Ask a nurse").status() == 403
    for outsider in [add_account("bo", "author"), admin()] {
      expect scene.decide(outsider, id, "Jab").status() == 403
    }

    expect scene.decide(team.ann, id, "Ask a nurse").status() == 200
    expect team.publish(id, 1).text_at("code") == "wrong_revision"
    expect team.publish(id, 2).status() == 200 and team.rows_of("flu").contains("Ask a nurse")
  })
}

test "a decision has to name two rows that contradict each other" {
  with_team(team => {
    rows = [at_age("child", "Spray"), at_age("adult", "Jab"), at_age("adult", "High dose")]
    id = team.propose_edit("flu", content(rows)).int_at("id")
    for (first, second) in [(0, 1), (1, 1), (1, 3), (-1, 1)] {
      expect scene.decide(team.ann, id, "Jab", 1, [first, second]).status() == 400
    }

    expect scene.decide(team.ann, id, "Jab", 1, [2, 1]).status() == 200
  })
}

test "when two people decide at once, one of them is told to look again" {
  with_team(team => {
    id = colliding_merge(team)
    (people, messages) = ([team.ann, team.rex], ["Jab", "High dose"])
    replies = tasks.map_index(2, i => scene.decide(people[i], id, messages[i]))
    winner = replies.find_where(reply => reply.status() == 200) else panic("neither decided")
    expect replies[1 - winner].text_at("code") == "wrong_revision"

    log = team.ann.get("/changes/{id}/decisions")
    expect log.int_at("items.size") == 1 and log.text_at("items.0.message") == messages[winner]
  })
}

test "a decision is recorded and applied together or not at all, whatever fails" {
  set_time_limit(5m)
  with_team(team => {
    id = colliding_merge(team)
    _ = simulate(() => scene.decide(team.rex, id, "Jab"))
    wait(1m)  // A write goes on after its caller is cut off.

    decided = team.rex.get("/changes/{id}/decisions").int_at("items.size")
    draft = team.rex.get("/changes/{id}/tables/flu")
    expect draft.int_at("revision") == 1 + decided
    expect draft.int_at("contradictions.total") == 1 - decided
    expect team.rex.get("/changes/{id}").int_at("tables.0.totals.contradictions") == 1 - decided
  })
}

test "a decision that races with a withdrawal either comes first or is refused" {
  with_team(team => {
    id = colliding_merge(team)
    replies = simulate(only: [], () => tasks.map_index(2, i => {
      if i == 0 {
        scene.decide(team.rex, id, "Jab")
      } else {
        team.ann.post("/changes/{id}/withdraw", `{"comment":"No"}`)
      }
    }))

    is_decided = replies[0].status() == 200
    expect is_decided or replies[0].text_at("code") == "closed"
    expect replies[1].int_at("revision") == 1 + Int(is_decided)
    expect team.rex.get("/changes/{id}/decisions").int_at("items.size") == Int(is_decided)
  })
}

test "a decision alters one draft of one change, and brings its totals up to date" {
  with_team(team => {
    rows = [at_age("adult", "Jab"), at_age("senior", "High dose")]
    examples = ["adult", "senior"].map(
      age => `{"name":"E","answers":{"age":"#","smoker":"no"}}`.replace("#", age)
    )
    for name in ["eyes", "flu"] {
      team.put_table(name, content([rows[0], rows[1]], [examples[0], examples[1]]))
    }

    (id, other) = (team.merge_adults(), team.merge_adults())
    paths = ["/changes/{id}/tables/eyes", "/changes/{other}/tables/flu"]
    untouched = paths.map(path => team.rex.get(path).json_at("after"))
    expect team.rex.get("/changes/{id}").int_at("tables.1.totals.changed_examples") == 2

    expect scene.decide(team.rex, id, "Jab").status() == 200
    expect paths.map(path => team.rex.get(path).json_at("after")) == untouched
    expect team.rex.get("/changes/{id}").json_at("tables.1.totals")
      == `{"contradictions":0,"uncovered_cases":2,"newly_covered_cases":0,"changed_examples":1,"changed_cases":2}`
    expect team.publish(id, 2).text_at("code") == "contradictions"
  })
}

// ## Following a category

test "an author follows one merged category and then the other, and both are recorded" {
  with_doses(team => {
    id = team.merge_adults()
    refer = team.rex.get("/changes/{id}/tables/refer").json_at("after")
    expect team.rex.get("/changes/{id}").int_at("tables.0.totals.contradictions") == 1
    team.expect_changed(id, "flu", [
      age_group("adult", "Standard dose", `"mixed"`),
      age_group("senior", "High dose", `"mixed"`),
    ])

    expect follow(team.ann, id, "flu", "senior").int_at("revision") == 2
    expect team.draft_rows(id, "flu") == "[{at_age("grown", "High dose")}]"
    team.expect_changed(id, "flu", [age_group("adult", "Standard dose", `{"message":"High dose"}`)])

    expect follow(team.ann, id, "flu", "adult", 2).int_at("revision") == 3
    expect team.draft_rows(id, "flu") == "[{at_age("grown", "Standard dose")}]"
    team.expect_changed(id, "flu", [
      age_group("senior", "High dose", `{"message":"Standard dose"}`),
    ])

    log = team.rex.get("/changes/{id}/decisions")
    expect log.int_at("items.size") == 2
    for at, category in ["senior", "adult"] {
      expect log.json_at("items.{at}")
        == json.object()
          .int("revision", at + 1)
          .text("table_name", "flu")
          .text("follow", category)
          .int("decided_by", 2)
          .text("decided_at", log.text_at("items.{at}.decided_at"))
          .finish()
    }

    expect team.rex.get("/changes/{id}/tables/refer").json_at("after") == refer
    expect team.publish(id, 2).text_at("code") == "wrong_revision"
    team.expect_published(id, 3)
    expect team.rows_of("flu") == "[{at_age("grown", "Standard dose")}]"
  })
}

test "only its author follows, and only a category that the change merges or deletes" {
  with_doses(team => {
    id = team.merge_adults()
    for outsider in [team.rex, add_account("bo", "author"), admin()] {
      expect follow(outsider, id, "flu", "senior").status() == 403
    }

    for category in ["child", "grown"] {
      expect follow(team.ann, id, "flu", category).status() == 400
    }

    reply = follow(team.ann, id, "flu", "senior", 2)
    expect reply.status() == 409 and reply.text_at("code") == "wrong_revision"
    expect follow(team.ann, id, "eyes", "senior").status() == 404

    edited = team.propose_edit("flu", content([], asks: ["age"]), 1).int_at("id")
    added = team.propose_edit("new", content([], asks: ["age"])).int_at("id")
    (split, deletion) = (team.split_seniors(), team.delete("pregnant"))
    for (other, name) in [(edited, "flu"), (added, "new"), (split, "flu"), (deletion, "refer")] {
      expect follow(team.ann, other, name, "senior").status() == 400
    }

    for each_id in [id, edited, added, split, deletion] {
      expect team.rex.get("/changes/{each_id}").int_at("revision") == 1
    }
  })
}

test "a decision has rows and a message, or else just a category to follow" {
  with_doses(team => {
    id = team.merge_adults()
    for (fields, fault) in [
      (`,"follow":"senior","rows":[0,1]`, "follow"),
      (`,"follow":"senior","message":"High dose"`, "follow"),
      (`,"follow":"senior","rows":[0,1],"message":"High dose"`, "follow"),
      (`,"follow":null`, "follow"),
      (`,"rows":[0,1]`, "message"),
      (`,"message":"High dose"`, "rows"),
      ("", "rows"),
    ] {
      reply =
        team.ann.post("/changes/{id}/decisions", `{"revision":1,"table_name":"flu"` + fields + "}")
      expect reply.status() == 400 and reply.text_at("field") == fault
    }

    expect team.rex.get("/changes/{id}").int_at("revision") == 1
  })
}

test "a stale or a closed change can't be followed" {
  with_doses(team => {
    (merge, deletion) = (team.merge_adults(), team.delete("pregnant"))
    team.expect_published(deletion)
    expect follow(team.ann, merge, "flu", "senior").text_at("code") == "stale"
    expect follow(team.ann, deletion, "refer", "yes").text_at("code") == "closed"
  })
}

test "following in a deletion can take away a message where no rows collide, and put it back" {
  with_doses(team => {
    id = team.delete("pregnant")
    totals = team.rex.get("/changes/{id}").json_at("tables.0.totals")
    expect team.draft_rows(id, "refer") == "[{at_age("child", "Refer")}]"
    expect totals
      == `{"contradictions":0,"uncovered_cases":2,"newly_covered_cases":1,"changed_examples":0,"changed_cases":0}`

    expect follow(team.ann, id, "refer", "no").status() == 200
    expect team.draft_rows(id, "refer") == "[]"
    expect team.rex.get("/changes/{id}").json_at("tables.0.totals")
      == `{"contradictions":0,"uncovered_cases":3,"newly_covered_cases":0,"changed_examples":0,"changed_cases":1}`
    team.expect_changed(id, "refer", [
      `{"when":{"age":["child"],"pregnant":["yes"]},"cases":1,"before":{"message":"Refer"},"after":"no_message"}`,
    ])

    expect follow(team.ann, id, "refer", "yes", 2).status() == 200
    expect team.draft_rows(id, "refer") == "[{at_age("child", "Refer")}]"
    expect team.rex.get("/changes/{id}").json_at("tables.0.totals") == totals
  })
}

test "following replaces a settled pair, which stays in the record" {
  with_doses(team => {
    id = team.merge_adults()
    expect scene.decide(team.ann, id, "Ask a nurse").status() == 200
    settled = team.rex.get("/changes/{id}/decisions").json_at("items.0")

    expect follow(team.ann, id, "flu", "adult", 2).status() == 200
    expect team.draft_rows(id, "flu") == "[{at_age("grown", "Standard dose")}]"
    expect team.rex.get("/changes/{id}/decisions").json_at("items.0") == settled
  })
}

test "a follow that races with a publication either comes first or is refused" {
  with_doses(team => {
    id = team.delete("pregnant")
    (followed, published) = simulate(only: [], () => {
      tasks.all(() => follow(team.ann, id, "refer", "no"), () => team.publish(id))
    })

    if followed.status() == 200 {
      expect published.text_at("code") == "wrong_revision"
    } else {
      expect followed.text_at("code") == "closed"
      expect team.rows_of("refer") == "[{at_age("child", "Refer")}]"
    }
  })
}
