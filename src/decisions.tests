import keys
import tasks
import server/scenarios { wait }
import ./scene { Team, add_account, admin, at_age, content, with_team }

with scenarios
with Keys, KeyChecks = scene.fake_keys()

// Returns a merge whose rows collide for smokers.
fn colliding_merge(team: Team) -> Int {
  smokers = `{"when":{"age":["adult"],"smoker":["yes"]},"message":"Jab"}`
  team.put_table("flu", content([smokers, at_age("senior", "High dose")]))
  team.merge_adults()
}

test "a reviewer settles a collision, and it's recorded and published" {
  with_team(team => {
    id = colliding_merge(team)
    expect scene.decide(team.rex, id, "Jab").int_at("revision") == 2
    expect team.rex.get("/changes/{id}").int_at("tables.0.totals.contradictions") == 0
    expect team.publish(id, 2).status() == 200
    expect team.rows_of("flu")
      == `[{"when":{"age":["grown"],"smoker":["no"]},"message":"High dose"},`
        + `{"when":{"age":["grown"],"smoker":["yes"]},"message":"Jab"}]`

    log = team.ann.get("/changes/{id}/decisions")
    expect log.json_at("items.0.when") == `{"age":["grown"],"smoker":["yes"]}`
    expect log.json_at("items.0.messages") == `["Jab","High dose"]`
    expect log.text_at("items.0.message") == "Jab" and log.int_at("items.0.decided_by") == 3
    expect scene.decide(team.rex, id, "Jab", 2).text_at("code") == "closed"
  })
}

test "only the change's author writes a new message, and a reviewer has to read it" {
  with_team(team => {
    id = colliding_merge(team)
    expect scene.decide(team.rex, id, "Ask a nurse").status() == 403
    for outsider in [add_account("bo", "author"), admin()] {
      expect scene.decide(outsider, id, "Jab").status() == 403
    }

    expect scene.decide(team.ann, id, "Ask a nurse").status() == 200
    expect team.publish(id, 1).text_at("code") == "wrong_revision"
    expect team.publish(id, 2).status() == 200 and team.rows_of("flu").contains("Ask a nurse")
  })
}

test "a decision has to name two rows that contradict each other" {
  with_team(team => {
    rows = [at_age("child", "Spray"), at_age("adult", "Jab"), at_age("adult", "High dose")]
    id = team.propose_edit("flu", content(rows)).int_at("id")
    for (first, second) in [(0, 1), (1, 1), (1, 3), (-1, 1)] {
      expect scene.decide(team.ann, id, "Jab", 1, [first, second]).status() == 400
    }

    expect scene.decide(team.ann, id, "Jab", 1, [2, 1]).status() == 200
  })
}

test "when two people decide at once, one of them is told to look again" {
  with_team(team => {
    id = colliding_merge(team)
    (people, messages) = ([team.ann, team.rex], ["Jab", "High dose"])
    replies = tasks.map_index(2, i => scene.decide(people[i], id, messages[i]))
    winner = replies.find_where(reply => reply.status() == 200) else panic("neither decided")
    expect replies[1 - winner].text_at("code") == "wrong_revision"

    log = team.ann.get("/changes/{id}/decisions")
    expect log.int_at("items.size") == 1 and log.text_at("items.0.message") == messages[winner]
  })
}

test "a decision is recorded and applied together or not at all, whatever fails" {
  set_time_limit(5m)
  with_team(team => {
    id = colliding_merge(team)
    _ = simulate(() => scene.decide(team.rex, id, "Jab"))
    wait(1m)  // A write goes on after its caller is cut off.

    decided = team.rex.get("/changes/{id}/decisions").int_at("items.size")
    draft = team.rex.get("/changes/{id}/tables/flu")
    expect draft.int_at("revision") == 1 + decided
    expect draft.int_at("contradictions.total") == 1 - decided
    expect team.rex.get("/changes/{id}").int_at("tables.0.totals.contradictions") == 1 - decided
  })
}

test "a decision that races with a withdrawal either comes first or is refused" {
  with_team(team => {
    id = colliding_merge(team)
    replies = simulate(only: [], () => tasks.map_index(2, i => {
      if i == 0 {
        scene.decide(team.rex, id, "Jab")
      } else {
        team.ann.post("/changes/{id}/withdraw", `{"comment":"No"}`)
      }
    }))

    is_decided = replies[0].status() == 200
    expect is_decided or replies[0].text_at("code") == "closed"
    expect replies[1].int_at("revision") == 1 + Int(is_decided)
    expect team.rex.get("/changes/{id}/decisions").int_at("items.size") == Int(is_decided)
  })
}

test "a decision alters one draft of one change, and brings its totals up to date" {
  with_team(team => {
    rows = [at_age("adult", "Jab"), at_age("senior", "High dose")]
    examples = ["adult", "senior"].map(
      age => `{"name":"E","answers":{"age":"#","smoker":"no"}}`.replace("#", age)
    )
    for name in ["eyes", "flu"] {
      team.put_table(name, content([rows[0], rows[1]], [examples[0], examples[1]]))
    }

    (id, other) = (team.merge_adults(), team.merge_adults())
    paths = ["/changes/{id}/tables/eyes", "/changes/{other}/tables/flu"]
    untouched = paths.map(path => team.rex.get(path).json_at("after"))
    expect team.rex.get("/changes/{id}").int_at("tables.1.totals.changed_examples") == 2

    expect scene.decide(team.rex, id, "Jab").status() == 200
    expect paths.map(path => team.rex.get(path).json_at("after")) == untouched
    expect team.rex.get("/changes/{id}").json_at("tables.1.totals")
      == `{"contradictions":0,"uncovered_cases":2,"newly_covered_cases":0,"changed_examples":1,"changed_cases":2}`
    expect team.publish(id, 2).text_at("code") == "contradictions"
  })
}
