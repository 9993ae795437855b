import keys
import tasks
import server/scenarios
import ./scene { add_account, admin, content, with_team }

with scenarios
with Keys, KeyChecks = scene.fake_keys()

const seniors: Str = `{"when":{"age":["senior"]},"message":"Offer a vaccine"}`
const smokers: Str = `{"when":{"smoker":["yes"]},"message":"Offer help to quit"}`

test "a table appears only once a reviewer publishes it" {
  with_team(team => {
    expect team.rex.post("/tables/flu/edit", `{}`).status() == 403
    id = team.propose_edit("flu", content([seniors])).int_at("id")
    for client in [team.ann, admin()] {
      expect client.post("/changes/{id}/publish", `{"revision":1}`).status() == 403
    }

    expect team.ann.get("/tables/flu").status() == 404
    expect team.publish(id).text_at("status") == "published"
    expect team.publish(id).text_at("code") == "closed"
    expect team.ann.get("/tables/flu").json_at("content") == content([seniors])
    expect team.ann.get("/tables?question=age").text_at("items.0.name") == "flu"
    expect team.ann.get("/tables?question=sex").int_at("items.size") == 0
  })
}

test "a table whose rows contradict each other isn't published" {
  with_team(team => {
    id = team.propose_edit("flu", content([seniors, smokers])).int_at("id")
    expect team.publish(id).text_at("code") == "contradictions"
    expect team.ann.get("/tables/flu").status() == 404
  })
}

test "an edit has to be based on the latest version" {
  with_team(team => {
    team.put_table("flu", content([seniors]))
    team.put_table("flu", content([smokers]), 1)
    expect team.propose_edit("flu", content([])).text_at("code") == "stale"
    expect team.propose_edit("flu", content([]), 1).text_at("code") == "stale"
    expect team.ann.get("/tables/flu").int_at("version") == 2
  })
}

test "when two edits of a table are published at once, one is refused" {
  is_new = each(true, false)
  with_team(team => {
    if not is_new { team.put_table("flu", content([])) }
    tables = [content([seniors]), content([smokers])]
    ids = tables.map(
      one => team.propose_edit("flu", one, if is_new { none } else { 1 }).int_at("id")
    )
    replies = tasks.map_index(2, i => team.publish(ids[i]))
    winner = replies.find_where(reply => reply.status() == 200) else panic("neither was published")
    expect replies[1 - winner].text_at("code") == "stale"
    expect team.ann.get("/tables/flu").json_at("content") == tables[winner]
  })
}

const comment: Str = `{"comment":"Not yet"}`

test "a reviewer rejects a change, its author withdraws it, and then it can't be published" {
  (action, status) = each(("reject", "rejected"), ("withdraw", "withdrawn"))
  with_team(team => {
    id = team.merge_adults()
    (allowed, other) = if action == "reject" { (team.rex, team.ann) } else { (team.ann, team.rex) }
    for client in [other, add_account("bo", "author"), admin()] {
      expect client.post("/changes/{id}/{action}", comment).status() == 403
    }

    expect allowed.post("/changes/{id}/{action}", comment).text_at("status") == status
    expect allowed.post("/changes/{id}/{action}", comment).text_at("code") == "closed"
    expect other.get("/changes/{id}").text_at("comment") == "Not yet"
    expect team.publish(id).text_at("code") == "closed"
  })
}

test "each change is listed under its status, and a closed one shows who closed it and why" {
  with_team(team => {
    ids = List.filled_by(4, _ => team.propose_edit("flu", content([seniors])).int_at("id"))
    team.expect_published(ids[0])
    expect ids[1..].all(id => team.is_stale(id))
    expect team.rex.post("/changes/{ids[1]}/reject", `{"comment":"No"}`).status() == 200
    expect team.ann.post("/changes/{ids[2]}/withdraw", `{"comment":"Mine"}`).status() == 200

    for at, status in ["published", "rejected", "withdrawn", "open"] {
      listed = team.rex.get("/changes?status={status}")
      expect listed.int_at("items.size") == 1 and listed.int_at("items.0.id") == ids[at]
    }

    (rejected, withdrawn) = (team.rex.get("/changes/{ids[1]}"), team.rex.get("/changes/{ids[2]}"))
    expect rejected.int_at("closed_by") == 3 and rejected.text_at("comment") == "No"
    expect withdrawn.int_at("closed_by") == 2 and withdrawn.text_at("comment") == "Mine"
  })
}

test "a change that's published and withdrawn at once is only one of those" {
  with_team(team => {
    id = team.propose_edit("flu", content([seniors])).int_at("id")
    statuses = tasks.map_index(2, i => {
      if i == 0 {
        team.publish(id).status()
      } else {
        team.ann.post("/changes/{id}/withdraw", comment).status()
      }
    })

    expect statuses.sorted() == [200, 409]
    expect (team.ann.get("/tables/flu").status() == 200) == (statuses[0] == 200)
  })
}

fn rewrite_reasons() { scene.execute(["update change set reason = 'Other'"]) }

test "the database won't alter a closed change" {
  with_team(team => {
    id = team.merge_adults()
    rewrite_reasons()
    team.expect_published(id)
    expect rewrite_reasons() fails error.Error { status: 500, .. }
  })
}
