import keys
import tasks
import server/scenarios
import ./scene { at_age, content, with_team }

with scenarios
with Keys, KeyChecks = scene.fake_keys()

test "a merge rewrites and folds every table that asks the question, and no other" {
  with_team(team => {
    team.put_table("flu", content([at_age("adult", "Jab"), at_age("senior", "Jab")]))
    team.put_table("eyes", content([at_age("child", "Chart"), at_age("senior", "Scan")]))
    team.put_table("quit", content([], asks: ["smoker"]))
    id = team.merge_adults()
    expect team.ann.get("/tables/flu").int_at("content.rows.size") == 2

    team.expect_published(id)
    expect team.ann.get("/questions/age").json_at("categories") == `["child","grown"]`
    expect team.rows_of("flu") == "[{at_age("grown", "Jab")}]"
    expect team.rows_of("eyes") == "[{at_age("child", "Chart")},{at_age("grown", "Scan")}]"
    expect team.ann.get("/tables/quit").int_at("version") == 1
  })
}

test "a split gives each part the old outcome, until an author edits one" {
  with_team(team => {
    example = `{"name":"Ida","answers":{"age":"senior","smoker":"no"}}`
    team.put_table("flu", content([at_age("senior", "Jab")], [example]))
    team.expect_published(team.split_seniors())
    split = content(
      [`{"when":{"age":["65_79","80_up"]},"message":"Jab"}`],
      [example.replace("senior", "65_79"), example.replace("senior", "80_up")],
    )
    expect team.ann.get("/tables/flu").json_at("content") == split

    team.put_table("flu", content([at_age("65_79", "Jab"), at_age("80_up", "High dose")]), 2)
    expect team.rows_of("flu").contains("High dose")
  })
}

test "a deleted question leaves every table and example" {
  with_team(team => {
    team.put_table(
      "flu",
      content(
        [`{"when":{"age":["senior"],"smoker":["yes"]},"message":"Jab"}`],
        [`{"name":"Ida","answers":{"age":"senior","smoker":"no"}}`],
      ),
    )
    team.expect_published(team.delete("smoker"))
    expect team.ann.get("/questions/smoker").status() == 404
    expect team.rows_of("flu") == "[{at_age("senior", "Jab")}]"
    expect team.ann.get("/tables/flu").json_at("content.examples.0.answers") == `{"age":"senior"}`
  })
}

test "a collision in one table holds back the question and all of the other tables" {
  with_team(team => {
    team.put_table("a_fine", content([at_age("senior", "Scan")]))
    team.put_table("b_clash", content([at_age("adult", "Jab"), at_age("senior", "High dose")]))
    for id in [team.merge_adults(), team.delete("age")] {
      expect team.publish(id).text_at("code") == "contradictions"
    }

    expect team.ann.get("/questions/age").int_at("categories.size") == 3
    expect team.ann.get("/tables/a_fine").int_at("version") == 1
  })
}

test "a reshaping that makes no sense, or makes a table too large, is refused" {
  with_team(team => {
    expect team.propose_deletion("sex").status() == 404
    expect team.rex.post("/questions/age/delete", `{"reason":"Simpler"}`).status() == 403
    expect team.propose_merge("age", ["adult", "senior"], "child").text_at("field") == "into"

    examples = List.filled_by(
      251,
      i => `{"name":"#","answers":{"age":"senior","smoker":"no"}}`.replace("#", "{i}"),
    )
    team.put_table("flu", content([], examples.map(example => example[..])))
    reply = team.propose_split("age", "senior", ["a", "b"])
    expect reply.text_at("code") == "too_large" and reply.text_at("field") == "tables.flu"
  })
}

test "of two changes that touch the same table or question, only one is published" {
  (rival, order) = (each(0..5), each([0, 1], [1, 0], [0, 0]))
  with_team(team => {
    if rival < 2 { team.put_table("flu", content([at_age("senior", "Jab")])) }
    ids = match rival {
      0 => [team.merge_adults(), team.propose_edit("flu", content([]), 1).int_at("id")]
      1 => [team.merge_adults(), team.delete("smoker")]
      2 => [team.merge_adults(), team.split_seniors()]
      3 => [team.merge_adults(), team.propose_edit("new", content([])).int_at("id")]
      else => [team.delete("age"), team.propose_edit("new", content([])).int_at("id")]
    }

    replies = if order[0] == order[1] {
      tasks.map_index(2, i => team.publish(ids[i]))
    } else {
      order.map(i => team.publish(ids[i]))
    }

    expect replies.count(reply => reply.status() == 200) == 1
    expect replies.count(reply => reply.status() == 409 and reply.text_at("code") == "stale") == 1
  })
}

test "changes that have nothing in common don't make each other stale" {
  with_team(team => {
    edit_id = team.propose_edit("quit", content([], asks: ["smoker"])).int_at("id")
    ids = [team.merge_adults(), edit_id]
    expect tasks.map_index(2, i => team.publish(ids[i]).status()) == [200, 200]
  })
}

test "a stale change stays stale, even if what it was based on is put back" {
  undone = each(0..4)
  with_team(team => {
    is_edit = undone % 2 == 1
    id = if is_edit {
      team.propose_edit("new", content([])).int_at("id")
    } else {
      team.merge_adults()
    }

    match undone {
      0 => {
        team.put_table("flu", content([]))
        team.put_table("flu", content([], asks: ["smoker"]), 1)
      }
      1 => {
        team.expect_published(team.split_seniors())
        team.expect_published(team.merge("age", ["65_79", "80_up"], "senior"))
      }
      else => {
        team.expect_published(team.delete("age"))
        team.add_question("age", ["child", "adult", "senior"])
      }
    }

    expect team.is_stale(id)
    expect team.publish(id).text_at("code") == "stale"
  })
}

test "a merge that's proposed while a table is published either includes it or is stale" {
  with_team(team => {
    edit_id = team.propose_edit("flu", content([at_age("senior", "Jab")])).int_at("id")
    answers = simulate(only: [], () => tasks.map_index(2, i => {
      if i == 0 { team.merge_adults() } else { team.publish(edit_id).status() }
    }))

    expect answers[1] == 200
    is_included = team.rex.get("/changes/{answers[0]}").int_at("tables.size") == 1
    expect team.publish(answers[0]).status() == if is_included { 200 } else { 409 }
    expect team.rows_of("flu") == "[{at_age(if is_included { "grown" } else { "senior" }, "Jab")}]"
  })
}
