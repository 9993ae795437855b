import keys
import tasks
import server/scenarios { Reply, TestClient }
import ./scene { Team, add_account, admin, at_age, content, refresh, refused, restore, with_team }

with scenarios
with Keys, keys.KeyChecks = scene.fake_keys()

fn first_flu() -> Text {
  content(
    [at_age("adult", "Standard dose"), at_age("senior", "High dose")],
    [`{"name":"Ida","answers":{"age":"senior"}}`],
    asks: ["age"],
    title: "Flu vaccine",
  )
}

fn swapped_flu(title: Str = "Flu") -> Text {
  content(
    [at_age("adult", "High dose"), at_age("senior", "Standard dose")],
    asks: ["age"],
    title: title,
  )
}

// Ann has published two versions of "flu". The scene is given Bob, who is another author.
fn with_swapped_doses(run: fn(Team, TestClient)) {
  with_team(team => {
    team.add_question("risk", ["low", "high"])
    team.put_table("flu", first_flu())
    team.put_table("flu", swapped_flu(), 1)
    run(team, add_account("bob", "author"))
  })
}

// Returns the id of a restore of "flu".
fn proposed(author: TestClient, version: Int, based_on: Int) -> Int {
  reply = restore(author, "flu", version, based_on)
  expect reply.status() == 201
  reply.int_at("id")
}

// Proposes and publishes a restore of "flu", and returns that table afterward.
fn put_back(team: Team, author: TestClient, version: Int, based_on: Int) -> Reply {
  team.expect_published(proposed(author, version, based_on))
  team.table("flu")
}

fn message_at(team: Team, age: Str) -> Text {
  team.rex.post("/tables/flu/try", "\{\"answers\":\{\"age\":\"{age}\"}}").text_at("message")
}

fn expect_cannot_restore(team: Team, version: Int, based_on: Int) {
  reply = refused(409, () => restore(team.ann, "flu", version, based_on))
  expect reply.text_at("code") == "cannot_restore"
}

test "a restore is reviewed against today's table, and published as the next version" {
  with_swapped_doses((team, bob) => {
    reply = restore(bob, "flu", 1, 2)
    id = reply.int_at("id")
    expect reply.status() == 201
      and reply.body == "\{\"id\":{id},\"status\":\"open\",\"revision\":1}"

    change = team.rex.get("/changes/{id}")
    expect change.text_at("edited_table") == "flu" and change.text_at("reason") == "It was right"
    expect change.int_at("author_id") == 4 and change.int_at("tables.0.based_on") == 2
    expect change.int_at("tables.0.totals.contradictions") == 0
    expect change.int_at("tables.0.totals.changed_cases") == 2
    expect change.int_at("tables.0.totals.uncovered_cases") == 1
    expect message_at(team, "senior") == "Standard dose"

    team.expect_published(id)
    flu = team.table("flu")
    expect flu.int_at("version") == 3 and flu.json_at("content") == first_flu()
    expect message_at(team, "senior") == "High dose"
  })
}

test "the version that a restore replaced can be restored in turn" {
  with_swapped_doses((team, bob) => {
    second = team.table("flu").json_at("content")
    _ = put_back(team, bob, 1, 2)

    id = proposed(team.ann, 2, 3)
    expect team.rex.get("/changes/{id}/tables/flu").json_at("changed_examples.items")
      == `[{"name":"Ida","answers":{"age":"senior"},"before":{"message":"High dose"},"after":{"message":"Standard dose"}}]`

    team.expect_published(id)
    flu = team.table("flu")
    expect flu.int_at("version") == 4 and flu.json_at("content") == second
    expect flu.text_at("content.title") == "Flu" and flu.int_at("content.examples.size") == 0
  })
}

test "a restore asks just the questions that its version did" {
  with_swapped_doses((team, bob) => {
    row = `{"when":{"age":["child"],"risk":["high"]},"message":"Refer"}`
    team.put_table("flu", content([row], asks: ["age", "risk"]), 2)
    expect team.rex.get("/tables?question=risk").int_at("items.size") == 1

    id = proposed(bob, 1, 3)
    expect team.rex.get("/changes/{id}/tables/flu").json_at("after.questions") == `["age"]`
    change = team.rex.get("/changes/{id}")
    expect change.int_at("tables.0.totals.newly_covered_cases") == 4
    expect change.int_at("tables.0.totals.changed_cases") == 1

    team.expect_published(id)
    expect team.rex.get("/tables?question=risk").int_at("items.size") == 0
  })
}

test "a restore is refused for its caller, its table, its base and then its version" {
  with_swapped_doses((team, bob) => {
    for outsider in [team.rex, admin()] { _ = refused(403, () => restore(outsider, "flu", 1, 2)) }

    _ = refused(404, () => restore(bob, "nope", 9, 9))
    as_an_edit = team.propose_edit("flu", first_flu(), 1)
    expect as_an_edit.text_at("code") == "stale"
    for version in [1, 2, 9] {
      expect refused(409, () => restore(bob, "flu", version, 1)).body == as_an_edit.body
    }

    no_base = `{"reason":"It was right","version":1}`
    expect refused(409, () => bob.post("/tables/flu/restore", no_base)).body == as_an_edit.body

    for version in [0, 3, -1, Int.min_value(), Int.max_value()] {
      reply = refused(400, () => restore(bob, "flu", version, 2))
      expect reply.text_at("field") == "version"
    }

    expect_cannot_restore(team, 2, 2)
  })
}

test "a draft that was never published isn't a version, and nor is another table's" {
  with_swapped_doses((team, bob) => {
    rejected = team.propose_edit("flu", swapped_flu("Rejected"), 2).int_at("id")
    expect team.rex.post("/changes/{rejected}/reject", `{"comment":"No"}`).status() == 200
    expect team.propose_edit("flu", swapped_flu("Open"), 2).status() == 201
    for based_on in [none, some(1), some(2)] {
      team.put_table("bp", content([], asks: ["age"]), based_on)
    }

    expect refused(400, () => restore(bob, "flu", 3, 2)).text_at("field") == "version"
    expect put_back(team, bob, 1, 2).json_at("content") == first_flu()
  })
}

test "a restore goes stale like any edit, and isn't refreshed over another" {
  with_swapped_doses((team, bob) => {
    id = proposed(bob, 1, 2)
    team.put_table("flu", swapped_flu("Jabs"), 2)
    reply = refused(409, () => team.publish(id))
    expect reply.text_at("code") == "stale" and reply.text_at("error").contains("refresh")
    expect refused(409, () => refresh(bob, id)).text_at("code") == "cannot_refresh"

    flu = put_back(team, bob, 1, 3)
    expect flu.int_at("version") == 4 and flu.json_at("content") == first_flu()
  })
}

test "after a restore, a merge that's proposed again has no decisions, and a refreshed one loses its own" {
  with_swapped_doses((team, bob) => {
    first = team.merge_adults()
    expect scene.decide(team.ann, first, "High dose").status() == 200
    _ = put_back(team, bob, 1, 2)

    for lost_cases, id in [team.merge_adults(), refresh(team.ann, first, 2).int_at("id")] {
      change = team.rex.get("/changes/{id}")
      expect change.int_at("tables.0.totals.contradictions") == 1
      expect change.int_at("tables.0.lost_cases") == lost_cases
    }
  })
}

test "of two restores that are published at the same time, one is the next version" {
  with_swapped_doses((team, bob) => {
    team.put_table("flu", swapped_flu("Jabs"), 2)
    replies = simulate(only: [], () => tasks.map_index(2, i => {
      reply = restore(if i == 0 { bob } else { team.ann }, "flu", i + 1, 3)
      if reply.status() == 201 { team.publish(reply.int_at("id")) } else { reply }
    }))

    winner = replies.find_where(reply => reply.status() == 200) else panic("neither was published")
    expect replies[1 - winner].text_at("code") == "stale"
    flu = team.table("flu")
    expect flu.int_at("version") == 4
    expect flu.text_at("content.title") == ["Flu vaccine", "Flu"][winner]
  })
}

// ## Questions that have been reshaped since

fn publish_split(team: Team, category: Str, into: List<Text>) {
  team.expect_published(team.split("age", category, into))
}

// Where the merged categories of "flu" collide, they follow the first.
fn publish_merge(team: Team, categories: List<Text>, into: Str) {
  id = team.merge("age", categories, into)
  expect scene.follow(team.ann, id, "flu", categories[0]).status() == 200
  team.expect_published(id, 2)
}

test "each part of a category that has been split gets what the version gave the whole" {
  with_swapped_doses((team, bob) => {
    publish_split(team, "senior", ["elder", "senior"])
    flu = put_back(team, bob, 1, 3)
    expect flu.int_at("version") == 4 and flu.text_at("content.title") == "Flu vaccine"
    expect flu.json_at("content.rows")
      == "[{at_age("adult", "Standard dose")},"
        + `{"when":{"age":["elder","senior"]},"message":"High dose"}]`
    expect flu.json_at("content.examples")
      == `[{"name":"Ida","answers":{"age":"elder"}},{"name":"Ida","answers":{"age":"senior"}}]`
  })
}

test "a version is restored past a merge of categories that it treated alike" {
  with_swapped_doses((team, bob) => {
    publish_split(team, "senior", ["senior", "elder"])
    publish_merge(team, ["senior", "elder"], "senior")
    expect put_back(team, bob, 1, 4).json_at("content") == first_flu()

    // These two were published by the split and by the merge.
    for at, version in [3, 4] {
      expect put_back(team, bob, version, 5 + at).json_at("content.rows")
        == "[{at_age("adult", "High dose")},{at_age("senior", "Standard dose")}]"
    }
  })
}

test "a version isn't restored once a merge has joined people whom it treated differently" {
  merged: List<Text> = each(["adult", "senior"], ["adult", "child"])  // A child had no message.
  with_swapped_doses((team, bob) => {
    publish_merge(team, merged, "adult")
    expect_cannot_restore(team, 1, 3)

    // The merge's own version has the decision in it.
    decided = team.table("flu").json_at("content")
    team.put_table("flu", content([], asks: ["age"]), 3)
    expect put_back(team, bob, 3, 4).json_at("content") == decided
  })
}

test "a version isn't restored onto the old names once they mean other people" {
  event = each(0..3)
  with_swapped_doses((team, _) => {
    age = team.rex.get("/questions/age").body
    match event {
      0 => {
        publish_merge(team, ["adult", "senior"], "grown")
        publish_split(team, "grown", ["adult", "senior"])
      }
      1 => {
        publish_split(team, "adult", ["adult", "older"])
        publish_merge(team, ["senior", "older"], "senior")
      }
      else => {
        team.put_table("flu", content([], asks: ["age"]), 2)
        team.expect_published(team.delete("age"))
        expect_cannot_restore(team, 1, 4)
        team.add_question("age", ["child", "adult", "senior"])
      }
    }

    expect team.rex.get("/questions/age").body == age
    expect_cannot_restore(team, 1, 4)
  })
}

test "a reshaping counts even if the table didn't ask its question then" {
  is_merged = each(false, true)
  with_swapped_doses((team, bob) => {
    team.put_table("flu", content([], asks: ["risk"]), 2)
    team.expect_published(team.split_seniors())
    if is_merged {
      team.expect_published(team.merge("age", ["adult", "65_79"], "adult"))
      expect_cannot_restore(team, 1, 3)
    } else {
      _ = put_back(team, bob, 1, 3)
      expect message_at(team, "65_79") == "High dose" and message_at(team, "80_up") == "High dose"
    }
  })
}

test "a version isn't held back by what came before it, or by a question that it didn't ask" {
  with_swapped_doses((team, bob) => {
    team.put_table("flu", content([], asks: ["age"]), 2)
    team.expect_published(team.delete("age"))
    team.add_question("age", ["child", "adult", "senior"])
    team.put_table("flu", first_flu(), 4)
    team.put_table("flu", content([]), 5)
    team.expect_published(team.delete("smoker"))
    expect put_back(team, bob, 5, 7).json_at("content") == first_flu()
    expect_cannot_restore(team, 6, 8)
  })
}

test "a version can't be restored if a split would take it past a limit" {
  with_swapped_doses((team, _) => {
    team.put_table("flu", scene.many_seniors(), 2)
    team.put_table("flu", swapped_flu(), 3)
    team.expect_published(team.split_seniors())
    expect_cannot_restore(team, 3, 5)
  })
}

test "a restore that a split has made stale is refreshed like any edit" {
  with_swapped_doses((team, bob) => {
    id = proposed(bob, 1, 2)
    team.expect_published(team.split_seniors())
    team.expect_published(refresh(bob, id).int_at("id"))
    expect team.table("flu").int_at("version") == 4
    expect message_at(team, "80_up") == "High dose"
  })
}

test "a restore keeps its version's rows, until a refresh past a merge folds them" {
  with_team(team => {
    (adult, senior) = (at_age("adult", "Give"), at_age("senior", "Give"))
    team.put_table("flu", content([adult, senior], asks: ["age"]))
    team.put_table("flu", content([adult, senior], asks: ["age"]).replace("Give", "Refer"), 1)
    stale = proposed(team.ann, 1, 2)
    expect team.draft_rows(stale, "flu") == "[{adult},{senior}]"

    team.expect_published(team.merge_adults())
    id = team.refreshed(stale)
    expect team.draft_rows(id, "flu") == "[{at_age("grown", "Give")}]"
    change = team.rex.get("/changes/{id}")
    expect change.int_at("tables.0.based_on") == 3
    expect change.int_at("tables.0.totals.changed_cases") == 1

    replaced = team.rex.get("/changes/{stale}")
    expect replaced.text_at("status") == "withdrawn" and replaced.int_at("closed_by") == 2
    expect not replaced.body.contains(`"comment"`)
  })
}

test "a restore that's proposed while a split is published either has its parts or is stale" {
  with_swapped_doses((team, bob) => {
    // The split gives the table no new version, since it has stopped asking about age.
    team.put_table("flu", content([], asks: ["risk"]), 2)
    split = team.split_seniors()
    (id, _) = simulate(only: [], () => {
      tasks.all(() => proposed(bob, 1, 3), () => team.expect_published(split))
    })

    if team.rex.get("/changes/{id}/tables/flu").contains("80_up") {
      team.expect_published(id)
      expect team.table("flu").int_at("version") == 4
    } else {
      expect team.publish(id).text_at("code") == "stale"
    }
  })
}
