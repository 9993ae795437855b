import keys
import server/scenarios
import ./scene { Team, age_group, at_age, content, refused, with_doses, with_team }

with scenarios
with Keys, KeyChecks = scene.fake_keys()

// Children have no row, and nor do adults who don't smoke.
fn put_flu(team: Team) {
  rows = [
    `{"when":{"age":["adult"],"smoker":["yes"]},"message":"Jab"}`,
    `{"when":{"age":["senior"]},"message":"High dose"}`,
  ]

  examples = [
    `{"name":"Al","answers":{"age":"adult","smoker":"no"}}`,
    `{"name":"Bea","answers":{"age":"senior","smoker":"no"}}`,
    `{"name":"Cy","answers":{"age":"senior","smoker":"yes"}}`,
  ]

  team.put_table("flu", content(rows, examples))
}

test "a reviewer receives a merge's contradictions, gaps and changed examples" {
  with_team(team => {
    put_flu(team)
    id = team.merge_adults()
    queue = team.rex.get("/changes?status=open")
    expect queue.int_at("items.size") == 1 and queue.text_at("items.0.reshaping.type") == "merge"
    expect team.rex.get("/changes/{id}").json_at("tables.0.totals")
      == `{"contradictions":1,"uncovered_cases":2,"newly_covered_cases":1,"changed_examples":2,"changed_cases":2}`

    draft = team.rex.get("/changes/{id}/tables/flu")
    clash = draft.json_at("contradictions.items.0")
    expect clash
      == `{"rows":[0,1],"messages":["Jab","High dose"],`
        + `"when":{"age":["grown"],"smoker":["yes"]},"published_rows":[0,1]}`
    expect draft.json_at("uncovered.items") == `[{"when":{"age":["child"]},"cases":2}]`
    expect draft.json_at("newly_covered.items")
      == `[{"when":{"age":["adult"],"smoker":["no"]},"cases":1,"after":{"message":"High dose"}}]`
    expect draft.json_at("changed_examples.items.0")
      == `{"name":"Al","answers":{"age":"adult","smoker":"no"},"before":"no_message","after":{"message":"High dose"}}`
    expect draft.json_at("changed_examples.items.1.after") == `{"mixed_rows":[0,1]}`
    expect draft.json_at("before") == team.rex.get("/tables/flu").json_at("content")
  })
}

test "a split's review shows the gaps, and nothing changed" {
  with_team(team => {
    put_flu(team)
    expect team.rex.get("/changes/{team.split_seniors()}").json_at("tables.0.totals")
      == `{"contradictions":0,"uncovered_cases":3,"newly_covered_cases":0,"changed_examples":0,"changed_cases":0}`
  })
}

test "an edit can't hide a changed example by leaving it out, and long lists come in parts" {
  with_team(team => {
    put_flu(team)
    path = "/changes/{team.propose_edit("flu", content([]), 1).int_at("id")}/tables/flu"
    for (query, names) in [
      ("", ["Bea", "Cy"][..]),
      ("?limit=1", ["Bea"]),
      ("?skip=1", ["Cy"]),
      ("?skip=9", []),
    ] {
      draft = team.rex.get("{path}{query}")
      expect draft.int_at("changed_examples.total") == 2
      expect draft.int_at("changed_examples.items.size") == names.size
      for at, name in names {
        expect draft.text_at("changed_examples.items.{at}.name") == name
      }
    }
  })
}

test "a stale change says so, and its review can still be read" {
  with_team(team => {
    put_flu(team)
    (merge, split) = (team.merge_adults(), team.split_seniors())
    earlier = team.rex.get("/changes/{merge}/tables/flu").body
    expect not team.is_stale(merge)
    team.expect_published(split)

    expect team.is_stale(merge)
    expect not team.is_stale(split)
    expect team.rex.get("/changes/{merge}/tables/flu").body == earlier
    expect team.rex.get("/changes/{merge}/tables/eyes").status() == 404
  })
}

test "an edit that swaps two messages shows both, in parts if asked, and can be published" {
  with_doses(team => {
    swapped =
      content([at_age("adult", "High dose"), at_age("senior", "Standard dose")], asks: ["age"])
    id = team.propose_edit("flu", swapped, 1).int_at("id")
    adult = age_group("adult", "Standard dose", `{"message":"High dose"}`)
    senior = age_group("senior", "High dose", `{"message":"Standard dose"}`)
    team.expect_changed(id, "flu", [adult, senior])

    for (query, items) in [("limit=1", adult[..]), ("skip=1", senior[..]), ("skip=2", "")] {
      expect team.rex.get("/changes/{id}/tables/flu?{query}").json_at("changed_outcomes")
        == "\{\"total\":2,\"items\":[{items}]}"
    }

    team.expect_published(id)
  })
}

test "an edit that removes a row shows who loses its message" {
  with_doses(team => {
    id = team.propose_edit("flu", content([at_age("adult", "Standard dose")], asks: ["age"]), 1)
      .int_at("id")
    team.expect_changed(id, "flu", [age_group("senior", "High dose", `"no_message"`)])
  })
}

test "a new title, a split and a new table change no outcome" {
  with_doses(team => {
    retitled = content(
      [at_age("adult", "Standard dose"), at_age("senior", "High dose")],
      asks: ["age"],
      title: "Jabs",
    )
    team.expect_changed(team.propose_edit("flu", retitled, 1).int_at("id"), "flu", [])
    team.expect_changed(team.split_seniors(), "flu", [])
    team.expect_changed(team.propose_edit("new", retitled).int_at("id"), "new", [])
  })
}

test "a message that comes to depend on a new question is mixed" {
  with_doses(team => {
    adults = `{"when":{"age":["adult"],"pregnant":["no"]},"message":"Standard dose"}`
    edited = content([adults, at_age("senior", "High dose")], asks: ["age", "pregnant"])
    id = team.propose_edit("flu", edited, 1).int_at("id")
    team.expect_changed(id, "flu", [age_group("adult", "Standard dose", `"mixed"`)])
  })
}

test "messages that differ only in case or spacing contradict each other" {
  with_team(team => {
    rows = ["Give", "give", "Give ", "Give"].map(message => at_age("adult", message))
    id = team.propose_edit("flu", content(rows.map(row => row[..]), asks: ["age"])).int_at("id")
    draft = team.rex.get("/changes/{id}/tables/flu")
    pairs = List.filled_by(
      draft.int_at("contradictions.total"),
      at => draft.json_at("contradictions.items.{at}.rows"),
    )
    expect pairs == ["[0,1]", "[0,2]", "[1,2]", "[1,3]", "[2,3]"]
    expect refused(409, () => team.publish(id)).text_at("code") == "contradictions"
  })
}

test "an example that an edit adds isn't compared" {
  with_team(team => {
    ida = `{"name":"Ida","answers":{"age":"senior"}}`
    joe = `{"name":"Joe","answers":{"age":"senior"}}`
    team.put_table("flu", content([at_age("senior", "Give")], [ida], asks: ["age"]))
    edited = content([at_age("senior", "Refer")], [ida, joe], asks: ["age"])
    draft = team.rex.get("/changes/{team.propose_edit("flu", edited, 1).int_at("id")}/tables/flu")
    expect draft.json_at("after.examples") == "[{ida},{joe}]"
    expect draft.int_at("changed_examples.total") == 1
    expect draft.text_at("changed_examples.items.0.name") == "Ida"
  })
}
