import keys
import server/scenarios
import ./scene { at_age, content, with_team }

with scenarios
with Keys, KeyChecks = scene.fake_keys()

test "trying a case gives its message, or null" {
  with_team(team => {
    team.put_table("flu", content([at_age("senior", "Jab"), at_age("senior", "Jab")]))
    senior = `{"answers":{"age":"senior","smoker":"no"}}`
    expect team.rex.post("/tables/flu/try", senior).body == `{"version":1,"message":"Jab"}`
    expect team.rex.post("/tables/flu/try", senior.replace("senior", "child")).json_at("message")
      == "null"
    expect team.rex.post("/tables/flu/try", senior.replace("senior", "elder")).text_at("field")
      == "answers.age"
    expect team.rex.post("/tables/eyes/try", senior).status() == 404
  })
}

test "a row keeps all 64 categories apart in the database" {
  with_team(team => {
    team.add_question("ward", List.filled_by(64, i => "w{i}"))
    row = `{"when":{"ward":["w0","w63"]},"message":"Jab"}`
    team.put_table("flu", content([row], asks: ["ward"]))
    expect team.rows_of("flu") == "[{row}]"
  })
}

test "a row that's ambiguous, misspelled or can't be stored is refused" {
  with_team(team => {
    for row in [
      `{"when":{"age":["child"],"age":["adult"]},"message":"Jab"}`,
      `{"wen":{"age":["child"]},"message":"Jab"}`,
      `{"when":{"age":null},"message":"Jab"}`,
      `{"message":"Jab"}`,
      `{"when":{},"message":"Jab\u0000"}`,
    ] {
      expect team.propose_edit("flu", content([row])).status() == 400
    }
  })
}

test "the tables that ask a question are listed a page at a time" {
  with_team(team => {
    team.add_question("pregnant", ["no", "yes"])
    names: List<Text> = List.filled_by(101, i => "t{i.zero_pad(3)}")
    for name in names { team.put_table(name, content([], asks: ["age"])) }
    team.put_table("zzz", content([], asks: ["pregnant"]))

    first = team.rex.get("/tables?question=age")
    expect List.filled_by(first.int_at("items.size"), at => first.text_at("items.{at}.name"))
      == names[..100]

    last = team.rex.get("/tables?question=age&after={first.text_at("next").percent_encode()}")
    expect last.int_at("items.size") == 1 and last.text_at("items.0.name") == "t100"
    expect not last.body.contains(`"next"`)
  })
}
