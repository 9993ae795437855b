import keys
import server/scenarios { anonymous }
import ./scene { add_account, admin, with_server }

with scenarios
with Keys, keys.KeyChecks = scene.fake_keys()

const smoker: Str = `{"name":"smoker","wording":"Do they smoke?","categories":["yes","no"]}`

test "an author adds a question once, and anyone who is signed in reads it" {
  with_server(() => {
    (ann, rex) = (add_account("ann", "author"), add_account("rex", "reviewer"))
    expect [rex, admin()].all(client => client.post("/questions", smoker).status() == 403)
    expect ann.post("/questions", smoker).status() == 201
    expect ann.post("/questions", smoker).text_at("code") == "name_taken"

    expect rex.get("/questions/smoker").body == smoker
    expect rex.get("/questions").json_at("items.0") == smoker
    expect rex.get("/questions/age").status() == 404
    expect anonymous().get("/questions").status() == 401
  })
}

test "a question needs a plain name, some wording and different categories" {
  with_server(() => {
    ann = add_account("ann", "author")
    for (good, bad, field) in [
      (`"smoker"`, `"Smoker"`, "name"),
      (`"Do they smoke?"`, `" "`, "wording"),
      (`["yes","no"]`, `[]`, "categories"),
      (`["yes","no"]`, `["yes","yes"]`, "categories"),
    ] {
      reply = ann.post("/questions", smoker.replace(good, bad))
      expect reply.status() == 400 and reply.text_at("field") == field
    }
  })
}
