// These tests run the real server beside an empty database, on a simulated network and clock.
import server/scenarios { anonymous }
import ./scene { add_account, admin, with_server }

with scenarios
with Keys, KeyChecks = scene.fake_keys()

test "only the admin hands out tokens, and can end them" {
  with_server(() => {
    (ann, rex) = (add_account("ann", "author"), add_account("rex", "reviewer"))
    expect anonymous().post("/accounts/2/token", "").status() == 401
    expect ann.post("/accounts/2/token", "").status() == 403
    expect rex.post("/accounts", `{"name":"rex","role":"author"}`).status() == 403

    expect admin().post("/accounts/2/token", "").status() == 201
    expect admin().delete("/accounts/3/token").status() == 204
    expect [ann, rex].all(client => client.post("/accounts/2/token", "").status() == 401)
  })
}
