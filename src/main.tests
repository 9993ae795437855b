// These tests run the real server beside an empty database, on a simulated network and clock.
import server/scenarios { anonymous, wait }
import ./scene { Team, add_account, admin, at_age, content, with_server, with_team }

with scenarios
with Keys, KeyChecks = scene.fake_keys()

test "only the admin hands out tokens, and can end them" {
  with_server(() => {
    (ann, rex) = (add_account("ann", "author"), add_account("rex", "reviewer"))
    expect rex.get("/accounts").json_at("items.1") == `{"id":2,"name":"ann","role":"author"}`
    expect anonymous().post("/accounts/2/token", "").status() == 401
    expect ann.post("/accounts/2/token", "").status() == 403
    expect rex.post("/accounts", `{"name":"rex","role":"author"}`).status() == 403

    expect admin().post("/accounts/2/token", "").status() == 201
    expect admin().delete("/accounts/3/token").status() == 204
    expect [ann, rex].all(client => client.post("/accounts/2/token", "").status() == 401)
  })
}

test "the first admin's token is a setting, so no route claims to replace or end it" {
  with_server(() => {
    for reply in [admin().delete("/accounts/1/token"), admin().post("/accounts/1/token", "")] {
      expect reply.status() == 409
      expect reply.text_at("code") == "token_is_a_setting"
    }

    expect admin().get("/accounts").status() == 200
  })
}

test "an account's token stops working exactly when the admin is told that it has" {
  (at, is_replaced) = (each(0..4), each(true, false))
  with_server(() => {
    holders = [admin()] + ["author", "reviewer", "admin"].map(role => add_account(role, role))
    accounts = admin().get("/accounts")
    expect accounts.int_at("items.size") == holders.size

    path = "/accounts/{accounts.int_at("items.{at}.id")}/token"
    reply = if is_replaced { admin().post(path, "") } else { admin().delete(path) }
    for i, holder in holders {
      is_ended = i == at and reply.status() < 300
      expect holder.get("/accounts").status() == if is_ended { 401 } else { 200 }
    }
  })
}

test "replacing a token makes a new one each time, even with the same idempotency key" {
  with_team(_ => {
    retrying = admin().with_header("idempotency-key", "k")
    replies = List.filled_by(2, _ => retrying.post("/accounts/2/token", ""))
    expect replies.all(reply => reply.status() == 201)

    tokens = replies.map(reply => reply.text_at("token"))
    expect tokens[0] != tokens[1]
    expect tokens.map(token => scene.with_token("ann", token).get("/accounts").status())
      == [401, 200]
  })
}

test "a change reaches all of its tables or none, whatever fails while it's published" {
  set_time_limit(5m)
  with_team(team => {
    for name in ["eyes", "flu"] { team.put_table(name, content([at_age("senior", "Jab")])) }
    id = team.merge_adults()
    _ = simulate(() => team.publish(id))
    wait(1m)  // A write goes on after its caller is cut off.

    status = team.rex.get("/changes/{id}").text_at("status")
    age = if status == "published" { "grown" } else { "senior" }
    expect team.rex.get("/questions/age").contains(age)
    expect ["eyes", "flu"].all(name => team.rows_of(name) == "[{at_age(age, "Jab")}]")
  })
}

test "a retry doesn't propose a change twice, even if a reply is lost" {
  with_team(team => {
    retrying = Team { ..team, ann: team.ann.with_header("idempotency-key", "k") }
    _ = simulate(only: [:lost_reply], () => retrying.propose_deletion("age"))
    expect retrying.propose_deletion("age").status() == 201
    expect team.rex.get("/changes").int_at("items.size") == 1
  })
}

test "a stranger can read nothing" {
  with_team(team => {
    team.put_table("flu", content([]))
    for path in [
      "/accounts", "/questions", "/questions/age", "/tables", "/tables/flu", "/changes",
      "/changes/1", "/changes/1/tables/flu", "/changes/1/decisions",
    ] {
      expect team.rex.get(path).status() == 200 and anonymous().get(path).status() == 401
    }
  })
}
