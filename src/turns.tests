// Writes that overlap. The database is made slow, so that one on many tables takes seconds, as it
// does when they're large.
import keys
import sql { Sql }
import tasks
import time
import server/db
import server/scenarios { Reply, TestClient, set_peer }
import server/test_db
import ./scene { Team, add_account, admin, at_age, content, everything, with_team }

with scenarios
with Keys, keys.KeyChecks = scene.fake_keys()

const table_count = 30

fn put_many_tables(team: Team) {
  for i in 0..table_count { team.put_table("t{i}", content([at_age("senior", "Jab")])) }
}

// Its two rows contradict each other, and it doesn't ask about age.
fn unrelated() -> Text {
  content([`{"when":{},"message":"A"}`, `{"when":{},"message":"B"}`], asks: ["smoker"])
}

// Every route that takes a turn.
type Write =
  | question
  | edit_table
  | restore
  | merge
  | split
  | deletion
  | decision
  | refresh
  | publish
  | reject
  | withdraw

// After this, each Write would succeed. Change 2 is stale, 4 has a contradiction, and 5 has none.
fn prepare_writes(team: Team) {
  team.put_table("old", content([]))
  _ = team.merge_adults()
  team.put_table("old", content([at_age("senior", "Jab")]), 1)
  expect team.propose_edit("flu", unrelated()).int_at("id") == 4
  expect team.propose_edit("new", content([])).int_at("id") == 5
}

// `id` is the change to publish, reject or withdraw.
fn Write.send(self, team: Team, id: Int = 5) -> Reply {
  match self {
    :question => team.ann.post("/questions", `{"name":"q","wording":"?","categories":["a"]}`)
    :edit_table => team.propose_edit("quit", unrelated())
    :restore => scene.restore(team.ann, "old", 1, 2)
    :merge => team.propose_merge("age", ["adult", "senior"], "grown")
    :split => team.propose_split("age", "senior", ["a", "b"])
    :deletion => team.propose_deletion("age")
    :decision => scene.decide(team.ann, 4, "A")
    :refresh => scene.refresh(team.ann, 2)
    :publish => team.publish(id)
    :reject => team.rex.post("/changes/{id}/reject", `{"comment":"No"}`)
    :withdraw => team.ann.post("/changes/{id}/withdraw", `{"comment":"No"}`)
  }
}

fn Write.account_id(self) -> Int {
  if self is :publish | :reject { 3 } else { 2 }
}

test "a merge of many tables is drafted while an author proposes other tables" {
  with_team(team => {
    put_many_tables(team)
    set_peer("sql", :slow(100ms))
    (merge, _) = tasks.all(
      () => Write.merge.send(team),
      () => for i in 0..100 {
        expect team.propose_edit("quit{i}", unrelated()).status() == 201
      },
    )

    expect merge.status() == 201
  })
}

// Every route that writes, on things that have nothing to do with age.
fn write_other_things(team: Team, round: Int) {
  _ = scene.add_account("bo{round}", "author")
  team.add_question("q{round}", ["yes", "no"])
  stale = team.propose_edit("spare", content([], asks: ["q{round}"])).int_at("id")
  team.expect_published(team.delete("q{round}"))
  expect scene.refresh(team.ann, stale).status() == 201

  id = team.propose_edit("flu", unrelated(), if round == 0 { none } else { round }).int_at("id")
  expect scene.decide(team.rex, id, "A").status() == 200
  team.expect_published(id, 2)
  if round > 0 {
    expect scene.restore(team.ann, "flu", 1, round + 1).status() == 201
  }

  for (client, action) in [(team.ann, "withdraw"), (team.rex, "reject")] {
    path = "/changes/{team.propose_edit("quit", unrelated()).int_at("id")}/{action}"
    expect client.post(path, `{"comment":"No"}`).status() == 200
  }
}

test "no write fails because of unrelated ones, and a long one doesn't have to start again" {
  long = each(Write.merge, :split, :deletion, :publish)
  with_team(team => {
    put_many_tables(team)
    proposed = team.merge_adults()
    set_peer("sql", :slow(100ms))
    _ = tasks.all(
      () => {
        started = Clock.monotonic()
        expect long.send(team, proposed).status() == if long == :publish { 200 } else { 201 }
        expect Clock.monotonic() - started < 6s  // Alone, the slowest takes 4.5 s.
      },
      () => for round in 0..8 { write_other_things(team, round) },
    )
  })
}

test "a write waits for as long as the one before it takes" {
  with_team(team => {
    put_many_tables(team)
    set_peer("sql", :slow(1s))
    _ = tasks.all(
      () => team.merge_adults(),
      () => {
        scenarios.wait(3s)
        started = Clock.monotonic()
        expect team.propose_edit("quit", unrelated()).status() == 201
        expect Clock.monotonic() - started > 35s  // A route usually has 30 s.
      },
    )
  })
}

// ## Tokens that are ended while a write waits

fn closed_at(team: Team, id: Int) -> Moment {
  time.parse(team.ann.get("/changes/{id}").text_at("closed_at")) else panic("not a time")
}

fn no_questions() -> Text { content([], asks: []) }

test "of the writes behind a long merge, those whose tokens have been ended or replaced get 401" {
  with_team(team => {
    others = Team { ann: add_account("bob", "author"), rex: add_account("roy", "reviewer") }
    put_many_tables(team)
    for_rex = team.propose_edit("a", no_questions()).int_at("id")
    for_roy = team.propose_edit("b", no_questions()).int_at("id")
    set_peer("sql", :slow(500ms))
    (merge, statuses, ended_at) = tasks.all(
      () => team.merge_adults(),
      () => {
        scenarios.wait(3s)
        tasks.all(
          () => team.publish(for_rex).status(),
          () => others.propose_edit("c", no_questions()).status(),
          () => others.publish(for_roy).status(),
        )
      },
      () => {
        scenarios.wait(10s)
        expect admin().delete("/accounts/3/token").status() == 204
        expect admin().post("/accounts/4/token", "").status() == 201
        Clock.now()
      },
    )

    expect statuses == (401, 401, 200) and closed_at(team, for_roy) > ended_at
    open = team.ann.get("/changes?status=open")
    expect open.int_at("items.size") == 2
    expect (open.int_at("items.0.id"), open.int_at("items.1.id")) == (for_rex, merge)
  })
}

// It's as if a long write on another copy of the server had its turn. The locks' names are spelled
// out, so that the tests fail if the program's are changed.
const take_the_turn: Sql = "select pg_advisory_xact_lock(hashtext(current_schema() || ' writes'))"

const take_the_admins_turn: Sql =
  "select pg_advisory_xact_lock(hashtext(current_schema() || ' accounts'))"

fn with_lock(statement: Sql, during: fn()) {
  var database = test_db.of_scene()
  database.idle_transaction_timeout = none
  with db.Pool = db.new_pool(), db.Db = database {
    db.transaction_no_retry(tx => {
      _ = tx.execute_and_count(db.unchecked(statement))
      during()
    })
  }
}

test "no write changes anything if its token is ended or replaced while it waits" {
  (write, is_replaced) = (each(Write.all), each(false, true))
  with_team(team => {
    prepare_writes(team)
    path = "/accounts/{write.account_id()}/token"
    earlier = everything()
    (_, reply) = tasks.all(
      () => with_lock(take_the_turn, () => {
        scenarios.wait(10s)
        ended = if is_replaced { admin().post(path, "") } else { admin().delete(path) }
        expect ended.status() < 300
      }),
      () => {
        scenarios.wait(5s)
        write.send(team)
      },
    )

    expect reply.status() == 401 and everything() == earlier
    expect reply.body == write.send(team).body
  })
}

test "whichever write closes a change, its closed_at isn't earlier than that write's turn" {
  write = each(Write.all)
  with_team(team => {
    prepare_writes(team)
    turn_at = Clock.now() + 10s
    (_, reply) = tasks.all(
      () => with_lock(take_the_turn, () => scenarios.wait(10s)),
      () => {
        scenarios.wait(5s)
        write.send(team)
      },
    )

    expect reply.status() < 300
    closed = [2, 4, 5].filter(id => team.ann.get("/changes/{id}").text_at("status") != "open")
    expect closed.size == Int(write is :refresh | :publish | :reject | :withdraw)
    expect closed.all(id => closed_at(team, id) >= turn_at)
  })
}

test "an admin's write waits for one on another copy, which may be an earlier build" {
  with_team(_ => {
    turn_at = Clock.now() + 10s
    _ = tasks.all(
      () => with_lock(take_the_admins_turn, () => scenarios.wait(10s)),
      () => {
        scenarios.wait(5s)
        expect admin().delete("/accounts/2/token").status() == 204 and Clock.now() >= turn_at
      },
    )
  })
}

test "an admin whose token is being ended can't get a new one" {
  delay = 500ms * each(0..8)
  with_team(_ => {
    ada = add_account("ada", "admin")
    set_peer("sql", :slow(1s))
    _ = tasks.map_index(8, _ => ada.get("/questions/age"))  // so that connections are open already
    _ = tasks.all(
      () => {
        scenarios.wait(delay)
        ada.post("/accounts/4/token", "")
      },
      () => {
        scenarios.wait(2s)
        expect admin().delete("/accounts/4/token").status() == 204
      },
    )

    expect test_db.rows("select id from account where id = 4 and token_hash is null").size == 1
  })
}

// ## Others, while writes wait

test "forty waiting edits don't shut out readers or the admin" {
  with_team(team => {
    put_many_tables(team)
    team.put_table("quit", content([`{"when":{},"message":"Quit"}`], asks: []))
    set_peer("sql", :slow(500ms))
    (merged_at, statuses, answered_at) = tasks.all(
      () => {
        _ = team.merge_adults()
        set_peer("sql", :ok)
        Clock.now()
      },
      () => {
        scenarios.wait(2s)
        tasks.map_index(40, max_tasks: 40, i => team.propose_edit("e{i}", no_questions()).status())
      },
      () => {
        scenarios.wait(10s)
        expect team.ann.post("/tables/quit/try", `{"answers":{}}`).text_at("message") == "Quit"
        expect team.ann.get("/changes?status=open").status() == 200
        expect admin().delete("/accounts/3/token").status() == 204
        Clock.now()
      },
    )

    added = statuses.count(status => status == 201)
    expect answered_at < merged_at
    expect added >= 10 and statuses.all(status => status is 201 | 503)
    expect team.ann.get("/changes?status=open").int_at("items.size") == added + 1
  })
}

// Every route that takes no turn. The admin's act on the accounts of the writes' own callers.
fn expect_others_answered(reader: TestClient) {
  started = Clock.monotonic()
  for path in [
    "/healthz", "/accounts", "/questions", "/questions/age", "/tables", "/tables/old", "/changes",
    "/changes/4", "/changes/4/tables/flu", "/changes/4/decisions",
  ] {
    expect reader.get(path).status() == 200
  }

  expect reader.post("/tables/old/try", `{"answers":{"age":"senior","smoker":"no"}}`).status()
    == 200
  _ = add_account("bob", "author")
  for id in [2, 3] {
    expect admin().post("/accounts/{id}/token", "").status() == 201
    expect admin().delete("/accounts/{id}/token").status() == 204
  }

  expect Clock.monotonic() - started < 2s
}

test "whichever write has its turn, and whichever wait, no read or admin's route waits for them" {
  set_time_limit(120s)
  (write, is_retried) = (each(Write.all), each(false, true))
  with_team(team => {
    prepare_writes(team)
    reader = add_account("eve", "reviewer")
    crowd = if is_retried {
      Team {
        ann: team.ann.with_header("idempotency-key", "k"),
        rex: team.rex.with_header("idempotency-key", "k"),
      }
    } else {
      team
    }

    // This stops a write late in its turn, with what it has locked by then. Those that write none
    // of these tables are stopped by the first edit instead.
    stop: Sql = "lock table draft, overtaken in share mode"
    first: Write = if write is :question | :reject | :withdraw { :edit_table } else { write }
    (_, in_turn, waiting) = tasks.all(
      () => with_lock(stop, () => {
        scenarios.wait(4s)
        expect_others_answered(reader)
      }),
      () => {
        scenarios.wait(1s)
        first.send(team).status()
      },
      () => {
        scenarios.wait(2s)
        tasks.map_index(20, max_tasks: 20, _ => write.send(crowd).status())
      },
    )

    expect in_turn < 300
    expect waiting.count(status => status == 401) >= 10
      and waiting.all(status => status is 401 | 503)
  })
}

test "a write past the limit is told at once to try again, and can once there's room" {
  with_team(team => {
    _ = tasks.all(
      () => with_lock(take_the_turn, () => {
        scenarios.wait(2s)
        reply = team.propose_edit("late", no_questions())
        expect reply.status() == 503 and reply.header("retry-after") == "5"
        expect reply.body == `{"error":"Too many writes are waiting.","code":"busy"}`
      }),
      () => {
        scenarios.wait(1s)
        tasks.map_index(11, max_tasks: 11, _ => team.merge_adults())
      },
    )

    expect team.propose_edit("late", no_questions()).int_at("id") == 12
  })
}

test "a caller in the wrong role is refused before a large body is read" {
  with_team(team => {
    body = " ".repeat(70_000)
    expect team.rex.post("/questions", body).status() == 403
    expect team.ann.post("/questions", body).status() == 413
  })
}
