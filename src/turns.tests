// Writes that overlap. The database is made slow, so that one on many tables takes seconds, as it
// does when they're large.
import keys
import tasks
import time
import server/scenarios { set_peer }
import ./scene { Team, add_account, admin, at_age, content, with_team }

with scenarios
with Keys, keys.KeyChecks = scene.fake_keys()

const table_count = 30

fn put_many_tables(team: Team) {
  for i in 0..table_count { team.put_table("t{i}", content([at_age("senior", "Jab")])) }
}

// Its two rows contradict each other, and it doesn't ask about age.
const unrelated: Str = `{"title":"Quit","questions":["smoker"],"rows":[{"when":{},"message":"A"},{"when":{},"message":"B"}]}`

test "a merge of many tables is drafted while an author proposes other tables" {
  with_team(team => {
    put_many_tables(team)
    set_peer("sql", :slow(100ms))
    (merge, _) = tasks.all(
      () => team.reshape("age", "merge", [`"categories":["adult","senior"]`, `"into":"grown"`]),
      () => for i in 0..100 {
        expect team.propose_edit("quit{i}", unrelated).status() == 201
      },
    )

    expect merge.status() == 201
  })
}

type LongWrite = merge | split | deletion | publication

// Returns the reply's status. `proposed` is an open merge of all of the tables.
fn LongWrite.send(self, team: Team, proposed: Int) -> Int {
  reply = match self {
    :merge => team.reshape("age", "merge", [`"categories":["adult","senior"]`, `"into":"grown"`])
    :split => team.reshape("age", "split", [`"category":"senior"`, `"into":["a","b"]`])
    :deletion => team.reshape("age", "delete")
    :publication => team.publish(proposed)
  }

  reply.status()
}

// Every route that writes, on things that have nothing to do with age.
fn write_other_things(team: Team, round: Int) {
  _ = scene.add_account("bo{round}", "author")
  team.add_question("q{round}", ["yes", "no"])
  asking = "\{\"title\":\"T\",\"questions\":[\"q{round}\"],\"rows\":[]}"
  stale = team.propose_edit("spare", asking).int_at("id")
  expect team.publish(team.delete("q{round}")).status() == 200
  expect scene.refresh(team.ann, stale).status() == 201

  id = team.propose_edit("flu", unrelated, if round == 0 { none } else { round }).int_at("id")
  expect scene.decide(team.rex, id, "A").status() == 200
  expect team.publish(id, 2).status() == 200
  if round > 0 {
    expect scene.restore(team.ann, "flu", 1, round + 1).status() == 201
  }

  for (client, action) in [(team.ann, "withdraw"), (team.rex, "reject")] {
    path = "/changes/{team.propose_edit("quit", unrelated).int_at("id")}/{action}"
    expect client.post(path, `{"comment":"No"}`).status() == 200
  }
}

test "no write fails because of unrelated ones, and a long one doesn't have to start again" {
  long = each(LongWrite.all)
  with_team(team => {
    put_many_tables(team)
    proposed = team.merge_adults()
    set_peer("sql", :slow(100ms))
    _ = tasks.all(
      () => {
        started = Clock.monotonic()
        expect long.send(team, proposed) == if long == :publication { 200 } else { 201 }
        expect Clock.monotonic() - started < 6s  // Alone, the slowest takes 4.5 s.
      },
      () => for round in 0..8 { write_other_things(team, round) },
    )
  })
}

test "a write waits for as long as the one before it takes" {
  with_team(team => {
    put_many_tables(team)
    set_peer("sql", :slow(1s))
    _ = tasks.all(
      () => team.merge_adults(),
      () => {
        scenarios.wait(3s)
        started = Clock.monotonic()
        expect team.propose_edit("quit", unrelated).status() == 201
        expect Clock.monotonic() - started > 35s  // A route usually has 30 s.
      },
    )
  })
}

// ## Tokens that are ended while a write waits

fn closed_at(team: Team, id: Int) -> Moment {
  time.parse(team.ann.get("/changes/{id}").text_at("closed_at")) else panic("not a time")
}

const no_questions: Str = `{"title":"T","questions":[],"rows":[]}`

test "of the writes behind a long merge, those whose tokens have been ended or replaced get 401" {
  with_team(team => {
    others = Team { ann: add_account("bob", "author"), rex: add_account("roy", "reviewer") }
    put_many_tables(team)
    for_rex = team.propose_edit("a", no_questions).int_at("id")
    for_roy = team.propose_edit("b", no_questions).int_at("id")
    set_peer("sql", :slow(500ms))
    (merge, statuses, ended_at) = tasks.all(
      () => team.merge_adults(),
      () => {
        scenarios.wait(3s)
        tasks.all(
          () => team.publish(for_rex).status(),
          () => others.propose_edit("c", no_questions).status(),
          () => others.publish(for_roy).status(),
        )
      },
      () => {
        scenarios.wait(10s)
        expect admin().delete("/accounts/3/token").status() == 204
        expect admin().post("/accounts/4/token", "").status() == 201
        Clock.now()
      },
    )

    expect statuses == (401, 401, 200) and closed_at(team, for_roy) > ended_at
    open = team.ann.get("/changes?status=open")
    expect open.int_at("items.size") == 2
    expect (open.int_at("items.0.id"), open.int_at("items.1.id")) == (for_rex, merge)
  })
}
