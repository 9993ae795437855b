// Writes that overlap. The database is made slow, so that one on many tables takes seconds, as it
// does when they're large.
import keys
import tasks
import server/scenarios { Reply, set_peer }
import ./scene { Team, at_age, content, with_team }

with scenarios
with Keys, keys.KeyChecks = scene.fake_keys()

const table_count = 30

fn put_many_tables(team: Team) {
  for i in 0..table_count { team.put_table("t{i}", content([at_age("senior", "Jab")])) }
}

// Its two rows contradict each other, and it doesn't ask about age.
const unrelated: Str = `{"title":"Quit","questions":["smoker"],"rows":[{"when":{},"message":"A"},{"when":{},"message":"B"}]}`

test "a merge of many tables is drafted while an author proposes other tables" {
  with_team(team => {
    put_many_tables(team)
    set_peer("sql", :slow(100ms))
    (merge, _) = tasks.all(
      () => team.reshape("age", "merge", [`"categories":["adult","senior"]`, `"into":"grown"`]),
      () => for i in 0..100 {
        expect team.propose_edit("quit{i}", unrelated).status() == 201
      },
    )

    expect merge.status() == 201
  })
}
