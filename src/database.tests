// No route should be able to break the database's rules, so these tests send it plain statements.
import keys
import sql { Sql }
import server/scenarios { wait }
import ./scene { Team, at_age, content, with_team }

with scenarios
with Keys, KeyChecks = scene.fake_keys()

// Runs the statements in one transaction, and returns why it failed.
fn refusal(statements: [Sql]) -> Text? {
  scene.execute(statements) catch e { return "{e}" }
  none
}

fn expect_breaks(rule: Str, statements: [Sql]) {
  expect refusal(statements) is some(reason) and reason.contains(rule)
}

fn put_two_tables(team: Team) {
  for name in ["eyes", "flu"] { team.put_table(name, content([at_age("senior", "Jab")])) }
}

const merge_age: Sql = "update question set categories = array['child', 'grown'] where name = 'age'"

fn close(id: Int) -> Sql {
  "update change set status = 'published', closed_by = 3 where id = {id}"
}

fn save(id: Int, name: Str) -> Sql {
  save_with(id, name, "version = version + 1, content = draft.after")
}

fn save_with(id: Int, name: Str, columns: Sql) -> Sql {
  """
    update published set change_id = {id}, {columns} from draft
    where draft.change_id = {id} and draft.name = {name} and published.name = {name}
    """
}

fn add(id: Int) -> Sql { add_with(id, "after") }

fn add_with(id: Int, table_content: Sql) -> Sql {
  """
    insert into published (name, version, change_id, title, questions, content)
    select name, 1, change_id, 'T', array['age', 'smoker'], {table_content} from draft
    where change_id = {id}
    """
}

test "a question can't change without every table that asks it" {
  with_team(team => {
    put_two_tables(team)
    (id, later) = (team.merge_adults(), team.propose_edit("new", content([])).int_at("id"))
    (eyes, flu) = (save(id, "eyes"), save(id, "flu"))
    expect_breaks("reshaping_reaches_every_table", [merge_age])
    expect_breaks("deletion_reaches_every_table", ["delete from question where name = 'age'"])
    expect_breaks("table_has_current_questions", [eyes, flu, close(id)])
    expect_breaks("reshaping_reaches_every_table", [merge_age, eyes, close(id)])

    expect refusal([merge_age, eyes, flu, close(id)]) is none
    expect_breaks("new_table_has_current_questions", [add(later), close(later)])
  })
}

fn bad_saves() -> List<(Text, Sql)> {
  [
    ("table_is_its_draft", "version = version + 1"),
    ("table_is_its_draft", "content = draft.after"),
    (
      "table_has_current_questions",
      "version = version + 1, content = draft.after, questions = array['age']",
    ),
  ]
}

test "a table can only be replaced by a published draft that was based on it" {
  with_team(team => {
    put_two_tables(team)
    first = team.propose_edit("flu", content([]), 1).int_at("id")
    second = team.propose_edit("flu", content([]), 1).int_at("id")
    flu = save(first, "flu")
    expect_breaks("table_is_its_draft", [flu])
    expect_breaks("change_is_published_whole", [close(first)])
    for (rule, columns) in bad_saves() {
      expect_breaks(rule, [save_with(first, "flu", columns), close(first)])
    }

    expect_breaks("table_is_kept", ["delete from published where name = 'eyes'"])

    expect refusal([flu, close(first)]) is none
    expect_breaks("table_is_its_draft", [save(second, "flu"), close(second)])
  })
}

test "a new table has to be a published draft too" {
  with_team(team => {
    id = team.propose_edit("flu", content([at_age("senior", "Jab")])).int_at("id")
    expect_breaks("new_table_is_its_draft", [add(id)])
    expect_breaks("new_table_is_its_draft", [
      add_with(id, "jsonb_set(after, array['rows'], '[]')"),
      close(id),
    ])
    expect refusal([add(id), close(id)]) is none
  })
}

const empty_drafts: Sql =
  "update draft set after = jsonb_set(after, array['rows'], '[]') where change_id = 3"

const next_revision: Sql = "update change set revision = revision + 1 where id = 3"

fn decision_on(name: Str, revision: Int) -> Sql {
  """
    insert into decision (change_id, revision, table_name, cases, messages, message, decided_by)
    values (3, {revision}, {name}, '\{}', array['Jab', 'Scan'], 'Jab', 2)
    """
}

fn decision_with(message: Sql, follow: Sql) -> Sql {
  """
    insert into decision (change_id, revision, table_name, message, follow, decided_by)
    values (3, 1, 'flu', {message}, {follow}, 2)
    """
}

test "a draft can only be altered along with a decision and a new revision" {
  with_team(team => {
    put_two_tables(team)
    expect team.merge_adults() == 3
    empty_flu: Sql = "{empty_drafts} and name = 'flu'"
    expect_breaks("only_a_decision_alters_a_draft", [empty_flu])
    expect_breaks("each_decision_is_a_revision", [decision_on("flu", 1), empty_flu])
    expect_breaks("each_decision_is_a_revision", [next_revision])
    expect_breaks("only_a_decision_alters_a_draft", [
      next_revision,
      decision_on("eyes", 1),
      empty_flu,
    ])
    rebase: Sql = "update draft set based_on = 2 where change_id = 3 and name = 'flu'"
    expect_breaks("draft_keeps_its_base", [next_revision, decision_on("flu", 1), rebase])
    recount: Sql = "update draft set lost_cases = 1 where change_id = 3 and name = 'flu'"
    expect_breaks("draft_keeps_its_lost_cases", [next_revision, decision_on("flu", 1), recount])

    expect refusal([next_revision, decision_on("flu", 1), empty_flu]) is none

    // That decision doesn't allow a second alteration, and can't be taken back.
    wait(1s)
    expect_breaks("only_a_decision_alters_a_draft", [empty_flu])
    expect_breaks("decision_is_final", ["update decision set message = 'Scan'"])
    expect_breaks("decision_is_kept", [
      "delete from decision",
      "update change set revision = 1 where id = 3",
    ])
  })
}

test "a decision either settles a pair or follows a category" {
  with_team(team => {
    put_two_tables(team)
    expect team.merge_adults() == 3
    expect refusal([next_revision, decision_with("'Jab'", "'senior'")]) == "a value is invalid"
    expect refusal([next_revision, decision_with("'Jab'", "null")]) == "a value is invalid"
    expect refusal([next_revision, decision_with("null", "null")]) == "a value is invalid"
    expect refusal([next_revision, decision_with("null", "'senior'")]) is none
  })
}

test "what a change proposes, and for which tables, is fixed" {
  with_team(team => {
    put_two_tables(team)
    id = team.merge_adults()
    wait(1s)
    expect_breaks("draft_is_kept", ["delete from draft where change_id = {id} and name = 'flu'"])
    expect_breaks("proposal_is_fixed", ["update change set reshaping = '\{}' where id = {id}"])
    expect_breaks("draft_comes_with_its_change", [
      """
        insert into draft (change_id, name, after, totals)
        select change_id, 'extra', after, totals from draft where change_id = {id} and name = 'flu'
        """,
    ])
  })
}

test "the first admin can't be given a stored token" {
  with_team(_ => {
    // A plain constraint's failure doesn't give its name.
    expect refusal(["update account set token_hash = 'x' where id = 1"]) == "a value is invalid"
    expect refusal(["update account set token_hash = 'x' where id = 2"]) is none
  })
}

test "a change can't be added as already published, or removed once it's closed" {
  with_team(team => {
    team.put_table("flu", content([]))
    expect_breaks("change_begins_open", [
      """
        insert into change (id, author_id, reason, edited_table, status, closed_by)
        values (9, 2, 'R', 'new', 'published', 3)
        """,
      """
        insert into draft (change_id, name, after, totals) select 9, 'new', after, totals from draft
        """,
    ])

    team.add_question("risk", ["low", "high"])
    id = team.delete("risk")
    team.expect_published(id)
    expect_breaks("change_is_kept", ["delete from change where id = {id}"])
  })
}

fn replacement_of(id: Int, new_id: Int) -> Sql {
  """
    insert into change (id, author_id, reason, edited_table, replaces) values ({new_id}, 2, 'R', 'new', {id})
    """
}

fn withdraw_for(id: Int, new_id: Int) -> Sql {
  "update change set status = 'withdrawn', closed_by = 2, replaced_by = {new_id} where id = {id}"
}

test "a change is replaced once, and only along with its withdrawal" {
  with_team(team => {
    (id, other) = (team.merge_adults(), team.merge_adults())
    expect_breaks("replacement_withdraws_the_old", [replacement_of(id, 8)])
    expect_breaks("replaced_change_has_a_replacement", [withdraw_for(id, other)])
    expect_breaks("replaced_change_has_a_replacement", [
      "update change set replaces = {id} where id = {other}",
      withdraw_for(id, other),
    ])
    expect refusal([replacement_of(id, 8), "update change set replaced_by = 8 where id = {id}"])
      == "a value is invalid"

    expect refusal([replacement_of(id, 8), withdraw_for(id, 8)]) is none
    expect refusal([replacement_of(id, 9), withdraw_for(id, 9)]) == "it already exists"
  })
}
