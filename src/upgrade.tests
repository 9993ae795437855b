// The server starts on a database that an earlier build wrote.
import keys
import sql { Sql }
import server/db { Schema }
import server/scenarios
import server/test_db
import ./database
import ./main
import ./scene { Team, at_age, follow }

with scenarios
with Keys, keys.KeyChecks = scene.fake_keys()

const age: Str = `{"name":"age","wording":"?","categories":["child","adult","senior"]}`
const merged_age: Str = `{"name":"age","wording":"?","categories":["child","grown"]}`
const smoker: Str = `{"name":"smoker","wording":"?","categories":["yes","no"]}`

fn stored_table(first_question: Str, rows: Str) -> Text {
  "\{\"title\":\"Flu\",\"examples\":[],\"questions\":[{first_question},{smoker}],\"rows\":{rows}}"
}

// Change 2 merges adults and seniors. It's been settled for smokers, and not for the others.
fn half_settled_merge() -> Sql {
  published = stored_table(
    age,
    `[{"cells":[2,1],"message":"Jab"},{"cells":[2,2],"message":"Spray"},{"cells":[4,3],"message":"High dose"}]`,
  )
  draft = stored_table(
    merged_age,
    `[{"cells":[2,2],"message":"Spray"},{"cells":[2,2],"message":"High dose"},{"cells":[2,1],"message":"Jab"}]`,
  )
  merge = `{"type":"merge","categories":["adult","senior"],"into":"grown","question":` + age + "}"
  totals = `{"contradictions":#,"uncovered_cases":2,"newly_covered_cases":0,"changed_examples":0}`
  cases = `{"age":["grown"],"smoker":["yes"]}`
  """
    with accounts as (insert into account (name, role) values ('ann', 'author'), ('rex', 'reviewer')),
      questions as (
        insert into question (name, wording, categories)
        values ('age', '?', array['child', 'adult', 'senior']), ('smoker', '?', array['yes', 'no'])),
      changes as (
        insert into change (author_id, reason, edited_table, reshaping, status, revision, closed_by)
        values (2, 'R', 'flu', null, 'published', 1, 3), (2, 'R', null, {merge}::jsonb, 'open', 2, null)),
      drafts as (
        insert into draft (change_id, name, based_on, before, after, totals)
        values (1, 'flu', null, null, {published}::jsonb, {totals.replace("#", "0")}::jsonb),
          (2, 'flu', 1, {published}::jsonb, {draft}::jsonb, {totals.replace("#", "1")}::jsonb)),
      tables as (
        insert into published (name, version, change_id, title, questions, content)
        values ('flu', 1, 1, 'Flu', array['age', 'smoker'], {published}::jsonb))
    insert into decision (change_id, revision, table_name, cases, messages, message, decided_by, decided_at)
    values (2, 1, 'flu', {cases}::jsonb, array['Jab', 'High dose'], 'Jab', 3, '2027-01-01T00:00:00Z')
    """
}

test "a merge that was half settled before there was following can be reviewed and followed" {
  // The next step would refuse change 1, which is inserted as already published.
  earlier_steps = database.Migrations.steps[..28]
  test_db.run(main.main, earlier_steps, inserts: [half_settled_merge()], () => {
    team = Team { ann: scene.sign_in("ann", 2), rex: scene.sign_in("rex", 3) }
    settled = `{"revision":1,"table_name":"flu","when":{"age":["grown"],"smoker":["yes"]},`
      + `"messages":["Jab","High dose"],"message":"Jab","decided_by":3,"decided_at":"2027-01-01T00:00:00.000Z"}`
    expect team.rex.get("/changes/2/decisions").json_at("items") == "[{settled}]"
    expect team.rex.get("/changes/2").json_at("tables.0.totals")
      == `{"contradictions":1,"uncovered_cases":2,"newly_covered_cases":0,"changed_examples":0,"changed_cases":null}`
    expect team.rex.get("/changes/2/tables/flu").json_at("changed_outcomes.items")
      == `[{"when":{"age":["adult"],"smoker":["no"]},"cases":1,"before":{"message":"Spray"},"after":"mixed"},`
        + `{"when":{"age":["senior"],"smoker":["no"]},"cases":1,"before":{"message":"High dose"},"after":"mixed"},`
        + `{"when":{"age":["senior"],"smoker":["yes"]},"cases":1,"before":{"message":"High dose"},"after":{"message":"Jab"}}]`

    expect follow(team.ann, 2, "flu", "senior", 2).int_at("revision") == 3
    expect team.rex.get("/changes/2").int_at("tables.0.totals.changed_cases") == 2
    expect team.rex.get("/changes/2/decisions").json_at("items.0") == settled
    expect team.publish(2, 3).status() == 200
    expect team.rows_of("flu") == "[{at_age("grown", "High dose")}]"
  })
}
