// The server starts on a database that an earlier build wrote.
import keys
import sql { Sql }
import server/db { Schema }
import server/scenarios
import server/test_db
import ./database
import ./main
import ./scene { Team, at_age, content, follow, publish_on_first_build, refresh, with_team }

with scenarios
with Keys, keys.KeyChecks = scene.fake_keys()

// Each earlier build, with how many of today's migrations it had. Tests of the first build use
// today's database, and write to it as that build did (scene.publish_on_first_build).
table Build         | migrations: Size {
  before_following  | 28  // Commit 68e89b2, up to "first_admin_has_no_stored_token".
  before_refreshing | 31  // Commit 331d72b, up to "add_follow". It had no restoring either.
}

// Starts the server on that build's database, which has the accounts of Ann and Rex, and these
// rows.
fn with_upgrade_from(build: Build, inserts: List<Sql>, run: fn(Team)) {
  accounts: List<Sql> = [
    "insert into account (name, role) values ('ann', 'author'), ('rex', 'reviewer')",
  ]
  steps = database.Migrations.steps[..build.migrations]
  test_db.run(main.main, steps, inserts: accounts + inserts, () => {
    run(Team { ann: scene.sign_in("ann", 2), rex: scene.sign_in("rex", 3) })
  })
}

const age: Str = `{"name":"age","wording":"?","categories":["child","adult","senior"]}`
const merged_age: Str = `{"name":"age","wording":"?","categories":["child","grown"]}`
const smoker: Str = `{"name":"smoker","wording":"?","categories":["yes","no"]}`

// A table as it's stored, where each cell of a row has a bit for each category.
fn stored_table(questions: [Str], rows: Str) -> Text {
  "\{\"title\":\"Flu\",\"examples\":[],\"questions\":[{questions.join(",")}],\"rows\":{rows}}"
}

// ## Changes from before there was following

// Change 2 merges adults and seniors. It's been settled for smokers, and not for the others. Change
// 1 is inserted as already published, which a later build's database would refuse.
fn half_settled_merge() -> Sql {
  published = stored_table(
    [age, smoker],
    `[{"cells":[2,1],"message":"Jab"},{"cells":[2,2],"message":"Spray"},{"cells":[4,3],"message":"High dose"}]`,
  )
  draft = stored_table(
    [merged_age, smoker],
    `[{"cells":[2,2],"message":"Spray"},{"cells":[2,2],"message":"High dose"},{"cells":[2,1],"message":"Jab"}]`,
  )
  merge = `{"type":"merge","categories":["adult","senior"],"into":"grown","question":` + age + "}"
  totals = `{"contradictions":#,"uncovered_cases":2,"newly_covered_cases":0,"changed_examples":0}`
  cases = `{"age":["grown"],"smoker":["yes"]}`
  """
    with questions as (
        insert into question (name, wording, categories)
        values ('age', '?', array['child', 'adult', 'senior']), ('smoker', '?', array['yes', 'no'])),
      changes as (
        insert into change (author_id, reason, edited_table, reshaping, status, revision, closed_by)
        values (2, 'R', 'flu', null, 'published', 1, 3), (2, 'R', null, {merge}::jsonb, 'open', 2, null)),
      drafts as (
        insert into draft (change_id, name, based_on, before, after, totals)
        values (1, 'flu', null, null, {published}::jsonb, {totals.replace("#", "0")}::jsonb),
          (2, 'flu', 1, {published}::jsonb, {draft}::jsonb, {totals.replace("#", "1")}::jsonb)),
      tables as (
        insert into published (name, version, change_id, title, questions, content)
        values ('flu', 1, 1, 'Flu', array['age', 'smoker'], {published}::jsonb))
    insert into decision (change_id, revision, table_name, cases, messages, message, decided_by, decided_at)
    values (2, 1, 'flu', {cases}::jsonb, array['Jab', 'High dose'], 'Jab', 3, '2027-01-01T00:00:00Z')
    """
}

test "a merge that was half settled before there was following can be reviewed and followed" {
  with_upgrade_from(:before_following, [half_settled_merge()], team => {
    settled = `{"revision":1,"table_name":"flu","when":{"age":["grown"],"smoker":["yes"]},`
      + `"messages":["Jab","High dose"],"message":"Jab","decided_by":3,"decided_at":"2027-01-01T00:00:00.000Z"}`
    expect team.rex.get("/changes/2/decisions").json_at("items") == "[{settled}]"
    expect team.rex.get("/changes/2").json_at("tables.0.totals")
      == `{"contradictions":1,"uncovered_cases":2,"newly_covered_cases":0,"changed_examples":0,"changed_cases":null}`
    expect team.rex.get("/changes/2/tables/flu").json_at("changed_outcomes.items")
      == `[{"when":{"age":["adult"],"smoker":["no"]},"cases":1,"before":{"message":"Spray"},"after":"mixed"},`
        + `{"when":{"age":["senior"],"smoker":["no"]},"cases":1,"before":{"message":"High dose"},"after":"mixed"},`
        + `{"when":{"age":["senior"],"smoker":["yes"]},"cases":1,"before":{"message":"High dose"},"after":{"message":"Jab"}}]`

    expect follow(team.ann, 2, "flu", "senior", 2).int_at("revision") == 3
    expect team.rex.get("/changes/2").int_at("tables.0.totals.changed_cases") == 2
    expect team.rex.get("/changes/2/decisions").json_at("items.0") == settled
    team.expect_published(2, 3)
    expect team.rows_of("flu") == "[{at_age("grown", "High dose")}]"
  })
}

// ## Changes from before there was refreshing

// Change 2 deletes "pregnant", and has followed "no", so its draft of "refer" has no rows.
fn followed_deletion() -> List<Sql> {
  pregnant = `{"name":"pregnant","wording":"?","categories":["no","yes"]}`
  published = stored_table([age, pregnant], `[{"cells":[1,2],"message":"Refer"}]`)
  draft = stored_table([age], "[]")
  deletion = `{"type":"delete","question":` + pregnant + "}"
  totals = `{"contradictions":0,"uncovered_cases":3,"newly_covered_cases":0,"changed_examples":0}`
  [
    """
      with questions as (
          insert into question (name, wording, categories)
          values ('age', '?', array['child', 'adult', 'senior']), ('pregnant', '?', array['no', 'yes'])),
        changes as (
          insert into change (author_id, reason, edited_table, reshaping, revision)
          values (2, 'R', 'refer', null, 1), (2, 'R', null, {deletion}::jsonb, 2)),
        drafts as (
          insert into draft (change_id, name, based_on, before, after, totals)
          values (1, 'refer', null, null, {published}::jsonb, {totals}::jsonb),
            (2, 'refer', 1, {published}::jsonb, {draft}::jsonb, {totals}::jsonb))
      insert into decision (change_id, revision, table_name, follow, decided_by) values (2, 1, 'refer', 'no', 2)
      """,
    """
      with closed as (update change set status = 'published', closed_by = 3, closed_at = now() where id = 1)
      insert into published (name, version, change_id, title, questions, content)
      values ('refer', 1, 1, 'Flu', array['age', 'pregnant'], {published}::jsonb)
      """,
  ]
}

test "an older follow that took a message away is carried over, unless that message has changed" {
  is_reworded = each(false, true)
  with_upgrade_from(:before_refreshing, followed_deletion(), team => {
    child = `{"when":{"age":["child"],"pregnant":["yes"]},"message":"Refer"}`
    adult = `{"when":{"age":["adult"],"pregnant":["yes"]},"message":"See midwife"}`
    rows: Text = if is_reworded { child.replace("Refer", "Refer today") } else { "{child},{adult}" }
    team.put_table("refer", content([rows], asks: ["age", "pregnant"]), 1)

    id = refresh(team.ann, 2, 2).int_at("id")
    change = team.rex.get("/changes/{id}")
    expect change.int_at("tables.0.lost_cases") == Int(is_reworded)
    expect change.int_at("tables.0.totals.newly_covered_cases") == 1

    team.expect_published(id)
    row = if is_reworded { at_age("child", "Refer today") } else { at_age("adult", "See midwife") }
    expect team.rows_of("refer") == "[{row}]"
  })
}

// Change 1 has been published, and change 2 is a merge that's still open. `categories` are those
// of "age" today, and `lead` is how long change 1's publication began before change 2's proposal.
fn rivals(published: Str, seen: Str, categories: List<Text>, lead: Duration) -> List<Sql> {
  merge = `{"type":"merge","categories":["adult","senior"],"into":"grown","question":` + seen + "}"
  [
    "insert into question (name, wording, categories) values ('age', '?', {categories}::text[])",
    """
      insert into change (author_id, reason, reshaping)
      values (2, 'R', {published}::jsonb), (2, 'R', {merge}::jsonb)
      """,
    "update change set status = 'published', closed_by = 3, closed_at = proposed_at - {lead} where id = 1",
  ]
}

// Returns the status of refreshing change 2, once it's stale.
fn refresh_status(team: Team) -> Int {
  team.put_table("flu", content([], asks: ["age"]))
  refresh(team.ann, 2).status()
}

test "whether an older split came before a proposal goes by the question, and not by the clock" {
  (came_first, lead) = (each(false, true), each(1s, -1s))
  split = `{"type":"split","category":"senior","into":["senior","elder"],"question":` + age + "}"
  seen: Text = if came_first { age.replace(`"senior"`, `"senior","elder"`) } else { age }
  rows = rivals(split, seen, ["child", "adult", "senior", "elder"], lead)
  with_upgrade_from(:before_refreshing, rows, team => {
    expect refresh_status(team) == if came_first { 201 } else { 409 }
  })
}

test "an older deletion of a question that's back as it was goes by the clock" {
  came_first = each(false, true)
  deletion = `{"type":"delete","question":` + age + "}"
  lead = if came_first { 1s } else { -1s }
  rows = rivals(deletion, age, ["child", "adult", "senior"], lead)
  with_upgrade_from(:before_refreshing, rows, team => {
    expect refresh_status(team) == if came_first { 201 } else { 409 }
  })
}

// ## Versions from before there was restoring

// Change `id` publishes version `id` of "flu", which asks about age as `asked` has it. Its times
// say nothing about the order.
fn older_version(id: Int, reshaping: Text?, asked: Str, rows: Str) -> List<Sql> {
  stored = stored_table([asked], rows)
  edited: Text? = if reshaping is none { "flu" } else { none }
  totals = `{"contradictions":0,"uncovered_cases":1,"newly_covered_cases":0,"changed_examples":0}`
  [
    """
      with changes as (
        insert into change (author_id, reason, edited_table, reshaping)
        values (2, 'R', {edited}, {reshaping}::jsonb))
      insert into draft (change_id, name, based_on, before, after, totals)
      values ({id}, 'flu', (select version from published), (select content from published),
        {stored}::jsonb, {totals}::jsonb)
      """,
    """
      with closed as (
          update change set status = 'published', closed_by = 3, closed_at = '2999-01-01' where id = {id}),
        questions as (
          insert into question (name, wording, categories)
          values ('age', '?', array(select jsonb_array_elements_text({asked}::jsonb->'categories')))
          on conflict (name) do update set categories = excluded.categories)
      insert into published (name, version, change_id, title, questions, content)
      values ('flu', {id}, {id}, 'Flu', array['age'], {stored}::jsonb)
      on conflict (name) do update
        set version = excluded.version, change_id = excluded.change_id, content = excluded.content
      """,
  ]
}

test "each version that an earlier build published is restored in today's categories" {
  version = each(1..=3)
  split_age = age.replace(`"senior"`, `"senior","elder"`)
  split = `{"type":"split","category":"senior","into":["senior","elder"],"question":` + age + "}"
  merge =
    `{"type":"merge","categories":["senior","elder"],"into":"senior","question":` + split_age + "}"
  history = older_version(1, none, age, `[{"cells":[4],"message":"Jab"}]`)
    + older_version(2, split, split_age, `[{"cells":[12],"message":"Jab"}]`)
    + older_version(3, merge, age, `[{"cells":[4],"message":"Jab"}]`)
    + older_version(4, none, age, `[{"cells":[1],"message":"Wrong"}]`)
  with_upgrade_from(:before_refreshing, history, team => {
    team.expect_published(scene.restore(team.ann, "flu", version, 4).int_at("id"))
    expect team.rows_of("flu") == "[{at_age("senior", "Jab")}]"
    expect team.rex.get("/tables/flu").int_at("version") == 5
  })
}

// ## Changes that waited while the first build put their question back

fn put_age_back(team: Team, clock: Sql = "now()") {
  publish_on_first_build(team.merge_adults(), clock)
  publish_on_first_build(team.split("age", "grown", ["adult", "senior"]), clock)
}

fn add_age_again(team: Team, clock: Sql = "now()") {
  publish_on_first_build(team.delete("age"), clock)
  team.add_question("age", ["child", "adult", "senior"])
}

fn split_children(team: Team) -> Int { team.split("age", "child", ["infant", "child"]) }

fn doses(adult: Str = "Standard dose", senior: Str = "High dose") -> Text {
  content([at_age("adult", adult), at_age("senior", senior)], asks: ["age"])
}

test "a change is stale if the first build put its question back, and others aren't" {
  with_team(team => {
    stale = [split_children(team), team.propose_edit("flu", doses()).int_at("id")]
    other = team.propose_edit("quit", content([], asks: ["smoker"])).int_at("id")
    put_age_back(team)
    for id in stale {
      expect team.is_stale(id) and team.publish(id).text_at("code") == "stale"
      _ = team.refreshed(id)
    }

    expect not team.is_stale(other) and team.publish(other).status() == 200
  })
}

test "a merge is stale if a table asked its question for a while, on the first build" {
  is_stopped_today = each(false, true)
  with_team(team => {
    id = team.merge_adults()
    publish_on_first_build(team.propose_edit("flu", doses()).int_at("id"))
    stop = team.propose_edit("flu", content([], asks: []), 1).int_at("id")
    if is_stopped_today { _ = team.publish(stop) } else { publish_on_first_build(stop) }
    expect team.is_stale(id) and team.publish(id).text_at("code") == "stale"
    _ = team.refreshed(id)
  })
}

const refer_children: Str = `[{"when":{"age":["infant","child"]},"message":"Refer"}]`

test "a refresh goes by a stale split that the first build published" {
  with_team(team => {
    stale_split = split_children(team)
    put_age_back(team)
    new_table =
      team.propose_edit("flu", content([at_age("child", "Refer")], asks: ["age"])).int_at("id")
    young = team.merge("age", ["child", "adult"], "young")
    publish_on_first_build(stale_split)

    id = team.refreshed(new_table)
    expect team.draft_rows(id, "flu") == refer_children
    expect refresh(team.ann, young).text_at("code") == "cannot_refresh"
  })
}

test "an edit that an earlier refresh left unsplit is brought up to date by the next" {
  with_team(team => {
    stale_split = split_children(team)
    put_age_back(team)
    expect team.propose_edit("flu", content([at_age("child", "Refer")], asks: ["age"])).int_at("id")
      == 4
    publish_on_first_build(stale_split)
    scene.execute([
      "insert into change (author_id, reason, edited_table, replaces) values (2, 'R', 'flu', 4)",
      "insert into draft (change_id, name, after, totals) select 5, name, after, totals from draft",
      "update change set status = 'withdrawn', closed_by = 2, replaced_by = 5 where id = 4",
    ])
    team.expect_published(team.split_seniors())

    team.expect_published(team.refreshed(5))
    expect team.rows_of("flu") == refer_children
  })
}

fn stopped_clocks() -> List<Sql> { ["'2000-01-01'", "'2999-01-01'"] }

test "whatever the first build's clock said, it doesn't make a later change stale" {
  (clock, is_deleted) = (stopped_clocks()[each(0..2)], each(false, true))
  with_team(team => {
    for _ in 0..2 {
      if is_deleted { add_age_again(team, clock) } else { put_age_back(team, clock) }
    }

    team.put_table("flu", doses())
  })
}

test "a refresh is refused if the first build's clock doesn't give the order" {
  clock = stopped_clocks()[each(0..2)]
  with_team(team => {
    (id, stale_split) = (team.propose_edit("flu", doses()).int_at("id"), split_children(team))
    put_age_back(team, clock)
    publish_on_first_build(stale_split, clock)
    expect team.is_stale(id) and refresh(team.ann, id).text_at("code") == "cannot_refresh"
    team.put_table("flu", doses())
  })
}

// ## Versions that waited while the first build put their question back

fn with_ida() -> Text {
  content(
    [`{"when":{"age":["adult","senior"]},"message":"Jab"}`],
    [`{"name":"Ida","answers":{"age":"senior"}}`],
    asks: ["age"],
  )
}

test "a version isn't restored past reshapings that came between its proposal and its publication" {
  (is_deleted, has_example) = (each(false, true), each(false, true))
  with_team(team => {
    id = team.propose_edit("flu", if has_example { with_ida() } else { doses() }).int_at("id")
    if is_deleted { add_age_again(team) } else { put_age_back(team) }
    publish_on_first_build(id)
    first = team.rex.get("/tables/flu").json_at("content")
    publish_on_first_build(
      team.propose_edit("flu", doses("High dose", "Standard dose"), 1).int_at("id")
    )

    reply = scene.restore(team.ann, "flu", 1, 2)
    expect reply.status() == 201
    expect team.rex.get("/changes/{reply.int_at("id")}/tables/flu").json_at("after") == first
  })
}

test "a restore is refused if the first build's clock doesn't give the order" {
  clock = stopped_clocks()[each(0..2)]
  with_team(team => {
    publish_on_first_build(team.propose_edit("flu", with_ida()).int_at("id"), clock)
    team.put_table("flu", content([], asks: []), 1)
    stale_split = split_children(team)
    put_age_back(team, clock)
    expect scene.restore(team.ann, "flu", 1, 2).status() == 201

    publish_on_first_build(stale_split, clock)
    expect scene.restore(team.ann, "flu", 1, 2).text_at("code") == "cannot_restore"
  })
}
