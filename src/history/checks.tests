// Takes the steps of a history through the API, and compares the replies with the model.
import json { Json }
import ../scene { Team }
import ./generators { table_names }
import ./model { Action, Carried, Content, Outcome, Past, Version, Waiting, When, World, matches }

// ## Reading

fn decoded<T: Json + Owned>(text: Str) -> T {
  json.try_decode<T>(text) else panic("unexpected JSON")
}

data Asked is Json { name: Text, categories: List<Text> }

pub fn look(team: Team) -> World {
  asked = decoded<List<Asked>>(team.rex.get("/questions").json_at("items"))
  var world = World { categories: Map.of(asked, one => (one.name, one.categories)), tables: Map() }
  for name in table_names {
    reply = team.table(name)
    if reply.status() != 404 { world.tables[name] = decoded<Version>(reply.body) }
  }

  world
}

pub fn revision_of(team: Team, id: Int) -> Int { team.rex.get("/changes/{id}").int_at("revision") }

pub fn drafts_of(team: Team, id: Int) -> Map<Text, Content> {
  change = team.rex.get("/changes/{id}")
  names = List.filled_by(change.int_at("tables.size"), at => change.text_at("tables.{at}.name"))
  var drafts = Map<Text, Content>()
  for name in names {
    drafts[name] = decoded<Content>(team.rex.get("/changes/{id}/tables/{name}").json_at("after"))
  }

  drafts
}

// ## Proposing and settling

// Returns the change's id.
pub fn propose(team: Team, world: World, action: Action) -> Int {
  match action {
    :edit_table(name, content) =>
      team.propose_edit(name, json.encode(content), world.tables.get(name)?.version).int_at("id")
    :merge(question, merged, into) => team.merge(question, merged, into)
    :split(question, whole, parts) => team.split(question, whole, parts)
    :delete(question) => team.delete(question)
  }
}

// Settles every contradiction, and then follows a category in each table that `followed` has one
// for. It checks the review at each step, and returns the change's last revision.
pub fn settle_all(
  team: Team,
  id: Int,
  world: World,
  action: Action,
  followed: Map<Text, Text>,
) -> Int {
  change = team.rex.get("/changes/{id}")
  var revision = change.int_at("revision")
  for at in 0..change.int_at("tables.size") {
    name = change.text_at("tables.{at}.name")
    loop {
      draft = team.rex.get("/changes/{id}/tables/{name}")
      expect_changes_listed(team, id, at, world, action)
      if draft.int_at("contradictions.total") == 0 { break }
      expect team.publish(id, revision).text_at("code") == "contradictions"
      decision = json.object()
        .int("revision", revision)
        .text("table_name", name)
        .put("rows", decoded<List<Int>>(draft.json_at("contradictions.items.0.rows")))
        .text("message", draft.text_at("contradictions.items.0.messages.0"))
      revision = team.rex.post("/changes/{id}/decisions", decision.finish()).int_at("revision")
    }

    if followed.get(name) is some(category) {
      revision = scene.follow(team.ann, id, name, category, revision).int_at("revision")
      expect_changes_listed(team, id, at, world, action)
    }
  }

  revision
}

data Gain is Json { when: When }
data Changed is Json { when: When, cases: Int, before: Outcome, after: Outcome }

// The review of the change's table `at` lists each case whose outcome changes, once, and no other.
fn expect_changes_listed(team: Team, id: Int, at: Int, world: World, action: Action) {
  change = team.rex.get("/changes/{id}")
  name = change.text_at("tables.{at}.name")
  review = team.rex.get("/changes/{id}/tables/{name}")
  draft = decoded<Content>(review.json_at("after"))
  gains = decoded<List<Gain>>(review.json_at("newly_covered.items"))
  groups = decoded<List<Changed>>(review.json_at("changed_outcomes.items"))
  expect change.int_at("tables.{at}.totals.changed_cases") == groups.sum(group => group.cases)

  published = world.tables.get(name)?.content else {
    expect gains.is_empty() and groups.is_empty()
    return
  }

  cases = world.cases(published)
  expect groups.all(group => group.cases == cases.count(case => matches(group.when, case)))
  for case in cases {
    (before, after) =
      (world.outcome(published, [case]), world.outcome(draft, action.cases_after(case)))
    listed = groups.filter(group => matches(group.when, case))
    expect gains.count(gain => matches(gain.when, case))
      == Int(before != after and before is :no_message)
    expect listed.size == Int(before != after and before is not :no_message)
    expect listed.all(group => group.before == before and group.after == after)
  }
}

// ## Publishing

// Each table gives every case one of the messages that the action leaves it, and the tables that it
// doesn't affect are as they were.
pub fn expect_sound(before: World, after: World, action: Action, followed: Map<Text, Text>) {
  for name, shown in after.tables {
    content = shown.content
    expect content.rows.all(
      row => row.when.all(
        (question, allowed) => allowed.all(one => after.categories_of(question).has(one))
      )
    )

    var offered = Map<List<Text>, Set<Text>>()
    if action is :edit_table(edited, wanted) and edited == name {
      for case in after.cases(wanted) { offered[wanted.answers(case)] = wanted.messages(case) }
    } else {
      earlier = before.tables.get(name) else panic("a table came from nowhere")
      if not action.bases(before).has(name) { expect shown == earlier }
      for case in before.cases(earlier.content) {
        source = action.source_of(before, case, followed.get(name))
        for later in action.cases_after(case) {
          offered.get_or_insert(content.answers(later), Set())
            .add_all(earlier.content.messages(source))
        }
      }
    }

    expect_chosen_from(offered, after, content)
  }
}

// Each case has one of the messages that were offered for it, or none if none was.
fn expect_chosen_from(offered: Map<List<Text>, Set<Text>>, world: World, content: Content) {
  for case in world.cases(content) {
    choices = offered.get(content.answers(case)) else panic("a case came from nowhere")
    now = content.messages(case)
    expect now.size == min(choices.size, 1) and choices.has_all(now)
  }
}

// The totals that were stored with a change, after its decisions, are those of what it published.
pub fn expect_totals(team: Team, id: Int, before: World, after: World, action: Action) {
  change = team.rex.get("/changes/{id}")
  for at in 0..change.int_at("tables.size") {
    name = change.text_at("tables.{at}.name")
    content = after.tables.get(name)?.content else panic("a draft wasn't published")
    expect change.int_at("tables.{at}.totals.contradictions") == 0
    expect change.int_at("tables.{at}.totals.uncovered_cases")
      == after.cases(content).count(case => content.messages(case).is_empty())
    if action is :edit_table(_, _) { continue }

    earlier = before.tables.get(name)?.content else panic("a table came from nowhere")
    expect change.int_at("tables.{at}.totals.newly_covered_cases")
      == before.cases(earlier).count(case => {
        earlier.messages(case).is_empty()
          and action.cases_after(case).any(later => not content.messages(later).is_empty())
      })
  }
}

// ## Refreshing

data Affected is Json { based_on: Int? }

// Checks the change `id`, which has replaced the stale one. Returns the kept and lost cases of all
// its tables.
pub fn expect_replaced(team: Team, stale: Waiting, id: Int, today: World) -> (Int, Int) {
  (change, drafts) = (team.rex.get("/changes/{id}"), drafts_of(team, id))
  expect change.json_at("is_stale") == "false"
  if stale.action is :edit_table(name, _) {
    (settled, draft) = (stale.drafts.values()[0], drafts.values()[0])
    for target in stale.world.targets(settled, stale.since) {
      expect Set.of(draft.questions) == Set.of(target.case.keys())
      expect draft.messages(target.case) == target.offered
    }

    expect decoded<Affected>(change.json_at("tables.0")).based_on == today.tables.get(name)?.version
    return (0, 0)
  }

  expect drafts.keys() == stale.action.bases(today).keys().sorted()
  var all_kept = 0, all_lost = 0
  for at, name in drafts.keys() {
    draft = drafts.values()[at]
    Carried { messages, kept, lost } = stale.carried(name, today)
    for (case, expected) in messages { expect draft.messages(case) == expected }
    expect change.int_at("tables.{at}.lost_cases") == lost
    all_kept += kept
    all_lost += lost
  }

  (all_kept, all_lost)
}

// ## Restoring

// Proposes to restore the version. Returns the change's id and its draft, or none if it's refused.
pub fn try_restore(team: Team, past: Past, today: World) -> (Int, Content)? {
  current = today.tables.get(past.name)?.version else panic("tables aren't deleted")
  reply = scene.restore(team.ann, past.name, past.shown.version, current)
  expect look(team) == today
  if past.shown.version != current and past.targets() is some(targets) {
    id = reply.int_at("id")
    draft = drafts_of(team, id).values()[0]
    expect draft.questions == past.shown.content.questions
    expect today.cases(draft).size == targets.size
    expect targets.all(target => draft.messages(target.case) == target.offered)
    return (id, draft)
  }

  expect reply.status() == 409 and reply.text_at("code") == "cannot_restore"
  none
}
