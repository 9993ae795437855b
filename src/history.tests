// Random histories of changes, checked through the API against the spec's words. Nothing here calls
// the code that it checks.
import json { Json }
import keys
import random { Rng }
import server/scenarios
import ./scene { Team, with_team }

with scenarios
with Keys, KeyChecks = scene.fake_keys()

type Case = Map<Text, Text>
data Asked is Json { name: Text, categories: List<Text> }
data Line is Json { when: Map<Text, List<Text>>, message: Text }
data Content is Json { title: Text, questions: List<Text>, rows: List<Line> }
data Version is Json { version: Int, content: Content }

// All that's published.
data World { categories: Map<Text, List<Text>>, tables: Map<Text, Version> }

type Action =
  | edit_table(Text, Content)
  | merge(Text, List<Text>, Text)
  | split(Text, Text, List<Text>)
  | delete(Text)

fn decoded<T: Json + Owned>(text: Str) -> T {
  json.try_decode<T>(text) else panic("unexpected JSON")
}

fn look(team: Team) -> World {
  asked = decoded<List<Asked>>(team.rex.get("/questions").json_at("items"))
  var world = World { categories: Map.of(asked, one => (one.name, one.categories)), tables: Map() }
  for name in ["flu", "eyes"] {
    reply = team.rex.get("/tables/{name}")
    if reply.status() != 404 { world.tables[name] = decoded<Version>(reply.body) }
  }

  world
}

fn World.categories_of(self, question: Str) -> List<Text> {
  @categories.get(question) else panic("a table asks a question that doesn't exist")
}

fn World.cases(self, content: Content) -> List<Case> {
  var cases: List<Case> = [Map()]
  for question in content.questions {
    cases = cases.flat_map(
      case => @categories_of(question).map(answer => answered(case, question, answer))
    )
  }

  cases
}

fn answered(take case: Case, question: Str, answer: Str) -> Case {
  case[question] = answer
  case
}

fn matches(when: Map<Text, List<Text>>, case: Case) -> Bool {
  when.all((question, allowed) => case.get(question) is some(answer) and allowed.has(answer))
}

fn Content.messages(self, case: Case) -> Set<Text> {
  Set.of(@rows.filter(row => matches(row.when, case)).map(row => row.message))
}

fn pick(edit rng: Rng, names: [Text]) -> Text { names[rng.below(names.size)] }

// Returns the change's id. `fresh` is a name that nothing has yet.
fn propose(team: Team, world: World, edit rng: Rng, fresh: Str) -> (Int, Action) {
  question = pick(edit rng, world.categories.keys())
  var categories = world.categories_of(question)
  rng.shuffle(edit categories)
  match rng.below(7) {
    0 | 1 if categories.size > 1 =>
      (team.merge(question, categories[..2], fresh), :merge(question, categories[..2], fresh))
    0..=3 => {
      parts: List<Text> = [fresh, categories[0]]
      (team.split(question, categories[0], parts), :split(question, categories[0], parts))
    }
    4 => (team.delete(question), :delete(question))
    else => {
      name = pick(edit rng, ["flu", "eyes"])
      content = random_content(world, edit rng)
      (
        team.propose_edit(name, json.encode(content), world.tables.get(name)?.version).int_at("id"),
        :edit_table(name, content),
      )
    }
  }
}

fn random_content(world: World, edit rng: Rng) -> Content {
  questions = world.categories.keys().filter(_ => rng.below(4) > 0)
  var rows = List<Line>()
  for _ in 0..4 {
    var when = Map<Text, List<Text>>()
    for question in questions {
      if rng.below(3) > 0 {
        when[question] = [pick(edit rng, world.categories_of(question))]
      }
    }

    rows.push(Line { when, message: pick(edit rng, ["call", "test", "visit"]) })
  }

  Content { title: "T", questions, rows }
}

// Returns the change's revision once nothing is left to settle. Then it follows a category in each
// table that `followed` has one for.
fn settle_all(team: Team, id: Int, world: World, action: Action, followed: Map<Text, Text>) -> Int {
  change = team.rex.get("/changes/{id}")
  var revision = change.int_at("revision")
  for at in 0..change.int_at("tables.size") {
    name = change.text_at("tables.{at}.name")
    loop {
      draft = team.rex.get("/changes/{id}/tables/{name}")
      expect_changes_listed(team, id, at, world, action)
      if draft.int_at("contradictions.total") == 0 { break }
      expect team.publish(id, revision).text_at("code") == "contradictions"
      decision = json.object()
        .int("revision", revision)
        .text("table_name", name)
        .put("rows", decoded<List<Int>>(draft.json_at("contradictions.items.0.rows")))
        .text("message", draft.text_at("contradictions.items.0.messages.0"))
      revision = team.rex.post("/changes/{id}/decisions", decision.finish()).int_at("revision")
    }

    if followed.get(name) is some(category) {
      revision = scene.follow(team.ann, id, name, category, revision).int_at("revision")
      expect_changes_listed(team, id, at, world, action)
    }
  }

  revision
}

fn Action.cases_after(self, case: Case) -> List<Case> {
  match self {
    :merge(question, merged, into) if case.get(question) is some(answer) and merged.has(answer) => [
      answered(case, question, into),
    ]
    :split(question, whole, parts) if case.get(question) == some(whole) =>
      parts.map(part => answered(case, question, part))
    else => [case]
  }
}

// The categories that it merges or deletes.
fn Action.joined(self, world: World) -> List<Text> {
  match self {
    :merge(_, merged, _) => merged
    :delete(question) => world.categories_of(question)
    :split(_, _, _) | :edit_table(_, _) => []
  }
}

// Picks a category to follow for most of the tables that have one.
fn Action.pick_followed(self, world: World, edit rng: Rng) -> Map<Text, Text> {
  joined = @joined(world)
  var followed = Map<Text, Text>()
  for name, _ in @bases(world) {
    if not joined.is_empty() and rng.below(3) > 0 { followed[name] = pick(edit rng, joined) }
  }

  followed
}

// Whose published outcome this case gets, if a category is followed.
fn Action.source_of(self, world: World, case: Case, followed: Text?) -> Case {
  if followed is some(category)
      and @question() is some(question)
      and case.get(question) is some(answer)
      and @joined(world).has(answer) {
    return answered(case, question, category)
  }

  case
}

type Outcome = no_message | message(Text) | mixed
Outcome is Json

data Gain is Json { when: Map<Text, List<Text>> }
data Changed is Json { when: Map<Text, List<Text>>, cases: Int, before: Outcome, after: Outcome }

// A question that the cases don't answer could have any answer.
fn World.outcome(self, content: Content, take cases: List<Case>) -> Outcome {
  for question in content.questions {
    if cases[0].has(question) { continue }
    cases = cases.flat_map(
      case => @categories_of(question).map(answer => answered(case, question, answer))
    )
  }

  messages = content.messages(cases[0])
  if messages.size > 1 or cases.any(case => content.messages(case) != messages) { return :mixed }
  :message(messages.keys().first() else return :no_message)
}

// The review of the change's table `at` lists each case whose outcome changes, once, and no other.
fn expect_changes_listed(team: Team, id: Int, at: Int, world: World, action: Action) {
  change = team.rex.get("/changes/{id}")
  name = change.text_at("tables.{at}.name")
  review = team.rex.get("/changes/{id}/tables/{name}")
  draft = decoded<Content>(review.json_at("after"))
  gains = decoded<List<Gain>>(review.json_at("newly_covered.items"))
  groups = decoded<List<Changed>>(review.json_at("changed_outcomes.items"))
  expect change.int_at("tables.{at}.totals.changed_cases") == groups.sum(group => group.cases)

  published = world.tables.get(name)?.content else {
    expect gains.is_empty() and groups.is_empty()
    return
  }

  cases = world.cases(published)
  expect groups.all(group => group.cases == cases.count(case => matches(group.when, case)))
  for case in cases {
    (before, after) =
      (world.outcome(published, [case]), world.outcome(draft, action.cases_after(case)))
    listed = groups.filter(group => matches(group.when, case))
    expect gains.count(gain => matches(gain.when, case))
      == Int(before != after and before is :no_message)
    expect listed.size == Int(before != after and before is not :no_message)
    expect listed.all(group => group.before == before and group.after == after)
  }
}

fn Action.question(self) -> Text? {
  match self {
    :merge(question, _, _) | :split(question, _, _) | :delete(question) => question
    :edit_table(_, _) => none
  }
}

// The version of each table that it affects.
fn Action.bases(self, world: World) -> Map<Text, Int> {
  var versions = Map<Text, Int>()
  for name, shown in world.tables {
    is_affected = match self {
      :edit_table(edited, _) => edited == name
      else => shown.content.questions.any(question => @question() == some(question))
    }

    if is_affected { versions[name] = shown.version }
  }

  versions
}

// By NOTES.md's words.
fn Action.is_made_stale(self, before: World, after: World) -> Bool {
  relied_on: List<Text> = match self {
    :edit_table(_, content) => content.questions
    :merge(question, _, _) | :split(question, _, _) | :delete(question) => [question]
  }

  @bases(before) != @bases(after)
    or relied_on.any(question => before.categories.get(question) != after.categories.get(question))
}

// A case's answers to just this table's questions.
fn Content.answers(self, case: Case) -> List<Text> {
  @questions.map(question => case.get(question) else panic("every question is answered"))
}

// Each case has one of the messages that were offered for it, or none if none was.
fn expect_chosen_from(offered: Map<List<Text>, Set<Text>>, world: World, content: Content) {
  for case in world.cases(content) {
    choices = offered.get(content.answers(case)) else panic("a case came from nowhere")
    now = content.messages(case)
    expect now.size == min(choices.size, 1) and choices.has_all(now)
  }
}

fn expect_sound(before: World, after: World, action: Action, followed: Map<Text, Text>) {
  for name, shown in after.tables {
    content = shown.content
    expect content.rows.all(
      row => row.when.all(
        (question, allowed) => allowed.all(one => after.categories_of(question).has(one))
      )
    )

    var offered = Map<List<Text>, Set<Text>>()
    if action is :edit_table(edited, wanted) and edited == name {
      for case in after.cases(wanted) { offered[wanted.answers(case)] = wanted.messages(case) }
    } else {
      earlier = before.tables.get(name) else panic("a table came from nowhere")
      if not action.bases(before).has(name) { expect shown == earlier }
      for case in before.cases(earlier.content) {
        source = action.source_of(before, case, followed.get(name))
        for later in action.cases_after(case) {
          offered.get_or_insert(content.answers(later), Set())
            .add_all(earlier.content.messages(source))
        }
      }
    }

    expect_chosen_from(offered, after, content)
  }
}

// The totals that were stored with a change, after its decisions, are those of what it published.
fn expect_totals(team: Team, id: Int, before: World, after: World, action: Action) {
  change = team.rex.get("/changes/{id}")
  for at in 0..change.int_at("tables.size") {
    name = change.text_at("tables.{at}.name")
    content = after.tables.get(name)?.content else panic("a draft wasn't published")
    expect change.int_at("tables.{at}.totals.contradictions") == 0
    expect change.int_at("tables.{at}.totals.uncovered_cases")
      == after.cases(content).count(case => content.messages(case).is_empty())
    if action is :edit_table(_, _) { continue }

    earlier = before.tables.get(name)?.content else panic("a table came from nowhere")
    expect change.int_at("tables.{at}.totals.newly_covered_cases")
      == before.cases(earlier).count(case => {
        earlier.messages(case).is_empty()
          and action.cases_after(case).any(later => not content.messages(later).is_empty())
      })
  }
}

data Open { id: Int, action: Action, is_stale: Bool = false }

test "whatever is proposed and in whatever order, what's published keeps the rules" {
  set_time_limit(120s)
  (seed, has_tables) = (each(0..4), each(false, true))
  with_team(team => {
    var rng = random.new(u64(seed)), open = List<Open>(), published = 0, follows = 0
    team.add_question("risk", ["low", "high"])
    if has_tables {
      for name in ["flu", "eyes"] {
        world = look(team)
        content = random_content(world, edit rng)
        id = team.propose_edit(name, json.encode(content)).int_at("id")
        revision = settle_all(team, id, world, :edit_table(name, content), Map())
        team.expect_published(id, revision)
      }
    }

    for step in 0..30 {
      before = look(team)
      (id, action) = propose(team, before, edit rng, "n{step}")
      open.push(Open { id, action })
      if rng.below(4) == 0 { continue }  // Changes pile up, so some go stale.

      next = open.remove(rng.below(open.size))
      expect team.rex.get("/changes/{next.id}").json_at("is_stale") == "{next.is_stale}"
      if next.is_stale {
        expect team.publish(next.id).text_at("code") == "stale" and look(team) == before
        continue
      }

      followed = next.action.pick_followed(before, edit rng)
      revision = settle_all(team, next.id, before, next.action, followed)
      expect look(team) == before
      expect next.action is not :split(_, _, _) or revision == 1
      team.expect_published(next.id, revision)
      after = look(team)
      expect_sound(before, after, next.action, followed)
      expect_totals(team, next.id, before, after, next.action)
      for edit other in open {
        if other.action.is_made_stale(before, after) { other.is_stale = true }
      }

      published += 1
      follows += followed.size
      if next.action is :delete(question) { team.add_question(question, ["x", "y", "z"]) }
    }

    expect published >= 8

    // With none to start from, a history may never get a table.
    expect follows > 0 or not has_tables
  })
}

// ## Refreshing

// What the model remembers of a proposal, and of all that has been published since.
data Waiting {
  id: Int,
  action: Action,
  world: World,  // as it was then
  drafts: Map<Text, Content>,
  is_stale: Bool = false,
  since: List<Action> = [],

  // By question and category. One that has no entry stands for itself.
  origins: Map<(Text, Text), Text?> = Map(),
  partly_merged: Set<(Text, Text)> = Set(),

  // These are tables that have gained or lost a question, and those with somebody's work in them.
  regrouped: Set<Text> = Set(),
  written: Set<Text> = Set(),
}

fn drafts_of(team: Team, id: Int) -> Map<Text, Content> {
  change = team.rex.get("/changes/{id}")
  names = List.filled_by(change.int_at("tables.size"), at => change.text_at("tables.{at}.name"))
  var drafts = Map<Text, Content>()
  for name in names {
    drafts[name] = decoded<Content>(team.rex.get("/changes/{id}/tables/{name}").json_at("after"))
  }

  drafts
}

fn World.content(self, name: Str) -> Content {
  @tables.get(name)?.content else panic("no such table")
}

// Like `cases_after`, but a deleted question's answer is gone.
fn Action.moved(self, take case: Case) -> List<Case> {
  if self is :delete(question) { case.retain((other, _) => other != question) }
  @cases_after(case)
}

// A case of a draft, with the published cases that lead to it and all of their messages.
data Target { case: Case, sources: List<Case> = [], offered: Set<Text> = Set() }

fn World.targets(self, content: Content, actions: [Action]) -> List<Target> {
  var targets = Map<List<(Text, Text)>, Target>()
  for source in @cases(content) {
    var cases: List<Case> = [source]
    for action in actions { cases = cases.flat_map(case => action.moved(case)) }
    for case in cases {
      key = case.map((question, answer) => (copy question, copy answer)).sorted()
      edit target = targets.get_or_insert(key, Target { case })
      target.sources.push(source)
      target.offered.add_all(content.messages(source))
    }
  }

  targets.values()
}

fn Waiting.origin(self, question: Text, category: Text) -> Text? {
  @origins.get((question, category)) else some(category)
}

fn Waiting.note(edit self, action: Action, before: World, after: World) {
  if @action.is_made_stale(before, after) { @is_stale = true }
  @since.push(action)
  match action {
    :merge(question, merged, into) => {
      for category in merged {
        if @origin(question, category) is some(origin) { @partly_merged.add((question, origin)) }
      }

      @origins[(question, into)] = none
    }
    :split(question, whole, parts) => {
      origin = @origin(question, whole)
      for part in parts { @origins[(question, part)] = origin }
    }
    :edit_table(name, _) => @written.add(name)
    :delete(_) => {}
  }

  for name, _ in action.bases(before) {
    (was, now) = (before.content(name), after.content(name))
    if Set.of(was.questions) != Set.of(now.questions) { @regrouped.add(name) }
    if before.targets(was, [action]).any(target => now.messages(target.case) != target.offered) {
      @written.add(name)
    }
  }
}

fn Action.taken(self) -> List<Text> {
  match self {
    :merge(_, merged, _) => merged
    :split(_, whole, _) => [whole]
    :delete(_) | :edit_table(_, _) => []
  }
}

fn Action.made(self) -> List<Text> {
  match self {
    :merge(_, _, into) => [into]
    :split(_, _, parts) => parts
    :delete(_) | :edit_table(_, _) => []
  }
}

fn Waiting.can_refresh(self, today: World) -> Bool {
  if @action is :edit_table(name, _) {
    settled = @drafts.values()[0]
    return not @written.has(name) and @world.targets(settled, @since).all(target => {
      target.offered.is_empty()
        or target.sources.all(source => not settled.messages(source).is_empty())
    })
  }

  question = @action.question() else panic("a reshaping has a question")
  rivals = @since.filter(later => later.question() == some(question))
  if @action is :delete(_) { return rivals.is_empty() }

  taken = @action.taken()
  rivals.all(later => later is not :delete(_) and not later.taken().any(name => taken.has(name)))
    and @action.made().all(name => taken.has(name) or not today.categories_of(question).has(name))
}

// Whether it's a category that the change itself puts in its drafts.
fn Waiting.drafted(self, question: Text, category: Text) -> Bool {
  @action.question() == some(question) and @action.made().has(category)
}

fn Waiting.earlier_case(self, case: Case, is_in_draft: Bool) -> Case? {
  var earlier = copy case
  for question, answer in case {
    if is_in_draft and @drafted(question, answer) { continue }
    earlier[question] = try @origin(question, answer)
  }

  earlier
}

// Checks a reshaping's new draft of one table. Returns how many of the old draft's altered cases
// are kept, and how many are lost.
fn Waiting.expect_carried(self, name: Text, today: World, draft: Content) -> (Int, Int) {
  is_afresh = not @drafts.has(name) or @regrouped.has(name)
  var touched = List<Case?>()
  for target in today.targets(today.content(name), [@action]) {
    earlier = @earlier_case(target.case, true)
    is_untouched = not is_afresh and target.sources.all(source => {
      @earlier_case(source, false) is some(was)
        and @world.content(name).messages(was) == today.content(name).messages(source)
    })

    if is_untouched and earlier is some(was) and @drafts.get(name) is some(settled) {
      expect draft.messages(target.case) == settled.messages(was)
    } else {
      expect draft.messages(target.case) == target.offered
      touched.push(earlier)
    }
  }

  settled = @drafts.get(name) else return (0, 0)
  altered = @world.targets(@world.content(name), [@action])
    .filter(target => settled.messages(target.case) != target.offered)
  lost = altered.count(target => {
    is_afresh
      or touched.has(some(target.case))
      or target.case.any((question, answer) => @partly_merged.has((question, answer)))
  })

  (altered.size - lost, lost)
}

data Affected is Json { based_on: Int? }

// Checks the change that replaced this one, and returns the kept and lost cases of all its tables.
fn Waiting.expect_refreshed(self, team: Team, id: Int, today: World) -> (Int, Int) {
  (change, drafts) = (team.rex.get("/changes/{id}"), drafts_of(team, id))
  expect change.json_at("is_stale") == "false"
  if @action is :edit_table(name, _) {
    (settled, draft) = (@drafts.values()[0], drafts.values()[0])
    for target in @world.targets(settled, @since) {
      expect Set.of(draft.questions) == Set.of(target.case.keys())
      expect draft.messages(target.case) == target.offered
    }

    expect decoded<Affected>(change.json_at("tables.0")).based_on == today.tables.get(name)?.version
    return (0, 0)
  }

  expect drafts.keys() == @action.bases(today).keys().sorted()
  var all_kept = 0, all_lost = 0
  for at, name in drafts.keys() {
    (kept, lost) = @expect_carried(name, today, drafts.values()[at])
    expect change.int_at("tables.{at}.lost_cases") == lost
    all_kept += kept
    all_lost += lost
  }

  (all_kept, all_lost)
}

// Like `propose`, but it often alters just one row of a table, and it uses old names again.
fn propose_similar(team: Team, world: World, edit rng: Rng) -> (Int, Action) {
  if rng.below(3) == 0 {
    name = pick(edit rng, world.tables.keys())
    var content = world.content(name)
    rng.shuffle(edit content.questions)
    if not content.rows.is_empty() { content.rows[rng.below(content.rows.size)].message = "scan" }
    id = team.propose_edit(name, json.encode(content), world.tables.get(name)?.version).int_at("id")
    return (id, :edit_table(name, content))
  }

  used = world.categories.values().flat_map(names => names)
  free = List.filled_by(40, n => "n{n}").filter(name => not used.has(name))
  propose(team, world, edit rng, pick(edit rng, free[..4]))
}

fn settle_randomly(team: Team, id: Int, world: World, action: Action, edit rng: Rng) -> Int {
  settle_all(team, id, world, action, action.pick_followed(world, edit rng))
}

// A new table that leaves nobody out, so no reshaping holds it back. It's refreshed at every step.
fn edit_for_everyone(team: Team, seed: Int) -> Waiting {
  world = look(team)
  var rng = random.new(u64(seed)), content = random_content(world, edit rng)
  content.rows.push(Line { when: Map(), message: "call" })
  id = team.propose_edit("bone", json.encode(content)).int_at("id")
  Waiting { id, action: :edit_table("bone", content), world, drafts: drafts_of(team, id) }
}

test "a refresh carries over just what the ticket's words say, whatever has been published" {
  set_time_limit(120s)
  seed = each(0..4)
  with_team(team => {
    var rng = random.new(u64(seed)), waiting = List<Waiting>()
    var kept = 0, lost = 0, refused = 0, edits = 0
    team.add_question("risk", ["low", "mid", "high"])
    waiting.push(edit_for_everyone(team, seed))
    for step in 0..40 {
      before = look(team)
      (id, action) = if step < 2 {
        (name, content) = (["flu", "eyes"][step], random_content(before, edit rng))
        (
          team.propose_edit(name, json.encode(content)).int_at("id"),
          Action.edit_table(name, content),
        )
      } else {
        propose_similar(team, before, edit rng)
      }

      if step >= 2 and rng.below(2) == 0 {
        if rng.below(4) > 0 { _ = settle_randomly(team, id, before, action, edit rng) }
        waiting.push(Waiting { id, action, world: before, drafts: drafts_of(team, id) })
        continue
      }

      team.expect_published(id, settle_randomly(team, id, before, action, edit rng))
      after = look(team)
      for edit one in waiting { one.note(action, before, after) }
      if action is :delete(question) { team.add_question(question, before.categories_of(question)) }
      today = look(team)

      for one in replace(edit waiting, []) {
        if one.action is not :edit_table("bone", _) and rng.below(2) == 0 {
          waiting.push(one)
          continue
        }

        reply =
          scene.refresh(team.ann, one.id, team.rex.get("/changes/{one.id}").int_at("revision"))
        if not one.is_stale {
          expect reply.text_at("code") == "not_stale"
          waiting.push(one)
        } else if not one.can_refresh(today) {
          expect reply.text_at("code") == "cannot_refresh"
          refused += 1
        } else {
          new_id = reply.int_at("id")
          counts = one.expect_refreshed(team, new_id, today)
          kept += counts.0
          lost += counts.1
          edits += Int(one.action is :edit_table(_, _))
          drafts = drafts_of(team, new_id)
          repeated = if one.action is :edit_table(name, _) {
            Action.edit_table(name, drafts.values()[0])
          } else {
            one.action
          }

          waiting.push(Waiting { id: new_id, action: repeated, world: today, drafts })
        }
      }
    }

    expect kept > 0 and lost > 0 and refused > 0 and edits > 0
  })
}

// ## Restoring

// A version that was published, with all that has been published since.
data Past { name: Text, shown: Version, world: World, since: List<Action> = [] }

// Returns what each of today's cases has to get, or none if the version can't be brought back.
fn Past.targets(self) -> List<Target>? {
  content = @shown.content
  if @since.any(later => later is :delete(question) and content.questions.has(question)) {
    return none
  }

  targets = @world.targets(content, @since)
  is_same_for_all =
    targets.all(target => target.sources.all(source => content.messages(source) == target.offered))
  if is_same_for_all { targets } else { none }
}

// Returns the restore's id and its draft, or none if it's refused.
fn Past.expect_restored(self, team: Team, today: World) -> (Int, Content)? {
  current = today.tables.get(@name)?.version else panic("tables aren't deleted")
  reply = scene.restore(team.ann, @name, @shown.version, current)
  expect look(team) == today
  if @shown.version != current and @targets() is some(targets) {
    id = reply.int_at("id")
    draft = drafts_of(team, id).values()[0]
    expect draft.questions == @shown.content.questions and today.cases(draft).size == targets.size
    expect targets.all(target => draft.messages(target.case) == target.offered)
    return (id, draft)
  }

  expect reply.status() == 409 and reply.text_at("code") == "cannot_restore"
  none
}

test "a restore gives everyone what its version gave them, and is only refused if it can't" {
  set_time_limit(120s)
  seed = each(0..4)
  with_team(team => {
    var rng = random.new(u64(seed)), history = List<Past>(), rewritten = 0, refused = 0
    team.add_question("risk", ["low", "mid", "high"])
    for step in 0..24 {
      before = look(team)
      var restored: (Int, Action)? = none
      for past in history {
        if rng.below(history.size) >= 4 { continue }
        if past.expect_restored(team, before) is some((id, draft)) {
          restored = (id, :edit_table(past.name, draft))
          rewritten += Int(draft != past.shown.content)
        } else {
          refused += Int(before.tables.get(past.name) != some(past.shown))
        }
      }

      (id, action) = if step < 2 {
        (name, content) = (["flu", "eyes"][step], random_content(before, edit rng))
        (
          team.propose_edit(name, json.encode(content)).int_at("id"),
          Action.edit_table(name, content),
        )
      } else if restored is some(proposal) and rng.below(4) == 0 {
        proposal
      } else {
        propose_similar(team, before, edit rng)
      }

      team.expect_published(id, settle_randomly(team, id, before, action, edit rng))
      after = look(team)
      for edit past in history { past.since.push(action) }
      for name, shown in after.tables {
        if before.tables.get(name) == some(shown) { continue }
        expect shown.version == (before.tables.get(name)?.version else 0) + 1
        history.push(Past { name, shown, world: after })
      }

      if action is :delete(question) { team.add_question(question, before.categories_of(question)) }
    }

    expect rewritten > 0 and refused > 0
  })
}

// ## Histories that the first build began

// Like `propose`, but of so few things that the question is often put back as it was.
fn propose_to_and_fro(team: Team, world: World, edit rng: Rng) -> (Int, Action) {
  categories = world.categories_of("age")
  (whole, parts): (Text, List<Text>) = if rng.below(4) == 0 {
    ("child", ["infant", "child"])
  } else {
    ("grown", ["adult", "senior"])
  }

  match rng.below(7) {
    0..=3 if categories.has(parts[0]) =>
      (team.merge("age", parts, whole), :merge("age", parts, whole))
    0..=3 => (team.split("age", whole, parts), :split("age", whole, parts))
    4 => (team.delete("age"), :delete("age"))
    else => {
      // A table that asks the question gets a new version from each reshaping, which no build
      // missed.
      name = pick(edit rng, ["flu", "eyes"])
      content = if world.tables.get(name) is some(shown) and shown.content.questions.has("age") {
        Content { title: "T", questions: [], rows: [] }
      } else {
        random_content(world, edit rng)
      }

      id = team.propose_edit(name, json.encode(content), world.tables.get(name)?.version)
        .int_at("id")
      (id, :edit_table(name, content))
    }
  }
}

// What's still open, each table's versions, and how many stale changes were published.
data Upgraded { waiting: List<Waiting> = [], versions: List<Past> = [], revived: Int = 0 }

// The first build publishes whatever looks current, and today's takes over near the end.
fn upgraded_history(team: Team, seed: Int) -> Upgraded {
  var rng = random.new(u64(seed)), made = Upgraded {}
  for step in 0..50 {
    before = look(team)
    (id, action) = propose_to_and_fro(team, before, edit rng)
    _ = settle_all(team, id, before, action, Map())
    made.waiting.push(Waiting { id, action, world: before, drafts: drafts_of(team, id) })
    if rng.below(3) == 0 { continue }

    is_first_build = step < 44
    rng.shuffle(edit made.waiting)
    if rng.below(2) == 0 { made.waiting.sort_by(one => not one.is_stale) }
    at = made.waiting.find_where(one => {
      if is_first_build {
        not one.action.is_made_stale(one.world, before)
      } else {
        not one.is_stale
      }
    }) else panic("the newest change is current")

    next = made.waiting.remove(at)
    if is_first_build {
      scene.publish_on_first_build(next.id)
    } else {
      expect team.publish(next.id, team.rex.get("/changes/{next.id}").int_at("revision")).status()
        == 200
    }

    after = look(team)
    for edit one in made.waiting { one.note(next.action, before, after) }
    for edit past in made.versions { past.since.push(next.action) }
    for name, shown in after.tables {
      if before.tables.get(name) != some(shown) {
        made.versions.push(Past { name, shown, world: after })
      }
    }

    made.revived += Int(next.is_stale)
    if next.action is :delete(question) {
      team.add_question(question, before.categories_of(question))
    }
  }

  made
}

test "whichever build published what, staleness, refreshes and restores go by just what came after" {
  set_time_limit(120s)
  seed = each(0..6)
  with_team(team => {
    made = upgraded_history(team, seed)
    today = look(team)
    for one in made.waiting {
      change = team.rex.get("/changes/{one.id}")
      expect change.json_at("is_stale") == "{one.is_stale}"
      if not one.is_stale { continue }

      reply = scene.refresh(team.ann, one.id, change.int_at("revision"))
      if one.can_refresh(today) {
        _ = one.expect_refreshed(team, reply.int_at("id"), today)
      } else {
        expect reply.text_at("code") == "cannot_refresh"
      }
    }

    for past in made.versions { _ = past.expect_restored(team, today) }
    expect made.revived > 0
  })
}
