// Random histories of changes, checked through the API against the spec's words. Nothing here calls
// the code that it checks.
import json { Json }
import keys
import random { Rng }
import server/scenarios
import ./scene { Team, with_team }

with scenarios
with Keys, KeyChecks = scene.fake_keys()

type Case = Map<Text, Text>
data Asked is Json { name: Text, categories: List<Text> }
data Line is Json { when: Map<Text, List<Text>>, message: Text }
data Content is Json { title: Text, questions: List<Text>, rows: List<Line> }
data Version is Json { version: Int, content: Content }

// All that's published.
data World { categories: Map<Text, List<Text>>, tables: Map<Text, Version> }

type Action =
  | edit_table(Text)
  | merge(Text, List<Text>, Text)
  | split(Text, Text, List<Text>)
  | delete(Text)

fn decoded<T: Json + Owned>(text: Str) -> T {
  json.try_decode<T>(text) else panic("unexpected JSON")
}

fn look(team: Team) -> World {
  asked = decoded<List<Asked>>(team.rex.get("/questions").json_at("items"))
  var world = World { categories: Map.of(asked, one => (one.name, one.categories)), tables: Map() }
  for name in ["flu", "eyes"] {
    reply = team.rex.get("/tables/{name}")
    if reply.status() != 404 { world.tables[name] = decoded<Version>(reply.body) }
  }

  world
}

fn World.categories_of(self, question: Str) -> List<Text> {
  @categories.get(question) else panic("a table asks a question that doesn't exist")
}

fn World.cases(self, content: Content) -> List<Case> {
  var cases: List<Case> = [Map()]
  for question in content.questions {
    cases = cases.flat_map(
      case => @categories_of(question).map(answer => answered(case, question, answer))
    )
  }

  cases
}

fn answered(take case: Case, question: Str, answer: Str) -> Case {
  case[question] = answer
  case
}

fn Content.messages(self, case: Case) -> Set<Text> {
  matching = @rows.filter(
    row => row.when.all(
      (question, allowed) => case.get(question) is some(answer) and allowed.has(answer)
    )
  )
  Set.of(matching.map(row => row.message))
}

fn pick(edit rng: Rng, names: [Text]) -> Text { names[rng.below(names.size)] }

// Returns the change's id. `fresh` is a name that nothing has yet.
fn propose(team: Team, world: World, edit rng: Rng, fresh: Str) -> (Int, Action) {
  question = pick(edit rng, world.categories.keys())
  var categories = world.categories_of(question)
  rng.shuffle(edit categories)
  match rng.below(7) {
    0 | 1 if categories.size > 1 => {
      fields = ["\"categories\":{json.encode(categories[..2])}", "\"into\":\"{fresh}\""]
      (
        team.reshape(question, "merge", [fields[0], fields[1]]).int_at("id"),
        :merge(question, categories[..2], fresh),
      )
    }
    0..=3 => {
      parts: List<Text> = [fresh, categories[0]]
      fields = ["\"category\":\"{categories[0]}\"", "\"into\":{json.encode(parts)}"]
      (
        team.reshape(question, "split", [fields[0], fields[1]]).int_at("id"),
        :split(question, categories[0], parts),
      )
    }
    4 => (team.delete(question), :delete(question))
    else => {
      name = pick(edit rng, ["flu", "eyes"])
      content = json.encode(random_content(world, edit rng))
      (
        team.propose_edit(name, content, world.tables.get(name)?.version).int_at("id"),
        :edit_table(name),
      )
    }
  }
}

fn random_content(world: World, edit rng: Rng) -> Content {
  questions = world.categories.keys().filter(_ => rng.below(4) > 0)
  var rows = List<Line>()
  for _ in 0..4 {
    var when = Map<Text, List<Text>>()
    for question in questions {
      if rng.below(3) > 0 {
        when[question] = [pick(edit rng, world.categories_of(question))]
      }
    }

    rows.push(Line { when, message: pick(edit rng, ["call", "test", "visit"]) })
  }

  Content { title: "T", questions, rows }
}

// Returns the change's revision once nothing is left to settle, or none if it's stale.
fn settle_all(team: Team, id: Int) -> Int? {
  change = team.rex.get("/changes/{id}")
  if change.json_at("is_stale") == "true" { return none }

  var revision = change.int_at("revision")
  for at in 0..change.int_at("tables.size") {
    name = change.text_at("tables.{at}.name")
    loop {
      draft = team.rex.get("/changes/{id}/tables/{name}")
      if draft.int_at("contradictions.total") == 0 { break }
      expect team.publish(id, revision).text_at("code") == "contradictions"
      decision = json.object()
        .int("revision", revision)
        .text("table_name", name)
        .put("rows", decoded<List<Int>>(draft.json_at("contradictions.items.0.rows")))
        .text("message", draft.text_at("contradictions.items.0.messages.0"))
      revision = team.rex.post("/changes/{id}/decisions", decision.finish()).int_at("revision")
    }
  }

  revision
}

fn Action.cases_after(self, case: Case) -> List<Case> {
  match self {
    :merge(question, merged, into) if case.get(question) is some(answer) and merged.has(answer) => [
      answered(case, question, into),
    ]
    :split(question, whole, parts) if case.get(question) == some(whole) =>
      parts.map(part => answered(case, question, part))
    else => [case]
  }
}

fn expect_sound(before: World, after: World, action: Action) {
  for name, shown in after.tables {
    content = shown.content
    expect after.cases(content).all(case => content.messages(case).size <= 1)
    expect content.rows.all(
      row => row.when.all(
        (question, allowed) => allowed.all(one => after.categories_of(question).has(one))
      )
    )
    if action == :edit_table(name) { continue }

    // A case that had a message still has one, and after a split it's exactly as it was.
    earlier = before.tables.get(name)?.content else panic("a table came from nowhere")
    for case in before.cases(earlier) {
      was = earlier.messages(case)
      for now in action.cases_after(case).map(later => content.messages(later)) {
        if action is :split(_, _, _) | :edit_table(_) {
          expect now == was
        } else {
          expect now.size >= was.size
        }
      }
    }
  }
}

test "whatever is proposed and in whatever order, what's published keeps the rules" {
  set_time_limit(120s)
  seed = each(0..4)
  with_team(team => {
    var rng = random.new(u64(seed)), open = List<(Int, Action)>(), published = 0
    team.add_question("risk", ["low", "high"])
    for step in 0..30 {
      before = look(team)
      open.push(propose(team, before, edit rng, "n{step}"))
      if rng.below(4) == 0 { continue }  // Changes pile up, so some go stale.

      (id, action) = open.remove(rng.below(open.size))
      revision = settle_all(team, id)
      expect look(team) == before
      expect team.publish(id, revision else 1).status() == if revision is none { 409 } else { 200 }
      expect_sound(before, look(team), if revision is none { :edit_table("") } else { action })
      if revision is none { continue }

      published += 1
      if action is :delete(question) { team.add_question(question, ["x", "y", "z"]) }
    }

    expect published >= 8
  })
}
