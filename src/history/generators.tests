// Picks what happens next in a random history.
import random { Rng }
import ./model { Action, Content, Line, When, World }

pub const table_names: List<Text> = ["flu", "eyes"]

fn pick(edit rng: Rng, names: [Text]) -> Text { names[rng.below(names.size)] }

fn any_content(world: World, edit rng: Rng) -> Content {
  questions = world.categories.keys().filter(_ => rng.below(4) > 0)
  var rows = List<Line>()
  for _ in 0..4 {
    var when: When = Map()
    for question in questions {
      if rng.below(3) > 0 {
        when[question] = [pick(edit rng, world.categories_of(question))]
      }
    }

    rows.push(Line { when, message: pick(edit rng, ["call", "test", "visit"]) })
  }

  Content { title: "T", questions, rows }
}

pub fn any_edit(name: Str, world: World, edit rng: Rng) -> Action {
  :edit_table(name, any_content(world, edit rng))
}

// It leaves nobody out, so no reshaping keeps it from being refreshed.
pub fn edit_for_everyone(name: Str, world: World, edit rng: Rng) -> Action {
  var content = any_content(world, edit rng)
  content.rows.push(Line { when: Map(), message: "call" })
  :edit_table(name, content)
}

// `fresh` is a name that no category has.
pub fn any_action(world: World, edit rng: Rng, fresh: Str) -> Action {
  question = pick(edit rng, world.categories.keys())
  var categories = world.categories_of(question)
  rng.shuffle(edit categories)
  match rng.below(7) {
    0 | 1 if categories.size > 1 => :merge(question, categories[..2], fresh)
    0..=3 => :split(question, categories[0], [fresh, categories[0]])
    4 => :delete(question)
    else => any_edit(pick(edit rng, table_names), world, edit rng)
  }
}

// It adds each table first. After that it often alters just one row, and it uses old names again.
pub fn similar_action(world: World, edit rng: Rng) -> Action {
  if table_names.first_where(name => not world.tables.has(name)) is some(missing) {
    return any_edit(missing, world, edit rng)
  }

  if rng.below(3) == 0 {
    name = pick(edit rng, world.tables.keys())
    var content = world.content(name)
    rng.shuffle(edit content.questions)
    if not content.rows.is_empty() { content.rows[rng.below(content.rows.size)].message = "scan" }
    return :edit_table(name, content)
  }

  used = world.categories.values().flat_map(names => names)
  free = List.filled_by(40, n => "n{n}").filter(name => not used.has(name))
  any_action(world, edit rng, pick(edit rng, free[..4]))
}

// It's one of so few that the question "age" is often put back as it was.
pub fn to_and_fro_action(world: World, edit rng: Rng) -> Action {
  (whole, parts): (Text, List<Text>) = if rng.below(4) == 0 {
    ("child", ["infant", "child"])
  } else {
    ("grown", ["adult", "senior"])
  }

  match rng.below(7) {
    0..=3 if world.categories_of("age").has(parts[0]) => :merge("age", parts, whole)
    0..=3 => :split("age", whole, parts)
    4 => :delete("age")
    else => {
      // A table that asks the question gets a new version from each reshaping, which no build
      // missed.
      name = pick(edit rng, table_names)
      if world.tables.get(name) is some(shown) and shown.content.questions.has("age") {
        :edit_table(name, Content { title: "T", questions: [], rows: [] })
      } else {
        any_edit(name, world, edit rng)
      }
    }
  }
}

// Picks a category to follow for most of the tables that have one.
pub fn any_follows(action: Action, world: World, edit rng: Rng) -> Map<Text, Text> {
  joined = action.joined(world)
  var followed = Map<Text, Text>()
  for name, _ in action.bases(world) {
    if not joined.is_empty() and rng.below(3) > 0 { followed[name] = pick(edit rng, joined) }
  }

  followed
}
