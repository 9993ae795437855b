// A slow, plain model of the service, which goes through every case by its names. It's written from
// SPEC.md, README.md and NOTES.md, and must import nothing from the program, or one slip could
// change both.
import json { Json }

// ## What's published

// The answer to each question.
pub type Case = Map<Text, Text>
pub type When = Map<Text, List<Text>>
pub data Line is Json { when: When, message: Text }
pub data Content is Json { title: Text, questions: List<Text>, rows: List<Line> }
pub data Version is Json { version: Int, content: Content }

// Each question's categories, and each table's latest version.
pub data World { categories: Map<Text, List<Text>>, tables: Map<Text, Version> }

pub type Outcome = no_message | message(Text) | mixed
pub Outcome is Json

fn answered(take case: Case, question: Str, answer: Str) -> Case {
  case[question] = answer
  case
}

pub fn matches(when: When, case: Case) -> Bool {
  when.all((question, allowed) => case.get(question) is some(answer) and allowed.has(answer))
}

pub fn Content.messages(self, case: Case) -> Set<Text> {
  Set.of(@rows.filter(row => matches(row.when, case)).map(row => row.message))
}

// A case's answers to just this table's questions.
pub fn Content.answers(self, case: Case) -> List<Text> {
  @questions.map(question => case.get(question) else panic("every question is answered"))
}

pub fn World.categories_of(self, question: Str) -> List<Text> {
  @categories.get(question) else panic("a table asks a question that doesn't exist")
}

pub fn World.content(self, name: Str) -> Content {
  @tables.get(name)?.content else panic("no such table")
}

pub fn World.cases(self, content: Content) -> List<Case> { @completed([Map()], content) }

// The cases, with every answer to each of the table's questions that they don't answer.
fn World.completed(self, take cases: List<Case>, content: Content) -> List<Case> {
  for question in content.questions {
    if cases[0].has(question) { continue }
    cases = cases.flat_map(
      case => @categories_of(question).map(answer => answered(case, question, answer))
    )
  }

  cases
}

// What the table gives someone who could be in any of these cases.
pub fn World.outcome(self, content: Content, possible: List<Case>) -> Outcome {
  cases = @completed(possible, content)
  messages = content.messages(cases[0])
  if messages.size > 1 or cases.any(case => content.messages(case) != messages) { return :mixed }
  :message(messages.keys().first() else return :no_message)
}

// ## What a change does

// A merge has a question, its categories and their new name. A split has a question, its category
// and the parts.
pub type Action =
  | edit_table(Text, Content)
  | merge(Text, List<Text>, Text)
  | split(Text, Text, List<Text>)
  | delete(Text)

// The question that it reshapes.
fn Action.question(self) -> Text? {
  match self {
    :merge(question, _, _) | :split(question, _, _) | :delete(question) => question
    :edit_table(_, _) => none
  }
}

// The categories that it merges or deletes.
pub fn Action.joined(self, world: World) -> List<Text> {
  match self {
    :merge(_, merged, _) => merged
    :delete(question) => world.categories_of(question)
    :split(_, _, _) | :edit_table(_, _) => []
  }
}

// The categories that it merges or splits.
fn Action.taken(self) -> List<Text> {
  match self {
    :merge(_, merged, _) => merged
    :split(_, whole, _) => [whole]
    :delete(_) | :edit_table(_, _) => []
  }
}

// The categories that take their place.
fn Action.made(self) -> List<Text> {
  match self {
    :merge(_, _, into) => [into]
    :split(_, _, parts) => parts
    :delete(_) | :edit_table(_, _) => []
  }
}

// The cases that someone in this one can be in afterward.
pub fn Action.cases_after(self, case: Case) -> List<Case> {
  match self {
    :merge(question, merged, into) if case.get(question) is some(answer) and merged.has(answer) => [
      answered(case, question, into),
    ]
    :split(question, whole, parts) if case.get(question) == some(whole) =>
      parts.map(part => answered(case, question, part))
    :delete(question) => {
      var rest = case
      rest.retain((other, _) => other != question)
      [rest]
    }
    else => [case]
  }
}

// Whose published outcome this case gets, if a category is followed.
pub fn Action.source_of(self, world: World, case: Case, followed: Text?) -> Case {
  if followed is some(category)
      and @question() is some(question)
      and case.get(question) is some(answer)
      and @joined(world).has(answer) {
    return answered(case, question, category)
  }

  case
}

// The version of each table that it affects.
pub fn Action.bases(self, world: World) -> Map<Text, Int> {
  var versions = Map<Text, Int>()
  for name, shown in world.tables {
    is_affected = match self {
      :edit_table(edited, _) => edited == name
      else => shown.content.questions.any(question => @question() == some(question))
    }

    if is_affected { versions[name] = shown.version }
  }

  versions
}

pub fn Action.is_made_stale(self, before: World, after: World) -> Bool {
  relied_on: List<Text> = match self {
    :edit_table(_, content) => content.questions
    :merge(question, _, _) | :split(question, _, _) | :delete(question) => [question]
  }

  @bases(before) != @bases(after)
    or relied_on.any(question => before.categories.get(question) != after.categories.get(question))
}

// A case of a draft, with the published cases that lead to it and all of their messages.
pub data Target { case: Case, sources: List<Case> = [], offered: Set<Text> = Set() }

// The cases that the table would have after these actions.
pub fn World.targets(self, content: Content, actions: [Action]) -> List<Target> {
  var targets = Map<List<(Text, Text)>, Target>()
  for source in @cases(content) {
    var cases: List<Case> = [source]
    for action in actions { cases = cases.flat_map(case => action.cases_after(case)) }
    for case in cases {
      key = case.map((question, answer) => (copy question, copy answer)).sorted()
      edit target = targets.get_or_insert(key, Target { case })
      target.sources.push(source)
      target.offered.add_all(content.messages(source))
    }
  }

  targets.values()
}

// ## Refreshing

// An open change, and what has been published since it was proposed.
pub data Waiting {
  id: Int,
  action: Action,
  world: World,  // as it was then
  drafts: Map<Text, Content>,
  is_stale: Bool = false,
  since: List<Action> = [],

  // By question and category. One that has no entry stands for itself.
  origins: Map<(Text, Text), Text?> = Map(),
  partly_merged: Set<(Text, Text)> = Set(),

  // These are tables that have gained or lost a question, and those with somebody's work in them.
  regrouped: Set<Text> = Set(),
  written: Set<Text> = Set(),
}

// The category that this one stands for, as they were when the change was proposed.
fn Waiting.origin(self, question: Text, category: Text) -> Text? {
  @origins.get((question, category)) else some(category)
}

// Remembers that another change has been published.
pub fn Waiting.note(edit self, action: Action, before: World, after: World) {
  if @action.is_made_stale(before, after) { @is_stale = true }
  @since.push(action)
  match action {
    :merge(question, merged, into) => {
      for category in merged {
        if @origin(question, category) is some(origin) { @partly_merged.add((question, origin)) }
      }

      @origins[(question, into)] = none
    }
    :split(question, whole, parts) => {
      origin = @origin(question, whole)
      for part in parts { @origins[(question, part)] = origin }
    }
    :edit_table(name, _) => @written.add(name)
    :delete(_) => {}
  }

  for name, _ in action.bases(before) {
    (was, now) = (before.content(name), after.content(name))
    if Set.of(was.questions) != Set.of(now.questions) { @regrouped.add(name) }
    if before.targets(was, [action]).any(target => now.messages(target.case) != target.offered) {
      @written.add(name)
    }
  }
}

pub fn Waiting.can_refresh(self, today: World) -> Bool {
  if @action is :edit_table(name, _) {
    settled = @drafts.values()[0]
    return not @written.has(name) and @world.targets(settled, @since).all(target => {
      target.offered.is_empty()
        or target.sources.all(source => not settled.messages(source).is_empty())
    })
  }

  question = @action.question() else panic("a reshaping has a question")
  rivals = @since.filter(later => later.question() == some(question))
  if @action is :delete(_) { return rivals.is_empty() }

  taken = @action.taken()
  rivals.all(later => later is not :delete(_) and not later.taken().any(name => taken.has(name)))
    and @action.made().all(name => taken.has(name) or not today.categories_of(question).has(name))
}

// The change that a refresh has made in place of this one.
pub fn Waiting.replacement(self, id: Int, today: World, drafts: Map<Text, Content>) -> Waiting {
  action: Action = if @action is :edit_table(name, _) {
    :edit_table(name, drafts.values()[0])
  } else {
    @action
  }

  Waiting { id, action, world: today, drafts }
}

// Whether it's a category that the change itself puts in its drafts.
fn Waiting.drafted(self, question: Text, category: Text) -> Bool {
  @action.question() == some(question) and @action.made().has(category)
}

// The case that this one stands for, unless a merge has made one of its answers.
fn Waiting.earlier_case(self, case: Case, is_in_draft: Bool) -> Case? {
  var earlier = copy case
  for question, answer in case {
    if is_in_draft and @drafted(question, answer) { continue }
    earlier[question] = try @origin(question, answer)
  }

  earlier
}

// Each case of a refreshed reshaping's draft with its messages, and how many of the old draft's
// altered cases are kept and lost.
pub data Carried { messages: List<(Case, Set<Text>)>, kept: Int = 0, lost: Int = 0 }

pub fn Waiting.carried(self, name: Text, today: World) -> Carried {
  is_afresh = not @drafts.has(name) or @regrouped.has(name)
  var messages = List<(Case, Set<Text>)>(), touched = List<Case?>()
  for target in today.targets(today.content(name), [@action]) {
    earlier = @earlier_case(target.case, true)
    is_untouched = not is_afresh and target.sources.all(source => {
      @earlier_case(source, false) is some(was)
        and @world.content(name).messages(was) == today.content(name).messages(source)
    })

    if is_untouched and earlier is some(was) and @drafts.get(name) is some(settled) {
      messages.push((target.case, settled.messages(was)))
    } else {
      messages.push((target.case, target.offered))
      touched.push(earlier)
    }
  }

  settled = @drafts.get(name) else return Carried { messages }
  altered = @world.targets(@world.content(name), [@action])
    .filter(target => settled.messages(target.case) != target.offered)
  lost = altered.count(target => {
    is_afresh
      or touched.has(some(target.case))
      or target.case.any((question, answer) => @partly_merged.has((question, answer)))
  })

  Carried { messages, kept: altered.size - lost, lost }
}

// ## Restoring

// A version that was published, with all that has been published since.
pub data Past { name: Text, shown: Version, world: World, since: List<Action> = [] }

// Remembers that a change has been published, and the versions that it made.
pub fn note_versions(edit versions: List<Past>, action: Action, before: World, after: World) {
  for edit past in versions { past.since.push(action) }
  for name, shown in after.tables {
    if before.tables.get(name) != some(shown) { versions.push(Past { name, shown, world: after }) }
  }
}

// Returns what each of today's cases has to get, or none if the version can't be brought back.
pub fn Past.targets(self) -> List<Target>? {
  content = @shown.content
  if @since.any(later => later is :delete(question) and content.questions.has(question)) {
    return none
  }

  targets = @world.targets(content, @since)
  is_same_for_all =
    targets.all(target => target.sources.all(source => content.messages(source) == target.offered))
  if is_same_for_all { targets } else { none }
}
