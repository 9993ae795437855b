// A world that's small enough to try every case in: three questions of three categories each.
import ./choices { Choices }
import ./decision_table { Example, Table }
import ./question { Question }
import ./region { Case, Region }
import ./reshaping { Deletion, Merge, Reshaping, Split }
import ./rules { Rule }
import ./words { Name }
import ./written { Answers }

// The bits of a set that isn't empty.
pub type Cell = u8 where 1 <= it <= 7
pub type Cells = [Cell; 3]

pub fn region_of(cells: Cells) -> Region { cells.map(cell => Choices(u64(cell))) }

pub fn all_cases() -> List<Case> { List.filled_by(27, n => [n / 9, n / 3 % 3, n % 3]) }

pub fn is_in(case: Case, cells: Region) -> Bool {
  every i in 0..case.size { cells[i].has(case[i]) }
}

// With only three messages, rows often share one.
pub type Word = call | test | visit
pub type Sketch = (Cells, Word)

pub fn rules_of(sketches: [Sketch]) -> List<Rule> {
  sketches.map(((cells, word)) => Rule { cells: region_of(cells), message: word.name })
}

pub fn messages_for(rows: [Rule], case: Case) -> Set<Text> {
  var messages = Set<Text>()
  for row in rows {
    if is_in(case, row.cells) { messages.add(row.message) }
  }

  messages
}

// It asks "age", "risk" and "smoker", which each have the categories "a", "b" and "c". Every case
// is an example.
pub fn table_of(sketches: [Sketch]) -> Table { table_with(rules_of(sketches)) }

pub fn table_with(rows: List<Rule>) -> Table {
  examples = all_cases().map(case => Example { name: "Case {case}", case })
  Table("Reminders", questions_named(["age", "risk", "smoker"]), rows, examples)
}

pub fn questions_named(names: [Str]) -> List<Question> {
  names.map(name => Question {
    name,
    wording: "What is their {name}?",
    categories: ["a", "b", "c"],
  })
}

// Like `table_of`, without the rows that contradict an earlier one.
pub fn published_of(sketches: [Sketch]) -> Table {
  var rows = List<Rule>()
  for row in rules_of(sketches) {
    if not rows.any(other => rules.contradict(row, other)) { rows.push(row) }
  }

  table_with(rows)
}

// Each way to reshape one of `table_of`'s questions. A new name may be one that's replaced.
pub type Plan = merge_two(Index, Bool) | merge_all | split(Index, Bool) | delete
pub type Index = Int where 0 <= it < 3

pub fn reshaping_of(question: Question, plan: Plan) -> Reshaping {
  match plan {
    :merge_two(spared, reuses_name) => {
      categories = question.categories.filter(name => name != question.categories[spared])
      :merge(Merge { question, categories, into: if reuses_name { categories[1] } else { "m" } })
    }
    :merge_all => :merge(Merge { question, categories: question.categories, into: "m" })
    :split(at, reuses_name) => {
      category = question.categories[at]
      :split(Split { question, category, into: ["x", if reuses_name { category } else { "y" }] })
    }
    :delete => :delete(Deletion { question })
  }
}

// The answers that someone may give after a reshaping, by the spec's words.
pub fn answers_after(answers: Answers, change: Reshaping) -> List<Answers> {
  name = change.question().name
  answer = answers.get(name) else panic("every question is answered")
  names: List<Name> = match change {
    :merge(merge) => [if merge.categories.has(answer) { merge.into } else { answer }]
    :split(split) => if answer == split.category { split.into } else { [answer] }
    :delete(_) => {
      var rest = answers
      rest.retain((other, _) => other != name)
      return [rest]
    }
  }

  names.map(category => {
    var changed = answers
    changed[name] = category
    changed
  })
}

// The cases of `after` that an example of `before` turns into.
pub fn cases_after(before: Table, after: Table, change: Reshaping, example: Example) -> List<Case> {
  answers_after(written.write_example(before, example).answers, change)
    .map(answers => written.read_answers(after, answers, ""))
}
