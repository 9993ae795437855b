// Tables as people write and read them, with names in place of positions.
import error
import json { Json }
import ./choices { Category, Choices }
import ./decision_table { Example, Table, asks_each_once }
import ./question { Question }
import ./region { Case, Region, fits, is_case_of }
import ./rules { Rule }
import ./words { Label, Message, Name }

// The allowed categories of each question. One that's left out allows them all.
pub type When = Map<Name, List<Name>>

// A category for every question.
pub type Answers = Map<Name, Name>

pub data WrittenRow is Json { when: When, message: Message }
pub data WrittenExample is Json { name: Label, answers: Answers }

pub data WrittenTable is Json {
  title: Label,
  questions: List<Name>,
  rows: List<WrittenRow>,
  examples: List<WrittenExample> = [],
}

// ## What the names mean

spec fn allows(when: When, asked: Question, category: Int) -> Bool {
  name = asked.categories.get(category) else return false
  listed = when.get(asked.name) else return true
  listed.has(name)
}

// Someone who goes by the names in `when` finds just the cases of `cells`.
pub spec fn describes(when: When, questions: [Question], cells: Region) -> Bool {
  cells.size == questions.size and every i in 0..cells.size {
    every category: Category {
      allows(when, questions[i], category) == cells[i].has(category)
    }
  }
}

pub spec fn names_case(answers: Answers, questions: [Question], case: Case) -> Bool {
  is_case_of(case, questions) and every i in 0..case.size {
    answers.get(questions[i].name) == questions[i].categories[case[i]]
  }
}

// They have the same questions, rows and examples, in the same order.
pub spec fn is_written_as(stored: Table, written: WrittenTable) -> Bool {
  written.title == stored.title
    and written.questions == stored.questions.map(asked => asked.name)
    and written.rows.size == stored.rows.size
    and written.examples.size == stored.examples.size
    and every i in 0..stored.rows.size {
      written.rows[i].message == stored.rows[i].message
        and describes(written.rows[i].when, stored.questions, stored.rows[i].cells)
    }
    and every i in 0..stored.examples.size {
      written.examples[i].name == stored.examples[i].name
        and names_case(written.examples[i].answers, stored.questions, stored.examples[i].case)
    }
}

// ## Reading
// `field` is the path of what's being read, for the reply to a bad request.

// `known` has to include those of the table's questions that exist.
pub fn read_table(written: WrittenTable, known: [Question], field: Str) -> Table {
  claim if succeeds { is_written_as(result, written) }
  claim if succeeds {
    every asked in result.questions { known.has(asked) }
  }

  blank = Table(written.title, read_questions(written.questions, known, field), [], [])
  var rows = List<Rule>(), examples = List<Example>()
  for at, row in written.rows {
    cells = read_when(blank, row.when, "{field}.rows[{at}].when")
    rows.push(Rule { cells, message: row.message })
  }

  for at, example in written.examples {
    case = read_answers(blank, example.answers, "{field}.examples[{at}].answers")
    examples.push(Example { name: example.name, case })
  }

  read = Table(blank.title, blank.questions, rows, examples)
  read.check_size()
  read
}

fn read_questions(names: [Name], known: [Question], field: Str) -> List<Question> {
  claim if succeeds {
    asks_each_once(result) and names == result.map(asked => asked.name)
  }

  claim if succeeds {
    every asked in result { known.has(asked) }
  }

  var questions = List<Question>()
  for at, name in names {
    path = "{field}.questions[{at}]"
    if questions.any(each => each.name == name) {
      fail invalid(path, "That question is listed twice.")
    }

    asked = known.first_where(each => each.name == name)
      else fail invalid(path, "There's no such question.")
    questions.push(asked)
  }

  questions
}

fn read_when(within: Table, when: When, field: Str) -> Region {
  claim if succeeds {
    fits(result, within.questions) and describes(when, within.questions, result)
  }

  var cells = within.all_cases()
  for name, categories in when {
    invariant every i in 0..cells.size {
      every category: Category {
        cells[i].has(category)
          == if _rest.has(within.questions[i].name) {
            category < within.questions[i].categories.size
          } else {
            allows(when, within.questions[i], category)
          }
      }
    }

    path = "{field}.{name}"
    at = read_question(within, name, path)
    cells[at] = read_cell(within.questions[at], categories, path)
  }

  cells
}

fn read_cell(asked: Question, names: [Name], field: Str) -> Choices {
  claim if succeeds { result.is_some_of(asked.categories.size) }
  claim if succeeds {
    every at in 0..asked.categories.size { result.has(at) == names.has(asked.categories[at]) }
  }

  if names.is_empty() { fail invalid(field, "A row has to allow some category.") }
  var cell = Choices.empty()
  for done, name in names {
    invariant every at in 0..asked.categories.size {
      cell.has(at) == names[..done].has(asked.categories[at])
    }

    cell = cell.union(Choices.only(read_category(asked, name, field)))
  }

  cell
}

pub fn read_answers(within: Table, answers: Answers, field: Str) -> Case {
  claim if succeeds { names_case(answers, within.questions, result) }

  for name, _ in answers { _ = read_question(within, name, "{field}.{name}") }

  var case = List<Category>()
  for asked in within.questions {
    path = "{field}.{asked.name}"
    category = answers.get(asked.name) else fail invalid(path, "That question needs an answer.")
    case.push(read_category(asked, category, path))
  }

  case
}

fn read_question(within: Table, name: Str, field: Str) -> Size {
  within.position(name) else fail invalid(field, "The table doesn't ask that question.")
}

pub fn read_category(asked: Question, name: Str, field: Str) -> Category {
  claim succeeds == any category in asked.categories { category == name }
  claim if succeeds {
    result < asked.categories.size and asked.categories[result] == name
  }

  claim if succeeds {
    every at in 0..asked.categories.size { at == result or asked.categories[at] != name }
  }

  asked.position(name) else fail invalid(field, "The question has no such category.")
}

pub fn invalid(field: Str, reason: error.Sentence) -> error.Error {
  error.with_field(error.bad_request(reason), field)
}

// ## Writing

pub fn write_table(shown: Table) -> WrittenTable {
  claim is_written_as(shown, result)

  WrittenTable {
    title: shown.title,
    questions: shown.questions.map(asked => asked.name),
    rows: shown.rows.map(row => write_row(shown, row)),
    examples: shown.examples.map(example => write_example(shown, example)),
  }
}

pub fn write_row(within: Table, row: Rule) -> WrittenRow {
  WrittenRow { when: write_when(within, row.cells), message: row.message }
}

pub fn write_when(within: Table, cells: Region) -> When {
  claim if fits(cells, within.questions) { describes(result, within.questions, cells) }

  var when = Map<Name, List<Name>>()
  for at, asked in within.questions {
    invariant every i in at..within.questions.size { not when.has(within.questions[i].name) }
    invariant if fits(cells, within.questions) {
      every i in 0..at {
        every category: Category {
          allows(when, within.questions[i], category) == cells[i].has(category)
        }
      }
    }

    names = asked.names_in(cells[at])
    if names.size < asked.categories.size { when[asked.name] = names }
  }

  when
}

pub fn write_example(within: Table, example: Example) -> WrittenExample {
  claim result.name == example.name
  claim if is_case_of(example.case, within.questions) {
    names_case(result.answers, within.questions, example.case)
  }

  var answers = Map<Name, Name>()
  for at, asked in within.questions { answers[asked.name] = asked.categories[example.case[at]] }
  WrittenExample { name: example.name, answers }
}
