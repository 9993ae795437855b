// Rewrites a table for a reshaped question. Rows that come to collide are all kept.
import ./choices { Category, Choices }
import ./decision_table { Example, Table, examples_fit }
import ./question { Question, max_categories }
import ./region { Case, Region, covers }
import ./reshaping { Reshaping }
import ./rules { Rule, gives, rows_fit }
import ./words { Name }

// Whether someone whose case was `from` in the old table can have the case `to` in the new one.
pub spec fn leads_to(before: Table, after: Table, change: Reshaping, from: Case, to: Case) -> Bool {
  at = before.position(change.question().name) else return false
  if change is :delete(_) { return is_without(from, to, at) }

  reshaped = after.questions.get(at) else return false
  agree_except(from, to, at)
    and change.question().categories.get(from[at]) is some(old_name)
    and reshaped.categories.get(to[at]) is some(new_name)
    and change.becomes(old_name, new_name)
}

spec fn agree_except(from: Case, to: Case, at: Int) -> Bool {
  0 <= at < from.size
    and from.size == to.size
    and every i in 0..from.size { i == at or from[i] == to[i] }
}

spec fn is_without(from: Case, to: Case, at: Int) -> Bool {
  0 <= at < from.size and to.size == from.size - 1 and every i in 0..to.size {
    to[i] == from[if i < at { i } else { i + 1 }]
  }
}

pub fn rewrite(before: Table, change: Reshaping) -> Table {
  // No case loses a message, so a collision is still there for a person to settle.
  claim if succeeds {
    every from: Case, to: Case, message: Text {
      if leads_to(before, result, change, from, to) and gives(before.rows, from, message) {
        gives(result.rows, to, message)
      }
    }
  }

  // After a split no case gains one either.
  claim if succeeds and change is :split(_) {
    every from: Case, to: Case, message: Text {
      if leads_to(before, result, change, from, to) {
        gives(result.rows, to, message) == gives(before.rows, from, message)
      }
    }
  }

  asked = change.question()
  at = before.position(asked.name) else panic("only tables that ask a question are rewritten")
  if before.questions[at] != asked { panic("a published table has the current questions") }

  reshaped = change.reshaped() else return folded(drop_question(before, at))
  moves = successors(asked, reshaped, (from, to) => change.becomes(from, to))
  prove if change is :split(_) {
    every i in 0..moves.size {
      every j in 0..moves.size {
        every category: Category {
          if moves[i].has(category) and moves[j].has(category) { i == j }
        }
      }
    }
  }

  folded(replace_question(before, at, reshaped, moves))
}

// Examples that are now the same, name and all, are folded too.
fn folded(draft: Table) -> Table {
  Table(draft.title, draft.questions, rules.fold(draft.rows), Set.of(draft.examples).keys())
}

// ## Merging and splitting

fn replace_question(before: Table, at: Size, reshaped: Question, moves: [Choices]) -> Table {
  require at < before.questions.size and moves.size == before.questions[at].categories.size
  proved require reshaped.name == before.questions[at].name
  proved require every targets in moves { targets.is_some_of(reshaped.categories.size) }

  var questions = before.questions
  questions[at] = reshaped
  rows = move_rows(before.rows, at, moves)
  Table(before.title, questions, rows, move_examples(before.examples, at, moves))
}

// For each category of `from`, returns those of `to` that it becomes.
pub fn successors(
  from: Question,
  to: Question,
  becomes: pure fn(Name, Name) -> Bool,
) -> List<Choices> {
  claim result.size == from.categories.size
  claim every i in 0..result.size {
    every category: Category {
      result[i].has(category)
        == (category < to.categories.size and becomes(from.categories[i], to.categories[category]))
    }
  }

  var moves = List<Choices>()
  for name in from.categories {
    moves.push(
      Choices.those(
        to.categories.size,
        category => category < to.categories.size and becomes(name, to.categories[category]),
      )
    )
  }

  moves
}

pub fn move_cell(cell: Choices, moves: [Choices]) -> Choices {
  require moves.size <= max_categories
  claim every to: Category {
    result.has(to) == any from in 0..moves.size { cell.has(from) and moves[from].has(to) }
  }

  claim every count: Int {
    if cell.is_some_of(moves.size) and every targets in moves { targets.is_some_of(count) } {
      result.is_some_of(count)
    }
  }

  var moved = Choices.empty()
  for at, targets in moves {
    if cell.has(at) { moved = moved.union(targets) }
  }

  moved
}

fn move_rows(rows: [Rule], at: Size, moves: [Choices]) -> List<Rule> {
  require moves.size <= max_categories
  claim every from: Case, to: Case, message: Text {
    if agree_except(from, to, at) and from[at] < moves.size and moves[from[at]].has(to[at]) {
      if gives(rows, from, message) { gives(result, to, message) }
    }
  }

  // If only one category leads to a case's, the case has no message from anywhere else.
  claim every from: Case, to: Case, message: Text {
    if agree_except(from, to, at)
        and every other in 0..moves.size { other == from[at] or not moves[other].has(to[at]) } {
      if gives(result, to, message) { gives(rows, from, message) }
    }
  }

  rows.map(row => Rule {
    cells: region.with_cell(row.cells, at, move_cell(row.cells[at], moves)),
    message: row.message,
  })
}

spec fn is_moved(from: Example, to: Example, at: Int, moves: [Choices]) -> Bool {
  from.name == to.name
    and agree_except(from.case, to.case, at)
    and from.case[at] < moves.size
    and moves[from.case[at]].has(to.case[at])
}

// An example in a category that's split gets a copy for each part, since nothing says which it's
// in.
fn move_examples(examples: [Example], at: Size, moves: [Choices]) -> List<Example> {
  claim every copied in result {
    any example in examples { is_moved(example, copied, at, moves) }
  }

  var moved = List<Example>()
  for example in examples {
    for category in 0..max_categories {
      if not moves[example.case[at]].has(category) { continue }
      var case = example.case
      case[at] = category
      moved.push(Example { name: example.name, case })
    }
  }

  moved
}

// ## Deleting

fn drop_question(before: Table, at: Size) -> Table {
  require at < before.questions.size

  rows = drop_from_rows(before.rows, at)
  Table(before.title, without(before.questions, at), rows, drop_from_examples(before.examples, at))
}

fn drop_from_rows(rows: [Rule], at: Size) -> List<Rule> {
  claim every from: Case, to: Case, message: Text {
    if is_without(from, to, at) and gives(rows, from, message) { gives(result, to, message) }
  }

  rows.map(row => Rule { cells: without(row.cells, at), message: row.message })
}

fn drop_from_examples(examples: [Example], at: Size) -> List<Example> {
  examples.map(example => Example { name: example.name, case: without(example.case, at) })
}

fn without<T: Copy + Owned>(take items: List<T>, at: Size) -> List<T> {
  _ = items.remove(at)
  items
}
