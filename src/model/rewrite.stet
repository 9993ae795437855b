// Rewrites a table for a reshaped question. Rows that come to collide are all kept.
import ./choices { Category, Choices }
import ./decision_table { Example, Table }
import ./question { Question, max_categories }
import ./region { Case, Region, covers, is_case_of }
import ./reshaping { Reshaping }
import ./rules { Rule, gives, is_consistent }
import ./words { Name }

part proofs/rewrite

// Whether someone whose case was `from` in the old table can have the case `to` in the new one.
pub spec fn leads_to(before: Table, after: Table, change: Reshaping, from: Case, to: Case) -> Bool {
  at = before.position(change.question().name) else return false
  if change is :delete(_) { return is_without(from, to, at) }

  reshaped = after.questions.get(at) else return false
  agree_except(from, to, at)
    and change.question().categories.get(from[at]) is some(old_name)
    and reshaped.categories.get(to[at]) is some(new_name)
    and change.becomes(old_name, new_name)
}

spec fn agree_except(from: Case, to: Case, at: Int) -> Bool {
  0 <= at < from.size
    and from.size == to.size
    and every i in 0..from.size { i == at or from[i] == to[i] }
}

spec fn is_without(from: Case, to: Case, at: Int) -> Bool {
  0 <= at < from.size and to.size == from.size - 1 and every i in 0..to.size {
    to[i] == from[if i < at { i } else { i + 1 }]
  }
}

// The table, rewritten by each of the reshapings in turn.
pub spec fn rewritten(first: Table, since: [Reshaping]) -> Table {
  change = since.last() else return first
  rewrite(rewritten(first, since[..since.size - 1]), change) catch _ { first }
}

// Whether someone whose case was `from` in the table can have the case `to` after all of them.
pub spec fn ends_up(first: Table, since: [Reshaping], from: Case, to: Case) -> Bool {
  change = since.last() else return from == to
  earlier = since[..since.size - 1]
  any middle: Case {
    ends_up(first, earlier, from, middle)
      and leads_to(rewritten(first, earlier), rewritten(first, since), change, middle, to)
  }
}

// The old table had the question just as the change does, and only that question is different.
pub spec fn has_new_questions(before: Table, after: Table, change: Reshaping) -> Bool {
  at = before.position(change.question().name) else return false
  reshaped = change.reshaped() catch _ { return false }
  before.questions[at] == change.question()
    and after.questions == match reshaped {
      some(question) => before.questions.with_item_at(at, question)
      none => before.questions.without(at)
    }
}

pub fn rewrite(before: Table, change: Reshaping) -> Table {
  // No case loses a message, so a collision is still there for a person to settle.
  claim if succeeds {
    every from: Case, to: Case, message: Text {
      if leads_to(before, result, change, from, to) and gives(before.rows, from, message) {
        gives(result.rows, to, message)
      }
    }
  }

  // After a split no case gains one either.
  claim if succeeds and change is :split(_) {
    every from: Case, to: Case, message: Text {
      if leads_to(before, result, change, from, to) {
        gives(result.rows, to, message) == gives(before.rows, from, message)
      }
    }
  }

  // No message is invented: each comes from a case that leads to the one that has it.
  claim if succeeds {
    every to: Case, message: Text {
      if gives(result.rows, to, message) {
        any from: Case {
          leads_to(before, result, change, from, to) and gives(before.rows, from, message)
        }
      }
    }
  }

  // The examples are the old ones, wherever they lead.
  claim if succeeds {
    every moved: Example {
      result.examples.has(moved) == any example in before.examples {
        example.name == moved.name and leads_to(before, result, change, example.case, moved.case)
      }
    }
  }

  claim if succeeds {
    result.title == before.title and has_new_questions(before, result, change)
  }

  claim if succeeds { result.rows.size <= before.rows.size }
  claim succeeds == change.is_valid()

  asked = change.question()
  at = position_of(before, change)
  if before.questions[at] != asked { panic("a published table has the current questions") }

  reshaped = change.reshaped() else return folded(drop_question(before, at))
  moves = successors(asked, reshaped, (from, to) => change.becomes(from, to))
  prove if change is :split(_) {
    every i in 0..moves.size {
      every j in 0..moves.size {
        every category: Category {
          if moves[i].has(category) and moves[j].has(category) { i == j }
        }
      }
    }
  }

  folded(replace_question(before, at, reshaped, moves))
}

// Where the reshaped question is among the table's.
pub fn position_of(before: Table, change: Reshaping) -> Size {
  before.position(change.question().name)
    else panic("only tables that ask a question are rewritten")
}

// Examples that are now the same, name and all, are folded too.
fn folded(draft: Table) -> Table {
  claim result.title == draft.title and result.questions == draft.questions
  claim result.rows.size <= draft.rows.size
  claim every example: Example { result.examples.has(example) == draft.examples.has(example) }
  claim every case: Case, message: Text {
    gives(result.rows, case, message) == gives(draft.rows, case, message)
  }

  Table(draft.title, draft.questions, rules.fold(draft.rows), Set.of(draft.examples).keys())
}

// ## Merging and splitting

pub spec fn moves_to(from: Case, to: Case, at: Int, moves: [Choices]) -> Bool {
  agree_except(from, to, at) and from[at] < moves.size and moves[from[at]].has(to[at])
}

fn replace_question(before: Table, at: Size, reshaped: Question, moves: [Choices]) -> Table {
  require at < before.questions.size and moves.size == before.questions[at].categories.size
  proved require reshaped.name == before.questions[at].name
  proved require every targets in moves { targets.is_some_of(reshaped.categories.size) }

  var questions = copy before.questions
  questions[at] = reshaped
  rows = move_rows(before.rows, at, moves)
  Table(before.title, questions, rows, move_examples(before.examples, at, moves))
}

// For each category of `from`, returns those of `to` that it becomes.
pub fn successors(
  from: Question,
  to: Question,
  becomes: pure fn(Name, Name) -> Bool,
) -> List<Choices> {
  claim result.size == from.categories.size
  claim every i in 0..result.size {
    every category: Category {
      result[i].has(category)
        == (category < to.categories.size and becomes(from.categories[i], to.categories[category]))
    }
  }

  var moves = List<Choices>()
  for name in from.categories {
    moves.push(
      Choices.those(
        to.categories.size,
        category => category < to.categories.size and becomes(name, to.categories[category]),
      )
    )
  }

  moves
}

pub fn move_cell(cell: Choices, moves: [Choices]) -> Choices {
  require moves.size <= max_categories
  claim every to: Category {
    result.has(to) == any from in 0..moves.size { cell.has(from) and moves[from].has(to) }
  }

  claim every count: Int {
    if cell.is_some_of(moves.size) and every targets in moves { targets.is_some_of(count) } {
      result.is_some_of(count)
    }
  }

  var moved = Choices.empty()
  for at, targets in moves {
    if cell.has(at) { moved = moved.union(targets) }
  }

  moved
}

pub fn move_rows(rows: [Rule], at: Size, moves: [Choices]) -> List<Rule> {
  require moves.size <= max_categories
  claim every from: Case, to: Case, message: Text {
    if moves_to(from, to, at, moves) and gives(rows, from, message) { gives(result, to, message) }
  }

  claim every to: Case, message: Text {
    if gives(result, to, message) {
      any from: Case { moves_to(from, to, at, moves) and gives(rows, from, message) }
    }
  }

  prove every row in rows {
    every to: Case {
      if covers_moved(row.cells, to, at, moves) {
        any from: Case { moves_to(from, to, at, moves) and covers(row.cells, from) }
      }
    }
  } by {
    moved_cases_have_sources(row.cells, at, moves)
  }

  rows.map(row => Rule {
    cells: region.with_cell(row.cells, at, move_cell(row.cells[at], moves)),
    message: row.message,
  })
}

// An example in a category that's split gets a copy for each part, since nothing says which it's
// in.
fn move_examples(examples: [Example], at: Size, moves: [Choices]) -> List<Example> {
  claim every copied: Example {
    result.has(copied) == any example in examples {
      example.name == copied.name and moves_to(example.case, copied.case, at, moves)
    }
  }

  var moved = List<Example>()
  for example in examples { moved.append(move_example(example, at, moves)) }
  moved
}

fn move_example(example: Example, at: Size, moves: [Choices]) -> List<Example> {
  claim every copied: Example {
    result.has(copied)
      == (example.name == copied.name and moves_to(example.case, copied.case, at, moves))
  }

  targets = moves[example.case[at]]
  var moved = List<Example>()
  for category in 0..max_categories {
    invariant every copied: Example {
      moved.has(copied)
        == (example.name == copied.name
          and moves_to(example.case, copied.case, at, moves)
          and copied.case[at] < category)
    }

    if not targets.has(category) { continue }
    var case = example.case
    case[at] = category

    moved.push(Example { name: example.name, case })
  }

  moved
}

// ## Deleting

fn drop_question(before: Table, at: Size) -> Table {
  require at < before.questions.size

  rows = drop_from_rows(before.rows, at)
  Table(
    before.title,
    without(copy before.questions, at),
    rows,
    drop_from_examples(before.examples, at),
  )
}

fn drop_from_rows(rows: [Rule], at: Size) -> List<Rule> {
  claim every from: Case, to: Case, message: Text {
    if is_without(from, to, at) and gives(rows, from, message) { gives(result, to, message) }
  }

  claim every to: Case, message: Text {
    if gives(result, to, message)
        and every row in rows { at < row.cells.size and not row.cells[at].is_empty() } {
      any from: Case { is_without(from, to, at) and gives(rows, from, message) }
    }
  }

  prove every row in rows {
    every to: Case {
      if at < row.cells.size
          and not row.cells[at].is_empty()
          and covers(row.cells.without(at), to) {
        any from: Case { is_without(from, to, at) and covers(row.cells, from) }
      }
    }
  } by {
    if at < row.cells.size and not row.cells[at].is_empty() and covers(row.cells.without(at), to) {
      from = with_answer(to, at, row.cells[at].first())
      prove is_without(from, to, at) and covers(row.cells, from)
    }
  }

  rows.map(row => Rule { cells: without(row.cells, at), message: row.message })
}

fn drop_from_examples(examples: [Example], at: Size) -> List<Example> {
  claim every copied: Example {
    result.has(copied) == any example in examples {
      example.name == copied.name and is_without(example.case, copied.case, at)
    }
  }

  examples.map(example => Example { name: example.name, case: without(example.case, at) })
}

fn without<T: Copy + Owned>(take items: List<T>, at: Size) -> List<T> {
  _ = items.remove(at)
  items
}
