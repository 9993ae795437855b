// What follows from the claims on `rewrite`, and the lemmas behind them.
part of rewrite

// If two cases with different messages end up as one, the draft can't be published as it is.
pub proof fn a_collision_is_a_contradiction(
  before: Table,
  change: Reshaping,
  a: Case,
  b: Case,
  to: Case,
  first: Text,
  second: Text,
) {
  require gives(before.rows, a, first) and gives(before.rows, b, second) and first != second
  claim if rewrite(before, change) returns after
      and leads_to(before, after, change, a, to)
      and leads_to(before, after, change, b, to) {
    not is_consistent(after.rows)
  }
}

pub proof fn a_split_needs_no_decision(before: Table, change: Reshaping) {
  require change is :split(_) and is_consistent(before.rows)
  claim if rewrite(before, change) returns after { is_consistent(after.rows) }

  if rewrite(before, change) returns after {
    prove every to: Case, first: Text, second: Text {
      if gives(after.rows, to, first) and gives(after.rows, to, second) { first == second }
    }

    rules.consistent_means_one_message(after.rows)
  }
}

// The claims on `rewrite` leave nobody out: every old case leads to a new one, and every new case
// has an old one behind it.
pub proof fn every_old_case_leads_somewhere(before: Table, change: Reshaping, from: Case) {
  require is_case_of(from, before.questions)
  claim if rewrite(before, change) returns after {
    any to: Case {
      is_case_of(to, after.questions) and leads_to(before, after, change, from, to)
    }
  }

  if rewrite(before, change) returns after and before.position(change.question().name) is some(at) {
    if change is :delete(_) {
      prove is_case_of(from.without(at), after.questions)
        and leads_to(before, after, change, from, from.without(at))
    } else {
      name = before.questions[at].categories[from[at]]
      if after.questions[at].categories.find_where(to => change.becomes(name, to))
          is some(category) {
        to = from.with_item_at(at, category)
        prove is_case_of(to, after.questions) and leads_to(before, after, change, from, to)
      }
    }
  }
}

pub proof fn every_new_case_comes_from_somewhere(before: Table, change: Reshaping, to: Case) {
  claim if rewrite(before, change) returns after and is_case_of(to, after.questions) {
    any from: Case {
      is_case_of(from, before.questions) and leads_to(before, after, change, from, to)
    }
  }

  if rewrite(before, change) returns after
      and is_case_of(to, after.questions)
      and before.position(change.question().name) is some(at) {
    if change is :delete(_) {
      from = with_answer(to, at, 0)
      prove is_case_of(from, before.questions) and leads_to(before, after, change, from, to)
    } else {
      name = after.questions[at].categories[to[at]]
      prove any from in before.questions[at].categories { change.becomes(from, name) }
      if before.questions[at].categories.find_where(from => change.becomes(from, name))
          is some(category) {
        from = to.with_item_at(at, category)
        prove is_case_of(from, before.questions) and leads_to(before, after, change, from, to)
      }
    }
  }
}

spec fn with_answer(case: Case, at: Int, category: Category) -> Case {
  require 0 <= at <= case.size
  claim is_without(result, case, at) and result[at] == category
  claim every i in 0..result.size {
    i == at or result[i] == case[if i < at { i } else { i - 1 }]
  }

  case[..at] + [category] + case[at..]
}

spec fn covers_moved(cells: Region, to: Case, at: Int, moves: [Choices]) -> Bool {
  0 <= at < cells.size
    and cells.size == to.size
    and moves.size <= max_categories
    and every i in 0..cells.size { i == at or cells[i].has(to[i]) }
    and any from in 0..moves.size { cells[at].has(from) and moves[from].has(to[at]) }
}

proof fn moved_cases_have_sources(cells: Region, at: Size, moves: [Choices]) {
  claim every to: Case {
    if covers_moved(cells, to, at, moves) {
      any from: Case { moves_to(from, to, at, moves) and covers(cells, from) }
    }
  } by {
    if covers_moved(cells, to, at, moves)
        and range_list(0, moves.size).first_where(
          from => 0 <= from < moves.size and cells[at].has(from) and moves[from].has(to[at])
        ) is some(category) {
      from = to.with_item_at(at, category)
      prove moves_to(from, to, at, moves) and covers(cells, from)
    }
  }
}

// Each old case leads to a new one, each new case has an old one behind it, and the examples
// follow.
pub spec fn moves_everyone(before: Table, after: Table, change: Reshaping) -> Bool {
  every from: Case {
    if is_case_of(from, before.questions) {
      any to: Case {
        is_case_of(to, after.questions) and leads_to(before, after, change, from, to)
      }
    }
  }
    and every to: Case {
      if is_case_of(to, after.questions) {
        any from: Case {
          is_case_of(from, before.questions) and leads_to(before, after, change, from, to)
        }
      }
    }
    and every moved: Example {
      after.examples.has(moved) == any example in before.examples {
        example.name == moved.name and leads_to(before, after, change, example.case, moved.case)
      }
    }
}

pub proof fn rewriting_moves_everyone(before: Table, change: Reshaping) {
  claim if rewrite(before, change) returns after { moves_everyone(before, after, change) }

  if rewrite(before, change) returns after {
    prove every from: Case {
      if is_case_of(from, before.questions) {
        any to: Case {
          is_case_of(to, after.questions) and leads_to(before, after, change, from, to)
        }
      }
    } by {
      if is_case_of(from, before.questions) { every_old_case_leads_somewhere(before, change, from) }
    }

    prove every to: Case {
      if is_case_of(to, after.questions) {
        any from: Case {
          is_case_of(from, before.questions) and leads_to(before, after, change, from, to)
        }
      }
    } by {
      every_new_case_comes_from_somewhere(before, change, to)
    }
  }
}
