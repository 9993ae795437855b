// Why translating a region one question at a time gives exactly the cases that it can become.
part of comparison

// `by` has a source among `from` for each of `to`, and that's the question with the same name.
pub spec fn translates(by: [Source], from: [Question], to: [Question]) -> Bool {
  decision_table.asks_each_once(to)
    and by.size == to.size
    and every j in 0..by.size { is_source(by[j], from, to[j]) }
}

spec fn is_source(source: Source, from: [Question], asked: Question) -> Bool {
  match source {
    :asked(at, moves) => at < from.size
      and from[at].name == asked.name
      and moves.size == from[at].categories.size
      and every targets in moves {
        every now: Category {
          if targets.has(now) { now < asked.categories.size }
        }
      }
    :unasked(everything) => every other in from { other.name != asked.name }
      and every now: Category { everything.has(now) == (now < asked.categories.size) }
  }
}

pub spec fn links(by: [Source], from: Case, to: Case) -> Bool {
  to.size == by.size and every j in 0..by.size { allows(by[j], from, to[j]) }
}

spec fn allows(source: Source, from: Case, now: Category) -> Bool {
  match source {
    :asked(at, moves) => at < from.size and from[at] < moves.size and moves[from[at]].has(now)
    :unasked(everything) => everything.has(now)
  }
}

spec fn reaches(cases: Region, source: Source, now: Category) -> Bool {
  match source {
    :asked(at, moves) => at < cases.size
      and moves.size <= max_categories
      and any was in 0..moves.size { cases[at].has(was) and moves[was].has(now) }
    :unasked(everything) => everything.has(now)
  }
}

pub proof fn translation_is_exact(
  cases: Region,
  by: [Source],
  before: [Question],
  after: [Question],
  translated: Region,
) {
  require translates(by, before, after) and fits(cases, before) and translated.size == by.size
  require every j in 0..by.size {
    every now: Category { translated[j].has(now) == reaches(cases, by[j], now) }
  }

  claim every to: Case {
    covers(translated, to) == any from: Case {
      covers(cases, from) and is_case_of(from, before) and links(by, from, to)
    }
  } by {
    if covers(translated, to) {
      from = range_list(0, cases.size).map(at => source_answer(cases, by, to, at))
      prove covers(cases, from)
      prove is_case_of(from, before)
    }
  }
}

// An answer to the question `at` that's among `cases`, and leads to `to` if any does.
spec fn source_answer(cases: Region, by: [Source], to: Case, at: Int) -> Category {
  cell = cases.get(at) else return 0
  j = by.find_where(source => source is :asked(position, _) and position == at)
    else return some_category(cell)
  :asked(_, moves) = by[j] else return 0
  now = to.get(j) else return 0
  answer_leading_to(cell, moves, now)
}

spec fn answer_leading_to(cell: Choices, moves: [Choices], now: Category) -> Category {
  claim if moves.size <= max_categories
      and any was in 0..moves.size { cell.has(was) and moves[was].has(now) } {
    result < moves.size and cell.has(result) and moves[result].has(now)
  }

  for was in 0..min(moves.size, max_categories) {
    if cell.has(was) and moves[was].has(now) { return was }
  }

  0
}

proof fn outcomes_show_changes(compared: Comparison, case: Case, before: Outcome, after: Outcome) {
  require is_consistent(compared.before.rows) and compared.has_outcomes(case, before, after)
  claim (before != after) == compared.changes(case)

  prove every to: Case {
    compared.leads_from(region.of_case(case), to)
      == can_become(compared.before, compared.after, compared.change, case, to)
  }

  prove every message: Text {
    gives(compared.before.rows, case, message) == (before is :message(given) and given == message)
  }

  prove every row in compared.after.rows {
    every to: Case {
      if covers(row.cells, to) { gives(compared.after.rows, to, row.message) }
    }
  }

  prove if before != after { compared.changes(case) } by {
    if before is :message(given) {
      prove every to: Case {
        if compared.leads_from(region.of_case(case), to)
            and differs(compared.after.rows, to, given) {
          compared.changes(case)
        }
      }
    } else {
      if after is :message(other) {
        prove every to: Case {
          if compared.leads_from(region.of_case(case), to) { gives(compared.after.rows, to, other) }
        }
      }
    }
  }
}
