// Why checking one reshaping at a time keeps everyone's outcome across all of them.
part of restore

// Each old case leads to a new one, each new case has an old one behind it, and the examples
// follow.
spec fn moves_everyone(before: Table, after: Table, change: Reshaping) -> Bool {
  every from: Case {
    if is_case_of(from, before.questions) {
      any to: Case {
        is_case_of(to, after.questions) and leads_to(before, after, change, from, to)
      }
    }
  }
    and every to: Case {
      if is_case_of(to, after.questions) {
        any from: Case {
          is_case_of(from, before.questions) and leads_to(before, after, change, from, to)
        }
      }
    }
    and every moved: Example {
      after.examples.has(moved) == any example in before.examples {
        example.name == moved.name and leads_to(before, after, change, example.case, moved.case)
      }
    }
}

proof fn rewriting_moves_everyone(before: Table, change: Reshaping) {
  claim if rewrite.rewrite(before, change) returns after { moves_everyone(before, after, change) }

  if rewrite.rewrite(before, change) returns after {
    prove every from: Case {
      if is_case_of(from, before.questions) {
        any to: Case {
          is_case_of(to, after.questions) and leads_to(before, after, change, from, to)
        }
      }
    } by {
      if is_case_of(from, before.questions) {
        rewrite.every_old_case_leads_somewhere(before, change, from)
      }
    }

    prove every to: Case {
      if is_case_of(to, after.questions) {
        any from: Case {
          is_case_of(from, before.questions) and leads_to(before, after, change, from, to)
        }
      }
    } by {
      rewrite.every_new_case_comes_from_somewhere(before, change, to)
    }
  }
}

proof fn one_more_step(
  version: Table,
  earlier: [Reshaping],
  since: [Reshaping],
  change: Reshaping,
  before: Table,
  after: Table,
) {
  require since.last() == some(change) and earlier == since[..since.size - 1]
  require before == rewritten(version, earlier) and after == rewritten(version, since)
  require alters_nobody(before, after, change) and moves_everyone(before, after, change)
  claim if gives_the_same(version, earlier, before) { gives_the_same(version, since, after) }
  claim if is_everyone_placed(version, earlier, before) {
    is_everyone_placed(version, since, after)
  }

  claim if has_the_examples(version, earlier, before) { has_the_examples(version, since, after) }

  prove every from: Case, to: Case {
    ends_up(version, since, from, to) == any middle: Case {
      ends_up(version, earlier, from, middle) and leads_to(before, after, change, middle, to)
    }
  }

  prove if has_the_examples(version, earlier, before) {
    every moved in after.examples {
      any example in version.examples {
        example.name == moved.name and ends_up(version, since, example.case, moved.case)
      }
    }
  } by {
    prove every example in before.examples { before.examples.has(example) }
    prove every moved in after.examples { after.examples.has(moved) }
  }

  prove if has_the_examples(version, earlier, before) {
    every example in version.examples {
      every middle: Case {
        if ends_up(version, earlier, example.case, middle) {
          before.examples.has(Example { name: example.name, case: middle })
        }
      }
    }
  }
}

spec fn is_traced_back(rows: [Rule], before: Table, after: Table, change: Reshaping) -> Bool {
  every from: Case, message: Text {
    gives(rows, from, message) == any to: Case {
      leads_to(before, after, change, from, to) and gives(after.rows, to, message)
    }
  }
}

proof fn tracing_back_shows_who_is_altered(
  before: Table,
  after: Table,
  change: Reshaping,
  traced: [Rule],
) {
  require change is :merge(_) and rewrite.has_new_questions(before, after, change)
  require moves_everyone(before, after, change) and is_traced_back(traced, before, after, change)
  claim alters_nobody(before, after, change) == every from: Case {
    if is_case_of(from, before.questions) { contrast.agree(before.rows, traced, from) }
  }

  prove every from: Case, to: Case {
    if leads_to(before, after, change, from, to) {
      is_case_of(from, before.questions) == is_case_of(to, after.questions)
    }
  }

  // A merge takes each case to just one.
  prove every from: Case, to: Case, other: Case {
    if leads_to(before, after, change, from, to) and leads_to(before, after, change, from, other) {
      to == other
    }
  }

  prove every from: Case, to: Case, message: Text {
    if leads_to(before, after, change, from, to) {
      gives(traced, from, message) == gives(after.rows, to, message)
    }
  }

  prove every from: Case, message: Text {
    if gives(before.rows, from, message) { is_case_of(from, before.questions) }
  }

  prove every to: Case, message: Text {
    if gives(after.rows, to, message) { is_case_of(to, after.questions) }
  }
}
