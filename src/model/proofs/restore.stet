// Why tracing a merged table's rows back shows whose outcome the merge has altered.
part of restore

spec fn is_traced_back(rows: [Rule], before: Table, after: Table, change: Reshaping) -> Bool {
  every from: Case, message: Text {
    gives(rows, from, message) == any to: Case {
      leads_to(before, after, change, from, to) and gives(after.rows, to, message)
    }
  }
}

proof fn tracing_back_shows_who_is_altered(
  before: Table,
  after: Table,
  change: Reshaping,
  traced: [Rule],
) {
  require change is :merge(_) and rewrite.has_new_questions(before, after, change)
  require moves_everyone(before, after, change) and is_traced_back(traced, before, after, change)
  claim alters_nobody(before, after, change) == every from: Case {
    if is_case_of(from, before.questions) { contrast.agree(before.rows, traced, from) }
  }

  prove every from: Case, to: Case {
    if leads_to(before, after, change, from, to) {
      is_case_of(from, before.questions) == is_case_of(to, after.questions)
    }
  }

  // A merge takes each case to just one.
  prove every from: Case, to: Case, other: Case {
    if leads_to(before, after, change, from, to) and leads_to(before, after, change, from, other) {
      to == other
    }
  }

  prove every from: Case, to: Case, message: Text {
    if leads_to(before, after, change, from, to) {
      gives(traced, from, message) == gives(after.rows, to, message)
    }
  }

  prove every from: Case, message: Text {
    if gives(before.rows, from, message) { is_case_of(from, before.questions) }
  }

  prove every to: Case, message: Text {
    if gives(after.rows, to, message) { is_case_of(to, after.questions) }
  }
}
