// Why a reshaping spreads a message just when it joins a case that has one to a case that has none.
part of refresh

pub proof fn joining_shows_what_spreads(before: Table, change: Reshaping, after: Table) {
  require rewrite.rewrite(before, change) returns fresh and fresh == after
  claim spreads_nothing(before, after, change)
    == (change is :split(_) or every a: Case, b: Case {
      if are_joined(before, change, a, b) and is_covered(before.rows, a) {
        is_covered(before.rows, b)
      }
    })

  prove every to: Case {
    is_covered(after.rows, to) == any from: Case {
      leads_to(before, after, change, from, to) and is_covered(before.rows, from)
    }
  } by {
    covered_means_a_message(before.rows)
    covered_means_a_message(after.rows)
  }

  prove every from: Case {
    if is_covered(before.rows, from) { is_case_of(from, before.questions) }
  }

  if change is not :split(_) {
    prove every a: Case, b: Case, to: Case {
      if is_case_of(a, before.questions)
          and is_case_of(b, before.questions)
          and leads_to(before, after, change, a, to) {
        leads_to(before, after, change, b, to) == are_joined(before, change, a, b)
      }
    } by {
      if is_case_of(a, before.questions)
          and is_case_of(b, before.questions)
          and leads_to(before, after, change, a, to) {
        joined_cases_meet(before, change, after, a, b, to)
      }
    }

    prove every from: Case {
      if is_case_of(from, before.questions) {
        any to: Case { leads_to(before, after, change, from, to) }
      }
    } by {
      if is_case_of(from, before.questions) {
        rewrite.every_old_case_leads_somewhere(before, change, from)
      }
    }
  }
}

proof fn joined_cases_meet(
  before: Table,
  change: Reshaping,
  after: Table,
  a: Case,
  b: Case,
  to: Case,
) {
  require change is not :split(_) and rewrite.has_new_questions(before, after, change)
  require is_case_of(a, before.questions) and is_case_of(b, before.questions)
  require leads_to(before, after, change, a, to)
  claim leads_to(before, after, change, b, to) == are_joined(before, change, a, b)

  if change is :delete(_)
      and before.position(change.question().name) is some(at)
      and leads_to(before, after, change, b, to) {
    prove every i in 0..a.size {
      i == at or (a[i] == to[if i < at { i } else { i - 1 }] and b[i] == a[i])
    }
  }
}

proof fn covered_means_a_message(rows: [Rule]) {
  claim every case: Case {
    is_covered(rows, case) == any message: Text { gives(rows, case, message) }
  }

  prove every row in rows {
    every case: Case {
      if region.covers(row.cells, case) { gives(rows, case, row.message) }
    }
  }
}
