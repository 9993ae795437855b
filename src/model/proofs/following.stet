// Why rewriting only the kept cases gives everyone the outcome of their stand-in.
part of following

// Someone with this published case is in the followed category, or in one that isn't joined to it.
spec fn is_kept(published: Table, change: Reshaping, followed: Name, from: Case) -> Bool {
  at = published.position(change.question().name) else return false
  is_case_of(from, published.questions)
    and published.questions[at].categories.get(from[at]) is some(name)
    and (name == followed or not change.joins(name))
}

// Of the kept cases, a stand-in is the only one that leads where `from` does.
proof fn stand_in_is_the_kept_source(
  published: Table,
  after: Table,
  change: Reshaping,
  followed: Name,
  from: Case,
  to: Case,
) {
  require change.is_valid() and change.joins(followed)
  require rewrite.has_new_questions(published, after, change)
  require is_case_of(from, published.questions) and leads_to(published, after, change, from, to)

  spec source = stand_in(published, change, followed, from)
  claim is_kept(published, change, followed, source)
    and leads_to(published, after, change, source, to)
  claim every other: Case {
    if is_kept(published, change, followed, other)
        and leads_to(published, after, change, other, to) {
      other == source
    }
  } by {
    if is_kept(published, change, followed, other)
        and leads_to(published, after, change, other, to)
        and published.position(change.question().name) is some(at) {
      prove every i in 0..other.size { other[i] == source[i] } by {
        if change is :delete(_) and i != at {
          prove other[i] == to[if i < at { i } else { i - 1 }]
        }
      }
    }
  }
}

proof fn rewriting_kept_cases_follows(
  published: Table,
  kept: Table,
  change: Reshaping,
  followed: Name,
  after: Table,
) {
  require change.is_valid() and change.joins(followed)
  require rewrite.has_new_questions(published, after, change)
  require every case: Case, message: Text {
    gives(kept.rows, case, message)
      == (gives(published.rows, case, message) and is_kept(published, change, followed, case))
  }

  require every to: Case, message: Text {
    gives(after.rows, to, message) == any from: Case {
      leads_to(published, after, change, from, to) and gives(kept.rows, from, message)
    }
  }

  claim follows(after, published, change, followed)
  claim if is_consistent(published.rows) { is_consistent(after.rows) }

  prove every from: Case, to: Case, message: Text {
    if is_case_of(from, published.questions) and leads_to(published, after, change, from, to) {
      gives(after.rows, to, message)
        == gives(published.rows, stand_in(published, change, followed, from), message)
    }
  } by {
    stand_in_is_the_kept_source(published, after, change, followed, from, to)
  }

  rules.consistent_means_one_message(published.rows)
  rules.consistent_means_one_message(after.rows)
}
