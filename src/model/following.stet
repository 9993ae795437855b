// Settles a whole draft at once, by giving the categories that a merge or a deletion joins the
// published outcomes of one of them.
import ./choices { Choices }
import ./decision_table { Table }
import ./region { Case, is_case_of }
import ./reshaping { Reshaping }
import ./rewrite { leads_to }
import ./rules { Rule, gives, is_consistent, rows_fit }
import ./words { Name }
import ./written { invalid }

part proofs/following

// The same answers, with the followed category in place of any that the change joins to it.
pub spec fn stand_in(published: Table, change: Reshaping, followed: Name, from: Case) -> Case {
  at = published.position(change.question().name) else return from
  names = published.questions[at].categories
  answer = from.get(at) else return from
  name = names.get(answer) else return from
  category = names.find_where(each => each == followed) else return from
  if change.joins(name) { from.with_item_at(at, category) } else { from }
}

// In `after`, everyone gets just what their stand-in gets in the published table.
pub spec fn follows(after: Table, published: Table, change: Reshaping, followed: Name) -> Bool {
  every from: Case, to: Case, message: Text {
    if is_case_of(from, published.questions) and leads_to(published, after, change, from, to) {
      gives(after.rows, to, message)
        == gives(published.rows, stand_in(published, change, followed, from), message)
    }
  }
}

// Only the rows of `draft` are replaced, and the new ones owe nothing to them.
pub fn follow(draft: Table, published: Table, change: Reshaping, followed: Name) -> Table {
  claim succeeds == (change.is_valid() and change.joins(followed))
  claim if succeeds {
    rewrite.has_new_questions(published, result, change)
      and follows(result, published, change, followed)
  }

  claim if succeeds {
    result.title == draft.title
      and result.questions == draft.questions
      and result.examples == draft.examples
  }

  // Nothing is left that could keep it from being published.
  claim if succeeds { result.rows.size <= published.rows.size }
  claim if succeeds and is_consistent(published.rows) { is_consistent(result.rows) }

  if not change.joins(followed) {
    fail invalid("follow", "The change doesn't merge or delete that category.")
  }

  // With no rows for the others, rewriting spreads the followed category's rows over them.
  kept = keep_only(published, change, followed)
  rewritten = rewrite.rewrite(kept, change)
  if rewritten.questions != draft.questions {
    panic("a decision doesn't alter a draft's questions")
  }

  after = Table(draft.title, draft.questions, rewritten.rows, draft.examples)
  proof rewriting_kept_cases_follows(published, kept, change, followed, after)
  after
}

fn keep_only(published: Table, change: Reshaping, followed: Name) -> Table {
  claim result.questions == published.questions and result.rows.size <= published.rows.size
  claim every case: Case, message: Text {
    gives(result.rows, case, message)
      == (gives(published.rows, case, message) and is_kept(published, change, followed, case))
  }

  at = rewrite.position_of(published, change)
  names = published.questions[at].categories
  kept = Choices.those(
    names.size,
    category => category < names.size
      and (names[category] == followed or not change.joins(names[category])),
  )

  rows = rules.rows_within(published.rows, region.with_cell(published.all_cases(), at, kept))
  Table(published.title, published.questions, rows, [])
}
