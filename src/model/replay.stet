// Brings an edit's draft past the reshapings that have been published since it was proposed.
import ./contrast
import ./decision_table { Table }
import ./region { Case, is_case_of }
import ./reshaping { Reshaping }
import ./rewrite { ends_up, rewritten }
import ./rules { is_covered }

// Rewrites the draft as if it had been a published table all along.
pub fn replay(settled: Table, since: [Reshaping]) -> Table {
  claim if succeeds { result == rewritten(settled, since) }

  // Whoever it gave no message still gets none.
  claim if succeeds {
    every from: Case, to: Case {
      if is_case_of(from, settled.questions)
          and ends_up(settled, since, from, to)
          and is_covered(result.rows, to) {
        is_covered(settled.rows, from)
      }
    }
  }

  var draft = settled
  for change in since {
    draft = rewrite.rewrite(draft, change)
    draft.check_size()
  }

  draft
}

// Whether decisions gave some case of `after` other messages than rewriting `before` did.
pub fn was_decided(before: Table, after: Table, change: Reshaping) -> Bool {
  claim if succeeds {
    rewrite.rewrite(before, change) returns unsettled
      and result == any case: Case {
        is_case_of(case, after.questions) and not contrast.agree(after.rows, unsettled.rows, case)
      }
  }

  fresh = rewrite.rewrite(before, change)
  altered = contrast.between(after.rows, fresh.rows, after.all_cases())
  prove if altered.first() is some(cases) {
    region.covers(cases, cases.map(cell => region.some_category(cell)))
  }

  not altered.is_empty()
}
