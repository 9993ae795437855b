// Carries what people decided in a stale draft over to a fresh one, combination by combination.
import ./blending
import ./comparison { can_become }
import ./contrast { agree, minus }
import ./decision_table { Table, max_rows }
import ./lineage { History, Lineage }
import ./region { Case, Region, all_fit, any_covers, cases_of, is_case_of }
import ./reshaping { Reshaping }
import ./rewrite
import ./rules { gives }

// One table of a stale merge, split or deletion. `since` has the reshapings that have been
// published for it since, and is none if it has gained or lost a question at any time.
pub data OldDraft { published: Table, change: Reshaping, settled: Table, since: List<Reshaping>? }

// `lost_cases` counts the old draft's cases that decisions had altered, and that aren't wholly
// carried over.
pub data Carried { draft: Table, lost_cases: Int }

// For a table that has no old draft.
pub fn afresh(take fresh: Table) -> Carried { Carried { draft: fresh, lost_cases: 0 } }

// The old draft had this case of the new one, and each published case that leads to it has the
// outcome that it had then. `versions` is of the published tables, and `drafts` of their drafts.
spec fn is_untouched(versions: Lineage, drafts: Lineage, change: Reshaping, to: Case) -> Bool {
  drafts.had(to) and every from: Case {
    if can_become(versions.today, drafts.today, change, from, to) { is_as_before(versions, from) }
  }
}

spec fn is_as_before(versions: Lineage, from: Case) -> Bool {
  versions.had(from) and every message: Text {
    gives(versions.today.rows, from, message) == versions.gave(from, message)
  }
}

// No part of this case of the old draft has been merged or touched.
spec fn is_wholly_carried(
  versions: Lineage,
  drafts: Lineage,
  change: Reshaping,
  was: Case,
) -> Bool {
  drafts.is_intact(was) and every to: Case {
    if drafts.stands_for(was, to) { is_untouched(versions, drafts, change, to) }
  }
}

// `unsettled` is the old draft as it would be with no decisions.
spec fn Carried.is_afresh(self, settled: Table, unsettled: Table, fresh: Table) -> Bool {
  @draft == fresh
    and @lost_cases
      == cases_of(settled.questions).count(was => not agree(settled.rows, unsettled.rows, was))
}

spec fn Carried.is_carried_over(
  self,
  versions: Lineage,
  drafts: Lineage,
  change: Reshaping,
  unsettled: Table,
) -> Bool {
  every to: Case, message: Text {
    if is_case_of(to, drafts.today.questions) {
      gives(@draft.rows, to, message)
        == if is_untouched(versions, drafts, change, to) {
          drafts.gave(to, message)
        } else {
          gives(drafts.today.rows, to, message)
        }
    }
  }
    and @lost_cases == cases_of(drafts.earlier.questions).count(was => {
      not agree(drafts.earlier.rows, unsettled.rows, was)
        and not is_wholly_carried(versions, drafts, change, was)
    })
}

// `fresh` is what `change` makes of the table that's `published` today.
pub fn carry(stale: OldDraft, published: Table, change: Reshaping, fresh: Table) -> Carried {
  claim if succeeds {
    rewrite.rewrite(stale.published, stale.change) returns unsettled
      and (result.is_afresh(stale.settled, unsettled, fresh)
        or (stale.since is some(since)
          and result.is_carried_over(
            lineage.trace(stale.published, published, History { since, drafted: none }),
            lineage.trace(stale.settled, fresh, History { since, drafted: change }),
            change,
            unsettled,
          )))
  }

  claim if succeeds {
    result.draft.title == fresh.title
      and result.draft.questions == fresh.questions
      and result.draft.examples == fresh.examples
  }

  claim if succeeds and stale.settled.rows.size <= max_rows and fresh.rows.size <= max_rows {
    result.draft.rows.size <= max_rows
  }

  unsettled = rewrite.rewrite(stale.published, stale.change)
  if stale.since is some(since) {
    versions = lineage.trace(stale.published, published, History { since, drafted: none })
    drafts = lineage.trace(stale.settled, fresh, History { since, drafted: change })
    if carry_untouched(versions, drafts, change, unsettled) is some(carried) { return carried }
  }

  Carried { draft: fresh, lost_cases: count_altered(stale.settled, unsettled, []) }
}

// Returns none if the draft would have too many rows.
fn carry_untouched(
  versions: Lineage,
  drafts: Lineage,
  change: Reshaping,
  unsettled: Table,
) -> Carried? {
  claim if result is some(carried) { carried.is_carried_over(versions, drafts, change, unsettled) }

  fresh = drafts.today
  touched = touched_cases(versions, drafts, change)
  rows = try blending.blend(drafts.earlier_rows(), fresh.rows, touched, fresh.all_cases())
  Carried {
    draft: Table(fresh.title, fresh.questions, rows, fresh.examples),
    lost_cases: count_altered(drafts.earlier, unsettled, wholly_carried(drafts, touched)),
  }
}

// The fresh draft's cases that are new, or that some changed case of the published table leads to.
fn touched_cases(versions: Lineage, drafts: Lineage, change: Reshaping) -> List<Region> {
  claim all_fit(result, drafts.today.questions)
  claim every to: Case {
    any_covers(result, to)
      == (is_case_of(to, drafts.today.questions) and not is_untouched(versions, drafts, change, to))
  }

  compared = comparison.compare(versions.today, drafts.today, change)
  all = drafts.today.all_cases()
  changed = changed_cases(versions)
  var touched = drafts.new_cases()
  for done, cases in changed {
    invariant every to: Case {
      any_covers(touched, to)
        == (is_case_of(to, drafts.today.questions)
          and (not drafts.had(to) or any i in 0..done { compared.leads_from(changed[i], to) }))
    }

    reached = compared.in_draft(cases)
    if region.overlap(all, reached) { touched.push(region.common(all, reached)) }
  }

  touched
}

fn changed_cases(versions: Lineage) -> List<Region> {
  claim all_fit(result, versions.today.questions)
  claim every from: Case {
    any_covers(result, from)
      == (is_case_of(from, versions.today.questions) and not is_as_before(versions, from))
  }

  published = versions.today
  contrast.between(published.rows, versions.earlier_rows(), published.all_cases())
    + versions.new_cases()
}

fn wholly_carried(drafts: Lineage, touched: [Region]) -> List<Region> {
  claim if all_fit(touched, drafts.today.questions) {
    every was: Case {
      any_covers(result, was)
        == (drafts.is_intact(was)
          and every to: Case { not (drafts.stands_for(was, to) and any_covers(touched, to)) })
    }
  }

  spoiled = touched.map(cases => drafts.ancestors(cases))
  minus([drafts.intact_cases()], spoiled, drafts.earlier.all_cases())
}

// ## What decisions have altered

// Whether decisions gave some case of `after` other messages than rewriting `before` did.
pub fn was_decided(before: Table, after: Table, change: Reshaping) -> Bool {
  claim if succeeds {
    rewrite.rewrite(before, change) returns unsettled
      and result == any case: Case {
        is_case_of(case, after.questions) and not agree(after.rows, unsettled.rows, case)
      }
  }

  altered = altered_cases(after, rewrite.rewrite(before, change))
  proof region.empty_means_no_case(altered, after.questions)
  not altered.is_empty()
}

// `unsettled` is the draft as it would be with no decisions.
fn altered_cases(settled: Table, unsettled: Table) -> List<Region> {
  contrast.between(settled.rows, unsettled.rows, settled.all_cases())
}

// Counts the cases that decisions have altered, apart from those that are `kept`.
fn count_altered(settled: Table, unsettled: Table, kept: [Region]) -> Int {
  claim result == cases_of(settled.questions).count(case => {
    not agree(settled.rows, unsettled.rows, case) and not any_covers(kept, case)
  })

  lost = minus(altered_cases(settled, unsettled), kept, settled.all_cases())
  prove every case in cases_of(settled.questions) { is_case_of(case, settled.questions) } by {
    region.each_case_is_listed_once(settled.questions, case)
  }

  region.total_cases(lost)
}
