// Carries what people decided in a stale draft over to a fresh one, combination by combination.
import ./blending
import ./comparison
import ./contrast { minus }
import ./decision_table { Table }
import ./lineage { History, Lineage }
import ./region { Region }
import ./reshaping { Reshaping }
import ./rewrite

// One table of a stale merge, split or deletion. `since` has the reshapings that have been
// published for it since, and is none if it has gained or lost a question at any time.
pub data OldDraft { published: Table, change: Reshaping, settled: Table, since: List<Reshaping>? }

// `lost_cases` counts the old draft's cases that decisions had altered, and that aren't wholly
// carried over.
pub data Carried { draft: Table, lost_cases: Int }

// `fresh` is what `change` makes of the table that's `published` today.
pub fn carry(stale: OldDraft, published: Table, change: Reshaping, fresh: Table) -> Carried {
  all = stale.settled.all_cases()
  unsettled = rewrite.rewrite(stale.published, stale.change)
  altered = contrast.between(stale.settled.rows, unsettled.rows, all)
  if stale.since is some(since) {
    versions = lineage.trace(stale.published, published, History { since, drafted: none })
    drafts = lineage.trace(stale.settled, fresh, History { since, drafted: change })
    touched = touched_cases(versions, drafts, change)
    if blending.blend(drafts.earlier_rows(), fresh.rows, touched, fresh.all_cases()) is some(rows) {
      return Carried {
        draft: Table(fresh.title, fresh.questions, rows, fresh.examples),
        lost_cases: region.total_cases(minus(altered, wholly_carried(drafts, touched), all)),
      }
    }
  }

  Carried { draft: fresh, lost_cases: region.total_cases(minus(altered, [], all)) }
}

// The fresh draft's cases that are new, or that some changed case of the published table leads to.
fn touched_cases(versions: Lineage, drafts: Lineage, change: Reshaping) -> List<Region> {
  published = versions.today
  changed = contrast.between(published.rows, versions.earlier_rows(), published.all_cases())
    + versions.new_cases()
  compared = comparison.compare(published, drafts.today, change)
  changed.map(cases => compared.in_draft(cases)) + drafts.new_cases()
}

// The old draft's cases of which no part has been merged or touched.
fn wholly_carried(drafts: Lineage, touched: [Region]) -> List<Region> {
  spoiled = touched.map(cases => drafts.ancestors(cases))
  minus([drafts.intact_cases()], spoiled, drafts.earlier.all_cases())
}
