// Traces a table's cases across the merges and splits that have been published between two of its
// versions. Both ask the same questions, in any order.
import ./choices { Choices }
import ./comparison { Source }
import ./decision_table { Table }
import ./region { Region }
import ./reshaping { Reshaping }
import ./rules { Rule }
import ./words { Name }

// `since` is in the order of publication. If the two versions are drafts, `drafted` is the change
// that both were rewritten for.
pub data History { since: read List<Reshaping>, drafted: read Reshaping? }

// Both drafts have this category because of their own change, so it has no past.
fn History.is_drafted(self, question: Name, category: Name) -> Bool {
  @drafted is some(change) and change.is_of(question) and change.makes(category)
}

// The earlier category that one of today's stands for. A part stands for what it was split from,
// and whatever came of a merge is new.
fn History.origin(self, question: Name, category: Name) -> Name? {
  if @is_drafted(question, category) { return category }

  var name = category
  for change in reverse @since {
    if not change.is_of(question) or not change.makes(name) { continue }
    :split(split) = change else return none
    name = split.category
  }

  name
}

// Whether no part of an earlier category has been merged.
fn History.is_intact(self, question: Name, category: Name) -> Bool {
  if @is_drafted(question, category) { return true }

  var parts: List<Name> = [category]
  for change in @since {
    if not change.is_of(question) or not parts.any(part => change.takes(part)) { continue }
    :split(split) = change else return false
    parts.retain(part => part != split.category)
    parts.extend(split.into)
  }

  true
}

pub type Lineage {
  pub readonly earlier: read Table,
  pub readonly today: read Table,
  pub readonly history: History,
  forward: List<Source>,
  back: List<Source>,
}

pub fn trace(earlier: Table, today: Table, history: History) -> Lineage {
  Lineage {
    earlier,
    today,
    history,
    forward: comparison.sources(
      earlier,
      today,
      (question, was, now) => history.origin(question, now) == some(was),
    ),
    back: comparison.sources(
      today,
      earlier,
      (question, now, was) => history.origin(question, now) == some(was),
    ),
  }
}

// Today's cases that stand for these earlier ones.
fn Lineage.descendants(self, cases: Region) -> Region { comparison.translate(cases, @forward) }

// The earlier cases that these of today's stand for.
pub fn Lineage.ancestors(self, cases: Region) -> Region { comparison.translate(cases, @back) }

// Today's cases that stand for no earlier one.
pub fn Lineage.new_cases(self) -> List<Region> {
  region.subtract(@today.all_cases(), @descendants(@earlier.all_cases()))
}

// The earlier table's rows, in today's terms. A row that nothing stands for any more is left out.
pub fn Lineage.earlier_rows(self) -> List<Rule> {
  rows = @earlier.rows.map(row => Rule { cells: @descendants(row.cells), message: row.message })
  rules.rows_within(rows, @today.all_cases())
}

// The earlier cases that have had no part merged.
pub fn Lineage.intact_cases(self) -> Region {
  @earlier.questions.map(
    asked => Choices.those(
      asked.categories.size,
      at => at < asked.categories.size and @history.is_intact(asked.name, asked.categories[at]),
    )
  )
}
