// What a reviewer is told about one draft.
import json { Json }
import ./comparison { ChangedExample, Comparison, Outcome }
import ./decision_table { Table }
import ./region { Region }
import ./reshaping { Reshaping }
import ./rules
import ./words { Label, Message }
import ./written { Answers, When }

pub data Totals {
  contradictions: Int,
  uncovered_cases: Int,
  newly_covered_cases: Int,
  changed_examples: Int,
}

pub Totals is Json { is_saved = true }

// A new table has nothing `before` it.
pub fn totals(before: Table?, after: Table, change: Reshaping?) -> Totals {
  var found = Totals {
    contradictions: rules.contradictions(after.rows).size,
    uncovered_cases: after.gaps().sum(region.case_count),
    newly_covered_cases: 0,
    changed_examples: 0,
  }

  if before is some(published) {
    compared = comparison.compare(published, after, change)
    found.newly_covered_cases = compared.newly_covered().sum(region.case_count)
    found.changed_examples = compared.changed_examples().size
  }

  found
}

// The part of each list to show, since one can have many thousands of items.
pub data Window { skip: Size, limit: Size }

pub data Listing<T> { total: Int = 0, items: List<T> = [] }
pub Listing<T: Json> is Json

fn Window.show<T, View: Owned>(self, all: [T], describe: fn(T) -> View) -> Listing<View> {
  Listing { total: all.size, items: all[min(@skip, all.size)..].first_items(@limit).map(describe) }
}

pub data Findings is Json {
  contradictions: Listing<Contradiction>,
  uncovered: Listing<Gap>,
  newly_covered: Listing<NewlyCovered> = Listing {},
  changed_examples: Listing<ExampleChange> = Listing {},
}

// Two `rows` of the draft, which both match `when`. `published_rows` are those that were behind
// these cases before the change.
pub data Contradiction {
  rows: [Int; 2],
  messages: [Message; 2],
  when: When,
  published_rows: List<Size>,
}

pub data Gap { when: When, cases: Int }

// `when` has the published table's categories.
pub data NewlyCovered { when: When, cases: Int, after: Outcome }

pub data ExampleChange { name: Label, answers: Answers, before: Outcome, after: Outcome }

pub fn findings(before: Table?, after: Table, change: Reshaping?, window: Window) -> Findings {
  compared: Comparison? = if before is some(published) {
    comparison.compare(published, after, change)
  } else {
    none
  }

  var found = Findings {
    contradictions: window.show(rules.contradictions(after.rows), ((first, second)) => {
      describe_contradiction(after, first, second, compared)
    }),
    uncovered: window.show(after.gaps(), gap => {
      Gap { when: written.write_when(after, gap), cases: region.case_count(gap) }
    }),
  }

  if compared is some(both) {
    found.newly_covered = window.show(both.newly_covered(), cases => describe_gain(both, cases))
    found.changed_examples =
      window.show(both.changed_examples(), entry => describe_example(both, entry))
  }

  found
}

fn describe_contradiction(
  draft: Table,
  first: Size,
  second: Size,
  compared: Comparison?,
) -> Contradiction {
  cases = region.common(draft.rows[first].cells, draft.rows[second].cells)
  Contradiction {
    rows: [first, second],
    messages: [draft.rows[first].message, draft.rows[second].message],
    when: written.write_when(draft, cases),
    published_rows: compared?.published_rows_behind(cases) else [],
  }
}

fn describe_gain(compared: Comparison, cases: Region) -> NewlyCovered {
  NewlyCovered {
    when: written.write_when(compared.before, cases),
    cases: region.case_count(cases),
    after: compared.outcome_in_draft(cases),
  }
}

fn describe_example(compared: Comparison, changed: ChangedExample) -> ExampleChange {
  shown = written.write_example(compared.before, changed.example)
  ExampleChange {
    name: shown.name,
    answers: shown.answers,
    before: changed.before,
    after: changed.after,
  }
}
