// What a reviewer is told about one draft.
import json { Json }
import ./comparison { BriefOutcome, ChangedExample, ChangedGroup, Comparison, Outcome }
import ./decision_table { Table }
import ./region { Region, cases_of, fits, is_case_of }
import ./reshaping { Reshaping }
import ./rules { is_consistent, is_covered }
import ./words { Label, Message }
import ./written { Answers, When, describes, names_case }

pub data Totals {
  contradictions: Int,
  uncovered_cases: Int,
  newly_covered_cases: Int,
  changed_examples: Int,
  changed_cases: Int? = none,  // Totals that were stored before it was counted don't have it.
}

pub Totals is Json {
  is_saved = true
  writes_null = true
}

// A new table has nothing `before` it.
pub fn totals(before: Table?, after: Table, change: Reshaping?) -> Totals {
  claim result.contradictions == rules.contradictions(after.rows).size
  claim result.uncovered_cases
    == cases_of(after.questions).count(case => not is_covered(after.rows, case))
  claim match before {
    some(published) => {
      compared = comparison.compare(published, after, change)
      result.newly_covered_cases
        == cases_of(published.questions).count(case => compared.gains_a_message(case))
    }
    none => result.newly_covered_cases == 0
      and result.changed_examples == 0
      and result.changed_cases == some(0)
  }

  claim if before is some(published) and is_consistent(published.rows) {
    compared = comparison.compare(published, after, change)
    result.changed_examples == published.examples.count(example => compared.changes(example.case))
      and result.changed_cases is some(count)
      and count == cases_of(published.questions).count(case => compared.loses_its_message(case))
  }

  var found = Totals {
    contradictions: rules.contradictions(after.rows).size,
    uncovered_cases: uncovered_count(after),
    newly_covered_cases: 0,
    changed_examples: 0,
    changed_cases: 0,
  }

  if before is some(published) {
    compared = comparison.compare(published, after, change)
    found.newly_covered_cases = newly_covered_count(compared)
    found.changed_examples = compared.changed_examples().size
    found.changed_cases = changed_count(compared)
  }

  found
}

fn uncovered_count(draft: Table) -> Int {
  claim result == cases_of(draft.questions).count(case => not is_covered(draft.rows, case))

  gaps = draft.gaps()
  prove every case in cases_of(draft.questions) { is_case_of(case, draft.questions) } by {
    region.each_case_is_listed_once(draft.questions, case)
  }

  prove every case in cases_of(draft.questions) {
    region.times_covered(gaps, case) == Int(not is_covered(draft.rows, case))
  }

  region.total_cases(gaps)
}

fn newly_covered_count(compared: Comparison) -> Int {
  claim result == cases_of(compared.before.questions).count(case => compared.gains_a_message(case))

  region.total_cases(compared.newly_covered())
}

fn changed_count(compared: Comparison) -> Int {
  claim if is_consistent(compared.before.rows) {
    result == cases_of(compared.before.questions).count(case => compared.loses_its_message(case))
  }

  region.total_cases(compared.changed_outcomes().map(group => group.cells))
}

// The part of each list to show, since one can have many thousands of items.
pub data Window { skip: Size, limit: Size }

pub data Listing<T> { total: Int = 0, items: List<T> = [] }
pub Listing<T: Json> is Json

// The listing has the list's true size, and as many items as the window has room for.
spec fn Window.is_filled_by<View>(self, listing: Listing<View>, total: Int) -> Bool {
  listing.total == total and listing.items.size == min(@limit, max(total - @skip, 0))
}

fn Window.show<T, View: Owned>(self, all: [T], describe: fn(T) -> View) -> Listing<View> {
  Listing { total: all.size, items: all[min(@skip, all.size)..].first_items(@limit).map(describe) }
}

pub data Findings is Json {
  contradictions: Listing<Contradiction>,
  uncovered: Listing<Gap>,
  newly_covered: Listing<NewlyCovered> = Listing {},
  changed_examples: Listing<ExampleChange> = Listing {},
  changed_outcomes: Listing<OutcomeChange> = Listing {},
}

// Two `rows` of the draft, which both match `when`. `published_rows` are those that were behind
// these cases before the change.
pub data Contradiction {
  rows: [Int; 2],
  messages: [Message; 2],
  when: When,
  published_rows: List<Size>,
}

spec fn Contradiction.shows(self, draft: Table, first: Int, second: Int) -> Bool {
  a = draft.rows.get(first) else return false
  b = draft.rows.get(second) else return false
  @rows[0] == first
    and @rows[1] == second
    and @messages[0] == a.message
    and @messages[1] == b.message
    and a.cells.size == b.cells.size
    and describes(@when, draft.questions, region.common(a.cells, b.cells))
}

spec fn Contradiction.is_traced(self, compared: Comparison) -> Bool {
  a = compared.after.rows.get(@rows[0]) else return false
  b = compared.after.rows.get(@rows[1]) else return false
  compared.are_rows_behind(@published_rows, region.common(a.cells, b.cells))
}

pub data Gap { when: When, cases: Int }

spec fn Gap.shows(self, draft: Table, gap: Region) -> Bool {
  describes(@when, draft.questions, gap) and @cases == region.count_in(gap, draft.questions)
}

// `when` has the published table's categories.
pub data NewlyCovered { when: When, cases: Int, after: Outcome }

spec fn NewlyCovered.shows(self, compared: Comparison, gain: Region) -> Bool {
  describes(@when, compared.before.questions, gain)
    and @cases == region.count_in(gain, compared.before.questions)
    and compared.is_outcome_of(@after, gain)
}

pub data ExampleChange { name: Label, answers: Answers, before: Outcome, after: Outcome }

spec fn ExampleChange.shows(self, published: Table, changed: ChangedExample) -> Bool {
  @name == changed.example.name
    and names_case(@answers, published.questions, changed.example.case)
    and @before == changed.before
    and @after == changed.after
}

// `when` has the published table's categories.
pub data OutcomeChange { when: When, cases: Int, before: BriefOutcome, after: BriefOutcome }

spec fn OutcomeChange.shows(self, published: Table, group: ChangedGroup) -> Bool {
  describes(@when, published.questions, group.cells)
    and @cases == region.count_in(group.cells, published.questions)
    and @before == :message(group.before)
    and @after == group.after
}

pub fn findings(before: Table?, after: Table, change: Reshaping?, window: Window) -> Findings {
  spec pairs = rules.contradictions(after.rows)
  spec gaps = after.gaps()
  claim window.is_filled_by(result.contradictions, pairs.size)
    and every k, item in result.contradictions.items {
      item.shows(after, pairs[window.skip + k].0, pairs[window.skip + k].1)
    }

  claim if before is some(published) {
    every item in result.contradictions.items {
      item.is_traced(comparison.compare(published, after, change))
    }
  }

  claim window.is_filled_by(result.uncovered, gaps.size)
    and every k, item in result.uncovered.items { item.shows(after, gaps[window.skip + k]) }

  claim if before is some(published) {
    compared = comparison.compare(published, after, change)
    gains = compared.newly_covered()
    window.is_filled_by(result.newly_covered, gains.size)
      and every k, item in result.newly_covered.items {
        item.shows(compared, gains[window.skip + k])
      }
  }

  claim if before is some(published) {
    changed = comparison.compare(published, after, change).changed_examples()
    window.is_filled_by(result.changed_examples, changed.size)
      and every k, item in result.changed_examples.items {
        item.shows(published, changed[window.skip + k])
      }
  }

  claim if before is some(published) {
    groups = comparison.compare(published, after, change).changed_outcomes()
    window.is_filled_by(result.changed_outcomes, groups.size)
      and every k, item in result.changed_outcomes.items {
        item.shows(published, groups[window.skip + k])
      }
  }

  claim if before is none {
    window.is_filled_by(result.newly_covered, 0)
      and window.is_filled_by(result.changed_examples, 0)
      and window.is_filled_by(result.changed_outcomes, 0)
  }

  compared: Comparison? = if before is some(published) {
    comparison.compare(published, after, change)
  } else {
    none
  }

  var found = Findings {
    contradictions: window.show(rules.contradictions(after.rows), ((first, second)) => {
      describe_contradiction(after, first, second, compared)
    }),
    uncovered: window.show(after.gaps(), gap => describe_gap(after, gap)),
  }

  if compared is some(both) {
    found.newly_covered = window.show(both.newly_covered(), cases => describe_gain(both, cases))
    found.changed_examples =
      window.show(both.changed_examples(), entry => describe_example(both, entry))
    found.changed_outcomes =
      window.show(both.changed_outcomes(), group => describe_change(both.before, group))
  }

  found
}

fn describe_contradiction(
  draft: Table,
  first: Size,
  second: Size,
  compared: Comparison?,
) -> Contradiction {
  claim if first < draft.rows.size
      and second < draft.rows.size
      and rules.contradict(draft.rows[first], draft.rows[second]) {
    result.shows(draft, first, second)
  }

  claim if compared is some(both)
      and both.after == draft
      and first < draft.rows.size
      and second < draft.rows.size
      and rules.contradict(draft.rows[first], draft.rows[second]) {
    result.is_traced(both)
  }

  cases = region.common(draft.rows[first].cells, draft.rows[second].cells)
  Contradiction {
    rows: [first, second],
    messages: [draft.rows[first].message, draft.rows[second].message],
    when: written.write_when(draft, cases),
    published_rows: compared?.published_rows_behind(cases) else [],
  }
}

fn describe_gap(draft: Table, gap: Region) -> Gap {
  claim if fits(gap, draft.questions) { result.shows(draft, gap) }

  Gap { when: written.write_when(draft, gap), cases: region.case_count(gap) }
}

fn describe_gain(compared: Comparison, cases: Region) -> NewlyCovered {
  claim if fits(cases, compared.before.questions) { result.shows(compared, cases) }

  NewlyCovered {
    when: written.write_when(compared.before, cases),
    cases: region.case_count(cases),
    after: compared.outcome_in_draft(cases),
  }
}

fn describe_example(compared: Comparison, changed: ChangedExample) -> ExampleChange {
  claim if is_case_of(changed.example.case, compared.before.questions) {
    result.shows(compared.before, changed)
  }

  shown = written.write_example(compared.before, changed.example)
  ExampleChange {
    name: shown.name,
    answers: shown.answers,
    before: changed.before,
    after: changed.after,
  }
}

fn describe_change(published: Table, group: ChangedGroup) -> OutcomeChange {
  claim if fits(group.cells, published.questions) { result.shows(published, group) }

  OutcomeChange {
    when: written.write_when(published, group.cells),
    cases: region.case_count(group.cells),
    before: :message(group.before),
    after: group.after,
  }
}
