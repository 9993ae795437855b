// Compares a published table with its draft, whose questions and categories may be different.
import json { Json }
import ./choices { Choices }
import ./decision_table { Example, Table }
import ./region { Region }
import ./reshaping { Reshaping }
import ./rewrite
import ./words { Message, Name }

pub type Comparison {
  pub readonly before: read Table,
  pub readonly after: read Table,
  forward: List<Source>,
  back: List<Source>,
  draft_gaps: List<Region>,
}

// Where one table's question gets its answer from in the other: the question at a position, with
// what each of its categories becomes, or nowhere, so that it could be any of these.
type Source = asked(Size, List<Choices>) | unasked(Choices)

// `change` is none for an author's own edit.
pub fn compare(before: Table, after: Table, change: Reshaping?) -> Comparison {
  Comparison {
    before,
    after,
    forward: sources(before, after, (question, was, now) => becomes(change, question, was, now)),
    back: sources(after, before, (question, now, was) => becomes(change, question, was, now)),
    draft_gaps: after.gaps(),
  }
}

fn becomes(change: Reshaping?, question: Name, was: Name, now: Name) -> Bool {
  if change is some(reshaping) and reshaping.question().name == question {
    return reshaping.becomes(was, now)
  }

  was == now
}

fn sources(from: Table, to: Table, leads_to: pure fn(Name, Name, Name) -> Bool) -> List<Source> {
  to.questions.map(asked => {
    at = from.position(asked.name) else return Source.unasked(asked.all_choices())
    Source.asked(
      at,
      rewrite.successors(from.questions[at], asked, (a, b) => leads_to(asked.name, a, b)),
    )
  })
}

fn translate(cases: Region, by: [Source]) -> Region {
  by.map(source => match source {
    :asked(at, moves) => rewrite.move_cell(cases[at], moves)
    :unasked(everything) => everything
  })
}

// The draft's cases that these cases of the published table can become.
fn Comparison.in_draft(self, cases: Region) -> Region { translate(cases, @forward) }

// The published table's cases that can become these cases of the draft.
fn Comparison.in_published(self, cases: Region) -> Region { translate(cases, @back) }

// What some cases get. It's mixed if rows contradict each other there, or the cases don't all get
// the same. That may involve every row, so it has their positions and not their messages.
pub type Outcome = no_message | message(Message) | mixed_rows(List<Size>)
pub Outcome is Json

// What the draft gives to these cases of the published table.
pub fn Comparison.outcome_in_draft(self, published_cases: Region) -> Outcome {
  cases = @in_draft(published_cases)
  matching = @after.rows_matching(cases)
  message = @after.rows[matching.first() else return :no_message].message
  is_mixed = matching.any(at => @after.rows[at].message != message)
    or @draft_gaps.any(gap => region.overlap(gap, cases))
  if is_mixed { :mixed_rows(matching) } else { :message(message) }
}

pub data ChangedExample { example: Example, before: Outcome, after: Outcome }

// It goes by the published table's examples, so removing one from a draft can't hide a change.
pub fn Comparison.changed_examples(self) -> List<ChangedExample> {
  @before.examples.filter_map(example => {
    before: Outcome = if @before.message_for(example.case) is some(message) {
      :message(message)
    } else {
      :no_message
    }

    after = @outcome_in_draft(region.of_case(example.case))
    if before == after { none } else { ChangedExample { example, before, after } }
  })
}

// Returns the published table's cases that have no message and could get one, as regions that
// don't overlap.
pub fn Comparison.newly_covered(self) -> List<Region> {
  var found = List<Region>(), gaps = @before.gaps()
  for row in @after.rows {
    reached = @in_published(row.cells)
    for gap in gaps {
      if region.overlap(gap, reached) { found.push(region.common(gap, reached)) }
    }

    gaps = region.subtract_from_all(gaps, reached)
  }

  found
}

// Returns the positions of the published rows that match some case that becomes one of these.
pub fn Comparison.published_rows_behind(self, cases: Region) -> List<Size> {
  @before.rows_matching(@in_published(cases))
}
