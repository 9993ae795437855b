// Compares a published table with its draft, whose questions and categories may be different.
import ./choices { Choices }
import ./decision_table { Example, Table }
import ./region { Region }
import ./reshaping { Reshaping }
import ./rewrite
import ./rules
import ./words { Message, Name }

pub type Comparison {
  pub readonly before: read Table,
  pub readonly after: read Table,
  forward: List<Source>,
  back: List<Source>,
}

// Where one table's question gets its answer from in the other: the question at a position, with
// what each of its categories becomes, or nowhere, so that it could be any of these.
type Source = asked(Size, List<Choices>) | unasked(Choices)

// `change` is none for an author's own edit.
pub fn compare(before: Table, after: Table, change: Reshaping?) -> Comparison {
  Comparison {
    before,
    after,
    forward: sources(before, after, (question, was, now) => becomes(change, question, was, now)),
    back: sources(after, before, (question, now, was) => becomes(change, question, was, now)),
  }
}

fn becomes(change: Reshaping?, question: Name, was: Name, now: Name) -> Bool {
  if change is some(reshaping) and reshaping.question().name == question {
    return reshaping.becomes(was, now)
  }

  was == now
}

fn sources(from: Table, to: Table, leads_to: pure fn(Name, Name, Name) -> Bool) -> List<Source> {
  to.questions.map(asked => {
    at = from.position(asked.name) else return Source.unasked(asked.all_choices())
    Source.asked(
      at,
      rewrite.successors(from.questions[at], asked, (a, b) => leads_to(asked.name, a, b)),
    )
  })
}

fn translate(cases: Region, by: [Source]) -> Region {
  by.map(source => match source {
    :asked(at, moves) => rewrite.move_cell(cases[at], moves)
    :unasked(everything) => everything
  })
}

// The draft's cases that these cases of the published table can become.
pub fn Comparison.in_draft(self, cases: Region) -> Region { translate(cases, @forward) }

// The published table's cases that can become these cases of the draft.
pub fn Comparison.in_published(self, cases: Region) -> Region { translate(cases, @back) }

pub data ChangedExample { example: Example, before: List<Message?>, after: List<Message?> }

// It goes by the published table's examples, so removing one from a draft can't hide a change.
pub fn Comparison.changed_examples(self) -> List<ChangedExample> {
  @before.examples.filter_map(example => {
    case = region.of_case(example.case)
    (before, after) = (@before.outcomes(case), @after.outcomes(@in_draft(case)))
    if before == after { none } else { ChangedExample { example, before, after } }
  })
}

// Returns the published table's cases that have no message and could get one, as regions that
// don't overlap.
pub fn Comparison.newly_covered(self) -> List<Region> {
  var found = List<Region>(), gaps = rules.gaps(@before.rows, @before.all_cases())
  for row in @after.rows {
    reached = @in_published(row.cells)
    for gap in gaps {
      if region.overlap(gap, reached) { found.push(region.common(gap, reached)) }
    }

    gaps = region.subtract_from_all(gaps, reached)
  }

  found
}

// Returns the positions of the published rows that match some case that becomes one of these.
pub fn Comparison.published_rows_behind(self, cases: Region) -> List<Size> {
  origin = @in_published(cases)
  var positions = List<Size>()
  for at, row in @before.rows {
    if region.overlap(row.cells, origin) { positions.push(at) }
  }

  positions
}
