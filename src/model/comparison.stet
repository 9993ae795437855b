// Compares a published table with its draft, whose questions and categories may be different.
import json { Json }
import ./choices { Category, Choices }
import ./decision_table { Example, Table }
import ./layers { Difference, Layer, Stack }
import ./question { Question, max_categories }
import ./region {
  Case, Region, all_fit, any_covers, covers, fits, is_case_of, some_category, times_covered,
}
import ./reshaping { Reshaping }
import ./rewrite
import ./rules { Rule, gives, is_consistent, is_covered }
import ./words { Message, Name }

part proofs/comparison, proofs/changed_outcomes

// Whether someone whose case is `from` in the published table can have the case `to` in the draft.
// They answer a question that both ask in the same way, unless it's the one that's reshaped.
pub spec fn can_become(
  before: Table,
  after: Table,
  change: Reshaping?,
  from: Case,
  to: Case,
) -> Bool {
  is_case_of(from, before.questions)
    and is_case_of(to, after.questions)
    and every i in 0..from.size {
      every j in 0..to.size {
        if before.questions[i].name == after.questions[j].name {
          answer_becomes(
            change,
            before.questions[i].name,
            before.questions[i].categories[from[i]],
            after.questions[j].categories[to[j]],
          )
        }
      }
    }
}

spec fn answer_becomes(change: Reshaping?, question: Name, was: Name, now: Name) -> Bool {
  if change is some(reshaping) and reshaping.question().name == question {
    reshaping.becomes(was, now)
  } else {
    was == now
  }
}

pub type Comparison {
  pub readonly before: read Table,
  pub readonly after: read Table,
  pub readonly change: ProofOnly<Reshaping?>,
  forward: List<Source>,
  back: List<Source>,
  draft_gaps: List<Region>,
}
  claim translates(@forward, @before.questions, @after.questions)
  claim translates(@back, @after.questions, @before.questions)
  claim every from: Case, to: Case {
    can_become(@before, @after, @change, from, to)
      == (is_case_of(from, @before.questions) and links(@forward, from, to))
  }

  claim every from: Case, to: Case {
    can_become(@before, @after, @change, from, to)
      == (is_case_of(to, @after.questions) and links(@back, to, from))
  }

  claim all_fit(@draft_gaps, @after.questions)
  claim every case: Case {
    any_covers(@draft_gaps, case)
      == (is_case_of(case, @after.questions) and not is_covered(@after.rows, case))
  }

// Where one table's question gets its answer from in the other: the question at a position, with
// what each of its categories becomes, or nowhere, so that it could be any of these.
pub type Source = asked(Size, List<Choices>) | unasked(Choices)

// `change` is none for an author's own edit.
pub fn compare(before: Table, after: Table, change: Reshaping?) -> Comparison {
  claim result.before == before and result.after == after and result.change == change

  Comparison {
    before,
    after,
    change: proof_only(change),
    forward: sources(before, after, (question, was, now) => becomes(change, question, was, now)),
    back: sources(after, before, (question, now, was) => becomes(change, question, was, now)),
    draft_gaps: after.gaps(),
  }
}

fn becomes(change: Reshaping?, question: Name, was: Name, now: Name) -> Bool {
  if change is some(reshaping) and reshaping.question().name == question {
    return reshaping.becomes(was, now)
  }

  was == now
}

pub fn sources(
  from: Table,
  to: Table,
  leads_to: pure fn(Name, Name, Name) -> Bool,
) -> List<Source> {
  claim translates(result, from.questions, to.questions)
  claim every j in 0..result.size {
    if result[j] is :asked(at, moves) {
      every was in 0..moves.size {
        every now in 0..to.questions[j].categories.size {
          moves[was].has(now) == leads_to(
            to.questions[j].name,
            from.questions[at].categories[was],
            to.questions[j].categories[now],
          )
        }
      }
    }
  }

  var found = List<Source>()
  for asked in to.questions {
    found.push(match from.position(asked.name) {
      some(at) => :asked(
        at,
        rewrite.successors(from.questions[at], asked, (a, b) => leads_to(asked.name, a, b)),
      )
      none => :unasked(asked.all_choices())
    })
  }

  found
}

pub fn translate(cases: Region, by: [Source]) -> Region {
  claim result.size == by.size and every j in 0..by.size {
    every now: Category { result[j].has(now) == reaches(cases, by[j], now) }
  }

  by.map(source => match source {
    :asked(at, moves) => rewrite.move_cell(cases[at], moves)
    :unasked(everything) => everything
  })
}

pub spec fn Comparison.leads_from(self, published_cases: Region, to: Case) -> Bool {
  any from: Case {
    covers(published_cases, from) and can_become(@before, @after, @change, from, to)
  }
}

pub spec fn Comparison.leads_into(self, from: Case, draft_cases: Region) -> Bool {
  any to: Case {
    covers(draft_cases, to) and can_become(@before, @after, @change, from, to)
  }
}

// The draft's cases that these cases of the published table can become.
pub fn Comparison.in_draft(self, cases: Region) -> Region {
  claim if fits(cases, @before.questions) {
    every to: Case { covers(result, to) == @leads_from(cases, to) }
  }

  draft_cases = translate(cases, @forward)
  proof if fits(cases, @before.questions) {
    translation_is_exact(cases, @forward, @before.questions, @after.questions, draft_cases)
  }

  draft_cases
}

// The published table's cases that can become these cases of the draft.
fn Comparison.in_published(self, cases: Region) -> Region {
  claim if fits(cases, @after.questions) {
    every from: Case { covers(result, from) == @leads_into(from, cases) }
  }

  published_cases = translate(cases, @back)
  proof if fits(cases, @after.questions) {
    translation_is_exact(cases, @back, @after.questions, @before.questions, published_cases)
  }

  published_cases
}

// What some cases get. It's mixed if rows contradict each other there, or the cases don't all get
// the same. That may involve every row, so it has their positions and not their messages.
pub type Outcome = no_message | message(Message) | mixed_rows(List<Size>)
pub Outcome is Json

// It's what the draft gives to everyone who comes from these cases of the published table.
pub spec fn Comparison.is_outcome_of(self, outcome: Outcome, published_cases: Region) -> Bool {
  match outcome {
    :no_message => every to: Case {
      not (@leads_from(published_cases, to) and is_covered(@after.rows, to))
    }
    :message(given) => any to: Case { @leads_from(published_cases, to) }
      and every to: Case, message: Text {
        if @leads_from(published_cases, to) {
          gives(@after.rows, to, message) == (message == given)
        }
      }
    :mixed_rows(positions) => @is_mixed(published_cases) and every at: Size {
      positions.has(at)
        == (at < @after.rows.size and any to: Case {
          covers(@after.rows[at].cells, to) and @leads_from(published_cases, to)
        })
    }
  }
}

// One of them gets a message, and one gets a different message or none.
pub spec fn Comparison.is_mixed(self, published_cases: Region) -> Bool {
  any one: Case, other: Case, message: Text {
    @leads_from(published_cases, one)
      and @leads_from(published_cases, other)
      and gives(@after.rows, one, message)
      and differs(@after.rows, other, message)
  }
}

spec fn differs(rows: [Rule], case: Case, message: Str) -> Bool {
  not is_covered(rows, case)
    or any row in rows { row.message != message and covers(row.cells, case) }
}

// What the draft gives to these cases of the published table.
pub fn Comparison.outcome_in_draft(self, published_cases: Region) -> Outcome {
  claim if fits(published_cases, @before.questions) { @is_outcome_of(result, published_cases) }

  cases = @in_draft(published_cases)
  matching = @after.rows_matching(cases)
  message = @after.rows[matching.first() else return :no_message].message
  is_mixed = matching.any(at => @after.rows[at].message != message)
    or @draft_gaps.any(gap => region.overlap(gap, cases))
  prove if is_mixed and fits(published_cases, @before.questions) { @is_mixed(published_cases) } by {
    prove any one: Case { covers(cases, one) and gives(@after.rows, one, message) }
  }

  if is_mixed { :mixed_rows(matching) } else { :message(message) }
}

pub data ChangedExample { example: Example, before: Outcome, after: Outcome }

// Someone with this case could gain or lose a message. With no case at all in the draft, they lose
// it.
pub spec fn Comparison.changes(self, from: Case) -> Bool {
  if every to: Case { not can_become(@before, @after, @change, from, to) } {
    return is_covered(@before.rows, from)
  }

  any to: Case, message: Text {
    can_become(@before, @after, @change, from, to)
      and gives(@before.rows, from, message) != gives(@after.rows, to, message)
  }
}

pub spec fn Comparison.has_outcomes(self, case: Case, before: Outcome, after: Outcome) -> Bool {
  @is_outcome_of(after, region.of_case(case)) and match before {
    :no_message => not is_covered(@before.rows, case)
    :message(message) => gives(@before.rows, case, message)
    :mixed_rows(_) => false
  }
}

// It goes by the published table's examples, so removing one from a draft can't hide a change.
pub fn Comparison.changed_examples(self) -> List<ChangedExample> {
  claim if is_consistent(@before.rows) {
    result.map(entry => entry.example) == @before.examples.filter(example => @changes(example.case))
  }

  claim every entry in result {
    is_case_of(entry.example.case, @before.questions)
      and @has_outcomes(entry.example.case, entry.before, entry.after)
  }

  var changed = List<ChangedExample>()
  for example in @before.examples {
    (before, after) = @outcomes(example.case)
    if before != after { changed.push(ChangedExample { example, before, after }) }
  }

  changed
}

// What a case of the published table gets there, and in the draft.
fn Comparison.outcomes(self, case: Case) -> (Outcome, Outcome) {
  proved require is_case_of(case, @before.questions)
  claim @has_outcomes(case, result.0, result.1)
  claim if is_consistent(@before.rows) { (result.0 != result.1) == @changes(case) }

  before: Outcome = if @before.message_for(case) is some(message) {
    :message(message)
  } else {
    :no_message
  }

  after = @outcome_in_draft(region.of_case(case))
  proof if is_consistent(@before.rows) { outcomes_show_changes(self, case, before, after) }
  (before, after)
}

pub spec fn Comparison.gains_a_message(self, from: Case) -> Bool {
  not is_covered(@before.rows, from) and any to: Case {
    can_become(@before, @after, @change, from, to) and is_covered(@after.rows, to)
  }
}

// Returns the published table's cases that have no message and could get one, as regions that
// don't overlap.
pub fn Comparison.newly_covered(self) -> List<Region> {
  claim all_fit(result, @before.questions)
  claim every from: Case {
    times_covered(result, from) == if @gains_a_message(from) { 1 } else { 0 }
  }

  var found = List<Region>(), gaps = @before.gaps()
  for done, row in @after.rows {
    invariant all_fit(found, @before.questions) and all_fit(gaps, @before.questions)
    invariant every from: Case {
      times_covered(found, from) + times_covered(gaps, from)
        == if is_case_of(from, @before.questions) and not is_covered(@before.rows, from) {
          1
        } else {
          0
        }
    }

    invariant every from: Case {
      (times_covered(found, from) > 0)
        == (not is_covered(@before.rows, from)
          and any i in 0..done { @leads_into(from, @after.rows[i].cells) })
    }

    reached = @in_published(row.cells)
    found.append(region.common_with_all(gaps, reached))
    gaps = region.subtract_from_all(gaps, reached)
  }

  found
}

pub spec fn Comparison.can_get(self, from: Case, message: Str) -> Bool {
  any to: Case {
    can_become(@before, @after, @change, from, to) and gives(@after.rows, to, message)
  }
}

pub spec fn Comparison.can_get_none(self, from: Case) -> Bool {
  any to: Case {
    can_become(@before, @after, @change, from, to) and not is_covered(@after.rows, to)
  }
}

// An `Outcome` that doesn't say which rows are mixed, so that more cases can share it. There can be
// one for every case, so they share their messages too.
pub type BriefOutcome = no_message | message(Frozen<Message>) | mixed
pub BriefOutcome is Json

// It's what someone with this case of the published table gets in the draft.
pub spec fn Comparison.is_brief_outcome_of(self, outcome: BriefOutcome, from: Case) -> Bool {
  match outcome {
    :no_message => every message: Text { not @can_get(from, message) }
    :message(given) => not @can_get_none(from)
      and every message: Text { @can_get(from, message) == (message == given.value) }
    :mixed => any one: Text {
      @can_get(from, one)
        and (@can_get_none(from) or any other: Text { other != one and @can_get(from, other) })
    }
  }
}

pub data ChangedGroup { cells: Region, before: Frozen<Message>, after: BriefOutcome }

// Each one of its cases has those outcomes.
pub spec fn Comparison.is_true_of_all(self, group: ChangedGroup) -> Bool {
  fits(group.cells, @before.questions) and every from: Case {
    if covers(group.cells, from) {
      gives(@before.rows, from, group.before.value) and @is_brief_outcome_of(group.after, from)
    }
  }
}

pub spec fn Comparison.loses_its_message(self, from: Case) -> Bool {
  is_covered(@before.rows, from) and @changes(from)
}

// Returns the published table's cases that have a message and wouldn't have just that one, in
// groups that don't overlap.
pub fn Comparison.changed_outcomes(self) -> List<ChangedGroup> {
  claim every group in result { @is_true_of_all(group) }
  claim if is_consistent(@before.rows) {
    every from: Case {
      result.count(group => covers(group.cells, from)) == Int(@loses_its_message(from))
    }
  }

  messages = (@before.rows + @after.rows).map(row => Frozen.of(row.message))
  (had, gets) = (@published_layers(messages), @draft_layers(messages))
  found = layers.differences(had, gets, @before.all_cases())
  groups = found.map(difference => group_of(difference, messages))
  proof differences_are_the_changed_outcomes(self, messages, had, gets, found, groups)
  groups
}

// A message's number is its first position in `messages`.
fn layer_of(cells: Region, message: Str, messages: [Frozen<Message>]) -> Frozen<Layer> {
  claim result.cells == cells and is_layer_for(result, messages, message)

  number =
    messages.find_where(each => each.value == message) else panic("every message is numbered")
  Frozen.of(Layer { cells, message: number })
}

fn Comparison.published_layers(self, messages: [Frozen<Message>]) -> Stack {
  claim @are_published_layers(result, messages)

  @before.rows.map(row => layer_of(row.cells, row.message, messages))
}

// The draft's rows and gaps, in the published table's terms.
fn Comparison.draft_layers(self, messages: [Frozen<Message>]) -> Stack {
  claim @are_draft_layers(result, messages)

  rows = @after.rows.map(row => layer_of(@in_published(row.cells), row.message, messages))
  gaps = @draft_gaps.map(gap => Frozen.of(Layer { cells: @in_published(gap), message: none }))
  proof rows_and_gaps_are_draft_layers(self, messages, rows, gaps)
  rows + gaps
}

fn group_of(difference: Difference, messages: [Frozen<Message>]) -> ChangedGroup {
  claim is_group_of(result, difference, messages)

  after: BriefOutcome = match difference.after {
    :no_message => :no_message
    :message(number) => :message(messages[number])
    :mixed => :mixed
  }

  ChangedGroup { cells: difference.cells, before: messages[difference.before], after }
}

pub spec fn Comparison.are_rows_behind(self, positions: List<Size>, cases: Region) -> Bool {
  every at: Size {
    positions.has(at)
      == (at < @before.rows.size and any from: Case {
        covers(@before.rows[at].cells, from) and @leads_into(from, cases)
      })
  }
}

// Returns the positions of the published rows that match some case that becomes one of these.
pub fn Comparison.published_rows_behind(self, cases: Region) -> List<Size> {
  claim if fits(cases, @after.questions) { @are_rows_behind(result, cases) }

  @before.rows_matching(@in_published(cases))
}
