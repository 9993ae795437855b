// A decision table, as it's stored and computed with. written.stet has the form that people see.
import error
import json { Json }
import ./question { Question }
import ./region { Case, Region, all_fit, any_covers, covers, fits, is_case_of, times_covered }
import ./rules { Rule, gives, is_covered, rows_fit }
import ./words { Label, Message }

// These bound the work of reviewing one table, since finding gaps may have to visit every case.
pub const max_questions = 16
pub const max_cases = 100_000
pub const max_rows = 500
pub const max_examples = 500

// An invented case. Its outcome isn't stored, since it's whatever the rows say.
pub data Example is Json { name: Label, case: Case }

// A table has a copy of its questions, so it can still be read once they've been reshaped.
pub type Table {
  pub readonly title: Label,
  pub readonly questions: List<Question>,
  pub readonly rows: List<Rule>,
  pub readonly examples: List<Example>,
}
  // A row that didn't line up with the questions would match no case, and so contradict nothing.
  // These are also tested whenever a table is read from the database.
  claim rows_fit(@rows, @questions)
  claim examples_fit(@examples, @questions)

  // allow(slow-guard): only stored tables are read, and those have passed `check_size`.
  claim asks_each_once(@questions)

pub Table is Json { is_saved = true }

pub spec fn asks_each_once(questions: [Question]) -> Bool {
  every i in 0..questions.size {
    every j in 0..i { questions[i].name != questions[j].name }
  }
}

pub spec fn examples_fit(examples: [Example], questions: [Question]) -> Bool {
  every example in examples { is_case_of(example.case, questions) }
}

pub fn Table.new(
  take title: Label,
  take questions: List<Question>,
  take rows: List<Rule>,
  take examples: List<Example>,
) -> Table {
  proved require asks_each_once(questions)
  proved require rows_fit(rows, questions)
  proved require examples_fit(examples, questions)

  Table { title, questions, rows, examples }
}

pub fn Table.position(self, question: Str) -> Size? {
  @questions.find_where(asked => asked.name == question)
}

pub fn Table.all_cases(self) -> Region {
  claim fits(result, @questions)
  claim every case: Case { covers(result, case) == is_case_of(case, @questions) }

  @questions.map(asked => asked.all_choices())
}

// Returns the positions of the rows that match any of these cases.
pub fn Table.rows_matching(self, cases: Region) -> List<Size> {
  claim every at: Size {
    result.has(at)
      == (at < @rows.size
        and any case: Case { covers(@rows[at].cells, case) and covers(cases, case) })
  }

  var positions = List<Size>()
  for at, row in @rows {
    if region.overlap(row.cells, cases) { positions.push(at) }
  }

  positions
}

// Only for a published table, where every row that matches has the same message.
pub fn Table.message_for(self, case: Case) -> Message? {
  claim (result is none) == not is_covered(@rows, case)
  claim if result is some(message) { gives(@rows, case, message) }

  @rows[try @rows_matching(region.of_case(case)).first()].message
}

pub fn Table.gaps(self) -> List<Region> {
  claim all_fit(result, @questions)
  claim every case: Case {
    any_covers(result, case) == (is_case_of(case, @questions) and not is_covered(@rows, case))
  }

  claim every case: Case { times_covered(result, case) <= 1 }

  rules.gaps(@rows, @all_cases())
}

// It's `unsettled`, except that `chosen` replaces two of its rows' messages where those collide.
pub spec fn Table.is_settled_from(
  self,
  unsettled: Table,
  a: Rule,
  b: Rule,
  chosen: Message,
) -> Bool {
  @title == unsettled.title
    and @questions == unsettled.questions
    and @examples == unsettled.examples
    and unsettled.rows.has(a)
    and unsettled.rows.has(b)
    and any case: Case { rules.disagree(a, b, case) }
    and every case: Case, message: Text {
      had = gives(unsettled.rows, case, message)
      gives(@rows, case, message)
        == if rules.disagree(a, b, case) {
          message == chosen or (had and message != a.message and message != b.message)
        } else {
          had
        }
    }
}

// The table once `chosen` has been picked for the cases where its rows `a` and `b` collide.
pub fn Table.settled(self, a: Rule, b: Rule, chosen: Message) -> Table {
  proved require @rows.has(a) and @rows.has(b) and rules.contradict(a, b)
  claim result.is_settled_from(self, a, b, chosen)

  Table { ..self, rows: rules.settle(@rows, a, b, chosen) }
}

pub fn Table.check_size(self) {
  if @rows.size > max_rows { fail too_large("A table may have {max_rows} rows.") }
  if @examples.size > max_examples { fail too_large("A table may have {max_examples} examples.") }
  if @questions.size > max_questions {
    fail too_large("A table may ask {max_questions} questions.")
  }

  var cases = 1
  for asked in @questions {
    cases *= asked.categories.size
    if cases > max_cases { fail too_large("A table may have {max_cases} combinations.") }
  }
}

fn too_large(reason: error.Sentence) -> error.Error { error.new(422, reason, code: "too_large") }
