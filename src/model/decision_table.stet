// A decision table, as it's stored and computed with. written.stet has the form that people see.
import error
import json { Json }
import ./question { Question }
import ./region { Case, Region }
import ./rules { Rule }
import ./words { Label, Message }

// These bound the work of reviewing one table, since finding gaps may have to visit every case.
pub const max_questions = 16
pub const max_cases = 100_000
pub const max_rows = 500
pub const max_examples = 500

// An invented case. Its outcome isn't stored, since it's whatever the rows say.
pub data Example is Json { name: Label, case: Case }

// A table has a copy of its questions, so it can still be read once they've been reshaped.
pub data Table {
  title: Label,
  questions: List<Question>,
  rows: List<Rule>,
  examples: List<Example>,
}

pub Table is Json { is_saved = true }

pub fn Table.position(self, question: Str) -> Size? {
  @questions.find_where(asked => asked.name == question)
}

pub fn Table.all_cases(self) -> Region { @questions.map(asked => asked.all_choices()) }

// Returns the positions of the rows that match any of these cases.
pub fn Table.rows_matching(self, cases: Region) -> List<Size> {
  var positions = List<Size>()
  for at, row in @rows {
    if region.overlap(row.cells, cases) { positions.push(at) }
  }

  positions
}

// Only for a published table, where every row that matches has the same message.
pub fn Table.message_for(self, case: Case) -> Message? {
  @rows[try @rows_matching(region.of_case(case)).first()].message
}

pub fn Table.gaps(self) -> List<Region> { rules.gaps(@rows, @all_cases()) }

pub fn Table.check_size(self) {
  if @rows.size > max_rows { fail too_large("A table may have {max_rows} rows.") }
  if @examples.size > max_examples { fail too_large("A table may have {max_examples} examples.") }
  if @questions.size > max_questions {
    fail too_large("A table may ask {max_questions} questions.")
  }

  var cases = 1
  for asked in @questions {
    cases *= asked.categories.size
    if cases > max_cases { fail too_large("A table may have {max_cases} combinations.") }
  }
}

fn too_large(reason: error.Sentence) -> error.Error { error.new(422, reason, code: "too_large") }
