// A world that's small enough to try every case in: three questions of three categories each.
import ./choices { Choices }
import ./decision_table { Example, Table }
import ./question { Question }
import ./region { Case, Region }
import ./rules { Rule }

// The bits of a set that isn't empty.
pub type Cell = u8 where 1 <= it <= 7
pub type Cells = [Cell; 3]

pub fn region_of(cells: Cells) -> Region { cells.map(cell => Choices(u64(cell))) }

pub fn all_cases() -> List<Case> { List.filled_by(27, n => [n / 9, n / 3 % 3, n % 3]) }

pub fn is_in(case: Case, cells: Region) -> Bool {
  every i in 0..case.size { cells[i].has(case[i]) }
}

// With only three messages, rows often share one.
pub type Word = call | test | visit
pub type Sketch = (Cells, Word)

pub fn rules_of(sketches: [Sketch]) -> List<Rule> {
  sketches.map(((cells, word)) => Rule { cells: region_of(cells), message: word.name })
}

pub fn messages_for(rows: [Rule], case: Case) -> Set<Text> {
  var messages = Set<Text>()
  for row in rows {
    if is_in(case, row.cells) { messages.add(row.message) }
  }

  messages
}

// It asks "age", "risk" and "smoker", which each have the categories "a", "b" and "c". Every case
// is an example.
pub fn table_of(sketches: [Sketch]) -> Table {
  Table {
    title: "Reminders",
    questions: ["age", "risk", "smoker"].map(name => Question {
      name,
      wording: "What is their {name}?",
      categories: ["a", "b", "c"],
    }),
    rows: rules_of(sketches),
    examples: all_cases().map(case => Example { name: "Case {case}", case }),
  }
}
