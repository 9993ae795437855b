import ./choices { Choices }
import ./small { Cells, Sketch, all_cases, is_in, messages_for, region_of, rules_of }

test "each case gets just what its own list of rows gives it, and the rows are folded" (
  shared: List<Sketch>,
  decided: List<Sketch>,
  edited: List<Sketch>,
  changed: List<Cells>,
) {
  (earlier, fresh) = (rules_of(shared + decided), rules_of(edited + shared))
  touched = changed.map(region_of)
  rows = blend(earlier, fresh, touched, region_of([7, 7, 7])) else panic("27 cases always fit")
  expect rules.fold(rows) == rows
  for case in all_cases() {
    source = if touched.any(cells => is_in(case, cells)) { fresh } else { earlier }
    expect messages_for(rows, case) == messages_for(source, case)
  }
}

// These tables ask two questions of 64 categories.
fn cell_at(n: Int) -> Region { [Choices(u64(1) << (n / 64)), Choices(u64(1) << (n % 64))] }

fn everything() -> Region { [Choices(u64.max_value()), Choices(u64.max_value())] }

// A row for each of the first cases, with a message of its own.
fn numbered(count: Size, word: Str) -> List<Rule> {
  List.filled_by(count, n => Rule { cells: cell_at(n), message: "{word} {n}" })
}

test "a blend may have 500 rows, and no more" {
  last = Rule { cells: cell_at(4095), message: "new" }
  expect blend(numbered(499, "decided"), [last], [last.cells], everything())?.size == 500
  expect blend(numbered(500, "decided"), [last], [last.cells], everything()) is none
}

test "a row isn't cut up by changes that leave it its cases" {
  broad = Rule { cells: everything(), message: "broad" }
  diagonal = List.filled_by(64, n => cell_at(n * 65))
  rows = blend([broad] + numbered(2, "decided"), [broad], diagonal, everything())
  expect rows == some([broad, numbered(2, "decided")[1]])
}
