fn sized(categories: [Int], rows: Int, examples: Int) -> Table {
  questions = List.filled_by(categories.size, at => Question {
    name: "q{at}",
    wording: "Q?",
    categories: List.filled_by(categories[at], i => "c{i}"),
  })

  Table {
    title: "T",
    questions,
    rows: List.filled(rows, Rule { cells: questions.map(q => q.all_choices()), message: "call" }),
    examples: List.filled(examples, Example { name: "E", case: List.filled(questions.size, 0) }),
  }
}

test "a table may reach each limit, but not pass it" {
  sized([10; 5], 500, 500).check_size()
  sized([2; 16], 0, 0).check_size()
  for large in [
    sized([2], 501, 0),
    sized([2], 0, 501),
    sized([1; 17], 0, 0),
    sized([10, 10, 10, 10, 11], 0, 0),
    sized([64; 16], 0, 0),
  ] {
    expect large.check_size() fails error.Error { status: 422, .. }
  }
}

test "a stored table is refused if its rows or examples don't fit its questions" {
  stored = json.encode(sized([2, 3], 1, 1))
  expect json.try_decode<Table>(stored) is not none
  for (good, bad) in [
    (`"cells":[3,7]`, `"cells":[3]`),
    (`"cells":[3,7]`, `"cells":[3,7,1]`),
    (`"cells":[3,7]`, `"cells":[7,3]`),
    (`"cells":[3,7]`, `"cells":[3,0]`),
    (`"case":[0,0]`, `"case":[0]`),
    (`"case":[0,0]`, `"case":[2,0]`),
    (`"q1"`, `"q0"`),
  ] {
    expect json.try_decode<Table>(stored.replace(good, bad)) is none
  }
}
