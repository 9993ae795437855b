import ./reshaping { Merge, Split }
import ./rewrite
import ./small { Sketch, all_cases, messages_for, published_of, questions_named }

fn split(of: Table, category: Name, into: List<Name>) -> Reshaping {
  :split(Split { question: of.questions[0], category, into })
}

fn merge(of: Table, categories: List<Name>, into: Name) -> Reshaping {
  :merge(Merge { question: of.questions[0], categories, into })
}

test "a part stands for its category, and what a merge made is new even under an old name" {
  first = published_of([([1, 7, 7], :call), ([2, 7, 7], :test), ([4, 7, 7], :visit)])
  var today = first, since = List<Reshaping>()
  for step in 0..4 {
    change = match step {
      0 => split(today, "a", ["x", "y"])
      1 => split(today, "c", ["a", "c"])
      2 => merge(today, ["y", "b"], "b")
      else => split(today, "b", ["b", "z"])
    }

    today = rewrite.rewrite(today, change)
    since.push(change)
  }

  traced = trace(first, today, History { since, drafted: none })
  expect today.questions[0].categories == ["x", "b", "z", "a", "c"]
  expect traced.earlier_rows().map(row => (row.cells[0], row.message))
    == [(Choices(0b00001), "call"), (Choices(0b11000), "visit")]
  expect traced.ancestors(today.all_cases()) == [Choices(0b101), Choices(7), Choices(7)]
  expect traced.intact_cases() == [Choices(0b100), Choices(7), Choices(7)]
}

test "a category that both drafts make is itself, whoever has had its name in between" {
  published = published_of([])
  change = merge(published, ["b", "c"], "m")
  splitting = split(published, "a", ["a", "m"])
  since: List<Reshaping> = [
    splitting,
    merge(rewrite.rewrite(published, splitting), ["a", "m"], "a"),
  ]
  draft = rewrite.rewrite(published, change)
  traced = trace(draft, draft, History { since, drafted: change })
  expect traced.descendants(draft.all_cases())[0] == Choices(0b10)
  expect traced.intact_cases()[0] == Choices(0b10)
}

test "questions are matched by name" (sketches: List<Sketch>) {
  first = published_of(sketches)
  today = Table("Reordered", questions_named(["smoker", "age", "risk"]), [], [])
  since = List<Reshaping>()
  rows = trace(first, today, History { since, drafted: none }).earlier_rows()
  for case in all_cases() {
    expect messages_for(rows, [case[2], case[0], case[1]]) == messages_for(first.rows, case)
  }
}
