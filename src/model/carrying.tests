import ./choices { Choices }
import ./following
import ./question { Question }
import ./reshaping { Deletion }
import ./rules { Rule }
import ./small { Index, Plan, Sketch, cases_after, messages_for, published_of, reshaping_of }

// Follows a category if it can, and otherwise settles the first contradiction, if there is one.
fn decided(published: Table, change: Reshaping, followed: Index?) -> Table {
  draft = rewrite.rewrite(published, change)
  if followed is some(at) and change.joins(published.questions[0].categories[at]) {
    return following.follow(draft, published, change, published.questions[0].categories[at])
  }

  (first, second) = rules.contradictions(draft.rows).first() else return draft
  draft.settled(draft.rows[first], draft.rows[second], "decided")
}

test "a case keeps what was decided unless the edit changes a case that leads to it" (
  shared: List<Sketch>,
  removed: List<Sketch>,
  added: List<Sketch>,
  plan: Plan,
  followed: Index?,
) {
  (earlier, today) = (published_of(removed + shared), published_of(added + shared))
  change = reshaping_of(earlier.questions[0], plan)
  (settled, fresh) = (decided(earlier, change, followed), rewrite.rewrite(today, change))
  stale = OldDraft { published: earlier, change, settled, since: some([]) }
  carried = carry(stale, today, change, fresh)

  touched = today.examples
    .filter(example => today.message_for(example.case) != earlier.message_for(example.case))
    .flat_map(example => cases_after(today, fresh, change, example))
  unsettled = rewrite.rewrite(earlier, change)
  var lost = 0
  for case in Set.of(fresh.examples.map(example => example.case)) {
    source = if touched.has(case) { fresh } else { settled }
    expect messages_for(carried.draft.rows, case) == messages_for(source.rows, case)
    is_altered = messages_for(settled.rows, case) != messages_for(unsettled.rows, case)
    lost += Int(is_altered and touched.has(case))
  }

  expect carried.lost_cases == lost
}

test "a table that hasn't changed keeps its draft's rows" (
  sketches: List<Sketch>,
  plan: Plan,
  followed: Index?,
) {
  published = published_of(sketches)
  change = reshaping_of(published.questions[0], plan)
  settled = decided(published, change, followed)
  stale = OldDraft { published, change, settled, since: some([]) }
  carried = carry(stale, published, change, rewrite.rewrite(published, change))
  expect carried.draft == settled and carried.lost_cases == 0
}

// It asks "site", and two questions of 64 categories.
fn wide_table(rows: List<Rule>) -> Table {
  wide = ["p", "q"].map(name => Question {
    name,
    wording: "?",
    categories: List.filled_by(64, i => "c{i}"),
  })

  Table("Wide", [Question { name: "site", wording: "?", categories: ["a", "b"] }] + wide, rows, [])
}

// A row for each of the first cases at one site, with a message of its own.
fn rows_at(site: Choices, count: Size, word: Str) -> List<Rule> {
  List.filled_by(count, n => Rule {
    cells: [site, Choices(u64(1) << (n / 64)), Choices(u64(1) << (n % 64))],
    message: "{word} {n}",
  })
}

test "a table starts afresh if carrying would take it past 500 rows" {
  added = each(199, 200)
  everywhere = wide_table([]).all_cases()
  published = wide_table(["a", "b"].map(site => Rule {
    cells: [Choices(if site == "a" { 1 } else { 2 }), Choices(0xff00), everywhere[2]],
    message: site,
  }))

  change = Reshaping.delete(Deletion { question: published.questions[0] })

  // Its author has written 299 messages of their own, and left the two rows that collide.
  unsettled = rewrite.rewrite(published, change)
  written = rows_at(Choices(1), 299, "decided").map(row => Rule {
    cells: [Choices(u64(row.cells[1]) << 32), row.cells[2]],
    message: row.message,
  })

  settled = Table("Wide", unsettled.questions, unsettled.rows + written, [])

  today = wide_table(published.rows + rows_at(Choices(1), added, "new"))
  fresh = rewrite.rewrite(today, change)
  carried = carry(OldDraft { published, change, settled, since: some([]) }, today, change, fresh)
  expect (carried.draft.rows.size, carried.lost_cases)
    == if added == 199 { (500, 0) } else { (202, 299) }
  expect added == 199 or carried.draft == fresh
}
