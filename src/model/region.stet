// Cases, and the sets of them that one row of a table can match.
import ./choices { Category, Choices }
import ./question { Question, max_categories }

part proofs/region

// A category for each of a table's questions, in the table's order.
pub type Case = List<Category>

// The allowed categories for each question. It stands for all of their combinations.
pub type Region = List<Choices>

pub spec fn covers(region: Region, case: Case) -> Bool {
  region.size == case.size and every i in 0..region.size { region[i].has(case[i]) }
}

pub spec fn any_covers(regions: [Region], case: Case) -> Bool {
  any region in regions { covers(region, case) }
}

pub spec fn times_covered(regions: [Region], case: Case) -> Int {
  regions.count(region => covers(region, case))
}

// It answers each of these questions with one of that question's categories.
pub spec fn is_case_of(case: Case, questions: [Question]) -> Bool {
  case.size == questions.size and every i in 0..case.size { case[i] < questions[i].categories.size }
}

// It allows some of each question's categories, and nothing else.
pub spec fn fits(region: Region, questions: [Question]) -> Bool {
  region.size == questions.size
    and every i in 0..region.size { region[i].is_some_of(questions[i].categories.size) }
}

pub spec fn all_fit(regions: [Region], questions: [Question]) -> Bool {
  every region in regions { fits(region, questions) }
}

pub fn of_case(case: Case) -> Region {
  claim every other: Case { covers(result, other) == (other == case) }
  claim every questions: List<Question> {
    if is_case_of(case, questions) { fits(result, questions) }
  }

  case.map(category => Choices.only(category))
}

// Lists every combination of answers once. Claims about counts go by it.
pub spec fn cases_of(questions: [Question]) -> [Case] {
  last = questions.last() else return [[]]
  cases_of(questions[..questions.size - 1])
    .flat_map(case => continuations(case, last.categories.size))
}

// The case, followed by each of the first `count` categories in turn.
spec fn continuations(case: Case, count: Int) -> [Case] {
  if count <= 0 or count > max_categories { return [] }
  continuations(case, count - 1) + [case + [count - 1]]
}

pub spec fn count_in(region: Region, questions: [Question]) -> Int {
  cases_of(questions).count(case => covers(region, case))
}

pub fn case_count(region: Region) -> Int {
  claim every questions: List<Question> {
    if fits(region, questions) { result == count_in(region, questions) }
  } by {
    product_counts_cases(region, questions)
  }

  var count = 1
  for done, cell in region {
    invariant count == product(region[..done])

    count *= cell.count()
  }

  count
}

pub fn total_cases(regions: [Region]) -> Int {
  claim every questions: List<Question> {
    if all_fit(regions, questions) {
      result == cases_of(questions).sum(case => times_covered(regions, case))
    }
  } by {
    counts_add_up(regions, questions)
  }

  var total = 0
  for done, region in regions {
    invariant every questions: List<Question> {
      if all_fit(regions, questions) {
        total == regions[..done].sum(each => count_in(each, questions))
      }
    }

    total += case_count(region)
  }

  total
}

pub spec fn some_category(cell: Choices) -> Category {
  claim cell.is_empty() or cell.has(result)

  if cell.is_empty() { 0 } else { cell.first() }
}

// A region that fits has a case, which takes some category from each of its cells. The prover has
// to be shown that case.
pub proof fn empty_means_no_case(regions: [Region], questions: [Question]) {
  require all_fit(regions, questions)
  claim regions.is_empty() == every case: Case { not any_covers(regions, case) }

  prove if regions.first() is some(cells) { covers(cells, cells.map(cell => some_category(cell))) }
}

pub fn overlap(a: Region, b: Region) -> Bool {
  claim result == any case: Case { covers(a, case) and covers(b, case) }
  claim result == (a.size == b.size and every i in 0..a.size { not a[i].common(b[i]).is_empty() })

  if a.size != b.size { return false }
  for i in 0..a.size {
    if a[i].common(b[i]).is_empty() { return false }
  }

  spec shared = range_list(0, a.size).map(i => some_category(a[i].common(b[i])))
  prove covers(a, shared) and covers(b, shared)
  true
}

pub fn common(a: Region, b: Region) -> Region {
  require a.size == b.size
  claim every case: Case {
    covers(result, case) == (covers(a, case) and covers(b, case))
  }

  claim every questions: List<Question> {
    if fits(a, questions) and overlap(a, b) { fits(result, questions) }
  }

  List.filled_by(a.size, i => a[i].common(b[i]))
}

// Like `common`, for several regions. It leaves out those that have nothing in common with `other`.
pub fn common_with_all(regions: [Region], other: Region) -> List<Region> {
  claim every case: Case {
    times_covered(result, case)
      == if covers(other, case) { times_covered(regions, case) } else { 0 }
  }

  claim every questions: List<Question> {
    if all_fit(regions, questions) { all_fit(result, questions) }
  }

  var parts = List<Region>()
  for region in regions {
    if overlap(region, other) { parts.push(common(region, other)) }
  }

  parts
}

// Returns the cases of `region` that aren't in `hole`, as pieces that don't overlap.
pub fn subtract(region: Region, hole: Region) -> List<Region> {
  claim every case: Case {
    any_covers(result, case) == (covers(region, case) and not covers(hole, case))
  }

  claim every questions: List<Question> {
    if fits(region, questions) { all_fit(result, questions) }
  }

  claim every case: Case {
    times_covered(result, case)
      == if covers(region, case) and not covers(hole, case) { 1 } else { 0 }
  }

  if not overlap(region, hole) { return [region] }

  // Each piece has the cases that first leave the hole at one question.
  var pieces = List<Region>(), rest = region
  for at in 0..region.size {
    invariant every case: Case {
      (any_covers(pieces, case) or covers(rest, case)) == covers(region, case)
    }

    // The hole's cases all stay in `rest`, which is dropped at the end.
    invariant every case: Case { not (any_covers(pieces, case) and covers(hole, case)) }
    invariant every case: Case {
      times_covered(pieces, case)
        == if covers(region, case) and not covers(rest, case) { 1 } else { 0 }
    }

    invariant rest.size == region.size and every i in at..region.size { rest[i] == region[i] }

    outside = rest[at].without(hole[at])
    if not outside.is_empty() { pieces.push(with_cell(rest, at, outside)) }
    rest[at] = rest[at].common(hole[at])
  }

  pieces
}

// Like `subtract`, for several regions.
pub fn subtract_from_all(take regions: List<Region>, hole: Region) -> List<Region> {
  claim every case: Case {
    any_covers(result, case) == (any_covers(old regions, case) and not covers(hole, case))
  }

  claim every questions: List<Question> {
    if all_fit(old regions, questions) { all_fit(result, questions) }
  }

  claim every case: Case {
    times_covered(result, case)
      == if covers(hole, case) { 0 } else { times_covered(old regions, case) }
  }

  var left = List<Region>()
  for region in take regions {
    if overlap(region, hole) { left.append(subtract(region, hole)) } else { left.push(region) }
  }

  left
}

pub fn with_cell(take region: Region, at: Size, cell: Choices) -> Region {
  require at < region.size

  region[at] = cell
  region
}

// Returns the cases whose answer to the question `at` is in `side`, and then the others.
pub fn cut(region: Region, at: Size, side: Choices) -> (Region, Region) {
  require at < region.size
  claim every case: Case {
    Int(covers(result.0, case)) + Int(covers(result.1, case)) == Int(covers(region, case))
  }

  claim every questions: List<Question> {
    if fits(region, questions)
        and not region[at].common(side).is_empty()
        and not region[at].without(side).is_empty() {
      fits(result.0, questions) and fits(result.1, questions)
    }
  }

  (with_cell(region, at, region[at].common(side)), with_cell(region, at, region[at].without(side)))
}

// Returns one region with exactly the cases of both, if one contains the other or they differ in
// just one question.
pub fn join(a: Region, b: Region) -> Region? {
  claim if result is some(both) {
    every case: Case { covers(both, case) == (covers(a, case) or covers(b, case)) }
  }

  claim every questions: List<Question> {
    if result is some(both) and fits(a, questions) and fits(b, questions) { fits(both, questions) }
  }

  if a.size != b.size { return none }
  if contains(a, b) { return a }
  if contains(b, a) { return b }

  at = try only_difference(a, b)
  with_cell(a, at, a[at].union(b[at]))
}

pub fn contains(outer: Region, inner: Region) -> Bool {
  require outer.size == inner.size
  claim if result {
    every case: Case {
      if covers(inner, case) { covers(outer, case) }
    }
  }

  every i in 0..outer.size { inner[i].without(outer[i]).is_empty() }
}

fn only_difference(a: Region, b: Region) -> Size? {
  require a.size == b.size
  claim if result is some(at) {
    at < a.size and every i in 0..a.size { i == at or a[i] == b[i] }
  }

  for at in 0..a.size {
    if a[at] == b[at] { continue }
    return if every i in at + 1..a.size { a[i] == b[i] } { at } else { none }
  }

  none
}
