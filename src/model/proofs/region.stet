// Why multiplying the sizes of a region's cells counts its cases.
part of region

pub proof fn each_case_is_listed_once(questions: [Question], case: Case) {
  claim cases_of(questions).count_of(case) == if is_case_of(case, questions) { 1 } else { 0 }

  if questions.last() is some(last) {
    earlier = questions[..questions.size - 1]
    listed_continuations(cases_of(earlier), last.categories.size, case)
    if case.size > 0 { each_case_is_listed_once(earlier, case[..case.size - 1]) }
  }
}

proof fn listed_continuations(starts: [Case], count: Int, case: Case) {
  require 0 <= count <= max_categories
  claim starts.flat_map(start => continuations(start, count)).count_of(case)
    == if case.last() is some(last) and last < count {
      starts.count_of(case[..case.size - 1])
    } else {
      0
    }

  if starts.last() is some(start) {
    listed_continuations(starts[..starts.size - 1], count, case)
    listed_continuation(start, count, case)
  }
}

proof fn listed_continuation(start: Case, count: Int, case: Case) {
  require 0 <= count <= max_categories
  claim continuations(start, count).count_of(case)
    == if case.last() is some(last) and last < count and case[..case.size - 1] == start {
      1
    } else {
      0
    }

  if count > 0 { listed_continuation(start, count - 1, case) }
}

spec fn product(region: Region) -> Int {
  last = region.last() else return 1
  product(region[..region.size - 1]) * last.count_below(max_categories)
}

proof fn product_counts_cases(region: Region, questions: [Question]) {
  claim if fits(region, questions) { product(region) == count_in(region, questions) }

  if fits(region, questions) and questions.last() is some(last) {
    at = questions.size - 1
    product_counts_cases(region[..at], questions[..at])
    covered_continuations(region, cases_of(questions[..at]), last.categories.size)
    nothing_to_count_above(region[at], last.categories.size, max_categories)
  }
}

proof fn nothing_to_count_above(cell: Choices, count: Int, end: Int) {
  require cell.is_some_of(count) and 0 <= count <= end <= max_categories
  claim cell.count_below(end) == cell.count_below(count)

  if end > count { nothing_to_count_above(cell, count, end - 1) }
}

proof fn covered_continuations(region: Region, starts: [Case], count: Int) {
  require region.size > 0 and 0 <= count <= max_categories

  spec at = region.size - 1
  claim starts.flat_map(start => continuations(start, count)).count(case => covers(region, case))
    == starts.count(start => covers(region[..at], start)) * region[at].count_below(count)

  if starts.last() is some(start) {
    covered_continuations(region, starts[..starts.size - 1], count)
    covered_continuation(region, start, count)
  }
}

proof fn covered_continuation(region: Region, start: Case, count: Int) {
  require region.size > 0 and 0 <= count <= max_categories

  spec at = region.size - 1
  claim continuations(start, count).count(case => covers(region, case))
    == if covers(region[..at], start) { region[at].count_below(count) } else { 0 }

  if count > 0 { covered_continuation(region, start, count - 1) }
}

proof fn counts_add_up(regions: [Region], questions: [Question]) {
  claim regions.sum(region => count_in(region, questions))
    == cases_of(questions).sum(case => times_covered(regions, case))

  sum_by_rows_or_columns(
    regions,
    cases_of(questions),
    (region, case) => Int(covers(region, case)),
    region => count_in(region, questions),
    case => times_covered(regions, case),
  )
}
