import ./small { Cells, Sketch, all_cases, is_in, messages_for, region_of, rules_of }

test "what's left has each case that's kept and in no hole, once" (
  kept: List<Cells>,
  holes: List<Cells>,
  within: Cells,
) {
  left = minus(kept.map(region_of), holes.map(region_of), region_of(within))
  for case in all_cases() {
    is_left = is_in(case, region_of(within))
      and kept.any(cells => is_in(case, region_of(cells)))
      and not holes.any(cells => is_in(case, region_of(cells)))
    expect left.count(cells => is_in(case, cells)) == Int(is_left)
  }
}

test "two lists of rows differ just where a case's messages do" (
  shared: List<Sketch>,
  first: List<Sketch>,
  second: List<Sketch>,
) {
  (a, b) = (rules_of(shared + first), rules_of(second + shared))
  found = between(a, b, region_of([7, 7, 7]))
  for case in all_cases() {
    expect found.any(cells => is_in(case, cells))
      == (messages_for(a, case) != messages_for(b, case))
  }
}

test "rows that are only written another way don't differ" {
  whole = rules_of([([3, 7, 7], :call)])
  halves = rules_of([([2, 7, 7], :call), ([1, 7, 7], :call)])
  expect between(whole, halves, region_of([7, 7, 7])).is_empty()
}
