import ./small { Cells, all_cases, is_in, region_of }

test "regions overlap exactly when they share a case" (left: Cells, right: Cells) {
  (a, b) = (region_of(left), region_of(right))
  shared_cases = all_cases().count(case => is_in(case, a) and is_in(case, b))
  expect overlap(a, b) == (shared_cases > 0)
  expect case_count(common(a, b)) == shared_cases
}

test "subtracting leaves each other case in just one piece" (whole: Cells, removed: Cells) {
  (region, hole) = (region_of(whole), region_of(removed))
  pieces = subtract(region, hole)
  expect pieces.all(piece => case_count(piece) > 0)
  for case in all_cases() {
    is_left = is_in(case, region) and not is_in(case, hole)
    expect pieces.count(piece => is_in(case, piece)) == if is_left { 1 } else { 0 }
  }
}

test "two regions are joined whenever their cases form one" (left: Cells, right: Cells) {
  (a, b) = (region_of(left), region_of(right))
  hull: Region = List.filled_by(3, i => a[i].union(b[i]))
  is_exact = all_cases().all(case => is_in(case, hull) == (is_in(case, a) or is_in(case, b)))
  expect join(a, b) == if is_exact { some(hull) } else { none }
}

test "the last of 64 categories works like any other" {
  every_one = Choices.those(64, _ => true)
  expect every_one.count() == 64
  expect subtract([every_one], [Choices.those(63, _ => true)]) == [[Choices.only(63)]]
}
