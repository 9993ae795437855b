import ./small { Cells, Index, all_cases, is_in, region_of }

type Sheet = (Cells, Index?)

fn stack_of(sheets: [Sheet]) -> Stack {
  sheets.map(((cells, message)) => Frozen.of(Layer { cells: region_of(cells), message }))
}

fn read_one_case(sheets: [Sheet], case: Case) -> Reading {
  var messages = List<Index?>()
  for (cells, message) in sheets {
    if is_in(case, region_of(cells)) { messages.push_unique(message) }
  }

  match messages {
    [] | [none] => :no_message
    [some(message)] => :message(message)
    else => :mixed
  }
}

test "each case that differs is listed once, with what it reads as" (
  before: List<Sheet>,
  after: List<Sheet>,
  within: Cells,
) {
  found = differences(stack_of(before), stack_of(after), region_of(within))
  for case in all_cases() {
    listed = found.filter(difference => is_in(case, difference.cells))
    (had, gets) = (read_one_case(before, case), read_one_case(after, case))
    if is_in(case, region_of(within)) and had is :message(message) and gets != had {
      expect listed.size == 1 and listed[0].before == message and listed[0].after == gets
    } else {
      expect listed.is_empty()
    }
  }
}

test "a layer that's removed comes in one piece, however the others cut it up" (
  removed: Cells,
  others: List<Cells>,
) {
  gaps: List<Sheet> = others.map(cells => (cells, none))
  apart = others.filter(cells => not region.overlap(region_of(cells), region_of(removed)))
  kept: List<Sheet> = apart.map(cells => (cells, some(1)))
  expect differences(stack_of(kept + [(removed, 0)]), stack_of(kept + gaps), region_of([7, 7, 7]))
      .filter(difference => difference.before == 0)
    == [Difference { cells: region_of(removed), before: 0, after: :no_message }]
}
