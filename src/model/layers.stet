// Finds where two stacks of overlapping regions say different things, without visiting each case.
import ./choices { Choices }
import ./question { Question }
import ./region { Case, Region, covers, fits }

// These cases can get this message, or with none, can go without one. A message is a number here,
// since its text can be long, and it may be compared for every case.
pub data Layer { cells: Region, message: Size? }

// Each step of the search has its own stack, so they share their layers.
pub type Stack = List<Frozen<Layer>>

pub spec fn offers(stack: [Frozen<Layer>], case: Case, message: Size?) -> Bool {
  any layer in stack { layer.message == message and covers(layer.cells, case) }
}

// What all of the layers over a case come to.
pub type Reading = no_message | message(Size) | mixed

pub spec fn reads(stack: Stack, case: Case, reading: Reading) -> Bool {
  match reading {
    :no_message => every layer in stack { layer.message is none or not covers(layer.cells, case) }
    :message(given) => offers(stack, case, given) and every layer in stack {
      layer.message == some(given) or not covers(layer.cells, case)
    }
    :mixed => any one in stack {
      any other in stack {
        one.message != other.message and covers(one.cells, case) and covers(other.cells, case)
      }
    }
  }
}

// The case has one message in `before`, and doesn't have just that one in `after`.
pub spec fn differs(before: Stack, after: Stack, case: Case) -> Bool {
  any message: Size {
    reads(before, case, :message(message)) and not reads(after, case, :message(message))
  }
}

pub data Difference { cells: Region, before: Size, after: Reading }

pub spec fn times_listed(found: [Difference], case: Case) -> Int {
  found.count(difference => covers(difference.cells, case))
}

pub spec fn lists(found: [Difference], case: Case, before: Size, after: Reading) -> Bool {
  any difference in found {
    difference.before == before and difference.after == after and covers(difference.cells, case)
  }
}

pub spec fn differences_fit(found: [Difference], questions: [Question]) -> Bool {
  every difference in found { fits(difference.cells, questions) }
}

// Cuts `within` in two until no layer that matters has an edge inside it.
pub fn differences(before: Stack, after: Stack, within: Region) -> List<Difference> {
  claim every case: Case {
    times_listed(result, case) == Int(covers(within, case) and differs(before, after, case))
  }

  claim every case: Case, had: Size, gets: Reading {
    if lists(result, case, had, gets) {
      reads(before, case, :message(had)) and reads(after, case, gets)
    }
  }

  claim every questions: List<Question> {
    if fits(within, questions) { differences_fit(result, questions) }
  }

  earlier = narrowed(before, within)
  if earlier.is_empty() { return [] }
  later = narrowed(after, within)

  // `after` may have many thousands of layers. Cutting along its edges first gets rid of them,
  // where a cut along an edge of `before` could leave all of them in both halves.
  if (find_edge(later, within) else find_edge(earlier, within)) is some((at, side)) {
    (inside, outside) = region.cut(within, at, side)

    // allow(may-not-terminate): each half has fewer categories, and a table has at most 16 * 64.
    return rejoin(differences(earlier, later, inside), differences(earlier, later, outside), at)
  }

  :message(had) = reading_of(earlier) else return []
  gets = reading_of(later)
  if gets == :message(had) { [] } else { [Difference { cells: within, before: had, after: gets }] }
}

// Leaves out the layers that make no difference to any case of `within`.
fn narrowed(stack: Stack, within: Region) -> Stack {
  claim every case: Case, reading: Reading {
    if covers(within, case) { reads(result, case, reading) == reads(stack, case, reading) }
  }

  claim every layer in result { region.overlap(layer.cells, within) }

  near = stack.filter(layer => region.overlap(layer.cells, within))
  if near.all(layer => layer.message is none) { return [] }

  base = near.first_where(layer => region.contains(layer.cells, within)) else return near
  var others = near.filter(layer => layer.message != base.message)
  if others.first_where(layer => region.contains(layer.cells, within)) is some(rival) {
    return [base, rival]
  }

  others.push(base)
  others
}

// Returns a question for which some layer allows only part of `within`, and what the layer allows.
fn find_edge(stack: Stack, within: Region) -> (Size, Choices)? {
  proved require every layer in stack { region.overlap(layer.cells, within) }
  claim match result {
    some((at, side)) => at < within.size
      and not within[at].common(side).is_empty()
      and not within[at].without(side).is_empty()
    none => every layer in stack {
      every case: Case {
        if covers(within, case) { covers(layer.cells, case) }
      }
    }
  }

  for layer in stack {
    for at, side in layer.cells {
      if not within[at].without(side).is_empty() { return (at, side) }
    }
  }

  none
}

fn reading_of(stack: Stack) -> Reading {
  claim every case: Case, reading: Reading {
    if every layer in stack { covers(layer.cells, case) } {
      reads(stack, case, reading) == (reading == result)
    }
  }

  first = stack.first() else return :no_message
  if stack.any(layer => layer.message != first.message) { return :mixed }
  :message(first.message else return :no_message)
}

// Puts together what was found on the two sides of a cut through the question `at`. Without this,
// one changed row could come in thousands of pieces.
fn rejoin(
  take found: List<Difference>,
  take others: List<Difference>,
  at: Size,
) -> List<Difference> {
  claim every case: Case {
    times_listed(result, case) == times_listed(old found, case) + times_listed(old others, case)
  }

  claim every case: Case, had: Size, gets: Reading {
    lists(result, case, had, gets)
      == (lists(old found, case, had, gets) or lists(old others, case, had, gets))
  }

  claim every questions: List<Question> {
    if differences_fit(old found, questions) and differences_fit(old others, questions) {
      differences_fit(result, questions)
    }
  }

  if found.is_empty() { return others }
  if others.is_empty() { return found }

  var positions = Map<Difference, Size>()
  for position, difference in found { positions[difference.apart_from(at)] = position }
  for other in take others {
    if positions.get(other.apart_from(at)) is some(position)
        and found[position].joined(other) is some(both) {
      found[position] = both
    } else {
      found.push(other)
    }
  }

  found
}

fn Difference.apart_from(self, at: Size) -> Difference {
  Difference { ..self, cells: region.with_cell(@cells, at, Choices.empty()) }
}

fn Difference.joined(self, other: Difference) -> Difference? {
  if @before != other.before or @after != other.after or region.overlap(@cells, other.cells) {
    return none
  }

  Difference { ..self, cells: try region.join(@cells, other.cells) }
}
