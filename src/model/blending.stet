// Puts two lists of rows together, each for its own cases, in few rows.
import ./contrast { minus }
import ./decision_table { max_rows }
import ./region { Region }
import ./rules { Rule }
import ./words { Message }

// Folding compares every pair, and `minus` has left little for it to join. So this many pieces are
// taken to be too many rows.
const max_pieces = 10 * max_rows

// Returns rows that give what `fresh` does in the `touched` cases, and what `earlier` does in the
// rest of `all`. It's none if those would be too many for a table.
pub fn blend(earlier: [Rule], fresh: [Rule], touched: [Region], all: Region) -> List<Rule>? {
  // Where one of them will do, its rows stay as they are.
  if touched.is_empty() { return rules.fold(earlier) }
  if minus(contrast.between(earlier, fresh, all), touched, all).is_empty() {
    return rules.fold(fresh)
  }

  untouched = minus([all], touched, all)
  var rows = List<Rule>()
  for message in contrast.messages_of(fresh, earlier) {
    (had, gets) = (contrast.cells_giving(earlier, message), contrast.cells_giving(fresh, message))

    // These two say the same. One cuts rows up where people decided, and the other where the table
    // has changed.
    from_fresh = patch(gets, had, touched, all, message)
    from_earlier = patch(had, gets, untouched, all, message)
    rows.append(try shorter(from_fresh, from_earlier))
    if rows.size > max_rows { return none }
  }

  rows
}

fn shorter(take a: List<Rule>?, take b: List<Rule>?) -> List<Rule>? {
  if a is some(first) and b is some(second) and second.size < first.size { b } else { a else b }
}

// Returns rows that give the message to the `fixed` cases of `base`, and to the other cases of
// `other`. They're the regions of `base`, altered only where they have to be.
fn patch(
  base: [Region],
  other: [Region],
  fixed: [Region],
  all: Region,
  message: Message,
) -> List<Rule>? {
  removed = only_in(base, other, fixed, all)
  var pieces = only_in(other, base, fixed, all)
  for cells in base {
    if pieces.size > max_pieces { return none }
    pieces.append(minus([cells], removed, cells))
  }

  if pieces.size > max_pieces { return none }
  rules.fold(pieces.map(cells => Rule { cells, message }))
}

// The cases of `these` that are neither in `those` nor `fixed`.
fn only_in(these: [Region], those: [Region], fixed: [Region], all: Region) -> List<Region> {
  // This runs for each message, and most of `fixed` has nothing to do with any one of them.
  near = fixed.filter(cells => these.any(own => region.overlap(own, cells)))
  minus(these, those + near, all)
}
