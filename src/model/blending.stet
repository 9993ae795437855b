// Puts two lists of rows together, each for its own cases, in few rows.
import ./contrast { minus }
import ./decision_table { max_rows }
import ./question { Question }
import ./region { Case, Region, all_fit, any_covers, covers, fits }
import ./rules { Rule, gives, rows_fit }
import ./words { Message }

// Folding compares every pair, and `minus` has left little for it to join. So this many pieces are
// taken to be too many rows.
const max_pieces = 10 * max_rows

// Returns rows that give what `fresh` does in the `touched` cases, and what `earlier` does in the
// rest of `all`. It's none if those would be too many for a table.
pub fn blend(earlier: [Rule], fresh: [Rule], touched: [Region], all: Region) -> List<Rule>? {
  claim if result is some(rows) {
    every case: Case, message: Text {
      if covers(all, case) {
        gives(rows, case, message)
          == if any_covers(touched, case) {
            gives(fresh, case, message)
          } else {
            gives(earlier, case, message)
          }
      }
    }
  }

  claim every questions: List<Question> {
    if result is some(rows)
        and fits(all, questions)
        and rows_fit(earlier, questions)
        and rows_fit(fresh, questions) {
      rows_fit(rows, questions)
    }
  }

  claim if result is some(rows) { rows.size <= max(max_rows, max(earlier.size, fresh.size)) }

  // Where one of them will do, its rows stay as they are.
  if touched.is_empty() { return rules.fold(earlier) }
  if minus(contrast.between(earlier, fresh, all), touched, all).is_empty() {
    return rules.fold(fresh)
  }

  untouched = minus([all], touched, all)
  var rows = List<Rule>()
  messages = contrast.messages_of(fresh, earlier)
  for done, message in messages {
    invariant every case: Case, given: Text {
      if covers(all, case) {
        gives(rows, case, given)
          == (any i in 0..done { messages[i] == given }
            and if any_covers(touched, case) {
              gives(fresh, case, given)
            } else {
              gives(earlier, case, given)
            })
      }
    }

    (had, gets) = (contrast.cells_giving(earlier, message), contrast.cells_giving(fresh, message))

    // These two say the same. One cuts rows up where people decided, and the other where the table
    // has changed.
    from_fresh = patch(gets, had, touched, all, message)
    from_earlier = patch(had, gets, untouched, all, message)
    rows.append(try shorter(from_fresh, from_earlier))
    if rows.size > max_rows { return none }
  }

  rows
}

fn shorter(take a: List<Rule>?, take b: List<Rule>?) -> List<Rule>? {
  if a is some(first) and b is some(second) and second.size < first.size { b } else { a else b }
}

// Returns rows that give the message to the `fixed` cases of `base`, and to the other cases of
// `other`. They're the regions of `base`, altered only where they have to be.
fn patch(
  base: [Region],
  other: [Region],
  fixed: [Region],
  all: Region,
  message: Message,
) -> List<Rule>? {
  claim if result is some(rows) {
    every case: Case, given: Text {
      if covers(all, case) {
        gives(rows, case, given)
          == (given == message
            and if any_covers(fixed, case) {
              any_covers(base, case)
            } else {
              any_covers(other, case)
            })
      }
    }
  }

  claim every questions: List<Question> {
    if result is some(rows) and fits(all, questions) and all_fit(base, questions) {
      rows_fit(rows, questions)
    }
  }

  removed = only_in(base, other, fixed, all)
  var pieces = only_in(other, base, fixed, all)
  spec added = pieces
  for done, cells in base {
    invariant every case: Case {
      if covers(all, case) {
        any_covers(pieces, case)
          == (any_covers(added, case)
            or (any_covers(base[..done], case) and not any_covers(removed, case)))
      }
    }

    invariant every questions: List<Question> {
      if fits(all, questions) and all_fit(base, questions) { all_fit(pieces, questions) }
    }

    if pieces.size > max_pieces { return none }
    pieces.append(minus([cells], removed, cells))
  }

  if pieces.size > max_pieces { return none }
  rules.fold(rows_giving(pieces, message))
}

fn rows_giving(regions: [Region], message: Message) -> List<Rule> {
  claim every case: Case, given: Text {
    gives(result, case, given) == (given == message and any_covers(regions, case))
  }

  claim every questions: List<Question> {
    if all_fit(regions, questions) { rows_fit(result, questions) }
  }

  regions.map(cells => Rule { cells, message })
}

// The cases of `these` that are neither in `those` nor `fixed`.
fn only_in(these: [Region], those: [Region], fixed: [Region], all: Region) -> List<Region> {
  claim every case: Case {
    any_covers(result, case)
      == (covers(all, case)
        and any_covers(these, case)
        and not any_covers(those, case)
        and not any_covers(fixed, case))
  }

  claim every questions: List<Question> {
    if fits(all, questions) { all_fit(result, questions) }
  }

  // This runs for each message, and most of `fixed` has nothing to do with any one of them.
  near = fixed.filter(cells => these.any(own => region.overlap(own, cells)))
  minus(these, those + near, all)
}
