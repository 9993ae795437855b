// Finds the cases that one list of regions or rows has, and another with the same questions hasn't.
import ./layers { Layer, Stack }
import ./question { Question }
import ./region { Case, Region, all_fit, any_covers, covers, fits, times_covered }
import ./rules { Rule, gives }
import ./words { Message }

// Returns the cases of `within` that are in one of `kept` and none of `holes`, as regions that
// don't overlap. Unlike `region.subtract_from_all`, it copes with many thousands of each.
pub fn minus(kept: [Region], holes: [Region], within: Region) -> List<Region> {
  claim every case: Case {
    times_covered(result, case)
      == Int(covers(within, case) and any_covers(kept, case) and not any_covers(holes, case))
  }

  claim every case: Case {
    any_covers(result, case)
      == (covers(within, case) and any_covers(kept, case) and not any_covers(holes, case))
  }

  claim every questions: List<Question> {
    if fits(within, questions) { all_fit(result, questions) }
  }

  layers.differences(stack_of(kept), stack_of(holes), within).map(found => found.cells)
}

// Every layer has the same message.
fn stack_of(regions: [Region]) -> Stack {
  claim every case: Case, message: Size {
    layers.reads(result, case, :message(message)) == (message == 0 and any_covers(regions, case))
  }

  regions.map(cells => Frozen.of(Layer { cells, message: 0 }))
}

pub fn cells_giving(rows: [Rule], message: Str) -> List<Region> {
  claim every case: Case { any_covers(result, case) == gives(rows, case, message) }
  claim every questions: List<Question> {
    if rules.rows_fit(rows, questions) { all_fit(result, questions) }
  }

  rows.filter(row => row.message == message).map(row => row.cells)
}

pub fn messages_of(a: [Rule], b: [Rule]) -> List<Message> {
  claim every row in a { result.has(row.message) }
  claim every row in b { result.has(row.message) }

  Set.of((a + b).map(row => row.message)).keys()
}

pub spec fn agree(a: [Rule], b: [Rule], case: Case) -> Bool {
  every message: Text { gives(a, case, message) == gives(b, case, message) }
}

// Returns the cases of `within` that don't get just the same messages from both. The regions may
// overlap.
pub fn between(a: [Rule], b: [Rule], within: Region) -> List<Region> {
  claim every case: Case {
    any_covers(result, case) == (covers(within, case) and not agree(a, b, case))
  }

  claim every questions: List<Question> {
    if fits(within, questions) { all_fit(result, questions) }
  }

  var found = List<Region>()
  messages = messages_of(a, b)
  for done, message in messages {
    invariant every case: Case {
      any_covers(found, case)
        == (covers(within, case)
          and any i in 0..done { gives(a, case, messages[i]) != gives(b, case, messages[i]) })
    }

    (first, second) = (cells_giving(a, message), cells_giving(b, message))
    if first == second { continue }
    found.append(minus(first, second, within))
    found.append(minus(second, first, within))
  }

  found
}
