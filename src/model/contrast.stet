// Finds the cases that one list of regions or rows has, and another with the same questions hasn't.
import ./layers { Layer, Stack }
import ./region { Region }
import ./rules { Rule }
import ./words { Message }

// Returns the cases of `within` that are in one of `kept` and none of `holes`, as regions that
// don't overlap. Unlike `region.subtract_from_all`, it copes with many thousands of each.
pub fn minus(kept: [Region], holes: [Region], within: Region) -> List<Region> {
  layers.differences(stack_of(kept), stack_of(holes), within).map(found => found.cells)
}

// Every layer has the same message.
fn stack_of(regions: [Region]) -> Stack {
  regions.map(cells => Frozen.of(Layer { cells, message: 0 }))
}

pub fn cells_giving(rows: [Rule], message: Str) -> List<Region> {
  rows.filter(row => row.message == message).map(row => row.cells)
}

pub fn messages_of(a: [Rule], b: [Rule]) -> List<Message> {
  Set.of((a + b).map(row => row.message)).keys()
}

// Returns the cases of `within` that don't get just the same messages from both. The regions may
// overlap.
pub fn between(a: [Rule], b: [Rule], within: Region) -> List<Region> {
  var found = List<Region>()
  for message in messages_of(a, b) {
    (first, second) = (cells_giving(a, message), cells_giving(b, message))
    if first == second { continue }
    found.append(minus(first, second, within))
    found.append(minus(second, first, within))
  }

  found
}
