// Works out which of a question's reshapings were published after some event.
//
// Today's build records where each publication came, so that's looked up. Earlier builds didn't,
// and the first would publish a stale change, so ids don't give the order either. The last section
// makes an estimate for their data, and nothing else needs it.
import json { AsText }
import sql { Row }
import ./question { Question }
import ./reshaping { Reshaping }

// A change's proposal, or its publication. Ids are given out in turn, so `newest_id`, the id of the
// newest change at the time, says when that was. It's none if an earlier build published it.
pub data Event is Row { change_id: Int, newest_id: Int?, at: Moment }

// A published reshaping.
pub data Publication is Row { event: Event, reshaping: AsText<Reshaping>, clues: Clues }

pub fn is_in_order(first: Publication, second: Publication) -> Bool {
  if first.event.newest_id is some(a) and second.event.newest_id is some(b) and a != b {
    return a < b
  }

  first.event.at < second.event.at
}

// `history` has the reshapings of every question that has had this one's name, in order. Returns
// the positions of those that have reshaped it since the event, when it was as `seen`. It's none if
// no run of them leads from there to `today`.
pub fn since(
  history: [Publication],
  event: Event,
  seen: Question,
  today: Question?,
) -> List<Size>? {
  // The question as it was at each point, which is just before a publication or after them all.
  states = history.map(each => some(each.reshaping.value.question())) + [today]
  start = if recorded_point(history, event) is some(point) and states[point] == some(seen) {
    point
  } else {
    try estimated_point(history, event, seen, states)
  }

  var found = List<Size>()
  for at in start..history.size {
    found.push(at)
    after = history[at].reshaping.value.reshaped() else break  // A later one is another question.
    if states[at + 1] != some(after) { return none }
  }

  found
}

// Returns how many publications came before the event, if that was recorded.
fn recorded_point(history: [Publication], event: Event) -> Size? {
  for at, publication in history {
    if try is_later_on_record(publication.event, event) { return at }
  }

  history.size
}

// If both have the same `newest_id`, the event's change had been proposed when the reshaping was
// published. That made it stale, so even its publication can only have come first.
fn is_later_on_record(published: Event, event: Event) -> Bool? {
  if published.change_id == event.change_id { return false }
  (try published.newest_id) >= (try event.newest_id)
}

// ## Estimates, for what an earlier build wrote

// What else suggests that a publication came after the event.
pub data Clues is Row {
  by_versions: Bool?,  // This is certain, but needs a table that both changes have a draft of.
  by_clock: Bool,      // This is wrong if the clock was set back, or the two writes overlapped.
}

// Returns the likeliest number of publications before the event, among the points where the
// question was as `seen`. The clock only chooses among those that fit all else that's known.
fn estimated_point(
  history: [Publication],
  event: Event,
  seen: Question,
  states: [Question?],
) -> Size? {
  latest = history.find_where(each => is_later(each, event) == some(true)) else history.size
  earliest = earliest_point(history, event, states)
  points = List.filled_by(latest + 1, point => point).filter(point => states[point] == some(seen))

  // Of two that are as near, the later is the one that a write could have waited for.
  by_clock = history.count(each => not each.clues.by_clock)
  nearest =
    points.filter(point => point >= earliest).reversed().min_by(point => (point - by_clock).abs())

  // An earlier build's refresh may have missed a reshaping, and left a draft that only fits a point
  // before `earliest`.
  nearest else points.last()
}

// Returns how many publications have to have come before the event.
fn earliest_point(history: [Publication], event: Event, states: [Question?]) -> Size {
  var earliest = 0
  for at, each in history {
    if is_later(each, event) == some(false) {
      earliest = at + 1
    } else if each.event.change_id < event.change_id and states.find(states[at]) is some(first) {
      // It was proposed before the event, so the question had already been as its author saw it.
      earliest = max(earliest, first)
    }
  }

  earliest
}

// Whether the publication came after the event, if that's certain.
fn is_later(publication: Publication, event: Event) -> Bool? {
  published = publication.event
  if is_later_on_record(published, event) is some(answer) { return answer }

  // One of the two may have been recorded as coming before the other's change was even proposed.
  if published.newest_id is some(newest) and newest < event.change_id { return false }
  if event.newest_id is some(newest) and newest < published.change_id { return true }
  publication.clues.by_versions
}
