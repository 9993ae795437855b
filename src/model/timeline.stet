// Works out which of a question's reshapings were published after some event. Earlier builds didn't
// record that, and the first would publish a stale change, so ids don't give the order either.
import json { AsText }
import sql { Row }
import ./question { Question }
import ./reshaping { Reshaping }

// A published reshaping, and what's known of when it was published.
pub data Publication is Row {
  reshaping: AsText<Reshaping>,
  published_after: Int?,  // The id of the newest change then, if that was recorded.
  closed_at: Moment,
  is_later: Bool?,  // Whether it came after the event, if that's certain.
  is_later_by_clock: Bool,
  was_proposed_earlier: Bool,
}

pub fn is_in_order(first: Publication, second: Publication) -> Bool {
  if first.published_after is some(a) and second.published_after is some(b) and a != b {
    return a < b
  }

  first.closed_at < second.closed_at
}

// `history` has the reshapings of every question that has had this one's name, in order. Returns
// the positions of those that have reshaped it since the event, when it was as `seen`. It's none if
// no run of them leads from there to `today`.
pub fn since(history: [Publication], seen: Question, today: Question?) -> List<Size>? {
  // The question as it was at each point, which is just before a publication or after them all.
  states = history.map(each => some(each.reshaping.value.question())) + [today]
  var found = List<Size>()
  for at in (try point_of(seen, history, states))..history.size {
    found.push(at)
    after = history[at].reshaping.value.reshaped() else break  // A later one is another question.
    if states[at + 1] != some(after) { return none }
  }

  found
}

// Returns how many publications came before the event. The clock only chooses among the points that
// fit all else that's known.
fn point_of(seen: Question, history: [Publication], states: [Question?]) -> Size? {
  latest = history.find_where(each => each.is_later == some(true)) else history.size
  var earliest = 0
  for at, each in history {
    if each.is_later == some(false) {
      earliest = at + 1
    } else if each.was_proposed_earlier and states.find(states[at]) is some(first) {
      earliest = max(earliest, first)  // Its author had seen the question like that.
    }
  }

  // An earlier build's refresh may have missed a reshaping, and left a draft that only fits a point
  // before `earliest`. Of two that are as near by the clock, the later is the one that a write
  // could have waited for.
  by_clock = history.count(each => not each.is_later_by_clock)
  List
    .filled_by(latest + 1, point => point)
    .filter(point => states[point] == some(seen))
    .min_by(point => (max(earliest - point, 0), (point - by_clock).abs(), -point))
}
