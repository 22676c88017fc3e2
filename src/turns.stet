// The order in which sessions have their turns. A round may not have room for them all, so the one
// that has waited longest comes first. Those that are served in every round take turns at a long
// turn.
import ./round { short_turn }

// The turns that one session has had.
pub type Turns {
  last: Int,  // the last round that took its requests, or the one it began in
  last_long: Int = 0,  // the last that took more than a short turn's requests
  is_lone_request_waiting: Bool = false,  // A round had no room for its only request.
}

// The lowest goes first.
pub type Rank = (Bool, Bool, Int, Int)

pub fn Turns.new(round_number: Int) -> Turns { Turns { last: round_number } }

// That round took this many of its requests, which may be none.
pub fn Turns.note(edit self, round_number: Int, taken: Size, has_one_left: Bool) {
  if taken > 0 { @last = round_number }
  if taken > short_turn { @last_long = round_number }
  @is_lone_request_waiting = taken == 0 and has_one_left
}

// A client with one request needn't wait for everyone who floods its topic, and nor should a
// subscriber that publishers are waiting for. They go ahead only in every other round, so that
// many such clients can't shut out the rest.
pub fn Turns.rank(self, round_number: Int, is_braking: Bool) -> Rank {
  some_go_first = round_number % 2 == 1
  goes_first = some_go_first and @is_lone_request_waiting
  goes_next = some_go_first and is_braking
  (not goes_first, not goes_next, @last, @last_long)
}

test "a lone request and then a braking subscriber go ahead, but only in every other round" {
  earliest = Turns(0)
  braking = Turns(1)
  var lone = Turns(2)
  lone.note(4, taken: 0, has_one_left: true)
  expect lone.rank(5, false) < braking.rank(5, true) < earliest.rank(5, false)
  expect earliest.rank(6, false) < braking.rank(6, true) < lone.rank(6, false)
}
