fn hold(room: Cap, from_floods: Cap, from_singles: Cap) -> Hold {
  Hold { room, from_floods, from_singles }
}

test "from half of its cap on, a topic takes half of what was acknowledged, and some singles" {
  expect hold_for(Margin { room: 501, cap: 1_000 }, 100) is none
  expect hold_for(Margin { room: 500, cap: 1_000 }, 100) == hold(500, 50, 250)
  expect hold_for(Margin { room: 250, cap: 1_000 }, 0) == hold(250, 0, 0)
  expect hold_for(Margin { room: 7, cap: 1_000 }, 100) == hold(7, 7, 7)
}

// Returns whether it still holds its topic after that.
fn keeps_its_hold(turns_per_message: Int, messages: Int) -> Bool {
  var pace = Pace()
  for _ in 0..messages {
    for _ in 0..turns_per_message {
      pace.note_delay()
      if not pace.needs_margin() { return false }
      pace.note_margin(Margin { room: 1, cap: 2 })
      pace.begin_round()
      pace.note_turn()
    }

    pace.note_acknowledged(1)
  }

  true
}

test "a subscriber has four turns for each message that it acknowledges, and 2,048 to spare" {
  expect keeps_its_hold(4, 10_000) and not keeps_its_hold(5, 10_000)
  expect keeps_its_hold(2_048, 1) and not keeps_its_hold(2_049, 1)
}
