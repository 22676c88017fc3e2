// Begins a round in which it's delayed, and has that much room under a cap of 1,000.
fn Pace.allowances(edit self, room: Cap) -> (Cap, Cap)? {
  @note_margin(Margin { room, cap: 1_000 })
  @begin_round()
  @brake.map(brake => (brake.from_floods, brake.from_singles))
}

test "from half of its cap on, floods get half of the room that it wins back, and singles more" {
  var pace = Pace()
  expect pace.allowances(501) is none
  expect pace.allowances(300) == (0, 50)
  expect pace.allowances(400) == (50, 150)

  // Room that others have taken has to be won back first.
  expect pace.allowances(200) == (0, 0)
  expect pace.allowances(350) == (0, 100)
  expect pace.allowances(500) == (75, 250)
}

// Returns whether it still brakes its topic after that.
fn keeps_braking(turns_per_message: Int, messages: Int) -> Bool {
  var pace = Pace()
  for _ in 0..messages {
    for _ in 0..turns_per_message {
      pace.note_delay()
      if not pace.needs_margin() { return false }
      pace.note_margin(Margin { room: 1, cap: 2 })
      pace.begin_round()
      pace.note_turn()
    }

    pace.note_acknowledged(1)
  }

  true
}

test "a subscriber has four turns for each message that it acknowledges, and 2,048 to spare" {
  expect keeps_braking(4, 10_000) and not keeps_braking(5, 10_000)
  expect keeps_braking(2_048, 1) and not keeps_braking(2_049, 1)
}

test "a large read is a delay, and a small one isn't" {
  var pace = Pace()
  pace.note_read(8_191)
  expect not pace.needs_margin()
  pace.note_read(8_192)
  expect pace.needs_margin()
}

test "unsent output is a delay only if some was written, and the client has taken that" {
  unsent = each(0, 40, 100)
  is_socket_empty = each(true, false)
  var pace = Pace()
  pace.note_queued(100)
  pace.note_written(unsent, () => is_socket_empty)
  expect pace.needs_margin() == (unsent == 40 and is_socket_empty)
}
