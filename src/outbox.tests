type Count = Int where 0 <= it <= 5_000

type Step =
  | messages(Count)
  | reply(Count)
  | acknowledge_each(Count)
  | acknowledge_at_once(Count)
  | send

fn Outbox.send_to(edit self, edit socket: List<u8>) {
  socket.extend(@peek() else return)
  @advance()
}

test "what's sent is just what was added, in order" (steps: List<Step>) {
  var outbox = Outbox(), cursor = 0, added = "", sent = List<u8>()
  for step in steps {
    match step {
      :messages(count) => {
        outbox.add_messages("MSG 1 x\n".repeat(count).bytes)
        added.add("MSG 1 x\n".repeat(count))
      }
      :reply(number) => {
        outbox.add_reply("OK {number}\n")
        added.add("OK {number}\n")
      }
      :acknowledge_each(count) => for _ in 0..count {
        cursor += 1
        outbox.add_cursor(cursor, moved_by: 1)
        added.add("OK {cursor}\n")
      }
      :acknowledge_at_once(count) => {
        cursor += count
        outbox.add_cursor(cursor, moved_by: count)
        added.add("OK {cursor}\n")
      }
      :send => outbox.send_to(edit sent)
    }
  }

  while not outbox.is_empty() { outbox.send_to(edit sent) }
  expect sent == added.bytes
  expect outbox.message_bytes == 0 and outbox.reply_bytes == 0
}

test "the replies to a million acknowledgments in a row take almost no room" {
  var outbox = Outbox()
  outbox.add_messages("x".repeat(300_000).bytes)
  for cursor in 1..=1_000_000 { outbox.add_cursor(cursor, moved_by: 1) }
  expect outbox.has_room_for_replies() and outbox.reply_bytes < 100 and outbox.pieces.size == 2
}

test "waiting replies have 256 KB, and 32 bytes more for each message acknowledged, up to 8 MB" {
  (acknowledged, room) = each((0, 256 << 10), (1_024, 288 << 10), (Int.max_value(), 8 << 20))
  var outbox = Outbox(), sent = List<u8>()
  outbox.add_cursor(acknowledged, moved_by: acknowledged)
  for limit in [room, 256 << 10] {
    outbox.add_reply("x".repeat(limit - outbox.reply_bytes - 1))
    expect outbox.has_room_for_replies()
    outbox.add_reply("x")
    expect not outbox.has_room_for_replies()
    while not outbox.is_empty() { outbox.send_to(edit sent) }
  }
}
