// What a connection has yet to be sent.
//
// A subscriber's replies queue up behind the megabytes of messages that the system has buffered for
// it, and it acknowledges all of those before it reads the first reply. So the replies to those
// acknowledgments can't be held to a fixed size.
import ./topic { Number }

// No batch is added while this many bytes of messages wait.
const max_message_bytes = 64 << 10

// No request is taken while this many bytes of replies wait.
const min_reply_room = 256 << 10

// Each message that's acknowledged meanwhile makes room for a few more replies, since a subscriber
// may make other requests as it works.
const reply_room_per_message = 32
const max_reply_room = 8 << 20

// Once this many acknowledgments in a row have each moved the cursor by one, the replies to more of
// them take no memory, until the socket is ready for them.
const min_streak = 16
const max_lines_written_at_once = 4_096

// A piece takes no more lines once it has this many bytes.
const full_piece_size = 64 << 10

// Some lines, and then an `OK` for each number in `after + 1..=last`, which isn't written yet.
data Piece { lines: List<u8>, message_bytes: Size = 0, after: Number = 0, last: Number = 0 }
  where message_bytes <= lines.size and after <= last

pub type Outbox {
  pieces: Deque<Piece> = Deque(),
  message_bytes: Size = 0,
  reply_bytes: Size = 0,
  reply_room: Size = min_reply_room,
  streak: Size = 0,
}
  claim @message_bytes == @pieces.items().sum(piece => piece.message_bytes)

spec fn ok_lines(after: Int, last: Int) -> [u8] {
  decreases max(last - after, 0)

  if last <= after { return [] }
  ok_lines(after, last - 1) + "OK ".bytes + signed_decimal(last) + ['\n']
}

proof fn ok_lines_join(after: Int, middle: Int, last: Int) {
  require after <= middle <= last
  claim ok_lines(after, last) == ok_lines(after, middle) + ok_lines(middle, last)
  decreases last - middle

  if middle < last { ok_lines_join(after, middle, last - 1) }
}

spec fn lines_of(pieces: [Piece]) -> [u8] {
  pieces.flat_map(piece => piece.lines + ok_lines(piece.after, piece.last))
}

proof fn lines_end_with_last(pieces: [Piece]) {
  claim if pieces.last() is some(piece) {
    lines_of(pieces)
      == lines_of(pieces[..pieces.size - 1]) + piece.lines + ok_lines(piece.after, piece.last)
  }
}

proof fn messages_are_among_lines(pieces: [Piece]) {
  claim pieces.sum(piece => piece.message_bytes) <= lines_of(pieces).size

  if pieces.size > 0 { messages_are_among_lines(pieces[..pieces.size - 1]) }
}

// All that the client will be sent.
pub spec fn Outbox.unsent(self) -> [u8] {
  opaque
  lines_of(@pieces.items())
}

pub fn Outbox.new() -> Outbox { Outbox {} }

pub fn Outbox.is_empty(self) -> Bool { @pieces.is_empty() }

pub fn Outbox.has_room_for_messages(self) -> Bool {
  claim if @unsent().size < 64 << 10 { result }

  proof messages_are_among_lines(@pieces.items())
  @message_bytes < max_message_bytes
}

pub fn Outbox.has_room_for_replies(self) -> Bool { @reply_bytes < @reply_room }

pub fn Outbox.add_messages(edit self, take lines: List<u8>) {
  claim @unsent() == (old self).unsent() + old lines

  // Messages never stop a subscriber's acknowledgments.
  claim @has_room_for_replies() == (old self).has_room_for_replies()

  size = lines.size
  if size > 0 { @add(lines, message_bytes: size) }
}

pub fn Outbox.add_reply(edit self, take lines: Text) {
  claim @unsent() == (old self).unsent() + old lines.bytes

  @streak = 0
  @add(lines.into_bytes(), message_bytes: 0)
}

// Answers an acknowledgment, which has moved the cursor past that many messages.
pub fn Outbox.add_cursor(edit self, cursor: Number, moved_by: Int) {
  require 0 <= moved_by <= cursor
  claim @unsent() == (old self).unsent() + "OK ".bytes + signed_decimal(cursor) + ['\n']

  earned = min(moved_by, max_reply_room) * reply_room_per_message
  @reply_room = min(@reply_room + earned, max_reply_room)
  streak = if moved_by == 1 { @streak + 1 } else { 0 }
  if streak < min_streak or not @add_unwritten(cursor) { @add_reply("OK {cursor}\n") }
  @streak = streak
}

// Returns false, and adds nothing, unless the last piece can count that number.
fn Outbox.add_unwritten(edit self, number: Number) -> Bool {
  claim @unsent() == (old self).unsent() + if result { ok_lines(number - 1, number) } else { [] }

  spec before = @pieces.items()
  edit piece = @pieces.last() else return false
  if piece.after == piece.last {
    piece = Piece { ..piece, after: number - 1, last: number }
  } else if piece.last == number - 1 {
    proof ok_lines_join(piece.after, number - 1, number)
    piece.last = number
  } else {
    return false
  }

  proof lines_end_with_last(before)
  prove identical(@pieces.items()[..before.size - 1], before[..before.size - 1])
  true
}

fn Outbox.add(edit self, take lines: List<u8>, message_bytes: Size) {
  claim @unsent() == (old self).unsent() + old lines

  @message_bytes += message_bytes
  @reply_bytes += lines.size - message_bytes
  if edit @pieces.last() is some(piece)
      and piece.after == piece.last
      and piece.lines.size < full_piece_size {
    piece.lines.extend(lines)
    piece.message_bytes += message_bytes
  } else {
    @pieces.push_back(Piece { lines, message_bytes })
  }
}

// The bytes to send next.
pub fn Outbox.peek(self) -> [u8]? { (try @pieces.first()).lines }

// Drops the bytes that `peek` returned.
pub fn Outbox.advance(edit self) {
  claim (old self).peek() is some(bytes) and (old self).unsent() == bytes + @unsent()

  sent = @pieces.pop_front() else panic("peek found a piece")
  @message_bytes -= sent.message_bytes
  @reply_bytes -= sent.lines.size - sent.message_bytes
  if sent.after < sent.last {
    written = sent.after + min(sent.last - sent.after, max_lines_written_at_once)
    lines = write_ok_lines(sent.after, written)
    proof ok_lines_join(sent.after, written, sent.last)
    @reply_bytes += lines.size
    @pieces.push_front(Piece { lines, after: written, last: sent.last })
  }

  if @pieces.is_empty() { @reply_room = min_reply_room }
}

fn write_ok_lines(after: Number, last: Number) -> List<u8> {
  claim result == ok_lines(after, last)

  var lines = List<u8>()
  for number in after..last { lines.extend("OK {number + 1}\n") }

  lines
}
