// A round takes only so many of a subscriber's requests, and its acknowledgments wait behind the
// rest. A round also sends it only so many messages. Neither delay may cut it loose. So while the
// broker is behind with it, and it has used half of its cap, it brakes its topic to the pace of its
// acknowledgments.
import ./topic { Batch, Cap, Margin }

// A subscriber's socket isn't read until its waiting requests have been taken. So it's two rounds
// before the loop can tell whether a subscriber that was delayed has caught up.
pub const rounds_to_catch_up = 2

// The broker can't see whether an acknowledgment lies further on in a flood of requests. So a brake
// lasts for only this many of the subscriber's turns, and each message that it acknowledges earns a
// few of them back. Otherwise one that only floods would stop its topic for good.
const max_patience = 2_048
const patience_per_message = 4

// A read takes at most 64 KB, and the network may have let through less while the socket was full.
// So after one this large, the client may well have sent more.
const large_read_size = 8 << 10

// How many messages a topic may take in one round.
pub data Brake {
  room: Cap,  // Any more would cut a subscriber loose.
  from_floods: Cap,
  from_singles: Cap,  // from clients that have just one request waiting
} where from_floods <= from_singles <= room

// A client whose next request is a publish, and the room that it has if it brakes a topic itself.
pub data Sender { is_single: Bool = false, room: Cap? = none }

pub fn Brake.and_also(self, other: Brake) -> Brake {
  Brake {
    room: min(@room, other.room),
    from_floods: min(@from_floods, other.from_floods),
    from_singles: min(@from_singles, other.from_singles),
  }
}

pub fn Brake.allowance(self, sender: Sender) -> Int {
  // Subscribers that publish to each other's topics, or their own, would otherwise wait forever.
  if sender.room is some(own) and own <= @room { return max(@room, 1) }
  if sender.is_single { @from_singles } else { @from_floods }
}

// One subscriber's part in this.
pub type Pace {
  pub readonly brake: Brake? = none,  // for this round
  margin: Margin? = none,             // for the next
  kept_room: Cap = 0,                 // While it brakes its topic, floods can't take this.
  delayed_rounds: Size = 0,
  patience: Size = max_patience,
  last_unsent: Size = 0,  // what waited for its socket as the last round ended
}

pub fn Pace.new() -> Pace { Pace {} }

// ## Delays

// A subscriber is delayed when the broker leaves work for a later round that its client was ready
// for. These four signs are all that count, so a client that's just slow is never waited for.
fn Pace.note_delay(edit self) { @delayed_rounds = rounds_to_catch_up }

// 1. More of its requests may be waiting to be read.
pub fn Pace.note_read(edit self, size: Size) {
  if size >= large_read_size { @note_delay() }
}

// 2. Its turn didn't reach all the requests that have been read.
pub fn Pace.note_requests_left(edit self) { @note_delay() }

// 3. Its batch had no room for all of its messages.
pub fn Pace.note_batch(edit self, batch: Batch) {
  if batch.has_more { @note_delay() }
}

// 4. A socket is written to only once in a round. Its client has taken all that fitted in it then,
// and is waiting for the rest. Asking whether it's empty takes a system call, so that comes last.
pub fn Pace.note_written(edit self, unsent: Size, is_socket_empty: fn() -> Bool) {
  if 0 < unsent < @last_unsent and is_socket_empty() { @note_delay() }
}

// The round ends with this many bytes waiting for its socket, which `note_written` has to know.
pub fn Pace.note_queued(edit self, unsent: Size) { @last_unsent = unsent }

// ## Braking

// Whether it may brake in the next round. If so, look up its margin before that begins.
pub fn Pace.needs_margin(self) -> Bool { @delayed_rounds > 0 and @patience > 0 }

pub fn Pace.note_margin(edit self, margin: Margin?) { @margin = margin }

pub fn Pace.begin_round(edit self) {
  if @delayed_rounds > 0 { @delayed_rounds -= 1 }
  was_braking = @brake.take() is not none
  Margin { room, cap } = @margin.take() else return
  if room > cap / 2 { return }

  // Floods get half of the room that it wins back, so that it catches up. A quiet publisher needn't
  // wait for that until three quarters of the cap are used.
  if not was_braking { @kept_room = room }
  from_floods = max(room - @kept_room, 0) / 2
  @kept_room += from_floods
  @brake = Brake { room, from_floods, from_singles: max(from_floods, room - cap / 4) }
}

pub fn Pace.note_turn(edit self) {
  if @brake is not none { @patience -= 1 }
}

pub fn Pace.note_acknowledged(edit self, messages: Int) {
  @patience = min(@patience + min(messages, max_patience) * patience_per_message, max_patience)
}
