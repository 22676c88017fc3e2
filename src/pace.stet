// When publishers wait for a subscriber. A round takes only so many of a subscriber's requests, and
// its acknowledgments wait behind the rest. A round also sends it only so many messages. Neither
// delay may cut it loose, so its topic is throttled in two ways:
//
// - A topic is *slowed* to a fixed pace while a crowded round gives its subscriber a short turn.
//   That begins in the same round and whatever the lag, so the lag doesn't build up. It lasts for
//   as long as the crowd does, which is safe because the topic never stops.
// - A subscriber *brakes* its topic to the pace of its acknowledgments while it's delayed in any
//   way, and has used half of its cap. No fixed pace would do for that, since there may be any
//   number of other requests before an acknowledgment. But a brake can stop the topic, so it's
//   kept for when the cap is near, and it runs out.
import ./name { Name }
import ./round { short_turn }
import ./topic { Batch, Cap, Margin }

// A subscriber's socket isn't read until its waiting requests have been taken. So it's two rounds
// before the loop can tell whether a subscriber that was delayed has caught up.
const rounds_to_catch_up = 2

// A subscriber that acknowledges each message catches up at this pace, even with short turns.
const max_messages_when_slowed = short_turn / 2

// The broker can't see whether an acknowledgment lies further on in a flood of requests. So a brake
// lasts for only this many of the subscriber's turns, and each message that it acknowledges earns a
// few of them back. Otherwise one that only floods would stop its topic for good.
const max_patience = 2_048
const patience_per_message = 4

// A read takes at most 64 KB, and the network may have let through less while the socket was full.
// So after one this large, the client may well have sent more.
const large_read_size = 8 << 10

// ## Topics

// The topics that are throttled in one round.
pub type Throttle {
  slowed_until: Map<Name, Int> = Map(),  // the last round in which each of these topics is slowed
  pub readonly brakes: Map<Name, Brake> = Map(),
}

// How many messages a braked topic may take in one round.
pub data Brake {
  room: Cap,  // Any more would cut a subscriber loose.
  from_floods: Cap,
  from_singles: Cap,  // from clients that have just one request waiting
} where from_floods <= from_singles <= room

// A client whose next request is a publish, and the room that it has if it brakes a topic itself.
pub data Sender { is_single: Bool = false, room: Cap? = none }

pub fn Throttle.new() -> Throttle { Throttle {} }

// A topic stays slowed for a few rounds, but its brakes are worked out afresh for each.
pub fn Throttle.for_round(self, round_number: Int, brakes: [(Name, Brake)]) -> Throttle {
  var next = Throttle { slowed_until: @slowed_until }
  next.slowed_until.retain((_, last_round) => last_round >= round_number)
  for (topic_name, brake) in brakes {
    next.brakes[topic_name] = brake.and_also(next.brakes.get(topic_name) else brake)
  }

  next
}

pub fn Throttle.slow(edit self, topic_name: Name, round_number: Int) {
  @slowed_until[topic_name] = round_number + rounds_to_catch_up
}

// The sender has to wait once the topic has taken this many messages in the round.
pub fn Throttle.allowance(self, topic_name: Name, sender: Sender, at_full_pace: Int) -> Int {
  limit = if @slowed_until.has(topic_name) { max_messages_when_slowed } else { at_full_pace }
  if @brakes.get(topic_name) is some(brake) { min(limit, brake.allowance(sender)) } else { limit }
}

fn Brake.and_also(self, other: Brake) -> Brake {
  Brake {
    room: min(@room, other.room),
    from_floods: min(@from_floods, other.from_floods),
    from_singles: min(@from_singles, other.from_singles),
  }
}

fn Brake.allowance(self, sender: Sender) -> Int {
  // Subscribers that publish to each other's topics, or their own, would otherwise wait forever.
  if sender.room is some(own) and own <= @room { return max(@room, 1) }
  if sender.is_single { @from_singles } else { @from_floods }
}

// ## Subscribers

// Whether one subscriber is delayed, and how hard it brakes.
pub type Pace {
  pub readonly brake: Brake? = none,  // for this round
  margin: Margin? = none,             // for the next
  kept_room: Cap = 0,                 // While it brakes its topic, floods can't take this.
  delayed_rounds: Size = 0,
  patience: Size = max_patience,
  last_unsent: Size = 0,  // what waited for its socket as the last round ended
}

pub fn Pace.new() -> Pace { Pace {} }

// ## Delays

// A subscriber is delayed when the broker leaves work for a later round that its client was ready
// for. These four signs are all that count, so a client that's just slow is never waited for.
fn Pace.note_delay(edit self) { @delayed_rounds = rounds_to_catch_up }

// 1. More of its requests may be waiting to be read.
pub fn Pace.note_read(edit self, size: Size) {
  if size >= large_read_size { @note_delay() }
}

// 2. Its turn didn't reach all the requests that have been read.
pub fn Pace.note_requests_left(edit self) { @note_delay() }

// 3. Its batch had no room for all of its messages.
pub fn Pace.note_batch(edit self, batch: Batch) {
  if batch.has_more { @note_delay() }
}

// 4. A socket is written to only once in a round. Its client has taken all that fitted in it then,
// and is waiting for the rest. Asking whether it's empty takes a system call, so that comes last.
pub fn Pace.note_written(edit self, unsent: Size, is_socket_empty: fn() -> Bool) {
  if 0 < unsent < @last_unsent and is_socket_empty() { @note_delay() }
}

// The round ends with this many bytes waiting for its socket, which `note_written` has to know.
pub fn Pace.note_queued(edit self, unsent: Size) { @last_unsent = unsent }

// ## Braking

// Whether it may brake in the next round. If so, look up its margin before that begins.
pub fn Pace.needs_margin(self) -> Bool { @delayed_rounds > 0 and @patience > 0 }

pub fn Pace.note_margin(edit self, margin: Margin?) { @margin = margin }

pub fn Pace.begin_round(edit self) {
  if @delayed_rounds > 0 { @delayed_rounds -= 1 }
  was_braking = @brake.take() is not none
  Margin { room, cap } = @margin.take() else return
  if room > cap / 2 { return }

  // Floods get half of the room that it wins back, so that it catches up. A quiet publisher needn't
  // wait for that until three quarters of the cap are used.
  if not was_braking { @kept_room = room }
  from_floods = max(room - @kept_room, 0) / 2
  @kept_room += from_floods
  @brake = Brake { room, from_floods, from_singles: max(from_floods, room - cap / 4) }
}

pub fn Pace.note_turn(edit self) {
  if @brake is not none { @patience -= 1 }
}

pub fn Pace.note_acknowledged(edit self, messages: Int) {
  @patience = min(@patience + min(messages, max_patience) * patience_per_message, max_patience)
}
