// One topic, and the rules for changing it. Other modules can't write its fields.
import bytes { Bytes }
import ./backlog { Backlog }
import ./name { Name }
import ./refusal { Refusal }

// A change to a topic may visit all of its subscribers.
const max_subscribers = 10_000

// A batch ends once it has reached either of these.
pub const max_batch_messages = 1_024
pub const max_batch_bytes = 128 << 10

// A message's number, or 0 for the place before the first message.
pub type Number = Int where it >= 0
pub type Message = List<u8>

// How many messages a subscriber may be behind.
pub type Cap = Int where it >= 0

pub data Subscriber {
  cursor: Number,  // It has acknowledged every message up to this one.
  cap: Cap,
  skipped_to: Number = 0,  // When it last attached, the messages up to this one were gone.
}

pub Subscriber is Bytes

// Where its lag is counted from. Without the skip, a subscriber that came back after being cut
// loose would still be over its cap, and would lose the next messages too.
fn Subscriber.position(self) -> Number { max(@cursor, @skipped_to) }

pub fn Subscriber.is_within_cap(self, last: Number) -> Bool { last - @position() <= @cap }

// `room` more messages would bring a subscriber just to its cap.
pub data Margin { room: Cap, cap: Cap } where room <= cap

pub type Topic {
  pub readonly removed: Number = 0,  // Messages up to this one are gone, and the rest are kept.
  pub readonly kept: Backlog,
  pub readonly subscribers: Map<Name, Subscriber> = Map(),
  slowest_index: Size = 0,  // where the slowest subscriber was last found, which is only a hint
}
  // A cursor never passes the last number.
  claim every _, subscriber in @subscribers { subscriber.cursor <= @removed + @kept.size }

  // A skip covers only messages that are gone.
  claim every _, subscriber in @subscribers { subscriber.skipped_to <= @removed }

  claim every method except [drop_subscriber, restore_subscriber] {
    cursors_only_advance(old self, self)
  }
  claim every method { removes_only_acknowledged(old self, self) }
  claim every method { numbers_keep_their_messages(old self, self) }
  claim every method except [publish, restore_message] {
    @removed + @kept.size == old @removed + old @kept.size
  }

  claim every method except [restore_message, restore_subscriber] {
    if keeps_only_needed(old self) { keeps_only_needed(self) }
  }

pub spec fn cursors_only_advance(before: Topic, after: Topic) -> Bool {
  every subscriber_name, was in before.subscribers {
    after.subscribers.get(subscriber_name) is some(now) and was.cursor <= now.cursor
  }
}

pub spec fn removes_only_acknowledged(before: Topic, after: Topic) -> Bool {
  after.removed == before.removed or every _, subscriber in after.subscribers {
    after.removed <= subscriber.cursor or is_too_far_behind(subscriber, after)
  }
}

// More messages than its cap come after both its cursor and its last skip.
spec fn is_too_far_behind(subscriber: Subscriber, topic: Topic) -> Bool {
  last = topic.removed + topic.kept.size
  last - subscriber.cursor > subscriber.cap and last - subscriber.skipped_to > subscriber.cap
}

pub spec fn numbers_keep_their_messages(before: Topic, after: Topic) -> Bool {
  after.removed >= before.removed
    and after.removed + after.kept.size >= before.removed + before.kept.size
    and every index in 0..after.kept.size {
      index_before = index + after.removed - before.removed
      index_before >= before.kept.size
        or after.kept.items()[index] == before.kept.items()[index_before]
    }
}

// Someone who is within their cap is still waiting for the oldest kept message.
pub spec fn keeps_only_needed(topic: Topic) -> Bool {
  topic.kept.size == 0 or any _, subscriber in topic.subscribers {
    subscriber.cursor <= topic.removed and not is_too_far_behind(subscriber, topic)
  }
}

pub spec fn leaves_others_alone(before: Topic, after: Topic, subscriber_name: Name) -> Bool {
  every other: Name {
    other == subscriber_name or after.subscribers.get(other) == before.subscribers.get(other)
  }
}

pub spec fn has_place_for(topic: Topic, subscriber_name: Name) -> Bool {
  topic.subscribers.has(subscriber_name) or topic.subscribers.size < 10_000
}

pub fn Topic.new(removed: Number = 0) -> Topic { Topic { removed, kept: Backlog(removed) } }

pub fn Topic.last(self) -> Number { @removed + @kept.size }

// ## Changes

// Returns the message's number.
pub fn Topic.publish(edit self, take message: Message) -> Number {
  claim result == old @removed + old @kept.size + 1 and result == @removed + @kept.size
  claim @kept.size == 0 or @kept.items()[@kept.size - 1] == old message
  claim identical(@subscribers, old @subscribers)
  claim keeps_only_needed(self)

  @kept.push(message)
  @trim()
  @last()
}

// Returns the subscriber's cursor. A new one starts after the last message, with `cap_if_new`.
pub fn Topic.attach(edit self, subscriber_name: Name, cap_if_new: Cap) -> Number fails Refusal {
  claim if (old @subscribers).get(subscriber_name) is some(was) {
    succeeds and result == was.cursor and @subscribers[subscriber_name].cap == was.cap
  }

  claim succeeds == has_place_for(old self, subscriber_name)
  claim if fails { identical(self, old self) }
  claim if succeeds and not (old @subscribers).has(subscriber_name) {
    result == @removed + @kept.size and @subscribers[subscriber_name].cap == cap_if_new
  }

  claim if succeeds { @subscribers.get(subscriber_name)?.cursor == result }
  claim if succeeds { @subscribers[subscriber_name].skipped_to == @removed }
  claim @removed == old @removed
  claim leaves_others_alone(old self, self, subscriber_name)

  subscriber = @find_or_new(subscriber_name, cap_if_new)
  @subscribers[subscriber_name] = Subscriber { ..subscriber, skipped_to: @removed }
  subscriber.cursor
}

// Returns the subscriber's cursor. This adds the subscriber if it's new, so that messages are kept
// for it before it first attaches.
pub fn Topic.set_cap(edit self, subscriber_name: Name, cap: Cap) -> Number fails Refusal {
  claim if (old @subscribers).get(subscriber_name) is some(was) {
    succeeds and result == was.cursor and @subscribers[subscriber_name].skipped_to == was.skipped_to
  }

  claim succeeds == has_place_for(old self, subscriber_name)
  claim if fails { identical(self, old self) }
  claim if succeeds and not (old @subscribers).has(subscriber_name) {
    result == @removed + @kept.size and @subscribers[subscriber_name].skipped_to == 0
  }

  claim if succeeds {
    @subscribers.get(subscriber_name) is some(now) and now.cap == cap and now.cursor == result
  }

  claim if succeeds { keeps_only_needed(self) }
  claim leaves_others_alone(old self, self, subscriber_name)

  subscriber = @find_or_new(subscriber_name, cap)
  @subscribers[subscriber_name] = Subscriber { ..subscriber, cap }
  @trim()
  subscriber.cursor
}

fn Topic.find_or_new(self, subscriber_name: Name, cap_if_new: Cap) -> Subscriber fails Refusal {
  if @subscribers.get(subscriber_name) is some(subscriber) { return subscriber }
  if @subscribers.size >= max_subscribers { fail Refusal.too_many_subscribers }
  Subscriber { cursor: @last(), cap: cap_if_new }
}

// Returns the cursor. A number that's behind it changes nothing, so it's safe to repeat one.
pub fn Topic.acknowledge(edit self, subscriber_name: Name, number: Number) -> Number fails Refusal {
  claim succeeds
    == ((old @subscribers).has(subscriber_name) and number <= old @removed + old @kept.size)
  claim if fails { identical(self, old self) }
  claim if succeeds {
    result == max((old @subscribers)[subscriber_name].cursor, number)
      and @subscribers[subscriber_name]
        == Subscriber { ..(old @subscribers)[subscriber_name], cursor: result }
      and keeps_only_needed(self)
  }

  claim leaves_others_alone(old self, self, subscriber_name)

  subscriber = @subscribers.get(subscriber_name) else fail Refusal.unknown_subscriber
  if number > @last() { fail Refusal.past_the_end }
  cursor = max(subscriber.cursor, number)
  @subscribers[subscriber_name] = Subscriber { ..subscriber, cursor }
  @trim()
  cursor
}

// Forgets a subscriber. If its name is used again, that's a new one.
pub fn Topic.drop_subscriber(edit self, subscriber_name: Name) fails Refusal {
  claim succeeds == (old @subscribers).has(subscriber_name)
  claim if fails { identical(self, old self) }
  claim not @subscribers.has(subscriber_name)
  claim if succeeds { keeps_only_needed(self) }
  claim leaves_others_alone(old self, self, subscriber_name)

  if not @subscribers.has(subscriber_name) { fail Refusal.unknown_subscriber }
  @subscribers.swap_remove(subscriber_name)

  // A Map keeps its room as it empties, so shrink it each time that it halves.
  if u64(@subscribers.size).count_ones() <= 1 { @subscribers.shrink_to_fit() }
  @trim()
}

// Removes the messages that nobody holds back.
fn Topic.trim(edit self) {
  claim identical(@subscribers, old @subscribers)
  claim @removed + @kept.size == old @removed + old @kept.size
  claim keeps_only_needed(self)

  if @kept.is_empty() or @holds_oldest(@slowest_index) { return }
  (floor, slowest_index) = @find_slowest()
  @slowest_index = slowest_index
  if floor <= @removed { return }
  remove_first(edit @kept, floor - @removed)
  @removed = floor
}

// Whether there's a subscriber at that index, and it holds back every kept message.
fn Topic.holds_oldest(self, index: Size) -> Bool {
  if index >= @subscribers.size { return false }
  subscriber = @subscribers.value_at(index)
  subscriber.position() <= @removed and subscriber.is_within_cap(@last())
}

// The number up to which nobody needs the messages, and the index of a subscriber that needs the
// next, if any does.
fn Topic.find_slowest(self) -> (Number, Size) {
  claim result.0 <= @removed + @kept.size
  claim every _, subscriber in @subscribers {
    result.0 <= subscriber.position() or is_too_far_behind(subscriber, self)
  }

  claim result.0 == @removed + @kept.size or any _, subscriber in @subscribers {
    result.0 == subscriber.position() and not is_too_far_behind(subscriber, self)
  }

  var slowest = @last(), slowest_index = 0
  for index in 0..@subscribers.size {
    subscriber = @subscribers.value_at(index)
    if subscriber.is_within_cap(@last()) and subscriber.position() < slowest {
      slowest = subscriber.position()
      slowest_index = index
    }
  }

  (slowest, slowest_index)
}

fn remove_first(edit messages: Backlog, count: Int) {
  require 0 <= count <= messages.size
  claim messages.size == old messages.size - count
  claim messages.items() == (old messages).items()[count..]

  for done in 0..count {
    invariant messages.items() == (old messages).items()[done..]

    messages.remove_oldest()
  }
}

// ## Reading

// Messages that a subscriber won't get, because they were removed while it was over its cap.
pub data Skip { first: Number, last: Number }

// The skip is just the messages after `reached` that are gone, and none if there aren't any.
pub spec fn is_gap_after(skip: Skip?, reached: Int, topic: Topic) -> Bool {
  match skip {
    some(gap) => reached + 1 == gap.first <= gap.last and gap.last == topic.removed
    none => reached >= topic.removed
  }
}

// The skip for a subscriber that has all the messages up to `reached`, if its next one is gone.
pub fn Topic.skip_after(self, reached: Number) -> Skip? {
  claim (result is none) == (reached >= @removed)
  claim if result is some(skip) { skip.first == reached + 1 and skip.last == @removed }

  if reached < @removed { Skip { first: reached + 1, last: @removed } } else { none }
}

// It's none for a subscriber that's over its cap, or unknown.
pub fn Topic.margin(self, subscriber_name: Name) -> Margin? {
  claim match @subscribers.get(subscriber_name) {
    some(subscriber) if not is_too_far_behind(subscriber, self) => {
      spec lag = @removed + @kept.size - max(subscriber.cursor, subscriber.skipped_to)
      result is some(found) and found.cap == subscriber.cap and found.room == found.cap - lag
    }
    else => result is none
  }

  subscriber = try @subscribers.get(subscriber_name)
  room = try Cap.of(subscriber.cap - (@last() - subscriber.position()))
  Margin { room, cap: subscriber.cap }
}

// Some kept messages, which are numbered from `after + 1`, and the gap before them.
pub data Batch { skip: Skip?, after: Number, messages: List<Message>, has_more: Bool }

// Returns the next messages for a subscriber whose connection has been sent those up to `sent`.
pub fn Topic.read(self, subscriber_name: Name, sent: Number) -> Batch fails Refusal {
  require sent <= @last()

  claim succeeds == @subscribers.has(subscriber_name)
  claim if succeeds {
    // It begins at the first kept message that has been neither sent nor acknowledged.
    result.after == max(max(sent, @subscribers[subscriber_name].cursor), @removed)
      and result.after + result.messages.size <= @removed + @kept.size
      and (every index, message in result.messages {
        message == @kept.items()[result.after - @removed + index]
      })
      and result.has_more == (result.after + result.messages.size < @removed + @kept.size)
      and (result.messages.size > 0 or not result.has_more)
  }

  // Whatever it passes over is reported.
  claim if succeeds {
    spec had = max(sent, @subscribers[subscriber_name].cursor)
    match result.skip {
      some(skip) => had + 1 == skip.first <= skip.last and skip.last == result.after
      none => result.after == had
    }
  }

  subscriber = @subscribers.get(subscriber_name) else fail Refusal.unknown_subscriber
  reached = max(sent, subscriber.cursor)
  after = max(reached, @removed)
  var messages = List<Message>(), size = 0
  while messages.size < max_batch_messages and size < max_batch_bytes {
    message = @kept.get(after - @removed + messages.size) else break
    size += message.size
    messages.push(message)
  }

  Batch { skip: @skip_after(reached), after, has_more: after + messages.size < @last(), messages }
}

// ## Loading a snapshot

pub fn Topic.restore_message(edit self, take message: Message) { @kept.push(message) }

pub fn Topic.restore_subscriber(edit self, subscriber_name: Name, subscriber: Subscriber) {
  require subscriber.cursor <= @last() and subscriber.skipped_to <= @removed

  @subscribers[subscriber_name] = subscriber
}
