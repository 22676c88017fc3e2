// One topic, and the rules for changing it. Other modules can't write its fields.
import bytes { Bytes }
import ./name { Name }

// Each change to a topic visits all of its subscribers.
const max_subscribers = 10_000

// A batch ends once it has reached either of these.
const max_batch_messages = 1_024
const max_batch_bytes = 64 << 10

// A message's number, or 0 for the place before the first message.
pub type Number = Int where it >= 0
pub type Message = List<u8>

pub type Refusal = unknown_subscriber | past_the_end | too_many_subscribers

pub data Subscriber {
  cursor: Number,  // It has acknowledged every message up to this one.
}

pub Subscriber is Bytes

pub type Topic {
  pub readonly removed: Number = 0,  // Messages up to this one are gone, and the rest are kept.
  pub readonly kept: Deque<Message> = Deque(),
  pub readonly subscribers: Map<Name, Subscriber> = Map(),
}
  // A cursor never passes the last number.
  claim every _, subscriber in @subscribers { subscriber.cursor <= @removed + @kept.size }

  claim every method except [restore_subscriber] { cursors_only_advance(old self, self) }
  claim every method { removes_only_acknowledged(old self, self) }
  claim every method { numbers_keep_their_messages(old self, self) }

spec fn cursors_only_advance(before: Topic, after: Topic) -> Bool {
  every subscriber_name, was in before.subscribers {
    after.subscribers.get(subscriber_name) is some(now) and was.cursor <= now.cursor
  }
}

spec fn removes_only_acknowledged(before: Topic, after: Topic) -> Bool {
  after.removed == before.removed
    or every _, subscriber in after.subscribers { after.removed <= subscriber.cursor }
}

spec fn numbers_keep_their_messages(before: Topic, after: Topic) -> Bool {
  after.removed >= before.removed
    and after.removed + after.kept.size >= before.removed + before.kept.size
    and every index in 0..after.kept.size {
      index_before = index + after.removed - before.removed
      index_before >= before.kept.size or after.kept[index] == before.kept[index_before]
    }
}

// Someone is still waiting for the oldest kept message.
spec fn keeps_only_needed(topic: Topic) -> Bool {
  topic.kept.size == 0
    or any _, subscriber in topic.subscribers { subscriber.cursor <= topic.removed }
}

pub fn Topic.new(removed: Number = 0) -> Topic { Topic { removed } }

pub fn Topic.last(self) -> Number { @removed + @kept.size }

// ## Changes

// Returns the message's number.
pub fn Topic.publish(edit self, take message: Message) -> Number {
  claim result == old @removed + old @kept.size + 1 and result == @removed + @kept.size
  claim @kept.size == 0 or @kept[@kept.size - 1] == old message
  claim identical(@subscribers, old @subscribers)
  claim keeps_only_needed(self)

  @kept.push_back(message)
  @trim()
  @last()
}

// Returns the subscriber's cursor. A new one starts after the last message.
pub fn Topic.attach(edit self, subscriber_name: Name) -> Number fails Refusal {
  claim if (old @subscribers).get(subscriber_name) is some(was) {
    succeeds and result == was.cursor
  }

  claim if succeeds { @subscribers.get(subscriber_name)?.cursor == result }

  if @subscribers.get(subscriber_name) is some(subscriber) { return subscriber.cursor }
  if @subscribers.size >= max_subscribers { fail Refusal.too_many_subscribers }
  @subscribers[subscriber_name] = Subscriber { cursor: @last() }
  @last()
}

// Returns the cursor. A number that's behind it changes nothing, so it's safe to repeat one.
pub fn Topic.acknowledge(edit self, subscriber_name: Name, number: Number) -> Number fails Refusal {
  claim succeeds == ((old @subscribers).has(subscriber_name) and number <= old @last())
  claim if fails { identical(self, old self) }
  claim if succeeds {
    result == max((old @subscribers)[subscriber_name].cursor, number)
      and @subscribers[subscriber_name].cursor == result
      and keeps_only_needed(self)
  }

  claim every other: Name {
    other == subscriber_name or @subscribers.get(other) == (old @subscribers).get(other)
  }

  subscriber = @subscribers.get(subscriber_name) else fail Refusal.unknown_subscriber
  if number > @last() { fail Refusal.past_the_end }
  cursor = max(subscriber.cursor, number)
  @subscribers[subscriber_name] = Subscriber { ..subscriber, cursor }
  @trim()
  cursor
}

// Removes the messages that nobody holds back.
fn Topic.trim(edit self) {
  claim identical(@subscribers, old @subscribers)
  claim @removed + @kept.size == old @removed + old @kept.size
  claim keeps_only_needed(self)

  floor = @slowest_position()
  if floor <= @removed { return }
  remove_first(edit @kept, floor - @removed)
  @removed = floor
}

// The number up to which nobody needs the messages.
fn Topic.slowest_position(self) -> Number {
  claim result <= @removed + @kept.size
  claim every _, subscriber in @subscribers { result <= subscriber.cursor }
  claim result == @removed + @kept.size
    or any _, subscriber in @subscribers { result == subscriber.cursor }

  var slowest = @last()
  for _, subscriber in @subscribers { slowest = min(slowest, subscriber.cursor) }
  slowest
}

fn remove_first(edit messages: Deque<Message>, count: Int) {
  require 0 <= count <= messages.size
  claim messages.size == old messages.size - count
  claim every index in 0..messages.size { messages[index] == (old messages)[index + count] }

  for _ in 0..count { messages.pop_front() }

  // A Deque keeps its room as it empties. This copies fewer messages than were just removed.
  if messages.size < count { messages.shrink_to_fit() }
}

// ## Reading

// Some kept messages, which are numbered from `after + 1`.
pub data Batch { after: Number, messages: List<Message>, has_more: Bool }

// Returns the next messages for a subscriber whose connection has been sent those up to `sent`.
pub fn Topic.read(self, subscriber_name: Name, sent: Number) -> Batch fails Refusal {
  require sent <= @last()

  claim succeeds == @subscribers.has(subscriber_name)
  claim if succeeds {
    // It begins at the first kept message that has been neither sent nor acknowledged.
    result.after == max(max(sent, @subscribers[subscriber_name].cursor), @removed)
      and result.after + result.messages.size <= @removed + @kept.size
      and (every index, message in result.messages {
        message == @kept[result.after - @removed + index]
      })
      and result.has_more == (result.after + result.messages.size < @removed + @kept.size)
      and (result.messages.size > 0 or not result.has_more)
  }

  subscriber = @subscribers.get(subscriber_name) else fail Refusal.unknown_subscriber
  after = max(max(sent, subscriber.cursor), @removed)
  var messages = List<Message>(), size = 0
  while messages.size < max_batch_messages and size < max_batch_bytes {
    message = @kept.get(after - @removed + messages.size) else break
    size += message.size
    messages.push(message)
  }

  Batch { after, has_more: after + messages.size < @last(), messages }
}

// ## Loading a snapshot

pub fn Topic.restore_message(edit self, take message: Message) { @kept.push_back(message) }

pub fn Topic.restore_subscriber(edit self, subscriber_name: Name, subscriber: Subscriber) {
  require subscriber.cursor <= @last()

  @subscribers[subscriber_name] = subscriber
}
