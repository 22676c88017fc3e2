// What one round of the event loop has taken in. Every client waits for a whole round, so a round
// is kept short.
//
// A topic takes no more in a round than each of its subscribers can be sent and can acknowledge in
// one. Otherwise many publishers together would outrun a prompt subscriber, and the broker's own
// pace would cut it loose. src/pace.stet lowers that limit while a subscriber is delayed.
import ./broker { Call, Command, SubscriberId }
import ./name { Name }
import ./pace { Brake, Sender, Throttle }
import ./topic

// A topic is full for the round once it has reached either of these. The other half of a batch
// covers the message that crosses the limit, and lets a subscriber catch up.
const max_messages = topic.max_batch_messages / 2
const max_bytes = topic.max_batch_bytes / 2

// This lets a subscriber acknowledge each message of a batch.
const long_turn = topic.max_batch_messages

// A round is crowded once it has taken this many requests. The remaining sessions get short turns.
const crowded_at = 16_384
pub const short_turn = 16

// A status has a line for each of a topic's subscribers, so it can take milliseconds.
const max_statuses = 16

// So can a list of the publishers. These are counted apart, or a flood would hold up statuses.
const max_listings = 4

data Load { messages: Int = 0, bytes: Int = 0 }

pub type Round {
  pub readonly number: Int,
  pub readonly requests: Size = 0,
  statuses: Size = 0,
  listings: Size = 0,
  loads: Map<Name, Load> = Map(),
  detaching: Set<SubscriberId> = Set(),  // An attach or a drop may end their connections.
  dismissing: Set<Name> = Set(),         // These publishers' connections may be ended too.
  throttle: Throttle = Throttle(),
}
  // A topic that's braked takes no more messages than keep the subscribers that brake it within
  // their caps, or one if there's no room at all.
  claim every topic_name, brake in @throttle.brakes {
    if @loads.get(topic_name) is some(load) { load.messages <= max(brake.room, 1) }
  }

// The round has noted the topic of each publish among these calls.
pub spec fn notes_publishes(round: Round, calls: [Call]) -> Bool {
  every call in calls {
    if call is :execute(:publish(topic_name, _) | :send(_, _, topic_name, _)) {
      round.loads.has(topic_name)
    }
  }
}

// Whether the call may end the connection that's attached as that subscriber.
pub spec fn may_detach(call: Call, id: SubscriberId) -> Bool {
  call is :execute(:attach(other, _, _) | :drop(other)) and other == id
}

// No acknowledgment comes after a call that may have ended its connection.
pub spec fn has_no_stale_acknowledgment(calls: [Call]) -> Bool {
  every index, call in calls {
    if call is :execute(:acknowledge(id, _)) {
      every earlier in 0..index { not may_detach(calls[earlier], id) }
    }
  }
}

// The round has noted each subscriber that these calls may detach.
pub spec fn notes_detaches(round: Round, calls: [Call]) -> Bool {
  every call in calls {
    if call is :execute(:attach(id, _, _) | :drop(id)) { round.detaching.has(id) }
  }
}

// None of these calls acknowledges for a subscriber that the round may detach.
pub spec fn avoids_detached(round: Round, calls: [Call]) -> Bool {
  every call in calls {
    if call is :execute(:acknowledge(id, _)) { not round.detaching.has(id) }
  }
}

// A round forgets nothing.
pub spec fn extends(before: Round, after: Round) -> Bool {
  (every topic_name, _ in before.loads { after.loads.has(topic_name) })
    and every id in before.detaching { after.detaching.has(id) }
}

pub fn Round.new(number: Int) -> Round { Round { number } }

// `brakes` has the topic and the brake of each subscriber that brakes in the new round.
pub fn Round.next(self, brakes: [(Name, Brake)] = []) -> Round {
  Round { number: @number + 1, throttle: @throttle.for_round(@number + 1, brakes) }
}

// How many requests the next session may take.
pub fn Round.turn_size(self) -> Size { (crowded_at - @requests).clamp(short_turn, long_turn) }

pub fn Round.count_requests(edit self, count: Size) { @requests += count }

// One of the topic's subscribers has had its turn, and still has requests waiting.
pub fn Round.note_waiting_subscriber(edit self, topic_name: Name) {
  if @requests >= crowded_at { @throttle.slow(topic_name, @number) }
}

// Takes a call in, or returns false if it has to wait for a later round.
pub fn Round.admit(edit self, call: Call, sender: Sender) -> Bool {
  match call {
    :execute(command) => @admit_command(command, sender)
    :look_up(:status(_)) => @admit_status()
    :look_up(:publishers) => @admit_listing()
    :look_up(:read(_, _) | :margin(_)) => true
  }
}

fn Round.admit_command(edit self, command: Command, sender: Sender) -> Bool {
  claim if result and command is :publish(topic_name, _) | :send(_, _, topic_name, _) {
    @has_published_to(topic_name)
  }

  claim extends(old self, self)

  match command {
    :publish(topic_name, message) | :send(_, _, topic_name, message) => {
      @admit_message(topic_name, message.size, sender)
    }
    :attach(id, _, _) | :drop(id) => {
      @detaching.add(id)
      true
    }
    // Its connection may have ended by the time that it ran. It would then move the cursor that the
    // next connection had just been told, and that one would miss messages with no skip.
    :acknowledge(id, _) => not @detaching.has(id)
    :set_cap(_, _) | :change_cap(_, _) | :remove(_) => true
    :register(publisher, _) | :forget(publisher) => {
      @dismissing.add(publisher)
      true
    }
  }
}

fn Round.admit_message(
  edit self,
  topic_name: Name,
  size: Size,
  sender: Sender = Sender {},
) -> Bool {
  limit = @throttle.allowance(topic_name, sender, at_full_pace: max_messages)
  edit load = @loads.get_or_insert(topic_name, Load {})
  if load.messages >= limit or load.bytes >= max_bytes { return false }
  load.messages += 1
  load.bytes += size
  true
}

fn Round.admit_status(edit self) -> Bool {
  if @statuses >= max_statuses { return false }
  @statuses += 1
  true
}

fn Round.admit_listing(edit self) -> Bool {
  if @listings >= max_listings { return false }
  @listings += 1
  true
}

// Whether a command that's been taken in may end the connection that has this name.
pub fn Round.may_dismiss(self, publisher: Name) -> Bool { @dismissing.has(publisher) }

// This is true even if the publish then failed, since it may still be saved.
pub fn Round.has_published_to(self, topic_name: Name) -> Bool { @loads.has(topic_name) }

test "a topic that's full for the round doesn't hold up another" {
  var round = Round(1)
  expect round.admit_message("large", 65_535) and round.admit_message("large", 65_536)
  for _ in 0..512 { expect round.admit_message("small", 0) }
  expect not round.admit_message("large", 0) and not round.admit_message("small", 0)
  expect round.admit_message("other", 1)
}

test "a topic is slowed only when a crowd delays its subscriber, and not for long" {
  var round = Round(1)
  round.note_waiting_subscriber("early")
  round.count_requests(16_384)
  round.note_waiting_subscriber("delayed")
  for expected in [8, 8, 8, 512] {
    for _ in 0..expected { expect round.admit_message("delayed", 0) }
    for _ in 0..512 { expect round.admit_message("early", 0) }
    expect not round.admit_message("delayed", 0)
    round = round.next()
  }
}
