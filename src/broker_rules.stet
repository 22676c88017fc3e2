// The terms that the claims in src/broker.stet are written in. None of this is built. It restates
// the rules apart from the code on purpose, so that one slip can't change both.
part of broker

// ## Topics

// A topic that hasn't been used yet counts as an empty one, whose first number will be 1. A removed
// one counts as empty too, but has kept its last number. So the rules for numbers span a removal.
pub spec fn topic_in(broker: Broker, topic_name: Name) -> Topic {
  match broker.topics.listings.get(topic_name) {
    some(:open(boxed)) => boxed.value
    some(:removed(last)) => Topic(last)
    none => Topic()
  }
}

pub spec fn last_of(state: Topic) -> Int { state.removed + state.kept.size }

// `Catalog.removed_names` proves that this is how many there are.
spec fn removed_names(broker: Broker) -> Int { broker.topics.listings.size - broker.topics.size }

spec fn topic_named_by(command: Command) -> Name? {
  match command {
    :publish(topic_name, _) | :send(_, _, topic_name, _) | :remove(topic_name) => topic_name
    :attach(id, _, _) | :acknowledge(id, _) | :drop(id) => id.topic
    :set_cap(id, _) | :change_cap(id, _) => id.topic
    :register(_, _) | :forget(_) => none
  }
}

// The topic that the command names, or an empty one if it names none.
spec fn topic_for(broker: Broker, command: Command) -> Topic {
  if topic_named_by(command) is some(named) { topic_in(broker, named) } else { Topic() }
}

spec fn lacks_topic_for(broker: Broker, command: Command) -> Bool {
  topic_named_by(command) is some(named) and not broker.topics.has(named)
}

// ## The outcome

spec fn is_allowed(broker: Broker, command: Command, limits: Limits) -> Bool {
  named = topic_for(broker, command)
  has_topic_place = not lacks_topic_for(broker, command) or broker.topics.size < limits.max_topics
  match command {
    :publish(_, _) => has_topic_place
    :send(permit, serial, _, _) => {
      has_topic_place and broker.roster.holders.get(permit) is some(was) and serial == was.last + 1
    }
    :attach(id, _, has_room) => {
      has_topic_place
        and (named.subscribers.has(id.name) or (has_room and topic.has_place_for(named, id.name)))
    }
    :acknowledge(id, number) => named.subscribers.has(id.name) and number <= last_of(named)
    :set_cap(id, _) => topic.has_place_for(named, id.name)
    :change_cap(id, _) | :drop(id) => named.subscribers.has(id.name)
    :register(publisher, has_room) => {
      broker.roster.permits.has(publisher) or (has_room and broker.roster.permits.size < 10_000)
    }
    :forget(publisher) => broker.roster.permits.has(publisher)
    :remove(_) => removal_refusal(broker, command, limits) is none
  }
}

spec fn is_unchanged(before: Broker, after: Broker, command: Command) -> Bool {
  identical(topic_for(after, command), topic_for(before, command))
    and after.topics.size == before.topics.size
    and identical(after.roster, before.roster)
}

spec fn was_carried_out(before: Topic, after: Topic, command: Command, answer: Answer) -> Bool {
  match command {
    :publish(_, message) | :send(_, _, _, message) => {
      answer is :published(number)
        and number == last_of(before) + 1
        and number == last_of(after)
        and (after.kept.size == 0 or after.kept.items()[after.kept.size - 1] == message)
        and after.subscribers == before.subscribers
    }
    :attach(id, cap_if_new, _) => {
      answer is :attached(attached, cursor, skip)
        and attached == id
        and cursor == cursor_in(before, id.name)
        and topic.is_gap_after(skip, cursor, before)
        and after.removed == before.removed
        and after.subscribers.get(id.name) is some(now)
        and now.cursor == cursor
        and now.skipped_to == before.removed
        and now.cap == (before.subscribers.get(id.name)?.cap else cap_if_new)
        and topic.leaves_others_alone(before, after, id.name)
    }
    :acknowledge(id, number) => {
      answer is :acknowledged(cursor)
        and before.subscribers.get(id.name) is some(was)
        and cursor == max(was.cursor, number)
        and after.subscribers.get(id.name) == Subscriber { ..was, cursor }
        and topic.leaves_others_alone(before, after, id.name)
    }
    :set_cap(id, cap) | :change_cap(id, cap) => {
      answer is :capped(cursor)
        and cursor == cursor_in(before, id.name)
        and after.subscribers.get(id.name) is some(now)
        and now.cursor == cursor
        and now.cap == cap
        and now.skipped_to == (before.subscribers.get(id.name)?.skipped_to else 0)
        and topic.leaves_others_alone(before, after, id.name)
    }
    :drop(id) => {
      answer == :dropped(id)
        and not after.subscribers.has(id.name)
        and topic.leaves_others_alone(before, after, id.name)
    }
    :remove(_) => answer == :removed
    :register(_, _) | :forget(_) => true
  }
}

// A new subscriber starts after the last message.
spec fn cursor_in(state: Topic, subscriber_name: Name) -> Int {
  if state.subscribers.get(subscriber_name) is some(known) { known.cursor } else { last_of(state) }
}

spec fn was_recorded(before: Roster, after: Roster, command: Command, answer: Answer) -> Bool {
  match command {
    :register(publisher, _) => {
      answer is :registered(registered, permit, last)
        and registered == publisher
        and last == (serial_of(before, publisher) else 0)
        and after.holders.get(permit) == Publisher { name: publisher, last }
        and has_ended_permit(before, after, publisher)
    }
    :send(permit, serial, _, _) => after.holders.get(permit)?.last == serial
    :forget(publisher) => {
      answer == :forgotten(publisher)
        and not after.permits.has(publisher)
        and has_ended_permit(before, after, publisher)
    }
    else => true
  }
}

// So no later message from the connection that had the name takes effect.
spec fn has_ended_permit(before: Roster, after: Roster, publisher: Name) -> Bool {
  if before.permits.get(publisher) is some(ended) { not after.holders.has(ended) } else { true }
}

// ## Messages and subscribers

// These hold of any command, including one that's added later.
spec fn keeps_the_rules(before: Topic, after: Topic, command: Command) -> Bool {
  topic.numbers_keep_their_messages(before, after)
    and topic.removes_only_acknowledged(before, after)
    and (command is :drop(_) or topic.cursors_only_advance(before, after))
    and (command is :publish(_, _) | :send(_, _, _, _) or last_of(after) == last_of(before))
    and (not topic.keeps_only_needed(before) or topic.keeps_only_needed(after))
}

spec fn leaves_other_topics_alone(before: Broker, after: Broker, command: Command) -> Bool {
  every other: Name {
    topic_named_by(command) == other
      or identical(after.topics.listings.get(other), before.topics.listings.get(other))
  }
}

// ## Beginning and removing topics

// A topic is removed only by a command to remove it.
spec fn removes_only_as_asked(before: Broker, after: Broker, command: Command) -> Bool {
  every topic_name: Name {
    if before.topics.has(topic_name) {
      after.topics.has(topic_name) or command == :remove(topic_name)
    }
  }
}

// If the command is a removal, the first of its conditions that isn't met.
spec fn removal_refusal(broker: Broker, command: Command, limits: Limits) -> Refusal? {
  if command is not :remove(_) { return none }
  if lacks_topic_for(broker, command) { return :unknown_topic }
  if topic_for(broker, command).subscribers.size > 0 { return :in_use }
  if removed_names(broker) >= limits.max_removed { return :too_many_removed }
  none
}

// A removal frees just one place. A topic takes one as it begins, whether or not its name has been
// used before.
spec fn counts_its_place(before: Broker, after: Broker, command: Command) -> Bool {
  added = after.topics.size - before.topics.size
  if command is :remove(_) { return lacks_topic_for(after, command) and added == -1 }
  not lacks_topic_for(after, command)
    and added == (if lacks_topic_for(before, command) { 1 } else { 0 })
}

// ## Limits

spec fn runs_when_memory_is_short(command: Command, limits: Limits) -> Bool {
  not may_grow(Entry(command, limits)) and not has_found_room(command)
}

// A session makes these only while there's memory to spare.
pub spec fn has_found_room(command: Command) -> Bool {
  command is :attach(_, _, true) | :set_cap(_, _) | :register(_, true)
}

spec fn adds_nothing(before: Topic, after: Topic) -> Bool {
  after.kept.size <= before.kept.size
    and every subscriber_name, _ in after.subscribers { before.subscribers.has(subscriber_name) }
}

// It adds no topic, message, subscriber or publisher.
spec fn needs_no_room(
  before: Broker,
  after: Broker,
  command: Command,
  has_succeeded: Bool,
) -> Bool {
  lacks_topic_for(after, command)
      == (lacks_topic_for(before, command) or (command is :remove(_) and has_succeeded))
    and adds_nothing(topic_for(before, command), topic_for(after, command))
    and after.roster.permits.size <= before.roster.permits.size
}

// ## Publishers

// A name is added or removed, or gets a new permit, only by a command about it.
spec fn leaves_other_publishers_alone(before: Roster, after: Roster, command: Command) -> Bool {
  every other: Name {
    (command is :register(publisher, _) | :forget(publisher) and publisher == other)
      or after.permits.get(other) == before.permits.get(other)
  }
}

// A serial moves just when a message of that publisher's is published, and then by one. So what a
// publisher is told is the count of its messages, with none lost or repeated.
spec fn serials_count_messages(before: Broker, after: Broker, command: Command) -> Bool {
  published = last_of(topic_for(after, command)) - last_of(topic_for(before, command))
  every permit, was in before.roster.holders {
    is_its_own = command is :send(sender, _, _, _) and sender == permit
    added = if is_its_own { published } else { 0 }
    (command is :forget(forgotten) and forgotten == was.name)
      or (serial_of(after.roster, was.name) is some(now) and now == was.last + added)
  }
}

// A wrong serial is reported ahead of the limit on topics.
spec fn serial_refusal(before: Roster, command: Command) -> Refusal? {
  :send(permit, serial, _, _) = command else return none
  last = (try before.holders.get(permit)).last
  if serial <= last { :duplicate } else if serial > last + 1 { :out_of_order } else { none }
}
