// The terms that the claims in src/broker.stet are written in. None of this is built. It restates
// the rules apart from the code on purpose, so that one slip can't change both.
part of broker

// A topic that hasn't been used yet counts as an empty one, whose first number will be 1. A removed
// one counts as empty too, but has kept its last number. So the rules for numbers span a removal.
pub spec fn topic_in(broker: Broker, topic_name: Name) -> Topic {
  match broker.topics.listings.get(topic_name) {
    some(:open(boxed)) => boxed.value
    some(:removed(last)) => Topic(last)
    none => Topic()
  }
}

pub spec fn last_of(state: Topic) -> Int { state.removed + state.kept.size }

// `Catalog.removed_names` proves that this is how many there are.
spec fn removed_names(broker: Broker) -> Int { broker.topics.listings.size - broker.topics.size }

spec fn topic_named_by(command: Command) -> Name? {
  match command {
    :publish(topic_name, _) | :send(_, _, topic_name, _) | :remove(topic_name) => topic_name
    :attach(id, _, _) | :acknowledge(id, _) | :drop(id) => id.topic
    :set_cap(id, _) | :change_cap(id, _) => id.topic
    :register(_, _) | :forget(_) => none
  }
}

// The topic that the command names, or an empty one if it names none.
spec fn topic_for(broker: Broker, command: Command) -> Topic {
  if topic_named_by(command) is some(named) { topic_in(broker, named) } else { Topic() }
}

spec fn lacks_topic_for(broker: Broker, command: Command) -> Bool {
  topic_named_by(command) is some(named) and not broker.topics.has(named)
}

// These hold of any command, including one that's added later.
spec fn keeps_the_rules(before: Topic, after: Topic, command: Command) -> Bool {
  topic.numbers_keep_their_messages(before, after)
    and topic.removes_only_acknowledged(before, after)
    and (command is :drop(_) or topic.cursors_only_advance(before, after))
    and (command is :publish(_, _) | :send(_, _, _, _) or last_of(after) == last_of(before))
    and (not topic.keeps_only_needed(before) or topic.keeps_only_needed(after))
}

// A session makes these only while there's memory to spare.
pub spec fn has_found_room(command: Command) -> Bool {
  command is :attach(_, _, true) | :set_cap(_, _) | :register(_, true)
}

spec fn adds_nothing(before: Topic, after: Topic) -> Bool {
  after.kept.size <= before.kept.size
    and every subscriber_name, _ in after.subscribers { before.subscribers.has(subscriber_name) }
}

spec fn is_allowed(before: Topic, command: Command) -> Bool {
  match command {
    :publish(_, _) | :send(_, _, _, _) | :register(_, _) | :forget(_) => true
    :attach(id, _, has_room) => {
      before.subscribers.has(id.name) or (has_room and topic.has_place_for(before, id.name))
    }
    :acknowledge(id, number) => before.subscribers.has(id.name) and number <= last_of(before)
    :set_cap(id, _) => topic.has_place_for(before, id.name)
    :change_cap(id, _) | :drop(id) => before.subscribers.has(id.name)
    :remove(_) => before.subscribers.size == 0
  }
}

spec fn was_carried_out(before: Topic, after: Topic, command: Command, answer: Answer) -> Bool {
  match command {
    :publish(_, message) | :send(_, _, _, message) => {
      answer is :published(number)
        and number == last_of(before) + 1
        and number == last_of(after)
        and (after.kept.size == 0 or after.kept.items()[after.kept.size - 1] == message)
        and after.subscribers == before.subscribers
    }
    :attach(id, cap_if_new, _) => {
      answer is :attached(attached, cursor, skip)
        and attached == id
        and cursor == cursor_in(before, id.name)
        and topic.is_gap_after(skip, cursor, before)
        and after.removed == before.removed
        and after.subscribers.get(id.name) is some(now)
        and now.cursor == cursor
        and now.skipped_to == before.removed
        and now.cap == (before.subscribers.get(id.name)?.cap else cap_if_new)
        and topic.leaves_others_alone(before, after, id.name)
    }
    :acknowledge(id, number) => {
      answer is :acknowledged(cursor)
        and before.subscribers.get(id.name) is some(was)
        and cursor == max(was.cursor, number)
        and after.subscribers.get(id.name) == Subscriber { ..was, cursor }
        and topic.leaves_others_alone(before, after, id.name)
    }
    :set_cap(id, cap) | :change_cap(id, cap) => {
      answer is :capped(cursor)
        and cursor == cursor_in(before, id.name)
        and after.subscribers.get(id.name) is some(now)
        and now.cursor == cursor
        and now.cap == cap
        and now.skipped_to == (before.subscribers.get(id.name)?.skipped_to else 0)
        and topic.leaves_others_alone(before, after, id.name)
    }
    :drop(id) => {
      answer == :dropped(id)
        and not after.subscribers.has(id.name)
        and topic.leaves_others_alone(before, after, id.name)
    }
    :remove(_) => answer == :removed
    :register(_, _) | :forget(_) => true
  }
}

// A new subscriber starts after the last message.
spec fn cursor_in(state: Topic, subscriber_name: Name) -> Int {
  if state.subscribers.get(subscriber_name) is some(known) { known.cursor } else { last_of(state) }
}

spec fn roster_allows(before: Roster, command: Command) -> Bool {
  match command {
    :register(publisher, has_room) => {
      before.permits.has(publisher) or (has_room and before.permits.size < 10_000)
    }
    :send(permit, serial, _, _) =>
      before.holders.get(permit) is some(was) and serial == was.last + 1
    :forget(publisher) => before.permits.has(publisher)
    else => true
  }
}

spec fn was_recorded(before: Roster, after: Roster, command: Command, answer: Answer) -> Bool {
  match command {
    :register(publisher, _) => {
      answer is :registered(registered, permit, last)
        and registered == publisher
        and last == (serial_of(before, publisher) else 0)
        and after.holders.get(permit) == Publisher { name: publisher, last }
        and has_ended_permit(before, after, publisher)
    }
    :send(permit, serial, _, _) => after.holders.get(permit)?.last == serial
    :forget(publisher) => {
      answer == :forgotten(publisher)
        and not after.permits.has(publisher)
        and has_ended_permit(before, after, publisher)
    }
    else => true
  }
}

// So no later message from the connection that had the name takes effect.
spec fn has_ended_permit(before: Roster, after: Roster, publisher: Name) -> Bool {
  if before.permits.get(publisher) is some(ended) { not after.holders.has(ended) } else { true }
}
