// Proofs that join a session to the broker. Nothing calls these functions. Each takes one step that
// the event loop takes, with the real code on both sides but without the engine between them.
//
// An attach puts a session in step with its topic, and commands and reads keep it so. Each read
// begins just where the one before it ended, so a connection gets each message once and in order.
part of session

// It's never sent past the end, and it rests only once it has been sent everything.
spec fn is_in_step(session: Session, state: Broker) -> Bool {
  subscription = session.subscription else return true
  last = broker.last_of(broker.topic_in(state, subscription.id.topic))
  subscription.sent <= last and (subscription.may_be_behind or subscription.sent == last)
}

// The same, but partway through a round, whose publishes have yet to wake it.
spec fn is_in_step_during(round: Round, session: Session, state: Broker) -> Bool {
  subscription = session.subscription else return true
  last = broker.last_of(broker.topic_in(state, subscription.id.topic))
  is_in_step(session, state)
    or (subscription.sent <= last and round.has_published_to(subscription.id.topic))
}

// The client is told its cursor and any gap after it, and the first read will begin after those.
pub fn attach_step(
  edit session: Session,
  edit state: Broker,
  id: SubscriberId,
  cap: Cap,
  has_room: Bool,
  limits: Limits,
) {
  proved require not session.has_said_goodbye

  claim if succeeds {
    spec now = broker.topic_in(state, id.topic)
    spec cursor = now.subscribers[id.name].cursor
    spec gap = if cursor < now.removed { skip_line(cursor + 1, now.removed) } else { [] }
    session.output.unsent()
        == (old session.output).unsent() + "OK ".bytes + signed_decimal(cursor) + ['\n'] + gap
      and session.subscription is some(subscription)
      and subscription.id == id
      and subscription.sent == max(cursor, now.removed)
      and is_in_step(session, state)
  }

  session.reply(:answered(state.execute(:attach(id, cap, has_room), limits)))
}

// This is any client's command.
pub fn command_step(
  session: Session,
  edit state: Broker,
  round: Round,
  command: Command,
  limits: Limits,
) {
  proved require is_in_step_during(round, session, state)
  proved require if command is :publish(topic_name, _) | :send(_, _, topic_name, _) {
    round.has_published_to(topic_name)
  }

  claim is_in_step_during(round, session, state)

  _ = state.execute(command, limits)
}

pub fn wake_step(edit session: Session, state: Broker, round: Round) {
  proved require is_in_step_during(round, session, state)

  claim is_in_step(session, state)

  session.note_publishes(round)
}

pub fn read_step(edit session: Session, state: Broker) {
  proved require is_in_step(session, state)

  claim is_in_step(session, state)
  claim if old session.subscription is some(was) and (old session.output).unsent().size < 64 << 10 {
    spec source = broker.topic_in(state, was.id.topic)
    if source.subscribers.get(was.id.name) is some(subscriber) {
      was_served(old session, session, source, max(was.sent, subscriber.cursor))
    }
  }

  if session.next_read() is some(query) { session.reply(:looked_up(state.look_up(query))) }
}

// `had` is the last message that the connection had been sent, or that was acknowledged.
spec fn was_served(before: Session, after: Session, source: Topic, had: Int) -> Bool {
  if had < source.removed {
    return after.output.unsent()
        == before.output.unsent() + skip_line(had + 1, source.removed) + "BYE cut_loose\n".bytes
      and after.has_said_goodbye
  }

  last = broker.last_of(source)
  after.subscription is some(now)
    and now.id == before.subscription?.id
    and had <= now.sent <= last
    and (now.sent > had or had == last)
    and after.output.unsent()
      == before.output.unsent()
        + message_lines(had, source.kept.items()[had - source.removed..now.sent - source.removed])
}
