// All the topics and publishers, as a state machine. Each command is on disk before it's answered,
// and a restart runs the commands since the last snapshot again.
part broker_rules

import bytes { Bytes }
import error
import server/state_machine
import ./catalog { Catalog, Limit, Limits, no_limit }
import ./name { Name }
import ./refusal { Refusal }
import ./roster { Permit, Publisher, Roster, Serial, serial_of }
import ./topic { Batch, Cap, Margin, Message, Number, Skip, Subscriber, Topic }

pub type Broker { pub readonly topics: Catalog = Catalog(), pub readonly roster: Roster = Roster() }

// A name identifies a subscriber only within its topic.
pub data SubscriberId { topic: Name, name: Name }

pub type Command =
  | publish(topic: Name, message: Message)
  | attach(SubscriberId, cap_if_new: Cap, has_room_if_new: Bool)
  | acknowledge(SubscriberId, Number)
  | set_cap(SubscriberId, Cap)
  | drop(SubscriberId)
  | change_cap(SubscriberId, Cap)  // This is `set_cap` when there's no room for a new subscriber.
  | register(publisher: Name, has_room_if_new: Bool)
  | send(Permit, Serial, topic: Name, message: Message)
  | forget(publisher: Name)
  | remove(topic: Name)

pub Command is Bytes

// What the log holds. A command is saved with the limits that it ran under, so that it has the same
// outcome when it's run again, whatever options the broker has restarted with. They're two fields
// here, and not a `Limits`, since that's how existing logs have them.
pub data Entry { command: Command, max_topics: Limit, max_removed: Limit = no_limit }

pub Entry is Bytes {
  is_saved = true
  version = 2
  fn upgrade(take old: Command) -> Entry { Entry { command: old, max_topics: no_limit } }
}

fn Entry.new(take command: Command, limits: Limits) -> Entry {
  claim result.limits() == limits

  Entry { command, max_topics: limits.max_topics, max_removed: limits.max_removed }
}

fn Entry.limits(self) -> Limits {
  Limits { max_topics: @max_topics, max_removed: @max_removed }
}

pub type Answer =
  | published(Number)
  | attached(SubscriberId, cursor: Number, skip: Skip?)
  | acknowledged(Number)
  | capped(cursor: Number)
  | dropped(SubscriberId)
  | registered(publisher: Name, Permit, last: Serial)
  | forgotten(publisher: Name)
  | removed

pub type Query =
  | read(SubscriberId, sent: Number)
  | margin(SubscriberId)
  | status(topic: Name)
  | publishers

pub type QueryResult =
  | batch(Batch)
  | unknown_subscriber
  | margin(Margin?)
  | status(Status)
  | publishers(List<Publisher>)

pub data Status { last: Number, kept: Size, subscribers: Map<Name, Subscriber> }

pub shared port Engine = state_machine.Machine<Broker, Entry, Query, Answer, Refusal, QueryResult>
pub type Call = state_machine.Call<Command, Query>
pub type Reply = state_machine.Reply<Answer, Refusal, QueryResult>

// A command that failed for lack of room had no effect. After any other failure it may be saved.
pub fn is_out_of_room(failure: error.Error) -> Bool { failure.status == 507 }

// Makes the calls in order, with one wait for the disk, and returns a reply for each.
pub fn call_all(take calls: List<Call>, limits: Limits) -> List<Reply> {
  var limited = List<state_machine.Call<Entry, Query>>()
  for call in take calls {
    limited.push(match take call {
      :execute(command) => :execute(Entry(command, limits))
      :look_up(query) => :look_up(query)
    })
  }

  state_machine.call_all(Engine, limited)
}

pub fn Broker.new() -> Broker { Broker {} }

// When memory is short, only publishes are refused outright, so that subscribers and operators can
// still drain the topics. The others say for themselves whether they may add a name.
pub fn may_grow(entry: Entry) -> Bool {
  match entry.command {
    :publish(_, _) | :send(_, _, _, _) => true
    :attach(_, _, _) | :acknowledge(_, _) | :set_cap(_, _) | :change_cap(_, _) | :drop(_) => false
    :register(_, _) | :forget(_) | :remove(_) => false
  }
}

pub fn Broker.execute_entry(edit self, entry: Entry) -> Answer fails Refusal {
  claim before Broker.execute(_, command, limits) {
    command == entry.command
      and limits.max_topics == entry.max_topics
      and limits.max_removed == entry.max_removed
  }

  @execute(entry.command, entry.limits())
}

pub fn Broker.execute(edit self, command: Command, limits: Limits = Limits {}) -> Answer
    fails Refusal {
  spec before = topic_for(old self, command)

  // ## The outcome
  claim succeeds == is_allowed(old self, command, limits)
  claim if fails { is_unchanged(old self, self, command) }
  claim if succeeds {
    was_carried_out(before, topic_for(self, command), command, result)
  }

  claim if succeeds { was_recorded(old @roster, @roster, command, result) }

  // ## Messages and subscribers
  claim keeps_the_rules(before, topic_for(self, command), command)
  claim leaves_other_topics_alone(old self, self, command)

  // ## Beginning and removing topics
  claim removes_only_as_asked(old self, self, command)
  claim every _, _ in before.subscribers { not lacks_topic_for(self, command) }
  claim if removal_refusal(old self, command, limits) is some(reason) { fails reason }
  claim if succeeds { counts_its_place(old self, self, command) }

  // ## Limits
  claim command is :set_cap(_, _) or @topics.size <= max(old @topics.size, limits.max_topics)
  claim removed_names(self) <= max(removed_names(old self), limits.max_removed)
  claim @roster.permits.size <= max(old @roster.permits.size, 10_000)
  claim if runs_when_memory_is_short(command, limits) {
    needs_no_room(old self, self, command, succeeds)
  }

  // ## Publishers
  claim roster.revives_no_permit(old @roster, @roster)
  claim leaves_other_publishers_alone(old @roster, @roster, command)
  claim serials_count_messages(old self, self, command)
  claim if serial_refusal(old @roster, command) is some(reason) { fails reason }

  match command {
    :publish(topic, message) => :published(@publish(topic, message, limits))
    :send(permit, serial, topic, message) => {
      @roster.check_next(permit, serial)
      number = @publish(topic, message, limits)
      @roster.count_message(permit)
      :published(number)
    }
    :attach(id, cap_if_new, has_room_if_new) => {
      if not has_room_if_new and not @has_subscriber(id) { fail Refusal.full }
      if not @topics.may_open(id.topic, limits) { fail Refusal.too_many_topics }
      edit topic = @topics.open(id.topic)
      cursor = topic.attach(id.name, cap_if_new)
      :attached(id, cursor, topic.skip_after(cursor))
    }
    :acknowledge(id, number) => :acknowledged(@topic_of(id).acknowledge(id.name, number))
    :set_cap(id, cap) => :capped(@topics.open(id.topic).set_cap(id.name, cap))
    :change_cap(id, cap) => {
      if not @has_subscriber(id) { fail Refusal.full }
      :capped(@topic_of(id).set_cap(id.name, cap))
    }
    :drop(id) => {
      @topic_of(id).drop_subscriber(id.name)
      :dropped(id)
    }
    :register(publisher, has_room_if_new) => {
      (permit, last) = @roster.register(publisher, has_room_if_new)
      :registered(publisher, permit, last)
    }
    :forget(publisher) => {
      @roster.forget(publisher)
      :forgotten(publisher)
    }
    :remove(topic) => {
      @topics.remove(topic, limits)
      :removed
    }
  }
}

fn Broker.publish(edit self, topic: Name, take message: Message, limits: Limits) -> Number
    fails Refusal {
  if not @topics.may_open(topic, limits) { fail Refusal.too_many_topics }
  @topics.open(topic).publish(message)
}

pub fn Broker.look_up(self, query: Query) -> QueryResult {
  claim if query is :read(id, sent) {
    if topic_in(self, id.topic).subscribers.has(id.name) {
      result is :batch(batch) and batch == topic_in(self, id.topic).read(id.name, sent)
    } else {
      result is :unknown_subscriber
    }
  }

  claim if query is :margin(id) { result == :margin(topic_in(self, id.topic).margin(id.name)) }

  claim if query is :status(topic_name) {
    spec asked = topic_in(self, topic_name)
    result is :status(status)
      and status.last == last_of(asked)
      and status.kept == asked.kept.size
      and status.subscribers == asked.subscribers
  }

  claim if query is :publishers {
    result is :publishers(listed) and listed == @roster.holders.values()
  }

  match query {
    :read(id, sent) => {
      batch = @topic_of(id).read(id.name, sent) catch _ { return :unknown_subscriber }
      :batch(batch)
    }
    :margin(id) => :margin(@topics.get(id.topic)?.margin(id.name))
    :status(topic) => :status(@status(topic))
    :publishers => :publishers(@roster.holders.values())
  }
}

fn Broker.status(self, topic_name: Name) -> Status {
  last = @topics.last(topic_name)
  topic = @topics.get(topic_name) else return Status { last, kept: 0, subscribers: Map() }
  Status { last, kept: topic.kept.size, subscribers: topic.subscribers }
}

fn Broker.has_subscriber(self, id: SubscriberId) -> Bool {
  @topics.get(id.topic) is some(topic) and topic.subscribers.has(id.name)
}

fn Broker.topic_of(self, id: SubscriberId) -> edit Topic fails Refusal {
  @topics.get(id.topic) else fail Refusal.unknown_subscriber
}

// ## Snapshots

// A topic's row is followed by its messages in order, and then by its subscribers. The roster's is
// followed by its publishers.
pub type SavedRow =
  | topic(name: Name, removed: Number)
  | message(Message)
  | subscriber(Name, Subscriber)
  | roster(issued: Permit)
  | publisher(Permit, Publisher)
  | removed_topic(name: Name, last: Number)

pub SavedRow is Bytes

pub Broker is state_machine.InRows {
  Row = SavedRow

  fn each_row(self, save: fn(take SavedRow)) {
    for topic_name, listing in @topics.listings {
      match listing {
        :open(topic) => {
          save(:topic(topic_name, topic.removed))
          topic.kept.each(message => save(:message(message)))
          for subscriber_name, subscriber in topic.subscribers {
            save(:subscriber(subscriber_name, subscriber))
          }
        }
        :removed(last) => save(:removed_topic(topic_name, last))
      }
    }

    // Until a name is used, a build from before there were publishers can still read the snapshot.
    if @roster.issued > 0 { save(:roster(@roster.issued)) }
    for permit, holder in @roster.holders { save(:publisher(permit, holder)) }
  }

  fn restore(edit self, row: SavedRow) {
    match row {
      :topic(topic, removed) => @topics.restore(topic, :open(Box.of(Topic(removed))))
      :message(message) => @topics.newest().restore_message(message)
      :subscriber(subscriber_name, subscriber) => {
        @topics.newest().restore_subscriber(subscriber_name, subscriber)
      }
      :roster(issued) => @roster = Roster(issued)
      :publisher(permit, holder) => @roster.restore(permit, holder)
      :removed_topic(topic, last) => @topics.restore(topic, :removed(last))
    }
  }
}
