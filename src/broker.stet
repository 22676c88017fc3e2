// All the topics, as a state machine. Each command is on disk before it's answered, and a restart
// runs the commands since the last snapshot again.
import bytes { Bytes }
import error
import server/state_machine
import ./name { Name }
import ./topic { Batch, Cap, Message, Number, Refusal, Skip, Subscriber, Topic }

pub type Broker { topics: Map<Name, Topic> = Map() }

// A name identifies a subscriber only within its topic.
pub data SubscriberId { topic: Name, name: Name }

pub type Command =
  | publish(topic: Name, message: Message)
  | attach(SubscriberId, cap_if_new: Cap, has_room_if_new: Bool)
  | acknowledge(SubscriberId, Number)
  | set_cap(SubscriberId, Cap)
  | drop(SubscriberId)

pub Command is Bytes

pub type Answer =
  | published(Number)
  | attached(SubscriberId, cursor: Number, skip: Skip?)
  | acknowledged(Number)
  | capped(cursor: Number)
  | dropped(SubscriberId)

pub type Query = read(SubscriberId, sent: Number) | status(topic: Name)
pub type QueryResult = batch(Batch) | unknown_subscriber | status(Status)

pub data Status { last: Number, kept: Size, subscribers: Map<Name, Subscriber> }

pub shared port Engine = state_machine.Machine<Broker, Command, Query, Answer, Refusal, QueryResult>
pub type Call = state_machine.Call<Command, Query>
pub type Reply = state_machine.Reply<Answer, Refusal, QueryResult>

// A command that failed for lack of room had no effect. After any other failure it may be saved.
pub fn is_out_of_room(failure: error.Error) -> Bool { failure.status == 507 }

pub fn Broker.new() -> Broker { Broker {} }

// When memory is short, only publishes are refused outright, so that subscribers and operators can
// still drain the topics. An attach says for itself whether it may add a subscriber.
pub fn may_grow(command: Command) -> Bool {
  match command {
    :publish(_, _) => true
    :attach(_, _, _) | :acknowledge(_, _) | :set_cap(_, _) | :drop(_) => false
  }
}

pub fn Broker.execute(edit self, command: Command) -> Answer fails Refusal {
  match command {
    :publish(topic, message) => :published(@open_topic(topic).publish(message))
    :attach(id, cap_if_new, has_room_if_new) => {
      if not has_room_if_new and not @has_subscriber(id) { fail Refusal.full }
      edit topic = @open_topic(id.topic)
      cursor = topic.attach(id.name, cap_if_new)
      :attached(id, cursor, topic.skip_after(cursor))
    }
    :acknowledge(id, number) => :acknowledged(@topic_of(id).acknowledge(id.name, number))
    :set_cap(id, cap) => :capped(@open_topic(id.topic).set_cap(id.name, cap))
    :drop(id) => {
      @topic_of(id).drop_subscriber(id.name)
      :dropped(id)
    }
  }
}

pub fn Broker.look_up(self, query: Query) -> QueryResult {
  match query {
    :read(id, sent) => {
      batch = @topic_of(id).read(id.name, sent) catch _ { return :unknown_subscriber }
      :batch(batch)
    }
    :status(topic) => :status(@status(topic))
  }
}

fn Broker.status(self, topic_name: Name) -> Status {
  topic = @topics.get(topic_name) else return Status { last: 0, kept: 0, subscribers: Map() }
  Status { last: topic.last(), kept: topic.kept.size, subscribers: topic.subscribers }
}

fn Broker.has_subscriber(self, id: SubscriberId) -> Bool {
  @topics.get(id.topic) is some(topic) and topic.subscribers.has(id.name)
}

fn Broker.topic_of(self, id: SubscriberId) -> edit Topic fails Refusal {
  @topics.get(id.topic) else fail Refusal.unknown_subscriber
}

// A topic begins when it's first used. It's never removed, or its numbers would be used again.
fn Broker.open_topic(edit self, topic: Name) -> edit Topic { @topics.get_or_insert(topic, Topic()) }

// ## Snapshots

// A topic's row is followed by its messages in order, and then by its subscribers.
pub type SavedRow =
  | topic(name: Name, removed: Number)
  | message(Message)
  | subscriber(Name, Subscriber)

pub SavedRow is Bytes

pub Broker is state_machine.InRows {
  Row = SavedRow

  fn each_row(self, save: fn(take SavedRow)) {
    for topic_name, topic in @topics {
      save(:topic(topic_name, topic.removed))
      for message in topic.kept { save(:message(message)) }
      for subscriber_name, subscriber in topic.subscribers {
        save(:subscriber(subscriber_name, subscriber))
      }
    }
  }

  fn restore(edit self, row: SavedRow) {
    match row {
      :topic(topic, removed) => @topics[topic] = Topic(removed)
      :message(message) => @newest_topic().restore_message(message)
      :subscriber(subscriber_name, subscriber) => {
        @newest_topic().restore_subscriber(subscriber_name, subscriber)
      }
    }
  }
}

fn Broker.newest_topic(edit self) -> edit Topic { @topics.value_at(@topics.size - 1) }
