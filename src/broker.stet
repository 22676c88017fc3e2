// All the topics, as a state machine. Each command is on disk before it's answered, and a restart
// runs the commands since the last snapshot again.
import bytes { Bytes }
import server/state_machine
import ./name { Name }
import ./topic { Number, Topic }

pub type Broker { topics: Map<Name, Topic> = Map() }

pub type Command = publish(topic: Name, message: List<u8>)
pub Command is Bytes

pub type Answer = published(Number)
pub data Refusal {}
pub data Query {}
pub data QueryResult {}

pub shared port Engine = state_machine.Machine<Broker, Command, Query, Answer, Refusal, QueryResult>
pub type Call = state_machine.Call<Command, Query>
pub type Reply = state_machine.Reply<Answer, Refusal, QueryResult>

pub fn Broker.new() -> Broker { Broker {} }

pub fn Broker.execute(edit self, command: Command) -> Answer fails Refusal {
  match command {
    :publish(topic, message) => :published(@open_topic(topic).publish(message))
  }
}

pub fn Broker.look_up(self, _query: Query) -> QueryResult { QueryResult {} }

// A topic begins when it's first used. It's never removed, or its numbers would be used again.
fn Broker.open_topic(edit self, topic: Name) -> edit Topic { @topics.get_or_insert(topic, Topic()) }

// ## Snapshots

pub type SavedRow = topic(name: Name, last: Number)
pub SavedRow is Bytes

pub Broker is state_machine.InRows {
  Row = SavedRow

  fn each_row(self, save: fn(take SavedRow)) {
    for topic_name, topic in @topics { save(:topic(topic_name, topic.last())) }
  }

  fn restore(edit self, row: SavedRow) {
    match row {
      :topic(topic, last) => @topics[topic] = Topic(last)
    }
  }
}
