import bytes
import sim
import tasks

fn id(subscriber: Name) -> SubscriberId { SubscriberId { topic: "t", name: subscriber } }

// What a restart would load from a snapshot.
fn Broker.reloaded(self) -> Broker {
  var loaded = Broker()
  @each_row(row => {
    loaded.restore(bytes.try_decode<SavedRow>(bytes.encode(row)) else panic("a row reads back"))
  })

  loaded
}

test "a snapshot keeps each topic's messages and subscribers apart" {
  var broker = Broker()
  for topic_name in ["a", "b", "c"] {
    _ = broker.execute(:set_cap(SubscriberId { topic: topic_name, name: "for-{topic_name}" }, 1))
    _ = broker.execute(:publish(topic_name, topic_name.bytes))
  }

  _ = broker.execute(:publish("b", "over the cap".bytes))
  expect broker.reloaded().topics == broker.topics
}

// ## A plain model

type Person = ann | bo | cy
type Small = Int where 0 <= it <= 4

type Step =
  | publish(count: Small)
  | attach(Person)
  | acknowledge(Person, behind: Small)
  | acknowledge_too_far(Person)
  | set_cap(Person, Small)
  | drop(Person)
  | restart

data Member { cursor: Int, cap: Int, excused: Int = 0 }

// It looks at each message and each subscriber separately.
type Model { last: Int = 0, kept: List<Int> = [], members: Map<Person, Member> = Map() }

fn Model.is_held(self, number: Int) -> Bool {
  @members.any((_, member) => {
    var owed = 0
    for other in 1..=@last {
      if other > member.cursor and other > member.excused { owed += 1 }
    }

    owed <= member.cap and member.cursor < number
  })
}

fn Model.discard(edit self) { @kept = @kept.filter(number => @is_held(number)) }

fn take_step(edit broker: Broker, edit model: Model, step: Step) {
  match step {
    :publish(count) => for _ in 0..count {
      model.last += 1
      model.kept.push(model.last)
      model.discard()
      expect broker.execute(:publish("t", "m{model.last}".bytes)) == :published(model.last)
    }
    :attach(person) => {
      edit member = model.members.get_or_insert(person, Member { cursor: model.last, cap: 3 })
      member.excused = (model.kept.first() else model.last + 1) - 1
      skip: Skip? = if member.cursor < member.excused {
        Skip { first: member.cursor + 1, last: member.excused }
      } else {
        none
      }

      expect broker.execute(:attach(id(person.name), 3, true))
        == :attached(id(person.name), member.cursor, skip)
    }
    :acknowledge(person, behind) => {
      number = max(model.last - behind, 0)
      command: Command = :acknowledge(id(person.name), number)
      if edit model.members.get(person) is some(member) {
        member.cursor = max(member.cursor, number)
        expect broker.execute(command) == :acknowledged(member.cursor)
      } else {
        expect broker.execute(command) fails :unknown_subscriber
      }
    }
    :acknowledge_too_far(person) => if model.members.has(person) {
      expect broker.execute(:acknowledge(id(person.name), model.last + 1)) fails :past_the_end
    }
    :set_cap(person, cap) => {
      edit member = model.members.get_or_insert(person, Member { cursor: model.last, cap })
      member.cap = cap
      expect broker.execute(:set_cap(id(person.name), cap)) == :capped(member.cursor)
    }
    :drop(person) => if model.members.swap_remove(person) is not none {
      expect broker.execute(:drop(id(person.name))) == :dropped(id(person.name))
    }
    :restart => broker = broker.reloaded()
  }

  model.discard()
}

test "the broker agrees with a plain model" (steps: List<Step>) {
  var broker = Broker(), model = Model {}
  for step in steps {
    take_step(edit broker, edit model, step)
    status = broker.status("t")
    expect status.last == model.last and status.kept == model.kept.size
    expect status.subscribers.size == model.members.size
    for person, member in model.members {
      :batch(batch) = broker.look_up(:read(id(person.name), 0)) else panic("it's a subscriber")
      due = model.kept.filter(number => number > member.cursor)
      expect batch.messages.map(message => message.utf8_lossy()) == due.map(number => "m{number}")
      expect batch.after == model.last - due.size
      expect (batch.skip is none) == (batch.after == member.cursor)
    }
  }
}

// ## Clients at the same time

// A broker, and what its subscribers themselves know that they have acknowledged.
type World { broker: Broker = Broker(), acknowledged: Map<Name, Int> = Map() }

shared port Shared = World { run, next_batch, acknowledge, restart, has_lost_nothing }

fn World.run(edit self, command: Command) {
  _ = @broker.execute(command) catch _ { panic("it's allowed") }
}

fn World.next_batch(self, subscriber: Name, sent: Number) -> Batch {
  :batch(batch) = @broker.look_up(:read(id(subscriber), sent)) else panic("it's a subscriber")
  batch
}

fn World.acknowledge(edit self, subscriber: Name, number: Number) {
  @acknowledged[subscriber] = number
  @run(:acknowledge(id(subscriber), number))
}

fn World.restart(edit self) { @broker = @broker.reloaded() }

fn World.has_lost_nothing(self) -> Bool {
  status = @broker.status("t")
  status.last - status.kept <= (@acknowledged.get("patient") else 0)
}

fn pause() { _ = tasks.sleep(1ms * Sim.below(4)) }

// Returns the numbers that it received, and those that it was told it had skipped, in order.
fn follow(subscriber: Name, last: Int) -> List<Int> {
  var seen = List<Int>(), sent = 0
  while sent < last {
    _ = tasks.sleep(1ms)
    batch = Shared.next_batch(subscriber, sent)
    if batch.skip is some(skip) {
      for number in skip.first..=skip.last { seen.push(number) }
    }

    sent = batch.after + batch.messages.size
    for number in batch.after + 1..=sent {
      seen.push(number)
      pause()
      Shared.acknowledge(subscriber, number)
    }
  }

  seen
}

test "at no step is a message trimmed before a subscriber within its cap acknowledges it"
    with Shared = World {} {
  Shared.run(:set_cap(id("patient"), 8))
  Shared.run(:set_cap(id("hasty"), 1))
  always(
    () => Shared.has_lost_nothing(),
    () => simulate(only: [], () => {
      _ = tasks.all(
        () => tasks.map_index(
          2,
          _ => for _ in 0..4 {
            pause()
            Shared.run(:publish("t", "x".bytes))
          },
        ),
        () => tasks.map_index(2, index => {
          expect follow(if index == 0 { "patient" } else { "hasty" }, 8) == [1, 2, 3, 4, 5, 6, 7, 8]
        }),
        () => {
          pause()
          Shared.restart()
        },
      )
    }),
  )
}
