import bytes
import runtime
import sim
import tasks
import ./model {
  Ledger, Model, Person, Small, Subject, default_cap, has_most_removed, is_one_too_many,
  message_text,
}

fn id(subscriber: Name) -> SubscriberId { SubscriberId { topic: "t", name: subscriber } }

// What a restart would load from a snapshot.
fn Broker.reloaded(self) -> Broker {
  var loaded = Broker()
  @each_row(row => {
    loaded.restore(bytes.try_decode<SavedRow>(bytes.encode(row)) else panic("a row reads back"))
  })

  loaded
}

test "a snapshot keeps each topic's messages and subscribers apart" {
  var broker = Broker()
  for topic_name in ["a", "b", "c"] {
    _ = broker.execute(:set_cap(SubscriberId { topic: topic_name, name: "for-{topic_name}" }, 1))
    _ = broker.execute(:publish(topic_name, topic_name.bytes))
  }

  _ = broker.execute(:publish("b", "over the cap".bytes))
  expect broker.reloaded().topics == broker.topics
}

test "a removed topic frees its place and keeps its last number, in a snapshot too" {
  var broker = Broker()
  for topic_name in ["before", "t", "t", "after"] { _ = broker.execute(:publish(topic_name, [])) }
  expect broker.execute(:remove("t")) == :removed
  if each(true, false) { broker = broker.reloaded() }
  expect broker.execute(:remove("t")) fails :unknown_topic
  expect broker.execute(:publish("t", []), Limits { max_topics: 2 }) fails :too_many_topics
  expect broker.execute(:publish("t", []), Limits { max_topics: 3 }) == :published(3)
  expect broker.execute(:publish("new", []), Limits { max_topics: 3 }) fails :too_many_topics
}

test "a command that was saved before there was a limit on topics runs with none" {
  command: Command = :publish("t", "x".bytes)
  expect bytes.try_decode<Entry>(bytes.encode(command)) == Entry { command, max_topics: no_limit }
}

test "a removal that was saved before there was a limit on removed names runs with none" {
  saved: List<u8> = [131, 0, 0, 232, 100, 235, 217, 2, 5, 193, 111, 206, 65, 116]
  expect bytes.try_decode<Entry>(saved)
    == Entry { command: :remove("t"), max_topics: 5, max_removed: no_limit }
}

test "past 10,000 publishers only a known one registers, and full memory is reported first" {
  var broker = Broker()
  expect broker.execute(:register("p1", false)) fails :full
  for index in 1..=10_000 {
    expect broker.execute(:register("p{index}", true)) is :registered(_, _, 0)
  }

  if each(true, false) { broker = broker.reloaded() }
  expect broker.execute(:register("more", true)) fails :too_many_publishers
  expect broker.execute(:register("more", false)) fails :full
  expect broker.execute(:register("p1", each(true, false))) is :registered("p1", _, 0)
  expect broker.execute(:forget("p2")) == :forgotten("p2")
  expect broker.execute(:register("more", true)) is :registered("more", _, 0)
}

test "a permit that has ended stays so, and a snapshot doesn't change which one comes next" {
  var broker = Broker()
  :registered(_, ended, _) = broker.execute(:register("shop", true)) else panic("there's room")
  _ = broker.execute(if each(true, false) { :register("shop", true) } else { :forget("shop") })
  var loaded = broker.reloaded()
  expect loaded.execute(:register("shop", true)) == broker.execute(:register("shop", true))
  expect loaded.execute(:send(ended, 1, "t", [])) fails :unknown_publisher
}

// ## Memory

type Amount = Int where 0 <= it <= 3_000
type Crowd = Int where 0 <= it <= 40

type Change = publish(Amount) | acknowledge(Amount) | add(Crowd) | drop(Crowd)

fn Broker.apply(edit self, change: Change) {
  _ = @execute(:set_cap(id("ann"), 1_000_000))
  status = @status("t")
  others = status.subscribers.size - 1
  match change {
    :publish(count) => for _ in 0..count { _ = @execute(:publish("t", "x".bytes)) }
    :acknowledge(count) => {
      _ = @execute(:acknowledge(id("ann"), status.last - max(status.kept - count, 0)))
    }
    :add(count) => for index in others..min(others + count, 9_999) {
      _ = @execute(:set_cap(id("s{index}"), 0))
    }
    :drop(count) => for index in max(others - count, 0)..others {
      _ = @execute(:drop(id("s{index}")))
    }
  }
}

// The bytes that a broker takes after those changes. A restart loads a snapshot from between the
// two lists, and then runs the later ones again.
fn memory_after(saved: [Change], logged: [Change], restarts: Bool) -> Int {
  tasks.isolated(limits: tasks.Limits { memory: 256 << 20 }, () => {
    at_first = runtime.read(:memory_left) else panic("there's a limit")
    var broker = Broker()
    for change in saved { broker.apply(change) }
    if restarts { broker = broker.reloaded() }
    for change in logged { broker.apply(change) }
    used = at_first - (runtime.read(:memory_left) else panic("there's a limit"))
    expect used >= 16 * broker.status("t").kept
    used
  })
}

test "whatever its history, a topic takes no more memory after a restart" (
  saved: List<Change>,
  logged: List<Change>,
) {
  expect memory_after(saved, logged, restarts: true) <= memory_after(saved, logged, restarts: false)
}

test "a topic whose list of pages has shrunk to three takes no more memory after a restart" {
  saved: List<Change> = [:publish(1_228), :publish(2_869), :acknowledge(2_048)]
  expect memory_after(saved, [], restarts: true) <= memory_after(saved, [], restarts: false)
}

// ## A plain model

type Step =
  | publish(count: Small)
  | attach(Person, has_room: Bool)
  | acknowledge(Person, behind: Small)
  | acknowledge_too_far(Person)
  | set_cap(Person, Small)
  | change_cap(Person, Small)
  | drop(Person)
  | register(Person, has_room: Bool)
  | send(Person, choice: Small)
  | forget(Person)
  | remove(max_removed: Small)
  | restart

fn id_in(subject: Subject, person: Person) -> SubscriberId {
  SubscriberId { topic: subject.name, name: person.name }
}

fn take_step(
  edit broker: Broker,
  edit models: [Model; 2],
  edit ledger: Ledger,
  subject: Subject,
  step: Step,
  max_topics: Small,
) {
  limits = Limits { max_topics }
  is_refused = is_one_too_many(models, subject, max_topics)
  is_at_limit = step is :remove(max_removed) and has_most_removed(models, max_removed)
  edit expected = models[Int(subject)]
  match step {
    :publish(_) if is_refused => {
      expect broker.execute(:publish(subject.name, []), limits) fails :too_many_topics
    }
    :attach(person, true) if is_refused => {
      command: Command = :attach(id_in(subject, person), default_cap, true)
      expect broker.execute(command, limits) fails :too_many_topics
    }
    :publish(count) => for _ in 0..count {
      number = expected.publish()
      expect broker.execute(:publish(subject.name, message_text(subject, number).bytes), limits)
        == :published(number)
    }
    :attach(person, has_room) => {
      command: Command = :attach(id_in(subject, person), default_cap, has_room)
      if has_room or expected.members.has(person) {
        cursor = expected.attach(person)
        skip = expected.gap_after(cursor).map(((first, last)) => Skip { first, last })
        expect broker.execute(command, limits) == :attached(id_in(subject, person), cursor, skip)
      } else {
        expect broker.execute(command, limits) fails :full
      }
    }
    :acknowledge(person, behind) => {
      number = max(expected.last - behind, 0)
      command: Command = :acknowledge(id_in(subject, person), number)
      if expected.members.has(person) {
        expect broker.execute(command, limits)
          == :acknowledged(expected.acknowledge(person, number))
      } else {
        expect broker.execute(command, limits) fails :unknown_subscriber
      }
    }
    :acknowledge_too_far(person) => if expected.members.has(person) {
      expect broker.execute(
        :acknowledge(id_in(subject, person), expected.last + 1),
        limits,
      ) fails :past_the_end
    }
    :set_cap(person, cap) => {
      expect broker.execute(:set_cap(id_in(subject, person), cap), limits)
        == :capped(expected.set_cap(person, cap))
    }
    :change_cap(person, cap) => {
      command: Command = :change_cap(id_in(subject, person), cap)
      if expected.members.has(person) {
        expect broker.execute(command, limits) == :capped(expected.set_cap(person, cap))
      } else {
        expect broker.execute(command, limits) fails :full
      }
    }
    :drop(person) => if expected.drop(person) {
      expect broker.execute(:drop(id_in(subject, person)), limits)
        == :dropped(id_in(subject, person))
    } else {
      expect broker.execute(:drop(id_in(subject, person)), limits) fails :unknown_subscriber
    }
    :register(person, has_room) => if has_room or ledger.published.has(person) {
      expect broker.execute(:register(person.name, has_room), limits) is :registered(_, _, last)
        and last == ledger.register(person)
    } else {
      expect broker.execute(:register(person.name, has_room), limits) fails :full
    }
    :send(person, choice) => if broker.roster.permits.get(person.name) is some(permit) {
      serial = ledger.pick_serial(person, choice)
      message = message_text(subject, expected.last + 1)
      answer = broker.execute(
        :send(permit, serial, subject.name, message.bytes),
        limits,
      ) catch reason {
        expect ledger.send(person, serial, is_refused) == reason.name
        return
      }

      expect ledger.send(person, serial, is_refused) is none
      expect answer == :published(expected.publish())
    }
    :forget(person) => if ledger.forget(person) {
      expect broker.execute(:forget(person.name), limits) == :forgotten(person.name)
    } else {
      expect broker.execute(:forget(person.name), limits) fails :unknown_publisher
    }
    :remove(max_removed) => {
      both_limits = Limits { max_topics, max_removed }
      answer = broker.execute(:remove(subject.name), both_limits) catch reason {
        expect expected.remove(is_at_limit) == reason.name
        return
      }

      expect expected.remove(is_at_limit) is none and answer == :removed
    }
    :restart => broker = broker.reloaded()
  }
}

fn compare(broker: Broker, expected: Model, subject: Subject) {
  status = broker.status(subject.name)
  expect status.last == expected.last and status.kept == expected.kept.size
  expect status.subscribers.size == expected.members.size
  for person in Person.all {
    found = broker.look_up(:read(id_in(subject, person), 0))
    member = expected.members.get(person) else {
      expect found is :unknown_subscriber
      continue
    }

    :batch(batch) = found else panic("it's a subscriber")
    due = expected.kept.filter(number => number > member.cursor)
    expect batch.messages.map(message => message.utf8_lossy())
      == due.map(number => message_text(subject, number))
    expect batch.after == expected.last - due.size
    expect (batch.skip is none) == (batch.after == member.cursor)
  }
}

test "the broker agrees with a plain model" (steps: List<(Subject, Step, Small)>) {
  var broker = Broker(), models = [Model {}, Model {}], ledger = Ledger {}
  for (subject, step, max_topics) in steps {
    take_step(edit broker, edit models, edit ledger, subject, step, max_topics)
    :publishers(listed) = broker.look_up(:publishers) else panic("that's what it asked for")
    expect listed.size == ledger.published.size
    for person, _ in ledger.published {
      expect listed.has(Publisher { name: person.name, last: ledger.last(person) })
    }

    expect broker.topics.size == models.count(model => model.has_begun)
    for any_subject in Subject.all { compare(broker, models[Int(any_subject)], any_subject) }
  }
}

// ## Clients at the same time

// A broker, and what its subscribers themselves know that they have acknowledged.
type World { broker: Broker = Broker(), acknowledged: Map<Name, Int> = Map() }

shared port Shared = World { run, next_batch, acknowledge, restart, has_lost_nothing }

fn World.run(edit self, command: Command) {
  _ = @broker.execute(command) catch _ { panic("it's allowed") }
}

fn World.next_batch(self, subscriber: Name, sent: Number) -> Batch {
  :batch(batch) = @broker.look_up(:read(id(subscriber), sent)) else panic("it's a subscriber")
  batch
}

fn World.acknowledge(edit self, subscriber: Name, number: Number) {
  @acknowledged[subscriber] = number
  @run(:acknowledge(id(subscriber), number))
}

fn World.restart(edit self) { @broker = @broker.reloaded() }

fn World.has_lost_nothing(self) -> Bool {
  status = @broker.status("t")
  status.last - status.kept <= (@acknowledged.get("patient") else 0)
}

fn pause() { _ = tasks.sleep(1ms * Sim.below(4)) }

// Returns the numbers that it received, and those that it was told it had skipped, in order.
fn follow(subscriber: Name, last: Int) -> List<Int> {
  var seen = List<Int>(), sent = 0
  while sent < last {
    _ = tasks.sleep(1ms)
    batch = Shared.next_batch(subscriber, sent)
    if batch.skip is some(skip) {
      for number in skip.first..=skip.last { seen.push(number) }
    }

    sent = batch.after + batch.messages.size
    for number in batch.after + 1..=sent {
      seen.push(number)
      pause()
      Shared.acknowledge(subscriber, number)
    }
  }

  seen
}

test "at no step is a message trimmed before a subscriber within its cap acknowledges it"
    with Shared = World {} {
  Shared.run(:set_cap(id("patient"), 8))
  Shared.run(:set_cap(id("hasty"), 1))
  always(
    () => Shared.has_lost_nothing(),
    () => simulate(only: [], () => {
      _ = tasks.all(
        () => tasks.map_index(
          2,
          _ => for _ in 0..4 {
            pause()
            Shared.run(:publish("t", "x".bytes))
          },
        ),
        () => tasks.map_index(2, index => {
          expect follow(if index == 0 { "patient" } else { "hasty" }, 8) == [1, 2, 3, 4, 5, 6, 7, 8]
        }),
        () => {
          pause()
          Shared.restart()
        },
      )
    }),
  )
}
