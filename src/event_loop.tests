// These tests draw what the clients do, and compare each line that the real main sends with the
// plain model's.
import random
import server/scenarios { close, kill, power_loss, send_sigterm, start, write_bytes }
import ./model {
  Ledger, Model, Person, Small, Subject, default_cap, has_most_removed, is_one_too_many,
  message_text,
}
import ./scenes { send, settings, sign_in, with_broker }

with scenarios

type Ending = kill | power_loss | shutdown

type Step =
  | publish(Subject, count: Small)
  | attach(Subject, Person)
  | acknowledge(Subject, Person, behind: Small)
  | hang_up(Subject, Person)
  | set_cap(Subject, Person, Small)
  | drop(Subject, Person)
  | register(Person)
  | send(Subject, Person, choice: Small)
  | forget(Person)
  | remove(Subject)
  | clear_away(Subject)  // This drops the subscribers first, or few removals would succeed.
  | restart(Ending, max_topics: Small, max_removed: Small)

type Steps = List<Step> where it.size <= 20

// A subscriber's connection, and the last message that it has been sent or told of.
data Link { connection: Text, reached: Int }

type World {
  max_topics: Small,
  max_removed: Small,
  models: [Model; 2] = [Model {}, Model {}],
  links: Map<(Subject, Person), Link> = Map(),
  ledger: Ledger = Ledger {},
  named: Map<Person, Text> = Map(),  // each publisher's connection
  operator: Text = "",
  connections: Int = 0,
}

// A heartbeat may come between any two lines.
fn without_heartbeats(lines: Str) -> Text { lines.replace("PING\n", "") }

fn ask(connection: Str, requests: Str) -> Text { without_heartbeats(send(connection, requests)) }

fn limits(max_topics: Small, max_removed: Small) -> List<Text> {
  ["--max-topics", "{max_topics}", "--max-removed", "{max_removed}"]
}

fn World.new_connection(edit self) -> Text {
  @connections += 1
  "connection-{@connections}"
}

fn World.sign_in(edit self) {
  @operator = @new_connection()
  sign_in(@operator)
}

// The lines that a connection is owed, which it's then taken to have had.
fn World.take_owed(edit self, subject: Subject, person: Person) -> Text {
  topic = @models[Int(subject)]
  reached = max(@links[(subject, person)].reached, topic.members[person].cursor)
  if topic.gap_after(reached) is some((first, last)) {
    @links.swap_remove((subject, person))
    return "SKIP {first} {last}\nBYE cut_loose\n"
  }

  @links[(subject, person)].reached = topic.last
  due = topic.kept.filter(number => number > reached)
  due.map(number => "MSG {number} {message_text(subject, number)}\n").join("")
}

fn World.expect_goodbye(edit self, subject: Subject, person: Person, reason: Str) {
  link = @links.swap_remove((subject, person)) else return
  expect_last_line(link.connection, reason)
}

fn expect_last_line(connection: Str, reason: Str) {
  reply = write_bytes(connection, "", 1s)
  expect without_heartbeats(reply.bytes().utf8_lossy()) == "BYE {reason}\n" and reply.is_closed()
}

fn World.attach(edit self, subject: Subject, person: Person) {
  connection = @new_connection()
  reply = ask(connection, "SUB {subject.name} {person.name}\n")
  @expect_goodbye(subject, person, "replaced")

  var reached = @models[Int(subject)].attach(person)
  var expected = "OK {reached}\n"
  if @models[Int(subject)].gap_after(reached) is some((first, last)) {
    expected.add("SKIP {first} {last}\n")
    reached = last
  }

  @links[(subject, person)] = Link { connection, reached }
  expected.add(@take_owed(subject, person))
  expect reply == expected
}

fn World.take_step(edit self, step: Step) {
  match step {
    :publish(subject, _) if is_one_too_many(@models, subject, @max_topics) => {
      expect ask(@operator, "PUB {subject.name} refused\n") == "ERR too_many_topics\n"
    }
    :attach(subject, person) if is_one_too_many(@models, subject, @max_topics) => {
      expect ask(@operator, "SUB {subject.name} {person.name}\n") == "ERR too_many_topics\n"
    }
    // These are written together, so one round takes them all.
    :publish(subject, count) => {
      var requests = "", expected = ""
      for _ in 0..count {
        number = @models[Int(subject)].publish()
        requests.add("PUB {subject.name} {message_text(subject, number)}\n")
        expected.add("OK {number}\n")
      }

      expect ask(@operator, requests) == expected
    }
    :attach(subject, person) => @attach(subject, person)
    :acknowledge(subject, person, behind) => if @links.get((subject, person)) is some(link) {
      number = max(@models[Int(subject)].last - behind, 0)
      cursor = @models[Int(subject)].acknowledge(person, number)
      expect ask(link.connection, "ACK {number}\n") == "OK {cursor}\n"
    }
    :hang_up(subject, person) => if @links.swap_remove((subject, person)) is some(link) {
      close(link.connection)
    }
    :set_cap(subject, person, cap) => {
      cursor = @models[Int(subject)].set_cap(person, cap)
      expect ask(@operator, "CAP {subject.name} {person.name} {cap}\n") == "OK {cursor}\n"
    }
    :drop(subject, person) => {
      expected = if @models[Int(subject)].drop(person) {
        "OK\n"
      } else {
        "ERR unknown_subscriber\n"
      }

      expect ask(@operator, "DROP {subject.name} {person.name}\n") == expected
      @expect_goodbye(subject, person, "dropped")
    }
    :register(person) => {
      connection = @new_connection()
      expect ask(connection, "AS {person.name}\n") == "OK {@ledger.register(person)}\n"
      if @named.put(person, connection) is some(earlier) { expect_last_line(earlier, "replaced") }
    }
    :send(subject, person, choice) => if @named.get(person) is some(connection) {
      serial = @ledger.pick_serial(person, choice)
      message = message_text(subject, @models[Int(subject)].last + 1)
      expected = match @ledger.send(
        person,
        serial,
        is_one_too_many(@models, subject, @max_topics),
      ) {
        some(reason) => "ERR {reason}\n"
        none => "OK {@models[Int(subject)].publish()}\n"
      }

      expect ask(connection, "SEND {serial} {subject.name} {message}\n") == expected
    } else {
      expect ask(@operator, "SEND 1 {subject.name} refused\n") == "ERR not_named\n"
    }
    :forget(person) => {
      expected = if @ledger.forget(person) { "OK\n" } else { "ERR unknown_publisher\n" }
      expect ask(@operator, "FORGET {person.name}\n") == expected
      if @named.swap_remove(person) is some(connection) { expect_last_line(connection, "dropped") }
    }
    :remove(subject) => {
      is_at_limit = has_most_removed(@models, @max_removed)
      expected = match @models[Int(subject)].remove(is_at_limit) {
        some(reason) => "ERR {reason}\n"
        none => "OK\n"
      }

      expect ask(@operator, "REMOVE {subject.name}\n") == expected
    }
    :clear_away(subject) => {
      for person in Person.all { @take_step(:drop(subject, person)) }
      @take_step(:remove(subject))
    }
    :restart(ending, max_topics, max_removed) => {
      match ending {
        :kill => kill()
        :power_loss => power_loss()
        :shutdown => send_sigterm()
      }

      @max_topics = max_topics
      @max_removed = max_removed
      start(settings(default_cap, limits(max_topics, max_removed)))
      @links.clear()
      @named.clear()
      @sign_in()
    }
  }
}

fn expected_status(topic: Model) -> Text {
  var lines = "OK {topic.last} {topic.kept.size} {topic.members.size}\n"
  for person in Person.all {
    member = topic.members.get(person) else continue
    state = if topic.is_holding(member) { "holding" } else { "loose" }
    lines.add("SUBSCRIBER {person.name} {member.cursor} {member.cap} {state}\n")
  }

  lines
}

fn expected_publishers(ledger: Ledger) -> Text {
  var lines = "OK {ledger.published.size}\n"
  for person in Person.all {
    if ledger.published.has(person) { lines.add("PUBLISHER {person.name} {ledger.last(person)}\n") }
  }

  lines
}

fn play(max_topics: Small, max_removed: Small, steps: [Step]) {
  with_broker(default_cap, limits(max_topics, max_removed), () => {
    var world = World { max_topics, max_removed }
    world.sign_in()
    for step in steps {
      world.take_step(step)
      for (subject, person), link in copy world.links {
        expect ask(link.connection, "") == world.take_owed(subject, person)
      }

      expect ask(world.operator, "STATUS orders\nSTATUS mail\nPUBLISHERS\n")
        == world.models.map(topic => expected_status(topic)).join("")
          + expected_publishers(world.ledger)
    }
  })
}

test "every connection gets just the lines that the plain model says" (
  max_topics: Small,
  max_removed: Small,
  steps: Steps,
) {
  play(max_topics, max_removed, steps)
}

// Short lists seldom have a subscriber that's cut loose, comes back and then outlasts a restart.
test "every connection gets the plain model's lines through a long, busy run" (seed: u64) {
  set_time_limit(120s)
  var rng = random.new(seed)
  play(rng.below(5), rng.below(5), List.filled_by(120, _ => draw_step(edit rng)))
}

fn draw_step(edit rng: random.Rng) -> Step {
  subject = Subject.all[rng.below(2)]
  person = Person.all[rng.below(3)]
  small = rng.below(5)
  match rng.below(30) {
    0..=5 => :publish(subject, small)
    6..=10 => :attach(subject, person)
    11..=14 => :acknowledge(subject, person, small)
    15 => :hang_up(subject, person)
    16..=17 => :set_cap(subject, person, small)
    18 => :drop(subject, person)
    19..=21 => :register(person)
    22..=25 => :send(subject, person, small)
    26 => :forget(person)
    27 => :remove(subject)
    28 => :clear_away(subject)
    else => :restart(Ending.all[rng.below(3)], small, rng.below(5))
  }
}
