// These tests run the real program with subscribers that make other requests during a flood.
import tasks
import server/scenarios { set_disk_fault, wait }
import ./clients { Client }
import ./scenes { send, sign_in, token }

with scenarios

const cap = 3_000

// The slow disk makes each round take 10 ms, so a client that takes no time is a prompt one.
fn with_broker(scene: fn()) {
  scenes.with_broker(default_cap: cap, () => {
    sign_in("olga")
    set_disk_fault(:slow(10ms))
    scene()
  })
}

fn subscribe(topic_name: Str, subscriber_name: Str) -> Client {
  var client = Client()
  for request in ["AUTH {token}", "AS {subscriber_name}", "SUB {topic_name} {subscriber_name}"] {
    client.write("{request}\n")
    expect client.read_lines()[0].starts_with("OK")
  }

  client
}

// Takes the messages up to `last`. For each, it sends its requests and then the acknowledgment,
// without waiting for their replies.
fn Client.follow(edit self, last: Int, requests_for: fn(Int, Str) -> Text) {
  var received = 0, requests = ""
  while received < last {
    for line in @read_lines() {
      expect not line.starts_with("SKIP") and not line.starts_with("BYE")
      if not line.starts_with("MSG") { continue }
      received += 1
      message = line.strip_prefix("MSG {received} ") else panic("{line} is out of order")
      requests.add("{requests_for(received, message)}ACK {received}\n")
    }

    @write(requests)
    requests.clear()
  }
}

// Each of the publishers sends that many messages without waiting.
fn flood(topic_name: Str, publishers: Int, count: Int) {
  _ = tasks.map_index(publishers, _ => {
    var client = Client("PUB {topic_name} x\n".repeat(count)), confirmed = 0
    while confirmed < count {
      for line in client.read_lines() {
        expect line.starts_with("OK ")
        confirmed += 1
      }
    }
  })
}

// Within a minute, the topic has that many messages, and its only subscriber has acknowledged them.
fn expect_drained(topic_name: Str, subscriber_name: Str, last: Int) {
  expected = "OK {last} 0 1\nSUBSCRIBER {subscriber_name} {last} {cap} holding\n"
  for _ in 0..60 {
    if send("olga", "STATUS {topic_name}\n") == expected { return }
    wait(1s)
  }

  expect send("olga", "STATUS {topic_name}\n") == expected
}

test "a prompt subscriber that publishes to her topic during a flood gets every message" {
  with_broker(() => {
    var ann = subscribe("in", "ann")
    _ = tasks.all(
      () => ann.follow(20_001, (number, _) => if number == 6_000 { "PUB in y\n" } else { "" }),
      () => flood("in", 10, 2_000),
    )
    expect_drained("in", "ann", 20_001)
  })
}

test "a relay to another topic gets every message of a flood, and hers are all published" {
  with_broker(() => {
    var ann = subscribe("in", "ann")
    is_named = each(false, true)
    text = "y".repeat(300)
    _ = tasks.all(
      () => ann.follow(8_000, (number, _) => {
        if is_named { "SEND {number} out {text}\n" } else { "PUB out {text}\n" }
      }),
      () => flood("in", 1, 8_000),
    )
    expect_drained("in", "ann", 8_000)
    expect send("olga", "STATUS out\n") == "OK 8000 0 0\n"
  })
}

// ## Whatever else she sends

type Size16 = Int where 0 <= it <= 16

type Extra =
  | publish(size_class: Size16)  // to a topic of her own
  | publish_to_flooded           // to one that others flood
  | send
  | status
  | listing
  | sign_in
  | mistake

fn Extra.request(self) -> Text {
  match self {
    :publish(size_class) => "PUB out {"y".repeat(1 << size_class)}\n"
    :publish_to_flooded => "PUB crowded y\n"
    :send => "SEND 1 out y\n"
    :status => "STATUS in\n"
    :listing => "PUBLISHERS\n"
    :sign_in => "AUTH {token}\n"
    :mistake => "SUB in again\n"
  }
}

type Extras = List<Extra> where 1 <= it.size <= 3
type Interval = Int where 1 <= it <= 40

test "whatever else a prompt subscriber sends, a flood doesn't cut her loose" (
  extras: Extras,
  interval: Interval,
) {
  set_time_limit(120s)
  with_broker(() => {
    var ann = subscribe("in", "ann")
    requests = extras.map(extra => extra.request()).join("")

    // The largest messages are sent less often, to keep the test quick.
    every_nth = max(interval, requests.size / 1_000)
    _ = tasks.all(
      () => ann.follow(5_000, (number, _) => if number % every_nth == 0 { requests } else { "" }),
      () => flood("in", 2, 2_500),
      () => if extras.has(:publish_to_flooded) { flood("crowded", 8, 2_000) },
    )
    expect_drained("in", "ann", 5_000)
  })
}

// A batch has only three large messages, while a round takes hundreds of the flood's.
test "a flood doesn't cut loose a subscriber that's being sent a backlog of large messages" {
  with_broker(() => {
    expect send("olga", "CAP in ann {cap}\n") == "OK 0\n"
    for _ in 0..100 { _ = send("olga", "PUB in {"y".repeat(60_000)}\n") }
    var ann = Client("SUB in ann\n")
    _ = tasks.all(() => ann.follow(5_100, (_, _) => ""), () => flood("in", 1, 5_000))
    expect_drained("in", "ann", 5_100)
  })
}

test "a relay doesn't cut loose the next in its chain, whose own requests take longer" {
  with_broker(() => {
    var relays = [subscribe("in", "ann"), subscribe("between", "bo")]
    requests: List<Text> = ["PUB between x\n", "PUB out {"y".repeat(1_000)}\n"]
    _ = tasks.all(
      () => tasks.each(edit relays, (index, relay) => {
        relay.follow(8_000, (_, _) => requests[index])
      }),
      () => flood("in", 1, 8_000),
    )
    expect_drained("in", "ann", 8_000)
    expect_drained("between", "bo", 8_000)
  })
}

type Flooders = Int where 1 <= it <= 4
type AnswerSize = Int where 2 <= it <= 1_000

// Each answers the flood's messages on the other's topic, or both on their own.
fn relay_in_a_ring(is_crossed: Bool, flooders: Flooders, answer_size: AnswerSize) {
  with_broker(() => {
    var relays = [subscribe("a", "ann"), subscribe("b", "bo")]
    targets = if is_crossed { ["b", "a"] } else { ["a", "b"] }
    answers = targets.map(target => "PUB {target} {"y".repeat(answer_size)}\n")
    _ = tasks.all(
      () => tasks.each(edit relays, (index, relay) => {
        relay.follow(12_000, (_, text) => if text == "x" { answers[index] } else { "" })
      }),
      () => flood("a", flooders, 6_000 / flooders),
      () => flood("b", flooders, 6_000 / flooders),
    )
    expect_drained("a", "ann", 12_000)
    expect_drained("b", "bo", 12_000)
  })
}

test "relays that feed each other, or themselves, all get to the end" {
  relay_in_a_ring(each(true, false), 2, 500)
}

test "relays in a ring get to the end, whatever floods them and whatever their answers' size" (
  is_crossed: Bool,
  flooders: Flooders,
  answer_size: AnswerSize,
) {
  set_time_limit(120s)
  relay_in_a_ring(is_crossed, flooders, answer_size)
}

// ## The publishers' side

test "a subscriber that only floods holds up publishers for a while, and is then cut loose" {
  with_broker(() => {
    ann = subscribe("in", "ann")
    ann.write("PUB out y\nSTATUS out\n".repeat(3_000))
    flood("in", 2, 2_500)
    expect send("olga", "STATUS in\n") == "OK 5000 0 1\nSUBSCRIBER ann 0 {cap} loose\n"

    // That took 2,048 of her turns, and a few more for the flood itself.
    published = send("olga", "STATUS out\n").words().get(1)?.to_int() else 0
    expect 2_048 <= published <= 2_100
  })
}

test "a subscriber that only floods holds up neither a quiet publisher nor another topic" {
  with_broker(() => {
    ann = subscribe("in", "ann")
    ann.write("PUB out y\nSTATUS out\n".repeat(3_000))
    _ = tasks.all(
      () => {
        wait(1s)
        expect send("quiet", "PUB in z\n") == "OK 1537\n"
        expect send("busy", "PUB other z\n".repeat(2_000)).ends_with("OK 2000\n")
      },
      () => flood("in", 1, 5_000),
    )
  })
}

test "a subscriber that's just slow holds up nobody" {
  with_broker(() => {
    ann = subscribe("in", "ann")
    began = Clock.monotonic()
    _ = tasks.all(
      () => {
        flood("in", 2, 2_500)
        expect Clock.monotonic() - began < 500ms
      },
      () => for number in 0..200 {
        ann.write("PUB out y\nACK {number}\n")
        wait(2ms)
      },
    )
    expect send("olga", "STATUS in\n").ends_with(" loose\n")
  })
}
