// These tests run the real program with subscribers that make other requests during a flood.
import net
import tasks
import server/scenarios { set_disk_fault, wait }
import ./lines { Lines }
import ./scenes { send, token }

with scenarios

const cap = 3_000

// The slow disk makes each round take 10 ms, so a client that takes no time is a prompt one.
fn with_broker(scene: fn()) {
  scenes.with_broker(default_cap: cap, () => {
    expect send("olga", "AUTH {token}\n") == "OK\n"
    set_disk_fault(:slow(10ms))
    scene()
  })
}

type Client { connection: net.Conn, input: Lines = Lines(1 << 20) }

fn Client.new() -> Client { Client { connection: net.connect("127.0.0.1", 8090) } }

fn Client.write(self, requests: Str) { expect Net.write(@connection, requests) is :sent }

// Waits for at least one line, and returns all that have arrived.
fn Client.read(edit self) -> List<Text> {
  while not @input.is_ready() {
    var bytes = List<u8>()
    expect tasks.limit_waits(3m, () => Net.read(@connection, edit bytes, 64 << 10)) is :ok(_)
    @input.add(bytes)
  }

  var lines = List<Text>()
  while @input.is_ready() {
    lines.push((@input.peek() else panic("no line is that long")).utf8_lossy())
    @input.advance()
  }

  lines
}

fn subscribe(topic_name: Str, subscriber_name: Str) -> Client {
  var client = Client()
  for request in ["AUTH {token}", "AS {subscriber_name}", "SUB {topic_name} {subscriber_name}"] {
    client.write("{request}\n")
    expect client.read()[0].starts_with("OK")
  }

  client
}

// Takes the messages up to `last`. For each, it sends its requests and then the acknowledgment,
// without waiting for their replies.
fn Client.follow(edit self, last: Int, requests_for: fn(Int, Str) -> Text) {
  var received = 0, requests = ""
  while received < last {
    for line in @read() {
      expect not line.starts_with("SKIP") and not line.starts_with("BYE")
      if not line.starts_with("MSG") { continue }
      received += 1
      message = line.strip_prefix("MSG {received} ") else panic("{line} is out of order")
      requests.add("{requests_for(received, message)}ACK {received}\n")
    }

    @write(requests)
    requests.clear()
  }
}

// Each of the publishers sends that many messages without waiting.
fn flood(topic_name: Str, publishers: Int, count: Int) {
  _ = tasks.map_index(publishers, _ => {
    var client = Client(), confirmed = 0
    client.write("PUB {topic_name} x\n".repeat(count))
    while confirmed < count {
      for line in client.read() {
        expect line.starts_with("OK ")
        confirmed += 1
      }
    }
  })
}

// Within a minute, the topic has that many messages, and its only subscriber has acknowledged them.
fn expect_drained(topic_name: Str, subscriber_name: Str, last: Int) {
  expected = "OK {last} 0 1\nSUBSCRIBER {subscriber_name} {last} {cap} holding\n"
  for _ in 0..60 {
    if send("olga", "STATUS {topic_name}\n") == expected { return }
    wait(1s)
  }

  expect send("olga", "STATUS {topic_name}\n") == expected
}

test "a prompt subscriber that publishes to her topic during a flood gets every message" {
  with_broker(() => {
    var ann = subscribe("in", "ann")
    _ = tasks.all(
      () => ann.follow(20_001, (number, _) => if number == 6_000 { "PUB in y\n" } else { "" }),
      () => flood("in", 10, 2_000),
    )
    expect_drained("in", "ann", 20_001)
  })
}

test "so does one that relays each message to another topic, and hers are all published" {
  with_broker(() => {
    var ann = subscribe("in", "ann")
    is_named = each(false, true)
    text = "y".repeat(300)
    _ = tasks.all(
      () => ann.follow(8_000, (number, _) => {
        if is_named { "SEND {number} out {text}\n" } else { "PUB out {text}\n" }
      }),
      () => flood("in", 1, 8_000),
    )
    expect_drained("in", "ann", 8_000)
    expect send("olga", "STATUS out\n") == "OK 8000 0 0\n"
  })
}
