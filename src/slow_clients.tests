// These tests run the real program with clients that read slowly or not at all.
import tasks
import server/scenarios { close, set_disk_fault, wait, write_bytes }
import ./clients { Client }
import ./scenes { send, send_as_operator, token }

with scenarios

// A thousand simulated connections would be slow. test/connections.py tries the real number.
const places = 8

fn with_broker(scene: fn()) {
  scenes.with_broker(default_cap: 10_000, options: ["--max-connections", "{places}"], scene)
}

// A new client, once the broker has had time to take its requests.
fn settled_client(requests: Str) -> Client {
  client = Client(requests)
  wait(100ms)
  client
}

fn publish(count: Int, size: Int) {
  expect send("publisher", "PUB t {"x".repeat(size)}\n".repeat(count)).count("OK") == count
}

// ## Slow subscribers

// It reads a bufferful, and works through all of that before it reads again. So it may go a long
// time between reads, as a real client seems to, whose system reports them in large steps.
type Worker { client: Client, done: Int = 0 }

fn Worker.new() -> Worker { Worker { client: settled_client("SUB t ann\n") } }

// The next line that isn't a reply or a heartbeat, or none if the connection has ended.
fn Worker.next_line(edit self) -> Text? {
  loop {
    line = try @client.read_line(5s)
    if line != "PING" and not line.starts_with("OK ") { return line }
  }
}

fn Worker.take_message(edit self) {
  expect (@next_line() else "the end").starts_with("MSG {@done + 1} ")
  @done += 1
}

// Spends this long on the next message, and acknowledges it.
fn Worker.work(edit self, pause: Duration) {
  @take_message()
  wait(pause)
  @client.write("ACK {@done}\n")
}

test "a subscriber that works slowly through a backlog stays attached" {
  with_broker(() => {
    var ann = Worker()
    publish(200, 1_000)
    for _ in 0..200 { ann.work(2s) }
  })
}

type MessageSize = Int where 200 <= it <= 65_536
type Seconds = Int where 1 <= it <= 59

// It's more than all the buffers between the broker and a client hold.
const backlog_size = 900_000

test "whatever its pace, a subscriber that acknowledges each minute gets every message" (
  size: MessageSize,
  seconds: Seconds,
) {
  with_broker(() => {
    var ann = Worker()
    count = backlog_size / size
    publish(count, size)
    for _ in 0..min(count, 150.ceil_div(seconds)) { ann.work(1s * seconds) }
    while ann.done < count { ann.take_message() }
  })
}

test "a subscriber that reads each minute and never acknowledges gets every message" {
  with_broker(() => {
    var ann = Worker()
    publish(15, 60_000)
    while ann.done < 15 {
      ann.take_message()
      wait(25s)
    }
  })
}

// Each pair of her first requests takes a round, and nothing more is read from her until they're
// done.
test "a subscriber stays attached while her ACKs wait for over a minute behind other requests" {
  with_broker(() => {
    var ann = Worker()
    publish(15, 60_000)
    set_disk_fault(:slow(1s))
    ann.client.write("PUB other x\nAUTH {token}\n".repeat(100))
    ann.take_message()
    for _ in 0..12 {
      ann.client.write("ACK 1\n")
      wait(10s)
    }

    expect Net.peek(ann.client.connection) is :has_input
  })
}

test "a subscriber that neither reads nor acknowledges is reset after a minute" {
  with_broker(() => {
    var ann = Worker()
    publish(each(3, 15), 60_000)
    ann.work(each(0s, 45s))
    wait(55s)
    expect Net.peek(ann.client.connection) is :has_input
    wait(20s)
    expect Net.peek(ann.client.connection) is :broken
  })
}

// The replies queue up behind messages that the subscriber has yet to read.
test "acknowledgments take effect, however many short messages were read at once" {
  with_broker(() => {
    _ = send_as_operator("olga", "CAP t ann 100000\n")
    for _ in 0..20 { publish(5_000, 1) }
    var ann = Worker()
    while ann.done < 70_000 { ann.take_message() }
    acknowledgments = List.filled_by(70_000, index => "ACK {index + 1}\n").join("")
    _ = tasks.limit_waits(2s, () => Net.write(ann.client.connection, acknowledgments))
    wait(1s)
    expect send("olga", "STATUS t\n") == "OK 100000 30000 1\nSUBSCRIBER ann 70000 100000 holding\n"
    while ann.done < 100_000 { ann.take_message() }
  })
}

type SizeClass = Int where 0 <= it <= 16
type Kilobytes = Int where 1 <= it <= 1_024

// She reads that much of a backlog, and then reads nothing while she works through it.
test "whatever the size of the messages and of a read, each acknowledgment takes effect" (
  size_class: SizeClass,
  read_size: Kilobytes,
  is_relay: Bool,
) {
  set_time_limit(120s)
  with_broker(() => {
    size = (1 << size_class) - 1
    line_size = size + 11
    read = (read_size << 10).ceil_div(line_size)
    count = read + (400 << 10).ceil_div(line_size)
    _ = send_as_operator("olga", "CAP t ann {count}\n")
    for first in 0..count by 5_000 { publish(min(count - first, 5_000), size) }

    var ann = Worker()
    while ann.done < read { ann.take_message() }
    relayed = if is_relay { "PUB out x\n" } else { "" }
    requests = List.filled_by(read, index => "{relayed}ACK {index + 1}\n").join("")
    _ = tasks.limit_waits(2s, () => Net.write(ann.client.connection, requests))
    wait(1s)
    expect send("olga", "STATUS t\n")
      == "OK {count} {count - read} 1\nSUBSCRIBER ann {read} {count} holding\n"
    while ann.done < count { ann.take_message() }
  })
}

// ## Goodbyes

test "a subscriber that's cut loose while it works through its messages is told of the skip" {
  with_broker(() => {
    var ann = Worker()
    publish(100, 1_000)
    _ = send_as_operator("olga", "CAP t ann 100\nPUB t x\n")
    for _ in 0..100 { ann.work(100ms) }
    expect ann.next_line() == "SKIP 101 101" and ann.next_line() == "BYE cut_loose"
  })
}

type Ending = replaced | dropped | cut_loose | bad_request | finished_sending

fn end(client: Client, ending: Ending) {
  match ending {
    :replaced => _ = send("successor", "SUB t ann\n")
    :dropped => _ = send_as_operator("olga", "DROP t ann\n")
    :cut_loose => _ = send_as_operator("olga", "CAP t ann 0\nPUB t x\n")
    :bad_request => client.write("HELLO\n")
    :finished_sending => Net.shutdown(client.connection)
  }
}

// A client that took a drop or a replacement for a broken connection would attach again.
test "however a slow subscriber is ended, it gets whole messages in order, and then the reason" {
  with_broker(() => {
    var ann = Worker()
    publish(each(3, 10, 90), 10_000)
    ending = each(Ending.replaced, Ending.dropped, Ending.cut_loose, Ending.bad_request)
    end(ann.client, ending)

    pause = each(1s, 20s)
    var line = ann.next_line() else "the end"
    while line.starts_with("MSG") {
      ann.done += 1
      expect line == "MSG {ann.done} {"x".repeat(10_000)}"
      wait(pause)
      ann.client.write("ACK 0\n")
      line = ann.next_line() else "the end"
    }

    if ending is :cut_loose {
      expect line.starts_with("SKIP {ann.done + 1} ")
      line = ann.next_line() else "the end"
    }

    expect line == "BYE {ending.name}" and ann.next_line() is none
  })
}

test "an ended subscriber that never closes is closed once it has been silent for five minutes" {
  with_broker(() => {
    ann = settled_client("SUB t ann\n")
    end(ann, :replaced)
    wait(5m + 10s)
    _ = Net.write(ann.connection, "ACK 0\n")
    wait(1s)
    expect Net.write(ann.connection, "ACK 0\n") is :closed
  })
}

// A publisher that took its goodbye for a broken connection would take its name again. If it had
// been forgotten, it would then send everything again.
test "a publisher that's slow to read its replies gets them all, and then the reason" {
  with_broker(() => {
    var shop = Worker { client: settled_client("AS shop\nSEND 1 t x\n") }
    (request, reason) = each(("AS shop", "replaced"), ("FORGET shop", "dropped"))
    _ = send_as_operator("olga", "{request}\n")
    for serial in 2..10 {
      shop.client.write("SEND {serial} t x\n")
      wait(1s)
    }

    var received = List<u8>()
    expect tasks.limit_waits(5s, () => Net.read(shop.client.connection, edit received, 1 << 10))
      is :ok(_)
    expect received == "OK 0\nOK 1\nBYE {reason}\n" and shop.next_line() is none
  })
}

test "a client with no name that goes on sending after its goodbye is soon reset" {
  with_broker(() => {
    client = settled_client("HELLO\n")
    for _ in 0..4 {
      _ = Net.write(client.connection, "PUB t x\n")
      wait(1s)
    }

    expect Net.write(client.connection, "PUB t x\n") is :closed
  })
}

// ## Places

// Takes every place that's left with silent connections, and then makes a request on one more.
fn expect_room_among_silent_connections() {
  _silent = List.filled_by(places, _ => settled_client(""))
  expect write_bytes("newcomer", "PUB other x\n", 5s).bytes() == "OK 1\n"
}

type Places = Int where 1 <= it <= 12

test "whatever the limit, just that many are served, and the next waits for a place" (
  limit: Places,
) {
  scenes.with_broker(options: ["--max-connections", "{limit}"], () => {
    for index in 0..limit {
      expect send("client-{index}", "PUB t x\n") == "OK {index + 1}\n"
    }

    expect write_bytes("late", "PUB t x\n", 10s).bytes().is_empty()
    close("client-0")
    expect send("late", "") == "OK {limit + 1}\n"
  })
}

test "whatever the limit, a silent connection gives up the last place after two seconds" (
  limit: Places,
) {
  scenes.with_broker(options: ["--max-connections", "{limit}"], () => {
    for index in 1..limit {
      expect send("reader-{index}", "SUB t s{index}\n") == "OK 0\n"
    }

    silent = settled_client("")
    expect write_bytes("late", "PUB t x\n", 1800ms).bytes().is_empty()
    expect write_bytes("late", "", 300ms).bytes() == "OK 1\n"
    expect Net.peek(silent.connection) is :broken
    for index in 1..limit {
      expect send("reader-{index}", "ACK 1\n") == "MSG 1 x\nOK 1\n"
    }
  })
}

test "silent connections make room for a new client" {
  with_broker(() => {
    expect send("ann", "SUB t ann\n") == "OK 0\n"
    expect_room_among_silent_connections()
    expect send("ann", "PUB t a\n") == "OK 1\nMSG 1 a\n"
  })
}

test "silent connections make room while a replaced connection has yet to read its goodbye" {
  with_broker(() => {
    _old = settled_client("SUB t ann\n")
    publish(3, 60_000)
    _ = send("new", "SUB t ann\n")
    expect_room_among_silent_connections()
  })
}

test "connections that have had their goodbye make room too, even if they stay open" {
  with_broker(() => {
    _replaced = List.filled_by(places, _ => settled_client("SUB t ann\n"))
    expect write_bytes("newcomer", "PUB other x\n", 5s).bytes() == "OK 1\n"
  })
}

// The backlogs reach into each buffer between the broker and the client, and past them all.
test "there's room however another connection is ending, and whatever it has left unread" {
  with_broker(() => {
    ann = settled_client("SUB t ann\n")
    publish(each(1, 3, 6, 12), 60_000)
    end(ann, each(Ending.all))
    wait(each(0s, 10s))
    expect_room_among_silent_connections()
  })
}

// ## Connecting

// The slow disk makes each round take 300 ms, and the flood keeps them coming.
fn with_busy_broker(limit: Int, scene: fn()) {
  scenes.with_broker(options: ["--max-connections", "{limit}"], () => {
    set_disk_fault(:slow(300ms))
    _flood = settled_client("PUB flood x\nAUTH {token}\n".repeat(200))
    scene()
  })
}

test "a new client isn't kept out by a crowd that has just connected" {
  with_busy_broker(100, () => {
    _crowd = List.filled_by(50, index => Client("SUB t s{index}\n"))
    expect write_bytes("newcomer", "PUB r x\n", 2s).bytes() == "OK 1\n"
  })
}

table Arrival | requests: Str {
  silent      | ""
  unfinished  | "PUB t unfin"
  subscribing | "SUB t ann\n"
  flooding    | "PUB t x\nACK 0\nPUB t x\nACK 0\nPUB t x\nACK 0\nPUB t x\n"
  mistaken    | "HELLO\n"
  leaving     | "PUB t x\n"
}

type Arrivals = Int where 0 <= it <= 30

test "whoever connects ahead of it, a client that has a place is answered in two seconds" (
  ahead: [(Arrival, Arrivals); 3],
) {
  with_busy_broker(ahead.sum(((_, count)) => count) + 2, () => {
    var crowd = List<Client>()
    for (arrival, count) in ahead {
      for _ in 0..count {
        client = Client(arrival.requests)
        if arrival is not :leaving { crowd.push(client) }
      }
    }

    expect write_bytes("newcomer", "PUB r x\n", 2s).bytes() == "OK 1\n"
  })
}

// Each lot keeps the places for two seconds, and for what's left of a round.
test "silent connections that wait for places make room a lot at a time" (places_left: Places) {
  with_busy_broker(places_left + 1, () => {
    _silent = List.filled_by(3 * places_left, _ => Client(""))
    expect write_bytes("newcomer", "PUB r x\n", 2300ms * 3 + 2s).bytes() == "OK 1\n"
  })
}
