// These tests run the real main with more requests than a round can take.
import tasks
import server/scenarios { set_disk_fault, wait, write_bytes }
import ./scenes { connect, hold_up_a_round, receive, send, send_as_operator, with_broker }

with scenarios

// With a slow disk, many requests arrive during each round.
test "a flood from many publishers doesn't cut loose a subscriber that acknowledges promptly" {
  with_broker(default_cap: 2_000, () => {
    is_named = each(false, true)
    flood = List.filled_by(500, i => if is_named { "SEND {i + 1} t x\n" } else { "PUB t x\n" })
    _ = send("ann", "SUB t ann\n")

    // This opens the connections.
    for index in 0..6 {
      _ = send("publisher-{index}", if is_named { "AS p{index}\n" } else { "" })
    }

    set_disk_fault(:slow(1s))
    for index in 0..6 { _ = write_bytes("publisher-{index}", flood.join(""), 0s) }

    var received = 0, acknowledgment = ""
    for _ in 0..30 {
      lines = send("ann", acknowledgment)
      expect not lines.contains("SKIP")
      received += lines.count("MSG")
      acknowledgment = if lines.contains("MSG") { "ACK {received}\n" } else { "" }
    }

    expect received == 3_000
  })
}

// Acknowledges each message as it arrives, until the last has been confirmed.
fn acknowledge_each(connection: Str, last: Int) {
  var received = 0, confirmed = 0, acknowledgments = ""
  while confirmed < last {
    reply = write_bytes(connection, acknowledgments, 10s)
    expect not reply.is_closed() and not reply.bytes().is_empty()
    acknowledgments.clear()
    for line in reply.bytes().utf8_lossy().lines() {
      if line.starts_with("OK") {
        confirmed += 1
        expect line == "OK {confirmed}"
      } else if line != "PING" {
        received += 1
        expect line == "MSG {received} x"
        acknowledgments.add("ACK {received}\n")
      }
    }
  }
}

test "a flood doesn't cut loose any of a crowd of subscribers that acknowledge each message" {
  set_time_limit(120s)
  with_broker(default_cap: 1_600, () => {
    names = List.filled_by(70, index => "reader-{index}")
    for name in names { _ = send(name, "SUB t {name}\n") }
    for index in 0..100 { connect("publisher-{index}") }
    set_disk_fault(:slow(300ms))
    for index in 0..100 {
      _ = write_bytes("publisher-{index}", "PUB t x\n".repeat(50), 0s)
    }

    _ = tasks.map(names, name => acknowledge_each(name, 5_000))
  })
}

test "a backlog of several batches joins up with what's published meanwhile" {
  with_broker(() => {
    _ = send_as_operator("olga", "CAP t ann 9000\n")
    var requests = "", expected = "OK 0\n"
    for number in 1..=2_100 {
      requests.add("PUB t {number}\n")
      expected.add("MSG {number} {number}\n")
    }

    expect send("publisher", requests).ends_with("OK 2100\n")
    (received, _) = simulate(
      only: [],
      () => tasks.all(() => send("ann", "SUB t ann\n"), () => send("publisher", "PUB t late\n")),
    )
    expect received + receive("ann") == "{expected}MSG 2101 late\n"
  })
}

test "a publisher gets its turn while another floods the topic" {
  with_broker(() => {
    for connection in ["flood", "quiet"] { connect(connection) }
    set_disk_fault(:slow(1s))
    _ = write_bytes("flood", "PUB t x\n".repeat(3_000), 0s)
    expect write_bytes("quiet", "PUB t y\n", 20s).bytes() == "OK 513\n"
  })
}

test "a publisher with a single request doesn't wait for all who flood the topic" {
  with_broker(() => {
    names = List.filled_by(10, index => "flood-{index}")
    for name in names + ["quiet"] { connect(name) }
    set_disk_fault(:slow(1s))
    for name in names { _ = write_bytes(name, "PUB t x\n".repeat(1_100), 0s) }
    wait(each(500ms, 1500ms))

    // It waits for the round that's under way, the one that turns it away, and at most two more.
    expect write_bytes("quiet", "PUB t y\n", 4s).bytes().starts_with("OK ")
  })
}

// Two of these messages fill the topic for a round.
test "clients that keep making single requests don't shut out one that makes many" {
  with_broker(() => {
    names = List.filled_by(8, index => "single-{index}")
    for name in names + ["many"] { connect(name) }
    set_disk_fault(:slow(1s))
    request = "PUB t {"x".repeat(40_000)}\n"
    _ = tasks.all(
      () => tasks.map(names, name => for _ in 0..5 { _ = write_bytes(name, request, 1m) }),
      () => {
        wait(2500ms)
        expect write_bytes("many", "PUB t a\nPUB t b\n", 10s).bytes().starts_with("OK ")
      },
    )
  })
}

// A round has room for sixteen long turns, and the slow disk makes each round take a second.
test "a crowd's clients are each served in every round, and take turns at a long turn" {
  with_broker(() => {
    names = List.filled_by(20, index => "reader-{index}")
    for name in names { _ = send(name, "SUB t {name}\n") }
    hold_up_a_round()
    for name in names { _ = write_bytes(name, "ACK 0\n".repeat(2_100), 0s) }
    turns = tasks.map(names, name => {
      List.filled_by(2, _ => write_bytes(name, "", 10s).bytes().utf8_lossy().count("OK 0\n"))
    })

    expect turns.all(sizes => sizes.min() == 16 or sizes.min() == 1_024)
    expect turns.all(sizes => sizes.max() == 1_024)
    expect turns.count(sizes => sizes[0] == 1_024) == 16
  })
}
