// These tests run the real main on a simulated network, disk and clock.
import tasks
import server/scenarios {
  checkpoint, close, count_writes_containing, kill, power_loss, run_command, send_sigterm,
  set_disk_fault, start, wait, write_bytes,
}
import ./faults { Fate }
import ./scenes {
  connect, hold_up_a_round, mend_disk, receive, send, send_as_operator, settings, sign_in, token,
  with_broker,
}

with scenarios

// ## Publishing

test "each topic numbers its own messages, and carries on after a restart" {
  with_broker(() => {
    expect send("a", "PUB orders x\nPUB orders y\r\nPUB mail z\n") == "OK 1\nOK 2\nOK 1\n"
    power_loss()
    start([])
    expect send("b", "PUB orders x\n") == "OK 3\n"
    send_sigterm()
    start([])
    expect send("c", "PUB orders x\n") == "OK 4\n"
  })
}

test "publishers that send at once each get a different number" {
  with_broker(() => {
    replies = simulate(only: [], () => tasks.map_index(3, i => send("client-{i}", "PUB t x\n")))
    expect replies.sorted() == ["OK 1\n", "OK 2\n", "OK 3\n"]
  })
}

// ## Subscribing

test "a subscriber gets its topic's messages as they're published" {
  with_broker(() => {
    expect send("ann", "SUB orders ann\n") == "OK 0\n"
    _ = send("publisher", "PUB orders tea  cups\nPUB mail hello\nPUB orders \n")
    expect receive("ann") == "MSG 1 tea  cups\nMSG 2 \n"
    expect send("ann", "ACK 2\nACK 1\nACK 3\n") == "OK 2\nOK 2\nERR past_the_end\n"
  })
}

test "a subscriber resumes from its cursor, after an hour away and a restart" {
  with_broker(() => {
    _ = send("ann", "SUB t ann\nPUB t a\nPUB t b\n")
    expect send("ann", "ACK 1\n") == "OK 1\n"
    close("ann")
    expect send("publisher", "PUB t c\n") == "OK 3\n"
    wait(1h, jumps: 4)

    // The first is recovered from the log, and the second from a snapshot.
    if each(true, false) { power_loss() } else { send_sigterm() }
    start([])
    expect send("ann", "SUB t ann\n") == "OK 1\nMSG 2 b\nMSG 3 c\n"
  })
}

test "a connection is one subscriber, and its replies come in order" {
  with_broker(() => {
    expect send("a", "PUB other x\nACK 0\nSUB t ann\nACK 0\nSUB t bo\nPUB other y\n")
      == "OK 1\nERR not_attached\nOK 0\nOK 0\nERR attached\nOK 2\n"
  })
}

test "of connections that attach at once by one name, only one stays" {
  with_broker(() => {
    replies = simulate(only: [], () => tasks.map_index(3, i => send("ann-{i}", "SUB t ann\n")))
    _ = send("publisher", "PUB t x\n")
    expect List.filled_by(3, i => replies[i] + receive("ann-{i}")).sorted()
      == ["OK 0\nBYE replaced\n", "OK 0\nBYE replaced\n", "OK 0\nMSG 1 x\n"]
  })
}

// While the disk holds up one round, both requests arrive for the next. The new connection has
// waited longer, so it goes first.
test "a replaced connection's last acknowledgment doesn't make its successor miss messages" {
  with_broker(() => {
    connect("new")
    _ = send("old", "SUB t ann\nPUB t a\nPUB t b\nPUB t c\n")
    hold_up_a_round()
    _ = write_bytes("old", "ACK 2\n", 0s)
    expect write_bytes("new", "SUB t ann\n", 10s).bytes() == "OK 0\nMSG 1 a\nMSG 2 b\nMSG 3 c\n"
    expect receive("old") == "BYE replaced\n"
  })
}

test "a dropped connection can't acknowledge for a new subscriber of its name" {
  with_broker(() => {
    sign_in("olga")
    _ = send("old", "SUB t ann\n")
    hold_up_a_round()
    _ = write_bytes("old", "ACK 1\n", 0s)
    expect write_bytes("olga", "DROP t ann\nCAP t ann 9\nPUB t a\n", 10s).bytes()
      == "OK\nOK 0\nOK 1\n"
    expect receive("old") == "BYE dropped\n"
    expect write_bytes("new", "SUB t ann\n", 10s).bytes() == "OK 0\nMSG 1 a\n"
  })
}

test "a subscriber that stops reading delays nobody, and misses nothing" {
  with_broker(() => {
    for reader in ["slow", "fast"] { _ = send(reader, "SUB t {reader}\n") }
    message = "x".repeat(60_000)
    var all_messages = ""
    for number in 1..=12 {
      expect send("publisher", "PUB t {message}\n") == "OK {number}\n"
      expect receive("fast") == "MSG {number} {message}\n"
      all_messages.add("MSG {number} {message}\n")
    }

    expect receive("slow") == all_messages
  })
}

// ## Lag caps

test "a subscriber that was away too long is told of the skip until it acknowledges past it" {
  with_broker(default_cap: 2, () => {
    _ = send("away", "SUB t ann\n")
    close("away")
    _ = send("publisher", "PUB t a\nPUB t b\nPUB t c\n")
    expect send("first", "SUB t ann\n") == "OK 0\nSKIP 1 3\n"
    _ = send("publisher", "PUB t d\n")
    expect receive("first") == "MSG 4 d\n"

    if each(true, false) { power_loss() } else { send_sigterm() }
    start([])
    expect send("late-publisher", "PUB t e\n") == "OK 5\n"
    expect send("second", "SUB t ann\n") == "OK 0\nSKIP 1 3\nMSG 4 d\nMSG 5 e\n"
    expect send("second", "ACK 4\n") == "OK 4\n"
    expect send("third", "SUB t ann\n") == "OK 4\nMSG 5 e\n"
  })
}

test "an attached subscriber that falls too far behind is told, and disconnected" {
  with_broker(default_cap: 2, () => {
    _ = send("ann", "SUB t ann\n")
    _ = send("publisher", "PUB t a\nPUB t b\n")
    expect receive("ann") == "MSG 1 a\nMSG 2 b\n"
    _ = send("publisher", "PUB t c\nPUB t d\n")
    reply = write_bytes("ann", "", 1s)
    expect reply.bytes() == "SKIP 3 4\nBYE cut_loose\n" and reply.is_closed()
  })
}

test "a slow reader that's cut loose gets whole messages, and then a skip from the next" {
  with_broker(default_cap: 12, () => {
    _ = send("slow", "SUB t ann\n")
    message = "x".repeat(60_000)
    for number in 1..=13 {
      expect send("publisher", "PUB t {message}\n") == "OK {number}\n"
    }

    received = receive("slow")
    count = received.count("MSG")
    expect 0 < count < 12
    var expected = ""
    for number in 1..=count { expected.add("MSG {number} {message}\n") }
    expect received == "{expected}SKIP {count + 1} 13\nBYE cut_loose\n"
  })
}

test "messages that a subscriber acknowledges before they're sent aren't a skip" {
  with_broker(() => {
    _ = send("ann", "SUB t ann\n")
    expect send("ann", "PUB t a\nPUB t b\nACK 1\n") == "OK 1\nOK 2\nOK 1\nMSG 2 b\n"
  })
}

test "a subscriber keeps the cap that it began with when the default changes" {
  with_broker(default_cap: 2, () => {
    expect send("first", "SUB t ann\n") == "OK 0\n"
    close("first")
    if each(true, false) { kill() } else { send_sigterm() }
    start(settings(5))
    for name in ["ann", "bo"] {
      expect send(name, "SUB t {name}\n") == "OK 0\n"
      close(name)
    }

    expect send("publisher", "PUB t x\n".repeat(3)) == "OK 1\nOK 2\nOK 3\n"
    expect send_as_operator("olga", "STATUS t\n")
      == "OK 3 3 2\nSUBSCRIBER ann 0 2 loose\nSUBSCRIBER bo 0 5 holding\n"
  })
}

// ## The limit on topics

fn start_with_max_topics(count: Int) { start(settings(10, ["--max-topics", "{count}"])) }

test "only an operator begins a topic past the limit, which may change at a restart" {
  with_broker(default_cap: 10, options: ["--max-topics", "2"], () => {
    expect send("a", "SUB orders billing\n") == "OK 0\n"
    expect send("b", "PUB audit a\nPUB job-1 a\nSUB job-1 ann\nACK 0\nPUB orders tea\n")
      == "OK 1\nERR too_many_topics\nERR too_many_topics\nERR not_attached\nOK 1\n"
    expect receive("a") == "MSG 1 tea\n"
    expect send("a", "SUB job-1 ann\n") == "ERR attached\n"

    expect send_as_operator("olga", "STATUS job-1\nCAP job-1 ann 5\n") == "OK 0 0 0\nOK 0\n"
    expect send("b", "PUB job-1 b\nPUB job-2 a\n") == "OK 1\nERR too_many_topics\n"

    kill()
    start_with_max_topics(0)
    expect send("c", "PUB audit b\nPUB job-2 b\nSUB job-1 ann\n")
      == "OK 2\nERR too_many_topics\nOK 0\nMSG 1 b\n"
    expect send("d", "SUB audit cy\n") == "OK 2\n"

    kill()
    start_with_max_topics(4)
    expect send("e", "PUB job-2 c\nPUB job-3 a\nPUB job-2 d\n")
      == "OK 1\nERR too_many_topics\nOK 2\n"
  })
}

test "of clients that begin topics at once, only as many succeed as there's room for" {
  with_broker(options: ["--max-topics", "2"], () => {
    requests: List<Text> = ["PUB a x\n", "SUB b ann\n", "PUB c x\n", "SUB d ann\n"]
    replies = simulate(only: [], () => tasks.map_index(4, i => send("client-{i}", requests[i])))
    expect replies.count(reply => reply.starts_with("OK ")) == 2
    expect replies.count(reply => reply == "ERR too_many_topics\n") == 2
  })
}

test "a full disk is reported ahead of the limit, and a topic that it refuses doesn't count" {
  with_broker(options: ["--max-topics", "1"], () => {
    request = each("PUB new x\n", "SUB new ann\n")
    for reply_afterward in ["OK 1\n", "OK 2\n"] {
      set_disk_fault(:full)
      expect write_bytes("client", request, 1m).bytes() == "ERR full\n"
      mend_disk()
      expect send("client", "PUB t x\n") == reply_afterward
    }
  })
}

test "whatever fails, a restart with another limit keeps what was confirmed and nothing refused" {
  with_broker(options: ["--max-topics", "1"], () => {
    replies =
      simulate(() => send("client", "PUB first x\nPUB second x\n")).lines().map(line => copy line)
    power_loss()
    start_with_max_topics(each(0, 2))
    sign_in("auditor")
    var begun = 0
    for index, topic_name in ["first", "second"] {
      fate: Fate = match replies.get(index) else "" {
        "OK 1" => :saved
        "ERR too_many_topics" | "ERR full" => :refused
        else => :unknown
      }

      status = send("auditor", "STATUS {topic_name}\n")
      expect fate.allows(status, if_saved: "OK 1 0 0\n", if_lost: "OK 0 0 0\n")
      if status == "OK 1 0 0\n" { begun += 1 }
    }

    expect begun <= 1
  })
}

test "a bad limit ends the program" {
  option = each(
    "--max-topics -1",
    "--max-topics many",
    "--max-topics 1.5",
    "--max-removed -1",
    "--max-removed many",
    "--max-connections 0",
    "--max-connections 1001",
  )
  scenarios.run(main, autostart: false, () => {
    result = run_command("--listen 127.0.0.1:8090 --data data --default-cap 1 {option}")
    expect result.exit_code == 2 and result.stderr.contains(option.cut(' ').0)
  })
}

// ## Busy topics

// With a slow disk, many requests arrive during each round.
test "a flood from many publishers doesn't cut loose a subscriber that acknowledges promptly" {
  with_broker(default_cap: 2_000, () => {
    is_named = each(false, true)
    flood = List.filled_by(500, i => if is_named { "SEND {i + 1} t x\n" } else { "PUB t x\n" })
    _ = send("ann", "SUB t ann\n")

    // This opens the connections.
    for index in 0..6 {
      _ = send("publisher-{index}", if is_named { "AS p{index}\n" } else { "" })
    }

    set_disk_fault(:slow(1s))
    for index in 0..6 { _ = write_bytes("publisher-{index}", flood.join(""), 0s) }

    var received = 0, acknowledgment = ""
    for _ in 0..30 {
      lines = send("ann", acknowledgment)
      expect not lines.contains("SKIP")
      received += lines.count("MSG")
      acknowledgment = if lines.contains("MSG") { "ACK {received}\n" } else { "" }
    }

    expect received == 3_000
  })
}

// Acknowledges each message as it arrives, until the last has been confirmed.
fn acknowledge_each(connection: Str, last: Int) {
  var received = 0, confirmed = 0, acknowledgments = ""
  while confirmed < last {
    reply = write_bytes(connection, acknowledgments, 10s)
    expect not reply.is_closed() and not reply.bytes().is_empty()
    acknowledgments.clear()
    for line in reply.bytes().utf8_lossy().lines() {
      if line.starts_with("OK") {
        confirmed += 1
        expect line == "OK {confirmed}"
      } else if line != "PING" {
        received += 1
        expect line == "MSG {received} x"
        acknowledgments.add("ACK {received}\n")
      }
    }
  }
}

test "nor does it cut loose any of a crowd that acknowledges each message" {
  set_time_limit(120s)
  with_broker(default_cap: 1_600, () => {
    names = List.filled_by(70, index => "reader-{index}")
    for name in names { _ = send(name, "SUB t {name}\n") }
    for index in 0..100 { connect("publisher-{index}") }
    set_disk_fault(:slow(300ms))
    for index in 0..100 {
      _ = write_bytes("publisher-{index}", "PUB t x\n".repeat(50), 0s)
    }

    _ = tasks.map(names, name => acknowledge_each(name, 5_000))
  })
}

test "a backlog of several batches joins up with what's published meanwhile" {
  with_broker(() => {
    _ = send_as_operator("olga", "CAP t ann 9000\n")
    var requests = "", expected = "OK 0\n"
    for number in 1..=2_100 {
      requests.add("PUB t {number}\n")
      expected.add("MSG {number} {number}\n")
    }

    expect send("publisher", requests).ends_with("OK 2100\n")
    (received, _) = simulate(
      only: [],
      () => tasks.all(() => send("ann", "SUB t ann\n"), () => send("publisher", "PUB t late\n")),
    )
    expect received + receive("ann") == "{expected}MSG 2101 late\n"
  })
}

test "a publisher gets its turn while another floods the topic" {
  with_broker(() => {
    for connection in ["flood", "quiet"] { connect(connection) }
    set_disk_fault(:slow(1s))
    _ = write_bytes("flood", "PUB t x\n".repeat(3_000), 0s)
    expect write_bytes("quiet", "PUB t y\n", 20s).bytes() == "OK 513\n"
  })
}

test "one with a single request doesn't wait for all who flood the topic" {
  with_broker(() => {
    names = List.filled_by(10, index => "flood-{index}")
    for name in names + ["quiet"] { connect(name) }
    set_disk_fault(:slow(1s))
    for name in names { _ = write_bytes(name, "PUB t x\n".repeat(1_100), 0s) }
    wait(each(500ms, 1500ms))

    // It waits for the round that's under way, the one that turns it away, and at most two more.
    expect write_bytes("quiet", "PUB t y\n", 4s).bytes().starts_with("OK ")
  })
}

// Two of these messages fill the topic for a round.
test "and clients that keep making single requests don't shut out one that makes many" {
  with_broker(() => {
    names = List.filled_by(8, index => "single-{index}")
    for name in names + ["many"] { connect(name) }
    set_disk_fault(:slow(1s))
    request = "PUB t {"x".repeat(40_000)}\n"
    _ = tasks.all(
      () => tasks.map(names, name => for _ in 0..5 { _ = write_bytes(name, request, 1m) }),
      () => {
        wait(2500ms)
        expect write_bytes("many", "PUB t a\nPUB t b\n", 10s).bytes().starts_with("OK ")
      },
    )
  })
}

// A round has room for sixteen long turns, and the slow disk makes each round take a second.
test "a crowd's clients are each served in every round, and take turns at a long turn" {
  with_broker(() => {
    names = List.filled_by(20, index => "reader-{index}")
    for name in names { _ = send(name, "SUB t {name}\n") }
    hold_up_a_round()
    for name in names { _ = write_bytes(name, "ACK 0\n".repeat(2_100), 0s) }
    turns = tasks.map(names, name => {
      List.filled_by(2, _ => write_bytes(name, "", 10s).bytes().utf8_lossy().count("OK 0\n"))
    })

    expect turns.all(sizes => sizes.min() == 16 or sizes.min() == 1_024)
    expect turns.all(sizes => sizes.max() == 1_024)
    expect turns.count(sizes => sizes[0] == 1_024) == 16
  })
}

// ## Operators

test "an operator gives each subscriber its own cap, even before it first attaches" {
  with_broker(default_cap: 0, () => {
    expect send_as_operator("olga", "CAP t ann 1\nCAP t bo 3\n") == "OK 0\nOK 0\n"
    _ = send("publisher", "PUB t a\nPUB t b\n")
    expect send("bo", "SUB t bo\n") == "OK 0\nMSG 1 a\nMSG 2 b\n"
    expect send("bo", "ACK 1\n") == "OK 1\n"
    expect send("ann", "SUB t ann\n") == "OK 0\nSKIP 1 1\nMSG 2 b\n"
  })
}

test "a status shows what's kept, and who holds it back" {
  with_broker(() => {
    expect send_as_operator("olga", "STATUS t\n") == "OK 0 0 0\n"
    _ = send("olga", "CAP t bo 9\nCAP t ann 1\nPUB t a\nPUB t b\nPUB t c\nSUB t bo\nACK 1\n")
    expect send("olga", "STATUS t\n")
      == "OK 3 2 2\nSUBSCRIBER ann 0 1 loose\nSUBSCRIBER bo 1 9 holding\n"
  })
}

test "a status is sorted by its names' bytes, and a capital letter makes another name" {
  with_broker(default_cap: 10, () => {
    sign_in("olga")
    for name in ["s9", "ann", "s10", "Ann"] { expect send("olga", "CAP t {name} 5\n") == "OK 0\n" }
    expect send("olga", "PUB T x\n") == "OK 1\n"
    lines = ["Ann", "ann", "s10", "s9"].map(name => "SUBSCRIBER {name} 0 5 holding\n")
    expect send("olga", "STATUS t\n") == "OK 0 0 4\n{lines.join("")}"
  })
}

test "an operator that drops its own subscription gets only the goodbye" {
  with_broker(default_cap: 10, () => {
    expect send_as_operator("olga", "SUB t me\n") == "OK 0\n"
    expect send("olga", "DROP t me\n") == "BYE dropped\n"
    expect send_as_operator("auditor", "STATUS t\n") == "OK 0 0 0\n"
  })
}

test "a dropped subscriber is disconnected, and its messages are released" {
  with_broker(() => {
    _ = send("ann", "SUB t ann\nPUB t a\n")
    expect send_as_operator("olga", "DROP t ann\nDROP t ann\nSTATUS t\n")
      == "OK\nERR unknown_subscriber\nOK 1 0 0\n"
    expect receive("ann") == "BYE dropped\n"
    expect send("ann-again", "SUB t ann\n") == "OK 1\n"
  })
}

test "only an operator may make an operator's requests" {
  with_broker(() => {
    request = each(
      "CAP t ann 0\n",
      "DROP t ann\n",
      "STATUS t\n",
      "PUBLISHERS\n",
      "FORGET shop\n",
      "REMOVE t\n",
    )
    _ = send("ann", "SUB t ann\nPUB t a\n")
    sign_in("olga")
    expect send("stranger", request) == "ERR not_operator\n"
    expect send("stranger", "AUTH wrong\n{request}") == "BYE bad_token\n"
    expect send("ann-again", "SUB t ann\n") == "OK 0\nMSG 1 a\n"
  })
}

test "a token goes nowhere, whether it's right or nearly so" {
  with_broker(() => {
    since = checkpoint()
    expect send("olga", "AUTH {token}\nCAP t ann 9\nPUB t saved-text\n") == "OK\nOK 0\nOK 1\n"
    for index, guess in [token[..15], "{token}0", "olga:{token}"] {
      expect send("stranger-{index}", "AUTH {guess}\n") == "BYE bad_token\n"
    }

    send_sigterm()
    expect count_writes_containing("saved-text") > 0
    expect count_writes_containing(token[..15]) == 0 and since.places_reached(token[..15]) == []
  })
}

test "with no operators set, nobody can sign in" {
  scenarios.run(
    main,
    settings: ["--listen", "127.0.0.1:8090", "--data", "data", "--default-cap", "1"],
    () => {
      expect send("a", "PUB t x\nAUTH {token}\n") == "OK 1\nBYE bad_token\n"
    },
  )
}

// ## Connections

test "a bad line closes the connection, and only the lines before it are run" {
  with_broker(() => {
    reply = write_bytes("a", "PUB t x\nPOST / HTTP/1.1\nPUB t y\n", 1s)
    expect reply.bytes() == "OK 1\nBYE bad_request\n" and reply.is_closed()
    expect send("b", "PUB t z\n") == "OK 2\n"
  })
}

test "a client that never reads its replies delays nobody, and is disconnected" {
  with_broker(() => {
    var caps = ""
    for index in 0..100 { caps.add("CAP wide {index.zero_pad(128)} 1\n") }
    _ = send_as_operator("deaf", "{caps}")

    // The replies would come to 3 MB, so it's held up before it reaches the publish.
    _ = write_bytes("deaf", "STATUS wide\n".repeat(200) + "PUB t never\n", 0s)
    wait(10s)
    expect send("ann", "SUB t ann\nPUB t a\n") == "OK 0\nOK 1\nMSG 1 a\n"
    wait(90s)
    expect write_bytes("deaf", "", 1s).is_closed()
    expect receive("ann") == "PING\n"
  })
}

test "a line that never ends is refused" {
  with_broker(() => {
    expect send("a", "PUB t {"x".repeat(70_000)}") == "BYE too_long\n"
  })
}

test "a client that goes on sending after a bad line still gets its replies" {
  with_broker(() => {
    reply = write_bytes("a", "PUB t x\nHELLO\n" + "PUB t y\n".repeat(30_000), 10s)
    expect reply.bytes() == "OK 1\nBYE bad_request\n" and reply.is_closed()
  })
}

test "an idle client is disconnected, but heartbeats keep a quiet subscriber attached" {
  with_broker(() => {
    _ = send("ann", "SUB t ann\n")
    _ = send("idle", "PUB other x\n")
    wait(6m + 30s)
    expect write_bytes("idle", "", 1s).is_closed()
    _ = send("publisher", "PUB t a\n")
    expect receive("ann") == "PING\n".repeat(6) + "MSG 1 a\n"
  })
}

test "a shutdown says goodbye, and exits cleanly" {
  with_broker(() => {
    expect send("a", "PUB t x\n") == "OK 1\n"
    since = checkpoint()
    send_sigterm()
    expect since.exit_codes() == [0]
    expect receive("a") == "BYE stopping\n"
  })
}
