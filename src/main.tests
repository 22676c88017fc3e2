// These tests run the real main on a simulated network, disk and clock.
import tasks
import server/scenarios {
  checkpoint, close, kill, power_loss, run_command, send_sigterm, start, wait, write_bytes,
}
import ./scenes {
  connect, hold_up_a_round, receive, send, send_as_operator, settings, sign_in, token, with_broker,
}

with scenarios

// ## Publishing

test "each topic numbers its own messages, and carries on after a restart" {
  with_broker(() => {
    expect send("a", "PUB orders x\nPUB orders y\r\nPUB mail z\n") == "OK 1\nOK 2\nOK 1\n"
    power_loss()
    start([])
    expect send("b", "PUB orders x\n") == "OK 3\n"
    send_sigterm()
    start([])
    expect send("c", "PUB orders x\n") == "OK 4\n"
  })
}

test "publishers that send at once each get a different number" {
  with_broker(() => {
    replies = simulate(only: [], () => tasks.map_index(3, i => send("client-{i}", "PUB t x\n")))
    expect replies.sorted() == ["OK 1\n", "OK 2\n", "OK 3\n"]
  })
}

// ## Subscribing

test "a subscriber gets its topic's messages as they're published" {
  with_broker(() => {
    expect send("ann", "SUB orders ann\n") == "OK 0\n"
    _ = send("publisher", "PUB orders tea  cups\nPUB mail hello\nPUB orders \n")
    expect receive("ann") == "MSG 1 tea  cups\nMSG 2 \n"
    expect send("ann", "ACK 2\nACK 1\nACK 3\n") == "OK 2\nOK 2\nERR past_the_end\n"
  })
}

test "a subscriber resumes from its cursor, after an hour away and a restart" {
  with_broker(() => {
    _ = send("ann", "SUB t ann\nPUB t a\nPUB t b\n")
    expect send("ann", "ACK 1\n") == "OK 1\n"
    close("ann")
    expect send("publisher", "PUB t c\n") == "OK 3\n"
    wait(1h, jumps: 4)

    // The first is recovered from the log, and the second from a snapshot.
    if each(true, false) { power_loss() } else { send_sigterm() }
    start([])
    expect send("ann", "SUB t ann\n") == "OK 1\nMSG 2 b\nMSG 3 c\n"
  })
}

test "a connection is one subscriber, and its replies come in order" {
  with_broker(() => {
    expect send("a", "PUB other x\nACK 0\nSUB t ann\nACK 0\nSUB t bo\nPUB other y\n")
      == "OK 1\nERR not_attached\nOK 0\nOK 0\nERR attached\nOK 2\n"
  })
}

test "of connections that attach at once by one name, only one stays" {
  with_broker(() => {
    replies = simulate(only: [], () => tasks.map_index(3, i => send("ann-{i}", "SUB t ann\n")))
    _ = send("publisher", "PUB t x\n")
    expect List.filled_by(3, i => replies[i] + receive("ann-{i}")).sorted()
      == ["OK 0\nBYE replaced\n", "OK 0\nBYE replaced\n", "OK 0\nMSG 1 x\n"]
  })
}

// While the disk holds up one round, both requests arrive for the next. The new connection has
// waited longer, so it goes first.
test "a replaced connection's last acknowledgment doesn't make its successor miss messages" {
  with_broker(() => {
    connect("new")
    _ = send("old", "SUB t ann\nPUB t a\nPUB t b\nPUB t c\n")
    hold_up_a_round()
    _ = write_bytes("old", "ACK 2\n", 0s)
    expect write_bytes("new", "SUB t ann\n", 10s).bytes() == "OK 0\nMSG 1 a\nMSG 2 b\nMSG 3 c\n"
    expect receive("old") == "BYE replaced\n"
  })
}

test "a dropped connection can't acknowledge for a new subscriber of its name" {
  with_broker(() => {
    sign_in("olga")
    _ = send("old", "SUB t ann\n")
    hold_up_a_round()
    _ = write_bytes("old", "ACK 1\n", 0s)
    expect write_bytes("olga", "DROP t ann\nCAP t ann 9\nPUB t a\n", 10s).bytes()
      == "OK\nOK 0\nOK 1\n"
    expect receive("old") == "BYE dropped\n"
    expect write_bytes("new", "SUB t ann\n", 10s).bytes() == "OK 0\nMSG 1 a\n"
  })
}

test "a subscriber that stops reading delays nobody, and misses nothing" {
  with_broker(() => {
    for reader in ["slow", "fast"] { _ = send(reader, "SUB t {reader}\n") }
    message = "x".repeat(60_000)
    var all_messages = ""
    for number in 1..=12 {
      expect send("publisher", "PUB t {message}\n") == "OK {number}\n"
      expect receive("fast") == "MSG {number} {message}\n"
      all_messages.add("MSG {number} {message}\n")
    }

    expect receive("slow") == all_messages
  })
}

// ## Lag caps

test "a subscriber that was away too long is told of the skip until it acknowledges past it" {
  with_broker(default_cap: 2, () => {
    _ = send("away", "SUB t ann\n")
    close("away")
    _ = send("publisher", "PUB t a\nPUB t b\nPUB t c\n")
    expect send("first", "SUB t ann\n") == "OK 0\nSKIP 1 3\n"
    _ = send("publisher", "PUB t d\n")
    expect receive("first") == "MSG 4 d\n"

    if each(true, false) { power_loss() } else { send_sigterm() }
    start([])
    expect send("late-publisher", "PUB t e\n") == "OK 5\n"
    expect send("second", "SUB t ann\n") == "OK 0\nSKIP 1 3\nMSG 4 d\nMSG 5 e\n"
    expect send("second", "ACK 4\n") == "OK 4\n"
    expect send("third", "SUB t ann\n") == "OK 4\nMSG 5 e\n"
  })
}

test "an attached subscriber that falls too far behind is told, and disconnected" {
  with_broker(default_cap: 2, () => {
    _ = send("ann", "SUB t ann\n")
    _ = send("publisher", "PUB t a\nPUB t b\n")
    expect receive("ann") == "MSG 1 a\nMSG 2 b\n"
    _ = send("publisher", "PUB t c\nPUB t d\n")
    reply = write_bytes("ann", "", 1s)
    expect reply.bytes() == "SKIP 3 4\nBYE cut_loose\n" and reply.is_closed()
  })
}

test "a slow reader that's cut loose gets whole messages, and then a skip from the next" {
  with_broker(default_cap: 12, () => {
    _ = send("slow", "SUB t ann\n")
    message = "x".repeat(60_000)
    for number in 1..=13 {
      expect send("publisher", "PUB t {message}\n") == "OK {number}\n"
    }

    received = receive("slow")
    count = received.count("MSG")
    expect 0 < count < 12
    var expected = ""
    for number in 1..=count { expected.add("MSG {number} {message}\n") }
    expect received == "{expected}SKIP {count + 1} 13\nBYE cut_loose\n"
  })
}

test "messages that a subscriber acknowledges before they're sent aren't a skip" {
  with_broker(() => {
    _ = send("ann", "SUB t ann\n")
    expect send("ann", "PUB t a\nPUB t b\nACK 1\n") == "OK 1\nOK 2\nOK 1\nMSG 2 b\n"
  })
}

test "a subscriber keeps the cap that it began with when the default changes" {
  with_broker(default_cap: 2, () => {
    expect send("first", "SUB t ann\n") == "OK 0\n"
    close("first")
    if each(true, false) { kill() } else { send_sigterm() }
    start(settings(5))
    for name in ["ann", "bo"] {
      expect send(name, "SUB t {name}\n") == "OK 0\n"
      close(name)
    }

    expect send("publisher", "PUB t x\n".repeat(3)) == "OK 1\nOK 2\nOK 3\n"
    expect send_as_operator("olga", "STATUS t\n")
      == "OK 3 3 2\nSUBSCRIBER ann 0 2 loose\nSUBSCRIBER bo 0 5 holding\n"
  })
}

// ## Connections

test "a bad line closes the connection, and only the lines before it are run" {
  with_broker(() => {
    reply = write_bytes("a", "PUB t x\nPOST / HTTP/1.1\nPUB t y\n", 1s)
    expect reply.bytes() == "OK 1\nBYE bad_request\n" and reply.is_closed()
    expect send("b", "PUB t z\n") == "OK 2\n"
  })
}

test "a client that never reads its replies delays nobody, and is disconnected" {
  with_broker(() => {
    var caps = ""
    for index in 0..100 { caps.add("CAP wide {index.zero_pad(128)} 1\n") }
    _ = send_as_operator("deaf", "{caps}")

    // The replies would come to 3 MB, so it's held up before it reaches the publish.
    _ = write_bytes("deaf", "STATUS wide\n".repeat(200) + "PUB t never\n", 0s)
    wait(10s)
    expect send("ann", "SUB t ann\nPUB t a\n") == "OK 0\nOK 1\nMSG 1 a\n"
    wait(90s)
    expect write_bytes("deaf", "", 1s).is_closed()
    expect receive("ann") == "PING\n"
  })
}

test "a line that never ends is refused" {
  with_broker(() => {
    expect send("a", "PUB t {"x".repeat(70_000)}") == "BYE too_long\n"
  })
}

test "a client that goes on sending after a bad line still gets its replies" {
  with_broker(() => {
    reply = write_bytes("a", "PUB t x\nHELLO\n" + "PUB t y\n".repeat(30_000), 10s)
    expect reply.bytes() == "OK 1\nBYE bad_request\n" and reply.is_closed()
  })
}

test "an idle client is disconnected, but heartbeats keep a quiet subscriber attached" {
  with_broker(() => {
    _ = send("ann", "SUB t ann\n")
    _ = send("idle", "PUB other x\n")
    wait(6m + 30s)
    expect write_bytes("idle", "", 1s).is_closed()
    _ = send("publisher", "PUB t a\n")
    expect receive("ann") == "PING\n".repeat(6) + "MSG 1 a\n"
  })
}

// ## Starting and stopping

test "a bad limit ends the program" {
  option = each(
    "--max-topics -1",
    "--max-topics many",
    "--max-topics 1.5",
    "--max-removed -1",
    "--max-removed many",
    "--max-connections 0",
    "--max-connections 1001",
  )
  scenarios.run(main, autostart: false, () => {
    result = run_command("--listen 127.0.0.1:8090 --data data --default-cap 1 {option}")
    expect result.exit_code == 2 and result.stderr.contains(option.cut(' ').0)
  })
}

test "with no operators set, nobody can sign in" {
  scenarios.run(
    main,
    settings: ["--listen", "127.0.0.1:8090", "--data", "data", "--default-cap", "1"],
    () => {
      expect send("a", "PUB t x\nAUTH {token}\n") == "OK 1\nBYE bad_token\n"
    },
  )
}

test "a shutdown says goodbye, and exits cleanly" {
  with_broker(() => {
    expect send("a", "PUB t x\n") == "OK 1\n"
    since = checkpoint()
    send_sigterm()
    expect since.exit_codes() == [0]
    expect receive("a") == "BYE stopping\n"
  })
}
