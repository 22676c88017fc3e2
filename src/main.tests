// These tests run the real main on a simulated network, disk and clock.
import tasks
import server/scenarios { checkpoint, power_loss, send_sigterm, start, write_bytes }

with scenarios

fn with_broker(scene: fn()) {
  scenarios.run(main, settings: ["--listen", "127.0.0.1:8090", "--data", "data"], scene)
}

// Sends text on the named connection, which stays open, and returns what arrives within a second.
fn send(connection: Str, text: Str) -> Text {
  write_bytes(connection, text, 1s).bytes().utf8_lossy()
}

fn receive(connection: Str) -> Text { send(connection, "") }

// ## Publishing

test "each topic numbers its own messages, and carries on after a restart" {
  with_broker(() => {
    expect send("a", "PUB orders x\nPUB orders y\r\nPUB mail z\n") == "OK 1\nOK 2\nOK 1\n"
    power_loss()
    start([])
    expect send("b", "PUB orders x\n") == "OK 3\n"
    send_sigterm()
    start([])
    expect send("c", "PUB orders x\n") == "OK 4\n"
  })
}

test "publishers that send at once each get a different number" {
  with_broker(() => {
    replies = simulate(only: [], () => tasks.map_index(3, i => send("client-{i}", "PUB t x\n")))
    expect replies.sorted() == ["OK 1\n", "OK 2\n", "OK 3\n"]
  })
}

// ## Connections

test "a bad line closes the connection, and only the lines before it are run" {
  with_broker(() => {
    reply = write_bytes("a", "PUB t x\nPOST / HTTP/1.1\nPUB t y\n", 1s)
    expect reply.bytes() == "OK 1\nBYE bad_request\n" and reply.is_closed()
    expect send("b", "PUB t z\n") == "OK 2\n"
  })
}

test "a line that never ends is refused" {
  with_broker(() => {
    expect send("a", "PUB t {"x".repeat(70_000)}") == "BYE too_long\n"
  })
}

test "a shutdown says goodbye, and exits cleanly" {
  with_broker(() => {
    expect send("a", "PUB t x\n") == "OK 1\n"
    since = checkpoint()
    send_sigterm()
    expect since.exit_codes() == [0]
    expect receive("a") == "BYE stopping\n"
  })
}
