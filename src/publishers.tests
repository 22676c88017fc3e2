// These tests run the real main with publishers that have names.
import sim
import tasks
import server/scenarios { kill, power_loss, send_sigterm, set_disk_fault, start, wait, write_bytes }
import ./faults { send_with_faults }
import ./scenes {
  connect, hold_up_a_round, mend_disk, receive, send, send_as_operator, settings, sign_in,
  with_broker,
}

with scenarios

// ## Names

test "a connection has one publisher's name, which is apart from subscribers' names" {
  with_broker(() => {
    expect send("a", "SUB t shop\n") == "OK 0\n"
    expect send("b", "AS shop\nAS till\nAS shop\nSUB t till\n")
      == "OK 0\nERR named\nERR named\nOK 0\n"
    expect send("a", "AS till\nPUB t x\n") == "OK 0\nOK 1\nMSG 1 x\n"
    expect receive("b") == "MSG 1 x\n"
  })
}

test "of connections that take one name at once, only one stays" {
  with_broker(() => {
    replies = simulate(only: [], () => tasks.map_index(3, i => send("shop-{i}", "AS shop\n")))
    expect List.filled_by(3, i => replies[i] + receive("shop-{i}")).sorted()
      == ["OK 0\n", "OK 0\nBYE replaced\n", "OK 0\nBYE replaced\n"]
  })
}

test "a connection that's refused a name replaces nobody, and may ask again" {
  with_broker(() => {
    expect send("old", "AS shop\n") == "OK 0\n"
    set_disk_fault(:full)
    expect write_bytes("new", "AS shop\n", 1m).bytes() == "ERR full\n"
    mend_disk()
    expect send("old", "PUB t x\n") == "OK 1\n"
    expect send("new", "AS shop\n") == "OK 0\n"
    expect receive("old") == "BYE replaced\n"
  })
}

// ## Serials

test "a publisher's messages are taken once and in order, through a kill, until it's forgotten" {
  with_broker(default_cap: 10, options: ["--max-topics", "2"], () => {
    expect send("s", "SUB orders billing\n") == "OK 0\n"
    for (request, reply) in [
      ("SEND 1 orders tea", "ERR not_named"),
      ("AS shop", "OK 0"),
      ("AS till", "ERR named"),
      ("SEND 1 orders tea", "OK 1"),
      ("PUB orders milk", "OK 2"),
      ("SEND 1 job-1 other", "ERR duplicate"),
      ("SEND 3 job-1 jam", "ERR out_of_order"),
      ("SEND 2 audit sold two", "OK 1"),
    ] {
      expect send("a", "{request}\n") == "{reply}\n"
    }

    expect receive("s") == "MSG 1 tea\nMSG 2 milk\n"

    expect send("a", "SEND 3 job-1 a\nSEND 4 orders jam\nSEND 3 orders bun\nSEND 4 orders jam\n")
      == "ERR too_many_topics\nERR out_of_order\nOK 3\nOK 4\n"
    expect receive("s") == "MSG 3 bun\nMSG 4 jam\n"
    expect send("s", "ACK 4\n") == "OK 4\n"

    kill()
    start(settings(10, ["--max-topics", "5"]))
    expect send("b", "AS shop\nSEND 4 orders jam\nSEND 5 job-1 a\n")
      == "OK 4\nERR duplicate\nOK 1\n"
    expect send("c", "AS shop\n") == "OK 5\n"
    expect receive("b") == "BYE replaced\n"

    expect send("d", "AS billing\nPUBLISHERS\n") == "OK 0\nERR not_operator\n"
    expect send_as_operator("olga", "PUBLISHERS\n")
      == "OK 2\nPUBLISHER billing 0\nPUBLISHER shop 5\n"
    expect send("olga", "FORGET shop\nFORGET shop\n") == "OK\nERR unknown_publisher\n"
    expect receive("c") == "BYE dropped\n"
    send_sigterm()
    start([])
    expect send("e", "AS shop\nSEND 1 orders new\n") == "OK 0\nOK 5\n"
  })
}

test "a serial outlasts a restart, even on a topic that keeps nothing" {
  with_broker(() => {
    expect send("a", "AS shop\nSEND 0 t x\nSEND 9223372036854775807 t x\nSEND 1 t x\n")
      == "OK 0\nERR duplicate\nERR out_of_order\nOK 1\n"
    if each(true, false) { power_loss() } else { send_sigterm() }
    start([])
    expect send("b", "AS shop\nSEND 1 t x\nSEND 2 t x\n") == "OK 1\nERR duplicate\nOK 2\n"
  })
}

test "a full disk is reported whatever the serial, and uses none up" {
  with_broker(() => {
    expect send("a", "AS shop\nSEND 1 t x\n") == "OK 0\nOK 1\n"
    set_disk_fault(:full)
    expect write_bytes("a", "SEND {each(1, 2, 3)} t x\n", 1m).bytes() == "ERR full\n"
    mend_disk()
    expect send("a", "SEND 3 t x\nSEND 2 t x\n") == "ERR out_of_order\nOK 2\n"
  })
}

test "a SEND has the limits of a PUB, and a bad line ends a connection with or without a name" {
  with_broker(() => {
    longest = "{"t".repeat(128)} {"m".repeat(65_536)}"
    expect send("a", "AS shop\nSEND 1 {longest}\n") == "OK 0\nOK 1\n"
    expect send("a", "SEND 2 {longest}m\n") == "BYE too_long\n"
    for line in ["SEND x t m", "SEND -1 t m", "SEND 1 t", "AS a/b"] {
      expect send("unnamed {line}", "{line}\n") == "BYE bad_request\n"
      expect send("named {line}", "AS shop\n{line}\n") == "OK 1\nBYE bad_request\n"
    }
  })
}

// ## Taking a name over

test "a message that comes just before its name is taken is counted" {
  with_broker(() => {
    _ = send("old", "AS shop\n")
    _ = send("new", "PUB other x\n")
    hold_up_a_round()
    _ = write_bytes("old", "SEND 1 t old\n", 0s)
    expect write_bytes("new", "AS shop\n", 10s).bytes() == "OK 1\n"
    expect receive("old") == "OK 1\nBYE replaced\n"
  })
}

test "a SEND or an ACK that comes just after its publisher's name is taken never takes effect" {
  with_broker(() => {
    connect("new")
    _ = send("old", "AS shop\nSUB t ann\nPUB t first\n")
    hold_up_a_round()
    _ = write_bytes("old", each("SEND 1 t old\n", "ACK 1\n"), 0s)
    expect write_bytes("new", "AS shop\n", 10s).bytes() == "OK 0\n"
    set_disk_fault(:ok)
    expect receive("old") == "BYE replaced\n"
    expect send("new", "SEND 1 t new\nSUB t ann\n") == "OK 2\nOK 0\nMSG 1 first\nMSG 2 new\n"
  })
}

// The lines that send these serials to the topic t, each as its own message.
fn sends(first: Int, last: Int) -> Text {
  var lines = ""
  for serial in first..=last { lines.add("SEND {serial} t {serial}\n") }
  lines
}

test "a stream takes turns with other publishers, and ends where its successor is told" {
  with_broker(() => {
    for connection in ["old", "quiet", "new"] { connect(connection) }
    _ = send("old", "AS shop\n")
    _ = send("quiet", "PUB other x\n")
    set_disk_fault(:slow(1s))
    _ = write_bytes("old", sends(1, 3_000), 0s)
    wait(200ms)
    expect write_bytes("quiet", "PUB t y\n", 20s).bytes() == "OK 513\n"
    expect write_bytes("new", "AS shop\n", 20s).bytes() == "OK 1535\n"
    set_disk_fault(:ok)
    expect receive("old").ends_with("OK 1536\nBYE replaced\n")
    expect send("new", sends(1_536, 1_536)) == "OK 1537\n"
    wait(10s)
    expect send_as_operator("olga", "STATUS t\n") == "OK 1537 0 0\n"
  })
}

// ## Operators

test "a forgotten connection can't send for the next publisher of its name" {
  with_broker(() => {
    sign_in("olga")
    _ = send("old", "AS shop\n")
    hold_up_a_round()
    _ = write_bytes("old", "SEND 1 t old\n", 0s)
    expect write_bytes("olga", "FORGET shop\nAS shop\nSEND 1 t new\n", 10s).bytes() == "OK\nOK 0\n"
    expect write_bytes("olga", "", 10s).bytes() == "OK 1\n"
    expect receive("old") == "BYE dropped\n"
  })
}

test "an operator that forgets its own name is answered, and its messages stay" {
  with_broker(() => {
    expect send_as_operator("olga", "CAP t ann 9\nAS shop\nSEND 1 t a\nFORGET shop\nPUB t b\n")
      == "OK 0\nOK 0\nOK 1\nOK\nBYE dropped\n"
    expect send("ann", "SUB t ann\n") == "OK 0\nMSG 1 a\n"
  })
}

test "a FORGET or an AS ends the name's connection if it may have been saved, but not if refused" {
  with_broker(() => {
    _ = send("shop", "AS shop\n")
    sign_in("olga")
    is_refused = each(true, false)
    set_disk_fault(if is_refused { :full } else { :error })
    expect write_bytes("olga", each("FORGET shop\n", "AS shop\n"), 10s).bytes()
      == if is_refused { "ERR full\n" } else { "BYE unavailable\n" }
    mend_disk()
    expect send("shop", if is_refused { "SEND 1 t a\n" } else { "" })
      == if is_refused { "OK 1\n" } else { "BYE unavailable\n" }
  })
}

test "a flood of PUBLISHERS doesn't hold up a status" {
  with_broker(() => {
    names = List.filled_by(20, index => "flood-{index}")
    for name in names + ["olga"] { sign_in(name) }
    hold_up_a_round()
    for name in names { _ = write_bytes(name, "PUBLISHERS\n".repeat(100), 0s) }
    expect write_bytes("olga", "STATUS t\n", 2s).bytes() == "OK 0 0 0\n"
  })
}

// ## Failures

test "whatever fails, a message and its serial are saved together or not at all" {
  with_broker(() => {
    _ = send("shop", "AS shop\nSEND 1 t a\n")
    fate = send_with_faults("shop", "SEND 2 t b\n", "OK 2\n")
    expect fate.allows(
      send("auditor", "STATUS t\nPUBLISHERS\n"),
      if_saved: "OK 2 0 0\nOK 1\nPUBLISHER shop 2\n",
      if_lost: "OK 1 0 0\nOK 1\nPUBLISHER shop 1\n",
    )
  })
}

test "whatever fails, a name is added or forgotten if that's confirmed, and not if it's refused" {
  with_broker(() => {
    _ = send("shop", "AS shop\nSEND 1 t a\n")
    sign_in("olga")
    (request, confirmation, if_saved) = each(
      ("AS till\n", "OK 0\n", "OK 2\nPUBLISHER shop 1\nPUBLISHER till 0\n"),
      ("FORGET shop\n", "OK\n", "OK 0\n"),
    )
    fate = send_with_faults("olga", request, confirmation)
    expect fate.allows(send("auditor", "PUBLISHERS\n"), if_saved, "OK 1\nPUBLISHER shop 1\n")
  })
}

// Takes the name, and sends from the serial after the one that it's told up to `last`. Returns the
// highest serial that the broker confirmed.
fn resume(connection: Str, last: Int) -> Int {
  greeting = write_bytes(connection, "AS shop\n", 1s)
  received = greeting.bytes().utf8_lossy()
  ["OK", told, ..] = received.words().list() else return 0
  var confirmed = told.to_int() else panic("the broker wrote a number here")
  if greeting.is_closed() { return confirmed }

  var has_failed = false
  for line in send(connection, sends(confirmed + 1, last)).lines() {
    if line.starts_with("OK") {
      confirmed += 1
      expect line == "OK {confirmed}" and not has_failed
    } else {
      expect line is "ERR full" | "BYE replaced" | "BYE unavailable" | "BYE stopping"
        or (has_failed and line == "ERR out_of_order")
      has_failed = true
    }
  }

  confirmed
}

// Each run has a different crash, power failure, full disk or failed sync inside `simulate`.
test "whatever fails, a publisher that resumes has each message published once and in order" {
  set_time_limit(120s)
  with_broker(() => {
    _ = send_as_operator("olga", "CAP t ann 99\n")
    confirmed = simulate(() => {
      rivals = tasks.map_index(2, index => {
        wait(Sim.below(3) * 60ms)
        resume("rival-{index}", 2 + index)
      })

      send_sigterm()
      start([])
      rivals + [resume("successor", 5)]
    })

    wait(10s)
    expect send("late-publisher", "PUB other x\n") == "OK 1\n"
    power_loss()
    start([])
    ["OK", told] = send("auditor", "AS shop\n").words().list() else panic("nothing fails now")
    expect told.to_int() is some(saved) and confirmed.all(serial => serial <= saved)
    expect resume("last", 6) == 6
    expect send("ann", "SUB t ann\n")
      == "OK 0\nMSG 1 1\nMSG 2 2\nMSG 3 3\nMSG 4 4\nMSG 5 5\nMSG 6 6\n"
  })
}
