// These tests run the real main while it crashes, or while its disk or its power fails.
import tasks
import server/scenarios {
  count_files_containing, power_loss, send_sigterm, set_disk_fault, start, wait, write_bytes,
}
import ./faults { send_with_faults }
import ./scenes { mend_disk, receive, send, send_as_operator, sign_in, with_broker }

with scenarios

test "what can't be saved is refused and never delivered, and the broker recovers" {
  with_broker(() => {
    _ = send("ann", "SUB t ann\n")
    set_disk_fault(:full)
    expect write_bytes("publisher", "PUB t lost\n", 1m).bytes() == "ERR full\n"
    mend_disk()
    expect send("publisher", "PUB t saved\n") == "OK 1\n"
    expect receive("ann") == "MSG 1 saved\n"
  })
}

// Left attached, it would carry on as the next subscriber of its name, past a gap with no skip.
test "a drop that may have been saved ends the subscriber's connection" {
  with_broker(() => {
    _ = send("ann", "SUB t ann\n")
    message = "x".repeat(60_000)
    for _ in 0..12 { _ = send("publisher", "PUB t {message}\n") }  // Ann isn't reading these.
    sign_in("olga")
    set_disk_fault(:error)
    expect write_bytes("olga", "DROP t ann\n", 10s).bytes() == "BYE unavailable\n"
    mend_disk()
    expect send_as_operator("olga-again", "CAP t ann 9\nPUB t x\n") == "OK 12\nOK 13\n"
    expect receive("ann").lines().last() == "BYE unavailable"
  })
}

test "a drop that's refused leaves the subscriber attached" {
  with_broker(() => {
    _ = send("ann", "SUB t ann\n")
    sign_in("olga")
    set_disk_fault(:full)
    expect write_bytes("olga", "DROP t ann\n", 1m).bytes() == "ERR full\n"
    mend_disk()
    expect send("publisher", "PUB t a\n") == "OK 1\n"
    expect receive("ann") == "MSG 1 a\n"
  })
}

// Each run has a different crash, power failure, full disk or failed sync inside `simulate`.
test "whatever fails, what was confirmed or delivered is kept, and nothing is skipped" {
  with_broker(() => {
    _ = send("ann", "SUB t ann\nPUB t first\nPUB t second\n")
    (published, seen) = simulate(
      () => tasks.all(
        () => send("publisher", "PUB t third\nPUB t fourth\n"),
        () => send("ann", "ACK 1\n"),
      )
    )

    wait(10s)
    expect send("late-publisher", "PUB other x\n") == "OK 1\n"
    power_loss()
    start([])

    resumed = send("ann-again", "SUB t ann\n")
    was_acknowledged = resumed.starts_with("OK 1\n")
    expect was_acknowledged or not seen.contains("OK 1\n")

    // A message that wasn't confirmed may be missing, but then its number goes to the next.
    var expected = if was_acknowledged { "OK 1\n" } else { "OK 0\nMSG 1 first\n" }, number = 2
    expected.add("MSG 2 second\n")
    for index, message in ["third", "fourth"] {
      reply = published.lines().get(index) else ""
      if not resumed.contains(message) {
        expect not reply.starts_with("OK")
        continue
      }

      number += 1
      expected.add("MSG {number} {message}\n")
      expect reply is "" | "BYE unavailable" or reply == "OK {number}"
    }

    expect resumed == expected
    for line in seen.lines() {
      if line.starts_with("MSG") { expect resumed.contains("{line}\n") }
    }
  })
}

test "whatever fails during a snapshot, it loses only the messages that were trimmed" {
  with_broker(() => {
    _ = send_as_operator("olga", "CAP t ann 9\nCAP t bo 9\nCAP t loose 1\n")
    _ = send("publisher", "PUB t acknowledged-by-all\nPUB t awaited-by-bo\n")
    _ = send("ann", "SUB t ann\n")
    expect send("bo", "SUB t bo\nACK 1\n").ends_with("OK 1\n")

    simulate(() => {
      _ = send("ann", "ACK 2\n")
      send_sigterm()
      start([])
    })

    // The acknowledgment may not have been saved, so ann repeats it.
    wait(10s)
    expect send("ann-again", "SUB t ann\nACK 2\n").ends_with("OK 2\n")
    send_sigterm()
    start([])
    expect count_files_containing("acknowledged-by-all") == 0
    expect count_files_containing("awaited-by-bo") > 0
    expect send("bo-again", "SUB t bo\n") == "OK 1\nMSG 2 awaited-by-bo\n"
  })
}

test "whatever fails, a subscriber that was told of its skip holds messages back afterward" {
  with_broker(() => {
    _ = send_as_operator("olga", "CAP t ann 2\nPUB t a\nPUB t b\nPUB t c\n")
    fate = send_with_faults("ann", "SUB t ann\n", "OK 0\nSKIP 1 3\n")
    expect send("publisher", "PUB t d\nPUB t e\n") == "OK 4\nOK 5\n"
    expect fate.allows(
      send("ann-again", "SUB t ann\n"),
      if_saved: "OK 0\nSKIP 1 3\nMSG 4 d\nMSG 5 e\n",
      if_lost: "OK 0\nSKIP 1 5\n",
    )
  })
}

test "whatever fails, a subscriber is cut loose only by a message that's saved" {
  with_broker(() => {
    _ = send_as_operator("olga", "CAP t ann 2\nPUB t a\nPUB t b\n")
    fate = send_with_faults("publisher", "PUB t c\n", "OK 3\n")
    expect fate.allows(
      send("ann", "SUB t ann\n"),
      if_saved: "OK 0\nSKIP 1 3\n",
      if_lost: "OK 0\nMSG 1 a\nMSG 2 b\n",
    )
  })
}

test "whatever fails, a higher cap that was confirmed holds messages back" {
  with_broker(() => {
    _ = send_as_operator("olga", "CAP t ann 2\nPUB t a\nPUB t b\n")
    fate = send_with_faults("olga", "CAP t ann 3\n", "OK 0\n")
    expect send("publisher", "PUB t c\n") == "OK 3\n"
    expect fate.allows(
      send("ann", "SUB t ann\n"),
      if_saved: "OK 0\nMSG 1 a\nMSG 2 b\nMSG 3 c\n",
      if_lost: "OK 0\nSKIP 1 3\n",
    )
  })
}

test "whatever fails, a lower cap releases messages only if it's saved" {
  with_broker(() => {
    _ = send_as_operator("olga", "CAP t ann 9\nPUB t a\nCAP t bo 9\nPUB t b\n")
    fate = send_with_faults("olga", "CAP t ann 1\n", "OK 0\n")
    expect fate.allows(
      send("auditor", "STATUS t\n"),
      if_saved: "OK 2 1 2\nSUBSCRIBER ann 0 1 loose\nSUBSCRIBER bo 1 9 holding\n",
      if_lost: "OK 2 2 2\nSUBSCRIBER ann 0 9 holding\nSUBSCRIBER bo 1 9 holding\n",
    )
    expect send("bo", "SUB t bo\n") == "OK 1\nMSG 2 b\n"
  })
}

test "whatever fails, a drop releases messages only if it's saved" {
  with_broker(() => {
    _ = send_as_operator("olga", "CAP t ann 9\nPUB t a\nCAP t bo 9\nPUB t b\n")
    fate = send_with_faults("olga", "DROP t ann\n", "OK\n")
    expect fate.allows(
      send("auditor", "STATUS t\n"),
      if_saved: "OK 2 1 1\nSUBSCRIBER bo 1 9 holding\n",
      if_lost: "OK 2 2 2\nSUBSCRIBER ann 0 9 holding\nSUBSCRIBER bo 1 9 holding\n",
    )
    expect send("bo", "SUB t bo\n") == "OK 1\nMSG 2 b\n"
  })
}

test "whatever fails, a topic that keeps nothing doesn't use a number again" {
  with_broker(() => {
    _ = send_as_operator("olga", "CAP t ann 9\nPUB t a\nPUB t b\n")
    _ = send_with_faults("olga", "DROP t ann\n", "OK\n")
    expect send("publisher", "PUB t c\n") == "OK 3\n"
  })
}
