// These tests run the real main while an operator removes topics.
import tasks
import server/scenarios {
  close, kill, power_loss, send_sigterm, set_disk_fault, start, write_bytes,
}
import ./faults { send_with_faults }
import ./scenes { mend_disk, receive, send, send_as_operator, settings, sign_in, with_broker }

with scenarios

const two_topics: List<Text> = ["--max-topics", "2"]

test "an operator clears away mistakes, and their places are used again" {
  with_broker(default_cap: 10, options: two_topics, () => {
    expect send("s", "SUB orders billing\n") == "OK 0\n"
    expect send("a", "PUB ordrs tea\nPUB audit x\nREMOVE ordrs\n")
      == "OK 1\nERR too_many_topics\nERR not_operator\n"
    sign_in("olga")
    expect send("olga", "REMOVE ordrs\nREMOVE ordrs\nREMOVE audit\n")
      == "OK\nERR unknown_topic\nERR unknown_topic\n"
    expect send("a", "PUB audit x\nPUB ordrs tea\n") == "OK 1\nERR too_many_topics\n"

    // A subscriber keeps its topic, whether it's attached, away or loose.
    expect send("a", "PUB orders tea\n") == "OK 1\n"
    expect receive("s") == "MSG 1 tea\n"
    expect send("olga", "REMOVE orders\n") == "ERR in_use\n"
    close("s")
    expect send("olga", "REMOVE orders\n") == "ERR in_use\n"
    expect send("olga", "STATUS orders\n") == "OK 1 1 1\nSUBSCRIBER billing 0 10 holding\n"
    expect send("olga", "CAP orders billing 0\n") == "OK 0\n"
    expect send("olga", "REMOVE orders\n") == "ERR in_use\n"
    expect send("olga", "DROP orders billing\nREMOVE orders\n") == "OK\nOK\n"

    // A removal outlasts a crash, and leaves serials alone.
    kill()
    start(settings(10, two_topics))
    sign_in("olga-again")
    expect send("olga-again", "REMOVE orders\n") == "ERR unknown_topic\n"
    expect send("b", "AS shop\nSEND 1 jobs a\nSEND 2 mail b\n")
      == "OK 0\nOK 1\nERR too_many_topics\n"
    expect send("olga-again", "REMOVE jobs\n") == "OK\n"
    expect send("b", "SEND 1 mail b\nSEND 2 mail b\n") == "ERR duplicate\nOK 1\n"

    // Past the limit, a removal only lowers the count by one.
    expect send("olga-again", "CAP extra ann 5\nREMOVE audit\nPUB news x\n")
      == "OK 0\nOK\nERR too_many_topics\n"
    expect send("olga-again", "REMOVE mail\nPUB news x\n") == "OK\nOK 1\n"
  })
}

test "a bad REMOVE closes the connection, whoever sends it" {
  with_broker(() => {
    if each(true, false) { sign_in("a") }
    reply = write_bytes("a", each("REMOVE\n", "REMOVE a/b\n", "REMOVE a b\n"), 1s)
    expect reply.bytes() == "BYE bad_request\n" and reply.is_closed()
  })
}

test "a removed name that's used again goes on from its last number, and takes a place" {
  with_broker(options: ["--max-topics", "1"], () => {
    sign_in("olga")
    expect send("olga", "PUB t a\nPUB t b\nREMOVE t\nSTATUS t\n") == "OK 1\nOK 2\nOK\nOK 2 0 0\n"

    // The first is recovered from the log, and the second from a snapshot.
    if each(true, false) { power_loss() } else { send_sigterm() }
    start([])
    sign_in("a")
    (requests, replies) = each(
      ("PUB t c\n", "OK 3\n"),
      ("AS shop\nSEND 1 t c\n", "OK 0\nOK 3\n"),
      ("SUB t ann\nPUB t c\n", "OK 2\nOK 3\nMSG 3 c\n"),
      ("CAP t ann 9\nPUB t c\nSUB t ann\n", "OK 2\nOK 3\nOK 2\nMSG 3 c\n"),
    )
    expect send("a", requests) == replies
    expect send("a", "PUB other x\n") == "ERR too_many_topics\n"
  })
}

test "with no free place, only an operator's CAP uses a removed name" {
  with_broker(options: ["--max-topics", "1"], () => {
    sign_in("olga")
    expect send("olga", "PUB t a\nREMOVE t\nPUB other x\n") == "OK 1\nOK\nOK 1\n"
    expect send("a", "AS shop\nPUB t b\nSEND 1 t b\nSUB t ann\n")
      == "OK 0\n" + "ERR too_many_topics\n".repeat(3)
    expect send("olga", "REMOVE t\nCAP t ann 9\nREMOVE other\nPUB other y\n")
      == "ERR unknown_topic\nOK 1\nOK\nERR too_many_topics\n"
  })
}

test "a removal that a full disk refuses frees no place" {
  with_broker(options: ["--max-topics", "1"], () => {
    expect send_as_operator("olga", "PUB t a\n") == "OK 1\n"
    set_disk_fault(:full)
    expect write_bytes("olga", "REMOVE t\n", 1m).bytes() == "ERR full\n"
    mend_disk()
    expect send("olga", "PUB new x\nREMOVE t\nPUB new x\n") == "ERR too_many_topics\nOK\nOK 1\n"
  })
}

test "a removal is refused at the limit on removed names, which may change at a restart" {
  with_broker(default_cap: 10_000, options: ["--max-removed", "1"], () => {
    sign_in("olga")
    expect send("olga", "PUB a x\nPUB b x\nCAP c ann 5\n") == "OK 1\nOK 1\nOK 0\n"
    expect send("olga", "REMOVE a\nREMOVE b\nREMOVE c\nREMOVE a\n")
      == "OK\nERR too_many_removed\nERR in_use\nERR unknown_topic\n"
    kill()
    start(settings(10_000, ["--max-removed", "2"]))
    sign_in("a")
    expect send("a", "REMOVE b\nPUB a x\nREMOVE a\n") == "OK\nOK 2\nOK\n"

    // It starts with more removed names than the limit allows, and they keep their numbers.
    if each(true, false) { kill() } else { send_sigterm() }
    start(settings(10_000, ["--max-removed", "0"]))
    sign_in("b")
    expect send("b", "REMOVE a\nPUB a x\nPUB b x\nREMOVE a\n")
      == "ERR unknown_topic\nOK 3\nOK 2\nERR too_many_removed\n"
  })
}

test "a restart keeps the counts of topics and of removed names, each under its own limit" {
  with_broker(default_cap: 10, options: ["--max-topics", "3", "--max-removed", "1"], () => {
    sign_in("olga")
    expect send("olga", "PUB a x\nPUB b x\nPUB c x\nREMOVE a\nPUB d x\n")
      == "OK 1\nOK 1\nOK 1\nOK\nOK 1\n"
    if each(true, false) { kill() } else { send_sigterm() }
    start([])
    sign_in("olga-again")
    expect send("olga-again", "PUB a x\nREMOVE b\nCAP a ann 5\nREMOVE b\nPUB e x\n")
      == "ERR too_many_topics\nERR too_many_removed\nOK 1\nOK\nERR too_many_topics\n"
  })
}

// ## Clients at the same time

test "a subscriber that races a removal keeps the topic, or begins it again" {
  with_broker(() => {
    sign_in("olga")
    expect send("publisher", "PUB t a\n") == "OK 1\n"
    (removal, attach) = simulate(
      only: [],
      () => tasks.all(() => send("olga", "REMOVE t\n"), () => send("ann", "SUB t ann\n")),
    )
    expect removal is "OK\n" | "ERR in_use\n" and attach == "OK 1\n"
    expect send("publisher", "PUB t b\n") == "OK 2\n"
    expect receive("ann") == "MSG 2 b\n"
  })
}

test "of operators that remove a topic at once, only one succeeds, and one place is freed" {
  with_broker(options: ["--max-topics", "1"], () => {
    expect send("publisher", "PUB t a\n") == "OK 1\n"
    for index in 0..3 { sign_in("olga-{index}") }
    replies = simulate(
      only: [],
      () => tasks.map_index(3, i => send("olga-{i}", "REMOVE t\nPUB new-{i} x\n")),
    ).join("")
    expect replies.count("OK\n") == 1 and replies.count("ERR unknown_topic\n") == 2
    expect replies.count("OK 1\n") == 1 and replies.count("ERR too_many_topics\n") == 2
  })
}

// ## Failures

test "whatever fails, a place is freed if that's confirmed, and the topic's numbers stay used" {
  with_broker(options: ["--max-topics", "2"], () => {
    _ = send_as_operator("olga", "PUB t a\nPUB t b\n")
    fate = send_with_faults("olga", "REMOVE t\n", "OK\n")
    expect fate.allows(
      send("publisher", "PUB new x\n"),
      if_saved: "OK 1\n",
      if_lost: "ERR too_many_topics\n",
    )
    expect send("auditor", "CAP t ann 9\nPUB t c\n") == "OK 2\nOK 3\n"
  })
}

test "whatever fails, a removed topic takes its place back only with a message that's saved" {
  with_broker(options: ["--max-topics", "2"], () => {
    _ = send_as_operator("olga", "PUB t a\nREMOVE t\n")
    fate = send_with_faults("olga", "PUB t b\n", "OK 2\n")
    expect fate.allows(
      send("auditor", "STATUS t\nPUB new x\n"),
      if_saved: "OK 2 0 0\nERR too_many_topics\n",
      if_lost: "OK 1 0 0\nOK 1\n",
    )
  })
}
