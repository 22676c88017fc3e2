// These tests run the real main while operators sign in and look after subscribers.
import server/scenarios { checkpoint, count_writes_containing, send_sigterm }
import ./scenes { receive, send, send_as_operator, sign_in, token, with_broker }

with scenarios

test "an operator gives each subscriber its own cap, even before it first attaches" {
  with_broker(default_cap: 0, () => {
    expect send_as_operator("olga", "CAP t ann 1\nCAP t bo 3\n") == "OK 0\nOK 0\n"
    _ = send("publisher", "PUB t a\nPUB t b\n")
    expect send("bo", "SUB t bo\n") == "OK 0\nMSG 1 a\nMSG 2 b\n"
    expect send("bo", "ACK 1\n") == "OK 1\n"
    expect send("ann", "SUB t ann\n") == "OK 0\nSKIP 1 1\nMSG 2 b\n"
  })
}

test "a status shows what's kept, and who holds it back" {
  with_broker(() => {
    expect send_as_operator("olga", "STATUS t\n") == "OK 0 0 0\n"
    _ = send("olga", "CAP t bo 9\nCAP t ann 1\nPUB t a\nPUB t b\nPUB t c\nSUB t bo\nACK 1\n")
    expect send("olga", "STATUS t\n")
      == "OK 3 2 2\nSUBSCRIBER ann 0 1 loose\nSUBSCRIBER bo 1 9 holding\n"
  })
}

test "a status is sorted by its names' bytes, and a capital letter makes another name" {
  with_broker(default_cap: 10, () => {
    sign_in("olga")
    for name in ["s9", "ann", "s10", "Ann"] { expect send("olga", "CAP t {name} 5\n") == "OK 0\n" }
    expect send("olga", "PUB T x\n") == "OK 1\n"
    lines = ["Ann", "ann", "s10", "s9"].map(name => "SUBSCRIBER {name} 0 5 holding\n")
    expect send("olga", "STATUS t\n") == "OK 0 0 4\n{lines.join("")}"
  })
}

test "an operator that drops its own subscription gets only the goodbye" {
  with_broker(default_cap: 10, () => {
    expect send_as_operator("olga", "SUB t me\n") == "OK 0\n"
    expect send("olga", "DROP t me\n") == "BYE dropped\n"
    expect send_as_operator("auditor", "STATUS t\n") == "OK 0 0 0\n"
  })
}

test "a dropped subscriber is disconnected, and its messages are released" {
  with_broker(() => {
    _ = send("ann", "SUB t ann\nPUB t a\n")
    expect send_as_operator("olga", "DROP t ann\nDROP t ann\nSTATUS t\n")
      == "OK\nERR unknown_subscriber\nOK 1 0 0\n"
    expect receive("ann") == "BYE dropped\n"
    expect send("ann-again", "SUB t ann\n") == "OK 1\n"
  })
}

test "only an operator may make an operator's requests" {
  with_broker(() => {
    request = each(
      "CAP t ann 0\n",
      "DROP t ann\n",
      "STATUS t\n",
      "PUBLISHERS\n",
      "FORGET shop\n",
      "REMOVE t\n",
    )
    _ = send("ann", "SUB t ann\nPUB t a\n")
    sign_in("olga")
    expect send("stranger", request) == "ERR not_operator\n"
    expect send("stranger", "AUTH wrong\n{request}") == "BYE bad_token\n"
    expect send("ann-again", "SUB t ann\n") == "OK 0\nMSG 1 a\n"
  })
}

test "a token goes nowhere, whether it's right or nearly so" {
  with_broker(() => {
    since = checkpoint()
    expect send("olga", "AUTH {token}\nCAP t ann 9\nPUB t saved-text\n") == "OK\nOK 0\nOK 1\n"
    for index, guess in [token[..15], "{token}0", "olga:{token}"] {
      expect send("stranger-{index}", "AUTH {guess}\n") == "BYE bad_token\n"
    }

    send_sigterm()
    expect count_writes_containing("saved-text") > 0
    expect count_writes_containing(token[..15]) == 0 and since.places_reached(token[..15]) == []
  })
}
