// Helpers for the tests that run the real main on a simulated network, disk and clock.
import server/scenarios { set_disk_fault, wait, write_bytes }
import ./main

pub const token = "0123456789abcdef"

pub fn settings(default_cap: Int, options: [Text] = []) -> List<Text> {
  [
    "--listen",
    "127.0.0.1:8090",
    "--data",
    "data",
    "--default-cap",
    "{default_cap}",
    "OPERATORS=olga:{token}",
  ] + options
}

pub fn with_broker(default_cap: Int = 100, options: [Text] = [], scene: fn()) {
  scenarios.run(main.main, settings: settings(default_cap, options), scene)
}

// Sends text on the named connection, which stays open, and returns what arrives within a second.
pub fn send(connection: Str, text: Str) -> Text {
  write_bytes(connection, text, 1s).bytes().utf8_lossy()
}

pub fn receive(connection: Str) -> Text { send(connection, "") }

// Connects without making a request. The connection's wait for its first turn begins now.
pub fn connect(connection: Str) { _ = receive(connection) }

// Signs in and makes the requests, all in one write. Returns the replies to the requests.
pub fn send_as_operator(connection: Str, requests: Str) -> Text {
  replies = send(connection, "AUTH {token}\n{requests}")
  expect replies.starts_with("OK\n")
  replies.trim_prefix("OK\n")
}

pub fn sign_in(connection: Str) { expect send_as_operator(connection, "") == "" }

// Holds up a round on the disk, so that the requests that come next arrive for the same one. The
// connection that has waited longest goes first in it.
pub fn hold_up_a_round() {
  set_disk_fault(:slow(1s))
  _ = write_bytes("bystander", "PUB other x\n", 200ms)
}

// Ends the disk's fault, and gives the broker time to recover.
pub fn mend_disk() {
  set_disk_fault(:ok)
  wait(10s)
}
