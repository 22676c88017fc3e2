// Helpers for the tests that make one request while something fails.
import server/scenarios { power_loss, send_sigterm, start, wait }
import ./scenes { send, sign_in }

// What a client can tell from its reply.
pub type Fate = saved | refused | unknown

// Makes one request while something fails, in half of the runs with a snapshot after it. Then the
// power fails, so that what follows sees only what's on the disk.
pub fn send_with_faults(connection: Str, request: Str, confirmation: Str) -> Fate {
  takes_snapshot = each(false, true)
  reply = simulate(() => {
    received = send(connection, request)
    if takes_snapshot {
      send_sigterm()
      start([])
    }

    received
  })

  wait(10s)
  expect send("late-publisher", "PUB other x\n") == "OK 1\n"
  power_loss()
  start([])
  sign_in("auditor")

  // Some runs stop the broker with SIGTERM, before or after it has answered.
  answer = reply.trim_suffix("BYE stopping\n")
  if answer == "ERR full\n" { return :refused }
  if answer is "" | "BYE unavailable\n" { return :unknown }
  expect answer == confirmation
  :saved
}

// A request with no reply may have gone either way, but never halfway.
pub fn Fate.allows(self, found: Str, if_saved: Str, if_lost: Str) -> Bool {
  match self {
    :saved => found == if_saved
    :refused => found == if_lost
    :unknown => found == if_saved or found == if_lost
  }
}
