// Helpers for the tests that run the real main on a simulated network, disk and clock.
import server/scenarios { write_bytes }
import ./main

pub const token = "0123456789abcdef"

pub fn settings(default_cap: Int, options: [Text] = []) -> List<Text> {
  [
    "--listen",
    "127.0.0.1:8090",
    "--data",
    "data",
    "--default-cap",
    "{default_cap}",
    "OPERATORS=olga:{token}",
  ] + options
}

pub fn with_broker(default_cap: Int = 100, options: [Text] = [], scene: fn()) {
  scenarios.run(main.main, settings: settings(default_cap, options), scene)
}

// Sends text on the named connection, which stays open, and returns what arrives within a second.
pub fn send(connection: Str, text: Str) -> Text {
  write_bytes(connection, text, 1s).bytes().utf8_lossy()
}

pub fn receive(connection: Str) -> Text { send(connection, "") }
