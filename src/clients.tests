// A client for the tests that choose when to read. It uses the simulated network directly, since a
// scene's own connections read whenever they write.
import net
import tasks
import ./lines { Lines }

pub type Client { pub readonly connection: net.Conn, input: Lines = Lines(1 << 20) }

// Connects and sends the requests, without reading anything.
pub fn Client.new(requests: Str = "") -> Client {
  client = Client { connection: net.connect("127.0.0.1", 8090) }
  client.write(requests)
  client
}

pub fn Client.write(self, requests: Str) { expect Net.write(@connection, requests) is :sent }

// The next line, or none if the connection has ended or stays silent for that long.
pub fn Client.read_line(edit self, timeout: Duration) -> Text? {
  while not @input.is_ready() {
    var bytes = List<u8>()
    if tasks.limit_waits(timeout, () => Net.read(@connection, edit bytes, 64 << 10)) is not :ok(_) {
      return none
    }

    @input.add(bytes)
  }

  @take_line()
}

// Waits for at least one line, and returns all that have arrived.
pub fn Client.read_lines(edit self) -> List<Text> {
  var lines: List<Text> = [@read_line(3m) else panic("the connection ended, or fell silent")]
  while @input.is_ready() { lines.push(@take_line()) }
  lines
}

fn Client.take_line(edit self) -> Text {
  line = (@input.peek() else panic("no line is that long")).utf8_lossy()
  @input.advance()
  line
}
