// What the broker knows about one connection. Nothing here waits or touches a socket.
import ./broker { Reply }
import ./lines { Lines }
import ./protocol { Farewell, Request }

// A client that doesn't read its replies has no more requests taken once this many bytes wait.
const max_output_size = 256 << 10

// This keeps a round short, so that a busy client doesn't delay the others for long.
const max_requests_per_round = 512

pub type Session {
  input: Lines = Lines(protocol.max_line_size),
  has_input_ended: Bool = false,
  pub readonly output: List<u8> = [],
  has_said_goodbye: Bool = false,
}

pub fn Session.new() -> Session { Session {} }

// ## Requests

pub fn Session.receive(edit self, bytes: [u8]) { @input.add(bytes) }

pub fn Session.end_input(edit self) { @has_input_ended = true }

// No more is read while a request waits, which bounds the memory that input takes.
pub fn Session.wants_input(self) -> Bool { not @input.is_ready() }

pub fn Session.has_request(self) -> Bool {
  not @has_said_goodbye and @input.is_ready() and @output.size < max_output_size
}

// Takes the requests for one round. A bad line ends the session, since the client may be speaking
// another protocol, as a browser does when a web page posts to this port.
pub fn Session.take_requests(edit self) -> List<Request> {
  var requests = List<Request>()
  while @has_request() and requests.size < max_requests_per_round {
    requests.push(@peek_request() catch reason {
      // The line is left for the next round if there are earlier ones to answer first.
      if requests.is_empty() { @say_goodbye(reason) }
      break
    })

    @input.advance()
  }

  requests
}

fn Session.peek_request(self) -> Request {
  protocol.parse(@input.peek() else fail Farewell.too_long)
}

// ## Replies

pub fn Session.reply(edit self, reply: Reply) {
  match reply {
    :answered(:published(number)) => @say("OK {number}")
    :refused(_) | :looked_up(_) => panic("a message is never refused")
    :failed(failure) if failure.status == 507 => @say("ERR full")
    // The command may still be saved, so no reply would be true.
    :failed(_) => @say_goodbye(:unavailable)
  }
}

fn Session.say(edit self, line: Str) {
  if not @has_said_goodbye { @output.extend("{line}\n") }
}

pub fn Session.say_goodbye(edit self, reason: Farewell) {
  @say("BYE {reason.name}")
  @has_said_goodbye = true
}

pub fn Session.mark_sent(edit self) { @output = [] }

// Whether nothing more will be added to the output.
pub fn Session.is_over(self) -> Bool {
  @has_said_goodbye or (@has_input_ended and not @input.is_ready())
}
