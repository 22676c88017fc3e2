// One loop serves every connection. In each round it takes the requests that have arrived, runs
// them together, so that they share one wait for the disk, and queues what's to be sent.
import conns { Conns }
import net
import tasks
import server/state_machine
import ./broker { Call, Engine }
import ./session { Session }

const limits = conns.Limits {
  max_unsent_bytes: 128 << 10,
  max_connections: 1_000,
  idle_timeout: 5m,
  write_timeout: 60s,
}

// How long a shutdown waits for clients to read what they have been sent.
const shutdown_timeout = 4s

type SessionId = Int

type Server {
  sockets: Conns<SessionId> = Conns<SessionId>.new(limits),
  sessions: Map<SessionId, Session> = Map(),
  next_id: SessionId = 0,
}

// Serves clients until this task is canceled.
pub fn serve(listening: net.ConnId) {
  var server = Server {}
  while not tasks.is_canceled() {
    timeout = if server.has_work() { 0s } else { forever }
    tasks.limit_waits(timeout, () => server.sockets.wait_and_accept([listening]))
    server.handle_events()

    // A round isn't cut short, or its clients wouldn't learn what became of their requests.
    tasks.uncanceled(forever, () => server.run_requests())
    server.flush()
  }

  Net.close(listening)
  tasks.uncanceled(shutdown_timeout, () => server.shut_down())
}

fn Server.has_work(self) -> Bool { @sessions.any((_, session) => session.has_request()) }

fn Server.handle_events(edit self) {
  while @sockets.next() is some(event) {
    match take event {
      :accepted(socket, _) => {
        if @sockets.add(@next_id, socket) { @sessions[@next_id] = Session() }
        @next_id += 1
      }
      :data(id, bytes) => @sessions[id].receive(bytes)
      :read_closed(id) => @sessions[id].end_input()
      :writable(_) => {}  // `flush` tries again in every round.
      :closed(id, _) => @sessions.swap_remove(id)
    }
  }
}

fn Server.run_requests(edit self) {
  var askers = List<SessionId>(), calls = List<Call>()
  for id, edit session in @sessions {
    for request in take session.take_requests() {
      askers.push(id)
      calls.push(match take request {
        :publish(topic, message) => :execute(:publish(topic, message))
      })
    }
  }

  if calls.is_empty() { return }
  for index, reply in state_machine.call_all(Engine, calls) {
    @sessions[askers[index]].reply(reply)
  }
}

// Hands each session's output to its socket, if that has room.
fn Server.flush(edit self) {
  for id, edit session in @sessions {
    if not session.output.is_empty() and @sockets.send(id, session.output) is not :full {
      session.mark_sent()
    }

    if session.is_over() and session.output.is_empty() {
      @sockets.close(id)
    } else {
      @sockets.pause(id, not session.wants_input())
    }
  }
}

fn Server.shut_down(edit self) {
  for _, edit session in @sessions { session.say_goodbye(:stopping) }
  while not @sessions.is_empty() and not tasks.is_canceled() {
    @flush()
    @sockets.wait()
    @handle_events()
  }
}
