// One loop serves every connection. In each round it takes the requests that have arrived, runs
// them together, so that they share one wait for the disk, and then gives each subscriber its next
// batch of messages.
import conns { Conns }
import net
import tasks
import ./broker { Call, Query, Reply }
import ./dismissal { Role }
import ./name { Name }
import ./pace { Brake }
import ./protocol { Farewell }
import ./round { Round, has_no_stale_acknowledgment, notes_detaches, notes_publishes }
import ./session { Policy, Session }

fn socket_limits(max_connections: Size) -> conns.Limits {
  conns.Limits {
    max_unsent_bytes: 256 << 10,
    max_connections,
    idle_timeout: 5m,
    write_timeout: forever,  // `reset_stalled_if_due` takes its place.
  }
}

// A subscriber on a quiet topic would otherwise reach the idle timeout.
const heartbeat_interval = 1m

// How long a connection keeps its place before its first request or after its goodbye, when all of
// them are taken.
const unused_timeout = 2s

// How long a client may show no progress while output waits for it. Its system reports what it has
// read only in large steps, so a subscriber's requests count as progress too.
const stall_timeout = 1m
const stall_check_interval = 5s

// How long a shutdown waits for clients to read what they have been sent.
const shutdown_timeout = 4s

type SessionId = Int

type Server {
  policy: Policy,
  max_connections: Size,
  sockets: Conns<SessionId>,
  sessions: Map<SessionId, Session> = Map(),  // one for each socket, even while it's closing
  next_id: SessionId = 0,
  last_round: Round = Round(0),
  next_heartbeat: MonotonicTime,
  stalls: Map<SessionId, Stall> = Map(),
  next_stall_check: MonotonicTime,
}
  // No two connections are attached as one subscriber, so they can't both be sent its messages.
  claim every one_id, one in @sessions {
    every other_id, other in @sessions {
      one_id == other_id or one.attached_as() is none or one.attached_as() != other.attached_as()
    }
  }

  // Nor do two have one publisher's name.
  claim every one_id, one in @sessions {
    every other_id, other in @sessions {
      every publisher: Name {
        one_id == other_id or not one.is_named(publisher) or not other.is_named(publisher)
      }
    }
  }

// Serves clients until this task is canceled.
pub fn serve(listening: net.ConnId, policy: Policy, max_connections: Size) {
  var server = Server {
    policy,
    max_connections,
    sockets: Conns<SessionId>.new(socket_limits(max_connections)),
    next_heartbeat: Clock.monotonic() + heartbeat_interval,
    next_stall_check: Clock.monotonic(),
  }

  while not tasks.is_canceled() {
    timeout = if server.has_work() { 0s } else { server.next_deadline() - Clock.monotonic() }
    tasks.limit_waits(timeout, () => server.sockets.wait_and_accept([listening]))
    id_before = server.next_id
    server.handle_events()
    if server.next_id > id_before or server.is_full() { server.admit_waiting(listening) }
    server.reset_stalled_if_due()

    // A round isn't cut short, or its clients wouldn't learn what became of their requests.
    tasks.uncanceled(forever, () => {
      server.run_requests(server.find_brakes())
      server.deliver_messages()
    })

    server.send_heartbeats_if_due()
    server.flush()
  }

  Net.close(listening)
  tasks.uncanceled(shutdown_timeout, () => server.shut_down())
}

fn Server.has_work(self) -> Bool {
  @sessions.any((_, session) => session.has_request() or session.next_read() is not none)
}

fn Server.next_deadline(self) -> MonotonicTime {
  next_timer = min(@next_heartbeat, @next_stall_check)
  min(next_timer, @next_eviction()?.due else next_timer)
}

fn Server.handle_events(edit self) {
  while @sockets.next() is some(event) {
    match take event {
      :accepted(socket, _) => @admit(socket)
      // A socket that was reset may still have events, after its session has gone.
      :data(id, bytes) => if edit @sessions.get(id) is some(session) {
        session.receive(bytes)
        if session.has_attached { @stalls.swap_remove(id) }
      }
      :read_closed(id) => if edit @sessions.get(id) is some(session) { session.end_input() }
      :writable(_) => {}  // `flush` tries again in every round.
      :closed(id, _) => @sessions.swap_remove(id)
    }
  }
}

fn Server.admit(edit self, take socket: net.Conn) {
  session = Session(socket.id(), @last_round.number, Clock.monotonic())
  if @sockets.add(@next_id, socket) { @sessions[@next_id] = session }
  @next_id += 1
}

fn Server.is_full(self) -> Bool { @sessions.size >= @max_connections }

// A wait accepts only one client, and a round can be long. So this lets in all the others for which
// there's a place, or for which one can be made.
fn Server.admit_waiting(edit self, listening: net.ConnId) {
  loop {
    @evict_if_due()
    if @is_full() { return }
    @admit(accept_now(listening) else return)
  }
}

// A Conns tries once even with no time left. This one is empty, so that it reads from nobody.
fn accept_now(listening: net.ConnId) -> net.Conn? {
  var entrance = Conns<SessionId>.new(socket_limits(1))
  tasks.limit_waits(0s, () => entrance.wait_and_accept([listening]))
  if take entrance.next() is some(:accepted(socket, _)) { socket } else { none }
}

data Eviction { id: SessionId, due: MonotonicTime }

// When every place is taken, the connection that has been unused longest has to give up its own.
// Otherwise a client that only opens connections would shut out all new ones.
fn Server.next_eviction(self) -> Eviction? {
  if not @is_full() { return none }
  evictions = @sessions.filter_map((id, session) => {
    session.unused_since.map(since => Eviction { id, due: since + unused_timeout })
  })

  evictions.min_by(eviction => (eviction.due, eviction.id))
}

fn Server.evict_if_due(edit self) {
  if @next_eviction() is some(eviction) and eviction.due <= Clock.monotonic() {
    @reset(eviction.id)
    @handle_events()  // Its socket keeps the place until its last event has been taken.
  }
}

// Output is waiting for a client, whose system has taken this many bytes in all.
data Stall { bytes_taken: Int, since: MonotonicTime }

fn Server.reset_stalled_if_due(edit self) {
  now = Clock.monotonic()
  if now < @next_stall_check { return }
  @next_stall_check = now + stall_check_interval

  earlier = replace(edit @stalls, Map())
  for id, session in @sessions {
    // Nothing is read while a subscriber's request waits for the broker, so it can't show progress.
    if @sockets.unsent_bytes(id) == 0 or (session.has_attached and session.has_request()) {
      continue
    }

    bytes_taken = Net.bytes_written(session.socket) - Net.unacked_bytes(session.socket)
    @stalls[id] = match earlier.get(id) {
      some(stall) if stall.bytes_taken == bytes_taken => stall
      else => Stall { bytes_taken, since: now }
    }
  }

  for id, stall in copy @stalls {
    if now - stall.since >= stall_timeout { @reset(id) }
  }
}

fn Server.reset(edit self, id: SessionId) {
  @sockets.abort(id)
  @sessions.swap_remove(id)
}

// The topics that have to wait in this round for a subscriber that the broker is behind with.
fn Server.find_brakes(edit self) -> List<(Name, Brake)> {
  @look_up_for_each(client => client.next_margin_query())
  var brakes = List<(Name, Brake)>()
  for _, edit session in @sessions { brakes.push(session.begin_round() else continue) }

  brakes
}

fn Server.run_requests(edit self, brakes: [(Name, Brake)]) {
  claim before Server.call_broker(_, _, made) { has_no_stale_acknowledgment(made) }

  // However much its clients have sent, a round is short.
  claim before Server.call_broker(server, _, made) {
    made.size <= 16_384 + 16 * server.sessions.size
  }

  // Whatever became of a publish, it wakes every subscriber of its topic.
  claim every Server.call_broker(calls: made) returned _ {
    every call in made {
      if call is :execute(:publish(topic_name, _) | :send(_, _, topic_name, _)) {
        every _, client in @sessions { session.is_awake_for(client, topic_name) }
      }
    }
  }

  var round = @last_round.next(brakes), askers = List<SessionId>(), calls = List<Call>()
  for index, id in @sessions_in_turn(round) {
    invariant calls.size <= round.requests <= 16_384 + 16 * index
    invariant notes_publishes(round, calls) and notes_detaches(round, calls)

    taken = @sessions[id].take_calls(edit round, @policy)
    askers.grow_by(taken.size, id)
    calls.append(taken)
  }

  @call_broker(askers, calls)
  @wake_subscribers(round)
  @last_round = round
}

fn Server.wake_subscribers(edit self, round: Round) {
  claim every _, client in @sessions {
    every topic_name: Name {
      if round.has_published_to(topic_name) { session.is_awake_for(client, topic_name) }
    }
  }

  for _, edit session in @sessions { session.note_publishes(round) }
}

// The sessions that have requests, in the order of their turns.
fn Server.sessions_in_turn(self, round: Round) -> List<SessionId> {
  waiting = @sessions.filter_map((id, session) => if session.has_request() { id } else { none })
  waiting.sorted_by(id => (@sessions[id].rank(round), id))
}

fn Server.deliver_messages(edit self) {
  // Each session that's due a read makes its own, and only one.
  claim Server.call_broker.calls.size == 1
  claim before Server.call_broker(server, readers, reads) {
    readers.size == reads.size
      and (every id, client in server.sessions {
        readers.count_of(id) == if client.next_read() is none { 0 } else { 1 }
      })
      and every index, id in readers {
        reads[index] is :look_up(query)
          and server.sessions.get(id) is some(client)
          and client.next_read() == query
      }
  }

  @look_up_for_each(client => client.next_read())
}

// Makes the query of each session that has one, and passes it the reply.
fn Server.look_up_for_each(edit self, query_of: fn(Session) -> Query?) {
  var askers = List<SessionId>(), calls = List<Call>()
  for id, session in @sessions {
    query = query_of(session) else continue
    askers.push(id)
    calls.push(:look_up(query))
  }

  @call_broker(askers, calls)
}

// Makes the calls, and passes each reply to the session at the same place in `askers`.
fn Server.call_broker(edit self, askers: [SessionId], take calls: List<Call>) {
  if calls.is_empty() { return }
  at_risk = calls.map(call => dismissal.role_at_risk(call))
  for index, reply in broker.call_all(calls, @policy.limits) {
    @pass_on(reply, askers[index], at_risk[index])
  }
}

fn Server.pass_on(edit self, reply: Reply, asker: SessionId, at_risk: Role?) {
  match dismissal.caused_by(reply, at_risk) {
    none => @sessions[asker].reply(reply)
    some(ending) if ending.follows_reply => {
      @sessions[asker].reply(reply)
      @dismiss(ending.role, ending.reason)
    }
    some(ending) => {
      @dismiss(ending.role, ending.reason)
      @sessions[asker].reply(reply)
    }
  }
}

fn Server.dismiss(edit self, role: Role, reason: Farewell) {
  claim every _, client in @sessions {
    match role {
      :subscriber(id) => client.attached_as() != id
      :publisher(publisher) => not client.is_named(publisher)
    }
  }

  for _, edit session in @sessions {
    if session.has_role(role) { session.say_goodbye(reason) }
  }
}

fn Server.send_heartbeats_if_due(edit self) {
  now = Clock.monotonic()
  if now < @next_heartbeat { return }
  @next_heartbeat = now + heartbeat_interval
  for _, edit session in @sessions { session.send_heartbeat() }
}

// Hands each session's output to its socket, if that has room, and closes those that are done.
fn Server.flush(edit self) {
  for id, edit session in @sessions {
    if session.has_attached {
      socket = session.socket
      session.note_written(@sockets.unsent_bytes(id), () => Net.unacked_bytes(socket) == 0)
    }

    while session.output.peek() is some(bytes) and @sockets.send(id, bytes) is not :full {
      session.mark_sent()
    }

    if session.has_attached { session.note_queued(@sockets.unsent_bytes(id)) }
    @sockets.pause(id, not session.wants_input())
    if session.is_due_to_close() {
      if session.waits_for_client_to_close() { @sockets.shutdown(id) } else { @sockets.close(id) }
      session.mark_closing(Clock.monotonic())
    }
  }
}

fn Server.shut_down(edit self) {
  for _, edit session in @sessions { session.say_goodbye(:stopping) }
  while not @sockets.is_empty() and not tasks.is_canceled() {
    @flush()
    @sockets.wait()
    @handle_events()
  }
}
