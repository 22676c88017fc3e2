// What the broker knows about one connection. Nothing here waits, reads or writes.
part delivery

import net
import server/auth_throttle
import server/config
import ./broker { Broker, Call, Command, Query, Reply, Status, SubscriberId }
import ./catalog { Limits }
import ./dismissal { Role }
import ./lines { Lines }
import ./name { Name }
import ./outbox { Outbox }
import ./pace { Brake, Pace, Sender }
import ./protocol { Farewell }
import ./roster { Permit, Publisher }
import ./round {
  Round, avoids_detached, extends, has_no_stale_acknowledgment, notes_detaches, notes_publishes,
}
import ./topic { Batch, Cap, Message, Number, Skip, Topic }
import ./turns { Rank, Turns }

// What the operator chose at startup.
pub data Policy { default_cap: Cap, limits: Limits, operators: config.Tokens }

type Subscription {
  id: SubscriberId,
  cursor: Number,  // the last that the client has been told
  sent: Number,    // The client has been sent the messages up to this one, or doesn't need them.
  may_be_behind: Bool = true,
}

data Registration { name: Name, permit: Permit }

pub type Session {
  pub readonly socket: net.ConnId,
  input: Lines = Lines(protocol.max_line_size),
  has_input_ended: Bool = false,
  pub readonly output: Outbox = Outbox(),
  has_said_goodbye: Bool = false,
  is_closing: Bool = false,
  subscription: Subscription? = none,
  pub readonly has_attached: Bool = false,  // This outlasts its goodbye.
  publisher: Registration? = none,          // So does this.
  is_operator: Bool = false,
  pace: Pace = Pace(),
  turns: Turns,

  // When it began, until its first line has arrived. Later, when its goodbye was sent.
  pub readonly unused_since: MonotonicTime?,
}
  claim not @has_said_goodbye or @subscription is none

  // Only a reply from the broker attaches it, or changes how far it has been sent.
  claim every method except [reply, deliver] { stays_in_place(old self, self) }

  // Only a reply from the broker names it.
  claim every method except [reply] { @publisher == old @publisher }

  // Only a token that the library accepts makes it an operator.
  claim every method except [take_calls, sign_in] { @is_operator == old @is_operator }

  // Nothing is taken back, and nothing follows a goodbye.
  claim every method except [mark_sent] { (old @output).unsent().is_prefix_of(@output.unsent()) }
  claim every method except [mark_sent] {
    if old @has_said_goodbye {
      @has_said_goodbye and @output.unsent() == (old @output).unsent()
    }
  }

spec fn stays_in_place(before: Session, after: Session) -> Bool {
  match after.subscription {
    some(now) => {
      before.subscription is some(was)
        and now.id == was.id
        and now.sent == was.sent
        and (now.may_be_behind or not was.may_be_behind)
    }
    none => before.subscription is none or after.has_said_goodbye
  }
}

pub fn Session.new(socket: net.ConnId, round_number: Int, now: MonotonicTime) -> Session {
  claim not result.is_operator and result.subscription is none and result.publisher is none

  Session { socket, turns: Turns(round_number), unused_since: now }
}

// ## Requests

pub fn Session.receive(edit self, bytes: [u8]) {
  if @has_said_goodbye { return }
  @input.add(bytes)
  @pace.note_read(bytes.size)
  if @input.is_ready() { @unused_since = none }
}

pub fn Session.end_input(edit self) { @has_input_ended = true }

// No more is read while a request waits, which bounds the memory that input takes. After a
// goodbye it's read and dropped, since closing with unread input could lose the last replies.
pub fn Session.wants_input(self) -> Bool { @has_said_goodbye or not @input.is_ready() }

pub fn Session.has_request(self) -> Bool {
  not @has_said_goodbye and @input.is_ready() and @output.has_room_for_replies()
}

// What a request needs: a call to the broker, or something that the session does by itself.
type Plan = call(Call) | reply(Text) | sign_in(token: Text) | end(Farewell)

// It sends and acknowledges only as itself, and its requests never read messages.
spec fn may_make(session: Session, call: Call) -> Bool {
  match call {
    :execute(:publish(_, _)) => true
    :execute(:attach(_, _, _)) => session.subscription is none
    :execute(:register(_, _)) => session.publisher is none
    :execute(:send(permit, _, _, _)) => session.publisher?.permit == permit
    :execute(:acknowledge(id, _)) => session.subscription?.id == id
    :execute(:set_cap(_, _) | :change_cap(_, _) | :drop(_)) | :look_up(:status(_)) =>
      session.is_operator
    :execute(:forget(_) | :remove(_)) | :look_up(:publishers) => session.is_operator
    :look_up(:read(_, _) | :margin(_)) => false
  }
}

// Takes the requests for one round, and returns the calls that they need. Pass the reply to each
// of those to `reply`, in order.
pub fn Session.take_calls(edit self, edit round: Round, policy: Policy) -> List<Call> {
  claim notes_publishes(round, result) and extends(old round, round)
  claim notes_detaches(round, result) and avoids_detached(old round, result)
  claim has_no_stale_acknowledgment(result)
  claim if @publisher is some(own) and (old round).may_dismiss(own.name) { result.is_empty() }
  claim every call in result { may_make(self, call) }
  claim result.size <= round.requests - old round.requests <= (old round).turn_size()
  claim if @is_operator {
    old @is_operator or auth_throttle.verify_token_text returned :valid(_)
  }

  claim before auth_throttle.verify_token_text(_, _, tokens) { identical(tokens, policy.operators) }

  var calls = List<Call>(), taken = 0
  for _ in 0..round.turn_size() {
    invariant notes_publishes(round, calls) and extends(old round, round)
    invariant notes_detaches(round, calls) and avoids_detached(old round, calls)
    invariant has_no_stale_acknowledgment(calls)

    plan = @admit_next(edit round, policy, follows_call: not calls.is_empty()) else break
    match take plan {
      :call(call) => calls.push(call)
      :reply(line) => @say(line)
      :sign_in(token) => @sign_in(token, policy)
      :end(reason) => {
        @say_goodbye(reason)
        break
      }
    }

    @input.advance()
    taken += 1
    if calls.last() is some(call) and ends_turn(call) { break }
  }

  @end_turn(edit round, taken)
  calls
}

// The plan for its next request, or none if it has no more for this round.
fn Session.admit_next(self, edit round: Round, policy: Policy, follows_call: Bool) -> Plan? {
  if not @has_request() { return none }

  // Its connection may have ended by the time that its request ran. The broker would refuse a
  // message then, but not an acknowledgment.
  if @publisher is some(own) and round.may_dismiss(own.name) { return none }

  // Replies go out in order, so the session's own have to wait for the calls before them.
  plan = @plan_next(policy)
  :call(call) = plan else return if follows_call { none } else { plan }

  sender = Sender { is_single: @input.has_just_one(), room: @pace.brake?.room }
  if round.admit(call, sender) { plan } else { none }
}

// What later requests mean depends on whether it gets a name, and a query's reply may be long.
fn ends_turn(call: Call) -> Bool {
  call is :execute(:attach(_, _, _) | :register(_, _)) | :look_up(_)
}

fn Session.plan_next(self, policy: Policy) -> Plan {
  claim if result is :call(:execute(command)) and broker.has_found_room(command) {
    config.has_memory_for_growth returned true
  }

  line = @input.peek() else return :end(:too_long)

  // A bad line ends the session, since the client may be speaking another protocol, as a browser
  // does when a web page posts to this port.
  request = protocol.parse(line) catch reason { return :end(reason) }
  match take request {
    :publish(topic_name, message) => :call(:execute(:publish(topic_name, message)))
    :attach(id) => {
      if @subscription is not none { return :reply("ERR attached") }
      :call(:execute(:attach(id, policy.default_cap, config.has_memory_for_growth())))
    }
    :acknowledge(number) => {
      subscription = @subscription else return :reply("ERR not_attached")
      :call(:execute(:acknowledge(subscription.id, number)))
    }
    :sign_in(token) => :sign_in(token)
    :set_cap(id, cap) if config.has_memory_for_growth() => @as_operator(:execute(:set_cap(id, cap)))
    :set_cap(id, cap) => @as_operator(:execute(:change_cap(id, cap)))
    :drop(id) => @as_operator(:execute(:drop(id)))
    :status(topic_name) => @as_operator(:look_up(:status(topic_name)))
    :register(publisher) => {
      if @publisher is not none { return :reply("ERR named") }
      :call(:execute(:register(publisher, config.has_memory_for_growth())))
    }
    :send(serial, topic_name, message) => {
      publisher = @publisher else return :reply("ERR not_named")
      :call(:execute(:send(publisher.permit, serial, topic_name, message)))
    }
    :publishers => @as_operator(:look_up(:publishers))
    :forget(publisher) => @as_operator(:execute(:forget(publisher)))
    :remove(topic_name) => @as_operator(:execute(:remove(topic_name)))
  }
}

pub fn Session.is_named(self, publisher: Name) -> Bool {
  not @has_said_goodbye and @publisher is some(own) and own.name == publisher
}

pub fn Session.has_role(self, role: Role) -> Bool {
  match role {
    :subscriber(id) => @attached_as() == id
    :publisher(publisher) => @is_named(publisher)
  }
}

fn Session.as_operator(self, take call: Call) -> Plan {
  if @is_operator { :call(call) } else { :reply("ERR not_operator") }
}

fn Session.sign_in(edit self, token: Str, policy: Policy) {
  // The reply can't give away a token, or whose it is.
  claim any line in ["", "OK\n", "BYE bad_token\n", "BYE unavailable\n"] {
    @output.unsent() == (old @output).unsent() + line.bytes
  }

  match auth_throttle.verify_token_text(@socket, token, policy.operators) {
    :valid(_) => {
      @is_operator = true
      @say("OK")
    }
    :invalid => @say_goodbye(:bad_token)
    :try_later => @say_goodbye(:unavailable)
  }
}

// ## Turns

pub fn Session.rank(self, round: Round) -> Rank {
  @turns.rank(round.number, is_braking: @pace.brake is not none)
}

// The round has taken that many of its requests.
fn Session.end_turn(edit self, edit round: Round, taken: Size) {
  round.count_requests(taken)
  @turns.note(round.number, taken, has_one_left: @input.has_just_one())
  if taken > 0 { @pace.note_turn() }
  if @has_request() and @attached_as() is some(id) {
    round.note_waiting_subscriber(id.topic)
    @pace.note_requests_left()
  }
}

// ## Braking its topic

// The event loop calls these two as it flushes. src/pace.stet says what they mean.
pub fn Session.note_written(edit self, unsent: Size, is_socket_empty: fn() -> Bool) {
  @pace.note_written(unsent, is_socket_empty)
}

pub fn Session.note_queued(edit self, unsent: Size) { @pace.note_queued(unsent) }

// The query to make before the next round, if any. Pass its reply to `reply`.
pub fn Session.next_margin_query(self) -> Query? {
  if @pace.needs_margin() { :margin(try @attached_as()) } else { none }
}

// Returns the topic that it brakes in this round, if any.
pub fn Session.begin_round(edit self) -> (Name, Brake)? {
  @pace.begin_round()
  ((try @attached_as()).topic, try @pace.brake)
}

// ## Delivery

pub fn Session.attached_as(self) -> SubscriberId? { @subscription?.id }

// If it's attached to that topic, it will read again as soon as its client has room.
pub spec fn is_awake_for(session: Session, topic_name: Name) -> Bool {
  if session.subscription is some(subscription) and subscription.id.topic == topic_name {
    subscription.may_be_behind
  } else {
    true
  }
}

pub fn Session.note_publishes(edit self, round: Round) {
  claim every topic_name: Name {
    if round.has_published_to(topic_name) { is_awake_for(self, topic_name) }
  }

  if edit @subscription is some(subscription) and round.has_published_to(subscription.id.topic) {
    subscription.may_be_behind = true
  }
}

// The query for the next messages, if there may be some and the client has room for them. Its
// reply has to be passed to `reply` before this is asked again.
pub fn Session.next_read(self) -> Query? {
  // So sessions that aren't attached as the same subscriber can't be sent the same one's messages.
  claim if result is some(:read(id, _)) { @attached_as() == id }

  subscription = try @subscription
  if not subscription.may_be_behind or not @output.has_room_for_messages() { return none }
  :read(subscription.id, subscription.sent)
}

// A line for each message, with the numbers that follow `after`.
spec fn message_lines(after: Int, messages: [Message]) -> [u8] {
  message = messages.last() else return []
  message_lines(after, messages[..messages.size - 1])
    + "MSG ".bytes
    + signed_decimal(after + messages.size)
    + [' ']
    + message
    + ['\n']
}

spec fn skip_line(first: Int, last: Int) -> [u8] {
  "SKIP ".bytes + signed_decimal(first) + [' '] + signed_decimal(last) + ['\n']
}

fn Session.deliver(edit self, batch: Batch) {
  claim if batch.skip is none {
    @output.unsent() == (old @output).unsent() + message_lines(batch.after, batch.messages)
      and @subscription is some(now)
      and now.id == (old @subscription)?.id
      and now.sent == batch.after + batch.messages.size
      and now.may_be_behind == batch.has_more
  }

  // It has been cut loose, and has to attach again before it can hold messages back.
  if batch.skip is some(skip) {
    @report(skip)
    return @say_goodbye(:cut_loose)
  }

  edit subscription = @subscription else panic("only an attached session reads")
  subscription.sent = batch.after + batch.messages.size
  subscription.may_be_behind = batch.has_more
  @pace.note_batch(batch)
  var lines = List<u8>()
  for index, message in batch.messages {
    invariant lines == message_lines(batch.after, batch.messages[..index])

    lines.extend("MSG {batch.after + 1 + index} ")
    lines.extend(message)
    lines.push('\n')
  }

  @output.add_messages(lines)
}

fn Session.report(edit self, skip: Skip) { @say("SKIP {skip.first} {skip.last}") }

pub fn Session.send_heartbeat(edit self) {
  if @subscription is not none and @output.is_empty() { @say("PING") }
}

// ## Replies

pub fn Session.reply(edit self, reply: Reply) {
  claim if reply is :answered(:published(number) | :acknowledged(number) | :capped(number)) {
    @has_said_goodbye
      or @output.unsent() == (old @output).unsent() + "OK ".bytes + signed_decimal(number) + ['\n']
  }

  claim if @attached_as() is some(id) {
    (old self).attached_as() == id or (reply is :answered(:attached(named, _, _)) and named == id)
  }

  // A publisher is told the serial that the broker has for it.
  claim if reply is :answered(:registered(named, permit, last)) and not @has_said_goodbye {
    @publisher == Registration { name: named, permit }
      and @output.unsent() == (old @output).unsent() + "OK ".bytes + signed_decimal(last) + ['\n']
  }

  claim if reply is :answered(:registered(named, _, _)) { @has_said_goodbye or @is_named(named) }
  claim reply is :answered(:registered(_, _, _)) or @publisher == old @publisher

  if @has_said_goodbye { return }
  match reply {
    :answered(:published(number) | :capped(number)) => @say("OK {number}")
    :answered(:acknowledged(cursor)) => {
      edit subscription = @subscription else panic("only an attached session acknowledges")
      moved_by = cursor - subscription.cursor
      subscription.cursor = cursor
      @output.add_cursor(cursor, moved_by)
      @pace.note_acknowledged(moved_by)
    }
    :answered(:attached(id, cursor, skip)) => {
      @say("OK {cursor}")
      if skip is some(skipped) { @report(skipped) }
      @subscription = Subscription { id, cursor, sent: skip?.last else cursor }
      @has_attached = true
    }
    :answered(:dropped(_) | :forgotten(_) | :removed) => @say("OK")
    :answered(:registered(publisher, permit, last)) => {
      @say("OK {last}")
      @publisher = Registration { name: publisher, permit }
    }
    :looked_up(:batch(batch)) => @deliver(batch)
    :looked_up(:unknown_subscriber) => @say_goodbye(:dropped)
    :looked_up(:margin(margin)) => @pace.note_margin(margin)
    :looked_up(:status(status)) => @say_status(status)
    :looked_up(:publishers(publishers)) => @say_publishers(publishers)
    :refused(refusal) => @say("ERR {refusal.name}")
    :failed(failure) if broker.is_out_of_room(failure) => @say("ERR full")
    // The command may still be saved, so no reply would be true.
    :failed(_) => @say_goodbye(:unavailable)
  }
}

fn Session.say_status(edit self, status: Status) {
  var lines = "OK {status.last} {status.kept} {status.subscribers.size}"
  for subscriber_name in status.subscribers.keys().sorted() {
    subscriber = status.subscribers[subscriber_name]
    state = if subscriber.is_within_cap(status.last) { "holding" } else { "loose" }
    lines.add("\nSUBSCRIBER {subscriber_name} {subscriber.cursor} {subscriber.cap} {state}")
  }

  @say(lines)
}

fn Session.say_publishers(edit self, publishers: [Publisher]) {
  var lines = "OK {publishers.size}"
  for publisher in publishers.sorted_by(publisher => publisher.name[..]) {
    lines.add("\nPUBLISHER {publisher.name} {publisher.last}")
  }

  @say(lines)
}

fn Session.say(edit self, line: Str) {
  if not @has_said_goodbye { @output.add_reply("{line}\n") }
}

pub fn Session.say_goodbye(edit self, reason: Farewell) {
  @say("BYE {reason.name}")
  @has_said_goodbye = true
  @subscription = none
}

// The socket has taken what `output.peek` returned.
pub fn Session.mark_sent(edit self) { @output.advance() }

// ## Closing

// Whether the socket has been handed all the output that there will be, and has yet to be closed.
pub fn Session.is_due_to_close(self) -> Bool {
  is_behind = @subscription?.may_be_behind else false
  is_over = @has_said_goodbye or (@has_input_ended and not @input.is_ready() and not is_behind)
  is_over and @output.is_empty() and not @is_closing
}

// A subscriber may have many messages to work through before it reaches its goodbye, and a
// publisher many replies. Once the socket was closed, its next request would draw a reset.
pub fn Session.waits_for_client_to_close(self) -> Bool { @has_attached or @publisher is not none }

// If the client ended the session, the close is all the goodbye that it gets.
pub fn Session.mark_closing(edit self, now: MonotonicTime) {
  if @has_said_goodbye { @unused_since = now }
  @is_closing = true
  @has_said_goodbye = true
  @subscription = none
}
