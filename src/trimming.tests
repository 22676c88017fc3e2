// These tests run the real engine and event loop, with publishers and subscribers on connections
// that all act at once. `always` compares the engine's state with what those clients know.
import net
import sim
import tasks
import server/config
import server/scenarios { close, wait, write_bytes }
import server/state_machine
import ./broker { Broker, Engine, Status }
import ./catalog { Limits }
import ./event_loop
import ./scenes { send, send_as_operator, token }
import ./session { Policy }

with scenarios, Shared = Ledger {}

// Two of them go over their caps and come back: one by attaching, and one by acknowledging.
table Reader | cap: Int | attaches_after: Duration | first_ack_turn: Int | pause: Duration {
  prompt     | 12       | 0s                       | 0                   | 0s
  away       | 3        | 1200ms                   | 0                   | 300ms
  dawdling   | 3        | 0s                       | 3                   | 300ms
}

// What a subscriber knows, from its own connections alone.
data Account {
  ack_sent: Int = 0,  // the highest number that it has tried to acknowledge
  cursor: Int = 0,    // the highest that was confirmed
  excused: Int = 0,   // the end of the last skip that it was told of as it attached
}

type Accounts = [Account; 3]

// The engine's state, and what the subscribers knew just before it was read.
data Sighting { status: Status, accounts: Accounts }

type Ledger {
  accounts: Accounts = [Account {}; 3],
  texts: Map<Int, Text> = Map(),
  previous: Sighting? = none,
  latest: Sighting? = none,
  came_back: Set<Reader> = Set(),
}

shared port Shared = Ledger {
  all_accounts,
  save_account,
  note_message,
  note_sighting,
  keeps_the_rules,
  has_come_back,
}

fn Ledger.all_accounts(self) -> Accounts { @accounts }

fn Ledger.save_account(edit self, reader: Reader, account: Account) {
  @accounts[Int(reader)] = account
}

// A number never stands for two messages, whether it was confirmed or delivered.
fn Ledger.note_message(edit self, number: Int, text: Str) {
  expect @texts.get_or_insert(number, text) == text
}

fn Ledger.note_sighting(edit self, take sighting: Sighting) {
  for reader in Reader.all {
    if @latest is some(before)
        and not is_holding(before.status, reader)
        and is_holding(sighting.status, reader) {
      @came_back.add(reader)
    }
  }

  @previous = replace(edit @latest, sighting)
}

fn is_holding(status: Status, reader: Reader) -> Bool {
  status.subscribers[reader.name].is_within_cap(status.last)
}

fn Ledger.has_come_back(self, reader: Reader) -> Bool { @came_back.has(reader) }

fn Ledger.keeps_the_rules(self) -> Bool {
  before = @previous else return true
  now = @latest else return true
  removed = now.status.last - now.status.kept
  removed_before = before.status.last - before.status.kept
  now.status.last >= before.status.last and removed >= removed_before and Reader.all.all(reader => {
    cursor = now.status.subscribers[reader.name].cursor
    ack_sent = @accounts[Int(reader)].ack_sent
    known = before.accounts[Int(reader)]
    may_be_over_cap = now.status.last - max(known.cursor, known.excused) > reader.cap

    before.status.subscribers[reader.name].cursor <= cursor
      and now.accounts[Int(reader)].cursor <= cursor <= min(ack_sent, now.status.last)
      and (removed == removed_before or removed <= ack_sent or may_be_over_cap)
  })
}

// ## The broker

// It runs what the real main does, with a task beside the event loop, since `always` can't call the
// engine.
fn main() {
  policy = Policy {
    default_cap: 0,
    limits: Limits { max_topics: 1, max_removed: 0 },
    operators: config.tokens_from_env("OPERATORS"),
  }

  with Engine = state_machine.new() {
    state_machine.run(
      Engine,
      "data",
      Broker.new,
      execute: Broker.execute_entry,
      look_up: Broker.look_up,
      serve: () => {
        listening = net.listen("127.0.0.1", 8090)
        tasks.cancel_when(() => event_loop.serve(listening.id(), policy, 100), () => watch_engine())
      },
    )
  }
}

fn watch_engine() {
  while not tasks.is_canceled() {
    accounts = Shared.all_accounts()
    found = state_machine.look_up(Engine, :status("t")) catch _ { :unknown_subscriber }
    if found is :status(status) and status.subscribers.size == Reader.all.size {
      Shared.note_sighting(Sighting { status, accounts })
    }

    _ = state_machine.on_change().wait(100ms)
  }
}

// ## The clients

fn number_in(word: Str) -> Int { word.to_int() else panic("the broker wrote a number here") }

fn publish(publisher: Int) {
  for index in 0..6 {
    text = "m{publisher}.{index}"
    if send("publisher-{text}", "PUB t {text}\n").words().list() is ["OK", number, ..] {
      Shared.note_message(number_in(number), text)
    }

    wait(400ms)
  }
}

// Attaches, and again whenever its connection ends. It expects each connection to account for every
// number after the cursor, once and in order.
fn follow(reader: Reader) {
  wait(reader.attaches_after)
  var account = Account {}, connection = "", reached: Int? = none
  for turn in 0..10 {
    var request = ""
    is_attaching = reached is none
    if is_attaching {
      connection = "{reader.name}-{turn}"
      request = "SUB t {reader.name}\n"
    } else if turn >= reader.first_ack_turn and reached is some(number) {
      account.ack_sent = max(account.ack_sent, number)
      Shared.save_account(reader, account)
      request = "ACK {number}\n"
    }

    reply = write_bytes(connection, request, 1s)
    received = reply.bytes().utf8_lossy()
    for line in received.lines() {
      match line.words().list() {
        ["OK", cursor] => {
          expect number_in(cursor) >= account.cursor
          account.cursor = number_in(cursor)
          if is_attaching { reached = account.cursor }
        }
        ["SKIP", first, last] => {
          expect reached == number_in(first) - 1 and reader != :prompt
          reached = number_in(last)
          if is_attaching and not received.contains("BYE cut_loose") {
            account.excused = number_in(last)
          }
        }
        ["MSG", number, text] => {
          expect reached == number_in(number) - 1
          reached = number_in(number)
          Shared.note_message(number_in(number), text)
        }
        else => expect line is "PING" | "ERR full" | "BYE cut_loose" | "BYE unavailable"
      }
    }

    Shared.save_account(reader, account)
    if reply.is_closed() or reached is none {
      close(connection)
      reached = none
    }

    wait(reader.pause)
  }
}

fn run_clients() {
  _ = tasks.all(
    () => tasks.map_index(2, publisher => publish(publisher)),
    () => tasks.map(Reader.all, reader => follow(reader)),
  )
}

fn with_watched_broker(scene: fn()) {
  always(
    () => Shared.keeps_the_rules(),
    () => scenarios.run(main, settings: ["OPERATORS=olga:{token}"], () => {
      caps = Reader.all.map(reader => "CAP t {reader.name} {reader.cap}\n").join("")
      expect send_as_operator("olga", "{caps}") == "OK 0\nOK 0\nOK 0\n"
      scene()
      wait(10s)
    }),
  )
}

test "nothing is trimmed too soon as subscribers go over their caps and come back" {
  with_watched_broker(() => {
    simulate(only: [], () => run_clients())
    expect Shared.has_come_back(:away) and Shared.has_come_back(:dawdling)
    expect Shared.all_accounts()[Int(Reader.away)].excused > 0
    expect Shared.all_accounts()[Int(Reader.prompt)].ack_sent > 0
  })
}

test "whatever fails, nothing is trimmed too soon, and no cursor or number goes back" {
  set_time_limit(120s)
  with_watched_broker(() => simulate(() => run_clients()))
}
