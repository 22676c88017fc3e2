// broker --listen HOST:PORT --data FOLDER --default-cap COUNT [--max-topics COUNT]
//        [--max-removed COUNT] [--max-connections COUNT]
//
// A message broker with durable subscriber cursors. README.md describes its protocol.
// OPERATORS has `name:token` pairs with commas between them. It lists who may set lag caps, see
// statuses and publishers, drop subscribers, forget publishers and remove topics.
import cli
import net
import serving
import settings
import system
import tasks
import server/config
import server/state_machine
import ./broker { Broker, Engine }
import ./catalog { Limit, Limits }
import ./event_loop
import ./session { Policy }
import ./topic { Cap }

type ConnectionLimit = Int where 1 <= it <= 1_000

data Options is cli.Cli {
  listen: net.Address,  // where clients connect
  data: cli.File,  // the folder that holds the topics and cursors
  default_cap: Cap,  // the lag cap that a new subscriber starts with, in messages
  max_topics: Limit = 100_000,  // from this many on, only an operator can begin a topic
  max_removed: Limit = 100_000,  // from this many removed names on, a removal is refused
  max_connections: ConnectionLimit = 1_000,  // how many clients are served at once
}

// The libraries choose the exit code for each failure. README.md lists them.
fn main() {
  system.private_file_modes()  // so that this machine's other users can't read what it saves
  options = cli.read<Options>("broker")
  policy = Policy {
    default_cap: options.default_cap,
    limits: Limits { max_topics: options.max_topics, max_removed: options.max_removed },
    operators: read_operators(),
  }

  with Engine = state_machine.new() {
    state_machine.run(
      Engine,
      options.data.path(),
      Broker.new,
      state_machine.Config<broker.Entry> { may_grow: broker.may_grow },
      execute: Broker.execute_entry,
      look_up: Broker.look_up,
      serve: () => serve(options.listen, policy, options.max_connections),
    )
  }
}

fn read_operators() -> config.Tokens {
  if settings.has("OPERATORS") {
    config.tokens_from_env("OPERATORS")
  } else {
    config.empty_tokens()
  }
}

fn serve(address: net.Address, policy: Policy, max_connections: Size) {
  _serving = serving.begin()
  listening = net.listen(address.host, address.port)
  Console.line("listening on {address}")
  tasks.cancel_when(
    () => event_loop.serve(listening.id(), policy, max_connections),
    () => { _ = Signal.wait_for_term() },
  )
}
