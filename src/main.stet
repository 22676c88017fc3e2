// broker --listen HOST:PORT --data FOLDER --default-cap COUNT
//
// A message broker with durable subscriber cursors. README.md describes its protocol.
import cli
import net
import serving
import system
import tasks
import server/state_machine
import ./broker { Broker, Engine }
import ./event_loop
import ./session { Policy }
import ./topic { Cap }

data Options is cli.Cli {
  listen: net.Address,  // where clients connect
  data: cli.File,       // the folder that holds the topics and cursors
  default_cap: Cap,     // the lag cap that a new subscriber starts with, in messages
}

// The exit code is 2 for a bad option, 3 if the data is in use, 4 if it's damaged, and 1 for any
// other failure.
fn main() {
  system.private_file_modes()  // so that this machine's other users can't read what it saves
  options = cli.read<Options>("broker")
  with Engine = state_machine.new() {
    state_machine.run(
      Engine,
      options.data.path(),
      Broker.new,
      state_machine.Config<broker.Command> { may_grow: broker.may_grow },
      execute: Broker.execute,
      look_up: Broker.look_up,
      serve: () => serve(options),
    )
  }
}

fn serve(options: Options) {
  policy = Policy { default_cap: options.default_cap }
  _serving = serving.begin()
  listening = net.listen(options.listen.host, options.listen.port)
  Console.line("listening on {options.listen}")
  tasks.cancel_when(
    () => event_loop.serve(listening.id(), policy),
    () => { _ = Signal.wait_for_term() },
  )
}
