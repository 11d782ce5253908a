// chamber --listen HOST:PORT [--desks N] [--microphones N] [--allowance 3m] [--interjection 15s]
//   [--max-interjections N]
//
// Plays a debating chamber's chain of microphone units. README.md describes the protocol.

import cli
import net
import tasks
import server/listener
import ./chamber { DeskCount, InterjectionCount, MicrophoneCount, Setup }
import ./state { Shared }
import ./talk

type TimeLimit = Duration where 1s <= it <= 24h

data Options is cli.Cli {
  listen: net.Address,                       // where consoles and desks connect
  desks: DeskCount = 40,                     // how many desks the hall has
  microphones: MicrophoneCount = 4,          // how many may be open at once, counting the chair's
  allowance: TimeLimit = 3m,                 // each delegate's speaking time for the debate
  interjection: TimeLimit = 15s,             // the longest that an interjection may last
  max_interjections: InterjectionCount = 3,  // how many interjections one speech may take
}

// The exit code is 2 for a bad option, and 1 for any other failure.
fn main() {
  options = cli.read<Options>("chamber")
  address = options.listen
  setup = Setup {
    desks: options.desks,
    microphones: options.microphones,
    allowance: options.allowance.ms(),
    interjection: options.interjection.ms(),
    max_interjections: options.max_interjections,
  }

  with Shared = state.new(setup) {
    has_listened = listener.serve(
      address.host,
      address.port,
      talk.options,
      port => Console.line("listening on {address.line_with_port(port)}"),
      connection => talk.run_session(edit connection),
      talk.finish_connection,
    )
    if not has_listened { tasks.quit(1) }
  }
}
