// Serves Called In for Supper, a game about damming a rainy gutter, to line-by-line TCP clients.

import cli
import net
import shared_state
import tasks
import server/listener
import ./connections { Shared }
import ./evening { Pace }
import ./knock
import ./street { Street }

data Options is cli.Cli {
  listen: net.Address,  // where players connect
  turn: Delay = 60s,    // the longest that a turn waits for choices
  pause: Delay = 1s,    // the time between announcements
}

type Delay = Duration where it >= 0s

// The only place where a knock is put into words is where it's sent to its own player.
claim never uses knock.Knock.reminder except [Street.give_knock]

fn main() {
  Options { listen: address, turn, pause } = cli.read<Options>("supper")
  empty_street = Street.new(Pace { turn, pause }, Clock.monotonic())
  with Shared = shared_state.new(empty_street, Street.visit_tables) {
    has_listened = listener.serve(
      address.host,
      address.port,
      connections.options,
      port => Console.line("listening on {address.line_with_port(port)}"),
      connection => connections.handle_connection(edit connection),
      connections.send_goodbye,
      background: connections.keep_time,
    )
    if not has_listened { tasks.quit(1) }
  }
}
