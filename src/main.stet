// trough --listen HOST:PORT [--loops N]
//
// Serves a simulated solar field. README.md describes the protocol.
must only panic explicitly

import cli
import net
import semaphore { Semaphore }
import shared_state
import tasks
import server/listener
import ./control
import ./field { Field }
import ./pipe { Pipe }
import ./plan { Plan }
import ./plant { Plant }
import ./protocol
import ./simulation { Shared, Turn }
import ./site { Site }
import ./talk
import ./units { LoopCount }

// **Wind.** Nothing in the server sets the wind but an order, and each order that's obeyed has just
// been read, or else is a booking that has fallen due.
claim never uses Plant.set_wind except [control.obey]
claim never uses control.obey except [Site.obey, site.carry_out]

claim before Site.obey(_, order) inside talk.respond {
  last protocol.parse returned request and request == :now(:order(order))
}

// **Bookings.** Nothing is booked or cancelled, except just as a request that was read asks.
claim before Site.book(_, timed) inside talk.respond {
  last protocol.parse returned request and request == :book(timed)
}

claim before Site.cancel(_, id) inside talk.respond {
  last protocol.parse returned request and request == :cancel(id)
}

claim before Site.cancel_all(_) inside talk.respond { last protocol.parse returned :cancel_all }
claim never uses Plan.book except [Site.book]
claim never uses Plan.advance except [site.carry_out]

// **Orders.** Only a request or time changes the site. Time's changes claim to undo no order and to
// bring back no booking, so they can't write back a stale copy over one that came meanwhile.
claim never uses shared_state.change except [
  talk.respond,
  simulation.step_batch,
  simulation.run_one_real_second,
]

// Sunshine has no way into the oil that goes around the mirrors' rules.
claim never uses Pipe.absorb except [Field.collect]

// The plant is never swapped for a fresh one, which would be calm and have its reserve back.
claim before Plant.new(_) { not Plant.new called }

data Options is cli.Cli {
  listen: net.Address,   // where clients connect
  loops: LoopCount = 8,  // how many loops the field has
}

// The exit code is 2 for a bad option, and 1 for any other failure.
fn main() {
  Options { listen: address, loops } = cli.read<Options>("trough")
  with Shared = shared_state.new(Site.new(loops), Site.visit_tables), Turn = Semaphore.new(1) {
    has_listened = listener.serve(
      address.host,
      address.port,
      talk.options,
      port => Console.line("listening on {address.line_with_port(port)}"),
      connection => talk.handle_connection(edit connection),
      talk.send_goodbye,
      background: simulation.keep_pace,
    )
    if not has_listened { tasks.quit(1) }
  }
}
