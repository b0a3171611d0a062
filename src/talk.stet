// Handles one connection: it reads each line, carries it out, and sends the reply.
import net
import shared_state
import server/listener
import ./control { answer }
import ./plan { Crowded, NoSuchBooking }
import ./protocol { Refusal }
import ./report
import ./selection { NoSuchLoop }
import ./simulation { Shared, Stopping }
import ./site { Past, Site }
import ./sky { TooManyClouds }

const max_line_size = 1_024

pub const options: listener.Options = listener.Options {
  idle_timeout: 30m,  // An engineer may leave a terminal open between commands.
  request_read_timeout: 30s,
  shutdown_timeout: 4s,
  files_per_connection: 0,
  memory_per_connection: 1_280 << 10,  // A page of the longest bookings is about 530 KB.

  // A newcomer may bring an urgent order, which mustn't wait in line behind others' long steps.
  queues_new_callers: false,
}

pub fn handle_connection(edit connection: listener.Connection) {
  loop {
    connection.mark_idle()  // A shutdown doesn't wait for a connection that is between requests.
    line = connection.read_line(max_line_size)
    if line.trim().is_empty() { continue }

    reply = respond(edit connection, line) catch e {
      match e {
        // The client may be speaking another protocol, so its later lines mustn't run as commands.
        Refusal(:unknown) => return connection.send("ERR unknown\n")
        Refusal(refusal) => "ERR {refusal.name}"
        NoSuchLoop(_) | NoSuchBooking(_) => "ERR missing"
        TooManyClouds(_) => report.overcast
        Past(_) => "ERR past"
        Crowded(_) => "ERR crowded"
        Stopping(_) => return connection.send("ERR stopping\n")
        listener.EndReason(reason) => fail reason
      }
    }

    connection.send("{reply}\n")
  }
}

fn respond(edit connection: listener.Connection, line: [u8]) -> Text {
  // **Orders.** An order is only answered OK once it has been obeyed, just as it was read.
  claim if succeeds {
    after protocol.parse(_) returned :now(:order(_)) { Site.obey returned _ }
  }

  claim before Site.obey(_, order) {
    last protocol.parse returned request and request == :now(:order(order))
  }

  // **Bookings.** The same goes for booking and cancelling.
  claim if succeeds {
    after protocol.parse(_) returned :book(_) { Site.book returned _ }
  }

  claim if succeeds {
    after protocol.parse(_) returned :cancel(_) { Site.cancel returned _ }
  }

  claim if succeeds {
    after protocol.parse(_) returned :cancel_all { Site.cancel_all returned _ }
  }

  match protocol.parse(line) {
    :now(:poll(poll)) => shared_state.read(Shared, site => answer(site.plant, poll))
    :now(:order(order)) => {
      shared_state.change(Shared, (site, _) => site.obey(order))
      "OK"
    }
    :step(seconds) => {
      connection.flush()  // Earlier replies shouldn't wait for a long step.
      "OK time_s={simulation.step(seconds)}"
    }
    :book(timed) => {
      id = shared_state.change(Shared, (site, _) => site.book(timed))
      "OK id={id}"
    }
    :cancel(id) => {
      shared_state.change(Shared, (site, _) => site.cancel(id))
      "OK"
    }
    :cancel_all => {
      shared_state.change(Shared, (site, _) => site.cancel_all())
      "OK"
    }
    :plan(first) => shared_state.read(Shared, site => report.plan(site.plan, first))
    :log(first) => shared_state.read(Shared, site => report.log(site.log, first))
  }
}

pub fn send_goodbye(socket: net.Conn, reason: listener.EndReason) {
  match reason {
    :full => _ = Net.write(socket, "ERR full\n")
    :too_long => _ = Net.write(socket, "ERR long\n")
    :draining | :idle | :stopped(_) | :closed | :aborted => {}
  }
}
