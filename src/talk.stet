// Handles one connection. A run is confirmed only once it's on disk.
import net
import server/listener
import server/rules
import server/store
import ./protocol
import ./reports
import ./state { database }
import ./values { Run }

const max_line_size = 1_024

pub const options: listener.Options = listener.Options {
  idle_timeout: 6h,  // A lab machine is silent while it builds a compiler.
  request_read_timeout: 30s,
  shutdown_timeout: 4s,
}

pub fn handle_connection(edit connection: listener.Connection) {
  loop {
    connection.mark_idle()  // A shutdown doesn't wait for a connection that is between requests.
    line = connection.read_line(max_line_size)
    request = protocol.parse(line) catch reason {
      connection.send("ERR {reason.name}\n")

      // The client may be speaking another protocol, so its later lines mustn't run as commands.
      if reason is :unknown { return }
      continue
    }

    connection.send(match request {
      :record(run) => record(run)
      :query(query) => answer(query)
    })
  }
}

fn record(run: Run) -> Text {
  receipt = database.change(rules.no_caller(), (state, _) => state.record(run)) catch e {
    Log.line("can't save a run: {e}")
    return if e.status == 507 { "ERR full\n" } else { "ERR down\n" }
  }

  match receipt {
    :recorded => "OK recorded\n"
    :duplicate => "OK duplicate\n"
    :conflict => "ERR conflict\n"
  }
}

// A report is worked out from one snapshot, and pauses to let other connections go on.
fn answer(query: protocol.Query) -> Text {
  store.read_state(database.state(), state => reports.answer(state, query)) catch e {
    Log.line("can't read the runs: {e}")
    "ERR down\n"
  }
}

pub fn send_goodbye(socket: net.Conn, reason: listener.EndReason) {
  match reason {
    :full => _ = Net.write(socket, "ERR busy\n")
    :too_long => _ = Net.write(socket, "ERR too_long\n")
    :draining | :idle | :stopped(_) | :closed | :aborted => {}
  }
}
