// Handles one connection. A run or a change of marks is confirmed only once it's on disk.
import error
import net
import server/listener
import server/rules
import server/saved_state
import server/store
import ./marks { Mark, Marks }
import ./protocol
import ./reports
import ./state { database, Receipt, State }
import ./values { Run }

const max_line_size = 1_024
const max_batch_size = 1_000
const max_backlog_size = 64_000_000  // How much a client may send before it reads a reply.

pub const options: listener.Options = listener.Options {
  idle_timeout: 6h,  // A lab machine is silent while it builds a compiler, even in mid-line.
  shutdown_timeout: 4s,
}

pub fn handle_connection(edit connection: listener.Connection) {
  loop {
    connection.mark_idle()  // A shutdown doesn't wait for a connection that is between requests.
    line = connection.read_line(max_line_size)
    request = protocol.parse(line) catch reason {
      send_reply(edit connection, "ERR {reason.name}\n")

      // The client may be speaking another protocol, so its later lines mustn't run as commands.
      if reason is :unknown { return }
      continue
    }

    reply = match request {
      :record(run) => record(gather_runs(edit connection, run))
      :skip(mark) => change_marks(:skip, mark)
      :unskip(mark) => change_marks(:unskip, mark)
      :query(query) => answer(query)
    }

    send_reply(edit connection, reply)
  }
}

// This goes on reading, or it and a client that's still sending would wait for each other.
fn send_reply(edit connection: listener.Connection, reply: Str) {
  connection.send_while_reading(reply, max_backlog_size)
}

// Returns `first` and the runs that have already arrived behind it, so that a stream waits for the
// disk once for each batch. It leaves any other line unread, and never waits for more.
fn gather_runs(edit connection: listener.Connection, first: Run) -> List<Run> {
  var runs: List<Run> = [first]
  while runs.size < max_batch_size {
    line_size = connection.buffered().first_items(max_line_size).find('\n') else break
    request = protocol.parse(connection.buffered()[..line_size]) catch _ { break }
    :record(run) = request else break
    runs.push(run)
    connection.skip(line_size + 1)
  }

  runs
}

// Saves all of the runs or none, and returns a line for each.
fn record(runs: [Run]) -> Text {
  // **Confirmations.** The reply is just errors, unless the store has said that the batch is on
  // disk.
  claim result == "ERR full\n".repeat(runs.size)
    or result == "ERR down\n".repeat(runs.size)
    or any saved_state.Database<State>.change<List<Receipt>>(_, _, _) returned receipts {
      result == receipts.map(receipt_line).join("")
        and any State.record_all(_, batch) returned given { batch == runs and given == receipts }
    }

  receipts = database.change(rules.no_caller(), (state, _) => state.record_all(runs)) catch e {
    Log.line("can't save {runs.size} runs: {e}")
    return failure_line(e).repeat(runs.size)
  }

  receipts.map(receipt_line).join("")
}

table receipt_line(receipt: Receipt) -> Text {
  :recorded  => "OK recorded\n"
  :duplicate => "OK duplicate\n"
  :conflict  => "ERR conflict\n"
}

claim every receipt: Receipt {
  receipt_line(receipt).starts_with("OK") == (receipt is not :conflict)
}

table MarkChange | description: LogLine | confirmation: Str {
  skip           | "a SKIP"             | "OK skipped\n"
  unskip         | "an UNSKIP"          | "OK unskipped\n"
}

fn change_marks(change: MarkChange, mark: Mark) -> Text {
  // **Confirmations.** The reply is an error, unless the store has said that the change is on disk.
  claim result.starts_with("ERR ")
    or (saved_state.Database<State>.change<()>(_, _, _) returned _ and match change {
      :skip => any Marks.add(_, scope, span) returned _ {
        scope == mark.scope and span == mark.span
      }
      :unskip => any Marks.remove(_, scope, span) returned _ {
        scope == mark.scope and span == mark.span
      }
    })

  database.change(rules.no_caller(), (state, _) => match change {
    :skip => state.marks.add(mark.scope, mark.span)
    :unskip => state.marks.remove(mark.scope, mark.span)
  }) catch e {
    Log.line("can't save {change.description}: {e}")
    return failure_line(e)
  }

  change.confirmation
}

fn failure_line(failure: error.Error) -> Text {
  if failure.status == 507 { "ERR full\n" } else { "ERR down\n" }
}

// A report is worked out from one snapshot, and pauses to let other connections go on.
fn answer(query: protocol.Query) -> Text {
  store.read_state(database.state(), state => reports.answer(state, query)) catch e {
    Log.line("can't read the runs: {e}")
    "ERR down\n"
  }
}

pub fn send_goodbye(socket: net.Conn, reason: listener.EndReason) {
  match reason {
    :full => _ = Net.write(socket, "ERR busy\n")
    :too_long => _ = Net.write(socket, "ERR too_long\n")
    :draining | :idle | :stopped(_) | :closed | :aborted => {}
  }
}
