// Handles one connection: it reads each line, carries it out, and sends the reply.

import net
import shared_state
import tasks
import server/listener
import ./alarms
import ./bench { Bench }
import ./controller
import ./mattress
import ./protocol { Request }
import ./workshop { Workshop }

const max_line_size = 256

pub const options: listener.Options = listener.Options {
  shutdown_timeout: 4s,
  queues_new_callers: false,  // A new client may be bringing CPR, so it can't wait for a lull.
  http: true,  // The listener would hang up on a web request with no reply, so we turn it away.
  limits: tasks.Limits { cpu: :per_slice(10s), memory: 1 << 20 },
}

pub fn handle_connection(edit connection: listener.Connection) {
  // A new bench would forget an emergency, and the time without relief.
  claim never uses Bench.new

  connection.mark_idle()
  _ = connection.peek(1)
  if protocol.is_browser_handshake(connection.buffered()) { return }

  loop {
    connection.mark_idle()  // A shutdown doesn't wait for a connection that is between requests.
    request = protocol.parse(connection.read_line(max_line_size)) catch protocol.BadLine(bad) {
      match bad {
        // This closes the connection, so that the request's body can't work the mattress.
        :web_request => return connection.send("ERR unknown_command\n")
        :unknown_command => connection.send("ERR unknown_command\n")
        :usage(usage) => connection.send("ERR usage {usage}\n")
      }

      continue
    }

    // Earlier replies shouldn't be held up while time passes.
    if request is :wait(_) | :watch(_) { connection.flush() }
    connection.send("{carry_out(request)}\n")
  }
}

fn carry_out(request: Request) -> Text {
  match request {
    :show(report) => shared_state.read(Workshop, bench => report.reply(bench))
    :act(action) => {
      shared_state.change(Workshop, (bench, _) => bench.act(action)) catch e {
        return match e {
          controller.Refusal(refusal) => "ERR {refusal.name}"
          mattress.TooManyHoles(_) => "ERR too_many_holes"
          alarms.NoAlarm(_) => "ERR no_alarm"
        }
      }

      "OK"
    }
    :wait(seconds) => {
      if not workshop.pass_time(seconds) { fail listener.EndReason.aborted }
      "OK"
    }
    :watch(seconds) => {
      waited = workshop.watch(seconds) else fail listener.EndReason.aborted
      "OK waited={waited}"
    }
  }
}

// The listener calls this whenever a connection ends, unless handle_connection returned normally.
pub fn send_goodbye(socket: net.Conn, reason: listener.EndReason) {
  match reason {
    :full => _ = Net.write(socket, "ERR full\n")
    :too_long => _ = Net.write(socket, "ERR too_long\n")
    :draining | :idle | :stopped(_) | :closed | :aborted => {}
  }
}
