// Handles one connection: it reads each line, carries it out, and sends the reply.

import net
import shared_state
import tasks
import server/listener
import ./alarms
import ./bench { Bench }
import ./controller
import ./input { Input }
import ./mattress
import ./protocol { Request }
import ./workshop { Workshop }

pub const options: listener.Options = listener.Options {
  shutdown_timeout: 4s,
  idle_timeout: forever,  // A client may wait any time before it sends CPR.
  evict_when_full: :any_idle,  // Otherwise silent clients could keep a new one out for good.
  queues_new_callers: false,  // A new client may be bringing CPR, so it can't wait for a lull.
  http: true,  // The listener would hang up on a web request with no reply, so we turn it away.
  limits: tasks.Limits { cpu: :per_slice(10s), memory: 1 << 20 },
}

pub fn handle_connection(edit connection: listener.Connection) {
  // A new bench would forget an emergency, and the time without relief.
  claim never uses Bench.new

  connection.mark_idle()
  _ = connection.peek(1)
  if protocol.is_browser_handshake(connection.buffered()) { return }

  var input = Input.new()
  answer_each_line(edit connection, edit input)
  if input.end_reason is some(reason) { fail reason }  // The listener then calls `send_goodbye`.
}

fn answer_each_line(edit connection: listener.Connection, edit input: Input) {
  loop {
    match input.next(edit connection) {
      :line(line) => if answer(edit connection, line) is :hang_up { return }
      :unfinished(line) => {
        // Any other unfinished line might have been cut short, as WEIGHT 7 is from WEIGHT 70.
        if protocol.is_cpr(line) { _ = answer(edit connection, line) }
        return
      }
      :dropped => return
    }
  }
}

type AfterReply = read_on | hang_up

fn answer(edit connection: listener.Connection, line: [u8]) -> AfterReply {
  request = protocol.parse(line) catch protocol.BadLine(bad) {
    match bad {
      :web_request | :unknown_command => reply(edit connection, "ERR unknown_command")
      :usage(usage) => reply(edit connection, "ERR usage {usage}")
    }

    // A web request's body mustn't work the mattress.
    return if bad is :web_request { :hang_up } else { :read_on }
  }

  // Earlier replies shouldn't be held up while time passes.
  if request is :wait(_) | :watch(_) {
    connection.flush() catch _ {}
  }

  reply(edit connection, carry_out(request))
  :read_on
}

// A reply that can't be delivered stops nothing, since a later line may be CPR.
fn reply(edit connection: listener.Connection, text: Str) {
  connection.send("{text}\n") catch _ {}
  connection.mark_idle()  // A shutdown doesn't wait for a connection that is between requests.
}

fn carry_out(request: Request) -> Text {
  match request {
    :show(report) => shared_state.read(Workshop, bench => report.reply(bench))
    :act(action) => {
      shared_state.change(Workshop, (bench, _) => bench.act(action)) catch e {
        return match e {
          controller.Refusal(refusal) => "ERR {refusal.name}"
          mattress.TooManyHoles(_) => "ERR too_many_holes"
          alarms.NoAlarm(_) => "ERR no_alarm"
        }
      }

      "OK"
    }
    :wait(seconds) => {
      if not workshop.pass_time(seconds) { fail listener.EndReason.aborted }
      "OK"
    }
    :watch(seconds) => {
      waited = workshop.watch(seconds) else fail listener.EndReason.aborted
      "OK waited={waited}"
    }
  }
}

// The listener calls this whenever a connection ends, unless handle_connection returned normally.
pub fn send_goodbye(socket: net.Conn, reason: listener.EndReason) {
  match reason {
    // A connection ends as idle only when its place has gone to a new client.
    :full | :idle => _ = Net.write(socket, "ERR full\n")
    :too_long => _ = Net.write(socket, "ERR too_long\n")
    :draining | :stopped(_) | :closed | :aborted => {}
  }
}
