// What becomes of the lines that a client leaves behind.
import net
import server/scenarios { wait }
import ../bench { Action, Bench }
import ../main { with_server }
import ../report { Report }
import ./helpers { Session, line_for, reply_to, send }

with scenarios

// Sends the bytes and hangs up at once, without reading. The server then has a second.
fn send_and_hang_up(bytes: [u8], is_half_close: Bool = false) {
  script = net.connect("127.0.0.1", 8090)
  script.add(bytes)
  if is_half_close { Net.shutdown(script) } else { Net.close(script) }
  wait(1s)
}

// How a client's input ends, after its whole lines.
type Ending = nothing | unfinished(Action) | web_request_then_cpr | long_line_then_cpr

fn Ending.text(self) -> Text {
  match self {
    :nothing => ""
    :unfinished(action) => line_for(action)
    :web_request_then_cpr => "POST / HTTP/1.1\nCPR\nCPR"
    :long_line_then_cpr => "CPR{" ".repeat(254)}\nCPR\nCPR"
  }
}

test "CPR is obeyed behind two waits, though its client has hung up" {
  with_server(() => {
    send_and_hang_up("WEIGHT 70\nSTART\nWAIT 600\nBACKREST 30\nWAIT 600\nCPR\n")
    expect send("b", "STATUS") == "OK time=1200 power=on mode=emergency"
  })
}

test "of the lines that a hang-up leaves unfinished, only CPR is obeyed" {
  with_server(() => {
    (unfinished, mode) = each(("CPR", "emergency"), ("WEIGHT 7", "alternating"))
    send_and_hang_up("START\n{unfinished}")
    expect send("b", "STATUS") == "OK time=0 power=on mode={mode}"
    expect send("b", "DUMMY").count(" load=0.0 ") == 4
  })
}

test "a CPR that's read after a hang-up may have 256 bytes too" {
  with_server(() => {
    (size, mode) = each((256, "emergency"), (257, "alternating"))

    // The waits' replies find the client gone before the server has come to the last line.
    (waits, time) = each(("", 0), ("WAIT 600\nWAIT 600\n", 1200))
    last_line = "{"CPR".pad_end(size)}{each("", "\n", "\r\n")}"
    send_and_hang_up("START\n{waits}{last_line}", is_half_close: each(false, true))
    expect send("b", "STATUS") == "OK time={time} power=on mode={mode}"
  })
}

test "a client that hangs up leaves the bench as one that stayed for its replies would" (
  session: Session,
  ending: Ending,
  has_crlf: Bool,
) {
  // The longest filler is more than the server reads at once. The simulated network throws the rest
  // away after a full close, as Linux doesn't, so test/run.stet tries that.
  filler = each("", "STATUS\n\nCRP\n", "GROUPS{" ".repeat(250)}\n".repeat(17))
  is_half_close = filler.size > 4096 or each(false, true)
  with_server(() => {
    var model = Bench.new(), input = ""
    for (action, seconds) in session {
      input.add("{line_for(action)}\nWAIT {seconds}\n{filler}")
      _ = reply_to(edit model, action)
      model.run(seconds)
    }

    input.add(ending.text())
    if ending is :unfinished(:press(:cpr)) { model.act(:press(:cpr)) }
    send_and_hang_up(if has_crlf { input.replace("\n", "\r\n") } else { input }, is_half_close)
    for kind in Report.all { expect send("b", kind.name) == kind.reply(model) }
  })
}

test "CPR is obeyed once the server gives up on a client that reads no replies" {
  with_server(() => {
    script = net.connect("127.0.0.1", 8090)
    script.add("{"GROUPS\nWAIT 1\n".repeat(1000)}CPR{each("\n", "")}".bytes)
    wait(65s)
    expect send("b", "STATUS") == "OK time=1000 power=on mode=emergency"
    Net.close(script)
  })
}
