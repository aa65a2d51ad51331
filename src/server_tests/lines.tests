// What the server makes of bad lines, silence and browsers.
import server/scenarios { wait, write_bytes }
import ../bench { Action }
import ../main { with_server }
import ../report { Report }
import ./helpers { line_for, send }

with scenarios

// ---- Bad and long lines ----

test "a bad argument or command keeps the connection, and a long line closes it" {
  with_server(() => {
    expect send("a", "WEIGHT 251\nWEIGHT 1") == "ERR usage WEIGHT 0..250\nOK"

    reply = write_bytes("a", "JUMP\nWEIGHT 1\n", 1s)
    expect reply.bytes() == "ERR unknown_command\nOK\n"
    expect not reply.is_closed()

    long = write_bytes("b", "WEIGHT {"0".repeat(300)}\n", 1s)
    expect long.bytes() == "ERR too_long\n"
    expect long.is_closed()
  })
}

test "a line may have 256 bytes, not counting its LF or CRLF" {
  with_server(() => {
    (size, reply, mode) = each((256, "OK\n", "alternating"), (257, "ERR too_long\n", "idle"))
    expect write_bytes("a", "{"START".pad_end(size)}{each("\n", "\r\n")}", 1s).bytes() == reply
    expect send("b", "STATUS") == "OK time=0 power=on mode={mode}"
  })
}

test "CPR is obeyed after blank and mistyped lines" {
  with_server(() => {
    _ = send("a", "WEIGHT 70\nSTART\nWAIT 1200")
    expect send("a", "\n  \nCRP\nCPR") == "{"ERR unknown_command\n".repeat(3)}OK"
    expect send("a", "WAIT 14\nSTATUS") == "OK\nOK time=1214 power=on mode=emergency"
    expect send("a", "GROUPS").count("pressure=0.0") == 8
  })
}

type Noise = List<u8> where it.size <= 200

// A line that the server can't carry out.
type Slip =
  | blank(spaces: u8)
  | swapped_letters(Action)
  | missing_letter(Action)
  | missing_argument
  | noise(Noise)

fn Slip.line(self) -> List<u8> {
  match self {
    :blank(spaces) => " ".repeat(spaces).into_bytes()
    :swapped_letters(action) => {
      var line = line_for(action).into_bytes()
      line.swap(1, 2)
      line
    }
    :missing_letter(action) => copy line_for(action).bytes[1..]
    :missing_argument => copy "WEIGHT".bytes
    // The ends keep it from being a command or a web request by chance.
    :noise(bytes) => concat(["?", bytes.filter(byte => byte != '\n'), " ?"])
  }
}

fn Slip.reply(self) -> Str {
  match self {
    :missing_argument => "ERR usage WEIGHT 0..250"
    :missing_letter(:press(:pack)) => "ERR usage ACK alarm|all"  // That leaves a bare ACK.
    else => "ERR unknown_command"
  }
}

test "no run of slips changes anything, or keeps a later CPR from being obeyed" (
  slips: List<Slip>,
  has_crlf: Bool,
  is_one_write: Bool,
) {
  with_server(() => {
    _ = send("workshop", "WEIGHT 70\nSTART\nWAIT 700")
    reports = Report.all.map(kind => kind.name).join("\n")
    before = send("workshop", reports)

    ending = if has_crlf { "\r\n" } else { "\n" }
    lines =
      slips.map(slip => concat([slip.line(), ending])) + [concat([reports, ending, "CPR", ending])]
    writes = if is_one_write { [lines.join("")] } else { lines }
    replies = writes.map(bytes => write_bytes("nurse", bytes, 1s).bytes().utf8_lossy()).join("")

    expect replies == "{slips.map(slip => "{slip.reply()}\n").join("")}{before}\nOK\n"
    expect send("nurse", "STATUS") == "OK time=700 power=on mode=emergency"
  })
}

// ---- Silence ----

test "no silence closes a connection, before its first line, after one or partway through one" {
  with_server(() => {
    (before, after) = each(("", "CPR"), ("\n", "CPR"), ("STATUS\n", "CPR"), ("CP", "R"))
    _ = write_bytes("a", before, 1s)
    wait(each(61s, 30m, 48h))
    expect send("a", after) == "OK"
    expect send("b", "STATUS") == "OK time=0 power=on mode=emergency"
  })
}

test "CPR is obeyed after 70 seconds of silence" {
  with_server(() => {
    expect send("a", "WEIGHT 70\nSTART") == "OK\nOK"
    wait(70s)
    expect send("a", "CPR\nSTATUS") == "OK\nOK time=0 power=on mode=emergency"
  })
}

// ---- Browsers ----

test "a web request closes the connection, and nothing after it is carried out" {
  with_server(() => {
    if each(false, true) { expect send("a", "CRP") == "ERR unknown_command" }

    first_line = each("POST / HTTP/1.1", "post / http/1.1", "PATCH /bed HTTP/1.1")
    lines = [first_line, "Content-Length: 6", "", "START", ""]
    reply = write_bytes("a", lines.join(each("\n", "\r\n")), 1s)
    expect reply.bytes() == "ERR unknown_command\n"
    expect reply.is_closed()
    expect send("b", "STATUS") == "OK time=0 power=on mode=idle"
  })
}

test "a browser's TLS or STUN handshake can't work the mattress" {
  with_server(() => {
    // Some of their lengths look like line ends.
    opening: List<u8> = each(
      [0x16, 3, 1, 0x0A, 0x0A, 1, 0, 0x0A, 6, 3, 3],
      [0, 3, 0x0A, 8, 0x21, 0x12, 0xA4, 0x42],
      [0, 0x1C, 0, 1, 0, 8, 0x21, 0x12, 0xA4, 0x42],
    )
    reply = write_bytes("a", concat([opening, "\nSTART\n"]), 1s)
    expect reply.bytes().is_empty() and reply.is_closed()
    expect send("b", "STATUS") == "OK time=0 power=on mode=idle"
  })
}
