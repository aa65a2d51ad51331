// A short check of the built server, for what a simulation can't show: real sockets and speed.
// It runs in an empty folder, with the program's path in PROGRAM and a free port in PORT.
import exec
import net
import settings
import tasks
import unix

fn main() {
  port = settings.port("PORT") else panic("PORT isn't set")
  with_server(port, () => check_longest_waits(port))
  with_server(port, () => check_cpr_in_a_crowd(port))
  with_server(port, () => check_longest_watches(port))
  with_server(port, () => check_packing_in_a_crowd(port))
  with_server(port, () => check_cpr_after_stray_lines(port))
  with_server(port, () => check_hanging_up(port))
  if Process.system() is not :windows {
    with_server(port, max_files: 128, () => check_cpr_among_silent_clients(port))
  }

  with_server(port, () => check_failures_to_start(port))
}

// ---- Crowds with long waits ----

fn check_longest_waits(port: net.Port) {
  crowd = start_crowd(port, 100, "WEIGHT 250\n")
  for client in crowd { expect_reply(client, "OK") }

  nurse = connect(port)
  ask(nurse, "BACKREST 70", "OK")
  ask(nurse, "PUNCTURE seat_a 1000", "OK")
  ask(nurse, "START", "OK")

  // CPR gets through while every other client is running the longest wait.
  for client in crowd { client.add("WAIT 86400\n".bytes) }
  expect_prompt("CPR among the waits", () => ask(nurse, "CPR", "OK"))

  for client in crowd { expect_reply(client, "OK") }
  ask(nurse, "STATUS", "OK time=8640000 power=on mode=emergency")
}

// CPR gets through from a new client too, when a crowd has many seconds of work lined up.
fn check_cpr_in_a_crowd(port: net.Port) {
  ask(connect(port), "START", "OK")
  crowd = start_crowd(port, 400, "WAIT 86400\n".repeat(5))

  for _ in 0..4 {
    _ = tasks.sleep(250ms)
    expect_prompt("a new client's CPR", () => ask(connect(port), "CPR", "OK"))
  }

  for client in take crowd { Net.close(client) }
}

// CPR gets through a crowd of the longest watches, and none of them passes a second after it.
fn check_longest_watches(port: net.Port) {
  nurse = connect(port)
  ask(nurse, "START", "OK")
  ask(nurse, "WATCH 86400", "OK waited=86400")

  crowd = start_crowd(port, 400, "WATCH 86400\n")
  _ = tasks.sleep(250ms)
  expect_prompt("CPR among the watches", () => ask(nurse, "CPR", "OK"))

  var time = 86_400
  for client in crowd {
    reply = read_reply(client)
    time += reply.strip_prefix("OK waited=")?.to_int() else panic("a watch replied {reply}")
  }

  ask(nurse, "STATUS", "OK time={time} power=on mode=emergency")
  ask(nurse, "ALARMS", "OK 1\nemergency since={time} times=1 state=sounding")
}

// Nursing pressure is let out while a crowd runs the longest waits, and it stays flat.
fn check_packing_in_a_crowd(port: net.Port) {
  packer = connect(port)
  for request in ["NURSE", "WAIT 1199", "PACK"] { ask(packer, request, "OK") }

  crowd = start_crowd(port, 100, "WAIT 86400\n")
  for client in crowd { expect_reply(client, "OK") }

  ask(packer, "STATUS", "OK time=8641199 power=on mode=idle")
  packer.add("GROUPS\n".bytes)
  groups = read_reply(packer, line_count: 9)
  if groups.count("pressure=0.0 valve=closed") != 8 { panic("it isn't flat: {groups}") }
}

// ---- Careless clients ----

// A million stray lines don't wear out the connection. Their replies are read a batch at a time.
fn check_cpr_after_stray_lines(port: net.Port) {
  nurse = connect(port)
  expected = "ERR unknown_command\n".repeat(10_000)
  for _ in 0..100 {
    nurse.add("\nCRP\n".repeat(5000).bytes)
    var replies = List<u8>()
    while replies.size < expected.size {
      replies.extend(nurse.next() else panic("the server hung up"))
    }

    if replies != expected.bytes { panic("a stray line got the wrong reply") }
  }

  ask(nurse, "CPR", "OK")
  ask(nurse, "STATUS", "OK time=0 power=on mode=emergency")
}

// Clients leave by a close or a reset, with up to 42 KB of lines that the server has yet to read.
fn check_hanging_up(port: net.Port) {
  nurse = connect(port)
  var time = 0
  for waits in [0, 2, 6000] {
    for is_reset in [false, true] {
      for ending in ["\n", ""] {
        script = connect(port)
        script.add("{"WAIT 1\n".repeat(waits)}CPR{ending}".bytes)
        if is_reset { net.reset(script) } else { Net.close(script) }
        time += waits
        await_status(nurse, "OK time={time} power=on mode=emergency")
        ask(nurse, "RESET", "OK")
        ask(nurse, "PACK", "OK")  // This keeps it flat for the next RESET.
      }
    }
  }

  // A client that has only finished sending still gets its replies.
  nurse.add("CPR".bytes)
  Net.shutdown(nurse)
  expect_reply(nurse, "OK")
}

// Clients that have gone silent can't keep a new one's CPR out of a full server.
fn check_cpr_among_silent_clients(port: net.Port) {
  var crowd = List<net.Conn>()
  loop {
    client = connect(port)
    client.add("START\n".bytes)
    if read_reply(client) == "ERR full" { break }
    crowd.push(client)
  }

  _ = tasks.sleep(6s)
  nurse = connect(port)
  ask(nurse, "CPR", "OK")

  // Just one has lost its place, and it's told so.
  for client in crowd { client.add("STATUS\n".bytes) }
  replies = crowd.map(client => read_reply(client))
  served = replies.count(reply => reply == "OK time=0 power=on mode=emergency")
  if served != crowd.size - 1 or not replies.has("ERR full") { panic("they got {replies}") }
}

// ---- Starting up ----

// The port is in use, since a server is running.
fn check_failures_to_start(port: net.Port) {
  address = "127.0.0.1:{port}"
  expect_exit(["--listen", address, "--speed", "3601"], 2, "--speed must be 0 to 3600")
  expect_exit([], 2, "--listen is needed")
  expect_exit(["--listen", address], 1, "already in use")
}

// ---- Running the program ----

fn program_path() -> Setting { Env.get("PROGRAM") else panic("PROGRAM isn't set") }

fn with_server<E>(port: net.Port, max_files: Size? = none, run_check: fn() fails E) {
  program = program_path()
  flags: List<Text> = ["--listen", "127.0.0.1:{port}", "--speed", "0"]
  command = if max_files is some(limit) {
    exec.any_program(
      "sh",
      ["-c", "ulimit -n {limit} && exec \"$@\"", "sh", copy Str(program)] + flags,
    )
  } else {
    exec.any_program(program, flags)
  }

  :started(server) = exec.start(command, exec.Start { output: :pipe, error: :inherit })
    else panic("the server didn't start")
  if Exec.stream(server, :output)?.next() is none { panic("the server didn't start") }

  run_check()

  // On Windows, :term is a kill.
  stopped = exec.stop(server, :term, 10s)
  if stopped is not :exited(0) and Process.system() is not :windows {
    panic("the server didn't stop cleanly")
  }
}

fn expect_exit(flags: [Text], code: Int, reason: Str) {
  run = exec.run(exec.any_program(program_path(), flags), timeout: 10s)
  said = run.error.utf8_lossy()
  if run.status != :exited(code) or not said.contains(reason) {
    panic("with {flags}, it ended as {run.status} and said {said}")
  }
}

// ---- Talking to it ----

fn connect(port: net.Port) -> net.Conn { net.connect("127.0.0.1", port) }

// Connects this many clients, and then each sends the lines without waiting for a reply.
fn start_crowd(port: net.Port, size: Size, lines: Str) -> List<net.Conn> {
  var crowd = List<net.Conn>()
  for _ in 0..size { crowd.push(connect(port)) }
  for client in crowd { client.add(lines.bytes) }
  crowd
}

fn expect_prompt<E>(what: Str, request: fn() fails E) {
  asked_at = Clock.monotonic()
  request()
  if Clock.monotonic() - asked_at > 2s { panic("{what} was held up") }
}

fn await_status(client: net.Conn, expected: Str) {
  for _ in 0..1000 {
    client.add("STATUS\n".bytes)
    if read_reply(client) == expected { return }
    _ = tasks.sleep(10ms)
  }

  ask(client, "STATUS", expected)
}

fn ask(client: net.Conn, request: Str, expected: Str) {
  client.add("{request}\n".bytes)
  expect_reply(client, expected)
}

// Reads as many lines as are expected, so the client must have only one request waiting.
fn expect_reply(client: net.Conn, expected: Str) {
  reply = read_reply(client, line_count: expected.lines().size)
  if reply != expected { panic("expected {expected}, but got {reply}") }
}

fn read_reply(client: net.Conn, line_count: Size = 1) -> Text {
  var reply = List<u8>()
  while reply.count(byte => byte == '\n') < line_count {
    reply.extend(client.next() else panic("the server hung up"))
  }

  reply.utf8_lossy().trim()
}
