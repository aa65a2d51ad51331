// A short check of the built server, for what a simulation can't show: real sockets and speed.
// It runs in an empty folder, with the program's path in PROGRAM and a free port in PORT.
import exec
import net
import settings
import tasks
import unix

fn main() {
  port = settings.port("PORT") else panic("PORT isn't set")
  with_server(port, () => check_longest_waits(port))
  with_server(port, () => check_cpr_in_a_crowd(port))
  with_server(port, () => check_cpr_after_stray_lines(port))
  with_server(port, () => check_longest_watches(port))
  with_server(port, () => check_packing_in_a_crowd(port))
  with_server(port, () => check_hanging_up(port))
  with_server(port, () => check_failures_to_start(port))
  if Process.system() is not :windows {
    with_server(port, max_files: 128, () => check_cpr_among_silent_clients(port))
  }
}

fn program_path() -> Setting { Env.get("PROGRAM") else panic("PROGRAM isn't set") }

fn with_server<E>(port: net.Port, max_files: Size? = none, run_check: fn() fails E) {
  program = program_path()
  flags: List<Text> = ["--listen", "127.0.0.1:{port}", "--speed", "0"]
  command = if max_files is some(limit) {
    exec.any_program(
      "sh",
      ["-c", "ulimit -n {limit} && exec \"$@\"", "sh", copy Str(program)] + flags,
    )
  } else {
    exec.any_program(program, flags)
  }

  :started(server) = exec.start(command, exec.Start { output: :pipe, error: :inherit })
    else panic("the server didn't start")
  if Exec.stream(server, :output)?.next() is none { panic("the server didn't start") }

  run_check()

  // On Windows, :term is a kill.
  stopped = exec.stop(server, :term, 10s)
  if stopped is not :exited(0) and Process.system() is not :windows {
    panic("the server didn't stop cleanly")
  }
}

fn check_longest_waits(port: net.Port) {
  var clients = List<net.Conn>()
  for _ in 0..100 { clients.push(net.connect("127.0.0.1", port)) }
  for client in clients { client.add("WEIGHT 250\n".bytes) }
  for client in clients { expect_reply(client, "OK") }

  nurse = net.connect("127.0.0.1", port)
  ask(nurse, "BACKREST 70", "OK")
  ask(nurse, "PUNCTURE seat_a 1000", "OK")
  ask(nurse, "START", "OK")

  // CPR gets through while every other client is running the longest wait.
  for client in clients { client.add("WAIT 86400\n".bytes) }
  asked_at = Clock.monotonic()
  ask(nurse, "CPR", "OK")
  if Clock.monotonic() - asked_at > 2s { panic("CPR was held up") }

  for client in clients { expect_reply(client, "OK") }
  ask(nurse, "STATUS", "OK time=8640000 power=on mode=emergency")
}

// CPR gets through from a new client too, when a crowd has many seconds of work lined up.
fn check_cpr_in_a_crowd(port: net.Port) {
  ask(net.connect("127.0.0.1", port), "START", "OK")
  var crowd = List<net.Conn>()
  for _ in 0..400 { crowd.push(net.connect("127.0.0.1", port)) }
  for client in crowd { client.add("WAIT 86400\n".repeat(5).bytes) }

  for _ in 0..4 {
    _ = tasks.sleep(250ms)
    asked_at = Clock.monotonic()
    ask(net.connect("127.0.0.1", port), "CPR", "OK")
    if Clock.monotonic() - asked_at > 2s { panic("a new client's CPR was held up") }
  }
}

// A million stray lines don't wear out the connection. Their replies are read a batch at a time.
fn check_cpr_after_stray_lines(port: net.Port) {
  nurse = net.connect("127.0.0.1", port)
  expected = "ERR unknown_command\n".repeat(10_000)
  for _ in 0..100 {
    nurse.add("\nCRP\n".repeat(5000).bytes)
    var replies = List<u8>()
    while replies.size < expected.size {
      replies.extend(nurse.next() else panic("the server hung up"))
    }

    if replies != expected.bytes { panic("a stray line got the wrong reply") }
  }

  ask(nurse, "CPR", "OK")
  ask(nurse, "STATUS", "OK time=0 power=on mode=emergency")
}

// CPR gets through a crowd of the longest watches, and none of them passes a second after it.
fn check_longest_watches(port: net.Port) {
  nurse = net.connect("127.0.0.1", port)
  ask(nurse, "START", "OK")
  ask(nurse, "WATCH 86400", "OK waited=86400")

  var crowd = List<net.Conn>()
  for _ in 0..400 { crowd.push(net.connect("127.0.0.1", port)) }
  for client in crowd { client.add("WATCH 86400\n".bytes) }
  _ = tasks.sleep(250ms)
  asked_at = Clock.monotonic()
  ask(nurse, "CPR", "OK")
  if Clock.monotonic() - asked_at > 2s { panic("CPR was held up by the watches") }

  var time = 86_400
  for client in crowd {
    reply = read_reply(client)
    time += reply.strip_prefix("OK waited=")?.to_int() else panic("a watch replied {reply}")
  }

  ask(nurse, "STATUS", "OK time={time} power=on mode=emergency")
  ask(nurse, "ALARMS", "OK 1\nemergency since={time} times=1 state=sounding")
}

// Nursing pressure is let out while a crowd runs the longest waits, and it stays flat.
fn check_packing_in_a_crowd(port: net.Port) {
  packer = net.connect("127.0.0.1", port)
  for request in ["NURSE", "WAIT 1199", "PACK"] { ask(packer, request, "OK") }

  var crowd = List<net.Conn>()
  for _ in 0..100 { crowd.push(net.connect("127.0.0.1", port)) }
  for client in crowd { client.add("WAIT 86400\n".bytes) }
  for client in crowd { expect_reply(client, "OK") }

  ask(packer, "STATUS", "OK time=8641199 power=on mode=idle")
  packer.add("GROUPS\n".bytes)
  groups = read_reply(packer, line_count: 9)
  if groups.count("pressure=0.0 valve=closed") != 8 { panic("it isn't flat: {groups}") }
}

// Clients leave by a close or a reset, with up to 42 KB of lines that the server has yet to read.
fn check_hanging_up(port: net.Port) {
  nurse = net.connect("127.0.0.1", port)
  var time = 0
  for waits in [0, 2, 6000] {
    for is_reset in [false, true] {
      for ending in ["\n", ""] {
        script = net.connect("127.0.0.1", port)
        script.add("{"WAIT 1\n".repeat(waits)}CPR{ending}".bytes)
        if is_reset { net.reset(script) } else { Net.close(script) }
        time += waits
        await_status(nurse, "OK time={time} power=on mode=emergency")
        ask(nurse, "RESET", "OK")
        ask(nurse, "PACK", "OK")  // This keeps it flat for the next RESET.
      }
    }
  }

  // A client that has only finished sending still gets its replies.
  nurse.add("CPR".bytes)
  Net.shutdown(nurse)
  expect_reply(nurse, "OK")
}

// Clients that have gone silent can't keep a new one's CPR out of a full server.
fn check_cpr_among_silent_clients(port: net.Port) {
  var crowd = List<net.Conn>()
  loop {
    client = net.connect("127.0.0.1", port)
    client.add("START\n".bytes)
    if read_reply(client) == "ERR full" { break }
    crowd.push(client)
  }

  _ = tasks.sleep(6s)
  nurse = net.connect("127.0.0.1", port)
  ask(nurse, "CPR", "OK")

  // Just one has lost its place, and it's told so.
  for client in crowd { client.add("STATUS\n".bytes) }
  replies = crowd.map(client => read_reply(client))
  served = replies.count(reply => reply == "OK time=0 power=on mode=emergency")
  if served != crowd.size - 1 or not replies.has("ERR full") { panic("they got {replies}") }
}

// The port is in use, since a server is running.
fn check_failures_to_start(port: net.Port) {
  address = "127.0.0.1:{port}"
  expect_exit(["--listen", address, "--speed", "3601"], 2, "--speed must be 0 to 3600")
  expect_exit([], 2, "--listen is needed")
  expect_exit(["--listen", address], 1, "already in use")
}

fn expect_exit(flags: [Text], code: Int, reason: Str) {
  run = exec.run(exec.any_program(program_path(), flags), timeout: 10s)
  said = run.error.utf8_lossy()
  if run.status != :exited(code) or not said.contains(reason) {
    panic("with {flags}, it ended as {run.status} and said {said}")
  }
}

fn await_status(client: net.Conn, expected: Str) {
  for _ in 0..1000 {
    client.add("STATUS\n".bytes)
    if read_reply(client) == expected { return }
    _ = tasks.sleep(10ms)
  }

  ask(client, "STATUS", expected)
}

fn ask(client: net.Conn, request: Str, expected: Str) {
  client.add("{request}\n".bytes)
  expect_reply(client, expected)
}

// Reads as many lines as are expected, so the client must have only one request waiting.
fn expect_reply(client: net.Conn, expected: Str) {
  reply = read_reply(client, line_count: expected.lines().size)
  if reply != expected { panic("expected {expected}, but got {reply}") }
}

fn read_reply(client: net.Conn, line_count: Size = 1) -> Text {
  var reply = List<u8>()
  while reply.count(byte => byte == '\n') < line_count {
    reply.extend(client.next() else panic("the server hung up"))
  }

  reply.utf8_lossy().trim()
}
