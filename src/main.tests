// These tests run the real main on a simulated network and clock. So do those in server_tests/,
// which has a file for each subject.
import tasks
import server/scenarios { checkpoint, send_sigterm, wait, write_bytes }
import ./report { Report }
import ./server_tests/helpers { Session, line_for, reply_to, send }

with scenarios

// Only WAIT and WATCH move the bench's time, so that each reply is exact.
pub fn with_server(scenario: fn()) {
  scenarios.run(main, settings: ["--listen", "127.0.0.1:8090", "--speed", "0"], scenario)
}

// ---- The server as a whole ----

test "the README's example" {
  with_server(() => {
    expect send("a", "WEIGHT 70\nSTART\nWAIT 850") == "OK\nOK\nOK"
    expect send("a", "REGIONS") == """
      OK 4
      head estimate=5.6 target=23.2 unrelieved=226
      back estimate=23.8 target=30.5 unrelieved=206
      seat estimate=29.4 target=32.8 unrelieved=186
      legs estimate=11.2 target=25.5 unrelieved=246
      """
  })
}

// The proofs are about a Bench, so this checks that the server is no more than a way to reach one.
test "the server does to its bench just what its clients ask" (session: Session) {
  with_server(() => {
    var model = Bench.new()
    for at, (action, seconds) in session {
      client = "client-{at}"
      expect send(client, line_for(action)) == reply_to(edit model, action)
      expect send(client, "WAIT {seconds}") == "OK"
      for _ in 0..seconds { model.run(1) }
      for kind in Report.all { expect send(client, kind.name) == kind.reply(model) }
      scenarios.close(client)
    }
  })
}

// ---- The clock, and shutting down ----

test "the waits of clients that act at once add up" {
  with_server(() => {
    replies = simulate(only: [], () => tasks.map_index(3, i => send("client-{i}", "WAIT 700")))
    expect replies == ["OK", "OK", "OK"]
    expect send("a", "STATUS").starts_with("OK time=2100 ")
  })
}

test "by default time passes by itself, so nursing mode ends with nobody connected" {
  scenarios.run(main, settings: ["--listen", "127.0.0.1:8090"], () => {
    expect send("a", "NURSE") == "OK"
    scenarios.close("a")
    wait(1190s)
    expect send("b", "STATUS").contains("mode=nursing")
    wait(15s)
    expect send("b", "STATUS").ends_with("mode=alternating")
  })
}

test "at a higher speed, a second is a minute, and a shutdown stops the clock" {
  scenarios.run(main, settings: ["--listen", "127.0.0.1:8090", "--speed", "60"], () => {
    wait(10.5s)
    expect send("a", "STATUS").starts_with("OK time=600 ")

    since = checkpoint()
    send_sigterm()
    expect since.exit_codes() == [0]
  })
}

test "a shutdown doesn't wait for an idle client" {
  with_server(() => {
    _ = write_bytes("silent", "", 1s)
    expect send("a", "WEIGHT 70") == "OK"
    since = checkpoint()
    send_sigterm()
    expect since.exit_codes() == [0]
    expect checkpoint().at - since.at < 1000
  })
}
