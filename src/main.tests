// These tests run the real main on a simulated network and clock. So do those in server_tests/,
// which has a file for each subject.
import tasks
import server/scenarios { checkpoint, send_sigterm, wait, write_bytes }
import ./report { Report }
import ./server_tests/helpers { Session, line_for, reply_to, send }

with scenarios

// Only WAIT and WATCH move the bench's time, so that each reply is exact.
pub fn with_server(scenario: fn()) {
  scenarios.run(main, settings: ["--listen", "127.0.0.1:8090", "--speed", "0"], scenario)
}

// ---- README.md's examples ----

// Types the lines that are marked `>`, and expects the session to look just like this.
fn expect_session(shown: Str) {
  with_server(() => {
    typed = shown.lines().filter_map(line => line.strip_prefix("> "))
    expect typed.map(line => "> {line}\n{send("a", line)}").join("\n") == shown
  })
}

test "README.md's example of relieving a dummy" {
  expect_session("""
    > WEIGHT 70
    OK
    > START
    OK
    > WAIT 850
    OK
    > REGIONS
    OK 4
    head estimate=5.6 target=23.2 unrelieved=226
    back estimate=23.8 target=30.5 unrelieved=206
    seat estimate=29.4 target=32.8 unrelieved=186
    legs estimate=11.2 target=25.5 unrelieved=246
    > DUMMY
    OK 4
    head load=5.6 on_a=0.0 on_b=5.6 bottomed_out=no
    back load=23.8 on_a=0.0 on_b=23.8 bottomed_out=no
    seat load=29.4 on_a=0.0 on_b=29.4 bottomed_out=no
    legs load=11.2 on_a=0.0 on_b=11.2 bottomed_out=no
    > WAIT 300
    OK
    > DUMMY
    OK 4
    head load=5.6 on_a=5.6 on_b=0.0 bottomed_out=no
    back load=23.8 on_a=23.8 on_b=0.0 bottomed_out=no
    seat load=29.4 on_a=29.4 on_b=0.0 bottomed_out=no
    legs load=11.2 on_a=11.2 on_b=0.0 bottomed_out=no
    """)
}

test "README.md's example of finding a leak, patching it and packing" {
  expect_session("""
    > PUNCTURE back_b 3
    OK
    > TEST
    OK
    > WAIT 1200
    OK
    > LEAKS
    OK 8
    head_a sound before=60.0 after=60.0
    head_b sound before=60.0 after=60.0
    back_a sound before=60.0 after=60.0
    back_b leaking before=57.5 after=52.4
    seat_a sound before=60.0 after=60.0
    seat_b sound before=60.0 after=60.0
    legs_a sound before=60.0 after=60.0
    legs_b sound before=60.0 after=60.0
    > PATCH back_b
    OK
    > TEST
    OK
    > WAIT 1200
    OK
    > LEAKS
    OK 8
    head_a sound before=60.0 after=60.0
    head_b sound before=60.0 after=60.0
    back_a sound before=60.0 after=60.0
    back_b sound before=57.1 after=57.1
    seat_a sound before=60.0 after=60.0
    seat_b sound before=60.0 after=60.0
    legs_a sound before=60.0 after=60.0
    legs_b sound before=60.0 after=60.0
    > ALARMS
    OK 1
    leak_back_b since=81 times=1 state=ended ended_at=1212
    > ACK all
    OK
    > PACK
    OK
    > WAIT 60
    OK
    > STATUS
    OK time=2460 power=on mode=idle
    > ALARMS
    OK 0
    """)
}

// ---- The server as a whole ----

// The proofs are about a Bench, so this checks that the server is no more than a way to reach one.
test "the server does to its bench just what its clients ask" (session: Session) {
  with_server(() => {
    var model = Bench.new()
    for at, (action, seconds) in session {
      client = "client-{at}"
      expect send(client, line_for(action)) == reply_to(edit model, action)
      expect send(client, "WAIT {seconds}") == "OK"
      for _ in 0..seconds { model.run(1) }
      for kind in Report.all { expect send(client, kind.name) == kind.reply(model) }
      scenarios.close(client)
    }
  })
}

// ---- The clock, and shutting down ----

test "the waits of clients that act at once add up" {
  with_server(() => {
    replies = simulate(only: [], () => tasks.map_index(3, i => send("client-{i}", "WAIT 700")))
    expect replies == ["OK", "OK", "OK"]
    expect send("a", "STATUS").starts_with("OK time=2100 ")
  })
}

test "by default time passes by itself, so nursing mode ends with nobody connected" {
  scenarios.run(main, settings: ["--listen", "127.0.0.1:8090"], () => {
    expect send("a", "NURSE") == "OK"
    scenarios.close("a")
    wait(1190s)
    expect send("b", "STATUS").contains("mode=nursing")
    wait(15s)
    expect send("b", "STATUS").ends_with("mode=alternating")
  })
}

test "at a higher speed, a second is a minute, and a shutdown stops the clock" {
  scenarios.run(main, settings: ["--listen", "127.0.0.1:8090", "--speed", "60"], () => {
    wait(10.5s)
    expect send("a", "STATUS").starts_with("OK time=600 ")

    since = checkpoint()
    send_sigterm()
    expect since.exit_codes() == [0]
  })
}

test "a shutdown doesn't wait for an idle client" {
  with_server(() => {
    _ = write_bytes("silent", "", 1s)
    expect send("a", "WEIGHT 70") == "OK"
    since = checkpoint()
    send_sigterm()
    expect since.exit_codes() == [0]
    expect checkpoint().at - since.at < 1000
  })
}
