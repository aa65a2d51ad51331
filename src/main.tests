// These tests run the real main on a simulated network and clock.
import tasks
import server/scenarios { checkpoint, send_sigterm, write_bytes }

fn with_server(scenario: fn()) {
  scenarios.run(main, settings: ["--listen", "127.0.0.1:8090"], scenario)
}

// Sends lines on the named connection, which stays open, and returns the lines that come back.
fn send(connection: Str, lines: Str) -> Text {
  write_bytes(connection, "{lines}\n", 1s).bytes().utf8_lossy().trim_suffix("\n")
}

test "every client sees the same dummy, and the backrest moves its weight" with scenarios {
  with_server(() => {
    expect send("a", "WEIGHT 100\r\nBACKREST 35") == "OK\nOK"
    expect send("b", "DUMMY") == """
      OK 4
      head load=6.0
      back load=25.5
      seat load=52.5
      legs load=16.0
      """
  })
}

test "the pump fills one group after another" with scenarios {
  with_server(() => {
    expect send("a", "START\nWAIT 25\nSTATUS") == "OK\nOK\nOK time=25 mode=alternating"
    expect send("a", "GROUPS") == """
      OK 8
      head_a pressure=20.0 valve=closed
      head_b pressure=5.0 valve=filling
      back_a pressure=0.0 valve=closed
      back_b pressure=0.0 valve=closed
      seat_a pressure=0.0 valve=closed
      seat_b pressure=0.0 valve=closed
      legs_a pressure=0.0 valve=closed
      legs_b pressure=0.0 valve=closed
      """
  })
}

test "the waits of clients that act at once add up" with scenarios {
  with_server(() => {
    replies = simulate(only: [], () => tasks.map_index(3, i => send("client-{i}", "WAIT 700")))
    expect replies == ["OK", "OK", "OK"]
    expect send("a", "STATUS").starts_with("OK time=2100 ")
  })
}

test "a bad argument keeps the connection, and an unknown command closes it" with scenarios {
  with_server(() => {
    expect send("a", "WEIGHT 251\nWEIGHT 1") == "ERR usage WEIGHT 0..250\nOK"

    reply = write_bytes("a", "JUMP\nWEIGHT 1\n", 1s)
    expect reply.bytes() == "ERR unknown_command\n"
    expect reply.is_closed()

    expect send("b", "WEIGHT {"0".repeat(300)}") == "ERR too_long"
  })
}

test "a shutdown doesn't wait for an idle client" with scenarios {
  with_server(() => {
    expect send("a", "WEIGHT 70") == "OK"
    since = checkpoint()
    send_sigterm()
    expect since.exit_codes() == [0]
    expect checkpoint().at - since.at < 1000
  })
}
