// These tests run the real main on a simulated network and clock.
import server/scenarios { checkpoint, send_sigterm, write_bytes }

fn with_server(scenario: fn()) {
  scenarios.run(main, settings: ["--listen", "127.0.0.1:8090"], scenario)
}

// Sends lines on the named connection, which stays open, and returns the lines that come back.
fn send(connection: Str, lines: Str) -> Text {
  write_bytes(connection, "{lines}\n", 1s).bytes().utf8_lossy().trim_suffix("\n")
}

test "every client sees the same dummy, and the backrest moves its weight" with scenarios {
  with_server(() => {
    expect send("a", "WEIGHT 100\r\nBACKREST 35") == "OK\nOK"
    expect send("b", "DUMMY") == """
      OK 4
      head load=6.0
      back load=25.5
      seat load=52.5
      legs load=16.0
      """
  })
}

test "a bad argument keeps the connection, and an unknown command closes it" with scenarios {
  with_server(() => {
    expect send("a", "WEIGHT 251\nWEIGHT 1") == "ERR usage WEIGHT 0..250\nOK"

    reply = write_bytes("a", "JUMP\nWEIGHT 1\n", 1s)
    expect reply.bytes() == "ERR unknown_command\n"
    expect reply.is_closed()

    expect send("b", "WEIGHT {"0".repeat(300)}") == "ERR too_long"
  })
}

test "a shutdown doesn't wait for an idle client" with scenarios {
  with_server(() => {
    expect send("a", "WEIGHT 70") == "OK"
    since = checkpoint()
    send_sigterm()
    expect since.exit_codes() == [0]
    expect checkpoint().at - since.at < 1000
  })
}
