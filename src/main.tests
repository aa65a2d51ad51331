// These tests run the real main on a simulated network and clock.
import tasks
import server/scenarios { checkpoint, send_sigterm, wait, write_bytes }
import ./bench { Action }
import ./report { Report }
import ./server_tests/helpers { Session, line_for, reply_to, row, rows, send, settle }

// Only WAIT and WATCH move the bench's time, so that each reply is exact.
pub fn with_server(scenario: fn()) {
  scenarios.run(main, settings: ["--listen", "127.0.0.1:8090", "--speed", "0"], scenario)
}

test "every client sees the same dummy, and the backrest moves its weight" with scenarios {
  with_server(() => {
    expect send("a", "WEIGHT 100\r\nBACKREST 35") == "OK\nOK"
    expect send("b", "DUMMY") == """
      OK 4
      head load=6.0 on_a=3.0 on_b=3.0 bottomed_out=yes
      back load=25.5 on_a=12.8 on_b=12.8 bottomed_out=yes
      seat load=52.5 on_a=26.3 on_b=26.3 bottomed_out=yes
      legs load=16.0 on_a=8.0 on_b=8.0 bottomed_out=yes
      """
  })
}

test "the README's example" with scenarios {
  with_server(() => {
    expect send("a", "WEIGHT 70\nSTART\nWAIT 850") == "OK\nOK\nOK"
    expect send("a", "REGIONS") == """
      OK 4
      head estimate=5.6 target=23.2 unrelieved=226
      back estimate=23.8 target=30.5 unrelieved=206
      seat estimate=29.4 target=32.8 unrelieved=186
      legs estimate=11.2 target=25.5 unrelieved=246
      """
  })
}

// The proofs are about a Bench, so this checks that the server is no more than a way to reach one.
test "the server does to its bench just what its clients ask" (session: Session) with scenarios {
  with_server(() => {
    var model = Bench.new()
    for at, (action, seconds) in session {
      client = "client-{at}"
      expect send(client, line_for(action)) == reply_to(edit model, action)
      expect send(client, "WAIT {seconds}") == "OK"
      for _ in 0..seconds { model.run(1) }
      for kind in Report.all { expect send(client, kind.name) == kind.reply(model) }
      scenarios.close(client)
    }
  })
}

test "the pump fills one group after another" with scenarios {
  with_server(() => {
    expect send("a", "START\nWAIT 25\nSTATUS") == "OK\nOK\nOK time=25 power=on mode=alternating"
    expect send("a", "GROUPS") == """
      OK 8
      head_a pressure=20.0 valve=closed
      head_b pressure=5.0 valve=filling
      back_a pressure=0.0 valve=closed
      back_b pressure=0.0 valve=closed
      seat_a pressure=0.0 valve=closed
      seat_b pressure=0.0 valve=closed
      legs_a pressure=0.0 valve=closed
      legs_b pressure=0.0 valve=closed
      """
  })
}

test "the dummy's weight moves from one side to the other" with scenarios {
  with_server(() => {
    _ = send("a", "WEIGHT 100\nSTART\nWAIT 1490")
    expect send("a", "DUMMY").contains("seat load=42.0 on_a=0.0 on_b=42.0 bottomed_out=no")
    expect send("a", "GROUPS").contains("seat_a pressure=0.0 valve=venting")
    _ = send("a", "WAIT 300")
    expect send("a", "DUMMY").contains("seat load=42.0 on_a=42.0 on_b=0.0 bottomed_out=no")
  })
}

test "raising the backrest firms up the seat and softens the back" with scenarios {
  with_server(() => {
    _ = send("a", "WEIGHT 100\nSTART\nWAIT 600")
    expect send("a", "REGIONS").contains("back estimate=34.0 target=34.6")
    expect send("a", "REGIONS").contains("seat estimate=42.0 target=37.8")

    expect send("a", "BACKREST 70\nREGIONS").contains("seat estimate=63.0 target=46.2")
    _ = send("a", "WAIT 900")
    expect send("a", "REGIONS").contains("back estimate=17.0 target=27.8")
    expect send("a", "REGIONS").contains("seat estimate=63.0 target=46.2")
  })
}

fn is_seat_weighed_at(kilograms: F64) -> Bool {
  (row("REGIONS", "seat").number("estimate") - kilograms).abs() <= 4
}

fn has_had_relief(region: Str) -> Bool { row("REGIONS", region).number("unrelieved") < 1200 }

test "a seat that two holes had left soft is weighed, and rests" with scenarios {
  with_server(() => {
    _ = send("a", "PUNCTURE seat_a 20\nPUNCTURE seat_b 20\nTEST\nWAIT 1800")
    _ = send("a", "WEIGHT 70\nSTART\nWAIT 600")
    expect is_seat_weighed_at(29.4)

    _ = send("a", "WAIT 85800")
    expect is_seat_weighed_at(29.4) and has_had_relief("seat")
    expect not send("a", "ALARMS").contains("unrelieved")
  })
}

test "a seat that was moved late in a power cut is weighed, and rests" with scenarios {
  with_server(() => {
    _ = send("a", "WEIGHT 70\nSTART\nWAIT 1200\nPUNCTURE seat_a 20\nPUNCTURE seat_b 20")
    _ = send("a", "NURSE\nWAIT 600\nPOWER off\nWAIT 1500\nBACKREST 10\nPOWER on\nWAIT 86400")
    expect is_seat_weighed_at(31.5) and has_had_relief("seat")
  })
}

test "a half-packed seat between two gashes is weighed, though it can't rest" with scenarios {
  with_server(() => {
    _ = send("a", "PUNCTURE back_b 1000\nPUNCTURE legs_a 1000\nTEST\nWAIT 1200")
    _ = send("a", "PACK\nWAIT 20\nWEIGHT 70\nWAIT 86400")
    expect is_seat_weighed_at(29.4) and not has_had_relief("seat")
    for group in ["seat_a", "seat_b"] { expect row("GROUPS", group).number("pressure") < 38 }
  })
}

test "a move on a flat mattress loses every estimate, until the pump has been round"
    with scenarios {
  with_server(() => {
    _ = send("a", "WEIGHT 70\nSTART\nWAIT 600\nCPR\nWAIT 14\nBACKREST 35\nRESET")
    expect send("a", "REGIONS") == """
      OK 4
      head estimate=unknown target=29.0 unrelieved=310
      back estimate=unknown target=55.0 unrelieved=290
      seat estimate=unknown target=85.0 unrelieved=270
      legs estimate=unknown target=37.0 unrelieved=250
      """

    _ = send("a", "WAIT 160")
    expect send("a", "REGIONS") == """
      OK 4
      head estimate=4.2 target=22.7 unrelieved=174
      back estimate=18.0 target=28.2 unrelieved=450
      seat estimate=36.8 target=35.7 unrelieved=430
      legs estimate=11.2 target=25.5 unrelieved=174
      """
  })
}

test "a heavy dummy gets relief all day, though its backrest moves on a timer" with scenarios {
  set_time_limit(120s)
  (weight, settling, angle, pause) =
    each((150, 1690, 70, 300), (250, 1400, 30, 150), (150, 1240, 70, 150))
  with_server(() => {
    _ = send("a", "WEIGHT {weight}\nSTART\nWAIT {settling}")
    for move in 0..86_400 / pause {
      _ = send("a", "BACKREST {if move % 2 == 0 { angle } else { 0 }}\nWAIT {pause}")
      for region in ["head", "back", "seat", "legs"] { expect has_had_relief(region) }
    }

    expect not send("a", "ALARMS").contains("unrelieved")
  })
}

test "each region's time without relief is reported" with scenarios {
  with_server(() => {
    _ = send("a", "WAIT 100\nWEIGHT 70\nWAIT 45")
    expect send("a", "REGIONS") == """
      OK 4
      head estimate=unknown target=none unrelieved=45
      back estimate=unknown target=none unrelieved=45
      seat estimate=unknown target=none unrelieved=45
      legs estimate=unknown target=none unrelieved=45
      """
  })
}

test "nursing mode times out, even if it's asked for again" with scenarios {
  with_server(() => {
    expect send("a", "NURSE\nWAIT 1199\nNURSE") == "OK\nOK\nERR already_nursing"
    expect send("a", "STATUS").ends_with("mode=nursing seconds_left=1")
    expect send("a", "WAIT 1\nSTATUS").ends_with("mode=alternating")
    expect send("a", "NURSE\nSTART\nSTATUS").ends_with("mode=alternating")
  })
}

// The lines of GROUPS for the two groups that lie next to seat_a.
fn seat_a_neighbors() -> List<Text> { ["back_b", "seat_b"].map(name => row("GROUPS", name).line) }

test "nursing pressure comes down beside a gash, which is no relief" with scenarios {
  with_server(() => {
    _ = send("a", "WEIGHT 70\nSTART\nWAIT 1200\nPUNCTURE seat_a 1000\nNURSE\nWAIT 1500")
    expect seat_a_neighbors()
      == ["back_b pressure=95.1 valve=venting", "seat_b pressure=95.2 valve=venting"]

    for seconds in [60, 28_440] {
      _ = send("a", "WAIT {seconds}")
      expect seat_a_neighbors()
        == ["back_b pressure=32.6 valve=closed", "seat_b pressure=35.7 valve=closed"]
    }

    expect send("a", "REGIONS").contains("back estimate=23.8 target=30.5 unrelieved=29876\n")
    expect send("a", "REGIONS").contains("seat estimate=29.4 target=32.8 unrelieved=29998\n")
    expect send("a", "DUMMY").count("bottomed_out=no") == 4
  })
}

test "a power cut holds nursing pressure beside a gash, until the power is back" with scenarios {
  with_server(() => {
    _ = send("a", "WEIGHT 70\nSTART\nWAIT 1200\nPUNCTURE seat_a 1000\nNURSE\nWAIT 1199")
    _ = send("a", "POWER off\nWAIT 3601")
    expect seat_a_neighbors()
      == ["back_b pressure=95.1 valve=closed", "seat_b pressure=95.2 valve=closed"]

    _ = send("a", "POWER on\nWAIT 600")
    expect seat_a_neighbors()
      == ["back_b pressure=32.6 valve=closed", "seat_b pressure=35.7 valve=closed"]
  })
}

test "the heaviest dummy doesn't sink as nursing pressure comes down beside a gash" with scenarios {
  with_server(() => {
    _ = send("a", "WEIGHT 250\nBACKREST 70\nSTART\nWAIT 1200\nNURSE\nWAIT 1100")
    _ = send("a", "PUNCTURE seat_a 1000")
    for _ in 0..700 {
      expect send("a", "WAIT 1\nDUMMY").count("bottomed_out=no") == 4
    }

    expect seat_a_neighbors()
      == ["back_b pressure=39.3 valve=closed", "seat_b pressure=84.3 valve=closed"]
  })
}

test "a leak test's extra air goes too, beside a gash" with scenarios {
  with_server(() => {
    _ = send("a", "TEST\nWAIT 1200\nPUNCTURE seat_a 1000\nWEIGHT 70\nSTART\nWAIT 1200")
    expect seat_a_neighbors()
      == ["back_b pressure=32.8 valve=closed", "seat_b pressure=33.6 valve=closed"]
  })
}

test "of clients that ask for nursing mode at once, only one starts it" with scenarios {
  with_server(() => {
    replies = simulate(only: [], () => tasks.map_index(3, i => send("client-{i}", "NURSE")))
    expect replies.sorted() == ["ERR already_nursing", "ERR already_nursing", "OK"]
  })
}

test "in a power cut the panel is dead, and nursing mode still times out" with scenarios {
  with_server(() => {
    expect send("a", "NURSE\nPOWER off\nSTART") == "OK\nOK\nERR no_power"
    expect send("a", "WAIT 1200\nSTATUS").ends_with("power=off mode=alternating")
    expect send("a", "GROUPS").count("valve=closed") == 8
    expect send("a", "POWER on\nGROUPS").count("valve=filling") == 1
  })
}

test "an emergency refuses other commands, until it's reset on a flat mattress" with scenarios {
  with_server(() => {
    expect send("a", "WEIGHT 70\nSTART\nWAIT 600\nRESET").ends_with("OK\nERR no_emergency")
    expect send("b", "CPR\nGROUPS").count("valve=dumping") == 8
    expect send("a", "START\nNURSE\nRESET") == "ERR emergency\nERR emergency\nERR still_deflating"
    expect send("a", "WAIT 14\nGROUPS").count("pressure=0.0") == 8
    expect send("a", "RESET\nSTATUS").ends_with("mode=alternating")
  })
}

test "with no power, CPR is obeyed and RESET isn't, and the emergency outlasts the cut"
    with scenarios {
  with_server(() => {
    expect send("a", "POWER off\nNURSE\nTEST\nRESET") == "OK{"\nERR no_power".repeat(3)}"
    expect send("a", "CPR\nCPR\nTEST\nRESET") == "OK\nOK\nERR emergency\nERR no_power"
    expect send("a", "STATUS") == "OK time=0 power=off mode=emergency"
    expect send("a", "POWER on\nSTATUS") == "OK\nOK time=0 power=on mode=emergency"
  })
}

test "CPR wins, whichever order clients that act at once are served in" with scenarios {
  with_server(() => {
    _ = send("a", "WEIGHT 70\nSTART\nWAIT 600")
    commands = ["NURSE", "CPR", "START", "POWER off", "WAIT 700"]
    replies = simulate(only: [], () => tasks.map_index(5, i => send("client-{i}", commands[i])))
    expect replies[1] == "OK"
    expect send("a", "STATUS").ends_with("mode=emergency")
  })
}

test "the waits of clients that act at once add up" with scenarios {
  with_server(() => {
    replies = simulate(only: [], () => tasks.map_index(3, i => send("client-{i}", "WAIT 700")))
    expect replies == ["OK", "OK", "OK"]
    expect send("a", "STATUS").starts_with("OK time=2100 ")
  })
}

test "by default time passes by itself, so nursing mode ends with nobody connected" with scenarios {
  scenarios.run(main, settings: ["--listen", "127.0.0.1:8090"], () => {
    expect send("a", "NURSE") == "OK"
    scenarios.close("a")
    wait(1190s)
    expect send("b", "STATUS").contains("mode=nursing")
    wait(15s)
    expect send("b", "STATUS").ends_with("mode=alternating")
  })
}

test "at a higher speed, a second is a minute, and a shutdown stops the clock" with scenarios {
  scenarios.run(main, settings: ["--listen", "127.0.0.1:8090", "--speed", "60"], () => {
    wait(10.5s)
    expect send("a", "STATUS").starts_with("OK time=600 ")

    since = checkpoint()
    send_sigterm()
    expect since.exit_codes() == [0]
  })
}

test "a shutdown doesn't wait for an idle client" with scenarios {
  with_server(() => {
    _ = write_bytes("silent", "", 1s)
    expect send("a", "WEIGHT 70") == "OK"
    since = checkpoint()
    send_sigterm()
    expect since.exit_codes() == [0]
    expect checkpoint().at - since.at < 1000
  })
}
