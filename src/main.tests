// These tests run the real main on a simulated network and clock.
import tasks
import server/scenarios { checkpoint, send_sigterm, wait, write_bytes }
import ./bench { Action }
import ./report { Report }
import ./server_tests/helpers { Session, line_for, reply_to, row, rows, send, settle }

// Only WAIT and WATCH move the bench's time, so that each reply is exact.
pub fn with_server(scenario: fn()) {
  scenarios.run(main, settings: ["--listen", "127.0.0.1:8090", "--speed", "0"], scenario)
}

test "every client sees the same dummy, and the backrest moves its weight" with scenarios {
  with_server(() => {
    expect send("a", "WEIGHT 100\r\nBACKREST 35") == "OK\nOK"
    expect send("b", "DUMMY") == """
      OK 4
      head load=6.0 on_a=3.0 on_b=3.0 bottomed_out=yes
      back load=25.5 on_a=12.8 on_b=12.8 bottomed_out=yes
      seat load=52.5 on_a=26.3 on_b=26.3 bottomed_out=yes
      legs load=16.0 on_a=8.0 on_b=8.0 bottomed_out=yes
      """
  })
}

test "the README's example" with scenarios {
  with_server(() => {
    expect send("a", "WEIGHT 70\nSTART\nWAIT 850") == "OK\nOK\nOK"
    expect send("a", "REGIONS") == """
      OK 4
      head estimate=5.6 target=23.2 unrelieved=226
      back estimate=23.8 target=30.5 unrelieved=206
      seat estimate=29.4 target=32.8 unrelieved=186
      legs estimate=11.2 target=25.5 unrelieved=246
      """
  })
}

// The proofs are about a Bench, so this checks that the server is no more than a way to reach one.
test "the server does to its bench just what its clients ask" (session: Session) with scenarios {
  with_server(() => {
    var model = Bench.new()
    for at, (action, seconds) in session {
      client = "client-{at}"
      expect send(client, line_for(action)) == reply_to(edit model, action)
      expect send(client, "WAIT {seconds}") == "OK"
      for _ in 0..seconds { model.run(1) }
      for kind in Report.all { expect send(client, kind.name) == kind.reply(model) }
      scenarios.close(client)
    }
  })
}

test "the pump fills one group after another" with scenarios {
  with_server(() => {
    expect send("a", "START\nWAIT 25\nSTATUS") == "OK\nOK\nOK time=25 power=on mode=alternating"
    expect send("a", "GROUPS") == """
      OK 8
      head_a pressure=20.0 valve=closed
      head_b pressure=5.0 valve=filling
      back_a pressure=0.0 valve=closed
      back_b pressure=0.0 valve=closed
      seat_a pressure=0.0 valve=closed
      seat_b pressure=0.0 valve=closed
      legs_a pressure=0.0 valve=closed
      legs_b pressure=0.0 valve=closed
      """
  })
}

test "the dummy's weight moves from one side to the other" with scenarios {
  with_server(() => {
    _ = send("a", "WEIGHT 100\nSTART\nWAIT 1490")
    expect send("a", "DUMMY").contains("seat load=42.0 on_a=0.0 on_b=42.0 bottomed_out=no")
    expect send("a", "GROUPS").contains("seat_a pressure=0.0 valve=venting")
    _ = send("a", "WAIT 300")
    expect send("a", "DUMMY").contains("seat load=42.0 on_a=42.0 on_b=0.0 bottomed_out=no")
  })
}

test "raising the backrest firms up the seat and softens the back" with scenarios {
  with_server(() => {
    _ = send("a", "WEIGHT 100\nSTART\nWAIT 600")
    expect send("a", "REGIONS").contains("back estimate=34.0 target=34.6")
    expect send("a", "REGIONS").contains("seat estimate=42.0 target=37.8")

    expect send("a", "BACKREST 70\nREGIONS").contains("seat estimate=63.0 target=46.2")
    _ = send("a", "WAIT 900")
    expect send("a", "REGIONS").contains("back estimate=17.0 target=27.8")
    expect send("a", "REGIONS").contains("seat estimate=63.0 target=46.2")
  })
}

fn is_seat_weighed_at(kilograms: F64) -> Bool {
  (row("REGIONS", "seat").number("estimate") - kilograms).abs() <= 4
}

fn has_had_relief(region: Str) -> Bool { row("REGIONS", region).number("unrelieved") < 1200 }

test "a seat that two holes had left soft is weighed, and rests" with scenarios {
  with_server(() => {
    _ = send("a", "PUNCTURE seat_a 20\nPUNCTURE seat_b 20\nTEST\nWAIT 1800")
    _ = send("a", "WEIGHT 70\nSTART\nWAIT 600")
    expect is_seat_weighed_at(29.4)

    _ = send("a", "WAIT 85800")
    expect is_seat_weighed_at(29.4) and has_had_relief("seat")
    expect not send("a", "ALARMS").contains("unrelieved")
  })
}

test "a seat that was moved late in a power cut is weighed, and rests" with scenarios {
  with_server(() => {
    _ = send("a", "WEIGHT 70\nSTART\nWAIT 1200\nPUNCTURE seat_a 20\nPUNCTURE seat_b 20")
    _ = send("a", "NURSE\nWAIT 600\nPOWER off\nWAIT 1500\nBACKREST 10\nPOWER on\nWAIT 86400")
    expect is_seat_weighed_at(31.5) and has_had_relief("seat")
  })
}

test "a half-packed seat between two gashes is weighed, though it can't rest" with scenarios {
  with_server(() => {
    _ = send("a", "PUNCTURE back_b 1000\nPUNCTURE legs_a 1000\nTEST\nWAIT 1200")
    _ = send("a", "PACK\nWAIT 20\nWEIGHT 70\nWAIT 86400")
    expect is_seat_weighed_at(29.4) and not has_had_relief("seat")
    for group in ["seat_a", "seat_b"] { expect row("GROUPS", group).number("pressure") < 38 }
  })
}

test "a move on a flat mattress loses every estimate, until the pump has been round"
    with scenarios {
  with_server(() => {
    _ = send("a", "WEIGHT 70\nSTART\nWAIT 600\nCPR\nWAIT 14\nBACKREST 35\nRESET")
    expect send("a", "REGIONS") == """
      OK 4
      head estimate=unknown target=29.0 unrelieved=310
      back estimate=unknown target=55.0 unrelieved=290
      seat estimate=unknown target=85.0 unrelieved=270
      legs estimate=unknown target=37.0 unrelieved=250
      """

    _ = send("a", "WAIT 160")
    expect send("a", "REGIONS") == """
      OK 4
      head estimate=4.2 target=22.7 unrelieved=174
      back estimate=18.0 target=28.2 unrelieved=450
      seat estimate=36.8 target=35.7 unrelieved=430
      legs estimate=11.2 target=25.5 unrelieved=174
      """
  })
}

test "a heavy dummy gets relief all day, though its backrest moves on a timer" with scenarios {
  set_time_limit(120s)
  (weight, settling, angle, pause) =
    each((150, 1690, 70, 300), (250, 1400, 30, 150), (150, 1240, 70, 150))
  with_server(() => {
    _ = send("a", "WEIGHT {weight}\nSTART\nWAIT {settling}")
    for move in 0..86_400 / pause {
      _ = send("a", "BACKREST {if move % 2 == 0 { angle } else { 0 }}\nWAIT {pause}")
      for region in ["head", "back", "seat", "legs"] { expect has_had_relief(region) }
    }

    expect not send("a", "ALARMS").contains("unrelieved")
  })
}

test "each region's time without relief is reported" with scenarios {
  with_server(() => {
    _ = send("a", "WAIT 100\nWEIGHT 70\nWAIT 45")
    expect send("a", "REGIONS") == """
      OK 4
      head estimate=unknown target=none unrelieved=45
      back estimate=unknown target=none unrelieved=45
      seat estimate=unknown target=none unrelieved=45
      legs estimate=unknown target=none unrelieved=45
      """
  })
}

test "nursing mode times out, even if it's asked for again" with scenarios {
  with_server(() => {
    expect send("a", "NURSE\nWAIT 1199\nNURSE") == "OK\nOK\nERR already_nursing"
    expect send("a", "STATUS").ends_with("mode=nursing seconds_left=1")
    expect send("a", "WAIT 1\nSTATUS").ends_with("mode=alternating")
    expect send("a", "NURSE\nSTART\nSTATUS").ends_with("mode=alternating")
  })
}

// The lines of GROUPS for the two groups that lie next to seat_a.
fn seat_a_neighbors() -> List<Text> { ["back_b", "seat_b"].map(name => row("GROUPS", name).line) }

test "nursing pressure comes down beside a gash, which is no relief" with scenarios {
  with_server(() => {
    _ = send("a", "WEIGHT 70\nSTART\nWAIT 1200\nPUNCTURE seat_a 1000\nNURSE\nWAIT 1500")
    expect seat_a_neighbors()
      == ["back_b pressure=95.1 valve=venting", "seat_b pressure=95.2 valve=venting"]

    for seconds in [60, 28_440] {
      _ = send("a", "WAIT {seconds}")
      expect seat_a_neighbors()
        == ["back_b pressure=32.6 valve=closed", "seat_b pressure=35.7 valve=closed"]
    }

    expect send("a", "REGIONS").contains("back estimate=23.8 target=30.5 unrelieved=29876\n")
    expect send("a", "REGIONS").contains("seat estimate=29.4 target=32.8 unrelieved=29998\n")
    expect send("a", "DUMMY").count("bottomed_out=no") == 4
  })
}

test "a power cut holds nursing pressure beside a gash, until the power is back" with scenarios {
  with_server(() => {
    _ = send("a", "WEIGHT 70\nSTART\nWAIT 1200\nPUNCTURE seat_a 1000\nNURSE\nWAIT 1199")
    _ = send("a", "POWER off\nWAIT 3601")
    expect seat_a_neighbors()
      == ["back_b pressure=95.1 valve=closed", "seat_b pressure=95.2 valve=closed"]

    _ = send("a", "POWER on\nWAIT 600")
    expect seat_a_neighbors()
      == ["back_b pressure=32.6 valve=closed", "seat_b pressure=35.7 valve=closed"]
  })
}

test "the heaviest dummy doesn't sink as nursing pressure comes down beside a gash" with scenarios {
  with_server(() => {
    _ = send("a", "WEIGHT 250\nBACKREST 70\nSTART\nWAIT 1200\nNURSE\nWAIT 1100")
    _ = send("a", "PUNCTURE seat_a 1000")
    for _ in 0..700 {
      expect send("a", "WAIT 1\nDUMMY").count("bottomed_out=no") == 4
    }

    expect seat_a_neighbors()
      == ["back_b pressure=39.3 valve=closed", "seat_b pressure=84.3 valve=closed"]
  })
}

test "a leak test's extra air goes too, beside a gash" with scenarios {
  with_server(() => {
    _ = send("a", "TEST\nWAIT 1200\nPUNCTURE seat_a 1000\nWEIGHT 70\nSTART\nWAIT 1200")
    expect seat_a_neighbors()
      == ["back_b pressure=32.8 valve=closed", "seat_b pressure=33.6 valve=closed"]
  })
}

test "of clients that ask for nursing mode at once, only one starts it" with scenarios {
  with_server(() => {
    replies = simulate(only: [], () => tasks.map_index(3, i => send("client-{i}", "NURSE")))
    expect replies.sorted() == ["ERR already_nursing", "ERR already_nursing", "OK"]
  })
}

test "in a power cut the panel is dead, and nursing mode still times out" with scenarios {
  with_server(() => {
    expect send("a", "NURSE\nPOWER off\nSTART") == "OK\nOK\nERR no_power"
    expect send("a", "WAIT 1200\nSTATUS").ends_with("power=off mode=alternating")
    expect send("a", "GROUPS").count("valve=closed") == 8
    expect send("a", "POWER on\nGROUPS").count("valve=filling") == 1
  })
}

test "an emergency refuses other commands, until it's reset on a flat mattress" with scenarios {
  with_server(() => {
    expect send("a", "WEIGHT 70\nSTART\nWAIT 600\nRESET").ends_with("OK\nERR no_emergency")
    expect send("b", "CPR\nGROUPS").count("valve=dumping") == 8
    expect send("a", "START\nNURSE\nRESET") == "ERR emergency\nERR emergency\nERR still_deflating"
    expect send("a", "WAIT 14\nGROUPS").count("pressure=0.0") == 8
    expect send("a", "RESET\nSTATUS").ends_with("mode=alternating")
  })
}

test "with no power, CPR is obeyed and RESET isn't, and the emergency outlasts the cut"
    with scenarios {
  with_server(() => {
    expect send("a", "POWER off\nNURSE\nTEST\nRESET") == "OK{"\nERR no_power".repeat(3)}"
    expect send("a", "CPR\nCPR\nTEST\nRESET") == "OK\nOK\nERR emergency\nERR no_power"
    expect send("a", "STATUS") == "OK time=0 power=off mode=emergency"
    expect send("a", "POWER on\nSTATUS") == "OK\nOK time=0 power=on mode=emergency"
  })
}

test "CPR wins, whichever order clients that act at once are served in" with scenarios {
  with_server(() => {
    _ = send("a", "WEIGHT 70\nSTART\nWAIT 600")
    commands = ["NURSE", "CPR", "START", "POWER off", "WAIT 700"]
    replies = simulate(only: [], () => tasks.map_index(5, i => send("client-{i}", commands[i])))
    expect replies[1] == "OK"
    expect send("a", "STATUS").ends_with("mode=emergency")
  })
}

test "a group's holes add up, until it's patched" with scenarios {
  with_server(() => {
    expect send("a", "PUNCTURE legs_b 600\nPUNCTURE legs_b 401") == "OK\nERR too_many_holes"
    expect send("a", "PATCH legs_b\nPUNCTURE legs_b 401") == "OK\nOK"
  })
}

test "a leak test locates a pinhole and a gash" with scenarios {
  with_server(() => {
    expect send("a", "LEAKS\nPUNCTURE back_b 1\nPUNCTURE legs_a 1000") == "ERR no_result\nOK\nOK"
    expect send("a", "TEST\nTEST\nLEAKS") == "OK\nERR already_testing\nERR still_testing"
    expect send("a", "STATUS").ends_with("mode=testing stage=filling")
    expect send("a", "WAIT 1000\nSTATUS").contains("mode=testing stage=holding")
    expect send("a", "WAIT 200\nSTATUS").ends_with("mode=idle")
    expect send("a", "LEAKS") == """
      OK 8
      head_a sound before=60.0 after=60.0
      head_b sound before=60.0 after=60.0
      back_a sound before=60.0 after=60.0
      back_b leaking before=59.8 after=58.0
      seat_a sound before=60.0 after=60.0
      seat_b sound before=60.0 after=60.0
      legs_a leaking before=10.0 after=0.0
      legs_b sound before=60.0 after=60.0
      """
  })
}

test "a hole that lasts one second of the isolation is found, though LEAKS shows no loss"
    with scenarios {
  with_server(() => {
    _ = send("a", "TEST\nWAIT 600\nPUNCTURE seat_a 5\nWAIT 1\nPATCH seat_a\nWAIT 600")
    expect row("LEAKS", "seat_a").line == "seat_a leaking before=60.0 after=60.0"
    expect send("a", "LEAKS").count(" sound ") == 7
    expect send("a", "ALARMS") == "OK 1\nleak_seat_a since=601 times=1 state=ended ended_at=602"
  })
}

test "a leak is found and patched, and the mattress is tested again and packed" with scenarios {
  with_server(() => {
    _ = send("a", "PUNCTURE back_b 3\nTEST\nWAIT 1200")
    expect row("LEAKS", "back_b").line == "back_b leaking before=57.5 after=52.4"
    expect send("a", "LEAKS").count(" sound ") == 7

    _ = send("a", "PATCH back_b\nTEST\nWAIT 1200")
    expect row("LEAKS", "back_b").line == "back_b sound before=57.1 after=57.1"
    expect send("a", "LEAKS").count(" sound ") == 8
    expect send("a", "ALARMS") == "OK 1\nleak_back_b since=81 times=1 state=ended ended_at=1212"

    _ = send("a", "ACK all\nPACK\nWAIT 60")
    expect send("a", "STATUS\nALARMS") == "OK time=2460 power=on mode=idle\nOK 0"
  })
}

test "a leak test gives way to a sleeper" with scenarios {
  with_server(() => {
    expect send("a", "TEST\nWEIGHT 70\nSTATUS").ends_with("mode=alternating")
    expect send("a", "TEST") == "ERR occupied"
  })
}

test "the waits of clients that act at once add up" with scenarios {
  with_server(() => {
    replies = simulate(only: [], () => tasks.map_index(3, i => send("client-{i}", "WAIT 700")))
    expect replies == ["OK", "OK", "OK"]
    expect send("a", "STATUS").starts_with("OK time=2100 ")
  })
}

test "by default time passes by itself, so nursing mode ends with nobody connected" with scenarios {
  scenarios.run(main, settings: ["--listen", "127.0.0.1:8090"], () => {
    expect send("a", "NURSE") == "OK"
    scenarios.close("a")
    wait(1190s)
    expect send("b", "STATUS").contains("mode=nursing")
    wait(15s)
    expect send("b", "STATUS").ends_with("mode=alternating")
  })
}

test "at a higher speed, a second is a minute, and a shutdown stops the clock" with scenarios {
  scenarios.run(main, settings: ["--listen", "127.0.0.1:8090", "--speed", "60"], () => {
    wait(10.5s)
    expect send("a", "STATUS").starts_with("OK time=600 ")

    since = checkpoint()
    send_sigterm()
    expect since.exit_codes() == [0]
  })
}

// A tested mattress that has been packing for ten seconds, at 1210 seconds.
fn pack_partway() {
  expect send("a", "TEST\nWAIT 1200\nPACK\nWAIT 10") == "OK\nOK\nOK\nOK"
}

fn every_group_shows(ending: Str) -> Bool {
  rows("GROUPS").count(group => group.line == "{group.name} {ending}") == 8
}

test "a tested mattress is packed flat, and keeps its findings" with scenarios {
  with_server(() => {
    pack_partway()
    expect send("a", "STATUS") == "OK time=1210 power=on mode=packing"
    expect send("a", "GROUPS").count("pressure=24.4 valve=venting") == 7
    expect send("a", "GROUPS").ends_with("legs_b pressure=23.2 valve=venting")
    expect send("a", "REGIONS").count("target=none") == 4

    expect send("a", "WAIT 35\nSTATUS") == "OK\nOK time=1245 power=on mode=packing"
    expect send("a", "WAIT 1\nSTATUS") == "OK\nOK time=1246 power=on mode=idle"
    expect every_group_shows("pressure=0.0 valve=closed")
    expect send("a", "LEAKS").count(" sound ") == 8
    expect send("a", "ALARMS") == "OK 0"
  })
}

test "a flat mattress takes one second to pack, and PACK is refused meanwhile" with scenarios {
  with_server(() => {
    expect send("a", "PACK\nSTATUS") == "OK\nOK time=0 power=on mode=packing"
    expect every_group_shows("pressure=0.0 valve=venting")
    expect send("a", "PACK\npack now") == "ERR already_packing\nERR usage no arguments"
    expect send("a", "WAIT 1\nSTATUS") == "OK\nOK time=1 power=on mode=idle"
  })
}

test "PACK takes over from nursing mode, whose timeout doesn't start the pump" with scenarios {
  with_server(() => {
    expect send("a", "NURSE\nWAIT 1000\nPACK\nWAIT 50\nSTATUS").ends_with("mode=packing")
    expect send("a", "WAIT 1\nSTATUS").ends_with("mode=idle")
    expect send("a", "WAIT 3600\nSTATUS") == "OK\nOK time=4651 power=on mode=idle"
    expect every_group_shows("pressure=0.0 valve=closed")
  })
}

test "PACK abandons a leak test" with scenarios {
  with_server(() => {
    expect send("a", "TEST\nWAIT 100\nPACK\nLEAKS") == "OK\nOK\nOK\nERR no_result"
    expect send("a", "WAIT 60\nLEAKS") == "OK\nERR no_result"
    expect send("a", "STATUS") == "OK time=160 power=on mode=idle"
  })
}

test "START, NURSE and CPR end the packing" with scenarios {
  with_server(() => {
    pack_partway()
    (command, mode) =
      each(("START", "alternating"), ("NURSE", "nursing seconds_left=1200"), ("CPR", "emergency"))
    expect send("a", "{command}\nSTATUS") == "OK\nOK time=1210 power=on mode={mode}"
  })
}

test "TEST ends the packing, and begins with the air that's left" with scenarios {
  with_server(() => {
    pack_partway()
    findings = send("a", "TEST\nWAIT 1200\nLEAKS")
    expect findings.count(" sound ") == 8
    expect findings.contains("head_a sound before=60.4 after=60.4")
    expect findings.contains("legs_b sound before=57.2 after=57.2")
  })
}

test "packing raises no alarm, and its end doesn't stop a watch" with scenarios {
  with_server(() => {
    _ = send("a", "START\nWAIT 600\nWEIGHT 70\nWAIT 3600\nWEIGHT 0")
    expect send("a", "PACK\nWATCH 600") == "OK\nOK waited=600"
    expect send("a", "STATUS\nALARMS") == "OK time=4800 power=on mode=idle\nOK 0"
    expect every_group_shows("pressure=0.0 valve=closed")
  })
}

test "a packed mattress keeps its leak's finding and alarm" with scenarios {
  with_server(() => {
    _ = send("a", "PUNCTURE legs_b 1\nTEST\nWAIT 1200\nPACK\nWAIT 60")
    expect send("a", "STATUS").ends_with("mode=idle")
    expect send("a", "LEAKS").ends_with("legs_b leaking before=58.0 after=56.2")
    expect send("a", "ALARMS") == "OK 1\nleak_legs_b since=161 times=1 state=sounding"
  })
}

test "PACK is refused under a dummy, in a power cut and in an emergency" with scenarios {
  with_server(() => {
    settle()
    expect send("a", "PACK\nWAIT 60\nSTATUS")
      == "ERR occupied\nOK\nOK time=1260 power=on mode=alternating"
    expect send("a", "DUMMY").count("bottomed_out=no") == 4

    expect send("a", "POWER off\nPACK\nWEIGHT 0\nPACK") == "OK\nERR no_power\nOK\nERR no_power"
    expect send("a", "CPR\nPACK\nPOWER on\nPACK") == "OK\nERR emergency\nOK\nERR emergency"
    expect send("a", "WAIT 14\nPACK\nRESET\nPACK") == "OK\nERR emergency\nOK\nOK"
  })
}

test "packing gives way to a sleeper, with or without power" with scenarios {
  with_server(() => {
    pack_partway()
    expect send("a", "WEIGHT 0\nBACKREST 30\nRESET") == "OK\nOK\nERR no_emergency"
    expect send("a", "STATUS").ends_with("mode=packing")

    _ = send("a", each("WEIGHT 70", "POWER off\nWEIGHT 70\nPOWER on"))
    expect send("a", "STATUS").ends_with("mode=alternating")
    for _ in 0..60 {
      expect send("a", "WAIT 1\nDUMMY").count("bottomed_out=no") == 4
    }
  })
}

test "a power cut holds the air, and packing goes on afterwards" with scenarios {
  with_server(() => {
    pack_partway()
    expect send("a", "POWER off\nPACK\nWAIT 600") == "OK\nERR no_power\nOK"
    expect send("a", "STATUS") == "OK time=1810 power=off mode=packing"
    expect send("a", "GROUPS").count("pressure=24.4 valve=closed") == 7

    expect send("a", "POWER on\nWAIT 35\nSTATUS").ends_with("mode=packing")
    expect send("a", "WAIT 1\nSTATUS").ends_with("mode=idle")
  })
}

test "of clients that ask for packing at once, only one starts it" with scenarios {
  with_server(() => {
    replies = simulate(only: [], () => tasks.map_index(3, i => send("client-{i}", "PACK")))
    expect replies.sorted() == ["ERR already_packing", "ERR already_packing", "OK"]
  })
}

test "a sleeper wins over PACK, whichever order clients that act at once are served in"
    with scenarios {
  with_server(() => {
    _ = send("a", "START\nWAIT 600")
    commands = ["PACK", "WEIGHT 70", "WAIT 1"]
    replies = simulate(only: [], () => tasks.map_index(3, i => send("client-{i}", commands[i])))
    expect replies[0] is "OK" | "ERR occupied"
    expect send("a", "WAIT 60\nSTATUS") == "OK\nOK time=661 power=on mode=alternating"
    expect send("a", "DUMMY").count("bottomed_out=no") == 4
  })
}

test "a shutdown doesn't wait for an idle client" with scenarios {
  with_server(() => {
    _ = write_bytes("silent", "", 1s)
    expect send("a", "WEIGHT 70") == "OK"
    since = checkpoint()
    send_sigterm()
    expect since.exit_codes() == [0]
    expect checkpoint().at - since.at < 1000
  })
}
