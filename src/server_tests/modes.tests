// Nursing mode, power cuts and emergencies.
import tasks
import server/scenarios
import ../main { with_server }
import ./helpers { row, send }

with scenarios

// ---- Nursing mode ----

test "nursing mode times out, even if it's asked for again" {
  with_server(() => {
    expect send("a", "NURSE\nWAIT 1199\nNURSE") == "OK\nOK\nERR already_nursing"
    expect send("a", "STATUS").ends_with("mode=nursing seconds_left=1")
    expect send("a", "WAIT 1\nSTATUS").ends_with("mode=alternating")
    expect send("a", "NURSE\nSTART\nSTATUS").ends_with("mode=alternating")
  })
}

test "of clients that ask for nursing mode at once, only one starts it" {
  with_server(() => {
    replies = simulate(only: [], () => tasks.map_index(3, i => send("client-{i}", "NURSE")))
    expect replies.sorted() == ["ERR already_nursing", "ERR already_nursing", "OK"]
  })
}

test "in a power cut the panel is dead, and nursing mode still times out" {
  with_server(() => {
    expect send("a", "NURSE\nPOWER off\nSTART") == "OK\nOK\nERR no_power"
    expect send("a", "WAIT 1200\nSTATUS").ends_with("power=off mode=alternating")
    expect send("a", "GROUPS").count("valve=closed") == 8
    expect send("a", "POWER on\nGROUPS").count("valve=filling") == 1
  })
}

// ---- Coming down from extra pressure ----

// The lines of GROUPS for the two groups that lie next to seat_a.
fn seat_a_neighbors() -> List<Text> { ["back_b", "seat_b"].map(name => row("GROUPS", name).line) }

test "nursing pressure comes down beside a gash, which is no relief" {
  with_server(() => {
    _ = send("a", "WEIGHT 70\nSTART\nWAIT 1200\nPUNCTURE seat_a 1000\nNURSE\nWAIT 1500")
    expect seat_a_neighbors()
      == ["back_b pressure=95.1 valve=venting", "seat_b pressure=95.2 valve=venting"]

    for seconds in [60, 28_440] {
      _ = send("a", "WAIT {seconds}")
      expect seat_a_neighbors()
        == ["back_b pressure=32.6 valve=closed", "seat_b pressure=35.7 valve=closed"]
    }

    expect send("a", "REGIONS").contains("back estimate=23.8 target=30.5 unrelieved=29876\n")
    expect send("a", "REGIONS").contains("seat estimate=29.4 target=32.8 unrelieved=29998\n")
    expect send("a", "DUMMY").count("bottomed_out=no") == 4
  })
}

test "a power cut holds nursing pressure beside a gash, until the power is back" {
  with_server(() => {
    _ = send("a", "WEIGHT 70\nSTART\nWAIT 1200\nPUNCTURE seat_a 1000\nNURSE\nWAIT 1199")
    _ = send("a", "POWER off\nWAIT 3601")
    expect seat_a_neighbors()
      == ["back_b pressure=95.1 valve=closed", "seat_b pressure=95.2 valve=closed"]

    _ = send("a", "POWER on\nWAIT 600")
    expect seat_a_neighbors()
      == ["back_b pressure=32.6 valve=closed", "seat_b pressure=35.7 valve=closed"]
  })
}

test "the heaviest dummy doesn't sink as nursing pressure comes down beside a gash" {
  with_server(() => {
    _ = send("a", "WEIGHT 250\nBACKREST 70\nSTART\nWAIT 1200\nNURSE\nWAIT 1100")
    _ = send("a", "PUNCTURE seat_a 1000")
    for _ in 0..700 {
      expect send("a", "WAIT 1\nDUMMY").count("bottomed_out=no") == 4
    }

    expect seat_a_neighbors()
      == ["back_b pressure=39.3 valve=closed", "seat_b pressure=84.3 valve=closed"]
  })
}

test "a leak test's extra air goes too, beside a gash" {
  with_server(() => {
    _ = send("a", "TEST\nWAIT 1200\nPUNCTURE seat_a 1000\nWEIGHT 70\nSTART\nWAIT 1200")
    expect seat_a_neighbors()
      == ["back_b pressure=32.8 valve=closed", "seat_b pressure=33.6 valve=closed"]
  })
}

// ---- Emergencies ----

test "an emergency refuses other commands, until it's reset on a flat mattress" {
  with_server(() => {
    expect send("a", "WEIGHT 70\nSTART\nWAIT 600\nRESET").ends_with("OK\nERR no_emergency")
    expect send("b", "CPR\nGROUPS").count("valve=dumping") == 8
    expect send("a", "START\nNURSE\nRESET") == "ERR emergency\nERR emergency\nERR still_deflating"
    expect send("a", "WAIT 14\nGROUPS").count("pressure=0.0") == 8
    expect send("a", "RESET\nSTATUS").ends_with("mode=alternating")
  })
}

test "with no power, CPR is obeyed and RESET isn't, and the emergency outlasts the cut" {
  with_server(() => {
    expect send("a", "POWER off\nNURSE\nTEST\nRESET") == "OK{"\nERR no_power".repeat(3)}"
    expect send("a", "CPR\nCPR\nTEST\nRESET") == "OK\nOK\nERR emergency\nERR no_power"
    expect send("a", "STATUS") == "OK time=0 power=off mode=emergency"
    expect send("a", "POWER on\nSTATUS") == "OK\nOK time=0 power=on mode=emergency"
  })
}

test "CPR wins, whichever order clients that act at once are served in" {
  with_server(() => {
    _ = send("a", "WEIGHT 70\nSTART\nWAIT 600")
    commands = ["NURSE", "CPR", "START", "POWER off", "WAIT 700"]
    replies = simulate(only: [], () => tasks.map_index(5, i => send("client-{i}", commands[i])))
    expect replies[1] == "OK"
    expect send("a", "STATUS").ends_with("mode=emergency")
  })
}
