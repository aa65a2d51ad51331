// PACK, and how it gets on with the other modes.
import tasks
import server/scenarios
import ../main { with_server }
import ./helpers { rows, send, settle }

with scenarios

// A tested mattress that has been packing for ten seconds, at 1210 seconds.
fn pack_partway() {
  expect send("a", "TEST\nWAIT 1200\nPACK\nWAIT 10") == "OK\nOK\nOK\nOK"
}

fn every_group_shows(ending: Str) -> Bool {
  rows("GROUPS").count(group => group.line == "{group.name} {ending}") == 8
}

// ---- Packing that's left alone ----

test "a tested mattress is packed flat, and keeps its findings" {
  with_server(() => {
    pack_partway()
    expect send("a", "STATUS") == "OK time=1210 power=on mode=packing"
    expect send("a", "GROUPS").count("pressure=24.4 valve=venting") == 7
    expect send("a", "GROUPS").ends_with("legs_b pressure=23.2 valve=venting")
    expect send("a", "REGIONS").count("target=none") == 4

    expect send("a", "WAIT 35\nSTATUS") == "OK\nOK time=1245 power=on mode=packing"
    expect send("a", "WAIT 1\nSTATUS") == "OK\nOK time=1246 power=on mode=idle"
    expect every_group_shows("pressure=0.0 valve=closed")
    expect send("a", "LEAKS").count(" sound ") == 8
    expect send("a", "ALARMS") == "OK 0"
  })
}

test "a flat mattress takes one second to pack, and PACK is refused meanwhile" {
  with_server(() => {
    expect send("a", "PACK\nSTATUS") == "OK\nOK time=0 power=on mode=packing"
    expect every_group_shows("pressure=0.0 valve=venting")
    expect send("a", "PACK\npack now") == "ERR already_packing\nERR usage no arguments"
    expect send("a", "WAIT 1\nSTATUS") == "OK\nOK time=1 power=on mode=idle"
  })
}

test "packing raises no alarm, and its end doesn't stop a watch" {
  with_server(() => {
    _ = send("a", "START\nWAIT 600\nWEIGHT 70\nWAIT 3600\nWEIGHT 0")
    expect send("a", "PACK\nWATCH 600") == "OK\nOK waited=600"
    expect send("a", "STATUS\nALARMS") == "OK time=4800 power=on mode=idle\nOK 0"
    expect every_group_shows("pressure=0.0 valve=closed")
  })
}

test "a packed mattress keeps its leak's finding and alarm" {
  with_server(() => {
    _ = send("a", "PUNCTURE legs_b 1\nTEST\nWAIT 1200\nPACK\nWAIT 60")
    expect send("a", "STATUS").ends_with("mode=idle")
    expect send("a", "LEAKS").ends_with("legs_b leaking before=58.0 after=56.2")
    expect send("a", "ALARMS") == "OK 1\nleak_legs_b since=161 times=1 state=sounding"
  })
}

// ---- Starting it ----

test "PACK takes over from nursing mode, whose timeout doesn't start the pump" {
  with_server(() => {
    expect send("a", "NURSE\nWAIT 1000\nPACK\nWAIT 50\nSTATUS").ends_with("mode=packing")
    expect send("a", "WAIT 1\nSTATUS").ends_with("mode=idle")
    expect send("a", "WAIT 3600\nSTATUS") == "OK\nOK time=4651 power=on mode=idle"
    expect every_group_shows("pressure=0.0 valve=closed")
  })
}

test "PACK abandons a leak test" {
  with_server(() => {
    expect send("a", "TEST\nWAIT 100\nPACK\nLEAKS") == "OK\nOK\nOK\nERR no_result"
    expect send("a", "WAIT 60\nLEAKS") == "OK\nERR no_result"
    expect send("a", "STATUS") == "OK time=160 power=on mode=idle"
  })
}

test "PACK is refused under a dummy, in a power cut and in an emergency" {
  with_server(() => {
    settle()
    expect send("a", "PACK\nWAIT 60\nSTATUS")
      == "ERR occupied\nOK\nOK time=1260 power=on mode=alternating"
    expect send("a", "DUMMY").count("bottomed_out=no") == 4

    expect send("a", "POWER off\nPACK\nWEIGHT 0\nPACK") == "OK\nERR no_power\nOK\nERR no_power"
    expect send("a", "CPR\nPACK\nPOWER on\nPACK") == "OK\nERR emergency\nOK\nERR emergency"
    expect send("a", "WAIT 14\nPACK\nRESET\nPACK") == "OK\nERR emergency\nOK\nOK"
  })
}

test "of clients that ask for packing at once, only one starts it" {
  with_server(() => {
    replies = simulate(only: [], () => tasks.map_index(3, i => send("client-{i}", "PACK")))
    expect replies.sorted() == ["ERR already_packing", "ERR already_packing", "OK"]
  })
}

// ---- Interrupting it ----

test "START, NURSE and CPR end the packing" {
  with_server(() => {
    pack_partway()
    (command, mode) =
      each(("START", "alternating"), ("NURSE", "nursing seconds_left=1200"), ("CPR", "emergency"))
    expect send("a", "{command}\nSTATUS") == "OK\nOK time=1210 power=on mode={mode}"
  })
}

test "TEST ends the packing, and begins with the air that's left" {
  with_server(() => {
    pack_partway()
    findings = send("a", "TEST\nWAIT 1200\nLEAKS")
    expect findings.count(" sound ") == 8
    expect findings.contains("head_a sound before=60.4 after=60.4")
    expect findings.contains("legs_b sound before=57.2 after=57.2")
  })
}

test "packing gives way to a sleeper, with or without power" {
  with_server(() => {
    pack_partway()
    expect send("a", "WEIGHT 0\nBACKREST 30\nRESET") == "OK\nOK\nERR no_emergency"
    expect send("a", "STATUS").ends_with("mode=packing")

    _ = send("a", each("WEIGHT 70", "POWER off\nWEIGHT 70\nPOWER on"))
    expect send("a", "STATUS").ends_with("mode=alternating")
    for _ in 0..60 {
      expect send("a", "WAIT 1\nDUMMY").count("bottomed_out=no") == 4
    }
  })
}

test "a power cut holds the air, and packing goes on afterwards" {
  with_server(() => {
    pack_partway()
    expect send("a", "POWER off\nPACK\nWAIT 600") == "OK\nERR no_power\nOK"
    expect send("a", "STATUS") == "OK time=1810 power=off mode=packing"
    expect send("a", "GROUPS").count("pressure=24.4 valve=closed") == 7

    expect send("a", "POWER on\nWAIT 35\nSTATUS").ends_with("mode=packing")
    expect send("a", "WAIT 1\nSTATUS").ends_with("mode=idle")
  })
}

test "a sleeper wins over PACK, whichever order clients that act at once are served in" {
  with_server(() => {
    _ = send("a", "START\nWAIT 600")
    commands = ["PACK", "WEIGHT 70", "WAIT 1"]
    replies = simulate(only: [], () => tasks.map_index(3, i => send("client-{i}", commands[i])))
    expect replies[0] is "OK" | "ERR occupied"
    expect send("a", "WAIT 60\nSTATUS") == "OK\nOK time=661 power=on mode=alternating"
    expect send("a", "DUMMY").count("bottomed_out=no") == 4
  })
}
