// What ALARMS lists, and what ACK and WATCH do.
import tasks
import server/scenarios { write_bytes }
import ../main { with_server }
import ./helpers { row, rows, send, settle }

with scenarios

// ---- The list ----

test "with no alarms, the listing is one line" {
  with_server(() => {
    settle()
    expect write_bytes("a", "ALARMS\n", 1s).bytes() == "OK 0\n"
  })
}

test "a dummy on a flat mattress raises alarms, which end as it fills" {
  with_server(() => {
    _ = send("a", "WEIGHT 70\nSTART\nWAIT 600")
    expect send("b", "ALARMS") == """
      OK 5
      idle since=0 times=1 state=ended ended_at=0
      sunk_head since=0 times=1 state=ended ended_at=4
      sunk_back since=0 times=1 state=ended ended_at=50
      sunk_seat since=0 times=1 state=ended ended_at=92
      sunk_legs since=0 times=1 state=ended ended_at=126
      """
  })
}

test "an idle mattress raises alarms only under a dummy" {
  with_server(() => {
    expect send("a", "TEST\nWAIT 1200\nALARMS") == "OK\nOK\nOK 0"
    _ = send("a", "WEIGHT 70\nWAIT 2700\nWEIGHT 0\nWAIT 60")
    expect send("a", "ALARMS") == """
      OK 5
      idle since=1200 times=1 state=ended ended_at=3900
      unrelieved_head since=3900 times=1 state=ended ended_at=3960
      unrelieved_back since=3900 times=1 state=ended ended_at=3960
      unrelieved_seat since=3900 times=1 state=ended ended_at=3960
      unrelieved_legs since=3900 times=1 state=ended ended_at=3960
      """
  })
}

test "a cause that comes back is counted, even if no time has passed" {
  with_server(() => {
    _ = send("a", "WAIT 5\nPOWER off\nPOWER off\nWAIT 5\nPOWER on\nPOWER off")
    expect send("a", "ALARMS") == "OK 1\npower since=5 times=2 state=sounding"
    _ = send("a", "WAIT 5\nPOWER on\nWAIT 5\nPOWER on")
    expect send("a", "ALARMS") == "OK 1\npower since=5 times=2 state=ended ended_at=15"
  })
}

test "nursing mode raises an alarm if it's asked for again and again" {
  with_server(() => {
    settle()
    _ = send("a", "NURSE\nWAIT 1200\nNURSE\nWAIT 1200\nNURSE")
    expect send("a", "WATCH 1200") == "OK waited=4"
    expect send("a", "ALARMS") == "OK 1\nunrelieved_legs since=3604 times=1 state=sounding"
    expect send("a", "STATUS") == "OK time=3604 power=on mode=nursing seconds_left=1196"
  })
}

test "a seat whose groups both leak fast gets no extra pressure, and raises its sunk alarm" {
  with_server(() => {
    _ = send("a", "PUNCTURE seat_a 150\nPUNCTURE seat_b 150")
    _ = send("a", "PUNCTURE head_a 1000\nPUNCTURE legs_b 1000\nTEST\nWAIT 1200")
    _ = send("a", "WEIGHT 100\nSTART\nWAIT 7200")
    expect row("REGIONS", "seat").line == "seat estimate=42.1 target=37.8 unrelieved=7200"
    expect row("ALARMS", "sunk_seat").line
      == "sunk_seat since=1200 times=27 state=ended ended_at=8216"
  })
}

// ---- Leak alarms ----

fn leak_alarms() -> List<Text> {
  leaks = rows("ALARMS").filter(alarm => alarm.name.starts_with("leak_"))
  leaks.map(alarm => "{alarm.name} state={alarm.field("state")}")
}

test "a gash raises its alarm beside two smaller holes, until it's patched" {
  with_server(() => {
    _ = send("a", "WEIGHT 70\nPUNCTURE back_a 350\nPUNCTURE seat_a 350\nSTART\nWAIT 3600")
    _ = send("a", "PUNCTURE legs_b 1000\nWAIT 600")
    smaller: List<Text> = ["leak_back_a state=sounding", "leak_seat_a state=sounding"]
    expect leak_alarms() == smaller + ["leak_legs_b state=sounding"]

    _ = send("a", "PATCH legs_b\nWAIT 1200")
    expect leak_alarms() == smaller + ["leak_legs_b state=ended"]
  })
}

test "a patch on a flat mattress ends no alarm until the group has air again" {
  with_server(() => {
    _ = send("a", "PUNCTURE legs_b 1\nTEST\nWAIT 1200\nPACK\nWAIT 60\nPATCH legs_b\nWAIT 600")
    expect send("a", "ALARMS") == "OK 1\nleak_legs_b since=161 times=1 state=sounding"
    _ = send("a", "START\nWAIT 600")
    expect send("a", "ALARMS") == "OK 1\nleak_legs_b since=161 times=1 state=ended ended_at=2021"
  })
}

test "a pinhole raises its alarm during a leak test, which goes on" {
  with_server(() => {
    expect send("a", "PUNCTURE legs_b 1\nTEST\nWATCH 1200") == "OK\nOK\nOK waited=161"
    expect send("a", "ALARMS") == "OK 1\nleak_legs_b since=161 times=1 state=sounding"
    expect send("a", "WAIT 1200\nLEAKS").ends_with("legs_b leaking before=58.0 after=56.2")
  })
}

// ---- ACK ----

test "a silence outlasts its cause, gains no time and covers no other alarm" {
  with_server(() => {
    settle()
    _ = send("a", "POWER off\nACK all\nWAIT 10\nPOWER on\nWAIT 10\nPOWER off\nCPR\nWAIT 14")
    expect send("a", "ALARMS") == """
      OK 6
      emergency since=1220 times=1 state=sounding
      power since=1200 times=2 state=silenced seconds_left=566
      sunk_head since=1223 times=1 state=sounding
      sunk_back since=1223 times=1 state=sounding
      sunk_seat since=1223 times=1 state=sounding
      sunk_legs since=1223 times=1 state=sounding
      """

    expect send("a", "ACK all") == "OK"
    expect send("a", "ALARMS") == """
      OK 6
      emergency since=1220 times=1 state=silenced seconds_left=600
      power since=1200 times=2 state=silenced seconds_left=566
      sunk_head since=1223 times=1 state=silenced seconds_left=600
      sunk_back since=1223 times=1 state=silenced seconds_left=600
      sunk_seat since=1223 times=1 state=silenced seconds_left=600
      sunk_legs since=1223 times=1 state=silenced seconds_left=600
      """
    expect send("a", "STATUS") == "OK time=1234 power=off mode=emergency"
  })
}

test "an ended alarm is forgotten with its silence, once it's acknowledged" {
  with_server(() => {
    _ = send("a", "POWER off\nACK power\nWAIT 10\nPOWER on")
    expect send("a", "ALARMS") == "OK 1\npower since=0 times=1 state=ended ended_at=10"
    expect send("a", each("ACK power", "ACK all")) == "OK"
    expect send("a", "ALARMS\nACK power\nACK all") == "OK 0\nERR no_alarm\nOK"
    expect send("a", "POWER off\nALARMS") == "OK\nOK 1\npower since=10 times=1 state=sounding"
  })
}

test "of clients that acknowledge an ended alarm at once, only one finds it" {
  with_server(() => {
    _ = send("a", "POWER off\nPOWER on")
    replies = simulate(only: [], () => tasks.map_index(3, i => send("client-{i}", "ACK power")))
    expect replies.sorted() == ["ERR no_alarm", "ERR no_alarm", "OK"]
  })
}

// ---- WATCH ----

test "a sound mattress gets through a day's watch with no alarm" {
  with_server(() => {
    settle()
    expect send("a", "BACKREST 70\nNURSE\nWATCH 86400") == "OK\nOK\nOK waited=86400"
    expect send("a", "ALARMS\nACK all\nACK power\nACK sunk\nWATCH 86401") == """
      OK 0
      OK
      ERR no_alarm
      ERR usage ACK alarm|all
      ERR usage WATCH 0..86400
      """
  })
}

test "a watch stops when a silence runs out" {
  with_server(() => {
    settle()
    _ = send("a", "POWER off\nWAIT 100\nACK power\nWAIT 200\nACK all")
    expect send("a", "ALARMS") == "OK 1\npower since=1200 times=1 state=silenced seconds_left=400"
    expect send("a", "WATCH 86400\nWATCH 86400") == "OK waited=400\nOK waited=0"

    _ = send("a", "POWER on\nWAIT 50")
    expect send("a", "ALARMS") == "OK 1\npower since=1200 times=1 state=ended ended_at=1900"
    expect send("a", "WATCH 700\nWATCH 0") == "OK waited=700\nOK waited=0"
    expect send("a", "ACK power\nALARMS") == "OK\nOK 0"
  })
}

test "a hole stops a watch but not a wait, and its alarms outlast the patch" {
  with_server(() => {
    settle()
    expect send("a", "PUNCTURE seat_a 100\nWATCH 86400") == "OK\nOK waited=1"
    _ = send("a", "WAIT 7200\nPATCH seat_a\nWAIT 1200")
    expect send("a", "ALARMS") == """
      OK 2
      unrelieved_seat since=3904 times=1 state=ended ended_at=8863
      leak_seat_a since=1201 times=1 state=ended ended_at=8402
      """
  })
}

test "the watches of clients that act at once all stop at the first alarm" {
  with_server(() => {
    _ = send("a", "WEIGHT 70\nNURSE\nWAIT 1200\nNURSE\nWAIT 600\nSTART\nNURSE\nACK all")
    replies = simulate(only: [], () => tasks.map_index(3, i => send("client-{i}", "WATCH 86400")))
    expect replies.sum(reply => reply.trim_prefix("OK waited=").to_int() else panic("{reply}"))
      == 900
    expect send("a", "STATUS").starts_with("OK time=2700 ")
  })
}
