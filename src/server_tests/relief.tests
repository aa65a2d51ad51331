// Alternating under a dummy: the pump, the load estimates and the time without relief.
import server/scenarios
import ../main { with_server }
import ./helpers { row, send }

with scenarios

fn is_seat_weighed_at(kilograms: F64) -> Bool {
  (row("REGIONS", "seat").number("estimate") - kilograms).abs() <= 4
}

fn has_had_relief(region: Str) -> Bool { row("REGIONS", region).number("unrelieved") < 1200 }

// ---- Alternating ----

test "every client sees the same dummy, and the backrest moves its weight" {
  with_server(() => {
    expect send("a", "WEIGHT 100\r\nBACKREST 35") == "OK\nOK"
    expect send("b", "DUMMY") == """
      OK 4
      head load=6.0 on_a=3.0 on_b=3.0 bottomed_out=yes
      back load=25.5 on_a=12.8 on_b=12.8 bottomed_out=yes
      seat load=52.5 on_a=26.3 on_b=26.3 bottomed_out=yes
      legs load=16.0 on_a=8.0 on_b=8.0 bottomed_out=yes
      """
  })
}

test "the pump fills one group after another" {
  with_server(() => {
    expect send("a", "START\nWAIT 25\nSTATUS") == "OK\nOK\nOK time=25 power=on mode=alternating"
    expect send("a", "GROUPS") == """
      OK 8
      head_a pressure=20.0 valve=closed
      head_b pressure=5.0 valve=filling
      back_a pressure=0.0 valve=closed
      back_b pressure=0.0 valve=closed
      seat_a pressure=0.0 valve=closed
      seat_b pressure=0.0 valve=closed
      legs_a pressure=0.0 valve=closed
      legs_b pressure=0.0 valve=closed
      """
  })
}

test "the dummy's weight moves from one side to the other" {
  with_server(() => {
    _ = send("a", "WEIGHT 100\nSTART\nWAIT 1490")
    expect send("a", "DUMMY").contains("seat load=42.0 on_a=0.0 on_b=42.0 bottomed_out=no")
    expect send("a", "GROUPS").contains("seat_a pressure=0.0 valve=venting")
    _ = send("a", "WAIT 300")
    expect send("a", "DUMMY").contains("seat load=42.0 on_a=42.0 on_b=0.0 bottomed_out=no")
  })
}

// ---- Weighing ----

test "raising the backrest firms up the seat and softens the back" {
  with_server(() => {
    _ = send("a", "WEIGHT 100\nSTART\nWAIT 600")
    expect send("a", "REGIONS").contains("back estimate=34.0 target=34.6")
    expect send("a", "REGIONS").contains("seat estimate=42.0 target=37.8")

    expect send("a", "BACKREST 70\nREGIONS").contains("seat estimate=63.0 target=46.2")
    _ = send("a", "WAIT 900")
    expect send("a", "REGIONS").contains("back estimate=17.0 target=27.8")
    expect send("a", "REGIONS").contains("seat estimate=63.0 target=46.2")
  })
}

test "a move on a flat mattress loses every estimate, until the pump has been round" {
  with_server(() => {
    _ = send("a", "WEIGHT 70\nSTART\nWAIT 600\nCPR\nWAIT 14\nBACKREST 35\nRESET")
    expect send("a", "REGIONS") == """
      OK 4
      head estimate=unknown target=29.0 unrelieved=310
      back estimate=unknown target=55.0 unrelieved=290
      seat estimate=unknown target=85.0 unrelieved=270
      legs estimate=unknown target=37.0 unrelieved=250
      """

    _ = send("a", "WAIT 160")
    expect send("a", "REGIONS") == """
      OK 4
      head estimate=4.2 target=22.7 unrelieved=174
      back estimate=18.0 target=28.2 unrelieved=450
      seat estimate=36.8 target=35.7 unrelieved=430
      legs estimate=11.2 target=25.5 unrelieved=174
      """
  })
}

test "a seat that two holes had left soft is weighed, and rests" {
  with_server(() => {
    _ = send("a", "PUNCTURE seat_a 20\nPUNCTURE seat_b 20\nTEST\nWAIT 1800")
    _ = send("a", "WEIGHT 70\nSTART\nWAIT 600")
    expect is_seat_weighed_at(29.4)

    _ = send("a", "WAIT 85800")
    expect is_seat_weighed_at(29.4) and has_had_relief("seat")
    expect not send("a", "ALARMS").contains("unrelieved")
  })
}

test "a seat that was moved late in a power cut is weighed, and rests" {
  with_server(() => {
    _ = send("a", "WEIGHT 70\nSTART\nWAIT 1200\nPUNCTURE seat_a 20\nPUNCTURE seat_b 20")
    _ = send("a", "NURSE\nWAIT 600\nPOWER off\nWAIT 1500\nBACKREST 10\nPOWER on\nWAIT 86400")
    expect is_seat_weighed_at(31.5) and has_had_relief("seat")
  })
}

test "a half-packed seat between two gashes is weighed, though it can't rest" {
  with_server(() => {
    _ = send("a", "PUNCTURE back_b 1000\nPUNCTURE legs_a 1000\nTEST\nWAIT 1200")
    _ = send("a", "PACK\nWAIT 20\nWEIGHT 70\nWAIT 86400")
    expect is_seat_weighed_at(29.4) and not has_had_relief("seat")
    for group in ["seat_a", "seat_b"] { expect row("GROUPS", group).number("pressure") < 38 }
  })
}

// ---- Relief ----

test "each region's time without relief is reported" {
  with_server(() => {
    _ = send("a", "WAIT 100\nWEIGHT 70\nWAIT 45")
    expect send("a", "REGIONS") == """
      OK 4
      head estimate=unknown target=none unrelieved=45
      back estimate=unknown target=none unrelieved=45
      seat estimate=unknown target=none unrelieved=45
      legs estimate=unknown target=none unrelieved=45
      """
  })
}

test "a heavy dummy gets relief all day, though its backrest moves on a timer" {
  set_time_limit(120s)
  (weight, settling, angle, pause) =
    each((150, 1690, 70, 300), (250, 1400, 30, 150), (150, 1240, 70, 150))
  with_server(() => {
    _ = send("a", "WEIGHT {weight}\nSTART\nWAIT {settling}")
    for move in 0..86_400 / pause {
      _ = send("a", "BACKREST {if move % 2 == 0 { angle } else { 0 }}\nWAIT {pause}")
      for region in ["head", "back", "seat", "legs"] { expect has_had_relief(region) }
    }

    expect not send("a", "ALARMS").contains("unrelieved")
  })
}
