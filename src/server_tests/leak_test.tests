// Holes, and what TEST and LEAKS make of them.
import server/scenarios
import ../main { with_server }
import ./helpers { row, send }

with scenarios

test "a group's holes add up, until it's patched" {
  with_server(() => {
    expect send("a", "PUNCTURE legs_b 600\nPUNCTURE legs_b 401") == "OK\nERR too_many_holes"
    expect send("a", "PATCH legs_b\nPUNCTURE legs_b 401") == "OK\nOK"
  })
}

test "a leak test locates a pinhole and a gash" {
  with_server(() => {
    expect send("a", "LEAKS\nPUNCTURE back_b 1\nPUNCTURE legs_a 1000") == "ERR no_result\nOK\nOK"
    expect send("a", "TEST\nTEST\nLEAKS") == "OK\nERR already_testing\nERR still_testing"
    expect send("a", "STATUS").ends_with("mode=testing stage=filling")
    expect send("a", "WAIT 1000\nSTATUS").contains("mode=testing stage=holding")
    expect send("a", "WAIT 200\nSTATUS").ends_with("mode=idle")
    expect send("a", "LEAKS") == """
      OK 8
      head_a sound before=60.0 after=60.0
      head_b sound before=60.0 after=60.0
      back_a sound before=60.0 after=60.0
      back_b leaking before=59.8 after=58.0
      seat_a sound before=60.0 after=60.0
      seat_b sound before=60.0 after=60.0
      legs_a leaking before=10.0 after=0.0
      legs_b sound before=60.0 after=60.0
      """
  })
}

test "a hole that lasts one second of the isolation is found, though LEAKS shows no loss" {
  with_server(() => {
    _ = send("a", "TEST\nWAIT 600\nPUNCTURE seat_a 5\nWAIT 1\nPATCH seat_a\nWAIT 600")
    expect row("LEAKS", "seat_a").line == "seat_a leaking before=60.0 after=60.0"
    expect send("a", "LEAKS").count(" sound ") == 7
    expect send("a", "ALARMS") == "OK 1\nleak_seat_a since=601 times=1 state=ended ended_at=602"
  })
}

test "a leak is found and patched, and the mattress is tested again and packed" {
  with_server(() => {
    _ = send("a", "PUNCTURE back_b 3\nTEST\nWAIT 1200")
    expect row("LEAKS", "back_b").line == "back_b leaking before=57.5 after=52.4"
    expect send("a", "LEAKS").count(" sound ") == 7

    _ = send("a", "PATCH back_b\nTEST\nWAIT 1200")
    expect row("LEAKS", "back_b").line == "back_b sound before=57.1 after=57.1"
    expect send("a", "LEAKS").count(" sound ") == 8
    expect send("a", "ALARMS") == "OK 1\nleak_back_b since=81 times=1 state=ended ended_at=1212"

    _ = send("a", "ACK all\nPACK\nWAIT 60")
    expect send("a", "STATUS\nALARMS") == "OK time=2460 power=on mode=idle\nOK 0"
  })
}

test "a leak test gives way to a sleeper" {
  with_server(() => {
    expect send("a", "TEST\nWEIGHT 70\nSTATUS").ends_with("mode=alternating")
    expect send("a", "TEST") == "ERR occupied"
  })
}
