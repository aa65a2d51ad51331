// Holes, and what TEST and LEAKS make of them.
import server/scenarios
import ../main { with_server }
import ./helpers { row, send }

with scenarios

test "a group's holes add up, until it's patched" {
  with_server(() => {
    expect send("a", "PUNCTURE legs_b 600\nPUNCTURE legs_b 401") == "OK\nERR too_many_holes"
    expect send("a", "PATCH legs_b\nPUNCTURE legs_b 401") == "OK\nOK"
  })
}

test "a leak test locates a pinhole and a gash" {
  with_server(() => {
    expect send("a", "LEAKS\nPUNCTURE back_b 1\nPUNCTURE legs_a 1000") == "ERR no_result\nOK\nOK"
    expect send("a", "TEST\nTEST\nLEAKS") == "OK\nERR already_testing\nERR still_testing"
    expect send("a", "STATUS").ends_with("mode=testing stage=filling")
    expect send("a", "WAIT 1000\nSTATUS").contains("mode=testing stage=holding")
    expect send("a", "WAIT 200\nSTATUS").ends_with("mode=idle")
    expect send("a", "LEAKS") == """
      OK 8
      head_a sound before=60.0 after=60.0
      head_b sound before=60.0 after=60.0
      back_a sound before=60.0 after=60.0
      back_b leaking before=59.8 after=58.0
      seat_a sound before=60.0 after=60.0
      seat_b sound before=60.0 after=60.0
      legs_a leaking before=10.0 after=0.0
      legs_b sound before=60.0 after=60.0
      """
  })
}

test "a hole that lasts one second of the isolation is found, though LEAKS shows no loss" {
  with_server(() => {
    _ = send("a", "TEST\nWAIT 600\nPUNCTURE seat_a 5\nWAIT 1\nPATCH seat_a\nWAIT 600")
    expect row("LEAKS", "seat_a").line == "seat_a leaking before=60.0 after=60.0"
    expect send("a", "LEAKS").count(" sound ") == 7
    expect send("a", "ALARMS") == "OK 1\nleak_seat_a since=601 times=1 state=ended ended_at=602"
  })
}

test "a leak test gives way to a sleeper" {
  with_server(() => {
    expect send("a", "TEST\nWEIGHT 70\nSTATUS").ends_with("mode=alternating")
    expect send("a", "TEST") == "ERR occupied"
  })
}
