expect parse("WEIGHT 250") == :act(:weight(250))
expect parse("  backrest\t70 ") == :act(:backrest(70))
expect parse("START") == :act(:press(:start))
expect parse("Pack") == :act(:press(:pack))
expect parse("WAIT 86400") == :wait(86_400)
expect parse("Watch 0") == :watch(0)
expect parse("cpr NOW!") == :act(:press(:cpr))
expect parse("PUNCTURE seat_b 1000") == :act(:puncture(:seat_b, 1000))
expect parse("Dummy") == :show(:dummy)
expect parse("ACK Leak_Seat_A") == :act(:acknowledge(:leak_seat_a))
expect parse("ack ALL") == :act(:acknowledge_all)

test "a number that's missing or out of range gets the command's usage" {
  arguments = each("", "-1", "251", "7.5", "70 kg", "99999999999999999999")
  expect parse("WEIGHT {arguments}") fails :usage("WEIGHT 0..250")
}

expect parse("BACKREST 71") fails :usage("BACKREST 0..70")
expect parse("WAIT 86401") fails :usage("WAIT 0..86400")
expect parse(each("WATCH", "WATCH -1", "WATCH 86401", "WATCH 1 2")) fails :usage("WATCH 0..86400")
expect parse("POWER") fails :usage("POWER on|off")
expect parse(each("PUNCTURE seat 5", "PUNCTURE seat_a 0")) fails :usage("PUNCTURE group 1..1000")
expect parse(each("ACK", "ACK sunk", "ACK all now", "ACK power idle")) fails :usage("ACK alarm|all")
expect parse(each("DUMMY 70", "PACK all")) fails :usage("no arguments")
expect parse("") fails :unknown_command

// Only an unknown command's last word makes it a web request.
expect parse(each("GET / HTTP/1.1", "get /a b Http/2 ", "HTTP/")) fails :web_request
expect parse(each("GET /", "GET / HTTP", "GET / xHTTP/1", "HTTP/1.1 200")) fails :unknown_command
expect parse("CPR / HTTP/1.1") == :act(:press(:cpr))
expect parse("START / HTTP/1.1") fails :usage("no arguments")
expect parse(each("PATCH / HTTP/1.1", "PATCH http://bed/a HTTP/1.1")) fails :web_request
expect parse(each("PATCH seat_a HTTP/1.1", "PATCH seat/a", "PATCH / a")) fails :usage("PATCH group")

test "no line causes a panic" (line: List<u8>) {
  _ = parse(line) catch _ { return }
}
