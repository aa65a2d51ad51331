fn Pump.run(edit self, demands: Demands, seconds: Size) -> List<Group?> {
  var served = List<Group?>()
  for _ in 0..seconds {
    chosen = @choose(demands)
    @record(chosen)
    served.push(chosen)
  }

  served
}

test "groups that never fill get equal turns, from head to foot" {
  var pump = Pump.new()
  served = pump.run([:take_turn; group_count], 320)
  for second, group in served { expect group == Group.all[second / 20 % group_count] }
}

test "a nearly full group finishes its turn, but doesn't get another" {
  var pump = Pump.new(), demands: Demands = [:finish_turn; group_count]
  expect pump.choose(demands) is none

  demands[Int(Group.seat_a)] = :take_turn
  expect pump.run(demands, 1) == [:seat_a]
  expect pump.run([:finish_turn; group_count], 60).count(group => group is not none) == 19
}
