// How the bench's parts will be after the next second, which is what most of the proofs are about.

part of bench

spec fn Bench.next_mattress(self) -> Mattress {
  var next = @mattress
  next.run_second(@valves(), @dummy)
  next
}

spec fn Bench.next_readings(self) -> Readings { read_sensors(@next_mattress(), @dummy, @has_power) }

spec fn Bench.next_pump(self) -> pump.Pump { pump.after(@controller.pump, @valves().pumped) }

spec fn Bench.next_scale(self) -> scale.Scale {
  scale.after(@controller.scale, @valves().pumped, @readings(), @next_readings())
}

// The readings are rounded, but they still show any loss of air.
proof fn less_air_is_less_pressure(air: Size, left: Size, load: Load) {
  claim if left < air { left + left * load / 200_000 < air + air * load / 200_000 }
}
