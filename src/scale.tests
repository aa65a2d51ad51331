import ./layout { group_count }

fn readings_at(pressure: Pressure) -> Readings {
  Readings { pressures: [pressure; group_count], is_occupied: true, has_power: true }
}

// Fills seat_a through these pressures, a second apart.
fn Scale.watch(edit self, pressures: [Pressure]) {
  for at in 1..pressures.size {
    @observe(:seat_a, readings_at(pressures[at - 1]), readings_at(pressures[at]))
  }
}

fn estimate_from(pressures: [Pressure]) -> Load? {
  var scale = Scale.new()
  scale.watch(pressures)
  scale.estimate(:seat)
}

// Ten seconds to the mark is an empty mattress, and eight is 50 kg.
expect estimate_from(List.filled_by(11, second => second * 1000)) == 0
expect estimate_from(List.filled_by(9, second => second * 1250)) == 50_000

test "a fill that starts above flat allows for the worst leak, which matters less the flatter it is" {
  expect estimate_from([15, 1515, 3015]) == 101_000
  expect estimate_from([1500, 3000, 4500, 6000, 7500, 9000, 10_500]) == 130_600
  expect estimate_from([1500, 2850, 4065]) == 100_600  // This group does have the worst leak.
  expect estimate_from([10_500, 12_000]) is none
}

test "a fill that stops short or slows down is judged by its first second" {
  expect estimate_from([0, 1500, 3000, 4500]) == 100_000
  expect estimate_from([0, 1500, 2950, 4350, 5700, 7000, 8250, 9450, 10_600]) == 100_000
}

test "a fill that the pump leaves isn't timed any further" {
  var scale = Scale.new()
  scale.watch([0, 1500, 3000])
  scale.observe(each(none, Group.seat_b), readings_at(3000), readings_at(4500))
  scale.watch([3000, 4600, 6200, 7800, 9400, 11_000])
  expect scale.estimate(:seat) == 100_000
}
