// Which groups the leak test blames.
import ../bench { Action, Bench }
import ../layout { Group }
import ../mattress { Hole }
import ./helpers { back_from_loan }

// Runs a whole leak test, which takes at most 20 minutes, and returns the groups that it blames.
fn Bench.find_leaks(edit self) -> List<Group> {
  @act(:press(:test))
  @run(1200)
  @blamed()
}

fn Bench.blamed(self) -> List<Group> {
  findings = @controller.findings else panic("the leak test didn't finish")
  Group.all.filter(group => findings[Int(group)].is_leaking())
}

test "the leak test finds exactly the punctured groups, for every set of them" {
  set = each(0..256)
  hole: Hole = each(1, 1000)
  punctured = Group.all.filter(group => (set >> Int(group)) % 2 == 1)
  var bench = Bench.new()
  for group in punctured { bench.act(:puncture(group, hole)) }
  expect bench.find_leaks() == punctured
}

test "after any use, the leak test finds exactly the punctured groups" (
  history: List<(Action, u8)>,
) {
  var bench = back_from_loan(history)
  bench.act(:press(:start))
  expect bench.find_leaks() == Group.all.filter(group => bench.mattress.is_punctured(group))
}

test "a pinhole that's made just as the groups are isolated is found" {
  var bench = Bench.new()
  bench.act(:press(:test))
  while bench.controller.mode is :testing(:filling(_)) { bench.run(1) }
  bench.act(:puncture(:back_a, 1))
  bench.run(300)
  expect bench.blamed() == [:back_a]
}

test "a pinhole that's made late in the isolation is found" {
  var bench = Bench.new()
  bench.act(:press(:test))
  bench.run(690)
  bench.act(:puncture(:seat_a, 1))
  bench.run(200)
  findings = bench.controller.findings else panic("the leak test didn't finish")
  expect findings[Int(Group.seat_a)].after < findings[Int(Group.seat_a)].before
  expect bench.blamed() == [:seat_a]
}

test "a leak test that's interrupted has no result, not even the one before" {
  var bench = Bench.new()
  expect bench.find_leaks().is_empty()

  bench.act(:press(:test))
  bench.run(100)
  bench.act(
    each(
      Action.weight(1),
      :power(false),
      :press(:start),
      :press(:nurse),
      :press(:pack),
      :press(:cpr),
    )
  )
  bench.run(1200)
  expect bench.controller.findings is none
}
