import ./bench { Action }
import ./layout { Side }

fn after(actions: [Action], seconds: Size) -> Bench {
  var bench = Bench.new()
  for action in actions { bench.act(action) }
  bench.run(seconds)
  bench
}

test "a region is reported by the side that has gone longer without relief, however long that is" {
  // A gashed group is never firm, so its partner can never rest.
  gashed = Region.seat.group(each(Side.all))
  bench = after([:weight(70), :puncture(gashed, 1000), :press(:start)], 100_000)
  expect bench.controller.relief.group_seconds(gashed) < 600

  seat = Report.regions.reply(bench).lines()[3]
  expect seat.starts_with("seat ") and seat.ends_with(" unrelieved=100000")
}

test "a group that was already flat when it was isolated is reported as leaking" {
  gashes = Group.all.map(group => Action.puncture(group, 1000))
  reply = Report.leaks.reply(after(gashes + [:press(:test)], 1200))
  expect reply.contains("leaking before=0.0 after=0.0")
  expect reply.count("leaking") == 8
}
