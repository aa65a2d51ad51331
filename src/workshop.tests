import ./bench { Action }

fn now() -> Size { shared_state.read(Workshop, bench => bench.seconds) }

fn act(actions: [Action]) {
  for action in actions {
    shared_state.change(Workshop, (bench, _) => bench.act(action))
  }
}

// Returns the bench's time when the actions were taken.
fn act_once_time_moves(actions: [Action], from: Size = 0) -> Size {
  while now() == from { _ = tasks.yield_now() }
  act(actions)
  now()
}

test "CPR takes effect partway through another client's long wait"
    with Workshop = shared_state.new(Bench.new()) {
  (has_waited, pressed_at) =
    tasks.all(() => pass_time(86_400), () => act_once_time_moves([:press(:cpr)]))
  expect has_waited and pressed_at == 600
  expect now() == 86_400
  expect shared_state.read(Workshop, bench => bench.controller.mode is :emergency)
}

test "another client's alarm stops a watch, even if it's ended or acknowledged straight away"
    with Workshop = shared_state.new(Bench.new()) {
  actions: List<Action> = each(
    [:press(:cpr)],
    [:power(false), :power(true)],
    [:power(false), :acknowledge(:power)],
    [:power(false), :power(true), :acknowledge_all],
  )
  (waited, acted_at) = tasks.all(() => watch(86_400), () => act_once_time_moves(actions))
  expect waited == 600 and acted_at == 600 and now() == 600
}

test "an alarm that comes and goes in another client's wait stops a watch, and not the wait"
    with Workshop = shared_state.new(Bench.new()) {
  // The watch passes the first 600 seconds. The regions are then 30 seconds from being overdue, and
  // taking the dummy off is no relief until a minute has passed.
  act([:weight(70), :press(:nurse)])
  expect pass_time(1200)
  act([:press(:nurse)])
  expect pass_time(870)
  act([:press(:start), :press(:nurse), :acknowledge_all])

  (waited, has_waited) = tasks.all(
    () => watch(86_400),
    () => {
      expect act_once_time_moves([:weight(0)], from: 2070) == 2670
      pass_time(6000)
    },
  )
  expect waited == 600 and has_waited and now() == 2070 + 600 + 6000

  entry = shared_state.read(Workshop, bench => bench.alarms.entry(:unrelieved_seat))
  expect entry?.since == 2700 and entry?.ended_at == 2730
}

test "a silenced or ended alarm doesn't stop a watch, and nor do commands that raise none"
    with Workshop = shared_state.new(Bench.new()) {
  act([:power(false), :acknowledge_all, :power(true), :power(false)])
  expect watch(599) == 599
  act([:power(true)])
  (waited, acted_at) = tasks.all(
    () => watch(86_400),
    () => act_once_time_moves([:acknowledge_all, :press(:start)], from: 599),
  )
  expect waited == 86_400 and acted_at == 599 + 600
}
