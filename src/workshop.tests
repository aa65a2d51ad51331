fn now() -> Size { shared_state.read(Workshop, bench => bench.seconds) }

// Returns the bench's time when CPR was pressed.
fn press_cpr_once_time_moves() -> Size {
  while now() == 0 { _ = tasks.yield_now() }
  shared_state.change(Workshop, (bench, _) => bench.act(:press(:cpr)))
  now()
}

test "CPR takes effect partway through another client's long wait"
    with Workshop = shared_state.new(Bench.new()) {
  (has_waited, pressed_at) = tasks.all(() => pass_time(86_400), press_cpr_once_time_moves)
  expect has_waited and pressed_at == 600
  expect now() == 86_400
  expect shared_state.read(Workshop, bench => bench.controller.mode is :emergency)
}
