test "CPR takes effect partway through another client's long wait"
    with Workshop = shared_state.new(Bench.new()) {
  (has_waited, pressed_at) = tasks.all(
    () => pass_time(86_400),
    () => shared_state.change(Workshop, (bench, _) => {
      bench.act(:press(:cpr))
      bench.seconds
    }),
  )

  expect has_waited and pressed_at <= 600
  expect shared_state.read(Workshop, bench => bench.seconds) == 86_400
  expect shared_state.read(Workshop, bench => bench.controller.mode is :emergency)
}
