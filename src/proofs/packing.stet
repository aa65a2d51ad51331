// Why packing is over within a minute.

part of bench

// The most air that a group can have left, once it has been vented for this long.
spec fn most_air_after(seconds: Int) -> Int {
  if seconds <= 0 { return 111_000 }
  mattress.left_by_vent(most_air_after(seconds - 1))
}

proof fn a_minute_is_enough() { claim most_air_after(60) == 0 }

spec fn Bench.will_pack_in_time(self, group: Group) -> Bool {
  opaque
  if not @is_packing() { return true }
  seconds = @history.packing_seconds + (if @has_power { 1 } else { 0 })
  air = @next_mattress().air_in(group)
  air <= most_air_after(seconds) and (seconds < 60 or air == 0)
}

proof fn packing_stays_on_course(bench: Bench, group: Group) {
  claim bench.will_pack_in_time(group)

  a_minute_is_enough()
}
