// Why a second's passing keeps the controller's counts of relief on the safe side of what really
// happened.

part of bench

// Each group's own counts err on the safe side.
spec fn Snapshot.supports_relief_counts(self, group: Group) -> Bool {
  counts = @controller.relief
  counts.group_seconds(group) >= @seconds - @history.of(group).relieved_at
    and counts.rest_seconds(group) <= @seconds - @history.of(group).rest_began
}

proof fn relief_stays_on_course(bench: Bench, next: Snapshot) {
  require bench.leads_to(next)
  claim every group: Group { next.supports_relief_counts(group) } by {
    rest_is_real(bench, next, group)
  }

  claim every group: Group {
    next.controller.relief.group_seconds(group) == bench.controller.relief.group_seconds(group) + 1
      or bench.next_second().is_weight_off(group)
  }
}

// The controller counts a rest only beside a firm partner, which can carry the real load too.
proof fn rest_is_real(bench: Bench, next: Snapshot, group: Group) {
  require bench.leads_to(next)
  claim next.controller.relief.rest_seconds(group) == 0 or bench.next_second().is_weight_off(group)

  estimate_stays_close(bench, group.region)
  prove next.controller.scale == bench.next_scale()
}
