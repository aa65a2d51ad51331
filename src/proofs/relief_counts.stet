// Why a second's passing keeps the controller's counts of relief on the safe side of what really
// happened.

part of bench

spec fn errs_on_safe_side(counts: Relief, seen: History, now: Int, group: Group) -> Bool {
  counts.group_seconds(group) >= now - seen.of(group).relieved_at
    and counts.rest_seconds(group) <= now - seen.of(group).rest_began
}

proof fn counts_stay_safe(
  before: Relief,
  after: Relief,
  seen: History,
  second: Second,
  group: Group,
) {
  require errs_on_safe_side(before, seen, second.ended_at - 1, group)
  require after.rest_seconds(group) == 0 or second.is_weight_off(group)
  require after.rest_seconds(group) <= before.rest_seconds(group) + 1
  require after.group_seconds(group)
    == (if after.rest_seconds(group) == 60 { 0 } else { before.group_seconds(group) + 1 })
  claim errs_on_safe_side(after, seen.after(second), second.ended_at, group)
}
