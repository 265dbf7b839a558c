// The rules for one resource of one owner: hard limits, soft limits and grace.

must not panic

// The largest number of blocks or files that the books can hold for an owner.
pub const max_count = 1 << 56

// An owner may use exactly as much as a limit says. A limit of 0 allows nothing, and none means
// that there's no limit.
pub data Limit { soft: Size? = none, hard: Size? = none }

pub type GracePeriod = Duration where it >= 0s

// Why growth is refused. With :overflow, the total would be over max_count.
pub type Reason = hard_limit | grace_expired | overflow

pub type Meter {
  pub readonly used: Size = 0,
  pub readonly limit: Limit = Limit {},
  // The first moment at which the owner has no grace left.
  pub readonly deadline: Moment? = none,
}
  // The clock runs exactly while the owner is over the soft limit.
  claim (@deadline is not none) == (@limit.soft is some(soft) and @used > soft)

pub Meter is Equal

// Returns the meter of an owner who uses nothing.
pub fn Meter.new(limit: Limit = Limit {}) -> Meter { Meter { limit } }

// Rebuilds a saved meter. Returns none if its deadline doesn't go with its usage.
internal fn Meter.restore(used: Size, limit: Limit, deadline: Moment?) -> Meter? {
  if (deadline is not none) == is_over(used, limit.soft) {
    Meter { used, limit, deadline }
  } else {
    none
  }
}

// Returns the reason why `amount` more can't be used, or none if it can.
pub fn Meter.refusal(self, amount: Size, grace: GracePeriod, now: Moment) -> Reason? {
  spec total = @used + amount
  spec passes_hard = @limit.hard is some(hard) and total > hard
  spec passes_soft = @limit.soft is some(soft) and total > soft
  spec is_late = if @deadline is some(deadline) { now >= deadline } else { now + grace <= now }

  claim (result is :hard_limit) == (amount > 0 and passes_hard)
  claim (result is :grace_expired) == (amount > 0 and not passes_hard and passes_soft and is_late)
  claim (result is :overflow)
    == (total > max_count and not passes_hard and not (passes_soft and is_late))

  if amount == 0 { return none }
  wanted = @used + amount
  if is_over(wanted, @limit.hard) { return :hard_limit }
  if is_over(wanted, @limit.soft) and now >= (@deadline else now + grace) { return :grace_expired }
  if wanted > max_count { :overflow } else { none }
}

// Returns the meter with another usage and limit, whether or not the limit allows that usage.
internal fn Meter.updated(
  self,
  used: Size,
  limit: Limit,
  grace: GracePeriod,
  now: Moment,
) -> Meter {
  claim result.used == used and result.limit == limit

  // Passing the soft limit earns one whole grace period, and staying over it never earns more.
  claim if result.deadline is some(deadline) { deadline == (@deadline else now + grace) }

  deadline: Moment? = if is_over(used, limit.soft) { @deadline else now + grace } else { none }
  Meter { used, limit, deadline }
}

internal fn Meter.add(edit self, amount: Size, grace: GracePeriod, now: Moment) {
  proved require @refusal(amount, grace, now) is none
  claim self == (old self).updated(old @used + amount, old @limit, grace, now)

  // Nobody grows to more than their hard limit, or grows on time that they don't have.
  claim if amount > 0 and @limit.hard is some(hard) { @used <= hard }
  claim if amount > 0 and @deadline is some(deadline) { now < deadline }

  self = @updated(@used + amount, @limit, grace, now)
}

internal fn Meter.subtract(edit self, amount: Size) {
  proved require amount <= @used
  claim @used == old @used - amount and @limit == old @limit
  claim @deadline is none or @deadline == old @deadline

  used = @used - amount
  self = Meter {
    used,
    limit: @limit,
    deadline: if is_over(used, @limit.soft) { @deadline } else { none },
  }
}

fn is_over(count: Int, limit: Size?) -> Bool { limit is some(most) and count > most }

// Whether a change has kept to the limits, and has neither changed them nor moved a deadline.
pub spec fn Meter.is_fair_after(self, before: Meter, now: Moment) -> Bool {
  within_hard = @limit.hard is none or (@limit.hard is some(hard) and @used <= hard)
  within_soft = @limit.soft is none or (@limit.soft is some(soft) and @used <= soft)
  has_time = @deadline is some(deadline) and now < deadline
  @limit == before.limit
    and (@used <= before.used or (within_hard and (within_soft or has_time)))
    and (within_soft or before.deadline is none or @deadline == before.deadline)
}

// Whether a change has added no usage, kept the limits, and neither started nor moved a deadline.
pub spec fn Meter.has_only_shrunk(self, before: Meter) -> Bool {
  @used <= before.used
    and @limit == before.limit
    and (@deadline is none or @deadline == before.deadline)
}
