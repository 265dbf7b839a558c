// One owner's record: a meter for blocks and a meter for files.

must not panic

import ./meter { GracePeriod, Limit, Meter, Reason }

// Users and groups are numbered separately, so user 7 and group 7 have nothing to do with each
// other.
pub type Owner = user(u32) | group(u32)

// The user and the group who are both charged for a file.
pub data Owners { user: u32, group: u32 }

pub type Resource = blocks | files

pub data Usage { blocks: Size = 0, files: Size = 0 }
pub data Limits { blocks: Limit = Limit {}, files: Limit = Limit {} }

// How long an owner may stay over each soft limit.
pub data Grace { blocks: GracePeriod = 7 * 24h, files: GracePeriod = 7 * 24h }

pub data Account { blocks: Meter = Meter(), files: Meter = Meter() }

// Growth was refused, on account of this owner and this resource.
pub data Refused { owner: Owner, resource: Resource, reason: Reason }

// More was to be taken off an owner's account than is on it.
pub data NotCharged { owner: Owner }

pub Owner is Shown {
  fn text(self) -> Text {
    match self {
      :user(id) => "user {id}"
      :group(id) => "group {id}"
    }
  }
}

pub Refused is Shown {
  fn text(self) -> Text {
    match @reason {
      :hard_limit => "{@owner} would pass the hard limit on {@resource.name}"
      :grace_expired => "{@owner} has run out of grace for {@resource.name}"
      :overflow => "{@owner} would have too many {@resource.name} to count"
    }
  }
}

pub NotCharged is Shown {
  fn text(self) -> Text { "{@owner} was never charged that much" }
}

pub fn Account.usage(self) -> Usage { Usage { blocks: @blocks.used, files: @files.used } }

pub fn Account.limits(self) -> Limits { Limits { blocks: @blocks.limit, files: @files.limit } }

// An account with no usage and no limits needs no record.
pub fn Account.is_blank(self) -> Bool { @usage() == Usage {} and @limits() == Limits {} }

// Returns the account with `amount` added, if both of its meters allow that.
pub fn Account.charged(self, owner: Owner, amount: Usage, grace: Grace, now: Moment) -> Account
    fails Refused {
  claim succeeds == @allows(amount, grace, now)
  claim if fails refused { @refusal(owner, amount, grace, now) == refused }
  claim if succeeds { result.has_gained(self, amount, grace, now) }

  if @blocks.refusal(amount.blocks, grace.blocks, now) is some(reason) {
    fail Refused { owner, resource: :blocks, reason }
  }

  if @files.refusal(amount.files, grace.files, now) is some(reason) {
    fail Refused { owner, resource: :files, reason }
  }

  var account = self
  account.blocks.add(amount.blocks, grace.blocks, now)
  account.files.add(amount.files, grace.files, now)
  account
}

// Returns the account with `amount` taken off.
pub fn Account.released(self, owner: Owner, amount: Usage) -> Account fails NotCharged {
  claim succeeds == @covers(amount)
  claim if succeeds { result.has_lost(self, amount) }

  if amount.blocks > @blocks.used or amount.files > @files.used { fail NotCharged { owner } }

  var account = self
  account.blocks.subtract(amount.blocks)
  account.files.subtract(amount.files)
  account
}

// Returns the account with another usage and limits, whether or not they allow that usage.
pub fn Account.updated(self, usage: Usage, limits: Limits, grace: Grace, now: Moment) -> Account {
  claim result.usage() == usage and result.limits() == limits
  claim result.keeps_time(self, grace, now)

  Account {
    blocks: @blocks.updated(usage.blocks, limits.blocks, grace.blocks, now),
    files: @files.updated(usage.files, limits.files, grace.files, now),
  }
}

pub spec fn Account.allows(self, amount: Usage, grace: Grace, now: Moment) -> Bool {
  @blocks.refusal(amount.blocks, grace.blocks, now) is none
    and @files.refusal(amount.files, grace.files, now) is none
}

// Blocks are checked before files.
pub spec fn Account.refusal(
  self,
  owner: Owner,
  amount: Usage,
  grace: Grace,
  now: Moment,
) -> Refused? {
  if @blocks.refusal(amount.blocks, grace.blocks, now) is some(reason) {
    Refused { owner, resource: :blocks, reason }
  } else if @files.refusal(amount.files, grace.files, now) is some(reason) {
    Refused { owner, resource: :files, reason }
  } else {
    none
  }
}

// Whether this is an earlier account with exactly `amount` more, and the same limits.
pub spec fn Account.has_gained(
  self,
  before: Account,
  amount: Usage,
  grace: Grace,
  now: Moment,
) -> Bool {
  @usage().is_sum_of(before.usage(), amount)
    and @limits() == before.limits()
    and @keeps_time(before, grace, now)
}

// Whether this is an earlier account with exactly `amount` less, the same limits and no new
// deadline.
pub spec fn Account.has_lost(self, before: Account, amount: Usage) -> Bool {
  before.usage().is_sum_of(@usage(), amount)
    and @limits() == before.limits()
    and (@blocks.deadline is none or @blocks.deadline == before.blocks.deadline)
    and (@files.deadline is none or @files.deadline == before.files.deadline)
}

// Whether each deadline is the one that was running, or else a whole grace period from now. Meter's
// own claim says when there is one.
pub spec fn Account.keeps_time(self, before: Account, grace: Grace, now: Moment) -> Bool {
  (@blocks.deadline is none or @blocks.deadline == (before.blocks.deadline else now + grace.blocks))
    and (@files.deadline is none
      or @files.deadline == (before.files.deadline else now + grace.files))
}

pub spec fn Account.covers(self, amount: Usage) -> Bool {
  amount.blocks <= @blocks.used and amount.files <= @files.used
}

pub spec fn Usage.is_sum_of(self, a: Usage, b: Usage) -> Bool {
  @blocks == a.blocks + b.blocks and @files == a.files + b.files
}

pub spec fn Owners.has(self, owner: Owner) -> Bool {
  owner == :user(@user) or owner == :group(@group)
}
