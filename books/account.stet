// One owner's record: a meter for blocks and a meter for files.
//
// An owner's terms are their own limits and their mark. The limits in force follow from those and
// the default.

must not panic

import ./meter { GracePeriod, Limit, Meter, Reason }

// Users and groups are numbered separately, so user 7 and group 7 have nothing to do with each
// other.
pub type Owner = user(u32) | group(u32)

pub type OwnerKind = users | groups

// The user and the group who are both charged for a file.
pub data Owners { user: u32, group: u32 }

pub type Resource = blocks | files

pub data Usage { blocks: Size = 0, files: Size = 0 }
pub data Limits { blocks: Limit = Limit {}, files: Limit = Limit {} }

// The limits of each user, and of each group, who has none of their own.
pub data Defaults { users: Limits = Limits {}, groups: Limits = Limits {} }

// How long an owner may stay over each soft limit.
pub data Grace { blocks: GracePeriod = 7 * 24h, files: GracePeriod = 7 * 24h }

// Each meter has the limit that's in force, and doesn't know where that came from. So a default
// binds in just the way that an owner's own limits do.
pub data Account {
  blocks: Meter = Meter(),
  files: Meter = Meter(),
  blocks_from_default: Bool = true,
  files_from_default: Bool = true,
  is_exempt: Bool = false,
}

// Growth was refused, on account of this owner and this resource.
pub data Refused { owner: Owner, resource: Resource, reason: Reason }

// More was to be taken off an owner's account than is on it.
pub data NotCharged { owner: Owner }

pub Owner is Shown {
  fn text(self) -> Text {
    match self {
      :user(id) => "user {id}"
      :group(id) => "group {id}"
    }
  }
}

pub Refused is Shown {
  fn text(self) -> Text {
    match @reason {
      :hard_limit => "{@owner} would pass the hard limit on {@resource.name}"
      :grace_expired => "{@owner} has run out of grace for {@resource.name}"
      :overflow => "{@owner} would have too many {@resource.name} to count"
    }
  }
}

pub NotCharged is Shown {
  fn text(self) -> Text { "{@owner} was never charged that much" }
}

pub fn Owner.kind(self) -> OwnerKind {
  match self {
    :user(_) => :users
    :group(_) => :groups
  }
}

pub fn Defaults.of(self, kind: OwnerKind) -> Limits {
  match kind {
    :users => @users
    :groups => @groups
  }
}

// Returns the account of an owner who has no record.
pub fn Account.blank(default: Limits) -> Account {
  claim result.is_blank() and result.is_under(default)

  Account { blocks: Meter(default.blocks), files: Meter(default.files) }
}

pub fn Account.usage(self) -> Usage { Usage { blocks: @blocks.used, files: @files.used } }

// Returns the limits in force. Passing these to `set_limits` would make a default's limits the
// owner's own, so to change just one of an owner's limits, start from `own_limits`.
pub fn Account.limits(self) -> Limits { Limits { blocks: @blocks.limit, files: @files.limit } }

// Returns the limits that the owner was given.
pub fn Account.own_limits(self) -> Limits {
  Limits {
    blocks: if @blocks_from_default { Limit {} } else { @blocks.limit },
    files: if @files_from_default { Limit {} } else { @files.limit },
  }
}

// An account with no usage, no limits of its own and no mark needs no record.
pub fn Account.is_blank(self) -> Bool {
  @usage() == Usage {} and @own_limits() == Limits {} and not @is_exempt
}

// Returns the account with `amount` added, if both of its meters allow that.
pub fn Account.charged(self, owner: Owner, amount: Usage, grace: Grace, now: Moment) -> Account
    fails Refused {
  claim succeeds == @allows(amount, grace, now)
  claim if fails refused { @refusal(owner, amount, grace, now) == refused }
  claim if succeeds { result.has_gained(self, amount, grace, now) }

  if @blocks.refusal(amount.blocks, grace.blocks, now) is some(reason) {
    fail Refused { owner, resource: :blocks, reason }
  }

  if @files.refusal(amount.files, grace.files, now) is some(reason) {
    fail Refused { owner, resource: :files, reason }
  }

  var account = self
  account.blocks.add(amount.blocks, grace.blocks, now)
  account.files.add(amount.files, grace.files, now)
  account
}

// Returns the account with `amount` taken off.
pub fn Account.released(self, owner: Owner, amount: Usage) -> Account fails NotCharged {
  claim succeeds == @covers(amount)
  claim if succeeds { result.has_lost(self, amount) }

  if amount.blocks > @blocks.used or amount.files > @files.used { fail NotCharged { owner } }

  var account = self
  account.blocks.subtract(amount.blocks)
  account.files.subtract(amount.files)
  account
}

// Returns the account with another usage and limits in force, whether or not they allow that usage.
pub fn Account.updated(self, usage: Usage, limits: Limits, grace: Grace, now: Moment) -> Account {
  claim result.usage() == usage and result.limits() == limits
  claim result.keeps_time(self, grace, now)

  Account {
    ..self,
    blocks: @blocks.updated(usage.blocks, limits.blocks, grace.blocks, now),
    files: @files.updated(usage.files, limits.files, grace.files, now),
  }
}

// Returns the account with these terms, and with the default's limits wherever it then follows the
// default.
pub fn Account.with_terms(
  self,
  own: Limits,
  is_exempt: Bool,
  default: Limits,
  grace: Grace,
  now: Moment,
) -> Account {
  claim result.own_limits() == own and result.is_exempt == is_exempt and result.is_under(default)
  claim result.usage() == @usage() and result.keeps_time(self, grace, now)

  blocks_from_default = follows_default(own.blocks, is_exempt)
  files_from_default = follows_default(own.files, is_exempt)
  limits = Limits {
    blocks: if blocks_from_default { default.blocks } else { own.blocks },
    files: if files_from_default { default.files } else { own.files },
  }

  Account {
    ..@updated(@usage(), limits, grace, now),
    blocks_from_default,
    files_from_default,
    is_exempt,
  }
}

internal fn follows_default(own: Limit, is_exempt: Bool) -> Bool {
  own == Limit {} and not is_exempt
}

// Whether the limits in force are the default's for just those resources that were given neither
// limit, unless the owner is exempt, and otherwise the owner's own.
pub spec fn Account.is_under(self, default: Limits) -> Bool {
  own = @own_limits()
  @blocks_from_default == (own.blocks.soft is none and own.blocks.hard is none and not @is_exempt)
    and @files_from_default
      == (own.files.soft is none and own.files.hard is none and not @is_exempt)
    and @blocks.limit == (if @blocks_from_default { default.blocks } else { own.blocks })
    and @files.limit == (if @files_from_default { default.files } else { own.files })
}

// Whether this has an earlier account's limits in force, from the same source, and its mark.
pub spec fn Account.is_bound_like(self, before: Account) -> Bool {
  @limits() == before.limits()
    and @blocks_from_default == before.blocks_from_default
    and @files_from_default == before.files_from_default
    and @is_exempt == before.is_exempt
}

// Whether this is an earlier account that has at most come under another default: the same usage
// and terms, no deadline moved, and nothing else changed for a resource that doesn't follow the
// default. A new default does that to each owner, and a restore does it to a newcomer.
pub spec fn Account.keeps_its_own(self, before: Account, grace: Grace, now: Moment) -> Bool {
  @usage() == before.usage()
    and @own_limits() == before.own_limits()
    and @is_exempt == before.is_exempt
    and @keeps_time(before, grace, now)
    and (before.blocks_from_default or @blocks == before.blocks)
    and (before.files_from_default or @files == before.files)
}

pub spec fn Account.allows(self, amount: Usage, grace: Grace, now: Moment) -> Bool {
  @blocks.refusal(amount.blocks, grace.blocks, now) is none
    and @files.refusal(amount.files, grace.files, now) is none
}

// Blocks are checked before files.
pub spec fn Account.refusal(
  self,
  owner: Owner,
  amount: Usage,
  grace: Grace,
  now: Moment,
) -> Refused? {
  if @blocks.refusal(amount.blocks, grace.blocks, now) is some(reason) {
    Refused { owner, resource: :blocks, reason }
  } else if @files.refusal(amount.files, grace.files, now) is some(reason) {
    Refused { owner, resource: :files, reason }
  } else {
    none
  }
}

// Whether this is an earlier account with exactly `amount` more, and the same limits.
pub spec fn Account.has_gained(
  self,
  before: Account,
  amount: Usage,
  grace: Grace,
  now: Moment,
) -> Bool {
  @usage().is_sum_of(before.usage(), amount)
    and @is_bound_like(before)
    and @keeps_time(before, grace, now)
}

// Whether this is an earlier account with exactly `amount` less, the same limits and no new
// deadline.
pub spec fn Account.has_lost(self, before: Account, amount: Usage) -> Bool {
  before.usage().is_sum_of(@usage(), amount)
    and @is_bound_like(before)
    and (@blocks.deadline is none or @blocks.deadline == before.blocks.deadline)
    and (@files.deadline is none or @files.deadline == before.files.deadline)
}

// Whether each deadline is the one that was running, or else a whole grace period from now. Meter's
// own claim says when there is one.
pub spec fn Account.keeps_time(self, before: Account, grace: Grace, now: Moment) -> Bool {
  (@blocks.deadline is none or @blocks.deadline == (before.blocks.deadline else now + grace.blocks))
    and (@files.deadline is none
      or @files.deadline == (before.files.deadline else now + grace.files))
}

pub spec fn Account.covers(self, amount: Usage) -> Bool {
  amount.blocks <= @blocks.used and amount.files <= @files.used
}

pub spec fn Usage.is_sum_of(self, a: Usage, b: Usage) -> Bool {
  @blocks == a.blocks + b.blocks and @files == a.files + b.files
}

pub spec fn Owners.has(self, owner: Owner) -> Bool {
  owner == :user(@user) or owner == :group(@group)
}

// An owner under a default has the very meters, and gets the very refusals, that they would if
// there were no default and they had been given its limits.
pub proof fn default_binds_as_own_limits(
  before: Account,
  own: Limits,
  default: Limits,
  owner: Owner,
  amount: Usage,
  grace: Grace,
  now: Moment,
  later: Moment,
) {
  spec follower = before.with_terms(own, false, default, grace, now)
  spec given = Limits {
    blocks: if own.blocks == Limit {} { default.blocks } else { own.blocks },
    files: if own.files == Limit {} { default.files } else { own.files },
  }

  spec twin = before.with_terms(given, false, Limits {}, grace, now)

  claim follower.blocks == twin.blocks and follower.files == twin.files
  claim follower.refusal(owner, amount, grace, later) == twin.refusal(owner, amount, grace, later)
}

// The earlier name of `is_bound_like`, which importers' claims may still use.
pub spec fn Account.has_terms_of(self, before: Account) -> Bool { @is_bound_like(before) }
