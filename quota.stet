// Disk quotas: charges blocks and files to users and groups, with soft limits, grace periods and
// hard limits.
//
// A file system calls `charge` before it allocates, and `release` after it frees. The ledger never
// reads a clock, so the calls that depend on the time take it as `now`.

pub module

import ./books/account
import ./books/image
import ./books/meter
import ./books/tally
import ./books/tree { Tree }

pub type Owner = account.Owner
pub type Owners = account.Owners
pub type Resource = account.Resource
pub type Usage = account.Usage
pub type Limit = meter.Limit
pub type Limits = account.Limits
pub type GracePeriod = meter.GracePeriod
pub type Grace = account.Grace
pub type Meter = meter.Meter
pub type Account = account.Account
pub type Reason = meter.Reason
pub type Refused = account.Refused
pub type NotCharged = account.NotCharged
pub type Tally = tally.Tally
pub type Overflow = tally.Overflow
pub type Image = image.Image
pub type Damaged = image.Damaged

pub type Ledger { users: Tree<Account>, groups: Tree<Account>, pub readonly grace: Grace }
  claim @users.is_valid() and @groups.is_valid()

pub fn Ledger.new(grace: Grace = Grace {}) -> Ledger {
  Ledger { users: Tree.new(), groups: Tree.new(), grace }
}

// Returns an owner's usage, limits and deadlines. An unknown owner has a blank account.
pub fn Ledger.account(self, owner: Owner) -> Account {
  match owner {
    :user(id) => @users.get(id) else Account {}
    :group(id) => @groups.get(id) else Account {}
  }
}

// Lists the accounts that have any usage or limits: users and then groups, in order of id.
pub fn Ledger.accounts(self) -> List<(Owner, Account)> {
  @users.sorted().map(leaf => (Owner.user(leaf.id), leaf.value))
    + @groups.sorted().map(leaf => (Owner.group(leaf.id), leaf.value))
}

// Replaces an owner's limits, even with ones that they're already over. If that puts them over a
// soft limit, their grace starts now. If they were over it already, their deadline stays.
pub fn Ledger.set_limits(edit self, owner: Owner, limits: Limits, now: Moment) {
  current = @account(owner)
  @store(owner, current.updated(current.usage(), limits, @grace, now))
}

// Sets the length of the grace periods that start from now on.
pub fn Ledger.set_grace(edit self, grace: Grace) { @grace = grace }

// Fails if `charge` would, and changes nothing.
pub fn Ledger.check(self, owners: Owners, amount: Usage, now: Moment) fails Refused {
  claim succeeds == @allows(owners, amount, now)
  claim Ledger.account.calls.size <= 2
  claim terminates
  claim never allocates

  _ = @charged(:user(owners.user), amount, now)
  _ = @charged(:group(owners.group), amount, now)
}

// Adds `amount` to both the user's account and the group's, or else to neither.
pub fn Ledger.charge(edit self, owners: Owners, amount: Usage, now: Moment) fails Refused {
  claim succeeds == (old self).allows(owners, amount, now)
  claim if fails { identical(self, old self) }

  spec ledger = old self
  claim before Ledger.store(_, owner, updated) {
    owners.has(owner) and updated.usage().is_sum_of(ledger.account(owner).usage(), amount)
  }

  claim if succeeds {
    Ledger.store(owner: :user(owners.user)) called
      and Ledger.store(owner: :group(owners.group)) called
  }

  user = @charged(:user(owners.user), amount, now)
  group = @charged(:group(owners.group), amount, now)
  @store(:user(owners.user), user)
  @store(:group(owners.group), group)
}

// Takes `amount` off both the user's account and the group's. No limit ever stops this.
pub fn Ledger.release(edit self, owners: Owners, amount: Usage) fails NotCharged {
  claim succeeds
    == ((old self).account(:user(owners.user)).covers(amount)
      and (old self).account(:group(owners.group)).covers(amount))

  claim if fails { identical(self, old self) }

  spec ledger = old self
  claim before Ledger.store(_, owner, updated) {
    owners.has(owner) and ledger.account(owner).usage().is_sum_of(updated.usage(), amount)
  }

  claim if succeeds {
    Ledger.store(owner: :user(owners.user)) called
      and Ledger.store(owner: :group(owners.group)) called
  }

  user = @released(:user(owners.user), amount)
  group = @released(:group(owners.group), amount)
  @store(:user(owners.user), user)
  @store(:group(owners.group), group)
}

// Moves a file's charge to new owners, all at once or not at all. It's growth for whoever gains the
// file. A user or a group that stays the same isn't touched, so its limits don't matter.
pub fn Ledger.transfer(edit self, from: Owners, to: Owners, amount: Usage, now: Moment)
    fails Refused | NotCharged {
  claim succeeds
    == ((old self).allows_move(:user(from.user), :user(to.user), amount, now)
      and (old self).allows_move(:group(from.group), :group(to.group), amount, now))

  claim if fails { identical(self, old self) }

  // Only an owner who changes is written, with the whole amount more or less. None is left out.
  spec ledger = old self
  claim before Ledger.store(_, owner, updated) {
    from.has(owner) != to.has(owner)
      and if to.has(owner) {
        updated.usage().is_sum_of(ledger.account(owner).usage(), amount)
      } else {
        ledger.account(owner).usage().is_sum_of(updated.usage(), amount)
      }
  }

  claim if succeeds and from.user != to.user {
    Ledger.store(owner: :user(from.user)) called and Ledger.store(owner: :user(to.user)) called
  }

  claim if succeeds and from.group != to.group {
    Ledger.store(owner: :group(from.group)) called and Ledger.store(owner: :group(to.group)) called
  }

  user_move = @plan_move(:user(from.user), :user(to.user), amount, now)
  group_move = @plan_move(:group(from.group), :group(to.group), amount, now)
  if user_move is some(move) { @store_move(move) }
  if group_move is some(move) { @store_move(move) }
}

// Two owners, and their accounts as they'll be after a transfer.
data Move { from: Owner, giver: Account, to: Owner, taker: Account }

fn Ledger.plan_move(self, from: Owner, to: Owner, amount: Usage, now: Moment) -> Move? {
  if from == to { return none }
  Move { from, giver: @released(from, amount), to, taker: @charged(to, amount, now) }
}

fn Ledger.store_move(edit self, move: Move) {
  @store(move.from, move.giver)
  @store(move.to, move.taker)
}

// An owner whose account disagrees with a fresh count.
pub data Mismatch { owner: Owner, recorded: Usage, counted: Usage }

// Compares the books with a count of every file. The result is empty if they agree.
pub fn Ledger.audit(self, count: Tally) -> List<Mismatch> {
  var mismatches = List<Mismatch>()
  for (owner, current) in @accounts() {
    counted = count.usage(owner)
    if current.usage() != counted {
      mismatches.push(Mismatch { owner, recorded: current.usage(), counted })
    }
  }

  for owner, counted in count.totals {
    if @account(owner).is_blank() and counted != Usage {} {
      mismatches.push(Mismatch { owner, recorded: Usage {}, counted })
    }
  }

  mismatches
}

// Makes the books agree with a count of every file, whatever the limits, and returns what was
// wrong. An owner who turns out to be over a soft limit gets their grace from now.
pub fn Ledger.repair(edit self, count: Tally, now: Moment) -> List<Mismatch> {
  mismatches = @audit(count)
  for mismatch in mismatches {
    current = @account(mismatch.owner)
    @store(mismatch.owner, current.updated(mismatch.counted, current.limits(), @grace, now))
  }

  mismatches
}

// Returns the books in their on-disk form. Equal books give equal bytes, however they came about.
pub fn Ledger.save(self) -> List<u8> { image.write(@grace, @users.sorted(), @groups.sorted()) }

// Reads what `save` returned. It accepts nothing else.
pub fn Ledger.load(bytes: [u8]) -> Ledger fails Damaged {
  claim if succeeds { result.save() == bytes }

  saved = Image.open(bytes)
  var ledger = Ledger(saved.grace)
  image.each_record(saved, (owner, stored) => ledger.store(owner, stored))

  // This one comparison finds any record that's repeated or misplaced, and any link that's wrong.
  if ledger.save() != bytes { fail Damaged.malformed }
  ledger
}

// Each change works out all of its new accounts before it stores any, so a failure changes nothing.

fn Ledger.charged(self, owner: Owner, amount: Usage, now: Moment) -> Account fails Refused {
  @account(owner).charged(owner, amount, @grace, now)
}

fn Ledger.released(self, owner: Owner, amount: Usage) -> Account fails NotCharged {
  @account(owner).released(owner, amount)
}

fn Ledger.store(edit self, owner: Owner, updated: Account) {
  match owner {
    :user(id) => store_in(edit @users, id, updated)
    :group(id) => store_in(edit @groups, id, updated)
  }
}

fn store_in(edit accounts: Tree<Account>, id: u32, updated: Account) {
  proved require accounts.is_valid()

  if updated.is_blank() { accounts.remove(id) } else { accounts.put(id, updated) }
}

// Whether the limits of both owners let them grow by `amount`.
pub spec fn Ledger.allows(self, owners: Owners, amount: Usage, now: Moment) -> Bool {
  @account(:user(owners.user)).allows(amount, @grace, now)
    and @account(:group(owners.group)).allows(amount, @grace, now)
}

pub spec fn Ledger.allows_move(self, from: Owner, to: Owner, amount: Usage, now: Moment) -> Bool {
  from == to or (@account(from).covers(amount) and @account(to).allows(amount, @grace, now))
}
