// Disk quotas: charges blocks and files to users and groups, with soft limits, grace periods and
// hard limits.
//
// A file system calls `charge` before it allocates, and `release` after it frees. The ledger never
// reads a clock, so the calls that depend on the time take it as `now`.

pub module

import ./books/account
import ./books/image
import ./books/meter
import ./books/tally
import ./books/tree { Tree }

pub type Owner = account.Owner
pub type OwnerKind = account.OwnerKind
pub type Owners = account.Owners
pub type Resource = account.Resource
pub type Usage = account.Usage
pub type Limit = meter.Limit
pub type Limits = account.Limits
pub type Defaults = account.Defaults
pub type GracePeriod = meter.GracePeriod
pub type Grace = account.Grace
pub type Meter = meter.Meter
pub type Account = account.Account
pub type Reason = meter.Reason
pub type Refused = account.Refused
pub type NotCharged = account.NotCharged
pub type Tally = tally.Tally
pub type Overflow = tally.Overflow
pub type Image = image.Image
pub type Damaged = image.Damaged

pub type Ledger {
  users: Tree<Account>,
  groups: Tree<Account>,
  pub readonly grace: Grace,
  pub readonly defaults: Defaults = Defaults {},
  // A file system's HandoverLog advances this, to tell earlier books from later ones.
  internal handover_count: u64 = 0,
}
  claim @users.is_valid() and @groups.is_valid()
  claim has_no_blanks(@users) and has_no_blanks(@groups)
  claim are_under(@users, @defaults.users) and are_under(@groups, @defaults.groups)
  claim every pub method except [set_grace] { @grace == old @grace }
  claim every pub method except [set_default] { @defaults == old @defaults }

pub fn Ledger.new(grace: Grace = Grace {}) -> Ledger {
  claim result.grace == grace and result.defaults == Defaults {}
  claim every owner: Owner { result.account(owner) == Account {} }

  Ledger { users: Tree.new(), groups: Tree.new(), grace }
}

// Returns an owner's usage, limits and deadlines. An unknown owner uses nothing, and follows the
// default.
pub fn Ledger.account(self, owner: Owner) -> Account {
  claim result.is_under(if owner is :user(_) { @defaults.users } else { @defaults.groups })
  claim never panics
  claim terminates
  claim Tree.get.calls.size == 1

  match owner {
    :user(id) => @users.get(id) else Account.blank(@defaults.users)
    :group(id) => @groups.get(id) else Account.blank(@defaults.groups)
  }
}

// Lists the accounts that have usage, limits of their own or the mark: users and then groups, in
// order of id.
pub fn Ledger.accounts(self) -> List<(Owner, Account)> {
  claim every entry in result { entry.1 == @account(entry.0) and not entry.1.is_blank() }
  claim every owner: Owner {
    @account(owner).is_blank() or result.any(entry => entry.0 == owner)
  }

  claim every j in 0..result.size {
    every i in 0..j { result[i].0 != result[j].0 }
  }

  @users.sorted().map(leaf => (Owner.user(leaf.id), leaf.value))
    + @groups.sorted().map(leaf => (Owner.group(leaf.id), leaf.value))
}

// Replaces an owner's limits, even with ones that they're already over. If that puts them over a
// soft limit, their grace starts now. If they were over it already, their deadline stays. A
// resource that's given neither limit follows the default.
pub fn Ledger.set_limits(edit self, owner: Owner, limits: Limits, now: Moment) {
  claim @account(owner).own_limits() == limits
  claim @has_only_new_limits(old self, owner, now)

  @change_terms(owner, now, own: limits)
}

// Marks an owner as following no default, or takes the mark off. Any limits of their own still
// bind. It acts at once, as setting their limits would.
pub fn Ledger.set_exempt(edit self, owner: Owner, is_exempt: Bool, now: Moment) {
  claim @account(owner).is_exempt == is_exempt
  claim @has_only_new_mark(old self, owner, now)

  @change_terms(owner, now, is_exempt: is_exempt)
}

// Changes whichever of an owner's terms are given, and keeps the other.
fn Ledger.change_terms(
  edit self,
  owner: Owner,
  now: Moment,
  own: Limits? = none,
  is_exempt: Bool? = none,
) {
  current = @account(owner)
  changed = current.with_terms(
    own else current.own_limits(),
    is_exempt else current.is_exempt,
    @defaults.of(owner.kind()),
    @grace,
    now,
  )

  @store(owner, changed)
}

// Takes over an owner's account from other books, and holds it to these books' default.
internal fn Ledger.carry_over(edit self, owner: Owner, from: Ledger, now: Moment) {
  claim @account(owner).keeps_its_own(from.account(owner), @grace, now)
  claim every other: Owner {
    other == owner or @account(other) == (old self).account(other)
  }

  @store(owner, held_to_default(from.account(owner), @defaults.of(owner.kind()), @grace, now))
}

// Replaces the default for users or for groups. It acts at once on all who follow it, as setting
// their limits would, so it takes time in proportion to the number of owners.
pub fn Ledger.set_default(edit self, kind: OwnerKind, limits: Limits, now: Moment) {
  claim @defaults.users == if kind is :users { limits } else { old @defaults.users }
  claim @defaults.groups == if kind is :groups { limits } else { old @defaults.groups }
  claim @has_only_new_default(old self, kind, now)

  match kind {
    :users => {
      apply_default(edit @users, limits, @grace, now)
      @defaults.users = limits
    }
    :groups => {
      apply_default(edit @groups, limits, @grace, now)
      @defaults.groups = limits
    }
  }
}

fn apply_default(edit accounts: Tree<Account>, default: Limits, grace: Grace, now: Moment) {
  proved require accounts.is_valid()

  accounts.map_values(stored => held_to_default(stored, default, grace, now))
}

// Returns an account with the same terms, under another default.
fn held_to_default(stored: Account, default: Limits, grace: Grace, now: Moment) -> Account {
  stored.with_terms(stored.own_limits(), stored.is_exempt, default, grace, now)
}

// Sets the length of the grace periods that start from now on.
pub fn Ledger.set_grace(edit self, grace: Grace) {
  claim @grace == grace
  claim every owner: Owner { @account(owner) == (old self).account(owner) }

  @grace = grace
}

// Fails if `charge` would, and changes nothing.
pub fn Ledger.check(self, owners: Owners, amount: Usage, now: Moment) fails Refused {
  claim succeeds == @allows(owners, amount, now)
  claim if fails refused { @refusal(owners, amount, now) == refused }
  claim Ledger.account.calls.size <= 2 and Tree.link_at.calls.size <= 16
  claim never panics
  claim terminates
  claim never allocates

  _ = @charged(:user(owners.user), amount, now)
  _ = @charged(:group(owners.group), amount, now)
}

// Adds `amount` to both the user's account and the group's, or else to neither.
pub fn Ledger.charge(edit self, owners: Owners, amount: Usage, now: Moment) fails Refused {
  claim succeeds == (old self).allows(owners, amount, now)
  claim if fails refused { (old self).refusal(owners, amount, now) == refused }
  claim if fails { identical(self, old self) }

  claim if succeeds {
    every owner: Owner {
      before = (old self).account(owner)
      if owners.has(owner) {
        @account(owner).has_gained(before, amount, @grace, now)
      } else {
        @account(owner) == before
      }
    }
  }

  claim @is_fair_after(old self, now)

  user = @charged(:user(owners.user), amount, now)
  group = @charged(:group(owners.group), amount, now)
  @store(:user(owners.user), user)
  @store(:group(owners.group), group)
}

// Takes `amount` off both the user's account and the group's. No limit ever stops this.
pub fn Ledger.release(edit self, owners: Owners, amount: Usage) fails NotCharged {
  claim succeeds
    == ((old self).account(:user(owners.user)).covers(amount)
      and (old self).account(:group(owners.group)).covers(amount))

  claim if fails { identical(self, old self) }

  claim if succeeds {
    every owner: Owner {
      before = (old self).account(owner)
      if owners.has(owner) {
        @account(owner).has_lost(before, amount)
      } else {
        @account(owner) == before
      }
    }
  }

  user = @released(:user(owners.user), amount)
  group = @released(:group(owners.group), amount)
  @store(:user(owners.user), user)
  @store(:group(owners.group), group)
}

// Moves a file's charge to new owners, all at once or not at all. It's growth for whoever gains the
// file. A user or a group that stays the same isn't touched, so its limits don't matter.
pub fn Ledger.transfer(edit self, from: Owners, to: Owners, amount: Usage, now: Moment)
    fails Refused | NotCharged {
  claim succeeds
    == ((old self).allows_move(:user(from.user), :user(to.user), amount, now)
      and (old self).allows_move(:group(from.group), :group(to.group), amount, now))

  claim if fails { identical(self, old self) }

  claim if succeeds {
    every owner: Owner {
      before = (old self).account(owner)
      if from.has(owner) == to.has(owner) {
        @account(owner) == before
      } else if to.has(owner) {
        @account(owner).has_gained(before, amount, @grace, now)
      } else {
        @account(owner).has_lost(before, amount)
      }
    }
  }

  claim @is_fair_after(old self, now)

  user_move = @plan_move(:user(from.user), :user(to.user), amount, now)
  group_move = @plan_move(:group(from.group), :group(to.group), amount, now)
  if user_move is some(move) { @store_move(move) }
  if group_move is some(move) { @store_move(move) }
}

// Two owners, and their accounts as they'll be after a transfer.
data Move { from: Owner, giver: Account, to: Owner, taker: Account }

fn Ledger.plan_move(self, from: Owner, to: Owner, amount: Usage, now: Moment) -> Move? {
  if from == to { return none }
  Move { from, giver: @released(from, amount), to, taker: @charged(to, amount, now) }
}

fn Ledger.store_move(edit self, move: Move) {
  proved require move.giver.is_under(@defaults.of(move.from.kind()))
  proved require move.taker.is_under(@defaults.of(move.to.kind()))

  @store(move.from, move.giver)
  @store(move.to, move.taker)
}

// Moves all of a leaver's charge to another user, and leaves them the account of a new user. The
// files keep their groups, so no group is touched.
internal fn Ledger.hand_over(edit self, leaver: u32, successor: u32, now: Moment) fails Refused {
  proved require leaver != successor

  taker = @charged(:user(successor), @account(:user(leaver)).usage(), now)
  @store(:user(successor), taker)
  @store(:user(leaver), Account.blank(@defaults.users))
}

// An owner whose account disagrees with a fresh count.
pub data Mismatch { owner: Owner, recorded: Usage, counted: Usage }

// Compares the books with a count of every file. The result is empty if they agree.
pub fn Ledger.audit(self, count: Tally) -> List<Mismatch> {
  claim @lists_mismatches(count, result)

  var mismatches = List<Mismatch>()
  recorded = @accounts()
  for done, (owner, current) in recorded {
    invariant @are_mismatches(count, mismatches)
    invariant every each in mismatches {
      any i in 0..done { recorded[i].0 == each.owner }
    }

    invariant every i in 0..done { @agrees_or_is_listed(recorded[i].0, count, mismatches) }

    counted = count.usage(owner)
    if current.usage() != counted {
      mismatches.push(Mismatch { owner, recorded: current.usage(), counted })
    }
  }

  for owner, counted in count.totals {
    invariant @are_mismatches(count, mismatches)
    invariant every each in mismatches {
      not (@account(each.owner).is_blank() and _rest.has(each.owner))
    }

    invariant every other: Owner {
      (@account(other).is_blank() and _rest.has(other))
        or @agrees_or_is_listed(other, count, mismatches)
    }

    if @account(owner).is_blank() and counted != Usage {} {
      mismatches.push(Mismatch { owner, recorded: Usage {}, counted })
    }
  }

  mismatches
}

// Makes the books agree with a count of every file, whatever the limits, and returns what was
// wrong. An owner who turns out to be over a soft limit gets their grace from now.
pub fn Ledger.repair(edit self, count: Tally, now: Moment) -> List<Mismatch> {
  claim (old self).lists_mismatches(count, result)
  claim every owner: Owner {
    before = (old self).account(owner)
    @account(owner).usage() == count.usage(owner)
      and @account(owner).is_bound_like(before)
      and @account(owner).keeps_time(before, @grace, now)
  }

  mismatches = @audit(count)
  for done, mismatch in mismatches {
    invariant every owner: Owner {
      before = (old self).account(owner)
      if mismatches[..done].any(each => each.owner == owner) {
        @account(owner).usage() == count.usage(owner)
          and @account(owner).is_bound_like(before)
          and @account(owner).keeps_time(before, @grace, now)
      } else {
        @account(owner) == before
      }
    }

    current = @account(mismatch.owner)
    @store(mismatch.owner, current.updated(mismatch.counted, current.limits(), @grace, now))
  }

  mismatches
}

// Returns the books in their on-disk form. Equal books give equal bytes, however they came about.
pub fn Ledger.save(self) -> List<u8> {
  image.write(@grace, @defaults, @handover_count, @users.sorted(), @groups.sorted())
}

// Reads what `save` returned. It accepts nothing else.
pub fn Ledger.load(bytes: [u8]) -> Ledger fails Damaged {
  claim if succeeds { result.save() == bytes }

  saved = Image.open(bytes)
  var ledger = Ledger {
    users: Tree.new(),
    groups: Tree.new(),
    grace: saved.grace,
    defaults: saved.defaults,
    handover_count: saved.generation,
  }

  image.each_record(saved, (owner, stored) => ledger.store(owner, stored))

  // This one comparison finds any record that's repeated or misplaced, and any link that's wrong.
  if ledger.save() != bytes { fail Damaged.malformed }
  ledger
}

// Each change works out all of its new accounts before it stores any, so a failure changes nothing.

fn Ledger.charged(self, owner: Owner, amount: Usage, now: Moment) -> Account fails Refused {
  @account(owner).charged(owner, amount, @grace, now)
}

fn Ledger.released(self, owner: Owner, amount: Usage) -> Account fails NotCharged {
  @account(owner).released(owner, amount)
}

fn Ledger.store(edit self, owner: Owner, updated: Account) {
  proved require updated.is_under(@defaults.of(owner.kind()))
  claim @account(owner) == updated and @grace == old @grace and @defaults == old @defaults
  claim every other: Owner {
    other == owner or @account(other) == (old self).account(other)
  }

  match owner {
    :user(id) => store_in(edit @users, id, updated)
    :group(id) => store_in(edit @groups, id, updated)
  }
}

fn store_in(edit accounts: Tree<Account>, id: u32, updated: Account) {
  proved require accounts.is_valid()

  if updated.is_blank() { accounts.remove(id) } else { accounts.put(id, updated) }
}

// Whether the limits of both owners let them grow by `amount`.
pub spec fn Ledger.allows(self, owners: Owners, amount: Usage, now: Moment) -> Bool {
  @account(:user(owners.user)).allows(amount, @grace, now)
    and @account(:group(owners.group)).allows(amount, @grace, now)
}

pub spec fn Ledger.allows_move(self, from: Owner, to: Owner, amount: Usage, now: Moment) -> Bool {
  from == to or (@account(from).covers(amount) and @account(to).allows(amount, @grace, now))
}

// What stops both owners from growing by `amount`, if anything. The user's reason comes first.
pub spec fn Ledger.refusal(self, owners: Owners, amount: Usage, now: Moment) -> Refused? {
  @account(:user(owners.user)).refusal(:user(owners.user), amount, @grace, now)
    else @account(:group(owners.group)).refusal(:group(owners.group), amount, @grace, now)
}

// Whether nobody has grown past a hard limit, or on time that they don't have, or has had a
// deadline moved. It's worded without the rules that decide a refusal, so that it can't share their
// mistakes.
pub spec fn Ledger.is_fair_after(self, before: Ledger, now: Moment) -> Bool {
  every owner: Owner {
    @account(owner).blocks.is_fair_after(before.account(owner).blocks, now)
      and @account(owner).files.is_fair_after(before.account(owner).files, now)
  }
}

// Whether these books have the limits, defaults, marks and grace periods of earlier ones, and each
// deadline is the one that was running there, or else a whole grace period from now.
pub spec fn Ledger.keeps_policy(self, before: Ledger, now: Moment) -> Bool {
  @grace == before.grace and @defaults == before.defaults and every owner: Owner {
    @account(owner).is_bound_like(before.account(owner))
      and @account(owner).keeps_time(before.account(owner), @grace, now)
  }
}

// Whether these books have the limits, defaults, marks and grace periods of earlier ones, and
// nobody has grown or has a deadline that they didn't have there.
pub spec fn Ledger.has_only_shrunk(self, before: Ledger) -> Bool {
  @grace == before.grace and @defaults == before.defaults and every owner: Owner {
    @account(owner).is_bound_like(before.account(owner))
      and @account(owner).blocks.has_only_shrunk(before.account(owner).blocks)
      and @account(owner).files.has_only_shrunk(before.account(owner).files)
  }
}

// Whether a new default has touched only the limits and deadlines of those who follow it.
pub spec fn Ledger.has_only_new_default(
  self,
  before: Ledger,
  kind: OwnerKind,
  now: Moment,
) -> Bool {
  @grace == before.grace and every owner: Owner {
    if owner.kind() == kind {
      @account(owner).keeps_its_own(before.account(owner), @grace, now)
    } else {
      @account(owner) == before.account(owner)
    }
  }
}

// Whether a change of one owner's limits has kept their usage and mark, moved no deadline, and
// touched nobody else.
pub spec fn Ledger.has_only_new_limits(self, before: Ledger, owner: Owner, now: Moment) -> Bool {
  @grace == before.grace
    and @defaults == before.defaults
    and @account(owner).usage() == before.account(owner).usage()
    and @account(owner).is_exempt == before.account(owner).is_exempt
    and @account(owner).keeps_time(before.account(owner), @grace, now)
    and every other: Owner { other == owner or @account(other) == before.account(other) }
}

// Whether a change of one owner's mark has kept their usage and own limits, moved no deadline, and
// touched nobody else.
pub spec fn Ledger.has_only_new_mark(self, before: Ledger, owner: Owner, now: Moment) -> Bool {
  @grace == before.grace
    and @defaults == before.defaults
    and @account(owner).usage() == before.account(owner).usage()
    and @account(owner).own_limits() == before.account(owner).own_limits()
    and @account(owner).keeps_time(before.account(owner), @grace, now)
    and every other: Owner { other == owner or @account(other) == before.account(other) }
}

// Whether a list has each owner whose usage differs from a count, once, with both figures.
pub spec fn Ledger.lists_mismatches(self, count: Tally, mismatches: [Mismatch]) -> Bool {
  @are_mismatches(count, mismatches)
    and every owner: Owner { @agrees_or_is_listed(owner, count, mismatches) }
}

spec fn Ledger.are_mismatches(self, count: Tally, mismatches: [Mismatch]) -> Bool {
  every j, each in mismatches {
    each.recorded == @account(each.owner).usage()
      and each.counted == count.usage(each.owner)
      and each.recorded != each.counted
      and every i in 0..j { mismatches[i].owner != each.owner }
  }
}

spec fn Ledger.agrees_or_is_listed(
  self,
  owner: Owner,
  count: Tally,
  mismatches: [Mismatch],
) -> Bool {
  @account(owner).usage() == count.usage(owner) or mismatches.any(each => each.owner == owner)
}

spec fn has_no_blanks(accounts: Tree<Account>) -> Bool {
  require accounts.is_valid()

  every id: u32 {
    if accounts.get(id) is some(stored) { not stored.is_blank() }
  }
}

spec fn are_under(accounts: Tree<Account>, default: Limits) -> Bool {
  require accounts.is_valid()

  every id: u32 {
    if accounts.get(id) is some(stored) { stored.is_under(default) }
  }
}

// The earlier name of `keeps_policy`, which importers' claims may still use.
pub spec fn Ledger.keeps_terms(self, before: Ledger, now: Moment) -> Bool {
  @keeps_policy(before, now)
}
