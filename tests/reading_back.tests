// Books that are saved and then loaded are as they were.
import quota { Grace, GracePeriod, Ledger, Limit, Limits, Owner, OwnerKind, Owners, Usage }
import ./helpers { start }
import ./saved_books { expect_reads_back, expect_same_in_place }

const longest = Duration.from_seconds(Int.max_value())

// Drawn owners seldom meet, so :charge_and_limit is there to put a user over a limit.
type Change =
  | default(OwnerKind, Limits)
  | mark(Owner)
  | limits(Owner, Limits)
  | charge(Owners, Usage)
  | charge_and_limit(Owners, Usage, Limits)

fn apply(edit ledger: Ledger, change: Change, now: Moment) {
  match change {
    :default(kind, limits) => ledger.set_default(kind, limits, now)
    :mark(owner) => ledger.set_exempt(owner, true, now)
    :limits(owner, limits) => ledger.set_limits(owner, limits, now)
    :charge(owners, usage) => ledger.charge(owners, usage, now) catch _ {}  // It may be refused.
    :charge_and_limit(owners, usage, limits) => {
      ledger.charge(owners, usage, now) catch _ {}
      ledger.set_limits(:user(owners.user), limits, now)
    }
  }
}

test "any books read back as they were" (grace: Grace, changes: List<(Change, Moment)>) {
  // Most lists have a default or a mark, so each is also tried without them.
  is_first_form = each(false, true)
  var ledger = Ledger(grace)
  for (change, now) in changes {
    if is_first_form and change is :default(_, _) | :mark(_) { continue }
    apply(edit ledger, change, now)
  }

  expect ledger.grace == grace
  expect_reads_back(ledger)
}

test "a default reads back by itself, with the largest and smallest limits" {
  limit = Limit { soft: each<Size?>(none, 0, 1 << 56), hard: each<Size?>(none, 0, 1 << 56) }
  var ledger = Ledger()
  ledger.set_default(
    each(OwnerKind.all),
    each(Limits { blocks: limit }, Limits { files: limit }),
    start,
  )
  expect_reads_back(ledger)
}

test "the largest and smallest value of every field reads back, for users and for groups" {
  count = each<Size>(1, 127, 128, 1 << 32, 1 << 56)
  now = start + each(-1, 0, 1) * longest
  grace = Grace {
    blocks: each<GracePeriod>(0s, 1us, longest),
    files: each<GracePeriod>(0s, longest),
  }

  limit = Limit { soft: count - 1, hard: count }
  var ledger = Ledger(grace)
  ledger.charge(Owners { user: 0xffff_ffff, group: 0 }, Usage { blocks: count, files: count }, now)
  for owner in [Owner.user(0xffff_ffff), :group(0)] {
    ledger.set_limits(owner, Limits { blocks: limit, files: limit }, now)
  }

  loaded = Ledger.load(ledger.save())
  expect loaded.accounts() == ledger.accounts() and loaded.grace == grace
  expect loaded.account(:group(0)).files.deadline == now + grace.files
  expect_same_in_place(ledger)
}
