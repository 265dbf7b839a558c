// Default limits and exempt owners, as a program that imports the package sees them.
import quota {
  Account, Defaults, Ledger, Limit, Limits, Owner, OwnerKind, Owners, Refused, Tally, Usage,
}
import quota/filesystem { FileSystem }
import ./helpers {
  blocks, day, deadline, kib, listed, on_blocks, out_of_grace, past_hard_limit, refusal_of, user,
}

const soft_10_hard_20 = Limit { soft: 10, hard: 20 }

test "each user who was never set up has the default as their own allowance" {
  var fs = FileSystem(1000)
  fs.set_default(:users, on_blocks(soft_10_hard_20), day(0))
  file = fs.create(user(1000), day(0))
  fs.write(file, 0, kib(13), day(0))
  expect fs.ledger.account(:user(1000)).blocks.used == 14 and deadline(fs.ledger, 1000) == day(7)

  expect refusal_of(() => fs.write(file, 13 * 1024, kib(7), day(1)))
    == past_hard_limit(:user(1000), :blocks)
  expect fs.write(file, 13 * 1024, kib(6), day(1)) succeeds
  fs.write(fs.create(user(1001), day(1)), 0, kib(10), day(1))
  expect deadline(fs.ledger, 1001) is none

  stranger = fs.ledger.account(:user(1002))
  expect stranger.blocks.limit == soft_10_hard_20 and stranger.blocks_from_default
  expect listed(fs.ledger) == [:user(1000), :user(1001), :group(100)]
}

test "the groups' default binds groups, and not the users with the same numbers" {
  var fs = FileSystem(1000)
  fs.set_default(:groups, Limits { files: Limit { hard: 2 } }, day(0))
  for id in [u32(1), 2] { _ = fs.create(Owners { user: id, group: 50 }, day(0)) }
  expect refusal_of(() => fs.create(Owners { user: 3, group: 50 }, day(0)))
    == past_hard_limit(:group(50), :files)
  expect listed(fs.ledger) == [:user(1), :user(2), :group(50)]

  files = [u32(60), 61, 62].map(group => fs.create(Owners { user: 50, group }, day(0)))
  before = fs.ledger.accounts()
  expect refusal_of(() => fs.change_owners(files[0], Owners { user: 50, group: 50 }, day(0)))
    == past_hard_limit(:group(50), :files)
  expect fs.ledger.accounts() == before and fs.stat(files[0])?.owners.group == 60
}

test "an own limit replaces the default's pair for that resource, until it's set to none" {
  var ledger = Ledger()
  ledger.set_default(:users, Limits { blocks: soft_10_hard_20, files: Limit { hard: 2 } }, day(0))
  ledger.set_limits(:user(7), on_blocks(Limit { hard: 100 }), day(0))
  ledger.charge(user(7), Usage { blocks: 50, files: 2 }, day(0))
  mixed = ledger.account(:user(7))
  expect mixed.blocks.deadline is none and mixed.own_limits() == on_blocks(Limit { hard: 100 })
  expect not mixed.blocks_from_default and mixed.files_from_default
  expect refusal_of(() => ledger.charge(user(7), Usage { files: 1 }, day(0)))
    == past_hard_limit(:user(7), :files)

  ledger.set_limits(:user(7), Limits {}, day(3))
  account = ledger.account(:user(7))
  expect account.blocks.limit == soft_10_hard_20 and account.blocks_from_default
  expect account.blocks.deadline == day(10)
  expect refusal_of(() => ledger.charge(user(7), blocks(1), day(3)))
    == past_hard_limit(:user(7), :blocks)
}

test "a new default starts and stops clocks at once, and moves none that's running" {
  var ledger = Ledger()
  for at, count in [5, 15, 30, 30] { ledger.charge(user(u32(at + 1)), blocks(count), day(0)) }
  ledger.set_limits(:user(4), on_blocks(Limit { soft: 40 }), day(0))
  users = [u32(1), 2, 3, 4]

  ledger.set_default(:users, on_blocks(Limit { soft: 20 }), day(0))
  expect users.map(id => deadline(ledger, id)) == [none, none, day(7), none]
  ledger.set_default(:users, on_blocks(Limit { soft: 10 }), day(2))
  expect users.map(id => deadline(ledger, id)) == [none, day(9), day(7), none]
  ledger.set_default(:users, on_blocks(Limit { soft: 15 }), day(3))
  expect users.map(id => deadline(ledger, id)) == [none, none, day(7), none]

  expect refusal_of(() => ledger.charge(user(3), blocks(1), day(7)))
    == out_of_grace(:user(3), :blocks)
  expect ledger.charge(user(4), blocks(1), day(7)) succeeds
}

test "a check, a refused charge and a new default add no record" {
  defaults = Defaults { users: on_blocks(Limit { hard: 5 }), groups: on_blocks(Limit { soft: 0 }) }
  var ledger = Ledger()
  expect ledger.defaults == Defaults {}
  ledger.set_default(:users, defaults.users, day(0))
  ledger.set_default(:groups, defaults.groups, day(0))
  expect ledger.defaults == defaults
  expect ledger.check(user(1), blocks(5), day(0)) succeeds
  expect ledger.charge(user(1), blocks(6), day(0)) fails Refused { owner: :user(1), .. }
  ledger.charge(user(1), Usage {}, day(0))
  ledger.set_limits(:user(1), Limits {}, day(0))
  expect listed(ledger).is_empty()
}

test "a repair keeps the default, and holds an owner whom it discovers to it" {
  var ledger = Ledger(), count = Tally()
  ledger.set_default(:users, on_blocks(soft_10_hard_20), day(0))
  ledger.charge(user(1), blocks(5), day(0))
  count.add(user(2), blocks(30))
  expect ledger.repair(count, day(1)).size == 3
  expect listed(ledger) == [:user(2), :group(100)]

  found = ledger.account(:user(2))
  expect found.blocks.limit == soft_10_hard_20 and found.blocks_from_default
  expect found.blocks.used == 30 and found.blocks.deadline == day(8)
}

test "an exempt user follows no default, but their group's limit still binds" {
  root = Owners { user: 0, group: 9 }
  var ledger = Ledger()
  ledger.set_default(:users, on_blocks(soft_10_hard_20), day(0))
  ledger.set_limits(:group(9), on_blocks(Limit { hard: 600 }), day(0))
  expect refusal_of(() => ledger.charge(root, blocks(21), day(0)))
    == past_hard_limit(:user(0), :blocks)

  ledger.set_exempt(:user(0), true, day(0))
  expect listed(ledger) == [:user(0), :group(9)]
  ledger.charge(root, blocks(500), day(0))
  expect deadline(ledger, 0) is none
  expect refusal_of(() => ledger.charge(root, blocks(101), day(0)))
    == past_hard_limit(:group(9), :blocks)

  ledger.set_exempt(:user(0), false, day(2))
  expect deadline(ledger, 0) == day(9)
  ledger.release(root, blocks(500))
  expect listed(ledger) == [:group(9)]
}

test "a mark stops only the default's clock, and outlasts new limits, defaults and a repair" {
  (owner, kind) = each((Owner.user(1), OwnerKind.users), (:group(100), :groups))
  on_both = Limits { blocks: Limit { soft: 0 }, files: Limit { soft: 0 } }
  var ledger = Ledger()
  ledger.set_default(kind, on_both, day(0))
  ledger.set_limits(owner, on_blocks(soft_10_hard_20), day(0))
  ledger.charge(user(1), Usage { blocks: 15, files: 1 }, day(0))

  ledger.set_exempt(owner, true, day(1))
  marked = ledger.account(owner)
  expect marked.limits() == on_blocks(soft_10_hard_20) and not marked.files_from_default
  expect marked.blocks.deadline == day(7) and marked.files.deadline is none
  expect ledger.check(user(1), blocks(6), day(1)) fails Refused { reason: :hard_limit, .. }

  ledger.set_limits(owner, Limits {}, day(2))
  ledger.set_default(kind, on_both, day(2))
  _ = ledger.repair(Tally(), day(2))
  expect listed(ledger) == [owner]
  expect ledger.account(owner)
    == Account { blocks_from_default: false, files_from_default: false, is_exempt: true }
}

test "own limits that equal the default stay the owner's own in saved books" {
  soft_10 = on_blocks(Limit { soft: 10 })
  var ledger = Ledger()
  ledger.set_default(:users, soft_10, day(0))
  for id in [u32(5), 6] { ledger.charge(user(id), blocks(15), day(0)) }
  ledger.set_limits(:user(5), soft_10, day(1))
  expect deadline(ledger, 5) == day(7)

  var loaded = Ledger.load(ledger.save())
  loaded.set_default(:users, on_blocks(Limit { soft: 100 }), day(2))
  expect deadline(loaded, 6) is none
  expect loaded.account(:user(5)).limits() == soft_10 and deadline(loaded, 5) == day(7)
}
