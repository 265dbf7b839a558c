// Handing a leaver's files to someone else, as a program that imports the package sees it.
import quota { Ledger, Limit, Limits, Owners, Resource, Usage }
import quota/filesystem { FileSystem }
import ./helpers {
  contents, day, deadline, kib, listed, make_file, on_blocks, out_of_grace, past_hard_limit,
  refusal_of, usage, user,
}

test "the files change user, and keep their ids, groups and bytes" {
  var fs = FileSystem(1000)
  first = make_file(edit fs, Owners { user: 1000, group: 100 }, 13)
  second = make_file(edit fs, Owners { user: 1000, group: 200 }, 2)
  _ = make_file(edit fs, Owners { user: 1001, group: 100 }, 5)

  expect fs.hand_over(1000, 1001, day(0)) == [first, second]
  expect contents(fs, first) == kib(13) and contents(fs, second) == kib(2)
  expect fs.stat(first)?.owners == Owners { user: 1001, group: 100 }
  expect fs.stat(second)?.owners == Owners { user: 1001, group: 200 }
  expect listed(fs.ledger) == [:user(1001), :group(100), :group(200)]
  expect usage(fs.ledger, :user(1001)) == Usage { blocks: 21, files: 3 }
  expect usage(fs.ledger, :group(100)) == Usage { blocks: 19, files: 2 }
  expect usage(fs.ledger, :group(200)) == Usage { blocks: 2, files: 1 }
  expect fs.free_blocks() == 979
}

test "the ids come in order of creation, whatever was removed or given away" {
  var fs = FileSystem(1000)
  [a, b, c, d, e] =
    [u32(6), 5, 5, 5, 5].map(id => fs.create(user(id), day(0))) else panic("five files")
  fs.remove(b)
  fs.change_owners(a, user(5), day(0))

  expect fs.hand_over(5, 7, day(0)) == [a, c, d, e]
  expect usage(fs.ledger, :user(7)) == Usage { files: 4 }
  expect listed(fs.ledger) == [:user(7), :group(100)]
}

test "the leaver's limits and deadline are neither kept nor passed on" {
  default = Limit { soft: 100, hard: 200 }
  var fs = FileSystem(1000)
  fs.set_default(:users, on_blocks(default), day(0))
  fs.set_limits(:user(7), on_blocks(Limit { soft: 10, hard: 20 }), day(0))
  file = make_file(edit fs, user(7), 13)
  expect deadline(fs.ledger, 7) == day(7)

  expect fs.hand_over(7, 8, day(9)) == [file]
  expect usage(fs.ledger, :user(8)).blocks == 14 and usage(fs.ledger, :user(7)) == Usage {}
  for id in [u32(7), 8] {
    account = fs.ledger.account(:user(id))
    expect account.blocks.limit == default and account.blocks_from_default
    expect account.blocks.deadline is none
  }

  expect listed(fs.ledger) == [:user(8), :group(100)]
  expect make_file(edit fs, user(7), 50, day(9)) succeeds
}

test "a leaver with no files still loses their limits and mark" {
  var fs = FileSystem(1000)
  fs.set_default(:users, on_blocks(Limit { hard: 20 }), day(0))
  fs.set_exempt(:user(3), true, day(0))
  fs.set_limits(:user(3), Limits { files: Limit { hard: 5 } }, day(0))

  expect fs.hand_over(3, 4, day(0)).is_empty()
  expect listed(fs.ledger).is_empty()
  expect not fs.ledger.account(:user(3)).is_exempt and not fs.ledger.account(:user(4)).is_exempt

  file = fs.create(user(3), day(0))
  expect refusal_of(() => fs.write(file, 0, kib(20), day(0))) == past_hard_limit(:user(3), :blocks)
}

test "a group with the leaver's number is left as it is" {
  var fs = FileSystem(1000)
  fs.set_limits(:group(50), on_blocks(Limit { hard: 30 }), day(0))
  handed = make_file(edit fs, Owners { user: 50, group: 50 }, 1)
  kept = make_file(edit fs, Owners { user: 60, group: 50 }, 1)

  expect fs.hand_over(50, 70, day(0)) == [handed]
  expect fs.ledger.account(:group(50)).own_limits() == on_blocks(Limit { hard: 30 })
  expect usage(fs.ledger, :group(50)) == Usage { blocks: 2, files: 2 }
  expect fs.stat(kept)?.owners == Owners { user: 60, group: 50 }
  expect listed(Ledger.load(fs.ledger.save())) == [:user(60), :user(70), :group(50)]
}

test "a handover to oneself changes nothing, and one from a stranger changes no account" {
  var fs = FileSystem(1000)
  fs.set_limits(:user(9), on_blocks(Limit { hard: 40 }), day(0))
  file = make_file(edit fs, user(9), 3)
  before = fs.ledger.save()

  expect fs.hand_over(9, 9, day(0)).is_empty()
  expect fs.ledger.save() == before and fs.stat(file)?.owners == user(9)

  earlier = Ledger.load(before)
  expect fs.hand_over(12, 9, day(0)).is_empty()
  expect fs.ledger.accounts() == earlier.accounts() and fs.stat(file)?.owners == user(9)
  expect fs.ledger.defaults == earlier.defaults and fs.ledger.grace == earlier.grace
}

test "a file with holes moves just the blocks that it holds" {
  var fs = FileSystem(1000)
  file = fs.create(user(1), day(0))
  fs.write(file, 274_432, "x", day(0))

  expect fs.hand_over(1, 2, day(0)) == [file]
  expect fs.stat(file)?.size == 274_433 and fs.stat(file)?.blocks == 3
  expect usage(fs.ledger, :user(2)) == Usage { blocks: 3, files: 1 }

  fs.remove(file)
  expect listed(fs.ledger).is_empty()
}

test "if there's room for only some of the files, the leaver keeps everything" {
  (limits, resource) = each(
    (on_blocks(Limit { hard: 15 }), Resource.blocks),
    (Limits { files: Limit { hard: 1 } }, Resource.files),
  )

  var fs = FileSystem(1000)
  fs.set_limits(:user(1), on_blocks(Limit { soft: 1 }), day(0))
  fs.set_exempt(:user(1), true, day(0))
  files = [2, 13].map(size => make_file(edit fs, user(1), size))
  if each(true, false) {
    fs.set_limits(:user(2), limits, day(0))
  } else {
    fs.set_default(:users, limits, day(0))
  }

  before = fs.ledger.save()
  expect refusal_of(() => fs.hand_over(1, 2, day(1))) == past_hard_limit(:user(2), resource)
  expect fs.ledger.save() == before and files.all(id => fs.stat(id)?.owners == user(1))

  fs.set_limits(:user(2), Limits { blocks: Limit { hard: 16 }, files: Limit { hard: 2 } }, day(1))
  expect fs.hand_over(1, 2, day(1)) == files
}

test "a handover starts the successor's own clock, and is refused once that has run out" {
  var fs = FileSystem(1000)
  fs.set_default(:users, on_blocks(Limit { soft: 1 }), day(0))
  for id in [u32(1), 2, 3] { _ = make_file(edit fs, user(id), 2) }

  _ = fs.hand_over(1, 9, day(3))
  expect deadline(fs.ledger, 9) == day(10)
  _ = fs.hand_over(2, 9, day(9))
  expect deadline(fs.ledger, 9) == day(10)
  expect refusal_of(() => fs.hand_over(3, 9, day(10))) == out_of_grace(:user(9), :blocks)
}

test "a limit doesn't stop a handover that adds nothing to what it counts" {
  nothing = Limit { soft: 0, hard: 0 }
  var fs = FileSystem(1000)
  full = make_file(edit fs, Owners { user: 1, group: 0 }, 2)
  empty = fs.create(Owners { user: 2, group: 0 }, day(0))
  fs.set_default(:groups, Limits { blocks: nothing, files: nothing }, day(0))
  group = fs.ledger.account(:group(0))
  expect fs.hand_over(1, 3, day(8)) == [full]

  fs.set_limits(:user(3), on_blocks(nothing), day(8))
  expect fs.hand_over(2, 3, day(20)) == [empty]

  fs.set_limits(:user(3), Limits { blocks: nothing, files: nothing }, day(20))
  fs.set_exempt(:user(4), true, day(20))
  expect fs.hand_over(4, 3, day(30)).is_empty()
  expect listed(fs.ledger) == [:user(3), :group(0)] and fs.ledger.account(:group(0)) == group
}
