// What `FileSystem.restore` does. Each test of it belongs here, whatever else it involves.
import quota { Account, Defaults, Grace, Image, Ledger, Limit, Limits, Owner, Refused }
import quota/filesystem { FileSystem }
import ./helpers {
  contents, day, deadline, kib, listed, make_file, on_blocks, out_of_grace, past_hard_limit,
  refusal_of, start, usage, user,
}
import ./saved_books { books_with_user_3_exempt, expect_reads_back }

fn restore(edit fs: FileSystem, saved: [u8], now: Moment = day(0)) {
  _ = fs.restore(Ledger.load(saved), now)
}

// User 1 is over the default's soft limit in these, with a deadline of day 7.
fn books_from_day_0() -> List<u8> {
  var fs = FileSystem(1000)
  fs.set_default(:users, on_blocks(Limit { soft: 10 }), day(0))
  _ = make_file(edit fs, user(1), 12, day(0))
  fs.ledger.save()
}

test "old books keep their limits and deadlines, and get today's usage" {
  var fs = FileSystem(100, grace: Grace { blocks: 1h })
  fs.set_limits(:user(1000), on_blocks(Limit { soft: 2 }), start)
  file = fs.create(user(1000), start)
  fs.write(file, 0, kib(3), start)
  saved = fs.ledger.save()
  fs.write(file, 0, kib(5), start)
  fs.set_limits(:user(1000), Limits {}, start)

  corrections = fs.restore(Ledger.load(saved), start + 2h)
  expect corrections.map(each => (each.recorded.blocks, each.counted.blocks)) == [(3, 5), (3, 5)]
  expect fs.audit().is_empty()
  expect fs.write(file, 0, kib(6), start + 2h) fails Refused { reason: :grace_expired, .. }
}

test "old books bring their grace periods, and a clock that they lack starts at the restore" {
  var fs = FileSystem(100, grace: Grace { blocks: 1h, files: 2h })
  limits = Limits { blocks: Limit { soft: 2 }, files: Limit { soft: 0 } }
  fs.set_limits(:user(1000), limits, start)
  saved = fs.ledger.save()
  fs.set_grace(Grace { blocks: 1s, files: 1s })
  file = fs.create(user(1000), start)
  fs.write(file, 0, kib(3), start)

  now = start + 24h
  _ = fs.restore(Ledger.load(saved), now)
  account = fs.ledger.account(:user(1000))
  expect fs.ledger.grace == Grace { blocks: 1h, files: 2h }
  expect account.blocks.deadline == now + 1h and account.files.deadline == now + 2h
}

test "a restore holds the owners whom it discovers to the saved default and marks" {
  var ledger = Ledger()
  ledger.set_default(:users, on_blocks(Limit { soft: 10 }), day(0))
  ledger.set_exempt(:user(0), true, day(0))
  saved = ledger.save()

  var fs = FileSystem(1000)
  for id in [u32(0), 9] { fs.write(fs.create(user(id), day(0)), 0, kib(12), day(0)) }
  _ = fs.restore(Ledger.load(saved), day(4))
  expect [u32(0), 9].map(id => fs.ledger.account(:user(id)).blocks.used) == [12, 12]
  expect deadline(fs.ledger, 9) == day(11) and deadline(fs.ledger, 0) is none
}

test "restoring books from before a default or a mark takes those away" {
  var fs = FileSystem(1000)
  saved = fs.ledger.save()
  fs.set_default(:groups, Limits { files: Limit { soft: 0 } }, day(0))
  fs.set_exempt(:user(0), true, day(0))
  _ = fs.create(user(1), day(0))
  _ = fs.restore(Ledger.load(saved), day(1))
  expect fs.ledger.defaults == Defaults {} and listed(fs.ledger) == [:user(1), :group(100)]
  expect fs.ledger.account(:group(100)).files.deadline is none
}

test "with no handover of its own, a file system saves just the books that it was restored from" {
  var fs = FileSystem(0)
  for saved in [books_with_user_3_exempt(5), books_with_user_3_exempt(2), Ledger().save()] {
    _ = fs.restore(Ledger.load(saved), start)
    expect fs.ledger.save() == saved
  }
}

test "a restart keeps a deadline if the files go back before the books" {
  var fs = FileSystem(1000)
  file = make_file(edit fs, user(1), 12, day(9))
  expect fs.restore(Ledger.load(books_from_day_0()), day(9)).is_empty()
  expect deadline(fs.ledger, 1) == day(7)
  expect refusal_of(() => fs.write(file, 12 * 1024, "x", day(9))) == out_of_grace(:user(1), :blocks)
}

test "a restart in the other order gives fresh grace" {
  var fs = FileSystem(1000)
  _ = fs.restore(Ledger.load(books_from_day_0()), day(9))
  _ = make_file(edit fs, user(1), 12, day(9))
  expect deadline(fs.ledger, 1) == day(16)
}

// The tests from here on are of how a restore meets a handover.

test "neither earlier nor later books bring back the leaver's limits and mark" {
  var fs = FileSystem(1000)
  fs.set_limits(:user(1), on_blocks(Limit { soft: 1 }), day(0))
  fs.set_exempt(:user(1), true, day(0))
  file = make_file(edit fs, user(1), 2)
  earlier = fs.ledger.save()
  _ = fs.hand_over(1, 2, day(1))
  later = fs.ledger.save()

  _ = fs.restore(Ledger.load(earlier), day(2))
  expect fs.ledger.account(:user(1)) == Account {} and fs.stat(file)?.owners == user(2)

  expect fs.restore(Ledger.load(later), day(2)).is_empty()
  expect fs.ledger.account(:user(1)) == Account {}
}

test "a newcomer stays under the default, however often the leaver's books are restored" {
  var fs = FileSystem(1000)
  fs.set_default(:users, on_blocks(Limit { hard: 20 }), day(0))
  fs.set_exempt(:user(3), true, day(0))
  saved = fs.ledger.save()
  _ = fs.hand_over(3, 4, day(0))

  for _ in 0..2 {
    restore(edit fs, saved)
    newcomer = fs.ledger.account(:user(3))
    expect not newcomer.is_exempt and listed(fs.ledger).is_empty()
    expect newcomer.blocks.limit == Limit { hard: 20 } and newcomer.blocks_from_default
  }

  file = fs.create(user(3), day(0))
  expect refusal_of(() => fs.write(file, 0, kib(20), day(0))) == past_hard_limit(:user(3), :blocks)
}

test "a newcomer keeps their own deadline across a restore, and their usage is corrected" {
  var fs = FileSystem(1000)
  fs.set_default(:users, on_blocks(Limit { soft: 10 }), day(0))
  _ = make_file(edit fs, user(7), 13)
  saved = fs.ledger.save()
  _ = fs.hand_over(7, 8, day(9))
  file = make_file(edit fs, user(7), 11, day(20))

  corrections = fs.restore(Ledger.load(saved), day(21))
  expect corrections.map(each => (each.owner, each.recorded.blocks, each.counted.blocks))
    == [(:user(7), 14, 11), (:group(100), 14, 25), (:user(8), 0, 14)]

  newcomer = fs.ledger.account(:user(7)).blocks
  successor = fs.ledger.account(:user(8)).blocks
  expect newcomer.used == 11 and newcomer.deadline == day(27)
  expect successor.used == 14 and successor.deadline == day(28)
  expect fs.write(file, 11 * 1024, kib(1), day(21)) succeeds
}

test "earlier books leave a newcomer's limits alone, and later books restore them" {
  var fs = FileSystem(1000)
  fs.set_limits(:user(3), on_blocks(Limit { hard: 500 }), day(0))
  fs.set_limits(:user(5), on_blocks(Limit { hard: 40 }), day(0))
  first = fs.ledger.save()
  _ = fs.hand_over(3, 4, day(0))
  fs.set_limits(:user(3), on_blocks(Limit { hard: 30 }), day(0))
  fs.set_limits(:user(5), on_blocks(Limit { hard: 60 }), day(0))
  second = fs.ledger.save()
  fs.set_limits(:user(3), on_blocks(Limit { hard: 35 }), day(0))

  restore(edit fs, first)
  expect fs.ledger.account(:user(3)).own_limits() == on_blocks(Limit { hard: 35 })
  expect fs.ledger.account(:user(5)).own_limits() == on_blocks(Limit { hard: 40 })

  restore(edit fs, second)
  expect fs.ledger.account(:user(3)).own_limits() == on_blocks(Limit { hard: 30 })
  expect fs.ledger.account(:user(5)).own_limits() == on_blocks(Limit { hard: 60 })
}

test "a handover that's refused, or is to oneself, doesn't outlast a restore" {
  var fs = FileSystem(1000)
  fs.set_default(:users, on_blocks(Limit { hard: 20 }), day(0))
  fs.set_exempt(:user(3), true, day(0))
  _ = make_file(edit fs, user(3), 50)
  saved = fs.ledger.save()

  expect refusal_of(() => fs.hand_over(3, 4, day(0))) == past_hard_limit(:user(4), :blocks)
  expect fs.hand_over(3, 3, day(0)).is_empty()
  expect fs.ledger.save() == saved

  fs.set_exempt(:user(3), false, day(0))
  restore(edit fs, saved)
  expect fs.ledger.account(:user(3)).is_exempt and usage(fs.ledger, :user(3)).blocks == 51
}

test "a handover counts though the leaver had no record, and not for the group of that number" {
  var fs = FileSystem(1000)
  for owner in [Owner.user(3), :group(3)] { fs.set_exempt(owner, true, day(0)) }
  saved = fs.ledger.save()
  for owner in [Owner.user(3), :group(3)] { fs.set_exempt(owner, false, day(0)) }
  expect listed(fs.ledger).is_empty()

  _ = fs.hand_over(3, 4, day(0))
  restore(edit fs, saved)
  expect fs.ledger.account(:group(3)).is_exempt and listed(fs.ledger) == [:group(3)]
}

test "a handover outlasts the books that a new file system was restored from" {
  var first = FileSystem(1000), second = FileSystem(1000)
  _ = first.hand_over(1, 2, day(0))
  first.set_exempt(:user(3), true, day(0))
  saved = first.ledger.save()
  image = Image.open(saved)
  expect image.account(:user(3)).is_exempt

  restore(edit second, saved)
  expect second.ledger.account(:user(3)).is_exempt
  _ = second.hand_over(3, 4, day(0))
  restore(edit second, saved)
  expect not second.ledger.account(:user(3)).is_exempt
}

test "a handover outlasts books with any count, even after older ones were restored" {
  saved = books_with_user_3_exempt(each<u64>(1, 1 << 56, u64.max_value() - 1, u64.max_value()))
  var fs = FileSystem(0)
  _ = fs.restore(Ledger.load(saved), start)
  _ = fs.restore(Ledger(), start)
  _ = fs.hand_over(3, 4, start)
  expect_reads_back(fs.ledger)

  _ = fs.restore(Ledger.load(saved), start)
  expect not fs.ledger.account(:user(3)).is_exempt
}

test "a copy has files of its own, and remembers the earlier handovers and then only its own" {
  var original = FileSystem(1000)
  for id in [u32(3), 5] { original.set_exempt(:user(id), true, day(0)) }
  file = original.create(user(1), day(0))
  original.write(file, 0, "mine", day(0))
  saved = original.ledger.save()
  _ = original.hand_over(3, 4, day(0))

  var copied = copy original
  copied.write(file, 0, "ours", day(0))
  _ = copied.hand_over(5, 6, day(0))
  restore(edit original, saved)
  restore(edit copied, saved)

  expect contents(original, file) == "mine".bytes and contents(copied, file) == "ours".bytes
  expect [u32(3), 5].map(id => original.ledger.account(:user(id)).is_exempt) == [false, true]
  expect [u32(3), 5].map(id => copied.ledger.account(:user(id)).is_exempt) == [false, false]
}

test "a newcomer is held to the saved default, with a saved grace period from the restore" {
  var fs = FileSystem(1000)
  fs.set_default(:users, on_blocks(Limit { soft: 10 }), day(0))
  saved = fs.ledger.save()
  _ = fs.hand_over(7, 8, day(0))
  fs.set_default(:users, Limits {}, day(0))
  fs.set_grace(Grace { blocks: 24h, files: 24h })
  _ = make_file(edit fs, user(7), 12, day(1))
  expect deadline(fs.ledger, 7) is none

  expect fs.restore(Ledger.load(saved), day(5)).size == 2
  newcomer = fs.ledger.account(:user(7))
  expect newcomer.blocks.limit == Limit { soft: 10 } and newcomer.blocks_from_default
  expect newcomer.blocks.deadline == day(12)
}

test "a number's second handover outlasts books from after its first, until a restart" {
  var fs = FileSystem(1000), restarted = FileSystem(1000)
  _ = fs.hand_over(3, 4, day(0))
  fs.set_limits(:user(3), on_blocks(Limit { hard: 30 }), day(0))
  saved = fs.ledger.save()
  _ = fs.hand_over(3, 5, day(0))
  fs.set_limits(:user(3), on_blocks(Limit { hard: 35 }), day(0))

  restore(edit fs, saved)
  expect fs.ledger.account(:user(3)).own_limits() == on_blocks(Limit { hard: 35 })
  restore(edit restarted, saved)
  expect restarted.ledger.account(:user(3)).own_limits() == on_blocks(Limit { hard: 30 })
}
