// The bytes that books are saved as, in each of the three forms.
import codec
import quota { Defaults, Grace, Image, Ledger, Limit, Limits, Owner, Owners, Usage }
import quota/filesystem { FileSystem }
import ./helpers { day, listed, on_blocks, past_hard_limit, refusal_of, start, user }
import ./saved_books { books_with_user_3_exempt, expect_reads_back, sample_after_handover, sealed }

test "the format, worked by hand" {
  var ledger = Ledger(Grace { blocks: 3us, files: 4us })
  ledger.set_limits(
    :user(0x15),
    Limits { blocks: Limit { soft: 2 }, files: Limit { hard: 7 } },
    start,
  )
  ledger.charge(Owners { user: 0x15, group: 9 }, Usage { blocks: 130, files: 1 }, start)
  ledger.charge(Owners { user: 0xa0, group: 9 }, Usage { files: 1 }, start)

  var body = copy "QTR1".bytes
  for number in [u64(3), 4, 54, 59] { body.put_le64(number) }
  body.extend([0b010_101, 0x15, 0, 0, 0, 0x82, 1, 2, 6, 1, 7])  // User 0x15 is at 36.
  body.extend([0, 0xa0, 0, 0, 0, 0, 1])  // User 0xa0 is at 47.
  body.extend([0x81, 0b10, 0b100, 18, 7])  // Their branch, on digits 1 and 0xa, is at 54.
  body.extend([0, 9, 0, 0, 0, 0x82, 1, 2])  // Group 9 is at 59.
  expect ledger.save() == sealed(body)
}

test "the format with a default and a mark, worked by hand" {
  var ledger = Ledger(Grace { blocks: 3us, files: 4us })
  ledger.set_default(:users, Limits { blocks: Limit { soft: 2, hard: 200 } }, start)
  ledger.set_default(:groups, Limits { files: Limit { hard: 7 } }, start)
  ledger.set_exempt(:group(9), true, start)
  ledger.charge(Owners { user: 0x15, group: 9 }, Usage { blocks: 5, files: 1 }, start)

  var body = copy "QTR2".bytes
  for number in [u64(3), 4, 44, 52] { body.put_le64(number) }
  body.extend([0b11, 2, 0xc8, 1, 0])  // The users' default is at 36.
  body.extend([0, 0b10, 7])           // The groups' is at 41.

  // User 0x15 is at 44, with a deadline and no limits.
  body.extend([0b100, 0x15, 0, 0, 0, 5, 6, 1])
  body.extend([0x40, 9, 0, 0, 0, 5, 1])  // Group 9 is at 52.
  expect ledger.save() == sealed(body)
}

test "the format after handovers, worked by hand" {
  var fs = FileSystem(0, grace: Grace { blocks: 3us, files: 4us })
  fs.set_exempt(:user(3), true, start)
  for count in 1..=2 {
    _ = fs.hand_over(1, 2, start)
    expect fs.ledger.save() == books_with_user_3_exempt(u64(count))
  }

  expect_reads_back(each(fs.ledger, sample_after_handover()))
}

test "a mark by itself reads back, in a form that the older program refuses" {
  var ledger = Ledger()
  ledger.set_exempt(each(Owner.user(0), :group(0)), true, start)
  expect ledger.save().starts_with("QTR2")
  expect_reads_back(ledger)
}

test "books that were saved before there were defaults still load, and can then be given one" {
  saved = codec.from_hex(
    "5154523100a0e3d08c00000000a0e3d08c0000002400000000000000330000000000000007"
      + "e80300000e0a1480809d8e9a230100640000000e01df9dac11"
  ) else panic("that's hex")
  var ledger = Ledger.load(saved)
  expect ledger.defaults == Defaults {} and listed(ledger) == [:user(1000), :group(100)]
  for (owner, account) in ledger.accounts() {
    expect account.usage() == Usage { blocks: 14, files: 1 } and not account.is_exempt
    expect Image.open(saved).account(owner) == account
  }

  before = ledger.account(:user(1000))
  expect before.own_limits() == on_blocks(Limit { soft: 10, hard: 20 })
  expect before.blocks.deadline == day(7)

  ledger.set_default(
    :users,
    Limits { blocks: Limit { soft: 500 }, files: Limit { hard: 1 } },
    day(1),
  )
  expect ledger.account(:user(1000)).blocks == before.blocks
  expect refusal_of(() => ledger.charge(user(1000), Usage { files: 1 }, day(1)))
    == past_hard_limit(:user(1000), :files)

  ledger.set_default(:users, Limits {}, day(1))
  expect ledger.save() == saved
}

test "equal books give equal bytes, whatever came and went" (
  owners: List<Owners>,
  gone: List<Owners>,
) {
  one_file = Usage { files: 1 }
  var direct = Ledger(), roundabout = Ledger()
  for each in owners { direct.charge(each, one_file, start) }
  for each in gone + owners.reversed() { roundabout.charge(each, one_file, start) }
  for each in gone { roundabout.release(each, one_file) }
  expect roundabout.save() == direct.save()
}

test "a thousand users with limits take under 24 bytes each" {
  var ledger = Ledger()
  limits = Limits {
    blocks: Limit { soft: 1_000_000, hard: 2_000_000 },
    files: Limit { soft: 10_000, hard: 20_000 },
  }

  for user in 1000..2000 {
    ledger.set_limits(:user(u32(user)), limits, start)
    ledger.charge(
      Owners { user: u32(user), group: 1 },
      Usage { blocks: 500_000, files: 5000 },
      start,
    )
  }

  expect ledger.save().size < 24 * 1000
}
