import quota {
  Account, Grace, GracePeriod, Image, Ledger, Limit, Limits, Owner, OwnerKind, Owners, Usage,
}
import random
import quota/filesystem { FileSystem }
import ./helpers { start }
import ./saved_books {
  books_with_user_3_exempt, expect_reads_back, expect_same_in_place, sample, sample_after_handover,
  sample_with_defaults, sealed, with_user_tree,
}

const longest = Duration.from_seconds(Int.max_value())

test "the format, worked by hand" {
  var ledger = Ledger(Grace { blocks: 3us, files: 4us })
  ledger.set_limits(
    :user(0x15),
    Limits { blocks: Limit { soft: 2 }, files: Limit { hard: 7 } },
    start,
  )
  ledger.charge(Owners { user: 0x15, group: 9 }, Usage { blocks: 130, files: 1 }, start)
  ledger.charge(Owners { user: 0xa0, group: 9 }, Usage { files: 1 }, start)

  var body = copy "QTR1".bytes
  for number in [u64(3), 4, 54, 59] { body.put_le64(number) }
  body.extend([0b010_101, 0x15, 0, 0, 0, 0x82, 1, 2, 6, 1, 7])  // User 0x15 is at 36.
  body.extend([0, 0xa0, 0, 0, 0, 0, 1])  // User 0xa0 is at 47.
  body.extend([0x81, 0b10, 0b100, 18, 7])  // Their branch, on digits 1 and 0xa, is at 54.
  body.extend([0, 9, 0, 0, 0, 0x82, 1, 2])  // Group 9 is at 59.
  expect ledger.save() == sealed(body)
}

test "the format with a default and a mark, worked by hand" {
  var ledger = Ledger(Grace { blocks: 3us, files: 4us })
  ledger.set_default(:users, Limits { blocks: Limit { soft: 2, hard: 200 } }, start)
  ledger.set_default(:groups, Limits { files: Limit { hard: 7 } }, start)
  ledger.set_exempt(:group(9), true, start)
  ledger.charge(Owners { user: 0x15, group: 9 }, Usage { blocks: 5, files: 1 }, start)

  var body = copy "QTR2".bytes
  for number in [u64(3), 4, 44, 52] { body.put_le64(number) }
  body.extend([0b11, 2, 0xc8, 1, 0])  // The users' default is at 36.
  body.extend([0, 0b10, 7])           // The groups' is at 41.

  // User 0x15 is at 44, with a deadline and no limits.
  body.extend([0b100, 0x15, 0, 0, 0, 5, 6, 1])
  body.extend([0x40, 9, 0, 0, 0, 5, 1])  // Group 9 is at 52.
  expect ledger.save() == sealed(body)
}

test "the format after handovers, worked by hand" {
  var fs = FileSystem(0, grace: Grace { blocks: 3us, files: 4us })
  fs.set_exempt(:user(3), true, start)
  for count in 1..=2 {
    _ = fs.hand_over(1, 2, start)
    expect fs.ledger.save() == books_with_user_3_exempt(u64(count))
  }

  expect_reads_back(each(fs.ledger, sample_after_handover()))
}

test "a count of handovers that's 0 or is cut short is refused" {
  expect Ledger.load(books_with_user_3_exempt(0)) fails :malformed
  expect Image.open(sealed(books_with_user_3_exempt(1)[..each(36..48)])) fails :malformed
}

type Setting =
  | default(OwnerKind, Limits)
  | limits(Owner, Limits)
  | mark(Owner)
  | charge(Owners, Usage)

test "any books with defaults and marks read back as they were" (
  settings: List<(Setting, Moment)>,
) {
  var ledger = Ledger()
  for (setting, now) in settings {
    match setting {
      :default(kind, limits) => ledger.set_default(kind, limits, now)
      :limits(owner, limits) => ledger.set_limits(owner, limits, now)
      :mark(owner) => ledger.set_exempt(owner, true, now)
      :charge(owners, usage) => ledger.charge(owners, usage, now) catch _ {}  // It may be refused.
    }
  }

  expect_reads_back(ledger)
}

test "a default reads back by itself, with the largest and smallest limits" {
  limit = Limit { soft: each<Size?>(none, 0, 1 << 56), hard: each<Size?>(none, 0, 1 << 56) }
  var ledger = Ledger()
  ledger.set_default(
    each(OwnerKind.all),
    each(Limits { blocks: limit }, Limits { files: limit }),
    start,
  )
  expect_reads_back(ledger)
}

test "a mark by itself reads back, in a form that the older program refuses" {
  var ledger = Ledger()
  ledger.set_exempt(each(Owner.user(0), :group(0)), true, start)
  expect ledger.save().starts_with("QTR2")
  expect_reads_back(ledger)
}

test "any books read back as they were" (
  grace: Grace,
  entries: List<(Owners, Usage, Limits, Moment)>,
) {
  var ledger = Ledger(grace)
  for (owners, usage, limits, now) in entries {
    ledger.charge(owners, usage, now) catch _ {}  // A refusal only makes for other books.
    ledger.set_limits(:user(owners.user), limits, now)
  }

  expect ledger.grace == grace
  expect_reads_back(ledger)
}

test "the largest and smallest value of every field reads back, for users and for groups" {
  count = each<Size>(1, 127, 128, 1 << 32, 1 << 56)
  now = start + each(-1, 0, 1) * longest
  grace = Grace {
    blocks: each<GracePeriod>(0s, 1us, longest),
    files: each<GracePeriod>(0s, longest),
  }

  limit = Limit { soft: count - 1, hard: count }
  var ledger = Ledger(grace)
  ledger.charge(Owners { user: 0xffff_ffff, group: 0 }, Usage { blocks: count, files: count }, now)
  for owner in [Owner.user(0xffff_ffff), :group(0)] {
    ledger.set_limits(owner, Limits { blocks: limit, files: limit }, now)
  }

  loaded = Ledger.load(ledger.save())
  expect loaded.accounts() == ledger.accounts() and loaded.grace == grace
  expect loaded.account(:group(0)).files.deadline == now + grace.files
  expect_same_in_place(ledger)
}

test "equal books give equal bytes, whatever came and went" (
  owners: List<Owners>,
  gone: List<Owners>,
) {
  one_file = Usage { files: 1 }
  var direct = Ledger(), roundabout = Ledger()
  for each in owners { direct.charge(each, one_file, start) }
  for each in gone + owners.reversed() { roundabout.charge(each, one_file, start) }
  for each in gone { roundabout.release(each, one_file) }
  expect roundabout.save() == direct.save()
}

test "a thousand users with limits take under 24 bytes each" {
  var ledger = Ledger()
  limits = Limits {
    blocks: Limit { soft: 1_000_000, hard: 2_000_000 },
    files: Limit { soft: 10_000, hard: 20_000 },
  }

  for user in 1000..2000 {
    ledger.set_limits(:user(u32(user)), limits, start)
    ledger.charge(
      Owners { user: u32(user), group: 1 },
      Usage { blocks: 500_000, files: 5000 },
      start,
    )
  }

  expect ledger.save().size < 24 * 1000
}

test "a file that's cut short, or has any one bit flipped, is refused" {
  saved = each(sample(), sample_with_defaults(), sample_after_handover()).save()
  expect Ledger.load(saved) succeeds
  for size in 0..4 { expect Ledger.load(saved[..size]) fails :not_a_ledger }
  for size in 4..saved.size { expect Ledger.load(saved[..size]) fails :bad_checksum }
  for bit in 32..8 * saved.size {
    var damaged = copy saved
    damaged[bit / 8] ^= u8(1) << (bit % 8)
    expect Ledger.load(damaged) fails :bad_checksum
  }
}

test "a right checksum doesn't excuse a tree that's wrong" {
  // These are users 1 and 2 with one file each, and their branch.
  (at, byte) = each(
    (0, u8(0)),    // This changes nothing.
    (1, 2),        // A record is repeated.
    (1, 3),        // A record is under the wrong digit.
    (6, 0),        // A record is blank.
    (0, 0x40),     // A mark is in the form that has none.
    (14, 0x81),    // The branch is on the wrong position.
    (15, 0b1110),  // The branch is cut short.
    (17, 0),       // The branch is its own child.
  )

  var nodes: List<u8> = [0, 1, 0, 0, 0, 0, 1, 0, 2, 0, 0, 0, 0, 1, 0x80, 0b110, 0, 14, 7]
  is_sound = nodes[at] == byte
  nodes[at] = byte
  bytes = with_user_tree(nodes, 14)
  if is_sound {
    expect Ledger.load(bytes) succeeds
  } else {
    expect Ledger.load(bytes) fails :malformed
  }
}

test "an owner who's over a soft limit with no deadline is refused" {
  expect Ledger.load(with_user_tree([0b001, 1, 0, 0, 0, 5, 5, 0], 0)) succeeds
  expect Ledger.load(with_user_tree([0b001, 1, 0, 0, 0, 6, 5, 0], 0)) fails :malformed
}

test "a saved deadline has to go with the default" {
  soft_5 = [u8(0b01), 5, 0, 0, 0]
  (record, is_sound) = each<(List<u8>, Bool)>(
    ([0, 1, 0, 0, 0, 5, 0], true),
    ([0, 1, 0, 0, 0, 6, 0], false),  // They're over it, with no deadline.
    ([0b100, 1, 0, 0, 0, 6, 0, 0], true),
    ([0b100, 1, 0, 0, 0, 5, 0, 0], false),  // They're within it, with a deadline.
    ([0x40, 1, 0, 0, 0, 6, 0], true),
    ([0x44, 1, 0, 0, 0, 6, 0, 0], false),  // They're exempt, with a deadline.
  )

  bytes = with_user_tree(concat([soft_5, record]), u64(soft_5.size), "QTR2")
  if is_sound {
    expect Ledger.load(bytes) succeeds
  } else {
    expect Ledger.load(bytes) fails :malformed
    expect Image.open(bytes).account(:user(1)) fails :malformed
  }
}

test "defaults that are cut short are refused" {
  defaults = [u8(0b01), 5, 0, 0, 0b10, 5]
  expect Image.open(with_user_tree(defaults[..each(0..defaults.size)], 0, "QTR2")) fails :malformed
}

test "accounts are found in place in a tree of full depth, with links of three bytes" {
  var ledger = Ledger(), rng = random.new(1)
  deepest = List.filled_by(8, position => u32(1) << (4 * position)) + [u32(0)]
  for id in deepest + List.filled_by(8000, _ => u32(rng.below(1 << 32))) {
    ledger.charge(Owners { user: id, group: 0 }, Usage { blocks: id, files: 1 }, start)
  }

  expect ledger.save().size > 80_000
  expect_same_in_place(ledger)
}

test "a lookup doesn't follow a link around in a circle, or out of the tree" {
  distance = each(u8(0), 8, 255)
  bytes = with_user_tree([0, 1, 0, 0, 0, 0, 1, 0x80, 0b110, 0, 7, distance], 7)
  image = Image.open(bytes)
  expect image.account(:user(1)).files.used == 1 and image.account(:user(3)) == Account {}
  expect image.account(:user(2)) fails :malformed
}

test "whatever byte is forged, a file that loads is also read the same way in place" (byte: u8) {
  saved = each(sample(), sample_with_defaults(), sample_after_handover()).save()
  for at in 0..saved.size - 4 {
    var body = copy saved[..saved.size - 4]
    body[at] = byte
    loaded = Ledger.load(sealed(body)) catch _ { continue }
    expect loaded.save() == sealed(body)
    expect_same_in_place(loaded)
  }
}

test "a lookup refuses a node that's cut short" {
  bytes = with_user_tree([0, 1, 0, 0], 0)
  expect Image.open(bytes).account(:user(1)) fails :malformed
}
