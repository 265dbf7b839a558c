// Sample books, and the helpers that the tests of saved books share.
import crc
import quota { Grace, Image, Ledger, Limit, Limits, Owner, Owners, Usage }
import quota/filesystem { FileSystem }
import ./helpers { start }

// It has both trees, branches at two levels, and every kind of field.
pub fn sample() -> Ledger {
  var ledger = Ledger(Grace { blocks: 1h, files: 2h })
  limits = Limits { blocks: Limit { soft: 5, hard: 900 }, files: Limit { soft: 0, hard: 9 } }
  ledger.set_limits(:user(1000), limits, start)
  for user in [u32(0), 1000, 1001, 0xffff_ffff] {
    ledger.charge(
      Owners { user, group: user % 2 },
      Usage { blocks: 300, files: 1 },
      start,
    ) catch _ {
      panic("the sample is within its limits")
    }
  }

  ledger
}

// The sample with both defaults, marks, and clocks that a default started.
pub fn sample_with_defaults() -> Ledger {
  var ledger = sample()
  ledger.set_default(:users, Limits { blocks: Limit { soft: 200, hard: 400 } }, start)
  ledger.set_default(:groups, Limits { files: Limit { soft: 1 } }, start)
  for owner in [Owner.user(0), :user(1000), :group(7)] { ledger.set_exempt(owner, true, start) }
  ledger
}

// The sample's limits, defaults and marks on a file system that has had a handover.
pub fn sample_after_handover() -> Ledger {
  var fs = FileSystem(0)
  for user in [u32(0), 1000, 1001] {
    _ = fs.create(Owners { user, group: user % 2 }, start) catch _ { panic("it has no limits yet") }
  }

  _ = fs.restore(sample_with_defaults(), start)
  _ = fs.hand_over(1001, 0xffff_ffff, start) catch _ { panic("users have no default for files") }
  fs.ledger
}

// Adds the right checksum.
pub fn sealed(body: [u8]) -> List<u8> { concat([body, crc.crc32(0, body).le_bytes()]) }

// Returns books with no groups. `nodes` follows the fixed header, and `root` is an offset in it.
pub fn with_user_tree(nodes: [u8], root: u64, magic: Str = "QTR1") -> List<u8> {
  var body = copy magic.bytes
  for number in [0, 0, 36 + root, 0] { body.put_le64(number) }
  sealed(concat([body, nodes]))
}

// Returns books in the third form, with that mark and nothing else.
pub fn books_with_user_3_exempt(handover_count: u64) -> List<u8> {
  var body = copy "QTR3".bytes
  for number in [3, 4, 48, 0, handover_count] { body.put_le64(number) }
  body.extend([0, 0, 0, 0])              // The defaults are at 44.
  body.extend([0x40, 3, 0, 0, 0, 0, 0])  // User 3 is at 48.
  sealed(body)
}

pub fn expect_reads_back(ledger: Ledger) {
  loaded = Ledger.load(ledger.save())
  expect loaded.accounts() == ledger.accounts()
  expect loaded.grace == ledger.grace and loaded.defaults == ledger.defaults
  expect_same_in_place(ledger)
}

// Looks up each owner on disk, and also the ids that differ from theirs in one digit.
pub fn expect_same_in_place(ledger: Ledger) {
  saved = ledger.save()
  image = Image.open(saved)
  expect image.defaults == ledger.defaults
  for owner in [Owner.user(0), :group(0)] { expect image.account(owner) == ledger.account(owner) }
  for (known, _) in ledger.accounts() {
    id = match known {
      :user(number) | :group(number) => number
    }

    for flip in [u32(0), 1, 0x100, 0x8000_0000] {
      for owner in [Owner.user(id ^ flip), :group(id ^ flip)] {
        expect image.account(owner) == ledger.account(owner)
      }
    }
  }
}
