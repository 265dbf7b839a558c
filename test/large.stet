// Fills a disk with one large file and the small files of 200,000 users, and checks the books.
import quota { Image, Ledger, Limit, Limits, Owners, Usage }
import quota/filesystem { FileSystem }

const now = Moment.epoch()
const user_count = 200_000
const large_kib = 70_000

// The single indirect block, the full double indirect tree, and the 1 + 1 + 17 pointer blocks that
// the last 4,196 KiB need.
const large_blocks = large_kib + 1 + 257 + 19

fn confirm(is_true: Bool, what: Str) {
  if not is_true { panic("expected that {what}") }
}

// With blocks of 256 bytes, it takes 1 + 65 pointer blocks, and then 1 + 36 + 2,279 in the last
// tree.
fn write_many_blocks_at_once() {
  var fs = FileSystem(200_000, 256)
  file = fs.create(Owners { user: 1, group: 1 }, now)
  fs.write(file, 0, List.filled(150_000 * 256, u8('x')), now)
  confirm(
    fs.ledger.account(:user(1)).blocks.used == 150_000 + 66 + 2316,
    "a long write is charged in full",
  )
  confirm(fs.audit().is_empty(), "a recount of the long write agrees")
}

// Removing every third file leaves the rest out of order, and half of those are the leaver's.
fn hand_over_many_files() {
  var fs = FileSystem(600_000, 16)
  files = List.filled_by(600_000, n => {
    file = fs.create(Owners { user: u32(n % 3), group: u32(n % 1000) }, now)
    fs.write(file, 0, "hello", now)
    file
  })

  for n in 0..files.size by 3 { fs.remove(files[n]) }
  handed = fs.hand_over(1, 2, now)
  confirm(handed == List.filled_by(200_000, n => files[3 * n + 1]), "the ids are in order")
  confirm(
    fs.ledger.account(:user(2)).usage() == Usage { blocks: 400_000, files: 400_000 },
    "the successor is charged for every file",
  )
  confirm(fs.audit().is_empty(), "a recount of the handover agrees")
}

// Each user is exempt in the saved books, and every other one then leaves.
fn restore_after_many_handovers() {
  var fs = FileSystem(0)
  for user in 0..2 * user_count { fs.set_exempt(:user(u32(user)), true, now) }
  saved = fs.ledger.save()
  for user in 0..2 * user_count by 2 { _ = fs.hand_over(u32(user), u32(user + 1), now) }
  after = fs.ledger.save()
  confirm(fs.ledger.accounts().size == user_count, "the leavers have lost their marks")

  _ = fs.restore(Ledger.load(saved), now)
  confirm(fs.ledger.save() == after, "every handover outlasts the restore")
}

fn running_clocks(ledger: Ledger) -> Size {
  ledger.accounts().count(((_, account)) => account.blocks.deadline is not none)
}

// Puts every user but user 0 over a default, and then takes the default and the mark away again.
fn start_every_clock(edit fs: FileSystem) {
  before = fs.ledger.save()
  fs.set_exempt(:user(0), true, now)
  fs.set_default(:users, Limits { blocks: Limit { soft: 0 } }, now)
  confirm(running_clocks(fs.ledger) == user_count, "a default starts each follower's clock")
  confirm(
    Ledger.load(fs.ledger.save()).accounts() == fs.ledger.accounts(),
    "those clocks read back",
  )

  fs.set_default(:users, Limits {}, now)
  fs.set_exempt(:user(0), false, now)
  confirm(fs.ledger.save() == before, "a default leaves nothing behind")
}

fn main() {
  write_many_blocks_at_once()
  hand_over_many_files()
  restore_after_many_handovers()

  var fs = FileSystem(large_blocks + user_count)
  large = fs.create(Owners { user: 0, group: 0 }, now)
  fs.write(large, 0, List.filled(large_kib * 1024, u8('x')), now)
  small = List.filled_by(user_count, n => {
    file = fs.create(Owners { user: u32(n + 1) *% 0x9e37_79b1, group: u32(1 + n % 1000) }, now)
    fs.write(file, 0, "hello", now)
    file
  })

  confirm(fs.free_blocks() == 0, "the disk is exactly full")
  confirm(fs.audit().is_empty(), "a recount agrees")

  saved = fs.ledger.save()
  on_disk = Image.open(saved).account(:user(0)).usage()
  confirm(on_disk == Usage { blocks: large_blocks, files: 1 }, "pointer blocks are charged")
  confirm(fs.restore(Ledger.load(saved), now).is_empty(), "the saved books are right")

  start_every_clock(edit fs)

  for file in small { fs.change_owners(file, Owners { user: 0, group: 0 }, now) }
  confirm(fs.ledger.accounts().size == 2 and fs.audit().is_empty(), "every charge has moved")

  fs.truncate(large, 13 * 1024)
  confirm(
    fs.free_blocks() == large_blocks - 14 and fs.audit().is_empty(),
    "a cut is released in full",
  )

  for file in small + [large] { fs.remove(file) }
  confirm(fs.ledger.accounts().is_empty(), "nobody is charged for an empty disk")
  confirm(fs.free_blocks() == large_blocks + user_count, "every block is free")
}
