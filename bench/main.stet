// Times the ledger and the file system at several sizes, and checks the books afterward.
import quota { Image, Ledger, Limit, Limits, Owners, Usage }
import random
import quota/filesystem { FileId, FileSystem }

const now = Moment.epoch()
const one_block = Usage { blocks: 1 }
const calls = 2_000_000
const limits = Limits { blocks: Limit { soft: 1 << 30, hard: 1 << 31 } }

// Runs `work`, and prints how long it took for each of `count` items.
fn time<E>(name: Str, count: Size, work: fn() fails E) fails E {
  start = Clock.monotonic()
  work()
  nanoseconds = (Clock.monotonic() - start).float_seconds() * 1e9 / F64(count)
  Console.print("  {name.pad_end(24)}{nanoseconds.to_fixed(1).pad_start(8)} ns")
}

fn time_ledger(title: Str, ids: [u32]) {
  Console.print("{ids.size.with_commas()} users, {title}")
  var ledger = Ledger(), rng = random.new(1)
  everyone = ids.map(user => Owners { user, group: user % 100 })
  callers = List.filled_by(calls, _ => everyone[rng.below(everyone.size)])
  for owners in everyone {
    ledger.set_limits(:user(owners.user), limits, now)
    ledger.charge(owners, Usage { blocks: 1000, files: 10 }, now)
  }

  time("check", calls, () => for owners in callers { ledger.check(owners, one_block, now) })
  time("charge", calls, () => for owners in callers { ledger.charge(owners, one_block, now) })
  time("transfer", calls, () => {
    for i, owners in callers {
      ledger.transfer(owners, callers[calls - 1 - i], one_block, now)
    }
  })

  time("release", calls, () => for owners in callers { ledger.release(owners, one_block) })

  var saved = List<u8>(), loaded = Ledger()
  time("save, for each user", ids.size, () => saved = ledger.save())
  time("load, for each user", ids.size, () => loaded = Ledger.load(saved))
  if loaded.accounts() != ledger.accounts() { panic("the books didn't read back") }

  image = Image.open(saved)
  time("look up on disk", calls, () => {
    for owners in callers {
      if image.account(:user(owners.user)).limits() != limits { panic("a lookup went wrong") }
    }
  })

  time("set default, for each", ids.size, () => {
    ledger.set_default(:users, Limits { files: Limit { soft: 1 } }, now)
  })

  Console.print("  {(F64(saved.size) / F64(ids.size)).to_fixed(1)} bytes on disk for each user")
}

fn time_files(file_count: Size, kib_each: Size) {
  Console.print("{file_count.with_commas()} files of {kib_each.with_commas()} KiB")
  var fs = FileSystem(u32.max_value()), files = List<FileId>()
  kib = [u8('x'); 1024]
  time("create", file_count, () => {
    for n in 0..file_count {
      files.push(fs.create(Owners { user: u32(n % 1000), group: 1 }, now))
    }
  })

  time("append 1 KiB", file_count * kib_each, () => {
    for file in files {
      for n in 0..kib_each { fs.write(file, n * 1024, kib, now) }
    }
  })

  time("change owners", file_count, () => {
    for n, file in files {
      fs.change_owners(file, Owners { user: u32(n % 999), group: 2 }, now)
    }
  })

  time("audit, for each KiB", file_count * kib_each, () => {
    if not fs.audit().is_empty() { panic("the recount disagrees") }
  })

  time("remove, for each KiB", file_count * kib_each, () => for file in files { fs.remove(file) })
  if not fs.ledger.accounts().is_empty() { panic("someone is charged for nothing") }
}

fn main() {
  for count in [1000, 1_000_000] {
    time_ledger("numbered in order", List.filled_by(count, n => u32(1000 + n)))
    time_ledger("with scattered ids", List.filled_by(count, n => u32(n) *% 0x9e37_79b1))
  }

  time_files(500_000, 1)
  time_files(4, 131_072)
}
