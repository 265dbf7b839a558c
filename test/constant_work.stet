// Checks that calls take about as long with 100,000 users, groups and files as with 100. The claims
// count the links that a check follows, but they wouldn't see a loop that was added beside those.
import quota { Limit, Limits, OwnerKind, Owners, Usage }
import quota/filesystem { FileId, FileSystem }

const now = Moment.epoch()
const sample_size = 100

// A deeper tree takes up to three times as long, and a scan would take a thousand times as long.
const allowed_slowdown = 20

type Call = check | write_and_truncate | change_owners | create_and_remove

fn owners_of(number: Size) -> Owners {
  id = u32(number) *% 0x9e37_79b1
  Owners { user: id, group: id }
}

fn run(edit fs: FileSystem, call: Call, file: FileId, owners: Owners, stranger: Owners) {
  match call {
    :check => {
      fs.ledger.check(owners, Usage { blocks: 1 }, now)
      fs.ledger.check(stranger, Usage { blocks: 1 }, now)
    }
    :write_and_truncate => {
      fs.write(file, 0, "x", now)
      fs.truncate(file, 0)
    }
    :change_owners => {
      fs.change_owners(file, stranger, now)
      fs.change_owners(file, owners, now)
    }
    :create_and_remove => fs.remove(fs.create(stranger, now))
  }
}

// The sample stays the same size, so that it stays in the cache. Taking the best of many short
// rounds leaves out those that another process interrupted.
fn best_time(edit fs: FileSystem, call: Call, files: [FileId]) -> Duration {
  var best = 1h
  for _ in 0..30 {
    start = Clock.monotonic()
    for _ in 0..10 {
      for number in 0..files.size by files.size / sample_size {
        run(edit fs, call, files[number], owners_of(number), owners_of(files.size + number))
      }
    }

    best = min(best, Clock.monotonic() - start)
  }

  best
}

fn compare_sizes(default: Limits) {
  var fs = FileSystem(1), files = List<FileId>(), first_times = Map<Call, Duration>()
  for kind in OwnerKind.all { fs.set_default(kind, default, now) }

  // It grows by stages, so that a scan fails at an early one and doesn't take minutes.
  for count in [sample_size, 1000, 10_000, 100_000] {
    while files.size < count { files.push(fs.create(owners_of(files.size), now)) }
    for call in Call.all {
      time = best_time(edit fs, call, files)
      first = first_times.get_or_insert(call, time)
      Console.print("{call.name} with {count}: {time}")
      if time > first * allowed_slowdown {
        panic("{call.name} took {first} with {sample_size} owners, and {time} with {count}")
      }
    }
  }
}

fn main() {
  compare_sizes(Limits {})
  compare_sizes(Limits { blocks: Limit { soft: 0, hard: 1 }, files: Limit { hard: 1 } })
}
