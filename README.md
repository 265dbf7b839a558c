# quota
Disk quotas with grace, as a Stet package. Every block and file is charged to both a user and a
group. A soft limit may be passed for a grace period, and a hard limit refuses growth at once. The
totals are kept in a radix tree indexed by the hexadecimal digits of each id.

- `quota` is the ledger, which any file system can use.
- `quota/filesystem` is a small simulated file system that uses it. Its files can have holes, and
  they have direct blocks and three levels of pointer blocks, as in ext2.

Add it to a program with `stet add PATH_TO_THIS_FOLDER local/quota`.

```stet
import local/quota { Limit, Limits, Owners }
import local/quota/filesystem { FileSystem }

fn main() {
  now = Clock.now()
  var fs = FileSystem(block_count: 1000)  // Blocks are 1 KiB, and grace lasts a week.
  fs.set_limits(:user(1000), Limits { blocks: Limit { soft: 10, hard: 20 } }, now)

  file = fs.create(Owners { user: 1000, group: 100 }, now)
  fs.write(file, 0, List.filled(13 * 1024, u8('x')), now)
  Console.print("{fs.ledger.account(:user(1000)).blocks.used}")  // 14, with the pointer block

  fs.write(file, 13 * 1024, "more", now + 8 * 24h) catch refusal {
    Console.print("{refusal}")  // user 1000 has run out of grace for blocks
  }
}
```
demo/main.stet tells a longer story. Run it with `stet run demo/main.stet`.

## The calls
A call that fails changes nothing. The package reads no clock and no files: pass it the time, and
write the bytes from `save` atomically, as `io.save` does.

| `Ledger` | What it does |
|-|-|
| `charge(owners, amount, now)` | Adds blocks and files to a user and a group, or fails with `Refused`, which says whose limit it was and why. `check` only asks. |
| `release(owners, amount)` | Takes them off again, whatever the limits. |
| `transfer(from, to, amount, now)` | Moves a charge to other owners. |
| `set_limits(owner, limits, now)`, `set_grace(grace)` | Set the policy. A limit of none is no limit, and 0 allows nothing. |
| `account(owner)`, `accounts()` | Report usage, limits and deadlines. |
| `audit(tally)`, `repair(tally, now)` | Compare the books with a `Tally` of every file, or correct them. |
| `save()`, `Ledger.load(bytes)` | Write and read the tree's on-disk form, which books/image.stet describes. |
| `Image.open(bytes).account(owner)` | Finds one account on disk. Opening checks the checksum, and then each lookup reads at most nine nodes. |

| `FileSystem` | What it does |
|-|-|
| `create`, `write`, `read`, `truncate`, `remove`, `stat` | Work on files, which have ids and no names. |
| `change_owners(id, owners, now)` | Gives a file away, with its whole charge. |
| `set_limits`, `set_grace`, `ledger` | Set the policy, and read the books. |
| `audit()` | Recounts from the pointers on the disk, and lists any disagreements. |
| `restore(ledger, now)` | Switches to saved books, and corrects their usage by a recount. |

NOTES.md has the finer rules.

## Speed
A lookup passes at most eight branches, however many owners there are. With a million users the work
is much the same, but it waits for memory. Adding an owner takes amortized constant time. These
figures are from bench/main.stet, built with `stet build bench/main.stet`.

| Users | `check` | `charge` | `transfer` | On disk, for each user with block limits |
|-|-|-|-|-|
| 1,000 | 25 ns | 40 ns | 70 ns | 21 bytes |
| 1,000,000 | 240 ns | 440 ns | 550 ns | 21 bytes |

## What's proved
These are about the accounts that the tree returns and is given. That the tree keeps and finds them
is only tested, against a Map.
- A charge is refused exactly when the user or the group would pass a hard limit, would be over a
  soft limit with no grace left, or would have more than 2^56 of something.
- A meter has a deadline exactly while it's over its soft limit, and no change to a meter moves a
  deadline that's running.
- A charge, a release or a transfer that succeeds writes the account of each owner concerned, with
  exactly that amount more or less, and writes no other. One that fails changes nothing.
- Changing a file's owners transfers the file and all the blocks recorded for it, once. If that's
  refused, nothing changes. Nor does a failed create, write, truncate or remove change anything.
- A write allocates no block until a charge has been accepted, and no limit stops a truncate or a
  remove.
- A check looks up at most two accounts, ends, and doesn't allocate. The bound of eight branches
  on a lookup is its loop's fixed count, and has no claim.
- No bytes can make `Image.open` or `Image.account` panic, and a lookup reads at most nine nodes.

## What's tested, or checked as it runs
- That recorded usage equals a fresh count, pointer blocks included, is tested. tests/model.tests runs
  random histories beside a model that keeps no totals, and compares usage, deadlines, refusals and
  contents after each step. test/large.stet fills a disk with the files of 200,000 users.
- That `audit` and `repair` find and mend wrong totals is tested.
- That saved books read back, and that a flipped bit or a cut is refused, is tested. `Ledger.load`
  checks on every call that what it read would be saved as the very same bytes.
