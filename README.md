# quota
This Stet package stops one user from filling a disk that others share. It charges every block and
file to both a user and a group, who are called its owners. An owner may pass a soft limit for a grace
period, but a hard limit refuses growth at once. Default limits bind everyone who has none of their
own, unless they're marked exempt.

The package has two modules.
- `quota` has the `Ledger`, which any file system can use. A ledger holds the books, which are each
  owner's usage, limits and deadlines. It keeps them in a radix tree indexed by the hexadecimal digits
  of each id.
- `quota/filesystem` is a small simulated file system that uses it. Its disk and its files live in
  memory. Files can have holes, and they have direct blocks and three levels of pointer blocks, as in
  ext2.

## Getting started
In an empty folder, make a program and add the package to it. Put the path of this README's folder in
place of `PATH_TO_QUOTA`.

```sh
stet new . tool empty
stet add PATH_TO_QUOTA local/quota
echo '  may use Random' >> package.stet
```
The last command puts a grant below the package's entry, which is at the end of package.stet. You need
it to make a `FileSystem`, and the ledger by itself needs none. Now replace src/main.stet with this:

```stet
import local/quota { Limit, Limits, Owners }
import local/quota/filesystem { FileSystem }

fn main() {
  now = Clock.now()
  var fs = FileSystem(block_count: 1000)  // Blocks are 1 KiB, and grace lasts a week.
  fs.set_default(:users, Limits { blocks: Limit { soft: 10, hard: 20 } }, now)  // For each user
  fs.set_limits(:user(1001), Limits { blocks: Limit { hard: 500 } }, now)  // In place of the default
  fs.set_exempt(:user(0), true, now)

  file = fs.create(Owners { user: 1000, group: 100 }, now)
  fs.write(file, 0, List.filled(13 * 1024, u8('x')), now)
  Console.print("{fs.ledger.account(:user(1000)).blocks.used}")  // One is a pointer block.

  fs.write(file, 13 * 1024, "more", now + 8 * 24h) catch refusal {
    Console.print("{refusal}")
  }
}
```
Run it with `stet run src/main.stet`. User 1000 passes the default's soft limit, and is refused more
eight days later, so it prints:

```text
14
user 1000 has run out of grace for blocks
```
demo/main.stet tells a longer story. Run it from this package's folder, with `stet run demo/main.stet`.

## The calls
A call that fails changes nothing. The package reads no clock and no files: pass it the time, and
write the bytes from `save` atomically, as `io.save` does. Making a `FileSystem` draws one random
number, and nothing else does.

| `Ledger` | What it does |
|-|-|
| `charge(owners, amount, now)` | Adds blocks and files to a user and a group, or fails with `Refused`, which says whose limit it was and why. `check` only asks. |
| `release(owners, amount)` | Takes them off again, whatever the limits. |
| `transfer(from, to, amount, now)` | Moves a charge to other owners. |
| `set_limits(owner, limits, now)`, `set_grace(grace)` | Set the policy. A limit of none is no limit, and 0 allows nothing. But an owner who's given neither limit for blocks, or neither for files, follows the default for that. |
| `set_default(kind, limits, now)`, `defaults` | Set the default for `:users` or `:groups`, which acts at once, and read them as `defaults.users` and `defaults.groups`. |
| `set_exempt(owner, is_exempt, now)` | Marks an owner as following no default, or unmarks them. |
| `account(owner)`, `accounts()` | Report usage, deadlines and the limits in force, with `blocks_from_default`, `files_from_default` and `is_exempt`. To change one of an owner's limits, start from the account's `own_limits()`, since its `limits()` include the default's. |
| `audit(tally)`, `repair(tally, now)` | Compare the books with a `Tally` of every file, or correct them. |
| `save()`, `Ledger.load(bytes)` | Write and read the tree's on-disk form, which books/image.stet describes. |
| `Image.open(bytes)`, and then `image.account(owner)` | Find accounts on disk, as below. Unlike `load`, a lookup doesn't check the whole tree, so a malformed one with a right checksum can give a wrong account. |

| `FileSystem` | What it does |
|-|-|
| `create`, `write`, `read`, `truncate`, `remove`, `stat` | Work on files, which have ids and no names. |
| `change_owners(id, owners, now)` | Gives a file away, with its whole charge. That's growth for each new owner, so it can be refused or start a clock. An owner who stays the same isn't checked. |
| `hand_over(leaver, successor, now)` | Gives all of one user's files to another. See [Handovers](#handovers). |
| `set_limits`, `set_default`, `set_exempt`, `set_grace`, `ledger` | Set the policy, and read the books. |
| `audit()` | Recounts from the pointers on the disk, and lists any disagreements. |
| `restore(ledger, now)` | Switches to saved books. See [Restores](#restores). |

NOTES.md has the finer rules.

### Handovers
When a user leaves, `hand_over` gives all of their files to a successor, and frees their number.
- A handover to another user succeeds exactly when they have room for the leaver's whole charge. The
  leaver's limits don't matter, and nor do any group's.
- Each of the leaver's files becomes the successor's, and the call returns just their ids, oldest
  first. The leaver then has no files, and their account is like a new user's, with no limits of its
  own and no mark.
- The successor gains exactly the leaver's usage, and keeps their own limits, mark and any running
  deadline. They don't grow past a hard limit or after their deadline.
- It changes no other account, default or grace period. It changes no byte on the disk, no file's id,
  group, size or pointers, and no file that wasn't the leaver's.
- One that's refused, or that names the same user twice, changes nothing, and has no effect on a later
  restore.

### Restores
`restore` switches a file system to the ledger that you pass, with its limits, defaults, marks and
grace periods. It corrects that ledger's usage by a recount, and returns the corrections. Anyone who
has a deadline there gets it back if they're still over its soft limit, and anyone else who's over
gets one of its grace periods from the restore.

The exception is that a restore doesn't undo a handover.
- With books from before the handover, the leaver's number keeps the own limits and mark that it has
  when the restore begins. If it follows the default, it's held to the restored one. If it's then over
  a soft limit, it keeps its running deadline, or else gets one of the restored grace periods.
- Books that the file system held after the number's last handover are restored in full, unless forged
  books have used up the count of handovers that tells earlier books from later ones.

That's promised only on the file system where the handover was done, and earlier books have to be ones
that it saved, or was restored from, before the handover. **Save the books after each handover,**
since a restart forgets it. On a new file system, earlier books bring back the leaver's limits and
mark, and can bring back their deadline.

### Restarting
Only the books are saved, so **put the files back first, and restore the books last.**
1. Make a new `FileSystem`, and set no limits or defaults on it.
2. Create and write every file again, with its owners. Each gets a new id.
3. Call `fs.restore(Ledger.load(saved), now)`, and only then let users in. It returns no corrections if
   the files agree with the books.

The other order loses every running deadline. A restore on an empty disk finds nobody over a soft
limit, so it clears them all, and putting the files back then gives a whole new grace period, even to
someone whose grace had run out. It also refuses files whose owner was already over a hard limit.

### Looking up accounts on disk
Open the books once, and keep the image for all of your lookups. Opening checks the checksum of the
whole file, which takes about 0.4 ms with a million users. A lookup then reads at most nine nodes.

```stet
import local/quota { Image }

fn print_usage(saved: [u8], users: [u32]) {
  image = Image.open(saved)
  for user in users {
    Console.print("user {user}: {image.account(:user(user)).blocks.used} blocks")
  }
}
```

### What to keep from ordinary users
The package doesn't ask who's calling, so your program has to keep these for administrators.
- **Giving files away,** by `change_owners`, `hand_over` or `transfer`, or by creating a file under
  someone else's number. Each unused number has an allowance of its own, so a user who can give files
  to those can fill the disk, whatever their hard limit. They can also use up another user's quota, or
  get fresh grace by giving a file away and taking it back.
- **Setting policy,** by `set_limits`, `set_default`, `set_exempt` or `set_grace`. Whoever can do that
  can lift their own limits. So can whoever chooses the books for a `restore`, or the tally for a
  `repair`.
- **Writing the saved books.** The checksum catches damage, and not forgery. Anyone who can edit the
  file can make themselves exempt and recompute the checksum, and it then loads and restores with no
  warning.

### A wrong clock
The time that you pass is trusted, whether it's behind or ahead, so don't let users choose it. A clock
that's set back reopens grace that had run out. A deadline that a wrong clock set is too early or too
late, and stays so once the clock is right. To put it right, raise the owner's soft limit to their
usage, which clears the deadline, and then put their own limits back:

```stet
account = fs.ledger.account(owner)
var raised = account.own_limits()
raised.blocks.soft = account.blocks.used  // Or the same with `files`
fs.set_limits(owner, raised, now)
fs.set_limits(owner, account.own_limits(), now)
```
They then have one grace period from `now`, and still follow the default if they did. To give them no
extra time, pass the moment when they really went over. Save the books afterward, since earlier ones
have the wrong deadline.

The same steps give anyone fresh grace. Setting their limits to none may not do it, since that puts
them on the default.

### File ids and copies
Every call treats an id from a separately made file system as it does a removed file's: `stat` returns
none, and the rest fail with "there's no such file". Each file system counts its ids from one of 2^62
random starting points, so a foreign id has less than one chance in 10^12 of reaching any of a million
files. Ids differ from run to run, and aren't secrets.

To copy a file system, write `var b = copy a`. A copy isn't separately made, so an id from before the
copy works on both, and reaches each one's own version of the file. The two then give out the same
ids, so **one's later id can reach a different file on the other.** Use those only where they came
from. Each remembers the handovers from before the copy, and after that only its own.

## Speed
A lookup passes at most eight branches, however many owners there are. With a million users the work
is much the same, but it waits for memory. Adding an owner takes amortized constant time. Setting
a default visits each user or each group that has a record, at about 25 ns each. These figures are
from bench/main.stet, built with `stet build bench/main.stet`. A handover takes time in proportion
to the number of files on the disk. A file system keeps each leaver's number in memory, and a restore
visits them all.

| Users | `check` | `charge` | `transfer` | On disk, for each user with block limits |
|-|-|-|-|-|
| 1,000 | 25 ns | 40 ns | 70 ns | 21 bytes |
| 1,000,000 | 240 ns | 440 ns | 550 ns | 21 bytes |

## What's proved, and what's only tested
These are proved for every input:
- On a `FileSystem`, what each owner is charged always equals a fresh count, pointer blocks included.
- No create, write or gift of files makes anyone grow past a hard limit or after their grace has run
  out. The limits refuse nothing that the owners have room for, and never stop a delete.
- A default binds just as an owner's own limits would.
- Giving files away moves their whole charge or none of it, and a refusal changes nothing.
- A check looks up at most two accounts, however many owners there are.

The proofs cover the books in memory, and which blocks each file holds. Saving and loading the books
is only tested. So are a file's bytes, most failures' reasons, the time that calls take, and that an id
doesn't reach another file system's file. A proof doesn't rule out a panic unless it says so below.

To run the proofs and the tests, use `stet prove` and `stet test --scripts` in this folder. The rest of
this page gives the details.

### The proofs in full
**Usage equals a fresh count**

These hold after every call on a `FileSystem`.
- Each user and group is charged for exactly their files, and for the blocks that those files'
  pointers lead to on the disk, pointer blocks included. So its `audit` finds nothing.
- No block is in two files, or is both free and in a file. The free blocks and the files' blocks add
  up to the size of the disk.

A program that uses `Ledger` by itself has to pass the right amounts, and can check with `audit`.

**Limits and grace**

An owner is a user or a group, and their limits here are those in force, whether their own or the
default's. Blocks and files each have their own limits and deadline, which stop only their own growth.
- An owner has room to grow unless they'd then be over a hard limit, over a soft limit with no grace
  left, or over 2^56 blocks or files. Adding nothing needs no room.
- A charge succeeds exactly when both the user and the group have room. `check` gives the same
  answer, with the same reason.
- A create succeeds exactly when both have room for one more file.
- A write to an existing file succeeds exactly when it ends within `max_file_size()`, and the disk
  and both owners have room for its new blocks, or when it has no bytes. No block is allocated until
  the charge has been accepted.
- No charge, transfer, create, write or change of owners makes anyone grow past a hard limit or after
  their deadline. None of them changes a limit or moves a deadline.
- An owner has a deadline exactly while they're over a soft limit. A new one is a whole grace period
  away, whichever call starts it.
- No limit stops a truncate or a remove, and the books always cover what they release. Neither one
  adds to anyone's usage, changes a limit, or starts or moves a deadline.
- A `FileSystem` has just the limits, defaults, exempt marks and grace periods that you set. Only a
  handover or a restore changes them in any other way.

**Defaults and exempt marks**
- An owner follows the default for blocks if they have no limit of their own on blocks and aren't
  exempt. Otherwise only their own limits bind. The same goes for files, and their account says which
  applies. That holds for an owner with no record too, and after a load, a repair or a restore.
- An owner who follows a default gets the same deadlines and refusals as if they had been given its
  limits.
- A new default changes nobody's usage, own limits or mark, and moves no running deadline. It changes
  limits and deadlines only for those who follow it.
- `set_exempt` keeps the owner's usage and own limits, moves no running deadline, and changes nobody
  else. `set_limits` keeps the mark, and no call on a ledger but `set_default` changes a default.

**Changes to the books**
- After a charge, a release or a transfer, `account` shows exactly that amount more or less for each
  owner concerned, with the same limits and mark. Every other account is as it was. `set_limits`
  changes one owner's limits, and nobody's usage. The tree that keeps the accounts is part of these
  proofs.
- A change of owners succeeds exactly when each new owner has room for the whole file, and then moves
  its whole charge.
- A charge, release, transfer, create, write, truncate, remove or change of owners that fails changes
  nothing.
- `Ledger.audit` lists each owner whose blocks or files differ from the tally, once, and nobody else.
  After `repair`, all usage equals the tally, and the limits, defaults and marks are as they were.
- `accounts` lists each owner who has usage, limits of their own or the mark, once, and nobody else.

**Handovers and restores**

The rules under [Handovers](#handovers) and [Restores](#restores) are proved for ledgers in memory,
with three exceptions that are only tested: the corrections that `restore` returns, that saving and
loading keep the count of handovers, and what a restart brings back.

**Work**
- A check looks up at most two accounts, and follows at most sixteen links of the tree. It ends,
  never panics and doesn't allocate. That it does no other slow work is only tested.
- No bytes can make `Image.open` or `Image.account` panic, and a lookup reads at most nine nodes.

The definitions that these claims use are in filesystem/specs.stet, books/tree_shape.stet,
storage/spots.stet and storage/paths.stet, and at the ends of quota.stet, books/account.stet,
books/meter.stet, filesystem/handover.stet and filesystem/handover_log.stet.

### What's tested, or checked as it runs
- A file's bytes and size are only tested. So are ext2's layout, the value of `max_file_size()`, and
  that a truncate frees just the blocks past the new end, with any pointer block that's left empty.
  The proofs only say that what it frees is released. tests/model.tests runs random histories beside a
  model that keeps no totals, and compares usage, limits, deadlines, refusals and contents after each
  step, with and without defaults and marks. Its histories restore old books, and restart from them.
  tests/sparse.tests compares a file's bytes and blocks at every block size.
- The reason that a failure gives is only tested, except for `charge` and `check`. So is the order of
  `accounts`.
- That an id doesn't reach another file system's file is only tested, since it rests on chance.
  tests/ids.tests tries every id on several file systems, as their files come and go.
- test/constant_work.stet checks that calls take about as long with 100,000 owners and files as with
  100, with and without a default. That the tree keeps no needless branches is tested too.
  test/large.stet fills a disk with the files of 200,000 users, and puts them all over a default. It
  also hands over 200,000 files in one call, and restores books from before 200,000 handovers.
- That saved books read back with their defaults and marks, that books in the older forms still load,
  that a lookup on disk finds the same account, and that a flipped bit or a cut is refused, is only
  tested. `Ledger.load` checks on every call that what it read would be saved as the very same bytes.
  That no bytes make it panic is only tested. These tests are in tests/reading_back.tests,
  tests/saved_forms.tests, tests/lookups.tests and tests/damage.tests.
- That the disk has a free block is checked at each allocation.
