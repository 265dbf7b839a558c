# Reviews
The owner has settled every question below. README.md and NOTES.md say what holds today.

## 2027-01-07, at 4e9b9d6
**No bug found.** All of this was tried from a separate program that added the package with `stet add`.
- The README's example and the demo, which print what they should.
- 800,000 random calls at four block sizes, beside a new model of each file's bytes and blocks. They
  included restores of old books, and the books were saved, loaded and looked up after every call.
  Each of 81,000 handovers left the same books as doing the job by hand, a file at a time.
- Disks of 0 and 2^32 - 1 blocks, the last byte of the largest file, offsets and counts of 2^56, the
  first and last `Moment`, the longest grace, and ids that were removed or never existed.
- Saved books that were empty, doubled, padded or forged.
- A million users and a million groups, with consecutive, spaced and scattered ids. Creating,
  auditing, saving and loading, restoring and removing each took under a second, and a handover took
  16 ms. A 4.4 GiB file read back, and took 200,000 truncates in 1.5 s.

### For the owner to decide
These are gaps that README.md or NOTES.md names, and that could hurt a user. The worst is first, and
the first two are NOTES.md's open questions.

1. **Restoring books from before a handover gives the newcomer the leaver's terms.** That breaks rule
   8 in NOTES.md. Should a handover outlast a restore?
   - *The mark.* The default is hard 20 blocks, and user 3 is exempt. Save, hand over from 3 to 4, and
     restore. The restore returns no corrections, so nothing warns you, and the new user 3 then takes
     995 of the disk's 1,000 blocks.
   - *The deadline,* which the open question leaves out. It comes back even if the leaver had no limits
     or mark. The default is soft 10 blocks, and user 7 writes 13 KiB on day 0. Save, and hand over
     from 7 to 8 on day 9. A new user 7 writes 11 KiB on day 20, and has until day 27. After a restore
     on day 21, their deadline is the leaver's day 7, and their next block is refused. User 8, whose
     grace ran out on day 16, now has until day 28.
2. **A refused handover leaves the leaver exempt.** The default is hard 20 blocks, and exempt user 3
   has a 50 KiB file. Handing over to user 4 fails with "user 4 would pass the hard limit on blocks",
   and user 3 keeps the file and the mark. So a leaver who used more than the default allows can't be
   handed to an ordinary user until that user's limits are raised. Should a handover pass limits?
3. **An id from another file system reaches the wrong file.** On two new file systems, a and b, create
   one file each. `b.remove(the id from a)` succeeds, and deletes b's file. Only the comment on
   `FileId` warns of this. Should it fail with `no_such_file`?
4. **A clock that's set back reopens grace.** With a deadline of day 7, a write on day 7 is refused,
   and the same write dated day 6 then succeeds. Should grace that has run out stay so?

These also do as NOTES.md says, and the ticket on defaults has settled them:
- Giving a file away and taking it back earns a new week of grace, even after the old one has run out.
- A user who's given only a soft limit loses the default's hard one. Under a default of hard 20 blocks,
  a user with their own soft 15 took 905.
- Books with a forged root and a right checksum show 0 blocks in a lookup on disk, for a user who has
  5. `Ledger.load` refuses them.

## 2027-01-07, at 97336d2
**No bug found.** This looked where the review above didn't, again from separate programs.
- `Ledger` by itself: 400,000 random calls beside a model in Python. They included releases and
  transfers of what was never charged, repairs from wrong tallies, totals that overflow, ids that
  differ in one digit, and grace of 0 or a few microseconds. Every failure's reason and every
  correction agreed, in a plain build and a release. So did 100,000 of the calls in JavaScript.
- After each of those calls, the saved bytes matched those of a second writer of the format, and a
  lookup on disk matched the model.
- The program from before defaults (ea21485) and today's gave the same answers and saved the same bytes
  over 100,000 calls that set no default or mark.
- 15 ways for an importer to get around the rules, such as editing `fs.ledger`, a `Tally` or a file's
  owners, or passing a negative grace period. None compiles.
- A million files, with 20 million replaced one at a time under random users. That didn't slow down,
  and the audit found nothing. Once the files and limits were gone, handovers and audits took
  microseconds. Sparse files of the largest size were audited and cut down to nothing, with blocks of
  16 bytes, 1 KiB and 32 KiB.

### For the owner to decide
The four questions above are still open. These too do as README.md or NOTES.md says, and could hurt a
user. The worst is first. Each disk has 1,000 blocks of 1 KiB, and a week of grace.

1. **Whoever may give files away can fill the disk, or use up someone else's quota.** The users'
   default is soft 10, hard 20 blocks. User 1 writes a 10 KiB file, gives it to a user number that
   nobody has, and repeats. That takes 970 blocks, none of them charged to user 1. Or user 1 gives 19
   files of 1 KiB to user 2, who had one: user 2's clock starts, and their next block is refused.
   NOTES.md says that the package doesn't ask who may give files away. Should README.md tell callers to
   keep `change_owners` for administrators?
2. **One call with a clock that's ahead gives grace that outlasts the mistake.** User 1 has 12 blocks.
   Set a default of soft 10 with the time at day 3,650, and their deadline is day 3,657. It stays there
   after the default, their limits and a shorter grace period are set on day 1, and they take 900 more
   blocks on day 365. NOTES.md's way out is to raise the soft limit and put it back. Should a deadline
   that's more than a grace period away be brought in?
3. **Restoring before the files are back forgets deadlines.** The default is soft 10 blocks, and user 1
   writes 12 KiB on day 0. Save on day 9, when their grace has run out. On a new file system, restore
   and then write the file again: they have until day 16. Write it first and then restore: their
   deadline is still day 7. Only the books are saved, so every restart has to choose an order. Should
   README.md give it?
4. **Whoever can write the saved books can make themselves exempt.** The default is hard 20 blocks. Set
   bit 0x40 in user 1's record, and recompute the checksum. `Ledger.load` accepts that, `restore`
   returns no corrections, and user 1 writes 900 KiB. Should README.md say to protect the file?
5. **`Image.open(bytes).account(owner)`, as README.md writes it, reads the whole file each time.** With
   a million users that's 0.38 ms a lookup, which would be six minutes for them all. Opened once, they
   all take 0.07 s. Should README.md show the two steps apart?
