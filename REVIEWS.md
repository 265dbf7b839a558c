# Reviews

## 2027-01-07, at 4e9b9d6
**No bug found.** All of this was tried from a separate program that added the package with `stet add`.
- The README's example and the demo, which print what they should.
- 800,000 random calls at four block sizes, beside a new model of each file's bytes and blocks. They
  included restores of old books, and the books were saved, loaded and looked up after every call.
  Each of 81,000 handovers left the same books as doing the job by hand, a file at a time.
- Disks of 0 and 2^32 - 1 blocks, the last byte of the largest file, offsets and counts of 2^56, the
  first and last `Moment`, the longest grace, and ids that were removed or never existed.
- Saved books that were empty, doubled, padded or forged.
- A million users and a million groups, with consecutive, spaced and scattered ids. Creating,
  auditing, saving and loading, restoring and removing each took under a second, and a handover took
  16 ms. A 4.4 GiB file read back, and took 200,000 truncates in 1.5 s.

### For the owner to decide
These are gaps that README.md or NOTES.md names, and that could hurt a user. The worst is first, and
the first two are NOTES.md's open questions.

1. **Restoring books from before a handover gives the newcomer the leaver's terms.** That breaks rule
   8 in NOTES.md. Should a handover outlast a restore?
   - *The mark.* The default is hard 20 blocks, and user 3 is exempt. Save, hand over from 3 to 4, and
     restore. The restore returns no corrections, so nothing warns you, and the new user 3 then takes
     995 of the disk's 1,000 blocks.
   - *The deadline,* which the open question leaves out. It comes back even if the leaver had no limits
     or mark. The default is soft 10 blocks, and user 7 writes 13 KiB on day 0. Save, and hand over
     from 7 to 8 on day 9. A new user 7 writes 11 KiB on day 20, and has until day 27. After a restore
     on day 21, their deadline is the leaver's day 7, and their next block is refused. User 8, whose
     grace ran out on day 16, now has until day 28.
2. **A refused handover leaves the leaver exempt.** The default is hard 20 blocks, and exempt user 3
   has a 50 KiB file. Handing over to user 4 fails with "user 4 would pass the hard limit on blocks",
   and user 3 keeps the file and the mark. So a leaver who used more than the default allows can't be
   handed to an ordinary user until that user's limits are raised. Should a handover pass limits?
3. **An id from another file system reaches the wrong file.** On two new file systems, a and b, create
   one file each. `b.remove(the id from a)` succeeds, and deletes b's file. Only the comment on
   `FileId` warns of this. Should it fail with `no_such_file`?
4. **A clock that's set back reopens grace.** With a deadline of day 7, a write on day 7 is refused,
   and the same write dated day 6 then succeeds. Should grace that has run out stay so?

These also do as NOTES.md says, and the ticket on defaults has settled them:
- Giving a file away and taking it back earns a new week of grace, even after the old one has run out.
- A user who's given only a soft limit loses the default's hard one. Under a default of hard 20 blocks,
  a user with their own soft 15 took 905.
- Books with a forged root and a right checksum show 0 blocks in a lookup on disk, for a user who has
  5. `Ledger.load` refuses them.
