# Notes

## Open questions
- **Does running out of grace for blocks also stop new files, and the reverse?** SPEC.md says that
  growth is refused when an owner "has run out of grace". Here blocks and files each have their own
  clock, as on Unix, and a clock stops only the growth of what it counts.
- **Does the tree have to be updated in place on disk?** Here it's saved whole, as bytes that the
  caller writes in one atomic step, because a crash in the middle of an update in place could lose
  the limits, and no recount can bring those back.
- **When old books are restored, whose deadlines count?** Here the saved ones do. So books from before
  a user went over the soft limit give them fresh grace, even if theirs had run out. And books with a
  deadline that has since been cleared can stop a user who is one day into a new week of grace. The
  alternative is to keep the live deadline of anyone who has one.
- **Should giving a file away and taking it back earn fresh grace?** Here it does, since the giver was
  within the soft limit for a moment. The alternative is to remember a deadline for a while after it's
  cleared. Until then, a program that lets users give files away has to decide who may.

## Rules that must always hold
1. What I'm charged is what a fresh count of my files finds, pointer blocks included.
2. Nothing grows if that would take its user or its group past a hard limit.
3. I can stay over a soft limit until my grace runs out, and then I can't grow until I'm back
   within it. I can always delete.
4. Giving a file away moves its whole charge or none of it, and whatever is refused changes nothing.
5. A check takes the same bounded work, however many users, groups and files there are.
6. Saved books read back exactly as they were, and damaged ones are refused.

## Other rules
- Using exactly as much as a limit says is within it. Grace has run out at the deadline itself, so
  with a grace period of 0 a soft limit can't be passed.
- No owner is exempt, not even user 0, and the package doesn't ask who may set limits or give files
  away.
- Limits can be set below an owner's usage, and a soft limit can be above the hard one.
- Setting a soft limit below the usage starts the clock, unless it's running already. New limits and
  grace periods never move a deadline. To give someone fresh grace, lift the soft limit and set it
  again.
- A deadline is compared with the time that the caller passes, so a clock that's set back gives more
  time.
- Receiving a file is growth, and can be refused or start a clock. An owner who stays the same isn't
  checked.
- If several things stop a write, it reports the first of these: the file's size, the disk, the
  user and the group. For one owner, blocks come before files, and the hard limit before grace.
- Overwriting a block is never refused. Holes cost nothing, but written zeros take blocks. A write of
  no bytes doesn't extend a file.
- A repair records what was counted even if that's over a hard limit. It keeps limits, and a deadline
  if the owner is still over the soft limit.
- An owner with no usage and no limits has no record.
- The checksum catches damage, and not forgery. Nothing shows who wrote the books.
- Only the books are saved. The simulated disk and its files live in memory.
