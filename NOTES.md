# Notes

## Open questions
None.

## Rules that must always hold
1. What I'm charged is what a fresh count of my files finds, pointer blocks included.
2. Nothing grows if that would take its user or its group past a hard limit.
3. I can stay over a soft limit until my grace runs out, and then I can't grow until I'm back
   within it. I can always delete.
4. Giving a file away moves its whole charge or none of it, and whatever is refused changes nothing.
5. A check takes the same bounded work, however many users, groups and files there are.
6. Saved books read back exactly as they were, defaults and marks included, and damaged ones are
   refused.
7. If I follow a default, I'm refused and given deadlines exactly as if its limits were my own.
   Changing it changes nothing for anyone who doesn't follow it.
8. Once I've handed a leaver's files to someone else, whoever gets that number next starts just as a
   new user would, with no files. They never get the leaver's limits, mark or deadline, even when I
   restore that file system's earlier books.
9. A handover changes no file's group or bytes, and no file that wasn't the leaver's.
10. A file's id never reaches a file on a separately made file system, except by a chance that's too
    small to meet in practice.

## Other rules
- There's one default for users and one for groups, with no limits at first. It's each owner's
  separate allowance, and not a shared pool.
- Who follows a default is decided apart for blocks and for files. An owner who was given a soft or a
  hard limit has only their own pair, even if it equals the default. One who was given neither follows
  the default, even if the books have never seen them, and even while it has no limits.
- An owner who's marked exempt follows no default, but their own limits still bind, as do those of a
  file's other owner. Setting limits doesn't change the mark.
- Blocks and files have separate clocks, and a clock stops only the growth of what it counts.
- Using exactly as much as a limit says is within it. Grace has run out at the deadline itself, so
  with a grace period of 0 a soft limit can't be passed.
- Nobody is exempt at first, not even user 0.
- Limits and defaults can be set below an owner's usage, and a soft limit can be above the hard one.
- New limits, a new default and a change of mark all act at once. Whoever is then over the soft limit
  gets one grace period from that moment, unless their clock is running already. None of these moves a
  running deadline, and nor does a new grace period or passing between own limits and the default.
- Coming within the soft limit clears the deadline, even if it's by giving a file away for a moment.
  So to give someone fresh grace, raise their soft limit to their usage and put it back. Setting their
  limits to none may not do it, since that puts them on the default.
- Receiving a file is growth, and can be refused or start a clock. An owner who stays the same isn't
  checked.
- A handover is judged as one gift of all the leaver's files, by the limits of the user who takes over.
  The leaver's limits and deadlines don't matter and aren't passed on, and no group is checked.
- A handover with no files is never refused, and still takes off the leaver's limits and mark. It
  outlasts a restore even if the leaver had no record. One that's refused, or is to the leaver
  themselves, changes nothing, and doesn't affect a later restore.
- If several things stop a write, it reports the first of these: the file's size, the disk, the
  user and the group. For one owner, blocks come before files, and the hard limit before grace.
- Overwriting a block is never refused. Holes cost nothing, but written zeros take blocks. A write of
  no bytes doesn't extend a file.
- A repair records what was counted even if that's over a hard limit. It keeps limits, defaults and
  marks, and a deadline if the owner is still over the soft limit.
- A restore takes the saved defaults, marks and deadlines, and not the live ones, except for a user
  number that was handed over since. So old books can give fresh grace to someone whose grace had run
  out, or bring back a deadline that had been cleared.
- A number that was handed over since is still held to the saved default, if it follows the default.
  If that newly puts it over a soft limit, it gets one of the saved grace periods from the restore.
- A repair and a restore both hold an owner whom the recount discovers to the default.
- An owner is listed, and has a record, exactly when they have usage, limits of their own or the mark.
- The tree is saved whole, and never updated in place. A lookup on disk doesn't check the whole tree.
- Books from before there were defaults still load and can be looked up, with no defaults and no
  marks. Until there's been a handover, books that have neither are still saved in that form, and the
  older program refuses the rest.
- Books take a third form, which older programs refuse, once their file system has had a handover.
  They keep it on a file system that's restored from them.
- Books count up to 2^64 - 1 handovers. Only forged ones can reach that, and then every restore treats
  its books as earlier than each further handover.
- The simulated disk and its files live in memory.
