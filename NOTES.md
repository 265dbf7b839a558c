# Notes

## Open questions
None.

## Rules that must always hold
1. What I'm charged is what a fresh count of my files finds, pointer blocks included.
2. Nothing grows if that would take its user or its group past a hard limit.
3. I can stay over a soft limit until my grace runs out, and then I can't grow until I'm back
   within it. I can always delete.
4. Giving a file away moves its whole charge or none of it, and whatever is refused changes nothing.
5. A check takes the same bounded work, however many users, groups and files there are.
6. Saved books read back exactly as they were, defaults and marks included, and damaged ones are
   refused.
7. If I follow a default, I'm refused and given deadlines exactly as if its limits were my own.
   Changing it changes nothing for anyone who doesn't follow it.
8. Once I've handed a leaver's files to someone else, whoever gets that number next starts just as a
   new user would, with no files. They never get the leaver's limits, mark or deadline, even when I
   restore that file system's earlier books.
9. A handover changes no file's group or bytes, and no file that wasn't the leaver's.
10. A file's id never reaches a file on a separately made file system, except by a chance that's too
    small to meet in practice.

## Other rules
- At first neither default has any limits, and nobody is exempt, not even user 0. A default is each
  owner's separate allowance, and not a shared pool.
- Using exactly as much as a limit says is within it. Grace has run out at the deadline itself, so
  with a grace period of 0 a soft limit can't be passed.
- Limits and defaults can be set below an owner's usage, and a soft limit can be above the hard one.
- New limits and a change of mark act at once, as a new default does. A running deadline isn't moved
  by new limits, by a new grace period or by passing between own limits and the default.
- If several things stop a write, it reports the first of these: the file's size, the disk, the
  user and the group. For one owner, blocks come before files, and the hard limit before grace.
- Overwriting a block is never refused. Holes cost nothing, but written zeros take blocks. A write of
  no bytes doesn't extend a file.
- A handover with no files is never refused. It still takes off the leaver's limits and mark, and it
  outlasts a restore even if the leaver had no record.
- A repair or a restore records what was counted, even if that's over a hard limit. A repair keeps the
  deadline of an owner who's still over the soft limit. A restore goes by the saved deadlines, so old
  books can give fresh grace to someone whose grace had run out, or bring back a deadline that had been
  cleared.
- Books are saved whole, and never updated in place. They take the earliest of three forms that can
  hold them: the second adds defaults and marks, and the third adds the count of handovers. All three
  load and can be looked up, and an older program refuses a form that's newer than it is.
- Books count up to 2^64 - 1 handovers, and keep their count on a file system that's restored from
  them. Only forged ones can reach that limit, and then every restore treats its books as earlier than
  each further handover.
