# Notes

## Open questions
- **Does running out of grace for blocks also stop new files, and the reverse?** SPEC.md says that
  growth is refused when an owner "has run out of grace". Here blocks and files each have their own
  clock, as on Unix, and a clock stops only the growth of what it counts.
- **Does the tree have to be updated in place on disk?** Here it's saved whole, as bytes that the
  caller writes in one atomic step, because a crash in the middle of an update in place could lose
  the limits, and no recount can bring those back.

## Rules that must always hold
1. What I'm charged is what a fresh count of my files finds, pointer blocks included.
2. Nothing grows if that would take its user or its group past a hard limit.
3. I can stay over a soft limit until my grace runs out, and then I can't grow until I'm back
   within it. I can always delete.
4. Giving a file away moves its whole charge or none of it, and whatever is refused changes nothing.
5. A check takes the same bounded work, however many users, groups and files there are.
6. Saved books read back exactly as they were, and damaged ones are refused.
