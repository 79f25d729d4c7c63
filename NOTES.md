# Notes

## Open questions
- **What does "loaded" mean in "all its bags that were loaded"?** It's taken as loaded on the
  aircraft, so every bag on a cart counts, even one that hasn't reached the belt yet.
- **What if nobody can move?** Without porters, the belt can fill with the bags of families who
  can't get to the edge, while those at the edge wait for bags that can't get on. The spec doesn't
  say that anyone gives way, so the run stops there and reports a gridlock.

## Rules that must always hold
1. A bag enters only a gap that's long enough for it, so no bag ever lies on another.
2. Nobody but its own family or a porter takes a bag off the belt, and only its own family takes it
   home.
3. Every bag is in exactly one place: on a cart, on the belt, on the floor or with its family.
4. A family leaves only after collecting all its bags that were loaded.
5. A family stands only on a free, open part of the edge, and grabs only what it can reach.
6. The feed is blocked only while no gap at the chute is long enough.
7. Every run ends, and a family that never got its bags is never hidden in an average.
