# Notes

## Open questions
- **What does "loaded" mean in "all its bags that were loaded"?** It's taken as loaded on the
  aircraft, so every bag on a cart counts, even one that hasn't reached the belt yet. A family
  whose checked bag wasn't loaded also stays until its flight's last bag is on the belt.
- **What if nobody can move?** Without porters, the belt can fill with the bags of families who
  can't get to the edge, while those at the edge wait for bags that can't get on. The spec doesn't
  say that anyone gives way, so the run stops there and reports a gridlock.

## Rules that must always hold
1. A bag enters only a gap that's long enough for it, so no bag ever lies on another.
2. Nobody but its own family or a porter takes a bag off the belt, and only its own family takes it
   home.
3. Every bag is in exactly one place: on a cart, on the belt, on the floor or with its family.
4. A family leaves only after collecting all its bags that were loaded.
5. A family stands only on a free, open part of the edge, and grabs only what it can reach.
6. The feed is blocked only while no gap at the chute is long enough.
7. Every run ends, and a family that never got its bags is never hidden in an average.

## Other rules
- A chute unloads one cart at a time, in order of arrival. A bag that doesn't fit holds up all those
  behind it, even shorter ones.
- A family takes the first free place downstream of the chute of its first listed bag, and doesn't
  move again. Earlier arrivals choose first, but a narrow family may take a place that's too small
  for them. Ties go to whichever is listed first.
- A family can grab from the second after it takes its place, and grabs one bag at a time. It can
  reach a bag if any part of it comes within reach during that second.
- A family with no bags leaves as it arrives, unless it's waiting for one that wasn't loaded. Then it
  stands downstream of the first chute.
- A porter doesn't know whose bag is whose, so may lift one whose family is waiting. A family grabs
  before a porter does, and a porter takes the bag that has ridden longest. Porters take up no room.
- A family finds a bag on the floor `floor_time` after both are there, with or without a place at the
  edge, and without missing anything on the belt.
