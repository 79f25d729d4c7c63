# Notes

## Open questions
None.

## Rules that must always hold
1. A bag enters only a gap that's long enough for it, so no bag ever lies on another. The feed is
   blocked only while there's no such gap at the chute.
2. Nobody but its own family or a porter takes a bag off the belt, and only its own family takes it
   home.
3. Every bag is in exactly one place: on a cart, in the store, on the belt, on the floor or with its
   family.
4. Every run ends, with every family gone. A family leaves only after collecting all its bags that
   were loaded.
5. A family stands only on a free, open part of the edge, and grabs only what it can reach. It
   does nothing before it has arrived.
6. A flight's blocked time is exactly the seconds, chute by chute, in which it had a bag waiting at a
   blocked chute.
7. The store never holds more than its capacity, and setting that to a run's peak gives the same
   report again.
8. A bag is stored only before its family is called. It then enters the belt once, and never before
   it's due.
9. An assisted family keeps its place until it leaves, unless the hall is *locked*, so that the run
   could then never end. Only assisted families can lock it. The family that breaks the lock moves as
   few of them as any place for that family could.
10. Being assisted never gets a family a place ahead of its turn.
11. Every number out of range is refused with an error that names it, and no number in range is said
    to be out of it.
12. However many calls are made at once, each gets the answer that it would get alone.

## Other rules
### Errors and figures
- An index that's outside its list, even a negative or huge one, is refused as referring to an item
  that doesn't exist.
- Of several mistakes in a plan, a number out of range is named first.
- A flight's waits include its families that have no bags.

### Chutes and the store
- A chute feeds or stores at most one bag a second. It unloads one cart at a time, in order of arrival.
- A bag that has been offered to the belt keeps its chute until it enters. Nothing passes it, not even
  a shorter bag or a due one, and it isn't stored if room appears.
- A bag can be stored only when its turn comes on its cart, and needs no gap for that. It takes up room
  from that second through the second it enters the belt. Chutes that want room in the same second get
  it in their listed order.
- Due bags go ahead of even a half-unloaded cart. The earliest due goes first, and ties go to the first
  listed.
- Each time that a chute stores or feeds a bag, its next one is ready after the `FeedTime` of that
  bag's own cart.

### Places at the edge
- A family takes the first free place downstream of the chute of its first listed bag, or of the first
  chute if it has no loaded bag. It keeps that place unless it has to step back.
- Families with a bag on the belt choose first, and then earlier arrivals, but a narrow family may take
  a place that's too small for them. Ties go to the first listed.
- A family that has a bag on the belt and finds no free place takes the first one downstream that's
  clear of walls, of families with a bag on the belt, and of assisted families. Those who stand there
  step back. If there's no such place, it waits, and nobody steps back for it.
- The hall is locked when all of these hold:
  - There's no porter.
  - No family with a bag on the belt has a place or could take one, even among those still to come.
  - Every bag that an assisted family at the edge is waiting for has to go by a *jammed* chute, whose
    offered bag is longer than every gap on the belt. A family whose bag wasn't loaded is also waiting
    for its flight's bags that are on carts.

  The first in turn of the families that are there with a bag on the belt then breaks the lock. Of the
  places clear of walls that rule 9 allows, it takes the first downstream. All who stand there step
  back, assisted or not, and wait for their turns like any other family. The rest then choose as usual.

### Collecting bags and leaving
- A family can grab from the second after it takes its place, and grabs one bag at a time. It can
  reach a bag if any part of it comes within reach during that second.
- A family grabs before a porter does, and a porter takes the bag that has ridden longest. Porters
  take up no room, and may lift a bag whose family is waiting. They count laps from a bag's entry to
  the belt.
- A family finds a bag on the floor `FloorTime` after both are there, with or without a place at the
  edge, and without missing anything on the belt.
- "Loaded" means on the aircraft, so every bag on a cart counts, even one that hasn't reached the belt
  yet. A family whose checked bag wasn't loaded also stays until its flight's last bag has left its
  cart, for the belt or the store. Any other family with no bags leaves as it arrives.
