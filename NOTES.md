# Notes

## Open questions
None.

## Rules that must always hold
1. A bag enters only a gap that's long enough for it, so no bag ever lies on another.
2. Nobody but its own family or a porter takes a bag off the belt, and only its own family takes it
   home.
3. Every bag is in exactly one place: on a cart, in the store, on the belt, on the floor or with its
   family.
4. A family leaves only after collecting all its bags that were loaded.
5. A family stands only on a free, open part of the edge, and grabs only what it can reach. It
   does nothing before it has arrived.
6. The feed is blocked only while no gap at the chute is long enough.
7. Every run ends, with every family gone.
8. A flight's blocked time is exactly the seconds, chute by chute, in which it had a bag waiting at a
   blocked chute.
9. Every number out of range is refused with an error that names it, and no number in range is said
   to be out of it.
10. The store never holds more than its capacity, and a bag is stored only before its family is
    called.
11. A stored bag enters the belt once, and never before it's due.
12. Setting the store's capacity to a run's peak gives the same report again.
13. An assisted family keeps its place until it leaves, unless the run could then never end.
14. Being assisted never gets a family a place ahead of its turn.
15. With no assisted family, the hall is never locked, and the rules for assistance change no answer.
16. However many calls are made at once, each gets the answer that it would get alone.
17. Breaking a lock moves as few assisted families as any place for that family could.

## Other rules
- An index that's outside its list, even a negative or huge one, is refused as referring to an item
  that doesn't exist.
- "Loaded" means on the aircraft, so every bag on a cart counts, even one that hasn't reached the belt
  yet. A family whose checked bag wasn't loaded also stays until its flight's last bag has left its
  cart, for the belt or the store.
- A chute unloads one cart at a time, in order of arrival. A bag that doesn't fit holds up all those
  behind it, even shorter ones. A chute feeds or stores at most one bag a second.
- When a bag's turn comes on its cart, it's stored if its family hasn't been called and there's room.
  That needs no gap, and the chute's next bag is ready `feed_time` later.
- A bag takes up room from the second it's stored through the second it enters the belt. Chutes that
  want room in the same second get it in their listed order.
- A stored bag goes to the belt by its own cart's chute, with that cart's `feed_time`. At each turn a
  chute takes its due bags before any on a cart, even a half-unloaded one. The earliest due goes
  first, and ties go to the first listed.
- A bag that has been offered to the belt keeps its chute until it enters. Nothing passes it, and it
  isn't stored if room appears.
- A family takes the first free place downstream of the chute of its first listed bag, and keeps it
  unless it has to step back. Those with a bag on the belt choose first, and then earlier arrivals,
  but a narrow family may take a place that's too small for them. Ties go to the first listed.
- A family that has a bag on the belt and finds no free place takes the first one downstream that's
  clear of walls, of families with a bag on the belt, and of assisted families. Those who stand there
  step back. If there's no such place, it waits, and nobody steps back for it. An assisted family
  makes others step back in the same way.
- The hall is locked when all of these hold:
  - There's no porter.
  - No family with a bag on the belt has a place or could take one, even among those still to come.
  - Every bag that an assisted family at the edge is waiting for has to go by a *jammed* chute, whose
    offered bag is longer than every gap on the belt. A family whose bag wasn't loaded is also waiting
    for its flight's bags that are on carts.
- In a locked hall, the first in turn of the families that are there with a bag on the belt takes the
  place, clear of walls, that makes the fewest assisted families step back. Among those, it takes the
  first downstream. Others who stand there step back too, but aren't counted. The rest then choose as
  usual. An assisted family that stepped back waits for its turn like any other.
- A wall only says where nobody stands, so reach goes past its end.
- A family can grab from the second after it takes its place, and grabs one bag at a time. It can
  reach a bag if any part of it comes within reach during that second.
- A family with no bags leaves as it arrives, unless it's waiting for one that wasn't loaded. Then it
  stands downstream of the first chute.
- A family grabs before a porter does, and a porter takes the bag that has ridden longest. Porters
  take up no room, and may lift a bag whose family is waiting. They count laps from a bag's entry to
  the belt.
- A family finds a bag on the floor `floor_time` after both are there, with or without a place at the
  edge, and without missing anything on the belt.
- A flight's waits include its families that have no bags.
