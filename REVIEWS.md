# Reviews

## 2027-01-09
**Tried,** from Go: a day of flights with 1 to 24 desks, with and without porters; a week and a month;
48 flights at once; owners who come a month late; delays at their limit; numbers out of range; a
repeated flight number; and nearly 4 million good and bad calls from 8 goroutines, some with the
collector running constantly. Also 5 minutes of generated plans against the model, and a reading of
the guards and claims. No report broke a rule in SPEC.md, and nothing panicked.

**Fixed**
1. A jam took minutes to run. The sample planner's day of hourly flights, with no porters, took 32 s
   with 3 desks and 135 s with 1, against under 1 s with 24. Each now takes under 1 s.
2. The docs allowed a daily flight to keep its number. Flight 2 on two days running then had a longest
   wait of 24 hours, where one day's is 24 minutes. They now ask for a number for each landing.

**For the owner to decide.** These have since been settled, as README.md and NOTES.md say.
- Blocked time leaves out time behind another flight's bag. When 11 unclaimed bags jammed a belt that
  holds 10, the next flight's wait grew by 3,578 s and its blocked time by 0.
- A run has no limit. 100 bags with a `FeedTime` of 31 days took 11 s and 600 MB, so a few thousand
  could use up the planner's memory.
- Reach goes past a wall. A family with a reach of 2 m took a bag that was still wholly behind one.
- Porters lift bags whose families are waiting. That was 4 of the 6 lifts for the sample flight with
  24 desks.
- An error for a number that's out of range names its type, as in "isn't a valid Seconds", and not the
  family or cart, which could be hard to find in a large plan.
- Two far-fetched plans are still slow. A 22-day jam that leaves 65,000 families at one belt takes
  74 s, and a day with a `FloorTime` of 24 hours takes 18 s.

## 2027-01-09, after the store and assisted families
**No bug found.**

**Tried,** from Go: 41,000 generated plans against a new model written from NOTES.md, with up to 45
families, 90 bags and 4 chutes, many ties, stores and assisted families. Every field from `Simulate`
and `Compare` agreed, a `Capacity` of `StorePeak` gave the same report, and none of the 7,700 plans
that locked could have ended with no assisted family stepping back. Also: days, weeks and months of
flights with 3 to 24 desks; an empty plan; numbers at their limits; a 1 km belt; 300 calls at once;
220,000 calls in a row, with no leak; and README.md's example from another module.

**For the owner to decide.** Each follows the rules in NOTES.md, and needs assisted families and no
porter. The small plans have a belt with `Length` 1000, `Speed` 50, a chute at 0 and a wall from 200
to 1000, and one cart at time 0 with `FeedTime` 2. `Reach` and `GrabTime` are 0.
1. **A jammed month misses the ticket's "about as long as today".** Take the sample planner's belt
   with 4 desks, and 30 days of hourly flights of 240 families. It runs in 49 s with nobody assisted,
   and 263 s with one in fifty, and can't be canceled. The hall takes 131 days to clear instead of 34,
   and assisted families step back 1,171 times. With 235 families a flight it doesn't jam, and both
   take 5.5 s. README.md warns of this for a week. Is a slow jam acceptable?
2. **A lock can move more assisted families than it has to.** Families 0 and 1 are assisted, have
   widths 60 and 140, and arrive at 0. Family 2 has width 100 and arrives at 10. The cart has ten bags
   of family 2's and then one each of the others', all of length 100. At 20, both assisted families
   lose their places, though family 1's alone is wide enough for family 2. So rule 13, that one keeps its
   place unless the run could then never end, is true of the hall but not of family 0. In a week
   of those flights with 3 desks, 2 of 242 locks moved two. Should a lock move as few as it can?
3. **A latecomer who can't free a lock still puts off breaking it.** Family 0 is assisted, has width
   150 and arrives at 0. Family 1 has width 100 and arrives at 10. Family 2 has width 50 and arrives a
   day later. The cart has a bag of length 50 for family 2, nine of 100 for family 1, and one of 150
   for family 0. Taking family 2's bag can't make room for family 0's, yet nothing moves for a day,
   and then family 0 steps back anyway. The first two leave at 86,419 and 86,418. If family 2 has
   width 51, they leave at 37 and 36. README.md says that a lock is broken "once nothing that comes
   later could free it", which is sooner than NOTES.md's rule does here. Which should it be?
