# Reviews

## 2027-01-09
**Tried,** from Go: a day of flights with 1 to 24 desks, with and without porters; a week and a month;
48 flights at once; owners who come a month late; delays at their limit; numbers out of range; a
repeated flight number; and nearly 4 million good and bad calls from 8 goroutines, some with the
collector running constantly. Also 5 minutes of generated plans against the model, and a reading of
the guards and claims. No report broke a rule in SPEC.md, and nothing panicked.

**Fixed**
1. A jam took minutes to run. The sample planner's day of hourly flights, with no porters, took 32 s
   with 3 desks and 135 s with 1, against under 1 s with 24. Each now takes under 1 s.
2. The docs allowed a daily flight to keep its number. Flight 2 on two days running then had a longest
   wait of 24 hours, where one day's is 24 minutes. They now ask for a number for each landing.

**For the owner to decide.** These have since been settled, as README.md and NOTES.md say.
- Blocked time leaves out time behind another flight's bag. When 11 unclaimed bags jammed a belt that
  holds 10, the next flight's wait grew by 3,578 s and its blocked time by 0.
- A run has no limit. 100 bags with a `FeedTime` of 31 days took 11 s and 600 MB, so a few thousand
  could use up the planner's memory.
- Reach goes past a wall. A family with a reach of 2 m took a bag that was still wholly behind one.
- Porters lift bags whose families are waiting. That was 4 of the 6 lifts for the sample flight with
  24 desks.
- An error for a number that's out of range names its type, as in "isn't a valid Seconds", and not the
  family or cart, which could be hard to find in a large plan.
- Two far-fetched plans are still slow. A 22-day jam that leaves 65,000 families at one belt takes
  74 s, and a day with a `FloorTime` of 24 hours takes 18 s.
