# Reviews

## 2027-01-09
**Tried,** from Go: a day of flights with 1 to 24 desks, with and without porters; a week and a month;
48 flights at once; owners who come a month late; delays at their limit; numbers out of range; a
repeated flight number; and nearly 4 million good and bad calls from 8 goroutines, some with the
collector running constantly. Also 5 minutes of generated plans against the model, and a reading of
the guards and claims. No report broke a rule in SPEC.md, and nothing panicked.

**Fixed**
1. A jam took minutes to run. The sample planner's day of hourly flights, with no porters, took 32 s
   with 3 desks and 135 s with 1, against under 1 s with 24. Each now takes under 1 s.
2. The docs allowed a daily flight to keep its number. Flight 2 on two days running then had a longest
   wait of 24 hours, where one day's is 24 minutes. They now ask for a number for each landing.

**For the owner to decide.** These have since been settled, as README.md and NOTES.md say.
- Blocked time leaves out time behind another flight's bag. When 11 unclaimed bags jammed a belt that
  holds 10, the next flight's wait grew by 3,578 s and its blocked time by 0.
- A run has no limit. 100 bags with a `FeedTime` of 31 days took 11 s and 600 MB, so a few thousand
  could use up the planner's memory.
- Reach goes past a wall. A family with a reach of 2 m took a bag that was still wholly behind one.
- Porters lift bags whose families are waiting. That was 4 of the 6 lifts for the sample flight with
  24 desks.
- An error for a number that's out of range names its type, as in "isn't a valid Seconds", and not the
  family or cart, which could be hard to find in a large plan.
- Two far-fetched plans are still slow. A 22-day jam that leaves 65,000 families at one belt takes
  74 s, and a day with a `FloorTime` of 24 hours takes 18 s.

## 2027-01-09, after the store and assisted families
**No bug found.**

**Tried,** from Go: 41,000 generated plans against a new model written from NOTES.md, with up to 45
families, 90 bags and 4 chutes, many ties, stores and assisted families. Every field from `Simulate`
and `Compare` agreed, a `Capacity` of `StorePeak` gave the same report, and none of the 7,700 plans
that locked could have ended with no assisted family stepping back. Also: days, weeks and months of
flights with 3 to 24 desks; an empty plan; numbers at their limits; a 1 km belt; 300 calls at once;
220,000 calls in a row, with no leak; and README.md's example from another module.

**For the owner to decide.** These have since been settled, as README.md and NOTES.md say.
Each followed the rules in NOTES.md, and needs assisted families and no
porter. The small plans have a belt with `Length` 1000, `Speed` 50, a chute at 0 and a wall from 200
to 1000, and one cart at time 0 with `FeedTime` 2. `Reach` and `GrabTime` are 0.
1. **A jammed month misses the ticket's "about as long as today".** Take the sample planner's belt
   with 4 desks, and 30 days of hourly flights of 240 families. It runs in 49 s with nobody assisted,
   and 263 s with one in fifty, and can't be canceled. The hall takes 131 days to clear instead of 34,
   and assisted families step back 1,171 times. With 235 families a flight it doesn't jam, and both
   take 5.5 s. README.md warns of this for a week. Is a slow jam acceptable?
2. **A lock can move more assisted families than it has to.** Families 0 and 1 are assisted, have
   widths 60 and 140, and arrive at 0. Family 2 has width 100 and arrives at 10. The cart has ten bags
   of family 2's and then one each of the others', all of length 100. At 20, both assisted families
   lose their places, though family 1's alone is wide enough for family 2. So rule 13, that one keeps its
   place unless the run could then never end, is true of the hall but not of family 0. In a week
   of those flights with 3 desks, 2 of 242 locks moved two. Should a lock move as few as it can?
3. **A latecomer who can't free a lock still puts off breaking it.** Family 0 is assisted, has width
   150 and arrives at 0. Family 1 has width 100 and arrives at 10. Family 2 has width 50 and arrives a
   day later. The cart has a bag of length 50 for family 2, nine of 100 for family 1, and one of 150
   for family 0. Taking family 2's bag can't make room for family 0's, yet nothing moves for a day,
   and then family 0 steps back anyway. The first two leave at 86,419 and 86,418. If family 2 has
   width 51, they leave at 37 and 36. README.md says that a lock is broken "once nothing that comes
   later could free it", which is sooner than NOTES.md's rule does here. Which should it be?

## 2027-01-09, a second look
**Bug: too many calls at once kill the planner's process.**
- **Input.** In the sample planner's package, start 20,000 goroutines, as a sweep over many scenarios
  would. Each calls `Simulate` once, for one flight that takes about 5 ms:

      shape, traffic := belt(2), arrivals(4, fromLondon)
      var wg sync.WaitGroup
      for range 20000 {
          wg.Add(1)
          go func() { defer wg.Done(); carousel.Simulate(shape, traffic) }()
      }
      wg.Wait()

- **Right answer.** 20,000 reports. hosts/go/carousel.go says that "any number of goroutines may call
  it at once", and README.md gives no limit. The same calls, let through four at a time, all succeed
  in 21 s and 82 MB.
- **What happened.** The process exits with status 2, after `runtime: program exceeds 10000-thread
  limit` and `fatal error: thread exhaustion`. It isn't an error or a panic that `recover` can catch,
  so the finished results are lost too. On 4 cores that happened in all four runs of 20,000, with
  `stet build` or `stet release`, and in one run of 15,000. A run of 10,000 finished, on 9,556 threads.

**Tried,** from Go, and found no wrong answer. The last review's model came from NOTES.md, so these
checks use none. I took 2,500 generated plans of up to 480 families, of which 342 locked, and changed
each in ways that shouldn't matter: starting up to 30 days later, turning the carousel, splitting a
wall, adding empty carts, an unused chute or a family with no bags, using extreme flight numbers, and
running the traffic twice in a row. The figures stayed the same, and flights a week apart cost each
other nothing in `Compare`. Also: `stet release` against `stet build`, which agreed on 600 plans;
race, static and PIE builds; calls under Go's profiler; README.md's table; and the time taken by 24
shapes of day and month, such as 3 m of edge, 30 pillars, tour groups, shuffled lists and 4,320 flights.

**For the owner to decide.** These have since been settled too, and the bug is fixed.
1. **Late owners make `Compare` slower than README.md's "twice as long".** Take the sample belt with
   2 porters and 24 desks, and 30 days of hourly flights. `Simulate` takes 5 s and `Compare` 11 s. Let
   one family on each flight arrive at 31 days, the nearest that a plan can get to a bag that's never
   claimed, and they take 5 s and 38 s. Is that worth speeding up, or a line in README.md?
2. **An assisted family's own late bag also puts off breaking a lock,** like the latecomer in the last
   review's third question. Take its small belt, with a second chute at 500. Family 0 is assisted, has
   width 200 and arrives at 0. Family 1 has width 100 and arrives at 10. The first cart has ten bags of
   family 1's and then one of family 0's, and a cart at 3600 has another of family 0's, all of length
   100. If that cart goes to the first chute, family 1 leaves at 38. If it goes to the second, family 1
   leaves at 3,618, and family 0 has to step back anyway. This follows NOTES.md. Settle both together.
3. **A planner that vendors its modules can't build.** After `go mod vendor`, `go build` stops with
   `lib/carousel.h: No such file or directory`. README.md's `replace` works without vendoring, and
   promises no more. Does the airport's planner vendor?
