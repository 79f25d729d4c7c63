# Around the Baggage Carousel
This library simulates a baggage carousel for an airport's planner. It shows how slow passport control
fills a carousel with unclaimed luggage, and so blocks the bags of those who are already waiting. It's
written in Stet, and you call it from Go.

You supply the carousel (its length, speed, chutes, walls, porters and store), the carts and their
bags, and when each family gets to the hall. There are two calls:

- `Simulate` returns each flight's waits and blocked feed time, a timeline of the hall by the minute,
  each bag's trip, where each family stood, and how full the store got.
- `Compare` returns how each flight fares alone on the belt, and with the others.

## Running a simulation
You need Stet, Go 1.24 or later, and a C compiler for cgo. From this folder, build the library and
start a Go module that uses it:

    stet build carousel.stet --lib c -o hosts/go/lib
    mkdir -p tmp/example
    cd tmp/example
    go mod init example
    go mod edit -require carousel@v0.0.0 -replace carousel=../../hosts/go

Save this program there as main.go. It simulates one family whose two bags get to the belt five minutes
before they do. `go run .` prints how long they wait, which is `65 seconds`.

```go
package main

import (
	"fmt"
	"log"

	"carousel"
)

func main() {
	belt := carousel.Carousel{Length: 6000, Speed: 50, Chutes: []carousel.Centimeters{0}}
	traffic := carousel.Traffic{
		Families: []carousel.Family{{Flight: 2, Arrives: 300, Width: 80, Reach: 50, GrabTime: 6}},
		Carts:    []carousel.Cart{{Arrives: 0, Chute: 0, FeedTime: 4}},
		Bags:     []carousel.Bag{{Family: 0, Cart: 0, Length: 70}, {Family: 0, Cart: 0, Length: 90}},
	}
	report, err := carousel.Simulate(belt, traffic)
	if err != nil {
		log.Fatal(err)
	}
	fmt.Println(report.Flights[0].Waits.Longest, "seconds") // 65 seconds
}
```

Your own go.mod needs the same `require` and `replace`, with the path from there to hosts/go. For a
build to ship, write `stet release` in place of `stet build`. If you vendor your modules, build the
library before you run `go mod vendor`, which copies it too.

For a larger example, run `go run ./planner` in hosts/go. This sample planner's output begins:

    One flight. Families who use the smart gates arrive at the same times in each row.
    desks  porters  store  their mean wait  feed blocked  bags lifted  store peak
       24        0      0           12m18s         7m42s            0           0
        4        0      0           35m36s        68m22s            0           0
        4        2      0           18m59s        26m17s          188           0
        4        0     50           22m58s        42m35s            0          50
        4        0    500           10m27s         3m31s            0         205

Its figures for desks, carts and families are made up, and haven't been checked against a real hall.

## What's proved and what's only tested
Stet's prover has shown these things for every plan whose numbers are in range:

- Every call ends, and a plan is refused exactly when its parts don't fit together.
- Each bag is in exactly one place at any time, never lies on another, and goes home with its own
  family. No family leaves before it has all its loaded bags.
- Families stand clear of the walls and of each other, and grab only what they can reach.
- The feed is blocked only while no gap that's long enough goes by the chute.
- Each flight's counts, blocked time, and mean and longest waits are true of the run that's reported.

It's only tested that families, porters and chutes act at the right moments and make the right choices,
by comparing small runs with a separate, slow model. So the proofs alone would allow a wait that's too
long or too short. The median and 95th percentile of the waits, the timeline, the library's speed and
the whole Go package are only tested too. The last two sections of this page have the full lists.

## Writing a plan
hosts/go/plan.go and report.go describe each field, and NOTES.md says how people, porters and chutes
behave. A wall only says where nobody can stand, so a family can reach past its end.

**Give each landing its own `Flight` number.** If a daily service keeps one number, its days count as
one flight, and a family whose bag wasn't loaded waits for the last day's last bag.

Lengths are whole centimeters, up to 1 km. Arrivals are whole seconds from a start that you choose, up
to 31 days. `FeedTime`, `GrabTime`, `LiftTime`, `FloorTime`, `Notice` and `FetchTime` are from 0 to
3600, and a store's `Capacity` is from 0 to 100000. A plan that's out of range or doesn't fit together
gives an error that says where:

    carousel: Traffic.Bags[1].Length is 0, and must be from 1 to 100000
    carousel: bag 3 is on a cart that doesn't exist

The same plan always gives the same report, or names the same one of its mistakes from both calls.

Any number of goroutines may call at the same time, and each gets the answer that it would get alone.
Up to 256 calls, and one more for each core, run at once. The rest wait for a turn, so a short call
waits for long ones only when there are that many.

## How long a call takes
These times were measured in January 2027, on one core of an x86-64 machine. All but the last row use
the sample planner's belt. A large flight has 240 families, and a day, a week or a month has one each
hour. The congested plans have 3 desks at passport control and no porter, so the belt can't keep up.

| Plan | `Simulate` | `Compare` |
|-|-:|-:|
| One large flight | 6 ms | 10 ms |
| A month, with 24 desks and 2 porters | 5 s | 12 s |
| That month with a store, with one family in fifty assisted, or with a late owner on each flight | 6 s | 12 s |
| 4,000 flights of 40 families, ten minutes apart | 4 s | 14 s |
| A congested day, which leaves 3,000 families waiting | 0.3 s | 0.6 s |
| A congested week, which leaves 20,000 | 4 s | 15 s |
| That week with one family in fifty assisted | 30 s | 40 s |
| That day with everyone assisted, which takes ten days to clear | 12 s | 14 s |
| 30 days with 4 desks, no porter and everyone assisted | 9 min | not measured |
| 10,000 bags with a `FeedTime` of an hour, which last over a year and need 100 MB | 1.5 s | 3 s |

- `Compare` takes about twice as long as `Simulate` **if the hall doesn't stay congested,** as when
  porters lift the unclaimed bags. Their owners may then come as late as 31 days. With no porter, each
  flight alone sits through its own congestion, and later owners make that worse. Thousands of flights
  cost it more too.
- With no porter, assisted families can make congestion last much longer, which slows both calls.
- A call can't be canceled, has no limit on its memory, and takes a step for each second that it
  simulates. It skips those before the last family arrives in which nobody has anything to do, but never
  one in which a chute is blocked.
- The 31 days limit each time in the plan and not the run, since delays add up.

## Blocked time
A chute is blocked in each second that its next bag is ready and finds no gap. That blocks every
flight with a bag waiting there. A bag waits at its chute from its cart's arrival until it's stored or
enters the belt. A stored one waits again from when it's due until it enters.

- `Blocked` counts each such second once for each chute, however many of the flight's bags or carts
  are waiting.
- `Behind` is the part of `Blocked` in which the stuck bag was another flight's. One second can block
  several flights, so to total the hall without counting it twice, add up `Blocked` less `Behind`.

Waiting for a turn at a chute that isn't blocked counts toward neither. **So sharing can still lower
a flight's blocked time,** since its owners get through passport control while its carts wait their
turn. Read the extra blocked time from `Compare` together with the extra waits.

## The store
A carousel's `Store` holds bags until their owners are near. All the chutes and flights share it, and
with a `Capacity` of 0, the default, there's none.

A family is *called* `Notice` seconds before it arrives. Until then, its bags go from their carts into
the store if there's room. They're *due* `FetchTime` after the call, and go to the belt by their own
carts' chutes, ahead of the bags on carts. They still need gaps, so the feed can still be blocked.

**To size a store,** simulate your busiest traffic with more room than it can use, such as a
`Capacity` of 100000, and read the report's `StorePeak`. That's the most bags that took up room in any
one second, and a store of just that size gives the same report. Then try smaller ones, to see what
waits they cost. In the sample planner's table, room for 205 bags does all that room for 500 does.

- A peak that equals the capacity only says that the store filled up. It may have turned bags away.
- The peak is for that traffic and that `Notice` and `FetchTime`, so measure it again if they change.
- Take it from the report, and not from the timeline's `InStore`, which is sampled once a minute.
- In `Compare`, a flight alone has the whole store. It may use more of it than all the flights did
  together, since its carts don't wait behind theirs.

## Assisted families
A family with no bag on the belt steps back from the edge for one that has a bag there and can't find
room. Set a family's `Assisted`, which is false by default, and it keeps its place until it leaves.
It gets that place in its ordinary turn, and can make others step back as any family can. A family
that finds no room clear of the assisted ones waits. `Compare` treats a family as assisted both alone
and shared. To see what assistance costs the others, simulate the same plan with it and without.

**There's one exception, since every run has to end.** With no porter, assisted families can lock the
hall: their bags are stuck behind a full belt, whose owners can't get to the edge until they leave.
The plan isn't refused, and staff don't clear the belt. Instead the first waiting family takes the
place that makes the fewest assisted families step back. NOTES.md has the exact rule. You can tell that
it happened from an assisted family's `Stand` that ends before its departure. A plan that can end
without it is never affected. There are two limits:

- **It's the fewest for each lock, and not over the whole run.** Another place might have moved more at
  first, and saved a later lock.
- **The hall may wait for something that turns out not to help.** It isn't locked while a family that's
  still to come has a bag on the belt and would find a place. Nor is it while an assisted family at the
  edge is waiting for a bag at a chute that isn't jammed, as on a late cart. (A chute is *jammed* when
  the bag that it has offered is longer than every gap on the belt.) So families can wait a day for such
  a latecomer or cart, and the assisted one then step back anyway.

## Where the code is
The library's exports are in carousel.stet, and the simulation is in reclaim/. reclaim/run.stet plays
each second, and reclaim/run/ has a file for each subject, such as the store or locks, with its tests
beside it. reclaim/model.tests is the slow model, and hosts/go is the Go package.

`stet prove` proves the claims, and `stet test --scripts` runs the tests in both languages. The scripts
in slow/ run the largest plans.

## All that's proved
The proofs are about the Stet code behind `Simulate` and `Compare`. The Go package around it is only
tested.

These hold for every call whose numbers are in range:
- **It ends,** though with no porter an assisted family may have to step back for that. The proof
  doesn't say how soon: see "How long a call takes".
- **It refuses a plan exactly when its parts don't fit together,** such as an index that's outside
  its list, or a family that's wider than every stretch between the walls.
- **The place that breaks a lock moves as few assisted families** as any place for that family that's
  clear of the walls. When the hall is locked, and which family breaks the lock, are only tested.
- **The run itself never panics,** unless its clock passes 100 million years. That doesn't cover
  working out the figures and the timeline afterward, or running out of memory.

These hold for every report that `Simulate` returns:
- Each bag has exactly one trip, with its steps in order: cart, perhaps the store, belt, perhaps a
  porter's lift to the floor, and family. So it enters the belt once, and is in exactly one place at
  any time.
- A bag was stored only after its cart had arrived and before its family was called, and then wasn't
  offered to the belt before it was due.
- `StorePeak` is exactly the most bags that the trips show taking up room in any one second, and it's
  no more than `Capacity`. Unless the store filled up at some point, it took every bag that left its
  cart before its family was called.
- No two bags ever lay on the same part of the belt, and each took up its full length.
- Each bag entered at its cart's chute, no sooner than the cart arrived. In every second that it's
  reported as blocked, no gap that was long enough went by that chute.
- Each bag was picked up by its own family. Every family left, and none before it had all its loaded
  bags. None picked up a bag or left before it had arrived.
- A family stood at the edge only while it was in the hall, and in one place at a time. That place had
  its full width, and was clear of every wall and every other family.
- If the carousel has a porter, no assisted family gave up a place before it left.
- A bag that a family took off the belt was within reach, in that second, of a place that the family
  already held. Walls don't shorten reach.
- A bag that a porter lifted was going by that porter and had made its laps, and its family took at
  least `FloorTime` to find it.
- Each flight has one summary, whose counts and mean and longest waits are those of the reported trips
  and departures.
- A flight's `Blocked` is exactly the seconds, chute by chute, in which the trips show it with a bag
  waiting at a blocked chute. `Blocked` less `Behind` is the time that its own bags were stuck.

These hold for every list that `Compare` returns:
- The shared figures are the ones that `Simulate` gives for the same plan.
- A flight's counts, `Blocked`, `Behind`, and mean and longest waits alone are those of a run with
  just its own families and bags, and the extras are the differences.

The claims are in carousel.stet, reclaim/run.stet and reclaim/run/locking.stet. Most are part of
`History.follows_the_rules`, which reclaim/history.stet spells out, and reclaim/run/ending.stet explains
why a run ends. The proofs take Stet's standard library on trust.

## All that's only tested or checked
- **Timing is only tested.** Families, porters and chutes should act as soon as they can, and no faster
  than their `GrabTime`, `LiftTime` and `FeedTime` allow. The proofs alone would allow a wait or a
  blocked time that's too long or too short, a due bag that's fetched late, or a porter who never lifts
  a bag.
- **So are the choices.** Those are the order of unloading and of due bags, which bags get room in a
  store that fills up, which free place a family takes, who steps back, which bag a porter picks, and
  the wait for a bag that wasn't loaded. For both timing and choices, whole runs are compared with a
  separate model that moves the belt a centimeter at a time. Its plans are small, and large ones are
  only run to their end.
- **With no porter, assisted families keep their places if the run can end that way.** To test that,
  small generated plans are compared with a model in which none ever steps back. When the run can't end
  that way, more of them may step back over the whole run than had to.
- **Being assisted never gets a family a place ahead of its turn.** That's tested against the model, and
  by marking and unmarking each family of a small generated plan.
- **A `Capacity` of `StorePeak` gives the same report again.** That's tested on small generated plans
  and on the sample planner's flight.
- **Only one bag is stuck at a chute at a time,** which is what makes `Behind` the time behind other
  flights' bags, and 0 for a flight alone. To test that, the model counts both figures second by second.
- **Skipping quiet seconds changes no answer.** That's tested against the model, which plays every
  second.
- **Speed is tested by comparing the times of two plans.** A large crowd mustn't make each second slower
  to run while it waits for the feed or the store, and one assisted family in fifty mustn't slow a month
  much. With porters, late owners mustn't slow `Compare` much.
- **The other figures are only tested.** Those are the median and 95th percentile of the waits, the
  timeline, the order of the flights and the stands, and that `Ended` is no later than the last
  departure. So are the words of an error, and which item it names.
- **The Go package checks the numbers' ranges on every call,** and each field is tested at both ends of
  its range and beyond them. It copies plans in and reports out, and returns a panic in the library as
  an error. A test builds a vendored copy by itself, and checks that it gives the same answers.
- **Many calls at once are tested.** Each has to get its own answer, thousands may need only hundreds of
  threads, and a short one mustn't wait for a few dozen long ones. slow/sweep.sh makes 20,000.
