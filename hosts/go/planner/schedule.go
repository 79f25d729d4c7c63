package main

import (
	"cmp"
	"math/rand/v2"
	"slices"

	"carousel"
)

const minute = 60

// A flight is a line of the airport's schedule.
type flight struct {
	number   int
	onBlocks carousel.Seconds // when it gets to its gate
	families int
}

var (
	fromLondon = flight{number: 2, onBlocks: 0, families: 240}
	fromMumbai = flight{number: 501, onBlocks: 10 * minute, families: 160}
)

// belt returns a loop of 90 m, with 12 m of it behind the wall where its two chutes are.
func belt(porters int) carousel.Carousel {
	shape := carousel.Carousel{
		Length:    9000,
		Speed:     50,
		Chutes:    []carousel.Centimeters{300, 900},
		Walls:     []carousel.Arc{{Start: 0, Length: 1200}},
		FloorTime: 90,
	}
	for i := range porters {
		position := carousel.Centimeters(8800 - 300*i)
		shape.Porters = append(shape.Porters, carousel.Porter{Position: position, Laps: 2, LiftTime: 12})
	}
	return shape
}

// withStore adds a store that sends bags to the belt a minute before their families come.
func withStore(shape carousel.Carousel, capacity int) carousel.Carousel {
	shape.Store = carousel.Store{Capacity: capacity, Notice: 2 * minute, FetchTime: minute}
	return shape
}

// Every third family can use the smart gates, and so never queues.
func usesSmartGate(family int) bool { return family%3 == 0 }

// arrivals makes up the flights' families and bags, which are the same for any number of desks.
func arrivals(desks int, flights ...flight) carousel.Traffic {
	var traffic carousel.Traffic
	var people []int
	for _, flight := range flights {
		rng := rand.New(rand.NewPCG(uint64(flight.number), 0))
		var bags []carousel.Bag
		for range flight.families {
			size := 1 + rng.IntN(3)
			for range 1 + rng.IntN(size+1) {
				length := carousel.Centimeters(60 + rng.IntN(40))
				bags = append(bags, carousel.Bag{Family: len(traffic.Families), Length: length})
			}
			people = append(people, size)
			traffic.Families = append(traffic.Families, carousel.Family{
				Flight:        flight.number,
				Arrives:       flight.onBlocks + 10*minute + carousel.Seconds(rng.IntN(10*minute)),
				Width:         carousel.Centimeters(40 + 20*size),
				Reach:         50,
				GrabTime:      6,
				HasMissingBag: rng.IntN(100) == 0,
			})
		}
		rng.Shuffle(len(bags), func(i, j int) { bags[i], bags[j] = bags[j], bags[i] })
		loadCarts(&traffic, bags, flight.onBlocks+12*minute)
	}
	queueAtDesks(traffic.Families, people, desks)
	return traffic
}

// loadCarts sends 40 bags every 90 seconds, to each chute in turn.
func loadCarts(traffic *carousel.Traffic, bags []carousel.Bag, arrives carousel.Seconds) {
	for load := range slices.Chunk(bags, 40) {
		cart := len(traffic.Carts)
		traffic.Carts = append(traffic.Carts, carousel.Cart{Arrives: arrives, Chute: cart % 2, FeedTime: 4})
		for _, bag := range load {
			bag.Cart = cart
			traffic.Bags = append(traffic.Bags, bag)
		}
		arrives += 90
	}
}

// queueAtDesks delays families by passport control, where a desk takes 45 seconds for each person.
func queueAtDesks(families []carousel.Family, people []int, desks int) {
	var queue []int
	for family := range families {
		if !usesSmartGate(family) {
			queue = append(queue, family)
		}
	}
	slices.SortStableFunc(queue, func(a, b int) int {
		return cmp.Compare(families[a].Arrives, families[b].Arrives)
	})

	freeAt := make([]carousel.Seconds, desks)
	for _, family := range queue {
		desk := slices.Index(freeAt, slices.Min(freeAt))
		freeAt[desk] = max(freeAt[desk], families[family].Arrives) + carousel.Seconds(45*people[family])
		families[family].Arrives = freeAt[desk]
	}
}
