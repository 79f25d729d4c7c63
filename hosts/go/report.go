package carousel

// A Report is all that happened in a run.
type Report struct {
	Flights    []Summary // in the order that their first families are listed
	Timeline   []Sample  // one for each minute from time 0
	Trips      []Trip    // one for each of Traffic.Bags
	Departures []Seconds // when each of Traffic.Families left
	Stands     []Stand   // in the order that they began
	Ended      Seconds   // when the last family left
	StorePeak  int       // the most bags that took up room in the store in any one second
}

// A Summary is how one flight fared.
type Summary struct {
	Flight   int
	Families int
	Waits    Waits
	Bags     int
	Stored   int     // bags that went into the store
	Lifted   int     // bags that a porter lifted off
	Blocked  Seconds // how long it had a bag waiting at a blocked chute, added up over the chutes
	Behind   Seconds // the part of Blocked in which the stuck bag was another flight's
}

// Waits describes how long families took from getting to the carousel to leaving.
type Waits struct {
	Mean, Median, P95, Longest Seconds
}

// An Effect is what it costs one flight to share the belt.
type Effect struct {
	Alone, Shared Summary
	Extra         Extra
}

// Extra is the shared run's figures less those of the flight alone. They can be negative.
type Extra struct {
	MeanWait, LongestWait, Blocked Seconds
}

// A Sample is the hall at one time. The first five counts add up to all the bags.
type Sample struct {
	Time                                         Seconds
	OnCarts, InStore, OnBelt, OnFloor, Collected int
	Unclaimed                                    int // bags on the belt whose families haven't arrived
	BlockedChutes                                int
	Waiting                                      int // families in the hall
	WaitingForFeed                               int // those with a bag that has yet to enter the belt
}

// A Trip is a bag's way from its cart to its family.
type Trip struct {
	Stored  *Seconds // when it went into the store, or nil if it didn't
	Offered Seconds  // when it was first offered to the belt
	Entry   Entry
	Lift    *Lift // nil unless a porter took it off the belt
	Pickup  Pickup
}

// An Entry is when a bag entered the belt, and where on the belt it lay. At time t its leading end
// is at the position Speed*t - Spot.Start, modulo the carousel's length.
type Entry struct {
	Time Seconds
	Spot Arc
}

// A Lift is when a bag was moved to the floor, and by which of Carousel.Porters.
type Lift struct {
	Time   Seconds
	Porter int
}

// A Pickup is when a bag was taken from the belt or the floor, and by which of Traffic.Families.
type Pickup struct {
	Time   Seconds
	Family int
}

// A Stand is a spell that a family spent at the edge. One that stepped back may have several.
type Stand struct {
	Family      int
	Place       Arc
	From, Until Seconds
}
