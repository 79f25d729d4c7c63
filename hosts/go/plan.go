package carousel

// Seconds is a length of time, or a time since a start that the planner chooses. In a plan, an
// arrival has to be from 0 to 31 days, and a FeedTime, GrabTime, LiftTime, FloorTime, Notice or
// FetchTime from 0 to 3600.
type Seconds int64

// Centimeters is a length of up to 1 km, or a position along the belt in the direction it moves.
type Centimeters int64

// An Arc is a part of a loop. It may run on past the loop's end.
type Arc struct {
	Start, Length Centimeters
}

// A Carousel is the belt, its shape and its staff.
type Carousel struct {
	Length    Centimeters
	Speed     Centimeters   // a second, from 1 to 1000
	Chutes    []Centimeters // where bags are fed onto the belt
	Walls     []Arc         // the parts of the edge where nobody can stand
	Porters   []Porter
	FloorTime Seconds // how long a family takes to find its bag on the floor
	Store     Store
}

// A Store holds bags until their families are near. All the chutes and flights share it.
// A bag goes in if there's room when its turn comes on its cart, unless its family has been called.
type Store struct {
	Capacity  int     // in bags, from 0 to 100000
	Notice    Seconds // how long before a family arrives it's called
	FetchTime Seconds // from that call until its stored bags are due at their chutes
}

// A Porter lifts bags that have circled too long off the belt, and leaves them on the floor.
type Porter struct {
	Position Centimeters
	Laps     int     // how many a bag has to have made, from 1 to 1000
	LiftTime Seconds // from lifting one bag until they can lift another
}

// Traffic is all that comes to one carousel, from any number of flights.
type Traffic struct {
	Families []Family
	Carts    []Cart
	Bags     []Bag // those of a cart are unloaded in this order
}

// A Family is one or more people who come through passport control together.
// Families with the same Flight are on the same aircraft, so a daily service needs a new number
// for each day.
type Family struct {
	Flight        int         // any number that's unique to one landing
	Arrives       Seconds     // when they get to the carousel
	Width         Centimeters // how much of the edge they take up
	Reach         Centimeters // how far they reach beyond that to either side, up to 1000
	GrabTime      Seconds     // from grabbing one bag until they can grab another
	HasMissingBag bool        // they checked one that wasn't loaded, so wait for the flight's last
	Assisted      bool        // they keep their place at the edge, unless the run could then never end
}

// A Cart brings bags to a chute, where carts are unloaded one at a time.
type Cart struct {
	Arrives  Seconds
	Chute    int     // an index in Carousel.Chutes
	FeedTime Seconds // from one of its bags entering the belt or the store until the next is ready
}

// A Bag is one that was loaded.
type Bag struct {
	Family int         // an index in Traffic.Families
	Cart   int         // an index in Traffic.Carts
	Length Centimeters // including any room that the belt needs between bags
}
