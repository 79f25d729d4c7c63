package carousel

import "testing"

// The jammed plan, with a store that has room for all of flight 1's bags.
func withStore() (Carousel, Traffic) {
	carousel, traffic := jammed()
	carousel.Store = Store{Capacity: 20, Notice: 60, FetchTime: 30}
	return carousel, traffic
}

func TestAStoreOutOfRangeIsRefused(t *testing.T) {
	carousel, traffic := withStore()
	for want, store := range map[string]Store{
		"Capacity is -1, and must be from 0 to 100000":  {Capacity: -1, Notice: 60, FetchTime: 30},
		"FetchTime is 3601, and must be from 0 to 3600": {Capacity: 20, Notice: 60, FetchTime: 3601},
		"Notice is 3601, and must be from 0 to 3600":    {Capacity: 0, Notice: 3601, FetchTime: 30},
	} {
		carousel.Store = store
		expectRefusal(t, carousel, traffic, "Carousel.Store."+want)
	}
}
