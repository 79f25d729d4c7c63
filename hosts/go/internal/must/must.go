// Package must makes the calls that a test expects to succeed. An error ends the test, so only the
// test's own goroutine may use it.
package must

import (
	"testing"

	"carousel"
)

// Simulate returns the report of a plan that has to be accepted.
func Simulate(t *testing.T, shape carousel.Carousel, traffic carousel.Traffic) carousel.Report {
	t.Helper()
	report, err := carousel.Simulate(shape, traffic)
	if err != nil {
		t.Fatal(err)
	}
	return report
}

// Compare returns the effects of a plan that has to be accepted.
func Compare(t *testing.T, shape carousel.Carousel, traffic carousel.Traffic) []carousel.Effect {
	t.Helper()
	effects, err := carousel.Compare(shape, traffic)
	if err != nil {
		t.Fatal(err)
	}
	return effects
}
