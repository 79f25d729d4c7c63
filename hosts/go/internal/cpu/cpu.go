// Package cpu lets tests compare how much work calls do.
package cpu

import (
	"syscall"
	"time"
)

// Time returns the processor time that this process uses during work. Unlike the time on a clock,
// it hardly depends on what else the machine is doing.
func Time(work func()) time.Duration {
	before := used()
	work()
	return used() - before
}

func used() time.Duration {
	var usage syscall.Rusage
	if err := syscall.Getrusage(syscall.RUSAGE_SELF, &usage); err != nil {
		panic(err)
	}
	return time.Duration(usage.Utime.Nano() + usage.Stime.Nano())
}
