// Simulates a baggage carousel for an airport's planner.
