// Counts the seconds that two lists of spells have in common, without visiting each second.

import ./plan { Time }

// The seconds from `from` up to, but not including, `until`. There may be none.
pub data Spell { from: Time, until: Time }

pub spec fn cover(spells: [Spell], time: Int) -> Bool {
  any spell in spells { spell.from <= time < spell.until }
}

// The seconds that some spells cover, with running totals so that they're quick to count.
pub type Tally {
  pub readonly spells: List<Spell>,
  // How many seconds are covered before each spell.
  totals: List<Int>,
}
  claim are_in_order(@spells) and @totals.size == @spells.size
  claim every i, spell in @spells { @totals[i] == covered(@spells, spell.from) }

// The spells may overlap, and be in any order.
pub fn Tally.new(spells: [Spell]) -> Tally {
  claim every time: Int { cover(result.spells, time) == cover(spells, time) }

  apart = merged(spells)
  var totals = List<Int>(), total = 0
  for at, spell in apart {
    invariant totals.size == at and total == covered(apart, end_of(apart, at))
    invariant every i in 0..at { totals[i] == covered(apart, apart[i].from) }

    proof over_a_gap(apart, apart, end_of(apart, at), spell.from)
    proof over_a_spell(apart, apart, spell.from, spell.until)
    totals.push(total)
    total += spell.until - spell.from
  }

  Tally { spells: apart, totals }
}

// Returns how many of its seconds are in any of `others`, which may overlap and be in any order.
pub fn Tally.seconds_in(self, others: [Spell]) -> Int {
  claim every end: Int {
    if every other in others { other.until <= end } { result == in_both(@spells, others, end) }
  }

  apart = merged(others)
  var total = 0
  for at, spell in apart {
    invariant total == in_both(@spells, others, end_of(apart, at))

    proof over_a_gap(@spells, others, end_of(apart, at), spell.from)
    proof over_a_spell(@spells, others, spell.from, spell.until)
    total += @seconds_before(spell.until) - @seconds_before(spell.from)
  }

  prove every end: Int {
    if every other in others { other.until <= end } { total == in_both(@spells, others, end) }
  } by {
    over_a_gap(@spells, others, end_of(apart, apart.size), end)
  }

  total
}

fn Tally.seconds_before(self, time: Time) -> Int {
  claim result == covered(@spells, time)

  begun = @spells.partition_point(spell => spell.from <= time)
  if begun == 0 { return 0 }

  Spell { from, until } = @spells[begun - 1]
  proof over_a_spell(@spells, @spells, from, min(until, time))
  @totals[begun - 1] + min(until, time) - from
}

// Returns spells in order that cover the same seconds, each of them once.
fn merged(spells: [Spell]) -> List<Spell> {
  claim are_in_order(result)
  claim every time: Int { cover(result, time) == cover(spells, time) }

  ordered = spells.sorted_by(spell => spell.from)
  var apart = List<Spell>(), reached: Time = 0
  for at, spell in ordered {
    invariant are_in_order(apart) and every each in apart { each.until <= reached }
    invariant every time: Int { cover(apart, time) == cover(ordered[..at], time) }
    invariant at == ordered.size or every time in ordered[at].from..reached { cover(apart, time) }

    from = max(spell.from, reached)
    if from < spell.until {
      apart.push(Spell { from, until: spell.until })
      reached = spell.until
    }
  }

  apart
}

// None is empty, and each is over by the time that the next begins.
spec fn are_in_order(spells: [Spell]) -> Bool {
  every i in 0..spells.size {
    spells[i].from < spells[i].until and every j in 0..i { spells[j].until <= spells[i].from }
  }
}

// When the first `count` spells are over.
spec fn end_of(spells: [Spell], count: Int) -> Int { spells.get(count - 1)?.until else 0 }

// How many of the seconds before `end` are covered by both lists.
pub spec fn in_both(a: [Spell], b: [Spell], end: Int) -> Int {
  range_list(0, end).count(time => cover(a, time) and cover(b, time))
}

spec fn covered(spells: [Spell], end: Int) -> Int { in_both(spells, spells, end) }

proof fn over_a_gap(a: [Spell], b: [Spell], from: Int, until: Int) {
  decreases until - from
  claim if from <= until and every time in from..until { not cover(b, time) } {
    in_both(a, b, until) == in_both(a, b, from)
  }

  if from < until { over_a_gap(a, b, from, until - 1) }
}

proof fn over_a_spell(a: [Spell], b: [Spell], from: Int, until: Int) {
  decreases until - from
  require 0 <= from <= until and every time in from..until { cover(b, time) }
  claim in_both(a, b, until) - in_both(a, b, from) == covered(a, until) - covered(a, from)
  claim if a == b { covered(a, until) - covered(a, from) == until - from }

  if from < until { over_a_spell(a, b, from, until - 1) }
}
