fn spells_of(pairs: [(u8, u8)]) -> List<Spell> {
  pairs.map(((from, until)) => Spell { from, until })
}

fn count_shared(ours: [(u8, u8)], theirs: [(u8, u8)]) -> Int {
  Tally(spells_of(ours)).seconds_in(spells_of(theirs))
}

expect count_shared([], [(0, 9)]) == 0 and count_shared([(0, 9)], []) == 0
expect count_shared([(0, 5)], [(5, 9)]) == 0
expect count_shared([(20, 30), (0, 10)], [(5, 25), (5, 25), (8, 9)]) == 10

test "each second that's in both lists is counted once" (
  ours: List<(u8, u8)>,
  theirs: List<(u8, u8)>,
) {
  var shared = 0
  for time in 0..256 {
    is_ours = ours.any(((from, until)) => from <= time < until)
    if is_ours and theirs.any(((from, until)) => from <= time < until) { shared += 1 }
  }

  expect count_shared(ours, theirs) == shared
}
