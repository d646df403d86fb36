import ../samples { Picks, list_for, random_round, round_of }

test "a cancelled move is put down to the first withdrawal that it depended on" {
  var list = list_for(round_of("A B C D E", "A>B B>C C>D D>E"))
  expect list.withdraw(1) == [1, 0] and list.withdraw(0) == [] and list.withdraw(3) == [3, 2]
  expect list.withdrawn == [1, 0, 3]
  expect list.cancelled_by == Map.of_pairs([(0, 1), (1, 1), (2, 3), (3, 3)])
}

test "a withdrawal cancels a printed circle, or a chain down to its line" (
  seed: u64,
  picks: Picks,
) {
  var list = list_for(random_round(seed, 30, 8)), expected = Map<Size, Size>()
  issued = list.offered
  printed = groups.find_groups(issued.round.own_posts(), issued.places)
  for pick in picks {
    who = Int(pick) % issued.places.size
    _ = list.withdraw(who)
    for group in printed {
      line = group.teachers.find(who) else continue
      affected = if group.kind is :circle { group.teachers[..] } else { group.teachers[..line + 1] }
      for teacher in affected { _ = expected.get_or_insert(teacher, who) }
    }

    expect list.cancelled_by == expected
  }
}

test "a withdrawal cancels what depends on it, whichever offer made it" {
  var list = list_for(round_of("A B C D", "A>C B>C D>B"))
  expect list.withdraw(0) == [0] and list.reoffer() and list.standing.places == [0, 2, 1]
  expect list.cancelled_by.is_empty() and not list.reoffer()
  expect list.withdraw(1) == [1, 2] and list.standing.places == [0, 1, 3]
}
