import ./samples { round_of }

fn compare(swapped: [Size], circled: [Size]) -> Comparison {
  Comparison.checked(round_of("A B C D", "A>BD B>C C>AB D>A"), swapped, circled)
}

test "the old list stands if it grants more" {
  comparison = compare([3, 2, 1, 0], [1, 2, 0, 3])
  expect comparison.winner() == :swaps and comparison.winning_list().places == [3, 2, 1, 0]
}

test "the new list stands if it grants more, or as many" {
  expect compare([3, 1, 2, 0], [1, 2, 0, 3]).winning_list().places == [1, 2, 0, 3]
  expect compare([3, 1, 2, 0], [0, 2, 1, 3]).winning_list().places == [0, 2, 1, 3]
}

test "an unsafe list is refused, even if it would lose" {
  expect compare([1, 0, 2, 3], [1, 2, 0, 3]) fails Unsafe { method: :swaps }
  expect compare([3, 2, 1, 0], [1, 1, 2, 3]) fails Unsafe { method: :circles }
}
