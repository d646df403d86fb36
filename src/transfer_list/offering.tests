import ../samples { list_for, round_of }

test "new moves join a chain at the top, and it keeps its number" {
  var list = list_for(round_of("A B C D E F G", "A>B B>C D>E E>D F>B G>F"))
  expect numbered(list) == [[0, 1], [2, 3]]
  _ = list.withdraw(0)
  expect list.reoffer() and numbered(list) == [[5, 4, 1], [2, 3]]
}

test "a group's number is never used again, even for the same teacher" {
  var list = list_for(round_of("A B C D", "A>D B>D C>D D>ABC"))
  expect numbered(list) == [[0, 3]]
  _ = list.withdraw(0)
  expect list.reoffer() and numbered(list) == [[], [1, 3]]
  _ = list.withdraw(1)
  expect list.reoffer() and numbered(list) == [[], [], [2, 3]]
}

test "an offer that grants nothing leaves the list as it was" {
  var list = list_for(round_of("A B", "A>B B>A"))
  _ = list.withdraw(0)
  before = copy list
  expect not list.reoffer() and list == before
}

test "an offer keeps the moves that it clears out, with their groups and offers" {
  var list = list_for(round_of("A B C D", "A>D B>D C>D D>ABC"))
  for who in [0, 1] {
    _ = list.withdraw(who)
    expect list.reoffer()
  }

  kept = list.history.cleared.items()
  expect kept.map(each => each.position) == [0, 1]
  expect kept[0].moves == [Move { who: 0, post: 3, offer: 1 }, Move { who: 3, post: 0, offer: 1 }]
  expect kept[1].moves == [Move { who: 1, post: 3, offer: 2 }, Move { who: 3, post: 1, offer: 2 }]
}
