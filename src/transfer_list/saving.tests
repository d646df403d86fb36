import ../report
import ../samples { Picks, list_for, random_round, round_of }

test "a list reads back, and prints the same, after any withdrawals" (seed: u64, picks: Picks) {
  var list = list_for(random_round(seed, 30, 8))
  for pick in picks { _ = list.withdraw(Int(pick) % list.standing.places.size) }

  read_back = TransferList.decode(list.encode())
  expect read_back == list and report.list_text(read_back) == report.list_text(list)
}

test "a list reads back after any offers and withdrawals" (seed: u64, picks: Picks) {
  var list = list_for(random_round(seed, 30, 8))
  for pick in picks {
    _ = list.withdraw(Int(pick) % list.standing.places.size)
    if pick % 3 == 0 { _ = list.reoffer() }
    expect TransferList.decode(list.encode()) == list
  }
}

test "a later offer's moves are checked when they're read" {
  var list = list_for(round_of("A B C D", "A>C B>C D>B"))
  _ = list.withdraw(0)
  expect list.reoffer()
  (edited, reason) = each(
    (`,"offered":[2,2,1]`, "its moves break a rule"),
    (`,"offered":[3,2,1]`, "its moves break a rule"),
    (`,"offered":[0,2]`, "its moves break a rule"),
    ("", "its offers don't match its moves"),
  )

  expect TransferList.decode(list.encode().replace(`,"offered":[0,2,1]`, edited)) fails Damaged {
    reason,
  }
}

test "a list is refused if it has a recent withdrawal that wasn't made" {
  saved = offered_after(round_of("A B C", "A>C B>C"), [0]).encode()
  expect TransferList.decode(saved.replace(`"recent":[]`, `"recent":[1]`)) fails Damaged {
    reason: "it has a withdrawal from a move that isn't there",
  }
}

// Changes each digit of a file in turn, and returns the lists that aren't refused.
fn lists_with_a_digit_changed(saved: [u8]) -> List<TransferList> {
  var lists = List<TransferList>()
  for position, byte in saved {
    if not byte.is_digit() { continue }
    for digit in "012349".bytes {
      var contents = copy saved
      contents[position] = digit
      lists.push(TransferList.decode(contents) catch Damaged(_) { continue })
    }
  }

  lists
}

test "a list with any digit changed is refused or printed, and never crashes" {
  for list in lists_with_a_digit_changed(earlier_list) {
    expect report.list_text(list).starts_with("2 requests")
  }
}

test "a list with offers and any digit changed is refused or used, and never crashes" {
  var original = list_for(round_of("A B C D", "A>D B>D C>D D>ABC"))
  _ = original.withdraw(0)
  expect original.reoffer()
  _ = original.withdraw(1)
  var lists = lists_with_a_digit_changed(original.encode())
  for edit list in lists {
    expect report.list_text(list).starts_with("4 requests")
    if list.reoffer() {
      expect report.latest_offer_text(list).starts_with("Offer 3: ")
    }
  }
}

test "a list with cleared moves and any digit changed is refused or restored, and never crashes" {
  saved = offered_after(round_of("A B C D E", "A>B B>A C>E D>E"), [0, 2]).encode()
  var lists = lists_with_a_digit_changed(saved)
  for edit list in lists {
    who = list.withdrawn[0]
    restored = list.reinstate(who) catch Damaged(_) { continue }
    expect report.reinstatement_text(list, who, restored).count(" -> ") == restored.size
  }
}
