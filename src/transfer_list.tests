// What the tests of this module's parts share.
import ./samples { list_for }

// An earlier version saved this, when a subject could have two spellings.
const earlier_list: [u8] = embed "../test/data/earlier_list.json"

// Returns the teachers in the group that has each number, or nobody if it's gone.
fn numbered(list: TransferList) -> List<List<Size>> {
  list.numbered_groups().map(group => group?.teachers else [])
}

// Makes these withdrawals, and then an offer that grants a move.
fn offered_after(round: Round, withdrawn: [Size]) -> TransferList {
  var list = list_for(round)
  for who in withdrawn { _ = list.withdraw(who) }
  expect list.reoffer()
  list
}
