// Offers the freed posts again, without disturbing a move that stands.
part of transfer_list

// The list may lack withdrawals, or have vacancies that nobody declared.
pub data IssuedEarlier {}

// It's the same list, in which every move that stood and everyone who withdrew is as before.
pub spec fn disturbs_nobody(was: TransferList, now: TransferList) -> Bool {
  now.comparison == was.comparison
    and now.withdrawn == was.withdrawn
    and every who in 0..was.standing.places.size {
      if not stays(was.standing, who) or was.withdrawn.has(who) {
        now.standing.places[who] == was.standing.places[who]
      }
    }
}

// Both methods ran on those who take part, and the moves of the one that grants more were added.
pub spec fn adds_winner(was: TransferList, now: TransferList, comparison: Comparison) -> Bool {
  is_round_after(comparison.swaps.round, was.standing, was.withdrawn)
    and now.standing.places == comparison.winning_list().places
}

// Adds the moves of the method that grants more. Returns false if neither grants any.
pub fn TransferList.reoffer(edit self) -> Bool {
  claim disturbs_nobody(old self, self)
  claim if fails or not result { self == old self }
  claim if succeeds and result { @offered == @standing and @cancelled_by.is_empty() }
  claim if old @history.predates_offers { fails IssuedEarlier }
  claim if succeeds {
    any offer.run_both_methods(_, _) returned comparison {
      adds_winner(old self, self, comparison)
        and result == (comparison.winning_list().granted() > 0)
    }
  }

  if @history.predates_offers { fail IssuedEarlier {} }

  comparison = offer.run_both_methods(@standing, @withdrawn)
  added = comparison.winning_list()
  if added.granted() == 0 { return false }

  var history = copy @history
  _ = @clear_groups(edit history, _ => true)
  spec before = @standing
  @standing.add_moves(added)

  // Those who have a move or have withdrawn had no wish in this round, so they're where they were.
  prove every who in 0..before.places.size {
    if not stays(before, who) or @withdrawn.has(who) { @standing.places[who] == before.places[who] }
  }

  proof nothing_is_cancelled(@standing, @withdrawn)
  history.offers.push(Offer {
    counts: comparison.counts(),
    total: @standing.granted(),
    moved: List.filled_by(added.places.size, who => Size(who)).filter(who => added.is_moved(who)),
  })

  @history = history
  @offered = @standing
  @cancelled_by = Map()
  @recent = :kept([])
  true
}
