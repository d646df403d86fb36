// Both methods' lists for one round, and which of them stands.
import ./round { Round }
import ./staffing { Staffing }

pub table Method | title: Str {
  swaps          | "Direct swaps (old)"
  circles        | "Circles and chains (new)"
}

pub type Comparison { pub readonly swaps: Staffing, pub readonly circles: Staffing }
  claim @swaps.round == @circles.round

pub data Score { granted: Int, first_choices: Int }

// What's printed of a comparison.
pub data Counts { requests: Int, swaps: Score, circles: Score, winner: Method }

// This method's list breaks a rule.
pub data Unsafe { method: Method }

pub fn Comparison.checked(round: Round, swapped: [Size], circled: [Size]) -> Comparison {
  claim if succeeds {
    result.swaps.round == round
      and result.swaps.places == swapped
      and result.circles.places == circled
  }

  Comparison {
    swaps: Staffing.checked(round, swapped) else fail Unsafe { method: :swaps },
    circles: Staffing.checked(round, circled) else fail Unsafe { method: :circles },
  }
}

pub fn Comparison.winner(self) -> Method {
  claim (result is :swaps) == (@swaps.granted() > @circles.granted())

  if @swaps.granted() > @circles.granted() { :swaps } else { :circles }
}

pub fn Comparison.winning_list(self) -> Staffing {
  claim result == if @swaps.granted() > @circles.granted() { @swaps } else { @circles }

  // No request is lost, on balance, to the choice of method.
  claim result.granted() >= @swaps.granted() and result.granted() >= @circles.granted()

  match @winner() {
    :swaps => @swaps
    :circles => @circles
  }
}

pub fn Comparison.counts(self) -> Counts {
  Counts {
    requests: @swaps.round.request_count(),
    swaps: score(@swaps),
    circles: score(@circles),
    winner: @winner(),
  }
}

fn score(staffing: Staffing) -> Score {
  var first_choices = 0
  for who in 0..staffing.places.size {
    if staffing.choice_granted(who) == 1 { first_choices += 1 }
  }

  Score { granted: staffing.granted(), first_choices }
}
