// Both methods' lists for one round, and which of them stands.
import ./round { Round }
import ./staffing { Staffing }

pub table Method | title: Str {
  swaps          | "Direct swaps (old)"
  circles        | "Circles and chains (new)"
}

pub type Comparison { pub readonly swaps: Staffing, pub readonly circles: Staffing }
  claim @swaps.round == @circles.round

// This method's list breaks a rule.
pub data Unsafe { method: Method }

pub fn Comparison.checked(round: Round, swapped: [Size], circled: [Size]) -> Comparison {
  claim if succeeds {
    result.swaps.round == round
      and result.swaps.places == swapped
      and result.circles.places == circled
  }

  Comparison {
    swaps: Staffing.checked(round, swapped) else fail Unsafe { method: :swaps },
    circles: Staffing.checked(round, circled) else fail Unsafe { method: :circles },
  }
}

pub fn Comparison.winner(self) -> Method {
  claim (result is :swaps) == (@swaps.granted() > @circles.granted())

  if @swaps.granted() > @circles.granted() { :swaps } else { :circles }
}

pub fn Comparison.winning_list(self) -> Staffing {
  claim result == if @swaps.granted() > @circles.granted() { @swaps } else { @circles }

  // No request is lost, on balance, to the choice of method.
  claim result.granted() >= @swaps.granted() and result.granted() >= @circles.granted()

  match @winner() {
    :swaps => @swaps
    :circles => @circles
  }
}
