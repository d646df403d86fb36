// An issued list, and the file that keeps it. The file has all that the list needs, so it doesn't
// change when the office's sheets do.
import json { Json }
import ./comparison { Comparison }
import ./round { Round }
import ./staffing { Staffing }

pub type TransferList {
  pub readonly comparison: Comparison,
  pub readonly standing: Staffing,  // the winning list, less the moves that were cancelled
  withdrawn: List<Size>,  // in the order that they withdrew
  pub readonly cancelled_by: Map<Size, Size>,  // whose withdrawal cancelled each teacher's move
}

data Saved { round: Round, swapped: List<Size>, circled: List<Size>, withdrawn: List<Size> = [] }

Saved is Json { is_saved = true }

pub data Damaged { reason: Text }

pub fn TransferList.issue(take comparison: Comparison) -> TransferList {
  claim result.standing == (old comparison).winning_list()

  standing = comparison.winning_list()
  TransferList { comparison, standing, withdrawn: [], cancelled_by: Map() }
}

pub fn TransferList.issued(self) -> Staffing { @comparison.winning_list() }

// Returns the teachers whose moves were cancelled. If there are none, the list is unchanged.
pub fn TransferList.withdraw(edit self, who: Size) -> List<Size> {
  cancelled = @standing.withdraw(who)
  if not cancelled.is_empty() { @withdrawn.push(who) }
  for teacher in cancelled { @cancelled_by[teacher] = who }
  cancelled
}

pub fn TransferList.encode(self) -> Text {
  json.encode(Saved {
    round: @comparison.swaps.round,
    swapped: @comparison.swaps.places,
    circled: @comparison.circles.places,
    withdrawn: @withdrawn,
  }) + "\n"
}

// The moves are checked again, since anyone may have edited the file.
pub fn TransferList.decode(contents: [u8]) -> TransferList {
  saved = json.decode_saved<Saved>(contents) catch e { fail Damaged { reason: "{e}" } }
  comparison = Comparison.checked(saved.round, saved.swapped, saved.circled) catch _ {
    fail Damaged { reason: "its moves break a rule" }
  }

  var list = TransferList.issue(comparison)
  for who in saved.withdrawn {
    if who >= saved.round.teachers.size or list.withdraw(who).is_empty() {
      fail Damaged { reason: "it has a withdrawal from a move that isn't there" }
    }
  }

  list
}
