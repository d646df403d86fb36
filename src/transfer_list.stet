// An issued list, and the file that keeps it. The file has all that the list needs, so it doesn't
// change when the office's sheets do.
import json { Json }
import ./comparison { Comparison }
import ./round { Round }
import ./staffing { Staffing }

pub type TransferList { pub readonly comparison: Comparison }

data Saved { round: Round, swapped: List<Size>, circled: List<Size> }

Saved is Json { is_saved = true }

pub data Damaged { reason: Text }

pub fn TransferList.issue(take comparison: Comparison) -> TransferList {
  TransferList { comparison }
}

pub fn TransferList.issued(self) -> Staffing { @comparison.winning_list() }

pub fn TransferList.encode(self) -> Text {
  json.encode(Saved {
    round: @comparison.swaps.round,
    swapped: @comparison.swaps.places,
    circled: @comparison.circles.places,
  }) + "\n"
}

// The moves are checked again, since anyone may have edited the file.
pub fn TransferList.decode(contents: [u8]) -> TransferList {
  saved = json.decode_saved<Saved>(contents) catch e { fail Damaged { reason: "{e}" } }
  comparison = Comparison.checked(saved.round, saved.swapped, saved.circled) catch _ {
    fail Damaged { reason: "its moves break a rule" }
  }

  TransferList.issue(comparison)
}
