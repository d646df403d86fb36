// The file that keeps a list. It has all that the list needs, so it doesn't change when the
// office's sheets do.
part of transfer_list

data Saved {
  round: Round,
  swapped: List<Size>,
  circled: List<Size>,
  withdrawn: List<Size> = [],
  history: History? = none,
  offered: List<Size>? = none,  // none until there's a later offer
  recent: List<Size>? = none,
}

Saved is Json { is_saved = true }

pub data Damaged { reason: Text }

spec fn saved_form(list: TransferList) -> Saved {
  Saved {
    round: list.comparison.swaps.round,
    swapped: list.comparison.swaps.places,
    circled: list.comparison.circles.places,
    withdrawn: list.withdrawn,
    history: list.history,
    offered: if has_later_offer(list.history) { list.offered.places } else { none },
    recent: list.recent,
  }
}

// A file with these contents holds this list.
pub spec fn is_file_of(contents: [u8], list: TransferList) -> Bool {
  is_utf8(json.unmarked(contents))
    and json.means_as_saved(json.unmarked(contents), saved_form(list))
}

pub fn TransferList.encode(self) -> Text {
  claim is_file_of(result, self)

  json.encode(Saved {
    round: @comparison.swaps.round,
    swapped: @comparison.swaps.places,
    circled: @comparison.circles.places,
    withdrawn: @withdrawn,
    history: @history,
    offered: if has_later_offer(@history) { @offered.places } else { none },
    recent: @recent,
  }) + "\n"
}

pub fn TransferList.decode(contents: [u8]) -> TransferList {
  claim if succeeds { is_file_of(contents, result) }
  claim every list: TransferList {
    if is_file_of(contents, list) { succeeds and result == list }
  }

  restore(json.decode_saved<Saved>(contents) catch e { fail Damaged { reason: "{e}" } })
}

// The moves are checked again, since anyone may have edited the file.
fn restore(saved: Saved) -> TransferList {
  claim if succeeds { saved_form(result) == saved }
  claim every list: TransferList {
    if saved_form(list) == saved { succeeds }
  }

  comparison = Comparison.checked(saved.round, saved.swapped, saved.circled) catch _ {
    fail Damaged { reason: "its moves break a rule" }
  }

  if has_later_offer(saved.history) == (saved.offered is none) {
    fail Damaged { reason: "its offers don't match its moves" }
  }

  offered = match saved.offered {
    some(places) => Staffing.checked(saved.round, places)
      else fail Damaged { reason: "its moves break a rule" }
    none => comparison.winning_list()
  }

  var list = TransferList {
    comparison,
    history: saved.history,
    offered,
    standing: offered,
    withdrawn: [],
    cancelled_by: Map(),
    recent: none,
  }

  // Those who withdrew before the latest offer have no move in it, so they cancel nothing here.
  for done, who in saved.withdrawn {
    invariant saved_form(list)
      == Saved { ..saved, withdrawn: saved.withdrawn[..done], recent: list.recent }

    if who >= saved.round.teachers.size or list.withdrawn.has(who) {
      fail Damaged { reason: "it has a withdrawal from a move that isn't there" }
    }

    _ = list.withdraw(who)
  }

  if (saved.recent else []).any(who => not list.withdrawn.has(who)) {
    fail Damaged { reason: "it has a withdrawal from a move that isn't there" }
  }

  list.recent = saved.recent
  list
}

// What's saved settles the rest of a list.
proof fn saved_form_is_enough(a: TransferList, b: TransferList) {
  about saved_form(a), saved_form(b)
  claim if saved_form(a) == saved_form(b) { a == b }
}

pub proof fn reads_back(list: TransferList) { claim TransferList.decode(list.encode()) == list }
