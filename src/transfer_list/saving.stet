// The file that keeps a list. It has all that the list needs, so it doesn't change when the
// office's sheets do.
part of transfer_list

// earlier_versions.stet says which files leave out which fields.
data Saved {
  round: Round,
  swapped: List<Size>,
  circled: List<Size>,
  withdrawn: List<Size> = [],
  history: SavedHistory? = none,
  offered: List<Size>? = none,  // none until there's a later offer
  recent: List<Size>? = none,
}

data SavedHistory {
  offers: List<Offer> = [],
  group_ends: List<Size?> = [],
  cleared: List<CancelledRows>? = none,
}

Saved is Json { is_saved = true }

pub data Damaged { reason: Text }

spec fn saved_form(list: TransferList) -> Saved {
  Saved {
    round: list.comparison.swaps.round,
    swapped: list.comparison.swaps.places,
    circled: list.comparison.circles.places,
    withdrawn: list.withdrawn,
    history: if list.history.predates_offers {
      none
    } else {
      SavedHistory {
        offers: list.history.offers,
        group_ends: list.history.group_ends,
        cleared: if list.history.cleared is :kept(cleared) { cleared } else { none },
      }
    },
    offered: if list.history.has_later_offer() { list.offered.places } else { none },
    recent: if list.recent is :kept(recent) { recent } else { none },
  }
}

// A file with these contents holds this list.
pub spec fn is_file_of(contents: [u8], list: TransferList) -> Bool {
  is_utf8(json.unmarked(contents))
    and json.means_as_saved(json.unmarked(contents), saved_form(list))
}

pub fn TransferList.encode(self) -> Text {
  claim is_file_of(result, self)

  json.encode(Saved {
    round: @comparison.swaps.round,
    swapped: @comparison.swaps.places,
    circled: @comparison.circles.places,
    withdrawn: @withdrawn,
    history: history_to_save(@history),
    offered: if @history.has_later_offer() { @offered.places } else { none },
    recent: field_to_save(@recent),
  }) + "\n"
}

fn history_to_save(history: History) -> SavedHistory? {
  if history.predates_offers { return none }

  SavedHistory {
    offers: history.offers,
    group_ends: history.group_ends,
    cleared: field_to_save(history.cleared),
  }
}

fn field_to_save<T: Copy>(recorded: Recorded<T>) -> List<T>? {
  if recorded is :kept(items) { items } else { none }
}

pub fn TransferList.decode(contents: [u8]) -> TransferList {
  claim if succeeds { is_file_of(contents, result) }
  claim every list: TransferList {
    if is_file_of(contents, list) { succeeds and result == list }
  }

  from_saved(json.decode_saved<Saved>(contents) catch e { fail Damaged { reason: "{e}" } })
}

// The moves are checked again, since anyone may have edited the file.
fn from_saved(saved: Saved) -> TransferList {
  claim if succeeds { saved_form(result) == saved }
  claim every list: TransferList {
    if saved_form(list) == saved { succeeds }
  }

  comparison = Comparison.checked(saved.round, saved.swapped, saved.circled) catch _ {
    fail Damaged { reason: "its moves break a rule" }
  }

  history = read_history(saved.history)
  if history.has_later_offer() == (saved.offered is none) {
    fail Damaged { reason: "its offers don't match its moves" }
  }

  offered = match saved.offered {
    some(places) => Staffing.checked(saved.round, places)
      else fail Damaged { reason: "its moves break a rule" }
    none => comparison.winning_list()
  }

  var list = TransferList {
    comparison,
    history,
    offered,
    standing: offered,
    withdrawn: [],
    cancelled_by: Map(),
    recent: :kept([]),  // The file's own can only be put in once its withdrawals have been made.
  }

  // Those who withdrew before the latest offer have no move in it, so they cancel nothing here.
  for done, who in saved.withdrawn {
    invariant saved_form(list)
      == Saved { ..saved, withdrawn: saved.withdrawn[..done], recent: saved_form(list).recent }

    if who >= saved.round.teachers.size or list.withdrawn.has(who) {
      fail Damaged { reason: "it has a withdrawal from a move that isn't there" }
    }

    _ = list.withdraw(who)
  }

  if (saved.recent else []).any(who => not list.withdrawn.has(who)) {
    fail Damaged { reason: "it has a withdrawal from a move that isn't there" }
  }

  list.recent = read_field(saved.recent, list.history.has_later_offer())
  list
}

fn read_history(saved: SavedHistory?) -> History {
  SavedHistory { offers, group_ends, cleared } = saved else return History { predates_offers: true }
  History { offers, group_ends, cleared: read_field(cleared, not offers.is_empty()) }
}

fn read_field<T: Copy>(field: List<T>?, has_later_offer: Bool) -> Recorded<T> {
  match field {
    some(items) => :kept(items)
    none => if has_later_offer { :lacking } else { :not_yet }
  }
}

// A file opens whatever cleared rows it has, so they're checked just before they're restored.
fn TransferList.check_cleared(self, cleared: [CancelledRows]) {
  for rows in cleared {
    if rows.position >= @history.group_ends.size
        or rows.group.teachers.is_empty()
        or rows.moves.any(move => move.who >= @standing.places.size) {
      fail Damaged { reason: "it has a cancelled move that isn't there" }
    }
  }
}

// What's saved settles the rest of a list.
proof fn saved_form_is_enough(a: TransferList, b: TransferList) {
  about saved_form(a), saved_form(b)
  claim if saved_form(a) == saved_form(b) { a == b }
}

pub proof fn reads_back(list: TransferList) { claim TransferList.decode(list.encode()) == list }
