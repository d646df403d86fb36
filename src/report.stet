// Everything that the commands print.
import unicode
import ./comparison { Counts, Method, Score }
import ./groups { Group }
import ./history { Offer, first_later_offer }
import ./staffing { Staffing }
import ./transfer_list { TransferList }

const withdrawn_mark = "WITHDRAWN"

pub fn counts_text(counts: Counts) -> Text {
  rows: List<List<Text>> = [
    ["Method", "Granted", "First choices"],
    method_row(:swaps, counts.swaps),
    method_row(:circles, counts.circles),
  ]

  verdict = match counts.winner {
    :swaps => "The old list stands, since it grants more requests."
    :circles => "The new list stands."
  }

  requests = counts.requests.with_noun("request", "requests")
  "{requests}\n{unicode.format_table(rows, [:left, :right, :right])}{verdict}\n"
}

fn method_row(method: Method, score: Score) -> List<Text> {
  [method.title, "{score.granted}", "{score.first_choices}"]
}

pub fn list_text(list: TransferList) -> Text {
  var text = counts_text(list.comparison.counts())
  for index, offer in list.history.offers { text.add("\n{offer_counts_text(index, offer)}") }
  granted = list.standing.granted()
  if not list.cancelled_by.is_empty() {
    text.add("After withdrawals: {tally(list)}.\n")
  } else if list.history.offers.last() is some(latest) and latest.total != granted {
    text.add("After reinstatements: {granted} granted.\n")
  }

  text.add(groups_text(list, _ => true))

  offered = list.offered
  withdrawn = Set.of(list.withdrawn)
  var refused = List<List<Text>>()
  for who, teacher in offered.round.teachers {
    if not teacher.wishes.is_empty() and not offered.is_moved(who) {
      var row = staying_row(offered, who)
      if withdrawn.has(who) { row.push(withdrawn_mark) }
      refused.push(row)
    }
  }

  if not refused.is_empty() {
    text.add("\nNot granted\n{unicode.format_table(refused, [])}")
  }

  text
}

pub const no_offer_text = "No more moves can be granted.\n"

pub fn latest_offer_text(list: TransferList) -> Text {
  offers = list.history.offers
  latest = offers.last() else panic("an offer was just made")
  moved = Set.of(latest.moved)
  gained = groups_text(list, group => group.teachers.any(who => moved.has(who)))
  offer_counts_text(offers.size - 1, latest) + gained
}

fn offer_counts_text(index: Int, offer: Offer) -> Text {
  "Offer {first_later_offer + index}: {counts_text(offer.counts)}In all: {offer.total} granted.\n"
}

fn groups_text(list: TransferList, is_shown: fn(Group) -> Bool) -> Text {
  offer_numbers = list.history.offer_numbers()
  withdrawn = Set.of(list.withdrawn)
  var text = ""
  for index, numbered in list.numbered_groups() {
    group = numbered else continue
    if not is_shown(group) { continue }

    text.add("\nGroup {index + 1}: {describe(group)}\n")
    rows = group.teachers.map(who => {
      if list.standing.is_moved(who) { return move_row(list.standing, who, offer_numbers.get(who)) }
      var row = cancelled_row(list, who)
      if withdrawn.has(who) and list.cancelled_by.get(who) != who { row.push(withdrawn_mark) }
      row
    })

    text.add(unicode.format_table(rows, []))
  }

  text
}

pub fn withdrawal_text(list: TransferList, who: Size, cancelled: [Size]) -> Text {
  if cancelled.is_empty() {
    row = unicode.format_table([staying_row(list.standing, who)], [])
    return "That teacher has no move to cancel.\n{row}They won't be offered a move.\n"
  }

  rows = unicode.format_table(cancelled.map(teacher => cancelled_row(list, teacher)), [])
  moves = cancelled.size.with_noun("move", "moves")
  "This cancels {moves}.\n{rows}After withdrawals: {tally(list)}.\n"
}

pub fn reinstatement_text(list: TransferList, who: Size, restored: [Size]) -> Text {
  teacher = list.standing.round.teachers[who]
  taken_back = safe_line("The withdrawal of {teacher.id} ({teacher.name}) is taken back.")
  "{taken_back}{restored_text(list, Set.of(restored))}In all: {list.standing.granted()} granted.\n"
}

// A table of one cell, so that a name's control characters are replaced just as they are in a row.
fn safe_line(text: Str) -> Text { unicode.format_table([[text]], []) }

fn restored_text(list: TransferList, restored: Set<Size>) -> Text {
  if restored.is_empty() { return "No move is restored.\n" }

  offer_numbers = list.history.offer_numbers()
  rows = list.numbered_groups()
    .flat_map(group => group?.teachers else [])
    .filter(who => restored.has(who))
    .map(who => move_row(list.standing, who, offer_numbers.get(who)))
  "This restores {restored.size.with_noun("move", "moves")}.\n{unicode.format_table(rows, [])}"
}

fn tally(list: TransferList) -> Text {
  "{list.standing.granted()} granted, {list.cancelled_by.size} cancelled"
}

fn describe(group: Group) -> Text {
  size = group.teachers.size
  match group.kind {
    :circle if size == 2 => "a swap"
    :circle => "a circle of {size}"
    :chain if size == 1 => "a move to a vacant post"
    :chain => "a chain of {size}, ending at a vacant post"
  }
}

// A row's first cell is empty, to indent it.
fn move_row(staffing: Staffing, who: Size, later_offer: Int?) -> List<Text> {
  teacher = staffing.round.teachers[who]
  place = staffing.places[who]
  choice = staffing.choice_granted(who) else panic("a teacher only moves to a requested school")
  from = post_text(staffing, teacher.own_post)
  to = post_text(staffing, place)
  subject = staffing.round.posts[place].subject
  var row: List<Text> = ["", teacher.id, teacher.name, from, "-> {to}", subject, "choice {choice}"]
  if later_offer is some(number) { row.push("offer {number}") }
  row
}

fn staying_row(staffing: Staffing, who: Size) -> List<Text> {
  teacher = staffing.round.teachers[who]
  ["", teacher.id, teacher.name, "stays at {post_text(staffing, teacher.own_post)}"]
}

fn cancelled_row(list: TransferList, who: Size) -> List<Text> {
  cause = list.cancelled_by.get(who) else panic("only a withdrawal cancels a move")
  var row = staying_row(list.standing, who)
  row.push("CANCELLED: {list.standing.round.teachers[cause].id} withdrew")
  row
}

fn post_text(staffing: Staffing, place: Size) -> Text {
  post = staffing.round.posts[place]
  "{post.school} ({post.id})"
}
