import ./comparison { Comparison }
import ./samples { random_round }
import ./search

const no_withdrawals = 1_000  // a gap that is larger than any round here

// Returns a list from which the teachers at every `gap`th position have withdrawn.
fn list_after_withdrawals(seed: u64, post_count: u8, gap: Size) -> TransferList {
  round = random_round(seed, post_count, 12)
  comparison = Comparison.checked(round, round.own_posts(), search.follow_wishes(round))
  var list = TransferList.issue(comparison)
  for who in 0..round.teachers.size {
    if who % gap == gap - 1 { _ = list.withdraw(who) }
  }

  list
}

// Returns the lines, without the spaces that line up their columns.
fn plain_lines(text: Str) -> List<Text> { text.lines().map(line => line.words().list().join(" ")) }

fn expected_line(list: TransferList, who: Size) -> Text {
  round = list.standing.round
  teacher = round.teachers[who]
  own = round.posts[teacher.own_post]
  post = round.posts[list.standing.places[who]]
  if teacher.wishes.find(post.school) is some(wish) {
    move = "{own.school} ({own.id}) -> {post.school} ({post.id})"
    return "{teacher.id} {teacher.name} {move} {post.subject} choice {wish + 1}"
  }

  staying = "{teacher.id} {teacher.name} stays at {own.school} ({own.id})"
  mark = if list.withdrawn.has(who) { " WITHDRAWN" } else { "" }
  cause = list.cancelled_by.get(who) else return "{staying}{mark}"
  "{staying} CANCELLED: {round.teachers[cause].id} withdrew{if cause == who { "" } else { mark }}"
}

test "each request has one line, which says what stands" (seed: u64, post_count: u8) {
  list = list_after_withdrawals(seed, post_count, each(7, no_withdrawals))
  lines = plain_lines(list_text(list))
  for who, teacher in list.standing.round.teachers {
    expected: List<Text> = if teacher.wishes.is_empty() { [] } else { [expected_line(list, who)] }
    expect lines.filter(line => line.starts_with("{teacher.id} ")) == expected
  }
}

test "the counts agree with the lines below them" (seed: u64, post_count: u8) {
  issued = plain_lines(list_text(list_after_withdrawals(seed, post_count, no_withdrawals)))
  granted = issued.count(line => line.contains(" -> "))
  first_choices = issued.count(line => line.ends_with(" choice 1"))
  expect issued.has("Circles and chains (new) {granted} {first_choices}")

  later = plain_lines(list_text(list_after_withdrawals(seed, post_count, 7)))
  standing = later.count(line => line.contains(" -> "))
  tally = "After withdrawals: {standing} granted, {granted - standing} cancelled."
  expect later.has(tally) == (standing < granted)
}
