import ./roster { Post }
import ./round { Member, Round }
import ./samples { list_for, plain_lines, random_round, round_of }

const no_withdrawals = 1_000  // a gap that is larger than any round here

// Returns a list from which the teachers at every `gap`th position have withdrawn.
fn list_after_withdrawals(seed: u64, post_count: u8, gap: Size) -> TransferList {
  round = random_round(seed, post_count, 12)
  var list = list_for(round)
  for who in 0..round.teachers.size {
    if who % gap == gap - 1 { _ = list.withdraw(who) }
  }

  list
}

fn expected_line(list: TransferList, who: Size) -> Text {
  round = list.standing.round
  teacher = round.teachers[who]
  own = round.posts[teacher.own_post]
  post = round.posts[list.standing.places[who]]
  if teacher.wishes.find(post.school) is some(wish) {
    move = "{own.school} ({own.id}) -> {post.school} ({post.id})"
    return "{teacher.id} {teacher.name} {move} {post.subject} choice {wish + 1}"
  }

  staying = "{teacher.id} {teacher.name} stays at {own.school} ({own.id})"
  mark = if list.withdrawn.has(who) { " WITHDRAWN" } else { "" }
  cause = list.cancelled_by.get(who) else return "{staying}{mark}"
  "{staying} CANCELLED: {round.teachers[cause].id} withdrew{if cause == who { "" } else { mark }}"
}

test "each request has one line, which says what stands" (seed: u64, post_count: u8) {
  list = list_after_withdrawals(seed, post_count, each(7, no_withdrawals))
  lines = plain_lines(list_text(list))
  for who, teacher in list.standing.round.teachers {
    expected: List<Text> = if teacher.wishes.is_empty() { [] } else { [expected_line(list, who)] }
    expect lines.filter(line => line.starts_with("{teacher.id} ")) == expected
  }
}

test "the counts agree with the lines below them" (seed: u64, post_count: u8) {
  issued = plain_lines(list_text(list_after_withdrawals(seed, post_count, no_withdrawals)))
  granted = issued.count(line => line.contains(" -> "))
  first_choices = issued.count(line => line.ends_with(" choice 1"))
  expect issued.has("Circles and chains (new) {granted} {first_choices}")

  later = plain_lines(list_text(list_after_withdrawals(seed, post_count, 7)))
  standing = later.count(line => line.contains(" -> "))
  tally = "After withdrawals: {standing} granted, {granted - standing} cancelled."
  expect later.has(tally) == (standing < granted)
}

// Returns all that each command prints, in a round whose every id and name has this in it.
fn printed_with(typed: Str) -> Text {
  plain = round_of("A B C D", "A>C B>C D>B")
  marked = Round {
    posts: plain.posts.map(post => Post {
      id: "{post.id}{typed}.",
      school: "{post.school}{typed}.",
      subject: "{post.subject}{typed}.",
    }),
    teachers: plain.teachers.map(teacher => Member {
      id: "{teacher.id}{typed}.",
      name: "{teacher.name}{typed}.",
      own_post: teacher.own_post,
      may_teach: teacher.may_teach.map(subject => "{subject}{typed}."),
      wishes: teacher.wishes.map(school => "{school}{typed}."),
    }),
  }

  var list = list_for(marked), printed = ""
  for who in [0, 2] {
    cancelled = list.withdraw(who)
    printed.add(withdrawal_text(list, who, cancelled) + list_text(list))
  }

  expect list.reoffer()
  printed.add(latest_offer_text(list))
  _ = list.withdraw(1)
  for who in [0, 1, 2] {
    restored = list.reinstate(who)
    printed.add(reinstatement_text(list, who, restored) + list_text(list))
  }

  printed
}

test "no id or name adds a line, or sends a control character to the terminal" (typed: Text) {
  lines = printed_with(typed + each("", "\n", "\u{1b}[2J", "\u{9b}", "\u{202e}")).split('\n').list()
  expect lines.size == printed_with("").split('\n').count()
  for line in lines { expect not line.char_list().any(c => c.is_unsafe_to_print()) }
}
