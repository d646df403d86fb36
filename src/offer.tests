import ./comparison { Unsafe }
import ./old_module { OldModule, Swap }
import ./samples { round_of }

// `standing` has the id of each teacher's post.
fn compare(posts: Str, teachers: Str, standing: Str, withdrawn: [Size] = []) -> Comparison {
  ids = posts.words().list()
  places: List<Size> = standing.words().map(id => ids.find(id) else panic("that post isn't listed"))
  staffing = Staffing.checked(round_of(posts, teachers), places) else panic("it's safe")
  run_both_methods(staffing, withdrawn)
}

fn offered(posts: Str, teachers: Str, standing: Str, withdrawn: [Size] = []) -> Text {
  winner = compare(posts, teachers, standing, withdrawn).winning_list()
  winner.places.map(place => winner.round.posts[place].id).join(" ")
}

test "a post that a standing move leaves is offered, and the one that it takes isn't" {
  expect offered("A B C D", "A>BC C>D B>", "A D B") == "C D B"
  expect offered("A C D", "A>D C>D", "A D") == "A D"
}

test "a standing move stays, though a school that its teacher prefers goes to a junior" {
  expect offered("A B C D", "A>CB D>C", "B D") == "B C"
}

test "a standing move keeps its very post, though its other subject would make room" {
  expect offered("A B C Ch", "A>C+ B>C", "C B") == "C B"
}

test "a teacher who withdrew takes no part, and keeps their post" {
  expect offered("A B C D", "A>D B>AD C>D", "A B C", withdrawn: [0]) == "A D C"
  expect compare("A B C D", "A>D B>AD C>", "A B C", withdrawn: [0]).swaps.round.request_count() == 1
}

test "a post that was vacant all along is taken before one that a standing move leaves" {
  expect offered(each("A B1 B2 C", "A B2 B1 C"), "B1>C A>B", "C A") == "C B2"
}

test "a standing move isn't exchanged to shorten a group" {
  expect offered("A1 A2 B1 B2", "A1>B B2>A A2>B", "B1 B2 A2") == "B1 A1 B2"
}

test "the old method's moves win if it grants more" {
  expect offered("A B C D E F", "E>F A>BD B>C C>AB D>A", "F A B C D") == "F D C B A"
}

test "a swap with a teacher who takes no part is refused" {
  OldModule.pair_ranked.answer_next([Swap { senior: 0, junior: 1 }])
  expect compare("A B", "A>B B>A", "A B", withdrawn: [1]) fails Unsafe { method: :swaps }
}
