// Compares runs of offers, withdrawals and reinstatements with a model of an office that keeps its
// list on paper.
import random
import ./comparison { Comparison }
import ./history { Offer }
import ./report
import ./round { Member, Round }
import ./samples { list_for, plain_lines, random_round }
import ./search
import ./transfer_list { TransferList }

data Row { who: Size, post: Size, offer: Int, cause: Size? = none }

// A row that was cleared out of a group, and the teachers that its move depended on.
data Slip { index: Size, row: Row, needs: List<Size> }

type Office {
  round: Round,
  groups: List<List<Row>> = [],  // by number, and empty once they're gone
  withdrawn: List<Size> = [],
  drawer: List<List<Slip>> = [],  // a bundle for each time that a group was cleared
  recent: List<Size> = [],        // who has withdrawn since the drawer was last opened
  offer_count: Int = 0,
  total: Int = 0,     // how many moves stood just after the latest offer
  counts: Text = "",  // as they were printed
}

fn Office.rows(self) -> List<Row> { @groups.flat_map(rows => copy rows) }

fn Office.standing(self) -> List<Row> { @rows().filter(row => row.cause is none) }

fn Office.own_post(self, who: Size) -> Size { @round.teachers[who].own_post }

fn Office.places(self) -> List<Size> {
  var places = @round.own_posts()
  for row in @standing() { places[row.who] = row.post }
  places
}

// A move is cancelled if its teacher withdrew, or if its post's holder is staying.
fn Office.withdraw(edit self, who: Size) {
  if not @withdrawn.has(who) {
    @withdrawn.push(who)
    @recent.push(who)
  }

  for _ in 0..@standing().size {
    places = @places()
    for edit rows in @groups {
      for edit row in rows {
        is_blocked = places.count(place => place == row.post) > 1
        if row.cause is none and (row.who == who or is_blocked) { row.cause = who }
      }
    }
  }
}

fn Office.is_circle(self, rows: [Row]) -> Bool {
  rows[rows.size - 1].post == @own_post(rows[0].who)
}

// Returns a slip for each of a group's cancelled rows.
fn Office.slips(self, index: Size) -> List<Slip> {
  rows = @groups[index]
  slips = List.filled_by(rows.size, at => Slip {
    index,
    row: Row { ..rows[at], cause: none },
    needs: rows[if @is_circle(rows) { 0 } else { at }..].map(row => row.who),
  })

  slips.first_items(rows.count(row => row.cause is not none))
}

fn Office.clear(edit self, index: Size) {
  @drawer.push(@slips(index))
  @groups[index].retain(row => row.cause is none)
}

// Every cancelled move: those that have a row, and then the latest in the drawer.
fn Office.cancelled(self) -> List<Slip> {
  (@drawer + List.filled_by(@groups.size, index => @slips(index))).reversed().join([])
}

// The moves that needed one of these teachers, and those to posts that such moves would free.
fn Office.waiting_for(self, teachers: [Size]) -> List<Slip> {
  places = @places()
  cancelled = @cancelled()
  idle = cancelled.filter(slip => places[slip.row.who] == @own_post(slip.row.who))
  var waiting = cancelled.filter(slip => slip.needs.any(who => teachers.has(who)))
  while idle.first_where(
    slip => not waiting.has(slip) and waiting.any(ahead => {
      idle.has(ahead) and slip.row.post == @own_post(ahead.row.who)
    })
  ) is some(follower) {
    waiting.push(follower)
  }

  waiting
}

fn Office.reinstate(edit self, who: Size) {
  cancelled = @cancelled()
  waiting = @waiting_for([who])
  for edit rows in @groups {
    for edit row in rows { row.cause = none }
  }

  @withdrawn.retain(other => other != who)
  for other in copy @withdrawn { @withdraw(other) }
  if @recent.has(who) {
    @recent.retain(other => other != who)
    return
  }

  free = cancelled.filter(slip => not slip.needs.any(other => @withdrawn.has(other)))
  others = cancelled.filter(slip => waiting.has(slip) and not @withdrawn.has(slip.row.who))
  chosen = @choose(free + others)
  @restore(chosen)

  kept = @waiting_for(@withdrawn).filter(slip => not chosen.any(made => made.row == slip.row))
  for edit slips in @drawer { slips.retain(slip => kept.has(slip)) }
  @recent = []
}

// Follows the first slip to its post's holder, and so on by each holder's first slip. If that leads
// to an empty post or around a circle, those moves are made. If not, the last slip is no use.
fn Office.choose(self, take slips: List<Slip>) -> List<Slip> {
  var places = @places(), chosen = List<Slip>()
  loop {
    slips.retain(slip => places[slip.row.who] == @own_post(slip.row.who))
    var line: List<Slip> = [slips.first() else return chosen]
    while places.find(line[line.size - 1].row.post) is some(holder) {
      if line.find_where(slip => slip.row.who == holder) is some(start) {
        line.remove_range(0, start)
        break
      }

      line.push(slips.first_where(slip => slip.row.who == holder) else {
        slips.retain(slip => slip != line[line.size - 1])
        line.clear()
        break
      })
    }

    for slip in line { places[slip.row.who] = slip.row.post }
    chosen.extend(line)
  }
}

// Writes these slips' rows back into the groups.
fn Office.restore(edit self, slips: [Slip]) {
  var rows = slips.map(slip => slip.row).sorted_by(row => row.who)
  for index in 0..@groups.size {
    if @groups[index].any(was => rows.any(row => row.who == was.who or row.post == was.post)) {
      @clear(index)
    }
  }

  for index in 0..@groups.size { @groups[index] = @with_followers(@groups[index], edit rows) }
  while not rows.is_empty() {
    group = @next_group(edit rows)
    last = slips.first_where(slip => slip.row.who == group[group.size - 1].who)
      else panic("each row is from a slip")
    if @groups[last.index].is_empty() { @groups[last.index] = group } else { @groups.push(group) }
  }
}

// Edits the sheets by hand, down to those who take part and the posts on offer. Returns those
// teachers, and both methods' lists for them.
fn Office.second_list(self) -> (List<Size>, Comparison) {
  places = @places()
  takers = List.filled_by(places.size, who => Size(who)).filter(who => {
    has_wish = not @round.teachers[who].wishes.is_empty()
    has_wish and places[who] == @own_post(who) and not @withdrawn.has(who)
  })

  posts = takers.map(who => @own_post(who))
    + List.filled_by(@round.posts.size, post => Size(post)).filter(post => not places.has(post))
  round = Round {
    posts: posts.map(post => @round.posts[post]),
    teachers: List.filled_by(takers.size, at => Member {
      ..@round.teachers[takers[at]],
      own_post: at,
    }),
  }

  (takers, Comparison.checked(round, round.swap_again(), search.follow_wishes(round)))
}

// Writes in an offer's moves, given everyone's post after it.
fn Office.add_moves(edit self, after: [Size]) {
  before = @places()
  @offer_count += 1
  @recent = []
  var new = List.filled_by(after.size, who => Row { who, post: after[who], offer: @offer_count })
  new.retain(row => row.post != before[row.who])

  for index in 0..@groups.size {
    @clear(index)
    @groups[index] = @with_followers(@groups[index], edit new)
  }

  while not new.is_empty() { @groups.push(@next_group(edit new)) }
  @total = @standing().size
}

// Takes out the first row, and those that have to move with it.
fn Office.next_group(self, edit new: List<Row>) -> List<Row> {
  var rows: List<Row> = [new.remove(0)]
  while new.find_where(row => @own_post(row.who) == rows[rows.size - 1].post) is some(next) {
    rows.push(new.remove(next))
  }

  @with_followers(rows, edit new)
}

fn Office.with_followers(self, take rows: List<Row>, edit new: List<Row>) -> List<Row> {
  if rows.is_empty() { return rows }
  while new.find_where(row => row.post == @own_post(rows[0].who)) is some(follower) {
    rows.insert(0, new.remove(follower))
  }

  rows
}

fn Office.post_text(self, post: Size) -> Text {
  "{@round.posts[post].school} ({@round.posts[post].id})"
}

fn Office.staying_line(self, who: Size, cause: Size?) -> Text {
  teacher = @round.teachers[who]
  var line = "{teacher.id} {teacher.name} stays at {@post_text(teacher.own_post)}"
  if cause is some(other) { line.add(" CANCELLED: {@round.teachers[other].id} withdrew") }
  if @withdrawn.has(who) and cause != who { line.add(" WITHDRAWN") }
  line + "\n"
}

fn Office.line(self, row: Row) -> Text {
  if row.cause is not none { return @staying_line(row.who, row.cause) }
  teacher = @round.teachers[row.who]
  post = @round.posts[row.post]
  wish = teacher.wishes.find(post.school) else panic("nobody asked for this move")
  move = "{@post_text(teacher.own_post)} -> {@post_text(row.post)} {post.subject} choice {wish + 1}"
  "{teacher.id} {teacher.name} {move}{if row.offer > 1 { " offer {row.offer}" } else { "" }}\n"
}

// Returns the groups that have a row from this offer or a later one.
fn Office.groups_text(self, since: Int) -> Text {
  var text = ""
  for index, rows in @groups {
    if not rows.any(row => row.offer >= since) { continue }
    heading = match (@is_circle(rows), rows.size) {
      (true, 2) => "a swap"
      (true, size) => "a circle of {size}"
      (false, 1) => "a move to a vacant post"
      (false, size) => "a chain of {size}, ending at a vacant post"
    }

    text.add("\nGroup {index + 1}: {heading}\n{rows.map(row => @line(row)).join("")}")
  }

  text
}

fn Office.shown(self) -> Text {
  var text = copy @counts, refused = ""
  granted = @standing().size
  cancelled = @rows().size - granted
  if cancelled > 0 {
    text.add("After withdrawals: {granted} granted, {cancelled} cancelled.\n")
  } else if granted != @total {
    text.add("After reinstatements: {granted} granted.\n")
  }

  for who, teacher in @round.teachers {
    if not teacher.wishes.is_empty() and not @rows().any(row => row.who == who) {
      refused.add(@staying_line(who, none))
    }
  }

  text + @groups_text(1) + if refused.is_empty() { "" } else { "\nNot granted\n{refused}" }
}

fn expect_offer(edit list: TransferList, edit office: Office) {
  (takers, second) = office.second_list()
  winner = second.winning_list()
  expect list.reoffer() == (winner.granted() > 0)
  if winner.granted() == 0 { return }

  // Those who take part get the second list's schools, and everyone else keeps their very post.
  posts = office.round.posts
  before = office.places()
  after = list.standing.places
  for who, place in after {
    match takers.find(who) {
      some(at) => expect posts[place].school == winner.round.posts[winner.places[at]].school
      none => expect place == before[who]
    }
  }

  office.add_moves(after)
  if second.winner() is :circles { expect_short_groups(office) }

  total = "In all: {office.standing().size} granted.\n"
  counts = "Offer {office.offer_count}: {report.counts_text(second.counts())}{total}"
  office.counts.add("\n{counts}")
  expect plain_lines(report.latest_offer_text(list))
    == plain_lines(counts + office.groups_text(office.offer_count))
}

fn Office.job(self, post: Size) -> Text {
  "{@round.posts[post].school} {@round.posts[post].subject}"
}

fn expect_short_groups(office: Office) {
  held = office.round.own_posts()
  filled = office.places()
  idle = List
    .filled_by(office.round.posts.size, post => Size(post))
    .filter(post => not held.has(post) and not filled.has(post))
    .map(post => office.job(post))
  for rows in office.groups {
    new = rows.filter(row => row.offer == office.offer_count)
    expect Set.of(new.map(row => office.job(row.post))).size == new.size
    expect not new.any(row => held.has(row.post) and idle.has(office.job(row.post)))
  }
}

fn expect_reinstatement(edit list: TransferList, edit office: Office, who: Size) {
  before = office.standing()
  office.reinstate(who)
  after = office.standing()
  expect before.all(row => after.has(row))

  teacher = office.round.teachers[who]
  rows = after.filter(row => not before.has(row)).map(row => office.line(row))
  moves = match rows.size {
    0 => "No move is restored."
    1 => "This restores 1 move."
    size => "This restores {size} moves."
  }

  restored = list.reinstate(who)
  expect plain_lines(report.reinstatement_text(list, who, restored)) == plain_lines(
    "The withdrawal of {teacher.id} ({teacher.name}) is taken back.\n{moves}\n{rows.join("")}"
      + "In all: {after.size} granted.\n"
  )
}

// Returns the list that's left after these many steps, each an offer or a withdrawal. If clerks
// make mistakes, a step may be a reinstatement too.
fn expect_model(
  seed: u64,
  post_count: Size,
  school_count: Size,
  step_count: Size = 16,
  has_mistakes: Bool = false,
) -> TransferList {
  var rng = random.new(seed)
  round = random_round(seed, post_count, school_count)

  // A list of swaps leaves more for later offers to do.
  var list = list_for(round, if rng.below(3) == 0 { :only_old } else { :both })
  var office = Office { round, counts: report.counts_text(list.comparison.counts()) }
  office.add_moves(list.standing.places)

  for _ in 0..step_count {
    if round.teachers.is_empty() or rng.below(3) == 0 {
      expect_offer(edit list, edit office)
    } else if has_mistakes and rng.below(6) < office.withdrawn.size {
      who = office.withdrawn[rng.below(office.withdrawn.size)]
      expect_reinstatement(edit list, edit office, who)
    } else {
      who = rng.below(round.teachers.size)
      _ = list.withdraw(who)
      office.withdraw(who)
    }

    list = TransferList.decode(list.encode())
    expect list.standing.places == office.places() and list.withdrawn == office.withdrawn
    expect plain_lines(report.list_text(list)) == plain_lines(office.shown())
  }

  list
}

test "runs of offers and withdrawals match the model" {
  var offers = List<Offer>()
  for seed in 0..300 {
    list = expect_model(u64(seed), seed % 60, 3 + seed % 7)
    expect not list.history.predates_offers
    offers.extend(list.history.offers)
  }

  // The runs are busy enough to show something.
  expect offers.size > 300 and offers.any(offer => offer.counts.winner is :swaps)
}

test "runs with reinstatements match the model" {
  set_time_limit(120s)
  for seed in 0..300 {
    _ = expect_model(u64(seed), 4 + seed % 20, 3 + seed % 5, step_count: 60, has_mistakes: true)
  }
}
