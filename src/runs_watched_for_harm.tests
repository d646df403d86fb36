// Watches drawn runs for the harm that restoring moves could do. It sees only which moves stand,
// and knows nothing of groups or of how moves are chosen.
import random { Rng }
import ./report
import ./samples { list_for, random_round }
import ./transfer_list { TransferList }

// A move that this withdrawal cancelled, and that hasn't stood since.
data Loss { who: Size, post: Size, cause: Size }

type Watched { list: TransferList, losses: List<Loss> = [] }

fn Watched.withdraw(edit self, who: Size) {
  @forget_past_losses()
  before = copy @list.standing.places
  for other in @list.withdraw(who) {
    @losses.push(Loss { who: other, post: before[other], cause: who })
  }
}

fn Watched.reoffer(edit self) {
  @forget_past_losses()
  _ = @list.reoffer()
}

fn Watched.is_due(self, loss: Loss) -> Bool {
  not @list.withdrawn.has(loss.cause) and not @list.withdrawn.has(loss.who)
}

// Only a reinstatement restores a move, so one that it couldn't make isn't owed again when some
// other command frees its post or its teacher.
fn Watched.forget_past_losses(edit self) {
  @losses = @losses.filter(loss => {
    not @is_due(loss) and @list.standing.places[loss.who] != loss.post
  })
}

fn Watched.reinstate(edit self, who: Size) {
  before = copy @list.standing
  _ = @list.reinstate(who)
  after = @list.standing
  for other, place in before.places {
    if before.is_moved(other) { expect after.places[other] == place }
  }

  left_out = @losses.filter(loss => {
    @is_due(loss) and not after.is_moved(loss.who) and not after.places.has(loss.post)
  })

  expect left_out == []
}

fn Watched.step(edit self, edit rng: Rng) {
  withdrawn = copy @list.withdrawn
  if rng.below(3) == 0 {
    @reoffer()
  } else if rng.below(12) < withdrawn.size {
    @reinstate(withdrawn[rng.below(withdrawn.size)])
  } else {
    @withdraw(rng.below(@list.standing.places.size))
  }
}

// Passes on the list after each step of many runs.
fn for_each_drawn_list(check: fn(Watched)) {
  for seed in 0..400 {
    round = random_round(u64(seed), 8 + seed % 16, 4 + seed % 8)
    var rng = random.new(u64(seed)), watched = Watched { list: list_for(round, :both) }
    for _ in 0..30 {
      watched.step(edit rng)
      check(watched)
    }
  }
}

test "withdrawals that are taken back, in any order, leave out no move to an empty post" {
  set_time_limit(120s)
  var rng = random.new(1)
  for_each_drawn_list(watched => {
    var undone = copy watched, order = copy watched.list.withdrawn
    rng.shuffle(edit order)
    for who in order { undone.reinstate(who) }
  })
}

test "whoever withdraws and is reinstated straight away, the list is as it was" {
  set_time_limit(120s)
  for_each_drawn_list(watched => {
    for who in 0..watched.list.standing.places.size {
      if watched.list.withdrawn.has(who) { continue }

      var undone = copy watched.list
      _ = undone.withdraw(who)
      _ = undone.reinstate(who)
      expect undone == watched.list
    }
  })
}

// Returns the last total that's printed, or else the count of the method that won at the issue.
fn last_count(lines: [Str]) -> Int? {
  if lines.last_where(line => line.contains(" granted")) is some(total) {
    return (try total.cut(':').1).words().first()?.to_int()
  }

  winner = if lines.has("The new list stands.") { "(new)" } else { "(old)" }
  row = try lines.first_where(line => line.contains(winner))
  (try row.cut(')').1).words().first()?.to_int()
}

test "the last count that's shown is the number of moves below it" {
  set_time_limit(120s)
  for_each_drawn_list(watched => {
    shown = report.list_text(watched.list)
    counts = shown.cut_text("\nGroup ").0.cut_text("\nNot granted").0
    expect last_count(counts.lines()) == shown.count(" -> ")
  })
}
