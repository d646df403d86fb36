// A withdrawal can cancel a whole group, so groups should be short. Posts with the same school and
// subject are equally good to a teacher, and the right choice among them can split a group in two.
import ./groups
import ./round { Job, Round }

spec fn has_job(round: Round, place: Int, job: Job) -> Bool {
  0 <= place < round.posts.size
    and round.posts[place].school == job.school
    and round.posts[place].subject == job.subject
}

// Everyone has the same school and subject in both.
spec fn has_same_jobs(round: Round, before: [Size], after: [Size]) -> Bool {
  after.size == before.size
    and every who in 0..before.size { is_equal_post(round, before[who], after[who]) }
}

spec fn is_equal_post(round: Round, a: Int, b: Int) -> Bool {
  a == b
    or (0 <= a < round.posts.size
      and 0 <= b < round.posts.size
      and round.posts[a].school == round.posts[b].school
      and round.posts[a].subject == round.posts[b].subject)
}

// The round treats the `freed` posts as vacant, but a move from an earlier offer leaves them.
pub fn shorten_groups(round: Round, take places: List<Size>, freed: [Size] = []) -> List<Size> {
  claim has_same_jobs(round, old places, result)

  use_idle_vacancies(round, freed, edit places)
  for group in groups.find_groups(round.own_posts(), places) {
    split_at_repeats(round, group.teachers, edit places)
  }

  places
}

// A teacher needn't wait for a colleague to leave if an equal post has been vacant all along.
fn use_idle_vacancies(round: Round, freed: [Size], edit places: List<Size>) {
  claim has_same_jobs(round, old places, places)

  held = Set.of(round.own_posts() + freed)
  filled = Set.of(places)
  var idle = Map<Job, List<Size>>()
  for place in 0..round.posts.size {
    if not held.has(place) and not filled.has(place) {
      idle.get_or_insert(round.job_of(place), []).push(place)
    }
  }

  for who, teacher in round.teachers {
    invariant every job, vacancies in idle {
      every vacancy in vacancies { has_job(round, vacancy, job) }
    }

    if places[who] == teacher.own_post or not held.has(places[who]) { continue }
    edit vacancies = idle.get(round.job_of(places[who])) else continue
    places[who] = vacancies.pop() else continue
  }
}

// If two teachers in a group are going to equal posts, they exchange them. That closes the part of
// the group between them into a circle of its own.
fn split_at_repeats(round: Round, group: [Size], edit places: List<Size>) {
  claim has_same_jobs(round, old places, places)

  var path = List<Size>(), going_to = Map<Job, Size>()
  for who in group {
    invariant every job, teacher in going_to {
      teacher < places.size and has_job(round, places[teacher], job)
    }

    job = round.job_of(places[who])
    earlier = going_to.get(job) else {
      going_to[job] = who
      path.push(who)
      continue
    }

    while path.last() is some(last) and last != earlier {
      _ = path.pop()
      _ = going_to.swap_remove(round.job_of(places[last]))
    }

    places.swap(earlier, who)
  }
}
