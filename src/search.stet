// The new method. In order of seniority, each teacher gets the best school that they can have
// while every senior teacher keeps the school that they were given.
//
// Everyone has a post at every step. A teacher gets into a school by following wishes: the holder
// of a post there moves to a post that they'd accept, whose holder moves too, until somebody takes
// an empty one. That's a vacancy, or in a circle the post that the first teacher left.
//
// Two things keep each search from visiting the whole network. It works from both ends, until they
// meet. And when it fails, the side that ran out is fenced off as a region, which later searches
// neither enter nor leave.
import ./round { Job, Round }
import ./untangle

// What the search knows about one job.
type JobState {
  posts: List<Size> = [],
  applicants: List<Size> = [],  // the teachers who would accept it, or once would have

  // No arrangement that's still possible has a teacher in another region than they're in now.
  region: Size = open_region,
}

const open_region = 0  // the only one that can have vacancies

type Search {
  jobs: List<JobState>,       // The search names a job by its position here.
  job_of: List<Size>,         // each post's job
  options: List<List<Size>>,  // the jobs that each teacher would still accept
  places: List<Size>,         // each teacher's post so far
  holders: List<Size?>,       // each post's teacher so far
  last_region: Size = open_region,
}

type Departure { teacher: Size, job: Size }

// One teacher's search for one of their choices.
type Probe {
  home: Size,                      // the job that they're leaving
  ahead: Map<Size, Size> = Map(),  // for each job that they can reach, who would move into it
  // for each job that leads home, the move that makes room there
  behind: Map<Size, Departure> = Map(),
  new_ahead: Deque<Size> = Deque(),
  new_behind: Deque<Size> = Deque(),
}

// Returns each teacher's post. The `freed` posts are those that earlier offers' moves leave.
pub fn follow_wishes(round: Round, freed: [Size] = []) -> List<Size> {
  job_of = number_jobs(round)
  choices = list_choices(round, job_of)
  var search = Search {
    jobs: List.filled((job_of.max() else -1) + 1, JobState {}),
    job_of,
    options: choices.map(ranked => ranked.flat_map(jobs => copy jobs)),
    places: round.own_posts(),
    holders: List<Size?>.filled(round.posts.size, none),
  }

  for post, job in job_of { search.jobs[job].posts.push(post) }
  for who, teacher in round.teachers {
    search.holders[teacher.own_post] = who
    for job in search.options[who] { search.jobs[job].applicants.push(who) }
  }

  for who, ranked in choices { search.settle(who, ranked) }
  search.return_own_posts(round)
  untangle.shorten_groups(round, search.places, freed)
}

fn number_jobs(round: Round) -> List<Size> {
  var numbers = Map<Job, Size>()
  List.filled_by(round.posts.size, post => numbers.get_or_insert(round.job_of(post), numbers.size))
}

// For each teacher, the jobs that suit them at each school that they requested, best school first.
// The last choice is their own job.
fn list_choices(round: Round, job_of: [Size]) -> List<List<List<Size>>> {
  var jobs_at = Map<Text, Map<Text, Size>>()
  for position, post in round.posts {
    jobs_at.get_or_insert(post.school, Map()).put(post.subject, job_of[position])
  }

  round.teachers.map(teacher => {
    var ranked = List<List<Size>>()
    for school in teacher.wishes {
      jobs = jobs_at.get(school) else continue
      suitable = jobs.filter((subject, _) => teacher.may_teach.has(subject))
      ranked.push(suitable.values())
    }

    ranked.push([job_of[teacher.own_post]])
    ranked
  })
}

// Gives a teacher their best possible choice, and holds them to it from now on. They may still be
// moved between posts at that school, if it makes room for a junior.
fn Search.settle(edit self, who: Size, choices: [List<Size>]) {
  @holders[@places[who]] = none
  for jobs in choices {
    @options[who] = jobs
    var probe = Probe { home: @job_of[@places[who]] }
    meeting = @find_meeting(who, edit probe) else continue
    @shift(who, meeting, probe)
    return
  }

  panic("the post that a teacher just left is empty, and is among their choices")
}

// Returns a job that the teacher can reach, and that has an empty post or leads home. Both sides
// go breadth first, so as to disturb few teachers.
fn Search.find_meeting(edit self, who: Size, edit probe: Probe) -> Size? {
  probe.new_behind.push_back(probe.home)
  if @look_ahead(who, edit probe) is some(meeting) { return meeting }

  while probe.new_ahead.pop_front() is some(job) {
    for post in @jobs[job].posts {
      holder = @holders[post] else panic("a job with an empty post ends the search")
      if @look_ahead(holder, edit probe) is some(meeting) { return meeting }
    }

    if probe.new_behind.pop_front() is some(freed) {
      if @look_behind(freed, edit probe) is some(meeting) { return meeting }
    } else if @jobs[probe.home].region != open_region {
      // Nobody else can get into these jobs, so their teachers have to fill them.
      @fence_off(probe.behind.keys() + [probe.home])
      return none
    }
  }

  // These jobs are full of teachers who can't go anywhere else.
  @fence_off(probe.ahead.keys())
  none
}

// Adds the jobs that this teacher could move to.
fn Search.look_ahead(self, teacher: Size, edit probe: Probe) -> Size? {
  for job in @options[teacher] {
    if not @is_together(job, probe.home) or probe.ahead.has(job) { continue }
    probe.ahead[job] = teacher
    if probe.behind.has(job) or @empty_post(job) is not none { return job }
    probe.new_ahead.push_back(job)
  }

  none
}

// Adds the jobs from which somebody could move to this one.
fn Search.look_behind(self, freed: Size, edit probe: Probe) -> Size? {
  for teacher in @jobs[freed].applicants {
    job = @job_of[@places[teacher]]
    if not @options[teacher].has(freed) or not @is_together(job, probe.home) { continue }
    if job == probe.home or probe.behind.has(job) { continue }
    probe.behind[job] = Departure { teacher, job: freed }
    if probe.ahead.has(job) { return job }
    probe.new_behind.push_back(job)
  }

  none
}

fn Search.is_together(self, job: Size, other: Size) -> Bool {
  @jobs[job].region == @jobs[other].region
}

fn Search.empty_post(self, job: Size) -> Size? {
  try @jobs[job].posts.first_where(post => @holders[post] is none)
}

fn Search.fence_off(edit self, jobs: [Size]) {
  @last_region += 1
  for job in jobs { @jobs[job].region = @last_region }
}

// Moves each teacher on the path that was found, from its empty post back to `who`.
fn Search.shift(edit self, who: Size, meeting: Size, probe: Probe) {
  var onward = List<Size>(), job = meeting
  while @empty_post(job) is none {
    move = probe.behind.get(job) else panic("a full job on the path leads home")
    onward.push(move.teacher)
    job = move.job
  }

  var post = @empty_post(job) else panic("the loop ended at an empty post")
  for teacher in reverse onward { post = @move_into(post, teacher) }
  loop {
    teacher = probe.ahead.get(@job_of[post]) else panic("the search reached each job on the path")
    post = @move_into(post, teacher)
    if teacher == who { return }
  }
}

// Returns the post that the teacher leaves.
fn Search.move_into(edit self, post: Size, teacher: Size) -> Size {
  @holders[post] = teacher
  replace(edit @places[teacher], post)
}

// The search treats a job's posts alike, but a teacher who stays has to have their own.
fn Search.return_own_posts(edit self, round: Round) {
  for who, teacher in round.teachers {
    if @job_of[@places[who]] != @job_of[teacher.own_post] { continue }
    colleague = @holders[teacher.own_post]
    @holders[@places[who]] = colleague
    if colleague is some(other) { @places[other] = @places[who] }
    _ = @move_into(teacher.own_post, who)
  }
}
