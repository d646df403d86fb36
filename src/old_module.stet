// The way in to legacy/teacher_swaps.py. old_module.py answers the port. Teachers are named by
// their positions in the list that's passed.
import glue
import ./roster { Post, Teacher }
import ./round { Round }

pub data Swap { senior: Size, junior: Size }

pub port OldModule {
  // For each teacher, which of the posts' subjects they may teach.
  eligible_subjects(posts: [Post], teachers: [Teacher]) readonly -> List<List<Text>>
    fails glue.LibraryError

  // Every teacher, from the most senior down.
  rank(posts: [Post], teachers: [Teacher]) readonly -> List<Size> fails glue.LibraryError

  pair_swaps(posts: [Post], teachers: [Teacher]) readonly -> List<Swap> fails glue.LibraryError

  // The same, for teachers whose ranking and eligibility were settled when a list was issued.
  pair_ranked(round: Round) readonly -> List<Swap> fails glue.LibraryError
}
