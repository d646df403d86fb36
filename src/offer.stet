// A later offer is a round of its own, in which everyone starts from the post that they have now.
// Only those who take part have wishes in it, so the check on both methods keeps the rest in place.
import ./comparison { Comparison }
import ./dependence { stays }
import ./round { Member, Round }
import ./search
import ./staffing { Staffing, starts_from }

pub spec fn is_round_after(round: Round, standing: Staffing, withdrawn: [Size]) -> Bool {
  starts_from(round, standing) and every who in 0..round.teachers.size {
    if stays(standing, who) and not withdrawn.has(who) {
      round.teachers[who].wishes == standing.round.teachers[who].wishes
    } else {
      round.teachers[who].wishes.is_empty()
    }
  }
}

pub fn round_after(standing: Staffing, withdrawn: [Size]) -> Round {
  claim is_round_after(result, standing, withdrawn)

  has_withdrawn = Set.of(withdrawn)
  teachers = List.filled_by(standing.places.size, who => {
    teacher = standing.round.teachers[who]
    takes_part = not standing.is_moved(who) and not has_withdrawn.has(who)
    Member {
      ..teacher,
      own_post: standing.places[who],
      wishes: if takes_part { teacher.wishes } else { [] },
    }
  })

  Round { posts: standing.round.posts, teachers }
}

pub fn run_both_methods(standing: Staffing, withdrawn: [Size]) -> Comparison {
  claim if succeeds { is_round_after(result.swaps.round, standing, withdrawn) }

  // Neither method is credited with the other's list.
  claim if succeeds {
    any Round.swap_again(paired) returned places {
      result.swaps.round == paired and result.swaps.places == places
    }
  }

  claim if succeeds {
    any search.follow_wishes(searched, _) returned places {
      result.circles.round == searched and result.circles.places == places
    }
  }

  round = round_after(standing, withdrawn)
  taken = Set.of(standing.places)
  freed = standing.round.own_posts().filter(post => not taken.has(post))
  Comparison.checked(round, round.swap_again(), search.follow_wishes(round, freed))
}
