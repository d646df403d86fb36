"""The school network's old transfer module. It can only arrange direct swaps."""

from collections import defaultdict
from dataclasses import dataclass
from datetime import date

# A high school's combined subjects, and the degrees that qualify a teacher for each.
COMBINED_SUBJECTS = {
    "physical science": {"physics", "chemistry"},
    "natural science": {"botany", "zoology"},
    "social science": {"history", "geography", "economics", "political science"},
}


@dataclass(frozen=True)
class Teacher:
    id: str
    school: str
    post_subject: str
    subjects: tuple[str, ...]  # what they're qualified in
    joined: date  # their first day in the network's service
    wishes: tuple[str, ...]  # schools, first choice first


def _subject_key(subject):
    return " ".join(subject.casefold().split())


def is_eligible(teacher, post_subject):
    """Whether the teacher is qualified in a post's subject, or in one that it combines."""
    wanted = _subject_key(post_subject)
    accepted = {wanted} | COMBINED_SUBJECTS.get(wanted, set())
    return any(_subject_key(subject) in accepted for subject in teacher.subjects)


def rank_by_seniority(teachers):
    """Returns the teachers with the longest service first. A tie goes to the id that sorts first."""
    return sorted(teachers, key=lambda teacher: (teacher.joined, teacher.id))


def pair_swaps(teachers):
    """Returns pairs of teachers who exchange posts, with the senior of each pair first.

    In order of seniority, each teacher takes the first of their wishes where somebody wants to
    come the other way, and swaps with the most senior such colleague.
    """
    ranked = rank_by_seniority(teachers)
    going = defaultdict(list)
    for teacher in ranked:
        for wish in teacher.wishes:
            going[teacher.school, wish].append(teacher)

    pairs, paired = [], set()

    def find_partner(teacher):
        for wish in teacher.wishes:
            for other in going[wish, teacher.school]:
                if (
                    other.id not in paired
                    and is_eligible(teacher, other.post_subject)
                    and is_eligible(other, teacher.post_subject)
                ):
                    return other
        return None

    for teacher in ranked:
        if teacher.id not in paired and (partner := find_partner(teacher)):
            pairs.append((teacher, partner))
            paired.update((teacher.id, partner.id))
    return pairs
