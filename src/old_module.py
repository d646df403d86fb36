"""The Python side of old_module.stet. It only translates: the rules are in teacher_swaps."""

from datetime import date

import teacher_swaps
from stet import Swap


def _convert(posts, teachers):
    return [
        teacher_swaps.Teacher(
            id=teacher.id,
            school=posts[teacher.post].school,
            post_subject=posts[teacher.post].subject,
            subjects=tuple(teacher.subjects),
            joined=teacher.joined,
            wishes=tuple(teacher.wishes),
        )
        for teacher in teachers
    ]


def _positions(teachers):
    return {teacher.id: position for position, teacher in enumerate(teachers)}


def eligible_subjects(posts, teachers):
    subjects = sorted({post.subject for post in posts})
    return [
        [subject for subject in subjects if teacher_swaps.is_eligible(teacher, subject)]
        for teacher in _convert(posts, teachers)
    ]


def rank(posts, teachers):
    positions = _positions(teachers)
    return [positions[teacher.id] for teacher in teacher_swaps.rank_by_seniority(_convert(posts, teachers))]


def pair_swaps(posts, teachers):
    positions = _positions(teachers)
    pairs = teacher_swaps.pair_swaps(_convert(posts, teachers))
    return [Swap(positions[senior.id], positions[junior.id]) for senior, junior in pairs]


def pair_ranked(round):
    # The old module always ranks its teachers. With one date for all, it keeps the order of their ids.
    digits = len(str(len(round.teachers)))
    teachers = [
        teacher_swaps.Teacher(
            id=str(position).zfill(digits),
            school=round.posts[member.own_post].school,
            post_subject=round.posts[member.own_post].subject,
            subjects=tuple(member.may_teach),
            joined=date(2000, 1, 1),
            wishes=tuple(member.wishes),
        )
        for position, member in enumerate(round.teachers)
    ]
    return [Swap(int(senior.id), int(junior.id)) for senior, junior in teacher_swaps.pair_swaps(teachers)]
