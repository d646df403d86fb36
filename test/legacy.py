#!/usr/bin/env python3
"""Tests the old Python module by itself."""

import sys
import unittest
from datetime import date
from itertools import product
from pathlib import Path

sys.dont_write_bytecode = True
sys.path.insert(0, str(Path(__file__).resolve().parent.parent / "legacy"))

from teacher_swaps import Teacher, is_eligible, pair_swaps, rank_by_seniority


def teacher(id, school="Kochi", wishes="", year=2000, subjects=("Maths",), post_subject="Maths"):
    return Teacher(id, school, post_subject, subjects, date(year, 6, 1), tuple(wishes.split()))


def swaps(*teachers):
    return [(senior.id, junior.id) for senior, junior in pair_swaps(teachers)]


class Eligibility(unittest.TestCase):
    def test_any_of_a_teachers_subjects_counts_however_it_is_typed(self):
        both = teacher("a", subjects=("Hindi", "Computer Science"))
        self.assertTrue(is_eligible(both, "HINDI"))
        self.assertTrue(is_eligible(both, "computer  science"))
        self.assertFalse(is_eligible(both, "Science"))

    def test_a_degree_covers_its_combined_subject_and_nothing_else(self):
        physics = teacher("a", subjects=("Physics",))
        self.assertTrue(is_eligible(physics, "Physical Science"))
        self.assertFalse(is_eligible(physics, "Natural Science"))
        self.assertFalse(is_eligible(physics, "Chemistry"))
        self.assertFalse(is_eligible(teacher("b", subjects=("Physical Science",)), "Physics"))

    def test_every_degree_against_every_subject_however_they_are_typed(self):
        also_covers = {
            "Physics": "Physical Science",
            "Chemistry": "Physical Science",
            "Botany": "Natural Science",
            "Zoology": "Natural Science",
            "History": "Social Science",
            "Geography": "Social Science",
            "Economics": "Social Science",
            "Political Science": "Social Science",
        }
        subjects = {*also_covers, *also_covers.values(), "Maths", "Science"}
        typings = str, str.upper, lambda name: f" {name.lower().replace(' ', '  ')} "
        for degree, subject, type_degree, type_subject in product(subjects, subjects, typings, typings):
            self.assertEqual(
                is_eligible(teacher("a", subjects=(type_degree(degree),)), type_subject(subject)),
                subject in (degree, also_covers.get(degree)),
                (degree, subject),
            )


class Seniority(unittest.TestCase):
    def test_longer_service_comes_first_and_then_the_id(self):
        teachers = [teacher("a", year=2010), teacher("c", year=1999), teacher("b", year=1999)]
        self.assertEqual([each.id for each in rank_by_seniority(teachers)], ["b", "c", "a"])

    def test_a_tie_goes_by_the_ids_text_with_capitals_first(self):
        teachers = [teacher("t1"), teacher("T2"), teacher("T10")]
        self.assertEqual([each.id for each in rank_by_seniority(teachers)], ["T10", "T2", "t1"])


class Swaps(unittest.TestCase):
    def test_a_circle_of_three_is_beyond_it(self):
        circle = teacher("a", "X", "Y"), teacher("b", "Y", "Z"), teacher("c", "Z", "X")
        self.assertEqual(swaps(*circle), [])

    def test_the_senior_rival_gets_the_only_partner(self):
        rivals = teacher("a", "X", "Y", 2005), teacher("b", "X", "Y", 2001)
        self.assertEqual(swaps(*rivals, teacher("c", "Y", "X", 2010)), [("b", "c")])
        self.assertEqual(swaps(*rivals, teacher("c", "Y", "X", 1990)), [("c", "b")])

    def test_a_first_wish_comes_before_a_senior_partner(self):
        partners = teacher("b", "Y", "X", 2001), teacher("c", "Z", "X", 2002)
        self.assertEqual(swaps(teacher("a", "X", "Z Y"), *partners), [("a", "c")])

    def test_each_has_to_be_eligible_for_the_others_post(self):
        for year in 1990, 2010:
            both = teacher("b", "Y", "X", year, ("Hindi", "Maths"), "Hindi")
            self.assertEqual(swaps(teacher("a", "X", "Y"), both), [])


if __name__ == "__main__":
    unittest.main()
