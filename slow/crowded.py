#!/usr/bin/env python3
"""Checks that the search stays quick when a whole network competes for one subject's posts.

Processor time is compared with the same roster's when nobody asks to move, so a slow or
busy machine passes too.
Takes the number of posts.
"""

import itertools
import os
import random
import resource
import subprocess
import sys

POSTS = int(sys.argv[1]) if sys.argv[1:] else 40_000
MOST_TIMES_SLOWER = 25

rng = random.Random(1)


def nowhere(school, schools):
    return []


def anywhere(school, schools):
    return rng.sample(range(schools), rng.randrange(6))


def nearby(school, schools):
    return [(school + step) % schools for step in rng.sample(range(-20, 21), rng.randrange(6))]


def popular_towns(school, schools):
    """Most of these wishes can't be granted, so most searches fail."""
    town = int(schools * rng.random() ** 2)
    return [(town + step) % schools for step in rng.sample(range(30), rng.randrange(11))]


def toward_the_city(school, schools):
    """One half of the network asks for both halves, and the other only for itself."""
    return rng.sample(range(schools // 2 if school < schools // 2 else schools), rng.randrange(6))


def seconds_to_compare(wishes_from, school_size=20, vacant_share=0):
    with open("posts.csv", "w") as posts, open("teachers.csv", "w") as teachers:
        print("post,school,subject,vacant", file=posts)
        print("teacher,name,post,subjects,joined,wishes", file=teachers)
        for number in range(POSTS):
            school = number // school_size
            is_vacant = rng.random() < vacant_share
            print(f"P{number},S{school},Primary,{'yes' if is_vacant else 'no'}", file=posts)
            if is_vacant:
                continue
            joined = f"{rng.randrange(1992, 2026)}-06-{rng.randrange(1, 29):02}"
            wishes = ";".join(f"S{wish}" for wish in wishes_from(school, POSTS // school_size) if wish != school)
            print(f"T{number},Teacher {number},P{number},Primary,{joined},{wishes}", file=teachers)

    before = resource.getrusage(resource.RUSAGE_CHILDREN).ru_utime
    subprocess.run([os.environ["PROGRAM"], "compare", "posts.csv", "teachers.csv"], check=True, stdout=subprocess.PIPE)
    return resource.getrusage(resource.RUSAGE_CHILDREN).ru_utime - before


reading = seconds_to_compare(nowhere)
print(f"no wishes: {reading:.1f} s")
too_slow = 0
for wishes_from, (school_size, vacant_share) in itertools.product(
    [anywhere, nearby, popular_towns, toward_the_city], [(20, 0), (4, 0), (20, 0.005)]
):
    seconds = seconds_to_compare(wishes_from, school_size, vacant_share)
    print(f"{wishes_from.__name__}, schools of {school_size}, {vacant_share:.1%} vacant: {seconds:.1f} s")
    too_slow += seconds > MOST_TIMES_SLOWER * reading

assert not too_slow, f"{too_slow} networks took over {MOST_TIMES_SLOWER} times as long as with no wishes"
