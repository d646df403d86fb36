#!/usr/bin/env python3
"""Checks that the search stays quick when a whole network competes for one subject's posts.

Processor time is compared with the same roster's when nobody asks to move, so a slow or
busy machine passes too.
Takes the number of posts.
"""

import os
import random
import resource
import subprocess
import sys

POSTS = int(sys.argv[1]) if sys.argv[1:] else 40_000
MOST_TIMES_SLOWER = 25

rng = random.Random(1)


def nowhere(school, schools):
    return []


def anywhere(school, schools):
    return rng.sample(range(schools), rng.randrange(6))


def seconds_to_compare(wishes_from, school_size=20):
    with open("posts.csv", "w") as posts, open("teachers.csv", "w") as teachers:
        print("post,school,subject", file=posts)
        print("teacher,name,post,subjects,joined,wishes", file=teachers)
        for number in range(POSTS):
            school = number // school_size
            print(f"P{number},S{school},Primary", file=posts)
            joined = f"{rng.randrange(1992, 2026)}-06-{rng.randrange(1, 29):02}"
            wishes = ";".join(f"S{wish}" for wish in wishes_from(school, POSTS // school_size) if wish != school)
            print(f"T{number},Teacher {number},P{number},Primary,{joined},{wishes}", file=teachers)

    before = resource.getrusage(resource.RUSAGE_CHILDREN).ru_utime
    subprocess.run([os.environ["PROGRAM"], "compare", "posts.csv", "teachers.csv"], check=True, stdout=subprocess.PIPE)
    return resource.getrusage(resource.RUSAGE_CHILDREN).ru_utime - before


reading = seconds_to_compare(nowhere)
seconds = seconds_to_compare(anywhere)
print(f"{seconds:.1f} s, against {reading:.1f} s with no wishes")
assert seconds < MOST_TIMES_SLOWER * reading
