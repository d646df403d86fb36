#!/usr/bin/env python3
"""Runs the built program on a large made-up network, and checks what it prints against the sheets.

Takes the number of schools, each of which has 20 posts.
"""

import csv
import os
import random
import re
import subprocess
import sys
import time

SUBJECTS = ["Maths", "English", "Malayalam", "Hindi", "Physics", "Chemistry", "Botany", "History"]
MOVE = re.compile(r"  (T\d+) .*\((P\d+)\) +-> .*\((P\d+)\)")

rng = random.Random(1)
schools = [f"School {number}" for number in range(int(sys.argv[1]) if sys.argv[1:] else 1000)]
posts = {f"P{number}": (schools[number // 20], rng.choice(SUBJECTS)) for number in range(20 * len(schools))}
own_post, subjects, wishes, vacant = {}, {}, {}, set()
for post, (school, subject) in posts.items():
    if rng.random() < 0.03:
        vacant.add(post)
        continue
    teacher = "T" + post[1:]
    own_post[teacher] = post
    subjects[teacher] = [subject] + rng.sample(SUBJECTS, int(rng.random() < 0.1))
    wishes[teacher] = [wish for wish in rng.sample(schools, rng.randrange(6)) if wish != school]

with open("posts.csv", "w", newline="") as file:
    sheet = csv.writer(file)
    sheet.writerow(["post", "school", "subject", "vacant"])
    sheet.writerows((id, *post, "yes" if id in vacant else "") for id, post in posts.items())
with open("teachers.csv", "w", newline="") as file:
    sheet = csv.writer(file)
    sheet.writerow(["teacher", "name", "post", "subjects", "joined", "wishes"])
    for id, post in own_post.items():
        joined = f"{rng.randrange(1992, 2026)}-06-{rng.randrange(1, 29):02}"
        sheet.writerow([id, f"Teacher {id}", post, ";".join(subjects[id]), joined, ";".join(wishes[id])])


def run(*words):
    start = time.monotonic()
    command = [os.environ["PROGRAM"], *words, "--list", "list.json"]
    printed = subprocess.run(command, check=True, stdout=subprocess.PIPE, text=True).stdout
    print(f"{words[0]}: {time.monotonic() - start:.1f} s")
    return printed


def checked_groups(printed):
    """Returns each group's teachers, having checked that the group can safely move by itself."""
    groups = []
    for section in printed.split("\nGroup ")[1:]:
        moves = MOVE.findall(section)
        left = {source for _, source, _ in moves}
        for teacher, source, target in moves:
            school, subject = posts[target]
            assert source == own_post[teacher] and school in wishes[teacher] and subject in subjects[teacher]
            assert target in left or target in vacant
        groups.append([teacher for teacher, _, _ in moves])

    moves = MOVE.findall(printed)
    assert len({move[0] for move in moves}) == len({move[2] for move in moves}) == len(moves)
    return groups


issued = run("issue", "posts.csv", "teachers.csv")
groups = checked_groups(issued)
granted, longest = sum(map(len, groups)), max(groups, key=len)
print(f"{len(own_post)} teachers, {granted} moves, {len(groups)} groups, the longest of {len(longest)}")
assert re.search(rf"Circles and chains \(new\) +{granted} ", issued) and granted > len(own_post) // 4

# Everyone in a group depends on its last teacher.
assert run("withdraw", longest[-1]).startswith(f"This cancels {len(longest)} moves.")
assert checked_groups(run("show")) == [[] if group is longest else group for group in groups]

# That withdrawal is taken back, and made again.
assert [move[0] for move in MOVE.findall(run("reinstate", longest[-1]))] == longest
assert run("show") == issued
run("withdraw", longest[-1])

# Some teachers withdraw, with a move or without, and then the freed posts are offered again.
unmoved = sorted(set(own_post) - {teacher for group in groups for teacher in group})
withdrawn = [longest[-1], *(group[-1] for group in rng.sample(groups, 3)), *rng.sample(unmoved, 2)]
for teacher in withdrawn[1:]:
    run("withdraw", teacher)
standing = set(MOVE.findall(run("show")))
added = set(MOVE.findall(run("reoffer"))) - standing
shown = run("show")
print(f"the offer added {len(added)} moves to {len(standing)}")
assert added and set(MOVE.findall(shown)) == standing | added
assert f"In all: {sum(map(len, checked_groups(shown)))} granted." in shown
assert not set(withdrawn) & {teacher for teacher, _, _ in standing | added}
assert run("reoffer") == "No more moves can be granted.\n"

# The withdrawals are all taken back. That restores only moves from the issue, and undoes none of the offer's.
restored = set()
for teacher in dict.fromkeys(withdrawn):
    restored |= set(MOVE.findall(run("reinstate", teacher)))
shown = run("show")
checked_groups(shown)
print(f"{len(restored)} moves were restored after the offer")
assert restored <= set(MOVE.findall(issued)) and set(MOVE.findall(shown)) == standing | added | restored
assert "WITHDRAWN" not in shown and "CANCELLED" not in shown
