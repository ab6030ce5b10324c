#!/usr/bin/env python3
"""Runs the built program, $PROGRAM, on long lists of contacts, with no options."""
from lists import family_name, run

# Each household has one merge and one split.
households = 25_000
names = []
for family in map(family_name, range(households)):
    names += [f"ZOË VAN {family.upper()}", f"Zoe Van{family.lower()}", f"Tom {family} Jr.", f"tom {family} sr"]
report = run("report", names)
assert f"Groups that would merge: {households}\n" in report
assert f"Groups that would split: {households}\n" in report
assert run("tidy", names).count("Zoë van Q") == households

# These names need a closer reading. Each household has two groups of two, and one unclear name.
households = 20_000
names = []
for family in map(family_name, range(households)):
    names += [f"del {family}, V.", f"V. del {family}", f"Mc{family}, Ian (Rev Dr)", f"IAN Mc{family.upper()}", f"De {family}, M.D."]
assert run("duplicates", names).count("\n") == 1 + 4 * households
assert f"Unclear names, left as typed: {households}\n" in run("report", names)

# One old group holds everybody.
assert "Groups that would split: 1\n" in run("report", ["Tom Lee Jr.", "Tom Lee Sr."] * 25_000)
