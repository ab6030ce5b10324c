#!/usr/bin/env python3
"""Runs the built program, $PROGRAM, on a long list and on very long names."""
from lists import family_name, run

# Each household has one merge and one split.
households = 25_000
names = []
for family in map(family_name, range(households)):
    names += [f"ZOË VAN {family.upper()}", f"Zoe Van{family.lower()}", f"Tom {family} Jr.", f"tom {family} sr"]
report = run("report", names)
assert f"Groups that would merge: {households}\n" in report
assert f"Groups that would split: {households}\n" in report
assert run("tidy", names).count("Zoë van Q") == households

# One group that holds everybody, and names of 200 KB.
assert "Groups that would split: 1\n" in run("report", ["Tom Lee Jr.", "Tom Lee Sr."] * 25_000)
assert "Contacts: 4\n" in run("report", ["é" * 100_000, "van " * 50_000, "a-" * 100_000, "Jo Lee" + ", jr" * 50_000])
assert "left as typed: 3\n" in run("report", ["Jo Lee" + tail * 50_000 for tail in [" KC", ", MS", " (Dr)"]])
assert "van Lee Jr. Jr." in run("tidy", ["van " * 50_000 + "Lee" + ", Jr" * 50_000], seconds=20)

# Each of these takes well under a second, unless its two long parts are read once for each other.
for head in ["van ", "Van ", "Dr ", "Jo ", "a-"]:
    for tail in [", Jr", ", MD", ", Dr", " V", " A.", "(KC)"]:
        run("tidy", [head * 30_000 + "Lee" + tail * 30_000], seconds=20)

# These are looked up in the exceptions, as a double family name or as the family name Mbe.
long_names = ["Jo " * 50_000 + "Lee, Ann"] + ["Dr " * 50_000 + "Jo MBE" + tail * 50_000 for tail in [" V", " PhD"]]
assert "left as typed: 2\n" in run("report", long_names, seconds=20)
assert run("possible", long_names + ["J. " * 50_000 + "Lee", "Jo " + "van " * 50_000 + "Lee", "Jo Lee"], seconds=20).count("\n") == 2
