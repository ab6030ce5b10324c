#!/usr/bin/env python3
"""Runs the built program, $PROGRAM, on a long list and on very long names."""
import os
import subprocess


def run(command, names, seconds=120, decisions=()):
    with open("contacts.csv", "w", encoding="utf-8") as file:
        file.write("id,name,confirmed\n")
        file.writelines(f'{number},"{name}",\n' for number, name in enumerate(names))
    arguments = [os.environ["PROGRAM"], command, "contacts.csv"]
    if decisions:
        with open("decisions.csv", "w", encoding="utf-8") as file:
            file.write("decision,id_1,id_2\n")
            file.writelines(f"{decision},{a},{b}\n" for decision, a, b in decisions)
        arguments += ["--decisions", "decisions.csv"]
    return subprocess.run(arguments, check=True, stdout=subprocess.PIPE, encoding="utf-8", timeout=seconds).stdout


def family_name(number):
    return "Q" + "".join("bcdfghjklm"[int(digit)] for digit in str(number))


# Each household has one merge and one split.
households = 25_000
names = []
for family in map(family_name, range(households)):
    names += [f"ZOË VAN {family.upper()}", f"Zoe Van{family.lower()}", f"Tom {family} Jr.", f"tom {family} sr"]
report = run("report", names)
assert f"Groups that would merge: {households}\n" in report
assert f"Groups that would split: {households}\n" in report
assert run("tidy", names).count("Zoë van Q") == households

# One group that holds everybody, and names of 200 KB.
assert "Groups that would split: 1\n" in run("report", ["Tom Lee Jr.", "Tom Lee Sr."] * 25_000)
assert "Contacts: 4\n" in run("report", ["é" * 100_000, "van " * 50_000, "a-" * 100_000, "Jo Lee" + ", jr" * 50_000])
assert "left as typed: 3\n" in run("report", ["Jo Lee" + tail * 50_000 for tail in [" KC", ", MS", " (Dr)"]])
assert "van Lee Jr. Jr." in run("tidy", ["van " * 50_000 + "Lee" + ", Jr" * 50_000], seconds=20)

# Each of these takes well under a second, unless its two long parts are read once for each other.
for head in ["van ", "Van ", "Dr ", "Jo ", "a-"]:
    for tail in [", Jr", ", MD", ", Dr", " V", " A.", "(KC)"]:
        run("tidy", [head * 30_000 + "Lee" + tail * 30_000], seconds=20)

# These are looked up in the exceptions, as a double family name or as the family name Mbe.
long_names = ["Jo " * 50_000 + "Lee, Ann"] + ["Dr " * 50_000 + "Jo MBE" + tail * 50_000 for tail in [" V", " PhD"]]
assert "left as typed: 2\n" in run("report", long_names, seconds=20)
assert run("possible", long_names + ["J. " * 50_000 + "Lee", "Jo " + "van " * 50_000 + "Lee", "Jo Lee"], seconds=20).count("\n") == 2

# Each household has one group and two questions. In 10,000 of them, one question is answered.
names = []
for family in map(family_name, range(households)):
    names += [f"Tom {family}", f"{family}, Tom", f"T. {family}", f"Tess {family}"]
decisions = [(["same", "different"][number % 2], 4 * number, 4 * number + 2) for number in range(10_000)]
assert run("duplicates", names, decisions=decisions).count("\n") == 1 + 2 * households + 5_000
assert run("possible", names, decisions=decisions).count("\n") == 1 + 2 * households - 10_000
assert "Groups that would merge: 5000\n" in run("report", names, decisions=decisions)

# Two huge groups are one question. One of them is a chain of `same`, and its names all differ.
names = [f"Tom {family_name(number)} Lee" for number in range(50_000)] + ["T. Lee"] * 50_000
chain = [("same", number, number - 1) for number in range(49_999, 0, -1)]
assert run("possible", names, seconds=60, decisions=chain).splitlines()[1:] == [",0,50000,Tom Qb Lee,T. Lee,,"]
