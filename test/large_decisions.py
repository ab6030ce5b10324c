#!/usr/bin/env python3
"""Runs the built program, $PROGRAM, on long lists with many decisions."""
from lists import family_name, run

# Each household has one group and two questions. In 10,000 of them, one question is answered.
households = 25_000
names = []
for family in map(family_name, range(households)):
    names += [f"Tom {family}", f"{family}, Tom", f"T. {family}", f"Tess {family}"]
decisions = [(["same", "different"][number % 2], 4 * number, 4 * number + 2) for number in range(10_000)]
assert run("duplicates", names, decisions=decisions).count("\n") == 1 + 2 * households + 5_000
assert run("possible", names, decisions=decisions).count("\n") == 1 + 2 * households - 10_000
assert "Groups that would merge: 5000\n" in run("report", names, decisions=decisions)

# Two huge groups are one question. One of them is a chain of `same`, and its names all differ.
names = [f"Tom {family_name(number)} Lee" for number in range(50_000)] + ["T. Lee"] * 50_000
chain = [("same", number, number - 1) for number in range(49_999, 0, -1)]
assert run("possible", names, seconds=60, decisions=chain).splitlines()[1:] == [",0,50000,Tom Qb Lee,T. Lee,,"]
