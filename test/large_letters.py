#!/usr/bin/env python3
"""Runs the built program, $PROGRAM, on a long list and on very long names, with listed letters."""
from lists import family_name, run

listed = ["KC", "BSc", "FRCS", "EdD"]
letter_sets = listed + ["BSc FRCS"]

# Everyone has a different family name, and one in five has letters. Only the last two are alike to anyone.
names = []
for number in range(100_000):
    letters = "" if number % 5 else " " + letter_sets[number // 5 % 5]
    names.append(f"{['Alan', 'A.', 'Helen'][number % 3]} {family_name(number)}{letters}")
assert run("possible", names + ["A. Qb", "Alan Qc BSc"], exceptions=listed).splitlines()[1:] == [
    ",0,100000,Alan Qb KC,A. Qb,,",
    ",1,100001,A. Qc,Alan Qc BSc,,",
]

# Each of these takes about a second, unless it's read again for each word that's left out.
n = 30_000
for name in ["Jo Lee" + " KC" * n, "Jo Lee" + " BSc M.D." * n + " KC", "Dr " * n + "Jo Lee KC" + ", PhD" * n]:
    assert run("possible", [name, "J. Lee"], seconds=20, exceptions=listed).count("\n") == 2
