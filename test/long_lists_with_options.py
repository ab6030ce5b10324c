#!/usr/bin/env python3
"""Runs the built program, $PROGRAM, on long lists of contacts, with decisions, titles or exceptions."""
from lists import LETTERS, TITLES, family_name, run

# Each household has one group and two questions. In 10,000 of them, a decision answers one question.
households = 25_000
names = []
for family in map(family_name, range(households)):
    names += [f"Tom {family}", f"{family}, Tom", f"T. {family}", f"Tess {family}"]
decisions = [(["same", "different"][number % 2], 4 * number, 4 * number + 2) for number in range(10_000)]
assert run("duplicates", names, decisions=decisions).count("\n") == 1 + 2 * households + 5_000
assert run("possible", names, decisions=decisions).count("\n") == 1 + 2 * households - 10_000
assert "Groups that would merge: 5000\n" in run("report", names, decisions=decisions)

# Two huge groups are one question. One of them is a chain of `same`, and its names all differ.
names = [f"Tom {family_name(number)} Lee" for number in range(50_000)] + ["T. Lee"] * 50_000
chain = [("same", number, number - 1) for number in range(49_999, 0, -1)]
assert run("possible", names, seconds=60, decisions=chain).splitlines()[1:] == [",0,50000,Tom Qb Lee,T. Lee,,"]

# With the titles listed, each household has one group of three, and one question.
names = []
for number in range(households):
    family, title = family_name(number), TITLES[number % len(TITLES)]
    names += [f"{title.upper()} ANN {family.upper()}", f"{family}, Sr Ann", f"Ann {family} (Cllr)", f"Ann {family}, Sr."]
assert run("tidy", names, titles=TITLES).count('"Cllr Ann Q') == households + 3
assert run("duplicates", names, titles=TITLES).count("\n") == 1 + 3 * households
assert run("possible", names, titles=TITLES).count("\n") == 1 + households
assert "Unclear names, left as typed: 0\n" in run("report", names, titles=TITLES)

# Everyone has a different family name, and one in five has listed letters. Only the last two are alike to anyone.
letter_sets = LETTERS + ["BSc FRCS"]
names = []
for number in range(100_000):
    letters = "" if number % 5 else " " + letter_sets[number // 5 % 5]
    names.append(f"{['Alan', 'A.', 'Helen'][number % 3]} {family_name(number)}{letters}")
assert run("possible", names + ["A. Qb", "Alan Qc BSc"], exceptions=LETTERS).splitlines()[1:] == [
    ",0,100000,Alan Qb KC,A. Qb,,",
    ",1,100001,A. Qc,Alan Qc BSc,,",
]
