#!/usr/bin/env python3
"""Runs the built program, $PROGRAM, on a long list and on very long names that need a closer reading."""
from lists import family_name, run

# Each household has two groups of two, and one unclear name.
households = 20_000
names = []
for family in map(family_name, range(households)):
    names += [f"del {family}, V.", f"V. del {family}", f"Mc{family}, Ian (Rev Dr)", f"IAN Mc{family.upper()}", f"De {family}, M.D."]
assert run("duplicates", names).count("\n") == 1 + 4 * households
assert f"Unclear names, left as typed: {households}\n" in run("report", names)

# Each of these takes well under a second, unless its long parts are read once for each other.
n = 30_000
for name, expected in [
    ("Jo Lee (" + "Rev " * n + "Dr)", "Rev. Dr. Jo Lee"),
    ("Jo Lee (" + "REV " * n + "Dr)", "REV Dr)"),
    ("del " * n + "Rio, " + "V " * n, "V V del del"),
    ("Dr " * n + "de " * n + "Senior, " + "Jo " * n, "Senior, Jo"),
    ("St. " * n + "John" + ", MD" * n, "John, MD"),
    ("Tran, " + "Vi " * n, "Vi Vi Tran"),
    ("IAN " + "Mc" * n + "FOX", "Ian Mc"),
]:
    assert expected in run("tidy", [name], seconds=20)
