#!/usr/bin/env python3
"""Runs the built program, $PROGRAM, on names of tens of thousands of words.

Each takes about a second at most, unless one long part of it is read again for each word of another.
"""
from lists import LETTERS, TITLES, run

# Names of 200 KB.
n = 50_000
assert "Contacts: 4\n" in run("report", ["é" * 100_000, "van " * n, "a-" * 100_000, "Jo Lee" + ", jr" * n])
assert "left as typed: 3\n" in run("report", ["Jo Lee" + tail * n for tail in [" KC", ", MS", " (Dr)"]])
assert "van Lee Jr. Jr." in run("tidy", ["van " * n + "Lee" + ", Jr" * n], seconds=20)

# These are looked up in the exceptions, as a double family name or as the family name Mbe.
names = ["Jo " * n + "Lee, Ann"] + ["Dr " * n + "Jo MBE" + tail * n for tail in [" V", " PhD"]]
assert "left as typed: 2\n" in run("report", names, seconds=20)
assert run("possible", names + ["J. " * n + "Lee", "Jo " + "van " * n + "Lee", "Jo Lee"], seconds=20).count("\n") == 2

# Each kind of long start, with each kind of long end.
n = 30_000
for head in ["van ", "Van ", "Dr ", "Jo ", "a-"]:
    for tail in [", Jr", ", MD", ", Dr", " V", " A.", "(KC)"]:
        run("tidy", [head * n + "Lee" + tail * n], seconds=20)

# Words that can be read two ways.
for name, expected in [
    ("Jo Lee (" + "Rev " * n + "Dr)", "Rev. Dr. Jo Lee"),
    ("Jo Lee (" + "REV " * n + "Dr)", "REV Dr)"),
    ("del " * n + "Rio, " + "V " * n, "V V del del"),
    ("Dr " * n + "de " * n + "Senior, " + "Jo " * n, "Senior, Jo"),
    ("St. " * n + "John" + ", MD" * n, "John, MD"),
    ("Tran, " + "Vi " * n, "Vi Vi Tran"),
    ("IAN " + "Mc" * n + "FOX", "Ian Mc"),
]:
    assert expected in run("tidy", [name], seconds=20)

# Listed titles.
names = [head * n + "Lee" + tail * n for head in ["Cllr ", "Sr "] for tail in [", Sr", " Sr", ", Cllr"]]
assert "Contacts: 7\n" in run("report", names + ["Lee, " + "Sr " * n + "Jo"], seconds=60, titles=TITLES)

# Listed letters, which `possible` leaves out.
for name in ["Jo Lee" + " KC" * n, "Jo Lee" + " BSc M.D." * n + " KC", "Dr " * n + "Jo Lee KC" + ", PhD" * n]:
    assert run("possible", [name, "J. Lee"], seconds=20, exceptions=LETTERS).count("\n") == 2
