#!/usr/bin/env python3
"""Runs the built program, $PROGRAM, on a long list and on very long names, with many titles."""
from lists import family_name, run

titles = ["Cllr", "Sr.", "Md."] + [f"T{family_name(number).lower()}." for number in range(10_000)]

# Each household has one group of three, and one question.
households = 25_000
names = []
for number in range(households):
    family, title = family_name(number), titles[number % len(titles)]
    names += [f"{title.upper()} ANN {family.upper()}", f"{family}, Sr Ann", f"Ann {family} (Cllr)", f"Ann {family}, Sr."]
assert run("tidy", names, titles=titles).count('"Cllr Ann Q') == households + 3
assert run("duplicates", names, titles=titles).count("\n") == 1 + 3 * households
assert run("possible", names, titles=titles).count("\n") == 1 + households
assert "Unclear names, left as typed: 0\n" in run("report", names, titles=titles)

# Each of these takes well under a second, unless its two long parts are read once for each other.
long_names = [head * 30_000 + "Lee" + tail * 30_000 for head in ["Cllr ", "Sr "] for tail in [", Sr", " Sr", ", Cllr"]]
assert "Contacts: 7\n" in run("report", long_names + ["Lee, " + "Sr " * 30_000 + "Jo"], seconds=60, titles=titles)
