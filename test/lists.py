"""Helpers for the scripts that run the built program, $PROGRAM, on generated lists."""
import os
import subprocess


def run(command, names, seconds=120, decisions=(), titles=(), exceptions=()):
    with open("contacts.csv", "w", encoding="utf-8") as file:
        file.write("id,name,confirmed\n")
        file.writelines(f'{number},"{name}",\n' for number, name in enumerate(names))
    arguments = [os.environ["PROGRAM"], command, "contacts.csv"]
    if decisions:
        with open("decisions.csv", "w", encoding="utf-8") as file:
            file.write("decision,id_1,id_2\n")
            file.writelines(f"{decision},{a},{b}\n" for decision, a, b in decisions)
        arguments += ["--decisions", "decisions.csv"]
    if titles:
        with open("titles.txt", "w", encoding="utf-8") as file:
            file.writelines(f"{title}\n" for title in titles)
        arguments += ["--titles", "titles.txt"]
    if exceptions:
        with open("exceptions.txt", "w", encoding="utf-8") as file:
            file.writelines(f"{exception}\n" for exception in exceptions)
        arguments += ["--exceptions", "exceptions.txt"]
    return subprocess.run(arguments, check=True, stdout=subprocess.PIPE, encoding="utf-8", timeout=seconds).stdout


def family_name(number):
    return "Q" + "".join("bcdfghjklm"[int(digit)] for digit in str(number))


LETTERS = ["KC", "BSc", "FRCS", "EdD"]
TITLES = ["Cllr", "Sr.", "Md."] + [f"T{family_name(number).lower()}." for number in range(10_000)]
