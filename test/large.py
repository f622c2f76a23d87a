#!/usr/bin/env python3
"""Exports a grid of 5,000 people and 50,000 entries with the built program, $PROGRAM."""
import json
import os
import random
import re
import subprocess

PEOPLE, SOURCES, ENTRIES_EACH, PER_GENERATION = 5000, 400, 10, 400
random.seed(1)

# Everyone is born on 1 June, and every source is dated 1 July.
born = [1500 + 28 * (n // PER_GENERATION) + random.randrange(8) for n in range(PEOPLE)]
people = [{"id": n + 1, "name": f"Person {n + 1}"} for n in range(PEOPLE)]
for n in range(PER_GENERATION, PEOPLE):
    parents_start = (n // PER_GENERATION - 1) * PER_GENERATION + 1
    mother, father = random.sample(range(parents_start, parents_start + PER_GENERATION), 2)
    people[n].update(mother=mother, father=father)

sources = [
    {"title": "Roll", "date": f"1 Jul {1500 + n}", "tolerance_months": 0, "is_set_aside": False,
     "entries": []}
    for n in range(SOURCES)
]
for n, year in enumerate(born):
    for age in random.sample(range(55), ENTRIES_EACH):
        sources[year + age - 1500]["entries"].append({"person": n + 1, "says": f"aged {age}"})


def export(folder, **extra):
    assumptions = {"mother": {"youngest": 14, "oldest": 50}, "father": {"youngest": 14, "oldest": 80},
                   "after_fathers_death": 10, "longest_life": 110}
    os.makedirs(folder)
    with open(f"{folder}/grid.json", "w") as file:
        json.dump({"assumptions": assumptions, "people": people, "sources": sources, **extra}, file)
    command = [os.environ["PROGRAM"], folder, "--export"]
    return subprocess.run(command, check=True, capture_output=True, text=True, timeout=120).stdout


report = export("true")
assert "There are no contradictions." in report
expected = [f"2 Jul {year - 1} to 1 Jul {year}" for year in born]
assert re.findall(r"^  Born: (.*)$", report, re.MULTILINE) == expected

# Everyone dies on 1 July at 70, and every fifth gravestone says 69.
for says in [lambda n: f"died 1 Jul {born[n] + 70}",
             lambda n: f"died {born[n] + 70} aged {70 if n % 5 else 69}"]:
    sources.append({**sources[-1], "entries": [{"person": n + 1, "says": says(n)} for n in range(PEOPLE)]})

named = re.findall(rf"^CONTRADICTION .* and \[{SOURCES + 2}\] Roll disagree about Person (\d+)$",
                   export("stones"), re.MULTILINE)
assert set(map(int, named)) == set(range(1, PEOPLE + 1, 5))
del sources[SOURCES:]

# Everyone is baptised. All parents marry a year before their first child, and one spouse's entry
# names the other.
weddings, register = {}, {n + 1: [f"baptised 8 Jun {year}"] for n, year in enumerate(born)}
for n in range(PER_GENERATION, PEOPLE):
    couple = tuple(sorted([people[n]["mother"], people[n]["father"]]))
    weddings[couple] = min(weddings.get(couple, 9999), born[n] - 1)
for (person, spouse), year in weddings.items():
    register[person].append(f"married (Person {spouse}) 1 May {year}")

marriages = [{"person": person, "spouse": spouse} for person, spouse in weddings]
entries = [{"person": person, "says": "; ".join(clues)} for person, clues in register.items()]
sources.append({**sources[-1], "entries": entries})
report = export("registers", marriages=marriages)
assert "There are no contradictions." in report and "NOT READ" not in report
expected = [f"{spouse}: 1 May {year}" for couple, year in weddings.items() for spouse in couple]
assert sorted(re.findall(r"^  Married Person (.*)$", report, re.MULTILINE)) == sorted(expected)
del sources[SOURCES:]

# Everyone is baptised at five, and a Bible states every birth but each fifth.
for entries in [[{"person": n + 1, "says": f"baptised {year + 5}"} for n, year in enumerate(born)],
                [{"person": n + 1, "says": f"born {year}"} for n, year in enumerate(born) if n % 5]]:
    sources.append({**sources[-1], "entries": entries})

report = export("late")
named = re.findall(r"^CONTRADICTION .* disagree about Person (\d+)$", report, re.MULTILINE)
assert set(map(int, named)) == set(range(1, PEOPLE + 1, 5))
assert report.count(f"isn't applied, since [{SOURCES + 2}] Roll") == PEOPLE * 4 // 5
del sources[SOURCES:]

# One wrong entry, and fifty pairs of people who are each other's mother.
sources[-1]["entries"].append({"person": 1, "says": "born 1510"})
for n in range(PEOPLE - 100, PEOPLE, 2):
    people[n]["mother"], people[n + 1]["mother"] = n + 2, n + 1
    del people[n]["father"], people[n + 1]["father"]

headlines = re.findall(r"^CONTRADICTION \d+: (.*)$", export("false"), re.MULTILINE)
assert all(line.startswith("The parents given for") for line in headlines[:50]), headlines
assert len(headlines) >= 50 + ENTRIES_EACH
assert all(f"[{SOURCES}] Roll" in line for line in headlines[50:]), headlines
