#!/usr/bin/env python3
"""Runs the built program on a collaboration larger than any real one, and reads what it wrote."""
import csv
import itertools
import json
import os
import random
import re
import string
import subprocess
from dataclasses import dataclass
from datetime import date, timedelta
from pathlib import Path
from xml.etree import ElementTree

PEOPLE, INSTITUTES = 20_000, 500
PAPER_DATE = date(2026, 6, 1)
FAMILIES = ["Wang", "Ødegård", "de la Cruz", "O'Neil", "R&D <x>", "Müller", "Kim", "Zhang"]
HEADERS = {
    "institutes": "id,name,address",
    "people": "id,given_name,family_name,orcid",
    "memberships": "person,institute,role,from,to",
    "moves": "person,date,old_institute,new_institute",
    "leaves": "person,kind,from,to",
    "names": "person,from,given_name,family_name,printed_as,sorted_as,native_name",
    "exceptions": "person,action,paper,from,to,institute",
    "funding": "agency,country,grant,institute,person,from,to",
    "footnotes": "person,kind,institute,text,paper,from,to",
    "leads": "paper,position,person",
}
RULES = {"collaboration": "Large", "qualifying_days": 365, "grace_days": 365,
         "roles": {"staff": "author"}, "leaves": {"unpaid": "pauses"}}
rng = random.Random(1)


def day(offset):
    return PAPER_DATE + timedelta(offset)


def invent():
    """Returns the rows of each file, and the institutes of each person who should sign."""
    rows, signers = {name: [] for name in HEADERS if name not in ("footnotes", "leads")}, {}
    sites = [f"site{n}" for n in range(INSTITUTES)]
    for site in sites + ["deserted"]:
        rows["institutes"].append([site, site, "Town"])
        rows["funding"] += [[f"Fund of {site}", "Land", n, site, "", "", ""] for n in range(4)]
    for person in map(str, range(PEOPLE)):
        rows["people"].append([person, rng.choice(["Yi", "Ann"]), rng.choice(FAMILIES), ""])
        stays = []
        destination, *held = rng.sample(sites, 4)
        for site in held:
            first = rng.randrange(-2000, 100)
            stays.append((site, range(first, first + rng.randrange(2, 1500))))
            rows["memberships"].append([person, site, "staff", day(first), day(stays[-1][1][-1])])
        origin, days = stays.pop()
        half = len(days) // 2
        stays += [(origin, days[:half]), (destination, days[half:])]
        rows["moves"].append([person, day(days[half]), origin, destination])
        leave = rng.randrange(-1000, 0)
        rows["leaves"].append([person, "unpaid", day(leave), day(leave + 199)])

        served = set().union(*(days for _, days in stays)).intersection(range(-2000, 1))
        if rng.random() < 0.02:
            rows["exceptions"].append([person, "opt_out", "P", "", "", ""])
        elif len(served.difference(range(leave, leave + 200))) >= 365 and max(served) >= -365:
            last = max(served)
            signers[person] = {site for site, days in stays if last in days}
    return rows, signers


def invent_footnotes(signers):
    """Returns the rows, and the words of each author's footnotes. Deaths are after the paper."""
    rows, words = [], {}
    for person in map(str, range(PEOPLE)):
        site = rng.choice([f"site{rng.randrange(INSTITUTES)}", "deserted"])
        kind, opening = rng.choice([("also_at", "Also at"), ("now_at", "Now at")])
        words[person] = {f"Fellow no. {person}", f"Led group {rng.randrange(50)}"}
        rows += [[person, "note", "", text, "", "", ""] for text in sorted(words[person])]
        rows.append([person, kind, site, "", "P", "", ""])
        if site not in signers.get(person, []):
            words[person].add(f"{opening} {site}, Town")
        if rng.random() < 0.02:
            rows.append([person, "deceased", "", "", "", day(1000), ""])
            words[person].add("Deceased")
    return rows, {person: words[person] for person in signers}


def run(rows, out):
    """Writes the rows in a random order, and returns the text of each file that comes out."""
    records = Path(f"{out}-records")
    records.mkdir()
    (records / "rules.json").write_text(json.dumps(RULES))
    for name, table in rows.items():
        shuffled = rng.sample(table, len(table))
        with open(records / f"{name}.csv", "w", newline="", encoding="utf-8") as file:
            csv.writer(file).writerows([HEADERS[name].split(",")] + shuffled)
    arguments = [records, "--paper", "P", "--date", str(PAPER_DATE), "--out", out]
    subprocess.run([os.environ["PROGRAM"]] + arguments, check=True)
    return {str(path.relative_to(out)): path.read_text("utf-8") for path in Path(out).rglob("*.*")}


@dataclass(frozen=True)
class Paper:
    """A run that has been checked, for a later scenario to add rows to and compare with."""
    rows: dict
    files: dict
    signers: dict  # the institutes of each person who should sign
    words: dict    # the words of each author's footnotes


def find_all(files, tag):
    return ElementTree.fromstring(files["authors.xml"]).findall(".//{*}" + tag)


def id_of(person):
    return person.findtext(".//{*}authorid")


def numbered_sites(files):
    """Returns the institutes' names in order, from a journal's file that has no footnotes."""
    return [organization.findtext("{*}name") for organization in find_all(files, "Organization")]


def numbered_authors(files):
    """Returns each author's id and numbers, from a journal's file that has no footnotes."""
    return [
        (id_of(person), [int(link.get("organizationid")[1:])
                         for link in person.findall(".//{*}authorAffiliation")])
        for person in find_all(files, "Person")
    ]


def raised_lines(files):
    """Returns each superscript in the LaTeX, with the rest of its line."""
    return re.findall(r"superscript\{(.*?)\}(.*)", files["authors.tex"])


def sheets(files):
    return {path[len("sheets/"):-len(".txt")]: text
            for path, text in files.items() if path.startswith("sheets/")}


def ids_in(text):
    return re.findall(r"\(id (\d+),", text)


def letters():
    for size in itertools.count(1):
        yield from map("".join, itertools.product(string.ascii_lowercase, repeat=size))


def check_plain_paper():
    """Every kind of file has just the right authors and institutes."""
    rows, signers = invent()
    files = run(rows, "plain")
    assert files == run(rows, "plain-again"), "the order of the rows changed the output"

    sites, authors = numbered_sites(files), numbered_authors(files)
    all_numbers = list(range(1, len(sites) + 1))
    assert len(authors) == len(signers) > 10_000
    assert {person: {sites[n - 1] for n in numbers} for person, numbers in authors} == signers
    assert [each.get("id") for each in find_all(files, "Organization")] == [
        f"a{n}" for n in all_numbers
    ]
    assert list(dict.fromkeys(n for _, numbers in authors for n in numbers)) == all_numbers

    superscripts = re.findall(r"superscript\{(.*?)\}", files["authors.tex"])
    assert superscripts[:len(authors)] == [",".join(map(str, numbers)) for _, numbers in authors]
    assert superscripts[len(authors):] == list(map(str, all_numbers))
    assert sorted(re.findall(r"Fund of (\w+)", files["acknowledgments.tex"])) == sorted(sites)

    assert sheets(files).keys() == {site for site, _, _ in rows["institutes"]}
    on_sheets, signing_on_sheets = set(), {}
    for site, sheet in sheets(files).items():
        on_sheets.update(ids_in(sheet))
        for person in ids_in(sheet.split("Not on the paper")[0]):
            signing_on_sheets.setdefault(person, set()).add(site)
    assert len(on_sheets) == PEOPLE and signing_on_sheets == signers
    return Paper(rows, files, signers, words={})


def check_footnotes(plain):
    """With footnotes for everyone, the authors, their numbers and the thanks are the same."""
    footnotes, words = invent_footnotes(plain.signers)
    rows = {**plain.rows, "footnotes": footnotes}
    files = run(rows, "marked")
    assert files == run(rows, "marked-again"), "the order of the rows changed the footnotes"
    assert files["acknowledgments.tex"] == plain.files["acknowledgments.tex"]

    sites, authors = numbered_sites(plain.files), numbered_authors(plain.files)
    mentions = (text for person, _ in authors for text in sorted(words[person] - {"Deceased"}))
    marks = dict(zip(dict.fromkeys(mentions), letters()), Deceased=r"\dag")
    places = {text: place for place, text in enumerate(marks)}
    ordered = {person: sorted(own, key=places.get) for person, own in words.items()}

    lines = raised_lines(files)
    assert [raised for raised, _ in lines[:len(authors)]] == [
        ",".join([*map(str, numbers), *map(marks.get, ordered[person])])
        for person, numbers in authors
    ]
    assert lines[len(authors) + len(sites):] == [
        (mark, text + r"\par") for text, mark in marks.items()
    ]

    names = {each.get("id"): each.findtext("{*}name") for each in find_all(files, "Organization")}
    assert list(names.values()) == sites + ["deserted"] and names["x1"] == "deserted"
    for person in find_all(files, "Person"):
        found = [f"{link.get('connection')} {names[link.get('organizationid')]}, Town"
                 for link in person.findall(".//{*}authorAffiliation[@connection]")]
        for tag in ["authorNote", "authorStatus"]:
            found += [each.text for each in person.findall("{*}" + tag)]
        assert sorted(found) == sorted(words[id_of(person)])

    for site, plain_sheet in sheets(plain.files).items():
        paragraphs = re.findall(r"\(id (\d+),(.*?)By the rules", files[f"sheets/{site}.txt"], re.S)
        assert [person for person, _ in paragraphs] == ids_in(plain_sheet)
        for person, remarks in paragraphs:
            assert re.findall(r'Footnote: "(.*)"\.', remarks) == ordered.get(person, [])
    return Paper(rows, files, plain.signers, words)


def leads_of_another_paper():
    return [["Q", PEOPLE - person, person] for person in range(PEOPLE)]


def check_leads_of_another_paper(marked):
    """Everyone leading another paper changes nothing in this one's files."""
    files = run({**marked.rows, "leads": leads_of_another_paper()}, "other-leads")
    assert files == marked.files, "another paper's leads changed the output"


def check_leads(plain, marked):
    """Half of the authors lead this paper, and the numbers and letters follow the new order."""
    leads = rng.sample(sorted(plain.signers), len(plain.signers) // 2)
    own_rows = [["p", 7 * at + 2, person] for at, person in enumerate(leads)]
    files = run({**marked.rows, "leads": leads_of_another_paper() + own_rows}, "led")
    assert files["acknowledgments.tex"] == plain.files["acknowledgments.tex"]

    ranks = {person: f"{at + 1} of {len(leads)}" for at, person in enumerate(leads)}
    order = leads + [person for person, _ in numbered_authors(plain.files) if person not in ranks]
    assert list(map(id_of, find_all(files, "Person"))) == order

    lines = raised_lines(files)
    raised = [signs.split(",") for signs, _ in lines[:len(order)]]
    legend = {sign: text.removesuffix(r"\par") for sign, text in lines[len(order):]}
    for person, signs in zip(order, raised):
        due = {f"{site}, Town" for site in plain.signers[person]} | marked.words[person]
        assert sorted(map(legend.get, signs)) == sorted(due)

    seen = list(dict.fromkeys(sign for signs in raised for sign in signs))
    all_numbers = range(1, len(numbered_sites(plain.files)) + 1)
    lettered = set().union(*marked.words.values()) - {"Deceased"}
    assert [sign for sign in seen if sign.isdigit()] == list(map(str, all_numbers))
    assert [sign for sign in seen if sign.isalpha()] == list(
        itertools.islice(letters(), len(lettered))
    )

    for site, plain_sheet in sheets(plain.files).items():
        found = re.findall(r"\(id (\d+),.*(?:\n  Lead author (.*)\.\n  Printed as)?",
                           files[f"sheets/{site}.txt"])
        assert found == [(person, ranks.get(person, "")) for person in ids_in(plain_sheet)]


def main():
    plain = check_plain_paper()
    marked = check_footnotes(plain)
    check_leads_of_another_paper(marked)
    check_leads(plain, marked)


main()
