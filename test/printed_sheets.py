#!/usr/bin/env -S python3 -B
"""Prints plans to Letter and to A4, and reads back which page each weight is on."""
import json
import os
import random
import re
import sys

from support import chromium, pdf

PAPERS = {"Letter": (8.5, 11), "A4": (8.27, 11.69)}
MARGIN = 0.4  # Chromium's default. These are all in inches.

# The id, name, alpha acid, oil, stock and price of the example's lots that can be dosed.
LOTS = [
    (1, "Sunfleck", 13.8, 2.6, 150, 48),
    (2, "Tidewater", 9.2, 1.4, 220, 30),
    (3, "Parson’s Gold", 5.9, 0.9, 400, 17),
    (5, "Ironbark", 16.5, 3.1, 180, 29),
    (6, "Foxfire", 12.1, 2.2, 55, 36),
]
ADDITIONS = [("boil", 60, 1200), ("boil", 10, 1500), ("whirlpool", 20, 4000), ("dry_hop", 0, 8000)]


def bench(shares, additions=ADDITIONS, bittering_id=None, bag_size=None):
    """The example as it's saved, with a blend of these shares on Taper over 5 batches."""
    hop = dict(name="Lodestar", alpha=11.5, oil=2, stock=38, price=32, ratings=[3] * 6)
    recipe = dict(name="Towpath Pale", liters=2000, gravity=1.05, other_costs=1150, hop=hop)
    recipe["batches_needed"] = 12
    recipe["additions"] = [dict(zip(["stage", "minutes", "grams"], it)) for it in additions]
    facts = ["id", "name", "alpha", "oil", "stock", "price"]
    lots = [dict(zip(facts, lot), ratings=[3] * 6, bag_size=bag_size) for lot in LOTS]
    blend = dict(id=7, ingredients=[dict(lot_id=id, share=share) for id, share in shares.items()])
    plan = dict(replacement_ids=[7], pace="taper", span=5, bittering_id=bittering_id)
    return dict(recipe=recipe, lots=lots, blends=[blend], next_id=8, plan=plan)


def open_plan(tab, saved):
    tab.run(f"localStorage.bench = {json.dumps(json.dumps(saved))}")
    tab.visit()
    tab.wait_for("""
        [...document.querySelectorAll("[role=tab]")].find(it => it.textContent == "Plan")?.click(),
        !!document.querySelector(".brew-sheet li")""")


def read_parts(page):
    """Each part of a sheet that's on a page, as its title, its additions and their weights."""
    parts = []
    for at, text in enumerate(page):
        if title := re.search(r"Batch(es)? [\d,–]+$", text):
            if not parts or parts[-1][0] != title[0]:
                parts.append((title[0], [], []))
        elif re.fullmatch(r"(Boil|Whirlpool) \d+ min|Dry hop", text):
            assert parts, f"{text} has no batch above it"
            parts[-1][1].append(text)
        elif re.fullmatch(r"[\d,]+ g", text):
            assert parts, f"{text} {page[at + 1]} has no batch above it"
            parts[-1][2].append(f"{text} {page[at + 1]}")
    return parts


def print_plan(tab, paper):
    pages = pdf.read_pages(tab.pdf(*PAPERS[paper]))
    return sum(pages, []), [part for page in pages for part in read_parts(page)]


def six_short_sheets_are_each_whole(tab, paper):
    open_plan(tab, bench({1: 40, 2: 60}, bittering_id=5, bag_size=5))
    texts, parts = print_plan(tab, paper)
    assert "$5,625.00" in texts
    assert [part[0] for part in parts] == [f"Batch {n}" for n in range(1, 6)] + ["Batches 6–12"]
    assert parts[0][2][-3:] == ["6,666 g Lodestar", "568 g Sunfleck", "852 g Tidewater"]


def a_long_sheet_breaks_between_additions(tab, paper):
    additions = ADDITIONS + [("whirlpool", 20, 500)] * 16
    open_plan(tab, bench({1: 25, 2: 25, 3: 25, 6: 25}, additions))
    parts = [part for part in print_plan(tab, paper)[1] if part[0] == "Batch 1"]
    assert len(parts) > 1 and sum(len(names) for _, names, _ in parts) == 20
    assert all(len(weights) == 5 * len(names) for _, names, weights in parts)


def measure_sheets(tab, paper):
    """Each sheet's title, its additions with their weights, and whether it fits on a page."""
    width, height = (int((side - 2 * MARGIN) * 96) for side in PAPERS[paper])
    window = dict(width=width, height=20_000, deviceScaleFactor=1, mobile=False)
    tab.call("Emulation.setDeviceMetricsOverride", **window)
    tab.call("Emulation.setEmulatedMedia", media="print")
    tab.wait_for("""[...document.querySelectorAll(".brew-sheet table")]
        .every(it => it.querySelectorAll("tr:has(li)").length == it.ariaRowCount - 1)""")
    sheets = tab.run(f"""[...document.querySelectorAll(".brew-sheet")].map(sheet => [
        sheet.querySelector("h4").textContent,
        [...sheet.querySelectorAll("tr:has(li)")].map(row => [
            row.cells[0].textContent,
            [...row.querySelectorAll("li:has(b)")].map(it => it.textContent),
        ]),
        sheet.offsetHeight <= {height},
    ])""")
    tab.call("Emulation.setEmulatedMedia", media="")
    tab.call("Emulation.clearDeviceMetricsOverride")
    return sheets


def every_weight_is_with_its_batch_and_addition(tab, paper):
    """Sheets run from a few lines to several pages, and start at varied heights on the first."""
    draw = random.Random(paper)
    for count in [*range(1, 19), 25, 40]:
        ids = draw.sample([lot[0] for lot in LOTS], draw.choice([2, 4]))
        first, *rest = draw.choices(ADDITIONS, k=count)
        additions = [first] + [(*it[:2], draw.choice([0, 300, 700, 900])) for it in rest]
        shares = {id: 100 // len(ids) for id in ids}
        open_plan(tab, bench(shares, additions, draw.choice([None, 5]), draw.choice([None, 5])))
        parts = print_plan(tab, paper)[1]
        for title, rows, fits in measure_sheets(tab, paper):
            where = f"{title}, with {count} additions,"
            while rows:
                printed_title, names, weights = parts.pop(0)
                here, rows = rows[: len(names)], rows[len(names) :]
                assert printed_title == title and names, f"{where} is parted from its title"
                assert names == [name for name, _ in here], f"{where} has the wrong additions"
                assert weights == [it for _, hops in here for it in hops], f"{where} splits one"
                assert not (fits and rows), f"{where} would fit on one page"
        assert not parts, f"With {count} additions, there is also {parts}"


CHECKS = [
    every_weight_is_with_its_batch_and_addition,
    six_short_sheets_are_each_whole,
    a_long_sheet_breaks_between_additions,
]

if not chromium.find():
    with open(os.environ["SKIP_FILE"], "w") as reason:
        reason.write("There's no Chromium to print with.")
    sys.exit()

with chromium.open_site(os.environ["SITE"]) as tab:
    for paper in PAPERS:
        for check in CHECKS:
            print(f"{paper}: {check.__name__}", flush=True)
            check(tab, paper)
