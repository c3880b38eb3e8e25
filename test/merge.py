#!/usr/bin/env python3
"""A long list is merged from a link that an earlier release made, once only. Give it a number of repairs to time that size."""

import json
import sys
import tempfile
import time

sys.dont_write_bytecode = True
from chromium import Chromium, link_to, serving

REPAIRS = int(sys.argv[1]) if len(sys.argv) > 1 else 120
LINES = "document.querySelectorAll('.difference').length"


def link(first_id, titles, cents):
    """An order with a car for every four repairs, and a part for every two, in the first release's format."""
    trip = {"club": "Club", "traveler": "Eva", "max_grams": 23000, "case_grams": 3500, "budget": 65000, "fee": 6500}
    cars = [{"owner": f"Member {n // 2}", "model": f"Car {n}", "paint": "palm", "body": "sedan"} for n in range(REPAIRS // 4)]
    parts = [{"name": f"Part {n}", "pack_size": 4, "cents": cents, "grams": 500, "shop": ""} for n in range(REPAIRS // 2)]
    repairs = [
        {"car": first_id + n % len(cars), "title": title, "urgency": "soon", "needs": [[first_id + n % len(parts), 1]]}
        for n, title in enumerate(titles)
    ]
    wishlist = {name: list(enumerate(things, first_id)) for name, things in [("cars", cars), ("parts", parts), ("repairs", repairs)]}
    order = {"trip": trip, "wishlist": wishlist, "packs": [[first_id + n, 1] for n in range(10)], "complete": []}
    order["complete"] = [first_id + n for n in range(len(titles)) if n % len(parts) < 10]
    return link_to(order)


def press(browser, selector, then, expected):
    found = f"document.querySelector({json.dumps(selector)})"
    browser.wait_for(f"Boolean({found})", True)
    time.sleep(1)  # A quick press where another control has just been is taken for a double click.
    start = time.monotonic()
    browser.evaluate(f"{found}.click()")
    browser.wait_for(then, expected)
    print(f"{selector}: {time.monotonic() - start:.2f} s")


# The copy shares no id with mine. It has the first half of my repairs, as many new ones, and dearer parts.
mine = link(1000, [f"Repair {n}" for n in range(REPAIRS)], 1000)
theirs = link(500_000, [f"Repair {n}" if n < REPAIRS // 2 else f"New {n}" for n in range(REPAIRS)], 1100)

with tempfile.TemporaryDirectory(ignore_cleanup_errors=True) as profile, serving() as address, Chromium(profile) as browser:
    browser.visit(address + mine)
    browser.wait_for_score(f"20 of {REPAIRS} repairs complete")
    browser.visit(address + theirs)
    press(browser, "dialog .primary", LINES, REPAIRS + REPAIRS // 2)

    # Member 0's two cars each lose two repairs and gain two, of which one was and one is complete.
    press(browser, "legend input", "document.querySelector('.result p')?.textContent", f"20 of {REPAIRS} repairs complete, 8.5 kg, $165.00")
    press(browser, "dialog .primary", LINES, 0)
    browser.wait_for("location.hash", "")
    browser.visit(address + theirs)
    press(browser, "dialog .primary", LINES, REPAIRS + REPAIRS // 2 - 8)
