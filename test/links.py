#!/usr/bin/env python3
"""Undo and Redo outlast links that are pasted in a row. Only a real address bar and folder show whether a link reloads the page."""

import json
import sys
import tempfile

sys.dont_write_bytecode = True
from chromium import Chromium, link_to, serving

with open("site/src/example_before_tax.json", encoding="utf-8") as file:
    EXAMPLE = json.load(file)


def link(club):
    order = EXAMPLE | {"trip": EXAMPLE["trip"] | {"club": club}}
    return link_to(order)


def press(browser, text):
    found = f"[...document.querySelectorAll('dialog button')].find(it => it.textContent == {json.dumps(text)})"
    browser.wait_for(f"Boolean({found})", True)
    browser.evaluate(f"{found}.click()")
    browser.wait_for("document.querySelector('dialog')", None)


def decline(browser, address):
    browser.visit(address)
    press(browser, "Keep mine")
    browser.wait_for("location.hash", "")


def wait_for_summary(browser, score, total):
    browser.wait_for_score(f"{score} repairs complete")
    browser.wait_for("document.querySelector('.gauge:last-child .used').textContent", f"{total} of $650.00")


with tempfile.TemporaryDirectory(ignore_cleanup_errors=True) as profile, serving() as address, Chromium(profile) as browser:
    browser.visit(address + link("My club"))
    browser.wait_for("document.querySelector('hgroup b')?.textContent", "My club")
    browser.wait_for("location.hash", "")
    decline(browser, address + link("Eva"))
    browser.click("Edit Caridad's 1956 Ford Sunliner")
    press(browser, "Remove car")
    wait_for_summary(browser, "3 of 10", "$243.80")

    decline(browser, address + link("Ana"))
    browser.click("Undo")
    wait_for_summary(browser, "4 of 12", "$369.69")
    decline(browser, address + link("Eva"))
    browser.click("Redo")
    wait_for_summary(browser, "3 of 10", "$243.80")

    browser.call("Page.reload")
    browser.wait_for("document.querySelector('[aria-label=Undo]')?.disabled", True)
    wait_for_summary(browser, "3 of 10", "$243.80")
    assert browser.evaluate("[location.href, document.querySelector('dialog')]") == [address, None]
