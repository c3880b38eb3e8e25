#!/usr/bin/env python3
"""A change, and the order that was replaced, outlast a browser that's killed, as it is when the power goes."""

import sys
import tempfile
import time

sys.dont_write_bytecode = True
from chromium import Chromium, serving

with tempfile.TemporaryDirectory(ignore_cleanup_errors=True) as profile, serving() as address:
    with Chromium(profile) as browser:
        browser.visit(address)
        browser.wait_for_score("4 of 12 repairs complete")
        browser.click("Pack Replace the clutch for Odalys")

        # Chromium writes local storage to disk five seconds after a first change, and from then on
        # about once a minute.
        time.sleep(8)
        browser.click("Pack New headlamps for Caridad")
        browser.wait_for_score("7 of 12 repairs complete")
        time.sleep(4)
        browser.kill()

    with Chromium(profile) as browser:
        browser.visit(address)
        browser.wait_for_score("7 of 12 repairs complete")
        browser.click("Pack Charge the battery for Lázaro")
        time.sleep(8)
        browser.choose("Start a new order")
        for name in ["Los Clásicos", "Eva"]:
            browser.fill_next_blank(name)
        browser.evaluate("document.querySelector('dialog form').requestSubmit()")
        browser.wait_for_score("0 of 0 repairs complete")
        time.sleep(4)
        browser.kill()

    with Chromium(profile) as browser:
        browser.visit(address)
        browser.wait_for_score("0 of 0 repairs complete")
        browser.choose("Bring back Amigos del Almendrón, with 12 repairs")
        browser.wait_for_score("8 of 12 repairs complete")
