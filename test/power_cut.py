#!/usr/bin/env python3
"""A change outlasts a browser that's killed, as it is when the power goes."""

import sys
import tempfile
import time

sys.dont_write_bytecode = True
from chromium import Chromium, serving

with tempfile.TemporaryDirectory(ignore_cleanup_errors=True) as profile, serving() as address:
    with Chromium(profile) as browser:
        browser.visit(address)
        browser.wait_for_score("4 of 12 repairs complete")
        browser.click("Pack Replace the clutch for Odalys")

        # Chromium writes local storage to disk five seconds after a first change, and from then on
        # about once a minute.
        time.sleep(8)
        browser.click("Pack New headlamps for Caridad")
        browser.wait_for_score("7 of 12 repairs complete")
        time.sleep(4)
        browser.kill()

    with Chromium(profile) as browser:
        browser.visit(address)
        browser.wait_for_score("7 of 12 repairs complete")
