#!/usr/bin/env python3
"""After one visit, the page opens and works with its server gone. A page test has no service worker."""

import sys
import tempfile

sys.dont_write_bytecode = True
from chromium import Chromium, serving

WORKER_STATE = "navigator.serviceWorker.getRegistration().then(worker => worker?.active?.state)"

with tempfile.TemporaryDirectory(ignore_cleanup_errors=True) as profile:
    with serving() as address, Chromium(profile) as browser:
        browser.visit(address)
        browser.wait_for_score("4 of 12 repairs complete")
        browser.click("Pack Replace the clutch for Odalys")
        browser.wait_for(WORKER_STATE, "activated")
        browser.quit()

    with Chromium(profile) as browser:
        browser.visit(address)
        browser.wait_for_score("5 of 12 repairs complete")
        browser.click("Pack New headlamps for Caridad")
        browser.wait_for_score("7 of 12 repairs complete")
