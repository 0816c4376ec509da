#!/usr/bin/env python3
"""Jars that the page has shown outlast a browser that's killed."""
import time

from support.chromium import Browser, wait_until


def win_clover(browser, asks):
    tab = browser.open("?batch=clover&deal=7")
    tab.press("s")
    tab.wait_for("2.83 kg toward E")
    if asks:
        tab.click("Ask the beekeeper")
    tab.press("fh")

    # Chromium writes its first 5 seconds of saves to the disk, and then waits for a minute.
    time.sleep(4)
    tab.click("Full speed")
    tab.wait_for("A golden run!")
    assert tab.run("document.querySelector('.advice .jars').ariaLabel") == f"{3 - asks} of 3 jars"


with Browser() as browser:
    for asks in [False, True]:
        win_clover(browser, asks)
        time.sleep(5)
        browser.kill()
        browser.start()
        tab = browser.open()
        wait_until(
            "clover's best is 3 jars",
            lambda: tab.run("document.querySelector('nav button').ariaLabel") == "Clover, best 3 of 3 jars",
        )

        # Another deal makes way for clover 7, whichever moment the game has gone back to.
        tab.click("Linden")
        wait_until("linden is dealt or offered", lambda: tab.shows("Linden honey") or tab.shows("Deal linden"))
        if tab.shows("Deal linden"):
            tab.click("Deal linden")
        tab.wait_for("Linden honey")
