#!/usr/bin/env python3
"""The picture comes back by itself when the browser's graphics restart."""
from support.chromium import GPU_FLAGS, Browser, wait_until

with Browser(GPU_FLAGS) as browser:
    tab = browser.open("?batch=chestnut&deal=7")
    tab.press("s")
    tab.wait_for("4.43 kg toward H, leaning to G")
    tab.rest()
    before = tab.picture()
    with tab.losing_canvas():
        browser.restart_graphics()
    wait_until("the picture is as it was", lambda: tab.picture() == before)

    tab.press("abs")
    tab.wait_for("Spinning…")
    with tab.losing_canvas():
        browser.restart_graphics()
    tab.wait_for("3.71 kg toward H, leaning to G")
    tab.rest()
    restarted = tab.picture()

with Browser(GPU_FLAGS) as browser:
    tab = browser.open("?batch=chestnut&deal=7")
    tab.press("s")
    tab.wait_for("4.43 kg toward H, leaning to G")
    tab.press("abs")
    tab.wait_for("3.71 kg toward H, leaning to G")
    tab.rest()
    assert tab.picture() == restarted, "a restart during a spin changed the picture"
