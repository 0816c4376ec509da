#!/usr/bin/env python3
"""Whatever has been painted or wiped, the picture is the one that a new page paints of that game.

It takes every kind of step once, in an order that's drawn from a seed. Pass one to try another.
"""
import random
import sys
import time

from support.chromium import GPU_FLAGS, Browser, wait_until

seed = int(sys.argv[1]) if len(sys.argv) > 1 else 1
rng = random.Random(seed)

# Chromium spaces letters differently below a pixel ratio of 1.5, and keeps to that after a zoom.
size = (320, 640, 1.5)


def swap():
    tab.press(rng.sample("abcdefgh", 2))


def note():
    tab.click(f"{rng.choice('ABCDEFGH')} weighs 3 kg")


def trial(meanwhile=lambda: None):
    tab.press("s")
    tab.wait_for("Spinning…")
    meanwhile()
    wait_until("the drum stops", lambda: not tab.shows("Spinning…"))


def restart():
    with tab.losing_canvas():
        browser.restart_graphics()


def restart_in_a_spin():
    trial(meanwhile=restart)


def restart_while_hidden():
    with tab.losing_canvas():
        tab.set_hidden(True)
        browser.restart_graphics()
        time.sleep(rng.choice([0, 1.5]))
        tab.set_hidden(False)


def zoom():
    """The canvas has as many pixels as before, but its numbers have to be larger."""
    global size
    size = (240, 480, 2)
    tab.resize(*size)


def restart_in_a_walk():
    """The camera follows the extractor, so the floor is painted afresh for each picture."""
    trial()
    tab.click("Full speed")
    tab.wait_for("Run it anyway")
    tab.click("Run it anyway")
    time.sleep(rng.uniform(1, 3))
    restart()
    tab.wait_for("It walked off!")


def expect_new_page_agrees(history):
    new_page = browser.open(size=size)
    tab.rest()
    wait_until(
        f"the picture is a new page's, after {', '.join(history)} (seed {seed})",
        lambda: tab.picture() == new_page.picture(),
    )
    new_page.close()


steps = [swap, note, trial, restart, restart_in_a_spin, restart_while_hidden, zoom]
rng.shuffle(steps)

# The game has to be unfinished for the others. Chestnut never starts one swap from balance.
steps.append(restart_in_a_walk)

with Browser(GPU_FLAGS) as browser:
    tab = browser.open("?batch=chestnut&deal=7", size)
    tab.rest()
    for count, step in enumerate(steps, 1):
        step()
        expect_new_page_agrees([taken.__name__ for taken in steps[:count]])
