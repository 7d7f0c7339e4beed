#!/usr/bin/env python3
"""A mouse paints only while its button is down, even if the page never hears it let go.

That happens when another window takes the mouse in the middle of a drag. A page test always lets
go, so this sends the built site the events by hand.
"""
import os
import sys

sys.dont_write_bytecode = True
from support.chromium import open_site
from support.playing import expect_awnings, middle_of, mouse

with open_site(os.environ["SITE"]) as tab:
    tab.visit("/?play=lesson-1")
    tab.wait_for(".cells")
    mouse(tab, "mousePressed", middle_of(tab, "A3"))
    mouse(tab, "mouseMoved", middle_of(tab, "B3"))
    for cell in ["D3", "D2", "D1"]:
        mouse(tab, "mouseMoved", middle_of(tab, cell), button="none")
    expect_awnings(tab, "A3 B3")

    # The same, with no move before the release is lost.
    mouse(tab, "mousePressed", middle_of(tab, "D1"))
    for cell in ["D2", "D3"]:
        mouse(tab, "mouseMoved", middle_of(tab, cell), button="none")
    expect_awnings(tab, "D1 A3 B3")

    # Each drag has ended, and is a move of its own.
    tab.click("[aria-label=Undo]")
    expect_awnings(tab, "A3 B3")
