#!/usr/bin/env python3
"""A mouse paints only while its button is down, even if the page never hears it let go.

That happens when another window takes the mouse in the middle of a drag. A page test always lets
go, so this sends the built site the events by hand.
"""
import os
import sys

sys.dont_write_bytecode = True
from support.chromium import open_site
from support.playing import expect_awnings

MIDDLE = """name => {
  const box = document.querySelector(`button[aria-label^="${name}:"]`).getBoundingClientRect()
  return { x: box.x + box.width / 2, y: box.y + box.height / 2 }
}"""


def mouse(tab, event, cell, button):
    tab.call("Input.dispatchMouseEvent", type=event, button=button, **tab.run(MIDDLE, cell))


with open_site(os.environ["SITE"]) as tab:
    tab.visit("/?play=lesson-1")
    tab.wait_for(".cells")
    mouse(tab, "mousePressed", "A3", "left")
    mouse(tab, "mouseMoved", "B3", "left")
    for cell in ["D3", "D2", "D1"]:
        mouse(tab, "mouseMoved", cell, "none")
    expect_awnings(tab, "A3 B3")

    # The same, with no move before the release is lost.
    mouse(tab, "mousePressed", "D1", "left")
    for cell in ["D2", "D3"]:
        mouse(tab, "mouseMoved", cell, "none")
    expect_awnings(tab, "D1 A3 B3")

    # Each drag has ended, and is a move of its own.
    tab.click("[aria-label=Undo]")
    expect_awnings(tab, "A3 B3")
