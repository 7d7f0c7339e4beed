#!/usr/bin/env python3
"""A drag paints the cells that it passes, however few of its positions are reported.

A page test moves a finger in small steps, and lets go just where it last moved to, so this sends
the built site the events by hand.
"""
import os
import sys

sys.dont_write_bytecode = True
from support.chromium import open_site
from support.playing import expect_awnings, mouse

# Gives a point in the window, for one in cells from the map's top left corner.
POINT = """(x, y) => {
  const box = document.querySelector("#cell-0").getBoundingClientRect()
  return { x: box.x + x * box.width, y: box.y + y * box.height }
}"""


def undo(tab):
    tab.click("[aria-label=Undo]")
    expect_awnings(tab, "")


with open_site(os.environ["SITE"]) as tab:
    tab.visit("/?make")
    tab.click(".sizes button:last-child")
    tab.wait_for("#cell-63")

    # Where it's let go is a reported position too.
    mouse(tab, "mousePressed", tab.run(POINT, 0.5, 0.5))
    mouse(tab, "mouseReleased", tab.run(POINT, 5.5, 2.5))
    expect_awnings(tab, "A1 B1 B2 C2 D2 E2 E3 F3")
    undo(tab)

    # A click is no drag, even if the map slides under it, as it can when a scroll bar appears.
    point = tab.run(POINT, 0.95, 0.5)
    mouse(tab, "mousePressed", point)
    tab.run("() => { document.querySelector('.board').style.left = '-8px' }")
    mouse(tab, "mouseReleased", point)
    expect_awnings(tab, "A1")
    undo(tab)

    for at, x in enumerate([0.5, 2.5, 4.5, 6.5, 8.1]):
        event = "touchMove" if at else "touchStart"
        tab.call("Input.dispatchTouchEvent", type=event, touchPoints=[tab.run(POINT, x, 0.5)])
    tab.call("Input.dispatchTouchEvent", type="touchEnd", touchPoints=[])
    expect_awnings(tab, "A1 B1 C1 D1 E1 F1 G1 H1")
