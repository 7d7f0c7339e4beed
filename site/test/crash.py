#!/usr/bin/env python3
"""What the player has done outlasts a browser that's killed.

A browser can wait a minute before it writes its local storage to disk, which a page test can't see.
"""
import os
import sys
import time

sys.dont_write_bytecode = True
from support.chromium import new_device
from support.playing import click_cells, expect_awnings

SECONDS_BEFORE_CRASH = 3

with new_device(os.environ["SITE"]) as device:
    with device.launch(crashes=True) as tab:
        tab.visit("/?play=lesson-1")
        click_cells(tab, "A2 A3")
        time.sleep(SECONDS_BEFORE_CRASH)

    with device.launch() as tab:
        tab.visit("/?play=lesson-1")
        expect_awnings(tab, "A2 A3")


def show(tab, lesson):
    tab.click("[aria-label=Puzzles]")
    tab.click(f"dialog a[href='?play=lesson-{lesson}']")


# Every kind of progress survives, even over an older save that did reach the disk. Each row is a
# visit: how it ends, its lesson, its moves, and then the awnings of both lessons.
VISITS = [
    ("quit", 1, "A2", ["A2", ""]),
    ("crash", 1, "A3 D1 Undo", ["A2 A3", ""]),
    ("crash", 2, "B1", ["A2 A3", "B1"]),
    ("crash", 1, "B3 C3", ["A2 A3 B3 C3", "B1"]),
    ("crash", 1, "Start", ["", "B1"]),
]

with new_device(os.environ["SITE"]) as device:
    for ending, lesson, moves, awnings in VISITS:
        with device.launch(crashes=ending == "crash") as tab:
            tab.visit(f"/?play=lesson-{lesson}")
            for move in moves.split():
                tab.click(f"button[aria-label^='{move}']:enabled")
            time.sleep(SECONDS_BEFORE_CRASH)

        with device.launch() as tab:
            tab.visit("/?play=lesson-1")
            expect_awnings(tab, awnings[0])
            show(tab, lesson=2)
            expect_awnings(tab, awnings[1])

    with device.launch() as tab:
        tab.visit("/")
        tab.click("[aria-label=Puzzles]")
        tab.wait_for("a[aria-label='Lesson 1: Not a drop, solved']")

# So does the draft.
with new_device(os.environ["SITE"]) as device:
    for ending, cells, awnings in [("quit", "A1", "A1"), ("crash", "B1 C2", "A1 B1 C2")]:
        with device.launch(crashes=ending == "crash") as tab:
            tab.visit("/?make")
            click_cells(tab, cells)
            time.sleep(SECONDS_BEFORE_CRASH)

        with device.launch() as tab:
            tab.visit("/?make")
            expect_awnings(tab, awnings)
