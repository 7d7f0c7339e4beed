#!/usr/bin/env python3
"""A drag with the right button paints Open, and the middle button paints nothing.

A page test only drags with the main button, so this sends the built site the events by hand.
"""
import os
import sys

sys.dont_write_bytecode = True
from support.chromium import open_site
from support.playing import click_cells, eventually, middle_of, mouse, open_fair_draft

# Gives the draft's picture, its people's numbers and its signs.
DRAFT = """() => {
  const all = selector => [...document.querySelectorAll(selector)]
  const symbols = { awning: "A", open: ".", building: "#", station: "S" }
  const cells = all(".cells button").map(cell => symbols[cell.ariaLabel.split(/: |,/)[1]] ?? "P")
  return [
    cells.join("").match(/.{4}/g).join("/"),
    all(".crowd text").map(number => number.textContent).join(" "),
    all(".places [aria-pressed=true]").map(sign => sign.ariaLabel),
  ]
}"""

FAIR_DRAFT = [
    ".AAP/PP.A/##.A/SA..",
    "2 4 3",
    ["Baker Lane: sign of 2", "Candle Lane: sign of 1", "Fourth Street: sign of 1"],
]

OPENED_DRAFT = [
    ".AAP/.P.A/.#.A/S...",
    "3 2",
    ["Baker Lane: sign of 1", "Candle Lane: sign of 1", "Fourth Street: sign of 0"],
]

# Gives the marks in a puzzle's third row, and what's said of them.
THIRD_ROW = """() => [
  [8, 9, 10, 11].map(cell => document.getElementById(`cell-${cell}`).ariaLabel).join(", "),
  document.querySelector(".standing").textContent,
]"""


def drag(tab, names, button):
    points = [middle_of(tab, name) for name in names.split()]
    mouse(tab, "mousePressed", points[0], button)
    for point in points[1:]:
        mouse(tab, "mouseMoved", point, button)
    mouse(tab, "mouseReleased", points[-1], button)


with open_site(os.environ["SITE"]) as tab:
    open_fair_draft(tab)
    eventually(tab, DRAFT, FAIR_DRAFT)

    tab.click(".brushes button:nth-child(4)")  # Person.
    drag(tab, "A2 A4 D4", button="right")
    eventually(tab, DRAFT, OPENED_DRAFT)
    drag(tab, "A1", button="middle")
    eventually(tab, DRAFT, OPENED_DRAFT)
    tab.click("[aria-label=Undo]")
    eventually(tab, DRAFT, FAIR_DRAFT)

    # In a puzzle, it passes over a cell that's marked otherwise than its first.
    tab.visit("/?play=lesson-1")
    tab.wait_for(".standing")
    click_cells(tab, "B3")
    drag(tab, "A3 D3", button="right")
    marks = "A3: open, B3: awning, C3: open, D3: open"
    eventually(tab, THIRD_ROW, [marks, "3 cells undecided, 1 clue broken"])
