#!/usr/bin/env python3
"""A clue is red when it's broken, and at no other time.

The page tests only see a clue's data-verdict, and can't read a color outside a canvas. So this
plays the built site, and looks at the pixels.
"""
import os
import sys

sys.dont_write_bytecode = True
from support.chromium import open_site
from support.playing import click_cells

# Lets the page draw its last change, and skips to the end of each fade.
SETTLE = """async () => {
  for (let frame = 0; frame < 2; frame++) await new Promise(requestAnimationFrame)
  for (const fade of document.getAnimations()) {
    if (isFinite(fade.effect.getComputedTiming().endTime)) fade.finish()
  }
}"""

# Gives the RGBA bytes of each matching element's part of a screenshot.
CROP = """async (png, selector) => {
  const bytes = Uint8Array.from(atob(png), letter => letter.charCodeAt(0))
  const picture = await createImageBitmap(new Blob([bytes]))
  const canvas = new OffscreenCanvas(picture.width, picture.height).getContext("2d")
  canvas.drawImage(picture, 0, 0)
  return [...document.querySelectorAll(selector)].map(element => {
    const { x, y, width, height } = element.getBoundingClientRect()
    return [...canvas.getImageData(x, y, width, height).data]
  })
}"""


def color_of(rgba):
    """A color has to fill a fifth of the picture, which a hat can't. But any red is noticed."""
    pixels = list(zip(rgba[0::4], rgba[1::4], rgba[2::4]))
    reds = sum(r > 150 and r > 2 * max(g, b) for r, g, b in pixels)
    greens = sum(g > 150 and g > 25 + max(r, b) for r, g, b in pixels)
    if reds > 0:
        return "red" if reds > len(pixels) / 5 else "partly-red"
    return "green" if greens > len(pixels) / 5 else "plain"


def colors(tab, selector):
    tab.run(SETTLE)
    png = tab.call("Page.captureScreenshot")["data"]
    return [color_of(rgba) for rgba in tab.run(CROP, png, selector)]


def expect_colors(tab, selector, expected):
    found = " ".join(colors(tab, selector))
    assert found == expected, f"{selector} should be {expected}, but is {found}"


with open_site(os.environ["SITE"]) as tab:
    #     1 # . .         The signs are listed by column and then by row: C, D, 3, 4.
    #     . # . 1
    #     . . . # =3      The gauge is in the hint for the person on A1.
    #     # # S . =0
    #     - - =2 =1
    tab.visit("/?play=lesson-3")
    for clicks, people, signs, gauge in [
        ("A1", "plain plain", "plain plain plain plain", "plain"),
        ("A2 A3 B3 C3", "red plain", "plain plain green plain", "red"),  # Too dry.
        ("C3 D4", "green plain", "plain plain red red", "green"),
        ("B3 C2", "red green", "plain plain red red", "red"),  # Too wet.
    ]:
        click_cells(tab, clicks)
        expect_colors(tab, ".crowd .person", people)
        expect_colors(tab, ".sign", signs)
        for badges, clues in [(".crowd .stamp", people), (".sign .stamp", signs)]:
            expect_colors(tab, badges, " ".join(it for it in clues.split() if it != "plain"))
        expect_colors(tab, ".gauge .wanted span", gauge)

    tab.click("[aria-label='How to play']")
    expect_colors(tab, ".rule .person", "plain red")

    # On a solved map each number takes its owner's color, which is never red.
    tab.visit("/?play=lesson-5")
    click_cells(tab, "B1 C1 D1 E2 E3 B4 E4 D5")
    tab.wait_for(".rain.over")
    left_behind = colors(tab, ".gone")
    assert len(left_behind) == 6 and set(left_behind) <= {"plain", "green"}, left_behind
