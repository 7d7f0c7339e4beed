#!/usr/bin/env python3
"""At 8 × 8, Add a clue takes under two seconds, and neither it nor painting holds up the page.

A page test's clock stands still while the page works, so this times the built site.
"""
import os
import statistics
import sys

sys.dont_write_bytecode = True
from support.chromium import open_site

# A search for the slowest drafts found these. Each has its rows, and its signs' places.
DRAFTS = [
    ("P..A...A/AAA#PP.#/...AA..A/..#A#.../....P.#./A..PPPAA/......A./...SAAAP", "1111000011010111"),
    (".......A/P......S/.AA...../.AAA.A../A....P../....A.../AA.....A/A..PA.#A", "1000001111111000"),
]

HELPERS = """() => {
  const text = selector => document.querySelector(selector).textContent
  window.frame = () => new Promise(requestAnimationFrame)
  window.settle = async () => {
    do await frame(); while (text(".verdict") == "Checking…" || text(".remark").endsWith("…"))
    return text(".remark")
  }
  window.paint = (cell, key) => document.getElementById(`cell-${cell}`)
    .dispatchEvent(new KeyboardEvent("keydown", { key, bubbles: true }))
  window.press = name => [...document.querySelectorAll("button")]
    .find(button => (button.ariaLabel ?? button.textContent) == name).click()
}"""

# Gives the time that the page took to draw each change. A frame itself is slow without a GPU.
DRAW = """async (cells, signs) => {
  press("8 × 8")
  await frame()
  press("Start over")
  await frame()
  paint(cells.indexOf("S"), "s")
  const times = []
  for (const [cell, symbol] of [...cells].entries()) {
    const start = performance.now()
    const key = { A: "a", P: "p", "#": "b" }[symbol]
    if (!key) continue
    const drawn = new Promise(resolve => new MutationObserver(resolve)
      .observe(document.getElementById(`cell-${cell}`), { attributeFilter: ["aria-label"] }))
    paint(cell, key)
    await drawn
    times.push(performance.now() - start)
    await frame()
  }
  for (const [place, sign] of [...signs].entries()) {
    if (sign == "1") document.getElementById(`sign-${place}`).click()
  }
  await settle()
  return times
}"""

# Gives what it said, how long it took, and the longest wait for a frame meanwhile.
ADD_CLUE = """async () => {
  const start = performance.now()
  let last = start, longest = 0, isOver = false
  press("Add a clue")
  const said = settle().finally(() => isOver = true)
  while (!isOver) {
    await frame()
    longest = Math.max(longest, performance.now() - last)
    last = performance.now()
  }
  const result = [await said, last - start, longest]
  press("Undo")
  await settle()
  return result
}"""

with open_site(os.environ["SITE"]) as tab:
    tab.visit("/?make")
    tab.wait_for(".cells")
    tab.run(HELPERS)
    for rows, signs in DRAFTS:
        painting = statistics.median(tab.run(DRAW, rows.replace("/", ""), signs))

        # The best of three, since other tests may have the processor.
        remarks, totals, waits = zip(*(tab.run(ADD_CLUE) for _ in range(3)))
        clue, wait = min(totals), min(waits)
        print(f"painting {painting:.0f} ms, a clue {clue:.0f} ms, its longest frame {wait:.0f} ms")
        assert all(remark.startswith("Added") for remark in remarks), remarks
        assert clue < 2000 and wait < clue / 2
        assert painting < 33  # Two frames.
