"""Helpers for the scripts that play the built site."""
import time

TWO_FRAMES = """async () => {
  for (let frame = 0; frame < 2; frame++) await new Promise(requestAnimationFrame)
}"""

AWNINGS = """() => {
  const cells = document.querySelectorAll("button[aria-label$=': awning']")
  return [...cells].map(cell => cell.ariaLabel.slice(0, 2)).join(" ")
}"""

MIDDLE = """name => {
  const box = document.querySelector(`button[aria-label^="${name}:"]`).getBoundingClientRect()
  return { x: box.x + box.width / 2, y: box.y + box.height / 2 }
}"""


def click_cells(tab, names):
    for name in names.split():
        tab.click(f"button[aria-label^='{name}:']")


def open_fair_draft(tab):
    """Draws .AAP/PP.A/##.A/SA.., with signs on row 4 and columns B and C."""
    tab.visit("/?make")
    tab.click(".sizes button:first-child")
    for brush, cells in [(1, "B1 C1 D2 D3 B4"), (3, "A3 B3"), (4, "D1 A2 B2")]:
        tab.click(f".brushes button:nth-child({brush})")  # Awning, Building and then Person.
        click_cells(tab, cells)
    for street in ["Fourth", "Baker", "Candle"]:
        tab.click(f".places [aria-label^={street}]")


def eventually(tab, question, expected):
    """Lets the page draw, and asks it a question in JavaScript, until it gives this answer."""
    deadline = time.monotonic() + 20
    while True:
        tab.run(TWO_FRAMES)
        if (found := tab.run(question)) == expected:
            return
        assert time.monotonic() < deadline, f"the page should have {expected!r}, not {found!r}"


def expect_awnings(tab, expected):
    tab.wait_for(".cells")
    eventually(tab, AWNINGS, expected)


def middle_of(tab, name):
    """The point in the window that's in the middle of a cell such as "B3"."""
    return tab.run(MIDDLE, name)


def mouse(tab, event, point, button="left"):
    """Sends one event. For a move, `button` is the one that's held, or "none"."""
    tab.call("Input.dispatchMouseEvent", type=event, button=button, **point)
