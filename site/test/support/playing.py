"""Helpers for the scripts that play the built site."""
import time

AWNINGS = """async () => {
  for (let frame = 0; frame < 2; frame++) await new Promise(requestAnimationFrame)
  const cells = document.querySelectorAll("button[aria-label$=': awning']")
  return [...cells].map(cell => cell.ariaLabel.slice(0, 2)).join(" ")
}"""

MIDDLE = """name => {
  const box = document.querySelector(`button[aria-label^="${name}:"]`).getBoundingClientRect()
  return { x: box.x + box.width / 2, y: box.y + box.height / 2 }
}"""


def click_cells(tab, names):
    for name in names.split():
        tab.click(f"button[aria-label^='{name}:']")


def expect_awnings(tab, expected):
    tab.wait_for(".cells")
    deadline = time.monotonic() + 20
    while (found := tab.run(AWNINGS)) != expected:
        assert time.monotonic() < deadline, f"the awnings should be on {expected}, not {found!r}"


def middle_of(tab, name):
    """The point in the window that's in the middle of a cell such as "B3"."""
    return tab.run(MIDDLE, name)


def mouse(tab, event, point, button="left"):
    """Sends one event. For a move, `button` is the one that's held, or "none"."""
    tab.call("Input.dispatchMouseEvent", type=event, button=button, **point)
