"""Helpers for the scripts that play the built site."""
import time

AWNINGS = """async () => {
  for (let frame = 0; frame < 2; frame++) await new Promise(requestAnimationFrame)
  const cells = document.querySelectorAll("button[aria-label$=': awning']")
  return [...cells].map(cell => cell.ariaLabel.slice(0, 2)).join(" ")
}"""


def click_cells(tab, names):
    for name in names.split():
        tab.click(f"button[aria-label^='{name}:']")


def expect_awnings(tab, expected):
    tab.wait_for(".cells")
    deadline = time.monotonic() + 20
    while (found := tab.run(AWNINGS)) != expected:
        assert time.monotonic() < deadline, f"the awnings should be on {expected}, not {found!r}"
