#!/usr/bin/env python3
"""If the browser won't copy a draft's link, the page says so, and the link still shows.

A page test's browser always copies, so this has the built site's refuse.
"""
import os
import sys

sys.dont_write_bytecode = True
from support.chromium import open_site
from support.playing import click_cells, eventually, open_fair_draft

REFUSE = """() => {
  navigator.clipboard.writeText = () => Promise.reject(new DOMException("", "NotAllowedError"))
}"""
REMARK = "() => document.querySelector('.remark').textContent"
LINK = "() => document.querySelector('input[aria-label=Link]')?.value.split('?play=')[1]"

with open_site(os.environ["SITE"]) as tab:
    open_fair_draft(tab)
    tab.run(REFUSE)
    tab.click(".sharing button:not(.primary):enabled")
    eventually(tab, REMARK, "This browser wouldn't copy it.")
    eventually(tab, LINK, "home-ppp2-43pp-xxpp-sppp-xxx1-x21x")
    click_cells(tab, "A1")
    eventually(tab, REMARK, "")
