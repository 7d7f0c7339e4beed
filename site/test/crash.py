#!/usr/bin/env python3
"""What the player has done outlasts a browser that's killed.

A browser can wait a minute before it writes its local storage to disk, which a page test can't see.
"""
import os
import sys
import time

sys.dont_write_bytecode = True
from support.chromium import new_device
from support.playing import click_cells, expect_awnings

SECONDS_BEFORE_CRASH = 3

with new_device(os.environ["SITE"]) as device:
    with device.launch(crashes=True) as tab:
        tab.visit("/?play=lesson-1")
        click_cells(tab, "A2 A3")
        time.sleep(SECONDS_BEFORE_CRASH)

    with device.launch() as tab:
        tab.visit("/?play=lesson-1")
        expect_awnings(tab, "A2 A3")
