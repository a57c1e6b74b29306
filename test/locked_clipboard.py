#!/usr/bin/env python3
"""Checks that the page shows a link that the browser won't copy. A page test can't refuse one."""
import re
import sys

sys.dont_write_bytecode = True
from chromium import open_browser

BUTTONS = [("Pack for a friend", "night-packed-[a-z]{10}"), ("Copy a link to this crate", "night-3")]
TOAST = "document.querySelector('.toast')"

with open_browser() as browser:
    for button, code in BUTTONS:
        with browser.tab("/?crate=night-3", "locked_clipboard.js") as tab:
            tab.run("player.fillIn('251443')")
            tab.run(f"player.click('{button}').then(() => player.until(() => {TOAST}))")
            shown = tab.run(f"{TOAST}.textContent")
            start = re.escape(f"This crate is at {browser.origin}/?crate=")
            assert re.search(start + code, shown), shown
            print(f"{button} shows its address.")
