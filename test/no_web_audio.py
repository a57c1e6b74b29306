#!/usr/bin/env python3
"""Checks that a game can be won in a browser with no Web Audio. A page test can't take it away."""
import json
import sys

sys.dont_write_bytecode = True
from checks import expect_equal
from chromium import open_browser


def texts(tab, selector):
    matches = f"[...document.querySelectorAll({json.dumps(selector)})]"
    return [" ".join(text.split()) for text in tab.run(f"{matches}.map((it) => it.innerText)")]


def expect_no_complaint(tab):
    expect_equal(tab.run("errors"), [], "The errors")
    notices = texts(tab, ".toast, [role=alert], dialog, #muted")
    expect_equal([notice for notice in notices if notice], [], "The notices")


with open_browser() as browser, browser.tab("/?crate=dairy-0", "no_web_audio.js") as tab:
    tab.run("player.choose(90, 'Close').then(() => player.click('Drive over the grid'))")
    expect_no_complaint(tab)
    tab.run("player.until(() => !player.find('Hint').disabled)")  # The truck has stopped.
    lanes = ["Level 1 1 bottle", "Level 2 1 bottle", "Clinks none"]
    expect_equal(texts(tab, "[aria-label='Crossing 1'] li"), lanes, "The trace")
    expect_equal(texts(tab, "#tally b"), ["only one arrangement fits"], "The tally")

    tab.run("player.fillIn('231').then(() => player.click('Lift the cloth'))")
    expect_equal(texts(tab, "#verdict .won b"), ["Right", "Certain", "Thrifty"], "The stars")
    expect_no_complaint(tab)
    print("With no Web Audio, the trace is drawn and the game is won, with no error or notice.")
