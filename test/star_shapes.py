#!/usr/bin/env python3
"""Checks in pictures that just the won stars are solid. A page test can't force colors."""
import itertools
import sys

sys.dont_write_bytecode = True
from checks import expect_equal
from chromium import open_browser

ROADS = ["Dairy Lane", "Orchard Track", "Moor Road", "Ridge Pass", "Night Run"]
SCHEMES = ["light", "dark"]
LEAST_CONTRAST = {"active": 3, "none": 1.5}  # By whether colors are forced.
TAB_STARS = ".best > *"


def set_display(tab, scheme, forced):
    window = {"width": 1280, "height": 800, "deviceScaleFactor": 2, "mobile": False}
    tab.call("Emulation.setDeviceMetricsOverride", **window)
    tab.call("Emulation.setEmulatedMedia", features=[
        {"name": "prefers-color-scheme", "value": scheme},
        {"name": "forced-colors", "value": forced},
        {"name": "prefers-reduced-motion", "value": "reduce"},
    ])


def stars_seen(tab, selector, least):
    """Each star as it looks: solid, hollow, or ? if it's neither or too faint."""
    tab.run("player.until(() => document.getAnimations().every((it) => it.playState !== 'running'))")
    png = tab.call("Page.captureScreenshot")["data"]
    return "".join(
        "★" if middle >= least else "☆" if middle < 1.1 and boldest >= least else "?"
        for middle, boldest in tab.run(f"lightMeter.read('{png}', '{selector}')")
    )


def win(tab, guess):
    tab.run(f"player.fillIn('{guess}')")
    tab.run("player.click('Lift the cloth')")


with open_browser() as browser, browser.tab("/?crate=dairy-0", "light_meter.js") as tab:
    win(tab, "231")
    for scheme in SCHEMES:
        set_display(tab, scheme, "active")
        for road in ROADS:
            tab.run(f"player.goTo('{road}')")
            seen = stars_seen(tab, TAB_STARS, LEAST_CONTRAST["active"])
            expect_equal(seen, "★" + "☆" * 14, f"{scheme}, on {road}")
    print("With forced colors, one star looks won and fourteen don't, whichever road is chosen.")

    # A lucky guess wins one star, a certain one three, and a hint costs one of those.
    drive = "Drive over the grid"
    for stars, moves in [(1, []), (2, ["Hint", "Ask", drive]), (3, [drive])]:
        with browser.tab("/?crate=dairy-0", "light_meter.js") as tab:
            for move in moves:
                tab.run("player.choose(90, 'Close')")
                tab.run(f"player.click('{move}')")
            win(tab, "231")

            won = "★" * stars + "☆" * (3 - stars)
            for scheme, (forced, contrast) in itertools.product(SCHEMES, LEAST_CONTRAST.items()):
                set_display(tab, scheme, forced)
                where = f"{scheme}, with forced colors {forced}"
                tab.run("player.goTo('Night Run')")
                expect_equal(stars_seen(tab, TAB_STARS, contrast), won + "☆" * 12, where)
                tab.run("player.goTo('Dairy Lane')")
                seen = stars_seen(tab, f"{TAB_STARS}, .star", contrast)
                expect_equal(seen, won + "☆" * 12 + won, where)
    print("On any display, just the stars that were won are solid, on the tabs and in the result.")
