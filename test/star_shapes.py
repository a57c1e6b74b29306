#!/usr/bin/env python3
"""Checks, from pictures, that won stars are solid and others hollow. A page test can't force colors."""
import itertools
import sys

sys.dont_write_bytecode = True
from chromium import open_browser

ROADS = ["Dairy Lane", "Orchard Track", "Moor Road", "Ridge Pass", "Night Run"]
SCHEMES = ["light", "dark"]
TAB_STARS = ".best > *"


def set_display(run, scheme, forced):
    run.call("Emulation.setDeviceMetricsOverride", width=1280, height=800, deviceScaleFactor=2, mobile=False)
    features = {"prefers-color-scheme": scheme, "forced-colors": forced, "prefers-reduced-motion": "reduce"}
    run.call("Emulation.setEmulatedMedia", features=[{"name": k, "value": v} for k, v in features.items()])


def stars_seen(run, selector, least_contrast):
    """Each star as it looks: solid, hollow, or ? if it's neither or too faint."""
    run("player.until(() => document.getAnimations().every((it) => it.playState !== 'running'))")
    png = run.call("Page.captureScreenshot")["data"]
    return "".join(
        "★" if middle >= least_contrast else "☆" if middle < 1.1 and boldest >= least_contrast else "?"
        for middle, boldest in run(f"lightMeter.read('{png}', '{selector}')")
    )


def win(run, guess):
    for slot, level in enumerate(guess, 1):
        run(f"player.click('Bottle {slot}, level {level}')")
    run("player.click('Lift the cloth')")


def expect_equal(actual, expected, where):
    assert actual == expected, f"{where}: expected {expected}, and saw {actual}"


with open_browser() as browser, browser.tab("/?crate=dairy-0", "light_meter.js") as run:
    run("player.arrive()")
    win(run, "231")
    for scheme in SCHEMES:
        set_display(run, scheme, "active")
        for road in ROADS:
            run(f"player.goTo('{road}')")
            expect_equal(stars_seen(run, TAB_STARS, 3), "★" + "☆" * 14, f"{scheme}, on {road}")
    print("With forced colors, one star looks won and fourteen don't, whichever road is chosen.")

    # A lucky guess wins one star, a certain one three, and a hint costs one of those.
    for stars, moves in [(1, []), (2, ["Hint", "Ask", "Drive"]), (3, ["Drive"])]:
        with browser.tab("/?crate=dairy-0", "light_meter.js") as run:
            run("player.arrive()")
            for move in moves:
                if move == "Drive":
                    run("player.choose(90, 'Close').then(() => player.click('Drive over the grid'))")
                else:
                    run(f"player.click('{move}')")
            win(run, "231")

            won = "★" * stars + "☆" * (3 - stars)
            for scheme, (forced, contrast) in itertools.product(SCHEMES, [("active", 3), ("none", 1.5)]):
                set_display(run, scheme, forced)
                where = f"{scheme}, with forced colors {forced}"
                run("player.goTo('Night Run')")
                expect_equal(stars_seen(run, TAB_STARS, contrast), won + "☆" * 12, where)
                run("player.goTo('Dairy Lane')")
                expect_equal(stars_seen(run, f"{TAB_STARS}, .star", contrast), won + "☆" * 12 + won, where)
    print("On any display, just the stars that were won are solid, on the tabs and in the result.")
