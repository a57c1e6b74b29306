#!/usr/bin/env python3
"""Checks that the page gives away no more of a covered crate than its crossings have told.

It plays the same game on two crates that differ in every slot, but that sound alike on the
crossings made. Every frame's whole markup, and every sound's samples, have to be the same.

Then it plays by ear on two crates that don't sound alike, and the markup still has to be the same.
"""
import os
import sys

sys.dont_write_bytecode = True
from chromium import open_browser

# Two crates, two speeds at which they sound alike over close bars, and one at which they don't.
PAIRS = [
    ("night-25", "night-35", 90, 120, 180),  # 4 2 2 4 1 4 and 5 3 1 3 2 2
    ("night-4", "night-36", 210, 270, 60),  # 1 1 5 3 4 2 and 2 5 2 1 3 4
    ("night-8", "night-20", 270, 300, 120),  # 4 2 1 1 5 4 and 5 3 2 4 4 2
]

# Two crates, and two speeds at which they sound different over close bars.
PAIRS_BY_EAR = [
    ("dairy-0", "dairy-1", 90, 150),  # 2 3 1 and 3 2 2
    ("night-3", "night-4", 90, 150),  # 5 4 3 2 3 5 and 1 1 5 3 4 2
]


def click(label, seconds=0.2):
    return f"player.click('{label}').then(() => camera.roll({seconds}))"


def drive(speed, seconds):
    return f"player.choose({speed}, 'Close').then(() => {click('Drive over the grid', seconds)})"


def fill_in(levels):
    return f"player.fillIn('{levels}', () => camera.roll(0.2))"


def game(first_speed, second_speed):
    """Uses every control that could tell something about the crate, short of lifting the cloth."""
    return [
        "camera.roll(0.2)",
        click("Hint"),
        click("Ask"),
        drive(first_speed, 6),
        click("Hint"),
        fill_in("122345"),
        click("Test-drive my guess", 2),
        drive(second_speed, 2),
        click("Replay crossing 1", 2),
        "player.goTo('Dairy Lane').then(() => camera.roll(0.2))",
        "player.goTo('Night Run').then(() => camera.roll(0.2))",
        click("Replay crossing 2", 6),
        click("Hint"),
        click("Lift the cloth"),
        click("Keep thinking"),
        click("New crate"),
        click("Cancel"),
        click("How to play"),
        click("Got it"),
    ]


def write(label, number):
    return f"player.write('{label}', '{number}').then(() => camera.roll(0.2))"


def game_by_ear(slots, first_speed, second_speed):
    """Writes counts that are blank, impossible and possible, and asks the page about each."""
    return [
        click("By ear"),
        drive(first_speed, 1),
        write("Level 1 bottles, crossing 1", 1),
        "camera.roll(5)",
        click("Hint"),
        fill_in("132345"[:slots]),
        write("Level 2 bottles, crossing 1", 1),
        write("Clinks, crossing 1", 2),
        click("Hint"),
        write("Clinks, crossing 1", 1),
        click("Hint"),
        click("Ask"),
        click("Test-drive my guess", 2),
        drive(second_speed, 2),
        "player.goTo('Moor Road').then(() => camera.roll(0.2))",
        f"player.goTo('{'Dairy Lane' if slots == 3 else 'Night Run'}').then(() => camera.roll(0.2))",
        click("Replay crossing 2", 6),
        click("Lift the cloth"),
        click("Keep thinking"),
        click("By ear"),
        click("Keep listening"),
        click("By ear"),
    ]


def film(browser, code, steps):
    with browser.tab(f"/?crate={code}", "camera.js") as tab:
        return [tab.run(f"{step}.then(camera.develop)") for step in steps]


def first_difference(shots, other_shots):
    one, other = "\n".join(shots), "\n".join(other_shots)
    at = max(len(os.path.commonprefix([one, other])) - 100, 0)
    return f"{one[at:at + 200]!r} against {other[at:at + 200]!r}"


def sounds(shots):
    return [shot for shot in shots if shot.startswith("A sound")]


def frames(shots):
    return [shot for shot in shots if shot.startswith("<html")]


def expect_alike(browser, code, other_code, steps, telling_step, compared=list):
    """Plays both crates. What's `compared` of each step's shots has to be the same on the two.

    The telling step comes last, and has to look different, since a camera that missed everything
    would pass too. Returns both films, as the shots of each step.
    """
    one, other = (film(browser, it, [*steps, telling_step]) for it in (code, other_code))
    for step, shots, other_shots in zip(steps, map(compared, one), map(compared, other)):
        assert shots == other_shots, (
            f"{step} tells {code} from {other_code}: {first_difference(shots, other_shots)}"
        )

    assert frames(one[-1]) != frames(other[-1]), f"{telling_step} shows no difference"
    return one, other


with open_browser() as browser:
    for code, other_code, *speeds, telling_speed in PAIRS:
        one, other = expect_alike(browser, code, other_code, game(*speeds), drive(telling_speed, 3))
        assert sounds(one[-1]) != sounds(other[-1]), "The telling crossing sounds the same"
        print(f"{code} and {other_code} look and sound the same, until a crossing tells them apart.")

    for code, other_code, *speeds in PAIRS_BY_EAR:
        steps = game_by_ear(3 if code.startswith("dairy") else 6, *speeds)
        one, other = expect_alike(browser, code, other_code, steps, click("Turn it off"), frames)
        assert sounds(sum(one[:-1], [])) != sounds(sum(other[:-1], [])), "The games sound the same"
        print(f"By ear, {code} and {other_code} look the same, until the switch goes off.")
