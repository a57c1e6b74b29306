#!/usr/bin/env python3
"""Listens to what the built page sends to the speakers, through Chromium's own Web Audio."""
import cmath
import sys

sys.dont_write_bytecode = True
from checks import expect_equal
from chromium import open_browser

PITCHES = {"1": 329.6, "2": 392.0, "3": 493.9, "4": 587.3, "5": 740.0, "!": 2637.0}
BEAT = 0.32
RUN_UP = 0.5


def loudness_of(hertz, samples, rate):
    turn = -2j * cmath.pi * hertz / rate
    return 2 * abs(sum(it * cmath.exp(turn * at) for at, it in enumerate(samples))) / len(samples)


def transcribe(sound, rate):
    """What stands out on each of Night Run's beats: a level's note, a clink or nothing."""
    beats = []
    for beat in range(1, 12):
        window = sound[int(beat * BEAT * rate):][:rate // 10]
        heard = [name for name, hertz in PITCHES.items() if loudness_of(hertz, window, rate) > 0.09]
        beats.append("".join(heard) or ".")
    return " ".join(beats)


def drive(tab, speed, spacing):
    """Makes a crossing, and returns what's heard from the first bar on."""
    rate = tab.run("microphone.rate")
    tab.run(f"player.choose({speed}, '{spacing}')")
    before = tab.run("microphone.now()")
    after = tab.run("player.click('Drive over the grid').then(microphone.now)")
    click = (after - before) / rate
    sound = tab.run(f"microphone.record({before}, {click + 4.8})")
    assert any(sound), "The page is silent"

    # The first bar is struck within 4 ms of the run-up's end, and the clock moves in blocks.
    first_bar = next(at for at, sample in enumerate(sound) if sample)
    earliest, latest = RUN_UP - 0.01, RUN_UP + click + 0.02
    assert earliest <= first_bar / rate <= latest, f"The first bar came at {first_bar / rate} s"
    return transcribe(sound[first_bar:], rate)


# This crate is 5 4 3 2 3 5.
with open_browser() as browser, browser.tab("/?crate=night-3", "microphone.js") as tab:
    tab.run("microphone.start()")
    expect_equal(drive(tab, 420, "Wide"), "2 3 3 4 5 5 ! ! ! ! !", "The first crossing")
    print("A crossing can be counted from the speakers.")

    tab.run("player.click('Drive over the grid')")
    assert any(tab.run("microphone.record(microphone.now(), 1)")), "The replay is silent"
    tab.run("player.click('Mute')")
    after_mute = tab.run("microphone.record(microphone.now() + microphone.rate / 10, 1)")
    assert not any(after_mute), "The crossing goes on after Mute"
    tab.run("player.click('Drive over the grid')")
    assert not any(tab.run("microphone.record(microphone.now(), 1.5)")), "A muted page makes a sound"
    print("Mute cuts a crossing short, and keeps the next one silent.")

    tab.run("player.click('Mute')")
    tab.run("microphone.suspend()")
    expect_equal(drive(tab, 210, "Close"), "3 3 4 . . . ! . . . .", "The last crossing")
    print("The sound comes back after Mute, and after a phone has suspended it.")
