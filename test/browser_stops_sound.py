#!/usr/bin/env python3
"""Checks the built page in a browser that stops its sound, puts it off or refuses it."""
import sys

sys.dont_write_bytecode = True
from chromium import eventually
from player import PAST_A_AND_G, PAST_NOTHING, Player, begin, muted, run


def any_press_brings_back_sound_that_the_browser_stopped_but_not_sound_that_was_muted(tab):
    player = begin(tab)
    presses = [
        lambda: tab.click("Stand on mark 2"),
        lambda: tab.click_at(5, 5),
        lambda: tab.press("2"),
        lambda: player.throw(*PAST_NOTHING),
    ]
    for press in presses:
        player.expect_notes("G3 E4 C5")
        tab.run("tap.context.suspend()")
        press()
    player.expect_notes("G3 E4 C5")

    with muted(tab):
        for press in presses:
            press()
        tab.click("Hear it")
        tab.press("c")
        player.expect_silence()


def a_press_brings_back_sound_that_the_browser_put_off_and_it_can_still_be_muted(tab):
    player = begin(tab)
    player.expect_notes("G3 E4 C5")
    with tab.hidden():
        player.expect_silence()
        tab.run("tap.context.resume = () => new Promise(() => {})")
    player.expect_silence()

    tab.run("delete tap.context.resume")
    tab.press("2")
    player.expect_notes("G3 E4 C5")
    with muted(tab):
        player.expect_silence()


NOTICE = "This browser won't play the sound, but the game works without it."
THROW = "throw new DOMException('Refused', 'NotSupportedError')"

# Each step on the way to the loudspeaker, as it is in a browser that refuses it.
REFUSALS = [
    "delete window.AudioContext",
    f"window.AudioContext = class {{ constructor() {{ {THROW} }} }}",
    f"AudioContext.prototype.resume = async () => {{ {THROW} }}",
    "delete BaseAudioContext.prototype.audioWorklet; delete window.AudioWorkletNode",
    f"Worklet.prototype.addModule = async () => {{ {THROW} }}",
]


def whatever_sound_the_browser_refuses_the_page_says_so_once_and_plays_on(tab):
    def text():
        return tab.run("document.body.innerText")

    for refusal in REFUSALS:
        tab.visit(refusal)
        tab.click("Light the first chord")
        eventually(f"the notice, after {refusal}", lambda: NOTICE in text())
        Player(tab).throw(*PAST_A_AND_G)
        assert tab.each(".goal h2") == ["From Am to F major"], refusal
        assert "Something went wrong" not in text() and text().count(NOTICE) <= 1, refusal


run(
    any_press_brings_back_sound_that_the_browser_stopped_but_not_sound_that_was_muted,
    a_press_brings_back_sound_that_the_browser_put_off_and_it_can_still_be_muted,
    whatever_sound_the_browser_refuses_the_page_says_so_once_and_plays_on,
)
