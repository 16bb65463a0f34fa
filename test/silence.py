#!/usr/bin/env python3
"""Checks the built page when its sound is stopped, and when it comes back."""
import contextlib
import sys

sys.dont_write_bytecode = True
from chromium import Tab, eventually
from player import PAST_A_AND_G, PAST_D, PAST_NOTHING, PITCHES, Player, begin, run


def muting_or_hiding_the_tab_silences_it(tab):
    player = begin(tab)
    tab.click("Sound")
    player.expect_silence()
    with tab.hidden():
        player.expect_silence()
    player.expect_silence()

    tab.click("Sound")
    player.expect_notes("G3 E4 C5")
    with tab.hidden():
        player.expect_silence()
    player.expect_notes("G3 E4 C5")


def nothing_from_a_muted_throw_lingers_when_the_sound_comes_back(tab):
    player = begin(tab)
    player.expect_notes("G3 E4 C5")
    tab.click("Sound")
    player.expect_silence()
    player.throw(*PAST_A_AND_G)  # This one bounces.
    start = player.position()
    tab.click("Sound")
    player.expect_notes("A3 E4 C5")

    resumed = player.since_resuming(start)
    assert not resumed.has_thud(), "a thud was heard long after its bounce"
    assert max(it.strength(PITCHES["G3"]) for it in resumed.moments()) < 0.02, "G3 is dark, but was heard"


@contextlib.contextmanager
def muted(tab):
    tab.click("Sound")
    yield
    tab.click("Sound")


def expect_no_trace(player, stopped, change, gone, notes):
    with stopped(player.tab):
        player.expect_silence()
        change()
        start = player.position()
    player.expect_notes(notes)
    for moment in player.since_resuming(start).moments():
        for note in gone.split():
            assert moment.strength(PITCHES[note]) < 0.02, f"{note} went dark while {stopped.__name__}, but was heard"


def however_the_sound_was_stopped_no_dark_window_is_heard_when_it_comes_back(tab):
    def press_r():
        tab.run("document.activeElement.dispatchEvent(new KeyboardEvent('keydown', { key: 'r', bubbles: true }))")

    def await_the_song():
        eventually("the song starts", lambda: "Stop" in tab.each("button", "it.textContent.trim()"))

    for stopped in muted, Tab.hidden:
        player = begin(tab)
        player.throw(*PAST_D)
        player.expect_notes("G3 D4 E4 C5")
        expect_no_trace(player, stopped, press_r, gone="D4", notes="G3 E4 C5")

        player = begin(tab, "Blue Hour")
        player.follow_hints(6)
        expect_no_trace(player, stopped, await_the_song, gone="A3 C4", notes="E3 A4 C5")


def any_press_brings_back_sound_that_the_browser_stopped_but_not_sound_that_was_muted(tab):
    player = begin(tab)
    presses = [
        lambda: tab.click("Stand on mark 2"),
        lambda: tab.click_at(5, 5),
        lambda: tab.press("2"),
        lambda: player.throw(*PAST_NOTHING),
    ]
    for press in presses:
        player.expect_notes("G3 E4 C5")
        tab.run("tap.context.suspend()")
        press()
    player.expect_notes("G3 E4 C5")

    with muted(tab):
        for press in presses:
            press()
        tab.click("Hear it")
        tab.press("c")
        player.expect_silence()


def a_press_brings_back_sound_that_the_browser_put_off_and_it_can_still_be_muted(tab):
    player = begin(tab)
    player.expect_notes("G3 E4 C5")
    with tab.hidden():
        player.expect_silence()
        tab.run("tap.context.resume = () => new Promise(() => {})")
    player.expect_silence()

    tab.run("delete tap.context.resume")
    tab.press("2")
    player.expect_notes("G3 E4 C5")
    with muted(tab):
        player.expect_silence()


NOTICE = "This browser won't play the sound, but the game works without it."
THROW = "throw new DOMException('Refused', 'NotSupportedError')"

# Each step on the way to the loudspeaker, as it is in a browser that refuses it.
REFUSALS = [
    "delete window.AudioContext",
    f"window.AudioContext = class {{ constructor() {{ {THROW} }} }}",
    f"AudioContext.prototype.resume = async () => {{ {THROW} }}",
    "delete BaseAudioContext.prototype.audioWorklet; delete window.AudioWorkletNode",
    f"Worklet.prototype.addModule = async () => {{ {THROW} }}",
]


def whatever_sound_the_browser_refuses_the_page_says_so_once_and_plays_on(tab):
    def text():
        return tab.run("document.body.innerText")

    for refusal in REFUSALS:
        tab.visit(refusal)
        tab.click("Light the first chord")
        eventually(f"the notice, after {refusal}", lambda: NOTICE in text())
        Player(tab).throw(*PAST_A_AND_G)
        assert tab.each(".goal h2") == ["From Am to F major"], refusal
        assert "Something went wrong" not in text() and text().count(NOTICE) <= 1, refusal


run(
    muting_or_hiding_the_tab_silences_it,
    nothing_from_a_muted_throw_lingers_when_the_sound_comes_back,
    however_the_sound_was_stopped_no_dark_window_is_heard_when_it_comes_back,
    any_press_brings_back_sound_that_the_browser_stopped_but_not_sound_that_was_muted,
    a_press_brings_back_sound_that_the_browser_put_off_and_it_can_still_be_muted,
    whatever_sound_the_browser_refuses_the_page_says_so_once_and_plays_on,
)
