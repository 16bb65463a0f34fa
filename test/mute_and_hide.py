#!/usr/bin/env python3
"""Mutes and hides the built page at a person's pace, and listens to what comes back."""
import sys

sys.dont_write_bytecode = True
from chromium import Tab, eventually
from player import PAST_A_AND_G, PAST_D, PITCHES, begin, muted, run


def muting_or_hiding_the_tab_silences_it(tab):
    player = begin(tab)
    tab.click("Sound")
    player.expect_silence()
    with tab.hidden():
        player.expect_silence()
    player.expect_silence()

    tab.click("Sound")
    player.expect_notes("G3 E4 C5")
    with tab.hidden():
        player.expect_silence()
    player.expect_notes("G3 E4 C5")


def nothing_from_a_muted_throw_lingers_when_the_sound_comes_back(tab):
    player = begin(tab)
    player.expect_notes("G3 E4 C5")
    tab.click("Sound")
    player.expect_silence()
    player.throw(*PAST_A_AND_G)  # This one bounces.
    start = player.position()
    tab.click("Sound")
    player.expect_notes("A3 E4 C5")

    resumed = player.since_resuming(start)
    assert not resumed.has_thud(), "a thud was heard long after its bounce"
    assert max(it.strength(PITCHES["G3"]) for it in resumed.moments()) < 0.02, "G3 is dark, but was heard"


def expect_no_trace(player, stopped, change, gone, notes):
    with stopped(player.tab):
        player.expect_silence()
        change()
        start = player.position()
    player.expect_notes(notes)
    for moment in player.since_resuming(start).moments():
        for note in gone.split():
            assert moment.strength(PITCHES[note]) < 0.02, f"{note} went dark while {stopped.__name__}, but was heard"


def however_the_sound_was_stopped_no_dark_window_is_heard_when_it_comes_back(tab):
    def press_r():
        tab.run("document.activeElement.dispatchEvent(new KeyboardEvent('keydown', { key: 'r', bubbles: true }))")

    def await_the_song():
        eventually("the song starts", lambda: "Stop" in tab.each("button", "it.textContent.trim()"))

    for stopped in muted, Tab.hidden:
        player = begin(tab)
        player.throw(*PAST_D)
        player.expect_notes("G3 D4 E4 C5")
        expect_no_trace(player, stopped, press_r, gone="D4", notes="G3 E4 C5")

        player = begin(tab, "Blue Hour")
        player.follow_hints(6)
        expect_no_trace(player, stopped, await_the_song, gone="A3 C4", notes="E3 A4 C5")


run(
    muting_or_hiding_the_tab_silences_it,
    nothing_from_a_muted_throw_lingers_when_the_sound_comes_back,
    however_the_sound_was_stopped_no_dark_window_is_heard_when_it_comes_back,
)
