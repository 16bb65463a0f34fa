#!/usr/bin/env python3
"""Checks the built page when its sound is stopped, and when it comes back."""
import sys

sys.dont_write_bytecode = True
from chromium import eventually
from player import PAST_A_AND_G, PITCHES, Player, run


def muting_or_hiding_the_tab_silences_it(tab):
    player = Player(tab)
    tab.click("Sound")
    player.expect_silence()
    with tab.hidden():
        player.expect_silence()
    player.expect_silence()

    tab.click("Sound")
    player.expect_notes("G3 E4 C5")
    with tab.hidden():
        player.expect_silence()
    player.expect_notes("G3 E4 C5")


def nothing_from_a_muted_throw_lingers_when_the_sound_comes_back(tab):
    player = Player(tab)
    player.expect_notes("G3 E4 C5")
    tab.click("Sound")
    player.expect_silence()
    player.throw(*PAST_A_AND_G)  # This one bounces.
    start = player.position()
    tab.click("Sound")
    player.expect_notes("A3 E4 C5")

    # The sound resumes in mid-wave, and the recorder may hold a little from before. Skip both.
    resumed = player.since(start + round(0.02 * player.rate))
    assert not resumed.has_thud(), "a thud was heard long after its bounce"
    assert max(it.strength(PITCHES["G3"]) for it in resumed.moments()) < 0.02, "G3 is dark, but was heard"


def the_game_begins_though_the_browser_will_not_make_a_sound_context(tab):
    tab.visit("window.AudioContext = class { constructor() { throw new DOMException('', 'NotSupportedError') } }")
    tab.click("Light the first chord")
    eventually("the lit windows", lambda: tab.each(".window.lit", "it.dataset.note"), ["G3", "E4", "C5"])


run(
    muting_or_hiding_the_tab_silences_it,
    nothing_from_a_muted_throw_lingers_when_the_sound_comes_back,
    the_game_begins_though_the_browser_will_not_make_a_sound_context,
)
