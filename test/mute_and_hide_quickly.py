#!/usr/bin/env python3
"""Mutes and hides the built page faster than the browser can stop and start its sound."""
import sys
import time

sys.dont_write_bytecode = True
from player import begin, run

CHORD = "G3 E4 C5"


def press_m(tab, times):
    for _ in range(times):
        tab.press("m")


def flick_through(tab, other, ms):
    tab.activate(tab.target)
    time.sleep(ms / 1000)
    tab.activate(other)


def pressing_m_with_no_gap_leaves_the_sound_as_the_button_shows(tab):
    player = begin(tab)
    player.expect_notes(CHORD)
    for _ in range(10):
        press_m(tab, 1)
        player.expect_silence()
        press_m(tab, 2)
        player.expect_silence()
        press_m(tab, 1)
        player.expect_notes(CHORD)

    press_m(tab, 3)
    player.expect_silence()
    press_m(tab, 3)
    player.expect_notes(CHORD)


def a_flick_through_the_tab_leaves_it_silent_until_it_is_back_in_view(tab):
    player = begin(tab)
    player.expect_notes(CHORD)
    for ms in [2, 5, 5, 15, 30] * 2:
        with tab.hidden() as other:
            player.expect_silence()
            flick_through(tab, other, ms)
            player.expect_silence()
        player.expect_notes(CHORD)

    press_m(tab, 1)
    with tab.hidden() as other:
        flick_through(tab, other, 5)
        player.expect_silence()
    player.expect_silence()
    assert tab.each("[aria-label=Sound]", "it.ariaPressed") == ["false"]


run(
    pressing_m_with_no_gap_leaves_the_sound_as_the_button_shows,
    a_flick_through_the_tab_leaves_it_silent_until_it_is_back_in_view,
)
