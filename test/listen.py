#!/usr/bin/env python3
"""Listens to what the built page really sends to the loudspeaker, which a page test can't hear."""
import sys

sys.dont_write_bytecode = True
from chromium import eventually
from player import DRIBBLE, PAST_A_AND_G, PAST_D, begin, run


def the_loudspeaker_plays_the_lit_windows(tab):
    player = begin(tab)
    player.expect_notes("G3 E4 C5")
    player.throw(*PAST_D)
    player.expect_notes("G3 D4 E4 C5")
    tab.click("Try again")
    player.expect_notes("G3 E4 C5")
    player.throw(*PAST_A_AND_G)
    player.expect_notes("A3 E4 C5")


def each_bounce_is_a_thud(tab):
    player = begin(tab)
    player.expect_notes("G3 E4 C5")
    start = player.position()
    player.throw(*PAST_D)
    player.expect_notes("G3 D4 E4 C5")
    assert not player.since(start).has_thud(), "a throw that hit nothing made a thud"

    player.let_fly(*DRIBBLE)
    for bounce, ms in enumerate([2800, 1100, 700, 600, 600], start=1):
        player.listen(0.2)
        start = player.position()
        player.advance(ms)
        eventually(f"bounce {bounce} is heard", lambda: player.since(start).has_thud())


def each_beat_of_the_evening_song_chimes_its_window(tab):
    player = begin(tab, "Blue Hour")
    player.follow_hints(6)

    # The song starts by itself, and its chime runs up the opening chord.
    eventually("the song starts", lambda: bool(tab.each(".chime")))
    player.expect_notes("E3 A4 C5")
    for note in ["A4", "C5", "E3"]:
        player.listen(1.5)  # The last chime dies away.
        start = player.position()
        player.advance(330)
        eventually("the chimes", lambda: player.since(start).chimes(["E3", "A4", "C5"]), [note])


run(
    the_loudspeaker_plays_the_lit_windows,
    each_bounce_is_a_thud,
    each_beat_of_the_evening_song_chimes_its_window,
)
