#!/usr/bin/env python3
"""Listens to what the built page really sends to the loudspeaker, which a page test can't hear."""
import sys

sys.dont_write_bytecode = True
from chromium import eventually
from player import DRIBBLE, PAST_A_AND_G, PAST_D, begin, connect, run


def the_loudspeaker_plays_the_lit_windows(tab):
    player = begin(tab)
    player.expect_notes("G3 E4 C5")
    player.throw(*PAST_D)
    player.expect_notes("G3 D4 E4 C5")
    tab.click("Try again")
    player.expect_notes("G3 E4 C5")
    player.throw(*PAST_A_AND_G)
    player.expect_notes("A3 E4 C5")


def the_chord_that_is_asked_for_is_heard_in_place_of_the_hum(tab):
    player = begin(tab)
    for press in [lambda: tab.click("Hear it"), lambda: tab.press("c")]:
        player.expect_notes("G3 E4 C5")

        # Its two seconds go by the real clock, so a slow machine may need another press.
        def heard():
            press()
            return player.listen(0.3).notes()

        eventually("the chord", heard, "A3 E4 C5")
        eventually("the hum", lambda: player.listen(0.3).notes(), "G3 E4 C5")


def each_bounce_is_a_thud(tab):
    player = begin(tab)
    player.expect_notes("G3 E4 C5")
    start = player.position()
    player.throw(*PAST_D)
    player.expect_notes("G3 D4 E4 C5")
    assert not player.since(start).has_thud(), "a throw that hit nothing made a thud"

    player.let_fly(*DRIBBLE)
    for bounce, ms in enumerate([2800, 1100, 700, 600, 600], start=1):
        player.listen(0.2)
        start = player.position()
        player.advance(ms)
        eventually(f"bounce {bounce} is heard", lambda: player.since(start).has_thud())


def each_beat_of_the_evening_song_chimes_its_window(tab):
    player = begin(tab, "Blue Hour")
    player.follow_hints(6)

    # The song starts by itself, and its chime runs up the opening chord.
    eventually("the song starts", lambda: bool(tab.each(".chime")))
    player.expect_notes("E3 A4 C5")
    for note in ["A4", "C5", "E3"]:
        player.listen(1.5)  # The last chime dies away.
        start = player.position()
        player.advance(330)
        eventually("the chimes", lambda: player.since(start).chimes(["E3", "A4", "C5"]), [note])


def a_kept_song_is_heard_from_the_first_click_of_the_next_visit(tab):
    player = begin(tab, "Blue Hour")
    player.follow_hints(6)
    tab.click("Songs")
    tab.click("Play Lamplighting")
    player.throw(*PAST_A_AND_G)

    for clicks, notes in [
        (["Carry on with Lamplighting"], "A3 E4 C5"),
        (["Songs", "Listen to Blue Hour"], "E3 A4 C5"),
    ]:
        tab.come_back()
        assert not tab.each(".window.lit") and not tab.run("!!tap.context")
        for label in clicks:
            tab.click(label)
        connect(tab).expect_notes(notes)


def a_browser_that_forbids_storage_keeps_a_place_until_the_reload(tab):
    forbid = """for (const name of ["localStorage", "sessionStorage"]) {
      Object.defineProperty(window, name, { get() { throw new DOMException("Denied", "SecurityError") } })
    }"""
    tab.visit(forbid)
    tab.click("Light the first chord")
    player = connect(tab)
    player.throw(*PAST_A_AND_G)
    for song, notes in [("Washing Line", "B3 G4 D5"), ("Lamplighting", "A3 E4 C5")]:
        tab.click("Songs")
        tab.click(f"Play {song}")
        player.expect_notes(notes)

    tab.come_back(forbid)
    tab.click("Light the first chord")
    connect(tab).expect_notes("G3 E4 C5")


run(
    the_loudspeaker_plays_the_lit_windows,
    the_chord_that_is_asked_for_is_heard_in_place_of_the_hum,
    each_bounce_is_a_thud,
    each_beat_of_the_evening_song_chimes_its_window,
    a_kept_song_is_heard_from_the_first_click_of_the_next_visit,
    a_browser_that_forbids_storage_keeps_a_place_until_the_reload,
)
