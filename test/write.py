#!/usr/bin/env python3
"""Writes songs in the built page, where the workers, the clock and the loudspeaker are real."""
import sys
import time

sys.dont_write_bytecode = True
from chromium import eventually
from player import connect, fill_in_song, run


def a_song_is_heard_as_soon_as_it_is_written(tab):
    tab.visit()
    fill_in_song(tab, "Porch Light", "C G | Am, Am F")
    tab.click("Save")
    eventually("the song begins", lambda: tab.each(".ask .place"), ["Porch Light · chord 2 of 4"])
    connect(tab).expect_notes("C3 G4 E5")


def the_hardest_songs_are_built_in_a_few_seconds(tab):
    # Few blocks are fit for the first, and the second has very many voicings.
    for chords in ["C7 C#7 D7 D#7 E7 F7 F#7 G7 G#7 A7 A#7 B7", "C7 Cmaj7 " * 6]:
        tab.visit()
        fill_in_song(tab, "Stairs", chords)
        start = time.monotonic()
        tab.click("Save")
        eventually("the song begins", lambda: tab.each(".ask .place"), ["Stairs · chord 2 of 12"])
        seconds = time.monotonic() - start
        assert seconds < 5, f"{chords} took {seconds:.1f} s"


def cancelling_while_the_block_is_built_saves_nothing(tab):
    tab.visit()
    fill_in_song(tab, "Porch Light", "C G Am F")

    # These are in one script, so the worker can't answer between them.
    tab.each("form", "{ it.requestSubmit(); it.querySelector('[type=button]').click() }")
    eventually("the form closes", lambda: tab.each("form"), [])
    time.sleep(2)
    assert tab.run("localStorage.length") == 0 and len(tab.each("dialog li")) == 5


def the_fields_take_no_change_from_the_moment_of_saving(tab):
    chords = "C7 C#7 D7 D#7 E7 F7 F#7 G7 G#7 A7 A#7"

    # The worker is never asked, so the save is under way for as long as this takes.
    tab.visit("Worker.prototype.postMessage = () => {}")
    fill_in_song(tab, "Stairs", chords)
    tab.send("Input.dispatchKeyEvent", type="keyDown", key="Enter", text="\r")
    for field in "#song-chords", "#song-title":
        tab.send("Input.insertText", text=" B7")
        tab.each(field, "it.focus()")
        tab.send("Input.imeSetComposition", text="B", selectionStart=1, selectionEnd=1)
        tab.send("Input.dispatchKeyEvent", type="keyDown", key="z", commands=["undo"])
    assert tab.each("form input", "it.value") == ["Stairs", chords]


run(
    a_song_is_heard_as_soon_as_it_is_written,
    the_hardest_songs_are_built_in_a_few_seconds,
    cancelling_while_the_block_is_built_saves_nothing,
    the_fields_take_no_change_from_the_moment_of_saving,
)
