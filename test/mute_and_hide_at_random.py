#!/usr/bin/env python3
"""Draws flurries of all that can stop or start the built page's sound, and listens after each."""
import random
import sys
import time

sys.dont_write_bytecode = True
from chromium import eventually
from player import connect, run

# A loudspeaker that's slow to wake, as a wireless one is. What's asked for last may be done first.
SLOW_TO_START = """
  const resume = AudioContext.prototype.resume
  AudioContext.prototype.resume = function () {
    return new Promise(done => setTimeout(done, 100)).then(() => resume.call(this))
  }
"""


class Flurries:
    """Keeps its own count of what the player has asked for, which is all that should matter."""

    def __init__(self, tab, other, seed):
        self.tab, self.other, self.draw = tab, other, random.Random(seed)
        self.is_muted, self.is_in_view = False, True

    def mute_or_unmute(self):
        self.tab.press("m")
        self.is_muted = not self.is_muted

    def hide_or_show(self):
        self.tab.activate(self.other if self.is_in_view else self.tab.target)
        self.is_in_view = not self.is_in_view

    def press_another_key(self):
        self.tab.press("2")

    def take_one(self):
        for _ in range(self.draw.randint(2, 7)):
            keys = [self.mute_or_unmute] * 2 + [self.press_another_key] if self.is_in_view else []
            step = self.draw.choice(keys + [self.hide_or_show])
            gap_ms = self.draw.choice([0, 0, 0, 2, 5, 15, 30])
            print(f"  {step.__name__}, {gap_ms} ms", flush=True)
            step()
            time.sleep(gap_ms / 1000)

    def expect_what_was_asked_for(self, player):
        eventually("the tab is in view", lambda: self.tab.run("!document.hidden"), self.is_in_view)
        if not self.is_in_view:
            player.expect_silence()
            self.hide_or_show()
        if self.is_muted:
            player.expect_silence()
            self.mute_or_unmute()
        player.expect_notes("G3 E4 C5")


def whatever_came_before_the_lit_windows_hum_just_when_in_view_and_unmuted(tab):
    other = tab.send("Target.createTarget", url="about:blank", background=True)["targetId"]
    for seed, loudspeaker in enumerate(["", SLOW_TO_START]):
        tab.visit(loudspeaker)
        flurries = Flurries(tab, other, seed)

        # The first flurry comes while the sound is still being set up.
        tab.click("Light the first chord")
        for _ in range(12):
            flurries.take_one()
            flurries.expect_what_was_asked_for(connect(tab))


run(whatever_came_before_the_lit_windows_hum_just_when_in_view_and_unmuted)
