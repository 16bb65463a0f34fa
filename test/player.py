"""What a player does to the built page, and what they hear from it."""
import cmath
import contextlib
import math
import time

from chromium import eventually, open_tab

NAMES = "C C♯ D E♭ E F F♯ G G♯ A B♭ B".split()
PITCHES = {f"{NAMES[n % 12]}{n // 12 - 1}": 440 * 2 ** ((n - 69) / 12) for n in range(48, 77)}

# A held note's amplitude wavers from 0.045 to 0.095, and its overtones stay under 0.03.
HUMMING = 0.037

# A chime takes it over 0.125.
CHIMING = 0.11

# A thud is noise, so it reaches down to where there are no notes. It's 0.007 or more there, and
# the start of a note is about 0.0004.
RUMBLING = 0.002


class Sound:
    def __init__(self, samples, rate):
        self.samples, self.rate = samples, rate

    def strength(self, hertz):
        """The amplitude at one pitch, by a Fourier sum over a Hann window."""
        size = len(self.samples)
        return 2 / size * abs(sum(
            sample * (1 - math.cos(math.tau * i / size)) * cmath.exp(1j * math.tau * hertz * i / self.rate)
            for i, sample in enumerate(self.samples)
        ))

    def notes(self):
        return " ".join(note for note, hertz in PITCHES.items() if self.strength(hertz) > HUMMING)

    def moments(self):
        """Overlapping pieces that are 80 ms long."""
        size = round(0.08 * self.rate)
        starts = range(0, len(self.samples) - size + 1, size // 4)
        return [Sound(self.samples[start:start + size], self.rate) for start in starts]

    def chimes(self, notes):
        moments = self.moments()
        return [note for note in notes if any(it.strength(PITCHES[note]) > CHIMING for it in moments)]

    def has_thud(self):
        return any(sum(map(it.strength, [15, 35, 55])) / 3 > RUMBLING for it in self.moments())


class Player:
    def __init__(self, tab):
        self.tab = tab
        self.rate = tab.run("tap.rate")

    def position(self):
        return self.tab.run("tap.samples.length")

    def listen(self, seconds):
        """The next sound. This goes by the audio thread's clock, so none of it can be missed."""
        start = self.position()
        end = start + round(seconds * self.rate)
        eventually("the sound is running", lambda: self.position() >= end)
        return Sound(self.tab.run(f"tap.samples.slice({start}, {end})"), self.rate)

    def since(self, start):
        return Sound(self.tab.run(f"tap.samples.slice({start})"), self.rate)

    def since_resuming(self, start):
        """The sound resumes in mid-wave, and the recorder may hold a little from before. This skips both."""
        return self.since(start + round(0.02 * self.rate))

    def expect_notes(self, notes):
        assert sorted(self.tab.each(".window.lit", "it.dataset.note")) == sorted(notes.split())
        eventually("the notes heard", lambda: self.listen(0.3).notes(), notes)

    def expect_silence(self):
        eventually("the sound", lambda: self.tab.run("tap.context.state"), "suspended")
        time.sleep(0.5)
        assert self.tab.run("tap.context.state") == "suspended", "the sound came back by itself"

    def let_fly(self, mark, x, y):
        self.tab.click(f"Stand on mark {mark}")
        [point] = self.tab.each("#courtyard", f"new DOMPoint({x}, {y}).matrixTransform(it.getScreenCTM()).toJSON()")
        self.tab.click_at(point["x"], point["y"])
        eventually("the ball is thrown", self.is_flying)

    def is_flying(self):
        return bool(self.tab.each(".trail"))

    def advance(self, ms):
        self.tab.run(f"tap.advance({ms})")

    def await_landing(self):
        for _ in range(50):
            self.advance(200)
            if not self.is_flying():
                return
        raise AssertionError("the ball never came down")

    def throw(self, mark, x, y):
        self.let_fly(mark, x, y)
        self.await_landing()

    def follow_hints(self, throws):
        for _ in range(throws):
            self.tab.click("Hint")
            eventually("there's a hint", lambda: bool(self.tab.each(".ring")))
            self.tab.click("Throw")
            self.await_landing()


def begin(tab, song="Lamplighting"):
    tab.visit()
    tab.click("Songs")
    tab.click(f"Play {song}")
    return connect(tab)


@contextlib.contextmanager
def muted(tab):
    tab.click("Sound")
    yield
    tab.click("Sound")


def fill_in_song(tab, title, chords):
    tab.click("Songs")
    tab.each("#write", "it.scrollIntoView()")
    tab.click("Write a song")
    for field, text in [("#song-title", title), ("#song-chords", chords)]:
        eventually("the field is there", lambda: bool(tab.each(field, "it.focus()")))
        tab.send("Input.insertText", text=text)


def connect(tab):
    eventually("the page is wired to the loudspeaker", lambda: tab.run("!!tap.context"))
    return Player(tab)


# These throws in the first song are from site/src/helpers/known_throws.tests.
PAST_A_AND_G = (2, 480, 570)
PAST_D = (3, 380, 490)
PAST_NOTHING = (1, 70, 400)

# This one bounces after 2.3, 3.4, 4.3, 4.9 and 5.3 seconds, and then goes out.
DRIBBLE = (3, 525, 30)


def run(*checks):
    with open_tab() as tab:
        for check in checks:
            print(check.__name__.replace("_", " "), flush=True)
            check(tab)
