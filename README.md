# Chords Across the Courtyard

A musical puzzle in a web page. Each window in an apartment block holds one note. You arc a glowing
ball past them, off the balconies, and every window that it touches lights up and hums, or goes dark
and falls silent. The page asks for a series of chords, each within two throws of the last. At the
end, the block sings them back as an evening song, which you can save as a WAV file. There are five
songs, and the page synthesizes all of its sound.

    stet run --watch    # serves it at http://127.0.0.1:8080
    stet test           # needs Node 22.15 or later, and Chromium
    stet prove

It's written in Stet, whose pages are experimental, and it has only been tried in Chromium. The
sound needs https or localhost.

## How to play

Point where the arc should peak, and click. On a touch screen, drag to aim and then tap Throw. Stand
on another chalk mark for a new angle. The dotted line shows the whole flight, and turns gold if it
would make the chord. Windows marked − have an extra note, and those marked + have a missing one.

With a keyboard, the arrows aim (finely with Shift), 1 to 4 choose a mark, and Space throws. H gives
a hint, R tries again, and M mutes.

- A chord is judged when the ball comes down, so one that's only brushed in mid-flight doesn't count.
- After two misses, you go back to the last chord. Trying again and hints cost nothing.
- The ball goes out at its fifth bounce.
- A chord that's reached in one throw earns a star. The fewest throws for each song are kept in the
  browser, but a song that's half played isn't.

## The rules that it keeps

**The notes sounding are exactly the windows lit.** This holds in the evening song too, whose tune
is made by lighting windows. Only muting, or hiding the tab, silences a lit window. A note takes a
moment to fade, and a bounce is a thud that has no pitch.
- Proved: the notes worked out from the lit windows are theirs and no others, and the synthesizer
  holds just the notes that it's given.
- Only tested: that the page passes those notes on, and that the samples have those pitches.

**A chord matches by its note names, in any octave or order.**
- Proved: it matches exactly when the names heard are the chord's, and neither reordering the notes
  nor moving them by octaves changes that.
- Only tested: which names each kind of chord has.

**When it fails, the page identifies the extra and missing notes.**
- Proved: the two lists are exactly right, and they're both empty only for a match.
- Only tested: the sentence, the tiles and the marks on the windows that show them.

**A ball toggles each window at most once per throw.**
- Proved: at each point of a flight, the windows toggled are exactly those touched so far, and one
  that's been toggled stays so, however the flight is cut into frames.
- Only tested: the path itself, its bounces, and the geometry of a touch.

**Each chord is reached from the last in one or two throws.**
- Proved: a chord counts exactly when the windows match it as the ball lands. The chords that count
  are the song's, in order, each try starts from the last of them, and there's no third throw.
- Only tested: that it can be done. A test plays every chord change from every possible voicing of
  the chord before. Another finds a way through each song with one throw to a chord.

**Higher floors sing higher.** A block's type requires it, so a song that broke it wouldn't build.

The hints, the song's arrangement, the piano roll, the records, the WAV file, the controls and the
layout are tested. Nobody has yet judged the sound by ear.

## The code

It's all in site/src.

| Part | Files |
|-|-|
| The rules, with no vars or views | notes, chords, geometry, block, window_set, aim, flight, game, songs |
| Finding a way to a chord | survey, routes |
| The music | serenade, audio/choir, audio/recording |
| The state | play, aiming, keys, hints, concert, frames, records, audio/speaker |
| The views | app, scene/, and the rest |

To add a song, add it to songs.stet. The tests in routes.tests say whether it can be won, and if it
can't, move its balconies or reorder the notes along a floor.

The page uses Stet's look, icons, dialogs, toasts, tooltips and shortcuts. It leaves extra/gestures,
which pans and zooms, since aiming needs only one pointer's position. It leaves the shortcuts' own
help sheet too, which would list the eight arrow commands one by one.
