# Chords Across the Courtyard

A musical puzzle in a web page. Each window in an apartment block holds one note. You arc a glowing
ball past them, off the balconies, and every window that it touches lights up and hums, or goes dark
and falls silent. The page asks for a series of chords, each within two throws of the last. At the
end, the block sings them back as an evening song, which you can save as a WAV file. There are five
songs, you can write more, and the page synthesizes all of its sound.

    stet run --watch    # serves it at http://127.0.0.1:8080
    stet test           # needs Node 22.15 or later, and Chromium
    stet test --scripts # also listens to the built page, and needs Python 3.10 or later
    stet prove

It's written in Stet, whose pages are experimental, and it has only been tried in Chromium. The
sound needs https or localhost.

## How to play

Point where the arc should peak, and click. On a touch screen, drag to aim and then tap Throw. Stand
on another chalk mark for a new angle. The dotted line shows the whole flight, and turns gold if it
would make the chord. Windows marked − have an extra note, and those marked + have a missing one.

With a keyboard, the arrows aim (finely with Shift), 1 to 4 choose a mark, and Space or Enter
throws, unless a button has the focus. C plays the chord that's asked for, H gives a hint, R tries
again, and M mutes.

- A chord is judged when the ball comes down, so one that's only brushed in mid-flight doesn't count.
- After two misses, the only way on is to try again from the last chord.
- Trying again and hints are free. "Perfect" means that each chord was reached in one throw.
- Each black key has one name throughout a song, even in a stray chord that the forecast names. If it's
  the root of any of the song's chords, that's the name that was typed for the first such chord. Otherwise
  it's the one that a musician would give it in the first chord that has it, as typed. One that's in no
  chord is C♯, E♭, F♯, G♯ or B♭, and a white key is always its plain letter.
- One name can't suit every chord. In `D F#7 G Bb C D`, F♯7 has a B♭ where a musician would write A♯. A
  root that's typed both ways takes the first, so `C# F Db G` is listed as C♯ · F · C♯ · G.
- A graze that's too faint to be seen in flight doesn't count. The dotted line's outlines say what
  will be toggled.
- The ball goes out at its fifth bounce.
- The second half of a double click never throws.
- A chord that's reached in one throw earns a star. The fewest throws for each song are kept in the
  browser.
- "It can be done in N" gives the fewest throws for the whole song, of those easy enough for a hint.
  It's left out unless that beats your count, and "Your best is N" takes its place if that does.

## Hearing the chord

"Hear it" plays the chord that's asked for, for two seconds, in place of the hum. It's free, works
with both throws spent, and doesn't unmute the page. Pressing it again starts the two seconds again.

- The humming notes that belong to the chord stay, and the extra ones drop out. Each missing name adds
  the block's note of that name that's nearest in pitch to any that was humming, extra ones included.
  A tie goes to the lower, and out of silence it's the lowest.
- The notes sounding are still exactly the windows lit, so the chord's windows light up while it
  plays, as in the evening song. All else goes by the windows as the player left them: the − and +
  marks, the tiles, the sentence, the forecast, hints and throws.
- Trying again or opening a song ends it at once. So does a throw, so that the ball is seen and heard
  to toggle the player's own windows. If it's pressed with the ball in the air, it ends when the ball
  next toggles a window.

## Leaving, and coming back

The browser keeps two more things for each song.

- **Its place,** while it's half played: the chords reached, with the windows lit for each and the
  throws that each took. It's kept as soon as a chord counts. A miss or a ball in the air isn't, so
  you come back to the last chord with both throws. A song with only its opening chord isn't half
  played, and finishing a song clears its place.
- **The evening song** from its latest finish, whether or not that was the best score. Only finishing
  it again replaces that. A best score from before songs were kept still shows, but has no evening song.

Choosing a half-played song, in Songs or by "Next song", carries on from its place, and choosing any
other begins it. The page opens on the half-played song in which a chord was most recently reached,
and offers to carry on with it. With none, it opens on the first song that hasn't been finished.
Either way, the windows are dark until the first click.

Songs marks the song that's open now. A half-played one says which chord it's at, and "Start over"
drops its place without asking, and begins it. "Listen" opens the final screen of a kept evening song
and plays it, and changes no place and no best score.

- A place or an evening song is ignored, and harms nothing else, if it can't be read or breaks the
  song's rules: another opening, windows that don't make their chord, other than one or two throws to
  a chord, or the wrong number of chords. Whether a ball could pass just those windows isn't checked.
- If the browser won't store anything, the game still plays, and songs are kept until the page is
  closed or reloaded. The page says so at each finish whose evening song or best score is refused, and
  the first time since it loaded that a place is. A reload goes back to the last place that was stored.
  On a smaller screen, the warnings for a song, a place or an evening song are at the top, clear of Throw.
- With two tabs, the latest chord reached in a song sets its place, and playing one song never loses
  another's. A tab's game never jumps because of another tab. One that hasn't begun stays on its song,
  and its button goes by that song's place as it is when pressed.

## Songs of your own

"Write a song", in Songs, asks for a title and chords. Saving keeps the song in the browser, and
begins it. Your songs follow the five, oldest first, and have all that the five have.

- A title has 1 to 30 characters once trimmed. A letter with its accents, or an emoji, is one character.
  A new or changed title has to differ from every other song's, ignoring case, so changing only its case
  counts as a change. One that merely looks blank, or looks like another, is accepted.
- Two kept songs can still come to have one title, as after a rename that the browser refused. Both are
  listed, each with its own place, best score and evening song, and either can be edited under that title.
- Chords are separated by spaces, commas, | or ·. Each is a capital A to G, then perhaps #, ♯, b or ♭
  to name a black key, then nothing, m, sus4, 7, maj7 or m7. One that's repeated straight away counts
  once, as it was first spelled, and that must leave 2 to 12.
- The page builds the block: twelve different notes from C3 to E5, and at least three balconies. The
  opening lights one window for each of its notes. The same chords give the same block, however they're
  spelled. If no block lets hints reach each chord from every voicing of the one before, nothing is saved.
- While a save is under way, neither field takes any change, and Cancel still saves nothing. If the song is
  refused, or you decline to change its chords, what you typed can be edited again.
- Changing the title keeps everything else, and so does respelling the same chords. Changing the chords
  builds a new block, and drops the place, best score and evening song, after asking if there are any.
  After either, the song keeps its position and opens as if chosen.
- Remove asks first, and drops all that's kept of the song. If it's open, Lamplighting opens.
- A kept song that can't be read, or breaks these rules, is ignored, but never because its title is taken.
  Its block is kept with it, and is checked against the rules but not built again.
- If the browser won't store a song or an edit, the page says so, and it lasts until a reload, as does
  anything that's earned on chords that weren't stored. After that an edited song is back as it was stored,
  with all that was kept of it.
- If another tab removes the song that you're playing, or changes its chords, you play on, and nothing
  more of that game is kept. A tab that hasn't begun takes the new chords, or opens on another song.
- A field that you didn't change in Edit doesn't undo another tab's change to it. If another tab has
  removed the song meanwhile, saving keeps it as a new one.

## The rules that it keeps

The proofs are mostly about the game's rules, and none is about what's drawn. For every rule below,
it's only tested that the page applies it to the right song, shows the answer, and wires each button to
the right action. every_song.tests plays all five songs and one of a player's that way, beside a plain
model. The few proofs about what the page stores or calls rest on Stet's experimental model of a page.

**The notes sounding are exactly the windows lit.** This holds for "Hear it" and the evening song too,
which are played by lighting windows. Only muting, or hiding the tab, silences a lit window. However
quickly those come and go, it hums again once the tab is in view and unmuted, with no further press. If the
browser stops the sound, the next press starts it again. A note takes a moment to fade, and each bounce
is a thud that has no pitch. No old fade or thud is heard when you unmute or come back to the tab.
- Proved: the notes worked out from the lit windows are theirs and no others. The synthesizer holds
  just the notes that it's given, whatever else it's doing. It's asked to thud exactly when it's told of
  a new bounce, and to chime exactly when it's told of a new beat that strikes a note. Pausing it cuts
  off every fade and thud.
- Only tested: that the page tells it the right things, that the sound has those pitches, chimes and
  thuds, that it reaches the loudspeaker, and that muting or hiding stops it, in any order and at any
  speed. The scripts in test/ record the built page's output in Chromium for that.

**A chord matches by its note names, in any octave or order.**
- Proved: it matches exactly when every lit window has one of the chord's names, and each of those
  names is lit somewhere. Neither reordering the notes nor moving them by octaves changes that. Each
  kind of chord has its usual intervals, on every root.
- Only tested: how the notes and chords are spelled, apart from the next rule.

**A chord is shown with the root that you typed,** unless you spelled that root another way earlier in
the song.
- Proved: the names that are worked out for a song give each root the letter that was read for it, unless
  an earlier chord has that root under another letter.
- Only tested: reading the letters from what you typed, the sharp or flat after each, the names of the
  other black keys, and that the page uses the song's names wherever it shows a chord.

**When it fails, the page identifies the extra and missing notes.**
- Proved: the lists of extra and missing names are exactly right, and they're both empty only for a match.
- Only tested: that each is named once, and the sentence, the tiles and the marks on the windows.

**A ball toggles each window at most once per throw.**
- Proved: a throw follows the flight that's worked out for its aim, in this song's block. It starts at
  the player's hand, and never enters a balcony. At each moment, the windows toggled are exactly those
  touched so far, at any frame rate, and touching one again changes nothing. A ball whose middle is over
  a pane touches it, and one that's clear of it doesn't.
- Only tested: that the ball moves at all, that it peaks where it's aimed, how it bounces, that it
  never sticks, that it comes down by itself, and a touch that only grazes a pane.

**Each chord is reached from the last in one or two throws.**
- Proved: a chord counts exactly when the windows match it as the ball lands. The chords that count
  are the song's, in order, and each try starts from the last of them. With no ball in the air, a first
  or second throw is never refused, and there's no third. The count of throws left agrees with that.
- Only tested: that the five songs can be won. A test plays each of their chord changes from every
  voicing of the chord before. Another finds a way through each with one throw to a chord.

**At the end, the whole progression plays back as an evening song.**
- Proved: the arrangement has two verses, each with a bar for every chord that was reached, in
  order, and then holds the last. The first verse lights just the windows that the player did. No
  beat drops one of those, spoils its chord or chimes a dark window, and arranging never panics.
- Only tested: the tune, that the page plays the beats in time, and the WAV file. Each song is saved
  from the page, and every beat of the file is checked for its notes and its chime. That check leaves
  out a note that's an octave above a lit one, which it can't tell from an overtone. Another test
  looks for those in a recording of each such pair.

**A song that you come back to is exactly as you left it at its last chord,** and finishes with the
same score and evening song as if you'd never left. That needs the browser to have stored it.
- Proved: the text that's written for a half-played or finished song reads back with the same chords,
  windows and throws, and with the last chord lit, no ball in the air and no throw spent.
- Only tested: that the page stores that text as each chord counts and finds it again, which song it
  opens on, two tabs, a browser that stores nothing, and that the score and the audio come out the same.

**A song, a place or an evening song that you haven't dropped or replaced is there after a reload,**
unless the page warned you that the browser wouldn't store such things.
- Proved: the step that stores any of them shows a warning exactly when the browser refuses, unless it's
  a place and the page has noted that it warned of one already.
- Only tested: that they're all stored by that step, the warning's words and where it's shown, that a
  place's is given the first time, and that what was stored comes back. shelf.tests draws sessions in which
  the storage fills and empties, and compares Songs before and after each reload.

**Whatever the browser has kept, every chord that counts or is played back is that song's own,** in
order, and took one throw or two.
- Proved: any text that's kept as a place or an evening song is either ignored, or read as a game of that
  song which keeps those rules. Reading it never panics. A place is past the opening and short of the
  end, and an evening song is whole.
- A kept best score isn't checked against the song's rules.

**Leaving, listening or starting over never loses a best score or a finished evening song.**
- Proved: choosing a song and listening store nothing, and starting over changes nothing that's kept
  but a place. A place is never kept under the same key as an evening song, or as another song's place.
  The step that writes a game's place or evening song writes no other song's, and only writes the evening
  song at a finish.
- Only tested: that starting over drops the right song's place, that the rest of saving a chord loses
  nothing, that each write goes to its key in the browser, that a finish is stored, and that a best score
  only ever improves.

**"Hear it" plays the chord that's asked for, and changes nothing in the game or in what's kept.**
- Proved: the windows worked out for it make the chord, if any of the block's windows could. The lit
  ones that belong stay, and the rest drop out. Each missing name adds just one window, the nearest in
  pitch. A tie goes to the lower, and out of silence it's the lowest. Pressing it stores nothing, and never
  throws a ball, lands one or tries again.
- Only tested: that it changes nothing else in the game, so that throws, the forecast, hints and the
  evening song are the same with it as without. Also that it's given the right chord and windows, the two
  seconds and what ends them, and muting.

**A hint leads to the chord.** Hints choose from a survey of the block's easy throws.
- Proved: a hint's one or two throws come from the survey, fit the throws that are left, and make the
  chord when they're really thrown. If no hint is found, then no surveyed throw would make the chord, and
  with two throws left, no pair of different ones would.
- Only tested: that the survey finds enough throws, and the ring and the advice.

**In any song of your own that the page accepts, hints lead to each chord within two throws,** however
the one before was voiced.
- Proved: a song that's built, or read from any stored text, has 2 to 12 chords and twelve different
  notes from C3 to E5. From every voicing of one of its chords, one or two of the easy throws that
  layouts.stet lists for its balconies make the next. Typed chords are never read with the same one
  twice in a row.
- Only tested: that those lists are exactly what the hints' survey finds, which is checked for every
  layout. Also that a block is found at all and is the same each time, its balconies and its opening,
  and which chords and titles are accepted. No chords are known that have no block, so the page's
  message for that has never been seen.

**"It can be done in N" is always true.**
- Proved: the way that's found through a player's song starts at its opening, and reaches each chord in
  turn by one or two of the throws that it was given. The first of two never makes the chord.
- Only tested: that N is that way's count, that it can be thrown in a real game, that no way is shorter,
  and when the page says it. For the five, N is one throw to a chord, which a test finds.

**Writing, editing or removing a song never changes another,** and no song shows a place, a score or
an evening song that was earned on other chords. This rule is mostly only tested.
- Proved: whatever is stored, the five are listed first and unchanged. A kept song that would be read on
  its own is listed, whatever others are kept. Two of your songs never have the
  same key for their places, scores and evening songs, unless their random ids are the same. The song that
  opens after an edit has the same id and position, and the same key if its chords are the same. The step
  that drops a song's place and evening song drops no other's. Remove only goes ahead after a yes.
- Only tested: that the right song is stored or removed, and that it comes back as you wrote it. That
  a new title or spelling keeps its place, best score and evening song, and that new chords drop them,
  after asking. Also two tabs, a browser that refuses the song, and locking the fields during a save.

**Higher floors sing higher.** It's proved of every block, yours included, that a window that's higher
in the picture has a higher note. A kept song whose block breaks that is ignored.

The piano roll, the records, the controls and the layout are tested. So is that the page says so and
plays on, in a browser that refuses sound. Nobody has yet judged the sound by ear.

## The code

It's all in site/src, apart from the scripts in test/ that play the built page.

| Part | Files |
|-|-|
| The rules, with no vars or views | notes, chords, geometry, block, window_set, aim, flight, game, songs, keepsake |
| Finding a way to a chord, or through a song | survey, routes, reach, par |
| A player's own song | chart, layouts, builder, manuscript |
| The music | voice_leading, serenade, audio/choir, audio/cue, audio/recording |
| The state | play, aiming, keys, hints, concert, frames, records, kept, library, shelf, audio/speaker |
| The views | app, scene/, and the rest |

The browser keeps each of the five by its title, so renaming one loses what players have of it. To add
a song, add it to songs.stet. The tests in routes.tests say whether it can be won, and if it can't,
move its balconies or reorder the notes along a floor.

A change to builder.stet or layouts.stet may give the same chords another block, and taking a layout
away hides the songs that were built on it.

The page uses Stet's look, icons, dialogs, toasts, tooltips and shortcuts. It leaves extra/gestures,
which pans and zooms, since aiming needs only one pointer's position. It leaves the shortcuts' own
help sheet too, which would list the eight arrow commands one by one.
