# Chords Across the Courtyard

This is a musical puzzle in a web page, in which you carry one chord smoothly into the next. Each
window in an apartment block holds one note. You arc a glowing ball past them, off the balconies,
and every window that it touches lights up and hums, or goes dark and falls silent. The page asks
for a series of chords, and at the end the block sings them back as an evening song. There are five
songs, you can write more, and the page synthesizes all of its sound.

## Start it

The page is written in Stet, and needs Node 22.15 or later. Run this in the project's folder, and
then open http://127.0.0.1:8080.

    stet run --watch

## Reach your first chord

1. Press **Light the first chord**. The song Lamplighting begins, with G3, E4 and C5 lit and
   humming. The page says "To reach Am: G is extra. A is missing."
2. Press **Hint**. The page aims for you, and says "This throw leaves A, C and E: A minor!"
3. Press **Throw**. The ball lights A3 and puts out G3, and the page says "A minor, in one throw!"
   Then it asks for F major.

To aim for yourself, point where the arc should peak, and click. On a touch screen, drag to aim and
then tap Throw. Stand on another chalk mark for a new angle. The dotted line shows the whole flight,
outlines the windows that will be toggled, and turns gold if that would make the chord. Windows
marked − have an extra note, and those marked + have a missing one.

With a keyboard, the arrows aim (finely with Shift), 1 to 4 choose a mark, and Space or Enter
throws, unless a button has the focus. C plays the chord that's asked for, H gives a hint, R tries
again, and M mutes.

## What's proved and what's only tested

The heart of the game is proved: how a throw toggles windows, when a chord counts, which notes are
extra or missing, and that a hint makes the chord. So is reading back a kept game, even from damaged
storage.

Everything that's drawn, and all that reaches the loudspeaker, is only tested. So are the controls,
two tabs, best scores, most of writing and editing songs, and that the five songs can be won. Even
for a proved rule, it's only tested that the page applies it to the right song, shows the answer,
and wires each button to the right action. The few proofs about what the page stores or calls rest
on Stet's experimental model of a page.

    stet prove           # proves the claims
    stet test            # runs the tests, and needs Chromium
    stet test --scripts  # also listens to the built page, and needs Python 3.10 or later

## The rules

### Chords and throws

These are proved.

- A window that's higher in the picture has a higher note, in every block, including yours.
- A chord matches by its note names, in any octave or order: every lit window has one of its names,
  and each of those names is lit somewhere. Each kind of chord has its usual intervals, on every
  root.
- The lists of extra and missing names are exactly right, and they're both empty only for a match.
- A throw follows the flight that's worked out for its aim in this song's block. That starts at your
  hand, and never enters a balcony.
- A ball toggles each window at most once per throw. At each moment, and at any frame rate, the
  windows toggled are exactly those that it has touched so far. It touches a pane that its middle is
  over, and doesn't touch one that it's clear of.
- A chord counts exactly when the windows match it as the ball lands, so one that's only brushed in
  mid-flight doesn't. The chords that count are the song's, in order.
- Each chord is reached from the last in one or two throws. With no ball in the air, a first or
  second throw is never refused, and the count of throws left agrees. After two misses, the only way
  on is to try again, and each try starts from the last chord.

These are only tested.

- The ball peaks where it's aimed, bounces off the balconies, never sticks, and comes down by itself
  or goes out at its fifth bounce. A graze that's too faint to be seen in flight doesn't count.
- The second half of a double click never throws.
- When a chord fails, the sentence, the tiles and the marks on the windows identify the extra and
  missing notes, and each is named once.
- In the five songs, each chord can be reached from every voicing of the one before, and each song
  can be played with one throw to a chord.

### Hints and scores

These are proved.

- A hint's one or two throws come from a survey of the block's easy throws, fit the throws that are
  left, and make the chord when they're really thrown. If no hint is found, then no surveyed throw
  would make the chord, and with two throws left, no pair of different ones would.
- The way that's counted for "It can be done in N" in a song of your own starts at its opening, and
  reaches each chord in turn by one or two of the throws that it was given. The first of two never
  makes the chord.

These are only tested.

- The survey finds enough throws, and the ring and the advice show the hint. Hints and trying again
  are free.
- A chord that's reached in one throw earns a star in the piano roll, and "Perfect" means that each
  one was. A song's best score is the fewest throws in which you've finished it, and only ever
  improves.
- N is always true, and is the fewest throws for the whole song, of those easy enough for a hint.
  The page leaves it out unless it beats your count, and "Your best is N" takes its place if that
  does.

### The sound and the evening song

These are proved.

- The notes worked out from the lit windows are theirs and no others, and the synthesizer holds just
  the notes that it's given, whatever else it's doing.
- It's asked to thud exactly when it's told of a new bounce, and to chime exactly when it's told of
  a new beat that strikes a note. Pausing it cuts off every fade and thud.
- The evening song has two verses, each with a bar for every chord that was reached, in order, and
  then holds the last. The first verse lights just the windows that you did. No beat drops one of
  those, spoils its chord or chimes a dark window, and arranging it never panics.

These are only tested.

- The notes sounding are exactly the windows lit. That holds for "Hear it" and the evening song too,
  which are played by lighting windows. A note takes a moment to fade, and a thud has no pitch.
- Only muting, or hiding the tab, silences a lit window. However quickly those come and go, it hums
  again once the tab is in view and unmuted, with no further press, and no old fade or thud is
  heard.
- If the browser stops the sound, the next press starts it again. If it refuses sound, the page says
  so and plays on.
- At the end of a song, its evening song plays back with its tune and in time, and can be saved as a
  WAV file that has each beat's notes and chime.

### Hear it

"Hear it" plays the chord that's asked for, in place of the hum. These rules are proved.

- The windows worked out for it make the chord, if any of the block's windows could. The humming
  notes that belong stay, and the extra ones drop out. Each missing name adds just one window: the
  block's note of that name that's nearest in pitch to any that was humming, extra ones included. A
  tie goes to the lower, and out of silence it's the lowest.
- Pressing it stores nothing, and never throws a ball, lands one or tries again.

These are only tested.

- It plays for two seconds, which start again if you press it again. It's free, works with both
  throws spent, and doesn't unmute the page.
- It changes nothing in the game. The − and + marks, the tiles, the sentence, the forecast, hints,
  throws and the evening song all go by the windows as you left them.
- Trying again, opening a song or throwing ends it at once. If it's pressed with the ball in the
  air, it ends when the ball next toggles a window.

### The names of the notes

It's proved that a chord's root has the letter that was read for it, unless an earlier chord in the
song has that root under another letter. Reading those letters, the sharp or flat after each, and
the rest of this are only tested.

- Each black key has one name throughout a song, even in a stray chord that the forecast names. If
  it's a root, that's the name that was typed for its first chord, so `C# F Db G` is listed as C♯ ·
  F · C♯ · G. Otherwise it's the one that a musician would give it in the first chord that has it,
  as typed.
- A black key that's in no chord is C♯, E♭, F♯, G♯ or B♭, and a white key is always its plain
  letter.

### Leaving, and coming back

The browser keeps up to three things for each song: its best score, its evening song, and its
*place*. A place has the chords reached so far, with the windows and throws for each. A song that
has one is *half played*. These rules are proved.

- A place or an evening song reads back exactly as it was written, with its last chord lit, no ball
  in the air and no throw spent.
- Either is ignored unless it can be read, and has the song's own opening, windows that make each
  chord in order, and one or two throws to a chord. A place has to be past the opening and short of
  the end, and an evening song has to be whole. Reading never panics.
- Choosing a song and listening store nothing, and starting over changes nothing that's kept but a
  place.
- A place is never kept under the same key as an evening song, or as another song's place. The step
  that writes a game's place or evening song writes no other song's, and only writes the evening
  song at a finish.

These are only tested.

- A place is kept as soon as a chord counts, and finishing the song clears it. A song that you come
  back to finishes with the same score and evening song as if you'd never left.
- Only finishing again replaces an evening song, whether or not that beats the best score. A best
  score from before evening songs were kept still shows, without one.
- Leaving, listening or starting over never loses a best score or an evening song, and a text that's
  ignored harms nothing else.
- Choosing a half-played song, in Songs or by "Next song", carries on from its place, and choosing
  any other begins it.
- The page opens on the half-played song in which a chord was most recently reached, and offers to
  carry on with it. With none, it opens on the first song that hasn't been finished, or else on
  Lamplighting. The windows are dark until the first click.
- Songs marks the song that's open now. A half-played one says which chord it's at, and "Start over"
  drops its place without asking, and begins it. "Listen" opens the final screen of a kept evening
  song, and plays it.

### Songs of your own

"Write a song", in Songs, asks for a title and chords, and the page builds a block for them. These
rules are proved.

- A song that's built, or read from any stored text, has 2 to 12 chords and twelve different notes
  from C3 to E5. From every voicing of one of its chords, one or two of the easy throws that
  layouts.stet lists for its balconies make the next. Typed chords are never read with the same one
  twice in a row.
- Whatever is stored, the five are listed first and unchanged. A kept song that would be read on its
  own is listed, whatever others are kept.
- Two of your songs never have the same key for their places, scores and evening songs, unless their
  random ids are the same. The step that drops one song's place and evening song drops no other's.
- The song that opens after an edit has the same id and position, and the same key if its chords are
  the same.
- Remove only goes ahead after a yes.

These are only tested.

- Saving keeps the song in the browser as you wrote it, and begins it. Your songs follow the five,
  oldest first, and have all that the five have.
- A title has 1 to 30 characters once trimmed. A letter with its accents, or an emoji, is one
  character. A new or changed title has to differ from every other song's, ignoring case, and
  changing only its case counts as a change.
- Two kept songs can still come to have one title, as after a rename that the browser refused. Each
  has its own place, best score and evening song, and either can be edited under that title.
- Chords are separated by spaces, commas, | or ·. Each is a capital A to G, then perhaps #, ♯, b or
  ♭ to name a black key, then nothing, m, sus4, 7, maj7 or m7. One that's repeated straight away
  counts once, as it was first spelled.
- The easy throws in layouts.stet are exactly those that the hints' survey finds, so hints lead to
  each chord however the one before was voiced. If no such block is found, nothing is saved.
- A block has at least three balconies, and its opening lights one window for each note of the first
  chord. The same chords give the same block, however they're spelled.
- While a save is under way, neither field takes any change, and Cancel still saves nothing. If the
  song is refused, or you decline to change its chords, what you typed can be edited again.
- Changing the title keeps everything else, and so does respelling the same chords. Changing the
  chords builds a new block, and drops the place, best score and evening song, after asking if there
  are any. Either way, the song then opens as if chosen.
- Removing a song drops all that's kept of it. If it's open, Lamplighting opens.
- Writing, editing or removing a song never changes another, and no song shows a place, a score or
  an evening song that was earned on other chords.
- A kept song is ignored if it can't be read, or if it or its block breaks a rule, but never because
  its title is taken. Its block is kept with it, and isn't built again.

### When the browser won't store things

It's proved that the step which stores a song, a place or an evening song shows a warning exactly
when the browser refuses, unless it's a place and the page has noted that it warned of one already.
These rules are only tested.

- A song, a place or an evening song that you haven't dropped or replaced is there after a reload,
  unless the page warned you that the browser wouldn't store such things.
- The page warns of each song or edit that's refused, of each finish whose evening song or best
  score is, and of the first place since it loaded. On a smaller screen, all but the best-score
  notice are at the top, clear of Throw.
- The game still plays. What was refused lasts until the page is closed or reloaded, as does
  anything that's earned on chords that weren't stored. After that, a song is back at the last place
  that was stored, and an edited song is back as it was stored, with all that was kept of it.

### Two tabs

These are only tested.

- The latest chord that's reached in a song sets its place, and playing one song never loses
  another's.
- A tab's game never jumps because of another tab. One that hasn't begun stays on its song, and its
  button goes by that song's place as it is when pressed.
- If another tab removes the song that you're playing, or changes its chords, you play on, and
  nothing more of that game is kept. A tab that hasn't begun takes the new chords, or opens on
  another song.
- A field that you didn't change in Edit doesn't undo another tab's change to it. If another tab has
  removed the song meanwhile, saving keeps it as a new one.

## Limits

- Stet's pages are experimental, and this one has only been tried in Chromium. The sound needs https
  or localhost, and nobody has yet judged it by ear.
- On a phone, the notice that a best score wasn't stored ("Your changes couldn't be saved on this
  device.") covers Throw until it's dismissed.
- One name for a black key can't suit every chord. In `D F#7 G Bb C D`, F♯7 has a B♭ where a
  musician would write A♯.
- A title that merely looks blank, or looks like another, is accepted.
- A kept best score isn't checked against the song's rules. Nor is it checked that a ball could pass
  just the windows of a kept place or evening song.
- No chords are known that have no block, so no test sees the page's message for that.
- The test of each WAV file can't tell a note that's an octave above a lit one from an overtone, so
  another test looks for those.

## The code

The page is in site/src. Within each row of this table, you can read the files in the order given.

| Part | Files |
|-|-|
| The rules, with no vars or views | notes, chords, geometry, block, window_set, aim, flight, songs, five, game |
| Finding a way to a chord, or through a song | survey, routes, layouts, reach, par |
| A player's own song | chart, builder, manuscript, draft |
| The music | voice_leading, serenade, audio/choir, audio/cue, audio/recording |
| What the browser keeps | song_key, keepsake, shelf, records, recent, kept, library |
| The game in progress | frames, concert, hearing, play, cheer, flying, choosing, hints, aiming, audio/speaker, keys |
| The views | app, which draws scene/ and the rest |

The browser keeps each of the five by its title, so renaming one loses what players have of it. To
add a song, add it to five.stet. The tests in routes.tests say whether it can be won, and if it
can't, move its balconies or reorder the notes along a floor. A change to builder.stet or
layouts.stet may give the same chords another block, and taking a layout away hides the songs that
were built on it.

The page uses Stet's look, icons, dialogs, toasts, tooltips and shortcuts. It leaves extra/gestures,
which pans and zooms, since aiming needs only one pointer's position. It leaves the shortcuts' own
help sheet too, which would list the eight arrow commands one by one.

### The tests

The tests of x.stet are in x.tests, and the helpers that they share are in helpers/ and
audio/ear.tests. A subject that runs through several files has a file of its own, such as
places.tests or two_tabs.tests. every_song.tests plays the five songs and one of a player's beside a
plain model. shelf.tests draws sessions in which the storage fills and empties, and compares Songs
before and after each reload.

The spec functions and the tests' plain models, such as `Model`, `plain_lead` and
`fewest_by_trying_all`, look like copies of the code. They're there to check it, so keep them apart
from it.

The scripts in test/ play the built page in Chromium, and record what it sends to the loudspeaker.
They share chromium.py, player.py, tap.js and recorder.js.

| Script | What it does |
|-|-|
| listen.py | It listens for the lit windows, "Hear it", thuds, chimes and a kept song. |
| write.py | It writes songs with real workers, and times the hardest. |
| mute_and_hide.py | It mutes and hides the page at a person's pace. |
| mute_and_hide_quickly.py | It does so faster than the browser can follow. |
| mute_and_hide_at_random.py | It does so in random flurries, and with a loudspeaker that's slow to wake. |
| browser_stops_sound.py | It has the browser stop the sound, put it off or refuse it. |
