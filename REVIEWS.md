# Reviews

The bug in the two reviews below has been fixed, and the owner has settled all of their questions.
README.md has the rules as they are now.

## 2027-01-09, of 95c5dae

**No bug found.**

### What was tried

The built page, in Chromium, by mouse, touch and keys:
- All five songs and several written ones, played to the end with misses, hints and reloads. Before each
  of 108 random throws, "Hear it" was compared with a separate model of the ticket's rule. After each, so
  were the lit windows and the extra and missing notes. Five times, the pitches were checked in the sound
  itself. Eight evening songs were saved as audio.
- "Hear it" while muted, in a hidden tab, during a cheer, with the ball in the air and with Caps Lock.
- The layout at 1366 by 768 and 390 by 800, with the longest title and chord names. Double clicks where
  Throw comes to be under the pointer, and Escape through three stacked dialogs.
- Odd titles, 500 written songs, full storage, damaged best scores, and two tabs that play or edit one song.

By tests that weren't committed: about 4,000 random songs of seventh chords all got a block, and no ball
stuck in 4.7 million aims across all nine layouts of balconies.

### For the owner to decide

Each of these was seen. README.md allows them, so they aren't counted as bugs.

1. **With the browser's storage full, an evening song is lost without a word.** Reach Csus4 in
   Lamplighting, fill the rest of the site's localStorage, and finish. The page gives no warning, and Songs
   offers "Listen". After a reload, "★ Perfect" is there, but the evening song and the place are both gone.
   The page only warns if the best score can't be saved, and here it could. A place that's refused in
   mid-song is lost silently too. The game alone would hardly fill the storage, but another page on the same
   site could. Should it warn whenever something isn't kept?
2. **"Hear it" can last much less than the ticket's two seconds.** In Lamplighting, throw from mark 2 at
   (480, 570) and press C at once: the chord plays for about 0.2 s, until the ball toggles A3. Any throw
   also ends it, even one that passes no window. The ticket names only trying again and opening a song as
   ending it. Is that wanted?
3. **Progress can go with no question asked.** "Start over" drops a place at one click, with no undo. And if
   one tab has Lamplighting at chord 5 of 5, reaching Am in an older tab puts the place back to chord 3.
4. **A title can look blank, or look like another's.** A lone zero-width space is accepted. So is
   "Night  Bus" with two spaces, which is shown just like "Night Bus".
5. **A best score isn't checked when it's read,** as places and evening songs are. One that's edited by hand
   shows as "Best: -3 throws".

### What's called proved

These five slips were made together in a scratch copy, and all 141 claims were still proved. The committed
code has none of them. README.md now says that these things are only tested.
- "Start over" drops the open song's place, and not the chosen song's.
- Reaching a chord drops all that's kept of Lamplighting.
- Changing only a title drops the song's place, best score and evening song.
- A written song is stored under the wrong id.
- "Hear it" puts the game back to its first chord.

## 2027-01-09, of 250c938

**One bug found.**

### Bug: a quick pass through the tab can leave the lit windows silent

- **Input.** Press "Light the first chord", and go to another tab. Show the game's tab for about 30 ms on the
  way to another, as holding Ctrl+Tab would. Then come back to it. That went wrong 4 times in 40, and 5 in 12
  with the CPU slowed six times. Showing it for 60 ms or 200 ms, at full speed, never did.
- **A sure way to see it.** Mute with M, and wait half a second. Send M twice with no gap, wait again, and
  unmute with M. That went wrong 6 times in 6. With a person's gap of 100 ms, it did once in 20 with the CPU
  slowed six times and a ball in the air, and never at full speed.
- **The right answer.** G3, E4 and C5 hum. SPEC.md says "The notes sounding are exactly the windows lit".
  README.md says "Only muting, or hiding the tab, silences a lit window", and "If the browser stops the sound,
  the next press starts it again".
- **What it did.** The tab is in view, those three windows are lit, and the Sound button is on and shows three
  bars, but nothing reaches the loudspeaker, and the page gives no notice. It was still silent after ten
  seconds, "Hear it", a throw that reached Am, and choosing Blue Hour. Muting and unmuting brought it back.

This was in headless Chromium 156, with the tabs switched by `Target.activateTarget`, and the output recorded
by test/tap.js. It happens without tap.js too. The sound context's `state` is "running" all the while, but
its `currentTime` stands still. A real loudspeaker wasn't tried.

### What else was tried

The built page, in Chromium, where the last review didn't look. None of this found a bug.
- Double clicks and taps on Remove, its question and the form's Cancel, with "Start over" or the question's
  own Remove right under the pointer, at four sizes.
- Throw at 390 by 800 and the piano roll's names at 1366 by 768, through misses, hints and two-line forecasts.
  Also four other sizes, from 320 by 568.
- Muting before the first chord, Sound pressed after the browser has stopped it, and leaving and coming Back.
- A server that fails after the page has loaded, and plain http. Hints, writing and finishing still work.
- Storage that fills and is then freed, pasted lines of chords, and 100 kept songs with very many voicings.
- Hints from a random voicing in 22 written songs, and about 3,900 random steps with no panic.

By a test that wasn't committed: all 5,112 songs of two chords get a block. As the issue asked, what README.md
calls proved wasn't checked again.

### For the owner to decide

Both were seen, and neither is counted as a bug. The last review's five are still open.

1. **A song that was saved with no warning can be missing after a reload.** Write "Attic" and another song,
   and fill the site's storage. Rename Attic to "Attic, first go", which the page says it can't store. Remove
   the other song to make room, and write a new "Attic", which is stored. After a reload the old one is "Attic"
   again, and the new one isn't listed. Renaming the old one brings it back, but nothing says so. README.md
   allows this, since it ignores the newer of two songs with one title. Should both be listed?
2. **Chords that are typed while the block is being built are dropped.** Type
   `C7 C#7 D7 D#7 E7 F7 F#7 G7 G#7 A7 A#7`, press Enter, and at once add ` B7`. The field shows twelve chords,
   and about half a second later the song is saved with eleven. Should the fields be locked meanwhile?
