# Reviews

## 2027-01-09, of 95c5dae

**No bug found.**

### What was tried

The built page, in Chromium, by mouse, touch and keys:
- All five songs and several written ones, played to the end with misses, hints and reloads. Before each
  of 108 random throws, "Hear it" was compared with a separate model of the ticket's rule. After each, so
  were the lit windows and the extra and missing notes. Five times, the pitches were checked in the sound
  itself. Eight evening songs were saved as audio.
- "Hear it" while muted, in a hidden tab, during a cheer, with the ball in the air and with Caps Lock.
- The layout at 1366 by 768 and 390 by 800, with the longest title and chord names. Double clicks where
  Throw comes to be under the pointer, and Escape through three stacked dialogs.
- Odd titles, 500 written songs, full storage, damaged best scores, and two tabs that play or edit one song.

By tests that weren't committed: about 4,000 random songs of seventh chords all got a block, and no ball
stuck in 4.7 million aims across all nine layouts of balconies.

### For the owner to decide

Each of these was seen. README.md allows them, so they aren't counted as bugs.

1. **With the browser's storage full, an evening song is lost without a word.** Reach Csus4 in
   Lamplighting, fill the rest of the site's localStorage, and finish. The page gives no warning, and Songs
   offers "Listen". After a reload, "★ Perfect" is there, but the evening song and the place are both gone.
   The page only warns if the best score can't be saved, and here it could. A place that's refused in
   mid-song is lost silently too. The game alone would hardly fill the storage, but another page on the same
   site could. Should it warn whenever something isn't kept?
2. **"Hear it" can last much less than the ticket's two seconds.** In Lamplighting, throw from mark 2 at
   (480, 570) and press C at once: the chord plays for about 0.2 s, until the ball toggles A3. Any throw
   also ends it, even one that passes no window. The ticket names only trying again and opening a song as
   ending it. Is that wanted?
3. **Progress can go with no question asked.** "Start over" drops a place at one click, with no undo. And if
   one tab has Lamplighting at chord 5 of 5, reaching Am in an older tab puts the place back to chord 3.
4. **A title can look blank, or look like another's.** A lone zero-width space is accepted. So is
   "Night  Bus" with two spaces, which is shown just like "Night Bus".
5. **A best score isn't checked when it's read,** as places and evening songs are. One that's edited by hand
   shows as "Best: -3 throws".

### What's called proved

These five slips were made together in a scratch copy, and all 141 claims were still proved. The committed
code has none of them. README.md now says that these things are only tested.
- "Start over" drops the open song's place, and not the chosen song's.
- Reaching a chord drops all that's kept of Lamplighting.
- Changing only a title drops the song's place, best score and evening song.
- A written song is stored under the wrong id.
- "Hear it" puts the game back to its first chord.
