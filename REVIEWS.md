# Reviews

## 2027-01-09, of d74b458

I read the code and its claims, and played the built site in Chromium with timed key events. I
tried the edges of windows at 100% and 50%, a case at 75%, key repeats, chords, and a whole drill
with a reload and its retest. I also tried edits and changing them back, odd numbers in the editor,
a link opened over a draft, full storage, a 24-input trick, a phone's width, and loading and
erasing 10,000 attempts (under a second each). Every verdict and rate was right, except as below.
I didn't try a controller, touch, two tabs at once or the sound.

### Bugs, worst first

1. **Changing a trick back doesn't always bring its attempts back.**
   - Input: in Ledge skip, remove *Cut the jump* and save. Land it six times. Remove *Wall kick*
     and save. Then add *Wall kick* back as it was (press X, 19 to 23 after Air dash) and save.
   - Right: "6 of 6". It's the trick that she played, to the letter. README.md says that attempts
     "count again if you change it back", and the editor had just said "Nothing is erased, in case
     you change them back."
   - Seen: "0 of 0" and "That leaves out 7" (the six, and one at the first trick), after a reload
     too. Nothing on the page says why, or how to get them back.
   - Another way in: land the untouched Ledge skip three times. Remove *Cut the jump* and
     *Wall kick*, and save. Add *Wall kick* back and save, then add *Cut the jump* back, move it
     to third and save. It's the first trick again, and shows "0 of 0" where "3 of 3" is right.
     Removing just *Wall kick* from the untouched trick and adding it back does work.

2. **An edit ends a drill with no warning.**
   - Input: on a new Ledge skip, choose 50% and drill *Air dash*. Make nine hits, which reaches
     "With its lead-in". In the editor, change *Wall kick*'s last frame from 23 to 24, and save.
   - Right: a warning before Save. README.md says that such an edit "ends its drill and sets its
     old attempts aside, which the editor warns of".
   - Seen: no warning at all, and the drill and its three cleared stages are gone. Changing 24
     back to 23 doesn't bring them back. The only warning that I saw for an edit is about real
     attempts. It doesn't mention a drill, and says "Nothing is erased".

3. **The advice can blame a bias of nothing.** This one is small.
   - Input: B is 20–20 after A, and C 10–14 after B. Make five attempts, with B at about 19.7,
     19.9, 20.03, 20.2 and 20.53 frames, and C on time. It turns on tenths of a millisecond, and
     came up in one of six such runs.
   - Right: advice that agrees with the table, which gives B's bias as "none".
   - Seen: "You're steadily 0.0 frames late. Go a little sooner than feels right."

### For the owner to decide

I saw each of these. README.md allows the first four, or comes close.

- **An added input can inherit another's faults.** With A, B, C, D, each 10–14 after the last, make
  five attempts with C late. Remove C and D and save, then add D and C, in that order. The page says
  that D "failed 5 of your last 5 attempts", though that order was never played and D never missed.
- **A very late second hop is given the wrong size.** In Triple hop, press on frames 0, 33 and 51.
  The second hop was 17 late and the clip perfect, but it's kept as "2 frames late" with no clip.
- **Some failures never count.** In *Air dash*'s drill, two hits, three jumps with no dash and a
  hit clear the stage as three in a row. In the real trick, an attempt whose Jump already shows
  "6 late" is dropped if she clicks the top bar before it ends.
- **A drill's cues can teach another order than the trick's.** Take A, B 50–54 after A, C 10–14
  after A, and B's release 48–52 after C. That release's drill starts with B, though C is 40 frames
  earlier in the trick. Playing C, B and the release at their true times is a false start.
- **Two more things go without a question.** *Drill* on another link replaces a running drill, and
  the recorder's *Back* drops the recording. README.md says the editor asks before one is lost.
- **A menu that's closed with no choice keeps the keys.** In Slide cancel, open the trick picker and
  close it by Escape or by a click on the cues. Then ↓ opens it again, and no attempt begins. The ⋯
  menu does the same, and so does the picker with a trick that starts on a letter.
- **On a phone, a long trick's cues and pads don't fit together.** At 390 pixels wide, they take
  718 pixels with 12 inputs, and 1,352 with 24.
- **A discarded typo leaves a notice.** Type "59,94" as the frame rate, then Cancel and Discard.
  "This page has changed, and your text may not have been saved" appears, and such notices pile up.
