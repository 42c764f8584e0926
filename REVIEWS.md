# Reviews

## 2027-01-09, of d74b458

I read the code and its claims, and played the built site in Chromium with timed key events. I
tried the edges of windows at 100% and 50%, a case at 75%, key repeats, chords, and a whole drill
with a reload and its retest. I also tried edits and changing them back, odd numbers in the editor,
a link opened over a draft, full storage, a 24-input trick, a phone's width, and loading and
erasing 10,000 attempts (under a second each). Every verdict and rate was right, except as below.
I didn't try a controller, touch, two tabs at once or the sound.

### Bugs, worst first

1. **Changing a trick back doesn't always bring its attempts back.**
   - Input: in Ledge skip, remove *Cut the jump* and save. Land it six times. Remove *Wall kick*
     and save. Then add *Wall kick* back as it was (press X, 19 to 23 after Air dash) and save.
   - Right: "6 of 6". It's the trick that she played, to the letter. README.md says that attempts
     "count again if you change it back", and the editor had just said "Nothing is erased, in case
     you change them back."
   - Seen: "0 of 0" and "That leaves out 7" (the six, and one at the first trick), after a reload
     too. Nothing on the page says why, or how to get them back.
   - Another way in: land the untouched Ledge skip three times. Remove *Cut the jump* and
     *Wall kick*, and save. Add *Wall kick* back and save, then add *Cut the jump* back, move it
     to third and save. It's the first trick again, and shows "0 of 0" where "3 of 3" is right.
     Removing just *Wall kick* from the untouched trick and adding it back does work.

2. **An edit ends a drill with no warning.**
   - Input: on a new Ledge skip, choose 50% and drill *Air dash*. Make nine hits, which reaches
     "With its lead-in". In the editor, change *Wall kick*'s last frame from 23 to 24, and save.
   - Right: a warning before Save. README.md says that such an edit "ends its drill and sets its
     old attempts aside, which the editor warns of".
   - Seen: no warning at all, and the drill and its three cleared stages are gone. Changing 24
     back to 23 doesn't bring them back. The only warning that I saw for an edit is about real
     attempts. It doesn't mention a drill, and says "Nothing is erased".

3. **The advice can blame a bias of nothing.** This one is small.
   - Input: B is 20–20 after A, and C 10–14 after B. Make five attempts, with B at about 19.7,
     19.9, 20.03, 20.2 and 20.53 frames, and C on time. It turns on tenths of a millisecond, and
     came up in one of six such runs.
   - Right: advice that agrees with the table, which gives B's bias as "none".
   - Seen: "You're steadily 0.0 frames late. Go a little sooner than feels right."

### For the owner to decide

I saw each of these. README.md allows the first four, or comes close.

- **An added input can inherit another's faults.** With A, B, C, D, each 10–14 after the last, make
  five attempts with C late. Remove C and D and save, then add D and C, in that order. The page says
  that D "failed 5 of your last 5 attempts", though that order was never played and D never missed.
- **A very late second hop is given the wrong size.** In Triple hop, press on frames 0, 33 and 51.
  The second hop was 17 late and the clip perfect, but it's kept as "2 frames late" with no clip.
- **Some failures never count.** In *Air dash*'s drill, two hits, three jumps with no dash and a
  hit clear the stage as three in a row. In the real trick, an attempt whose Jump already shows
  "6 late" is dropped if she clicks the top bar before it ends.
- **A drill's cues can teach another order than the trick's.** Take A, B 50–54 after A, C 10–14
  after A, and B's release 48–52 after C. That release's drill starts with B, though C is 40 frames
  earlier in the trick. Playing C, B and the release at their true times is a false start.
- **Two more things go without a question.** *Drill* on another link replaces a running drill, and
  the recorder's *Back* drops the recording. README.md says the editor asks before one is lost.
- **A menu that's closed with no choice keeps the keys.** In Slide cancel, open the trick picker and
  close it by Escape or by a click on the cues. Then ↓ opens it again, and no attempt begins. The ⋯
  menu does the same, and so does the picker with a trick that starts on a letter.
- **On a phone, a long trick's cues and pads don't fit together.** At 390 pixels wide, they take
  718 pixels with 12 inputs, and 1,352 with 24.
- **A discarded typo leaves a notice.** Type "59,94" as the frame rate, then Cancel and Discard.
  "This page has changed, and your text may not have been saved" appears, and such notices pile up.

## 2027-01-09, a second look, of cc7948a

The code is the same as above, so I looked where that review didn't. I played the built site in
Chromium with the browser's own key, mouse and touch events, each with an exact time. I tried the
focus on every control, two fingers on the pads, a faked controller, and the times at which ticks
are scheduled. I tried two tabs, with one frozen, closed, reloaded or brought back by Back, and no
attempt was lost or counted twice. I also tried double clicks, odd links, the recorder, a slowed
processor and 30,000 attempts. I had no real controller or phone, and didn't listen to the sound.

### Bugs, worst first

1. **Until she clicks on the page, a pause in it makes a perfect press late.** The same holds after
   she clicks *Show me* and then plays.
   - Input: B is 0–2 after A, and C 30–34 after B, with 3,000 saved attempts and Chromium's
     processor slowed four times. Load the page and click nothing. Tap A and B on frames 0 and 1,
     and then start over, with A, B and C on frames 25, 26 and 58. Do that five times.
   - Right: each second try lands. B came 1 frame after A, and C 32 after B, and SPEC.md judges each
     by the frames since its reference. After one click on the headline, all five do land.
   - Seen: all five fail, with B 1 to 3 frames late, and C early as well in three. They're saved as
     her misses. Once *Show me* has been clicked, it's back, in three of five. With 30,000 attempts
     and no slowing, it's five of five both ways.
   - It needs no history. With B at 0–1 and C at 30–30, a perfect first attempt after loading was
     "1 late" and "1 early" in one of six loads. To see it every time, open Ledge skip and keep the
     page busy for 100 ms, from 30 ms before a perfect *Air dash*. That gives "3 late", and "2 early"
     for *Wall kick*. After a click on the headline, the same gives "Landed!".

2. **An input with no name is called by its old key, once the key is changed.**
   - Input: record a new trick as Z, X and C, 20 frames apart, and save it with no names for its
     inputs. Edit it, give input 2 the key C and input 3 the key X, and save. Make five attempts
     with Z, C and X on frames 0, 25 and 45.
   - Right: the page blames the press of C. She never typed a name, and X was a hit every time.
   - Seen: "Press X was 3 frames late", and the weakest link is "Press X". The table gives "Press X"
     5 of 5 and "Press C" 0 of 5. The cue for C says "Press X" in bold, over a small "press C". A
     press that's changed to a release is still called "Press Space", too.

3. **A shared trick can name the wrong key on another keyboard.**
   - Input: on QWERTY, record Z and then X, and copy the link. Add it on QWERTZ, where Z and Y
     change places. I sent the key events that such a keyboard sends.
   - Right: the key that the page asks for starts the trick, whichever key that is.
   - Seen: "Press Z to start", but Z does nothing. Y and then X lands it, and nothing says so.

### For the owner to decide

I saw each of these. README.md allows the first five, or comes close.

- **The advice can tell her to leave a large bias alone.** With B at 20–20, make ten attempts
  between frames 25 and 27. The table says "6.0 late", but the causes are Bias 2 and Scatter 8, with
  "Work on an even rhythm before you change your aim." An even rhythm would still miss all ten.
- **One input that's left out can be blamed three times.** In Ledge skip, leave out the jump and
  play the rest on time. *Jump* is 47 late, *Cut the jump* 5 early and *Air dash* 50 early.
- **A quick retry is lost if the first key is used again later.** Take A, B, C, A, each 20–24 after
  the last. Press A, and B on frame 28, and then play it perfectly from frame 70. The score is
  "0 of 1", and the retry ends as a false start.
- **A controller can be frames out, and not just 4 ms.** Bug 1's input gave B 2 to 5 frames late with
  30,000 attempts, and landed with 10,000. Also, the press that wakes a controller isn't heard. So a
  perfect first Triple hop on one button was saved as "2 frames late".
- **A recording stops at 24 inputs, and doesn't say so.** Of 15 taps with their releases, 12 are kept.
- **Recorded inputs on one key all have one name.** Four taps of Space give three links that each
  read "Press Space, 18–22 after Press Space", and the weakest is "Press Space".
- **The ticks of *Show me* wander by up to 13 ms,** which is more than a one-frame window allows at
  60 fps. The ticket's 367 ms was 360 to 380 on headless Chromium's audio clock. If she leaves the
  tab during it and comes back, all the ticks that are left sound at once.
- **On a phone, the pads move in the middle of a drill.** In *Air dash*'s, they drop 106 pixels, more
  than their own height, when the lead-in is joined on. The recorder has no pads at all.
- **A wide window can't be read from its plot.** At 30–90, the band fills the plot. An early input on
  frame 20 and hits on 35 and 44 are all at its left edge, and differ only in color.
- **In forced colors, as in Windows' high contrast, the cues' boxes aren't drawn.**
- **Two tabs can't show two tricks.** Choosing a trick in one changes the other.
- **If the saved tricks can't be read, the samples take their place with no notice.** I cut the
  stored text short by hand, and found no way for the page to do that itself.
