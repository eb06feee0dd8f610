# Reviews

## 2027-01-09, of a620bfb

I found two small bugs. Neither loses a box or gives a wrong award.

### What I tried

All of it was on the built page in Chromium. I didn't listen to the sound, or use a real phone.

- Solved all 102 duets with a search of my own, played the answers in the page, and followed "Next duet"
  to the end. Every pass, star and cabinet hint was right, and no answer beat a star.
- About 2,000 random moves in two tabs, by mouse and by touch, with drags, Undo, Start over and reloads.
  The notes and red marks matched a separate model, and the saved drafts matched the page.
- Odd names (tabs, joiners, invisible and right-to-left text), pastes, a simulated input method, and
  damaged or huge addresses.
- Storage that's full, refused or malformed, a frozen tab, Back to a cached page, the wheel by hand, and
  screens from 320 to 1920 wide.

### Bugs

**1. The "link is copied" notice hides the Name field, and takes its clicks.**

- Input: at 1280 by 800, name the workshop's box `Moonlight`, and press "Copy as a puzzle". To copy it
  under a second name, at once click where the field is, and type `Hatchback`.
- Right: the field takes the click and the text. Naming and copying are the two steps of one job, so
  one shouldn't block the other, and typing a name should set off none of the page's keys.
- Seen: the notice covers the whole field and its label. The field keeps `Moonlight`, and the letters go to
  the page's keys, so the box starts to play. The notice usually goes in 5 seconds, but with the pointer
  resting on it, it was still there after 20. It covered the field at every size that I tried from 320 to
  1536 wide, including 390 by 800, but not at 1920.

**2. A name with line breaks opens, though the workshop can't write one.** It takes a hand-written link.

- Input: at 390 by 800, open
  `#named0a0a0a0a0a0a0a0a0a0a0a0a0a0a-a-a-a-a-a-a-a-a-a-a-a-a-a-a-a-gift-0g2i5e-cocoooooooooo`.
- Right: the notice that the link doesn't lead to a duet, which README.md promises for a named link "that
  the workshop couldn't have written". The field turns a pasted line break into a space.
- Seen: no notice. The heading is fifteen lines tall, and none of the strip is on the first screen.

### For the owner to decide

I saw each of these, and each may be as you want it.

- **One box can be two puzzles.** Punch E5 at step 1, G5 at 3 and C5 at 6, with combs on pegs 1 and 3, and
  copy it. Patch E5, punch it again, and copy. The links have `0g2i5e` and `2i5e0g`. A friend who has starred
  the first gets a blank strip and no award at the second, though the duet and its name are the same.
- **A paste can delete the end of a name.** Type `Variations on a Theme, No 12`, press Home, and paste
  `Six `. The `12` is gone, with no warning, and Ctrl+Z doesn't bring it back. Typing there keeps the end.
- **A link that's damaged in the middle can open another duet, with no notice.** With `5f` for `5e`,
  `#named-Moonlight-gift-0g2i5e-cocoooooooooo` is still "Moonlight", and wants D5 in place of C5.
- **A name isn't always in its link as it was typed,** which the ticket asked for. `Für Elise` shows as
  `F--r-Elise`, and `Луна` as hex and hyphens, so three such links still look alike in a chat.
- **A made-up link can stall the tab.** One with 100,000 marks on a letter took 17 seconds to open.
- **A friend's duet saves its award, but doesn't show it again.** After a reload, a starred one says only
  "Crank the box to the end to finish."
- **One stray punch ends the safety of Start over.** Start over, punch a hole, Undo and reload. The strip is
  as bare as Start over left it, but the cleared box is gone for good.

These limits in README.md, which you've already accepted, are still as it says. One malformed entry hides
all saved work. A tab whose storage was full stops saving once another tab saves. Two tabs that save in
the same instant lose a change. A first drag of the wheel on a touch screen is silent.

## 2027-01-09, of dd5391e

The code is the same as above, so those two bugs stand, and I looked elsewhere. I found three more. None
gives a wrong award, and Undo takes back the one that changes a box.

### What I tried

All of it was on the built page in Chromium, with its emulation of phones and of high contrast. I didn't
listen to the sound, or use a real phone or a screen reader.

- Swipes and taps that last as long as a finger's, phones on their side, tiny windows and large text.
- The keyboard alone, held keys, Caps Lock, and a Russian layout. Help, a right click and a crank in the
  middle of a drag.
- The live synthesizer, with a box of 48 notes, a wheel spun fast, and 120 runs on end. Nothing clipped, and
  its nodes were freed afterwards.
- The twelve, built as their hints say, by touch at 667 by 375. Each earned its star.
- The cabinet's rules in README.md about chords, rests, likeness, spacings and the parts that a star needs,
  with my own check of the notes on the page. They all hold.
- Quitting and restarting the browser, which kept an award and a cleared box. Serving the site from a
  subfolder, and with a query in its address.

### Bugs

**1. On a narrow phone, a tap on a traced hole punches or patches the line above it.**

- Input: by touch at 375 by 667, open Brother John, and punch C5 at step 1, D5 at 2 and F5 at 3. Tap "Trace
  a wrong note". Scroll to the foot of the page, with a swipe that starts on the duet and not on the strip.
  Tap the very middle of the red hole.
- Right: F5 at step 3 is patched. Tracing a wrong note and mending its hole is how the game is played, and
  README.md says "Click a hole to patch it."
- Seen: the page jumps 21 pixels under the finger. F5 stays, and G5 at step 3 is punched. With C5, D5 and E5
  all at step 3, a tap on the wrong D5 patched the right E5. It also happens at 360 by 740 and 360 by 800.
  With no trace showing, or at 390 wide and over, a tap on the middle of the hole worked.

**2. In a high-contrast theme, wrong notes don't light up, and look just like the duet's own.**

- Input: with `forced-colors: active`, which Windows' contrast themes set, open Brother John at 1280 by 800.
  Punch C5 at step 1, D5 at 2, E5 at 3 and A5 at 4.
- Right: the two A5s are marked as wrong, and so are their combs. SPEC.md says "Wrong notes light up together
  with the hole and comb that made them."
- Seen: only the hole is marked. Wanted, played and wrong notes are all the same bare letter, the combs have
  no lamps, and the legend has words but no signs. That's so in a dark theme and a light one. In the dark one,
  the right holes are also nearly black on black.

**3. In a small window, pointing at a low note makes its trace flicker without end.**

- Input: with a mouse, in a window of 390 by 570, open Brother John and punch F4 at step 2. Scroll to the
  top, and rest the pointer on the wrong F4 on beat 2, just above the controls.
- Right: a steady trace, since README.md says that pointing at any played note traces it back.
- Seen: the report changes 60 times a second, for as long as the pointer rests there. It did the same at 360
  and 420 wide, but not at 500.

### For the owner to decide

I saw each of these, and each may be as you want it.

- **"You're out of holes" can cover the holes that it says to patch.** At 667 by 375 it lay over steps 5 to 8
  of three lines. Each refused tap adds another notice, and at 390 by 664 three of them hid the top three lines.
- **Back doesn't return to the top,** though README.md says that going to another duet does. At 390 by 800,
  press "Next duet" at the foot of the page, and go Back. The title and the top row are out of sight.
- **Undo stops after 1,000 steps,** which README.md doesn't say.
- **A held key repeats.** Holding B runs on past the end, so "The box passes!" and "Next duet" show for just
  one repeat, though the award is saved. Holding C starts and stops the box over and over.
- **The letter keys go by the letter.** With a Russian layout, the C key does nothing, though Ctrl+Z works.
- **Very large text overflows a phone.** With the browser's font at 24 pixels, the page is 461 wide on a screen
  of 390, and "Hear the duet" is cut off. At 20 pixels it fits.
- **The released site needs a server.** Opened as a file, site/dist/index.html is blank, with no word of why.
