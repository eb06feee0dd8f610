# Reviews

## 2027-01-09, of a620bfb

I found two small bugs. Neither loses a box or gives a wrong award.

### What I tried

All of it was on the built page in Chromium. I didn't listen to the sound, or use a real phone.

- Solved all 102 duets with a search of my own, played the answers in the page, and followed "Next duet"
  to the end. Every pass, star and cabinet hint was right, and no answer beat a star.
- About 2,000 random moves in two tabs, by mouse and by touch, with drags, Undo, Start over and reloads.
  The notes and red marks matched a separate model, and the saved drafts matched the page.
- Odd names (tabs, joiners, invisible and right-to-left text), pastes, a simulated input method, and
  damaged or huge addresses.
- Storage that's full, refused or malformed, a frozen tab, Back to a cached page, the wheel by hand, and
  screens from 320 to 1920 wide.

### Bugs

**1. The "link is copied" notice hides the Name field, and takes its clicks.**

- Input: at 1280 by 800, name the workshop's box `Moonlight`, and press "Copy as a puzzle". To copy it
  under a second name, at once click where the field is, and type `Hatchback`.
- Right: the field takes the click and the text. Naming and copying are the two steps of one job, so
  one shouldn't block the other, and typing a name should set off none of the page's keys.
- Seen: the notice covers the whole field and its label. The field keeps `Moonlight`, and the letters go to
  the page's keys, so the box starts to play. The notice usually goes in 5 seconds, but with the pointer
  resting on it, it was still there after 20. It covered the field at every size that I tried from 320 to
  1536 wide, including 390 by 800, but not at 1920.

**2. A name with line breaks opens, though the workshop can't write one.** It takes a hand-written link.

- Input: at 390 by 800, open
  `#named0a0a0a0a0a0a0a0a0a0a0a0a0a0a-a-a-a-a-a-a-a-a-a-a-a-a-a-a-a-gift-0g2i5e-cocoooooooooo`.
- Right: the notice that the link doesn't lead to a duet, which README.md promises for a named link "that
  the workshop couldn't have written". The field turns a pasted line break into a space.
- Seen: no notice. The heading is fifteen lines tall, and none of the strip is on the first screen.

### For the owner to decide

I saw each of these, and each may be as you want it.

- **One box can be two puzzles.** Punch E5 at step 1, G5 at 3 and C5 at 6, with combs on pegs 1 and 3, and
  copy it. Patch E5, punch it again, and copy. The links have `0g2i5e` and `2i5e0g`. A friend who has starred
  the first gets a blank strip and no award at the second, though the duet and its name are the same.
- **A paste can delete the end of a name.** Type `Variations on a Theme, No 12`, press Home, and paste
  `Six `. The `12` is gone, with no warning, and Ctrl+Z doesn't bring it back. Typing there keeps the end.
- **A link that's damaged in the middle can open another duet, with no notice.** With `5f` for `5e`,
  `#named-Moonlight-gift-0g2i5e-cocoooooooooo` is still "Moonlight", and wants D5 in place of C5.
- **A name isn't always in its link as it was typed,** which the ticket asked for. `Für Elise` shows as
  `F--r-Elise`, and `Луна` as hex and hyphens, so three such links still look alike in a chat.
- **A made-up link can stall the tab.** One with 100,000 marks on a letter took 17 seconds to open.
- **A friend's duet saves its award, but doesn't show it again.** After a reload, a starred one says only
  "Crank the box to the end to finish."
- **One stray punch ends the safety of Start over.** Start over, punch a hole, Undo and reload. The strip is
  as bare as Start over left it, but the cleared box is gone for good.

These limits in README.md, which you've already accepted, are still as it says. One malformed entry hides
all saved work. A tab whose storage was full stops saving once another tab saves. Two tabs that save in
the same instant lose a change. A first drag of the wheel on a touch screen is silent.
