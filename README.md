# The Twisted Music Box

This is a puzzle about canons. You're given a short duet, and a paper strip with too few holes allowed to
spell it out. You thread the strip past several combs, forward, backward and upside down, so that each
hole sounds more than once. There are twelve duets to learn on, a cabinet of ninety more, and a workshop
where you can make your own and send it to a friend as a link. The page synthesizes its own sound.

To start it, run this in the project's folder, and open http://127.0.0.1:8080.

    stet run --watch

That takes Stet, whose pages are experimental, and Node 22.15 or later.

## Solving a duet

Open http://127.0.0.1:8080/#still-water, which is the third duet. The strip is at the left, and the notes
that the duet wants are at the right. Above those is a row of pegs, with a comb bolted to peg 1, and the tray
holds another comb and a half twist. The report at the foot says "0 of 14 notes played."

1. Click the strip to punch the voice that starts alone: A4 at step 1, F4 at 2, A4 at 3, C5 at 4, B4 at 5,
   D5 at 6 and E5 at 7. The bolted comb plays those, and the report says:

   > 7 of 14 notes played.

2. The second voice comes in on beat 5, so pick the comb in the tray and click peg 5. Each hole now sounds
   twice, but most of the new notes are red.

   > 8 of 14 notes played, and 6 wrong.

3. Press "Trace a wrong note". The first one lights up, together with its hole and its comb.

   > A4 on beat 5 isn't in the duet. It comes from the hole A4 at step 1 and the comb on peg 5.

4. The duet wants G5 there, which is A4 turned upside down. So pick the half twist, and click peg 3, which is
   between the combs.

   > Every note matches. Crank the box to the end to finish.

5. Press "Crank the box", and listen to the end.

   > The box passes! 14 notes from 7 holes. That earns the star.

Press `?` for the help and the keys.

## What's proved, and what's only tested

    stet prove          # proves the claims
    stet test           # runs the tests, some of them in Chromium
    stet test --scripts # also builds the site, and measures its real sound and colors

A *box* is the holes and parts that a player has put together, and a *kit* is what a puzzle gives them to
do it with. A duet's *draft* is its saved box, its *cleared box* is the one that Start over took away, and its
*record* is the fewest holes that it has been passed with.

### Proved

The proofs are about the game's rules, in site/src/rules, and hold for every strip, path and name. They
don't rule out a crash unless they say so.

**Playing**

- Every note of a box comes from one of its holes passing one of its combs, and each hole plays exactly
  once at each comb (mechanism.stet).
- One half twist between two combs mirrors the pitch and two restore it, whatever else is on the
  path. An odd number of reversals reads the steps from last to first (mechanism.stet).
- A box matches a duet if, and only if, it plays the duet's pitches and beats, with none missing and
  none extra. A note is wrong just when it's played more often than the duet asks (verdict.stet).
- A box never has more holes or parts than its kit, or the same hole twice, and its bolted parts stay put.
  A move is refused only when the kit or the path forbids it, and changes nothing else (box.stet).
- However unevenly it's turned, the crank reaches each beat once, in order. A run keeps the box that
  it began with, and by its end has reached every note of that box (crank.stet, run.stet).

**Awards**

- The page records a pass only when a box has been cranked to the end, and its notes are exactly those of
  the duet that the run was begun for. This covers the whole page, and rests on Stet's experimental model
  of one (run.stet, progress.stet, and ../app.stet).
- A pass never makes a record worse, and touches no box and no other duet's record (progress.stet).
- A duet with a record is passed, and is starred just when that record is no more than the star asks
  for. A list's counts go by the same rule (progress.stet).
- With its kit, a cabinet duet can't be passed with fewer holes than its star asks for. This rests on
  the star answer that's checked when the site is built (cabinet.stet).

**Saving**

- A saved draft reads back as the same box. Saving a Start over leaves a bare draft, and a cleared box that
  reads back as the very box that was cleared. Saving the next draft forgets that cleared box. Neither save
  touches a record or another duet's boxes (notation.stet, progress.stet).
- All drafts, cleared boxes and records read back from the text that they're saved as, unless they're under
  another order of a friend's holes. The browser can still fail to keep that text (progress.stet,
  merging.stet).
- What's under another order is merged into that puzzle's own, which has the best of its records. Its draft
  and cleared box come from one order, and no other order had a fuller draft, or as full a draft and a fuller
  cleared box. Counting a box's holes and parts, and the last tie, are only tested (merging.stet, gift.stet).
- Holes and parts that are written down, as in a draft, make a box just when the kit allows them, and
  make that very box. No text in a draft can crash its reading, or change the kit (box.stet, progress.stet).

**Addresses and friends' duets**

- Each of the twelve and the cabinet's ninety has an address of its own, and no other spelling finds it.
  One that's cut short finds none of them. The duet to carry on at is the first in the order that isn't
  passed, or the very first if all are (repertoire.stet).
- A workshop box makes a puzzle if, and only if, it has a hole and at least two combs, doubles no note, and
  never plays three at once. The friend is allowed just as many holes and parts as the maker used. They
  can build the maker's box and pass with it, and can't pass with fewer holes (duet.stet, gift.stet).
- Two workshop boxes with the same holes and parts make the very same puzzle, however they were punched. Its
  id, which its link spells and its work is saved under, is shared by no other box (gift.stet).
- The link that the page copies reads back as the maker's very puzzle. So does one with its holes in any other
  order, and an unnamed one with underscores. No text can crash the reading of a link (link.stet).
- A name reads back exactly, as the title, and changes nothing else about the puzzle. With no name, the link
  is the usual one, and it never reads as named (naming.stet, link.stet).
- After its `#`, a copied link has only ASCII letters, digits and hyphens, and doesn't end in a hyphen.
  A name of just those characters is in it as it was typed (link.stet).
- A friend's link that has lost its end reads as no friend's duet, and a named one as no duet of any kind.
  Other damage isn't covered (link.stet).

### Checked when the site is built, or on every call

- The build stops unless each cabinet duet is passed by a plain answer with every hole allowed, and by a star
  answer with the star's holes and every comb, and both fit its kit (cabinet.stet).
- Whenever a puzzle is made, it's checked to allow fewer holes than its duet has notes, and at least as many
  as its star asks for. Whenever a pass is recorded, the box is checked to have the puzzle's own kit.

### Only tested

Apart from when a pass may be recorded, **the page's use of the proved rules is only tested.** That includes
what it draws and sounds, which duet it opens or lists, what the address bar shows, and its notices. It
includes taking a name from the field, copying a link, and what Undo does. It also includes what the page
saves, when and for which duet, that a good run does get recorded, and that the rest of what's saved is left
alone.

- **The duets.** Each of the twelve can be solved, and a search of every path finds no answer with fewer holes
  than its star asks for (rules/songbook.tests). Each cabinet duet has its drawer's kit, sounds like a duet
  and is like no other, and a digest pins its notes (rules/cabinet.tests). A search from its notes alone finds
  the answers that its hints describe, and no star answer without the parts that its drawer calls for. The
  hints' spacings are counted too (rules/drawers.tests).
- **Playing.** The example above runs as shown (app.tests). Random games are compared with a paper model of
  what's drawn, marked and sent to the speaker (model.tests). Other tests cover dragging, a second finger, the
  keys, tracing, the holes that are seen passing under the combs, and each way to break into a run.
- **Undo and saving.** Random moves in two tabs are compared with a model (undoing.tests). A cleared box comes
  back on every kind of duet, and leaves another tab's work alone (clearing.tests). What earlier releases
  saved is still read (saving.tests, sharing.tests, ordering.tests).
- **Links and names.** Tests cover where each kind of address leads (rules/destination.tests), Back
  (browsing.tests), the order of a link's holes (ordering.tests), and the Name field (naming.tests,
  rules/naming.tests). Copying's notices are tried on eleven screens from 320 to 1920 wide, with a clipboard
  and without one (test/copying.mjs).
- **Layout.** Tests cover a phone's first screen, long names, and that nothing moves when the report changes,
  on fifteen screens from 200 to 1280 wide (layout.tests). The list of drawers is tried by mouse, touch and
  keyboard, and with another tab's awards (listing.tests).
- **Colors.** The built page draws what's wrong in red (test/lights.mjs). In Chromium's dark and light
  high-contrast themes, each sign that's plain in the ordinary colors is still plain (test/contrast.mjs).
- **Sound.** A recording of the built page shows that each line is in tune, a box plays its duet, only a wrong
  note buzzes, thick chords don't clip, and no stale note comes out when the sound wakes (test/sound.mjs). It's
  made in memory on a clock of its own, so no loudspeaker is tried, and nobody has listened to it.

The page has been tried only in Chromium, and never on a real phone or with a screen reader.

## The rules

### The box

- The strip has eight steps and eleven lines, from F4 to B5. A click punches a hole, and another patches it.
- You drag a part from the tray to a peg, or pick it and click the peg. A click on a part puts it back.
- Pegs are one beat apart and hold one part each, so a twist or a reversal takes up a peg.
- A *comb* plays the holes. A *half twist* mirrors the lines about D5, so high notes become low ones.
- A *reversal* sends the strip on tail first. It swaps the first step with the last and takes no time. Real
  paper couldn't do that, but it lets a tune be played against its own reverse.
- The notes are drawn as soon as you punch, before you crank. A wrong note lights up with its hole and its
  comb, and pointing at any played note traces it back to them.
- Two combs that sound the same note on the same beat have played an extra note, and both are marked.
- You crank with the button, or by dragging the wheel round. A box has to be cranked to the end to pass, and
  passing with the fewest holes earns a star.
- Any change to the box stops a run and rewinds it. That includes a drag, Undo, a change in another tab, and
  going to another duet.

### Undo and Start over

- Start over clears the box at once. Until that duet's box is next changed, in any tab, Undo brings back just
  what was cleared, even after a reload or a visit to another duet, or in another tab. Redo then counts as a
  Start over. Neither changes an award.
- Any other Undo lasts until the duet is left, the page is reloaded, or another tab changes that draft.
  Undo has 1,000 steps.
- A refused move is no change, and nor is a drag that leaves the box as it was. An Undo is one.

### What's saved

- Each duet has one draft, one cleared box and one award, which are kept in the browser. The workshop has its
  own draft and cleared box.
- Friends' links with the same holes and parts are one duet, whatever their name, order or spelling. Its work
  is saved under the spelling with underscores, with the holes in order.
- Work that an earlier release saved under another order is still there. If there's some under several, the
  best award is kept, and **the fullest draft wins**. That's the one with the most holes and parts, and it keeps
  its own cleared box, if it has one. A tie goes to the fuller cleared box, and then to the draft that was begun
  first.
- A draft that its duet's kit doesn't allow gives way to a bare box.

### The cabinet

It has three drawers of thirty duets, the same for every player. No part is bolted and no duet is locked.

| Drawer | Notes | Holes allowed | Star | Pegs | Combs | Twists | Reversals |
|-|-|-|-|-|-|-|-|
| Apprentice | 12 | 6 | 4 | 9 | 3 | 2 | 0 |
| Journeyman | 16 | 8 | 4 | 11 | 4 | 3 | 1 |
| Master | 20 | 10 | 5 | 13 | 4 | 3 | 3 |

- Each duet has a plain answer, which uses every hole allowed, and a star answer. Every star answer in
  Journeyman needs a twist, and in Master a twist and a reversal.
- Each starts on beat 1 or 2, has at least four pitches, and never rests for two beats running. At least
  three beats have two notes, and none has more. Two notes together are never a second, a seventh or F
  against B, with or without an added octave.
- No two, counting the twelve, are one duet moved in time or by lines, turned over or reversed.
- The three hints give the combs of a plain answer, the combs of a star answer, and that star answer's
  other parts. A drawer's hinted star answers have at least five spacings of combs, and none serves more
  than ten duets.
- "Cabinet" opens a list of the drawers, with each duet's award and each drawer's counts, where a starred
  duet counts as passed too. The list lies over the open duet and has no address, so it costs no Undo,
  and a reload closes it.
- The duets' order is the twelve, Apprentice, Journeyman, then Master. "Next duet" follows it to Master 30.

### Naming a puzzle

- The workshop's optional "Name" takes any text up to 30 characters, where an emoji, or a letter with its
  marks, counts as one. Spaces at either end are dropped from the name.
- The field isn't saved, and keeps its text until a reload. Typing there is no change to the box, and none
  of the page's keys work there.
- The friend sees the name in place of "A Friend's Duet", as the heading and in the tab's title.

### Addresses and links

- Each duet has an address that never changes, as Journeyman 7 has `#journeyman-07`.
- An address that names no duet opens the first in the order that isn't passed, or Brother John if all are,
  and becomes that duet's address. Unless it was empty, a notice says that the link doesn't lead to a duet.
  That goes for any other number or spelling of a duet's address, a friend's link that's cut short, and a
  named link that the workshop couldn't have written.
- "Copy as a puzzle" copies a link such as `#gift-0g2i5e-cocoooooooooo`, or shows it if there's no clipboard.
  After the `#`, it has only letters, digits and hyphens, and ends in a letter. It lists the holes by step, and
  within a step from low to high, and then spells out all thirteen pegs.
- A link opens with its holes in any order, and an unnamed one may have `_` for any `o`, as links once did. The
  address bar then shows the link as it would be copied today, so that's safe to pass on too. It keeps a named
  link as it is.
- A name of ASCII letters, digits and hyphens is in the link just as it was typed, as in
  `#named-Moonlight-gift-0g2i5e-cocoooooooooo`.
- A chat program may drop any other character, or end the link at it. So each of their bytes shows as a
  hyphen, and the hex after `named` says what the name's hyphens stand for, as in
  `#named2020-Clair-de-Lune-gift-0g2i5e-cocoooooooooo`. The friend's heading is exact.

### The screen

- Going to another duet returns to the top of the page.
- The report keeps one size, whatever it says, so nothing moves under a finger or a pointer. It has room for
  its longest text, up to three tenths of the window's height, and scrolls beyond that.
- The notice that a link is copied, or that shows the link, keeps clear of the Name field and of "Copy as a
  puzzle". It scrolls if it's too tall for that.
- On a phone of 390 by 800, every duet and the workshop open with the strip's top three lines clear of the
  controls. The top row shows the open entry, which for a cabinet duet is Cabinet. A friend's duet has none.
  The twelve scroll sideways there, while Workshop and Cabinet stay in sight. The list of drawers needs no
  sideways scrolling, and "Back to the box" stays in sight at its top.
- In a high-contrast theme, the strip, the duet, the tray and the awards take the theme's colors. A wanted note
  is a ring, and a played one is a disc, whatever its comb's color. A wrong note, its hole and its comb's lamp
  are red diamonds. The track is a picture on its own dark background, and keeps its colors.

## Limits that a player could meet

**Saving**

- Nothing checks that a record in the browser's storage was earned, so one that's written there by hand
  is believed.
- One malformed entry in storage hides every draft, cleared box and award, with no notice, and the next
  save starts afresh.
- When storage is full, the page says that it couldn't save, and what's done after that lasts only
  until a reload. If another tab then saves, this one stops saving until it's reloaded.
- A browser has no lock on its storage, so if two tabs save within a few milliseconds, one change may be lost.
- A tab that's still running a release from before cleared boxes were kept forgets them all when it saves. One
  from before holes were put in order loses sight of its work on a friend's duet once a newer tab saves, until
  it's reloaded.
- One stray punch ends the safety of Start over. Even if you undo that punch, the cleared box is gone for good
  after a reload.
- A friend's duet saves its award, but doesn't show it again after a reload.

**Links and names**

- A friend's link holds the maker's answer in a simple code, so it's no secret from someone who looks.
- A link that's changed in the middle may open a different duet, under the same name and with no notice.
- A paste that overfills the Name field cuts off the end of the name, with no warning, and Ctrl+Z doesn't bring
  it back.
- A name that isn't in Latin letters can't be read in its link, only once it's opened, so such links look alike
  in a chat.
- A hand-written link may have line breaks in its name, though the field can't hold one. It opens, and its
  heading can be tall enough to push the strip off a phone's first screen.
- One letter can carry any number of marks, so a name has no limit in bytes, and a made-up link can stall the
  tab. Chromium takes a tenth of a second to draw 3,000 marks on one letter, and half a minute for 100,000.

**The sound, the keys and the screen**

- A note that the browser won't sound within half a second is dropped. A browser allows no sound before
  the first tap or key press, so on a touch screen a drag of the wheel straight after loading is silent.
  It still earns the pass.
- The keyboard can't name a right note's hole and comb in words, or sound one wanted note. A hole
  that has the focus lights up its notes, B cranks one beat, and H plays the duet.
- A held key repeats. Holding C starts and stops the box over and over, and holding B runs on past the end,
  so "The box passes!" barely shows, though the award is saved.
- The letter keys go by the letter, so they do nothing in a Russian layout, though Ctrl+Z works.
- Each refused move adds a notice, and those can cover the strip on a short screen, or the Name field.
- Back keeps the old scroll position, so the title and the top row may be out of sight.
- With very large text, the page is wider than a phone. At 390 wide it fits a font of 20 pixels, but not 24.

## The code

`stet release` writes the site to site/dist. That needs a server, and is blank if it's opened as a file.

- site/src/rules has the game as plain functions. workshop.stet has free play, gift.stet makes a box into a
  friend's puzzle, link.stet writes and reads its link, and destination.stet decides where any address leads.
  progress.stet has what's saved, and merging.stet brings earlier releases' saves together.
- site/src/state has what the page remembers, and the synthesizer. site/src/views draws it.
- The page tests are in site/src, and share helpers.tests. The scripts in test play the built site through
  driver.mjs.

rules/drawers.stet has two answers for each cabinet duet, from which the build works out its notes and
hints. Apart from each drawer's first, they were picked once from a computer search, for small leaps,
sweet chords and variety, and put roughly in order of how many parts the star takes.

The page uses Stet's look, icons, dialog, toasts, tooltips, shortcuts and extra/undo. It leaves out
extra/sortable, which reorders a list and closes its gaps, where the gaps between parts are the music.
It leaves out widgets/tabs, since each duet is a link with its own address, and widgets/list_keys,
which moves along one axis where the strip and a drawer have two. The drawers aren't tabs either, so that
all three counts are in one list.
