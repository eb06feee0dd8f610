# The Twisted Music Box

A puzzle about canons. You're given a short duet, and a paper strip with too few holes allowed to
spell it out. Thread the strip past several combs, forward, backward and upside down, so that each
hole sounds more than once. There are twelve duets to learn on, a cabinet of ninety more, and a workshop
where you can make your own, name it, and send it to a friend as a link. The page synthesizes its
own sound.

It's written in Stet, whose pages are experimental. It has been tried only in Chromium.

    stet run --watch    # serves it at http://127.0.0.1:8080, and needs Node 22.15 or later
    stet test           # runs the tests, some of them in Chromium
    stet test --scripts # also builds the site, and measures its real sound
    stet prove          # proves the claims
    stet release        # writes the site to site/dist, which needs a server

## How to play

- **Punch** by clicking the strip. Click a hole to patch it.
- **Build** by dragging parts from the tray to the pegs, or by picking a part and clicking a peg.
  A *comb* plays the holes, a *half twist* turns high notes into low ones, and a *reversal* sends the
  strip on tail first. Click a part to put it back.
- **Crank** with the button, or drag the wheel round. A box has to be cranked to the end to pass.
- **Mend** what's red. A wrong note lights up with its hole and its comb, and pointing at any played
  note traces it back to them.

Passing with the fewest holes earns a star. Drafts and awards are kept in the browser. Press `?` for
the keys.

## The cabinet

It has three drawers of thirty duets, the same for every player. No part is bolted and no duet is locked.

| Drawer | Notes | Holes allowed | Star | Pegs | Combs | Twists | Reversals |
|-|-|-|-|-|-|-|-|
| Apprentice | 12 | 6 | 4 | 9 | 3 | 2 | 0 |
| Journeyman | 16 | 8 | 4 | 11 | 4 | 3 | 1 |
| Master | 20 | 10 | 5 | 13 | 4 | 3 | 3 |

- Each duet has a plain answer, which uses every hole allowed, and a star answer. None has fewer holes
  than that. Every star answer in Journeyman needs a twist, and in Master a twist and a reversal.
- Each starts on beat 1 or 2, has at least four pitches, and never rests for two beats running. At least
  three beats have two notes, and none has more. Two notes together are never a second, a seventh or F
  against B, with or without an added octave.
- No two, counting the twelve, are one duet moved in time or by lines, turned over or reversed.
- The three hints give the combs of a plain answer, the combs of a star answer, and that star answer's
  other parts. A drawer's hinted star answers have at least five spacings of combs, and none serves more
  than ten duets.
- "Cabinet" opens a list of the drawers, with each duet's award and each drawer's counts, where a starred
  duet counts as passed too. The list lies over the open duet and has no address, so it costs no Undo,
  and a reload closes it.
- Journeyman 7 is at `#journeyman-07`, and always will be. Any other number or spelling gets the notice
  that a link doesn't lead to a duet.
- The order is the twelve, Apprentice, Journeyman, then Master. "Next duet" follows it to Master 30.

## Naming a puzzle

- The workshop's optional "Name" takes any text up to 30 characters, where an emoji, or a letter with its
  marks, counts as one. Spaces at either end are dropped from the name.
- The field isn't saved, and keeps its text until a reload. Typing there is no change to the box, and none
  of the page's keys work there.
- The notice that the link is copied, or that shows the link when there's no clipboard, keeps clear of the
  field and of "Copy as a puzzle". It scrolls if it's too tall for that.
- The friend sees the name in place of "A Friend's Duet", as the heading and in the tab's title, and the
  address bar keeps it. It's only a label: one box under any name, or none, has one draft, one cleared
  box and one award.
- A name of ASCII letters, digits and hyphens is in the link just as it was typed, as in
  `#named-Moonlight-gift-0g2i5e-cocoooooooooo`.
- A chat program may drop any other character, or end the link at it, so those can't be there as typed.
  Each of their bytes shows as a hyphen, and the hex after `named` says what the name's hyphens stand
  for, as in `#named2020-Clair-de-Lune-gift-0g2i5e-cocoooooooooo`. The friend's heading is exact.
- A named link that's cut short, or that the workshop couldn't have written, gets the notice that a link
  doesn't lead to a duet. But a hand-written name with line breaks opens, though the field can't hold one.

## On a phone

At 390 by 800, every duet and the workshop open with the strip's top three lines clear of the controls.
The top row shows the open entry, which for a cabinet duet is Cabinet. A friend's duet has none. The twelve
scroll sideways there, while Workshop and Cabinet stay in sight. The list of drawers needs no sideways
scrolling, and "Back to the box" stays in sight at its top. On any screen, going to another duet returns
to the top of the page, but Back keeps the old scroll position.

On any screen, the report beside the controls keeps one size, whatever it says, so nothing moves under a
finger or a pointer. It has room for its longest text, up to three tenths of the window's height, and
scrolls beyond that.

## In a high-contrast theme

The strip, the duet, the tray and the awards take the theme's colors. A wanted note is a ring, and a played
one is a disc, whatever its comb's color. A wrong note, its hole and its comb's lamp are red diamonds. The
track is a picture on its own dark background, and keeps its colors.

## Choices that the brief left open

- The strip has eight steps and eleven lines, from F4 to B5. A twist mirrors them about D5.
- Pegs are one beat apart and hold one part each, so a twist or a reversal takes up a peg.
- A reversal swaps the first step with the last and takes no time. Real paper couldn't do that, but
  it lets a tune be played against its own reverse.
- Two combs that sound the same note on the same beat have played an extra note. Both are marked.
- The notes are drawn as soon as you punch, before you crank. Any change stops a run and rewinds it.
- An address that names no duet opens the first in the order that isn't passed, or Brother John if all
  are, and becomes that duet's address.
- Start over clears the box at once. Until that duet's box is next changed, in any tab, Undo brings
  back just what was cleared, even after a reload or a visit to another duet, or in another tab. Each
  duet, and the workshop, remembers its own. Redo then counts as a Start over. Neither changes an award.
- A refused move is no change, and nor is a drag that leaves the box as it was. An Undo is one.
- Any other Undo lasts until the duet is left, the page is reloaded, or another tab changes that draft.
  Undo has 1,000 steps.
- After the `#`, a copied link has only letters, digits and hyphens, and ends in a letter, as in
  `#gift-0g2i5e-cocoooooooooo`. It spells out all thirteen pegs, so one that's cut short is refused.
- An older link has `_` for each `o`. Both are one puzzle, whose draft and record are saved under the
  older spelling. The address bar shows the newer, so that it's safe to copy too.
- The same holes and parts are one puzzle, with one draft, one cleared box and one award. A copied link
  lists the holes by step, and within a step from low to high. A link in any other order opens that puzzle
  too, and the address bar puts it in order unless it's named.
- Work that was saved under another order is still there. If there's some under several, the best award is
  kept, and **the fullest draft wins**: the one with the most holes and parts, together with its own cleared
  box, if it has one. A tie goes to the fuller cleared box, and then to the draft that was begun first.

## Limits that a player could meet

- A note that the browser won't sound within half a second is dropped. A browser allows no sound before
  the first tap or key press, so on a touch screen a drag of the wheel straight after loading is silent.
  It still earns the pass.
- Nothing checks that a record in the browser's storage was earned, so one that's written there by hand
  is believed.
- One malformed entry in storage hides every draft, cleared box and award, with no notice, and the next
  save starts afresh. A draft that its duet's kit doesn't allow just gives way to a bare box.
- When storage is full, the page says that it couldn't save, and what's done after that lasts only
  until a reload. If another tab then saves, this one stops saving until it's reloaded.
- A browser has no lock on its storage, so if two tabs save within a few milliseconds, one change may
  be lost. A tab that's still running a release from before cleared boxes were kept forgets them all
  when it saves. One from before holes were put in order loses sight of its work on a friend's duet once a
  newer tab saves, until it's reloaded.
- A friend's link holds the maker's answer in a simple code, so it's no secret from someone who looks.
- A friend's duet saves its award, but doesn't show it again after a reload.
- A paste that overfills the Name field cuts off the end of the name.
- A notice of a refused move can cover the strip on a short screen, or the Name field.
- A name that isn't in Latin letters can't be read in its link, only once it's opened.
- One letter can carry any number of marks, so a name has no limit in bytes. Chromium takes a tenth of a
  second to draw 3,000 marks on one letter, and half a minute for 100,000.
- The keyboard can't name a right note's hole and comb in words, or sound one wanted note. A hole
  that has the focus lights up its notes, B cranks one beat, and H plays the duet.
- A held key repeats, and the letter keys go by the letter, so they do nothing in a Russian layout.
- With very large text, the page is wider than a phone.

## The rules, and how they're checked

### Proved

The proofs are about the game's rules, in site/src/rules, and hold for every strip, path and name. They
don't rule out a crash unless they say so.

Apart from when a pass may be recorded, **the page's use of these rules is only tested.** That includes
what it draws and sounds, which duet it opens or lists, and its notices. It includes taking a name from
the field, copying a link, and what Undo does. It also includes what the page saves, when and for which
duet, that a good run does get recorded, and that the rest of what's saved is left alone.

**Playing**

- Every note of a box comes from one of its holes passing one of its combs, and each hole plays exactly
  once at each comb (mechanism.stet).
- One half twist between two combs mirrors the pitch and two restore it, whatever else is on the
  path. An odd number of reversals reads the steps from last to first (mechanism.stet).
- A box matches a duet if, and only if, it plays the duet's pitches and beats, with none missing and
  none extra. A note is wrong just when it's played more often than the duet asks (verdict.stet).
- A box never has more holes or parts than its *kit*, which is what the puzzle gives the player. It never
  has the same hole twice, and its bolted parts stay put. A move is refused only when the kit or the path
  forbids it, and changes nothing else (box.stet).
- However unevenly it's turned, the crank reaches each beat once, in order. A run keeps the box that
  it began with, and by its end has reached every note of that box (crank.stet, run.stet).

**Awards**

- The page records a pass only when a box has been cranked to the end, and its notes are exactly those of
  the duet that the run was begun for. This covers the whole page, and rests on Stet's experimental model
  of one (run.stet, progress.stet, and ../app.stet).
- A duet's *record* is the fewest holes that it has been passed with. A pass never makes a record worse, and
  touches no box and no other duet's record (progress.stet).
- A duet with a record is passed, and is starred just when that record is no more than the star asks
  for. A list's counts go by the same rule, so a starred duet counts as passed too (progress.stet).
- With its kit, a cabinet duet can't be passed with fewer holes than its star asks for. This rests on
  the star answer that's checked when the site is built. For the twelve, it's only tested (cabinet.stet).

**Saving**

- A saved draft reads back as the same box. Saving a Start over leaves a bare draft, and a cleared box that
  reads back as the very box that was cleared. Saving the next draft forgets that cleared box. Neither save
  touches a record or another duet's boxes (notation.stet, progress.stet).
- All drafts, cleared boxes and records read back from the text that they're saved as, unless they're under
  another order of a friend's holes. The browser can still fail to keep that text, as the limits above say
  (progress.stet).
- What's under another order is merged into that puzzle's own, which has the best of its records. Its draft
  and cleared box come from one order, and no other order had a fuller draft, or as full a draft and a fuller
  cleared box. Counting a box's holes and parts, and the last tie, are only tested (progress.stet,
  workshop.stet).
- Holes and parts that are written down, as in a draft, make a box just when the kit allows them, and
  make that very box. No text in a draft can crash its reading, or change the kit (box.stet, progress.stet).

**Addresses and friends' duets**

- Each of the twelve and the cabinet's ninety has an address of its own, and no other spelling finds it.
  One that's cut short finds none of them. The duet to carry on at is the first in the order that isn't
  passed, or the very first if all are (repertoire.stet).
- A workshop box makes a puzzle if, and only if, it has a hole and at least two combs, doubles no note, and
  never plays three at once. The friend is allowed just as many holes and parts as the maker used. They
  can build the maker's box and pass with it, and can't pass with fewer holes (duet.stet, workshop.stet).
- Two workshop boxes with the same holes and parts make the very same puzzle, however they were punched. Its
  id, which its link spells and its work is saved under, is shared by no other box (workshop.stet).
- A friend's link reads back as the maker's very puzzle, whether it's named, unnamed or in the older form,
  and in whatever order it has the holes. No text can crash the reading of one (workshop.stet, naming.stet).
- A name reads back exactly, as the title, and changes nothing else about the puzzle. With no name, the link
  is the usual one, and it never reads as named (naming.stet).
- After its `#`, a newly copied link has only ASCII letters, digits and hyphens, and doesn't end in a hyphen.
  A name of just those characters is in it as it was typed (workshop.stet, naming.stet).
- A friend's link that has lost its end reads as no friend's duet, and a named one as no duet of any kind.
  Other damage isn't covered. A link that's changed in the middle may open a different duet, with no notice
  (workshop.stet, naming.stet).

### Checked when the site is built

- Each cabinet duet is passed by a plain answer with every hole allowed, and by a star answer with the
  star's holes and every comb. Both fit its kit. If one didn't, the build would stop (cabinet.stet).

### Checked on every call

- A puzzle allows fewer holes than its duet has notes, and at least as many as its star asks for.
- A pass is recorded only for a box that has the puzzle's own kit.

### Only tested

- Each of the twelve duets can be solved, and a search of every path finds no answer with fewer holes
  than its star asks for.
- Each cabinet duet has its drawer's kit, sounds like a duet and is like no other. A digest pins the notes
  at each address (rules/cabinet.tests).
- A search from each cabinet duet's notes alone finds the answers that its hints describe, and no star
  answer without the twist, or the reversal, that its drawer calls for. The hints' spacings are counted
  too (rules/drawers.tests).
- The list of drawers by mouse, touch and keyboard, with its way out in sight, and with another tab's awards
  (listing.tests). A phone's first screen, on the twelve, the workshop, a friend's duet and one from each
  drawer (layout.tests).
- The Name field: its thirty characters, the spaces that are dropped, the keys, and a reload. One box under
  several names has one draft, cleared box and award (naming.tests, rules/naming.tests). Long, wide names
  fit a phone (layout.tests), and a long link shows whole when there's no clipboard. Copying's notices leave
  the field and the button in sight, on eleven screens from 320 to 1920 wide (test/copying.mjs).
- A copied link has its holes in order. Links in several orders share their work, with what an earlier
  release saved under any of them (ordering.tests).
- Any change to the box stops a run and rewinds it, and so does going to another duet. That includes a
  drag, Undo, and a change in another tab (interrupting.tests).
- Undo brings back a cleared box on every duet, until that box is changed, and leaves another tab's work
  alone (clearing.tests). Random moves in two tabs are compared with a model (undoing.tests).
- The drafts and awards that earlier releases saved are still read (saving.tests, sharing.tests).
- The right notes are sent to the speaker on each beat, and the right notes, holes and combs are drawn
  and marked. Random games are compared with a paper model (model.tests), and the built page is seen to
  draw what's wrong in red (test/lights.mjs).
- Chromium's dark and light high-contrast themes, by their pixels. Wrong notes light up with their holes and
  combs, and each sign that's plain in the ordinary colors is plain there too (test/contrast.mjs).
- The sound itself. test/sound.mjs records the built page in Chromium, and measures that each line is
  in tune, a box plays its duet, only a wrong note buzzes, thick chords don't clip, and no stale note
  comes out when the sound wakes. It records to memory on a clock of its own, so no loudspeaker is
  tried. Nobody has listened to it.
- Nothing moves when the report changes, on fifteen screens from 200 to 1280 wide. A tap on a traced hole
  patches it, and a pointer at rest gives a steady trace (layout.tests).
- The holes that are seen passing under the combs are the ones that sound.
- Dragging, a second finger, the keys, tracing, Undo, saving, two tabs at once, links, Back, and the
  layout on a phone.

## The code

site/src/rules has the game as plain functions, site/src/state has what the page remembers and the
synthesizer, and site/src/views draws it. The page tests are in site/src, and the scripts that
drive the built site are in test.

rules/drawers.stet has two answers for each cabinet duet, from which the build works out its notes and
hints. Apart from each drawer's first, they were picked once from a computer search, for small leaps,
sweet chords and variety, and put roughly in order of how many parts the star takes.

It uses Stet's look, icons, dialog, toasts, tooltips, shortcuts and extra/undo. It leaves out
extra/sortable, which reorders a list and closes its gaps, where the gaps between parts are the music.
It leaves out widgets/tabs, since each duet is a link with its own address, and widgets/list_keys,
which moves along one axis where the strip and a drawer have two. The drawers aren't tabs either, so that
all three counts are in one list.
