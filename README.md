# The Twisted Music Box

A puzzle about canons. You're given a short duet, and a paper strip with too few holes allowed to
spell it out. Thread the strip past several combs, forward, backward and upside down, so that each
hole sounds more than once. There are twelve duets, and a workshop where you can make your own and
send it to a friend as a link. The page synthesizes its own sound.

It's written in Stet, whose pages are experimental. It has been tried only in Chromium.

    stet run --watch    # serves it at http://127.0.0.1:8080, and needs Node 22.15 or later
    stet test           # runs the tests, some of them in Chromium
    stet prove          # proves the claims
    stet release        # writes the site to site/dist

## How to play

- **Punch** by clicking the strip. Click a hole to patch it.
- **Build** by dragging parts from the tray to the pegs, or by picking a part and clicking a peg.
  A *comb* plays the holes, a *half twist* turns high notes into low ones, and a *reversal* sends the
  strip on tail first. Click a part to put it back.
- **Crank** with the button, or drag the wheel round. A box has to be cranked to the end to pass.
- **Mend** what's red. A wrong note lights up with its hole and its comb, and pointing at any played
  note traces it back to them.

Passing with the fewest holes earns a star. Drafts and awards are kept in the browser. Press `?` for
the keys.

## Choices that the brief left open

- The strip has eight steps and eleven lines, from F4 to B5. A twist mirrors them about D5.
- Pegs are one beat apart and hold one part each, so a twist or a reversal takes up a peg.
- A reversal swaps the first step with the last and takes no time. Real paper couldn't do that, but
  it lets a tune be played against its own reverse.
- Two combs that sound the same note on the same beat have played an extra note. Both are marked.
- The notes are drawn as soon as you punch, before you crank. Any change stops a run and rewinds it.
- A friend's link holds the maker's answer in a simple code, so it's no secret from someone who looks.

## The rules, and how they're checked

These are **proved**, for every strip and path, in site/src/rules:

- Every note that's worked out for a box comes from one of its holes passing one of its combs, and
  each hole sounds exactly once at each comb (mechanism.stet).
- One half twist between two combs mirrors the pitch and two restore it, whatever else is on the
  path. An odd number of reversals reads the steps from last to first (mechanism.stet).
- The judge accepts those notes if, and only if, they are the duet's pitches and beats, with none
  missing and none extra. The ones that it calls wrong are just those that sound more often than the
  duet asks (verdict.stet).
- A box never has more holes or parts than its kit gives, or the same hole twice, and its bolted parts
  stay put. That includes one that's read from storage or a link (box.stet).
- However unevenly it's turned, the crank reaches each beat once, in order (crank.stet).
- Recording a pass never loses a best score or makes one worse (progress.stet).

These are **checked whenever a puzzle is made**: it allows fewer holes than its duet has notes, and a
workshop box becomes a puzzle only if it plays that puzzle's duet.

These are **only tested**:

- Each of the twelve duets can be solved, and a search of every path finds no answer with fewer holes
  than its star asks for.
- The page joins the rules up properly: cranking sends each note to the speaker, an award takes a whole
  run of one box, and the right notes, holes and combs are drawn and lit.
- The holes that are seen passing under the combs are the ones that sound.
- Dragging, the keys, Undo, saving, two tabs at once, links, and the layout on a phone.

The tests check the tuning, and that the synthesizer runs without an error. Nobody has listened to it.

## The code

site/src/rules has the game as plain functions, site/src/state has what the page remembers and the
synthesizer, and site/src/views draws it. The page tests are in site/src.

It uses Stet's look, icons, dialog, toasts, tooltips, shortcuts and extra/undo. It leaves out
extra/sortable, which reorders a list and closes its gaps, where the gaps between parts are the music.
It leaves out widgets/tabs, since each duet is a link with its own address, and widgets/list_keys,
which moves along one axis where the strip has two.
