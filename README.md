# The Ever Faster Restaurant

This page plays a rhythm that seems to speed up forever, and lets you show a friend how that's done.
You lay plates and glasses on the tables of a revolving restaurant, and a fixed spoon strikes them
as they pass. Five copies of your rhythm, called *layers*, accelerate together. As the fastest fades
out, a slow one slips in, so the rush never arrives. This is known as a Risset rhythm.

The page synthesizes all its sound. It's written in Stet, whose pages are experimental, and it has
only been tried in Chromium.

## Try a waltz

Run this in the project's folder, with Node 22.15 or later, and open http://127.0.0.1:8080. The
figures below are for a first visit, with the settings left as they are.

    stet run --watch

1. **Set the rhythm.** Press "Clear all", and choose 3 beats and 2 tables to a beat. Pick the plate,
   and press table 1. Pick the wine glass, and press tables 3 and 5 twice each, which softens them.
   You hear each piece as you lay it, and it appears on the rings in the room.
2. **Hear it.** Press "Start the room". The rings turn, and you hear a waltz that keeps getting
   faster. The line under the button counts up from "If the rush were real: 88 bpm." After 16
   seconds it has reached 176, and yet the waltz sounds just as it did at the start.
3. **Show a friend the trick.** Switch on "Reveal the trick". Now you hear only the loudest layer,
   and its ring is the only bright one. It races and fades, a silver cover mutes one of its glasses,
   and within 48 seconds it starts again at a crawl. Press "Hear all five" to bring the rush back.
4. **Share it.** Press "Copy a link". The link ends in `?tune=3x2_p3--w2--w2--.brisk.7`, and opens
   your waltz with the trick hidden.

## What's proved, and what's only tested

The *score* says which piece each layer strikes, and when, in whole steps of time called *ticks*. A
*doubling* is the time in which the tempo doubles. *Thinning* leaves pieces out of a crowded layer,
to keep it under your *limit* of hits a second. These rules are **proved** of the score, for every
bar, rhythm, card, doubling time and limit.

1. **Neighboring layers run at exactly two to one.** At every tick, the faster has turned exactly
   twice as far. No two layers have the same speed, and none stalls or jumps, except the fastest as
   it starts again.
2. **After one doubling, the hits are the same.** Each layer plays just what the layer ahead of it
   played a doubling earlier, thinning included.
3. **Thinning removes weak accents before strong ones.** If a piece passes the spoon in silence, its
   layer plays no weaker one in that turn or any later one, until it starts again. The slowest layer
   is only thinned with more than 17 pieces and a limit under 5.
4. **Thinning never shifts a hit.** Every hit comes exactly as its own table passes the spoon. What
   is played under a tight limit is played at the same tick under a looser one.
5. **Each layer stays under the limit, on average over a turn.** Pieces that stand close together
   can go over it within one second. A turn keeps as many pieces as would fit at its final speed, to
   within half a percent. If any piece is laid, every turn has a hit.
6. **Each hit gets one note, of the right piece,** in the layers that you're listening to. While the
   music plays on, no note is added or repeated.
7. **The bar never changes how the room turns.** One turn is one bar. At any instant that's a tick
   in two bars, a layer has made just as many turns in both. Every table passes the spoon in every
   turn, and they're evenly spaced round the ring.
8. **Among equal accents,** table 1 lasts longest, then the other beats, then the tables halfway
   through a beat, and then the rest. Only a reserved piece goes out of that order.
9. **A reserved piece is struck in every turn of every layer,** and each turn has as many hits as
   without the card. In a turn where it would have been covered, it takes the place of the piece
   that was next to go, even table 1's. It displaces no other.

These rules don't cover a turn in which you change the tune. Rule 3 relies on no piece being
stronger than the reserved one. That's checked as the page runs, as are the ranges of numbers where
they aren't proved, and no proof rules out such a check failing.

A few of the rules below are marked *Proved* too. Those proofs are about the functions that work out
an edit or a notice's spot. That the page calls them rightly and shows their answers is only tested.

**Everything else is only tested.** That includes turning the score into seconds, volumes and
sounds, which notes are due at each moment, and that they reach the speaker. It also includes
pausing, the drawings and figures, the downloaded loop, links and saving.

**Nothing checks** whether the illusion fools your ear. Touch and phone calls are only emulated, and
no real screen reader has been tried.

## The other rules

### Playing

- P starts or pauses the room, which turns with what the ear hears.
- If the browser stops the sound, as for a phone call, or you leave the page, it pauses just there
  until you start it again. No hit is lost or doubled. A tab that's only hidden plays on.
- After a stall, hits that can't start on time are dropped, and not played late.
- You choose the doubling time and the limit. A new doubling time keeps the tempo, but may jump to
  another place in the bar.
- A piece that's thinned out gets a silver cover. The covers, the chimes, the reveal's figures and
  its chart all show what's played. Even a full ring of strong pieces doesn't clip.
- R reveals the trick. A layer that's alone is held at 35% volume or more, so that you can hear it
  start again, and its button gives that volume. The other buttons and the chart give the volumes
  among the five. Its ring is fully lit and in view all its life, so while it's young, all the
  rings shrink.
- "Download a loop" gives one doubling of what all five layers play, as a WAV file that speeds up
  forever on repeat. It's mono, with no echo or limiter, and making it doesn't freeze the page.

### Setting the tables

- You can press a table in the panel or in the room. Each further press with the same piece softens
  its accent, until it's gone.
- In the room, a tap presses the table that your finger landed on or only just missed, even on a
  ring that has faded out. A swipe only scrolls.
- Ready-made rhythms bring their own bars. "Clear all" and "Surprise me" keep yours. A surprise has
  a strong plate on table 1, and plates and saucers only on beats.
- The ready-made buttons keep still while you try one after another. For that, the panel always has
  room for two rows of tables, and keeps a taller bar's room until you choose a bar by hand.

### The bar

- A bar has 2 to 7 beats, and 2, 3 or 4 tables to a beat. Every tempo counts the bar's own beats,
  and a note rings for as long in any bar. Each beat begins on a rug, and table 1's is gold.
- *Proved:* more beats are added bare at the end, and fewer are cut from the end. The card stays
  unless its table is cut.
- With a new number of tables to a beat, each piece goes to the nearest table in its own beat, or
  the later of two. Where pieces meet, the strongest stays, then the one that moved least, then the
  earliest. The card follows its piece, gives it no advantage, and never passes to another. *Proved*
  in part: the table that's worked out is the nearest, and one of the strongest pieces is chosen.
- A new bar never makes the room jump, and the page says how many pieces came off.

Within the groups of rule 8, the beats last in this order.

| Beats | From the longest lasting |
|-|-|
| 2 | 1, 2 |
| 3 | 1, 3, 2 |
| 4 | 1, 3, 4, 2 |
| 5 | 1, 4, 3, 5, 2 |
| 6 | 1, 4, 6, 3, 5, 2 |
| 7 | 1, 5, 3, 7, 4, 6, 2 |

In the last group, tables that end a beat of 3 or 4 outlast those that are second in one. Otherwise
a table between beats goes by the beat that it leads into. So 3 beats of 3 has the order 1, 7, 4,
then 9, 6, 3, and then 8, 5, 2.

### The card

- There's one "Reserved" card, in the tray beside the pieces. With it in hand, press a table to
  place it or move it there, and press the reserved table to take it off, by mouse, touch or
  keyboard. It shows in the panel and on every ring, and a screen reader says which table has it.
- *Proved:* a table can be reserved just when it's laid and no other has a stronger accent, and a
  refusal changes nothing. Otherwise rule 9 would break rule 3, in a turn with room for one hit.
- *Proved:* laying or clearing a table never moves the card. It takes the card off just when its
  piece has gone, been replaced by another kind, or been left weaker than another.
- The page says why a table is refused. It also says when the card comes off for being weaker, as
  when you soften its piece, or lay a new one, which starts strong. One Undo returns the card.
- "Clear all", "Surprise me" and the ready-made rhythms take the card off, so a ready-made rhythm's
  button isn't lit while there's a card.

### Undo and saving

- Your *tune* is the rhythm, the doubling time and the limit. The bar and the card are part of the
  rhythm, and each change to the rhythm is one step for Undo. Undo leaves the two settings alone.
- The tune and its steps are saved in your browser, and are the same in every tab.
- *Proved:* Undo and Redo each move one step among your own rhythms, and lose none. A new rhythm
  keeps the 200 before it, and ends what could be redone.
- The 200 steps count Undo's and Redo's together, and the farthest goes first. Going back from a
  friend's link makes their rhythm a step, so your farthest goes if you have 200. *Proved:* the
  nearest 100 on each side are kept then, counting theirs.
- If the browser is short of room, the farthest steps give way to the tune, and the page says so.
  If one step is damaged, they're all dropped, and the tune still opens.
- Old links and saves still open. But reload any tab that's running an older page. It can't read
  newer tunes, such as one with a card, and a change made there would save over the tune and steps.

### Links

- A link has the card, the bar, the tables and the settings, as in
  `?tune=r3_3x2_w3--w3--w3--.brisk.7` for a card on table 3 in 3 beats of 2. A bar of 4 beats of 4
  is left out. A link, a save or a step that names no bar has that one, and one that names no card
  has none. One that puts the card where it can't be counts as damaged.
- A friend's link only replaces your tune once you change its rhythm. Until then, reloading opens
  the link, Redo is off, and Undo goes back to your own tune, settings and all. Redo then lays their
  rhythm, with no notice, followed by any steps that it already had.
- One notice names each part of your saved tune that a link has replaced, and no other. If it names
  your doubling time or limit, it gives the old value, since Undo won't bring that back, and stays
  for 15 seconds. If the browser won't save, the notice waits until it does.

### On the screen

- Notices appear at the bottom right, or else at the top or the left, to keep clear of the panel's
  tables as you scroll. They keep off each other until they run out of room, and then the newer lie
  over the older. *Proved:* the spot that's chosen is wholly on the screen if the notice is small
  enough, and is clear of the box round those tables if any spot on the screen is.
- On screens from 320 pixels wide, the small labels stand apart, every bar's tables fit the panel
  and the ring, and the card can be seen. Very large text may scroll sideways.
- About says what a Risset rhythm is. It always opens at its title, and works by keyboard.

## Working on it

    stet prove --thorough
    stet test --thorough --scripts    # some of the tests need Chromium

| Where | What's there |
|-|-|
| `site/src/rules` | Plain functions, with their claims and tests. The score's claims are in `layers`, `thinning`, `score` and `playback`, editing's in `rhythm`, `steps` and `rebarring`, and the notices' in `placing`. The notes are compared with a plain model of Risset's formula, in every bar. |
| `site/src/state` | The vars, the browser's storage and the speaker. |
| `site/src/views` | The markup. |
| `site/src/*.tests` | The page tests, a file to a subject. They listen through a fake speaker. `random_play` and `tabs` compare random sessions with plain models. |
| `site/src/support` | The helpers that the page tests share. No file of tests imports another. |
| `test` | Scripts for what a page test can't do, which each names at its top. They're in JavaScript, and drive the built page in Chromium. |

`test/speaker.mjs` records the real speaker on a clock that it moves itself, and compares that with
the loop: sample by sample with the effects taken out, and more loosely with them in. On the live
clock, the scripts only check that the sound starts, stops and resumes, and that the room stops with
it. To run one alone, use `stet build && SITE=site/tmp/site test/speaker.mjs`.

The page uses Stet's look, icons, dialog, toasts and shortcuts. It leaves out extra/undo, whose
steps can't be saved, extra/data_table, since the five layers are a row of buttons with nothing to
sort or filter, and tooltips, since every control but the Undo and Redo arrows shows its name. The
toasts are placed without widgets/floating, which puts one box beside an anchor, since they keep to
the screen's corners and off each other.
