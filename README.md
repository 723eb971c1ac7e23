# The Ever Faster Restaurant

Set a rhythm on the tables of a revolving restaurant, and hear it speed up forever. It's a Risset
rhythm: five copies turn past a fixed spoon and accelerate together, and as the fastest fades out, a
slow one slips in. The page synthesizes all its sound.

It's written in Stet, whose pages are experimental. It has only been tried in Chromium.

    stet run --watch                  # serves it, and needs Node 22.15 or later
    stet prove --thorough
    stet test --thorough --scripts    # some of the tests need Chromium

## Using it

- **Start the room**, or press P. If the browser stops the sound, as for a phone call, the page
  pauses just there, until you start it again. So it does when you leave the page. A tab that's only
  hidden plays on.
- **Set the tables.** Pick a piece and press a table, in the panel or in the room. Each further
  press softens its accent, until it's gone. There are ready-made rhythms too, and Undo. In the
  room, a tap presses the table that your finger landed on, even on a ring that has faded out. A
  swipe only scrolls.
- **Choose the bar** above the tables, for a waltz, a shuffle, a five or a seven.
- **Reserve a table,** so that its piece never gets a cover. Pick the card, and press the table.
- **Reveal the trick**, or press R, to hear one layer at a time and see where each is in its life.
  A layer that's alone is held at 35% volume or more, so that you can hear it start again, and its
  button gives that volume. The other buttons and the chart give the volumes among the five. Its
  ring is fully lit, and while it's young all the rings shrink, to keep it inside the windows.
- Choose how long a doubling takes, and how many hits a second a layer may average over a turn.
  Pieces that are thinned out get a silver cover. A new doubling time keeps the tempo, but may jump
  to another place in the bar. Undo leaves these two settings alone.
- **Copy a link** for a friend, or **download a loop**: one doubling of all five layers, as a WAV
  file that speeds up forever on repeat. It's mono, without the room's echo or limiter.
- **Notices** appear at the bottom right, unless that would cover the panel's tables. Then they go
  to the top or the left, and they keep clear as you scroll. If they run out of room, the newer lie
  over the older. One only overlaps the tables if the screen has no clear spot for it.
- **About** says what a Risset rhythm is, and always opens at its title.

Your tune is saved in your browser, with Undo's and Redo's steps, and they're the same in every tab.

- **200 steps are kept,** counting Undo's and Redo's together. The farthest goes first, so the limit
  never takes the nearest 100 of either. A new change to the tables ends what could be redone.
- If the browser is short of room, the farthest steps give way to the tune, and the page says so.
  If one step is damaged, they're all dropped, and the tune still opens.
- A friend's link only replaces your tune once you change that link's tables. Until then, Redo is
  off, and Undo goes back to your own tune, with your own pace and limit. Redo then gives their
  rhythm, followed by any steps that it already had. Reloading a link opens that link.
- **One notice names each part of your saved tune that a link has replaced,** and no other. It gives
  your old doubling time and limit, since Undo won't bring those back, and then stays for 15
  seconds. If the browser won't save, the notice waits until it does.
- **Reload any tab that's still running an older page.** It can't read newer tunes, such as one with
  a card, and a change made there would save over that tune and its steps.

## The bar

A rhythm has 2 to 7 beats, and 2, 3 or 4 tables to a beat. One turn is one bar, and takes as long in
any bar, so a new bar never makes the room jump. Every tempo counts the bar's own beats. A note
rings for as long in any bar. In the room, each beat begins on a rug, and table 1's is gold.

- More beats are added bare at the end, and fewer are cut from the end.
- With a new number of tables to a beat, each piece goes to the nearest table in its own beat, or
  the later of two. Where pieces meet, the strongest stays, then the one that moved least, then the
  earliest. The page says how many came off.
- The bar is part of the rhythm, so each change to it is one Undo step, and is saved and shared. In
  a link it leads the tables, as in `?tune=3x2_w3--w3--w3--.brisk.7`. A rhythm that names no bar has
  4 beats of 4, and those are still written that way.
- Ready-made rhythms bring their own bars. Clear all and Surprise me keep yours. A surprise has a
  strong plate on table 1, and plates and saucers only on beats.
- The ready-made buttons keep still while you try one after another. For that, the panel always has
  room for two rows of tables, and keeps a taller bar's room until you choose a bar by hand.

**Among equal accents, thinning keeps tables in this order.** The beats last longest, as below.

| Beats | From the longest lasting |
|-|-|
| 2 | 1, 2 |
| 3 | 1, 3, 2 |
| 4 | 1, 3, 4, 2 |
| 5 | 1, 4, 3, 5, 2 |
| 6 | 1, 4, 6, 3, 5, 2 |
| 7 | 1, 5, 3, 7, 4, 6, 2 |

Then come the tables that are halfway through a beat, then those that end a beat of 3 or 4, and then
those that are second in one. Within each of these, a table goes by the beat that it leads into. So
3 beats of 3 has the order 1, 7, 4, then 9, 6, 3, and then 8, 5, 2.

## The card

There's one "Reserved" card, in the tray beside the pieces. With it in hand, press a table to place
it or move it there, and press the reserved table to take it off. It shows in the panel and on every
ring, and a screen reader says which table has it.

- **A reserved piece is struck in every turn of every layer.** In a turn where it would have been
  covered, it takes the place of the piece that was next to go, even table 1's. So each turn has as
  many hits as without the card. The reveal, the chart, the covers and the loop all follow it.
- **A table can't be reserved if it's bare, or if another has a stronger accent.** The page says
  why, and the card stays where it was. In a turn with room for one hit, a weaker piece with the
  card would be heard while a stronger was covered, and thinning removes weak accents first.
- It goes when its piece comes off or another kind replaces it, and with Clear all, Surprise me or a
  ready-made rhythm.
- It also goes when a press leaves another piece stronger than its own, and the page says so. That's
  when you soften the reserved piece below another, or lay a new one, which starts strong, while the
  reserved one isn't. One Undo takes back the press, and returns the card.
- It follows its piece into a new bar. It gives no advantage where pieces meet, and if its piece
  comes off there, it doesn't pass to the one that stays.
- It's part of the rhythm, so it's saved and shared. Placing, moving or removing it is one Undo
  step, and counts as changing a friend's tables. A ready-made rhythm's button isn't lit while
  there's a card, since pressing it takes the card off.
- In a link it comes first, as in `?tune=r3_3x2_w3--w3--w3--.brisk.7` for table 3. A link, a save or
  a step that names no card has none. One that puts it where it can't be counts as damaged.

## The rules

The *score* says which piece each layer strikes, and when. It counts time in whole steps, called
*ticks*. These rules are **proved** of the score, for every bar, rhythm, card, pace and limit.
Turning it into what you hear and see, with seconds and volumes, is only tested.

1. **Neighboring layers run at exactly two to one.** At every tick, the faster has turned exactly
   twice as far. No two layers have the same speed, and none stalls or jumps, except the fastest as
   it starts again.
2. **After one doubling, the hits are the same.** Each layer plays just what the layer ahead of it
   played a doubling earlier, thinning included.
3. **Thinning removes weak accents before strong ones.** If a piece passes the spoon in silence, its
   layer plays no weaker one in that turn or any later one, until it starts again. The slowest layer
   is only thinned with more than 17 pieces and a limit under 5.
4. **Thinning never shifts a hit.** Every hit comes exactly as its own table passes the spoon. What
   is played under a tight limit is played at the same tick under a looser one.
5. **Each layer stays under the limit, on average over a turn.** Pieces that stand close together
   can go over it within one second. A turn keeps as many pieces as would fit at its final speed, to
   within half a percent. If any piece is laid, every turn has a hit.
6. **Each hit gets one note, of the right piece,** in the layers that you're listening to. While the
   music plays on, no note is added or repeated. Which notes are due at each moment, and that they
   reach the speaker, are only tested.
7. **The bar never changes how the room turns.** At any instant that's a tick in two bars, a layer
   has made just as many turns in both. Every table passes the spoon in every turn, and they're
   evenly spaced round the ring.
8. **Among equal accents,** table 1 lasts longest, then the other beats, then the tables halfway
   through a beat, and then the rest. Only a reserved piece goes out of that order.
9. **A reserved piece is struck in every turn of every layer,** and each turn has as many hits as
   without the card. The only piece that it ever displaces is the one that was next to go, and only
   in a turn where it would have been covered.

These rules are about a tune that's left alone, so they don't cover a turn in which you change it.
Rule 3 relies on no piece being stronger than the reserved one, which is checked as the page runs.
So are the ranges of numbers, where they aren't proved. No proof rules out such a check failing.

These are **proved** of editing. That the page's controls use them correctly is only tested.

- **The card.** A table can be reserved just when it's laid and no other is stronger, and a refusal
  changes nothing. Laying or clearing a table never moves the card. It takes the card off just when
  its piece has gone, been replaced or been left weaker than another.
- **Undo and Redo** each move one step among your own rhythms, and lose none. A change keeps the 200
  rhythms before it. Going back from a friend's link is different: their rhythm becomes a step, so
  your farthest goes if you have 200. The nearest 100 on each side, counting theirs, are kept.
- **A new number of beats** only adds bare tables or cuts them from the end, and keeps the card
  unless its table is cut.
- **A new number of tables to a beat** is proved in part. The table that's worked out for a piece is
  the nearest in its beat, and where pieces meet, one of the strongest is chosen. Choosing between
  equals, laying the chosen pieces, carrying the card and counting what came off are only tested.

This is **proved** of the spot that's chosen for a notice: it's wholly on the screen if the notice
is small enough, and it's clear of the box round the panel's tables if any spot on the screen is.
Measuring the page, putting the notice there and keeping notices off each other are only tested.

The claims are in `site/src/rules`. The score's are in `layers.stet`, `thinning.stet`, `score.stet`
and `playback.stet`, editing's are in `rhythm.stet`, `steps.stet` and `rebarring.stet`, and the
notices' are in `placing.stet`.

These are **only tested**:

- Turning ticks into seconds and back, and each note's volume, damping and place in the stereo.
  They're compared with a plain model of Risset's formula, in every bar. So is thinning's order
  within each group, that 4 beats of 4 sounds as it did before there were bars, and that a tune
  with no card sounds as it did before there was one.
- That the page gives those notes to the speaker through pauses, edits, the reveal and a hidden tab
  that wakes once a second. After a stall, hits that can't start on time are dropped and not played
  late. These tests listen through a fake speaker.
- That the downloaded loop has what the page plays, sample by sample, and that making it doesn't
  freeze the page.
- The real speaker. `test/speaker.mjs` records the built page in Chromium, and compares that with
  the loop: sample by sample with the effects taken out, and more loosely with them in. It also
  checks pauses, stalls, stereo, the echo, and that the room turns with what the ear hears. The
  script moves the audio clock itself. On the live clock, it only checks that sound starts, stops
  and resumes, and that the room stops when the sound is interrupted. `test/clipping.mjs` checks
  that 16 or 28 strong pieces don't clip.
- That an interruption pauses the page, and loses or doubles no hit. `test/pausing.mjs` suspends
  Chromium's live sound, and stops a stand-in at random moments. No real phone call has been tried.
  It also checks that the room keeps turning with the sound after several presses at once.
- That leaving the page pauses it, and loses or doubles no hit. `test/leaving.mjs` goes Back to a
  page that Chromium has kept, and leaves a stand-in at random moments.
- That a press in the room changes the table that it landed on, and no other, on drawn rings, bars
  and paces. `test/fingertip.mjs` checks that a near miss still counts. Touch is only emulated.
- The drawings and figures, including that the covers, chimes and chart show what's played, and
  that a lone layer is in view all its life.
- That the small labels stand apart, and that each bar's tables fit the panel and the ring, on
  screens from 320 pixels wide. So are the card's size there, and that the ready-made buttons keep
  still. Very large text may scroll sideways.
- That About opens at its title, and can be read and closed by keyboard.
- Placing the card by mouse, touch and keyboard, and what the page says about it. The tests read the
  names that a screen reader is given, but no real one has been tried.
- The synthesized sounds, and the surprises.
- Links, and saving and sharing the tune and its steps. That includes random changes, Undos and
  reloads in several tabs and on a friend's link, and that the notice names just what a link has
  replaced. `test/storage.mjs` fills Chromium's real storage.

**Nothing checks** whether the illusion fools your ear.

## The code

In `site/src`, `rules/` has plain functions, `state/` has the vars and the speaker, and `views/`
has the markup. The page tests are beside `app.stet`. The scripts in `test/` are in JavaScript,
since a page test can't hear Web Audio, refuse the clipboard, run short of room, come Back to a kept
page or touch with a broad finger. To run one alone:
`stet build && SITE=site/tmp/site test/speaker.mjs`.

It uses Stet's look, icons, dialog, toasts and shortcuts. It leaves out extra/undo, whose steps
can't be saved, extra/data_table, since the five layers are a row of buttons with nothing to sort or
filter, and tooltips, since every control but the Undo and Redo arrows shows its name. The toasts
are placed without widgets/floating, which puts one box beside an anchor, since they keep to the
screen's corners and off each other.
