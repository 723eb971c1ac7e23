# The Ever Faster Restaurant

Set a rhythm on the tables of a revolving restaurant, and hear it speed up forever. It's a Risset
rhythm: five copies turn past a fixed spoon and accelerate together, and as the fastest fades out, a
slow one slips in. The page synthesizes all its sound.

It's written in Stet, whose pages are experimental. It has only been tried in Chromium.

    stet run --watch                  # serves it, and needs Node 22.15 or later
    stet prove --thorough
    stet test --thorough --scripts    # some of the tests need Chromium

## Using it

- **Start the room**, or press P.
- **Set the tables.** Pick a piece and press a table, in the panel or in the room. Each further
  press softens its accent, until it's gone. There are ready-made rhythms too, and Undo.
- **Reveal the trick**, or press R, to hear one layer at a time and see where each is in its life.
  A layer that's alone is held at 35% volume or more, so that you can hear it start again.
- Choose how long a doubling takes, and how many hits a second a layer may average over a turn.
  Pieces that are thinned out get a silver cover. A new doubling time keeps the tempo, but may jump
  to another place in the bar. Undo leaves these two settings alone.
- **Copy a link** for a friend, or **download a loop**: one doubling of all five layers, as a WAV
  file that speeds up forever on repeat.

The tune that you last changed, in any tab, is saved in your browser. A friend's link only replaces
it once you change something.

## The rules

The score is worked out in whole-number ticks. These are **proved** of it, for every rhythm and
setting. The claims are in `layers.stet`, `thinning.stet` and `score.stet`, in `site/src/rules`.

1. **Neighboring layers run at exactly two to one.** At every tick, the faster has turned exactly
   twice as far. No two layers have the same speed, and none stalls or jumps, except the fastest as
   it starts again.
2. **After one doubling, the hits are the same.** Each layer plays just what the layer ahead of it
   played a doubling earlier, thinning included.
3. **Thinning removes weak accents before strong ones.** If a layer skips an accent, it plays no
   weaker one in that turn or any later one, until it starts again. The slowest layer is never thinned.
4. **Thinning never shifts a hit.** Every hit comes exactly as its own table passes the spoon. What
   is played under a tight limit is played at the same tick under a looser one.

These are **only tested**:

- Turning ticks into seconds, the fades, and that each doubling is as loud as the first. Times and
  volumes are compared with Risset's formula.
- That a thinned layer stays under its limit, and keeps as many pieces as it has room for. Among
  equal accents, offbeats go first.
- That the page plays the score through pauses, edits, the reveal and a hidden tab. After a stall,
  missed hits are dropped and not played late. The tests listen through a fake speaker. Of the real
  one, they only check that it runs without an error.
- The drawings and figures, the synthesized sounds, the WAV file, links and saving.

Whether the illusion fools your ear is neither proved nor tested.

## The code

In `site/src`, `rules/` has plain functions, `state/` has the vars and the speaker, and `views/`
has the markup. The page tests are beside `app.stet`.

It uses Stet's look, icons, dialog, toasts, shortcuts and extra/undo. It leaves out
extra/data_table, since the five layers are a row of buttons with nothing to sort or filter, and
tooltips, since every control but the Undo and Redo arrows shows its name.
