# Reviews

## 2027-01-08, at 0ba980f

One small bug was found, in saving. None was found in the sound, the thinning or the card's rules.

### What was tried

All of it was on the built page in Chromium. Nobody listened, and no screen reader was used.

- **The sound, and its proved rules.** A random rhythm with a card was played in each of the 18
  bars, at 8 s. The times given to Web Audio matched a separate model of README.md's rules for a
  whole doubling, and no note was late. Moving the card 20 times during play shifted no hit.
- **Editing.** 2,450 random steps in two tabs, with presses, the card, bars, ready-made rhythms,
  links, Undo, Redo and reloads. After each, the panel and every ring's covers and card matched the
  model. This didn't read the notices.
- **Odd cases.** Damaged and huge links, a damaged step, full storage, a frozen tab, 200 steps, an
  interruption, the shortcuts, and repeated downloads of the largest loop, at 1.5 to 3 s each.
- **The ready-made buttons** kept still from 320 to 1920 pixels wide. At 1280 and on phones, they
  also did with the reveal open, and as the speedometer's text grew.

### Bug: a friend's link can replace your saved doubling time and limit without a word

**Input.** With nothing saved, stay on the House special, and choose 32 s and a limit of 16. Open
`?tune=r11_p3--f1w2s3--t2f1p2--p3w1s3--w2f1.frantic.3`, which is the link of the ticket's case 6.
Pick the card, and press table 11 to take it off.

**The right answer.** The page says that your saved tune is being replaced, or else keeps it.
README.md says "A friend's link only replaces your tune once you change that link's tables, and the
page says so", and it counts the pace and the limit as part of your tune.

**What it did.** It showed no notice, and saved 8 s and a limit of 3 over yours. No number of Undos
brought 32 s and 16 back, and nor did a reload. The rhythm itself wasn't lost.

The same happens if you open that link without its `r11_`, and lay a wine glass on table 2.

### For the owner to decide

1. **Should "Undo twice to go back to yours" bring back your doubling time and limit too?** Save
   32 s and 16, open `?tune=3x2_p3--w2--w2f1.frantic.3`, and press table 2. The notice appears, but
   Undo gives your rhythm at the friend's 8 s and 3. README.md says that Undo leaves those alone.
2. **Is a line in README.md enough for an older tab?** Leave a tab on the page from before the card
   (a0775e4). In a new one, choose Havana, reserve table 4 and lay a glass on table 2. Choose 32 s
   in the old tab. The card, the glass and their Undo steps are gone, and neither tab says so.
3. **Should the limit hold in every second?** It's an average over a turn. With strong glasses on
   just tables 1 to 7 of 28, at 8 s and a limit of 3, Rose alone strikes 7 within one second.
4. **Should one damaged step cost all the others?** One wrong letter in the saved steps drops them
   all, with no notice. The tune still opens. This took editing the browser's storage by hand.
5. **Should a ring that has faded out take presses?** At 8 s, pause after 7.8 seconds. Jade can't be
   seen, but a press on the dark floor by the hub changes one of its tables. Undo takes that back.
6. README.md's question stands: a weaker piece, such as the House special's table 4, can't have the
   card. The page says why.

## 2027-01-08, a second review, at d75991d

The code is as it was above. Two more bugs were found, both on a phone, and neither loses anything
that Undo can't bring back. None was found in the sound or the thinning.

### What was tried

This looked where the first review didn't, on the built page in Chromium. Phones and touches were
emulated. Nobody listened, and no screen reader was used.

- **Long and slow play.** With 28 pieces, 63 doublings in a hidden tab had all 27,142 hits on time,
  by a separate model. Nor was one lost or shifted by 30 changes of pace during play, by leaving the
  page and coming Back, or by edits with the processor slowed six times. Eight loud tunes didn't
  clip in a whole doubling, and three downloaded loops had no jump at the join.
- **The notices.** In 980 random steps, on your own tune and on a friend's link, each notice matched
  a model. Undo then did just what the notice had said.
- **The browser.** Back and Forward, with and without its page cache, blocked storage, plain HTTP,
  the real clipboard, an address in a subfolder, and a download that fails and is tried again.
- **The controls.** Presses on the turning room, the shortcuts with the focus in several places,
  large text, forced colors, a phone on its side, and the names that a screen reader is given.

### Bug 1: a tap on the turning room changes the next table, or none

**Input.** On a touch screen 390 pixels wide, with nothing saved, start the room. With the wine
glass in hand, tap the middle of table 11 on the middle ring. Hold for 60 to 90 ms, as in any tap.

**The right answer.** The glass goes on table 11, which is where the finger landed. README.md says
"Pick a piece and press a table, in the panel or in the room", and a mouse that's held longer does
change table 11.

**What it did.** Of 78 such taps, 3 changed table 11, 36 did nothing, and 39 changed table 12, with
no notice. Even at about 50 ms, only 30 of 70 changed table 11. With the card in hand, 8 taps of 8
on Violet's table 11 gave "Table 12 can't be reserved". With the room still, all 30 were right.

### Bug 2: on a small phone, About opens in the middle of a sentence

**Input.** At 360 by 640 pixels, tap About.

**The right answer.** It opens at its start, where it says what a Risset rhythm is.

**What it did.** It opened scrolled to its end, so the first words were "spoon, each twice as fast
as the one". It's 270 pixels down at 320 by 568, and 265 at 844 by 390. You can scroll back up.

### For the owner to decide

1. **Should a tab that was opened by your own link go back to that link on a reload?** Copy a link,
   open it in a second tab, and choose Havana in the first. Both show Havana. Reload the second, and
   it shows the old rhythm as if it were a friend's, with no notice. Havana is still saved.
2. **Should the sound start by itself after Back?** Start the room, go to another page, and come
   Back. If the browser had kept the page, the music carries on at once. README.md says that when
   the browser stops the sound, the page pauses until you start it again.
3. **Should a notice let taps through?** At 320 by 568, with the tables at the foot of the screen,
   "Table 2 can't be reserved" covers nearly all of them, and takes the taps that were meant for
   them until it goes.
4. **Should the page fit 320 pixels with large text?** With the browser's font at 24 pixels, it
   scrolls sideways, and choosing Dinner bell moves its button by 9 pixels. At 390, neither happens.
