# Reviews

## 2027-01-08, at 0ba980f

One small bug was found, in saving. None was found in the sound, the thinning or the card's rules.

### What was tried

All of it was on the built page in Chromium. Nobody listened, and no screen reader was used.

- **The sound, and its proved rules.** A random rhythm with a card was played in each of the 18
  bars, at 8 s. The times given to Web Audio matched a separate model of README.md's rules for a
  whole doubling, and no note was late. Moving the card 20 times during play shifted no hit.
- **Editing.** 2,450 random steps in two tabs, with presses, the card, bars, ready-made rhythms,
  links, Undo, Redo and reloads. After each, the panel and every ring's covers and card matched the
  model. This didn't read the notices.
- **Odd cases.** Damaged and huge links, a damaged step, full storage, a frozen tab, 200 steps, an
  interruption, the shortcuts, and repeated downloads of the largest loop, at 1.5 to 3 s each.
- **The ready-made buttons** kept still from 320 to 1920 pixels wide. At 1280 and on phones, they
  also did with the reveal open, and as the speedometer's text grew.

### Bug: a friend's link can replace your saved doubling time and limit without a word

**Input.** With nothing saved, stay on the House special, and choose 32 s and a limit of 16. Open
`?tune=r11_p3--f1w2s3--t2f1p2--p3w1s3--w2f1.frantic.3`, which is the link of the ticket's case 6.
Pick the card, and press table 11 to take it off.

**The right answer.** The page says that your saved tune is being replaced, or else keeps it.
README.md says "A friend's link only replaces your tune once you change that link's tables, and the
page says so", and it counts the pace and the limit as part of your tune.

**What it did.** It showed no notice, and saved 8 s and a limit of 3 over yours. No number of Undos
brought 32 s and 16 back, and nor did a reload. The rhythm itself wasn't lost.

The same happens if you open that link without its `r11_`, and lay a wine glass on table 2.

### For the owner to decide

1. **Should "Undo twice to go back to yours" bring back your doubling time and limit too?** Save
   32 s and 16, open `?tune=3x2_p3--w2--w2f1.frantic.3`, and press table 2. The notice appears, but
   Undo gives your rhythm at the friend's 8 s and 3. README.md says that Undo leaves those alone.
2. **Is a line in README.md enough for an older tab?** Leave a tab on the page from before the card
   (a0775e4). In a new one, choose Havana, reserve table 4 and lay a glass on table 2. Choose 32 s
   in the old tab. The card, the glass and their Undo steps are gone, and neither tab says so.
3. **Should the limit hold in every second?** It's an average over a turn. With strong glasses on
   just tables 1 to 7 of 28, at 8 s and a limit of 3, Rose alone strikes 7 within one second.
4. **Should one damaged step cost all the others?** One wrong letter in the saved steps drops them
   all, with no notice. The tune still opens. This took editing the browser's storage by hand.
5. **Should a ring that has faded out take presses?** At 8 s, pause after 7.8 seconds. Jade can't be
   seen, but a press on the dark floor by the hub changes one of its tables. Undo takes that back.
6. README.md's question stands: a weaker piece, such as the House special's table 4, can't have the
   card. The page says why.
