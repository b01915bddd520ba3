# Reviews

## 2027-01-09, a second look at the same code (d85a6c4)

**One bug found, in how the show is displayed.** None was found in the rules, the money or the save.

### The bug: on a phone held sideways, the show's jumps are off the screen

- **Input.** In a new game on a touch screen of 667 by 375, press *Rehearse everyone*, *Ready the cast*
  and *Start the show*.
- **The right answer.** The act can be watched, as it can when the same phone is upright. The patrons'
  ticket (465b118) also says that a commission "is played in the show with its bands drawn", and that
  "all this must work on a phone".
- **What it did.** The show opened scrolled to its foot. With four acts on the bill, the heading and the
  top 271 of the picture's 460 pixels were off the screen. That left the floor and the audience, and the
  flea jumped out of sight. From a save with a commission, the band of height was out of sight too. The
  player can scroll up while the act goes on, but the picture is taller than the screen.
- **Other sizes.** 740 by 360 lost 258 pixels. 844 by 390 lost the heading and 42 of 245 pixels, and 844
  by 340 lost the band of height. 375 by 667 and 1,366 by 625 were whole.

### What was tried

All of it was on the released page in Chromium. Phones were emulated.

- About 4,200 random moves in three games, to days 65, 84 and 86. After each, these were compared with a
  separate model: the flea's records, the open book (the ledger and its sorting, the family tree or the
  genes), how many fleas could do each act and commission, and the nearest flea with the total of its
  misses. No kept flea was unkept but by its button. These games ended with no renown.
- The cloud's shade, for 16 aims on all 16 pairs of measures. Of about 37,000 plotted jumps that pass,
  none was outside it.
- A tab that was frozen, and one that came back by *Back*, while another tab hired a stray. Neither
  undid the purchase. With storage blocked, the game plays on and says that it couldn't save.
- Double taps on *On to day N* with *Hire one*, *Sign* or *Start the show* beneath it, and Enter held
  down on *Start the show*. None did anything twice.
- Dark mode, forced colors, and screens from 320 wide, upright and sideways.
- "No ordinary flea can turn three times" holds. The best of the 6,561 turns 906°.

### For the owner to decide

These break no stated rule, but each could hurt a player. The earlier review's four still stand.

1. **A commission can be lost with a ready flea on hand,** since casting ignores energy. In a made-up
   save with 0p, on a commission's last day, Pip on 3 drops and Dot on 5 had the same record, made on 5.
   Pip got the commission and Dot got The Double. Pip flopped, which cost the deposit and 1 renown. The
   player can't swap them.
2. **A clutch can retire the flea that a commission is waiting on.** In a made-up save with full beds, a
   Town commission had "Only 1 of the 2 that it needs", so that flea wasn't cast, and wasn't spared. The
   nursery named it among four leavers, with no word of the commission. After the clutch, it read "Nobody
   in the troupe has done it".
3. **One Enter too many spends a day.** Enter skips the show, a second leaves it, and a third starts the
   next night's, unreadied and for good. If the show has just ended by itself, two presses do it.
4. **With forced colors, as in high contrast, nearly all the drops of energy vanish,** and the chosen
   flea's name in the roster is white on cream.

## 2027-01-09, after "Retire the look-alikes" (e07a559)

**No bug found.**

### What was tried

All of it was on the released page in Chromium. Phones were emulated.

- The ticket's cases 1 to 4, 6 and the first half of 8, and the count of waiting letters at twelve
  sizes of screen, from 320 to 1,920 wide.
- Three scripted games of about 80 days each, checked as they went against a separate model: which acts
  were cast, who was spare, who retired, the price of readying, the takings, the nursery's odds and
  reloads. In 259 clear-outs, the bill and the rest of the save never changed. These games saw little
  renown, so two Court commissions and the Royal Appointment were played from a made-up save.
- With the look-alikes question open, another tab rehearsed, signed a letter, held the show, or started
  a new circus.
- Double clicks and taps on the button and on its yes, also with a purchase under the yes, and Enter
  held down.
- A save that was cut short, four that were tampered with, the first release's, and full storage.
- A made-up save of 3,024 fleas. It opened in under a second, and no move took a tenth of a second.

### For the owner to decide

These are known or look deliberate, but each could hurt a player.

1. **A save that can't be read is replaced without asking.** With the last character cut off a day-85
   save, the page said that it couldn't be read, and one press of *Rehearse everyone* replaced it. The
   text survives under `circus.unread`, but a player isn't told so, and can't get it back. No ordinary
   play produced such a save.
2. **A letter may be out of the troupe's reach, and signing doesn't warn of it.** Twelve fleas of one
   pure line, at 5 renown, got three Court letters. Neither they nor their children, mutations apart,
   could pass any at any energy or practice. Each asks a 1,000p deposit. Only *Aim* would show this.
3. **Spare fleas that are kept or picked don't retire,** though the ticket makes no exception. Of twelve
   alike, with Zelda kept and Otto picked, the button shows 7 and leaves five. This is README.md's open
   question, and "How to play" tells the player.
4. **A reload before the first move deals twelve other founders.**

### A gap in the checks

Nothing checks that a kept flea stays kept. In a scratch copy where feeding a flea also unkept it, all
181 claims were still proved and all 238 tests passed. The committed code has no such slip.
