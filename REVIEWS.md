# Reviews

## 2027-01-09, after "Retire the look-alikes" (e07a559)

**No bug found.**

### What was tried

All of it was on the released page in Chromium. Phones were emulated.

- The ticket's cases 1 to 4, 6 and the first half of 8, and the count of waiting letters at twelve
  sizes of screen, from 320 to 1,920 wide.
- Three scripted games of about 80 days each, checked as they went against a separate model: which acts
  were cast, who was spare, who retired, the price of readying, the takings, the nursery's odds and
  reloads. In 259 clear-outs, the bill and the rest of the save never changed. These games saw little
  renown, so two Court commissions and the Royal Appointment were played from a made-up save.
- With the look-alikes question open, another tab rehearsed, signed a letter, held the show, or started
  a new circus.
- Double clicks and taps on the button and on its yes, also with a purchase under the yes, and Enter
  held down.
- A save that was cut short, four that were tampered with, the first release's, and full storage.
- A made-up save of 3,024 fleas. It opened in under a second, and no move took a tenth of a second.

### For the owner to decide

These are known or look deliberate, but each could hurt a player.

1. **A save that can't be read is replaced without asking.** With the last character cut off a day-85
   save, the page said that it couldn't be read, and one press of *Rehearse everyone* replaced it. The
   text survives under `circus.unread`, but a player isn't told so, and can't get it back. No ordinary
   play produced such a save.
2. **A letter may be out of the troupe's reach, and signing doesn't warn of it.** Twelve fleas of one
   pure line, at 5 renown, got three Court letters. Neither they nor their children, mutations apart,
   could pass any at any energy or practice. Each asks a 1,000p deposit. Only *Aim* would show this.
3. **Spare fleas that are kept or picked don't retire,** though the ticket makes no exception. Of twelve
   alike, with Zelda kept and Otto picked, the button shows 7 and leaves five. This is README.md's open
   question, and "How to play" tells the player.
4. **A reload before the first move deals twelve other founders.**

### A gap in the checks

Nothing checks that a kept flea stays kept. In a scratch copy where feeding a flea also unkept it, all
181 claims were still proved and all 238 tests passed. The committed code has no such slip.
