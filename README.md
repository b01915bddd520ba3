# The Flea Circus Dynasty

A breeding game in a web page. The owner wants a triple somersault, and you have twelve ordinary
fleas. The genes that add height and spin also spoil the landing, so you'll need a rare flea that
breaks the family pattern.

    stet run --watch    # serves it at http://127.0.0.1:8080
    stet prove          # proves the claims
    stet test           # runs the tests, which need Chromium, and with --scripts those in test/
    stet release        # writes the site to site/dist

It's written in Stet, whose pages are experimental. It has been tried only in Chromium.

## How to play

The ringmaster says what to do next, at the top of the page. A day goes like this.

1. **Rehearse.** Each jump is traced in the ring, uses a drop of energy, and goes in the flea's
   records. A penny buys a drop, and a night gives back two.
2. **Study the cloud.** Each flea is a dot. *Poise* is how far from upright a flea can come down and
   still stick the landing, so the wedges are the jumps that are stuck, and the gold ones are triples
   or better. Click a dot to see its jump, and click again to pick it as a parent. The arrow keys and
   Enter do the same.
3. **Breed.** A clutch is four eggs, and a flea can breed from the day after it hatches. About one in
   sixteen has a new rare gene, which opens an act once that flea has rehearsed. A hired stray always
   has one. There are 24 beds, and the oldest fleas retire to make room. Tonight's cast and any flea
   with a record that passes a running commission go last, and among all of those the oldest go first.
   An unsigned letter spares nobody. The parents that you've picked and the fleas that you *keep* never
   retire, for a clutch or for a stray, and a newcomer is kept for you if no kept flea has its rare gene.
4. **Put on the show.** The ringmaster casts up to four acts: commissions first, then new acts, and
   then the best paid.
   *Ready the cast* brings each player to an energy at which it has done its stunt. An act pays only
   if all its players bring it off, and pays double the first time. So a short purse readies whole
   acts, starting with those that pay most tonight. A review names together, once, the players who
   failed in the same way. Once a show has closed, the focus rests on the bill's heading, so Enter and
   Space do nothing until you go to a button. Tab goes on to the bill's own.

There are twelve acts, and the last needs three triples at once. Until The Triple's premiere, the score
is the most somersaults that have been stuck in rehearsal, and three or more read "3 of 3". The game is
saved in the browser.

On a sideways screen, from 667 wide and 340 high, the show keeps the act's title, the whole picture and
its button in sight, and only the reviews scroll. If the screen is low or narrow, the words go beside
the picture. With forced colors, as in high contrast, a full drop is solid and an empty one is an
outline, and the cloud keeps its own paper.

### Look-alikes

Look-alikes are fleas in the troupe with exactly the same genes, copy for copy. They rank by practice,
most first, and then oldest first. A flea is **spare** if at least three of its look-alikes rank above
it, and it has no part on tonight's bill.

*Retire look-alikes*, in the nursery, shows how many would go, and is off when none would. It names
them and asks first. A yes retires those that it named and that are still spare, and a no changes
nothing. It's free, and can be used any number of times a day. The fleas stay in the books, and free
their beds.

- A flea that's kept or picked as a parent stays, even if it's spare, and the button doesn't count or
  name it. Unkeep or unpick it to let it go. It ranks like any other, so it doesn't push a better
  look-alike out.
- If another tab has started a new circus since the question was asked, a yes retires nobody.

### Patrons

From day 3, each morning brings three letters in place of yesterday's. Each orders exactly 1, 2 or 3
somersaults, a band of height, a band of length and a stuck landing. Bands include both ends. When a
letter arrives no record in the troupe passes it, and no jump could pass two of that morning's. If
three such letters can't be found, fewer come. A patron with a commission running doesn't write. That
morning's renown sets the terms.

| Renown | Patrons | Fleas at once | Height band | Length band | Deposit | Fee |
|-|-|-|-|-|-|-|
| 0 or 1 | Village | 1 | 3 cm | 6 cm | 20p | 80p |
| 2 to 4 | Town | 2 | 3 cm | 6 cm | 150p | 300p |
| 5 or more | Court | 3 | 2 cm | 4 cm | 1,000p | 2,000p |

- **Signing** pays the deposit, and turns a letter into a commission that runs for five shows,
  including tonight's. It's refused if two are running or the purse is short.
- **Casting.** Commissions are cast before any act, in the order signed, and each takes one of the
  bill's four places. They open the show. Readying ranks one by its fee plus its deposit, and ahead of
  an act that pays the same.
- **Settling.** A commission that comes off pays its fee, returns its deposit and adds 1 renown. It's
  never doubled, and never a premiere. After a flop it can be tried again, but after its fifth show the
  deposit is lost, and so is 1 renown, down to 0. A night's gains count before its losses.
- While any letters are waiting, the top of the page says how many, and pressing that goes to them.
- The first morning with 8 renown puts *By Royal Appointment* and that day on the sign for good.
- A game that was saved before there were patrons opens with no renown, and has letters the next
  morning, from day 3.

### Aiming

*Aim* at a letter, a commission or an open act. The cloud turns to the measures that matter and shades
the target, and names the nearest flea. The nursery says about how many of the picked pair's children
in 100 could do it, untrained, at some energy, leaving mutations aside.

**The nearest flea** is the one with the record that misses by least in all, where each millimeter and
each degree counts as one. A landing misses by the degrees that it's outside what would do. A tie goes
to the oldest flea, and then to its freshest jump.

An aim follows a letter that's signed, and ends when its letter or commission has gone. It isn't saved,
so each tab has its own, and a reload ends it. Stopping turns the cloud back to the measures that it
had.

## The rules that it keeps

The proofs are about the game's rules, in site/src/rules. That each button uses the right rule on the
right fleas, and that the page shows and saves the result, is only tested. Nor does a proof rule out a
move stopping with an error.

Below, a *record* is a jump that was written down in rehearsal, and a *stunt* is what an act or a letter
asks of each player. In casting and readying, a commission counts as an act.

**Every jump follows from the flea's body and present energy.**
- Proved: the jump that a flea makes, in rehearsal or in the show, is one fixed function of its body
  and its energy then. A flea with no energy doesn't jump.
- Proved: a rehearsal gives the page just the jumps that were made, and writes each in its flea's
  records. Every flea in the troupe that's asked jumps if it has energy, and no other flea changes.
- Proved: each of a flea's records is a jump that its own body made, with no more practice than it has
  now. Only rehearsal changes records or practice.
- Proved: a player brings off its stunt if it has the same energy as in a record that passes it, however
  much it has practiced since.
- Proved: *Ready the cast* never changes who is cast. It brings all of an act's players to such an
  energy. If the purse can't pay for that, it leaves that act's players as they were.
- Only tested: the numbers in a jump, how genes and practice make a body, that readying charges for
  just the drops that it feeds, and which act it readies first.

**Only completed turns count as somersaults.**
- Proved: the count is the number of whole 360s that were turned. A jump passes a stunt if it meets
  every demand, and not otherwise, so one that's short of a turn never does.
- Proved: The Triple and The Flying Dynasty pass just the jumps that complete three turns or more and
  stick the landing. No act that asks for somersaults passes a stumble.
- Proved: an act is paid its fee if the jumps of everyone who was cast for it pass its stunt, and
  otherwise nothing. The fee is double until the act has come off once, and never after.
- Only tested: the fees, what the other acts demand, where a stumble becomes a fall, and that the page
  never rounds 2.99 up to 3.

**The ringmaster casts from rehearsal records, and never uses one flea in two places at once.** Here
a flea gets only one part in a whole evening.
- Proved: every player is in the troupe and has a record that passes its stunt, and no flea has two
  parts. An act is cast in full or not at all, and only if it's open, or is a commission that's
  running.
- Proved: each act that was cast is played once, by all of its cast and nobody else. No flea is in two
  acts, or twice in one.
- Only tested: that he takes every act that he could, up to four, in his order of preference. The
  proofs would allow an empty bill. For the first six acts, his choice is compared with a search of
  every casting. That commissions come first, in the order signed, is tested on examples.

**Every letter can be met by some possible flea.** It may not be one that your troupe can breed, or
breed within five shows.
- Proved: for each letter, there's a mix of common genes and discovered rare ones with which a flea
  could do it, untrained, at some energy. A rare gene is discovered once a flea with it has rehearsed.
- Proved: when a letter arrives, no record in the troupe passes it, and no jump could pass two of that
  morning's.
- Proved: a letter passes just the jumps that have exactly its somersaults, are within both its bands,
  ends included, and are stuck.
- Proved: at most three come, none before day 3, and all are of the rank that the morning's renown
  gives. Until the next show, only signing changes them.
- Only tested: that any come at all, that fewer than three come only if no other would fit beside
  those that did, that they vary, and the numbers in the table of terms.

**A commission is settled exactly once, by the end of its fifth show.**
- Proved: signing goes through just when the letter is on offer, fewer than two commissions are
  running and the purse has the deposit. It takes the deposit and turns that letter into a commission
  with five shows left, and a refusal changes nothing.
- Proved: at each show, a commission is paid its fee and deposit if it's cast and all its players bring
  it off, and is forfeited if not and that was its fifth. Otherwise it runs on unchanged. Nothing else
  ends one, and one that has ended can't be played or signed again.
- Proved: only a show changes renown, by its gains and then its losses, down to 0. The Royal
  Appointment comes on the first morning with 8 or more, and never changes. Only an act that comes off
  gives that act its premiere, so no commission does.
- Only tested: the reviews, the ringmaster's warning, and that a double click signs only one letter.
  Three games of thirty days are also compared with a plain ledger.

**Aiming.**
- Proved: no fault is found with a jump that passes, and some fault is found with any other. Of the
  records that are searched, none misses by less than the nearest.
- Only tested: that the troupe's records are the ones searched, the size of each miss, ties, the
  shading, and that aiming changes nothing in the game. The nursery's odds are compared with a plain
  count of every possible child.

**Rehearsal never changes what a flea passes on.** It adds a little balance to the flea itself.
- Proved: nothing that can be done in a game changes any flea's genes.
- Proved: a child's genes depend only on its parents' genes, the game's seed and the child's number,
  and it hatches with no practice.
- Proved: a mutation can only add a copy of a rare gene. Apart from that, a child has nothing that its
  parents couldn't give it, and it never misses a gene that a parent has twice.
- Proved: the nursery calls a pair's children "much alike" only if, mutations apart, every child would
  be a copy of them both.
- Only tested: the odds of inheritance and of mutation, that each gene changes several things, and the
  rest of the nursery's forecast.

**Rare fleas open the way to new acts.**
- Proved: an act that waits for a rare gene is open just when a flea with that gene has rehearsed, and
  The Flying Dynasty just when The Triple has come off. An open act never shuts, whoever retires.
- Proved: the twelve founders have no rare gene, and a hired stray always has one.
- Only tested: which gene opens which act, and that no ordinary flea can do the triple or any act that
  a rare gene opens. That's tried on all 6,561 ordinary genomes, at every energy and full practice.
  Another test plays twenty games with a simple strategy, and lands the triple in each within 4 to 30
  days.

**Parents and kept fleas never retire.**
- Proved: a flea never retires while it's kept or picked as a parent, and a clutch retires neither of
  its parents. Only a purchase or *Retire look-alikes* retires anyone, and only a pick or a show
  changes who is picked. A refused purchase changes nothing.
- Proved: a clutch's parents are two fleas in the troupe, and neither hatched that day. After a
  purchase, each rare gene that a newcomer has is in some kept flea in the troupe.
- Proved: a clutch or a stray never retires a flea that's in tonight's cast, or has a record that passes
  a running commission, while it leaves an idle flea that could have gone. The nursery names the oldest
  of the idle, and then the oldest of the rest. It finds room whenever the purse can pay, and enough
  fleas are neither kept nor picked.
- Only tested: that the page saves the parents that you've picked, that a fair purchase goes
  through and retires just those that were named, that no more newcomers are kept than that takes, and
  that the troupe stays within 24. Who retires is compared with a plain search.
- Proved: a kept flea stays kept until you unkeep it. No other move keeps or unkeeps a flea that has
  already joined, and that one changes only the flea that it's given. The compiler checks that only the
  *Keep* button makes that move. That the button passes on its own flea, and that being kept outlasts
  a reload, are only tested.
- Picks are saved with the game, so every tab has the same ones. A show clears them.

**Only spare look-alikes are cleared out, and it costs nothing.**
- Proved: the fleas that would go are just the spare ones that are neither kept nor picked. A yes
  retires just the named fleas of which that's still true.
- Proved: a kind that had three or more in the troupe still has three, and a smaller one loses none.
- Proved: nothing else in the saved game changes, so the purse and every flea's records are as they
  were. Everyone who had a part tonight is still in the troupe.
- Only tested: that the ringmaster then casts the very same bill. That's tried on generated troupes,
  and on generated records with every choice of idle fleas taken away. The button's count, the names
  in its question, and that a yes passes on those names to the same circus are tested on examples.

**Checked at run time.** A saved game is checked whenever it's read. If a flea is out of its place,
comes before its parents, is picked though it has retired, or has a record that its body couldn't have
made, or a letter or a commission is repeated or out of date, the page says that the save couldn't be
read and starts a new circus. So a change to how genes make a body, or how a body jumps, needs an
upgrade for old saves, and `stet check` stops until that's settled.

**The page.** It's proved, on Stet's experimental model of a page, that the steps which start a new
circus and retire look-alikes come only after a yes in a dialog. That no other step overwrites the save
isn't proved. Page tests read back its figures and lists, and some pixels of the ring and the cloud.
Another test checks, on generated mornings, that the ringmaster asks for eggs or for the cast to be
readied only when that can be done. A test reads back a commission's bands in the show. The rest of the
scenery is run by a test but was checked only by eye, and nobody has listened to the sound.
- Proved: the score is from 0 to 3, and has each point just when some flea has a record with that many
  turns or more, and stuck.
- Only tested: that the keys which skip and leave one show never start another, on each way of starting
  and leaving it.
- Only tested: that the show fits a sideways screen, on sizes from 667 by 340 to 1,280 by 720. Phones
  were only emulated.
- Only tested: forced colors, in Chromium's own dark and light schemes. A page test can't turn them on,
  so test/forced-colors.mjs reads the drops and the text from the built page's pixels. It doesn't go
  into the show or the other dialogs.

## Limits

- **A save that can't be read isn't offered back.** Your first move in the new circus replaces it,
  without asking. Its text is kept in the browser's storage under `circus.unread`, but the page doesn't
  say so, and has no way to restore it.
- **The twelve founders aren't saved until your first move,** so a reload before that deals twelve
  others.
- **The ringmaster casts from records alone,** and not from energy. So if the purse is too short to
  ready the cast, he may give a commission to a hungry flea while a ready one plays another act.
- **The cloud shows two measures at a time,** and each flea's jump on a full stomach. So a dot in the
  shade may still miss on another measure, and a flea outside it may pass when it's tired.
- **The nursery's odds go through every possible child.** That takes about a second if both parents
  have one copy of all twelve genes, and a third as long for each gene fewer.

## The code

| In site/ | |
|-|-|
| src/rules | Genes, bodies, jumps, acts, letters, casting, aiming, look-alikes, and the circus that holds them |
| src/paint | The canvas drawings, and the geometry under them |
| src/views | The parts of the page |
| src/game.stet | The saved game, and what's being looked at |
| styles | A style sheet for each part of the page, and for small screens and forced colors |

The page uses Stet's look, icons, dialogs, toasts, tabs and tooltips, and extra/data_table for its
three tables. It leaves out these parts:
- extra/tree_view, since a pedigree is a small chart that's seen whole and can have the same flea on
  both sides, and not an outline to fold.
- extra/zoomable, since the cloud fits its own axes, and a double click there picks a parent.
- widgets/shortcuts, since the only keys belong to the cloud while it has the focus.
