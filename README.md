# The Flea Circus Dynasty

This is a breeding game in a web page. You run a flea circus whose owner wants a triple somersault,
and you begin with twelve ordinary fleas. The genes that add height and spin also spoil the landing,
so you'll need a rare flea that breaks the family pattern. Your goal is to land the triple in the
evening show in as few days as you can. After that, there's an act that needs three triples at once.

## Starting it

The game is written in Stet, whose pages are experimental, and it has been tried only in Chromium.
Run this command in the project's folder, and then open http://127.0.0.1:8080.

    stet run --watch

Your game is saved in the browser as you play.

## How to play

The ringmaster says what to do next, at the top of the page. Each day has four steps.

1. **Rehearse.** Each jump uses a drop of the flea's energy, and is written in its records.
2. **Study the cloud,** which is the chart with a dot for each flea. *Poise* is how far from upright a
   flea can come down and still stick the landing. The wedges are the jumps that are stuck, and the
   gold ones are triples or better.
3. **Breed.** Pick two parents whose children might come nearer the gold, and hatch their eggs.
4. **Put on the show.** The ringmaster casts the acts from the records, and the takings pay for more
   food and eggs.

From day 3, patrons also write to order particular jumps. They pay well, but you risk a deposit.

### A first day

Every new game deals different founders, but their names are the same, and this day always goes as
shown. You start with 40p.

1. Press *Rehearse everyone*. All twelve fleas jump, and each is left with 4 of its 5 drops.
2. In the row of fleas, click Pip twice and then Dot twice. The first click shows a flea's jump, and
   the second picks it as a parent. The nursery now shows them both.
3. Press *Hatch 4 eggs*. Alba, Bingo, Coco and Dash hatch, and you have 30p.
4. Press *Try out 4 new*, so that the ringmaster has seen them jump too.
5. Press *Feed everyone*, which leaves you 14p. A flea is sure of its stunt only on the energy that
   it rehearsed with, and now they all have that again. On later days, *Ready the cast* will do this
   more cheaply, for just the players.
6. Press *Start the show*. Which acts are on depends on your fleas, but none of them flops. You take
   their fees, and 10p from the gate.
7. Press *On to day 2*. The four young fleas are now old enough to breed.

## What is proved, and what is only tested

A *proved* rule has been checked by Stet's prover for every possible game. A *tested* one has been
tried on examples or on generated games. These are the main things that are proved.

- A jump has no luck in it, and only completed turns count as somersaults.
- The ringmaster casts only fleas that have done their stunts, and gives no flea two parts.
- Rehearsal never changes what a flea passes on.
- A flea that you've kept or picked as a parent never retires.
- Some possible flea could meet each patron's letter, and a commission is settled exactly once.

Most of the game's numbers are only tested, such as how high a flea jumps, what an act pays and the
odds of a rare gene. So is the ringmaster's choice among the acts that he could cast, and so is nearly
all of the page: that each button uses the right rule on the right fleas, and that the result is shown
and saved. No proof rules out a move stopping with an error.

## The rules

The rest of this page is for looking things up. Take any rule that isn't called proved to be only
tested. A *record* is a jump that was written down in rehearsal. A *booking* is an act or a
commission, and its *stunt* is what it asks of each player.

### Jumps and rehearsal

A rehearsed jump is traced in the ring, uses a drop of energy, and adds a little balance to the flea
itself. A penny buys a drop, and a night gives back two. Until The Triple's premiere, the page shows a
score, in which three somersaults or more read "3 of 3".

These are proved.
- The jump that a flea makes, in rehearsal or in the show, is one fixed function of its body and its
  energy then. A flea with no energy doesn't jump.
- A rehearsal gives the page just the jumps that were made, and writes each in its flea's records.
  Every flea in the troupe that's asked jumps if it has energy, and no other flea changes.
- Each of a flea's records is a jump that its own body made, with no more practice than it has now.
  Only rehearsal changes records or practice.
- A jump's somersaults are the whole 360s that it turned. It passes a stunt just when it meets every
  demand, so one that's short of a turn never does.
- The score is from 0 to 3, and has each point just when some flea has a record with that many turns
  or more, and stuck.

The numbers in a jump, how genes and practice make a body, and where a stumble becomes a fall are only
tested. So is that the page never rounds 2.99 up to 3.

### Breeding

A clutch is four eggs, and about one child in sixteen has a new rare gene. A newcomer is kept for you
if no kept flea has its rare gene. Your picks are saved with the game, so every tab has the same ones,
and a show clears them.

These are proved.
- Nothing that can be done in a game changes any flea's genes.
- A clutch's parents are two fleas in the troupe, and neither hatched that day.
- A child's genes depend only on its parents' genes, the game's seed and the child's number, and it
  hatches with no practice.
- A mutation can only add a copy of a rare gene. Apart from that, a child has nothing that its parents
  couldn't give it, and it never misses a gene that a parent has twice.
- The twelve founders have no rare gene, and a hired stray always has one.
- After a clutch or a stray, each rare gene that a newcomer has is in some kept flea in the troupe. A
  purchase that's refused changes nothing.
- The nursery calls a pair's children "much alike" only if, mutations apart, every child would be a
  copy of them both.

The odds of inheritance and of mutation are only tested, as is the rest of the nursery's forecast. So
is that each gene changes several things, that no more newcomers are kept than need be, and that the
page saves your picks.

### Retirement

A flea that retires frees its bed, and stays in the books. One that you *keep* or pick as a parent is
**protected**.

These are proved.
- Only a purchase or *Retire look-alikes* retires anyone. A protected flea never retires, and a clutch
  retires neither of its parents. Only a pick or a show changes who is picked.
- A kept flea stays kept until you unkeep it. No other move keeps or unkeeps a flea that has already
  joined, and that one changes only the flea that it's given. The compiler checks that only the *Keep*
  button makes that move.

That the button passes on its own flea, and that being kept outlasts a reload, are only tested.

**Making room.** There are 24 beds. A flea is **needed** if it's in tonight's cast, or has a record
that passes a running commission, and otherwise it's **idle**. An unsigned letter doesn't count.

These are proved.
- The nursery names the oldest of the idle to retire, and then the oldest of the needed. A clutch or a
  stray never retires a needed flea while it leaves an idle one that could have gone.
- It finds room whenever the purse can pay and enough fleas are unprotected.

It's only tested that a fair purchase goes through and retires just those that were named, and that
the troupe stays within 24. Who retires is compared with a plain search.

**Look-alikes** are fleas in the troupe with exactly the same genes, copy for copy. They rank by
practice, most first, and then oldest first. A flea is **spare** if at least three of its look-alikes
rank above it, and it has no part on tonight's bill. A protected flea ranks like any other, so it
doesn't push a better one out. *Retire look-alikes* shows how many would go, and is off when none
would. It names them and asks first, and can be used any number of times a day. A no changes nothing,
and nor does a yes if another tab has since started a new circus.

These are proved.
- The fleas that would go are just the spare ones that aren't protected. A yes retires just the named
  fleas of which that's still true.
- A kind that had three or more in the troupe still has three, and a smaller one loses none.
- Nothing else in the saved game changes, so it's free, and every flea keeps its records. Everyone who
  had a part tonight is still in the troupe.

That the ringmaster then casts the very same bill is only tested, on generated troupes, and on
generated records with every choice of uncast fleas taken away. The button's count, the names in its
question, and that a yes passes on those names to the same circus are tested on examples.

### Acts and the show

There are twelve acts. The ringmaster casts up to four bookings a night. He takes the commissions
first, in the order signed, and they open the show. Then he takes new acts, and then the best paid.

With a short purse, *Ready the cast* readies whole bookings, starting with those that pay most
tonight. A commission ranks by its fee plus its deposit, and ahead of an act that pays the same. A
review names together, once, the players who failed in the same way.

These are proved.
- An act that waits for a rare gene is open just when a flea with that gene has rehearsed, and The
  Flying Dynasty just when The Triple has come off. An open act never shuts, whoever retires.
- The Triple and The Flying Dynasty pass just the jumps that complete three turns or more and stick the
  landing. No act that asks for somersaults passes a stumble.
- Every player is in the troupe and has a record that passes its stunt, and no flea has two parts in
  an evening. A booking is cast in full or not at all, and only if it's an open act or a running
  commission.
- A player brings off its stunt if it has the same energy as in a record that passes it, however much
  it has practiced since.
- *Ready the cast* brings all of a booking's players to such an energy. If the purse can't pay for
  that, it leaves them as they were. It never changes who is cast.
- Each booking that was cast is played once, by all of its cast and nobody else. No flea is in two
  bookings, or twice in one.
- An act is paid its fee if the jumps of everyone who was cast for it pass its stunt, and otherwise
  nothing. The fee is double until the act has come off once, which is its *premiere*, and never after.

These are only tested.
- The fees, what the other acts demand and which gene opens which act are tested on examples. So are
  the reviews, and that commissions come first.
- The ringmaster takes every booking that he could, up to four, in his order of preference. The proofs
  would allow an empty bill. For the first six acts, his choice is compared with a search of every
  casting.
- Readying charges for just the drops that it feeds, and goes in the order given above.
- No ordinary flea can do the triple, or any act that a rare gene opens. That's tried on all 6,561
  ordinary genomes, at every energy and full practice.
- A simple strategy lands the triple within 4 to 30 days, in each of twenty games.

### Patrons

From day 3, each morning brings three letters in place of yesterday's, or fewer if three fair ones
can't be found. Each orders exactly 1, 2 or 3 somersaults, a band of height, a band of length and a
stuck landing. A patron with a commission running doesn't write. While any letters are waiting, the top
of the page says how many, and pressing that goes to them.

| Renown | Patrons | Fleas at once | Height band | Length band | Deposit | Fee |
|-|-|-|-|-|-|-|
| 0 or 1 | Village | 1 | 3 cm | 6 cm | 20p | 80p |
| 2 to 4 | Town | 2 | 3 cm | 6 cm | 150p | 300p |
| 5 or more | Court | 3 | 2 cm | 4 cm | 1,000p | 2,000p |

These are proved.
- At most three letters come, none before day 3, and all are of the rank that the morning's renown
  gives. Until the next show, only signing changes them.
- A letter passes just the jumps that have exactly its somersaults, are within both its bands, ends
  included, and are stuck.
- Letters are fair. When one arrives, no record in the troupe passes it, and no jump could pass two of
  that morning's. For each, there's a mix of common genes and discovered rare ones with which a flea
  could do it, untrained, at some energy. A rare gene is discovered once a flea with it has rehearsed.
- Signing goes through just when the letter is on offer, fewer than two commissions are running and the
  purse has the deposit. It takes the deposit and turns that letter into a commission with five shows
  left, including tonight's. A refusal changes nothing.
- At each show, a commission is paid its fee and deposit, never doubled, if it's cast and all its
  players bring it off. If not, and that was its fifth show, it's forfeited with its deposit. Otherwise
  it runs on unchanged, and can be tried again. Nothing else ends one, and one that has ended can't be
  played or signed again. No commission gives an act its premiere.
- Only a show changes renown. It adds 1 for each commission that came off, and then takes 1 for each
  that was forfeited, down to 0. The first morning with 8 or more brings the Royal Appointment, which
  never changes.

These are only tested.
- Letters do come, they vary, and they have the terms in the table. Fewer than three come only if no
  other would fit beside those that did.
- The ringmaster warns of a commission's last show, and a double click signs only one letter.
- The Royal Appointment puts *By Royal Appointment* and its day on the sign.
- Three games of thirty days agree with a plain ledger of commissions and renown.

### Aiming

You can *Aim* at a letter, a commission or an open act. The cloud turns to the measures that matter,
shades the target, and names the nearest flea. The nursery says about how many of the picked pair's
children in 100 could do it, untrained, at some energy, leaving mutations aside.

The nearest flea is the one with the record that misses by least in all, where each millimeter and each
degree counts as one. A landing misses by the degrees that it's outside what would do. A tie goes to
the oldest flea, and then to its freshest jump.

An aim follows a letter that's signed, and ends when its letter or commission has gone. It isn't saved,
so each tab has its own, and a reload ends it. Stopping turns the cloud back to the measures that it
had.

It's proved that no fault is found with a jump that passes, and some fault is found with any other. Of
the records that are searched, none misses by less than the nearest. It's only tested that the troupe's
records are the ones searched, and that aiming changes nothing in the game. So are the size of each
miss, ties and the shading. The nursery's odds are compared with a plain count of every possible child.

### The saved game

A saved game is checked whenever it's read. If a flea is out of its place, comes before its parents, is
picked though it has retired, or has a record that its body couldn't have made, the page says that the
save couldn't be read and starts a new circus. It does the same if a letter or a commission is repeated
or out of date. So a change to how genes make a body, or how a body jumps, needs an upgrade for old
saves, and `stet check` stops until that's settled.

A game that was saved before there were patrons opens with no renown, and has letters the next morning,
from day 3.

It's proved, on Stet's experimental model of a page, that the steps which start a new circus and retire
look-alikes come only after a yes in a dialog. That no other step overwrites the save isn't proved.

### The page

These are only tested.
- A click on a dot in the cloud shows its jump, and another picks it as a parent. The arrow keys and
  Enter do the same.
- Once a show has closed, however it was started and left, the focus rests on the bill's heading. So
  Enter and Space do nothing until you go to a button, and Tab goes on to the bill's own.
- On a sideways screen, from 667 wide and 340 high, the show keeps the act's title, the whole picture
  and its button in sight, and only the reviews scroll. If the screen is low or narrow, the words go
  beside the picture. That's tried up to 1,280 by 720, and phones were only emulated.
- With forced colors, as in high contrast, a full drop is solid and an empty one is an outline, and the
  cloud keeps its own paper. A page test can't turn them on, so test/forced-colors.mjs reads the built
  page's pixels, in Chromium's own dark and light schemes. It doesn't go into the show or the other
  dialogs.
- The ringmaster asks for eggs, or for the cast to be readied, only when that can be done. That's tried
  on generated mornings.

Page tests read back the figures and lists, some pixels of the ring and the cloud, and a commission's
bands in the show. The rest of the scenery is run by a test but was checked only by eye, and nobody has
listened to the sound.

## Limits

- **A save that can't be read isn't offered back.** Your first move in the new circus replaces it,
  without asking. Its text is kept in the browser's storage under `circus.unread`, but the page doesn't
  say so, and has no way to restore it.
- **The twelve founders aren't saved until your first move,** so a reload before that deals twelve
  others.
- **The ringmaster casts from records alone,** and not from energy. So if the purse is too short to
  ready the cast, he may give a commission to a hungry flea while a ready one plays another act.
- **A letter may be out of your troupe's reach.** The flea that could meet it may not be one that you
  can breed, or breed within five shows.
- **The cloud shows two measures at a time,** and each flea's jump on a full stomach. So a dot in the
  shade may still miss on another measure, and a flea outside it may pass when it's tired.
- **The nursery's odds go through every possible child.** That takes about a second if both parents
  have one copy of all twelve genes, and a third as long for each gene fewer.

## The code

    stet prove          # proves the claims
    stet test           # runs the tests, which need Chromium, and with --scripts those in test/
    stet release        # writes the site to site/dist

| In site/ | What's there |
|-|-|
| src/rules | The game's rules and their proofs: genes, bodies, jumps, fleas, stunts, acts, letters, bookings, casting, aiming and the forecast |
| src/rules/circus.stet | The circus that's saved, with rehearsal and feeding. The next three rows are its parts, which are beside it |
| nursery, retirement, look_alikes | How fleas join, who is protected and who makes room, and who is spare |
| repertoire, bill, readying, show, night | Which acts are open, pay and tonight's cast, readying it, the show, and the next morning |
| commissions, score | How letters come, are signed and are settled, and the score |
| src/app.stet | The page's frame, and the claims about what the page may do |
| src/game.stet | The saved game, what's being looked at, and the moves that the buttons make |
| src/views | The parts of the page |
| src/paint | The canvas drawings, and the geometry under them |
| src/words.stet, src/advice.stet | The words that the views share, and what the ringmaster says |
| src/screen.stet, src/band.stet | What the page knows of the device, and the sound |
| src/helpers.tests | The fleas, letters and saved games that the tests share. Other tests are beside their code |
| styles | A style sheet for each part of the page, and for small screens and forced colors. The show's has its layout at every size |

Spec functions, such as `is_idle`, and the tests' plain models, such as `leavers_by_hand`, look like
copies of the code that they check. They're kept apart from it so that one slip can't change both.

The page uses Stet's look, icons, dialogs, toasts, tabs and tooltips, and extra/data_table for its
three tables. It leaves out these parts:
- extra/tree_view, since a pedigree is a small chart that's seen whole and can have the same flea on
  both sides, and not an outline to fold.
- extra/zoomable, since the cloud fits its own axes, and a double click there picks a parent.
- widgets/shortcuts, since the only keys belong to the cloud while it has the focus.
