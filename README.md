# The Flea Circus Dynasty

A breeding game in a web page. The owner wants a triple somersault, and you have twelve ordinary
fleas. The genes that add height and spin also spoil the landing, so you'll need a rare flea that
breaks the family pattern.

    stet run --watch    # serves it at http://127.0.0.1:8080
    stet prove          # proves the claims
    stet test           # runs the tests, which need Chromium
    stet release        # writes the site to site/dist

It's written in Stet, whose pages are experimental. It has been tried only in Chromium.

## How to play

The ringmaster says what to do next, at the top of the page. A day goes like this.

1. **Rehearse.** Each jump is traced in the ring, uses a drop of energy, and goes in the flea's
   records. A penny buys a drop, and a night gives back two.
2. **Study the cloud.** Each flea is a dot. *Poise* is how far from upright a flea can come down and
   still stick the landing, so the wedges are the jumps that are stuck, and the gold ones are triples
   or better. Click a dot to see its jump, and click again to pick it as a parent. The arrow keys and
   Enter do the same.
3. **Breed.** A clutch is four eggs, and a flea can breed from the day after it hatches. About one in
   sixteen has a new rare gene, which opens an act once that flea has rehearsed. A hired stray always
   has one. There are 24 beds, and the oldest fleas retire to make room, with tonight's cast going
   last. The parents that you've picked and the fleas that you *keep* never do, for a clutch or for
   a stray, and a newcomer is kept for you if no kept flea has its rare gene.
4. **Put on the show.** The ringmaster casts up to four acts, new ones first and then the best paid.
   *Ready the cast* brings each player to an energy at which it has done its stunt. An act pays only
   if all its players bring it off, and pays double the first time.

There are twelve acts, and the last needs three triples at once. The game is saved in the browser.

## The rules that it keeps

The rules are in site/src/rules, which has no vars or views.

**Every jump follows from the flea's body and present energy.**
- Proved: the jump that a flea makes, in rehearsal or in the show, is one fixed function of its body
  and its energy then. A flea with no energy doesn't jump.
- Proved: a body that does a stunt at some energy still does it at that energy after more practice.
- Only tested: the numbers in that function, how genes and practice make a body, and that
  a readied cast never fails.

**Only completed turns count as somersaults.**
- Proved: the count is the number of whole 360s that were turned, and a jump with fewer than a stunt
  asks for never passes it.
- Proved: an act is paid its fee if all its players' jumps pass its stunt, and otherwise nothing. It's
  never paid if any of them is short of a turn.
- Only tested: the fees, the stunts' other demands, and that the page never rounds 2.99 up to 3.

**The ringmaster casts from rehearsal records, and never uses one flea in two places at once.** Here
a flea gets only one part in a whole evening.
- Proved: every player is in the troupe and has a record that passes its stunt, no flea has two parts,
  and an act is cast in full or not at all.
- Proved: everyone who plays in an act was cast for it, and no flea plays in two acts.
- Only tested: that he takes every act that he could, in his order of preference. That's compared
  with a search of every casting.

**Rehearsal never changes what a flea passes on.** It adds a little balance to the flea itself.
- Proved: nothing that can be done in a game changes any flea's genes.
- Proved: a child's genes depend only on its parents' genes, the game's seed and the child's number,
  and it hatches with no practice.
- Proved: a mutation can only add a copy of a rare gene. Apart from that, a child has nothing that its
  parents couldn't give it, and it never misses a gene that a parent has twice.
- Only tested: the odds of inheritance and of mutation.

**Rare fleas open the way to new acts.** This is only tested, though on all 6,561 ordinary genomes at
every energy: none of them can do the triple, or any act that a rare gene opens. Another test plays
twenty games with a simple strategy, and lands the triple in each within 4 to 30 days.

Nothing is proved about what the page shows. Page tests read back its figures and lists, and some
pixels of the ring and the cloud. The show's scenery is run by a test but was checked only by eye,
and nobody has listened to the sound.

## The code

| In site/ | |
|-|-|
| src/rules | Genes, bodies, jumps, acts, casting, and the circus that holds them |
| src/paint | The canvas drawings, and the geometry under them |
| src/views | The parts of the page |
| src/game.stet | The saved game, and what's being looked at |
| styles | A style sheet for each part of the page |

The page uses Stet's look, icons, dialogs, toasts, tabs and tooltips, and extra/data_table for its
three tables. It leaves out these parts:
- extra/tree_view, since a pedigree is a small chart that's seen whole and can have the same flea on
  both sides, and not an outline to fold.
- extra/zoomable, since the cloud fits its own axes, and a double click there picks a parent.
- widgets/shortcuts, since the only keys belong to the cloud while it has the focus.
