@import "stet/look";

@palette { color: #b3261e; gray: warm }

:root {
  --radius: 6px;
  --font-size: 15px;
  --font-sans: Georgia, "Liberation Serif", serif;
  --font-heading: Georgia, "Liberation Serif", serif;
  --ink: #2b1710;
  --faded-ink: #705541;
  --paper: #fbf1d9;
  --dark-paper: #f0e0b9;
  --rule: #d9c295;
  --gold: #f2b93b;
  --scarlet: #b3261e;
  --green: #23693f;
  --pink: #d6336c;
  --night: #1b1630;
}

html {
  background: repeating-linear-gradient(90deg, #4c0f14 0 56px, #3d0b10 56px 112px);
}

body { background: none; font-variant-numeric: lining-nums }

.circus { max-width: 1440px; margin: 0 auto; padding: 0 16px 32px; color: var(--ink); background: none }

main {
  display: grid;
  grid-template-columns: repeat(3, minmax(0, 1fr));
  gap: 10px;
}

.price { color: var(--faded-ink); font-weight: normal }
.primary .price { color: inherit; opacity: 0.85 }

button:not(.plain, .primary, .danger, .link, .ghost, [role="tab"], th *) {
  color: var(--ink);
  background: #fffaf0;
  box-shadow: inset 0 0 0 1px #b99a62;

  &:hover:enabled { background: #ffe9ae }
  &[aria-pressed="true"] { background: #ffe1ea; box-shadow: inset 0 0 0 2px var(--pink) }
}

.panel { display: flex; flex-direction: column; gap: 8px; min-width: 0; padding: 10px 14px 12px; border-radius: 8px; background: var(--paper) }
.panel > header { display: flex; align-items: center; gap: 10px }
.panel h2 { margin: 0; font-size: 1.2rem; font-weight: bold; line-height: 1.2 }
.panel hgroup { flex: 1; margin: 0 }
.panel p { margin: 0 }
.panel hgroup p, .hint { color: var(--faded-ink); font-size: 0.92rem; font-style: italic }
.buttons { display: flex; flex-wrap: wrap; gap: 6px }

/* The sign over the door */

.marquee { display: flex; align-items: center; flex-wrap: wrap; gap: 4px 24px; padding: 8px 0; color: var(--paper) }

.marquee h1 {
  margin: 0 auto 0 0;
  color: var(--gold);
  font-size: clamp(1.3rem, 5.6vw, 2.1rem);
  font-weight: bold;
  letter-spacing: 0.05em;
  text-transform: uppercase;
  text-shadow: 0 2px 0 #8a4a10, 0 4px 0 #1d0507;
}

.marquee h1 small { color: var(--paper); font-size: 0.72em; font-style: italic; letter-spacing: 0; text-transform: none; text-shadow: none }
.marquee dl { display: flex; gap: 24px; margin: 0 }
.marquee dt { color: #e3c08c; font-size: 0.72rem; letter-spacing: 0.12em; text-transform: uppercase }
.marquee dd { margin: 0; color: var(--paper); font-size: 1.3rem; font-weight: bold; line-height: 1.1 }

.controls { display: flex }
.controls button { color: var(--paper) }
.controls button:hover { color: var(--gold); background: rgb(0 0 0 / 0.3) }

.advice { margin: 0 0 10px; padding: 5px 12px; border-left: 4px solid var(--gold); border-radius: 4px; color: var(--paper); background: rgb(12 4 8 / 0.5); font-size: 1.02rem }
.advice strong { color: var(--gold) }
.alert { margin-bottom: 10px }

dialog.rules { width: 38rem; background: var(--paper) }
.rules li + li { margin-top: 8px }

/* The ring and the roster */

.ring { grid-column: span 2; display: flex; flex-direction: column; overflow: hidden; border-radius: 8px; background: var(--night); box-shadow: 0 0 0 2px #a97a26 }
.ring > canvas { display: block; width: 100%; height: auto; margin-top: auto }
.toolbar { display: flex; flex-wrap: wrap; align-items: center; gap: 8px; padding: 8px 10px; background: var(--paper) }

.caption { margin: 0 0 0 auto; color: var(--faded-ink); font-style: italic }

.roster {
  grid-column: 1 / -1;
  display: grid;
  grid-template-columns: repeat(auto-fit, minmax(49px, 1fr));
  margin: 0;
  padding: 4px 6px;
  list-style: none;
  border-radius: 8px;
  background: var(--dark-paper);
}

.roster li { margin: 0 }
.roster button { position: relative; display: grid; justify-items: center; gap: 0; width: 100%; padding: 2px 0; border-radius: 6px }
.roster button:hover { background: rgb(255 255 255 / 0.4) }
.roster button[aria-pressed="true"] { background: #fffaf0; box-shadow: inset 0 0 0 2px var(--ink) }
.roster .is-parent .name { padding: 0 5px; border-radius: 99px; color: white; background: var(--pink) }
.roster .kept { position: absolute; top: 1px; left: calc(50% - 20px); color: var(--pink); font-size: 0.8rem }
.roster .name { font-size: 0.8rem; white-space: nowrap }
.portrait { width: 44px; height: 40px; flex: none }

.drops { display: inline-flex; gap: 1.5px; padding: 2px 0 }
.drops i { width: 6px; height: 6px; rotate: 45deg; border-radius: 0 50% 50% 50%; background: #cdb88d }
.drops i.full { background: var(--scarlet) }

/* The chosen flea */

.flea-card .buttons button { padding-inline: 9px }
.flea-card .buttons [aria-pressed="true"] svg { color: var(--pink); fill: currentColor }
.flea-card > header .portrait { width: 55px; height: 50px }
.flea-card > header .drops { gap: 4px }
.flea-card > header .drops i { width: 11px; height: 11px }

.records, .ledger { --row-background: transparent; border: 0; background: none; font-size: 0.9rem }
.records table, .ledger table { background: none }
.records th, .ledger th { color: var(--faded-ink); background: var(--paper); font-weight: normal }
.records :is(th, td) { height: auto; padding: 2px 4px; border-color: var(--rule); white-space: nowrap }
.records :is(th, td):last-child { padding-left: 12px }
.records tr { position: relative }
.records tr:has([aria-pressed="true"]) { --row-background: #ffe9ae }
.records button::after { content: ""; position: absolute; inset: 0 }

.traits { display: flex; justify-content: space-between; margin: 0 }
.traits dt { color: var(--faded-ink); font-size: 0.8rem }
.traits dd { margin: 0; font-weight: bold; line-height: 1.1 }
.traits small { color: var(--green); font-size: 0.85em }

.genes { display: flex; flex-wrap: wrap; gap: 4px; margin: 0; padding: 0; list-style: none }
.genes li { margin: 0; padding: 0 8px; border: 1px solid; border-radius: 99px; font-size: 0.85rem; cursor: help }
.genes li.rare { border-width: 2px; background: white; font-weight: bold }

/* The cloud of measurements */

.cloud { gap: 4px; padding: 8px 10px }
.cloud > header { justify-content: center; color: var(--faded-ink); font-style: italic }
.cloud select { width: auto; background-color: #fffaf0; font-weight: bold }
.plot { position: relative; margin: auto 0 }
.plot canvas { display: block; width: 100%; height: auto }
.plot canvas.pointing { cursor: pointer }

.plot .notice {
  position: absolute;
  top: 42%;
  left: 53%;
  translate: -50%;
  white-space: nowrap;
  padding: 3px 12px;
  border-radius: 99px;
  background: var(--dark-paper);
  font-size: 0.88rem;
  font-style: italic;
  pointer-events: none;
}

.legend { display: flex; flex-wrap: wrap; justify-content: center; gap: 0 12px; margin: 0; padding: 0; list-style: none; color: var(--faded-ink); font-size: 0.82rem }
.legend li { display: flex; align-items: center; gap: 4px; margin: 0 }
.legend .wedge { width: 13px; height: 11px; background: #a9d49a; clip-path: polygon(0 0, 100% 0, 50% 100%) }
.legend .pattern { width: 16px; border-top: 2px dashed }
.legend .speck.prospect { width: 6px; height: 6px; background: var(--pink) }
.legend .speck { width: 4px; height: 4px; border-radius: 50%; background: currentColor }

/* The nursery */

.nursery h2, .bill h2 { margin-right: auto }
.pair { display: grid; grid-template-columns: 1fr auto 1fr; align-items: center; gap: 8px }
.parent { display: flex; align-items: center; gap: 4px; min-width: 0; height: 50px; padding: 0 4px; border: 2px solid var(--pink); border-radius: 8px; background: #fffaf0 }
.parent button { margin-left: auto }
.parent.vacant { justify-content: center; border: 2px dashed var(--rule); color: var(--faded-ink); background: none; font-style: italic }
.stray { display: flex; align-items: center; justify-content: space-between; gap: 10px; margin-top: auto; padding-top: 8px; border-top: 1px solid var(--rule) }
.stray button { flex: none }

/* Tonight's bill */

.bill ol { margin: 0; padding: 0; list-style: none }
.bill li { display: flex; flex-wrap: wrap; align-items: center; justify-content: end; gap: 0 4px; margin: 0; padding: 4px 0; border-top: 1px solid var(--rule) }
.bill li > div { margin-right: auto; line-height: 1.2 }
.bill li > div small { display: block; color: var(--faded-ink); font-size: 0.82rem }
.bill .buttons { justify-content: space-between }
.fee { color: var(--green); font-size: 0.88rem; white-space: nowrap }

.players { display: flex; gap: 4px }
.player { display: flex; align-items: center; gap: 2px; width: auto; padding: 0 4px 0 0; border-radius: 6px; font-size: 0.85rem; line-height: 1.1; text-align: left }
.player:hover { background: #ffe9ae }
.player .portrait { width: 33px; height: 30px }
.player small { display: block; color: var(--green); font-size: 0.78rem }
.player.off-cue small { color: var(--scarlet); font-weight: bold }

/* The evening show */

:root:has(:modal) { overflow: hidden }

dialog.show {
  width: min(980px, 100vw - 16px, (100dvh - 270px) * 2.14 + 32px);
  min-width: min(560px, 100vw - 16px);
  max-width: none;
  max-height: calc(100dvh - 12px);
  gap: 8px;
  padding: 12px 16px;
  color: var(--paper);
  background: #150d1c;
  box-shadow: 0 0 0 2px #a97a26;
}

dialog.show::backdrop { background: #0b060f }
.show > :is(header, ol) { margin: 0 }
.toast { color: var(--ink) }
.show header { display: block; text-align: center }
.show h2 { margin: 0; color: var(--gold); font-size: 1.6rem; font-weight: bold; line-height: 1.2 }
.show > :is(header, footer) p { margin: 0; color: var(--paper); font-style: italic }
.show canvas { display: block; width: 100%; height: auto; margin: 6px 0; border-radius: 6px }
.show footer { display: flex; align-items: center; justify-content: end; gap: 6px 16px; margin-top: 6px }
.show footer strong { color: var(--gold); font-size: 1.2rem }

.reviews { padding: 0; list-style: none }
.reviews li { display: grid; grid-template-columns: 11.5rem 1fr auto; gap: 0 10px; margin: 0; padding: 2px 0; border-bottom: 1px solid #3a2a40 }
.reviews :is(span, b) { color: #8fe0a6 }
.reviews .flop :is(span, b) { color: #ff9d90 }

/* The books */

.books { grid-column: 1 / -1 }
.books [role="tabpanel"] { display: grid; grid-template-columns: minmax(0, 1fr); gap: 10px; margin: 0; padding: 0 }
.books [role="tabpanel"] > * { margin: 0 }
.books [role="tabpanel"] > .hint { max-width: 60rem }

.playbills { display: grid; grid-template-columns: repeat(auto-fill, minmax(min(190px, 45%), 1fr)); gap: 10px; padding: 0; list-style: none }
.playbills li { display: flex; flex-direction: column; gap: 3px; min-height: 8.5rem; margin: 0; padding: 10px; border: 4px double var(--scarlet); background: #fffaf0; font-size: 0.9rem; line-height: 1.25; text-align: center }
.playbills h3 { margin: 0; color: var(--scarlet); font-size: 0.98rem; font-weight: bold; text-transform: uppercase }
.playbills .hint { margin-top: auto; font-size: 0.85rem }
.playbills .is-staged { border-color: #a97a26; background: #fff0c2 }
.playbills .rosette { color: #7a4a00; font-size: 0.85rem; font-weight: bold }
.playbills .mystery { justify-content: center; border-color: #6b5a86; color: #d9cfe6; background: var(--night); font-style: italic }
.playbills .mystery h3 { color: var(--gold); font-size: 1.4rem; font-style: normal }

.ledger { max-width: 60rem }
.ledger td { height: auto; padding-block: 3px; border-color: var(--rule); white-space: nowrap }
.flea-link { display: flex; align-items: center; gap: 6px; font-weight: bold }
.flea-link:hover { text-decoration: underline }
.flea-link .portrait { width: 28px; height: 25px }
.effect.is-large { font-weight: bold }

.pedigree { overflow-x: auto; padding: 4px 0 }
.branch { position: relative; display: flex; align-items: center; padding: 2px 0 }
.forebear { display: flex; flex: none; align-items: center; gap: 6px; width: 12.5rem; padding: 2px 6px; border: 1px solid var(--rule); border-radius: 6px; background: #fffaf0; line-height: 1.15; text-align: left }
.forebear:hover { background: #ffe9ae }
.forebear small { display: block; color: var(--faded-ink); font-size: 0.8rem }

/* Lines run from each flea to a fork, and from the fork to its two parents. */
.forebear:has(+ .forks) { margin-right: 20px }
.forks { position: relative }
.forks::before { content: ""; position: absolute; top: 50%; left: -20px; width: 20px; border-top: 2px solid #b99a62 }
.forks > .branch { padding-left: 20px }
.forks > .branch::before { content: ""; position: absolute; left: 0; width: 20px; height: 50%; border: 2px solid #b99a62; border-right: 0 }
.forks > .branch:first-child::before { top: 50%; border-bottom: 0 }
.forks > .branch:last-child::before { top: 0; border-top: 0 }

/* Smaller screens */

/* The advice is given room for its longest sentence, so that nothing moves between two clicks. */
@media (max-width: 1250px) {
  .advice { min-height: 3.7em }
}

@media (max-width: 1050px) {
  main { grid-template-columns: repeat(2, minmax(0, 1fr)) }
  .roster { order: 1 }
  .cloud, .flea-card { order: 2 }
  .nursery { order: 3 }
  .bill, .books { order: 4 }
}

@media (max-width: 760px) {
  .circus { padding-inline: 8px }
  main { grid-template-columns: minmax(0, 1fr) }
  .ring { display: contents }
  .ring > canvas, .toolbar { border-radius: 8px }
  .marquee { justify-content: space-between; gap: 4px 8px }
  .marquee h1 { width: 100%; text-align: center }
  .marquee dl { gap: 14px }
  .marquee dt { font-size: 0.62rem; letter-spacing: 0.06em }
  .marquee dd { font-size: 1.05rem }
  .advice { min-height: 5.3em; font-size: 0.95rem }
  .caption { width: 100%; text-align: center }
  .toolbar button { flex: 1; padding-inline: 6px }
  .reviews li { grid-template-columns: 1fr auto }
  .reviews span { grid-row: 2; grid-column: 1 / -1 }
  .show footer { flex-wrap: wrap }
}

/* On a phone the ring stays in view, since buttons far down the page start things there. */
@media (max-width: 520px) and (min-height: 620px) {
  html { scroll-padding-top: 62vw }
  .ring > canvas { position: sticky; top: 0; z-index: 5; box-shadow: 0 2px 8px #1d0507 }
}
