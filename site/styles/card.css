/* The chosen flea */

.flea-card .buttons button { padding-inline: 9px }
.flea-card .buttons [aria-pressed="true"] svg { color: var(--pink); fill: currentColor }
.flea-card > header .portrait { width: 55px; height: 50px }
.flea-card > header .drops { gap: 4px }
.flea-card > header .drops i { width: 11px; height: 11px }

.records, .ledger { --row-background: transparent; border: 0; background: none; font-size: 0.9rem }
.records table, .ledger table { background: none }
.records th, .ledger th { color: var(--faded-ink); background: var(--paper); font-weight: normal }

.records :is(th, td) {
  height: auto;
  padding: 2px 4px;
  border-color: var(--rule);
  white-space: nowrap;
}

.records :is(th, td):last-child { padding-left: 12px }
.records tr { position: relative }
.records tr:has([aria-pressed="true"]) { --row-background: #ffe9ae }
.records button::after { content: ""; position: absolute; inset: 0 }

.traits { display: flex; justify-content: space-between; margin: 0 }
.traits dt { color: var(--faded-ink); font-size: 0.8rem }
.traits dd { margin: 0; font-weight: bold; line-height: 1.1 }
.traits small { color: var(--green); font-size: 0.85em }

.genes { display: flex; flex-wrap: wrap; gap: 4px; margin: 0; padding: 0; list-style: none }

.genes li {
  margin: 0;
  padding: 0 8px;
  border: 1px solid;
  border-radius: 99px;
  font-size: 0.85rem;
  cursor: help;
}

.genes li.rare { border-width: 2px; background: white; font-weight: bold }
