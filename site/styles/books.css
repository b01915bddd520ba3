/* The books */

.books { grid-column: 1 / -1 }

.books [role="tabpanel"] {
  display: grid;
  grid-template-columns: minmax(0, 1fr);
  gap: 10px;
  margin: 0;
  padding: 0;
}

.books [role="tabpanel"] > * { margin: 0 }
.books [role="tabpanel"] > .hint { max-width: 60rem }

.playbills {
  display: grid;
  grid-template-columns: repeat(auto-fill, minmax(min(190px, 45%), 1fr));
  gap: 10px;
  padding: 0;
  list-style: none;
}

.playbills li {
  display: flex;
  flex-direction: column;
  gap: 3px;
  min-height: 8.5rem;
  margin: 0;
  padding: 10px;
  border: 4px double var(--scarlet);
  background: #fffaf0;
  font-size: 0.9rem;
  line-height: 1.25;
  text-align: center;
}

.playbills h3 {
  margin: 0;
  color: var(--scarlet);
  font-size: 0.98rem;
  font-weight: bold;
  text-transform: uppercase;
}

.playbills .hint { margin-top: auto; font-size: 0.85rem }
.playbills button { align-self: center }
.playbills .is-staged { border-color: #a97a26; background: #fff0c2 }
.playbills .rosette { color: #7a4a00; font-size: 0.85rem; font-weight: bold }

.playbills .mystery {
  justify-content: center;
  border-color: #6b5a86;
  color: #d9cfe6;
  background: var(--night);
  font-style: italic;
}

.playbills .mystery h3 { color: var(--gold); font-size: 1.4rem; font-style: normal }

.ledger { max-width: 60rem }
.ledger td { height: auto; padding-block: 3px; border-color: var(--rule); white-space: nowrap }
.flea-link { display: flex; align-items: center; gap: 6px; font-weight: bold }
.flea-link:hover { text-decoration: underline }
.flea-link .portrait { width: 28px; height: 25px }
.effect.is-large { font-weight: bold }

.pedigree { overflow-x: auto; padding: 4px 0 }
.branch { position: relative; display: flex; align-items: center; padding: 2px 0 }

.forebear {
  display: flex;
  flex: none;
  align-items: center;
  gap: 6px;
  width: 12.5rem;
  padding: 2px 6px;
  border: 1px solid var(--rule);
  border-radius: 6px;
  background: #fffaf0;
  line-height: 1.15;
  text-align: left;
}

.forebear:hover { background: #ffe9ae }
.forebear small { display: block; color: var(--faded-ink); font-size: 0.8rem }

/* Lines run from each flea to a fork, and from the fork to its two parents. */
.forebear:has(+ .forks) { margin-right: 20px }
.forks { position: relative }

.forks::before {
  content: "";
  position: absolute;
  top: 50%;
  left: -20px;
  width: 20px;
  border-top: 2px solid #b99a62;
}

.forks > .branch { padding-left: 20px }

.forks > .branch::before {
  content: "";
  position: absolute;
  left: 0;
  width: 20px;
  height: 50%;
  border: 2px solid #b99a62;
  border-right: 0;
}

.forks > .branch:first-child::before { top: 50%; border-bottom: 0 }
.forks > .branch:last-child::before { top: 0; border-top: 0 }
