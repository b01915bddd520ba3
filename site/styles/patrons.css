/* Letters and commissions */

.patrons { grid-column: 1 / -1 }
.patrons h2 { margin-right: auto }

.patrons ul {
  display: grid;
  grid-template-columns: repeat(auto-fill, minmax(min(225px, 100%), 1fr));
  gap: 10px;
  margin: 0;
  padding: 0;
  list-style: none;
}

.patrons ul:empty { display: none }

.patrons li {
  display: flex;
  flex-direction: column;
  gap: 3px;
  margin: 0;
  padding: 8px 10px;
  border: 2px solid var(--rule);
  background: #fffaf0;
  font-size: 0.9rem;
  line-height: 1.25;
}

/* Going to the first letter puts it near the top of the screen, with room for the others below. */
#first-letter { scroll-margin-block: 3rem 100vh }

.patrons li.commission { border-color: #a97a26; background: #fff0c2 }
.patrons h3 { margin: 0; font-size: 1.02rem; font-weight: bold }
.patrons h3 small { color: var(--faded-ink); font-style: italic; font-weight: normal }

.patrons footer {
  display: flex;
  align-items: center;
  gap: 6px;
  margin-top: auto;
  padding-top: 4px;
}

.patrons :is(.sign, .shows-left) { margin-left: auto }
.shows-left.is-last { color: var(--scarlet) }
