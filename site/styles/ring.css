/* The ring and the roster */

.ring {
  grid-column: span 2;
  display: flex;
  flex-direction: column;
  overflow: hidden;
  border-radius: 8px;
  background: var(--night);
  box-shadow: 0 0 0 2px #a97a26;
}

.ring > canvas { display: block; width: 100%; height: auto; margin-top: auto }

.toolbar {
  display: flex;
  flex-wrap: wrap;
  align-items: center;
  gap: 8px;
  padding: 8px 10px;
  background: var(--paper);
}

.caption { margin: 0 0 0 auto; color: var(--faded-ink); font-style: italic }

.roster {
  grid-column: 1 / -1;
  display: grid;
  grid-template-columns: repeat(auto-fit, minmax(49px, 1fr));
  margin: 0;
  padding: 4px 6px;
  list-style: none;
  border-radius: 8px;
  background: var(--dark-paper);
}

.roster li { margin: 0 }

.roster button {
  position: relative;
  display: grid;
  justify-items: center;
  gap: 0;
  align-content: space-between;
  width: 100%;
  height: 100%;
  padding: 2px 0;
  border-radius: 6px;
}

.roster button:hover { background: rgb(255 255 255 / 0.4) }
.roster button[aria-pressed="true"] { background: #fffaf0; box-shadow: inset 0 0 0 2px var(--ink) }

.roster .is-parent .name {
  padding: 0 5px;
  border-radius: 99px;
  color: white;
  background: var(--pink);
}

.roster .kept {
  position: absolute;
  top: 1px;
  left: calc(50% - 20px);
  color: var(--pink);
  font-size: 0.8rem;
}

.roster .name { padding: 1px 2px; font-size: 0.8rem; line-height: 1.1; text-align: center }
.portrait { width: 44px; height: 40px; flex: none }

.drops { display: inline-flex; gap: 1.5px; padding: 2px 0 }

.drops i {
  width: 6px;
  height: 6px;
  rotate: 45deg;
  border-radius: 0 50% 50% 50%;
  background: #cdb88d;
}

.drops i.full { background: var(--scarlet) }
