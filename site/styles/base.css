/* The colors, the page's frame, and what the panels share */

:root {
  --radius: 6px;
  --font-size: 15px;
  --font-sans: Georgia, "Liberation Serif", serif;
  --font-heading: Georgia, "Liberation Serif", serif;
  --ink: #2b1710;
  --faded-ink: #705541;
  --paper: #fbf1d9;
  --dark-paper: #f0e0b9;
  --rule: #d9c295;
  --gold: #f2b93b;
  --scarlet: #b3261e;
  --green: #23693f;
  --pink: #d6336c;
  --night: #1b1630;
}

html {
  background: repeating-linear-gradient(90deg, #4c0f14 0 56px, #3d0b10 56px 112px);
}

body { background: none; font-variant-numeric: lining-nums }

/* The page doesn't scroll behind a dialog. */
:root:has(:modal) { overflow: hidden }

.circus {
  max-width: 1440px;
  margin: 0 auto;
  padding: 0 16px 32px;
  color: var(--ink);
  background: none;
}

main {
  display: grid;
  grid-template-columns: repeat(3, minmax(0, 1fr));
  gap: 10px;
}

.price, .count { color: var(--faded-ink); font-weight: normal }
.primary .price { color: inherit; opacity: 0.85 }

button:not(.plain, .primary, .danger, .link, .ghost, [role="tab"], th *) {
  color: var(--ink);
  background: #fffaf0;
  box-shadow: inset 0 0 0 1px #b99a62;

  &:hover:enabled { background: #ffe9ae }
  &[aria-pressed="true"] { background: #ffe1ea; box-shadow: inset 0 0 0 2px var(--pink) }
}

.panel {
  display: flex;
  flex-direction: column;
  gap: 8px;
  min-width: 0;
  padding: 10px 14px 12px;
  border-radius: 8px;
  background: var(--paper);
}

.panel > header { display: flex; align-items: center; gap: 10px }
.panel h2 { margin: 0; font-size: 1.2rem; font-weight: bold; line-height: 1.2 }
.panel hgroup { flex: 1; margin: 0 }
.panel p { margin: 0 }
.panel hgroup p, .hint { color: var(--faded-ink); font-size: 0.92rem; font-style: italic }
.buttons { display: flex; flex-wrap: wrap; gap: 6px }

.toast { color: var(--ink) }

/* News of an act would cover the show's button, and the acts' posters will still have it. */
.during-show .toast[data-kind="success"] { display: none }
