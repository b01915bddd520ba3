@import "stet/look";

@palette { color: #b3261e; gray: warm }

:root {
  --radius: 6px;
  --font-size: 15px;
  --font-sans: Georgia, "Liberation Serif", serif;
  --font-heading: Georgia, "Liberation Serif", serif;
  --ink: #2b1710;
  --faded-ink: #705541;
  --paper: #fbf1d9;
  --dark-paper: #f0e0b9;
  --rule: #d9c295;
  --gold: #f2b93b;
  --scarlet: #b3261e;
  --green: #23693f;
  --night: #1b1630;
}

html {
  background:
    linear-gradient(rgb(20 6 8 / 0.15), rgb(20 6 8 / 0.7)) fixed,
    repeating-linear-gradient(90deg, #5c1216 0 56px, #4c0e13 56px 112px);
}

body { background: none; font-variant-numeric: lining-nums }

.circus { max-width: 1440px; margin: 0 auto; padding: 0 16px 32px; color: var(--ink); background: none }

main {
  display: grid;
  grid-template-columns: repeat(3, minmax(0, 1fr));
  gap: 10px;
}

.price { color: var(--faded-ink); font-weight: normal }
.primary .price { color: inherit; opacity: 0.85 }

/* The sign over the door */

.marquee { display: flex; align-items: center; flex-wrap: wrap; gap: 4px 24px; padding: 8px 0; color: var(--paper) }

.marquee h1 {
  margin: 0 auto 0 0;
  color: var(--gold);
  font-size: clamp(1.3rem, 5.6vw, 2.1rem);
  font-weight: bold;
  letter-spacing: 0.05em;
  text-transform: uppercase;
  text-shadow: 0 2px 0 #8a4a10, 0 4px 0 #1d0507;
}

.marquee h1 small { color: var(--paper); font-size: 0.72em; font-style: italic; letter-spacing: 0; text-transform: none; text-shadow: none }
.marquee dl { display: flex; gap: 24px; margin: 0 }
.marquee dt { color: #e3c08c; font-size: 0.72rem; letter-spacing: 0.12em; text-transform: uppercase }
.marquee dd { margin: 0; color: var(--paper); font-size: 1.3rem; font-weight: bold; line-height: 1.1 }

/* The ring and the roster */

.ring { grid-column: span 2; display: flex; flex-direction: column; overflow: hidden; border-radius: 8px; background: var(--night); box-shadow: 0 0 0 2px #a97a26 }
.ring > canvas { display: block; width: 100%; height: auto; margin-top: auto }
.toolbar { display: flex; flex-wrap: wrap; align-items: center; gap: 8px; padding: 8px 10px; background: var(--paper) }

.roster {
  grid-column: 1 / -1;
  display: grid;
  grid-template-columns: repeat(auto-fit, minmax(49px, 1fr));
  margin: 0;
  padding: 4px 6px;
  list-style: none;
  border-radius: 8px;
  background: var(--dark-paper);
}

.roster li { display: grid; justify-items: center; margin: 0 }
.roster .name { font-size: 0.8rem; white-space: nowrap }
.portrait { width: 44px; height: 40px; flex: none }

.drops { display: inline-flex; gap: 1.5px; padding: 2px 0 }
.drops i { width: 6px; height: 6px; rotate: 45deg; border-radius: 0 50% 50% 50%; background: #cdb88d }
.drops i.full { background: var(--scarlet) }
