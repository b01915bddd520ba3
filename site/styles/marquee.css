/* The sign over the door */

.marquee {
  display: flex;
  align-items: center;
  flex-wrap: wrap;
  gap: 4px 24px;
  padding: 8px 0;
  color: var(--paper);
}

.marquee hgroup { margin: 0 auto 0 0 }
.marquee hgroup p { margin: 0; color: var(--gold); font-size: 1rem; font-style: italic }

.marquee h1 {
  margin: 0;
  color: var(--gold);
  font-size: clamp(1.3rem, 5.6vw, 2.1rem);
  font-weight: bold;
  letter-spacing: 0.05em;
  text-transform: uppercase;
  text-shadow: 0 2px 0 #8a4a10, 0 4px 0 #1d0507;
}

.marquee h1 small {
  color: var(--paper);
  font-size: 0.72em;
  font-style: italic;
  letter-spacing: 0;
  text-transform: none;
  text-shadow: none;
}

.marquee dl { display: flex; gap: 24px; margin: 0 }

.marquee dt {
  color: #e3c08c;
  font-size: 0.72rem;
  letter-spacing: 0.12em;
  text-transform: uppercase;
}

.marquee dd {
  margin: 0;
  color: var(--paper);
  font-size: 1.3rem;
  font-weight: bold;
  line-height: 1.1;
}

.controls { display: flex }
.controls button { color: var(--paper) }
.controls button:hover { color: var(--gold); background: rgb(0 0 0 / 0.3) }

.advice, .last-call {
  margin: 0 0 10px;
  padding: 5px 12px;
  border-left: 4px solid var(--gold);
  border-radius: 4px;
  color: var(--paper);
  background: rgb(12 4 8 / 0.5);
  font-size: 1.02rem;
}

:is(.advice, .last-call) strong { color: var(--gold) }
.last-call { background: var(--scarlet) }
.alert { margin-bottom: 10px }

dialog.rules { width: 38rem; background: var(--paper) }
.rules li + li { margin-top: 8px }
