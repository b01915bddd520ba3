/* The evening show */

:root:has(:modal) { overflow: hidden }

dialog.show {
  width: min(980px, 100vw - 16px, (100dvh - 270px) * 2.14 + 32px);
  min-width: min(560px, 100vw - 16px);
  max-width: none;
  max-height: calc(100dvh - 12px);
  gap: 8px;
  padding: 12px 16px;
  color: var(--paper);
  background: #150d1c;
  box-shadow: 0 0 0 2px #a97a26;
}

dialog.show::backdrop { background: #0b060f }
.show > :is(header, ol) { margin: 0 }
.toast { color: var(--ink) }
.show header { display: block; text-align: center }
.show h2 { margin: 0; color: var(--gold); font-size: 1.6rem; font-weight: bold; line-height: 1.2 }
.show > :is(header, footer) p { margin: 0; color: var(--paper); font-style: italic }
.show canvas { display: block; width: 100%; height: auto; margin: 6px 0; border-radius: 6px }

.show footer {
  display: flex;
  align-items: center;
  justify-content: end;
  gap: 6px 16px;
  margin-top: 6px;
}

.show footer strong { color: var(--gold); font-size: 1.2rem }

.reviews { padding: 0; list-style: none }

.reviews li {
  display: grid;
  grid-template-columns: 15rem 1fr auto;
  gap: 0 10px;
  margin: 0;
  padding: 2px 0;
  border-bottom: 1px solid #3a2a40;
}

.reviews :is(span, b) { color: #8fe0a6 }
.reviews .flop :is(span, b) { color: #ff9d90 }

/* News of an act would cover the show's button, and the acts' posters will still have it. */
:root:has(dialog.show) .toast[data-kind="success"] { display: none }
