/* The evening show, on every size of screen.

   Each 760 here must match narrow_width in src/screen.stet. Up to that width the picture is drawn
   480 by 420, and above it 900 by 420. */

dialog.show {
  /* The picture fills the dialog's width, so a low window needs a narrower dialog. The picture may
     have the height that's left by the heading, the reviews, the button and the space around them. */
  --height-of-the-rest: 270px;
  --picture-shape: 2.14; /* 900 / 420 */
  --side-padding: 16px;
  --picture-width: calc((100dvh - var(--height-of-the-rest)) * var(--picture-shape));

  width: min(980px, 100vw - 16px, var(--picture-width) + 2 * var(--side-padding));
  min-width: min(560px, 100vw - 16px);
  max-width: none;
  max-height: calc(100dvh - 12px);
  gap: 8px;
  padding: 12px var(--side-padding);
  color: var(--paper);
  background: #150d1c;
  box-shadow: 0 0 0 2px #a97a26;
}

dialog.show::backdrop { background: #0b060f }
.show > :is(header, ol) { margin: 0 }
.show header { display: block; text-align: center }
.show h2 { margin: 0; color: var(--gold); font-size: 1.6rem; font-weight: bold; line-height: 1.2 }
.show > :is(header, footer) p { margin: 0; color: var(--paper); font-style: italic }
.show canvas { display: block; width: 100%; height: auto; margin: 6px 0; border-radius: 6px }

.show footer {
  display: flex;
  align-items: center;
  justify-content: end;
  gap: 6px 16px;
  margin-top: 6px;
}

.show footer strong { color: var(--gold); font-size: 1.2rem }

.reviews { padding: 0; list-style: none }

.reviews li {
  display: grid;
  grid-template-columns: 15rem 1fr auto;
  gap: 0 10px;
  margin: 0;
  padding: 2px 0;
  border-bottom: 1px solid #3a2a40;
}

.reviews :is(span, b) { color: #8fe0a6 }
.reviews .flop :is(span, b) { color: #ff9d90 }

/* The words have little width on a narrow screen, or beside the picture on a low one. There each
   review goes under its title. */
@media (max-width: 760px), (orientation: landscape) and (height < 540px) {
  .reviews li { grid-template-columns: 1fr auto }
  .reviews span { grid-row: 2; grid-column: 1 / -1 }
  .show footer { flex-wrap: wrap }
}

/* On a sideways screen, only the show's reviews ever scroll. */
@media (orientation: landscape) {
  dialog.show[open] { display: flex; flex-direction: column; gap: 0 }
  .show > * { flex: none }
  .show .reviews { flex: initial; overflow-y: auto }
}

/* If it's low, or narrow enough for the tall picture, the words go beside the picture. */
@media (orientation: landscape) and ((height < 540px) or (max-width: 760px)) {
  dialog.show[open] {
    display: grid;
    grid-template: auto minmax(0, 1fr) auto / auto minmax(0, 1fr);
    gap: 6px 12px;
    width: calc(100vw - 16px);
    height: calc(100dvh - 12px);
    padding: 10px;
  }

  .show canvas {
    grid-area: 1 / 1 / -1;
    align-self: center;
    width: auto;
    max-width: 60vw;
    max-height: calc(100dvh - 36px);
    margin: 0;
  }

  .show h2 { font-size: 1.2rem }
  .show :is(header p, .reviews) { font-size: 0.9rem; line-height: 1.3 }
  .show footer { margin: 0 }
}
