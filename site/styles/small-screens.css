/* Smaller screens */

/* The advice is given room for its longest sentence, so that nothing moves between two clicks. */
@media (max-width: 1250px) {
  .advice { min-height: 3.7em }
}

@media (max-width: 1050px) {
  main { grid-template-columns: repeat(2, minmax(0, 1fr)) }
  .roster { order: 1 }
  .cloud, .flea-card { order: 2 }
  .nursery { order: 3 }
  .bill, .patrons, .books { order: 4 }

  /* The button that starts the show is at the right now, so news keeps to the left of it. */
  .bill .buttons .primary { margin-left: auto }
  .toasts { --toasts-inset: auto auto 1rem 8px; max-width: calc(100vw - 12.5rem) }
}

@media (max-width: 760px) {
  .circus { padding-inline: 8px }
  main { grid-template-columns: minmax(0, 1fr) }
  .ring { display: contents }
  .ring > canvas, .toolbar { border-radius: 8px }
  .marquee { justify-content: space-between; gap: 4px 8px }
  .marquee hgroup { flex: 1 }
  .marquee dl { order: 1; justify-content: space-between; gap: 8px; width: 100% }
  #waiting { order: 2; width: 100% }
  .marquee dt { font-size: 0.62rem; letter-spacing: 0.06em }
  .marquee dd { font-size: 1.05rem }
  .advice { min-height: 5.3em; font-size: 0.95rem }
  .last-call { font-size: 0.95rem }
  .caption { width: 100%; text-align: center }
  .toolbar button { flex: 1; padding-inline: 6px }
  .reviews li { grid-template-columns: 1fr auto }
  .reviews span { grid-row: 2; grid-column: 1 / -1 }
  .show footer { flex-wrap: wrap }
}

/* On a phone the ring stays in view, since buttons far down the page start things there. */
@media (max-width: 520px) and (min-height: 620px) {
  html { scroll-padding-top: 62vw }
  #first-letter { scroll-margin-top: 0 }
  .ring > canvas { position: sticky; top: 0; z-index: 5; box-shadow: 0 2px 8px #1d0507 }
  .toasts { --toasts-inset: 4px 8px auto auto; max-width: none; max-height: 57vw; overflow-y: auto }
}

/* On a sideways screen, only the show's reviews ever scroll. */
@media (orientation: landscape) {
  dialog.show[open] { display: flex; flex-direction: column; gap: 0 }
  .show > * { flex: none }
  .show .reviews { flex: initial; overflow-y: auto }
}

/* If it's low, or narrow enough for the tall picture, the words go beside the picture. */
@media (orientation: landscape) and ((height < 540px) or (max-width: 760px)) {
  dialog.show[open] {
    display: grid;
    grid-template: auto minmax(0, 1fr) auto / auto minmax(0, 1fr);
    gap: 6px 12px;
    width: calc(100vw - 16px);
    height: calc(100dvh - 12px);
    padding: 10px;
  }

  .show canvas {
    grid-area: 1 / 1 / -1;
    align-self: center;
    width: auto;
    max-width: 60vw;
    max-height: calc(100dvh - 36px);
    margin: 0;
  }

  .show h2 { font-size: 1.2rem }
  .show :is(header p, .reviews) { font-size: 0.9rem; line-height: 1.3 }
  .show footer { flex-wrap: wrap; margin: 0 }
  .reviews li { grid-template-columns: 1fr auto }
  .reviews span { grid-row: 2; grid-column: 1 / -1 }
}
