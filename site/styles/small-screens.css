/* Smaller screens. The show has its own rules for them, in show.css. */

/* The advice is given room for its longest sentence, so that nothing moves between two clicks. */
@media (max-width: 1250px) {
  .advice { min-height: 3.7em }
}

@media (max-width: 1050px) {
  main { grid-template-columns: repeat(2, minmax(0, 1fr)) }
  .roster { order: 1 }
  .cloud, .flea-card { order: 2 }
  .nursery { order: 3 }
  .bill, .patrons, .books { order: 4 }

  /* The button that starts the show is at the right now, so news keeps to the left of it. */
  .bill .buttons .primary { margin-left: auto }
  .toasts { --toasts-inset: auto auto 1rem 8px; max-width: calc(100vw - 12.5rem) }
}

/* This 760 must match narrow_width in src/screen.stet, at which the pictures change shape. */
@media (max-width: 760px) {
  .circus { padding-inline: 8px }
  main { grid-template-columns: minmax(0, 1fr) }
  .ring { display: contents }
  .ring > canvas, .toolbar { border-radius: 8px }
  .marquee { justify-content: space-between; gap: 4px 8px }
  .marquee hgroup { flex: 1 }
  .marquee dl { order: 1; justify-content: space-between; gap: 8px; width: 100% }
  #waiting { order: 2; width: 100% }
  .marquee dt { font-size: 0.62rem; letter-spacing: 0.06em }
  .marquee dd { font-size: 1.05rem }
  .advice { min-height: 5.3em; font-size: 0.95rem }
  .last-call { font-size: 0.95rem }
  .caption { width: 100%; text-align: center }
  .toolbar button { flex: 1; padding-inline: 6px }
}

/* On a phone the ring stays in view, since buttons far down the page start things there. */
@media (max-width: 520px) and (min-height: 620px) {
  html { scroll-padding-top: 62vw }
  #first-letter { scroll-margin-top: 0 }
  .ring > canvas { position: sticky; top: 0; z-index: 5; box-shadow: 0 2px 8px #1d0507 }
  .toasts { --toasts-inset: 4px 8px auto auto; max-width: none; max-height: 57vw; overflow-y: auto }
}
