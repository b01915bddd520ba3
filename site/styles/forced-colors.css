/* High contrast, where the browser takes away backgrounds and shadows */

@media (forced-colors: active) {
  /* Drops bring their own ground, so that they look the same on a button that's pressed. */
  .drops { forced-color-adjust: none; padding: 2px; border-radius: 3px; background: Canvas }
  .drops i { border: 1px solid CanvasText; background: none }
  .drops i.full { background: CanvasText }

  /* Stet's look leaves a pressed button its own colors, so its text and ground are set together. */
  .roster button[aria-pressed="true"] {
    color: HighlightText;
    background: Highlight;
    box-shadow: none;
  }

  .roster .kept { color: inherit }
  .roster .is-parent .name { forced-color-adjust: none; color: Canvas; background: CanvasText }

  /* The legend's keys stand for colors in the cloud, so it stays on the cloud's paper. */
  .legend { forced-color-adjust: none; background: var(--paper) }
}
