/* The cloud of measurements */

.cloud { gap: 4px; padding: 8px 10px }
.cloud > header { justify-content: center; color: var(--faded-ink); font-style: italic }
.cloud select { width: auto; background-color: #fffaf0; font-weight: bold }
.plot { position: relative; margin: auto 0 }
.plot canvas { display: block; width: 100%; height: auto }
.plot canvas.pointing { cursor: pointer }

.plot .notice {
  position: absolute;
  top: 42%;
  left: 53%;
  translate: -50%;
  white-space: nowrap;
  padding: 3px 12px;
  border-radius: 99px;
  background: var(--dark-paper);
  font-size: 0.88rem;
  font-style: italic;
  pointer-events: none;
}

.legend {
  display: flex;
  flex-wrap: wrap;
  justify-content: center;
  gap: 0 12px;
  margin: 0;
  padding: 0;
  list-style: none;
  color: var(--faded-ink);
  font-size: 0.82rem;
}

.legend li { display: flex; align-items: center; gap: 4px; margin: 0 }

.legend .wedge {
  width: 13px;
  height: 11px;
  background: #a9d49a;
  clip-path: polygon(0 0, 100% 0, 50% 100%);
}

.legend .target { width: 13px; height: 11px; background: rgb(53 103 181 / 0.4) }
.legend .cross { color: #1f4f8f }
.legend .pattern { width: 16px; border-top: 2px dashed }
.legend .speck.prospect { width: 6px; height: 6px; background: var(--pink) }
.legend .speck { width: 4px; height: 4px; border-radius: 50%; background: currentColor }

.sights {
  display: grid;
  gap: 2px;
  padding-top: 6px;
  border-top: 1px solid var(--rule);
  font-size: 0.9rem;
  line-height: 1.25;
}

.sights header { display: flex; align-items: center; justify-content: space-between; gap: 8px }
.sights h2 { font-size: 1rem }
.sights button { flex: none }

/* There's room for every miss, so that nothing moves between two rehearsals. */
.sights .nearest { min-height: 3.75em }
