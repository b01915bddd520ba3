/* The nursery */

.nursery h2, .bill h2 { margin-right: auto }
.pair { display: grid; grid-template-columns: 1fr auto 1fr; align-items: center; gap: 8px }

.parent {
  display: flex;
  align-items: center;
  gap: 4px;
  min-width: 0;
  height: 50px;
  padding: 0 4px;
  border: 2px solid var(--pink);
  border-radius: 8px;
  background: #fffaf0;
}

.parent button { margin-left: auto }

.parent.vacant {
  justify-content: center;
  border: 2px dashed var(--rule);
  color: var(--faded-ink);
  background: none;
  font-style: italic;
}

.odds { color: #1f4f8f }

.stray {
  display: flex;
  align-items: center;
  justify-content: space-between;
  gap: 10px;
  margin-top: auto;
  padding-top: 8px;
  border-top: 1px solid var(--rule);
}

.stray button { flex: none }
