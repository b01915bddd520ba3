/* Tonight's bill */

.bill ol { margin: 0; padding: 0; list-style: none }

.bill li {
  display: flex;
  flex-wrap: wrap;
  align-items: center;
  justify-content: end;
  gap: 0 4px;
  margin: 0;
  padding: 4px 0;
  border-top: 1px solid var(--rule);
}

.bill li > div { margin-right: auto; line-height: 1.2 }
.bill li > div small { display: block; color: var(--faded-ink); font-size: 0.82rem }
.bill .buttons { justify-content: space-between }
.fee { color: var(--green); font-size: 0.88rem; white-space: nowrap }

.players { display: flex; gap: 4px }

.player {
  display: flex;
  align-items: center;
  gap: 2px;
  width: auto;
  padding: 0 4px 0 0;
  border-radius: 6px;
  font-size: 0.85rem;
  line-height: 1.1;
  text-align: left;
}

.player:hover { background: #ffe9ae }
.player .portrait { width: 33px; height: 30px }
.player small { display: block; color: var(--green); font-size: 0.78rem }
.player.off-cue small { color: var(--scarlet); font-weight: bold }
