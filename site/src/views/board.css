.board { padding: 16px 8px 12px 16px; }
.groups {
  display: grid;
  flex: 1 1 0;
  align-content: start;
  gap: 14px;
  min-height: 300px;
  padding-inline-end: 8px;
  overflow-y: auto;
}
.group ul { margin: 4px 0 0; padding: 0; list-style: none; }
.group li {
  display: flex;
  align-items: center;
  gap: 8px;
  margin: 0;
  padding-block: 3px;
  font-size: 0.85rem;
}
.name { flex: 1; }
.implicated .name { font-weight: 600; }
.clear .name { color: var(--muted-foreground); }
.score { min-width: 2em; text-align: end; font-weight: 700; font-variant-numeric: tabular-nums; }

.signature { display: flex; }
.slot { display: flex; align-items: end; height: 20px; padding: 2px; border-radius: 3px; }
.slot.asked { background: light-dark(#bfe4fa, #1b4f73); }

/* A pip is shaped like what was seen, so that its color isn't all there is to go by. */
.pip {
  display: inline-block;
  flex: none;
  width: 7px;
  height: 7px;
  border: 1.5px solid var(--tint);
  border-radius: 2px;
  --tint: var(--open-ink);
}
.pip[data-answer=moves] {
  height: 16px;
  background: var(--tint);
  --tint: var(--raised-ink);
}
.pip[data-answer=unchecked] { height: 16px; --tint: var(--raised-ink); }
.pip[data-answer=absent] {
  height: 3px;
  background: var(--tint);
  --tint: var(--clear-ink);
}
.pip[data-answer=stays] {
  height: 16px;
  background: repeating-linear-gradient(var(--tint) 0 1px, transparent 1px 3px);
  --tint: var(--fixed-ink);
}
.pip[data-answer=unsure] { border-radius: 50%; background: var(--tint); }

.key {
  display: flex;
  flex-wrap: wrap;
  gap: 2px 12px;
  padding-top: 8px;
  border-top: 1px solid var(--border);
  font-size: 0.75rem;
  color: var(--muted-foreground);
}
.key > span { display: flex; align-items: center; gap: 4px; }
