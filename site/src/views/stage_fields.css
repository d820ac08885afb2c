.numbers { display: grid; flex: 0 1 auto; grid-template-columns: 1fr 1fr; gap: 6px 8px; }
.numbers label { gap: 2px; font-size: 0.78rem; color: var(--muted-foreground); }
.numbers input { width: 100%; min-width: 0; color: var(--foreground); }
.numbers input:invalid { border-color: var(--destructive); }
.doubt { margin: 0; font-size: 0.85rem; color: light-dark(#8a5a00, var(--suspected)); }
.bearings {
  display: grid;
  gap: 6px;
  padding-top: 6px;
  border-top: 1px solid var(--border);
  outline: none;
}
.bearings .row { flex-wrap: nowrap; --gap: 4px; }
.bearings .muted { margin: 0; font-size: 0.85rem; }
.bearing-fields {
  display: flex;
  align-items: start;
  padding: 8px 0 10px 10px;
  border-radius: var(--radius);
  background: var(--muted);
}
