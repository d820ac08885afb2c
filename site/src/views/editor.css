.examples { --gap: 8px; }
.editor { display: grid; gap: 16px; max-width: none; }
.stages {
  display: grid;
  grid-template-columns: repeat(auto-fill, minmax(min(280px, 100%), 1fr));
  gap: 12px;
}
.stages .panel { padding: 14px 16px; }
.stages h2 { font-size: 1.1rem; }
.stages .muted { font-size: 0.85rem; }
.actions {
  position: sticky;
  bottom: 8px;
  padding: 10px 14px;
  border: 1px solid var(--border);
  border-radius: var(--panel-radius);
  background: var(--card);
  box-shadow: 0 4px 18px #0002;
  --gap: 8px;
}
.problem { flex: 1 1 12rem; font-size: 0.9rem; color: light-dark(#b3261e, #ff9d8f); }

@media (max-width: 640px) {
  .problem { order: -1; flex-basis: 100%; }
  .problem:empty { display: none; }
  .actions { justify-content: space-between; padding: 8px; --gap: 4px; }
  .actions button { padding-inline: 7px; font-size: 0.8rem; }
}

/* A field that gets the focus is scrolled clear of the buttons. */
.editor :global(input) { scroll-margin-bottom: 120px; }
