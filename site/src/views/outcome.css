.outcome { border-top: 4px solid var(--tone); }
.blamed { --tone: light-dark(#bb2f24, #ff8577); }
.open { --tone: light-dark(#996200, var(--suspected)); }
.all_clear { --tone: light-dark(#1c7864, var(--clear)); }
.outcome .eyebrow { color: var(--tone); }
.outcome h2 { font-size: 1.7rem; }
.steps { margin: -6px 0 0; padding-inline-start: 1.3em; }
.note {
  padding: 8px 12px;
  border-radius: var(--radius);
  background: var(--muted);
  font-size: 0.9rem;
}
.reveal {
  padding: 10px 14px;
  border-radius: var(--radius);
  background: var(--scope);
  color: var(--scope-text);
  font-weight: 600;
}
