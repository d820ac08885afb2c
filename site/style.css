@import "stet/look";

@palette { color: #146a9e; gray: cool }

:root {
  --radius: 8px;
  --panel-radius: 14px;

  /* The drawing and the charts are dark in both themes, like an analyzer's screen. */
  --scope: #0b1a28;
  --scope-grid: #223a4f;
  --scope-text: #e4edf4;
  --scope-muted: #9db2c4;
  --clear: #4fb8a0;
  --asked: #7fd0ff;
  --suspected: #ffc24d;
  --fixed: #b9a2ff;
  --blamed: #ff9d8f;

  /* The same colors, for marks on the page's own background. */
  --raised-ink: light-dark(#d98c00, #ffc24d);
  --clear-ink: light-dark(#26917a, #4fb8a0);
  --open-ink: light-dark(#9aa9b6, #5d7183);
  --fixed-ink: light-dark(#7a5bd0, #b9a2ff);
}

html, body { background: light-dark(#f1f4f7, #0f151b); }

.page { max-width: 1240px; margin-inline: auto; padding: 0 20px 48px; }
.masthead {
  display: flex;
  flex-wrap: wrap;
  align-items: center;
  justify-content: space-between;
  gap: 4px 24px;
  padding-block: 12px;
}
.masthead h1 { display: flex; align-items: center; gap: 10px; margin: 0; font-size: 1.25rem; }

.sheet > .alert { margin: 0; }
.by-eye, .charts-form .alert { overflow-wrap: anywhere; }
.masthead h1 svg { color: var(--primary-text); }

.sheet { display: grid; padding: 0; grid-template-columns: minmax(0, 1fr); gap: 16px; }

/* The drawing gives up some room, so that a question and its answers fit on one screen. */
.sheet:has(> .toolbar) { --drawing-height: 200px; --drawing-text: 1.25; }

.desk { display: grid; grid-template-columns: minmax(0, 1fr) 24rem; gap: 16px; }

@media (max-width: 960px) {
  .desk { grid-template-columns: minmax(0, 1fr); }
}

.panel {
  display: flex;
  flex-direction: column;
  gap: 12px;
  min-width: 0;
  padding: 20px;
  border: 1px solid var(--border);
  border-radius: var(--panel-radius);
  background: var(--card);
}
.panel h2, .panel h3, .panel > p { margin: 0; }
.panel h2 { font-size: 1.35rem; }
.panel h3, .eyebrow {
  margin: 0;
  font-size: 0.75rem;
  font-weight: 600;
  letter-spacing: 0.06em;
  text-transform: uppercase;
  color: var(--muted-foreground);
}

.charts-form { max-width: none; }
.charts-form .fields {
  display: grid;
  grid-template-columns: repeat(auto-fit, minmax(160px, 1fr));
  align-items: start;
  gap: 16px;
}
.charts-form .files { display: grid; gap: 8px; }
.charts-form .healthy-speed { width: 8rem; }

input:user-invalid, .input:has(:user-invalid) { border-color: var(--destructive); }

@media (max-width: 640px) {
  .panel { padding: 14px; }
  .page { padding-inline: 10px; }
}
