.scopes {
  padding: 10px 12px 8px;
  border-radius: 10px;
  background: var(--scope);
  color: var(--scope-text);
  font-size: 0.8rem;
}
.row-of-scopes { display: flex; flex-wrap: wrap; gap: 8px 12px; }
.scope { flex: 1 1 8rem; min-width: 0; margin: 0; }
.scope.first { flex: 1.7 1 16rem; }
figcaption { margin: 0 0 4px; color: var(--scope-muted); font-size: inherit; }
figcaption strong { color: var(--scope-text); }
svg {
  display: block;
  width: 100%;
  height: 104px;
  border: 1px solid var(--scope-grid);
  border-radius: 4px;
}
svg * { vector-effect: non-scaling-stroke; }

.zone { fill: var(--asked); opacity: 0.16; }
.moved .zone { fill: var(--suspected); }
.stayed .zone { fill: var(--fixed); }
.grid { stroke: var(--scope-grid); }
polyline.healthy { fill: #4fb8a055; stroke: var(--clear); }
.trace { fill: none; stroke: #fff; stroke-width: 1.6; stroke-linejoin: round; }
.trace.sketched { stroke-dasharray: 4 3; opacity: 0.85; }

.where { margin: 2px 0 0; text-align: center; font-weight: 600; color: var(--asked); }
.cut-off { margin: 0; text-align: center; color: var(--scope-muted); }
.moved .where { color: var(--suspected); }
.stayed .where { color: var(--fixed); }

.key {
  display: flex;
  flex-wrap: wrap;
  gap: 0 16px;
  margin: 4px 0 0;
  color: var(--scope-muted);
  font-size: 0.75rem;
}
.key span::before {
  content: "";
  display: inline-block;
  width: 16px;
  margin-inline-end: 6px;
  border-top: 2px solid #fff;
  vertical-align: middle;
}
.key .sketched::before { border-top-style: dashed; }
.key .healthy::before { border-color: var(--clear); }

@media (max-width: 640px) {
  svg { height: 72px; }
}
