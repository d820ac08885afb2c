.drawing {
  position: relative;
  margin: 0;
  padding: 12px 16px 8px;
  border-radius: var(--panel-radius);
  color: var(--scope-text);
  background: radial-gradient(120% 140% at 50% 0%, #17324a, var(--scope) 70%);
}
svg[role=img] { display: block; width: 100%; max-height: var(--drawing-height, 290px); }
figcaption {
  display: flex;
  flex-wrap: wrap;
  align-items: center;
  gap: 2px 16px;
  font-size: 0.8rem;
  color: var(--scope-muted);
}
figcaption button { margin-inline-start: auto; color: var(--scope-muted); background: none; }

[data-mark] { --edge: #9db8cf; --body: #35516b; transition: fill 0.4s, stroke 0.4s; }
[data-mark=clear] { --edge: var(--clear); --body: #173f42; }
[data-mark=asked] { --edge: var(--asked); --body: #1f6b9c; }
[data-mark=suspected] { --edge: var(--suspected); --body: #96661b; }
[data-mark=blamed] { --edge: var(--blamed); --body: #c23b32; filter: drop-shadow(0 0 7px #ff5a4a); }

.legend::before {
  content: "";
  display: inline-block;
  width: 9px;
  height: 9px;
  margin-inline-end: 6px;
  border-radius: 50%;
  background: var(--dot);
}
[data-legend=asked] { --dot: var(--asked); }
[data-legend=clear] { --dot: var(--clear); }
[data-legend=suspected] { --dot: var(--suspected); }
[data-legend=blamed] { --dot: #ff5a4a; }

.gear {
  fill: var(--body);
  fill-rule: evenodd;
  stroke: var(--edge);
  stroke-width: 0.8;
  stroke-linejoin: round;
}
.hub { fill: var(--scope); stroke: #9db8cf; stroke-width: 1.5; }
.shaft { stroke: #5d7890; stroke-width: 7; }
.bearing rect { fill: var(--body); stroke: var(--edge); }
.bearing circle { fill: var(--edge); }
.planet-bearing {
  fill: none;
  stroke: var(--edge);
  stroke-width: 5;
  stroke-dasharray: 0.1 7.4;
  stroke-linecap: round;
}
.blade { fill: #e4edf4; }
.tower { fill: #7f97ab; }
.generator { fill: #223b52; stroke: #7f97ab; stroke-width: 1.5; }

text { text-anchor: middle; }
.title {
  fill: var(--scope-text);
  font-size: calc(15px * var(--drawing-text, 1));
  font-weight: 600;
}
.detail { fill: var(--scope-muted); font-size: calc(13px * var(--drawing-text, 1)); }

.spinning { animation: spin linear infinite; }
.backward { animation-direction: reverse; }
.paused .spinning { animation-play-state: paused; }
@keyframes spin { to { transform: rotate(1turn); } }

@media (prefers-reduced-motion: reduce) {
  .spinning { animation: none; }
  figcaption button { display: none; }
}

/* The tooth counts would be too small to read. */
@media (max-width: 640px) {
  .drawing { padding: 8px 8px 4px; }
  .detail { display: none; }
  .title { font-size: 30px; transform: translateY(14px); }
  figcaption { gap: 0 10px; margin-top: 6px; padding-inline-end: 28px; font-size: 0.7rem; }
  figcaption button { position: absolute; inset: auto 2px 0 auto; }
  .legend::before { margin-inline-end: 3px; }
}
